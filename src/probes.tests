import ./families { families_from }
import ./keywords { untied }
import ./queries { HubCharge, Query }
import ./samples { graph_of, whole_region }

// Record 0 has "a", and leads through record 1 to "b" in record 2. This probes for the answers that
// go another way from record 1.
fn probe_for_detours(more_links: [(Int, Int, Int)]) -> Probe {
  graph =
    graph_of(["a", "", "b", "", ""], [(0, 1, 1), (1, 2, 1), (1, 3, 1), (3, 4, 1)] + more_links)
  query = Query(graph, untied(["a", "b"]), HubCharge { free_links: 1, toll: 10 })
  (region, survey) = (whole_region(query), Survey(query))
  path = [Arc { link: 0, to: 1, weight: 1 }, Arc { link: 1, to: 2, weight: 1 }]
  family = families_from(region, 0)[0]
      .split(region, survey, path)
      .first_where(each => each.tip == 1)
    else panic("record 1 has another link")

  var probe = Probe()
  while probe.verdict is :undecided { probe.step(family, region, survey) }
  probe
}

test "the aim is shut in if its links are barred or lead to the rest of the trunk" {
  expect probe_for_detours([]).verdict == :shut_in
  expect probe_for_detours([(2, 0, 1)]).verdict == :shut_in
}

test "a detour costs its links, and the tolls of the records that it has yet to pass through" {
  probe = probe_for_detours([(4, 2, 5)])
  expect probe.verdict == :open
  expect [2, 4, 3, 1].map(record => probe.least_from(record)) == [0, 5, 16, 27]
}
