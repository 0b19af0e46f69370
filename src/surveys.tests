import ./keywords { untied }
import ./large_model { answers_up_to, any_cost, large_case }
import ./model { random_case }
import ./samples { graph_of, query_for }
import ./settings { Limits, Settings }

// The records that a finished survey doesn't rule out.
fn open_records(query: Query) -> List<Int> {
  var survey = Survey(query), meter = Meter()
  while not survey.is_done { survey.step(query, edit meter) }
  List.filled_by(query.graph.records().size, id => id).filter(id => not survey.rules_out(id))
}

test "a cycle is a dead end if it hangs from one record, and not if it's on the way" {
  cycle: List<(Int, Int, Int)> = [(0, 1, 1), (1, 2, 1), (2, 3, 1), (3, 1, 1)]
  for (last, open) in [(1, [0, 1, 4][..]), (2, [0, 1, 2, 3, 4][..])] {
    graph = graph_of(["a", "", "", "", "b"], cycle + [(last, 4, 1)])
    expect open_records(Query(graph, untied(["a", "b"]))) == open
  }
}

test "a piece is a dead end if the record that it hangs from has all its keywords" {
  graph = graph_of(["b", "b", "b", "a"], [(0, 1, 1), (1, 2, 1), (2, 3, 1)])
  expect open_records(Query(graph, untied(each(["a", "b"], ["b", "a"])))) == [2, 3]
}

test "leaving a record out can make a dead end, or cut a piece off" {
  graph = graph_of(["a", "b", "", "", "a"], [(0, 1, 1), (0, 2, 1), (2, 3, 1), (3, 1, 1), (3, 4, 1)])
  limits = Limits(graph, Settings { left_out_records: [3] })
  expect open_records(Query(graph, untied(["a", "b"]), limits: limits)) == [0, 1]
}

test "no record of any answer is ruled out" (seed: Int) {
  case = each(random_case(seed), large_case(seed, size: 60, keyword_count: 3, extra_links: 4))
  open = Set.of(open_records(query_for(case)))
  for answer in answers_up_to(case, any_cost) {
    expect answer.links.is_empty() or answer.records.all(record => open.has(record))
  }
}
