import random
import ./graphs { Graph, LinkId }
import ./keywords { untied }
import ./large_model { answers_up_to, any_cost, large_case }
import ./model { Expected }
import ./rankings { Ranked }
import ./samples { as_expected, query_for, whole_region }

// This is too large for the brute-force model, and so a region leaves most of it out.
fn random_query(seed: Int) -> Query {
  var rng = random.new(seed), graph = Graph()
  keywords = List.filled_by(2 + rng.below(3), number => "k{number}")
  max_weight = [1, 4, 50][rng.below(3)]
  for record in 0..60 {
    graph.add_record("thing", keywords.filter(_ => rng.chance(0.04)))
    if record == 0 { continue }
    for _ in 0..=rng.below(2) {
      graph.add_link(record, rng.below(record), 1 + rng.below(max_weight))
    }
  }

  Query(graph, untied(keywords))
}

// The costs of the first ten different answers.
fn first_costs(step: fn() -> RankingProgress) -> List<Int> {
  var costs = Map<List<LinkId>, Int>()
  while costs.size < 10 {
    match step() {
      :searching => {}
      :found(ranked) => costs[ranked.tree.links.sorted()] = ranked.cost
      :exhausted => break
    }
  }

  costs.values()
}

test "ranking in rounds agrees with ranking the whole graph" (seed: Int) {
  query = random_query(seed)
  (region, survey) = (whole_region(query), Survey(query))
  var rounds = Rounds(query), whole = Ranking(region), meter = Meter()
  expect first_costs(() => rounds.step(query, edit meter))
    == first_costs(() => whole.step(query, region, survey, edit meter))
}

// These graphs are too small for a search to begin its survey by itself.
test "no answer is lost or late, whenever the survey begins" (seed: Int) {
  var rng = random.new(seed), found = Set<Expected>(), meter = Meter()
  case = large_case(seed, size: 60, keyword_count: 2 + rng.below(3), extra_links: rng.below(5))
  query = query_for(case)
  var rounds = Rounds {
    ..Rounds(query),
    survey: Survey(query, wait: rng.below(1 << rng.below(13))),
  }

  loop {
    match rounds.step(query, edit meter) {
      :searching => {}
      :found(Ranked { tree, cost }) => found.add(as_expected(cost, tree.records, tree.links))
      :exhausted => break
    }
  }

  expect found == answers_up_to(case, any_cost).filter(answer => not answer.links.is_empty())
  expect found.map(answer => answer.cost).is_sorted()
}
