import ./model { Expected, random_case }
import ./samples { as_expected, query_for, whole_region }

fn all_ranked(query: Query) -> List<Expected> {
  (region, survey) = (whole_region(query), Survey(query))
  var ranking = Ranking(region), found = List<Expected>(), meter = Meter()
  loop {
    match ranking.step(query, region, survey, edit meter) {
      :searching => {}
      :found(Ranked { tree, cost }) => found.push(as_expected(cost, tree.records, tree.links))
      :exhausted => return found
    }
  }
}

test "a ranking has just the model's answers, cheapest first" (seed: Int) {
  case = random_case(seed)
  found = all_ranked(query_for(case))
  expect Set.of(found) == Set.of(case.answers().filter(answer => not answer.links.is_empty()))
  expect found.map(answer => answer.cost).is_sorted()
}
