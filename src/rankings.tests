import ./model { Expected, random_case }
import ./samples { query_for, whole_region }

fn all_ranked(query: Query) -> List<Expected> {
  region = whole_region(query)
  var ranking = Ranking(region), found = List<Expected>(), meter = Meter()
  loop {
    match ranking.step(query, region, edit meter) {
      :searching => {}
      :found(Ranked { tree, cost }) => {
        found.push(Expected { cost, records: tree.records.sorted(), links: tree.links.sorted() })
      }
      :exhausted => return found
    }
  }
}

test "a ranking has just the model's answers, cheapest first" (seed: Int) {
  case = random_case(seed)
  found = all_ranked(query_for(case))
  expect Set.of(found) == Set.of(case.answers().filter(answer => not answer.links.is_empty()))
  expect found.map(answer => answer.cost).is_sorted()
}
