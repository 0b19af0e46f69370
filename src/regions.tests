import ./model { Case, Expected, random_case }
import ./samples { query_for }

// The keywords and cost of the part of an answer that lies beyond one of a record's links.
fn part_beyond(
  case: Case,
  query: Query,
  links: [Size],
  from: Size,
  link: Size,
) -> (KeywordSet, Int) {
  (source, target, weight) = case.links[link]
  record = source + target - from
  onward = links_at(case, links, record).filter(other => other != link)
  var keywords = query.held_by(record), cost = weight
  if not onward.is_empty() { cost += case.toll_at(record) }
  for next in onward {
    part = part_beyond(case, query, links, record, next)
    keywords |= part.0
    cost += part.1
  }

  (keywords, cost)
}

fn links_at(case: Case, links: [Size], record: Size) -> List<Size> {
  links.filter(id => case.links[id].0 == record or case.links[id].1 == record)
}

fn expect_every_part(region: Region, case: Case, query: Query, answer: Expected) {
  for record in answer.records {
    var parts: List<(KeywordSet, Int)> = [(query.held_by(record), 0)]
    for link in links_at(case, answer.links, record) {
      added = part_beyond(case, query, answer.links, record, link)
      parts.append(parts.map(part => (part.0 | added.0, part.1 + added.1)))
    }

    // The first is the record alone, and the last is the whole answer.
    for (keywords, cost) in parts[1..parts.size - 1] {
      expect region.site(record).branches
        .any(kept => kept.keywords == keywords and kept.cost <= cost)
    }
  }
}

test "each part of an answer below the horizon has a branch that's as cheap" (seed: Int) {
  case = random_case(seed)
  query = query_for(case)
  survey = Survey(query)
  var region = Region(query), meter = Meter()
  for answer in case.answers().sorted_by(answer => answer.cost) {
    if answer.links.is_empty() { continue }
    while region.horizon() <= answer.cost and not region.is_complete {
      region.step(query, survey, edit meter)
    }

    expect_every_part(region, case, query, answer)
  }
}
