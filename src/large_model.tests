// Cases that are too large to try every subset of their links, and a second model for them. Like
// the first, it uses none of the package's code.

import random
import ./model { Case, Expected, random_case }

// A tree of records with `extra_links` more links, some parallel or from a record to itself. Early
// records tend to be hubs, some records hold several keywords, and a few are cut off from the rest.
pub fn large_case(seed: Int, size: Size, keyword_count: Size, extra_links: Size) -> Case {
  var rng = random.new(seed), tokens = List.filled(size, List<Text>()), holder = 0
  keywords = List.filled_by(keyword_count, number => "k{number}")
  for keyword in keywords {
    for _ in 0..=rng.below(3) {
      if rng.chance(0.8) { holder = rng.below(size) }
      tokens[holder].push(keyword)
    }
  }

  // The last of these makes costs that are large and nearly tie.
  (least, spread) = [(1, 1), (1, 4), (1, 50), (1_000, 4)][rng.below(4)]
  var links = List<(Int, Int, Int)>()
  for record in 1..size {
    if rng.chance(0.98) {
      links.push((record, rng.below(1 + rng.below(record)), least + rng.below(spread)))
    }
  }

  for _ in 0..extra_links {
    links.push((rng.below(size), rng.below(size), least + rng.below(spread)))
  }

  Case {
    kinds: List.filled_by(size, _ => "kind{rng.below(2)}"),
    tokens,
    links,
    keywords,
    free_links: 1 + rng.below(4),
    toll: [0, 1, spread][rng.below(3)],
  }
}

// This is more than any of these cases' answers costs.
pub const any_cost = 1_000_000

// Starts at each holder of the first keyword, and adds every possible path to a holder of the first
// keyword that's missing, until none is. That builds each answer, along with other trees that the
// first model then turns down.
pub fn answers_up_to(case: Case, limit: Int) -> Set<Expected> {
  var links_at = List.filled(case.tokens.size, List<Size>())
  for id, (source, target, _) in case.links {
    for end in [source, target] { links_at[end].push(id) }
  }

  var walk = Walk {
    case,
    limit,
    links_at,
    tolls: List.filled_by(case.tokens.size, record => case.toll_at(record)),
    distances: List.filled_by(case.keywords.size, keyword => distances_to(case, keyword)),
    degrees: List.filled(case.tokens.size, 0),
  }

  for record in case.records() {
    if not case.has(record, 0) { continue }
    walk.records = [record]
    walk.finish(0)
  }

  walk.found
}

type Walk {
  case: Case,
  limit: Int,
  links_at: List<List<Size>>,
  tolls: List<Int>,
  // How far each keyword is from each record, without tolls.
  distances: List<List<Int>>,
  // The tree so far, and how many of its links each record has.
  records: List<Size> = [],
  links: List<Size> = [],
  degrees: List<Int>,
  found: Set<Expected> = Set(),
}

fn Walk.finish(edit self, cost: Int) {
  if @distances.find_where(distances => @gap(distances) > 0) is some(missing) {
    for record in copy @records { @extend(record, missing, cost) }
  } else if @links.is_empty() {
    @found.add(Expected { cost: 0, records: @records, links: [] })
  } else if @case.answer_with(@links.sorted()) is some(answer) {
    @found.add(answer)
  }
}

fn Walk.extend(edit self, tip: Size, keyword: Size, cost: Int) {
  if cost + @distances[keyword][tip] > @limit { return }
  if @distances[keyword][tip] == 0 {
    @finish(cost)
    return
  }

  if @distances.any(distances => cost + @gap(distances) > @limit) { return }
  toll = if @degrees[tip] == 1 { @tolls[tip] } else { 0 }
  for id in copy @links_at[tip] {
    (source, target, weight) = @case.links[id]
    next = source + target - tip
    if @records.has(next) { continue }

    @records.push(next)
    @links.push(id)
    for end in [tip, next] { @degrees[end] += 1 }
    @extend(next, keyword, cost + toll + weight)
    for end in [tip, next] { @degrees[end] -= 1 }
    @links.pop()
    @records.pop()
  }
}

// How far a keyword is from the tree.
fn Walk.gap(self, distances: [Int]) -> Int {
  var least = any_cost + 1
  for record in @records { least = min(least, distances[record]) }
  least
}

fn distances_to(case: Case, keyword: Size) -> List<Int> {
  var distances =
    case.records().map(record => if case.has(record, keyword) { 0 } else { any_cost + 1 })
  loop {
    before = copy distances
    for (source, target, weight) in case.links {
      distances[source] = min(distances[source], distances[target] + weight)
      distances[target] = min(distances[target], distances[source] + weight)
    }

    if distances == before { return distances }
  }
}

test "the two models agree, with a limit on cost and without" (seed: Int, limit: u8) {
  case = each(random_case(seed), random_case(seed).with_ties(seed))
  all = Set.of(case.answers())
  expect answers_up_to(case, any_cost) == all
  expect answers_up_to(case, limit % 32) == all.filter(answer => answer.cost <= limit % 32)
}
