// Compares searches that have random ties, settings and changes of ceiling with the models.

import keylinks { Search, Settings }
import random
import ../src/large_model { answers_up_to, any_cost, large_case }
import ../src/model { Case, Expected, random_case }
import ../src/samples { graph_for, hubs_for, keywords_for }
import ./searches { costs, lowered, paged }
import ./small_searches { ended_both_ways, given_by, plenty }

// Each setting is used in some cases and not in others.
fn random_settings(case: Case, all: [Expected], seed: Int) -> Settings {
  var rng = random.new(seed ^ 0x5e77), settings = Settings {}
  if rng.chance(0.2) { settings.left_out_kinds.push("kind{rng.below(3)}") }
  for _ in 0..rng.below(3) { settings.left_out_records.push(rng.below(case.kinds.size)) }

  // A ceiling is an answer's cost, or one less.
  if rng.chance(0.5) and rng.choice(all) is some(answer) {
    settings.ceiling = max(answer.cost - rng.below(2), 0)
  }

  if rng.chance(0.5) { settings.cap = 1 + rng.below(3) }
  settings
}

fn is_left_in(case: Case, settings: Settings, record: Size) -> Bool {
  not settings.left_out_records.has(record) and not settings.left_out_kinds.has(case.kinds[record])
}

fn search_for(case: Case, settings: Settings) -> Search {
  Search.narrowed(graph_for(case), keywords_for(case), settings, hubs_for(case))
}

// Compares a search with the model, which found `all` for the same keywords and no settings.
fn expect_as_modeled(case: Case, settings: Settings, all: [Expected]) {
  expect_to_end_as_modeled(search_for(case, settings), case, settings, all)
}

// The same, for a search that may be under way. The settings are those that it has now.
fn expect_to_end_as_modeled(begun: Search, case: Case, settings: Settings, all: [Expected]) {
  allowed = all.filter(answer => {
    answer.records.all(record => is_left_in(case, settings, record))
      and answer.cost <= (settings.ceiling else any_cost)
  })

  keywords = keywords_for(case)
  search = ended_both_ways(begun)
  given = given_by(search)
  expect Set.of(given).size == given.size and Set.of(allowed).has_all(Set.of(given))
  expect costs(search).is_sorted()

  // Each shape has a group with its cheapest answers, and a count of the rest.
  by_shape = allowed.group_by(answer => case.shape_of(answer.records, answer.links))
  expect search.groups().size == by_shape.size
  for number, group in search.groups() {
    shapes = group.answers.map(at => case.shape_of(given[at].records, given[at].links))
    expect Set.of(shapes).size == 1
    all_costs = by_shape[shapes[0]].map(answer => answer.cost).sorted()
    kept = all_costs.first_items(settings.cap else all_costs.size)
    expect group.answers.map(at => given[at].cost) == kept
    expect search.skipped_counts()[number] == all_costs.size - kept.size
  }

  for number, keyword in keywords {
    expect search.unmatched().has(keyword) == not case.records()
      .any(record => is_left_in(case, settings, record) and case.has(record, number))
  }
}

test "a narrowed search gives just what the model allows" (seed: Int) {
  case = random_case(seed).with_ties(seed)
  all = case.answers()
  expect_as_modeled(case, random_settings(case, all, seed), all)
}

test "on 60 records too, a narrowed search gives just what the model allows" (seed: Int) {
  case =
    large_case(seed, size: 60, keyword_count: 2 + seed.floor_mod(2), extra_links: 5).with_ties(seed)
  all = answers_up_to(case, any_cost).keys()
  expect_as_modeled(case, random_settings(case, all, seed), all)
}

// Without its ceiling, such a search would never end.
test "among many cycles, a search ends with just the answers under its ceiling" (seed: Int) {
  case = large_case(seed, size: 60, keyword_count: 2 + seed.floor_mod(2), extra_links: 30)
    .with_ties(seed)
  ceiling = costs(paged(search_for(case, Settings {}), 10, plenty)).last() else 0
  all = answers_up_to(case, ceiling).keys()
  settings = random_settings(case, all, seed)
  expect_as_modeled(case, Settings { ..settings, ceiling: settings.ceiling else ceiling }, all)
}

// Asks for a few changes of ceiling, good and bad, at random points in a search. It has to end as
// the model says that one with the last ceiling would.
fn expect_lowering_as_modeled(case: Case, first: Settings, all: [Expected], seed: Int) {
  var rng = random.new(seed ^ 0x10e4), settings = copy first, search = search_for(case, first)
  for _ in 0..=rng.below(4) {
    until = search.steps + rng.below(1 << rng.below(14))
    answer_limit = search.answers().size + 1 + rng.below(4)
    while search.answers().size < answer_limit
      and search.next(until - search.steps) is :answer(_) {}

    near = if rng.chance(0.5) { costs(search).last() } else { rng.choice(all)?.cost }
    ceiling = (near else 0) + rng.below(3) - 1
    if 0 <= ceiling <= (settings.ceiling else ceiling) and costs(search).all(c => c <= ceiling) {
      search = lowered(search, ceiling)
      settings.ceiling = ceiling
    } else {
      expect search.lower_ceiling(ceiling) fails _
    }
  }

  expect_to_end_as_modeled(search, case, settings, all)
}

test "a search whose ceiling is lowered gives just what the model allows" (seed: Int) {
  case = random_case(seed).with_ties(seed)
  all = case.answers()
  expect_lowering_as_modeled(case, random_settings(case, all, seed), all, seed)
}

test "on 60 records too, a lowered search gives just what the model allows" (seed: Int) {
  case =
    large_case(seed, size: 60, keyword_count: 2 + seed.floor_mod(2), extra_links: 5).with_ties(seed)
  all = answers_up_to(case, any_cost).keys()
  expect_lowering_as_modeled(case, random_settings(case, all, seed), all, seed)
}
