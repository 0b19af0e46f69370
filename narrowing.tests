// Tests of ties, settings and lowering the ceiling, through the calls that a user has.

import random
import tasks
import ./keylinks {
  Answer, CeilingError, Graph, HubCharge, Keyword, RecordId, Search, Settings, SettingsError,
}
import ./src/large_model { answers_up_to, any_cost, large_case }
import ./src/model { Case, Expected, random_case }
import ./src/samples { graph_for, hubs_for, keywords_for }
import ./test/searches { costs, in_clique, lowered, paged }
import ./test/small_searches { answers_with_pauses, ended_both_ways, given_by, plenty, summary }

const acme = Keyword { word: "acme" }
const oslo = Keyword { word: "oslo" }
const oslo_city = Keyword { word: "oslo", kind: "city" }
const oslo_supplier = Keyword { word: "oslo", kind: "supplier" }

fn small_trade() -> Graph {
  var graph = Graph()
  graph.add_record("supplier", ["acme"])
  graph.add_record("city", ["oslo"])
  graph.add_record("supplier", ["oslo"])
  for _ in 3..=5 { graph.add_record("order", []) }
  graph.add_record("carrier", ["postal"])
  for (source, target) in [(0, 2), (0, 3), (3, 1), (0, 4), (4, 1), (0, 5), (5, 6), (6, 1)] {
    graph.add_link(source, target)
  }

  graph
}

test "with no ties or settings, a search gives what a plain one does" {
  search = Search.narrowed(small_trade(), [acme, oslo])
  expect summary(search) == [(1, [0, 2]), (2, [0, 1, 3]), (2, [0, 1, 4]), (3, [0, 1, 5, 6])]
  expect ended_both_ways(search).answers()
    == ended_both_ways(Search(small_trade(), ["acme", "oslo"])).answers()
}

test "a tied keyword's word is folded, and its type is compared exactly" {
  expect summary(Search.narrowed(small_trade(), [acme, Keyword { word: "OSLO", kind: "city" }]))
    == [(2, [0, 1, 3]), (2, [0, 1, 4]), (3, [0, 1, 5, 6])]

  kind = each("City", "city ", "")
  search = Search.narrowed(small_trade(), [acme, Keyword { word: "OSLO", kind }])
  expect summary(search).is_empty() and search.unmatched() == [Keyword { word: "oslo", kind }]
  expect search.unmatched_keywords() == ["oslo"]
}

test "one word with different ties makes different keywords" {
  expect summary(Search.narrowed(small_trade(), [oslo_city, oslo_supplier]))
    == [(3, [0, 1, 2, 3]), (3, [0, 1, 2, 4]), (4, [0, 1, 2, 5, 6])]
  expect summary(Search.narrowed(small_trade(), [oslo, oslo_city])) == [(0, [1])]
}

test "each tie of a word counts toward the 64 keywords, but a repeat doesn't" {
  tied = List.filled_by(64, number => Keyword { word: "oslo", kind: "{number}" })
  expect Search.narrowed(small_trade(), tied + [Keyword { word: "OSLO", kind: "7" }]).unmatched()
    == tied
  expect Search.narrowed(small_trade(), tied + [oslo]) fails :too_many_keywords(65)
}

test "a colon in a plain keyword means nothing special" {
  var graph = small_trade()
  word = each("city:oslo", "oslo:city")
  expect Search(graph, [word]).unmatched() == [Keyword { word }]
  note = graph.add_record("note", [word])
  expect summary(Search(graph, [word])) == [(0, [note])]
}

test "a keyword is shown with its tie" {
  expect "{oslo}" == `"oslo"` and "{oslo_city}" == `"oslo" tied to "city"`
}

test "no answer has a record that's left out, by its type or by its id" {
  settings = Settings { left_out_kinds: ["carrier"], left_out_records: [3] }
  expect summary(Search.narrowed(small_trade(), [acme, oslo], settings))
    == [(1, [0, 2]), (2, [0, 1, 4])]
}

test "a keyword is unmatched just when no record that's left in has it" {
  postal = Keyword { word: "postal" }
  no_carrier = each(Settings { left_out_kinds: ["carrier"] }, Settings { left_out_records: [6] })
  hidden = Search.narrowed(small_trade(), [acme, postal], no_carrier)
  expect summary(hidden).is_empty() and hidden.unmatched() == [postal]

  cut_off =
    Search.narrowed(small_trade(), [acme, oslo_city], Settings { left_out_kinds: ["order"] })
  expect summary(cut_off).is_empty() and cut_off.unmatched().is_empty()

  no_city = Settings { left_out_records: [1] }
  expect Search.narrowed(small_trade(), [oslo, oslo_city], no_city).unmatched() == [oslo_city]
}

test "a toll still counts a hub's links to records that are left out" {
  settings = Settings { left_out_records: [4, 5] }
  hubs = HubCharge { free_links: 3, toll: 5 }
  expect summary(Search.narrowed(small_trade(), [oslo_city, oslo_supplier], settings, hubs))
    == [(8, [0, 1, 2, 3])]
}

test "leaving out a type that no record has, or a record twice, changes nothing" {
  twice = Settings { left_out_kinds: ["planet", "Order", "planet"], left_out_records: [3, 3] }
  once = Settings { left_out_records: [3] }
  expect summary(Search.narrowed(small_trade(), [acme, oslo], twice))
    == summary(Search.narrowed(small_trade(), [acme, oslo], once))
}

test "leaving out an unknown record is refused" {
  id = each(7, -1, Int.min_value(), Int.max_value())
  settings = Settings { left_out_records: [3, id] }
  expect Search.narrowed(small_trade(), [acme, oslo], settings) fails SettingsError.unknown_record(
    id
  )
  expect "{SettingsError.unknown_record(7)}" == "there is no record 7 to leave out"
}

test "the search doesn't explore beyond a record that's left out" {
  var graph = small_trade()
  gate = graph.add_record("secret", [])
  graph.add_link(0, gate)
  settings = each(Settings { left_out_kinds: ["secret"] }, Settings { left_out_records: [gate] })
  steps = ended_both_ways(Search.narrowed(graph, [acme, oslo], settings)).steps
  for _ in 0..1_000 { graph.add_link(gate, graph.add_record("order", [])) }
  expect ended_both_ways(Search.narrowed(graph, [acme, oslo], settings)).steps == steps
}

test "only answers that cost no more than the ceiling are given" {
  expect summary(Search.narrowed(small_trade(), [acme, oslo], Settings { ceiling: 2 }))
    == [(1, [0, 2]), (2, [0, 1, 3]), (2, [0, 1, 4])]
  expect summary(Search.narrowed(small_trade(), [acme, oslo], Settings {
    ceiling: Int.max_value(),
  })) == summary(Search(small_trade(), ["acme", "oslo"]))
}

test "a ceiling of 0 allows only single records" {
  expect summary(Search.narrowed(small_trade(), [acme, oslo], Settings { ceiling: 0 })).is_empty()
  expect summary(Search.narrowed(small_trade(), [oslo], Settings { ceiling: 0 }))
    == [(0, [1]), (0, [2])]
}

test "tolls count toward the ceiling" {
  keywords = [oslo_city, oslo_supplier]
  hubs = HubCharge { free_links: 3, toll: 5 }
  settings = Settings { left_out_records: [4, 5], ceiling: 8 }
  expect summary(Search.narrowed(small_trade(), keywords, settings, hubs)) == [(8, [0, 1, 2, 3])]
  expect summary(
    Search.narrowed(small_trade(), keywords, Settings { ..settings, ceiling: 7 }, hubs)
  ).is_empty()
}

test "a negative ceiling is refused" {
  ceiling = each(-1, Int.min_value())
  expect Search.narrowed(small_trade(), [acme, oslo], Settings {
    ceiling,
  }) fails SettingsError.negative_ceiling(ceiling)

  expect "{SettingsError.negative_ceiling(-1)}"
    == "a ceiling on cost must be at least 0, and not -1"
}

// The small trade, with a long chain of records that are in no answer.
fn trade_with_tail() -> Graph {
  var graph = small_trade(), last = 6
  for _ in 0..10_000 {
    graph.add_link(last, graph.add_record("order", []))
    last += 1
  }

  graph
}

test "the search doesn't go over what lies beyond the ceiling" {
  search = Search.narrowed(trade_with_tail(), [acme, oslo], Settings { ceiling: 3 })
  expect ended_both_ways(search).steps < 10_000
}

fn ended_in_clique(settings: Settings) -> Search {
  search = ended_both_ways(in_clique(settings))
  expect search.steps <= 1_000_000
  search
}

test "a ceiling, or leaving out a type, ends a search of a clique" {
  expect costs(ended_in_clique(Settings { ceiling: 2 })) == [1] + List.filled(28, 2)
  expect costs(ended_in_clique(Settings { left_out_kinds: ["b"] })) == [1]
}

test "a cap keeps the cheapest of each pattern, and counts the rest" {
  search = ended_both_ways(Search.narrowed(small_trade(), [acme, oslo], Settings { cap: 1 }))
  [first, second, third] = summary(search) else panic("there are three answers")
  expect first == (1, [0, 2]) and third == (3, [0, 1, 5, 6])
  expect second == (2, [0, 1, 3]) or second == (2, [0, 1, 4])
  expect search.groups().map(group => group.answers) == [[0], [1], [2]]
  expect search.skipped_counts() == [0, 1, 0]
}

test "an answer that's left out doesn't count as skipped" {
  search = ended_both_ways(Search.narrowed(small_trade(), [acme, oslo], Settings {
    left_out_records: [3],
    cap: 1,
  }))

  expect summary(search) == [(1, [0, 2]), (2, [0, 1, 4]), (3, [0, 1, 5, 6])]
  expect search.skipped_counts() == [0, 0, 0]
}

test "an answer over the ceiling doesn't count as skipped" {
  search = ended_in_clique(Settings { ceiling: 2, cap: 5 })
  expect costs(search) == [1, 2, 2, 2, 2, 2] and search.skipped_counts() == [0, 23]
}

test "single records are capped too, and skipping them is paid for from the budget" {
  var graph = Graph()
  for _ in 0..1_000 { graph.add_record("city", ["oslo"]) }
  var search = Search.narrowed(graph, [oslo], Settings { cap: 1 })
  expect search.next(1) is :answer(_) and search.skipped_counts() == [0]
  expect search.next(10) is :out_of_budget and 1 <= search.skipped_counts()[0] <= 10
  expect search.next(plenty) is :no_more_answers and search.skipped_counts() == [999]
}

test "a cap below 1 is refused, but none is too large" {
  cap = each(0, -1, Int.min_value())
  expect Search.narrowed(small_trade(), [acme, oslo], Settings {
    cap,
  }) fails SettingsError.cap_below_one(cap)

  expect "{SettingsError.cap_below_one(0)}" == "a cap on each group must be at least 1, and not 0"
  expect summary(Search.narrowed(small_trade(), [acme, oslo], Settings {
    cap: Int.max_value(),
  })).size == 4
}

// Goes on until the search has given this many answers, which it mustn't end before.
fn after_answers(search: Search, count: Size, budget: Size) -> Search {
  later = paged(search, count, plenty, budget)
  expect later.answers().size == count
  later
}

// The small trade's search, once it has given its first answer.
fn after_first(settings: Settings = Settings {}) -> Search {
  after_answers(Search.narrowed(small_trade(), [acme, oslo], settings), 1, each(1, plenty))
}

const up_to_two: List<(Int, List<RecordId>)> = [(1, [0, 2]), (2, [0, 1, 3]), (2, [0, 1, 4])]

test "the ceiling can be lowered after an answer" {
  search = after_first()
  expect summary(lowered(search, 2)) == up_to_two
  expect summary(lowered(search, 1)) == [(1, [0, 2])]
}

test "the ceiling can be lowered before the first call" {
  search = Search(small_trade(), ["acme", "oslo"])
  expect summary(lowered(search, 2)) == up_to_two
  expect summary(lowered(search, 0)).is_empty()
  expect summary(lowered(Search(small_trade(), ["oslo"]), 0)) == [(0, [1]), (0, [2])]
}

test "the ceiling can stay or fall again, but can't rise or be negative" {
  var search = after_first(Settings { ceiling: 3 })
  expect search.lower_ceiling(4) fails :above_present(4, 3)
  search = lowered(lowered(search, 3), 2)
  expect search.lower_ceiling(3) fails :above_present(3, 2)
  expect search.lower_ceiling(-1) fails :negative(-1)
  expect summary(search) == up_to_two
}

test "the ceiling can't be lowered below an answer that has been given" {
  var search = after_answers(Search(small_trade(), ["acme", "oslo"]), 2, each(1, plenty))
  expect search.lower_ceiling(1) fails :below_given_answer(1, 2)
  expect summary(lowered(search, 2)) == up_to_two
}

test "a change that's refused leaves the search as it was" {
  before = after_first(Settings { ceiling: 3, cap: 1 })
  var search = copy before
  expect search.lower_ceiling(each(Int.min_value(), -1, 0, 4, Int.max_value())) fails _
  (refused, untouched) = (ended_both_ways(search), ended_both_ways(before))
  expect refused.answers() == untouched.answers() and refused.steps == untouched.steps
  expect refused.skipped_counts() == [0, 1, 0]
}

test "a refused change of ceiling says why" {
  expect "{CeilingError.negative(-1)}" == "a ceiling on cost must be at least 0, and not -1"
  expect "{CeilingError.above_present(4, 3)}" == "a ceiling of 3 can't be raised to 4"
  expect "{CeilingError.below_given_answer(1, 2)}"
    == "a ceiling can't be lowered to 1, since an answer that costs 2 has been given"
}

test "a lowered ceiling works with the other settings" {
  capped = ended_both_ways(lowered(after_first(Settings { cap: 1 }), 2))
  expect summary(capped) == up_to_two[..2] or summary(capped) == [up_to_two[0], up_to_two[2]]
  expect capped.skipped_counts() == [0, 1]

  fewer = ended_both_ways(lowered(after_first(Settings { cap: 1, left_out_records: [3] }), 2))
  expect summary(fewer) == [(1, [0, 2]), (2, [0, 1, 4])] and fewer.skipped_counts() == [0, 0]
}

test "a search that has ended stays ended" {
  var search = lowered(ended_both_ways(Search(small_trade(), ["acme", "oslo"])), 3)
  expect search.answers().size == 4 and search.groups().size == 3
  expect search.next(each(0, 1, plenty)) is :no_more_answers
}

test "answers that were skipped leave the count when the ceiling falls below them" {
  var graph = Graph()
  for token in ["x", "y"] { graph.add_record("a", [token]) }
  for weight in [1, 1, 2, 3, 3] { graph.add_link(0, 1, weight) }
  keywords = [Keyword { word: "x" }, Keyword { word: "y" }]
  var search = ended_both_ways(Search.narrowed(graph, keywords, Settings { cap: 1 }))
  for (ceiling, count) in [(Int.max_value(), 4), (3, 4), (2, 2), (1, 1)] {
    search = lowered(search, ceiling)
    expect search.skipped_counts() == [count] and search.next(0) is :no_more_answers
  }
}

test "lowering the ceiling ends a search of a clique" {
  budget = each(1, plenty)
  all = ended_both_ways(lowered(after_answers(in_clique(), 1, budget), 2))
  expect costs(all) == [1] + List.filled(28, 2) and all.steps <= 1_000_000

  capped = ended_both_ways(lowered(after_answers(in_clique(Settings { cap: 5 }), 1, budget), 2))
  expect costs(capped) == [1, 2, 2, 2, 2, 2] and capped.skipped_counts() == [0, 23]
  expect capped.steps <= 1_000_000
}

// These steps take in several rounds, so they stop it at every stage of widening and ranking.
test "a search that has gone past its new ceiling does no more work" {
  var search = after_answers(Search(trade_with_tail(), ["acme", "oslo"]), 4, plenty)
  expect search.next(1_000) is :out_of_budget
  for _ in 0..1_500 {
    expect search.next(1) is :out_of_budget

    // It may owe a few steps for work that couldn't pause.
    var changed = lowered(search, 3)
    expect changed.next(10) is :no_more_answers
  }
}

// Each setting is used in some cases and not in others.
fn random_settings(case: Case, all: [Expected], seed: Int) -> Settings {
  var rng = random.new(seed ^ 0x5e77), settings = Settings {}
  if rng.chance(0.2) { settings.left_out_kinds.push("kind{rng.below(3)}") }
  for _ in 0..rng.below(3) { settings.left_out_records.push(rng.below(case.kinds.size)) }

  // A ceiling is an answer's cost, or one less.
  if rng.chance(0.5) and rng.choice(all) is some(answer) {
    settings.ceiling = max(answer.cost - rng.below(2), 0)
  }

  if rng.chance(0.5) { settings.cap = 1 + rng.below(3) }
  settings
}

fn is_left_in(case: Case, settings: Settings, record: Size) -> Bool {
  not settings.left_out_records.has(record) and not settings.left_out_kinds.has(case.kinds[record])
}

fn search_for(case: Case, settings: Settings) -> Search {
  Search.narrowed(graph_for(case), keywords_for(case), settings, hubs_for(case))
}

// Compares a search with the model, which found `all` for the same keywords and no settings.
fn expect_as_modeled(case: Case, settings: Settings, all: [Expected]) {
  expect_to_end_as_modeled(search_for(case, settings), case, settings, all)
}

// The same, for a search that may be under way. The settings are those that it has now.
fn expect_to_end_as_modeled(begun: Search, case: Case, settings: Settings, all: [Expected]) {
  allowed = all.filter(answer => {
    answer.records.all(record => is_left_in(case, settings, record))
      and answer.cost <= (settings.ceiling else any_cost)
  })

  keywords = keywords_for(case)
  search = ended_both_ways(begun)
  given = given_by(search)
  expect Set.of(given).size == given.size and Set.of(allowed).has_all(Set.of(given))
  expect costs(search).is_sorted()

  // Each shape has a group with its cheapest answers, and a count of the rest.
  by_shape = allowed.group_by(answer => case.shape_of(answer.records, answer.links))
  expect search.groups().size == by_shape.size
  for number, group in search.groups() {
    shapes = group.answers.map(at => case.shape_of(given[at].records, given[at].links))
    expect Set.of(shapes).size == 1
    all_costs = by_shape[shapes[0]].map(answer => answer.cost).sorted()
    kept = all_costs.first_items(settings.cap else all_costs.size)
    expect group.answers.map(at => given[at].cost) == kept
    expect search.skipped_counts()[number] == all_costs.size - kept.size
  }

  for number, keyword in keywords {
    expect search.unmatched().has(keyword) == not case.records()
      .any(record => is_left_in(case, settings, record) and case.has(record, number))
  }
}

test "a narrowed search gives just what the model allows" (seed: Int) {
  case = random_case(seed).with_ties(seed)
  all = case.answers()
  expect_as_modeled(case, random_settings(case, all, seed), all)
}

test "on 60 records too, a narrowed search gives just what the model allows" (seed: Int) {
  case =
    large_case(seed, size: 60, keyword_count: 2 + seed.floor_mod(2), extra_links: 5).with_ties(seed)
  all = answers_up_to(case, any_cost).keys()
  expect_as_modeled(case, random_settings(case, all, seed), all)
}

// Without its ceiling, such a search would never end.
test "among many cycles, a search ends with just the answers under its ceiling" (seed: Int) {
  case = large_case(seed, size: 60, keyword_count: 2 + seed.floor_mod(2), extra_links: 30)
    .with_ties(seed)
  ceiling = costs(paged(search_for(case, Settings {}), 10, plenty)).last() else 0
  all = answers_up_to(case, ceiling).keys()
  settings = random_settings(case, all, seed)
  expect_as_modeled(case, Settings { ..settings, ceiling: settings.ceiling else ceiling }, all)
}

// Asks for a few changes of ceiling, good and bad, at random points in a search. It has to end as
// the model says that one with the last ceiling would.
fn expect_lowering_as_modeled(case: Case, first: Settings, all: [Expected], seed: Int) {
  var rng = random.new(seed ^ 0x10e4), settings = copy first, search = search_for(case, first)
  for _ in 0..=rng.below(4) {
    until = search.steps + rng.below(1 << rng.below(14))
    answer_limit = search.answers().size + 1 + rng.below(4)
    while search.answers().size < answer_limit
      and search.next(until - search.steps) is :answer(_) {}

    near = if rng.chance(0.5) { costs(search).last() } else { rng.choice(all)?.cost }
    ceiling = (near else 0) + rng.below(3) - 1
    if 0 <= ceiling <= (settings.ceiling else ceiling) and costs(search).all(c => c <= ceiling) {
      search = lowered(search, ceiling)
      settings.ceiling = ceiling
    } else {
      expect search.lower_ceiling(ceiling) fails _
    }
  }

  expect_to_end_as_modeled(search, case, settings, all)
}

test "a search whose ceiling is lowered gives just what the model allows" (seed: Int) {
  case = random_case(seed).with_ties(seed)
  all = case.answers()
  expect_lowering_as_modeled(case, random_settings(case, all, seed), all, seed)
}

test "on 60 records too, a lowered search gives just what the model allows" (seed: Int) {
  case =
    large_case(seed, size: 60, keyword_count: 2 + seed.floor_mod(2), extra_links: 5).with_ties(seed)
  all = answers_up_to(case, any_cost).keys()
  expect_lowering_as_modeled(case, random_settings(case, all, seed), all, seed)
}

test "tasks with different settings can search one graph at the same time" {
  graph = small_trade()
  choices = [
    Settings { left_out_kinds: ["order"] },
    Settings { left_out_records: [2], cap: 1 },
    Settings { ceiling: 2 },
    Settings {},
  ]

  expect tasks.map(
    choices,
    settings => answers_with_pauses(Search.narrowed(graph, [acme, oslo], settings)),
  )
    == choices.map(
      settings => copy ended_both_ways(Search.narrowed(small_trade(), [acme, oslo], settings))
        .answers()
    )
}
