// Tests of lowering the ceiling while a search is under way.

import keylinks { CeilingError, Graph, Keyword, RecordId, Search, Settings }
import ./searches { costs, in_clique, lowered, paged }
import ./small_searches { ended_both_ways, plenty, summary }
import ./trades { acme, oslo, small_trade, trade_with_tail }

// Goes on until the search has given this many answers, which it mustn't end before.
fn after_answers(search: Search, count: Size, budget: Size) -> Search {
  later = paged(search, count, plenty, budget)
  expect later.answers().size == count
  later
}

// The small trade's search, once it has given its first answer.
fn after_first(settings: Settings = Settings {}) -> Search {
  after_answers(Search.narrowed(small_trade(), [acme, oslo], settings), 1, each(1, plenty))
}

const up_to_two: List<(Int, List<RecordId>)> = [(1, [0, 2]), (2, [0, 1, 3]), (2, [0, 1, 4])]

test "the ceiling can be lowered after an answer" {
  search = after_first()
  expect summary(lowered(search, 2)) == up_to_two
  expect summary(lowered(search, 1)) == [(1, [0, 2])]
}

test "the ceiling can be lowered before the first call" {
  search = Search(small_trade(), ["acme", "oslo"])
  expect summary(lowered(search, 2)) == up_to_two
  expect summary(lowered(search, 0)).is_empty()
  expect summary(lowered(Search(small_trade(), ["oslo"]), 0)) == [(0, [1]), (0, [2])]
}

test "the ceiling can stay or fall again, but can't rise or be negative" {
  var search = after_first(Settings { ceiling: 3 })
  expect search.lower_ceiling(4) fails :above_present(4, 3)
  search = lowered(lowered(search, 3), 2)
  expect search.lower_ceiling(3) fails :above_present(3, 2)
  expect search.lower_ceiling(-1) fails :negative(-1)
  expect summary(search) == up_to_two
}

test "the ceiling can't be lowered below an answer that has been given" {
  var search = after_answers(Search(small_trade(), ["acme", "oslo"]), 2, each(1, plenty))
  expect search.lower_ceiling(1) fails :below_given_answer(1, 2)
  expect summary(lowered(search, 2)) == up_to_two
}

test "a change that's refused leaves the search as it was" {
  before = after_first(Settings { ceiling: 3, cap: 1 })
  var search = copy before
  expect search.lower_ceiling(each(Int.min_value(), -1, 0, 4, Int.max_value())) fails _
  (refused, untouched) = (ended_both_ways(search), ended_both_ways(before))
  expect refused.answers() == untouched.answers() and refused.steps == untouched.steps
  expect refused.skipped_counts() == [0, 1, 0]
}

test "a refused change of ceiling says why" {
  expect "{CeilingError.negative(-1)}" == "a ceiling on cost must be at least 0, and not -1"
  expect "{CeilingError.above_present(4, 3)}" == "a ceiling of 3 can't be raised to 4"
  expect "{CeilingError.below_given_answer(1, 2)}"
    == "a ceiling can't be lowered to 1, since an answer that costs 2 has been given"
}

test "a lowered ceiling works with the other settings" {
  capped = ended_both_ways(lowered(after_first(Settings { cap: 1 }), 2))
  expect summary(capped) == up_to_two[..2] or summary(capped) == [up_to_two[0], up_to_two[2]]
  expect capped.skipped_counts() == [0, 1]

  fewer = ended_both_ways(lowered(after_first(Settings { cap: 1, left_out_records: [3] }), 2))
  expect summary(fewer) == [(1, [0, 2]), (2, [0, 1, 4])] and fewer.skipped_counts() == [0, 0]
}

test "a search that has ended stays ended" {
  var search = lowered(ended_both_ways(Search(small_trade(), ["acme", "oslo"])), 3)
  expect search.answers().size == 4 and search.groups().size == 3
  expect search.next(each(0, 1, plenty)) is :no_more_answers
}

test "answers that were skipped leave the count when the ceiling falls below them" {
  var graph = Graph()
  for token in ["x", "y"] { graph.add_record("a", [token]) }
  for weight in [1, 1, 2, 3, 3] { graph.add_link(0, 1, weight) }
  keywords = [Keyword { word: "x" }, Keyword { word: "y" }]
  var search = ended_both_ways(Search.narrowed(graph, keywords, Settings { cap: 1 }))
  for (ceiling, count) in [(Int.max_value(), 4), (3, 4), (2, 2), (1, 1)] {
    search = lowered(search, ceiling)
    expect search.skipped_counts() == [count] and search.next(0) is :no_more_answers
  }
}

test "lowering the ceiling ends a search of a clique" {
  budget = each(1, plenty)
  all = ended_both_ways(lowered(after_answers(in_clique(), 1, budget), 2))
  expect costs(all) == [1] + List.filled(28, 2) and all.steps <= 1_000_000

  capped = ended_both_ways(lowered(after_answers(in_clique(Settings { cap: 5 }), 1, budget), 2))
  expect costs(capped) == [1, 2, 2, 2, 2, 2] and capped.skipped_counts() == [0, 23]
  expect capped.steps <= 1_000_000
}

// These steps take in several rounds, so they stop it at every stage of widening and ranking.
test "a search that has gone past its new ceiling does no more work" {
  var search = after_answers(Search(trade_with_tail(), ["acme", "oslo"]), 4, plenty)
  expect search.next(1_000) is :out_of_budget
  for _ in 0..1_500 {
    expect search.next(1) is :out_of_budget

    // It may owe a few steps for work that couldn't pause.
    var changed = lowered(search, 3)
    expect changed.next(10) is :no_more_answers
  }
}
