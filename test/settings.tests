// Tests of leaving records out, the ceiling and the cap.

import keylinks { Graph, HubCharge, Keyword, Search, Settings, SettingsError }
import tasks
import ./searches { costs, in_clique }
import ./small_searches { answers_with_pauses, ended_both_ways, plenty, summary }
import ./trades { acme, oslo, oslo_city, oslo_supplier, small_trade, trade_with_tail }

test "no answer has a record that's left out, by its type or by its id" {
  settings = Settings { left_out_kinds: ["carrier"], left_out_records: [3] }
  expect summary(Search.narrowed(small_trade(), [acme, oslo], settings))
    == [(1, [0, 2]), (2, [0, 1, 4])]
}

test "a keyword is unmatched just when no record that's left in has it" {
  postal = Keyword { word: "postal" }
  no_carrier = each(Settings { left_out_kinds: ["carrier"] }, Settings { left_out_records: [6] })
  hidden = Search.narrowed(small_trade(), [acme, postal], no_carrier)
  expect summary(hidden).is_empty() and hidden.unmatched() == [postal]

  cut_off =
    Search.narrowed(small_trade(), [acme, oslo_city], Settings { left_out_kinds: ["order"] })
  expect summary(cut_off).is_empty() and cut_off.unmatched().is_empty()

  no_city = Settings { left_out_records: [1] }
  expect Search.narrowed(small_trade(), [oslo, oslo_city], no_city).unmatched() == [oslo_city]
}

test "a toll still counts a hub's links to records that are left out" {
  settings = Settings { left_out_records: [4, 5] }
  hubs = HubCharge { free_links: 3, toll: 5 }
  expect summary(Search.narrowed(small_trade(), [oslo_city, oslo_supplier], settings, hubs))
    == [(8, [0, 1, 2, 3])]
}

test "leaving out a type that no record has, or a record twice, changes nothing" {
  twice = Settings { left_out_kinds: ["planet", "Order", "planet"], left_out_records: [3, 3] }
  once = Settings { left_out_records: [3] }
  expect summary(Search.narrowed(small_trade(), [acme, oslo], twice))
    == summary(Search.narrowed(small_trade(), [acme, oslo], once))
}

test "leaving out an unknown record is refused" {
  id = each(7, -1, Int.min_value(), Int.max_value())
  settings = Settings { left_out_records: [3, id] }
  expect Search.narrowed(small_trade(), [acme, oslo], settings) fails SettingsError.unknown_record(
    id
  )
  expect "{SettingsError.unknown_record(7)}" == "there is no record 7 to leave out"
}

test "the search doesn't explore beyond a record that's left out" {
  var graph = small_trade()
  gate = graph.add_record("secret", [])
  graph.add_link(0, gate)
  settings = each(Settings { left_out_kinds: ["secret"] }, Settings { left_out_records: [gate] })
  steps = ended_both_ways(Search.narrowed(graph, [acme, oslo], settings)).steps
  for _ in 0..1_000 { graph.add_link(gate, graph.add_record("order", [])) }
  expect ended_both_ways(Search.narrowed(graph, [acme, oslo], settings)).steps == steps
}

test "only answers that cost no more than the ceiling are given" {
  expect summary(Search.narrowed(small_trade(), [acme, oslo], Settings { ceiling: 2 }))
    == [(1, [0, 2]), (2, [0, 1, 3]), (2, [0, 1, 4])]
  expect summary(Search.narrowed(small_trade(), [acme, oslo], Settings {
    ceiling: Int.max_value(),
  })) == summary(Search(small_trade(), ["acme", "oslo"]))
}

test "a ceiling of 0 allows only single records" {
  expect summary(Search.narrowed(small_trade(), [acme, oslo], Settings { ceiling: 0 })).is_empty()
  expect summary(Search.narrowed(small_trade(), [oslo], Settings { ceiling: 0 }))
    == [(0, [1]), (0, [2])]
}

test "tolls count toward the ceiling" {
  keywords = [oslo_city, oslo_supplier]
  hubs = HubCharge { free_links: 3, toll: 5 }
  settings = Settings { left_out_records: [4, 5], ceiling: 8 }
  expect summary(Search.narrowed(small_trade(), keywords, settings, hubs)) == [(8, [0, 1, 2, 3])]
  expect summary(
    Search.narrowed(small_trade(), keywords, Settings { ..settings, ceiling: 7 }, hubs)
  ).is_empty()
}

test "a negative ceiling is refused" {
  ceiling = each(-1, Int.min_value())
  expect Search.narrowed(small_trade(), [acme, oslo], Settings {
    ceiling,
  }) fails SettingsError.negative_ceiling(ceiling)

  expect "{SettingsError.negative_ceiling(-1)}"
    == "a ceiling on cost must be at least 0, and not -1"
}

test "the search doesn't go over what lies beyond the ceiling" {
  search = Search.narrowed(trade_with_tail(), [acme, oslo], Settings { ceiling: 3 })
  expect ended_both_ways(search).steps < 10_000
}

fn ended_in_clique(settings: Settings) -> Search {
  search = ended_both_ways(in_clique(settings))
  expect search.steps <= 1_000_000
  search
}

test "a ceiling, or leaving out a type, ends a search of a clique" {
  expect costs(ended_in_clique(Settings { ceiling: 2 })) == [1] + List.filled(28, 2)
  expect costs(ended_in_clique(Settings { left_out_kinds: ["b"] })) == [1]
}

test "a cap keeps the cheapest of each pattern, and counts the rest" {
  search = ended_both_ways(Search.narrowed(small_trade(), [acme, oslo], Settings { cap: 1 }))
  [first, second, third] = summary(search) else panic("there are three answers")
  expect first == (1, [0, 2]) and third == (3, [0, 1, 5, 6])
  expect second == (2, [0, 1, 3]) or second == (2, [0, 1, 4])
  expect search.groups().map(group => group.answers) == [[0], [1], [2]]
  expect search.skipped_counts() == [0, 1, 0]
}

test "an answer that's left out doesn't count as skipped" {
  search = ended_both_ways(Search.narrowed(small_trade(), [acme, oslo], Settings {
    left_out_records: [3],
    cap: 1,
  }))

  expect summary(search) == [(1, [0, 2]), (2, [0, 1, 4]), (3, [0, 1, 5, 6])]
  expect search.skipped_counts() == [0, 0, 0]
}

test "an answer over the ceiling doesn't count as skipped" {
  search = ended_in_clique(Settings { ceiling: 2, cap: 5 })
  expect costs(search) == [1, 2, 2, 2, 2, 2] and search.skipped_counts() == [0, 23]
}

test "single records are capped too, and skipping them is paid for from the budget" {
  var graph = Graph()
  for _ in 0..1_000 { graph.add_record("city", ["oslo"]) }
  var search = Search.narrowed(graph, [oslo], Settings { cap: 1 })
  expect search.next(1) is :answer(_) and search.skipped_counts() == [0]
  expect search.next(10) is :out_of_budget and 1 <= search.skipped_counts()[0] <= 10
  expect search.next(plenty) is :no_more_answers and search.skipped_counts() == [999]
}

test "a cap below 1 is refused, but none is too large" {
  cap = each(0, -1, Int.min_value())
  expect Search.narrowed(small_trade(), [acme, oslo], Settings {
    cap,
  }) fails SettingsError.cap_below_one(cap)

  expect "{SettingsError.cap_below_one(0)}" == "a cap on each group must be at least 1, and not 0"
  expect summary(Search.narrowed(small_trade(), [acme, oslo], Settings {
    cap: Int.max_value(),
  })).size == 4
}

test "tasks with different settings can search one graph at the same time" {
  graph = small_trade()
  choices = [
    Settings { left_out_kinds: ["order"] },
    Settings { left_out_records: [2], cap: 1 },
    Settings { ceiling: 2 },
    Settings {},
  ]

  expect tasks.map(
    choices,
    settings => answers_with_pauses(Search.narrowed(graph, [acme, oslo], settings)),
  )
    == choices.map(
      settings => copy ended_both_ways(Search.narrowed(small_trade(), [acme, oslo], settings))
        .answers()
    )
}
