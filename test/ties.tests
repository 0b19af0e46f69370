// Tests of keywords that are tied to a type of record.

import keylinks { Graph, Keyword, Search }
import ./small_searches { ended_both_ways, summary }
import ./trades { acme, oslo, oslo_city, oslo_supplier, small_trade }

test "with no ties or settings, a search gives what a plain one does" {
  search = Search.narrowed(small_trade(), [acme, oslo])
  expect summary(search) == [(1, [0, 2]), (2, [0, 1, 3]), (2, [0, 1, 4]), (3, [0, 1, 5, 6])]
  expect ended_both_ways(search).answers()
    == ended_both_ways(Search(small_trade(), ["acme", "oslo"])).answers()
}

test "a tied keyword's word is folded, and its type is compared exactly" {
  expect summary(Search.narrowed(small_trade(), [acme, Keyword { word: "OSLO", kind: "city" }]))
    == [(2, [0, 1, 3]), (2, [0, 1, 4]), (3, [0, 1, 5, 6])]

  kind = each("City", "city ", "")
  search = Search.narrowed(small_trade(), [acme, Keyword { word: "OSLO", kind }])
  expect summary(search).is_empty() and search.unmatched() == [Keyword { word: "oslo", kind }]
  expect search.unmatched_keywords() == ["oslo"]
}

test "a tie to the empty type isn't the same as no tie" {
  var graph = Graph()
  for kind in ["", "city"] { graph.add_record(kind, ["oslo"]) }
  expect summary(Search.narrowed(graph, [Keyword { word: "oslo", kind: "" }])) == [(0, [0])]
  expect summary(Search.narrowed(graph, [oslo])) == [(0, [0]), (0, [1])]
}

test "one word with different ties makes different keywords" {
  expect summary(Search.narrowed(small_trade(), [oslo_city, oslo_supplier]))
    == [(3, [0, 1, 2, 3]), (3, [0, 1, 2, 4]), (4, [0, 1, 2, 5, 6])]
  expect summary(Search.narrowed(small_trade(), [oslo, oslo_city])) == [(0, [1])]
}

test "each tie of a word counts toward the 64 keywords, but a repeat doesn't" {
  tied = List.filled_by(64, number => Keyword { word: "oslo", kind: "{number}" })
  expect Search.narrowed(small_trade(), tied + [Keyword { word: "OSLO", kind: "7" }]).unmatched()
    == tied
  expect Search.narrowed(small_trade(), tied + [oslo]) fails :too_many_keywords(65)
}

test "a colon in a plain keyword means nothing special" {
  var graph = small_trade()
  word = each("city:oslo", "oslo:city")
  expect Search(graph, [word]).unmatched() == [Keyword { word }]
  note = graph.add_record("note", [word])
  expect summary(Search(graph, [word])) == [(0, [note])]
}

test "a keyword is shown with its tie" {
  expect "{oslo}" == `"oslo"` and "{oslo_city}" == `"oslo" tied to "city"`
}
