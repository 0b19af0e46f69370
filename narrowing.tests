// Tests of ties and settings, through the calls that a user has.

import ./keylinks { Graph, HubCharge, Keyword, RecordId, Search }
import ./src/large_model { answers_up_to, any_cost, large_case }
import ./src/model { Case, Expected, random_case }
import ./src/samples { graph_for, hubs_for, keywords_for }

const plenty = 10_000_000

const acme = Keyword { word: "acme" }
const oslo = Keyword { word: "oslo" }
const oslo_city = Keyword { word: "oslo", kind: "city" }
const oslo_supplier = Keyword { word: "oslo", kind: "supplier" }

fn shop() -> Graph {
  var graph = Graph()
  graph.add_record("supplier", ["acme"])
  graph.add_record("city", ["oslo"])
  graph.add_record("supplier", ["oslo"])
  for _ in 3..=5 { graph.add_record("order", []) }
  graph.add_record("carrier", ["postal"])
  for (source, target) in [(0, 2), (0, 3), (3, 1), (0, 4), (4, 1), (0, 5), (5, 6), (6, 1)] {
    graph.add_link(source, target)
  }

  graph
}

// Runs a search to its end, and checks that a budget of 1 for each call makes no difference.
fn ended(search: Search) -> Search {
  var whole = copy search, paused = copy search
  while whole.next(plenty) is :answer(_) {}
  expect whole.next(0) is :no_more_answers
  while paused.next(1) is not :no_more_answers {}
  expect paused.answers() == whole.answers() and paused.groups() == whole.groups()
  whole
}

// Each answer's cost and records, with those that tie put in order.
fn summary(search: Search) -> List<(Int, List<RecordId>)> {
  answers = ended(search).answers().map(answer => (answer.cost, answer.records.sorted()))
  expect answers.map(((cost, _)) => cost).is_sorted()
  answers.sorted()
}

test "with no ties or settings, a search gives what a plain one does" {
  search = Search.narrowed(shop(), [acme, oslo])
  expect summary(search) == [(1, [0, 2]), (2, [0, 1, 3]), (2, [0, 1, 4]), (3, [0, 1, 5, 6])]
  expect ended(search).answers() == ended(Search(shop(), ["acme", "oslo"])).answers()
}

test "a tied keyword's word is folded, and its type is compared exactly" {
  expect summary(Search.narrowed(shop(), [acme, Keyword { word: "OSLO", kind: "city" }]))
    == [(2, [0, 1, 3]), (2, [0, 1, 4]), (3, [0, 1, 5, 6])]

  kind = each("City", "city ", "")
  search = Search.narrowed(shop(), [acme, Keyword { word: "OSLO", kind }])
  expect summary(search).is_empty() and search.unmatched() == [Keyword { word: "oslo", kind }]
  expect search.unmatched_keywords() == ["oslo"]
}

test "one word with different ties makes different keywords" {
  expect summary(Search.narrowed(shop(), [oslo_city, oslo_supplier]))
    == [(3, [0, 1, 2, 3]), (3, [0, 1, 2, 4]), (4, [0, 1, 2, 5, 6])]
  expect summary(Search.narrowed(shop(), [oslo, oslo_city])) == [(0, [1])]
}

test "each tie of a word counts toward the 64 keywords, but a repeat doesn't" {
  tied = List.filled_by(64, number => Keyword { word: "oslo", kind: "{number}" })
  expect Search.narrowed(shop(), tied + [Keyword { word: "OSLO", kind: "7" }]).unmatched() == tied
  expect Search.narrowed(shop(), tied + [oslo]) fails :too_many_keywords(65)
}

test "a colon in a plain keyword means nothing special" {
  var graph = shop()
  word = each("city:oslo", "oslo:city")
  expect Search(graph, [word]).unmatched() == [Keyword { word }]
  note = graph.add_record("note", [word])
  expect summary(Search(graph, [word])) == [(0, [note])]
}

test "a keyword is shown with its tie" {
  expect "{oslo}" == `"oslo"` and "{oslo_city}" == `"oslo" tied to "city"`
}

// Compares a search with the model, which found `all` for the same keywords.
fn expect_as_modeled(case: Case, all: [Expected]) {
  keywords = keywords_for(case)
  search = ended(Search.narrowed(graph_for(case), keywords, hubs_for(case)))
  given = search.answers().map(answer => {
    Expected { cost: answer.cost, records: answer.records.sorted(), links: answer.links.sorted() }
  })

  expect Set.of(given) == Set.of(all)
  expect given.map(answer => answer.cost) == all.map(answer => answer.cost).sorted()
  for number, keyword in keywords {
    expect search.unmatched().has(keyword)
      == not case.records().any(record => case.has(record, number))
  }
}

test "a narrowed search gives just what the model allows" (seed: Int) {
  case = random_case(seed).with_ties(seed)
  expect_as_modeled(case, case.answers())
}

test "on 60 records too, a narrowed search gives just what the model allows" (seed: Int) {
  case =
    large_case(seed, size: 60, keyword_count: 2 + seed.floor_mod(2), extra_links: 5).with_ties(seed)
  expect_as_modeled(case, answers_up_to(case, any_cost).keys())
}
