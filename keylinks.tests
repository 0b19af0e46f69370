import random
import tasks
import ./src/large_model { answers_up_to, any_cost, large_case }
import ./src/model { Case, Expected, random_case }
import ./src/samples { graph_for, graph_of, hubs_for }
import ./test/searches { costs, ended }
import ./test/small_searches { answers_with_pauses, given_by, plenty, summary }

// Searches for many keywords can take more than `plenty` in all.
const no_limit = Int.max_value()

fn search_for(case: Case) -> Search { Search(graph_for(case), case.keywords, hubs_for(case)) }

// In the order that they come, which `summary` doesn't keep.
fn all_answers(search: Search, budget: Size = plenty) -> List<Answer> {
  ended(search, no_limit, budget).answers()
}

test "three keywords are joined by a record that has none of them" {
  graph =
    graph_of(["Acme", "Malmö", "bolt", "", "nut"], [(3, 0, 1), (3, 1, 2), (3, 2, 3), (3, 4, 1)])
  expect summary(Search(graph, ["acme", "MALMO", "bolt"])) == [(6, [0, 1, 2, 3])]
}

fn matches(token: Str, keyword: Str) -> Bool {
  var graph = Graph()
  graph.add_record("thing", ["other", token])
  not summary(Search(graph, [keyword])).is_empty()
}

test "a keyword and a token match whatever their case and accents" {
  (first, second) = each(
    ("ACME", "acme"),
    ("Malmö", "MALMO"),
    ("caf\u{e9}", "cafe\u{301}"),
    ("İstanbul", "istanbul"),
    ("ΑΘΗΝΑ", "Αθήνα"),
    ("МОСКВА", "москва"),
    ("ᏣᎳᎩ", "ꮳꮃꭹ"),
    ("STRASSE", "Straße"),
    ("東京", "東京"),
    ("", ""),
  )

  expect matches(first, second) and matches(second, first)
}

// Each pair looks the same. The file names on a Mac are one source of the longer forms.
test "a letter matches whether it's written as one character or in parts" {
  (first, second) = each(
    ("서울", "\u{1109}\u{1165}\u{110b}\u{116e}\u{11af}"),
    ("ガス", "カ\u{3099}ス"),
    ("\u{95b}र", "\u{91c}\u{93c}र"),
  )

  expect matches(first, second) and matches(second, first)
}

test "other scripts' digits, kinds of dash and quote, and some letters match too" {
  (first, second) = each(
    ("٣", "3"),
    ("a\u{2013}b", "a-b"),
    ("o\u{2019}neil", "o'neil"),
    ("ґрати", "грати"),
    ("їх", "іх"),
  )

  expect matches(first, second) and matches(second, first)
}

test "other differences between a keyword and a token count" {
  (first, second) = each(
    ("bolt", "bolts"),
    ("bolt", " bolt"),
    ("bolt", "hex bolt"),
    ("bolt", ""),
    ("a-1", "a1"),
    ("a-b", "ab"),
    ("7", "07"),
    ("東京", "京都"),
    ("ガス", "カス"),
    ("й", "и"),
    ("мой", "мои"),
    ("दिल", "दाल"),
  )

  expect not matches(first, second) and not matches(second, first)
}

test "a record that has every keyword comes first, and is in no other answer" {
  graph = graph_of(["a", "b", "a b"], [(0, 1, 5), (0, 2, 1), (2, 1, 1)])
  expect summary(Search(graph, ["a", "b"])) == [(0, [2]), (5, [0, 1])]
  expect all_answers(Search(graph, ["a"])).map(answer => (answer.cost, copy answer.records))
    == [(0, [0]), (0, [2])]
}

test "an answer doesn't run on to a second holder of a keyword" {
  graph = graph_of(["a", "b", "b"], [(0, 1, 1), (1, 2, 1)])
  expect summary(Search(graph, ["a", "b"])) == [(1, [0, 1])]
}

test "parallel links make different answers" {
  graph = graph_of(["a", "b"], [(0, 1, 2), (1, 0, 1), (0, 0, 1)])
  expect all_answers(Search(graph, ["a", "b"])).map(answer => answer.links) == [[1], [0]]
}

// "a" and "b" are two links apart through a hub of 20 links, and three apart around it.
fn hub_and_detour() -> Graph {
  var graph =
    graph_of(["a", "b", "hub", "", ""], [(0, 2, 1), (2, 1, 1), (0, 3, 1), (3, 4, 1), (4, 1, 1)])
  for _ in 0..18 { graph.add_link(2, graph.add_record("thing", [])) }
  graph
}

test "a detour beats a hub, unless the toll is turned off" {
  graph = hub_and_detour()
  expect summary(Search(graph, ["a", "b"])) == [(3, [0, 1, 3, 4]), (5, [0, 1, 2])]
  expect summary(Search(graph, ["a", "b"], HubCharge { toll: 0 }))
    == [(2, [0, 1, 2]), (3, [0, 1, 3, 4])]
}

test "a hub costs nothing as a leaf, but does as an inner record, even one with a keyword" {
  expect summary(Search(hub_and_detour(), ["a", "hub"]))[0] == (1, [0, 2])
  expect summary(Search(hub_and_detour(), ["a", "hub", "b"]))[2] == (5, [0, 1, 2])
}

test "parallel links count toward a hub, and links from a record to itself don't" {
  var graph = graph_of(["a", "", "b", ""], [(0, 1, 1), (2, 1, 1), (1, 3, 1), (1, 3, 1)])
  for _ in 0..3 { graph.add_link(1, 1) }
  expect summary(Search(graph, ["a", "b"])) == [(2, [0, 1, 2])]
  graph.add_link(1, 3)
  expect summary(Search(graph, ["a", "b"])) == [(3, [0, 1, 2])]
}

test "the largest weights and tolls add up exactly" {
  graph = graph_of(["a", "", "b"], [(0, 1, 1_000_000_000), (1, 2, 1_000_000_000)])
  hubs = HubCharge { free_links: 1, toll: 1_000_000_000 }
  expect summary(Search(graph, ["a", "b"], hubs)) == [(3_000_000_000, [0, 1, 2])]
}

test "running out of budget isn't the end, and the end needs no budget to repeat" {
  var search = Search(graph_of(["a", "b"], [(0, 1, 1)]), ["a", "b"])
  expect search.next(0) == :out_of_budget and search.next(1) == :out_of_budget
  expect search.steps == 1
  expect search.next(plenty) is :answer(_)
  expect search.next(plenty) == :no_more_answers and search.next(0) == :no_more_answers
}

test "a negative budget counts as 0, and the largest is no limit" {
  var search = Search(graph_of(["a", "b"], [(0, 1, 1)]), ["a", "b"])
  for budget in [-1, Int.min_value()] {
    expect search.next(budget) == :out_of_budget and search.steps == 0
  }

  expect search.next(Int.max_value()) is :answer(answer) and answer.cost == 1
  expect search.next(Int.max_value()) == :no_more_answers
  for budget in [-1, Int.min_value()] { expect search.next(budget) == :no_more_answers }
}

test "the work of checking an answer is paid for before the next one" {
  var graph = Graph()
  tokens = List.filled_by(3_200, number => "{number}")
  graph.add_record("thing", tokens)
  graph.add_record("thing", ["7"])
  var search = Search(graph, ["7"])
  expect search.next(1) is :answer(_)
  expect search.next(100) == :out_of_budget and search.next(1) is :answer(_)
}

test "looking through long tokens that begin alike is paid for too" {
  var graph = Graph()
  tokens = List.filled_by(100, number => "x".repeat(10_000) + number.zero_pad(2))
  graph.add_record("thing", tokens)
  graph.add_record("thing", [tokens[99]])
  var search = Search(graph, [tokens[99]])
  expect search.next(1) is :answer(_)

  // A megabyte was compared, which takes far longer than following 100 links.
  expect search.next(100) is :out_of_budget
  expect search.next(plenty) is :answer(_)
}

test "a keyword that no record has ends the search at once, and is named" {
  var search = Search(each(Graph(), hub_and_detour()), ["Zebra", "a"])
  expect search.next(0) == :no_more_answers
  expect search.unmatched_keywords().first() == "zebra"
}

test "keywords with no path between them end the search at once" {
  graph = graph_of(["a", "b", "a", "c"], [(0, 1, 1), (2, 3, 1)])
  var search = Search(graph, ["b", "c"])
  expect search.next(0) == :no_more_answers and search.unmatched_keywords().is_empty()
  expect summary(Search(graph, ["a", "c"])) == [(1, [2, 3])]
}

fn link_refusal(target: Int, weight: Int) -> Text? {
  var graph = graph_of(["a", "b"], [])
  _ = graph.add_link(0, target, weight) catch e { return "{e}" }
  none
}

test "a link that's refused says why" {
  expect link_refusal(target: 2, weight: 1) == "there is no record 2"
  expect link_refusal(target: 1, weight: 0)
    == "a link's weight must be from 1 to 1,000,000,000, and not 0"
}

fn search_refusal(keyword_count: Size) -> Text? {
  keywords = List.filled_by(keyword_count, number => "{number}")
  _ = Search(graph_of(["a", "b"], []), keywords) catch e { return "{e}" }
  none
}

test "a search that's refused says why" {
  expect search_refusal(0) == "a search needs at least one keyword"
  expect search_refusal(65) == "a search takes at most 64 keywords, and not 65"
}

test "a search keeps the graph that it began with" {
  var graph = graph_of(["a", "b"], [(0, 1, 5)])
  search = Search(graph, ["a", "b"])
  graph.add_link(0, 1)
  expect summary(search) == [(5, [0, 1])]
  expect summary(Search(graph, ["a", "b"])).size == 2
}

test "tasks can search one graph at the same time" {
  graph = hub_and_detour()
  queries = ["a b", "a hub", "b hub a", "a b"]
  expect tasks.map(queries, query => answers_with_pauses(Search(graph, query.words().list())))
    == queries.map(query => all_answers(Search(graph, query.words().list())))
}

fn expect_just(search: Search, expected: [Expected]) {
  found = given_by(ended(search, no_limit))
  expect Set.of(found) == Set.of(expected)
  expect found.map(answer => answer.cost) == expected.map(answer => answer.cost).sorted()
}

test "a search gives each of the model's answers once, cheapest first" (seed: Int) {
  case = random_case(seed)
  expect_just(search_for(case), case.answers())
}

test "on 150 records, the end comes just when the model's answers run out" (seed: Int) {
  case = large_case(seed, size: 150, keyword_count: 2 + seed.floor_mod(2), extra_links: 5)
  expect_just(search_for(case), answers_up_to(case, any_cost).keys())
}

// Stops short of `count` if the search ends, or if one answer takes more than `plenty`.
fn first_answers(case: Case, count: Size) -> Search {
  var search = search_for(case)
  while search.answers().size < count and search.next(plenty) is :answer(_) {}
  search
}

// Compares the first `count` answers, or all of them if there are fewer, with the model's.
fn expect_none_passed_over(case: Case, count: Size) {
  search = first_answers(case, count)
  found = Set.of(given_by(search))
  last_cost = search.answers().last()?.cost else 0

  // If there were enough, some that tie with the last may be still to come.
  settled_cost = if found.size == count { last_cost - 1 } else { last_cost + 5 }
  expected = answers_up_to(case, max(last_cost, settled_cost))
  expect found.difference(expected).is_empty()
  expect expected.difference(found).filter(answer => answer.cost <= settled_cost).is_empty()
}

test "among many cycles, no cheaper answer is passed over" (seed: Int) {
  keyword_count = 2 + seed.floor_mod(3)
  expect_none_passed_over(large_case(seed, size: 100, keyword_count, extra_links: 50), 40)
}

test "with up to 8 keywords, no cheaper answer is passed over" (seed: Int) {
  keyword_count = 6 + seed.floor_mod(3)
  expect_none_passed_over(large_case(seed, size: 12, keyword_count, extra_links: 3), 20)
}

// Has 64 keywords, each held wherever one of the case's own is. Some stand for the first, and the
// rest are shuffled among the places after those, so that even the last place can matter.
fn with_synonyms(case: Case, seed: Int) -> Case {
  var rng = random.new(seed), meanings = copy case.keywords
  for _ in 0..[0, 30, 59][rng.below(3)] {
    meanings.push(case.keywords[rng.below(case.keywords.size)])
  }

  rng.shuffle(edit meanings)
  meanings = List.filled(64 - meanings.size, case.keywords[0]) + meanings

  keywords = List.filled_by(64, number => "{meanings[number]}.{number}")
  tokens = case.tokens.map(held => keywords.filter(keyword => held.has(keyword.cut('.').0)))
  Case { ..case, keywords, tokens }
}

test "with 64 keywords that stand for a few, no cheaper answer is passed over" (seed: Int) {
  expect_none_passed_over(with_synonyms(random_case(seed), seed), 5)
}

// Has keywords that are common and overlap, and weights of very different sizes.
fn tangled_case(seed: Int) -> Case {
  var rng = random.new(seed)
  case = large_case(seed, size: 300, keyword_count: 2 + rng.below(5), extra_links: 300)
  tokens = case.tokens.map(held => held + case.keywords.filter(_ => rng.chance(0.1)))
  links = case.links.map(((source, target, _)) => (source, target, 1 << rng.below(30)))
  Case { ..case, tokens, links, toll: 1 << rng.below(30) }
}

// The same case with its records, links and keywords each in the opposite order.
fn mirrored(case: Case) -> Case {
  last = case.tokens.size - 1
  links = case.links.map(((source, target, weight)) => (last - source, last - target, weight))
  Case {
    ..case,
    kinds: case.kinds.reversed(),
    tokens: case.tokens.reversed(),
    links: links.reversed(),
    keywords: case.keywords.reversed(),
  }
}

// The models are too slow for these. The keywords' order decides how the answers are divided into
// families, so an answer that one division loses would show as a difference.
test "the costs don't depend on the order of the records, links or keywords" (seed: Int) {
  case = tangled_case(seed)
  expect costs(first_answers(case, 30)) == costs(first_answers(mirrored(case), 30))
}

// The dearer links add 1, 2, 4 and so on, so each total can be made in just one way.
test "a star with two links to each of 8 leaves has all 256 answers" {
  var graph = Graph()
  center = graph.add_record("center", [])
  keywords = List.filled_by(8, number => "{number}")
  for number, keyword in keywords {
    leaf = graph.add_record("leaf", [keyword])
    for weight in [1, 1 + (1 << number)] { graph.add_link(center, leaf, weight) }
  }

  search = ended(Search(graph, keywords, HubCharge { toll: 0 }), no_limit)
  expect costs(search) == List.filled_by(256, extra => 8 + extra)
}

test "the answers are the same however the budget is doled out" (seed: Int, extra: u8) {
  case = random_case(seed)
  expect all_answers(search_for(case), 1 + Int(extra)) == all_answers(search_for(case))
}

test "any whole numbers do as budgets, and each is kept to" (seed: Int, budgets: List<Int>) {
  case = random_case(seed)
  var search = search_for(case)
  for budget in budgets {
    before = search.steps
    outcome = search.next(budget)
    expect 0 <= search.steps - before <= max(budget, 0)
    if outcome is :out_of_budget { expect search.steps - before == max(budget, 0) }
  }

  while search.next(plenty) is :answer(_) {}
  expect search.answers() == all_answers(search_for(case))
}

test "a search that pauses after every step ends up just like one that doesn't" (seed: Int) {
  case = large_case(seed, size: 30, keyword_count: 5, extra_links: 10)
  var whole = search_for(case), paused = search_for(case)
  while whole.next(20_000 - whole.steps) is :answer(_) {}
  for _ in 0..20_000 { _ = paused.next(1) }
  expect paused.answers() == whole.answers() and paused.steps == whole.steps
  expect paused.next(plenty) == whole.next(plenty)
}

test "answers with the same pattern share a group, even when others come between them" {
  var graph = Graph()
  acme = graph.add_record("supplier", ["acme"])
  bolt = graph.add_record("product", ["bolt"])
  for position, kind in ["order", "review", "order"] {
    between = graph.add_record(kind, [])
    graph.add_link(between, acme)
    graph.add_link(between, bolt, position + 1)
  }

  var search = Search(graph, ["acme", "bolt"])
  while search.next(plenty) is :answer(_) {}
  expect search.answers().map(answer => answer.group) == [0, 1, 0]
  expect search.groups() == [
    Group { pattern: "order(product, supplier)", answers: [0, 2] },
    Group { pattern: "review(product, supplier)", answers: [1] },
  ]
}

test "a pattern ignores the direction of links" {
  var graph = Graph()
  acme = graph.add_record("supplier", ["acme"])
  oslo = graph.add_record("city", ["oslo"])
  (first, second) = (graph.add_record("order", []), graph.add_record("order", []))
  for (source, target) in [(first, acme), (first, oslo), (acme, second), (second, oslo)] {
    graph.add_link(source, target)
  }

  search = ended(Search(graph, ["acme", "oslo"]), plenty)
  expect costs(search) == [2, 2]
  expect search.groups() == [Group { pattern: "order(city, supplier)", answers: [0, 1] }]
}

fn expect_grouped_by_shape(take search: Search, case: Case) {
  var by_shape = Map<Text, List<Size>>()
  while search.next(plenty) is :answer(answer) {
    shape = case.shape_of(answer.records, answer.links)
    by_shape.get_or_insert(shape, []).push(search.answers().size - 1)
    expect by_shape.position(shape) == answer.group
  }

  expect search.groups().map(group => group.answers) == by_shape.values()
}

test "two answers share a group exactly when the model gives them one shape" (seed: Int) {
  case = random_case(seed)
  expect_grouped_by_shape(search_for(case), case)
}

test "larger answers are grouped by their shape too" (seed: Int) {
  case = large_case(seed, size: 40, keyword_count: 3, extra_links: 3)
  expect_grouped_by_shape(search_for(case), case)
}

test "the groups are the same whatever the types are called" (seed: Int) {
  case = random_case(seed)
  other = each("", " a", "A", "a, a", "a(a)", "a(a", "a)", `a\`)
  kinds = case.kinds.map(kind => if kind == "kind0" { "a" } else { Text(other) })
  expect_grouped_by_shape(search_for(Case { ..case, kinds }), case)
}
