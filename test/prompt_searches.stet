// Ordinary searches of large graphs, each of which has to give its answers within a few seconds'
// worth of steps.
import keylinks { Graph, Keyword, Search, Settings }
import random
import ./plain_shop { shop }
import ./searches { check, costs, ended, lowered, paged }

const max_steps = 15_000_000

fn start(graph: Graph, words: Str, settings: Settings = Settings {}) -> Search {
  Search.narrowed(graph, words.words().map(word => Keyword { word }), settings)
}

// The id of the one record that has a token.
fn record_with(graph: Graph, token: Str) -> Size {
  graph.records().find_where(record => record.tokens.has(token)) else panic("no record has {token}")
}

// Each cost, with the number of answers that have it.
fn tally(search: Search) -> List<(Int, Int)> {
  costs(search).group_by(cost => cost).map((cost, same) => (cost, Int(same.size)))
}

fn page_through_ties(graph: Graph) {
  words = "supplier224 city65 sort0"
  up_to_20: List<(Int, Int)> = [(17, 1), (18, 103), (19, 335), (20, 262)]
  var search = paged(start(graph, words), 496, max_steps)
  while search.answers().size < 701 {
    // The ceiling is lowered straight after an answer, or on the way to the next.
    for budget in [0, 10] {
      var paused = copy search
      _ = paused.next(budget)
      all = ended(lowered(paused, 20), max_steps)
      check(tally(all) == up_to_20 and all.groups().size == 37, "701 answers in 37 groups")
    }

    search = paged(search, min(search.answers().size + 50, 701), max_steps)
  }

  check(tally(search) == up_to_20, "the first 701 answers")
  check(search.steps <= 1_457_762, "the 701st answer to come no later than it has")
  check(
    tally(paged(start(graph, words, Settings { cap: 1 }), 37, max_steps))
      == [(17, 1), (18, 10), (19, 10), (20, 16)],
    "the first 37 patterns",
  )

  check(
    tally(paged(start(graph, "supplier258 city50 sort0"), 600, max_steps))
      == [(14, 29), (15, 2), (16, 3), (17, 19), (18, 220), (19, 245), (20, 82)],
    "the first 600 answers",
  )
}

fn in_any_order(edit rng: random.Rng, take words: List<Text>) -> Text {
  rng.shuffle(edit words)
  words.join(" ")
}

// A search with no ceiling is as prompt as one that was told the right ceiling, and agrees with it.
fn page_through_any(graph: Graph, seed: Int) {
  var rng = random.new(seed)
  (supplier, city) = (rng.below(1 + rng.below(500)), rng.below(100))
  words = in_any_order(edit rng, ["supplier{supplier}", "city{city}", "sort{rng.below(4)}"])
  found = costs(paged(start(graph, words), 600, max_steps))

  // A few cities have no link, and so no answer.
  city_id = record_with(graph, "city{city}")
  is_linked = graph.links().any(link => link.target == city_id)
  check(found.size == if is_linked { 600 } else { 0 }, "a full page for {words}")
  told = paged(start(graph, words, Settings { ceiling: found.last() }), 600, max_steps)
  check(costs(told) == found, "the same costs for {words} with a ceiling")
}

// Gives a customer a record for each of the words, which is both its type and its token.
fn with_details(take graph: Graph, customer: Size, words: Str, weight: Int = 1) -> Graph {
  owner = record_with(graph, "customer{customer}")
  for word in words.words() {
    graph.add_link(graph.add_record(word, [word]), owner, weight)
  }

  graph
}

// Each answer's cost and number of records.
fn sizes(search: Search) -> List<(Int, Int)> {
  search.answers().map(answer => (answer.cost, Int(answer.records.size)))
}

fn end_after_details(plain: Graph) {
  words = "street phone email card"
  graph = with_details(plain, 800, words)
  for search in [
    ended(start(graph, words), max_steps),
    ended(start(graph, words, Settings { ceiling: 40 }), max_steps),
    ended(start(graph, words), max_steps, budget: 1),
  ] {
    check(sizes(search) == [(8, 5)], "just the customer and the four details")
    check(search.steps <= 3_690_177, "the end to come no later than it has")
  }

  two_cards = paged(start(with_details(graph, 801, "card"), words), 6, max_steps)
  check(costs(two_cards) == [8, 20, 21, 22, 22, 22], "routes to the second card too")
}

// Only one answer has any customer's details, until one of them turns up again.
fn end_after_any_details(plain: Graph, seed: Int) {
  var rng = random.new(seed)
  all = ["street", "phone", "email", "card", "fax"].map(word => Text(word))
  details = all.first_items(2 + rng.below(4))
  customer = rng.below(3_000)
  graph = with_details(plain, customer, details.join(" "))
  words = in_any_order(edit rng, details)
  only = ended(start(graph, words), max_steps)
  check(only.answers().map(answer => answer.links.size) == [details.size], "one answer for {words}")

  // Reaching a distant answer takes the expansion over the whole shop, which is slow for more than
  // three keywords.
  weight = if details.size <= 3 { 1 + rng.below(40) } else { 1 }
  twice = with_details(graph, rng.below(3_000), details[0], weight)
  check(paged(start(twice, words), 6, max_steps).answers().size == 6, "six answers for {words}")
}

// Every record has a token of its own, and the token "folder".
fn hierarchy(size: Size, width: Int) -> Graph {
  var graph = Graph()
  for record in 0..size {
    graph.add_record("folder", ["n{record}", "folder"])
    if record > 0 { graph.add_link(record, (record - 1) / width) }
  }

  graph
}

fn end_in_hierarchies() {
  words = "n30000 n50000 n70000 n90000"
  var graph = hierarchy(100_000, width: 4)
  check(sizes(ended(start(graph, words), max_steps)) == [(60, 33)], "the one tree")
  graph.add_link(99_999, 29_999)
  check(costs(ended(start(graph, words), max_steps)) == [60, 63, 73], "three ways around the cycle")

  cut = start(graph, words, Settings { left_out_records: [99_999] })
  check(costs(ended(cut, max_steps)) == [60], "one way once the cycle is cut")
  under_63 = lowered(paged(start(graph, words), 1, max_steps), 63)
  check(costs(ended(under_63, max_steps)) == [60, 63], "two ways under a lowered ceiling")

  largest = ended(start(hierarchy(1_000_000, width: 10), "n300000 n500000 n700000"), max_steps)
  check(sizes(largest) == [(50, 19)], "the one tree among a million records")
}

// In a hierarchy, the one answer has each link that has some of the records below it, but not all.
fn end_in_any_hierarchy(seed: Int) {
  var rng = random.new(seed), below = Map<Int, Int>()
  width = 2 + rng.below(20)
  records = Set.of(List.filled_by(2 + rng.below(4), _ => rng.below(200_000))).keys()
  for record in records {
    var at = record
    while at > 0 {
      below.increment(at - 1)
      at = (at - 1) / width
    }
  }

  // A word that every record has makes no difference.
  var words = records.map(record => "n{record}")
  if rng.chance(0.5) { words.push("folder") }
  search = ended(start(hierarchy(200_000, width), in_any_order(edit rng, words)), max_steps)
  links = below.filter((_, count) => count < records.size).keys().sorted()
  [answer] = search.answers() else panic("expected one answer for seed {seed}")
  check(answer.links.sorted() == links, "the links between the records for seed {seed}")
}

fn main() {
  for seed in 0..10 { end_in_any_hierarchy(seed) }
  end_in_hierarchies()
  graph = shop()
  for seed in 0..12 { page_through_any(graph, seed) }
  page_through_ties(graph)
  end_after_details(graph)
  for seed in 0..8 { end_after_any_details(graph, seed) }
}
