// Ordinary searches of large graphs, each of which has to give its answers within a few seconds'
// worth of steps.
import keylinks { Graph, Keyword, Search, Settings }
import random
import ./plain_shop { shop }

const allowance = 15_000_000

fn check(is_right: Bool, what: Str) {
  if not is_right { panic("expected {what}") }
}

fn start(graph: Graph, words: Str, settings: Settings = Settings {}) -> Search {
  Search.narrowed(graph, words.words().map(word => Keyword { word }), settings)
}

// Goes on until the search has given this many answers, or has ended.
fn page(take search: Search, count: Int, budget: Int = 1_000_000) -> Search {
  while search.answers().size < count and search.next(budget) is not :no_more_answers {
    if search.steps > allowance {
      panic("a search stalled after {search.answers().size} answers")
    }
  }

  search
}

fn ended(take search: Search, budget: Int = 1_000_000) -> Search {
  page(search, Int.max_value(), budget)
}

fn costs(search: Search) -> List<Int> { search.answers().map(answer => answer.cost) }

// Each cost, with the number of answers that have it.
fn tally(search: Search) -> List<(Int, Int)> {
  costs(search).group_by(cost => cost).map((cost, same) => (cost, Int(same.size)))
}

fn page_through_ties(graph: Graph) {
  words = "supplier224 city65 sort0"
  up_to_20: List<(Int, Int)> = [(17, 1), (18, 103), (19, 335), (20, 262)]
  var search = page(start(graph, words), 496)
  while search.answers().size < 701 {
    var lowered = copy search
    lowered.lower_ceiling(20)
    lowered = ended(lowered)
    check(tally(lowered) == up_to_20 and lowered.groups().size == 37, "701 answers in 37 groups")
    search = page(search, min(search.answers().size + 50, 701))
  }

  check(tally(search) == up_to_20, "the first 701 answers")
  check(
    tally(page(start(graph, words, Settings { cap: 1 }), 37))
      == [(17, 1), (18, 10), (19, 10), (20, 16)],
    "the first 37 patterns",
  )

  check(
    tally(page(start(graph, "supplier258 city50 sort0"), 600))
      == [(14, 29), (15, 2), (16, 3), (17, 19), (18, 220), (19, 245), (20, 82)],
    "the first 600 answers",
  )
}

fn in_any_order(edit rng: random.Rng, take words: List<Text>) -> Text {
  rng.shuffle(edit words)
  words.join(" ")
}

// A search with no ceiling is as prompt as one that was told the right ceiling, and agrees with it.
fn page_through_any(graph: Graph, seed: Int) {
  var rng = random.new(seed)
  (supplier, city) = (rng.below(1 + rng.below(500)), rng.below(100))
  words = in_any_order(edit rng, ["supplier{supplier}", "city{city}", "sort{rng.below(4)}"])
  found = costs(page(start(graph, words), 600))

  // A few cities have no link, and so no answer. A city's id is its number.
  is_linked = graph.links().any(link => link.target == city)
  check(found.size == if is_linked { 600 } else { 0 }, "a full page for {words}")
  told = page(start(graph, words, Settings { ceiling: found.last() }), 600)
  check(costs(told) == found, "the same costs for {words} with a ceiling")
}

fn main() {
  graph = shop()
  for seed in 0..12 { page_through_any(graph, seed) }
  page_through_ties(graph)
}
