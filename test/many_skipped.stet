// Counts the many answers that a cap skips, which has to take steps in proportion to their number.
import keylinks { Graph, Keyword, Search, Settings }
import random
import ./plain_shop { shop }
import ./searches { check, costs, ended }

const steps_for_each = 300

// Checks that there are `count` answers at this cost, all of one pattern, and returns the steps.
fn steps_to_count(graph: Graph, words: [Str], cost: Int, count: Int) -> Int {
  keywords = words.map(word => Keyword { word })
  settings = Settings { cap: 1, ceiling: cost }
  search = ended(Search.narrowed(graph, keywords, settings), steps_for_each * count)
  check(costs(search) == [cost], "one answer")
  check(search.skipped_counts() == [count - 1], "the rest to be skipped")
  search.steps
}

fn shop_with_statuses() -> Graph {
  plain = shop()
  var graph = Graph()
  for record in plain.records() {
    var tokens = copy record.tokens
    if tokens[0].strip_prefix("order")?.to_int() is some(n) { tokens.push("status{n % 3}") }
    graph.add_record(record.kind, tokens)
  }

  for link in plain.links() { graph.add_link(link.source, link.target) }
  graph
}

fn pairs(count: Size) -> Graph {
  var graph = Graph()
  for _ in 0..count {
    graph.add_link(graph.add_record("a", ["a"]), graph.add_record("b", ["b"]))
  }

  graph
}

// Each link is an answer. With few records on a side they're hubs, and with many they're apart.
fn linked_at_random(a_count: Size, b_count: Size, link_count: Size) -> Graph {
  var graph = Graph(), rng = random.new(a_count + b_count)
  for _ in 0..a_count { graph.add_record("a", ["a"]) }
  for _ in 0..b_count { graph.add_record("b", ["b"]) }
  for _ in 0..link_count {
    graph.add_link(rng.below(a_count), a_count + rng.below(b_count))
  }

  graph
}

// Each "a" makes an answer with each "b".
fn around_a_hub(a_count: Size, b_count: Size) -> Graph {
  var graph = Graph()
  hub = graph.add_record("hub", [])
  for _ in 0..a_count { graph.add_link(hub, graph.add_record("a", ["a"])) }
  for _ in 0..b_count { graph.add_link(hub, graph.add_record("b", ["b"])) }
  graph
}

// Four times the answers would take 16 times the steps if each went over the others again.
fn check_growth<E>(graph_with: fn(Size) -> Graph fails E) {
  (few, many) = (graph_with(10_000), graph_with(40_000))
  for words in [["a", "b"], ["b", "a"]] {
    steps = steps_to_count(few, words, least_cost(few), 10_000)
    check(steps_to_count(many, words, least_cost(many), 40_000) <= 6 * steps, "linear growth")
  }
}

fn least_cost(graph: Graph) -> Int {
  var search = Search(graph, ["a", "b"])
  :answer(best) = search.next(Int.max_value()) else panic("expected an answer")
  best.cost
}

fn main() {
  for a_count in [1, 100] {
    for b_count in [1, 100] {
      check_growth(count => linked_at_random(a_count, b_count, count))
    }

    check_growth(count => linked_at_random(a_count, count, count))
    check_growth(count => around_a_hub(a_count, count / a_count))
  }

  check_growth(count => linked_at_random(count, count, count))

  graph = shop_with_statuses()
  for words in [["status0", "metal0"], ["metal0", "status0"]] {
    _ = steps_to_count(graph, words, cost: 1, count: 20_826)
  }

  _ = steps_to_count(pairs(20_000), ["a", "b"], cost: 1, count: 20_000)
}
