// Counts the many answers that a cap skips, which has to take steps in proportion to their number.
import keylinks { Graph, Keyword, Search, Settings }
import ./plain_shop { shop }

const steps_for_each = 300

fn check(is_right: Bool, what: Str) {
  if not is_right { panic("expected {what}") }
}

// Checks that there are `count` answers at this cost, all of one pattern, and returns the steps.
fn steps_to_count(graph: Graph, words: [Str], cost: Int, count: Int) -> Int {
  keywords = words.map(word => Keyword { word })
  var search = Search.narrowed(graph, keywords, Settings { cap: 1, ceiling: cost })
  while search.next(steps_for_each * count - search.steps) is :answer(_) {}
  check(search.next(0) is :no_more_answers, "the count to end within its budget")
  check(search.answers().map(answer => answer.cost) == [cost], "one answer")
  check(search.skipped_counts() == [count - 1], "the rest to be skipped")
  search.steps
}

fn shop_with_statuses() -> Graph {
  plain = shop()
  var graph = Graph()
  for record in plain.records() {
    var tokens = copy record.tokens
    if tokens[0].strip_prefix("order")?.to_int() is some(n) { tokens.push("status{n % 3}") }
    graph.add_record(record.kind, tokens)
  }

  for link in plain.links() { graph.add_link(link.source, link.target) }
  graph
}

fn pairs(count: Size) -> Graph {
  var graph = Graph()
  for _ in 0..count {
    graph.add_link(graph.add_record("a", ["a"]), graph.add_record("b", ["b"]))
  }

  graph
}

fn main() {
  graph = shop_with_statuses()
  for words in [["status0", "metal0"], ["metal0", "status0"]] {
    _ = steps_to_count(graph, words, cost: 1, count: 20_826)
  }

  _ = steps_to_count(pairs(20_000), ["a", "b"], cost: 1, count: 20_000)
}
