// Searches large graphs of awkward shapes, each within a budget that a blowup would overrun.
import keylinks { Graph, HubCharge, Search }
import ./searches { check, costs, ended }

const max_steps = 20_000_000

fn costs_of_all(graph: Graph, keywords: [Str], hubs: HubCharge = HubCharge {}) -> List<Int> {
  costs(ended(Search(graph, keywords, hubs), max_steps))
}

fn long_chain() {
  var graph = Graph()
  var last = graph.add_record("end", ["a"])
  for _ in 1..100_000 {
    graph.add_link(last, graph.add_record("middle", []), 1_000_000_000)
    last += 1
  }

  graph.add_link(last, graph.add_record("end", ["b"]), 1_000_000_000)
  check(costs_of_all(graph, ["a", "b"]) == [100_000_000_000_000], "the whole chain, once")
}

// The paths that wander into the clique are past counting, and none of them leads to an answer.
fn dead_end_clique() {
  var graph = Graph()
  for record in 0..500 {
    graph.add_record("member", [])
    for other in 0..record { graph.add_link(record, other) }
  }

  for keyword in ["a", "b", "c"] { graph.add_link(0, graph.add_record("leaf", [keyword])) }
  check(costs_of_all(graph, ["a", "b", "c"]) == [3 + 7], "one answer beside the clique")
}

// Some 10^15 answers tie for first place.
fn crowded_hub() {
  var graph = Graph()
  hub = graph.add_record("hub", [])
  for _ in 0..100_000 {
    for keyword in ["a", "b", "c"] { graph.add_link(hub, graph.add_record("leaf", [keyword])) }
  }

  var search = Search(graph, ["a", "b", "c"])
  for _ in 0..100 {
    check(search.next(max_steps) is :answer(_), "another answer through the hub")
  }

  check(search.groups().size == 1, "one pattern")
}

// There are known to be 8,512 paths between the opposite corners of a 5 by 5 grid (OEIS A007764).
fn grid() {
  var graph = Graph()
  for record in 0..25 {
    graph.add_record("cell", ["{record}"])
    if record % 5 > 0 { graph.add_link(record, record - 1) }
    if record >= 5 { graph.add_link(record, record - 5) }
  }

  check(costs_of_all(graph, ["0", "24"]).size == 8_512, "every path across the grid")
}

// A star whose leaves each have keywords of their own.
fn star(leaf_count: Size, keywords_each: Size) {
  var graph = Graph(), keywords = List<Text>()
  center = graph.add_record("center", [])
  for leaf in 0..leaf_count {
    tokens = List.filled_by(keywords_each, n => "{leaf}.{n}")
    graph.add_link(center, graph.add_record("leaf", tokens))
    keywords.append(tokens)
  }

  check(
    costs_of_all(graph, keywords, HubCharge { toll: 0 }) == [leaf_count],
    "the whole star, once",
  )
}

fn timed<E>(name: Str, run: fn() fails E) fails E {
  start = Clock.monotonic()
  run()
  Console.print("{name}: {(Clock.monotonic() - start).ms()} ms")
}

fn main() {
  timed("a long chain", long_chain)
  timed("a dead-end clique", dead_end_clique)
  timed("a crowded hub", crowded_hub)
  timed("a grid", grid)
  timed("8 keywords in 8 records", () => star(8, 1))
  timed("64 keywords in 4 records", () => star(4, 16))
}
