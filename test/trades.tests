// A small graph that the tests of ties, settings and lowering the ceiling all search.

import keylinks { Graph, Keyword }

pub const acme = Keyword { word: "acme" }
pub const oslo = Keyword { word: "oslo" }
pub const oslo_city = Keyword { word: "oslo", kind: "city" }
pub const oslo_supplier = Keyword { word: "oslo", kind: "supplier" }

// Acme is linked to a supplier called Oslo. It reaches the city of Oslo through order 3, through
// order 4, and through order 5 and the carrier.
pub fn small_trade() -> Graph {
  var graph = Graph()
  graph.add_record("supplier", ["acme"])
  graph.add_record("city", ["oslo"])
  graph.add_record("supplier", ["oslo"])
  for _ in 3..=5 { graph.add_record("order", []) }
  graph.add_record("carrier", ["postal"])
  for (source, target) in [(0, 2), (0, 3), (3, 1), (0, 4), (4, 1), (0, 5), (5, 6), (6, 1)] {
    graph.add_link(source, target)
  }

  graph
}

// The small trade, with a long chain of records that are in no answer.
pub fn trade_with_tail() -> Graph {
  var graph = small_trade(), last = 6
  for _ in 0..10_000 {
    graph.add_link(last, graph.add_record("order", []))
    last += 1
  }

  graph
}
