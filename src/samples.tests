// Graphs for the other tests.

import ./graphs { Graph }

// Each text has one record's tokens, and each link is a source, a target and a weight.
pub fn graph_of(records: [Str], links: [(Int, Int, Int)]) -> Graph {
  var graph = Graph()
  for tokens in records { graph.add_record("thing", tokens.words().list()) }
  for (source, target, weight) in links { graph.add_link(source, target, weight) }
  graph
}
