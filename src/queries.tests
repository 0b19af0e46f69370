import ./keywords { untied }

test "a record matches the keywords that it holds, and a repeated keyword counts once" {
  var graph = Graph()
  graph.add_record("supplier", ["Acme", "bolt"])
  graph.add_record("product", ["bolt"])
  graph.add_record("product", ["bolts"])
  graph.add_link(0, 1)
  graph.add_link(0, 2)
  query = Query(graph, untied(["ACME", "bolt", "acme"]))
  expect query.keywords == untied(["acme", "bolt"]) and query.all == 0b11
  expect [0, 1, 2].map(record => query.held_by(record)) == [0b11, 0b10, 0]
}

test "a query has from 1 to 64 keywords" {
  numbers = List.filled_by(65, number => "{number}")
  words = untied(numbers)
  expect Query(Graph(), []) fails :no_keywords
  expect Query(Graph(), words[..64]).all == u64.max_value()
  expect Query(Graph(), words) fails :too_many_keywords(65)
}

test "the toll rises each time that a hub's links double" {
  hubs = HubCharge { free_links: 4, toll: 10 }
  expect [0, 4, 5, 8, 9, 16, 17].map(links => hubs.toll_for(links)) == [0, 0, 10, 10, 20, 20, 30]
}
