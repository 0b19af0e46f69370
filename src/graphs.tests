fn two_records() -> Graph {
  var graph = Graph()
  graph.add_record("city", ["Malmö", "MALMO", "port"])
  graph.add_record("product", ["Port"])
  graph
}

test "a token finds each of its records once, whatever its case and accents" {
  graph = two_records()
  expect graph.records()[0] == Record { kind: "city", tokens: ["malmo", "port"] }
  expect graph.holders("malmo") == [0] and graph.holders("port") == [0, 1]
  expect graph.holders("city").is_empty()
}

test "a link can be followed from both ends" {
  var graph = two_records()
  expect graph.add_link(1, 0, 7) == 0
  expect graph.arcs(0) == [Arc { link: 0, to: 1, weight: 7 }]
  expect graph.arcs(1) == [Arc { link: 0, to: 0, weight: 7 }]
}

test "a link from a record to itself gets an id, but leads nowhere" {
  var graph = two_records()
  expect graph.add_link(0, 0) == 0
  expect graph.links().size == 1 and graph.arcs(0).is_empty()
}

test "a bad link is refused" {
  var graph = two_records()
  expect graph.add_link(-1, 0) fails :unknown_record(-1)
  expect graph.add_link(0, 2) fails :unknown_record(2)
  expect graph.add_link(0, 1, 0) fails :bad_weight(0)
  expect graph.add_link(0, 1, 1_000_000_001) fails :bad_weight(1_000_000_001)
  expect graph.links().is_empty()
}

test "a copy doesn't see later changes" {
  var graph = two_records()
  before = graph
  graph.add_link(0, 1)
  expect before.links().is_empty() and graph.links().size == 1
}
