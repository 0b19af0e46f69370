import ./keywords { untied }
import ./samples { graph_of }

// A triangle, with a tail at record 1.
fn kite() -> Graph {
  graph_of(["a", "", "b", "b c"], [(0, 1, 1), (1, 2, 1), (2, 0, 1), (3, 1, 1)])
}

fn accepts(records: List<RecordId>, links: List<LinkId>, keywords: List<Text>) -> Bool {
  Tree { records, links }.is_answer(kite(), untied(keywords))
}

test "links in any order are arranged from the root" {
  expect Tree.from_links(kite(), 2, [3, 0, 1]) == Tree { records: [2, 1, 3, 0], links: [1, 3, 0] }
  expect Tree.from_links(kite(), 2, []) == Tree { records: [2], links: [] }
}

test "a path or a single record can be an answer" {
  expect accepts([0, 1, 2], [0, 1], ["a", "b"])
  expect accepts([3], [], ["b", "c"])
}

test "what isn't a tree of real links is refused" {
  expect not accepts([], [], ["a"])
  expect not accepts([4], [], ["a"])
  expect not accepts([0, 2], [], ["a", "b"])
  expect not accepts([0, 2], [1], ["a", "b"])
  expect not accepts([0, 2], [4], ["a", "b"])
  expect not accepts([0, 1, 2, 0], [0, 1, 2], ["a", "b"])
}

test "a tree that lacks a keyword is refused" { expect not accepts([0, 2], [2], ["a", "b", "c"]) }

test "a leaf needs a keyword that no other record has, but an inner record doesn't" {
  expect not accepts([0, 2, 1], [2, 0], ["a", "b"])
  expect not accepts([0, 2, 1, 3], [2, 1, 3], ["a", "b"])
  expect accepts([0, 2, 1, 3], [2, 1, 3], ["a", "b", "c"])
}

test "a tree costs its links' weights and the tolls of its inner hubs" {
  hubs = HubCharge { free_links: 1, toll: 10 }
  expect Tree { records: [1], links: [] }.cost(kite(), hubs) == 0
  expect Tree { records: [0, 1], links: [0] }.cost(kite(), hubs) == 1
  expect Tree { records: [0, 2, 1, 3], links: [2, 1, 3] }.cost(kite(), hubs) == 3 + 10 + 20
}

test "a tied keyword counts only in a record of its type, even for whether a leaf is needed" {
  var graph = Graph()
  for kind in ["city", "supplier"] { graph.add_record(kind, ["oslo"]) }
  graph.add_link(0, 1)
  (city, supplier) =
    (Keyword { word: "oslo", kind: "city" }, Keyword { word: "oslo", kind: "supplier" })
  pair = Tree { records: [0, 1], links: [0] }
  expect not Tree { records: [1], links: [] }.is_answer(graph, [city])
  expect pair.is_answer(graph, [city, supplier])
  expect not pair.is_answer(graph, [city, Keyword { word: "oslo" }])
}
