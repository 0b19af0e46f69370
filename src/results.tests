import ./samples { graph_of }

// Two routes from "a" to "b", and a spare record.
fn no_results() -> Results {
  Results(graph_of(["a", "b", "", ""], [(0, 1, 1), (0, 2, 1), (2, 1, 1), (1, 3, 1)]), ["a", "b"])
}

test "a tree isn't given again under another root" {
  var results = no_results()
  expect results.add(Tree { records: [0, 2, 1], links: [1, 2] }, 2) is not none
  expect results.add(Tree { records: [2, 1, 0], links: [2, 1] }, 2) is none
  expect results.given.size == 1
}
