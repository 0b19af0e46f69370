import sim
import tasks
import ./keywords { untied }
import ./samples { graph_of }

// Two routes from "a" to "b", and a spare record.
fn no_results() -> Results {
  Results(
    graph_of(["a", "b", "", ""], [(0, 1, 1), (0, 2, 1), (2, 1, 1), (1, 3, 1)]),
    untied(["a", "b"]),
    HubCharge {},
  )
}

test "a tree isn't given again under another root" {
  var results = no_results(), meter = Meter()
  expect results.add(Tree { records: [0, 2, 1], links: [1, 2] }, 2, edit meter) is not none
  expect results.add(Tree { records: [2, 1, 0], links: [2, 1] }, 2, edit meter) is none
  expect results.given.size == 1
}

test "a tree that has a spare leaf, comes late or has the wrong cost stops the search" {
  var results = no_results(), meter = Meter()
  expect results.add(Tree { records: [0, 2, 1], links: [1, 2] }, 2, edit meter) is not none
  (tree, cost) = each(
    (Tree { records: [0, 1, 3], links: [0, 3] }, 2),
    (Tree { records: [0, 1], links: [0] }, 1),
    (Tree { records: [0, 1], links: [0] }, 2),
  )

  sim.allow_panics(1)
  expect tasks.isolated(() => with_added(results, tree, cost)) fails tasks.StopReport { .. }
}

fn with_added(take results: Results, tree: Tree, cost: Int) -> Results {
  var meter = Meter()
  _ = results.add(tree, cost, edit meter)
  results
}
