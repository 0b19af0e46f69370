import sim
import tasks
import ./keywords { untied }
import ./settings { Limits, Settings }
import ./samples { graph_of }

// Two routes from "a" to "b", and a spare record.
fn no_results(settings: Settings = Settings {}) -> Results {
  graph = graph_of(["a", "b", "", ""], [(0, 1, 1), (0, 2, 1), (2, 1, 1), (1, 3, 1)])
  Results(Query(graph, untied(["a", "b"]), limits: Limits(graph, settings)))
}

test "a tree isn't given again under another root" {
  var results = no_results(), meter = Meter()
  expect results.add(Tree { records: [0, 2, 1], links: [1, 2] }, 2, edit meter) is not none
  expect results.add(Tree { records: [2, 1, 0], links: [2, 1] }, 2, edit meter) is none
  expect results.given.size == 1
}

test "a tree that has a spare leaf, comes late or has the wrong cost stops the search" {
  var results = no_results(), meter = Meter()
  expect results.add(Tree { records: [0, 2, 1], links: [1, 2] }, 2, edit meter) is not none
  (tree, cost) = each(
    (Tree { records: [0, 1, 3], links: [0, 3] }, 2),
    (Tree { records: [0, 1], links: [0] }, 1),
    (Tree { records: [0, 1], links: [0] }, 2),
  )

  sim.allow_panics(1)
  expect tasks.isolated(() => with_added(results, tree, cost)) fails tasks.StopReport { .. }
}

test "a tree that's cheaper than one that was skipped stops the search" {
  graph = graph_of(["a", "b"], [(0, 1, 1), (0, 1, 2), (0, 1, 3)])
  var results =
    Results(Query(graph, untied(["a", "b"]), limits: Limits(graph, Settings { cap: 1 })))
  results = with_added(results, Tree { records: [0, 1], links: [0] }, 1)
  results = with_added(results, Tree { records: [0, 1], links: [2] }, 3)
  late = Tree { records: [0, 1], links: [1] }
  sim.allow_panics(1)
  expect tasks.isolated(() => with_added(results, late, 2)) fails tasks.StopReport { .. }
}

test "a tree that has a record that's left out stops the search" {
  results =
    no_results(each(Settings { left_out_records: [2] }, Settings { left_out_kinds: ["thing"] }))
  tree = Tree { records: [0, 2, 1], links: [1, 2] }
  sim.allow_panics(1)
  expect tasks.isolated(() => with_added(results, tree, 2)) fails tasks.StopReport { .. }
}

fn with_added(take results: Results, tree: Tree, cost: Int) -> Results {
  var meter = Meter()
  _ = results.add(tree, cost, edit meter)
  results
}
