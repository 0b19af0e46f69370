// Record i + 1 is linked to `parents[i]`.
fn pattern(kinds: [Str], parents: [Int]) -> Text {
  var graph = Graph(), tree = Tree { records: [], links: [] }
  for kind in kinds { tree.records.push(graph.add_record(kind, [])) }
  for i, parent in parents { tree.links.push(graph.add_link(i + 1, parent)) }
  pattern_of(graph, tree)
}

test "a pattern starts at the center" {
  expect pattern(["city"], []) == "city"
  expect pattern(["supplier", "order", "product", "city"], [0, 1, 1])
    == "order(city, product, supplier)"
}

test "a tree with two centers reads the same from either end" {
  expect pattern(["a", "b", "c", "d"], [0, 1, 2]) == "c(d, b(a))"
  expect pattern(["d", "c", "b", "a"], [0, 1, 2]) == "c(d, b(a))"
}

test "a type's name can't imitate a pattern" {
  expect pattern(["z", "a", "b"], [0, 0]) == "z(a, b)"
  expect pattern(["z", "a, b"], [0]) == `z(a\, b)`
  expect pattern([`z(a\)`], []) == `z\(a\\\)`
}

// How many patterns there are among all the trees of this size with these types.
fn pattern_count(size: Size, kinds: [Text]) -> Int {
  var trees = kinds.map(kind => ([kind].list(), List<Int>()))
  for record in 1..size {
    for (names, parents) in replace(edit trees, []) {
      for kind in kinds {
        for parent in 0..record { trees.push((names + [kind], parents + [parent])) }
      }
    }
  }

  Set.of(trees.map(((names, parents)) => pattern(names, parents))).size
}

// The counts are A000055 and A038056 in the On-Line Encyclopedia of Integer Sequences.
test "there are just as many patterns as there are different trees" {
  expect List.filled_by(8, i => pattern_count(i + 1, ["a"])) == [1, 1, 1, 2, 3, 6, 11, 23]
  expect List.filled_by(6, i => pattern_count(i + 1, ["a", "b"])) == [2, 3, 6, 18, 54, 189]
}
