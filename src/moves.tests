import ./keywords { untied }
import ./queries { Query }
import ./samples { graph_of, whole_region }

// Where each move leads, or none for a gain, and its estimate. "a" is reserved and "b" is the aim.
fn moves_from(
  record: RecordId,
  records: [Str],
  links: [(Int, Int, Int)],
) -> List<(RecordId?, Int)> {
  region = whole_region(Query(graph_of(records, links), untied(["a", "b", "c"])))
  from = Place { record, gathered: 1 | region.site(record).keywords }
  goal = Goal { reserved: 1, aim: 2 }
  var moves = Moves(), found = List<(RecordId?, Int)>(), meter = Meter()
  loop {
    match moves.get(region, from, goal, found.size, edit meter) {
      :pending => {}
      :found(move) =>
        found.push((if move.way is :follow(arc) { arc.to } else { none }, move.estimate))
      :no_more => return found
    }
  }
}

test "moves come in the order of the cheapest answer that each could lead to" {
  links = [(0, 1, 1), (1, 4, 9), (0, 2, 2), (2, 4, 1), (0, 3, 3), (3, 4, 4), (0, 4, 5)]
  expect moves_from(0, ["a", "", "", "", "b c"], links) == [(2, 3), (4, 5), (3, 7), (1, 10)]
}

test "a path gains its other keywords before it enters its leaf, and meets no reserved one" {
  links = [(0, 1, 1), (1, 2, 2), (1, 3, 3), (1, 4, 1)]

  // Going to "c" and back is in no answer, but only a search can tell.
  expect moves_from(1, ["a", "", "b", "c", "a"], links) == [(none, 5), (3, 8)]
}
