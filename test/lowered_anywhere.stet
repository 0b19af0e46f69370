// Lowers a search's ceiling after every one of its steps, each time in a copy. The copy has to end
// with what a search gives that had that ceiling from the start.
import keylinks { Graph, Keyword, Search, Settings }
import random
import ./searches { check, ended, in_clique, lowered }

const max_steps = 1_000_000

// Each answer's cost and links, with those that tie put in order.
fn trees(search: Search) -> List<(Int, List<Size>)> {
  search.answers().map(answer => (answer.cost, answer.links.sorted())).sorted()
}

// Each group's pattern, costs and skipped count, which don't depend on how ties fall under a cap.
fn tallies(search: Search) -> List<(Text, List<Int>, Size)> {
  search.groups()
    .map(group => {
      answers = group.answers.map(position => search.answers()[position])
      (group.pattern, answers.map(answer => answer.cost), search.skipped_counts()[answers[0].group])
    })
    .sorted()
}

fn try_clique() {
  var search = in_clique()
  expected = trees(ended(lowered(search, 2), max_steps))
  check(expected.map(((cost, _)) => cost) == [1] + List.filled(28, 2), "29 answers")
  while search.answers().size < 29 {
    check(
      trees(ended(lowered(copy search, 2), max_steps, budget: 1)) == expected,
      "the same after step {search.steps}",
    )
    _ = search.next(1)
  }
}

// A tangle of 40 records, whose ceiling is lowered to its last answer's cost, or a little more.
fn try_tangle(seed: Int) {
  var rng = random.new(seed), graph = Graph()
  words = List.filled_by(2 + rng.below(2), number => "k{number}")
  max_weight = [1, 3, 20][rng.below(3)]
  for record in 0..40 {
    graph.add_record("kind{rng.below(2)}", words.filter(_ => rng.chance(0.06)))
    for _ in 0..=rng.below(2) {
      graph.add_link(record, rng.below(record + 1), 1 + rng.below(max_weight))
    }
  }

  keywords = words.map(word => Keyword { word })
  cap: Int? = if rng.chance(0.5) { 1 } else { none }
  var search = Search.narrowed(graph, keywords, Settings { cap }), from_start = Map<Int, Search>()
  while search.steps < 3_000 and search.next(1) is not :no_more_answers {
    ceiling = (search.answers().last()?.cost else 0) + rng.below(2) * rng.below(max_weight + 1)
    if not from_start.has(ceiling) {
      from_start[ceiling] =
        ended(Search.narrowed(graph, keywords, Settings { cap, ceiling }), max_steps)
    }

    changed = ended(lowered(copy search, ceiling), max_steps)
    what = "the same for seed {seed}, with a ceiling of {ceiling} after step {search.steps}"
    check(tallies(changed) == tallies(from_start[ceiling]), what)
    if cap is none { check(trees(changed) == trees(from_start[ceiling]), what) }
  }
}

fn main() {
  try_clique()
  for seed in 0..30 { try_tangle(seed) }
}
