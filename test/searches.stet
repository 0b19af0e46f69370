// Runs searches for the tests and the scripts, and checks what has to hold of every run.
import keylinks { Graph, HubCharge, Keyword, Search, Settings }

// This is for scripts, which can't use `expect`.
pub fn check(is_right: Bool, what: Str) {
  if not is_right { panic("expected {what}") }
}

// Goes on until the search has given `count` answers in all, or has ended. By then it mustn't have
// used more than `max_steps`. Each call of `next` gets `budget`.
pub fn paged(take search: Search, count: Int, max_steps: Int, budget: Int = 1_000_000) -> Search {
  while search.answers().size < count {
    before = search.answers().size
    outcome = search.next(budget)
    if search.steps > max_steps {
      panic("a search passed {max_steps} steps after {before} answers")
    }

    added = search.answers()[before..]
    is_listed = if outcome is :answer(answer) { added == [answer] } else { added.is_empty() }
    check(is_listed, "`answers` to gain just what `next` gave")
    if outcome is :no_more_answers { break }
  }

  search
}

// The same, all the way to the search's end.
pub fn ended(take search: Search, max_steps: Int, budget: Int = 1_000_000) -> Search {
  search = paged(search, Int.max_value(), max_steps, budget)
  check(search.next(0) is :no_more_answers, "the end to need no budget")
  search
}

// Lowers the ceiling, and checks that this uses no steps and moves no answer or group.
pub fn lowered(take search: Search, ceiling: Int) -> Search {
  (steps, answers, groups) = (search.steps, copy search.answers(), search.groups())
  search.lower_ceiling(ceiling)
  check(search.steps == steps, "lowering to use no steps")
  check(search.answers() == answers and search.groups() == groups, "lowering to move nothing")
  search
}

// The costs of the answers so far.
pub fn costs(search: Search) -> List<Int> { search.answers().map(answer => answer.cost) }

// A search of thirty records that are all linked to each other, whose answers are past counting.
pub fn in_clique(settings: Settings = Settings {}) -> Search {
  var graph = Graph()
  for token in ["x", "y"] { graph.add_record("a", [token]) }
  for _ in 0..28 { graph.add_record("b", []) }
  for record in 0..30 {
    for other in 0..record { graph.add_link(record, other) }
  }

  keywords = [Keyword { word: "x" }, Keyword { word: "y" }]
  Search.narrowed(graph, keywords, settings, HubCharge { toll: 0 })
}
