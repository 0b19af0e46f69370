// What the tests of small searches share, beyond what the scripts have too.

import keylinks { Answer, RecordId, Search }
import tasks
import ../src/model { Expected }
import ../src/samples { as_expected }
import ./searches { costs, ended }

// This is far more steps than a small search takes.
pub const plenty = 10_000_000

// Runs a search to its end, and checks that a budget of 1 for each call makes no difference.
pub fn ended_both_ways(search: Search) -> Search {
  (whole, paused) = (ended(search, plenty, budget: plenty), ended(search, plenty, budget: 1))
  expect paused.answers() == whole.answers() and paused.groups() == whole.groups()
  expect paused.skipped_counts() == whole.skipped_counts()
  whole
}

// The cost and records of each answer that a search ends with, with those that tie put in order.
pub fn summary(search: Search) -> List<(Int, List<RecordId>)> {
  whole = ended_both_ways(search)
  expect costs(whole).is_sorted()
  whole.answers().map(answer => (answer.cost, answer.records.sorted())).sorted()
}

// Runs a search to its end, and lets other tasks run after every few steps.
pub fn answers_with_pauses(take search: Search) -> List<Answer> {
  while search.next(10) is not :no_more_answers { _ = tasks.sleep(1ms) }
  search.answers()
}

// The answers so far, in the form that the models give theirs.
pub fn given_by(search: Search) -> List<Expected> {
  search.answers().map(answer => as_expected(answer.cost, answer.records, answer.links))
}
