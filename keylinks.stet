// Answers a few keywords with small trees of linked records that together contain them.
//
// Add your records and links to a Graph, make a Search of it, and call `next` for each answer.

pub module

// A panic stops the caller, so every index and sum in the package has to be proved.
must only panic explicitly

import ./src/graphs
import ./src/keywords as words
import ./src/meters { Meter }
import ./src/queries { Query }
import ./src/rounds { Rounds }
import ./src/results { Results }
import ./src/settings as narrowing { Limits }
import ./src/trees { Tree }

pub type Graph = graphs.Graph
pub type Record = graphs.Record
pub type RecordId = graphs.RecordId
pub type Link = graphs.Link
pub type LinkId = graphs.LinkId
pub type Weight = graphs.Weight
pub type LinkError = graphs.LinkError
pub type Keyword = words.Keyword
pub type HubCharge = queries.HubCharge
pub type Toll = queries.Toll
pub type QueryError = queries.QueryError
pub type Settings = narrowing.Settings
pub type SettingsError = narrowing.SettingsError
pub type CeilingError = narrowing.CeilingError
pub type Answer = results.Answer
pub type Group = results.Group

// After `out_of_budget` there may or may not be more answers, and another call carries on.
pub type Outcome = answer(Answer) | out_of_budget | no_more_answers

// A search in progress. It can be kept between calls, and doesn't see later changes to its graph.
pub type Search {
  // How much budget it has used in all.
  pub readonly steps: Int = 0,
  meter: Meter = Meter(),
  // This holds the query too, with the graph, keywords, hubs and limits.
  results: Results,
  // The records that have every keyword by themselves, and haven't been given yet.
  lone_records: List<RecordId>,
  rounds: Rounds,
  is_finished: Bool = false,
}
  claim @rounds.stop_at_ceiling(@results.query)
  claim every record: RecordId {
    if @results.query.is_full_match(record) {
      @lone_records.has(record) or @results.has_had([record], [])
    }
  }
  claim if @is_finished {
    @lone_records.is_empty()
      and (@results.query.matches.is_empty() or @rounds.is_exhausted(@results.query))
  }

// A keyword matches a whole token, whatever its case, its accents and the other differences that
// README.md lists. This takes time in proportion to the number of matches, and leaves the rest of
// the work to `next`.
pub fn Search.new(graph: Graph, keywords: [Str], hubs: HubCharge = HubCharge {}) -> Search
    fails QueryError {
  claim never panics
  claim succeeds == (1 <= words.fold_keywords(words.untied(keywords)).size <= 64)
  claim if succeeds {
    result.is_new(graph, words.untied(keywords), Settings {}, hubs)
  }

  Search.of(Query(graph, words.untied(keywords), hubs))
}

// Like `new`, but any keyword may be tied to a type of record, and the settings take answers away.
pub fn Search.narrowed(
  graph: Graph,
  keywords: [Keyword],
  settings: Settings = Settings {},
  hubs: HubCharge = HubCharge {},
) -> Search fails QueryError | SettingsError {
  claim never panics
  claim succeeds == (1 <= words.fold_keywords(keywords).size <= 64 and settings.are_valid(graph))
  claim if succeeds { result.is_new(graph, keywords, settings, hubs) }

  Search.of(Query(graph, keywords, hubs, Limits(graph, settings)))
}

fn Search.of(take query: Query) -> Search {
  Search {
    lone_records: query.full_matches().reversed(),
    rounds: Rounds(query),
    is_finished: query.matches.is_empty(),
    results: Results(query),
  }
}

// Looks for the cheapest answer that hasn't been given yet, for at most `budget` steps. A negative
// budget counts as 0. A step is about the work of following one link. Longer work that can't pause,
// such as finishing an answer, is done at once and paid for by the steps after it.
pub fn Search.next(edit self, budget: Int) -> Outcome {
  spec query = old @results.query

  // The answer is sound and rightly priced, and the claims on Results say that it's new and in
  // order.
  claim if result is :answer(answer) {
    trees.answers(query.graph, query.keywords, answer.records, answer.links)
      and answer.cost == trees.cost_of(query.graph, query.hubs, answer.records, answer.links)
      and query.limits.keep_all(query.graph, answer.records)
      and query.limits.keep_cost(answer.cost)
      and @answers() == (old self).answers() + [answer]
  } else {
    @answers() == (old self).answers()
  }

  claim identical(@results.query, query)
  claim 0 <= @steps - old @steps <= max(budget, 0)
  claim if result is :out_of_budget { @steps == old @steps + max(budget, 0) }
  claim (result is :no_more_answers) == @is_finished
  claim if old @is_finished { @is_finished }

  // It ends only when it runs out of work. That the work reaches every answer of two or more
  // records is only tested.
  claim if result is :no_more_answers {
    (@rounds.is_exhausted(query) or has_no_answer(query)) and every record: RecordId {
      if query.is_full_match(record) { @results.has_had([record], []) }
    }
  }

  for _ in 0..budget {
    if @is_finished { break }
    @steps += 1
    if @meter.pay_step() { continue }
    if @step() is some(answer) { return :answer(answer) }
  }

  proof no_matches_means_no_answer(@results.query)
  if @is_finished { :no_more_answers } else { :out_of_budget }
}

// Gives the search a new ceiling, which is no higher than any that it has, and no lower than the
// cost of any answer that it has given. That uses no steps, and keeps the work that's been done.
// Skipped answers that are over the new ceiling leave their groups' counts.
pub fn Search.lower_ceiling(edit self, ceiling: Int) fails CeilingError {
  spec before = old @results.query

  claim never panics
  claim succeeds
    == (ceiling >= 0
      and before.limits.keep_cost(ceiling)
      and every answer in (old self).answers() { answer.cost <= ceiling })

  claim if fails { identical(self, old self) }
  claim if succeeds {
    identical(@results.query.limits, before.limits.with_ceiling(ceiling))
  }

  claim identical(@results.query.graph, before.graph)
  claim @results.query.keywords == before.keywords and @results.query.hubs == before.hubs
  claim @steps == old @steps and @is_finished == old @is_finished
  claim @answers() == (old self).answers() and @groups() == (old self).groups()

  // A skipped answer is forgotten just when it's over the new ceiling.
  claim if succeeds {
    every answer: Answer {
      @results.skipped.has(answer)
        == ((old @results.skipped).has(answer) and answer.cost <= ceiling)
    }
  }

  if ceiling < 0 { fail :negative(ceiling) }
  if @results.query.limits.ceiling is some(present) and ceiling > present {
    fail :above_present(ceiling, present)
  }

  dearest = @results.dearest_given()
  if ceiling < dearest { fail :below_given_answer(ceiling, dearest) }

  @results.lower_ceiling(ceiling)
  @rounds.heed_ceiling(@results.query)
}

// The answers that `next` has given, in order.
pub fn Search.answers(self) -> [Answer] { @results.given }

// Those answers grouped by their pattern of record types, in the order of each group's best answer.
pub fn Search.groups(self) -> List<Group> {
  claim never panics
  claim results.is_grouping(result, @answers())
  claim if @results.query.limits.cap is some(cap) {
    every group in result { group.answers.size <= cap }
  }

  claim every answer in @answers() {
    results.pattern_for(@results.query.graph, results.tree_of(answer))
      == result[answer.group].pattern
  }

  @results.groups()
}

// How many different answers each of those groups has skipped so far because of the cap, at the
// group's position. These aren't in Group, where a new field would break callers' patterns.
pub fn Search.skipped_counts(self) -> [Size] {
  claim never panics
  claim result.size == @groups().size
  claim every group, count in result {
    count == @results.skipped.count(answer => answer.group == group)
  }

  @results.skipped_counts
}

// The keywords that no record that's left in has, with their ties, and with their words folded.
// Even one rules out all answers.
pub fn Search.unmatched(self) -> List<Keyword> {
  spec query = @results.query

  claim never panics
  claim every keyword: Keyword {
    result.has(keyword)
      == (query.keywords.has(keyword) and not any record: RecordId {
        queries.is_match(query.graph, query.limits, record, keyword)
      })
  }

  @results.query.unmatched()
}

// Just the words of those keywords, for a search that has no ties.
pub fn Search.unmatched_keywords(self) -> List<Text> {
  claim never panics
  claim every word: Text {
    result.has(word) == any keyword in @unmatched() { keyword.word == word }
  }

  @unmatched().map(keyword => keyword.word)
}

// It uses what it was given, and has yet to give an answer.
spec fn Search.is_new(
  self,
  graph: Graph,
  keywords: [Keyword],
  settings: Settings,
  hubs: HubCharge,
) -> Bool {
  identical(@results.query.graph, graph)
    and @results.query.keywords == words.fold_keywords(keywords)
    and @results.query.limits.agree_with(settings)
    and @results.query.hubs == hubs
    and @answers().is_empty()
}

spec fn has_no_answer(query: Query) -> Bool {
  every tree: Tree {
    not trees.answers(query.graph, query.keywords, tree.records, tree.links)
      or not query.limits.keep_all(query.graph, tree.records)
  }
}

proof fn no_matches_means_no_answer(query: Query) {
  claim if query.matches.is_empty() { has_no_answer(query) }

  prove every tree: Tree {
    if trees.answers(query.graph, query.keywords, tree.records, tree.links)
        and query.limits.keep_all(query.graph, tree.records) {
      not query.matches.is_empty()
    }
  } by {
    trees.no_answer_loses_a_match(query, tree.records, tree.links)
  }
}

fn Search.step(edit self) -> Answer? {
  // No more work is done until the last has been paid for.
  proved require not @is_finished and @meter.reads == 0

  // Every tree that's found goes to the results, which drop only a repeat or what the cap skips.
  claim after Rounds.step returned :found(ranked) { Results.add(found: ranked.tree) called }

  if @lone_records.pop() is some(record) {
    return @results.add(Tree { records: [record], links: [] }, 0, edit @meter)
  }

  match @rounds.step(@results.query, edit @meter) {
    :searching => {}
    :found(ranked) => return @results.add(ranked.tree, ranked.cost, edit @meter)
    :exhausted => @is_finished = true
  }

  none
}
