// Lists a terrain's answers of two or more records, cheapest first, up to any ceiling. An answer
// can come more than once.
//
// Each family has an expansion of its own, and only the one that could be cheapest is advanced.

import ./expansions { Expansion, Meeting, Terrain, add_costs }
import ./families { Confined, Family, first_families }
import ./meters { Meter }
import ./queries { Query }
import ./trees { Tree }

pub data Ranked { tree: Tree, cost: Int }

pub type RankingProgress = searching | found(Ranked) | exhausted

pub type Ranking { waiting: Heap<Candidate>, active: Candidate? = none }

type Candidate {
  family: Family,
  // None of the family's answers costs less. Once there's a meeting, its answer costs just this.
  floor: Int,
  expansion: Expansion = Expansion(),
  meeting: Meeting? = none,
}

pub fn Ranking.new(query: Query) -> Ranking {
  candidates = first_families(query).map(family => Candidate { family, floor: 0 })
  Ranking { waiting: Heap.of(candidates, is_ahead) }
}

// A ranking that has nothing left to list.
pub fn Ranking.spent() -> Ranking { Ranking { waiting: Heap() } }

pub fn Ranking.family_count(self) -> Size { @waiting.unordered().size }

// The least that the next answer can cost, or none if there can't be one.
pub fn Ranking.floor(self) -> Int? { @active?.floor else @waiting.peek()?.floor }

// The terrain is the query's graph or a piece of it, and must be the same at every step.
internal fn Ranking.step(
  edit self,
  query: Query,
  terrain: any Terrain,
  edit meter: Meter,
) -> RankingProgress {
  claim (result is :exhausted) == (old self).is_exhausted(query)
  claim if result is :exhausted { @is_exhausted(query) }
  claim if result is :found(ranked) { query.limits.keep_cost(ranked.cost) }
  claim every Family.complete returned tree { result is :found(ranked) and ranked.tree == tree }

  // A family stays until its best answer is given, or its expansion has nothing left to try.
  claim result is :found(_) or Expansion.step returned :exhausted or @size() == (old self).size()
  claim @size() >= (old self).size() - 1

  if @active is not none {
    @advance(terrain, edit meter)
    return :searching
  }

  if @waiting.peek() is some(next) and query.limits.rule_out_cost(next.floor) { return :exhausted }
  candidate = @waiting.pop(is_ahead) else return :exhausted
  meeting = candidate.meeting else {
    @active = candidate
    return :searching
  }

  var links = candidate.expansion.links_of(meeting.first)
  if meeting.second is some(second) { links.append(candidate.expansion.links_of(second)) }
  tree = candidate.family.complete(query, links)
  cost = candidate.floor
  meter.add_steps(tree.records.size)
  for family in take candidate.family.split(query, tree) {
    if not family.is_stuck(terrain, edit meter) {
      @waiting.push(Candidate { family, floor: cost }, is_ahead)
    }
  }

  :found(Ranked { tree, cost })
}

// Steps the active candidate, and sends it back to wait if it finds its answer or its floor rises.
fn Ranking.advance(edit self, terrain: any Terrain, edit meter: Meter) {
  edit candidate = @active else return
  match candidate.expansion.step(Confined { base: terrain, family: candidate.family }, edit meter) {
    :searching => {}
    :met(meeting) => candidate.meeting = meeting
    :exhausted => {
      @active = none
      return
    }
  }

  floor = add_costs(candidate.family.trunk_cost(), candidate.expansion.horizon)
  if candidate.meeting is none and floor <= candidate.floor { return }
  candidate.floor = floor
  if @active.take() is some(paused) { @waiting.push(paused, is_ahead) }
}

// No family is left, or none that could have an answer within the ceiling.
pub spec fn Ranking.is_exhausted(self, query: Query) -> Bool {
  if @floor() is some(floor) { @active is none and query.limits.rule_out_cost(floor) } else { true }
}

spec fn Ranking.size(self) -> Int {
  @family_count() + if @active is none { 0 } else { 1 }
}

fn is_ahead(a: Candidate, b: Candidate) -> Bool { a.precedence() < b.precedence() }

// In a tie, a finished candidate goes first, and then the one with the least left to find.
fn Candidate.precedence(self) -> (Int, Bool, Int) {
  (@floor, @meeting is none, -@family.trunk_cost())
}
