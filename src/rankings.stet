// Lists a region's answers of two or more records, cheapest first, up to any ceiling. An answer can
// come more than once.
//
// Each family has a search of its own, and only the one that could be cheapest is advanced. The
// families that begin at a match aren't made until an answer through it could be next.

import ./families { Family, families_from }
import ./meters { Meter }
import ./moves { Moves }
import ./paths { Completion, PathSearch }
import ./queries { Query }
import ./regions { Match, Region }
import ./surveys { Survey }
import ./trees { Tree }

pub data Ranked { tree: Tree, cost: Int }

pub type RankingProgress = searching | found(Ranked) | exhausted

pub type Ranking {
  waiting: Heap<Candidate> = Heap(),
  active: Candidate? = none,
  moves: Moves = Moves(),
  // How many of the region's matches have had their families made, and the one after those.
  root_count: Size = 0,
  next_root: Match? = none,
}

type Candidate {
  family: Family,
  // None of the family's answers costs less. Once there's a best, it costs just this.
  floor: Int,
  search: PathSearch = PathSearch(),
  best: Completion? = none,
}

pub fn Ranking.new(region: Region) -> Ranking { Ranking { next_root: region.matches.first() } }

// A ranking that has nothing left to list.
pub fn Ranking.spent() -> Ranking { Ranking {} }

// The least that the next answer can cost, or none if there can't be one.
pub fn Ranking.floor(self) -> Int? {
  @active?.floor else @due_root()?.floor else @waiting.peek()?.floor
}

// The region must be the same at every step, and the floor mustn't be past its horizon. The survey
// may finish between two steps, since that only closes links that no answer takes.
internal fn Ranking.step(
  edit self,
  query: Query,
  region: Region,
  survey: Survey,
  edit meter: Meter,
) -> RankingProgress {
  proved require @is_from(region)
  claim @is_from(region)
  claim (result is :exhausted) == (old self).is_exhausted(query)
  claim if result is :exhausted { @is_exhausted(query) }
  claim if result is :found(ranked) { query.limits.keep_cost(ranked.cost) }
  claim every Family.complete returned tree { result is :found(ranked) and ranked.tree == tree }

  // A family stays until its best answer is given, or its search has nothing left to try.
  claim result is :found(_) or PathSearch.step returned :exhausted or @size() >= (old self).size()
  claim @size() >= (old self).size() - 1

  // Only an answer or a new match adds families. A match adds just its own, when it's due.
  claim result is :found(_) or families_from called or @size() <= (old self).size()
  claim every families_from(_, root) returned families {
    (old self).due_root()?.record == root
      and @root_count == old @root_count + 1
      and @size() == (old self).size() + families.size
  }

  if @active is not none {
    @advance(region, survey, edit meter)
    return :searching
  }

  if @floor() is some(floor) and query.limits.rule_out_cost(floor) { return :exhausted }
  if @due_root() is some(root) {
    families = families_from(region, root.record)
    meter.add_steps(families.size)
    @add(families, root.floor)
    @root_count += 1
    @next_root = region.matches.get(@root_count)
    return :searching
  }

  candidate = @waiting.pop(is_ahead) else return :exhausted
  best = candidate.best else {
    @active = candidate
    return :searching
  }

  tree = candidate.family.complete(query.graph, best.path.map(arc => arc.link) + best.side_links)
  cost = candidate.floor
  families = take candidate.family.split(region, survey, best.path)
  meter.add_steps(max(tree.records.size, families.size))
  @add(families, cost)
  :found(Ranked { tree, cost })
}

// The next match, if an answer through it could be cheaper than those of any family so far.
fn Ranking.due_root(self) -> Match? {
  root = try @next_root
  if @waiting.peek() is some(next) and next.floor <= root.floor { none } else { root }
}

fn Ranking.add(edit self, take families: List<Family>, floor: Int) {
  for family in take families { @waiting.push(Candidate { family, floor }, is_ahead) }
}

// Steps the active candidate, and sends it back to wait if it finds its answer or its floor rises.
// Most steps come here, so it's inlined.
inline fn Ranking.advance(edit self, region: Region, survey: Survey, edit meter: Meter) {
  proved require @is_from(region)
  claim @is_from(region)

  edit candidate = @active else return
  match take candidate.search.step(edit candidate.family, region, survey, edit @moves, edit meter) {
    :searching => {
      if candidate.search.floor() <= candidate.floor { return }
      candidate.floor = candidate.search.floor()
    }
    :found(best) => {
      candidate.floor = best.cost
      candidate.best = best
    }
    :exhausted => {
      @active = none
      return
    }
  }

  if @active.take() is some(paused) { @waiting.push(paused, is_ahead) }
}

// No family or match is left, or none that could have an answer within the ceiling.
pub spec fn Ranking.is_exhausted(self, query: Query) -> Bool {
  if @floor() is some(floor) { @active is none and query.limits.rule_out_cost(floor) } else { true }
}

// Each branch that its searches hold was found by the region's expansion.
pub spec fn Ranking.is_from(self, region: Region) -> Bool {
  @moves.are_from(region)
    and (every candidate in @waiting.items() { candidate.search.is_from(region) })
    and if @active is some(candidate) { candidate.search.is_from(region) } else { true }
}

spec fn Ranking.size(self) -> Int {
  @waiting.unordered().size + if @active is none { 0 } else { 1 }
}

fn is_ahead(a: Candidate, b: Candidate) -> Bool { a.precedence() < b.precedence() }

// In a tie, a finished candidate goes first, and then the one with the least left to find.
fn Candidate.precedence(self) -> (Int, Bool, Int) { (@floor, @best is none, -@family.trunk.cost) }
