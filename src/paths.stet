// Finds a family's cheapest answer, by an A* search for its path from the tip to the aim.
//
// Only that path is searched for. Any other keywords come from the region's branches, which it
// gains at the trunk's records and its own. Those know nothing of the trunk or of each other, but
// the cheapest result is still a tree, since cutting a branch short where it crosses would save a
// link. That holds up to the region's horizon, below which no such shorter branch is missing.

import ./costs { add_costs }
import ./families { Family }
import ./graphs { Arc, LinkId, RecordId }
import ./meters { Meter }
import ./moves { Move, Moves, Place, Way }
import ./probes { Probe }
import ./queries { overlap }
import ./regions { Region }
import ./surveys { Survey }

// What a family's answer adds to its trunk, and what that whole answer costs.
pub data Completion { path: List<Arc>, side_links: List<LinkId>, cost: Int }

pub type PathProgress = searching | found(Completion) | exhausted

// A position among a search's visits.
type VisitId = Size

// The cheapest known way to a place. The cost includes the trunk's, and the first has no arrival.
type Visit { cost: Int, arrival: Arrival? = none }
type Arrival { from: VisitId, way: Way }

// The move of some rank, to be tried from a visit once the search has got to the cost `due`. Each
// is queued only when the one before it is tried, so a search looks at no more of a hub's links
// than it needs.
type Attempt { due: Int, spent: Int, from: VisitId, rank: Size }

pub type PathSearch {
  visits: Map<Place, Visit> = Map(),
  attempts: Heap<Attempt> = Heap(),
  // How many of the trunk's records have given their branches.
  trunk_done: Size = 0,
  probe: Probe = Probe(),
}
  claim every attempt in @attempts.items() { attempt.from < @visits.size }
  claim every _, visit in @visits {
    if visit.arrival is some(arrival) { arrival.from < @visits.size }
  }

pub fn PathSearch.new() -> PathSearch { PathSearch {} }

// None of the family's answers below the region's horizon costs less than this.
pub fn PathSearch.floor(self) -> Int { @attempts.peek()?.due else 0 }

// Looks at one record of the trunk, tries one move or steps the probe. The family, region and moves
// must be the same at every step. The survey needn't be, as for Ranking.step. It's inlined into
// that, to save a call at each step.
pub inline fn PathSearch.step(
  edit self,
  edit family: Family,
  region: Region,
  survey: Survey,
  edit moves: Moves,
  edit meter: Meter,
) -> PathProgress {
  proved require @is_from(region) and moves.are_from(region)
  claim @is_from(region) and moves.are_from(region)

  if @visits.is_empty() {
    // The survey may have closed its links since the family was made.
    if family.is_stuck(region, survey) { return :exhausted }
    @visit(start_of(family), Visit { cost: family.trunk.cost }, 0, family)

    // A branch has nothing to bring if the aim is all that's missing.
    if (family.trunk.keywords | family.goal.aim) == region.all { @trunk_done = family.trunk.size }
    return :searching
  }

  if @probe.take_turn(family, region, survey) {
    return if @probe.verdict is :shut_in { :exhausted } else { :searching }
  }

  if @trunk_done < family.trunk.size {
    @gain_at(family.trunk.record_at(@trunk_done), family, region, edit meter)
    @trunk_done += 1
    return :searching
  }

  first = @attempts.peek() else return :exhausted
  place = @visits.key_at(first.from)

  // The probe may have shown that the aim is further off than it seemed.
  due = @cost_through(first.from, @probe.least_from(place.record))
  if due > first.due {
    @attempts.replace_first(Attempt { ..first, due }, is_sooner)
    return :searching
  }

  match moves.get(region, place, family.goal, first.rank, edit meter) {
    :pending => {}
    :no_more => _ = @attempts.pop(is_sooner)
    :found(move) => return @try_move(first, move, edit family, region, survey)
  }

  :searching
}

fn start_of(family: Family) -> Place {
  Place { record: family.tip, gathered: family.trunk.keywords }
}

// Adds each of a trunk record's branches to each choice of them so far. The path can set out from
// the tip with any of those choices.
fn PathSearch.gain_at(
  edit self,
  record: RecordId,
  family: Family,
  region: Region,
  edit meter: Meter,
) {
  proved require @is_from(region)
  claim @is_from(region)

  start = start_of(family)
  branches = region.site(record).branches
  meter.add_reads(branches.size)
  for branch in branches {
    if not start.may_gain(branch, family.goal) { continue }

    // If earlier branches do as well as this one by itself, they do as well in any company.
    meter.add_steps(1)
    alone = Place { ..start, gathered: start.gathered | branch.keywords }
    if not @would_improve(alone, add_costs(family.trunk.cost, branch.cost)) { continue }

    meter.add_steps(@visits.size)
    for from in 0..@visits.size {
      place = Place { ..start, gathered: @visits.key_at(from).gathered | branch.keywords }
      cost = @cost_through(from, branch.cost)
      @visit(place, Visit { cost, arrival: Arrival { from, way: :gain(branch) } }, cost, family)
    }
  }
}

// Deals with the first attempt in the queue, now that its move is known. If the move's estimate
// makes it due later, it goes back to wait. Otherwise the next rank from the same visit takes its
// place, and the move is made if the family allows it. A move that reaches the aim ends the search.
fn PathSearch.try_move(
  edit self,
  first: Attempt,
  move: Move,
  edit family: Family,
  region: Region,
  survey: Survey,
) -> PathProgress {
  proved require @attempts.peek() == first and @is_from(region) and move.way.is_from(region)
  claim @is_from(region)

  due = @cost_through(first.from, move.estimate)
  if due > first.due {
    @attempts.replace_first(Attempt { ..first, due }, is_sooner)
    return :searching
  }

  var next = first
  next.rank += 1
  @attempts.replace_first(next, is_sooner)
  here = @visits.key_at(first.from)
  (record, is_open) = match move.way {
    :follow(arc) => (arc.to, family.may_follow(arc, survey))
    // The tip's branches were gained along with the rest of the trunk's.
    :gain(_) => (here.record, here.record != family.tip)
  }

  if not is_open {
    if here.record == family.tip { family.pass(here.gathered, first.rank) }
    return :searching
  }

  visit = Visit {
    cost: @cost_through(first.from, move.cost),
    arrival: Arrival { from: first.from, way: move.way },
  }

  if overlap(move.gathered, family.goal.aim) { return :found(@completion(visit, region)) }
  @visit(Place { record, gathered: move.gathered }, visit, first.due, family)
  :searching
}

// What it costs to get as far as a visit, and then spend `more`.
fn PathSearch.cost_through(self, id: VisitId, more: Int) -> Int {
  proved require id < @visits.size

  add_costs(@visits.value_at(id).cost, more)
}

fn PathSearch.would_improve(self, place: Place, cost: Int) -> Bool {
  if @visits.get(place) is some(known) { cost < known.cost } else { true }
}

// Keeps a visit if it's the cheapest to its place, and queues the first attempt from there.
fn PathSearch.visit(edit self, place: Place, visit: Visit, due: Int, family: Family) {
  proved require if visit.arrival is some(arrival) { arrival.from < @visits.size }
  claim @visits.size >= old @visits.size and not @visits.is_empty()

  if not @would_improve(place, visit.cost) { return }
  from = @visits.position_or_insert(place, visit)
  @visits.value_at(from) = visit
  rank = if place.record == family.tip { family.first_rank(place.gathered) } else { 0 }
  @attempts.push(Attempt { due, spent: visit.cost, from, rank }, is_sooner)
}

fn PathSearch.completion(self, last: Visit, region: Region) -> Completion {
  proved require if last.arrival is some(arrival) { arrival.from < @visits.size }
  proved require @is_from(region) and last.is_from(region)

  var path = List<Arc>(), side_links = List<LinkId>(), next = last.arrival
  while next is some(arrival) {
    match arrival.way {
      :follow(arc) => path.push(arc)
      :gain(branch) => side_links.append(region.links_of(branch))
    }

    next = @visits.value_at(arrival.from).arrival
  }

  Completion { path: path.reversed(), side_links, cost: last.cost }
}

// Each branch that it has gained was found by the region's expansion, which can so trace it.
pub spec fn PathSearch.is_from(self, region: Region) -> Bool {
  every _, visit in @visits { visit.is_from(region) }
}

spec fn Visit.is_from(self, region: Region) -> Bool {
  if @arrival is some(arrival) { arrival.way.is_from(region) } else { true }
}

// In a tie, the path that has got further goes first.
fn is_sooner(a: Attempt, b: Attempt) -> Bool {
  a.due < b.due or (a.due == b.due and a.spent > b.spent)
}
