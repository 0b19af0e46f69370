// Finds a family's cheapest answer, by an A* search for its path from the tip to the aim.
//
// Only that path is searched for. Any other keywords come from the region's branches, which it
// gains at the trunk's records and its own. Those know nothing of the trunk or of each other, but
// the cheapest result is still a tree, since cutting a branch short where it crosses would save a
// link. That holds up to the region's horizon, below which no such shorter branch is missing.

import ./costs { add_costs }
import ./families { Family }
import ./graphs { Arc, LinkId, RecordId }
import ./meters { Meter }
import ./moves { Move, Moves, Position, Way }
import ./probes { Probe }
import ./queries { KeywordSet, overlap }
import ./regions { Region }
import ./surveys { Survey }

// What a family's answer adds to its trunk, and what that whole answer costs.
pub data Completion { path: List<Arc>, side_links: List<LinkId>, cost: Int }

pub type PathProgress = searching | found(Completion) | exhausted

// A record, and the keywords that have been gathered by then.
type Place = (RecordId, KeywordSet)

// The cheapest known way to a place. The cost includes the trunk's.
type Visit { cost: Int, origin: Origin? = none }
type Origin { from: Size, way: Way }

// A move to try from a place. Each is scheduled only when the one before it is tried, so a search
// looks at no more of a hub's links than it needs.
type Task { due: Int, spent: Int, from: Size, rank: Size }

pub type PathSearch {
  // Places are referred to by their positions here.
  visits: Map<Place, Visit> = Map(),
  tasks: Heap<Task> = Heap(),
  // How many of the trunk's records have given their branches.
  trunk_done: Size = 0,
  probe: Probe = Probe(),
}
  claim every task in @tasks.items() { task.from < @visits.size }
  claim every _, visit in @visits {
    if visit.origin is some(origin) { origin.from < @visits.size }
  }

pub fn PathSearch.new() -> PathSearch { PathSearch {} }

// None of the family's answers below the region's horizon costs less than this.
pub fn PathSearch.floor(self) -> Int { @tasks.peek()?.due else 0 }

// Looks at one record of the trunk, tries one move or steps the probe. The family, region and moves
// must be the same at every step. The survey needn't be, as for Ranking.step.
pub fn PathSearch.step(
  edit self,
  edit family: Family,
  region: Region,
  survey: Survey,
  edit moves: Moves,
  edit meter: Meter,
) -> PathProgress {
  if @visits.is_empty() {
    // The survey may have closed its links since the family was made.
    if family.is_stuck(region, survey) { return :exhausted }
    @visit((family.tip, family.trunk.keywords), Visit { cost: family.trunk.cost }, 0, family)

    // A branch has nothing to bring if the aim is all that's missing.
    if (family.trunk.keywords | family.aim) == region.all { @trunk_done = family.trunk.size }
    return :searching
  }

  if @probe.take_turn(family, region, survey) {
    return if @probe.verdict is :shut_in { :exhausted } else { :searching }
  }

  if @trunk_done < family.trunk.size {
    @gain_at(family.trunk.record_at(@trunk_done), family, region, edit meter)
    @trunk_done += 1
    return :searching
  }

  task = @tasks.peek() else return :exhausted
  position = @position(task.from, family)
  if @put_off(task, @probe.least_from(position.record)) { return :searching }
  match moves.get(region, position, task.rank, edit meter) {
    :pending => {}
    :no_more => _ = @tasks.pop(is_sooner)
    :found(move) => return @try_move(task, move, edit family, region, survey)
  }

  :searching
}

fn PathSearch.position(self, at: Size, family: Family) -> Position {
  proved require at < @visits.size

  (record, gathered) = @visits.key_at(at)
  Position { record, gathered, reserved: family.reserved, aim: family.aim }
}

// Adds each of a trunk record's branches to each choice of them so far. The path can set out from
// the tip with any of those choices.
fn PathSearch.gain_at(
  edit self,
  record: RecordId,
  family: Family,
  region: Region,
  edit meter: Meter,
) {
  proved require not @visits.is_empty()

  start = @position(0, family)
  branches = region.site(record).branches
  meter.add_reads(branches.size)
  for branch in branches {
    if not start.may_gain(branch) { continue }

    // If earlier branches do as well as this one by itself, they do as well in any company.
    meter.add_steps(1)
    alone = (family.tip, start.gathered | branch.keywords)
    if not @would_improve(alone, add_costs(family.trunk.cost, branch.cost)) { continue }

    meter.add_steps(@visits.size)
    for from in 0..@visits.size {
      place = (family.tip, @visits.key_at(from).1 | branch.keywords)
      cost = add_costs(@visits.value_at(from).cost, branch.cost)
      @visit(place, Visit { cost, origin: Origin { from, way: :gain(branch) } }, cost, family)
    }
  }
}

// The task is the first of them.
fn PathSearch.try_move(
  edit self,
  task: Task,
  move: Move,
  edit family: Family,
  region: Region,
  survey: Survey,
) -> PathProgress {
  proved require task.from < @visits.size and not @tasks.is_empty()

  if @put_off(task, move.estimate) { return :searching }
  var next = task
  next.rank += 1
  @tasks.replace_first(next, is_sooner)
  (here, gathered) = @visits.key_at(task.from)
  (record, is_open) = match move.way {
    :follow(arc) => (arc.to, family.may_follow(arc, survey))
    // The tip's branches were gained along with the rest of the trunk's.
    :gain(_) => (here, here != family.tip)
  }

  if not is_open {
    if here == family.tip { family.pass(gathered, task.rank) }
    return :searching
  }

  visit = Visit {
    cost: add_costs(@visits.value_at(task.from).cost, move.cost),
    origin: Origin { from: task.from, way: move.way },
  }

  if overlap(move.gathered, family.aim) { return :found(@completion(visit, region)) }
  @visit((record, move.gathered), visit, task.due, family)
  :searching
}

// Moves the first task to a later time, if the rest of its answer would cost too much for now.
fn PathSearch.put_off(edit self, task: Task, rest: Int) -> Bool {
  proved require task.from < @visits.size and not @tasks.is_empty()
  claim not @tasks.is_empty()

  due = add_costs(@visits.value_at(task.from).cost, rest)
  if due > task.due { @tasks.replace_first(Task { ..task, due }, is_sooner) }
  due > task.due
}

fn PathSearch.would_improve(self, place: Place, cost: Int) -> Bool {
  if @visits.get(place) is some(known) { cost < known.cost } else { true }
}

// Keeps a visit if it's the cheapest to its place, and schedules the first move from there.
fn PathSearch.visit(edit self, place: Place, visit: Visit, due: Int, family: Family) {
  proved require if visit.origin is some(origin) { origin.from < @visits.size }
  claim @visits.size >= old @visits.size and not @visits.is_empty()

  if not @would_improve(place, visit.cost) { return }
  from = @visits.position_or_insert(place, visit)
  @visits.value_at(from) = visit
  rank = if place.0 == family.tip { family.first_rank(place.1) } else { 0 }
  @tasks.push(Task { due, spent: visit.cost, from, rank }, is_sooner)
}

fn PathSearch.completion(self, last: Visit, region: Region) -> Completion {
  proved require if last.origin is some(origin) { origin.from < @visits.size }

  var path = List<Arc>(), side_links = List<LinkId>(), next = last.origin
  while next is some(origin) {
    match origin.way {
      :follow(arc) => path.push(arc)
      :gain(branch) => side_links.append(region.links_of(branch))
    }

    next = @visits.value_at(origin.from).origin
  }

  Completion { path: path.reversed(), side_links, cost: last.cost }
}

// In a tie, the path that has got further goes first.
fn is_sooner(a: Task, b: Task) -> Bool { a.due < b.due or (a.due == b.due and a.spent > b.spent) }
