// The ways that a path can go on from a record, most promising first.
//
// The region's branches tell how cheaply an answer could be finished after each move. Families
// that have the same goal share these lists, so a hub's links are put in order once, however many
// answers go through it.

import ./costs { add_costs }
import ./expansions { Branch }
import ./families { Goal }
import ./graphs { Arc, RecordId }
import ./meters { Meter }
import ./queries { KeywordSet, overlap }
import ./regions { Region, Site }

// Where a path has got to on its way to a leaf, and the keywords that it has gathered by then.
pub data Place { record: RecordId, gathered: KeywordSet }

// A path follows a link, or stays where it is and gains a branch to one side.
pub type Way = follow(Arc) | gain(Branch)

pub data Move {
  way: Way,
  // What the path has gathered afterward.
  gathered: KeywordSet,
  // This includes the toll of a record that the path enters, unless that's its leaf.
  cost: Int,
  // The least that this move and the rest of an answer can cost together.
  estimate: Int,
}

pub type Lookup = pending | found(Move) | no_more

pub type Moves { lists: Map<(Place, Goal), MoveList> = Map() }

// Every way is weighed first, and then the moves are sorted only as far as they're asked for.
type MoveList { weighed: Size = 0, unsorted: Heap<Move> = Heap(), sorted: List<Move> = [] }

pub fn Moves.new() -> Moves { Moves {} }

// Returns the move that has this rank, or does a step toward finding it. The region must be the
// same at every step.
pub fn Moves.get(
  edit self,
  region: Region,
  from: Place,
  goal: Goal,
  rank: Size,
  edit meter: Meter,
) -> Lookup {
  proved require @are_from(region)
  claim @are_from(region)
  claim if result is :found(move) { move.way.is_from(region) }

  edit list = @lists.get_or_insert((from, goal), MoveList {})
  if list.sorted.get(rank) is some(move) { return :found(move) }

  if way_from(region.site(from.record), list.weighed) is some(way) {
    list.weighed += 1
    if from.move_by(way, goal, region, edit meter) is some(move) {
      list.unsorted.push(move, is_better)
    }
  } else {
    list.sorted.push(list.unsorted.pop(is_better) else return :no_more)
  }

  :pending
}

// Whether a branch brings something new, and has no keyword that belongs to a leaf.
pub fn Place.may_gain(self, branch: Branch, goal: Goal) -> Bool {
  overlap(branch.keywords, ~@gathered) and not overlap(branch.keywords, goal.keywords())
}

fn way_from(site: Site, index: Size) -> Way? {
  if index < site.arcs.size { return :follow(site.arcs[index]) }
  :gain(try site.branches.get(index - site.arcs.size))
}

// Returns none if no answer of the family goes that way.
fn Place.move_by(self, way: Way, goal: Goal, region: Region, edit meter: Meter) -> Move? {
  claim if result is some(move) { move.way == way }

  match way {
    :gain(branch) => {
      if not @may_gain(branch, goal) { return none }
      gathered = @gathered | branch.keywords
      rest = try least_to_finish(region.site(@record), region.all & ~gathered, goal, edit meter)
      Move { way, gathered, cost: branch.cost, estimate: add_costs(branch.cost, rest) }
    }
    :follow(arc) => {
      site = region.site(arc.to)
      gathered = @gathered | site.keywords
      if overlap(site.keywords, goal.reserved) { return none }
      if overlap(site.keywords, goal.aim) {
        if gathered != region.all { return none }
        return Move { way, gathered, cost: arc.weight, estimate: arc.weight }
      }

      cost = add_costs(arc.weight, site.toll)
      rest = try least_to_finish(site, region.all & ~gathered, goal, edit meter)
      Move { way, gathered, cost, estimate: add_costs(cost, rest) }
    }
  }
}

// This can be too low, since the cheapest branch may run back through the family's trunk.
fn least_to_finish(site: Site, missing: KeywordSet, goal: Goal, edit meter: Meter) -> Int? {
  meter.add_reads(site.branches.size)
  var least: Int? = none
  for branch in site.branches {
    if not overlap(missing, ~branch.keywords) and not overlap(branch.keywords, goal.reserved) {
      least = min(least else branch.cost, branch.cost)
    }
  }

  least
}

// Any branch that it gains was found by the region's expansion.
pub spec fn Way.is_from(self, region: Region) -> Bool {
  if self is :gain(branch) { region.has_found(branch) } else { true }
}

pub spec fn Moves.are_from(self, region: Region) -> Bool {
  every _, list in @lists {
    (every move in list.unsorted.items() { move.way.is_from(region) })
      and every move in list.sorted { move.way.is_from(region) }
  }
}

fn is_better(a: Move, b: Move) -> Bool { a.estimate < b.estimate }
