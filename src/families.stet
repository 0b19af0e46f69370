// Families of answers that begin the same way, as in Lawler's method for the k best solutions.
//
// Each leaf of an answer is the only holder of some keyword. Take the leaves in the order of those
// keywords, and the answer can be built by starting at the first and adding a path to each of the
// others. A family is such a build stopped partway, and stands for all the ways to finish it.
//
// A family's rules keep each of its leaves needed, so the cheapest tree that obeys them is an
// answer. Families can overlap, since an answer can be built toward its keywords in more than one
// way.

import ./costs { add_costs }
import ./graphs { Arc, Graph, LinkId, RecordId }
import ./queries { KeywordSet, overlap, singles }
import ./regions { Region }
import ./surveys { Survey }
import ./trees { Tree }

// This many links can be looked through in about a step.
const few_links = 4

pub type Family {
  pub readonly trunk: Trunk,
  pub readonly goal: Goal,
  // The record of the trunk that this path goes on from.
  pub readonly tip: RecordId,
  // The links that the path mustn't take next, because other families do.
  barred: Set<LinkId> = Set(),
  // How many of the tip's first moves are known to be of no use, by the keywords gathered there.
  // Without this, each answer through a hub would go over the links of all those before it.
  passed: Map<KeywordSet, Size> = Map(),
}

// The keywords that belong to a family's leaves, and which no other record may have.
pub data Goal {
  // One for each leaf so far.
  reserved: KeywordSet,
  // That of the leaf that the next path leads to.
  aim: KeywordSet,
}

// Every keyword that belongs to a leaf, including the next.
pub fn Goal.keywords(self) -> KeywordSet { @reserved | @aim }

// What all of a family's answers have in common.
pub type Trunk {
  // Each record, with the link that attached it. Only the first `size` are in this trunk, so that
  // the families along one path can share the map.
  records: Frozen<Map<RecordId, LinkId?>>,
  pub readonly size: Size,
  pub readonly keywords: KeywordSet,
  pub readonly cost: Int,
} where 1 <= size <= records.value.size and cost >= 0

// Families that between them have every answer whose first leaf is this record.
pub fn families_from(region: Region, root: RecordId) -> List<Family> {
  keywords = region.site(root).keywords
  var records = Map<RecordId, LinkId?>()
  records[root] = none
  trunk = Trunk { records: Frozen.of(records), size: 1, keywords, cost: 0 }
  singles(keywords).flat_map(reserved => {
    singles(region.all & ~keywords)
      .filter(aim => aim > reserved)
      .map(aim => Family { trunk, goal: Goal { reserved, aim }, tip: root })
  })
}

// Whether the path to the aim may take this link, whatever keywords are at its end.
pub fn Family.may_follow(self, arc: Arc, survey: Survey) -> Bool {
  not @trunk.has(arc.to) and not @barred.has(arc.link) and not survey.rules_out(arc.to)
}

// The rank of the first move from the tip that's worth trying, with these keywords gathered.
pub fn Family.first_rank(self, gathered: KeywordSet) -> Size { @passed.get(gathered) else 0 }

// Notes that a move from the tip is of no use, to this family or to what's left of it after a
// split.
pub fn Family.pass(edit self, gathered: KeywordSet, rank: Size) {
  if rank == @first_rank(gathered) { @passed.get_or_insert(gathered, 0) += 1 }
}

// The answer that these links make with the trunk.
pub fn Family.complete(self, graph: Graph, added: [LinkId]) -> Tree {
  Tree.from_links(graph, @tip, @trunk.links() + added)
}

// Divides a family by where each answer's path to the aim turns off from this one. Those that
// follow it to the end are divided by their next leaf's keyword, and by where the path to that
// begins.
pub fn Family.split(take self, region: Region, survey: Survey, path: [Arc]) -> List<Family> {
  var trunk = Trunk { ..@trunk, records: Frozen.of(@trunk.records_then(path)) }
  goal = @goal
  var families = List<Family>(), following = take self
  for position, arc in path {
    site = region.site(arc.to)
    trunk.size += 1
    trunk.keywords |= site.keywords
    trunk.cost = add_costs(trunk.cost, arc.weight)
    if position < path.size - 1 { trunk.cost = add_costs(trunk.cost, site.toll) }

    following.barred.add(arc.link)
    turning = replace(edit following, Family { trunk, goal, tip: arc.to })
    if not turning.is_stuck(region, survey) { families.push(turning) }
  }

  next_aims = singles(region.all & ~trunk.keywords).filter(next => next > goal.aim)
  if next_aims.is_empty() { return families }
  for position in 0..trunk.size {
    tip = trunk.record_at(position)
    if overlap(region.site(tip).keywords, goal.keywords()) { continue }
    for next in next_aims {
      branching = Family { trunk, goal: Goal { reserved: goal.keywords(), aim: next }, tip }
      if branching.is_stuck(region, survey) { break }
      families.push(branching)
    }
  }

  families
}

// Whether the path plainly has nowhere to go, which saves a search from finding that out.
// A hub's links are left to the search, which doesn't go over them again for each answer.
pub fn Family.is_stuck(self, region: Region, survey: Survey) -> Bool {
  arcs = region.site(@tip).arcs
  arcs.size <= few_links and not arcs.any(arc => @may_follow(arc, survey))
}

pub fn Trunk.record_at(self, position: Size) -> RecordId {
  proved require position < @size

  @records.value.key_at(position)
}

fn Trunk.has(self, record: RecordId) -> Bool {
  @records.value.position(record) is some(position) and position < @size
}

// This and `records_then` read only the trunk's own part of the map, as the rest may be far longer.
fn Trunk.links(self) -> List<LinkId> {
  var links = List<LinkId>()
  for position in 0..@size {
    if @records.value.value_at(position) is some(link) { links.push(link) }
  }

  links
}

fn Trunk.records_then(self, path: [Arc]) -> Map<RecordId, LinkId?> {
  claim result.size == @size + path.size

  var records = Map<RecordId, LinkId?>()
  for position in 0..@size {
    records[@records.value.key_at(position)] = @records.value.value_at(position)
  }

  for arc in path { records[arc.to] = arc.link }
  if records.size != @size + path.size { panic("a path leads only to new records") }
  records
}
