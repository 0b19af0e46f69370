// Families of answers that begin the same way, as in Lawler's method for the k best solutions.
//
// Each leaf of an answer is the only holder of some keyword. Take the leaves in the order of those
// keywords, and the answer can be built by starting at the first and adding a path to each of the
// others. A family is such a build stopped partway, and stands for all the ways to finish it.
//
// A family's rules keep each of its leaves needed, so the cheapest tree that obeys them is an
// answer. Families can overlap, since an answer can be built toward its keywords in more than one
// way.

import ./expansions { Terrain, add_costs, toll_at }
import ./graphs { Arc, Graph, LinkId, RecordId }
import ./meters { Meter }
import ./queries { KeywordSet, Query, overlap }
import ./trees { Tree, link_in }

pub type Family {
  trunk: Trunk = Trunk {},
  // A keyword for each leaf so far, which no other record may have. While the trunk is empty, this
  // is the keyword of the first leaf, which is still to be chosen.
  reserved: KeywordSet,
  // The keyword of the leaf that the next path leads to, which no other record may have either.
  aim: KeywordSet,
  // Where that path has got to. If it hasn't begun, it can leave from any inner record.
  tip: RecordId? = none,
  // The links that the path mustn't take next, because other families do.
  barred: Set<LinkId> = Set(),
}

// What all of a family's answers have in common.
type Trunk {
  // Each record, with the link that attached it. Only the first `size` are in this trunk, so that
  // the families along one path can share the map.
  records: Frozen<Map<RecordId, LinkId?>> = Frozen.of(Map()),
  size: Size = 0,
  keywords: KeywordSet = 0,
  cost: Int = 0,
} where size <= records.value.size and cost >= 0

// Families that between them have every answer of two or more records.
pub fn first_families(query: Query) -> List<Family> {
  singles(query.all).flat_map(reserved => {
    singles(query.all).filter(aim => aim > reserved).map(aim => Family { reserved, aim })
  })
}

// What an answer costs on top of the branches that an expansion finds.
pub fn Family.trunk_cost(self) -> Int { @trunk.cost }

// The answer that an expansion's links make with the trunk, arranged from its first leaf.
pub fn Family.complete(self, query: Query, branches: [LinkId]) -> Tree {
  claim result.records.size == result.links.size + 1

  var links = @trunk.links(), root = @trunk.root()
  for id in branches {
    link = link_in(query.graph, id)
    if @trunk.has(link.source) and @trunk.has(link.target) { continue }
    links.push(id)
    for end in [link.source, link.target] {
      if root is none and overlap(query.held_by(end), @reserved) { root = end }
    }
  }

  Tree.from_links(query.graph, root else panic("an answer has every keyword"), links)
}

// Divides a family by where each answer's path to the aim turns off from that of `best`, which
// came from `complete`. Those that follow it to the end are divided by their next leaf's keyword.
pub fn Family.split(take self, query: Query, best: Tree) -> List<Family> {
  proved require best.records.size == best.links.size + 1

  path = @path_to_aim(query, best)
  root = best.records[0]
  var trunk = Trunk {
    records: Frozen.of(@trunk.records_then(root, path)),
    size: max(@trunk.size, 1),
    keywords: @trunk.keywords | query.held_by(root),
    cost: @trunk.cost,
  }

  (reserved, aim) = (@reserved, @aim)
  var families = List<Family>(), following = take self
  for position, arc in path {
    is_leaf = position == path.size - 1
    trunk.size += 1
    trunk.keywords |= query.held_by(arc.to)
    trunk.cost = add_costs(trunk.cost, arc.weight)
    if not is_leaf { trunk.cost = add_costs(trunk.cost, toll_at(query, arc.to)) }

    following.barred.add(arc.link)
    families.push(replace(edit following, Family { trunk, reserved, aim, tip: arc.to }))
  }

  for next_aim in singles(query.all & ~trunk.keywords) {
    if next_aim > aim {
      families.push(Family { trunk, reserved: reserved | aim, aim: next_aim })
    }
  }

  families
}

fn Family.path_to_aim(self, query: Query, tree: Tree) -> List<Arc> {
  proved require tree.records.size == tree.links.size + 1

  var record = tree.records.first_where(each => overlap(query.held_by(each), @aim))
    else panic("an answer has every keyword")

  var path = List<Arc>()
  for i, id in reverse tree.links {
    if tree.records[i + 1] == record and not @trunk.has(record) {
      link = link_in(query.graph, id)
      path.push(Arc { link: id, to: record, weight: link.weight })
      record = link.other_end(record)
    }
  }

  path.reversed()
}

// Whether the path plainly has nowhere to go, which saves an expansion from finding that out.
pub fn Family.is_stuck(self, terrain: any Terrain, edit meter: Meter) -> Bool {
  tip = @tip else return false
  for arc in terrain.arcs_from(tip) {
    if not @trunk.has(arc.to) and not @barred.has(arc.link) { return false }
    meter.add_steps(1)
  }

  true
}

// Whether the path to the aim may leave the trunk from this record by this link.
fn Family.may_turn(self, record: RecordId, link: LinkId) -> Bool {
  (@tip is none or @tip == record) and not @barred.has(link)
}

// A terrain under a family's rules. The trunk's inner records act as one match, which has all of
// the trunk's keywords, so a branch that carries a reserved keyword has come from the trunk.
pub data Confined<Base: Terrain> { base: read Base, family: read Family }

pub Confined<Base: Terrain> is Terrain {
  fn goal(self) -> KeywordSet { @base.goal() }
  fn arcs_from(self, record: RecordId) -> [Arc] { @base.arcs_from(record) }

  fn leaves_out(self, record: RecordId, edit meter: Meter) -> Bool {
    @base.leaves_out(record, edit meter)
  }

  fn has_start(self, index: Size) -> Bool {
    index < @trunk_start_count() or @base.has_start(index - @trunk_start_count())
  }

  fn start(self, index: Size) -> RecordId? {
    trunk = @family.trunk
    if index < @trunk_start_count() {
      record = @family.tip else trunk.records.value.key_at(index)
      return if @exclusive_at(record) == 0 { record } else { none }
    }

    record = try @base.start(index - @trunk_start_count())
    is_allowed = @exclusive_at(record) == 0 or @may_be_leaf(record)
    if is_allowed and not trunk.has(record) and @keywords_at(record) != 0 { record } else { none }
  }

  fn keywords_at(self, record: RecordId) -> KeywordSet {
    trunk = @family.trunk
    if trunk.has(record) { trunk.keywords } else { @base.keywords_at(record) & ~trunk.keywords }
  }

  fn toll(self, record: RecordId) -> Int {
    if @family.trunk.has(record) { 0 } else { @base.toll(record) }
  }

  fn fare(self, record: RecordId, arc: Arc, carried: KeywordSet) -> Int? {
    if not @may_enter(arc.to, carried) { return none }
    has_aim = overlap(carried, @family.aim)
    is_open = match (@family.trunk.has(record), @family.trunk.has(arc.to)) {
      (true, true) => return 0
      // A branch that leaves the trunk without the aim has to become the path to it.
      (true, false) => has_aim or @family.may_turn(record, arc.link)
      (false, true) if overlap(carried, @family.reserved) => false
      (false, true) => not has_aim or @family.may_turn(arc.to, arc.link)
      (false, false) => @family.trunk.size > 0 or not @family.barred.has(arc.link)
    }

    if is_open { @base.fare(record, arc, carried) } else { none }
  }

  fn may_join(self, record: RecordId, first: KeywordSet, second: KeywordSet) -> Bool {
    brought_by_both = first & second & ~@keywords_at(record)
    not overlap(brought_by_both, @family.reserved | @family.aim)
  }
}

fn Confined.trunk_start_count(self) -> Size {
  if @family.tip is none { @family.trunk.size } else { 1 }
}

// Those of a record's keywords that only one leaf may have.
fn Confined.exclusive_at(self, record: RecordId) -> KeywordSet {
  @base.keywords_at(record) & (@family.reserved | @family.aim)
}

// Whether a record with an exclusive keyword can be a leaf that's still to be chosen.
fn Confined.may_be_leaf(self, record: RecordId) -> Bool {
  exclusive = @exclusive_at(record)
  exclusive == @family.aim or (exclusive == @family.reserved and @family.trunk.size == 0)
}

// A branch can enter a record with an exclusive keyword only to finish the tree there.
fn Confined.may_enter(self, record: RecordId, carried: KeywordSet) -> Bool {
  exclusive = @exclusive_at(record)
  if exclusive == 0 { return true }
  @may_be_leaf(record)
    and not overlap(carried, exclusive)
    and (carried | @keywords_at(record)) == @goal()
}

fn Trunk.has(self, record: RecordId) -> Bool {
  @records.value.position(record) is some(position) and position < @size
}

fn Trunk.root(self) -> RecordId? {
  if @size == 0 { none } else { @records.value.key_at(0) }
}

// This and `records_then` read only the trunk's own part of the map, as the rest may be far longer.
fn Trunk.links(self) -> List<LinkId> {
  var links = List<LinkId>()
  for position in 0..@size {
    if @records.value.value_at(position) is some(link) { links.push(link) }
  }

  links
}

fn Trunk.records_then(self, root: RecordId, path: [Arc]) -> Map<RecordId, LinkId?> {
  claim result.size == max(@size, 1) + path.size

  var records = Map<RecordId, LinkId?>()
  for position in 0..@size {
    records[@records.value.key_at(position)] = @records.value.value_at(position)
  }

  records[root] = none
  for arc in path { records[arc.to] = arc.link }
  if records.size != max(@size, 1) + path.size { panic("a path leads only to new records") }
  records
}

// Each keyword as a set of its own, in order.
fn singles(keywords: KeywordSet) -> List<KeywordSet> {
  List.filled_by(64, index => u64(1) << index).filter(single => overlap(single, keywords))
}
