// Goes back from the records that have a family's aim, to see how far off they really are.
//
// The region's branches may run back through the trunk or along a barred link, and then make the
// aim seem near when it's far, or shut in altogether. A search from the tip could cover the whole
// region before it found that out. This is Dijkstra's algorithm, under the family's rules for its
// path.

import ./costs { add_costs }
import ./families { Family }
import ./graphs { Arc, RecordId }
import ./queries { overlap }
import ./regions { Region }
import ./surveys { Survey }
import ./turns { Turns }

// Most path searches are over before their probe has its first turn.
const steps_before_probe = 16
const steps_between_turns = 4

pub type Verdict = undecided | open | shut_in

type Reach { record: RecordId, distance: Int }

pub type Probe {
  pub readonly verdict: Verdict = :undecided,
  turns: Turns = Turns(steps_before_probe, steps_between_turns),
  next_holder: Size = 0,
  frontier: Heap<Reach> = Heap(),
  // What the rest of the path costs from each record so far, without that record's toll.
  distances: Map<RecordId, Int> = Map(),
  // The last and furthest of those, and how far it has got through that record's links.
  last: Reach? = none,
  next_arc: Size = 0,
}

pub fn Probe.new() -> Probe { Probe {} }

// The least that the rest of the path can cost from a record.
pub fn Probe.least_from(self, record: RecordId) -> Int {
  @distances.get(record) else @last?.distance else 0
}

// Uses this step of the path search if it's the probe's turn, and returns whether it did. The
// family and the region must be the same at every step.
pub fn Probe.take_turn(edit self, family: Family, region: Region, survey: Survey) -> Bool {
  if not @turns.count_step() or @verdict is not :undecided { return false }
  @step(family, region, survey)
  true
}

// Tries one holder, one link or one record.
fn Probe.step(edit self, family: Family, region: Region, survey: Survey) {
  if region.holders_of(family.goal.aim).get(@next_holder) is some(record) {
    @next_holder += 1
    if not overlap(region.site(record).keywords, family.goal.reserved) {
      @frontier.push(Reach { record, distance: 0 }, is_nearer)
    }
  } else if @last is some(last) and region.site(last.record).arcs.get(@next_arc) is some(arc) {
    @next_arc += 1
    @follow_back(last, arc, family, region, survey)
  } else if @frontier.pop(is_nearer) is some(next) {
    if @distances.has(next.record) { return }
    @distances[next.record] = next.distance
    @last = next
    @next_arc = 0
    if next.record == family.tip { @verdict = :open }
  } else {
    @verdict = :shut_in
  }
}

fn Probe.follow_back(
  edit self,
  from: Reach,
  arc: Arc,
  family: Family,
  region: Region,
  survey: Survey,
) {
  is_open = if arc.to == family.tip {
    family.may_follow(Arc { ..arc, to: from.record }, survey)
  } else {
    family.may_follow(arc, survey)
      and not overlap(region.site(arc.to).keywords, family.goal.keywords())
  }

  if not is_open or @distances.has(arc.to) { return }
  site = region.site(from.record)
  toll = if overlap(site.keywords, family.goal.aim) { 0 } else { site.toll }
  distance = add_costs(from.distance, add_costs(toll, arc.weight))
  @frontier.push(Reach { record: arc.to, distance }, is_nearer)
}

fn is_nearer(a: Reach, b: Reach) -> Bool { a.distance < b.distance }
