// Expands outward from every keyword's matches until the searches meet.
//
// This is Dijkstra's algorithm over pairs of a record and a set of keywords. A label is the
// cheapest known branch that brings those keywords to that record. Settling a label joins it to the
// others that are settled there, and carries it along each link.
//
// Every tree has a center, from which it falls into branches of at most half its cost. So a label
// isn't due until the search has got to twice its cost, and each side only goes halfway.

import ./costs { add_costs }
import ./graphs { Arc, LinkId, RecordId }
import ./lookups { arcs_at, is_left_out, toll_at }
import ./meters { Meter }
import ./queries { KeywordSet, Query }
import ./surveys { Survey }

// A tree that brings some keywords to a record. They include any that the record has, but the cost
// leaves out its toll.
pub type Branch { pub readonly keywords: KeywordSet, pub readonly cost: Int, label: LabelId }

// Two branches that have every keyword between them, or one that gains the last at a leaf.
pub type Meeting {
  pub readonly record: RecordId,
  pub readonly cost: Int,
  pub readonly first: Branch,
  pub readonly second: Branch?,
}

pub type Progress = searching | met(Meeting) | exhausted

type LabelId = Size

type Label {
  record: RecordId,
  keywords: KeywordSet,
  // This leaves out the record's own toll, which is paid once however many branches join there.
  cost: Int,
  origin: Origin,
  is_settled: Bool = false,
  // The label that was made before this one at the same record.
  older: LabelId? = none,
}

type Origin = start | followed(LabelId, LinkId) | joined(LabelId, LabelId)

type Task { due: Int, action: Action }
type Action = settle(LabelId) | meet(LabelId, LabelId?)

// How far a label's settling has got, so that it can pause anywhere among a hub's links. The
// toll is what it pays to leave its record, which is nothing for a start.
type Settling { label: LabelId, partner: LabelId?, toll: Int = 0, next_arc: Size = 0 }

pub type Expansion {
  // Every answer of two or more records that costs less has had a meeting at each of its records.
  pub readonly horizon: Int = 0,
  labels: List<Label> = [],
  newest_at: Map<RecordId, LabelId> = Map(),
  tasks: Heap<Task> = Heap(),
  next_start: Size = 0,
  settling: Settling? = none,
}
  // Every id is that of a label. A record's labels get older along their list, so it ends.
  claim every id, label in @labels {
    label.refers_within(@labels.size) and is_below(label.older, id)
  }
  claim every _, id in @newest_at { id < @labels.size }
  claim every label in @labels { label.is_settled or @newest_at.has(label.record) }
  claim every task in @tasks.items() { task.action.refers_within(@labels.size) }
  claim if @settling is some(settling) { settling.refers_within(@labels.size) }

pub fn Expansion.new() -> Expansion { Expansion {} }

// Tries one start, one task, one join or one link. The first meeting is that of a cheapest tree.
// It's inlined for the same reason as Rounds.step.
internal inline fn Expansion.step(
  edit self,
  query: Query,
  survey: Survey,
  edit meter: Meter,
) -> Progress {
  claim if result is :met(meeting) { @had(meeting) }
  claim @extends(old self)
  claim if result is :exhausted { @is_done(query) }
  claim terminates

  if @settling is some(settling) {
    @settling = @settle_further(query, survey, settling, edit meter)
  } else if @next_start < query.matches.size {
    @start_at(query, query.matches.key_at(@next_start))
    @next_start += 1
  } else {
    task = @tasks.pop(is_sooner) else return :exhausted
    @horizon = max(@horizon, task.due)
    match task.action {
      :settle(id) => @begin_settling(query, survey, id)
      :meet(first, second) => return :met(@meet(first, second, task.due))
    }
  }

  :searching
}

// It has no start left to try, and nothing that it has begun is left to do.
internal spec fn Expansion.is_done(self, query: Query) -> Bool {
  @next_start >= query.matches.size and @settling is none and @tasks.is_empty()
}

// The branch's label is one of this expansion's, so it can be traced here.
pub spec fn Expansion.has_found(self, branch: Branch) -> Bool { branch.label < @labels.size }

pub spec fn Expansion.had(self, meeting: Meeting) -> Bool {
  @has_found(meeting.first)
    and if meeting.second is some(second) { @has_found(second) } else { true }
}

// No label is ever dropped, so a branch that has been found stays found.
pub spec fn Expansion.extends(self, earlier: Expansion) -> Bool {
  @labels.size >= earlier.labels.size
}

// The links that a branch followed.
pub fn Expansion.links_of(self, branch: Branch) -> List<LinkId> {
  proved require @has_found(branch)

  var links = List<LinkId>(), unvisited: List<LabelId> = [branch.label]
  while unvisited.pop() is some(id) {
    match @labels[id].origin {
      :start => {}
      :followed(earlier, link) => {
        links.push(link)
        unvisited.push(earlier)
      }
      :joined(first, second) => unvisited.extend([first, second])
    }
  }

  links
}

fn is_sooner(a: Task, b: Task) -> Bool {
  a.due < b.due or (a.due == b.due and a.action is :meet(_, _) and b.action is :settle(_))
}

fn Expansion.start_at(edit self, query: Query, record: RecordId) {
  keywords = query.held_by(record)

  // A record that has every keyword leaves nothing for another leaf to add.
  if keywords == query.all { return }
  @settling = Settling { label: @labels.size, partner: none }
  @labels.push(Label { record, keywords, cost: 0, origin: :start, is_settled: true })
}

fn Expansion.meet(edit self, first: LabelId, second: LabelId?, cost: Int) -> Meeting {
  proved require first < @labels.size and is_below(second, @labels.size)

  // Each branch now runs on past halfway, back along the other, to meet it at each of its records.
  if second is some(other) {
    for id in [first, other] {
      if not @labels[id].is_settled { @schedule(cost, :settle(id)) }
    }
  }

  Meeting {
    record: @labels[first].record,
    cost,
    first: @branch(first),
    second: if second is some(other) { @branch(other) } else { none },
  }
}

fn Expansion.branch(self, id: LabelId) -> Branch {
  proved require id < @labels.size

  Branch { keywords: @labels[id].keywords, cost: @labels[id].cost, label: id }
}

fn Expansion.begin_settling(edit self, query: Query, survey: Survey, id: LabelId) {
  proved require id < @labels.size

  edit label = @labels[id]
  if label.is_settled or survey.rules_out(label.record) { return }
  label.is_settled = true
  @settling = Settling {
    label: id,
    partner: @newest_at[label.record],
    toll: toll_at(query, label.record),
  }
}

// This runs for every link, and is inlined for the same reason as Rounds.step.
inline fn Expansion.settle_further(
  edit self,
  query: Query,
  survey: Survey,
  settling: Settling,
  edit meter: Meter,
) -> Settling? {
  proved require settling.refers_within(@labels.size)
  claim if result is some(next) { next.refers_within(@labels.size) }

  if settling.partner is some(partner) {
    @join(query, settling.label, partner, edit meter)
    return Settling { ..settling, partner: @labels[partner].older }
  }

  arc = try arcs_at(query, @labels[settling.label].record).get(settling.next_arc)
  if not survey.rules_out(arc.to) {
    @follow(query, settling.label, settling.toll, arc, edit meter)
  }

  Settling { ..settling, next_arc: settling.next_arc + 1 }
}

fn Expansion.join(edit self, query: Query, id: LabelId, partner_id: LabelId, edit meter: Meter) {
  proved require id < @labels.size and partner_id < @labels.size
  claim @labels.size >= old @labels.size

  label = @labels[id]
  partner = @labels[partner_id]
  keywords = label.keywords | partner.keywords

  // Each has to add something. If they have every keyword, their meeting is already scheduled.
  if [label.keywords, partner.keywords, query.all].has(keywords) { return }
  if partner.is_settled {
    cost = add_costs(label.cost, partner.cost)
    joined = Label { record: label.record, keywords, cost, origin: :joined(id, partner_id) }
    @offer(query, joined, edit meter)
  }
}

fn Expansion.follow(edit self, query: Query, id: LabelId, toll: Int, arc: Arc, edit meter: Meter) {
  proved require id < @labels.size
  claim @labels.size >= old @labels.size

  if is_left_out(query, arc.to, edit meter) { return }
  label = @labels[id]
  found = query.held_by(arc.to)
  keywords = label.keywords | found
  if keywords == found { return }

  cost = add_costs(label.cost, add_costs(toll, arc.weight))
  followed = Label { record: arc.to, keywords, cost, origin: :followed(id, arc.link) }
  @offer(query, followed, edit meter)
}

// Keeps a label if it's the cheapest of its kind, and schedules what follows from it. That reads
// the record's labels, of which there can be one for each set of keywords.
fn Expansion.offer(edit self, query: Query, label: Label, edit meter: Meter) {
  proved require label.refers_within(@labels.size)
  claim @labels.size >= old @labels.size

  id = @keep_if_cheapest(label, edit meter) else return
  if label.keywords == query.all {
    @schedule(label.cost, :meet(id, none))
    return
  }

  with_toll = add_costs(label.cost, toll_at(query, label.record))
  @schedule(add_costs(with_toll, label.cost), :settle(id))

  // Most often the label is the newest of all, which saves looking its record up again.
  var next: LabelId? = if id == @labels.size - 1 { id } else { @newest_at[label.record] }
  while next is some(other_id) {
    decreases (next else -1) + 1

    meter.add_read()
    other = @labels[other_id]
    if (label.keywords | other.keywords) == query.all {
      @schedule(add_costs(with_toll, other.cost), :meet(id, other_id))
    }

    next = other.older
  }
}

// This runs for most links that are followed, and is inlined to save a call for each.
inline fn Expansion.keep_if_cheapest(edit self, label: Label, edit meter: Meter) -> LabelId? {
  proved require label.refers_within(@labels.size)
  claim @labels.size >= old @labels.size
  claim if result is some(id) { id < @labels.size and @newest_at.has(label.record) }

  var next: LabelId? = @newest_at.get(label.record)
  while next is some(id) {
    decreases (next else -1) + 1

    meter.add_read()
    known = @labels[id]
    if known.keywords == label.keywords {
      if known.cost <= label.cost { return none }
      @labels[id] = Label { ..label, older: known.older }
      return id
    }

    next = known.older
  }

  id = @labels.size
  @labels.push(Label { ..label, older: @newest_at.put(label.record, id) })
  id
}

fn Expansion.schedule(edit self, due: Int, action: Action) {
  proved require action.refers_within(@labels.size)

  @tasks.push(Task { due, action }, is_sooner)
}

spec fn Label.refers_within(self, count: Int) -> Bool {
  match @origin {
    :start => true
    :followed(earlier, _) => earlier < count
    :joined(first, second) => first < count and second < count
  }
}

spec fn Action.refers_within(self, count: Int) -> Bool {
  match self {
    :settle(id) => id < count
    :meet(first, second) => first < count and is_below(second, count)
  }
}

spec fn Settling.refers_within(self, count: Int) -> Bool {
  @label < count and is_below(@partner, count)
}

spec fn is_below(id: LabelId?, limit: Int) -> Bool { id is none or (id is some(n) and n < limit) }
