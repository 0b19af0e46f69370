// Finds the dead ends of a graph, where no answer to a query can go.
//
// Say that a piece of the graph hangs from the rest by one record, and has no keyword that this
// record lacks. An answer that went into it would have a leaf there that it doesn't need. This is
// Hopcroft and Tarjan's depth-first search for such records.

import ./graphs { RecordId }
import ./lookups { arcs_at, is_left_out }
import ./meters { Meter }
import ./queries { KeywordSet, Query, overlap }
import ./turns { Turns }

// Looking along a link here is this many times quicker than following it in an expansion.
const looks_per_step = 4

// A survey covers the whole graph, so a search that's over sooner than this does without one. After
// that, the survey has a turn each time that the rest of the search has had this many more.
const steps_before_survey = 1_000_000
const steps_between_turns = 3

pub type Survey {
  is_done: Bool = false,
  turns: Turns,
  // The search starts from this keyword's matches. No piece that has its start is dropped, so it's
  // the keyword that the fewest records have.
  rarest: KeywordSet,
  next_match: Size = 0,
  // The records so far that aren't in a dead end, in the order that they were reached.
  kept: List<RecordId> = [],
  // Each record's position in `kept`, by its id. Another record takes it if this one is dropped.
  positions: List<Size?> = [],
  trail: List<Stop> = [],
}

// A record on the way from the start, and what has been found beyond it.
type Stop {
  record: RecordId,
  position: Size,
  next_arc: Size = 0,
  // The earliest position that a link from here or beyond leads to.
  earliest: Size,
  keywords: KeywordSet,
}

pub fn Survey.new(query: Query, wait: Size = steps_before_survey) -> Survey {
  rarest = query.keywords.find_min_by(keyword => query.graph.holders(keyword.word).size) else 0
  Survey { turns: Turns(wait, steps_between_turns), rarest: u64(1) << rarest }
}

// Whether a record is known to be in no answer of two or more records.
pub fn Survey.rules_out(self, record: RecordId) -> Bool {
  @is_done and not (@position_of(record) is some(position) and @kept.get(position) == record)
}

// Uses this step of the search if it's the survey's turn, and returns whether it did. The query
// must be the same at every step, apart from its ceiling.
pub inline fn Survey.take_turn(edit self, query: Query, edit meter: Meter) -> Bool {
  if not @turns.count_step() or @is_done { return false }
  @step(query, edit meter)
  true
}

fn Survey.step(edit self, query: Query, edit meter: Meter) {
  for _ in 0..looks_per_step {
    if edit @trail.last() is some(stop) {
      arc = arcs_at(query, stop.record).get(stop.next_arc) else {
        @go_back(query)
        continue
      }

      stop.next_arc += 1
      if @positions.get(arc.to) is some(some(position)) {
        stop.earliest = min(stop.earliest, position)
      } else if not is_left_out(query, arc.to, edit meter) {
        @enter(query, arc.to)
      }
    } else if @next_match < query.matches.size {
      record = query.matches.key_at(@next_match)
      is_start = overlap(query.matches.value_at(@next_match), @rarest)
      @next_match += 1
      if is_start and @position_of(record) is none { @enter(query, record) }
    } else {
      @is_done = true
    }
  }
}

fn Survey.position_of(self, record: RecordId) -> Size? { try @positions.get(record) }

fn Survey.enter(edit self, query: Query, record: RecordId) {
  // A record that has every keyword is in no answer with any other.
  keywords = query.held_by(record)
  if keywords == query.all { return }

  position = @kept.size
  @kept.push(record)
  @positions.grow_to(record + 1, none)
  @positions[record] = position
  @trail.push(Stop { record, position, earliest: position, keywords })
}

// Leaves the last stop, and drops it and everything beyond it if they're a dead end.
fn Survey.go_back(edit self, query: Query) {
  last = @trail.pop() else return
  if edit @trail.last() is some(before) {
    before.earliest = min(before.earliest, last.earliest)
    before.keywords |= last.keywords
    if last.earliest < before.position { return }
    if overlap(last.keywords, ~query.held_by(before.record)) { return }
  } else if last.keywords == query.all {
    return
  }

  @kept.truncate(last.position)
}
