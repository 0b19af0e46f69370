// What a caller asks to have taken out of a search's answers.

must not panic

import ./graphs { Graph, RecordId }

// The numbers are plain Ints, so that a bad one is refused by the search, and doesn't panic here.
pub data Settings {
  // No answer has a record of one of these types, which are compared exactly.
  left_out_kinds: List<Text> = [],
  // Nor does any have a record with one of these ids.
  left_out_records: List<Int> = [],
  // The most that an answer may cost, which is at least 0.
  ceiling: Int? = none,
  // The most answers that a group may have, which is at least 1. The rest are skipped and counted.
  cap: Int? = none,
}

pub type SettingsError = unknown_record(Int) | negative_ceiling(Int) | cap_below_one(Int)

SettingsError is Shown {
  fn text(self) -> Text {
    match self {
      :unknown_record(id) => "there is no record {id} to leave out"
      :negative_ceiling(ceiling) => "a ceiling on cost must be at least 0, and not {ceiling}"
      :cap_below_one(cap) => "a cap on each group must be at least 1, and not {cap}"
    }
  }
}

// Why a search can't change to the ceiling that was asked for.
pub type CeilingError =
  | negative(asked: Int)
  | above_present(asked: Int, present: Int)
  | below_given_answer(asked: Int, cost: Int)

CeilingError is Shown {
  fn text(self) -> Text {
    match self {
      :negative(asked) => "{SettingsError.negative_ceiling(asked)}"
      :above_present(asked, present) => "a ceiling of {present} can't be raised to {asked}"
      :below_given_answer(asked, cost) => {
        "a ceiling can't be lowered to {asked}, since an answer that costs {cost} has been given"
      }
    }
  }
}

// Settings that have been checked, in a form that's quick to look things up in.
pub type Limits {
  kinds: Set<Text> = Set(),
  records: Set<Int> = Set(),
  pub readonly ceiling: Int? = none,
  pub readonly cap: Int? = none,
}
  claim (@ceiling else 0) >= 0 and (@cap else 1) >= 1

pub fn Limits.of_none() -> Limits {
  claim result.agree_with(Settings {})

  Limits {}
}

pub fn Limits.new(graph: Graph, settings: Settings) -> Limits fails SettingsError {
  claim succeeds == settings.are_valid(graph)
  claim if succeeds { result.agree_with(settings) }

  for id in settings.left_out_records {
    if not 0 <= id < graph.records().size { fail :unknown_record(id) }
  }

  if settings.ceiling is some(ceiling) and ceiling < 0 { fail :negative_ceiling(ceiling) }
  if settings.cap is some(cap) and cap < 1 { fail :cap_below_one(cap) }

  Limits {
    kinds: Set.of(settings.left_out_kinds),
    records: Set.of(settings.left_out_records),
    ceiling: settings.ceiling,
    cap: settings.cap,
  }
}

pub fn Limits.lower_ceiling(edit self, ceiling: Int) {
  proved require ceiling >= 0 and @keep_cost(ceiling)

  @ceiling = ceiling
}

// This runs at every link, and is inlined so that a search with nothing left out makes no call.
pub inline fn Limits.leave_out(self, graph: Graph, record: RecordId) -> Bool {
  claim result == @exclude(graph, record)

  (not @records.is_empty() and @records.has(record))
    or (@kind_to_look_up(graph, record) is some(kind) and @kinds.has(kind))
}

// The record's type, or none if no type is left out, which saves most searches from fetching it.
pub fn Limits.kind_to_look_up(self, graph: Graph, record: RecordId) -> Str? {
  if @kinds.is_empty() or record >= graph.records().size { return none }
  graph.records()[record].kind[..]
}

pub fn Limits.rule_out_cost(self, cost: Int) -> Bool {
  claim result == not @keep_cost(cost)

  @ceiling is some(most) and cost > most
}

pub spec fn Limits.exclude(self, graph: Graph, record: RecordId) -> Bool {
  @records.has(record)
    or (record < graph.records().size and @kinds.has(graph.records()[record].kind))
}

pub spec fn Limits.keep_all(self, graph: Graph, records: [RecordId]) -> Bool {
  every record in records { not @exclude(graph, record) }
}

pub spec fn Limits.keep_cost(self, cost: Int) -> Bool {
  if @ceiling is some(ceiling) { cost <= ceiling } else { true }
}

pub spec fn Limits.with_ceiling(self, ceiling: Int) -> Limits {
  require 0 <= ceiling <= Int.max_value()

  Limits { ..self, ceiling }
}

pub spec fn Limits.agree_with(self, settings: Settings) -> Bool {
  (every kind: Text { @kinds.has(kind) == settings.left_out_kinds.has(kind) })
    and (every id: Int { @records.has(id) == settings.left_out_records.has(id) })
    and @ceiling == settings.ceiling
    and @cap == settings.cap
}

pub spec fn Settings.are_valid(self, graph: Graph) -> Bool {
  (every id in @left_out_records { 0 <= id < graph.records().size })
    and (@ceiling else 0) >= 0
    and (@cap else 1) >= 1
}
