// What a search looks up about a record that it has reached.
//
// These aren't methods of Query, since `arcs_at` can panic, and nothing in queries.stet may.

import ./graphs { Arc, RecordId }
import ./meters { Meter }
import ./queries { Query }

pub fn arcs_at(query: Query, record: RecordId) -> [Arc] {
  if record >= query.graph.records().size { panic("a search reaches only its graph's records") }
  query.graph.arcs(record)
}

// Whether the caller has left out a record that a link leads to. No match is left out.
pub fn is_left_out(query: Query, record: RecordId, edit meter: Meter) -> Bool {
  if query.limits.kind_to_look_up(query.graph, record) is some(kind) { meter.add_hashing(kind) }
  query.limits.leave_out(query.graph, record)
}

pub fn toll_at(query: Query, record: RecordId) -> Int {
  query.hubs.toll_for(arcs_at(query, record).size)
}
