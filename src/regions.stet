// The piece of a graph where the searches from the keywords have met so far.
//
// Ranking takes many searches. One expansion of the whole graph finds the few records that can be
// in a cheap answer, and the branches that meet at each, so that those searches can go straight
// there.

import ./expansions { Branch, Expansion, Meeting }
import ./graphs { Arc, LinkId, RecordId }
import ./lookups { arcs_at, toll_at }
import ./meters { Meter }
import ./queries { KeywordSet, Query, singles }
import ./surveys { Survey }

pub type Region {
  // This rises with each record, link or branch that it gains.
  pub readonly version: Int = 0,
  // Whether it holds every answer of two or more records that the settings allow.
  pub readonly is_complete: Bool = false,
  pub readonly all: KeywordSet,
  expansion: Expansion = Expansion(),
  sites: Map<RecordId, Site> = Map(),
  // In the order that they were admitted.
  pub readonly matches: List<Match> = [],
  // The same records, under each of their keywords.
  holders: Map<KeywordSet, List<RecordId>> = Map(),
  linking: Linking? = none,
}
  claim if @linking is some(linking) { @sites.has(linking.record) }
  claim every _, site in @sites {
    every branch in site.branches { @expansion.has_found(branch) }
  }

pub data Site {
  keywords: KeywordSet,
  toll: Int,
  // Just those to other records of the region.
  arcs: List<Arc> = [],
  // The cheapest for each set of keywords, of those that have met another here. Take an answer
  // below the horizon, and any part of it that hangs from this record. One of these has just its
  // keywords, and costs no more.
  branches: List<Branch> = [],
} where toll >= 0

// A record that has a keyword, and the least that an answer through it can cost.
pub data Match { record: RecordId, floor: Int }

// How far a new record's links have been looked through.
type Linking { record: RecordId, next_arc: Size = 0 }

pub fn Region.new(query: Query) -> Region {
  claim not result.is_complete and result.stops_at_ceiling(query)

  Region { all: query.all }
}

// Each answer of two or more records that costs less than this lies wholly in the region.
pub fn Region.horizon(self) -> Int { @expansion.horizon }

// Does one step of widening, and returns whether the region grew. Once the survey is done, it stops
// spreading into dead ends, though it keeps those that it has. It's inlined for the same reason as
// Rounds.step.
pub inline fn Region.step(
  edit self,
  query: Query,
  survey: Survey,
  edit meter: Meter,
) -> ignorable Bool {
  claim result == (@version != old @version)
  claim @extends(old self)
  claim if (old self).stops_at_ceiling(query) { @stops_at_ceiling(query) }
  claim if @is_complete and not old @is_complete {
    (@expansion.is_done(query) or query.limits.rule_out_cost(@horizon())) and @linking is none
  }

  if @linking is some(linking) { return @link_further(query, linking) }

  progress = @expansion.step(query, survey, edit meter)
  if progress is :exhausted or query.limits.rule_out_cost(@horizon()) {
    @is_complete = true
  } else if progress is :met(meeting) and not survey.rules_out(meeting.record) {
    return @take_in(query, meeting, edit meter)
  }

  false
}

// The region may have passed the new ceiling already, and then it has all that's needed.
pub fn Region.heed_ceiling(edit self, query: Query) {
  if query.limits.rule_out_cost(@horizon()) { @is_complete = true }
}

pub spec fn Region.stops_at_ceiling(self, query: Query) -> Bool {
  @is_complete or not query.limits.rule_out_cost(@horizon())
}

pub spec fn Region.has_found(self, branch: Branch) -> Bool { @expansion.has_found(branch) }

pub spec fn Region.extends(self, earlier: Region) -> Bool { @expansion.extends(earlier.expansion) }

pub fn Region.links_of(self, branch: Branch) -> List<LinkId> {
  proved require @has_found(branch)

  @expansion.links_of(branch)
}

pub fn Region.holders_of(self, keyword: KeywordSet) -> [RecordId] { @holders.get(keyword) else [] }

pub fn Region.site(self, record: RecordId) -> read Site {
  claim every branch in result.branches { @has_found(branch) }

  @sites.get(record) else panic("a ranking stays within its region")
}

// Adds a meeting's record and branches, and returns whether any of them was new.
fn Region.take_in(edit self, query: Query, meeting: Meeting, edit meter: Meter) -> Bool {
  proved require @expansion.had(meeting)

  before = @version
  @admit(query, meeting.record)
  if meeting.second is some(second) {
    @keep(meeting.record, meeting.first, edit meter)
    @keep(meeting.record, second, edit meter)
  }

  @version != before
}

fn Region.admit(edit self, query: Query, record: RecordId) {
  if @sites.has(record) { return }
  keywords = query.held_by(record)
  @sites[record] = Site { keywords, toll: toll_at(query, record) }
  if keywords != 0 { @matches.push(Match { record, floor: @horizon() }) }
  for keyword in singles(keywords) { @holders.get_or_insert(keyword, []).push(record) }
  @version += 1
  @linking = Linking { record }
}

fn Region.keep(edit self, record: RecordId, branch: Branch, edit meter: Meter) {
  proved require @sites.has(record) and @has_found(branch)

  edit branches = @sites[record].branches
  meter.add_reads(branches.size)
  if branches.find_where(known => known.keywords == branch.keywords) is some(position) {
    if branches[position].cost <= branch.cost { return }
    branches[position] = branch
  } else {
    branches.push(branch)
  }

  @version += 1
}

// Looks at a new record's next link, and returns whether that's one of the region's.
fn Region.link_further(edit self, query: Query, linking: Linking) -> Bool {
  proved require @sites.has(linking.record)

  arc = arcs_at(query, linking.record).get(linking.next_arc) else {
    @linking = none
    return false
  }

  @linking = Linking { ..linking, next_arc: linking.next_arc + 1 }
  if not @sites.has(arc.to) { return false }
  @sites[linking.record].arcs.push(arc)
  @sites[arc.to].arcs.push(Arc { ..arc, to: linking.record })
  @version += 1
  true
}
