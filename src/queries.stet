// What one search asks of a graph: which records hold its keywords, and what each hub costs.

must not panic

part matches

import ./graphs { Graph, RecordId, has_token }
import ./keywords { Keyword, fold_keywords, holds }
import ./settings { Limits }

// A set of a query's keywords, in which bit i stands for keyword i.
pub type KeywordSet = u64

pub fn overlap(first: KeywordSet, second: KeywordSet) -> Bool { (first & second) != 0 }

// Each keyword as a set of its own, in order.
pub fn singles(keywords: KeywordSet) -> List<KeywordSet> {
  var found = List<KeywordSet>(), rest = keywords
  while rest != 0 {
    later = rest & (rest - 1)
    found.push(rest ^ later)
    rest = later
  }

  found
}

const max_keywords = 64

// A record with more than `free_links` links is a hub. An answer that passes through it pays `toll`
// for each time that `free_links` has to be doubled to reach its number of links.
pub data HubCharge { free_links: Size = 4, toll: Toll = 1 } where free_links >= 1

// The upper limit is that of a link's weight, for the same reason.
pub type Toll = Int where 0 <= it <= 1_000_000_000

// What it costs to pass through a record that has this many links.
pub fn HubCharge.toll_for(self, link_count: Size) -> Int {
  claim if link_count > @free_links { result >= @toll } else { result == 0 }
  claim result == @toll * doublings(@free_links, link_count)

  proof doublings_are_bits(@free_links, link_count)
  if link_count <= @free_links { return 0 }
  @toll * ((link_count - 1) / @free_links).bit_width()
}

// How many times `allowed` has to be doubled to reach `link_count`.
pub spec fn doublings(allowed: Int, link_count: Int) -> Int {
  decreases link_count - allowed
  claim result >= 0

  if 1 <= allowed < link_count { 1 + doublings(2 * allowed, link_count) } else { 0 }
}

proof fn doublings_are_bits(allowed: Int, link_count: Size) {
  require allowed >= 1
  decreases link_count - allowed
  claim if allowed < link_count {
    doublings(allowed, link_count) == ((link_count - 1) / allowed).bit_width()
  }

  if allowed < link_count {
    doublings_are_bits(2 * allowed, link_count)
    prove (link_count - 1) / (2 * allowed) == (link_count - 1) / allowed / 2
  }
}

pub proof fn more_links_never_cost_less(hubs: HubCharge, fewer: Size, more: Size) {
  require fewer <= more
  claim hubs.toll_for(fewer) <= hubs.toll_for(more)
}

pub type QueryError = no_keywords | too_many_keywords(Int)

QueryError is Shown {
  fn text(self) -> Text {
    match self {
      :no_keywords => "a search needs at least one keyword"
      :too_many_keywords(count) => "a search takes at most {max_keywords} keywords, and not {count}"
    }
  }
}

pub type Query {
  pub readonly graph: Graph,
  // These are folded, and have no repeats.
  pub readonly keywords: List<Keyword>,
  pub readonly all: KeywordSet,
  // Each record that's left in and holds a keyword, with all that it holds. Those that have no path
  // to some other keyword are dropped, or a search would cover their whole island for nothing.
  pub readonly matches: Map<RecordId, KeywordSet>,
  pub readonly hubs: HubCharge,
  pub readonly limits: Limits,
}
  claim 1 <= @keywords.size <= max_keywords
  claim every index in 0..64 { includes(@all, index) == (index < @keywords.size) }
  claim every record, held in @matches { is_held_by(@graph, @limits, @keywords, record, held) }
  claim every record in 0..@graph.records().size {
    @matches.has(record)
      == (has_any(@graph, @limits, @keywords, record)
        and reaches_all(@graph, @limits, @keywords, record))
  }

pub fn Query.new(
  graph: Graph,
  asked: [Keyword],
  hubs: HubCharge = HubCharge {},
  take limits: Limits = Limits.of_none(),
) -> Query fails QueryError {
  claim succeeds == (1 <= fold_keywords(asked).size <= max_keywords)
  claim if succeeds {
    identical(result.graph, graph)
      and result.keywords == fold_keywords(asked)
      and result.hubs == hubs
      and identical(result.limits, old limits)
  }

  keywords = fold_keywords(asked)
  if keywords.is_empty() { fail :no_keywords }
  if keywords.size > max_keywords { fail :too_many_keywords(keywords.size) }

  all = first_keywords(keywords.size)
  matches = reaching_all(graph, limits, keywords, all, matches_of(graph, limits, keywords))
  Query { graph, keywords, all, matches, hubs, limits }
}

pub fn Query.lower_ceiling(edit self, ceiling: Int) {
  proved require ceiling >= 0 and @limits.keep_cost(ceiling)

  @limits.lower_ceiling(ceiling)
}

pub fn Query.held_by(self, record: RecordId) -> KeywordSet { @matches.get(record) else 0 }

// The record is left in and has every keyword.
pub spec fn Query.is_full_match(self, record: RecordId) -> Bool {
  has_all(@graph, @limits, @keywords, record)
}

pub fn Query.full_matches(self) -> List<RecordId> {
  claim every record: RecordId { result.has(record) == @is_full_match(record) }

  prove every record, held in @matches { (held == @all) == @is_full_match(record) }

  @matches.filter((_, held) => held == @all).keys()
}

pub fn Query.unmatched(self) -> List<Keyword> {
  claim every keyword: Keyword {
    result.has(keyword)
      == (@keywords.has(keyword)
        and not any record: RecordId { is_match(@graph, @limits, record, keyword) })
  }

  @keywords.filter(keyword => not has_holder(@graph, @limits, keyword))
}
