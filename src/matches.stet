// Finds which records hold a query's keywords.

part of queries

fn first_keywords(count: Size) -> KeywordSet {
  require 1 <= count <= max_keywords
  claim every index in 0..64 { includes(result, index) == (index < count) } by bits

  u64.max_value() >> (64 - count)
}

fn with_keyword(set: KeywordSet, added: Size) -> KeywordSet {
  require added < max_keywords
  claim every index in 0..64 {
    includes(result, index) == (includes(set, index) or index == added)
  } by bits

  set | (u64(1) << added)
}

fn union(first: KeywordSet, second: KeywordSet) -> KeywordSet {
  claim every index in 0..64 {
    includes(result, index) == (includes(first, index) or includes(second, index))
  } by bits

  first | second
}

fn holders_of(graph: Graph, limits: Limits, keyword: Keyword) -> List<RecordId> {
  claim every record: RecordId {
    result.has(record) == is_match(graph, limits, record, keyword)
  }

  graph.holders(keyword.word).filter(record => can_match(graph, limits, record, keyword))
}

// This stops at the first holder, where `holders_of` would list them all.
fn has_holder(graph: Graph, limits: Limits, keyword: Keyword) -> Bool {
  claim result == any record: RecordId { is_match(graph, limits, record, keyword) }

  graph.holders(keyword.word).any(record => can_match(graph, limits, record, keyword))
}

// Whether a record that has a keyword's word counts as having the keyword.
fn can_match(graph: Graph, limits: Limits, record: RecordId, keyword: Keyword) -> Bool {
  proved require has_token(graph.records(), record, keyword.word)
  claim result == is_match(graph, limits, record, keyword)

  keyword.suits(graph.records()[record]) and not limits.leave_out(graph, record)
}

fn matches_of(graph: Graph, limits: Limits, keywords: [Keyword]) -> Map<RecordId, KeywordSet> {
  require keywords.size <= max_keywords
  claim every record, held in result { is_held_by(graph, limits, keywords, record, held) }
  claim every record: RecordId {
    result.has(record) == has_any(graph, limits, keywords, record)
  }

  var matches = Map<RecordId, KeywordSet>()
  for index, keyword in keywords {
    invariant every record: RecordId {
      matches.has(record) == has_any(graph, limits, keywords[..index], record)
    }

    invariant every record: RecordId {
      every other in 0..64 {
        includes(matches.get(record) else 0, other)
          == (other < index and is_match(graph, limits, record, keywords[other]))
      }
    }

    holders = holders_of(graph, limits, keyword)
    for done, record in holders {
      invariant every each: RecordId {
        matches.has(each)
          == (has_any(graph, limits, keywords[..index], each) or holders[..done].has(each))
      }

      invariant every each: RecordId {
        every other in 0..64 {
          includes(matches.get(each) else 0, other)
            == ((other < index and is_match(graph, limits, each, keywords[other]))
              or (other == index and holders[..done].has(each)))
        }
      }

      edit held = matches.get_or_insert(record, 0)
      held = with_keyword(held, index)
    }
  }

  matches
}

// Leaves out the matches on islands that lack a keyword.
fn reaching_all(
  graph: Graph,
  limits: Limits,
  keywords: [Keyword],
  all: KeywordSet,
  take matches: Map<RecordId, KeywordSet>,
) -> Map<RecordId, KeywordSet> {
  proved require keywords.size <= max_keywords
  proved require every index in 0..64 { includes(all, index) == (index < keywords.size) }
  proved require every record, held in matches { is_held_by(graph, limits, keywords, record, held) }
  proved require every record: RecordId {
    matches.has(record) == has_any(graph, limits, keywords, record)
  }

  claim every record, held in result { is_held_by(graph, limits, keywords, record, held) }
  claim every record in 0..graph.records().size {
    result.has(record)
      == (has_any(graph, limits, keywords, record) and reaches_all(graph, limits, keywords, record))
  }

  on_island = keywords_by_island(graph, limits, keywords, matches)
  prove every record, _ in matches {
    (on_island[graph.island(record)] == all) == reaches_all(graph, limits, keywords, record)
  } by {
    same_keywords(on_island[graph.island(record)], all)
  }

  matches.retain((record, _) => on_island[graph.island_of(record)] == all)
  matches
}

fn keywords_by_island(
  graph: Graph,
  limits: Limits,
  keywords: [Keyword],
  matches: Map<RecordId, KeywordSet>,
) -> Map<Size, KeywordSet> {
  proved require every record, held in matches { is_held_by(graph, limits, keywords, record, held) }
  proved require every record: RecordId {
    matches.has(record) == has_any(graph, limits, keywords, record)
  }

  claim every record, _ in matches { result.has(graph.island(record)) }
  claim every island, found in result {
    every index in 0..64 {
      includes(found, index)
        == (index < keywords.size and is_on(graph, limits, island, keywords[index]))
    }
  }

  var on_island = Map<Size, KeywordSet>()
  for record, held in matches {
    invariant every each, _ in matches { _rest.has(each) or on_island.has(graph.island(each)) }
    invariant every each, its in matches {
      every index in 0..64 {
        if not _rest.has(each) and includes(its, index) {
          includes(on_island.get(graph.island(each)) else 0, index)
        }
      }
    }

    invariant every island, found in on_island {
      every index in 0..64 {
        if includes(found, index) {
          index < keywords.size and is_on(graph, limits, island, keywords[index])
        }
      }
    }

    edit found = on_island.get_or_insert(graph.island_of(record), 0)
    found = union(found, held)
  }

  on_island
}

// The record has the keyword, and is left in.
pub spec fn is_match(graph: Graph, limits: Limits, record: RecordId, keyword: Keyword) -> Bool {
  holds(graph, record, keyword) and not limits.exclude(graph, record)
}

spec fn includes(set: KeywordSet, index: Int) -> Bool {
  0 <= index < 64 and ((set >> index) & 1) == 1
}

// The set is just those of the keywords that the record has.
spec fn is_held_by(
  graph: Graph,
  limits: Limits,
  keywords: [Keyword],
  record: RecordId,
  set: KeywordSet,
) -> Bool {
  record < graph.records().size and every index in 0..64 {
    includes(set, index)
      == (index < keywords.size and is_match(graph, limits, record, keywords[index]))
  }
}

pub spec fn has_any(graph: Graph, limits: Limits, keywords: [Keyword], record: RecordId) -> Bool {
  any keyword in keywords { is_match(graph, limits, record, keyword) }
}

spec fn has_all(graph: Graph, limits: Limits, keywords: [Keyword], record: RecordId) -> Bool {
  every keyword in keywords { is_match(graph, limits, record, keyword) }
}

// Each keyword is somewhere on the record's island.
pub spec fn reaches_all(
  graph: Graph,
  limits: Limits,
  keywords: [Keyword],
  record: RecordId,
) -> Bool {
  every keyword in keywords { is_on(graph, limits, graph.island(record), keyword) }
}

spec fn is_on(graph: Graph, limits: Limits, island: Size, keyword: Keyword) -> Bool {
  any record: RecordId {
    is_match(graph, limits, record, keyword) and graph.island(record) == island
  }
}

proof fn same_keywords(first: KeywordSet, second: KeywordSet) {
  claim (first == second)
    == every index in 0..64 { includes(first, index) == includes(second, index) } by bits
}
