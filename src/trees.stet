// Trees of records, and the check that one is an answer.
//
// The check is proved against the records and links as they were added, and not against any index.

must only panic explicitly

import ./graphs { Graph, Link, LinkId, RecordId, a_link_stays_on_its_island }
import ./keywords { Keyword, holds }
import ./queries { HubCharge, Query, doublings, has_any, reaches_all }

// `links[i]` joins `records[i + 1]` to an earlier record.
pub data Tree { records: List<RecordId>, links: List<LinkId> }

// Arranges the links of a tree, given in any order, breadth first from one of its records.
pub fn Tree.from_links(graph: Graph, root: RecordId, links: [LinkId]) -> Tree {
  claim result.records.size == result.links.size + 1

  var links_at = Map<RecordId, List<LinkId>>()
  for id in links {
    link = link_in(graph, id)
    links_at.get_or_insert(link.source, []).push(id)
    links_at.get_or_insert(link.target, []).push(id)
  }

  var tree = Tree { records: [root], links: [] }
  for position in 0..links.size {
    record = tree.records.get(position) else panic("the links form a tree around the root")
    for id in links_at.swap_remove(record) else panic("the links form a tree around the root") {
      neighbor = link_in(graph, id).other_end(record)
      if links_at.has(neighbor) {
        tree.records.push(neighbor)
        tree.links.push(id)
      }
    }
  }

  tree
}

// Looks up a link that a search has followed.
pub fn link_in(graph: Graph, id: LinkId) -> Link {
  graph.links().get(id) else panic("a search follows only its graph's links")
}

// The same tree, arranged in a way that doesn't depend on how it was found.
pub fn Tree.in_standard_order(self, graph: Graph) -> Tree {
  Tree.from_links(graph, @records.min() else panic("a tree has a record"), @links.sorted())
}

// Whether this is a tree of real links that covers the keywords, and has no leaf to spare.
pub fn Tree.is_answer(self, graph: Graph, keywords: [Keyword]) -> Bool {
  claim result == answers(graph, keywords, @records, @links)
  claim never panics

  @is_in(graph) and @covers(graph, keywords) and @needs_every_leaf(graph, keywords)
}

// Works out the cost from the finished tree, with none of the search's running totals.
pub fn Tree.cost(self, graph: Graph, hubs: HubCharge) -> i128 {
  proved require is_real_tree(graph, @records, @links)
  claim never panics
  claim result == cost_of(graph, hubs, @records, @links)

  inner = @inner_records(graph)
  var total: i128 = 0
  for id in @links { total += graph.links()[id].weight }
  for record in @records {
    if inner.has(record) { total += hubs.toll_for(graph.arcs(record).size) }
  }

  total
}

pub fn Tree.is_in(self, graph: Graph) -> Bool {
  claim result == is_real_tree(graph, @records, @links)

  if @records.size != @links.size + 1 { return false }
  if @records.any(record => record >= graph.records().size) { return false }
  if @links.any(id => id >= graph.links().size) { return false }

  var earlier = Set<RecordId>()
  earlier.add(@records[0])
  for i, id in @links {
    invariant every other: RecordId { earlier.has(other) == @records[..i + 1].has(other) }
    invariant every j in 0..i {
      hangs_from(graph, @records[..j + 1], @links[j], @records[j + 1])
    }

    link = graph.links()[id]
    record = @records[i + 1]
    is_attached = (link.source == record and earlier.has(link.target))
      or (link.target == record and earlier.has(link.source))
    if earlier.has(record) or not is_attached { return false }
    earlier.add(record)
  }

  true
}

fn Tree.covers(self, graph: Graph, keywords: [Keyword]) -> Bool {
  proved require is_real_tree(graph, @records, @links)

  keywords.all(keyword => @records.any(record => keyword.is_in(graph.records()[record])))
}

fn Tree.needs_every_leaf(self, graph: Graph, keywords: [Keyword]) -> Bool {
  proved require is_real_tree(graph, @records, @links)
  claim result == every record in @records {
    degree(graph, @links, record) >= 2 or is_needed(graph, keywords, @records, record)
  }

  inner = @inner_records(graph)
  @records.all(record => inner.has(record) or @needs(graph, keywords, record))
}

// The records that aren't leaves.
fn Tree.inner_records(self, graph: Graph) -> Set<RecordId> {
  proved require is_real_tree(graph, @records, @links)
  claim every record: RecordId { result.has(record) == (degree(graph, @links, record) >= 2) }

  var linked = Set<RecordId>(), inner = Set<RecordId>()
  for i, id in @links {
    invariant every record: RecordId {
      linked.has(record) == (degree(graph, @links[..i], record) >= 1)
        and inner.has(record) == (degree(graph, @links[..i], record) >= 2)
    }

    link = graph.links()[id]
    if not linked.add(link.source) { inner.add(link.source) }
    if not linked.add(link.target) { inner.add(link.target) }
  }

  inner
}

fn Tree.needs(self, graph: Graph, keywords: [Keyword], record: RecordId) -> Bool {
  proved require is_real_tree(graph, @records, @links) and @records.has(record)

  keywords.any(keyword => {
    keyword.is_in(graph.records()[record])
      and @records.all(other => other == record or not keyword.is_in(graph.records()[other]))
  })
}

// What an answer is, in the words of the spec.
pub spec fn answers(
  graph: Graph,
  keywords: [Keyword],
  records: [RecordId],
  links: [LinkId],
) -> Bool {
  is_real_tree(graph, records, links)
    and (every keyword in keywords {
      any record in records { holds(graph, record, keyword) }
    })
    and every record in records {
      degree(graph, links, record) >= 2 or is_needed(graph, keywords, records, record)
    }
}

// The weights of the links, plus the toll of each record that isn't a leaf.
pub spec fn cost_of(graph: Graph, hubs: HubCharge, records: [RecordId], links: [LinkId]) -> Int {
  links.sum(id => graph.links().get(id)?.weight else 0)
    + records.sum(record => if degree(graph, links, record) >= 2 {
      toll_of(graph, hubs, record)
    } else {
      0
    })
}

spec fn toll_of(graph: Graph, hubs: HubCharge, record: RecordId) -> Int {
  hubs.toll * doublings(hubs.free_links, link_count(graph, record))
}

// A link from a record to itself doesn't count.
spec fn link_count(graph: Graph, record: RecordId) -> Int {
  graph.links().count(link => (link.source == record) != (link.target == record))
}

// No route through a hub is free, whatever else is in the tree.
pub proof fn a_hub_costs_extra(graph: Graph, hubs: HubCharge, tree: Tree, hub: RecordId) {
  require tree.records.has(hub) and degree(graph, tree.links, hub) >= 2
  require link_count(graph, hub) > hubs.free_links
  claim cost_of(graph, hubs, tree.records, tree.links)
    >= tree.links.sum(id => graph.links().get(id)?.weight else 0) + hubs.toll
}

// Each record after the first is new, and hangs from an earlier one by one of the graph's links.
pub spec fn is_real_tree(graph: Graph, records: [RecordId], links: [LinkId]) -> Bool {
  records.size == links.size + 1
    and (every record in records { record < graph.records().size })
    and (every id in links { id < graph.links().size })
    and every i, id in links { hangs_from(graph, records[..i + 1], id, records[i + 1]) }
}

spec fn hangs_from(graph: Graph, earlier: [RecordId], id: LinkId, record: RecordId) -> Bool {
  link = graph.links().get(id) else return false
  not earlier.has(record)
    and ((link.source == record and earlier.has(link.target))
      or (link.target == record and earlier.has(link.source)))
}

spec fn degree(graph: Graph, links: [LinkId], record: RecordId) -> Int {
  links.count(id => graph.links().get(id)?.source == record)
    + links.count(id => graph.links().get(id)?.target == record)
}

spec fn is_needed(
  graph: Graph,
  keywords: [Keyword],
  records: [RecordId],
  record: RecordId,
) -> Bool {
  any keyword in keywords {
    holds(graph, record, keyword)
      and every other in records { other == record or not holds(graph, other, keyword) }
  }
}

// The matches that a query drops are in no answer whose records are all left in. So if it has none,
// there's no such answer.
pub proof fn no_answer_loses_a_match(query: Query, records: [RecordId], links: [LinkId]) {
  require answers(query.graph, query.keywords, records, links)
  require query.limits.keep_all(query.graph, records)
  claim every record in records {
    query.matches.has(record) == has_any(query.graph, query.limits, query.keywords, record)
  }

  claim not query.matches.is_empty()

  a_tree_is_on_one_island(query.graph, records, links, records.size)
  prove every record in records {
    reaches_all(query.graph, query.limits, query.keywords, record)
  }

  prove any record in records { holds(query.graph, record, query.keywords[0]) }
}

proof fn a_tree_is_on_one_island(graph: Graph, records: [RecordId], links: [LinkId], count: Int) {
  require is_real_tree(graph, records, links) and 1 <= count <= records.size
  claim every i in 0..count { graph.island(records[i]) == graph.island(records[0]) }

  if count > 1 {
    a_tree_is_on_one_island(graph, records, links, count - 1)

    // The last record is on the island of the earlier one that it hangs from.
    a_link_stays_on_its_island(graph, links[count - 2])
  }
}
