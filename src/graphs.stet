// The user's records and links, indexed for searching.

must not panic

import ./folding { fold_words }
import ./islands { Islands }

// Records and links are each numbered from 0, in the order that they were added.
pub type RecordId = Size
pub type LinkId = Size

// How far apart a link's records are. The search relies on every link costing something, and the
// upper limit leaves room to add up the weights of any tree that fits in memory.
pub type Weight = Int where 1 <= it <= 1_000_000_000

// The tokens are kept folded, so they have no case or accents.
pub data Record { kind: Text, tokens: List<Text> }

pub data Link { source: RecordId, target: RecordId, weight: Weight }

// A link as it's seen from one of its ends.
pub data Arc { link: LinkId, to: RecordId, weight: Weight }

pub type LinkError = unknown_record(Int) | bad_weight(Int)

LinkError is Shown {
  fn text(self) -> Text {
    match self {
      :unknown_record(id) => "there is no record {id}"
      :bad_weight(weight) => "a link's weight must be from 1 to 1,000,000,000, and not {weight}"
    }
  }
}

// A copy shares its contents until it's changed, so each search keeps the graph that it began with.
pub type Graph { contents: Frozen<Contents> }

// The last three fields are indexes, and the claims say that they agree with the first two.
type Contents {
  records: List<Record> = [],
  links: List<Link> = [],
  arcs: List<List<Arc>> = [],
  holders: Map<Text, List<RecordId>> = Map(),
  islands: Islands = Islands(),
}
  claim @arcs.size == @records.size and @islands.leaders.size == @records.size
  claim every link in @links { link.source < @records.size and link.target < @records.size }
  claim every record, arcs in @arcs { arcs == arcs_among(@links, record) }
  claim every token: Text {
    every record: RecordId {
      lists(@holders, token, record) == has_token(@records, record, token)
    }
  }
  claim every link in @links {
    @islands.leaders.get(link.source) == @islands.leaders.get(link.target)
  }

pub fn Graph.new() -> Graph { Graph { contents: Frozen.of(Contents {}) } }

// Every record, at the position of its id.
pub fn Graph.records(self) -> [Record] { @contents.records }

// Every link, at the position of its id.
pub fn Graph.links(self) -> [Link] { @contents.links }

// Adds a record of the type `kind`, which matches each keyword that equals one of its tokens.
pub fn Graph.add_record(edit self, kind: Str, tokens: [Str]) -> ignorable RecordId {
  claim result == (old self).records().size and @links() == (old self).links()
  claim @records() == (old self).records() + [Record { kind, tokens: fold_words(tokens) }]

  id = @records().size
  record = Record { kind, tokens: fold_words(tokens) }
  @contents.edit_value(contents => contents.add_record(record))
  id
}

// Adds a link, which a search can follow in either direction.
pub fn Graph.add_link(edit self, source: Int, target: Int, weight: Int = 1) -> ignorable LinkId
    fails LinkError {
  spec count = (old self).records().size

  claim succeeds == (0 <= source < count and 0 <= target < count and 1 <= weight <= 1_000_000_000)
  claim @records() == (old self).records()
  claim if succeeds {
    result == (old self).links().size
      and @links() == (old self).links() + [Link { source, target, weight }]
  } else {
    identical(self, old self)
  }

  if not 0 <= source < @records().size { fail :unknown_record(source) }
  if not 0 <= target < @records().size { fail :unknown_record(target) }
  link = Link { source, target, weight: Weight.of(weight) else fail :bad_weight(weight) }

  id = @links().size
  @contents.edit_value(contents => contents.add_link(link))
  id
}

fn Contents.add_record(edit self, take record: Record) {
  claim @records == old @records + [old record] and @links == old @links

  id = @records.size
  for done, token in record.tokens {
    invariant every other: Text {
      every holder: RecordId {
        lists(@holders, other, holder)
          == (lists(old @holders, other, holder)
            or (holder == id and record.tokens[..done].has(other)))
      }
    }

    @holders.get_or_insert(token, []).push(id)
  }

  @records.push(record)
  @arcs.push([])
  @islands.add_record()
}

fn Contents.add_link(edit self, link: Link) {
  proved require link.source < @records.size and link.target < @records.size
  claim @links == old @links + [link] and @records == old @records

  id = @links.size
  @links.push(link)
  @islands.connect(link.source, link.target)
  if link.source != link.target {
    @arcs[link.source].push(Arc { link: id, to: link.target, weight: link.weight })
    @arcs[link.target].push(Arc { link: id, to: link.source, weight: link.weight })
  }
}

// The links between a record and other records.
internal fn Graph.arcs(self, record: RecordId) -> [Arc] {
  require record < @records().size
  claim result == arcs_among(@links(), record)

  @contents.arcs[record]
}

// The records that have a token, which must be folded already.
internal fn Graph.holders(self, token: Str) -> [RecordId] {
  from self
  claim every record: RecordId { result.has(record) == has_token(@records(), record, token) }

  @contents.holders.get(token) else []
}

// A number that two records share exactly when some path joins them.
internal fn Graph.island_of(self, record: RecordId) -> Size {
  require record < @records().size
  claim result == @island(record)

  @contents.islands.leader_of(record)
}

internal spec fn Graph.island(self, record: RecordId) -> Size {
  @contents.islands.leaders.get(record) else record
}

internal proof fn a_link_stays_on_its_island(graph: Graph, id: LinkId) {
  require id < graph.links().size
  claim graph.island(graph.links()[id].source) == graph.island(graph.links()[id].target)
}

internal fn Link.other_end(self, record: RecordId) -> RecordId {
  if record == @source { @target } else { @source }
}

// The links that have just one end at a record, as they're seen from there.
pub spec fn arcs_among(links: [Link], record: Int) -> [Arc] {
  require links.size <= Size.max_items()
  claim result.size == links.count(link => (link.source == record) != (link.target == record))

  link = links.last() else return []
  earlier = arcs_among(links[..links.size - 1], record)
  if (link.source == record) == (link.target == record) { return earlier }
  to = if link.source == record { link.target } else { link.source }
  earlier + [Arc { link: links.size - 1, to, weight: link.weight }]
}

pub spec fn has_token(records: [Record], record: RecordId, token: Str) -> Bool {
  record < records.size and records[record].tokens.has(token)
}

spec fn lists(holders: Map<Text, List<RecordId>>, token: Str, record: RecordId) -> Bool {
  holders.get(token) is some(records) and records.has(record)
}
