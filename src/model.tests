// Small random cases, and their answers by brute force. The model is written from the spec, and
// uses none of the package's code.

import random

pub data Case {
  kinds: List<Text>,
  tokens: List<List<Text>>,
  // Each is a source, a target and a weight.
  links: List<(Int, Int, Int)>,
  keywords: List<Text>,
  // The type of each keyword that's tied to one, by the keyword's position.
  ties: Map<Size, Text> = Map(),
  free_links: Int,
  toll: Int,
}

// The records and the links are both in ascending order.
pub data Expected { cost: Int, records: List<Size>, links: List<Size> }

// The cases range from sparse matches to records that share most keywords, and from all ties to
// few. Some have parallel links, links from a record to itself, or pieces that aren't connected.
pub fn random_case(seed: Int) -> Case {
  var rng = random.new(seed)
  size = 1 + rng.below(9)
  keywords = List.filled_by(1 + rng.below(5), number => "k{number}")
  var tokens = List.filled(size, List<Text>())
  max_holders = 1 + rng.below(4)
  for keyword in keywords {
    for _ in 0..=rng.below(max_holders) { tokens[rng.below(size)].push(keyword) }
  }

  max_weight = [1, 3, 20][rng.below(3)]
  var links = List<(Int, Int, Int)>()
  for record in 1..size {
    if rng.chance(0.9) {
      links.push((record, rng.below(record), 1 + rng.below(max_weight)))
    }
  }

  for _ in 0..rng.below(12 - links.size) {
    links.push((rng.below(size), rng.below(size), 1 + rng.below(max_weight)))
  }

  kinds = List.filled_by(size, _ => "kind{rng.below(2)}")
  Case {
    kinds,
    tokens,
    links,
    keywords,
    free_links: 1 + rng.below(3),
    toll: [0, 1, 9][rng.below(3)],
  }
}

// Ties some of the keywords, mostly to the type of a record that has the word. Some words are asked
// for twice, with the same tie or with different ones.
pub fn Case.with_ties(take self, seed: Int) -> Case {
  var rng = random.new(~seed), case = take self
  if rng.chance(0.5) {
    case.keywords.push(case.keywords[rng.below(case.keywords.size)])
  }

  for number, word in copy case.keywords {
    if rng.chance(0.5) { continue }
    holders = case.records().filter(record => case.tokens[record].has(word))
    case.ties[number] = if rng.chance(0.9) {
      case.kinds[holders[rng.below(holders.size)]]
    } else {
      "kind{rng.below(3)}"
    }
  }

  case
}

pub fn Case.records(self) -> List<Size> { List.filled_by(@tokens.size, record => record) }

// Whether a record has the keyword at this position.
pub fn Case.has(self, record: Size, keyword: Size) -> Bool {
  @tokens[record].has(@keywords[keyword])
    and (not @ties.has(keyword) or @ties[keyword] == @kinds[record])
}

// Tries each record alone, and each subset of the links.
pub fn Case.answers(self) -> List<Expected> {
  var found = List<Expected>()
  for record in 0..@tokens.size {
    if @covers([record]) {
      found.push(Expected { cost: 0, records: [record], links: [] })
    }
  }

  var subsets: List<List<Size>> = [[]]
  for id in 0..@links.size { subsets.append(subsets.map(subset => subset + [id])) }
  found + subsets[1..].filter_map(links => @answer_with(links))
}

pub fn Case.answer_with(self, links: [Size]) -> Expected? {
  var ends = List<Size>()
  for id in links { ends.extend([@links[id].0, @links[id].1]) }
  var records = ends.sorted()
  records.dedup()
  if records.size != links.size + 1 or not @covers(records) or not @is_connected(links) {
    return none
  }

  var cost = links.sum(id => @links[id].2)
  for record in records {
    if ends.count(end => end == record) > 1 {
      cost += @toll_at(record)
    } else if @covers(records.filter(other => other != record)) {
      return none
    }
  }

  Expected { cost, records, links }
}

fn Case.covers(self, records: [Size]) -> Bool {
  for keyword in 0..@keywords.size {
    if not records.any(record => @has(record, keyword)) { return false }
  }

  true
}

fn Case.is_connected(self, links: [Size]) -> Bool {
  var reached: List<Int> = [@links[links[0]].0]
  for _ in links {
    for id in links {
      (source, target, _) = @links[id]
      if reached.has(source) != reached.has(target) { reached.extend([source, target]) }
    }
  }

  links.all(id => reached.has(@links[id].0))
}

pub fn Case.toll_at(self, record: Int) -> Int {
  link_count = @links.count(((source, target, _)) => (source == record) != (target == record))
  var allowed = @free_links, total = 0
  while allowed < link_count {
    allowed *= 2
    total += @toll
  }

  total
}

// Writes the tree from each of its records, and picks the least of the texts.
pub fn Case.shape_of(self, records: [Size], links: [Size]) -> Text {
  records.map(root => @shape_from(root, links)).sorted()[0]
}

fn Case.shape_from(self, root: Int, links: [Size]) -> Text {
  var branches = List<Text>()
  for id in links {
    (source, target, _) = @links[id]
    if source == root or target == root {
      branches.push(@shape_from(source + target - root, links.filter(other => other != id)))
    }
  }

  "{@kinds[root]}[{branches.sorted().join("")}]"
}
