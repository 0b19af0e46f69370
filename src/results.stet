// The answers that a search has given. Each passes through here, to be checked, to lose repeats
// and to be counted against the cap.

must only panic explicitly

import ./graphs { Graph, LinkId, RecordId }
import ./meters { Meter }
import ./patterns { pattern_of }
import ./queries { Query }
import ./trees { Tree, answers, cost_of, is_real_tree }

// A tree of records that has every keyword, and in which each leaf is the only holder of one.
pub data Answer {
  // These are breadth first from the one with the lowest id.
  records: List<RecordId>,
  // `links[i]` joins `records[i + 1]` to an earlier record.
  links: List<LinkId>,
  // The links' weights, plus the toll of each hub that isn't a leaf.
  cost: Int,
  // A position among the search's groups.
  group: Size,
}

// The answers so far that have the same shape, with the same types of record in the same places.
pub data Group {
  // The types, nested outward from the center, as in `order(city, product, supplier)`.
  pattern: Text,
  // Positions among the search's answers, cheapest first.
  answers: List<Size>,
}

pub type Results {
  // The search's one copy. It's kept here because the claims below have to hold when its ceiling
  // changes.
  pub readonly query: Query,
  pub readonly given: List<Answer> = [],
  // How many answers each group has skipped because it was full.
  pub readonly skipped_counts: List<Size> = [],
  // Those answers themselves, cheapest first.
  pub readonly skipped: ProofOnly<List<Answer>> = proof_only([]),
  // The trees that have been given and skipped, in order, since the ranking finds each many times.
  given_trees: Set<Members> = Set(),
  skipped_trees: Map<Members, Skip> = Map(),
  by_pattern: Map<Text, List<Size>> = Map(),
}
  claim every answer in @given {
    answers(@query.graph, @query.keywords, answer.records, answer.links)
  }
  claim every answer in @given {
    answer.cost == cost_of(@query.graph, @query.hubs, answer.records, answer.links)
  }
  claim every answer in @given { @query.limits.keep_all(@query.graph, answer.records) }
  claim every answer in @given { @query.limits.keep_cost(answer.cost) }
  claim every i in 1..@given.size { @given[i - 1].cost <= @given[i].cost }
  claim every answer in @given { @given_trees.has(members(answer.records, answer.links)) }
  claim every key in @given_trees {
    any answer in @given { members(answer.records, answer.links) == key }
  }
  claim every i, answer in @given {
    every j in 0..i { not is_same_tree(@given[j], answer) }
  }
  claim every answer in @given {
    pattern_for(@query.graph, tree_of(answer)) is some(pattern)
      and @by_pattern.position(pattern) == answer.group
  }
  claim every position, answer in @given { @by_pattern.value_at(answer.group).has(position) }
  claim every group in 0..@by_pattern.size {
    is_part_of(@by_pattern.value_at(group), @given, group)
  }
  claim every group in 1..@by_pattern.size {
    @by_pattern.value_at(group - 1)[0] < @by_pattern.value_at(group)[0]
  }
  claim every _, positions in @by_pattern {
    if @query.limits.cap is some(cap) { positions.size <= cap }
  }

  // What's skipped is an answer that fits the other settings, and whose group is full of answers
  // that cost no more. Each is counted once.
  claim every answer in @skipped {
    answers(@query.graph, @query.keywords, answer.records, answer.links)
      and answer.cost == cost_of(@query.graph, @query.hubs, answer.records, answer.links)
      and @query.limits.keep_all(@query.graph, answer.records)
      and @query.limits.keep_cost(answer.cost)
  }
  claim every answer in @skipped {
    pattern_for(@query.graph, tree_of(answer)) is some(pattern)
      and @by_pattern.position(pattern) == answer.group
  }
  claim every i in 1..@skipped.size { @skipped[i - 1].cost <= @skipped[i].cost }
  claim every answer in @skipped { @query.limits.cap == @by_pattern.value_at(answer.group).size }
  claim every answer in @skipped {
    every kept in @given { kept.group != answer.group or kept.cost <= answer.cost }
  }
  claim @skipped_trees.size == @skipped.size
  claim every i, answer in @skipped {
    @skipped_trees.key_at(i) == members(answer.records, answer.links)
      and @skipped_trees.value_at(i) == Skip { cost: answer.cost, group: answer.group }
  }
  claim every answer in @skipped {
    every kept in @given { not is_same_tree(kept, answer) }
  }
  claim every i, answer in @skipped {
    every j in 0..i { not is_same_tree(@skipped[j], answer) }
  }
  claim @skipped_counts.size == @by_pattern.size
  claim every group, count in @skipped_counts {
    count == @skipped.count(answer => answer.group == group)
  }

// What identifies a tree, whichever record it's drawn from. Both lists are in ascending order.
type Members { records: List<RecordId>, links: List<LinkId> }

// What it takes to stop counting a skipped answer, if the ceiling is lowered below it.
type Skip { cost: Int, group: Size }

pub fn Results.new(take query: Query) -> Results { Results { query } }

// Records a tree as the next answer, or returns none if it's a repeat or its group is full. Its
// longer helpers are inlined, or a search for one keyword would be about 2% slower.
pub fn Results.add(edit self, found: Tree, cost: Int, edit meter: Meter) -> Answer? {
  proved require @query.limits.keep_cost(cost)
  claim @given == if result is some(added) { old @given + [added] } else { old @given }

  // Only a repeat is dropped without being counted.
  claim @has_had(found.records, found.links)

  key = members(found.records, found.links)
  if not @is_new(key) { return none }
  tree = @arranged(found, key)
  @check(tree, cost)
  @charge_for(tree, edit meter)
  pattern = pattern_of(@query.graph, tree)
  if @full_group(pattern) is some(group) {
    @skip(Answer { records: tree.records, links: tree.links, cost, group }, key)
    return none
  }

  @give(tree, cost, pattern, key)
}

// Puts a tree in the standard order, and stops the program if that changes its members.
inline fn Results.arranged(self, found: Tree, key: Members) -> Tree {
  proved require key == members(found.records, found.links)
  claim key == members(result.records, result.links)
  claim is_permutation(result.records, found.records) and is_permutation(result.links, found.links)

  tree = found.in_standard_order(@query.graph)
  if members(tree.records, tree.links) != key { panic("the search found links that aren't a tree") }
  tree
}

// Stops the program unless a tree is an answer, at this cost, and in its turn.
inline fn Results.check(self, tree: Tree, cost: Int) {
  proved require @query.limits.keep_cost(cost)
  claim @may_come_next(tree.records, tree.links, cost)

  // `pattern_for` makes this call, and a proof has to be told that it returns.
  claim tree.is_in(@query.graph) returns _

  graph = @query.graph
  if not tree.is_answer(graph, @query.keywords) {
    panic("the search found a tree that isn't an answer")
  }

  if tree.records.any(id => @query.limits.leave_out(graph, id)) {
    panic("the search reached a record that's left out")
  }

  if cost != tree.cost(graph, @query.hubs) { panic("the search got an answer's cost wrong") }
  if cost < max(@dearest_given(), @dearest_skipped()) { panic("the search found an answer late") }
}

// The check looks through each record's tokens for each keyword, and the pattern spells its type.
// A read for each byte of the type also covers looking it up, and comparing it with 64 ties.
fn Results.charge_for(self, tree: Tree, edit meter: Meter) {
  proved require is_real_tree(@query.graph, tree.records, tree.links)

  for id in tree.records {
    record = @query.graph.records()[id]
    for keyword in @query.keywords { meter.add_lookup(keyword.word, record.tokens) }
    meter.add_reads(record.kind.size)
  }
}

// The group that has this pattern, if the cap leaves it no room.
fn Results.full_group(self, pattern: Str) -> Size? {
  cap = try @query.limits.cap
  group = try @by_pattern.position(pattern)
  if @by_pattern.value_at(group).size >= cap { group } else { none }
}

// Counts an answer that its group has no room for.
fn Results.skip(edit self, answer: Answer, take key: Members) {
  proved require @may_come_next(answer.records, answer.links, answer.cost)
  proved require key == members(answer.records, answer.links) and @is_new(key)
  proved require pattern_for(@query.graph, tree_of(answer)) is some(pattern)
    and @full_group(pattern) == answer.group
  claim @skipped == old @skipped + [answer]

  proof a_new_key_is_a_new_tree(self, answer)
  @skipped_counts[answer.group] += 1
  _ = @skipped_trees.put(key, Skip { cost: answer.cost, group: answer.group })
  @skipped = proof_only(@skipped + [answer])
}

// Makes a tree the next answer, and puts it in its pattern's group, which may be new.
inline fn Results.give(
  edit self,
  take tree: Tree,
  cost: Int,
  pattern: Str,
  take key: Members,
) -> Answer {
  proved require @may_come_next(tree.records, tree.links, cost)
  proved require key == members(tree.records, tree.links) and @is_new(key)
  proved require pattern_for(@query.graph, tree) == pattern
  proved require @full_group(pattern) is none
  claim @given == old @given + [result]
  claim result.records == old tree.records and result.links == old tree.links

  spec before = self

  group = @by_pattern.position_or_insert(pattern, [])
  @skipped_counts.grow_to(@by_pattern.size, 0)
  answer = Answer { records: tree.records, links: tree.links, cost, group }
  proof a_new_key_is_a_new_tree(before, answer)
  @given_trees.put(key)
  @by_pattern.value_at(group).push(@given.size)
  @given.push(answer)
  prove @given[@given.size - 1] == answer
  answer
}

// Whether no tree with these members has been given or skipped.
fn Results.is_new(self, key: Members) -> Bool {
  not @given_trees.has(key) and not @skipped_trees.has(key)
}

// What was skipped and is over the new ceiling no longer fits the settings, so it's forgotten.
pub fn Results.lower_ceiling(edit self, ceiling: Int) {
  proved require ceiling >= 0 and @query.limits.keep_cost(ceiling) and @dearest_given() <= ceiling
  claim identical(@query.limits, (old @query.limits).with_ceiling(ceiling))
  claim every answer: Answer {
    @skipped.has(answer) == ((old @skipped).has(answer) and answer.cost <= ceiling)
  }

  // A single record costs nothing, so it's never forgotten.
  claim every record: RecordId {
    if (old self).has_had([record], []) { @has_had([record], []) }
  }

  prove every answer in @skipped {
    if answer.links.is_empty() { answer.cost == 0 }
  }

  while @dearest_skipped() > ceiling {
    invariant every answer: Answer {
      if answer.cost <= ceiling { @skipped.has(answer) == (old @skipped).has(answer) }
    }

    invariant every answer in @skipped { (old @skipped).has(answer) }

    @forget_last_skipped()
  }

  @query.lower_ceiling(ceiling)
}

fn Results.forget_last_skipped(edit self) {
  proved require not @skipped.is_empty()
  claim @skipped == (old @skipped)[..old @skipped.size - 1]

  last = @skipped_trees.size - 1
  @skipped_counts[@skipped_trees.value_at(last).group] -= 1
  _ = @skipped_trees.swap_remove(copy @skipped_trees.key_at(last))
  @skipped = proof_only(@skipped[..last])
}

// The most that an answer which has been given costs, or 0 if there's none.
pub fn Results.dearest_given(self) -> Int { @given.last()?.cost else 0 }

fn Results.dearest_skipped(self) -> Int {
  if @skipped_trees.is_empty() { 0 } else { @skipped_trees.value_at(@skipped_trees.size - 1).cost }
}

pub fn Results.groups(self) -> List<Group> {
  claim is_grouping(result, @given)
  claim every answer in @given {
    pattern_for(@query.graph, tree_of(answer)) == result[answer.group].pattern
  }

  @by_pattern.map((pattern, positions) => Group { pattern, answers: positions })
}

// The tree has been given or skipped.
pub spec fn Results.has_had(self, records: [RecordId], links: [LinkId]) -> Bool {
  includes_tree(@given, records, links) or includes_tree(@skipped, records, links)
}

// It's an answer that fits the settings, apart from the cap. It has this cost, and none so far
// costs more.
spec fn Results.may_come_next(self, records: [RecordId], links: [LinkId], cost: Int) -> Bool {
  answers(@query.graph, @query.keywords, records, links)
    and cost == cost_of(@query.graph, @query.hubs, records, links)
    and @query.limits.keep_all(@query.graph, records)
    and @query.limits.keep_cost(cost)
    and cost >= max(@dearest_given(), @dearest_skipped())
}

pub fn tree_of(answer: Answer) -> Tree { Tree { records: answer.records, links: answer.links } }

// A claim on Results calls this, and importers can't prove that if it has a `proved require`.
pub fn pattern_for(graph: Graph, tree: Tree) -> Text? {
  if tree.is_in(graph) { pattern_of(graph, tree) } else { none }
}

// Each answer is listed once, in the group that it names and in no other. No group is empty, no two
// have the same pattern, and they're in the order of their first answers.
pub spec fn is_grouping(groups: [Group], given: [Answer]) -> Bool {
  (every position, answer in given {
    answer.group < groups.size and groups[answer.group].answers.has(position)
  })
    and (every number, group in groups { is_part_of(group.answers, given, number) })
    and groups.all_distinct(group => group.pattern)
    and every number in 1..groups.size { groups[number - 1].answers[0] < groups[number].answers[0] }
}

// These are the positions of one or more of a group's answers, in order.
spec fn is_part_of(positions: [Size], given: [Answer], group: Int) -> Bool {
  not positions.is_empty()
    and (every position in positions { position < given.size and given[position].group == group })
    and every i in 1..positions.size { positions[i - 1] < positions[i] }
}

fn members(records: [RecordId], links: [LinkId]) -> Members {
  Members { records: records.sorted(), links: links.sorted() }
}

// One of the answers has these records and links, in any order.
pub spec fn includes_tree(given: [Answer], records: [RecordId], links: [LinkId]) -> Bool {
  any answer in given {
    is_permutation(answer.records, records) and is_permutation(answer.links, links)
  }
}

// The same records and links, in any order.
spec fn is_same_tree(a: Answer, b: Answer) -> Bool {
  is_permutation(a.records, b.records) and is_permutation(a.links, b.links)
}

proof fn a_new_key_is_a_new_tree(results: Results, answer: Answer) {
  require results.is_new(members(answer.records, answer.links))
  claim every earlier in results.given { not is_same_tree(earlier, answer) } by {
    sorting_forgets_order(earlier.records, answer.records)
    sorting_forgets_order(earlier.links, answer.links)
  }

  claim every earlier in results.skipped { not is_same_tree(earlier, answer) } by {
    sorting_forgets_order(earlier.records, answer.records)
    sorting_forgets_order(earlier.links, answer.links)
  }
}

proof fn sorting_forgets_order(a: [Size], b: [Size]) {
  require a.size <= Size.max_items() and b.size <= Size.max_items()
  claim is_permutation(a, b) == (a.sorted() == b.sorted())

  if is_permutation(a, b) {
    permutation_transitive(a.sorted(), a, b)
    permutation_transitive(a.sorted(), b, b.sorted())
    permutation_sorted(a.sorted(), b.sorted(), (x, y) => x < y)
  } else if a.sorted() == b.sorted() {
    permutation_transitive(a, a.sorted(), b)
  }
}
