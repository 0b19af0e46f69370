// Writes a tree's pattern of record types, as in `order(city, product, supplier)`.
//
// Two trees get the same text exactly when one can be laid over the other with their types
// matching. For that, the text starts at the tree's center, and puts branches in a standard order.

must only panic explicitly

import ./graphs { Graph, RecordId }
import ./trees { Tree, is_real_tree }

type Node {
  kind: Str,
  // The neighbors that haven't become its children.
  neighbors: Set<Size> = Set(),
  // These are in order of rank.
  children: List<Size> = [],
  // Two nodes have the same rank exactly when the branches under them have the same pattern.
  rank: Int = 0,
}

pub fn pattern_of(graph: Graph, tree: Tree) -> Text {
  proved require is_real_tree(graph, tree.records, tree.links)

  var nodes = nodes_of(graph, tree)
  center = hang_from_center(edit nodes)
  write_from(nodes, center)
}

fn nodes_of(graph: Graph, tree: Tree) -> List<Node> {
  proved require is_real_tree(graph, tree.records, tree.links)
  claim result.size == tree.records.size and are_linked_within(result)

  var nodes = List<Node>(), positions = Map<RecordId, Size>()
  for position, record in tree.records {
    nodes.push(Node { kind: graph.records()[record].kind })
    positions[record] = position
  }

  for id in tree.links {
    link = graph.links()[id]
    (source, target) = (positions[link.source], positions[link.target])
    nodes[source].neighbors.add(target)
    nodes[target].neighbors.add(source)
  }

  nodes
}

// Peels off the leaves a layer at a time, making each the child of its one remaining neighbor, and
// returns the node that's left.
fn hang_from_center(edit nodes: [Node]) -> Size {
  proved require are_linked_within(nodes)
  claim result < nodes.size and are_linked_within(nodes)

  var layer = List<Size>(), last_rank = 0
  for position, node in nodes {
    if node.neighbors.size <= 1 { layer.push(position) }
  }

  loop {
    invariant are_linked_within(nodes) and are_within(layer, nodes)

    sort_and_rank(edit nodes, edit layer, edit last_rank)
    for child in replace(edit layer, []) {
      [parent] = nodes[child].neighbors.keys() else return child
      nodes[parent].neighbors.swap_remove(child)
      nodes[parent].children.push(child)
      if nodes[parent].neighbors.size == 1 { layer.push(parent) }
    }
  }
}

// Orders a layer by its nodes' types and children, and ranks it after the layers before it.
fn sort_and_rank(edit nodes: [Node], edit layer: [Size], edit last_rank: Int) {
  proved require are_linked_within(nodes) and are_within(layer, nodes)
  claim are_linked_within(nodes) and are_within(layer, nodes)

  shapes = layer
    .map(position => {
      node = nodes[position]
      ((Text(node.kind), node.children.map(child => nodes[child].rank)), position)
    })
    .sorted()

  for i, (shape, position) in shapes {
    if i == 0 or shape != shapes[i - 1].0 { last_rank += 1 }
    nodes[position].rank = last_rank
    layer[i] = position
  }
}

// This keeps its own stack, since an answer can be too long a path to recurse over.
fn write_from(nodes: [Node], root: Size) -> Text {
  proved require root < nodes.size and are_linked_within(nodes)

  var text = escaped(nodes[root].kind), open: List<(Size, Size)> = [(root, 0)]
  while open.pop() is some((parent, written)) {
    if nodes[parent].children.get(written) is some(child) {
      text.add(if written == 0 { "(" } else { ", " })
      text.add(escaped(nodes[child].kind))
      open.extend([(parent, written + 1), (child, 0)])
    } else if written > 0 {
      text.add(")")
    }
  }

  text
}

// Keeps a type's own punctuation from passing for a pattern's.
fn escaped(kind: Str) -> Text {
  var text = ""
  for char in kind.chars {
    if char is '(' | ')' | ',' | '\\' { text.push('\\') }
    text.push_char(char)
  }

  text
}

spec fn are_linked_within(nodes: [Node]) -> Bool {
  every node in nodes {
    are_within(node.children, nodes) and every position in node.neighbors { position < nodes.size }
  }
}

spec fn are_within(positions: [Size], nodes: [Node]) -> Bool {
  every position in positions { position < nodes.size }
}
