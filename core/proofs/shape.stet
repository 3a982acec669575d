// Why a Shape never has a cycle, and what follows from that. Nothing here is compiled.
part of shape

// Whether these numbers grow on every step from a parent to its child.
spec fn are_ranks(nodes: [Links], ranks: [Int]) -> Bool {
  ranks.size == nodes.size and every child, links in nodes {
    if links.parent is some(parent) { parent < nodes.size and ranks[parent] < ranks[child] }
  }
}

spec fn count_below(ranks: [Int], limit: Int) -> Int { ranks.count(rank => rank < limit) }

// Each step up leaves fewer ranks below, so a climb ends within that many steps.
proof fn climb_ends(nodes: [Links], ranks: [Int], node: Int, limit: Int) {
  require are_ranks(nodes, ranks), 0 <= node < nodes.size, count_below(ranks, ranks[node]) <= limit
  decreases limit

  claim steps_up(nodes, node, limit) == steps_up(nodes, node, limit + 1)

  if nodes[node].parent is some(parent) { climb_ends(nodes, ranks, parent, limit - 1) }
}

proof fn ranks_rule_out_cycles(nodes: [Links], ranks: [Int]) {
  require are_ranks(nodes, ranks)
  claim has_no_cycle(nodes)

  prove every child, links in nodes {
    if links.parent is some(parent) { depth_in(nodes, child) == depth_in(nodes, parent) + 1 }
  } by {
    if links.parent is some(parent) { climb_ends(nodes, ranks, parent, nodes.size - 1) }
  }
}

// An edit makes no cycle if the only nodes that get a new parent are leaves.
proof fn leaves_make_no_cycle(before: [Links], nodes: [Links]) {
  require has_no_cycle(before)
  require every child, links in nodes {
    if links.parent is some(parent) {
      parent < nodes.size
        and nodes[parent].children.size > 0
        and (links.children.size == 0 or (child < before.size and before[child].parent == parent))
    }
  }

  claim has_no_cycle(nodes)

  ranks = range_list(0, nodes.size).map(node => {
    if nodes[node].children.size == 0 { before.size + 1 } else { depth_in(before, node) }
  })

  ranks_rule_out_cycles(nodes, ranks)
}

// Everything within the root ranks after all the other nodes.
proof fn attaching_makes_no_cycle(before: Shape, nodes: [Links], root: Size, parent: Size) {
  require before.can_move(root, parent), nodes.size == before.nodes.size
  require every node, links in nodes {
    links.parent == if node == root { some(parent) } else { before.nodes[node].parent }
  }

  claim has_no_cycle(nodes)

  ranks = range_list(0, nodes.size).map(node => {
    before.depth(node) + if before.is_within(node, root) { nodes.size + 1 } else { 0 }
  })

  ranks_rule_out_cycles(nodes, ranks)
}

spec fn are_flags_of(nodes: [Size], flags: [Bool]) -> Bool {
  every node, flag in flags { flag == nodes.has(node) }
}

// Whether a path goes from `start` straight up, through nodes that haven't been placed.
spec fn Shape.is_climb(self, path: [Size], start: Int, is_placed: [Bool]) -> Bool {
  is_placed.size == @nodes.size and every at, node in path {
    node < @nodes.size
      and not is_placed[node]
      and @depth(node) == @depth(start) - at
      and if at == 0 { node == start } else { @nodes.get(path[at - 1])?.parent == node }
  }
}

// A node comes after its parent and before its children.
pub proof fn Shape.place_in_order(self, order: [Size], at: Int) {
  require @is_top_down(order), 0 <= at < order.size

  spec links = @nodes[order[at]]

  claim not order[..at].has(order[at]) and not order[at + 1..].has(order[at])
  claim if links.parent is some(parent) { order[..at].has(parent) and not order[at..].has(parent) }
  claim every child in links.children { order[at + 1..].has(child) and not order[..at].has(child) }
}

pub proof fn Shape.within_child_is_within_parent(self, node: Int, child: Int, parent: Int) {
  require 0 <= child < @nodes.size, @nodes[child].parent == parent, @is_within(node, child)
  decreases @depth(node)

  claim @is_within(node, parent)

  if node != child and @nodes[node].parent is some(next) {
    @within_child_is_within_parent(next, child, parent)
  }
}

// What a node is within depends only on the parents of it and of the nodes above it.
pub proof fn Shape.same_ancestors(self, other: Shape, node: Int) {
  require 0 <= node < other.nodes.size <= @nodes.size
  require every above, links in other.nodes {
    if other.is_within(node, above) { @nodes[above].parent == links.parent }
  }

  decreases other.depth(node)

  claim every top: Int { @is_within(node, top) == other.is_within(node, top) }

  if other.nodes[node].parent is some(parent) { @same_ancestors(other, parent) }
}

// Leaving out some of a node's children doesn't change what's above it.
pub proof fn Shape.ancestors_are_kept(self, before: Shape, parent: Size, children: [Size]) {
  require before.can_keep(parent, children), @has_kept(before, parent, children)

  claim every top: Int { @is_within(parent, top) == before.is_within(parent, top) }
  claim every child in before.nodes[parent].children { not @is_within(parent, child) }
}

// Taking a node from its list doesn't change what's above a parent that it can move to.
pub proof fn Shape.parent_stays_outside(self, detached: Shape, node: Size, parent: Size) {
  require @can_move(node, parent), detached.has_moved(self, node, none)

  claim detached.can_move(node, parent)
  claim every other in 0..@nodes.size {
    if @is_within(other, node) { not detached.is_within(parent, other) }
  }
}

pub proof fn Shape.is_outside_trees(self, roots: [Size], nodes: [Size], node: Size) {
  require @are_trees(roots, nodes), node < @nodes.size
  require every root in roots { not @is_within(node, root) }
  decreases @depth(node)

  claim not nodes.has(node)

  if @nodes[node].parent is some(parent) { @is_outside_trees(roots, nodes, parent) }
}

pub proof fn Shape.only_leaf_is_within_leaf(self, node: Int, leaf: Int) {
  require 0 <= leaf < @nodes.size, @nodes[leaf].children.size == 0
  decreases @depth(node)

  claim @is_within(node, leaf) == (node == leaf)

  if 0 <= node < @nodes.size and @nodes[node].parent is some(parent) {
    @only_leaf_is_within_leaf(parent, leaf)
  }
}
