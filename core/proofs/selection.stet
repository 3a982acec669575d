// Why a Selection's tallies and states stay right. Nothing here is compiled.
part of selection

pub spec fn count_showing(states: [State], nodes: [Size], state: State) -> Int {
  nodes.count(node => states.get(node) == state)
}

pub spec fn is_tally_of(states: [State], nodes: [Size], tally: Tally) -> Bool {
  tally.unchecked == count_showing(states, nodes, :unchecked)
    and tally.mixed == count_showing(states, nodes, :mixed)
    and tally.checked == count_showing(states, nodes, :checked)
}

spec fn is_tally_of_children(shape: Shape, states: [State], node: Int, tally: Tally) -> Bool {
  0 <= node < shape.nodes.size
    and states.size == shape.nodes.size
    and is_tally_of(states, shape.nodes[node].children, tally)
}

spec fn tallies_are_right(shape: Shape, states: [State], tallies: [Tally]) -> Bool {
  states.size == shape.nodes.size
    and tallies.size == shape.nodes.size
    and every node in 0..shape.nodes.size {
      is_tally_of_children(shape, states, node, tallies[node])
    }
}

// A parent is checked if it has no child that isn't, and likewise unchecked.
spec fn follows_tally(state: State, tally: Tally) -> Bool {
  (state == :checked) == (tally.unchecked == 0 and tally.mixed == 0)
    and (state == :unchecked) == (tally.checked == 0 and tally.mixed == 0)
}

spec fn states_follow_tallies(shape: Shape, states: [State], tallies: [Tally]) -> Bool {
  states.size == shape.nodes.size
    and tallies.size == shape.nodes.size
    and every node in 0..shape.nodes.size {
      if shape.nodes[node].children.size == 0 {
        states[node] != :mixed
      } else {
        follows_tally(states[node], tallies[node])
      }
    }
}

spec fn children_show(shape: Shape, states: [State], node: Int, state: State) -> Bool {
  0 <= node < shape.nodes.size
    and states.size == shape.nodes.size
    and every child in shape.nodes[node].children { states[child] == state }
}

// Whether a tally counts all of a node's children as being in one state.
spec fn is_full(shape: Shape, node: Int, tally: Tally, state: State) -> Bool {
  links = shape.nodes.get(node) else return false
  tally.unchecked == (if state == :unchecked { links.children.size } else { 0 })
    and tally.mixed == (if state == :mixed { links.children.size } else { 0 })
    and tally.checked == (if state == :checked { links.children.size } else { 0 })
}

// The children of a node that isn't mixed show what it does.
spec fn reaches_down(shape: Shape, states: [State]) -> Bool {
  states.size == shape.nodes.size and every node in 0..shape.nodes.size {
    states[node] == :mixed or children_show(shape, states, node, states[node])
  }
}

// A tally stays right if its node has the same children, in the same states.
proof fn kept_tallies(earlier: Shape, before: [State], shape: Shape, states: [State]) {
  claim every node in 0..min(earlier.nodes.size, shape.nodes.size) {
    children = shape.nodes[node].children
    if children == earlier.nodes[node].children
        and every child in children { states.get(child) == before.get(child) } {
      has_same_counts(states, children, before, earlier.nodes[node].children)
    }
  }
}

// New children add to their own state's count in their parent's tally, and to no other.
proof fn extended_tally(
  earlier: Shape,
  before: [State],
  shape: Shape,
  states: [State],
  parent: Size,
  count: Size,
  added: State,
) {
  require shape.extends(earlier, parent, count), before.size == earlier.nodes.size
  require states.size == shape.nodes.size, states[..before.size] == before
  require every node in before.size..states.size { states[node] == added }

  spec kept = earlier.nodes[parent].children
  spec children = shape.nodes[parent].children

  claim every state: State {
    count_showing(states, children, state)
      == count_showing(before, kept, state) + if state == added { count } else { 0 }
  }

  prove children == kept + children[kept.size..]
}

spec fn has_same_counts(
  states: [State],
  nodes: [Size],
  others: [State],
  other_nodes: [Size],
) -> Bool {
  count_showing(states, nodes, :unchecked) == count_showing(others, other_nodes, :unchecked)
    and count_showing(states, nodes, :mixed) == count_showing(others, other_nodes, :mixed)
    and count_showing(states, nodes, :checked) == count_showing(others, other_nodes, :checked)
}

proof fn count_with_one_changed(
  states: [State],
  nodes: [Size],
  node: Size,
  was: State,
  state: State,
) {
  require nodes.all_distinct(each => each), nodes.has(node), node < states.size
  claim count_showing(states, nodes, state) - Int(states[node] == state)
    == count_showing(states.with_item_at(node, was), nodes, state) - Int(was == state)
}

// A child's change from `was` moves one count in its parent's tally, and no other.
proof fn one_child_changes(
  shape: Shape,
  states: [State],
  tallies: [Tally],
  child: Size,
  was: State,
) {
  require child < shape.nodes.size, states.size == shape.nodes.size
  require tallies_are_right(shape, states.with_item_at(child, was), tallies)

  claim every node, links in shape.nodes {
    if shape.nodes[child].parent == node {
      is_moved_tally(states, links.children, tallies[node], was, states[child])
    } else {
      is_tally_of(states, links.children, tallies[node])
    }
  }

  kept_tallies(shape, states.with_item_at(child, was), shape, states)
  if shape.nodes[child].parent is some(parent) {
    siblings = shape.nodes[parent].children
    count_with_one_changed(states, siblings, child, was, :unchecked)  // The other two are alike.
  }
}

spec fn is_moved_tally(
  states: [State],
  nodes: [Size],
  tally: Tally,
  from: State,
  to: State,
) -> Bool {
  count_showing(states, nodes, :unchecked)
      == tally.unchecked - Int(from == :unchecked) + Int(to == :unchecked)
    and count_showing(states, nodes, :mixed)
      == tally.mixed - Int(from == :mixed) + Int(to == :mixed)
    and count_showing(states, nodes, :checked)
      == tally.checked - Int(from == :checked) + Int(to == :checked)
}

proof fn count_after_move(states: [State], nodes: [Size], node: Size, joins: Bool, state: State) {
  require nodes.all_distinct(each => each), node < states.size
  claim count_showing(states, list_after_move(nodes, node, joins), state)
    == count_showing(states, nodes, state)
      + if states[node] == state { Int(joins) - Int(nodes.has(node)) } else { 0 }
}

// A move takes one count from the old parent's tally, and adds one to the new parent's.
proof fn moved_tallies(before: Shape, shape: Shape, states: [State], node: Size, parent: Size?) {
  require shape.has_moved(before, node, parent), states.size == shape.nodes.size, node < states.size

  claim every other, links in shape.nodes {
    change = Int(parent == other) - Int(before.nodes[node].parent == other)
    every state: State {
      count_showing(states, links.children, state)
        == count_showing(states, before.nodes[other].children, state)
          + if states[node] == state { change } else { 0 }
    }
  } by {
    count_after_move(states, before.nodes[other].children, node, parent == other, :unchecked)
    count_after_move(states, before.nodes[other].children, node, parent == other, :mixed)
    count_after_move(states, before.nodes[other].children, node, parent == other, :checked)
  }
}

proof fn full_tally(shape: Shape, states: [State], node: Int, tally: Tally, state: State) {
  require children_show(shape, states, node, state)
  claim is_tally_of_children(shape, states, node, tally) == is_full(shape, node, tally, state)
}

proof fn uniform_tallies(shape: Shape, states: [State], tallies: [Tally]) {
  require tallies_are_right(shape, states, tallies), reaches_down(shape, states)
  claim every node in 0..shape.size() {
    states[node] == :mixed or is_full(shape, node, tallies[node], states[node])
  }
}

// Whether each node within `top` that shows what it does passes that on to its children.
spec fn fills_children(shape: Shape, states: [State], top: Int) -> Bool {
  0 <= top < states.size and every node, state in states {
    if shape.is_within(node, top) and state == states[top] {
      children_show(shape, states, node, state)
    }
  }
}

proof fn fills_subtree(shape: Shape, states: [State], top: Int) {
  require states.size == shape.size(), fills_children(shape, states, top)

  claim every node in 0..shape.size() {
    if shape.is_within(node, top) { states[node] == states[top] }
  } by {
    fills_node(shape, states, top, node)
  }
}

proof fn fills_node(shape: Shape, states: [State], top: Int, node: Int) {
  require states.size == shape.size(), fills_children(shape, states, top)
  require 0 <= node < shape.size(), shape.is_within(node, top)
  decreases shape.depth(node)

  claim states[node] == states[top]

  if node != top and shape.nodes[node].parent is some(parent) {
    fills_node(shape, states, top, parent)
  }
}

// After a subtree is filled, the only tally that's out of date is its parent's.
proof fn filled_tallies(
  shape: Shape,
  before: [State],
  tallies_before: [Tally],
  states: [State],
  tallies: [Tally],
  top: Int,
) {
  require tallies_are_right(shape, before, tallies_before),
    states_follow_tallies(shape, before, tallies_before)
  require states.size == shape.size(),
    tallies.size == shape.size(),
    0 <= top < shape.size(),
    states[top] != :mixed
  require every node in 0..shape.size() {
    if shape.is_within(node, top) {
      states[node] == states[top] and is_full(shape, node, tallies[node], states[top])
    } else {
      states[node] == before[node] and tallies[node] == tallies_before[node]
    }
  }

  claim states_follow_tallies(shape, states, tallies)
  claim tallies_are_right(shape, states.with_item_at(top, before[top]), tallies)

  stale = states.with_item_at(top, before[top])
  kept_tallies(shape, before, shape, stale)
  prove every node in 0..shape.size() {
    is_tally_of_children(shape, stale, node, tallies[node])
  } by {
    if shape.is_within(node, top) { full_tally(shape, stale, node, tallies[node], states[top]) }
  }
}

// A node is in a state other than mixed exactly when all its children are.
pub proof fn Selection.shows_its_children(self, node: Int, state: State) {
  require 0 <= node < @shape.size(), not @shape.is_leaf(node), state != :mixed

  spec links = @shape.nodes[node]

  claim (@states[node] == state) == every child in links.children { @states[child] == state }
}

proof fn has_other_leaf(selection: Selection, node: Int, state: State) {
  spec shape = selection.shape

  require 0 <= node < shape.size(), state != :mixed, selection.states[node] != state
  decreases shape.size() - shape.depth(node)

  claim any leaf in 0..shape.size() {
    shape.is_leaf(leaf) and shape.is_within(leaf, node) and selection.states[leaf] != state
  }

  if not shape.is_leaf(node) {
    children = shape.nodes[node].children
    if children.first_where(each => selection.states[each] != state) is some(child) {
      has_other_leaf(selection, child, state)
      prove every leaf in 0..shape.size() {
        if shape.is_within(leaf, child) { shape.is_within(leaf, node) }
      } by {
        shape.within_child_is_within_parent(leaf, child, node)
      }
    }
  }
}

pub proof fn Selection.leaves_decide_states(self, other: Selection, node: Int) {
  require @shape == other.shape, 0 <= node < @shape.size()
  require every leaf in 0..@shape.size() {
    if @shape.is_leaf(leaf) {
      (@states[leaf] == :checked) == (other.states[leaf] == :checked)
    }
  }

  claim @states[node] == other.states[node]

  @shows_its_leaves(node, :checked)
  @shows_its_leaves(node, :unchecked)
  other.shows_its_leaves(node, :checked)
  other.shows_its_leaves(node, :unchecked)
}
