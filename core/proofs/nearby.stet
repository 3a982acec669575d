// Why a search's bounds are right. Nothing here is compiled.
part of nearby

spec fn Bounds.has(self, value: Int) -> Bool { @low <= value <= @high }

spec fn are_known(selection: Selection, known: Known) -> Bool {
  every node, bounds in known { bounds.has(margin_of(selection, node)) }
}

spec fn is_mixed(selection: Selection, node: Int) -> Bool {
  0 <= node < selection.shape.nodes.size and selection.states.get(node) == State.mixed
}

// Of a node's first `count` children, those that aren't mixed vote for their states.
proof fn votes_follow_states(selection: Selection, node: Int, count: Int) {
  require 0 <= node < selection.shape.size(),
    0 <= count <= selection.shape.nodes[node].children.size
  decreases count

  spec children = selection.shape.nodes[node].children[..count]
  spec settled = count_showing(selection.states, children, :checked)
    - count_showing(selection.states, children, :unchecked)
  spec mixed = count_showing(selection.states, children, :mixed)

  claim settled - mixed <= child_votes(selection, node)[..count].sum() <= settled + mixed

  if count > 0 {
    votes_follow_states(selection, node, count - 1)
    fewest.margin_follows_state(selection, children[count - 1])
  }
}
