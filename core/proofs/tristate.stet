// Carries what's proved about nodes' numbers over to their ids. Nothing here is compiled.
part of tristate

proof fn leaves_by_id<Id: Key + Ordered + Copy + Owned>(tree: Tree<Id>, top: Id, state: State) {
  require tree.has(top), state != :mixed
  claim (tree.shown(top) == state) == tree.all_leaves_show(top, state)

  if tree.ids.number_of(top) is some(node) { tree.selection.shows_its_leaves(node, state) }
}

proof fn described_by_id<Id: Key + Ordered + Copy + Owned>(
  tree: Tree<Id>,
  description: Description<Id>,
) {
  claim tree.is_described_by(description)
    == describes(tree.selection, tree.marks_by_node(description))
}

// No two nodes share a description's entry.
proof fn has_every_mark<Id: Key + Ordered + Copy + Owned>(
  tree: Tree<Id>,
  description: Description<Id>,
) {
  claim mark_count(tree.marks_by_node(description)) <= description.size

  marked = range_list(0, tree.ids.size())
    .filter_map(node => tree.ids.id_at(node))
    .filter(id => description.has(id))
  pigeonhole(marked, id => id, description.keys())
}

// Whether the pairs are just the marks on the first `count` nodes.
spec fn are_pairs_of<Id: Key + Ordered + Copy + Owned>(
  ids: Numbering<Id>,
  node_marks: [Mark?],
  pairs: [(Id, Mark)],
  count: Int,
) -> Bool {
  0 <= count <= ids.size()
    and node_marks.size == ids.size()
    and (every pair in pairs {
      ids.number_of(pair.0) is some(node) and node_marks[node] == pair.1
    })
    and every node in 0..count {
      node_marks[node] is none or any pair in pairs { ids.id_at(node) == pair.0 }
    }
}

// Two trees with the same nodes and the same description show the same everywhere.
pub proof fn Tree.description_decides_states(self, other: Tree<Id>, description: Description<Id>) {
  require @has_same_nodes(other), @is_described_by(description), other.is_described_by(description)
  claim every id: Id { @shown(id) == other.shown(id) }

  described_by_id(self, description)
  prove every node in 0..@ids.size() {
    @selection.states[node] == other.selection.states[node]
  } by {
    @selection.leaves_decide_states(other.selection, node)
  }
}
