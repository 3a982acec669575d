// Carries what's proved about nodes' numbers over to their ids. Nothing here is compiled.
part of tristate

proof fn leaves_by_id<Id: Key + Ordered + Copy + Owned>(tree: Tree<Id>, top: Id, state: State) {
  require tree.has(top), state != :mixed
  claim (tree.shown(top) == state) == tree.all_leaves_show(top, state)

  if tree.ids.number_of(top) is some(node) { tree.selection.shows_its_leaves(node, state) }
}

proof fn described_by_id<Id: Key + Ordered + Copy + Owned>(
  tree: Tree<Id>,
  description: Description<Id>,
) {
  claim tree.is_described_by(description)
    == describes(tree.selection, tree.marks_by_node(description))
}

// No two nodes share a description's entry.
proof fn has_every_mark<Id: Key + Ordered + Copy + Owned>(
  tree: Tree<Id>,
  description: Description<Id>,
) {
  claim mark_count(tree.marks_by_node(description)) <= description.size

  marks = tree.marks_by_node(description)
  marked = range_list(0, marks.size).filter(node => marks[node] is not none)
  pigeonhole(marked, node => tree.ids.id_at(node), description.keys().map(id => some(id)))
}

// Whether the pairs are just the marks on the first `count` nodes.
spec fn are_pairs_of<Id: Key + Ordered + Copy + Owned>(
  ids: Numbering<Id>,
  node_marks: [Mark?],
  pairs: [(Id, Mark)],
  count: Int,
) -> Bool {
  0 <= count <= ids.issued_count()
    and node_marks.size == ids.issued_count()
    and (every pair in pairs {
      ids.number_of(pair.0) is some(node) and node_marks[node] == pair.1
    })
    and every node in 0..count {
      node_marks[node] is none or any pair in pairs { ids.id_at(node) == pair.0 }
    }
}

// Two trees with the same nodes and the same description show the same everywhere.
pub proof fn Tree.description_decides_states(self, other: Tree<Id>, description: Description<Id>) {
  require @has_same_nodes(other), @is_described_by(description), other.is_described_by(description)
  claim every id: Id { @shown(id) == other.shown(id) }

  described_by_id(self, description)
  described_by_id(other, description)
  prove every node in 0..@ids.issued_count() {
    @selection.states[node] == other.selection.states[node]
  } by {
    @selection.leaves_decide_states(other.selection, node)
  }
}

proof fn roots_by_id<Id: Key + Ordered + Copy + Owned>(tree: Tree<Id>) {
  claim tree.root_list().all_distinct(id => id)
  claim every id: Id {
    tree.root_list().has(id) == (tree.has(id) and tree.parent_of(id) is none)
  }
}

proof fn children_by_id<Id: Key + Ordered + Copy + Owned>(tree: Tree<Id>, id: Id) {
  claim tree.child_list(id).all_distinct(child => child)
  claim every other: Id {
    tree.child_list(id).has(other) == (tree.parent_of(other) == id)
  }

  claim tree.is_leaf(id) == (tree.has(id) and tree.child_list(id).size == 0)
}

// A node's number, or -1.
spec fn Tree.node_number(self, id: Id) -> Int {
  claim -1 <= result < @ids.issued_count() and (result >= 0) == @has(id)

  @ids.number_of(id) else -1
}

// An induction up or down the tree counts by this.
spec fn Tree.depth(self, id: Id) -> Int {
  claim 0 <= result <= @ids.issued_count()

  @selection.shape.depth(@node_number(id))
}

proof fn parent_by_id<Id: Key + Ordered + Copy + Owned>(tree: Tree<Id>, id: Id) {
  claim if tree.parent_of(id) is some(parent) {
    tree.has(parent) and tree.depth(parent) < tree.depth(id) and not tree.is_leaf(parent)
  }

  claim if tree.parent_of(id) is some(parent) {
    tree.shown(parent) == :mixed or tree.shown(parent) == tree.shown(id)
  }
}

proof fn state_by_id<Id: Key + Ordered + Copy + Owned>(tree: Tree<Id>, id: Id, state: State) {
  require tree.has(id), state != :mixed

  claim if tree.is_leaf(id) {
    tree.shown(id) != :mixed
  } else {
    (tree.shown(id) == state) == every child in tree.child_list(id) { tree.shown(child) == state }
  }

  node = tree.node_number(id)
  if not tree.is_leaf(id) { tree.selection.shows_its_children(node, state) }
}

proof fn included_by_id<Id: Key + Ordered + Copy + Owned>(
  tree: Tree<Id>,
  id: Id,
  description: Description<Id>,
) {
  require tree.has(id)

  claim tree.is_included_by(id, description)
    == if description.get(id) is some(mark) {
      mark == :include
    } else {
      tree.parent_of(id) is some(parent) and tree.is_included_by(parent, description)
    }
}

proof fn exported_by_id<Id: Key + Ordered + Copy + Owned>(
  tree: Tree<Id>,
  description: Description<Id>,
  id: Id,
) {
  require tree.exports(description), tree.has(id)
  claim tree.is_included_by(id, description) == tree.is_exported(id)

  fewest.picked_marks_include(tree.selection, tree.marks_by_node(description), tree.node_number(id))
}
