// Carries what's proved about nodes' numbers over to their ids. Nothing here is compiled.
part of tristate

proof fn leaves_by_id<Id: Key + Ordered + Copy + Owned>(tree: Tree<Id>, top: Id, state: State) {
  require tree.has(top), state != :mixed
  claim (tree.shown(top) == state) == tree.all_leaves_show(top, state)

  if tree.ids.number_of(top) is some(node) { tree.selection.shows_its_leaves(node, state) }
}

proof fn described_by_id<Id: Key + Ordered + Copy + Owned>(
  tree: Tree<Id>,
  description: Description<Id>,
) {
  claim tree.is_described_by(description)
    == describes(tree.selection, tree.marks_by_node(description))
}

// No two nodes share a description's entry.
proof fn has_every_mark<Id: Key + Ordered + Copy + Owned>(
  tree: Tree<Id>,
  description: Description<Id>,
) {
  claim mark_count(tree.marks_by_node(description)) <= description.size

  marks = tree.marks_by_node(description)
  marked = range_list(0, marks.size).filter(node => marks[node] is not none)
  pigeonhole(marked, node => tree.ids.id_at(node), description.keys().map(id => some(id)))
}

// Whether the pairs are just the marks on the first `count` nodes.
spec fn are_pairs_of<Id: Key + Ordered + Copy + Owned>(
  ids: Numbering<Id>,
  node_marks: [Mark?],
  pairs: [(Id, Mark)],
  count: Int,
) -> Bool {
  0 <= count <= ids.issued_count()
    and node_marks.size == ids.issued_count()
    and (every pair in pairs {
      ids.number_of(pair.0) is some(node) and node_marks[node] == pair.1
    })
    and every node in 0..count {
      node_marks[node] is none or any pair in pairs { ids.id_at(node) == pair.0 }
    }
}

// Two trees with the same nodes and the same description show the same everywhere.
pub proof fn Tree.description_decides_states(self, other: Tree<Id>, description: Description<Id>) {
  require @has_same_nodes(other), @is_described_by(description), other.is_described_by(description)
  claim every id: Id { @shown(id) == other.shown(id) }

  described_by_id(self, description)
  described_by_id(other, description)
  prove every node in 0..@ids.issued_count() {
    @selection.states[node] == other.selection.states[node]
  } by {
    @selection.leaves_decide_states(other.selection, node)
  }
}

proof fn roots_by_id<Id: Key + Ordered + Copy + Owned>(tree: Tree<Id>) {
  claim tree.root_list().all_distinct(id => id)
  claim every id: Id {
    tree.root_list().has(id) == (tree.has(id) and tree.parent_of(id) is none)
  }
}

proof fn children_by_id<Id: Key + Ordered + Copy + Owned>(tree: Tree<Id>, id: Id) {
  claim tree.child_list(id).all_distinct(child => child)
  claim every other: Id {
    tree.child_list(id).has(other) == (tree.parent_of(other) == id)
  }

  claim tree.is_leaf(id) == (tree.has(id) and tree.child_list(id).size == 0)
}

// A node's number, or -1.
spec fn Tree.node_number(self, id: Id) -> Int {
  claim -1 <= result < @ids.issued_count() and (result >= 0) == @has(id)

  @ids.number_of(id) else -1
}

spec fn Tree.id_if_any(self, node: Size?) -> Id? { @ids.id_at(try node) }

// An induction up or down the tree counts by this.
spec fn Tree.depth(self, id: Id) -> Int {
  claim 0 <= result <= @ids.issued_count()

  @selection.shape.depth(@node_number(id))
}

proof fn parent_by_id<Id: Key + Ordered + Copy + Owned>(tree: Tree<Id>, id: Id) {
  claim if tree.parent_of(id) is some(parent) {
    tree.has(parent) and tree.depth(parent) < tree.depth(id) and not tree.is_leaf(parent)
  }

  claim if tree.parent_of(id) is some(parent) {
    tree.shown(parent) == :mixed or tree.shown(parent) == tree.shown(id)
  }
}

proof fn state_by_id<Id: Key + Ordered + Copy + Owned>(tree: Tree<Id>, id: Id, state: State) {
  require tree.has(id), state != :mixed

  claim if tree.is_leaf(id) {
    tree.shown(id) != :mixed
  } else {
    (tree.shown(id) == state) == every child in tree.child_list(id) { tree.shown(child) == state }
  }

  node = tree.node_number(id)
  if not tree.is_leaf(id) { tree.selection.shows_its_children(node, state) }
}

// If a tree has the top part of another, and its leaves show what they do there, so do all its
// nodes.
proof fn same_leaves_show_alike<Id: Key + Ordered + Copy + Owned>(
  original: Tree<Id>,
  tree: Tree<Id>,
  id: Id,
) {
  require tree.has(id)
  require every other: Id {
    if tree.is_leaf(other) {
      tree.shown(other) == original.shown(other)
    } else if tree.has(other) {
      original.has(other)
        and not original.is_leaf(other)
        and tree.child_list(other) == original.child_list(other)
    }
  }

  decreases tree.ids.issued_count() - tree.depth(id)

  claim tree.shown(id) == original.shown(id)

  if not tree.is_leaf(id) {
    prove every child in tree.child_list(id) { tree.shown(child) == original.shown(child) } by {
      same_leaves_show_alike(original, tree, child)
    }

    state_by_id(tree, id, :checked)
    state_by_id(tree, id, :unchecked)
    state_by_id(original, id, :checked)
    state_by_id(original, id, :unchecked)
  }
}

proof fn included_by_id<Id: Key + Ordered + Copy + Owned>(
  tree: Tree<Id>,
  id: Id,
  description: Description<Id>,
) {
  require tree.has(id)

  claim tree.is_included_by(id, description)
    == if description.get(id) is some(mark) {
      mark == :include
    } else {
      tree.parent_of(id) is some(parent) and tree.is_included_by(parent, description)
    }
}

proof fn exported_by_id<Id: Key + Ordered + Copy + Owned>(
  tree: Tree<Id>,
  description: Description<Id>,
  id: Id,
) {
  require tree.exports(description), tree.has(id)
  claim tree.is_included_by(id, description) == tree.is_exported(id)

  fewest.picked_marks_include(tree.selection, tree.marks_by_node(description), tree.node_number(id))
}

// Whether these ids are new, and can join a list in this state without changing any box.
spec fn Tree.can_gain(self, parent: Size?, arrivals: [Id], is_checked: Bool) -> Bool {
  @ids.are_new(arrivals)
    and if parent is some(node) {
      @ids.has_id_at(node)
        and (arrivals.size == 0
          or @selection.states.get(node)
            != if is_checked { State.unchecked } else { State.checked })
    } else {
      not is_checked
    }
}

// Whether this is an earlier tree with some new leaves at the end of one list.
spec fn Tree.has_gained(
  self,
  before: Tree<Id>,
  parent: Id?,
  arrivals: [Id],
  is_checked: Bool,
) -> Bool {
  @root_list() == list_after_gain(before.root_list(), arrivals, parent is none) and every id: Id {
    @is_listed(id) == (parent == id or before.is_listed(id))
      and @child_list(id) == list_after_gain(before.child_list(id), arrivals, parent == id)
      and if arrivals.has(id) {
        @shown(id) == State.of(is_checked) and @parent_of(id) == parent
      } else {
        @shown(id) == before.shown(id) and @parent_of(id) == before.parent_of(id)
      }
  }
}

spec fn list_after_gain<T: Exact>(list: [T], arrivals: [T], is_destination: Bool) -> [T] {
  if is_destination { list + arrivals } else { list }
}

proof fn gained_by_id<Id: Key + Ordered + Copy + Owned>(
  before: Tree<Id>,
  tree: Tree<Id>,
  parent: Size?,
  arrivals: [Id],
  is_checked: Bool,
) {
  spec first = before.ids.issued_count()
  spec parent_id = before.id_if_any(parent)
  spec root_count = if parent is none { arrivals.size } else { 0 }

  require before.can_gain(parent, arrivals, is_checked)
  require tree.ids.issued_count() == first + arrivals.size
  require every at, id in arrivals { tree.ids.id_at(first + at) == id }
  require is_extended(tree.root_nodes, before.root_nodes, first, root_count)
  require every node, links in tree.selection.shape.nodes {
    if node < first {
      was = before.selection.shape.nodes[node]
      child_count = if parent == node { arrivals.size } else { 0 }
      tree.ids.id_at(node) == before.ids.id_at(node)
        and tree.selection.states[node] == before.selection.states[node]
        and tree.listed[node] == (parent == node or before.listed[node])
        and links.parent == was.parent
        and is_extended(links.children, was.children, first, child_count)
    } else {
      tree.selection.states[node] == State.of(is_checked)
        and not tree.listed[node]
        and links.parent == parent
    }
  }

  claim tree.has_gained(before, parent_id, arrivals, is_checked)

  prove every id: Id {
    arrivals.has(id) or tree.ids.number_of(id) == before.ids.number_of(id)
  }

  prove tree.root_list() == list_after_gain(before.root_list(), arrivals, parent is none)
  prove every id: Id {
    tree.child_list(id) == list_after_gain(before.child_list(id), arrivals, parent_id == id)
  }
}
