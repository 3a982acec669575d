// Why a compacted tree looks like the one that it replaces. Nothing here is compiled.
part of tristate

spec fn Tree.is_among(self, id: Id, nodes: [Size]) -> Bool {
  @ids.number_of(id) is some(node) and nodes.has(node)
}

// Whether this tree has the original's roots, and the lists of just the nodes that are done.
spec fn Tree.has_copied(self, original: Tree<Id>, done: [Size]) -> Bool {
  @root_list() == original.root_list() and every id: Id {
    has_arrived = original.has(id)
      and if original.parent_of(id) is some(parent) { original.is_among(parent, done) }
    @has(id) == has_arrived
      and (not has_arrived or @parent_of(id) == original.parent_of(id))
      and if original.is_among(id, done) {
        @is_listed(id) == original.is_listed(id) and @child_list(id) == original.child_list(id)
      } else {
        not @is_listed(id) and @child_list(id).size == 0
      }
  }
}

proof fn next_list_can_load<Id: Key + Ordered + Copy + Owned>(
  original: Tree<Id>,
  tree: Tree<Id>,
  order: [Size],
  at: Int,
) {
  require original.selection.shape.is_top_down(order), 0 <= at < order.size
  require tree.has_copied(original, order[..at])

  claim if original.ids.id_at(order[at]) is some(id) {
    tree.is_leaf(id)
      and original.child_list(id).all_distinct(child => child)
      and every child in original.child_list(id) { not tree.has(child) }
  }

  if original.ids.id_at(order[at]) is some(id) { children_by_id(original, id) }
}

proof fn one_more_copied<Id: Key + Ordered + Copy + Owned>(
  original: Tree<Id>,
  before: Tree<Id>,
  tree: Tree<Id>,
  order: [Size],
  at: Int,
) {
  require original.selection.shape.is_top_down(order), 0 <= at < order.size
  require before.has_copied(original, order[..at]), tree.root_list() == before.root_list()
  require if original.ids.id_at(order[at]) is some(next) and original.is_listed(next) {
    tree.child_list(next) == original.child_list(next) and every id: Id {
      tree.is_listed(id) == (id == next or before.is_listed(id))
        and (id == next or tree.child_list(id) == before.child_list(id))
        and if original.child_list(next).has(id) {
          tree.has(id) and tree.parent_of(id) == next
        } else {
          tree.has(id) == before.has(id) and tree.parent_of(id) == before.parent_of(id)
        }
    }
  } else {
    identical(tree, before)
  }

  claim tree.has_copied(original, order[..at + 1])

  if original.ids.id_at(order[at]) is some(next) { children_by_id(original, next) }
  prove every id: Id {
    original.is_among(id, order[..at + 1])
      == (original.is_among(id, order[..at]) or original.ids.id_at(order[at]) == id)
  }
}

proof fn all_are_copied<Id: Key + Ordered + Copy + Owned>(
  original: Tree<Id>,
  tree: Tree<Id>,
  order: [Size],
) {
  require original.selection.shape.is_top_down(order), tree.has_copied(original, order)
  claim tree.has_same_lists(original)

  prove every id: Id {
    tree.has(id) == original.has(id) and tree.is_leaf(id) == original.is_leaf(id)
  }
}

// Whether the leaves among the original's first `count` nodes show what they do there, and the
// other leaves are unchecked.
spec fn Tree.shows_first_leaves(self, original: Tree<Id>, count: Int) -> Bool {
  every id: Id {
    if original.is_leaf(id) {
      @shown(id) == State.of(original.node_number(id) < count and original.shown(id) == :checked)
    }
  }
}

proof fn one_more_leaf<Id: Key + Ordered + Copy + Owned>(
  original: Tree<Id>,
  blank: Tree<Id>,
  before: Tree<Id>,
  tree: Tree<Id>,
  node: Size,
) {
  require blank.has_same_lists(original), before.has_same_nodes(blank)
  require before.shows_first_leaves(original, node)
  require if original.ids.id_at(node) is some(leaf)
      and original.is_leaf(leaf)
      and original.shown(leaf) == :checked {
    tree.is_filled(before, leaf, :checked)
  } else {
    identical(tree, before)
  }

  claim tree.shows_first_leaves(original, node + 1)

  if original.ids.id_at(node) is some(leaf) and original.is_leaf(leaf) {
    prove every id: Id { tree.is_within(id, leaf) == (id == leaf) } by {
      tree.selection.shape.only_leaf_is_within_leaf(tree.node_number(id), tree.node_number(leaf))
    }
  }
}

proof fn copy_looks_alike<Id: Key + Ordered + Copy + Owned>(
  original: Tree<Id>,
  blank: Tree<Id>,
  tree: Tree<Id>,
) {
  require blank.has_same_lists(original), tree.has_same_nodes(blank), tree.is_listed_like(blank)
  require tree.shows_first_leaves(original, original.ids.issued_count())
  claim tree.looks_like(original)

  prove every id: Id {
    if tree.has(id) { tree.shown(id) == original.shown(id) }
  } by {
    same_leaves_show_alike(original, tree, id)
  }
}
