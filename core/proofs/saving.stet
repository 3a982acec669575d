// Why reopening gives back the nodes that were saved. Nothing here is compiled.
part of tristate

// Whether the leaves that are checked are just those within these nodes.
spec fn Tree.has_checked(self, tops: [Id]) -> Bool {
  every id: Id {
    if @is_leaf(id) {
      (@shown(id) == :checked) == any top in tops { @is_within(id, top) }
    }
  }
}

spec fn Tree.has_mixed_parents(self, saved: Saved<Id>, count: Int) -> Bool {
  every at, branch in saved.branches {
    if at < count { branch.children.size > 0 and @shown(branch.parent) == :mixed }
  }
}

// Whether these are the branches and checked leaves to save, among just the nodes that are done.
spec fn Tree.has_saved(self, branches: [Branch<Id>], checked: [Id], done: [Size]) -> Bool {
  opaque

  @are_branches(branches) and checked.all_distinct(id => id) and every id: Id {
    is_done = @ids.number_of(id) is some(node) and done.has(node)
    has_branch(branches, id, branches.size) == (is_done and @shown(id) == :mixed)
      and checked.has(id) == (is_done and @saves_as_checked(id))
  }
}

proof fn saved_by_number<Id: Key + Ordered + Copy + Owned>(tree: Tree<Id>, node: Size) {
  require node < tree.ids.issued_count()

  spec parent = tree.selection.shape.nodes[node].parent

  claim if tree.ids.id_at(node) is some(id) {
    tree.node_number(id) == node
      and tree.shown(id) == tree.selection.states[node]
      and tree.saves(id)
        == (if parent is some(its) { tree.selection.states[its] == :mixed } else { true })
      and (tree.saves(id) or tree.shown(id) != :mixed)
  } else {
    tree.selection.states[node] == :unchecked
  }
}

// A node's turn saves a branch, a checked leaf or nothing.
proof fn one_more_saved<Id: Key + Ordered + Copy + Owned>(
  tree: Tree<Id>,
  branches: [Branch<Id>],
  checked: [Id],
  order: [Size],
  at: Int,
) {
  require tree.selection.shape.is_top_down(order), 0 <= at < order.size
  require tree.has_saved(branches, checked, order[..at])

  spec done = order[..at + 1]
  spec next = tree.ids.id_at(order[at])

  claim every branch: Branch<Id> {
    if next == branch.parent
        and tree.shown(branch.parent) == :mixed
        and branch.children == tree.child_list(branch.parent) {
      tree.has_saved(branches + [branch], checked, done)
    }
  } by {
    saved_by_number(tree, order[at])
    has_one_more_branch(branches, branch)
  }

  claim if next is some(id) and tree.saves_as_checked(id) {
    tree.has_saved(branches, checked + [id], done)
  }

  claim (next is some(id) and (tree.shown(id) == :mixed or tree.saves_as_checked(id)))
    or tree.has_saved(branches, checked, done)

  tree.selection.shape.place_in_order(order, at)
}

proof fn has_one_more_branch<Id: Key + Ordered + Copy + Owned>(
  branches: [Branch<Id>],
  branch: Branch<Id>,
) {
  claim every id: Id {
    every count in 0..=branches.size {
      has_branch(branches + [branch], id, count) == has_branch(branches, id, count)
    }
  }

  claim every id: Id {
    has_branch(branches + [branch], id, branches.size + 1)
      == (id == branch.parent or has_branch(branches, id, branches.size))
  }
}

proof fn all_are_saved<Id: Key + Ordered + Copy + Owned>(
  tree: Tree<Id>,
  branches: [Branch<Id>],
  checked: [Id],
  done: [Size],
) {
  require tree.has_saved(branches, checked, done)
  require every node in 0..tree.ids.issued_count() { done.has(node) }

  claim every id: Id {
    has_branch(branches, id, branches.size) == (tree.shown(id) == :mixed)
  }

  claim every id: Id { checked.has(id) == tree.saves_as_checked(id) }
}

proof fn one_more_branch<Id: Key + Ordered + Copy + Owned>(
  before: Tree<Id>,
  tree: Tree<Id>,
  saved: Saved<Id>,
  at: Int,
) {
  require 0 <= at < saved.branches.size

  spec branch = saved.branches[at]

  require before.has_loaded(saved, at), before.child_list(branch.parent).size == 0
  require tree.root_list() == before.root_list(), tree.child_list(branch.parent) == branch.children
  require every id: Id { tree.has(id) == (before.has(id) or branch.children.has(id)) }
  require every id: Id {
    tree.is_listed(id) == (id == branch.parent or before.is_listed(id))
  }

  require every id: Id {
    id == branch.parent or tree.child_list(id) == before.child_list(id)
  }

  claim tree.has_loaded(saved, at + 1)
}

proof fn one_more_check<Id: Key + Ordered + Copy + Owned>(
  before: Tree<Id>,
  tree: Tree<Id>,
  checked: [Id],
  at: Int,
) {
  require 0 <= at < checked.size, before.has_checked(checked[..at])
  require tree.is_filled(before, checked[at], :checked)
  claim tree.has_checked(checked[..at + 1])
}

proof fn same_nodes_of<Id: Key + Ordered + Copy + Owned>(
  loaded: Tree<Id>,
  tree: Tree<Id>,
  saved: Saved<Id>,
) {
  require loaded.has_nodes_of(saved), tree.has_same_nodes(loaded), tree.is_listed_like(loaded)
  claim tree.has_nodes_of(saved)
}

// If only leaves were named, then just those are checked.
proof fn checked_leaves<Id: Key + Ordered + Copy + Owned>(tree: Tree<Id>, checked: [Id], id: Id) {
  require tree.has_checked(checked), tree.is_leaf(id), every top in checked { tree.is_leaf(top) }
  claim tree.shown(id) == State.of(checked.has(id))

  prove every top in checked { tree.is_within(id, top) == (id == top) } by {
    tree.selection.shape.only_leaf_is_within_leaf(tree.node_number(id), tree.node_number(top))
  }
}

proof fn from_saved_shows_data<Id: Key + Ordered + Copy + Owned>(saved: Saved<Id>, tree: Tree<Id>) {
  require saved.is_tree(), tree.has_nodes_of(saved), tree.has_checked(saved.checked)
  require tree.has_mixed_parents(saved, saved.branches.size)
  claim every id: Id { tree.shown(id) == saved.shown(id) }

  prove every top in saved.checked { tree.is_leaf(top) } by { leaves_by_id(tree, top, :checked) }

  prove every id: Id { tree.shown(id) == saved.shown(id) } by {
    if tree.is_leaf(id) { checked_leaves(tree, saved.checked, id) }
  }
}

// What a saved tree says of one id, in its roots and its first `count` branches.
proof fn place_in_saved<Id: Key + Ordered + Copy + Owned>(
  original: Tree<Id>,
  saved: Saved<Id>,
  id: Id,
  count: Int,
) {
  require original.is_saved_as(saved), 0 <= count <= saved.branches.size

  claim saved.gives_children(id, count)
    == (has_branch(saved.branches, id, count) and not original.is_leaf(id))
  claim saved.has_node(id, count)
    == (original.has(id)
      and if original.parent_of(id) is some(parent) { has_branch(saved.branches, parent, count) })

  prove every branch in saved.branches {
    (branch.children.size == 0) == original.is_leaf(branch.parent)
      and branch.children.has(id) == (original.parent_of(id) == branch.parent)
  } by {
    children_by_id(original, branch.parent)
  }
}

proof fn saved_is_tree<Id: Key + Ordered + Copy + Owned>(original: Tree<Id>, saved: Saved<Id>) {
  require original.is_saved_as(saved)
  claim saved.is_tree()

  prove every at in 0..saved.branches.size { saved.can_load_branch(at) } by {
    branch = saved.branches[at]
    place_in_saved(original, saved, branch.parent, at)
    children_by_id(original, branch.parent)
    prove every child in branch.children { not saved.has_node(child, at) } by {
      place_in_saved(original, saved, child, at)
    }
  }

  prove every id in saved.checked { saved.has_node(id, saved.branches.size) } by {
    place_in_saved(original, saved, id, saved.branches.size)
  }
}

// This is `is_reopened` without the states.
spec fn Tree.has_saved_nodes(self, original: Tree<Id>) -> Bool {
  every id: Id {
    @has(id) == original.saves(id)
      and if @has(id) {
        @is_leaf(id) == (original.shown(id) != :mixed)
          and (@is_leaf(id) or @child_list(id) == original.child_list(id))
      }
  }
}

proof fn reopened_has_same_parent<Id: Key + Ordered + Copy + Owned>(
  original: Tree<Id>,
  tree: Tree<Id>,
  id: Id,
) {
  require tree.has_saved_nodes(original), tree.root_list() == original.root_list(), tree.has(id)
  claim tree.parent_of(id) == original.parent_of(id)

  roots_by_id(original)
  if tree.parent_of(id) is some(parent) { children_by_id(original, parent) }
}

proof fn from_saved_is_reopened<Id: Key + Ordered + Copy + Owned>(
  original: Tree<Id>,
  saved: Saved<Id>,
  tree: Tree<Id>,
) {
  require original.is_saved_as(saved), tree.has_nodes_of(saved), tree.has_checked(saved.checked)
  claim tree.is_reopened(original)

  prove every id: Id {
    tree.has(id) == original.saves(id)
      and if tree.has(id) {
        tree.is_leaf(id) == (original.shown(id) != :mixed)
          and (tree.is_leaf(id) or tree.child_list(id) == original.child_list(id))
      }
  } by {
    place_in_saved(original, saved, id, saved.branches.size)
  }

  prove every id: Id {
    if tree.is_leaf(id) { tree.shown(id) == original.shown(id) }
  } by {
    checked_leaves(tree, saved.checked, id)
  }

  prove every id: Id {
    if tree.has(id) {
      tree.shown(id) == original.shown(id) and tree.parent_of(id) == original.parent_of(id)
    }
  } by {
    reopened_has_same_parent(original, tree, id)
    same_leaves_show_alike(original, tree, id)
  }
}

proof fn saved_parents_are_mixed<Id: Key + Ordered + Copy + Owned>(
  original: Tree<Id>,
  saved: Saved<Id>,
  tree: Tree<Id>,
) {
  require original.is_saved_as(saved), tree.is_reopened(original)
  claim tree.has_mixed_parents(saved, saved.branches.size)
}

proof fn reopened_votes_alike<Id: Key + Ordered + Copy + Owned>(
  original: Tree<Id>,
  tree: Tree<Id>,
  id: Id,
) {
  require tree.is_reopened(original), tree.has(id)
  decreases tree.ids.issued_count() - tree.depth(id)

  spec margin = fewest.margin_of(tree.selection, tree.node_number(id))
  spec original_margin = fewest.margin_of(original.selection, original.node_number(id))

  claim fewest.vote(margin) == fewest.vote(original_margin)
  claim tree.shown(id) != :mixed or margin == original_margin

  fewest.margin_follows_state(original.selection, original.node_number(id))
  if tree.shown(id) == :mixed {
    votes = fewest.child_votes(tree.selection, tree.node_number(id))
    original_votes = fewest.child_votes(original.selection, original.node_number(id))
    votes_by_id(tree, id)
    votes_by_id(original, id)
    prove every at, child in tree.child_list(id) { votes[at] == original_votes[at] } by {
      reopened_votes_alike(original, tree, child)
    }

    prove votes == original_votes
  }
}

proof fn votes_by_id<Id: Key + Ordered + Copy + Owned>(tree: Tree<Id>, id: Id) {
  require tree.has(id), not tree.is_leaf(id)

  spec votes = fewest.child_votes(tree.selection, tree.node_number(id))

  claim fewest.margin_of(tree.selection, tree.node_number(id)) == votes.sum()
  claim votes.size == tree.child_list(id).size and every at, child in tree.child_list(id) {
    votes[at] == fewest.vote(fewest.margin_of(tree.selection, tree.node_number(child)))
  }

  fewest.margin_is_sum(tree.selection, tree.node_number(id))
}

proof fn reopened_is_exported_alike<Id: Key + Ordered + Copy + Owned>(
  original: Tree<Id>,
  tree: Tree<Id>,
  id: Id,
) {
  require tree.is_reopened(original), tree.has(id)
  decreases tree.depth(id)

  claim tree.is_exported(id) == original.is_exported(id)
  claim tree.exported_mark(id) == original.exported_mark(id)

  reopened_votes_alike(original, tree, id)
  parent_by_id(tree, id)
  if tree.parent_of(id) is some(parent) { reopened_is_exported_alike(original, tree, parent) }
}

// A node that wasn't saved had no mark, since its parent showed the same as it did.
pub proof fn Tree.reopened_exports_alike(self, original: Tree<Id>, description: Description<Id>) {
  require @is_reopened(original)
  claim @exports(description) == original.exports(description)

  prove every id: Id { @exported_mark(id) == original.exported_mark(id) } by {
    if @has(id) {
      reopened_is_exported_alike(original, self, id)
    } else {
      parent_by_id(original, id)
    }
  }
}
