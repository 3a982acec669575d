// Keeps a tree in step with folders whose contents change.
part of tristate

// Hands over a node's whole list of children as it is now. Those that stay keep everything beneath
// them, and those that are missing leave with everything beneath them. A new child is checked if
// the description that would have been exported just before includes it, and so is a node that's
// left with no children.
pub fn Tree.refresh(edit self, parent: Id, children: [Id]) fails Problem<Id> {
  spec before = old self

  claim succeeds == (before.has(parent) and before.can_list(parent, children))
  claim if fails { identical(self, before) }
  claim if fails {
    if before.has(parent) {
      fails :duplicate(id) and before.is_duplicate(id, parent, children)
    } else {
      fails :unknown(id) and id == parent
    }
  }

  claim if succeeds { @is_refresh_of(before, parent, children) and @is_compact() }

  @replace_children(@node_of(parent), children)
  spec replaced = self
  @compact()
  proof refresh_survives(before, replaced, self, parent, children)
}

// Refreshes the top level. A new root is unchecked.
pub fn Tree.refresh_roots(edit self, roots: [Id]) fails Problem<Id> {
  spec before = old self

  claim succeeds == before.can_list(none, roots)
  claim if fails { identical(self, before) }
  claim if fails {
    fails :duplicate(id) and before.is_duplicate(id, none, roots)
  }

  claim if succeeds { @is_refresh_of(before, none, roots) and @is_compact() }

  @replace_children(none, roots)
  spec replaced = self
  @compact()
  proof refresh_survives(before, replaced, self, none, roots)
}

// Adds the children that are new, and then keeps just those that were given. With no parent, the
// children are the roots.
fn Tree.replace_children(edit self, parent: Size?, children: [Id]) fails Problem<Id> {
  spec before = old self
  spec parent_id = before.id_if_any(parent)

  require if parent is some(node) { @ids.is_in_use(node) }

  claim succeeds == before.can_list(parent_id, children)
  claim if fails { identical(self, before) }
  claim if fails {
    fails :duplicate(id) and before.is_duplicate(id, parent_id, children)
  }

  claim if succeeds { @is_refresh_of(before, parent_id, children) }

  proof elsewhere_by_id(self, parent)
  ensure_no_duplicate(children, id => @is_elsewhere(id, parent))
  arrivals = children.filter(id => not @has(id))

  // This can take as long as describing, so it's only worked out if some box will show it.
  is_checked = parent is some(node)
    and (not arrivals.is_empty() or children.is_empty())
    and is_included_by_fewest(@selection, node)

  @add_children(parent, arrivals, is_checked)
  spec grown = self
  @keep_children(parent, @ids.numbers_of(children), is_checked)
  proof both_steps_refresh(before, grown, self, parent_id, children, arrivals, is_checked)
}

// Keeps just these of a node's children, or of the roots, in this order. The others leave, with
// everything beneath them. A node that keeps none shows `is_checked`.
fn Tree.keep_children(edit self, parent: Size?, kept: [Size], is_checked: Bool) {
  spec before = old self

  proved require @can_keep(parent, kept)

  claim @has_kept(before, before.id_if_any(parent), before.ids.ids_at(kept), is_checked)

  leaving = if parent is some(node) {
    @selection.keep_children(node, kept, is_checked)
  } else {
    keep_roots(edit @root_nodes, kept)
  }

  spec relinked = @selection.shape
  erased = @selection.erase_trees(leaving)
  @ids.remove(erased)
  proof only_left_out_are_erased(before, relinked, parent, kept, leaving, erased)
  proof kept_by_id(before, self, parent, kept, erased, is_checked)
}

// Returns the roots that aren't kept.
fn keep_roots(edit roots: List<Size>, kept: [Size]) -> List<Size> {
  claim roots == kept
  claim every node: Size {
    result.has(node) == ((old roots).has(node) and not kept.has(node))
  }

  staying = Set.of(kept)
  var leaving = replace(edit roots, kept)
  leaving.retain(root => not staying.has(root))
  leaving
}

fn Tree.is_elsewhere(self, id: Id, parent: Size?) -> Bool {
  @ids.number_of(id) is some(node) and @selection.shape.nodes[node].parent != parent
}

// The claims above are written in terms of these definitions. In each, a parent of none stands for
// the top level.

pub spec fn Tree.can_list(self, parent: Id?, children: [Id]) -> Bool {
  children.all_distinct(id => id)
    and every child in children { not @has(child) or @parent_of(child) == parent }
}

// Whether a list repeats this id, or has it although it's elsewhere in the tree.
pub spec fn Tree.is_duplicate(self, id: Id, parent: Id?, children: [Id]) -> Bool {
  children.count_of(id) + Int(@has(id) and @parent_of(id) != parent) > 1
}

// Whether this tree is what refreshing an earlier one should give.
pub spec fn Tree.is_refresh_of(self, before: Tree<Id>, parent: Id?, children: [Id]) -> Bool {
  has_list = if parent is some(top) {
    @has(top) and @child_list(top) == children and @root_list() == before.root_list()
  } else {
    @root_list() == children
  }

  fresh = State.of(parent is some(top) and before.is_exported(top))
  has_list
    and (children.size > 0 or if parent is some(top) { @shown(top) == fresh })
    and (every id: Id {
      @is_listed(id) == (@has(id) and (parent == id or before.is_listed(id)))
    })
    and every id: Id {
      if before.has(id) {
        @is_kept_or_gone(before, id, parent, children)
      } else if children.has(id) {
        @is_leaf(id) and @parent_of(id) == parent and @shown(id) == fresh
      } else {
        not @has(id)
      }
    }
}

// A child stays if it's in the new list, and any other node stays if its parent does. A node that
// stays is as it was, except for the refreshed node's list, and the boxes at or above that node.
pub spec fn Tree.is_kept_or_gone(
  self,
  before: Tree<Id>,
  id: Id,
  parent: Id?,
  children: [Id],
) -> Bool {
  stays = if before.parent_of(id) == parent {
    children.has(id)
  } else {
    if before.parent_of(id) is some(its) { @has(its) } else { true }
  }

  if not stays { return not @has(id) }
  @has(id)
    and @parent_of(id) == before.parent_of(id)
    and (parent == id or @child_list(id) == before.child_list(id))
    and (@shown(id) == before.shown(id) or (parent is some(top) and before.is_within(top, id)))
}
