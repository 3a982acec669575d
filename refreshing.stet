// Keeps a tree in step with folders whose contents change.
part of tristate

// Hands over a node's whole list of children as it is now. Those that stay keep everything beneath
// them, and those that are missing leave with everything beneath them. A new child is checked if
// the description that would have been exported just before includes it, and so is a node that's
// left with no children.
pub fn Tree.refresh(edit self, parent: Id, children: [Id]) fails Problem<Id> {
  spec before = old self

  claim succeeds == (before.has(parent) and before.can_list(parent, children))
  claim if fails { identical(self, before) }
  claim if fails {
    if before.has(parent) {
      fails :duplicate(id) and before.is_duplicate(id, parent, children)
    } else {
      fails :unknown(id) and id == parent
    }
  }

  claim if succeeds { @is_refresh_of(before, parent, children) and @is_compact() }

  @replace_children(@node_of(parent), children)
  spec replaced = self
  @compact()
  proof refresh_survives(before, replaced, self, parent, children)
}

// Refreshes the top level. A new root is unchecked.
pub fn Tree.refresh_roots(edit self, roots: [Id]) fails Problem<Id> {
  spec before = old self

  claim succeeds == before.can_list(none, roots)
  claim if fails { identical(self, before) }
  claim if fails {
    fails :duplicate(id) and before.is_duplicate(id, none, roots)
  }

  claim if succeeds { @is_refresh_of(before, none, roots) and @is_compact() }

  @replace_children(none, roots)
  spec replaced = self
  @compact()
  proof refresh_survives(before, replaced, self, none, roots)
}

// With no parent, the children are the roots.
fn Tree.replace_children(edit self, parent: Size?, children: [Id]) fails Problem<Id> {
  spec before = old self
  spec parent_id = before.id_if_any(parent)

  require if parent is some(node) { @ids.is_in_use(node) }

  claim succeeds == before.can_list(parent_id, children)
  claim if fails { identical(self, before) }
  claim if fails {
    fails :duplicate(id) and before.is_duplicate(id, parent_id, children)
  }

  claim if succeeds { @is_refresh_of(before, parent_id, children) }

  prove every id: Id {
    @is_elsewhere(id, parent) == (@has(id) and @parent_of(id) != parent_id)
  }

  ensure_no_duplicate(children, id => @is_elsewhere(id, parent))
  arrivals = children.filter(id => not @has(id))

  // This can take as long as describing, so it's only worked out if some box will show it.
  is_checked = parent is some(node)
    and (not arrivals.is_empty() or children.is_empty())
    and is_included_by_fewest(@selection, node)

  prove arrivals.all_distinct(id => id)
  @ids.add(arrivals)
  @selection.add_roots(arrivals.size, is_checked)
  @listed.grow_by(arrivals.size, false)
  if parent is some(node) { @listed[node] = true }
  nodes = @ids.numbers_of(children)
  spec first = before.ids.issued_count()
  prove every node in first..@ids.issued_count() { nodes.has(node) } by {
    prove children.has(arrivals[node - first])
  }

  prove every node in nodes {
    node >= first
      or (before.ids.is_in_use(node) and before.selection.shape.nodes[node].parent == parent)
  }

  spec grown = @selection
  earlier = if parent is some(node) {
    @selection.set_children(node, nodes, is_checked)
  } else {
    replace(edit @root_nodes, nodes)
  }

  staying = Set.of(nodes)
  leaving = earlier.filter(node => not staying.has(node))
  prove every node: Size {
    leaving.has(node)
      == (before.ids.is_in_use(node)
        and before.selection.shape.nodes[node].parent == parent
        and not nodes.has(node))
  }

  spec linked = @selection.shape

  erased = @selection.erase_trees(leaving)
  proof if parent is some(node) {
    linked.adoption_keeps_ancestors(grown.shape, node, nodes)
    linked.is_outside_trees(leaving, erased, node)
    grown.shape.same_ancestors(before.selection.shape, node)
  }

  prove every node in nodes { not erased.has(node) }
  prove before.loses(erased, parent, nodes)
  prove every node in 0..first {
    before.ids.is_in_use(node)
      or (@selection.shape.is_alone(node) and @selection.states[node] == :unchecked)
  } by {
    if parent is some(top) and not before.ids.is_in_use(node) {
      before.selection.shape.only_leaf_is_within_leaf(top, node)
    }
  }

  @ids.remove(erased)
  prove @is_relinked(before, parent, nodes, erased)
  proof relinked_is_refresh(before, self, parent, children, nodes, erased, is_checked)
}

// Once most numbers belong to nodes that have left, this builds a new tree without them. That costs
// a constant amount for each node that has left since the last time.
fn Tree.compact(edit self) fails Problem<Id> {
  claim succeeds and @looks_like(old self) and @is_compact()

  if @ids.issued_count() <= 2 * @ids.in_use_count() { return }
  whole = @outline(:listed_nodes)
  proof outline_is_tree(self, whole, :listed_nodes)
  rebuilt = Tree<Id>.build(whole)
  proof built_is_outline(self, whole, :listed_nodes, rebuilt)
  proof whole_outline_looks_alike(self, rebuilt)
  self = rebuilt
}

fn Tree.is_elsewhere(self, id: Id, parent: Size?) -> Bool {
  @ids.number_of(id) is some(node) and @selection.shape.nodes[node].parent != parent
}

// The claims above are written in terms of these definitions. In each, a parent of none stands for
// the top level.

pub spec fn Tree.can_list(self, parent: Id?, children: [Id]) -> Bool {
  children.all_distinct(id => id)
    and every child in children { not @has(child) or @parent_of(child) == parent }
}

// Whether a list repeats this id, or has it although it's elsewhere in the tree.
pub spec fn Tree.is_duplicate(self, id: Id, parent: Id?, children: [Id]) -> Bool {
  children.count_of(id) + Int(@has(id) and @parent_of(id) != parent) > 1
}

// Whether this tree is what refreshing an earlier one should give.
pub spec fn Tree.is_refresh_of(self, before: Tree<Id>, parent: Id?, children: [Id]) -> Bool {
  has_list = if parent is some(top) {
    @has(top) and @child_list(top) == children and @root_list() == before.root_list()
  } else {
    @root_list() == children
  }

  fresh = State.of(parent is some(top) and before.is_exported(top))
  has_list
    and (children.size > 0 or if parent is some(top) { @shown(top) == fresh })
    and (every id: Id {
      @is_listed(id) == (@has(id) and (parent == id or before.is_listed(id)))
    })
    and every id: Id {
      if before.has(id) {
        @is_kept_or_gone(before, id, parent, children)
      } else if children.has(id) {
        @is_leaf(id) and @parent_of(id) == parent and @shown(id) == fresh
      } else {
        not @has(id)
      }
    }
}

// A child stays if it's in the new list, and any other node stays if its parent does. A node that
// stays is as it was, except for the refreshed node's list, and the boxes at or above that node.
pub spec fn Tree.is_kept_or_gone(
  self,
  before: Tree<Id>,
  id: Id,
  parent: Id?,
  children: [Id],
) -> Bool {
  stays = if before.parent_of(id) == parent {
    children.has(id)
  } else {
    if before.parent_of(id) is some(its) { @has(its) } else { true }
  }

  if not stays { return not @has(id) }
  @has(id)
    and @parent_of(id) == before.parent_of(id)
    and (parent == id or @child_list(id) == before.child_list(id))
    and (@shown(id) == before.shown(id) or (parent is some(top) and before.is_within(top, id)))
}

// Whether the nodes that have left, and still take up room, are no more than those that are there.
pub spec fn Tree.is_compact(self) -> Bool { @vacancies() <= @ids.in_use_count() }
