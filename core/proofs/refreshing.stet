// Why a refresh does what it claims. Nothing here is compiled.
part of tristate

proof fn elsewhere_by_id<Id: Key + Ordered + Copy + Owned>(tree: Tree<Id>, parent: Size?) {
  require if parent is some(node) { tree.ids.is_in_use(node) }

  claim every id: Id {
    tree.is_elsewhere(id, parent) == (tree.has(id) and tree.parent_of(id) != tree.id_if_any(parent))
  }
}

// Whether these are some of a listed node's children, or some of the roots, with none twice.
spec fn Tree.can_keep(self, parent: Size?, kept: [Size]) -> Bool {
  (if parent is some(top) { @ids.has_id_at(top) and @listed.get(top) == true })
    and kept.all_distinct(node => node)
    and every node in kept {
      @ids.has_id_at(node)
        and node < @selection.shape.nodes.size
        and @selection.shape.nodes[node].parent == parent
    }
}

// This is `is_refresh_of` for a list that has no new ids.
spec fn Tree.has_kept(self, before: Tree<Id>, parent: Id?, kept: [Id], is_checked: Bool) -> Bool {
  has_list = if parent is some(top) {
    @has(top) and @child_list(top) == kept and @root_list() == before.root_list()
  } else {
    @root_list() == kept
  }

  has_list
    and (kept.size > 0 or if parent is some(top) { @shown(top) == State.of(is_checked) })
    and (every id: Id { @is_listed(id) == (@has(id) and before.is_listed(id)) })
    and every id: Id {
      if before.has(id) { @is_kept_or_gone(before, id, parent, kept) } else { not @has(id) }
    }
}

// Whether the erased nodes are the children that aren't kept, and everything beneath those.
spec fn Tree.loses(self, erased: [Size], parent: Size?, kept: [Size]) -> Bool {
  (every node in erased { @ids.is_in_use(node) }) and every node, links in @selection.shape.nodes {
    if @ids.is_in_use(node) {
      erased.has(node)
        == if links.parent == parent {
          not kept.has(node)
        } else {
          links.parent is some(its) and erased.has(its)
        }
    }
  }
}

proof fn only_left_out_are_erased<Id: Key + Ordered + Copy + Owned>(
  before: Tree<Id>,
  relinked: Shape,
  parent: Size?,
  kept: [Size],
  leaving: [Size],
  erased: [Size],
) {
  spec shape = before.selection.shape

  require before.can_keep(parent, kept), relinked.are_trees(leaving, erased)
  require if parent is some(top) { relinked.has_kept(shape, top, kept) } else { relinked == shape }
  require every node: Size {
    leaving.has(node) == (before.ids.is_in_use(node) and shape.is_left_out(node, parent, kept))
  }

  claim before.loses(erased, parent, kept) and every node in kept { not erased.has(node) }
  claim if parent is some(top) { not erased.has(top) }

  // A node that left earlier isn't above the parent, so its box wasn't touched.
  claim every node in 0..shape.size() {
    if parent is some(top) and shape.is_within(top, node) { before.ids.is_in_use(node) }
  } by {
    if parent is some(top) and not before.ids.is_in_use(node) {
      shape.only_leaf_is_within_leaf(top, node)
    }
  }

  if parent is some(top) {
    relinked.ancestors_are_kept(shape, top, kept)
    relinked.is_outside_trees(leaving, erased, top)
  }
}

// This says of nodes' numbers most of what `has_kept` says of their ids.
spec fn Tree.is_relinked(
  self,
  before: Tree<Id>,
  parent: Size?,
  kept: [Size],
  erased: [Size],
) -> Bool {
  has_list = if parent is some(top) {
    @ids.is_in_use(top)
      and @selection.shape.nodes[top].children == kept
      and @root_nodes == before.root_nodes
  } else {
    @root_nodes == kept
  }

  has_list and @listed == before.listed and every node, links in @selection.shape.nodes {
    if erased.has(node) {
      not @ids.is_in_use(node)
    } else {
      was = before.selection.shape.nodes[node]
      @ids.id_at(node) == before.ids.id_at(node)
        and links.parent == was.parent
        and (parent == node or links.children == was.children)
        and (@selection.states[node] == before.selection.states[node]
          or (parent is some(top) and before.selection.shape.is_within(top, node)))
    }
  }
}

proof fn kept_by_id<Id: Key + Ordered + Copy + Owned>(
  before: Tree<Id>,
  tree: Tree<Id>,
  parent: Size?,
  kept: [Size],
  erased: [Size],
  is_checked: Bool,
) {
  spec parent_id = before.id_if_any(parent)
  spec children = before.ids.ids_at(kept)

  require before.can_keep(parent, kept)
  require before.loses(erased, parent, kept), tree.is_relinked(before, parent, kept, erased)
  require if kept.size == 0 and parent is some(top) {
    tree.selection.states[top] == State.of(is_checked)
  }

  claim tree.has_kept(before, parent_id, children, is_checked)

  prove every node in 0..before.ids.issued_count() {
    if before.ids.id_at(node) is some(id) {
      tree.ids.number_of(id) == (if erased.has(node) { none } else { some(node) })
        and children.has(id) == kept.has(node)
    }
  }

  prove tree.ids.ids_at(kept) == children
  prove if parent is not none { tree.root_list() == before.root_list() }
  prove every id: Id {
    if before.has(id) { tree.is_kept_or_gone(before, id, parent_id, children) }
  } by {
    node = before.node_number(id)
    prove (before.parent_of(id) == parent_id)
      == (before.selection.shape.nodes[node].parent == parent)
    if not erased.has(node) {
      prove tree.parent_of(id) == before.parent_of(id)
      if parent != node {
        prove every child in before.selection.shape.nodes[node].children {
          before.ids.is_in_use(child) and tree.ids.id_at(child) == before.ids.id_at(child)
        }

        prove tree.child_list(id) == before.child_list(id)
      }
    }
  }

  prove every id: Id { before.has(id) or not tree.has(id) }
}

// Adding leaves doesn't change what a node is within.
proof fn gain_keeps_ancestors<Id: Key + Ordered + Copy + Owned>(
  before: Tree<Id>,
  grown: Tree<Id>,
  id: Id,
  top: Id,
) {
  require before.has(id)
  require every other: Id {
    if before.has(other) {
      grown.has(other) and grown.parent_of(other) == before.parent_of(other)
    }
  }

  decreases before.depth(id)

  claim grown.is_within(id, top) == before.is_within(id, top)

  if before.parent_of(id) is some(parent) { gain_keeps_ancestors(before, grown, parent, top) }
}

proof fn both_steps_refresh<Id: Key + Ordered + Copy + Owned>(
  before: Tree<Id>,
  grown: Tree<Id>,
  tree: Tree<Id>,
  parent: Id?,
  children: [Id],
  arrivals: [Id],
  is_checked: Bool,
) {
  require before.can_list(parent, children), if parent is some(top) { before.has(top) }
  require every id: Id {
    arrivals.has(id) == (children.has(id) and not before.has(id))
  }

  require grown.has_gained(before, parent, arrivals, is_checked)
  require tree.has_kept(grown, parent, children, is_checked)
  require if children.size == 0 or arrivals.size > 0 {
    is_checked == (parent is some(top) and before.is_exported(top))
  }

  claim tree.is_refresh_of(before, parent, children)

  prove every id: Id {
    if before.has(id) { tree.is_kept_or_gone(before, id, parent, children) }
  } by {
    if parent is some(top) { gain_keeps_ancestors(before, grown, top, id) }
  }

  prove every id in arrivals {
    tree.is_leaf(id) and tree.parent_of(id) == parent and tree.shown(id) == State.of(is_checked)
  } by {
    if parent is some(top) { gain_keeps_ancestors(before, grown, top, id) }
  }
}

proof fn refresh_survives<Id: Key + Ordered + Copy + Owned>(
  before: Tree<Id>,
  replaced: Tree<Id>,
  tree: Tree<Id>,
  parent: Id?,
  children: [Id],
) {
  require replaced.is_refresh_of(before, parent, children), tree.looks_like(replaced)
  claim tree.is_refresh_of(before, parent, children)
}

proof fn kept_node_is_included_alike<Id: Key + Ordered + Copy + Owned>(
  before: Tree<Id>,
  tree: Tree<Id>,
  description: Description<Id>,
  id: Id,
) {
  require before.has(id), tree.has(id)
  require every other: Id {
    if before.has(other) and tree.has(other) { tree.parent_of(other) == before.parent_of(other) }
  }

  decreases before.depth(id)

  claim tree.is_included_by(id, description) == before.is_included_by(id, description)

  included_by_id(before, id, description)
  if before.parent_of(id) is some(parent) {
    kept_node_is_included_alike(before, tree, description, parent)
  }
}

// After a refresh, a leaf is checked exactly when the description from before includes it.
pub proof fn Tree.refresh_follows_description(
  self,
  before: Tree<Id>,
  parent: Id?,
  children: [Id],
  description: Description<Id>,
) {
  require @is_refresh_of(before, parent, children), before.exports(description)
  require if parent is some(top) { before.has(top) }
  claim @is_described_by(description)

  prove every id: Id {
    if before.has(id) and @has(id) { @is_included_by(id, description) == before.is_exported(id) }
  } by {
    kept_node_is_included_alike(before, self, description, id)
    exported_by_id(before, description, id)
  }

  prove every id: Id {
    if @is_leaf(id) { @is_included_by(id, description) == (@shown(id) == :checked) }
  } by {
    children_by_id(before, id)
    if not before.has(id) {
      included_by_id(self, id, description)
    } else if parent != id {
      if parent is some(top) {
        before.selection.shape.only_leaf_is_within_leaf(
          before.node_number(top),
          before.node_number(id),
        )
      }
    }
  }
}
