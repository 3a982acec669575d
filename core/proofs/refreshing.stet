// Why a refresh does what it claims. Nothing here is compiled.
part of tristate

spec fn Tree.id_if_any(self, node: Size?) -> Id? { @ids.id_at(try node) }

// Whether the erased nodes are the children that aren't in `nodes`, and all that's beneath those.
spec fn Tree.loses(self, erased: [Size], parent: Size?, nodes: [Size]) -> Bool {
  (every node in erased { @ids.is_in_use(node) }) and every node, links in @selection.shape.nodes {
    if @ids.is_in_use(node) {
      erased.has(node)
        == if links.parent == parent {
          not nodes.has(node)
        } else {
          links.parent is some(its) and erased.has(its)
        }
    }
  }
}

// This says of nodes' numbers most of what `is_refresh_of` says of their ids.
spec fn Tree.is_relinked(
  self,
  before: Tree<Id>,
  parent: Size?,
  nodes: [Size],
  erased: [Size],
) -> Bool {
  has_list = if parent is some(top) {
    @ids.is_in_use(top)
      and @selection.shape.nodes[top].children == nodes
      and @root_nodes == before.root_nodes
  } else {
    @root_nodes == nodes
  }

  has_list
    and before.ids.issued_count() <= @ids.issued_count()
    and every node, links in @selection.shape.nodes {
      if node >= before.ids.issued_count() {
        nodes.has(node) and links.parent == parent and links.children.size == 0
      } else if erased.has(node) {
        not @ids.is_in_use(node)
      } else {
        was = before.selection.shape.nodes[node]
        @ids.id_at(node) == before.ids.id_at(node)
          and links.parent == was.parent
          and (parent == node or links.children == was.children)
          and (@selection.states[node] == before.selection.states[node]
            or (parent is some(top) and before.selection.shape.is_within(top, node)))
      }
    }
}

proof fn relinked_is_refresh<Id: Key + Ordered + Copy + Owned>(
  before: Tree<Id>,
  tree: Tree<Id>,
  parent: Size?,
  children: [Id],
  nodes: [Size],
  erased: [Size],
  is_checked: Bool,
) {
  spec parent_id = before.id_if_any(parent)
  spec first = before.ids.issued_count()

  require if parent is some(top) { before.ids.is_in_use(top) }
  require before.can_list(parent_id, children)
  require before.loses(erased, parent, nodes), tree.is_relinked(before, parent, nodes, erased)
  require nodes.size == children.size,
    every at, node in nodes { tree.ids.id_at(node) == children[at] }
  require every at, id in children { before.has(id) == (nodes[at] < first) }
  require every node in first..tree.ids.issued_count() {
    tree.selection.states[node] == State.of(is_checked)
  }

  require every node, is_listed in tree.listed {
    is_listed == (parent == node or (node < first and before.listed[node]))
  }

  require if children.size == 0 and parent is some(top) {
    tree.selection.states[top] == State.of(is_checked)
  }

  require if children.size == 0 or first < tree.ids.issued_count() {
    is_checked == (parent is some(top) and fewest.is_picked(before.selection, top))
  }

  claim tree.is_refresh_of(before, parent_id, children)

  prove every node in 0..first {
    if before.ids.id_at(node) is some(id) {
      tree.ids.number_of(id) == (if erased.has(node) { none } else { some(node) })
        and children.has(id) == nodes.has(node)
    }
  }

  prove tree.ids.ids_at(nodes) == children
  prove if parent is not none { tree.root_list() == before.root_list() }
  prove every id: Id {
    if before.has(id) { tree.is_kept_or_gone(before, id, parent_id, children) }
  } by {
    node = before.node_number(id)
    prove (before.parent_of(id) == parent_id)
      == (before.selection.shape.nodes[node].parent == parent)
    if not erased.has(node) {
      prove tree.parent_of(id) == before.parent_of(id)
      if parent != node {
        prove every child in before.selection.shape.nodes[node].children {
          before.ids.is_in_use(child) and tree.ids.id_at(child) == before.ids.id_at(child)
        }

        prove tree.child_list(id) == before.child_list(id)
      }
    }
  }

  prove every id: Id { before.has(id) or tree.has(id) == children.has(id) }
  prove every id in children {
    before.has(id)
      or (tree.is_leaf(id)
        and tree.parent_of(id) == parent_id
        and tree.shown(id) == State.of(parent_id is some(top) and before.is_exported(top)))
  }
}

// Whether two trees have the same nodes and boxes, however those are numbered.
spec fn Tree.looks_like(self, other: Tree<Id>) -> Bool {
  @root_list() == other.root_list() and every id: Id {
    @has(id) == other.has(id)
      and @is_leaf(id) == other.is_leaf(id)
      and @is_listed(id) == other.is_listed(id)
      and @shown(id) == other.shown(id)
      and @parent_of(id) == other.parent_of(id)
      and @child_list(id) == other.child_list(id)
  }
}

proof fn whole_outline_looks_alike<Id: Key + Ordered + Copy + Owned>(
  original: Tree<Id>,
  tree: Tree<Id>,
) {
  require tree.is_outline_of(original, :listed_nodes)
  claim tree.looks_like(original)

  prove every id: Id {
    tree.has(id) == original.has(id)
      and tree.is_leaf(id) == original.is_leaf(id)
      and tree.is_listed(id) == original.is_listed(id)
      and tree.shown(id) == original.shown(id)
      and tree.parent_of(id) == original.parent_of(id)
      and tree.child_list(id) == original.child_list(id)
  } by {
    parent_by_id(original, id)
    children_by_id(original, id)
  }
}

proof fn refresh_survives<Id: Key + Ordered + Copy + Owned>(
  before: Tree<Id>,
  replaced: Tree<Id>,
  tree: Tree<Id>,
  parent: Id?,
  children: [Id],
) {
  require replaced.is_refresh_of(before, parent, children), tree.looks_like(replaced)
  claim tree.is_refresh_of(before, parent, children)
}

proof fn kept_node_is_included_alike<Id: Key + Ordered + Copy + Owned>(
  before: Tree<Id>,
  tree: Tree<Id>,
  description: Description<Id>,
  id: Id,
) {
  require before.has(id), tree.has(id)
  require every other: Id {
    if before.has(other) and tree.has(other) { tree.parent_of(other) == before.parent_of(other) }
  }

  decreases before.depth(id)

  claim tree.is_included_by(id, description) == before.is_included_by(id, description)

  included_by_id(before, id, description)
  if before.parent_of(id) is some(parent) {
    kept_node_is_included_alike(before, tree, description, parent)
  }
}

// After a refresh, a leaf is checked exactly when the description from before includes it.
pub proof fn Tree.refresh_follows_description(
  self,
  before: Tree<Id>,
  parent: Id?,
  children: [Id],
  description: Description<Id>,
) {
  require @is_refresh_of(before, parent, children), before.exports(description)
  require if parent is some(top) { before.has(top) }
  claim @is_described_by(description)

  prove every id: Id {
    if before.has(id) and @has(id) { @is_included_by(id, description) == before.is_exported(id) }
  } by {
    kept_node_is_included_alike(before, self, description, id)
    exported_by_id(before, description, id)
  }

  prove every id: Id {
    if @is_leaf(id) { @is_included_by(id, description) == (@shown(id) == :checked) }
  } by {
    children_by_id(before, id)
    if not before.has(id) {
      included_by_id(self, id, description)
    } else if parent != id {
      if parent is some(top) {
        before.selection.shape.only_leaf_is_within_leaf(
          before.node_number(top),
          before.node_number(id),
        )
      }
    }
  }
}
