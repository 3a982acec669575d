// Carries what's proved about a move of a node's number over to its id. Nothing here is compiled.
part of tristate

proof fn moved_list_by_id<Id: Key + Ordered + Copy + Owned>(
  ids: Numbering<Id>,
  nodes: [Size],
  id: Id,
  node: Size,
  joins: Bool,
) {
  require ids.number_of(id) == node, every each in nodes { ids.id_at(each) is not none }
  claim ids.ids_at(list_after_move(nodes, node, joins))
    == list_after_move(ids.ids_at(nodes), id, joins)
}

proof fn moved_by_id<Id: Key + Ordered + Copy + Owned>(
  before: Tree<Id>,
  tree: Tree<Id>,
  id: Id,
  parent: Id?,
  node: Size,
  destination: Size?,
) {
  require identical(tree.ids, before.ids), before.ids.number_of(id) == node
  require before.id_if_any(destination) == parent, (destination is none) == (parent is none)
  require tree.selection.shape.has_moved(before.selection.shape, node, destination)
  require tree.root_nodes == list_after_move(before.root_nodes, node, destination is none)

  claim tree.is_move_of(before, id, parent)

  moved_list_by_id(before.ids, before.root_nodes, id, node, destination is none)
  prove every other: Id {
    tree.child_list(other) == list_after_move(before.child_list(other), id, parent == other)
  } by {
    if before.ids.number_of(other) is some(number) {
      children = before.selection.shape.nodes[number].children
      moved_list_by_id(before.ids, children, id, node, destination == number)
    }
  }
}

// The old parent is listed, since it had a child, and nothing at or above it has moved.
pub proof fn Tree.can_move_back(self, before: Tree<Id>, id: Id, parent: Id?) {
  require before.has(id), @is_move_of(before, id, parent), @is_listed_like(before)
  claim @move_problem(id, before.parent_of(id)) is none

  if before.parent_of(id) is some(from) { stays_outside_moved(before, self, id, parent, from) }
}

proof fn stays_outside_moved<Id: Key + Ordered + Copy + Owned>(
  before: Tree<Id>,
  tree: Tree<Id>,
  id: Id,
  parent: Id?,
  other: Id,
) {
  require tree.is_move_of(before, id, parent), before.has(other), not before.is_within(other, id)
  decreases before.depth(other)

  claim not tree.is_within(other, id)

  if before.parent_of(other) is some(above) { stays_outside_moved(before, tree, id, parent, above) }
}
