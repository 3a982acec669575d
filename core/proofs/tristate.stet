// Carries what's proved about nodes' numbers over to their ids. Nothing here is compiled.
part of tristate

proof fn leaves_by_id<Id: Key + Ordered + Copy + Owned>(tree: Tree<Id>, top: Id, state: State) {
  require tree.has(top), state != :mixed
  claim (tree.shown(top) == state) == tree.all_leaves_show(top, state)

  prove every node in 0..tree.ids.size { tree.ids.position(tree.ids.key_at(node)) == node }

  if tree.ids.position(top) is some(node) { tree.selection.shows_its_leaves(node, state) }
}
