// This file is only here for its proofs. The package's users can't import it.

// This covers tristate.stet too, which can't say so itself. A user's release would then try to
// prove the guards in its generic code without the claims that they rest on, and fail
// (test/importer.sh).
must only panic explicitly

import ./tristate { Tree }

// Applying an exported description restores every node, whatever has been selected since.
pub fn restore<Id: Key + Ordered + Copy + Owned>(edit tree: Tree<Id>, original: Tree<Id>) {
  proved require tree.has_same_nodes(original)

  claim succeeds and every id: Id { tree.shown(id) == original.shown(id) }

  description = original.describe()
  tree.apply(description)
  proof tree.description_decides_states(original, description)
}

// Checking, clearing, toggling and applying keep the same nodes, so they can't disturb the tree
// that a caller draws.
pub proof fn same_nodes_draw_alike<Id: Key + Ordered + Copy + Owned>(a: Tree<Id>, b: Tree<Id>) {
  require a.has_same_nodes(b)

  claim a.root_list() == b.root_list()
  claim every id: Id {
    a.child_list(id) == b.child_list(id) and a.parent_of(id) == b.parent_of(id)
  }
}

// A generic function is proved for the types that it's called with, so this makes every call.
fn make_every_call<Id: Key + Ordered + Copy + Owned>(roots: [Id], parent: Id, children: [Id]) {
  var tree = Tree<Id>.new(roots)
  original = copy tree
  tree.toggle(parent)
  proof same_nodes_draw_alike(tree, original)
  restore(edit tree, original)
  tree.load(parent, children)
  _ = (tree.has(parent), tree.roots(), tree.children(parent))
}

pub fn use_ints(roots: [Int], parent: Int, children: [Int]) {
  make_every_call(roots, parent, children)
}

pub fn use_texts(roots: [Text], parent: Text, children: [Text]) {
  make_every_call(roots, parent, children)
}
