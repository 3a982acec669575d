// This file is only here for its proofs. The package's users can't import it.

// This covers tristate.stet and core/numbering.stet too. If the line were there, every user's
// release would have to prove the package's claims again for their ids, whether or not they'd asked
// for that.
must not panic

import ./tristate { Description, Tree }

// Applying an exported description restores every node, whatever has been selected since.
pub fn restore<Id: Key + Ordered + Copy + Owned>(edit tree: Tree<Id>, original: Tree<Id>) {
  proved require tree.has_same_nodes(original)

  claim succeeds and every id: Id { tree.shown(id) == original.shown(id) }

  description = original.describe()
  tree.apply(description)
  proof tree.description_decides_states(original, description)
}

// What I see after a refresh is what my backup would have taken.
pub fn refresh_after_backup<Id: Key + Ordered + Copy + Owned>(
  edit tree: Tree<Id>,
  parent: Id?,
  children: [Id],
) -> Description<Id> {
  claim if succeeds { tree.is_described_by(result) and (old tree).exports(result) }

  backup = tree.describe()
  if parent is some(id) { tree.refresh(id, children) } else { tree.refresh_roots(children) }
  proof tree.refresh_follows_description(old tree, parent, children, backup)
  backup
}

// A saved tree always reopens, with the same boxes, and exports the same description.
pub fn save_and_reopen<Id: Key + Ordered + Copy + Owned>(original: Tree<Id>) -> Tree<Id> {
  claim succeeds and result.is_reopened(original)
  claim if succeeds {
    every description: Description<Id> {
      result.exports(description) == original.exports(description)
    }
  }

  tree = Tree<Id>.reopen(original.save())
  prove every description: Description<Id> {
    tree.exports(description) == original.exports(description)
  } by {
    tree.reopened_exports_alike(original, description)
  }

  tree
}

// A node that has just moved can always be moved back.
pub fn move_and_move_back<Id: Key + Ordered + Copy + Owned>(
  edit tree: Tree<Id>,
  id: Id,
  from: Id?,
  to: Id?,
) {
  spec before = old tree

  proved require tree.parent_of(id) == from

  claim succeeds == (before.move_problem(id, to) is none)
  claim every other: Id { tree.parent_of(other) == before.parent_of(other) }

  tree.move(id, to)
  proof tree.can_move_back(before, id, to)
  tree.move(id, from)
}

// Checking, clearing, toggling and applying keep the same nodes, so they can't disturb the tree
// that a caller draws.
pub proof fn same_nodes_draw_alike<Id: Key + Ordered + Copy + Owned>(a: Tree<Id>, b: Tree<Id>) {
  require a.has_same_nodes(b)

  claim a.root_list() == b.root_list()
  claim every id: Id {
    a.child_list(id) == b.child_list(id) and a.parent_of(id) == b.parent_of(id)
  }
}

// The claims speak of leaves, of what's beneath a node and of the nearest mark, which are defined
// on nodes' numbers. This says what each means in the tree that `roots` and `children` show.
pub proof fn terms_follow_parents<Id: Key + Ordered + Copy + Owned>(
  tree: Tree<Id>,
  id: Id,
  description: Description<Id>,
) {
  require tree.has(id)

  claim tree.is_leaf(id) == every other: Id { tree.parent_of(other) != id }
  claim if tree.parent_of(id) is some(parent) {
    tree.has(parent) and not tree.is_within(parent, id)
  }

  claim every top: Id {
    tree.is_within(id, top)
      == (id == top or (tree.parent_of(id) is some(parent) and tree.is_within(parent, top)))
  }

  claim tree.is_included_by(id, description)
    == if description.get(id) is some(mark) {
      mark == :include
    } else {
      tree.parent_of(id) is some(parent) and tree.is_included_by(parent, description)
    }

  prove tree.is_leaf(id) or tree.parent_of(tree.child_list(id)[0]) == id
}

// A generic function is proved for the types that it's called with, so this makes every call.
fn make_every_call<Id: Key + Ordered + Copy + Owned>(roots: [Id], parent: Id, children: [Id]) {
  var tree = Tree<Id>.new(roots)
  original = copy tree
  tree.toggle(parent)
  proof same_nodes_draw_alike(tree, original)  // A lemma has to be called for each type too.
  proof terms_follow_parents(tree, parent, Description<Id>())  // So does this one.
  restore(edit tree, original)
  if roots.first() is some(root) { move_and_move_back(edit tree, root, none, parent) }
  tree.load(parent, children)
  _ = refresh_after_backup(edit tree, parent, children)
  for child in children { tree.move(child, parent) }
  tree = save_and_reopen(tree)
  _ = (tree.has(parent), tree.roots(), tree.children(parent))
}

pub fn use_ints(roots: [Int], parent: Int, children: [Int]) {
  make_every_call(roots, parent, children)
}

pub fn use_texts(roots: [Text], parent: Text, children: [Text]) {
  make_every_call(roots, parent, children)
}
