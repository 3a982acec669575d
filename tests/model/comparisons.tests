// Compares a tree with the model, and takes the same step in both.
import tristate { Tree }
import ./model { Model }

pub fn expect_same_states(tree: Tree<Int>, model: Model) {
  for node in model.nodes() { expect tree.state(node) == model.state(node) }
}

pub fn expect_same_shape(tree: Tree<Int>, model: Model) {
  expect tree.roots() == model.children(none)
  for node in model.nodes() {
    expect tree.has(node) and tree.children(node) == model.children(node)
  }

  for id in 0..=model.parents.size { expect tree.has(id) == model.nodes().has(id) }
}

pub fn expect_described(tree: Tree<Int>, model: Model) {
  description = tree.describe()
  expect description == model.describe() and description.keys().is_sorted()
  for leaf in model.leaves() {
    expect model.is_included(leaf, description) == model.is_checked[leaf]
  }

  var restored = model.unchecked_tree()
  restored.apply(description)
  expect restored.describe() == description  // Its nodes were loaded in another order.
  expect_same_states(restored, model)
}

pub fn expect_reopened(tree: Tree<Int>, model: Model) {
  reopened = Tree<Int>.reopen(tree.save())
  expect reopened.roots() == model.children(none) and reopened.describe() == tree.describe()
  for node in model.nodes() {
    is_saved = not (model.parents[node] is some(parent) and model.state(parent) != :mixed)
    expect reopened.has(node) == is_saved
    if is_saved {
      state = model.state(node)
      expect reopened.state(node) == state
      expect reopened.children(node) == if state == :mixed { model.children(node) } else { [] }
    }
  }
}

pub fn expect_agreement(tree: Tree<Int>, model: Model) {
  expect_same_shape(tree, model)
  expect_same_states(tree, model)
  expect_described(tree, model)
  expect_reopened(tree, model)
}

pub fn set_both(edit tree: Tree<Int>, edit model: Model, node: Int, is_checked: Bool) {
  if is_checked { tree.check(node) } else { tree.clear(node) }
  model.set(node, is_checked)
}

pub fn toggle_both(edit tree: Tree<Int>, edit model: Model, node: Int) {
  tree.toggle(node)
  model.set(node, model.state(node) != :checked)
}

fn refresh(edit tree: Tree<Int>, parent: Int?, children: [Int]) {
  if parent is some(node) { tree.refresh(node, children) } else { tree.refresh_roots(children) }
}

pub fn refresh_both(edit tree: Tree<Int>, edit model: Model, parent: Int?, children: [Int]) {
  if model.duplicate(parent, children) is some(id) {
    expect refresh(edit tree, parent, children) fails :duplicate(named) and named == id
    return
  }

  backup = tree.describe()
  refresh(edit tree, parent, children)
  model.refresh(parent, children)
  for leaf in model.leaves() {
    expect (tree.state(leaf) == :checked) == model.is_included(leaf, backup)
  }
}

pub fn move_both(edit tree: Tree<Int>, edit model: Model, node: Int, parent: Int?) {
  before = copy model
  if model.move(node, parent) is some(problem) {
    expect tree.move(node, parent) fails refusal and refusal == problem
    return
  }

  tree.move(node, parent)
  for other in before.nodes() {
    if (before.is_leaf(other) and parent != other) or before.is_at_or_beneath(other, node) {
      expect tree.state(other) == before.state(other)
    }

    if not before.listed.has(other) {
      expect tree.children(other).is_empty() and tree.state(other) == before.state(other)
    }
  }

  // Moving back restores every box, unless the node went under a leaf, which has now taken its box.
  var undone = copy tree
  undone.move(node, before.parents[node])
  if not (parent is some(to) and before.is_leaf(to)) { expect_same_states(undone, before) }
}
