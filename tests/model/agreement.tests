// Tests that the package agrees with the slow model.
import random
import tristate { Mark, Tree }
import ./comparisons {
  expect_agreement, expect_described, expect_reopened, expect_same_shape, expect_same_states,
  move_both, refresh_both, set_both, toggle_both,
}
import ./generators { all_descriptions, all_shapes, random_children, random_forest }
import ./model { Model }

type Count = Int where 0 <= it <= 4

// A step's u8 picks one of the nodes so far.
type Step =
  | load(u8, Count)
  | check(u8)
  | clear(u8)
  | toggle(u8)
  | apply(List<(u8, Mark)>)
  | move(u8, u8?)

test "the shape, the states and the description agree with the model after every step" (
  steps: List<Step>,
) {
  var tree = Tree<Int>.new([0, 1])
  var model = Model.new([none, none])
  for step in steps {
    size = model.parents.size
    match step {
      :load(pick, count) => {
        node = Int(pick) % size
        if model.is_leaf(node) {
          description = tree.describe()
          tree.load(node, model.load(node, count))
          expect tree.describe() == description
        } else {
          expect tree.load(node, [size]) fails :already_loaded(_)
        }
      }
      :check(pick) => set_both(edit tree, edit model, Int(pick) % size, is_checked: true)
      :clear(pick) => set_both(edit tree, edit model, Int(pick) % size, is_checked: false)
      :toggle(pick) => toggle_both(edit tree, edit model, Int(pick) % size)
      :apply(picks) => {
        description = Map.of(picks, ((pick, mark)) => (Int(pick) % size, mark))
        tree.apply(description)
        model.apply(description)
      }
      :move(pick, to) => {
        move_both(edit tree, edit model, Int(pick) % size, to.map(other => Int(other) % size))
      }
    }

    expect_agreement(tree, model)
  }
}

// A tie beneath an include takes eight nodes and several clicks, which generated steps seldom
// reach.
test "ties are broken as README.md says, in forests of forty nodes" (seed: u64) {
  var rng = random.new(seed)
  var model = random_forest(edit rng)
  var tree = model.unchecked_tree()
  for quarters_checked in 1..=3 {
    for leaf in model.leaves() {
      set_both(edit tree, edit model, leaf, is_checked: rng.below(4) < quarters_checked)
    }

    expect_described(tree, model)
    expect_reopened(tree, model)
  }
}

test "a forest agrees with the model as it's refreshed, clicked, moved and reopened" (seed: u64) {
  set_time_limit(120s)
  var rng = random.new(seed)
  var model = random_forest(edit rng)
  var tree = model.unchecked_tree()
  for _ in 0..40 {
    for _ in 0..rng.below(4) {
      node = copy rng.choice(model.nodes()) else break
      toggle_both(edit tree, edit model, node)
    }

    // Now and then these ids have left, or were never there.
    for _ in 0..rng.below(4) {
      ids = model.nodes() + [rng.below(60)]
      to = if rng.below(8) == 0 { none } else { some(ids[rng.below(ids.size)]) }
      move_both(edit tree, edit model, ids[rng.below(ids.size)], to)
      expect_same_shape(tree, model)
      expect_same_states(tree, model)
    }

    // Refreshing a random node's parent favors those with children, and reaches the top level.
    picked = copy rng.choice(model.nodes())
    parent = if picked is some(node) and rng.below(2) == 0 { model.parents[node] } else { picked }
    refresh_both(edit tree, edit model, parent, random_children(edit rng, model, parent))
    expect_agreement(tree, model)

    if rng.below(20) == 0 {
      tree = Tree<Int>.reopen(tree.save())
      model.reopen()
    } else if rng.below(10) == 0 {
      description =
        Map.of(model.nodes().filter(_ => rng.below(3) == 0), node => (node, Mark.all[node % 2]))
      tree.apply(description)
      model.apply(description)
    }
  }
}

test "a description restores a new tree that's only loaded down to its marks" (seed: u64) {
  var rng = random.new(seed)
  var model = random_forest(edit rng)
  var original = model.unchecked_tree()
  for _ in 0..8 {
    node = rng.below(model.parents.size)
    toggle_both(edit original, edit model, node)
  }

  description = original.describe()
  var tree = Tree<Int>.new(model.children(none))
  for node in model.nodes() {
    if description.any((marked, _) => marked != node and model.is_at_or_beneath(marked, node)) {
      tree.load(node, model.children(node))
    }
  }

  tree.apply(description)
  expect tree.describe() == description

  // Each node is right before its children arrive, and so are they when they do.
  for node in model.nodes() {
    expect tree.state(node) == model.state(node)
    if tree.children(node).is_empty() { tree.load(node, model.children(node)) }
  }

  expect_same_states(tree, model)
}

// Each selection comes from some description, so this tries every selection against all its rivals.
test "no description of a forest of up to six nodes is smaller than the one exported" {
  set_time_limit(120s)
  size = each(0..=6)
  descriptions = all_descriptions(size)
  for parents in all_shapes(size) {
    var model = Model.new(parents)
    var tree = model.unchecked_tree()
    expect_same_shape(tree, model)
    leaves = model.leaves()
    for rival in descriptions {
      tree.apply(rival)
      exported = tree.describe()
      expect exported.size <= rival.size
      expect leaves.all(leaf => model.is_included(leaf, exported) == model.is_included(leaf, rival))
    }
  }
}

test "every move in a forest of up to five nodes agrees with the model, whatever is checked" {
  set_time_limit(120s)
  size = each(1..=5)
  node = each(0..size)
  are_leaves_listed = each(false, true)
  destinations = List.filled_by(size, to => some(to)) + [none]
  for parents in all_shapes(size) {
    var model = Model.new(parents)
    leaves = model.leaves()
    if are_leaves_listed { model.listed.extend(leaves) }
    for selected in 0..1 << leaves.size {
      var tree = model.unchecked_tree()
      for at, leaf in leaves {
        model.set(leaf, (selected >> at) % 2 == 1)
        if model.is_checked[leaf] { tree.check(leaf) }
      }

      for to in destinations {
        var moved = copy tree, moved_model = copy model
        move_both(edit moved, edit moved_model, node, to)
        expect_agreement(moved, moved_model)
      }
    }
  }
}
