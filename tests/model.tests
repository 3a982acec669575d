// Compares the package with a slow model that's written from the words of SPEC.md.
import random
import tristate { Description, Mark, State, Tree }

// A node's id is its position in these lists. Only a leaf's entry in `is_checked` counts.
data Model { parents: List<Int?>, is_checked: List<Bool> }

fn Model.nodes(self) -> List<Int> { List.filled_by(@parents.size, node => node) }

fn Model.is_leaf(self, node: Int) -> Bool { not @parents.has(node) }

// With no parent, this returns the roots.
fn Model.children(self, parent: Int?) -> List<Int> {
  @nodes().filter(node => @parents[node] == parent)
}

fn Model.is_at_or_beneath(self, node: Int, top: Int) -> Bool {
  node == top or (@parents[node] is some(parent) and @is_at_or_beneath(parent, top))
}

fn Model.leaves(self, top: Int) -> List<Int> {
  @nodes().filter(node => @is_at_or_beneath(node, top) and @is_leaf(node))
}

fn Model.state(self, node: Int) -> State {
  leaves = @leaves(node)
  checked = leaves.count(leaf => @is_checked[leaf])
  if checked == leaves.size { :checked } else if checked > 0 { :mixed } else { :unchecked }
}

fn Model.set(edit self, node: Int, is_checked: Bool) {
  for leaf in @leaves(node) { @is_checked[leaf] = is_checked }
}

// Returns the ids of the new children.
fn Model.load(edit self, parent: Int, count: Int) -> List<Int> {
  first = @parents.size
  @parents.grow_by(count, parent)
  @is_checked.grow_by(count, @is_checked[parent])
  List.filled_by(count, offset => first + offset)
}

fn Model.is_included(self, node: Int, description: Description<Int>) -> Bool {
  if description.get(node) is some(mark) { return mark == :include }
  @parents[node] is some(parent) and @is_included(parent, description)
}

fn Model.apply(edit self, description: Description<Int>) {
  @is_checked = @nodes().map(node => @is_included(node, description))
}

// The fewest marks that are needed beneath a node, if it's included and if it isn't.
data Costs { included: Int, excluded: Int }

fn Costs.given(self, is_included: Bool) -> Int {
  if is_included { @included } else { @excluded }
}

fn Model.costs(self, node: Int) -> Costs {
  // A leaf on the wrong side can't be put right by any number of marks beneath it.
  impossible = @parents.size + 1
  if @is_leaf(node) {
    return Costs {
      included: if @is_checked[node] { 0 } else { impossible },
      excluded: if @is_checked[node] { impossible } else { 0 },
    }
  }

  beneath = @children(node).map(child => @costs(child))
  Costs {
    included: beneath.sum(costs => min(costs.included, costs.excluded + 1)),
    excluded: beneath.sum(costs => min(costs.excluded, costs.included + 1)),
  }
}

// The one smallest description that README.md's rule for ties picks.
fn Model.describe(self) -> Description<Int> {
  var description = Description<Int>()
  for node in @nodes() {
    inherited = @is_included(node, description)
    costs = @costs(node)
    needs_mark = match @state(node) {
      :checked => not inherited
      :unchecked => inherited
      :mixed => costs.given(not inherited) + 1 < costs.given(inherited)
    }

    if needs_mark {
      description[node] = if inherited { :exclude } else { :include }
    }
  }

  description
}

fn expect_same_states(tree: Tree<Int>, model: Model) {
  for node in model.nodes() { expect tree.state(node) == model.state(node) }
}

fn expect_same_shape(tree: Tree<Int>, model: Model) {
  expect tree.roots() == model.children(none)
  for node in model.nodes() {
    expect tree.has(node) and tree.children(node) == model.children(node)
  }

  expect not tree.has(model.parents.size)
}

fn expect_described(tree: Tree<Int>, model: Model) {
  description = tree.describe()
  expect description == model.describe() and description.keys().is_sorted()
  for leaf in model.nodes().filter(node => model.is_leaf(node)) {
    expect model.is_included(leaf, description) == model.is_checked[leaf]
  }

  var restored = model.empty_tree()
  restored.apply(description)
  expect restored.describe() == description  // Its nodes were loaded in another order.
  expect_same_states(restored, model)
}

fn expect_reopened(tree: Tree<Int>, model: Model) {
  reopened = Tree<Int>.reopen(tree.save())
  expect reopened.roots() == model.children(none) and reopened.describe() == tree.describe()
  for node in model.nodes() {
    is_saved = not (model.parents[node] is some(parent) and model.state(parent) != :mixed)
    expect reopened.has(node) == is_saved
    if is_saved {
      state = model.state(node)
      expect reopened.state(node) == state
      expect reopened.children(node) == if state == :mixed { model.children(node) } else { [] }
    }
  }
}

type Count = Int where 0 <= it <= 4

// A step's u8 picks one of the nodes so far.
type Step = load(u8, Count) | check(u8) | clear(u8) | toggle(u8) | apply(List<(u8, Mark)>)

test "the shape, the states and the description agree with the model after every step" (
  steps: List<Step>,
) {
  var tree = Tree<Int>.new([0, 1])
  var model = Model { parents: [none, none], is_checked: [false, false] }
  for step in steps {
    size = model.parents.size
    match step {
      :load(pick, count) => {
        node = Int(pick) % size
        if model.is_leaf(node) {
          description = tree.describe()
          tree.load(node, model.load(node, count))
          expect tree.describe() == description
        } else {
          expect tree.load(node, [size]) fails :already_loaded(_)
        }
      }
      :check(pick) => {
        tree.check(Int(pick) % size)
        model.set(Int(pick) % size, true)
      }
      :clear(pick) => {
        tree.clear(Int(pick) % size)
        model.set(Int(pick) % size, false)
      }
      :toggle(pick) => {
        node = Int(pick) % size
        tree.toggle(node)
        model.set(node, model.state(node) != :checked)
      }
      :apply(picks) => {
        description = Map.of(picks, ((pick, mark)) => (Int(pick) % size, mark))
        tree.apply(description)
        model.apply(description)
      }
    }

    expect_same_shape(tree, model)
    expect_same_states(tree, model)
    expect_described(tree, model)
    expect_reopened(tree, model)
  }
}

// Returns a forest of about forty nodes, with nothing checked.
fn random_forest(edit rng: random.Rng) -> Model {
  var model = Model { parents: [none, none, none], is_checked: [false, false, false] }
  while model.parents.size < 40 {
    node = rng.below(model.parents.size)
    if model.is_leaf(node) { _ = model.load(node, 1 + rng.below(7)) }
  }

  model
}

// A tie beneath an include takes eight nodes and several clicks, which generated steps seldom
// reach.
test "ties are broken as README.md says, in forests of forty nodes" (seed: u64) {
  var rng = random.new(seed)
  var model = random_forest(edit rng)
  var tree = model.empty_tree()
  for quarters_checked in 1..=3 {
    for leaf in model.nodes().filter(node => model.is_leaf(node)) {
      is_checked = rng.below(4) < quarters_checked
      model.set(leaf, is_checked)
      if is_checked { tree.check(leaf) } else { tree.clear(leaf) }
    }

    expect_described(tree, model)
    expect_reopened(tree, model)
  }
}

test "a description restores a new tree that's only loaded down to its marks" (seed: u64) {
  var rng = random.new(seed)
  var model = random_forest(edit rng)
  var original = model.empty_tree()
  for _ in 0..8 {
    node = rng.below(model.parents.size)
    original.toggle(node)
    model.set(node, model.state(node) != :checked)
  }

  description = original.describe()
  var tree = Tree<Int>.new(model.children(none))
  for node in model.nodes() {
    if description.any((marked, _) => marked != node and model.is_at_or_beneath(marked, node)) {
      tree.load(node, model.children(node))
    }
  }

  tree.apply(description)
  expect tree.describe() == description

  // Each node is right before its children arrive, and so are they when they do.
  for node in model.nodes() {
    expect tree.state(node) == model.state(node)
    if tree.children(node).is_empty() { tree.load(node, model.children(node)) }
  }

  expect_same_states(tree, model)
}

// Returns every forest of this size in which parents come before their children.
fn all_shapes(size: Int) -> List<List<Int?>> {
  if size == 0 { return [[]] }
  var shapes = List<List<Int?>>()
  for smaller in all_shapes(size - 1) {
    shapes.push(smaller + [none])
    for parent in 0..size - 1 { shapes.push(smaller + [some(parent)]) }
  }

  shapes
}

fn all_descriptions(size: Int) -> List<Description<Int>> {
  if size == 0 { return [Map()] }
  var descriptions = all_descriptions(size - 1)
  for smaller in all_descriptions(size - 1) {
    for mark in Mark.all {
      var description = smaller
      description[size - 1] = mark
      descriptions.push(description)
    }
  }

  descriptions
}

fn Model.empty_tree(self) -> Tree<Int> {
  var tree = Tree<Int>.new(@children(none))
  for parent in @nodes() { tree.load(parent, @children(parent)) }
  tree
}

// Each selection comes from some description, so this tries every selection against all its rivals.
test "no description of a forest of up to six nodes is smaller than the one exported" {
  set_time_limit(120s)
  size = each(0..=6)
  descriptions = all_descriptions(size)
  for parents in all_shapes(size) {
    var model = Model { parents, is_checked: [] }
    var tree = model.empty_tree()
    expect_same_shape(tree, model)
    leaves = model.nodes().filter(node => model.is_leaf(node))
    for rival in descriptions {
      tree.apply(rival)
      exported = tree.describe()
      expect exported.size <= rival.size
      expect leaves.all(leaf => model.is_included(leaf, exported) == model.is_included(leaf, rival))
    }
  }
}
