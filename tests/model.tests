// Compares the package with a slow model that's written from the words of SPEC.md, and of
// the tickets on refreshing, reopening and moving.
import random
import tristate { Description, Mark, MoveProblem, State, Tree }

// A node's id is its position in these lists. Only a leaf's entry in `is_checked` counts.
data Model {
  parents: List<Int?>,
  is_checked: List<Bool>,
  // The nodes that haven't left, with parents before their children, and siblings in order.
  order: List<Int>,
  // The nodes that have been loaded or refreshed since they arrived.
  listed: Set<Int>,
}

fn Model.new(parents: [Int?]) -> Model {
  Model {
    parents,
    is_checked: List.filled(parents.size, false),
    order: List.filled_by(parents.size, node => node),
    listed: Set.of(parents.filter_map(parent => parent)),
  }
}

fn Model.nodes(self) -> [Int] { @order }

fn Model.is_leaf(self, node: Int) -> Bool { not @parents.has(node) }

// With no parent, this returns the roots.
fn Model.children(self, parent: Int?) -> List<Int> {
  @nodes().filter(node => @parents[node] == parent)
}

fn Model.is_at_or_beneath(self, node: Int, top: Int) -> Bool {
  node == top or (@parents[node] is some(parent) and @is_at_or_beneath(parent, top))
}

fn Model.leaves(self, top: Int) -> List<Int> {
  @nodes().filter(node => @is_at_or_beneath(node, top) and @is_leaf(node))
}

fn Model.state(self, node: Int) -> State {
  leaves = @leaves(node)
  checked = leaves.count(leaf => @is_checked[leaf])
  if checked == leaves.size { :checked } else if checked > 0 { :mixed } else { :unchecked }
}

fn Model.set(edit self, node: Int, is_checked: Bool) {
  for leaf in @leaves(node) { @is_checked[leaf] = is_checked }
}

// Returns the ids of the new children.
fn Model.load(edit self, parent: Int, count: Int) -> List<Int> {
  first = @parents.size
  @parents.grow_by(count, parent)
  @is_checked.grow_by(count, @is_checked[parent])
  children = List.filled_by(count, offset => first + offset)
  @order.extend(children)
  @listed.add(parent)
  children
}

fn Model.is_included(self, node: Int, description: Description<Int>) -> Bool {
  if description.get(node) is some(mark) { return mark == :include }
  @parents[node] is some(parent) and @is_included(parent, description)
}

fn Model.apply(edit self, description: Description<Int>) {
  for node in copy @order { @is_checked[node] = @is_included(node, description) }
}

// The fewest marks that are needed beneath a node, if it's included and if it isn't.
data Costs { included: Int, excluded: Int }

fn Costs.given(self, is_included: Bool) -> Int {
  if is_included { @included } else { @excluded }
}

fn Model.costs(self, node: Int) -> Costs {
  // A leaf on the wrong side can't be put right by any number of marks beneath it.
  impossible = @parents.size + 1
  if @is_leaf(node) {
    return Costs {
      included: if @is_checked[node] { 0 } else { impossible },
      excluded: if @is_checked[node] { impossible } else { 0 },
    }
  }

  beneath = @children(node).map(child => @costs(child))
  Costs {
    included: beneath.sum(costs => min(costs.included, costs.excluded + 1)),
    excluded: beneath.sum(costs => min(costs.excluded, costs.included + 1)),
  }
}

// The one smallest description that README.md's rule for ties picks.
fn Model.describe(self) -> Description<Int> {
  var description = Description<Int>()
  for node in @nodes() {
    inherited = @is_included(node, description)
    costs = @costs(node)
    needs_mark = match @state(node) {
      :checked => not inherited
      :unchecked => inherited
      :mixed => costs.given(not inherited) + 1 < costs.given(inherited)
    }

    if needs_mark {
      description[node] = if inherited { :exclude } else { :include }
    }
  }

  description
}

// Returns the first id that's repeated, or is elsewhere in the tree.
fn Model.duplicate(self, parent: Int?, children: [Int]) -> Int? {
  for at, id in children {
    if children[..at].has(id) or (@order.has(id) and @parents[id] != parent) { return id }
  }

  none
}

fn Model.state_of_new_child(self, parent: Int?) -> Bool {
  node = parent else return false
  match @state(node) {
    :checked => true
    :unchecked => false
    :mixed => @is_included(node, @describe())
  }
}

fn Model.refresh(edit self, parent: Int?, children: [Int]) {
  is_checked = @state_of_new_child(parent)
  earlier = @children(parent)
  outside = @order.filter(node => not earlier.any(child => @is_at_or_beneath(node, child)))
  kept_beneath = @order.filter(node => {
    earlier.any(child => children.has(child) and node != child and @is_at_or_beneath(node, child))
  })

  @order = outside + children + kept_beneath
  for node in 0..@parents.size {
    if not @order.has(node) { @parents[node] = none }
  }

  for child in children.filter(id => not earlier.has(id)) {
    @parents.grow_to(child + 1, none)
    @is_checked.grow_to(child + 1, false)
    @parents[child] = parent
    @is_checked[child] = is_checked
  }

  if children.is_empty() and parent is some(node) { @is_checked[node] = is_checked }
  @listed = Set.of(@order.filter(node => parent == node or @listed.has(node)))
}

fn Model.reopen(edit self) {
  for node in reverse copy @order {
    if @state(node) != :mixed { @refresh(node, []) }
  }

  @listed = Set.of(@order.filter(node => @state(node) == :mixed))
}

// Returns why the move is refused, if it is.
fn Model.move(edit self, node: Int, parent: Int?) -> MoveProblem<Int>? {
  if not @order.has(node) { return :unknown(node) }
  if parent is some(to) {
    if not @order.has(to) { return :unknown(to) }
    if @is_at_or_beneath(to, node) { return :beneath_itself(node) }
    if not @listed.has(to) { return :not_loaded(to) }
  }

  // This only counts if the old parent becomes a leaf.
  if @parents[node] is some(from) { @is_checked[from] = @state(from) == :checked }
  moving = @order.filter(other => @is_at_or_beneath(other, node))
  @order = @order.filter(other => not moving.has(other)) + moving
  @parents[node] = parent
  none
}

fn expect_same_states(tree: Tree<Int>, model: Model) {
  for node in model.nodes() { expect tree.state(node) == model.state(node) }
}

fn expect_same_shape(tree: Tree<Int>, model: Model) {
  expect tree.roots() == model.children(none)
  for node in model.nodes() {
    expect tree.has(node) and tree.children(node) == model.children(node)
  }

  for id in 0..=model.parents.size { expect tree.has(id) == model.nodes().has(id) }
}

fn expect_described(tree: Tree<Int>, model: Model) {
  description = tree.describe()
  expect description == model.describe() and description.keys().is_sorted()
  for leaf in model.nodes().filter(node => model.is_leaf(node)) {
    expect model.is_included(leaf, description) == model.is_checked[leaf]
  }

  var restored = model.empty_tree()
  restored.apply(description)
  expect restored.describe() == description  // Its nodes were loaded in another order.
  expect_same_states(restored, model)
}

fn expect_reopened(tree: Tree<Int>, model: Model) {
  reopened = Tree<Int>.reopen(tree.save())
  expect reopened.roots() == model.children(none) and reopened.describe() == tree.describe()
  for node in model.nodes() {
    is_saved = not (model.parents[node] is some(parent) and model.state(parent) != :mixed)
    expect reopened.has(node) == is_saved
    if is_saved {
      state = model.state(node)
      expect reopened.state(node) == state
      expect reopened.children(node) == if state == :mixed { model.children(node) } else { [] }
    }
  }
}

fn refresh(edit tree: Tree<Int>, parent: Int?, children: [Int]) {
  if parent is some(node) { tree.refresh(node, children) } else { tree.refresh_roots(children) }
}

fn refresh_both(edit tree: Tree<Int>, edit model: Model, parent: Int?, children: [Int]) {
  if model.duplicate(parent, children) is some(id) {
    expect refresh(edit tree, parent, children) fails :duplicate(named) and named == id
    return
  }

  backup = tree.describe()
  refresh(edit tree, parent, children)
  model.refresh(parent, children)
  for leaf in model.nodes().filter(node => model.is_leaf(node)) {
    expect (tree.state(leaf) == :checked) == model.is_included(leaf, backup)
  }
}

fn move_both(edit tree: Tree<Int>, edit model: Model, node: Int, parent: Int?) {
  before = copy model
  if model.move(node, parent) is some(problem) {
    expect tree.move(node, parent) fails refusal and refusal == problem
    return
  }

  tree.move(node, parent)
  for other in before.nodes() {
    if (before.is_leaf(other) and parent != other) or before.is_at_or_beneath(other, node) {
      expect tree.state(other) == before.state(other)
    }

    if not before.listed.has(other) {
      expect tree.children(other).is_empty() and tree.state(other) == before.state(other)
    }
  }

  // Moving back restores every box, unless the node went under a leaf, which has now taken its box.
  var undone = copy tree
  undone.move(node, before.parents[node])
  if not (parent is some(to) and before.is_leaf(to)) { expect_same_states(undone, before) }
}

fn expect_agreement(tree: Tree<Int>, model: Model) {
  expect_same_shape(tree, model)
  expect_same_states(tree, model)
  expect_described(tree, model)
  expect_reopened(tree, model)
}

type Count = Int where 0 <= it <= 4

// A step's u8 picks one of the nodes so far.
type Step =
  | load(u8, Count)
  | check(u8)
  | clear(u8)
  | toggle(u8)
  | apply(List<(u8, Mark)>)
  | move(u8, u8?)

test "the shape, the states and the description agree with the model after every step" (
  steps: List<Step>,
) {
  var tree = Tree<Int>.new([0, 1])
  var model = Model.new([none, none])
  for step in steps {
    size = model.parents.size
    match step {
      :load(pick, count) => {
        node = Int(pick) % size
        if model.is_leaf(node) {
          description = tree.describe()
          tree.load(node, model.load(node, count))
          expect tree.describe() == description
        } else {
          expect tree.load(node, [size]) fails :already_loaded(_)
        }
      }
      :check(pick) => {
        tree.check(Int(pick) % size)
        model.set(Int(pick) % size, true)
      }
      :clear(pick) => {
        tree.clear(Int(pick) % size)
        model.set(Int(pick) % size, false)
      }
      :toggle(pick) => {
        node = Int(pick) % size
        tree.toggle(node)
        model.set(node, model.state(node) != :checked)
      }
      :apply(picks) => {
        description = Map.of(picks, ((pick, mark)) => (Int(pick) % size, mark))
        tree.apply(description)
        model.apply(description)
      }
      :move(pick, to) => {
        move_both(edit tree, edit model, Int(pick) % size, to.map(other => Int(other) % size))
      }
    }

    expect_agreement(tree, model)
  }
}

// Returns a forest of about forty nodes, with nothing checked, and about half its leaves listed.
fn random_forest(edit rng: random.Rng) -> Model {
  var model = Model.new([none, none, none])
  while model.parents.size < 40 {
    node = rng.below(model.parents.size)
    if model.is_leaf(node) { _ = model.load(node, 1 + rng.below(7)) }
  }

  model.listed.extend(model.nodes().filter(_ => rng.below(2) == 0))
  model
}

// A tie beneath an include takes eight nodes and several clicks, which generated steps seldom
// reach.
test "ties are broken as README.md says, in forests of forty nodes" (seed: u64) {
  var rng = random.new(seed)
  var model = random_forest(edit rng)
  var tree = model.empty_tree()
  for quarters_checked in 1..=3 {
    for leaf in model.nodes().filter(node => model.is_leaf(node)) {
      is_checked = rng.below(4) < quarters_checked
      model.set(leaf, is_checked)
      if is_checked { tree.check(leaf) } else { tree.clear(leaf) }
    }

    expect_described(tree, model)
    expect_reopened(tree, model)
  }
}

// Returns most of a node's children, shuffled with some other ids. Those may be new, may have left
// earlier, or now and then may be in the tree already.
fn random_children(edit rng: random.Rng, model: Model, parent: Int?) -> List<Int> {
  if parent is not none and rng.below(8) == 0 { return [] }
  var ids = model.children(parent).filter(_ => rng.below(5) > 0)
  for _ in 0..rng.below(5) {
    id = rng.below(60)
    if not model.nodes().has(id) or rng.below(8) == 0 { ids.push(id) }
  }

  rng.shuffle(edit ids)
  ids
}

test "a forest agrees with the model as it's refreshed, clicked, moved and reopened" (seed: u64) {
  set_time_limit(120s)
  var rng = random.new(seed)
  var model = random_forest(edit rng)
  var tree = model.empty_tree()
  for _ in 0..40 {
    for _ in 0..rng.below(4) {
      node = copy rng.choice(model.nodes()) else break
      tree.toggle(node)
      model.set(node, model.state(node) != :checked)
    }

    // Now and then these ids have left, or were never there.
    for _ in 0..rng.below(4) {
      ids = model.nodes() + [rng.below(60)]
      to = if rng.below(8) == 0 { none } else { some(ids[rng.below(ids.size)]) }
      move_both(edit tree, edit model, ids[rng.below(ids.size)], to)
      expect_same_shape(tree, model)
      expect_same_states(tree, model)
    }

    // Refreshing a random node's parent favors those with children, and reaches the top level.
    picked = copy rng.choice(model.nodes())
    parent = if picked is some(node) and rng.below(2) == 0 { model.parents[node] } else { picked }
    refresh_both(edit tree, edit model, parent, random_children(edit rng, model, parent))
    expect_agreement(tree, model)

    if rng.below(20) == 0 {
      tree = Tree<Int>.reopen(tree.save())
      model.reopen()
    } else if rng.below(10) == 0 {
      description =
        Map.of(model.nodes().filter(_ => rng.below(3) == 0), node => (node, Mark.all[node % 2]))
      tree.apply(description)
      model.apply(description)
    }
  }
}

test "a description restores a new tree that's only loaded down to its marks" (seed: u64) {
  var rng = random.new(seed)
  var model = random_forest(edit rng)
  var original = model.empty_tree()
  for _ in 0..8 {
    node = rng.below(model.parents.size)
    original.toggle(node)
    model.set(node, model.state(node) != :checked)
  }

  description = original.describe()
  var tree = Tree<Int>.new(model.children(none))
  for node in model.nodes() {
    if description.any((marked, _) => marked != node and model.is_at_or_beneath(marked, node)) {
      tree.load(node, model.children(node))
    }
  }

  tree.apply(description)
  expect tree.describe() == description

  // Each node is right before its children arrive, and so are they when they do.
  for node in model.nodes() {
    expect tree.state(node) == model.state(node)
    if tree.children(node).is_empty() { tree.load(node, model.children(node)) }
  }

  expect_same_states(tree, model)
}

// Returns every forest of this size in which parents come before their children.
fn all_shapes(size: Int) -> List<List<Int?>> {
  if size == 0 { return [[]] }
  var shapes = List<List<Int?>>()
  for smaller in all_shapes(size - 1) {
    shapes.push(smaller + [none])
    for parent in 0..size - 1 { shapes.push(smaller + [some(parent)]) }
  }

  shapes
}

fn all_descriptions(size: Int) -> List<Description<Int>> {
  if size == 0 { return [Map()] }
  var descriptions = all_descriptions(size - 1)
  for smaller in all_descriptions(size - 1) {
    for mark in Mark.all {
      var description = smaller
      description[size - 1] = mark
      descriptions.push(description)
    }
  }

  descriptions
}

fn Model.empty_tree(self) -> Tree<Int> {
  var tree = Tree<Int>.new(@children(none))
  for parent in @nodes() {
    if @listed.has(parent) { tree.load(parent, @children(parent)) }
  }

  tree
}

// Each selection comes from some description, so this tries every selection against all its rivals.
test "no description of a forest of up to six nodes is smaller than the one exported" {
  set_time_limit(120s)
  size = each(0..=6)
  descriptions = all_descriptions(size)
  for parents in all_shapes(size) {
    var model = Model.new(parents)
    var tree = model.empty_tree()
    expect_same_shape(tree, model)
    leaves = model.nodes().filter(node => model.is_leaf(node))
    for rival in descriptions {
      tree.apply(rival)
      exported = tree.describe()
      expect exported.size <= rival.size
      expect leaves.all(leaf => model.is_included(leaf, exported) == model.is_included(leaf, rival))
    }
  }
}

test "every move in a forest of up to five nodes agrees with the model, whatever is checked" {
  set_time_limit(120s)
  size = each(1..=5)
  node = each(0..size)
  are_leaves_listed = each(false, true)
  destinations = List.filled_by(size, to => some(to)) + [none]
  for parents in all_shapes(size) {
    var model = Model.new(parents)
    leaves = model.nodes().filter(id => model.is_leaf(id))
    if are_leaves_listed { model.listed.extend(leaves) }
    for selected in 0..1 << leaves.size {
      var tree = model.empty_tree()
      for at, leaf in leaves {
        model.set(leaf, (selected >> at) % 2 == 1)
        if model.is_checked[leaf] { tree.check(leaf) }
      }

      for to in destinations {
        var moved = copy tree, moved_model = copy model
        move_both(edit moved, edit moved_model, node, to)
        expect_agreement(moved, moved_model)
      }
    }
  }
}
