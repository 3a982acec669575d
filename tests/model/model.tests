// A slow model of the package, written from the rules in SPEC.md, README.md and NOTES.md. It shares
// no logic with the package, so that one slip can't change both.
import tristate { Description, MoveProblem, State, Tree }

// A node's id is its position in these lists. Only a leaf's entry in `is_checked` counts.
pub data Model {
  parents: List<Int?>,
  is_checked: List<Bool>,
  // The nodes that haven't left, with parents before their children, and siblings in order.
  order: List<Int>,
  // The nodes that have been loaded or refreshed since they arrived.
  listed: Set<Int>,
}

pub fn Model.new(parents: [Int?]) -> Model {
  Model {
    parents,
    is_checked: List.filled(parents.size, false),
    order: List.filled_by(parents.size, node => node),
    listed: Set.of(parents.filter_map(parent => parent)),
  }
}

// Returns a tree that has loaded all the model's lists, and has nothing checked.
pub fn Model.unchecked_tree(self) -> Tree<Int> {
  var tree = Tree<Int>.new(@children(none))
  for parent in @nodes() {
    if @listed.has(parent) { tree.load(parent, @children(parent)) }
  }

  tree
}

pub fn Model.nodes(self) -> [Int] { @order }

pub fn Model.is_leaf(self, node: Int) -> Bool { not @parents.has(node) }

// With no parent, this returns the roots.
pub fn Model.children(self, parent: Int?) -> List<Int> {
  @nodes().filter(node => @parents[node] == parent)
}

pub fn Model.is_at_or_beneath(self, node: Int, top: Int) -> Bool {
  node == top or (@parents[node] is some(parent) and @is_at_or_beneath(parent, top))
}

pub fn Model.leaves(self) -> List<Int> { @nodes().filter(node => @is_leaf(node)) }

fn Model.leaves_within(self, top: Int) -> List<Int> {
  @nodes().filter(node => @is_at_or_beneath(node, top) and @is_leaf(node))
}

pub fn Model.state(self, node: Int) -> State {
  leaves = @leaves_within(node)
  checked = leaves.count(leaf => @is_checked[leaf])
  if checked == leaves.size { :checked } else if checked > 0 { :mixed } else { :unchecked }
}

pub fn Model.set(edit self, node: Int, is_checked: Bool) {
  for leaf in @leaves_within(node) { @is_checked[leaf] = is_checked }
}

// Returns the ids of the new children.
pub fn Model.load(edit self, parent: Int, count: Int) -> List<Int> {
  first = @parents.size
  @parents.grow_by(count, parent)
  @is_checked.grow_by(count, @is_checked[parent])
  children = List.filled_by(count, offset => first + offset)
  @order.extend(children)
  @listed.add(parent)
  children
}

pub fn Model.is_included(self, node: Int, description: Description<Int>) -> Bool {
  if description.get(node) is some(mark) { return mark == :include }
  @parents[node] is some(parent) and @is_included(parent, description)
}

pub fn Model.apply(edit self, description: Description<Int>) {
  for node in copy @order { @is_checked[node] = @is_included(node, description) }
}

// The fewest marks that are needed beneath a node, if it's included and if it isn't.
data Costs { included: Int, excluded: Int }

fn Costs.given(self, is_included: Bool) -> Int {
  if is_included { @included } else { @excluded }
}

fn Model.costs(self, node: Int) -> Costs {
  // A leaf on the wrong side can't be put right by any number of marks beneath it.
  impossible = @parents.size + 1
  if @is_leaf(node) {
    return Costs {
      included: if @is_checked[node] { 0 } else { impossible },
      excluded: if @is_checked[node] { impossible } else { 0 },
    }
  }

  beneath = @children(node).map(child => @costs(child))
  Costs {
    included: beneath.sum(costs => min(costs.included, costs.excluded + 1)),
    excluded: beneath.sum(costs => min(costs.excluded, costs.included + 1)),
  }
}

// The one smallest description that README.md's rule for ties picks.
pub fn Model.describe(self) -> Description<Int> {
  var description = Description<Int>()
  for node in @nodes() {
    inherited = @is_included(node, description)
    costs = @costs(node)
    needs_mark = match @state(node) {
      :checked => not inherited
      :unchecked => inherited
      :mixed => costs.given(not inherited) + 1 < costs.given(inherited)
    }

    if needs_mark {
      description[node] = if inherited { :exclude } else { :include }
    }
  }

  description
}

// Returns the first id that's repeated, or is elsewhere in the tree.
pub fn Model.duplicate(self, parent: Int?, children: [Int]) -> Int? {
  for at, id in children {
    if children[..at].has(id) or (@order.has(id) and @parents[id] != parent) { return id }
  }

  none
}

fn Model.state_of_new_child(self, parent: Int?) -> Bool {
  node = parent else return false
  match @state(node) {
    :checked => true
    :unchecked => false
    :mixed => @is_included(node, @describe())
  }
}

pub fn Model.refresh(edit self, parent: Int?, children: [Int]) {
  is_checked = @state_of_new_child(parent)
  earlier = @children(parent)
  outside = @order.filter(node => not earlier.any(child => @is_at_or_beneath(node, child)))
  kept_beneath = @order.filter(node => {
    earlier.any(child => children.has(child) and node != child and @is_at_or_beneath(node, child))
  })

  @order = outside + children + kept_beneath
  for node in 0..@parents.size {
    if not @order.has(node) { @parents[node] = none }
  }

  for child in children.filter(id => not earlier.has(id)) {
    @parents.grow_to(child + 1, none)
    @is_checked.grow_to(child + 1, false)
    @parents[child] = parent
    @is_checked[child] = is_checked
  }

  if children.is_empty() and parent is some(node) { @is_checked[node] = is_checked }
  @listed = Set.of(@order.filter(node => parent == node or @listed.has(node)))
}

pub fn Model.reopen(edit self) {
  for node in reverse copy @order {
    if @state(node) != :mixed { @refresh(node, []) }
  }

  @listed = Set.of(@order.filter(node => @state(node) == :mixed))
}

// Returns why the move is refused, if it is.
pub fn Model.move(edit self, node: Int, parent: Int?) -> MoveProblem<Int>? {
  if not @order.has(node) { return :unknown(node) }
  if parent is some(to) {
    if not @order.has(to) { return :unknown(to) }
    if @is_at_or_beneath(to, node) { return :beneath_itself(node) }
    if not @listed.has(to) { return :not_loaded(to) }
  }

  // This only counts if the old parent becomes a leaf.
  if @parents[node] is some(from) { @is_checked[from] = @state(from) == :checked }
  moving = @order.filter(other => @is_at_or_beneath(other, node))
  @order = @order.filter(other => not moving.has(other)) + moving
  @parents[node] = parent
  none
}
