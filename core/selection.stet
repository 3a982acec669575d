// What each node of a Shape shows.

must only panic explicitly

import ./shape { Shape, list_after_move }

part proofs/selection

pub type State = unchecked | mixed | checked

pub fn State.of(is_checked: Bool) -> State {
  if is_checked { :checked } else { :unchecked }
}

// How many of a node's children are in each state. It lets a change climb to the root without
// looking at any siblings.
pub data Tally { unchecked: Int = 0, mixed: Int = 0, checked: Int = 0 }

fn Tally.of(state: State, count: Size) -> Tally { Tally {}.plus(state, count) }

fn Tally.count(states: [State], nodes: [Size]) -> Tally {
  proved require every node in nodes { node < states.size }

  claim is_tally_of(states, nodes, result)

  Tally {
    unchecked: nodes.count(node => states[node] == :unchecked),
    mixed: nodes.count(node => states[node] == :mixed),
    checked: nodes.count(node => states[node] == :checked),
  }
}

inline fn Tally.plus(self, state: State, count: Int) -> Tally {
  match state {
    :unchecked => Tally { ..self, unchecked: @unchecked + count }
    :mixed => Tally { ..self, mixed: @mixed + count }
    :checked => Tally { ..self, checked: @checked + count }
  }
}

fn Tally.parent_state(self) -> State {
  if @mixed > 0 or (@checked > 0 and @unchecked > 0) { :mixed } else { State.of(@checked > 0) }
}

pub type Selection {
  pub readonly shape: Shape,
  pub readonly states: List<State>,
  tallies: List<Tally>,
}
  claim tallies_are_right(@shape, @states, @tallies)
  claim states_follow_tallies(@shape, @states, @tallies)

pub fn Selection.new(root_count: Size) -> Selection {
  claim result.shape.size() == root_count
  claim every state in result.states { state == :unchecked }

  Selection {
    shape: Shape.new(root_count),
    states: List.filled(root_count, State.unchecked),
    tallies: List.filled(root_count, Tally {}),
  }
}

pub fn Selection.tally(self, node: Size) -> Tally {
  require node < @shape.size()

  claim is_tally_of(@states, @shape.nodes[node].children, result)

  @tallies[node]
}

// Adds leaves at the end of a node's list. They have to show what it does unless it's mixed, so no
// box changes.
pub fn Selection.add_children(edit self, parent: Size, count: Size, is_checked: Bool) {
  require parent < @shape.size() and (count == 0 or @states[parent] != State.of(not is_checked))
  spec first = old @states.size

  claim @states.size == first + count and @states[..first] == old @states
  claim every child in first..first + count { @states[child] == State.of(is_checked) }
  claim @shape.extends(old @shape, parent, count)

  state = State.of(is_checked)
  @shape.add_children(parent, count)
  @states.grow_by(count, state)
  @tallies[parent] = @tallies[parent].plus(state, count)
  @tallies.grow_by(count, Tally {})
  proof kept_tallies(old @shape, old @states, @shape, @states)
  proof extended_tally(old @shape, old @states, @shape, @states, parent, count, state)
}

// Adds unchecked leaves that have no parent.
pub fn Selection.add_roots(edit self, count: Size) {
  spec before = old self
  spec first = old @states.size

  claim @shape.size() == first + count
  claim every node in 0..first {
    @shape.nodes[node] == before.shape.nodes[node] and @states[node] == before.states[node]
  }

  claim every node in first..first + count { @shape.is_alone(node) and @states[node] == :unchecked }

  @shape.add_roots(count)
  @states.grow_by(count, State.unchecked)
  @tallies.grow_by(count, Tally {})
}

// Keeps some of a node's children as `Shape.keep_children` does. With none, it shows `is_checked`.
// allow(slow-guard): the call goes through the same list anyway.
pub fn Selection.keep_children(
  edit self,
  parent: Size,
  children: [Size],
  is_checked: Bool,
) -> List<Size> {
  spec before = old self

  require @shape.accepts_children(parent, children)

  claim every node: Size {
    result.has(node) == before.shape.is_left_out(node, parent, children)
  }

  claim @shape.has_kept(before.shape, parent, children)
  claim if children.is_empty() { @states[parent] == State.of(is_checked) }
  claim every node in 0..@shape.size() {
    before.shape.is_within(parent, node) or @states[node] == before.states[node]
  }

  was = @states[parent]
  left_out = @shape.keep_children(parent, children)
  tally = Tally.count(@states, children)
  @tallies[parent] = tally
  @states[parent] = if children.is_empty() { State.of(is_checked) } else { tally.parent_state() }
  proof @shape.ancestors_are_kept(before.shape, parent, children)
  update_ancestors(@shape, edit @states, edit @tallies, parent, was)
  left_out
}

// Makes a node the last child of a parent, or a root if there's none.
// allow(slow-guard): the caller has just made the same climb.
pub fn Selection.move(edit self, node: Size, parent: Size?) {
  spec before = old self

  require @shape.accepts_move(node, parent)

  claim @shape.has_moved(before.shape, node, parent)
  claim every other in 0..@shape.size() {
    if before.shape.is_within(other, node) { @states[other] == before.states[other] }
  }

  claim every leaf in 0..@shape.size() {
    if before.shape.is_leaf(leaf) {
      @states[leaf] == before.states[if parent == leaf { node } else { leaf }]
    }
  }

  claim if before.shape.nodes[node].parent is some(from) and @shape.is_leaf(from) {
    @states[from] == State.of(before.states[from] == :checked)
  }

  if @shape.nodes[node].parent is some(from) { @detach(node, from) }
  proof if parent is some(to) { before.shape.parent_stays_outside(@shape, node, to) }
  if parent is some(to) { @attach(node, to) }
}

// A parent that's left with no children keeps its box, except that a leaf can't be mixed.
fn Selection.detach(edit self, child: Size, parent: Size) {
  spec before = old self

  proved require child < @shape.nodes.size and @shape.nodes[child].parent == parent

  claim @shape.has_moved(before.shape, child, none)
  claim if @shape.is_leaf(parent) {
    @states[parent] == State.of(before.states[parent] == :checked)
  }

  claim every node in 0..@shape.size() {
    if before.shape.is_leaf(node) or not before.shape.is_within(parent, node) {
      @states[node] == before.states[node]
    }
  }

  was = @states[parent]
  @shape.detach(child, parent)
  proof moved_tallies(before.shape, @shape, @states, child, none)
  @tallies[parent] = @tallies[parent].plus(@states[child], -1)
  @states[parent] = if @shape.is_leaf(parent) {
    State.of(was == :checked)
  } else {
    @tallies[parent].parent_state()
  }

  update_ancestors(@shape, edit @states, edit @tallies, parent, was)
}

fn Selection.attach(edit self, child: Size, parent: Size) {
  spec before = old self

  proved require @shape.can_move(child, parent) and @shape.nodes[child].parent is none

  claim @shape.has_moved(before.shape, child, parent)
  claim if before.shape.is_leaf(parent) { @states[parent] == before.states[child] }
  claim every node in 0..@shape.size() {
    if node != parent and (before.shape.is_leaf(node) or not before.shape.is_within(parent, node)) {
      @states[node] == before.states[node]
    }
  }

  was = @states[parent]
  @shape.attach(child, parent)
  proof moved_tallies(before.shape, @shape, @states, child, parent)
  @tallies[parent] = @tallies[parent].plus(@states[child], 1)
  @states[parent] = @tallies[parent].parent_state()
  update_ancestors(@shape, edit @states, edit @tallies, parent, was)
}

// Returns the nodes within these roots, and leaves each of them alone and unchecked. Such a node
// needs no mark, so nothing else in core/ has to know that it's gone.
// allow(slow-guard): the call goes through the same list anyway.
pub fn Selection.erase_trees(edit self, roots: [Size]) -> List<Size> {
  spec before = old self

  require every root in roots {
    root < @shape.nodes.size and @shape.nodes[root].parent is none
  }

  claim before.shape.are_trees(roots, result) and @shape.has_erased(before.shape, result)
  claim every node, state in @states {
    state == if result.has(node) { State.unchecked } else { before.states[node] }
  }

  erased = @shape.erase_trees(roots)
  for at, node in erased {
    invariant @states.size == @shape.size() and @tallies.size == @shape.size()
    invariant every other in 0..@shape.size() {
      if erased[..at].has(other) {
        @states[other] == :unchecked and @tallies[other] == Tally {}
      } else {
        @states[other] == before.states[other] and @tallies[other] == before.tallies[other]
      }
    }

    @states[node] = :unchecked
    @tallies[node] = Tally {}
  }

  proof kept_tallies(before.shape, before.states, @shape, @states)
  erased
}

// Checks or clears a node and everything beneath it.
pub fn Selection.set(edit self, node: Size, is_checked: Bool) {
  require node < @shape.size()

  claim @shape == old @shape
  claim every other in 0..@shape.size() {
    if @shape.is_within(other, node) {
      @states[other] == State.of(is_checked)
    } else if @shape.is_leaf(other) {
      @states[other] == (old @states)[other]
    }
  }

  was = @states[node]
  if was == State.of(is_checked) {
    proof fills_subtree(@shape, @states, node)
    return
  }

  spec before = @states
  spec tallies_before = @tallies
  fill_down(@shape, edit @states, edit @tallies, node, State.of(is_checked))
  proof filled_tallies(@shape, before, tallies_before, @states, @tallies, node)
  update_ancestors(@shape, edit @states, edit @tallies, node, was)
}

// Sets every leaf at once. The entries for other nodes are ignored.
pub fn Selection.set_leaves(edit self, is_checked: [Bool]) {
  require is_checked.size == @shape.size()

  claim @shape == old @shape
  claim every leaf in 0..@shape.size() {
    if @shape.is_leaf(leaf) { @states[leaf] == State.of(is_checked[leaf]) }
  }

  order = @shape.top_down()
  for at, node in reverse order {
    invariant every done in order[at..] {
      is_tally_of_children(@shape, @states, done, @tallies[done])
    }

    // Children come first here, so their states are final when their parent counts them.
    invariant every done in order[at..] {
      if @shape.is_leaf(done) {
        @states[done] == State.of(is_checked[done])
      } else {
        @states[done] == @tallies[done].parent_state()
      }
    }

    spec states_before = @states
    tally = Tally.count(@states, @shape.nodes[node].children)
    @tallies[node] = tally
    @states[node] = if @shape.is_leaf(node) {
      State.of(is_checked[node])
    } else {
      tally.parent_state()
    }

    proof kept_tallies(@shape, states_before, @shape, @states)
  }
}

// A node is checked exactly when all its leaves are, and unchecked exactly when none is.
pub proof fn Selection.shows_its_leaves(self, node: Int, state: State) {
  require 0 <= node < @shape.size(), state != :mixed

  claim @states.size == @shape.size() and (@states[node] != :mixed or not @shape.is_leaf(node))
  claim (@states[node] == state) == every leaf in 0..@shape.size() {
    if @shape.is_leaf(leaf) and @shape.is_within(leaf, node) { @states[leaf] == state }
  }

  if @states[node] == state {
    fills_subtree(@shape, @states, node)
  } else {
    has_other_leaf(self, node, state)
  }
}

fn fill_down(
  shape: Shape,
  edit states: List<State>,
  edit tallies: List<Tally>,
  top: Size,
  state: State,
) {
  proved require top < shape.nodes.size and state != :mixed and states[top] != state
  proved require tallies_are_right(shape, states, tallies)
  proved require reaches_down(shape, states)

  claim states.size == shape.size() and tallies.size == shape.size()
  claim every node in 0..shape.size() {
    if shape.is_within(node, top) {
      states[node] == state and is_full(shape, node, tallies[node], state)
    } else {
      states[node] == (old states)[node] and tallies[node] == (old tallies)[node]
    }
  }

  proof uniform_tallies(shape, states, tallies)
  states[top] = state
  var pending: List<Size> = [top]
  while pending.pop() is some(node) {
    invariant states.size == shape.size() and tallies.size == shape.size() and states[top] == state
    invariant every waiting in pending {
      waiting < shape.size() and shape.is_within(waiting, top) and states[waiting] == state
    }

    invariant every other in 0..shape.size() {
      shape.is_within(other, top)
        or (states[other] == (old states)[other] and tallies[other] == (old tallies)[other])
    }

    invariant every other in 0..shape.size() {
      if shape.is_within(other, top) and states[other] == state and not pending.has(other) {
        is_full(shape, other, tallies[other], state) and children_show(shape, states, other, state)
      }
    }

    decreases pending.size + states.count(each => each != state)

    children = shape.nodes[node].children
    tallies[node] = Tally.of(state, children.size)
    spec states_before = states
    spec pending_before = pending
    for at, child in children {
      invariant states.size == shape.size()
      invariant every other in 0..shape.size() {
        states[other] == if children[..at].has(other) { state } else { states_before[other] }
      }

      invariant every other in 0..shape.size() {
        pending.has(other) == (pending_before.has(other) or states[other] != states_before[other])
      }

      invariant every waiting in pending { waiting < shape.size() }
      invariant pending.size + states.count(each => each != state)
        == pending_before.size + states_before.count(each => each != state)

      // If a child is in this state already, then so is everything beneath it.
      if states[child] != state {
        states[child] = state
        pending.push(child)
      }
    }
  }

  proof fills_subtree(shape, states, top)
}

// Passes on a node's change from `was`, as far as the first ancestor that shows no difference.
fn update_ancestors(
  shape: Shape,
  edit states: List<State>,
  edit tallies: List<Tally>,
  node: Size,
  was: State,
) {
  proved require node < shape.nodes.size and states_follow_tallies(shape, states, tallies)
  proved require tallies_are_right(shape, states.with_item_at(node, was), tallies)

  claim tallies_are_right(shape, states, tallies) and states_follow_tallies(shape, states, tallies)
  claim every other in 0..shape.size() {
    if other == node or shape.is_leaf(other) or not shape.is_within(node, other) {
      states[other] == (old states)[other]
    }
  }

  var child = node, child_was = was
  while states[child] != child_was and shape.nodes[child].parent is some(parent) {
    // Only the tally of this child's parent is out of date, and it still counts `child_was`.
    invariant shape.is_within(node, child) and states_follow_tallies(shape, states, tallies)
    invariant tallies_are_right(shape, states.with_item_at(child, child_was), tallies)

    decreases shape.depth(child)

    proof shape.within_child_is_within_parent(node, child, parent)
    proof one_child_changes(shape, states, tallies, child, child_was)
    tallies[parent] = tallies[parent].plus(child_was, -1).plus(states[child], 1)
    child_was = states[parent]
    states[parent] = tallies[parent].parent_state()
    child = parent
  }

  proof one_child_changes(shape, states, tallies, child, child_was)
}
