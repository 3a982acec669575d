// What each node of a Shape shows.
import ./shape { Shape }

pub type State = unchecked | mixed | checked

pub fn State.of(is_checked: Bool) -> State {
  if is_checked { :checked } else { :unchecked }
}

// How many of a node's children are in each state. It lets a change climb to the root without
// looking at any siblings.
data Tally { unchecked: Int = 0, mixed: Int = 0, checked: Int = 0 }

fn Tally.of(state: State, count: Size) -> Tally { Tally {}.plus(state, count) }

fn Tally.count(states: [State]) -> Tally {
  Tally {
    unchecked: states.count(state => state == :unchecked),
    mixed: states.count(state => state == :mixed),
    checked: states.count(state => state == :checked),
  }
}

fn Tally.plus(self, state: State, count: Int) -> Tally {
  match state {
    :unchecked => Tally { ..self, unchecked: @unchecked + count }
    :mixed => Tally { ..self, mixed: @mixed + count }
    :checked => Tally { ..self, checked: @checked + count }
  }
}

fn Tally.parent_state(self) -> State {
  if @mixed > 0 or (@checked > 0 and @unchecked > 0) { :mixed } else { State.of(@checked > 0) }
}

pub type Selection {
  pub readonly shape: Shape,
  pub readonly states: List<State>,
  tallies: List<Tally>,
}

pub fn Selection.new(root_count: Size) -> Selection {
  Selection {
    shape: Shape.new(root_count),
    states: List.filled(root_count, State.unchecked),
    tallies: List.filled(root_count, Tally {}),
  }
}

// Gives a leaf its children, which inherit its state.
pub fn Selection.add_children(edit self, parent: Size, count: Size) {
  state = @states[parent]
  @shape.add_children(parent, count)
  @states.grow_by(count, state)
  @tallies[parent] = Tally.of(state, count)
  @tallies.grow_by(count, Tally {})
}

// Checks or clears a node and everything beneath it.
pub fn Selection.set(edit self, node: Size, is_checked: Bool) {
  was = @states[node]
  if was == State.of(is_checked) { return }
  fill_down(@shape, edit @states, edit @tallies, node, State.of(is_checked))
  update_ancestors(@shape, edit @states, edit @tallies, node, was)
}

// Sets every leaf at once. The entries for other nodes are ignored.
pub fn Selection.set_leaves(edit self, is_checked: [Bool]) {
  require is_checked.size == @shape.size()

  for node in reverse 0..@shape.size() {
    links = @shape.nodes[node]
    tally = Tally.count(@states[links.start..links.end])
    @tallies[node] = tally
    @states[node] = if @shape.is_leaf(node) {
      State.of(is_checked[node])
    } else {
      tally.parent_state()
    }
  }
}

fn fill_down(
  shape: Shape,
  edit states: List<State>,
  edit tallies: List<Tally>,
  top: Size,
  state: State,
) {
  states[top] = state
  var pending: List<Size> = [top]
  while pending.pop() is some(node) {
    links = shape.nodes[node]
    tallies[node] = Tally.of(state, links.end - links.start)
    for child in links.start..links.end {
      // If a child is in this state already, then so is everything beneath it.
      if states[child] != state {
        states[child] = state
        pending.push(child)
      }
    }
  }
}

// Passes on a node's change from `was`, as far as the first ancestor that shows no difference.
fn update_ancestors(
  shape: Shape,
  edit states: List<State>,
  edit tallies: List<Tally>,
  node: Size,
  was: State,
) {
  var child = node, child_was = was
  while states[child] != child_was and shape.nodes[child].parent is some(parent) {
    tallies[parent] = tallies[parent].plus(child_was, -1).plus(states[child], 1)
    child_was = states[parent]
    states[parent] = tallies[parent].parent_state()
    child = parent
  }
}
