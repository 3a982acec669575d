// Finds a description with the fewest marks, in one pass up the tree and one pass down.
//
// The marks that a subtree needs depend only on whether it inherits an include or an exclude. The
// two counts differ by at most one, since a mark on its top turns one case into the other. So each
// subtree has one vote, for whichever it would rather inherit, and abstains if they cost the same.

must only panic explicitly

import ./marks { Mark, is_included }
import ./selection { Selection, State }
import ./shape { Shape }

part proofs/fewest

pub fn fewest_marks(selection: Selection) -> List<Mark?> {
  claim describes(selection, result)
  claim every node, mark in result { mark == picked_mark(selection, node) }
  claim every rival: List<Mark?> {
    if describes(selection, rival) { mark_count(result) <= mark_count(rival) }
  }

  order = selection.shape.top_down()
  margins = count_votes(selection, order)
  var marks = List<Mark?>.filled(margins.size, none), included = List.filled(margins.size, false)
  for at, node in order {
    // Parents come first, so what a node inherits has been decided when its turn comes.
    invariant every done in order[..at] { is_chosen(selection, margins, marks, included, done) }

    inherited = selection.shape.nodes[node].parent is some(parent) and included[parent]
    includes_node = should_include(selection.states[node], margins[node], inherited)
    included[node] = includes_node
    marks[node] = if includes_node == inherited { none } else { Mark.of(includes_node) }
  }

  proof chosen_marks_describe(selection, margins, marks, included)
  prove every node in 0..marks.size { included[node] == is_picked(selection, node) } by {
    chosen_is_picked(selection, margins, marks, included, node)
  }

  prove every rival: List<Mark?> {
    if describes(selection, rival) { mark_count(marks) <= mark_count(rival) }
  } by {
    no_rival_is_smaller(selection, margins, marks, included, rival)
  }

  marks
}

// Whether these marks include every leaf that's checked, and no other.
pub spec fn describes(selection: Selection, marks: [Mark?]) -> Bool {
  marks.size == selection.shape.size() and every leaf in 0..marks.size {
    if selection.shape.is_leaf(leaf) {
      is_included(selection.shape, marks, leaf) == (selection.states[leaf] == :checked)
    }
  }
}

pub spec fn mark_count(marks: [Mark?]) -> Int { marks.count(mark => mark is not none) }

// These three say which of the smallest descriptions is found, so that two trees' can be compared.

pub spec fn picked_mark(selection: Selection, node: Int) -> Mark? {
  links = try selection.shape.nodes.get(node)
  inherited = links.parent is some(parent) and is_picked(selection, parent)
  if is_picked(selection, node) == inherited { none } else { Mark.of(is_picked(selection, node)) }
}

// Whether the nearest of those marks at or above a node is an include.
pub spec fn is_picked(selection: Selection, node: Int) -> Bool {
  decreases selection.shape.depth(node)

  links = selection.shape.nodes.get(node) else return false
  inherited = links.parent is some(parent) and is_picked(selection, parent)
  margin = margin_of(selection, node)
  match selection.states[node] {
    :checked => true
    :unchecked => false
    :mixed => if -1 <= margin <= 1 { inherited } else { margin > 0 }
  }
}

pub spec fn margin_of(selection: Selection, node: Int) -> Int {
  links = selection.shape.nodes.get(node) else return 0
  margin_so_far(selection, node, links.children.size)
}

// A leaf's margin, or the total of the votes of a node's first `count` children.
spec fn margin_so_far(selection: Selection, node: Int, count: Int) -> Int {
  decreases (selection.shape.nodes.size - selection.shape.depth(node), max(count, 0))

  links = selection.shape.nodes.get(node) else return 0
  if links.children.size == 0 {
    return if selection.states[node] == :checked { 1 } else { -1 }
  }

  child = links.children.get(count - 1) else return 0
  margin_so_far(selection, node, count - 1)
    + vote(margin_so_far(selection, child, selection.shape.nodes[child].children.size))
}

// Returns each node's margin, which is its children's votes to include less their votes to exclude.
// The node's own vote is that margin's sign. A leaf votes for its state.
fn count_votes(selection: Selection, order: [Size]) -> List<Int> {
  proved require selection.shape.is_top_down(order)

  claim are_margins(selection, result)

  var margins = List.filled(selection.shape.size(), 0)
  for at, node in reverse order {
    // Children come first here, so their votes are final when their parent counts them.
    invariant every done in order[at..] { has_margin(selection, margins, done) }

    proof selection.shape.place_in_order(order, at)
    margins[node] = if selection.shape.is_leaf(node) {
      if selection.states[node] == :checked { 1 } else { -1 }
    } else {
      selection.shape.nodes[node].children.sum(child => margins[child].sign())
    }
  }

  margins
}

// What a mixed node's margin calls for, from the lowest margins to the highest.
pub type Verdict = exclude | tie | include

// A mark costs one and saves the margin, so it only pays if the margin is two or more either way.
pub fn Verdict.of(margin: Int) -> Verdict {
  if margin < -1 { :exclude } else if margin > 1 { :include } else { :tie }
}

// In a tie, a mixed node goes without a mark. Any other node takes it, so that the mark doesn't
// move down when an only child loads.
fn should_include(state: State, margin: Int, inherited: Bool) -> Bool {
  match state {
    :checked => true
    :unchecked => false
    :mixed => match Verdict.of(margin) {
      :exclude => false
      :tie => inherited
      :include => true
    }
  }
}
