// Finds a description with the fewest marks, in one pass up the tree and one pass down.
//
// The marks that a subtree needs depend only on whether it inherits an include or an exclude. The
// two counts differ by at most one, since a mark on its top turns one case into the other. So each
// subtree has one vote, for whichever it would rather inherit, and abstains if they cost the same.
import ./marks { Mark }
import ./selection { Selection, State }

pub fn fewest_marks(selection: Selection) -> List<Mark?> {
  margins = count_votes(selection)
  var marks = List<Mark?>(), included = List<Bool>()
  for node, links in selection.shape.nodes {
    inherited = links.parent is some(parent) and included[parent]
    is_included = should_include(selection.states[node], margins[node], inherited)
    included.push(is_included)
    marks.push(if is_included == inherited { none } else { Mark.of(is_included) })
  }

  marks
}

// Returns each node's margin, which is its children's votes to include less their votes to exclude.
// The node's own vote is that margin's sign. A leaf votes for its state.
fn count_votes(selection: Selection) -> List<Int> {
  var margins = List.filled(selection.shape.size(), 0)
  for node in reverse 0..margins.size {
    links = selection.shape.nodes[node]
    margins[node] = if selection.shape.is_leaf(node) {
      if selection.states[node] == :checked { 1 } else { -1 }
    } else {
      margins[links.start..links.end].sum(margin => margin.sign())
    }
  }

  margins
}

// A mark costs one and saves the margin, so a margin of one is a tie. A mixed node then goes
// without a mark. Any other node takes it, so that the mark doesn't move down when an only child
// loads.
fn should_include(state: State, margin: Int, inherited: Bool) -> Bool {
  match state {
    :checked => true
    :unchecked => false
    :mixed => if -1 <= margin <= 1 { inherited } else { margin > 0 }
  }
}
