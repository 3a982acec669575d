// Descriptions of a selection, as lists that have a mark or none for each node of a Shape.

must only panic explicitly

import bytes { Bytes }
import json { Json }
import ./shape { Shape }

pub type Mark = include | exclude
Mark is Json, Bytes

pub fn Mark.of(is_included: Bool) -> Mark {
  if is_included { :include } else { :exclude }
}

// Says of each node whether the nearest mark at or above it is an include.
pub fn included_nodes(shape: Shape, marks: [Mark?]) -> List<Bool> {
  require marks.size == shape.size()

  claim result.size == shape.size()
  claim every node in 0..shape.size() { result[node] == is_included(shape, marks, node) }

  var included = List.filled(shape.size(), false)
  order = shape.top_down()
  for at, node in order {
    // Parents come first, so each node can look its parent up.
    invariant every done in order[..at] { included[done] == is_included(shape, marks, done) }

    inherited = shape.nodes[node].parent is some(parent) and included[parent]
    included[node] = if marks[node] is some(mark) { mark == :include } else { inherited }
  }

  included
}

// Whether the nearest mark at or above a node is an include.
pub spec fn is_included(shape: Shape, marks: [Mark?], node: Int) -> Bool {
  decreases shape.depth(node)

  links = shape.nodes.get(node) else return false
  if node < marks.size and marks[node] is some(mark) { return mark == :include }
  links.parent is some(parent) and is_included(shape, marks, parent)
}
