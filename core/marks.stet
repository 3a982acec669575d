// Descriptions of a selection, as lists that have a mark or none for each node of a Shape.
import bytes { Bytes }
import json { Json }
import ./shape { Shape }

pub type Mark = include | exclude
Mark is Json, Bytes

pub fn Mark.of(is_included: Bool) -> Mark {
  if is_included { :include } else { :exclude }
}

// Says of each node whether the nearest mark at or above it is an include.
pub fn included_nodes(shape: Shape, marks: [Mark?]) -> List<Bool> {
  require marks.size == shape.size()

  var included = List<Bool>()
  for node, links in shape.nodes {
    inherited = links.parent is some(parent) and included[parent]
    included.push(if marks[node] is some(mark) { mark == :include } else { inherited })
  }

  included
}
