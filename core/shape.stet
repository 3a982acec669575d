// The links of a forest, whose nodes are numbered in the order that they arrived.
//
// A parent always has a lower number than its children. So a forward loop goes from the roots down,
// a reverse loop goes from the leaves up, and no depth of tree can overflow the stack.

// Siblings arrive together, so a node's children are the numbers in `start..end`.
pub data Links { parent: Size?, start: Size = 0, end: Size = 0 }

pub type Shape { pub readonly nodes: List<Links> }

pub fn Shape.new(root_count: Size) -> Shape {
  Shape { nodes: List.filled(root_count, Links { parent: none }) }
}

pub fn Shape.size(self) -> Size { @nodes.size }

pub fn Shape.is_leaf(self, node: Size) -> Bool { @nodes[node].start == @nodes[node].end }

// Gives a leaf its children, which take the next `count` numbers.
pub fn Shape.add_children(edit self, parent: Size, count: Size) {
  require parent < @nodes.size and @is_leaf(parent)

  @nodes[parent].start = @nodes.size
  @nodes[parent].end = @nodes.size + count
  @nodes.grow_by(count, Links { parent })
}
