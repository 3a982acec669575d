// The links of a forest, whose nodes are numbered in the order that they arrived.
//
// A parent always has a lower number than its children. So a forward loop goes from the roots down,
// a reverse loop goes from the leaves up, and no depth of tree can overflow the stack.

must only panic explicitly

pub data Links { parent: Size?, children: List<Size> = [] }

pub type Shape { pub readonly nodes: List<Links> }
  // The links up agree with the links down.
  claim every child, links in @nodes {
    if links.parent is some(parent) { parent < child and @nodes[parent].children.has(child) }
  }
  claim every parent, links in @nodes {
    every child in links.children { child < @nodes.size and @nodes[child].parent == parent }
  }
  claim every links in @nodes { links.children.all_distinct(child => child) }

pub fn Shape.new(root_count: Size) -> Shape {
  claim result.size() == root_count
  claim every links in result.nodes { links == Links { parent: none } }

  Shape { nodes: List.filled(root_count, Links { parent: none }) }
}

pub fn Shape.size(self) -> Size { @nodes.size }

pub fn Shape.is_leaf(self, node: Size) -> Bool {
  require node < @nodes.size

  @nodes[node].children.is_empty()
}

// Gives a leaf its children, which take the next `count` numbers.
pub fn Shape.add_children(edit self, parent: Size, count: Size) {
  require parent < @nodes.size and @is_leaf(parent)

  claim @extends(old self, parent, count)

  first = @nodes.size
  @nodes.grow_by(count, Links { parent })
  @nodes[parent].children = List.filled_by(count, offset => first + offset)
}

// Adds leaves that have no parent, which take the next `count` numbers.
pub fn Shape.add_roots(edit self, count: Size) { @nodes.grow_by(count, Links { parent: none }) }

// Replaces a node's children with some of them and some later roots, and returns the list that it
// had. A child that's left out becomes a root.
pub fn Shape.set_children(edit self, parent: Size, children: [Size]) -> List<Size> {
  earlier = replace(edit @nodes[parent].children, children)
  for child in earlier { @nodes[child].parent = none }
  for child in children { @nodes[child].parent = parent }
  earlier
}

// Takes away every link within these roots, and returns all the nodes that were there.
pub fn Shape.erase_trees(edit self, roots: [Size]) -> List<Size> {
  var pending = copy roots, erased = List<Size>()
  while pending.pop() is some(node) {
    decreases pending.size + @nodes.sum(links => links.children.size)

    pending.extend(@nodes[node].children)
    @nodes[node] = Links { parent: none }
    erased.push(node)
  }

  erased
}

// Whether a node is `top` itself, or is anywhere beneath it.
pub spec fn Shape.is_within(self, node: Int, top: Int) -> Bool {
  decreases max(node, 0)
  claim if result { top <= node }

  node == top
    or (0 <= node < @nodes.size and @nodes[node].parent is some(parent) and @is_within(parent, top))
}

// Whether this is an earlier shape in which `parent` has been given `count` children.
pub spec fn Shape.extends(self, earlier: Shape, parent: Int, count: Int) -> Bool {
  first = earlier.nodes.size
  0 <= parent < first
    and @nodes.size == first + count
    and count >= 0
    and @nodes[parent].parent == earlier.nodes[parent].parent
    and @nodes[parent].children.size == count
    and (every offset, child in @nodes[parent].children { child == first + offset })
    and (every node in 0..first { node == parent or @nodes[node] == earlier.nodes[node] })
    and every child in first..first + count { @nodes[child].parent == parent and @is_leaf(child) }
}

// The other claims rely on is_leaf, so this says what it means in terms of parents alone.
pub proof fn Shape.leaf_is_not_a_parent(self, node: Size) {
  require node < @nodes.size
  claim @is_leaf(node) == every links in @nodes { links.parent != node }
}

pub proof fn Shape.within_child_is_within_parent(self, node: Int, child: Int, parent: Int) {
  require 0 <= child < @nodes.size, @nodes[child].parent == parent, @is_within(node, child)
  claim @is_within(node, parent)
}
