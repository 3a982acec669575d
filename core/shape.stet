// The links of a forest, whose nodes are numbered in the order that they arrived.
//
// A node's number says nothing about its place. A forward loop over `top_down` goes from the roots
// down, and a reverse loop goes from the leaves up, so no depth of tree can overflow the stack.

must only panic explicitly

part proofs/shape

pub data Links { parent: Size?, children: List<Size> = [] }

pub type Shape {
  pub readonly nodes: List<Links>,
  // This saves `top_down` a pass over the links, for as long as parents have the lower numbers.
  is_numbered_top_down: Bool = true,
}
  // The links up agree with the links down.
  claim every child, links in @nodes {
    if links.parent is some(parent) { parent < @nodes.size and @nodes[parent].children.has(child) }
  }
  claim every parent, links in @nodes {
    every child in links.children { child < @nodes.size and @nodes[child].parent == parent }
  }
  claim every links in @nodes { links.children.all_distinct(child => child) }
  claim has_no_cycle(@nodes)
  claim every child, links in @nodes {
    if @is_numbered_top_down and links.parent is some(parent) { parent < child }
  }

pub fn Shape.new(root_count: Size) -> Shape {
  claim result.size() == root_count
  claim every links in result.nodes { links == Links { parent: none } }

  Shape { nodes: List.filled(root_count, Links { parent: none }) }
}

pub fn Shape.size(self) -> Size { @nodes.size }

pub fn Shape.is_leaf(self, node: Size) -> Bool {
  require node < @nodes.size

  @nodes[node].children.is_empty()
}

// Whether a node can go under this parent without making a cycle. The top level takes any node.
pub fn Shape.accepts_move(self, node: Size, parent: Size?) -> Bool {
  claim result == @can_move(node, parent)

  if node >= @nodes.size { return false }
  var above = parent else return true
  if above >= @nodes.size { return false }
  proof if @is_leaf(node) { @only_leaf_is_within_leaf(above, node) }
  if @is_leaf(node) { return above != node }  // This saves climbing a deep tree.
  while above != node {
    invariant above < @nodes.size and @can_move(node, above) == @can_move(node, parent)
    decreases @depth(above)

    above = @nodes[above].parent else return true
  }

  false
}

// Returns every node, with parents before their children. That's the order of their numbers
// wherever it can be, so a loop over it mostly goes straight through memory.
pub fn Shape.top_down(self) -> List<Size> {
  claim @is_top_down(result)

  if @is_numbered_top_down { return List.filled_by(@nodes.size, node => node) }
  var order = List<Size>(), waiting = List<Size>()
  var is_placed = List.filled(@nodes.size, false)
  order.reserve(@nodes.size)
  for start in 0..@nodes.size {
    // Each turn climbs from `start` to the highest node that isn't placed, and places that path.
    invariant @starts_top_down(order) and are_flags_of(order, is_placed) and waiting.size == 0

    // So every node is placed by the end.
    invariant every done in 0..start { is_placed[done] }

    if is_placed[start] { continue }
    var top = start
    while @nodes[top].parent is some(parent) and not is_placed[parent] {
      invariant @is_climb(waiting + [top], start, is_placed)
      decreases @depth(top)

      waiting.push(top)
      top = parent
    }

    is_placed[top] = true
    order.push(top)
    while waiting.pop() is some(node) {
      invariant @starts_top_down(order) and are_flags_of(order, is_placed)
      invariant every done in 0..start { is_placed[done] }
      invariant @is_climb(waiting, start, is_placed)
      invariant if waiting.last() is some(last) {
        @nodes[last].parent is some(parent) and is_placed[parent]
      } else {
        is_placed[start]
      }

      is_placed[node] = true
      order.push(node)
    }
  }

  order
}

// Adds leaves at the end of a node's list, which take the next `count` numbers.
pub fn Shape.add_children(edit self, parent: Size, count: Size) {
  require parent < @nodes.size

  claim @extends(old self, parent, count)

  first = @nodes.size
  @nodes.grow_by(count, Links { parent })
  push_range(edit @nodes[parent].children, first, @nodes.size)
  spec kept = (old @nodes)[parent].children.size

  // The proof can do without this, but then takes a long search.
  prove every child in first..first + count {
    @nodes[parent].children[kept + child - first] == child
  }

  proof leaves_make_no_cycle(old @nodes, @nodes)
}

// Adds leaves that have no parent, which take the next `count` numbers.
pub fn Shape.add_roots(edit self, count: Size) {
  spec first = old @nodes.size

  claim @nodes.size == first + count
    and every node in 0..first { @nodes[node] == (old @nodes)[node] }
  claim every node in first..first + count { @is_alone(node) }

  @nodes.grow_by(count, Links { parent: none })
  proof leaves_make_no_cycle(old @nodes, @nodes)
}

// Whether these are some of a node's children, with none twice.
pub fn Shape.accepts_children(self, parent: Size, children: [Size]) -> Bool {
  claim result == @can_keep(parent, children)

  parent < @nodes.size
    and Set.of(children).size == children.size
    and children.all(child => @nodes.get(child)?.parent == parent)
}

// Keeps just these of a node's children, in this order. It returns the others, which become roots.
internal fn Shape.keep_children(edit self, parent: Size, children: [Size]) -> List<Size> {
  proved require @can_keep(parent, children)

  claim @has_kept(old self, parent, children)
  claim every node: Size {
    result.has(node) == (old self).is_left_out(node, parent, children)
  }

  var earlier = replace(edit @nodes[parent].children, children)
  spec before = @nodes
  for at, child in earlier {
    invariant every node, links in @nodes {
      links.children == before[node].children
        and links.parent == if earlier[..at].has(node) { none } else { before[node].parent }
    }

    @nodes[child].parent = none
  }

  spec orphaned = @nodes
  for at, child in children {
    invariant every node, links in @nodes {
      links.children == before[node].children
        and links.parent
          == if children[..at].has(node) { some(parent) } else { orphaned[node].parent }
    }

    @nodes[child].parent = parent
  }

  proof leaves_make_no_cycle(old @nodes, @nodes)
  earlier.retain(child => @nodes[child].parent is none)
  earlier
}

// Takes a child out of its parent's list, which makes it a root.
internal fn Shape.detach(edit self, child: Size, parent: Size) {
  proved require child < @nodes.size and @nodes[child].parent == parent

  claim @has_moved(old self, child, none)

  @nodes[parent].children.retain(sibling => sibling != child)
  @nodes[child].parent = none
  proof leaves_make_no_cycle(old @nodes, @nodes)
}

// Makes a root the last child of a node that isn't within it.
internal fn Shape.attach(edit self, child: Size, parent: Size) {
  proved require @can_move(child, parent) and @nodes[child].parent is none

  claim @has_moved(old self, child, parent)

  @nodes[parent].children.push(child)
  @nodes[child].parent = parent
  if child < parent { @is_numbered_top_down = false }
  proof attaching_makes_no_cycle(old self, @nodes, child, parent)
}

// Takes away every link within these roots, and returns all the nodes that were there.
internal fn Shape.erase_trees(edit self, roots: [Size]) -> List<Size> {
  spec before = old self

  proved require every root in roots { root < @nodes.size and @nodes[root].parent is none }

  claim before.are_trees(roots, result) and @has_erased(before, result)

  var pending = copy roots, erased = List<Size>()
  while pending.pop() is some(node) {
    invariant every other, links in @nodes {
      if erased.has(other) {
        links.parent is none and links.children.size == 0
      } else {
        links == before.nodes[other]
      }
    }

    invariant every other, links in before.nodes {
      (erased.has(other) or pending.has(other))
        == (roots.has(other) or (links.parent is some(parent) and erased.has(parent)))
    }

    decreases pending.size + @nodes.sum(links => links.children.size)

    pending.extend(@nodes[node].children)
    @nodes[node] = Links { parent: none }
    erased.push(node)
  }

  proof leaves_make_no_cycle(before.nodes, @nodes)
  erased
}

// Adds the numbers in `first..end` to a list.
pub inline fn push_range(edit list: List<Size>, first: Size, end: Size) {
  require first <= end

  claim is_extended(list, old list, first, end - first)
  claim every node: Size {
    list.has(node) == ((old list).has(node) or first <= node < end)
  }

  added: List<Size> = List.filled_by(end - first, offset => first + offset)

  // A load always finds the list empty, and would be slower if it had to copy.
  if list.is_empty() { list = added } else { list.append(added) }
}

// Each node is one deeper than its parent, which can't be so all the way around a cycle.
spec fn has_no_cycle(nodes: [Links]) -> Bool {
  every child, links in nodes {
    if links.parent is some(parent) { depth_in(nodes, child) == depth_in(nodes, parent) + 1 }
  }
}

// How many nodes are above this one.
pub spec fn Shape.depth(self, node: Int) -> Int { depth_in(@nodes, node) }

spec fn depth_in(nodes: [Links], node: Int) -> Int {
  opaque

  claim 0 <= result <= nodes.size

  steps_up(nodes, node, nodes.size)
}

// How many steps lead from a node up to its root, or `limit` if that's fewer.
spec fn steps_up(nodes: [Links], node: Int, limit: Int) -> Int {
  decreases max(limit, 0)
  claim 0 <= result <= max(limit, 0)

  if limit > 0 and 0 <= node < nodes.size and nodes[node].parent is some(parent) {
    1 + steps_up(nodes, parent, limit - 1)
  } else {
    0
  }
}

// Whether a list has each node once, and after its parent.
pub spec fn Shape.is_top_down(self, order: [Size]) -> Bool {
  @starts_top_down(order) and every node in 0..@nodes.size { order.has(node) }
}

pub spec fn Shape.starts_top_down(self, order: [Size]) -> Bool {
  order.all_distinct(node => node) and every at, node in order {
    node < @nodes.size and if @nodes[node].parent is some(parent) { order[..at].has(parent) }
  }
}

pub spec fn Shape.is_alone(self, node: Int) -> Bool {
  0 <= node < @nodes.size and @nodes[node].parent is none and @nodes[node].children.size == 0
}

pub spec fn Shape.can_keep(self, parent: Size, children: [Size]) -> Bool {
  parent < @nodes.size
    and children.all_distinct(child => child)
    and every child in children { child < @nodes.size and @nodes[child].parent == parent }
}

// Whether a node is a child of this parent, but isn't one of those that are kept.
pub spec fn Shape.is_left_out(self, node: Int, parent: Size?, kept: [Size]) -> Bool {
  0 <= node < @nodes.size and @nodes[node].parent == parent and not kept.has(node)
}

pub spec fn Shape.can_move(self, node: Size, parent: Size?) -> Bool {
  node < @nodes.size and if parent is some(to) { to < @nodes.size and not @is_within(to, node) }
}

// Whether this is an earlier shape in which `node` has left its list, and gone last in `parent`'s.
pub spec fn Shape.has_moved(self, earlier: Shape, node: Size, parent: Size?) -> Bool {
  @nodes.size == earlier.nodes.size and every other, links in @nodes {
    was = earlier.nodes[other]
    links.parent == (if other == node { parent } else { was.parent })
      and links.children == list_after_move(was.children, node, parent == other)
  }
}

pub spec fn list_after_move<T: Exact>(list: [T], moved: T, is_destination: Bool) -> [T] {
  others = list.filter(each => each != moved)
  if is_destination { others + [moved] } else { others }
}

// Whether this is an earlier shape in which `parent` has kept just these of its children.
pub spec fn Shape.has_kept(self, earlier: Shape, parent: Size, children: [Size]) -> Bool {
  @nodes.size == earlier.nodes.size and every node, links in @nodes {
    was = earlier.nodes[node]
    links.children == (if node == parent { children } else { was.children })
      and links.parent
        == if earlier.is_left_out(node, parent, children) { none } else { was.parent }
  }
}

// Whether the nodes are just these roots and everything beneath them.
pub spec fn Shape.are_trees(self, roots: [Size], nodes: [Size]) -> Bool {
  (every node in nodes { node < @nodes.size }) and every node, links in @nodes {
    nodes.has(node) == (roots.has(node) or (links.parent is some(parent) and nodes.has(parent)))
  }
}

// Whether this is an earlier shape in which these nodes have lost their links.
pub spec fn Shape.has_erased(self, earlier: Shape, erased: [Size]) -> Bool {
  @nodes.size == earlier.nodes.size and every node, links in @nodes {
    if erased.has(node) { @is_alone(node) } else { links == earlier.nodes[node] }
  }
}

// Whether a node is `top` itself, or is anywhere beneath it.
pub spec fn Shape.is_within(self, node: Int, top: Int) -> Bool {
  decreases @depth(node)
  claim if result { node == top or @depth(top) < @depth(node) }

  node == top
    or (0 <= node < @nodes.size and @nodes[node].parent is some(parent) and @is_within(parent, top))
}

// Whether this is an earlier shape in which `parent` has been given `count` more children.
pub spec fn Shape.extends(self, earlier: Shape, parent: Int, count: Int) -> Bool {
  first = earlier.nodes.size
  0 <= parent < first
    and @nodes.size == first + count
    and count >= 0
    and @nodes[parent].parent == earlier.nodes[parent].parent
    and is_extended(@nodes[parent].children, earlier.nodes[parent].children, first, count)
    and (every node in 0..first { node == parent or @nodes[node] == earlier.nodes[node] })
    and every child in first..first + count { @nodes[child].parent == parent and @is_leaf(child) }
}

// Whether a list is an earlier one, followed by `count` numbers from `first` up.
pub spec fn is_extended(list: [Size], earlier: [Size], first: Int, count: Int) -> Bool {
  list.size == earlier.size + count and every at, node in list {
    node == if at < earlier.size { earlier[at] } else { first + at - earlier.size }
  }
}
