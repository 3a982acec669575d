// The state behind a tree of checkboxes, whose children may load later.

pub module

import ./core/fewest { fewest_marks }
import ./core/marks { included_nodes }
import ./core/selection { Selection }

// What a node's box shows: `:checked` if all its leaves are checked, `:unchecked` if none is, and
// otherwise `:mixed`. A node whose children haven't loaded counts as a leaf.
pub type State = selection.State

// Either `:include` or `:exclude`.
pub type Mark = marks.Mark

// The nearest mark at or above a leaf decides whether it's checked. With none, it isn't.
pub type Description<Id: Key> = Map<Id, Mark>

// Why a call was refused. A call that's refused changes nothing.
pub type Problem<Id> = unknown(Id) | duplicate(Id) | already_loaded(Id)

Problem<Id: Shown> is Shown {
  fn text(self) -> Text {
    match self {
      :unknown(id) => "node {id} isn't in the tree"
      :duplicate(id) => "node {id} would be in the tree twice"
      :already_loaded(id) => "node {id} already has its children"
    }
  }
}

// An id names one node in the whole tree, so use a file's path and not just its name.
pub type Tree<Id: Key + Ordered + Copy + Owned> {
  // Nothing is removed, so an id's position here is its node's number.
  ids: Set<Id>,
  root_count: Size,
  selection: Selection,
}

// Makes a tree that has only its top level, which may be any number of nodes. None is checked.
pub fn Tree.new(roots: [Id]) -> Tree<Id> fails Problem<Id> {
  var ids = Set<Id>()
  add_new_ids(edit ids, roots)
  Tree { ids, root_count: roots.size, selection: Selection.new(roots.size) }
}

// Hands over all of a node's children, which inherit its state. With no children, it stays a leaf
// and can be loaded again.
pub fn Tree.load(edit self, parent: Id, children: [Id]) fails Problem<Id> {
  node = @node_of(parent)
  if not @selection.shape.is_leaf(node) { fail :already_loaded(parent) }
  add_new_ids(edit @ids, children)
  @selection.add_children(node, children.size)
}

// Checks a node and everything beneath it.
pub fn Tree.check(edit self, id: Id) fails Problem<Id> { @selection.set(@node_of(id), true) }

// Clears a node and everything beneath it.
pub fn Tree.clear(edit self, id: Id) fails Problem<Id> { @selection.set(@node_of(id), false) }

// Does what a click on a box does: it clears a node that's checked, and checks any other.
pub fn Tree.toggle(edit self, id: Id) fails Problem<Id> {
  if @state(id) == :checked { @clear(id) } else { @check(id) }
}

pub fn Tree.state(self, id: Id) -> State fails Problem<Id> { @selection.states[@node_of(id)] }

// Describes the selection with the fewest marks that can restore it, in ascending order of id.
pub fn Tree.describe(self) -> Description<Id> {
  var pairs = List<(Id, Mark)>()
  for node, node_mark in fewest_marks(@selection) {
    if node_mark is some(mark) { pairs.push((@ids.key_at(node), mark)) }
  }

  pairs.sort_with((a, b) => a.0 < b.0)
  Map.of_pairs(pairs)
}

// Replaces the selection with the one that's described. Every marked node has to be loaded.
pub fn Tree.apply(edit self, description: Description<Id>) fails Problem<Id> {
  var node_marks = List<Mark?>.filled(@ids.size, none)
  for id, mark in description { node_marks[@node_of(id)] = mark }
  @selection.set_leaves(included_nodes(@selection.shape, node_marks))
}

pub fn Tree.has(self, id: Id) -> Bool { @ids.has(id) }

// Returns the top level, in the order that it was given.
pub fn Tree.roots(self) -> List<Id> { @ids_between(0, @root_count) }

// Returns a node's children in the order that they were given, which is empty until they load.
pub fn Tree.children(self, id: Id) -> List<Id> fails Problem<Id> {
  links = @selection.shape.nodes[@node_of(id)]
  @ids_between(links.start, links.end)
}

fn Tree.node_of(self, id: Id) -> Size fails Problem<Id> { @ids.position(id) else fail :unknown(id) }

fn Tree.ids_between(self, start: Size, end: Size) -> List<Id> {
  List.filled_by(end - start, offset => @ids.key_at(start + offset))
}

// Adds all of a batch, or none of it if an id is already there or is repeated.
fn add_new_ids<Id: Key + Copy + Owned>(edit ids: Set<Id>, batch: [Id]) fails Problem<Id> {
  var seen = Set<Id>()
  for id in batch {
    if ids.has(id) or not seen.add(id) { fail :duplicate(id) }
  }

  for id in batch { ids.add(id) }
}
