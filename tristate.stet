// The state behind a tree of checkboxes, whose children may load later.

pub module

must terminate

part compacting
part moving
part refreshing
part saving
part core/proofs/compacting
part core/proofs/moving
part core/proofs/refreshing
part core/proofs/saving
part core/proofs/tristate

import bytes { Bytes }
import json { Json }
import ./core/fewest { describes, fewest_marks, mark_count }
import ./core/marks { included_nodes }
import ./core/nearby { is_included_by_fewest }
import ./core/numbering { Numbering }
import ./core/selection { Selection }
import ./core/shape { Shape, is_extended, list_after_move, push_range }

// What a node's box shows: `:checked` if all its leaves are checked, `:unchecked` if none is, and
// otherwise `:mixed`. A node whose children haven't loaded counts as a leaf.
pub type State = selection.State

// Either `:include` or `:exclude`.
pub type Mark = marks.Mark

// The nearest mark at or above a leaf decides whether it's checked. With none, it isn't.
pub type Description<Id: Key> = Map<Id, Mark>

// Why a call was refused. A call that's refused changes nothing.
pub type Problem<Id> = unknown(Id) | duplicate(Id) | already_loaded(Id)

Problem<Id: Shown> is Shown {
  fn text(self) -> Text {
    match self {
      :unknown(id) => "node {id} isn't in the tree"
      :duplicate(id) => "node {id} would be in the tree twice"
      :already_loaded(id) => "node {id} already has its children"
    }
  }
}

// An id names one node in the whole tree, so use a file's path and not just its name.
pub type Tree<Id: Key + Ordered + Copy + Owned> {
  ids: Numbering<Id>,
  root_nodes: List<Size>,
  selection: Selection,
  // Whether each node has been loaded or refreshed, even with an empty list.
  listed: List<Bool>,
}
  claim @ids.issued_count() == @selection.shape.nodes.size and @listed.size == @ids.issued_count()
  // A node that isn't listed stands for children that we haven't seen, so no others may decide its
  // box.
  claim every node, links in @selection.shape.nodes { @listed[node] or links.children.size == 0 }
  // A node that has left keeps its number, as an unchecked leaf that nothing leads to.
  claim every node, links in @selection.shape.nodes {
    @ids.is_in_use(node)
      or (links.parent is none
        and links.children.size == 0
        and @selection.states[node] == :unchecked)
  }
  claim @root_nodes.all_distinct(node => node)
  claim every node in @root_nodes { @ids.is_in_use(node) }
  claim every node, links in @selection.shape.nodes {
    @root_nodes.has(node) == (@ids.is_in_use(node) and links.parent is none)
  }

// Makes a tree that has only its top level, which may be any number of nodes. None is checked.
pub fn Tree.new(roots: [Id]) -> Tree<Id> fails Problem<Id> {
  claim succeeds == roots.all_distinct(id => id)
  claim if fails { fails :duplicate(id) and roots.count_of(id) > 1 }
  claim if succeeds { result.root_list() == roots and result.vacancies() == 0 }
  claim if succeeds {
    every id: Id {
      result.shown(id) == (if roots.has(id) { some(State.unchecked) } else { none })
        and result.parent_of(id) is none
        and not result.is_listed(id)
    }
  }

  ensure_no_duplicate(roots, _ => false)
  var ids = Numbering<Id>.new()
  ids.add(roots)
  Tree {
    ids,
    root_nodes: List.filled_by(roots.size, node => node),
    selection: Selection.new(roots.size),
    listed: List.filled(roots.size, false),
  }
}

// Hands over all of a node's children, which inherit its state. With no children, it stays a leaf
// and can be loaded again. Either way, it's now listed.
pub fn Tree.load(edit self, parent: Id, children: [Id]) fails Problem<Id> {
  spec before = old self

  claim succeeds
    == (before.is_leaf(parent)
      and children.all_distinct(id => id)
      and every child in children { not before.has(child) })
  claim if fails { identical(self, before) }
  claim if fails :unknown(id) { id == parent and not before.has(id) }
  claim if fails :already_loaded(id) { id == parent and not before.child_list(id).is_empty() }
  claim if fails :duplicate(id) { children.count_of(id) + Int(before.has(id)) > 1 }
  claim if succeeds {
    every child in children {
      @shown(child) == before.shown(parent) and @parent_of(child) == parent
    }
  }

  claim if succeeds {
    every id: Id {
      children.has(id)
        or (@shown(id) == before.shown(id) and @parent_of(id) == before.parent_of(id))
    }
  }

  claim if succeeds {
    @child_list(parent) == children and @root_list() == before.root_list()
  }

  claim every id: Id { id == parent or @child_list(id) == before.child_list(id) }
  claim if succeeds {
    every id: Id { @is_listed(id) == (id == parent or before.is_listed(id)) }
  }

  claim @vacancies() == before.vacancies()

  node = @node_of(parent)
  if not @selection.shape.is_leaf(node) { fail :already_loaded(parent) }
  ensure_no_duplicate(children, id => @has(id))
  @add_children(node, children, is_checked: @selection.states[node] == :checked)
}

// Checks a node and everything beneath it.
pub fn Tree.check(edit self, id: Id) fails Problem<Id> {
  claim if (old self).has(id) { succeeds } else { fails :unknown(named) and named == id }
  claim if succeeds { @is_filled(old self, id, :checked) } else { identical(self, old self) }

  @selection.set(@node_of(id), true)
}

// Clears a node and everything beneath it.
pub fn Tree.clear(edit self, id: Id) fails Problem<Id> {
  claim if (old self).has(id) { succeeds } else { fails :unknown(named) and named == id }
  claim if succeeds { @is_filled(old self, id, :unchecked) } else { identical(self, old self) }

  @selection.set(@node_of(id), false)
}

// Does what a click on a box does: it clears a node that's checked, and checks any other.
pub fn Tree.toggle(edit self, id: Id) fails Problem<Id> {
  spec wanted = if (old self).shown(id) == :checked { State.unchecked } else { State.checked }

  claim if (old self).has(id) { succeeds } else { fails :unknown(named) and named == id }
  claim if succeeds { @is_filled(old self, id, wanted) } else { identical(self, old self) }

  if @state(id) == :checked { @clear(id) } else { @check(id) }
}

pub fn Tree.state(self, id: Id) -> State fails Problem<Id> {
  claim if @has(id) { succeeds } else { fails :unknown(named) and named == id }
  claim if succeeds { @shown(id) == result }
  claim if succeeds { (result == :checked) == @all_leaves_show(id, :checked) }
  claim if succeeds { (result == :unchecked) == @all_leaves_show(id, :unchecked) }

  node = @node_of(id)
  proof leaves_by_id(self, id, :checked)
  proof leaves_by_id(self, id, :unchecked)  // A node that's neither of these is mixed.
  @selection.states[node]
}

// Describes the selection with the fewest marks that can restore it, in ascending order of id.
pub fn Tree.describe(self) -> Description<Id> {
  claim @is_described_by(result) and every id, _ in result { @has(id) }
  claim every rival: Description<Id> {
    if @is_described_by(rival) { result.size <= rival.size }
  }

  claim result.keys().is_sorted()
  claim @exports(result)

  node_marks = fewest_marks(@selection)
  var pairs = List<(Id, Mark)>()
  for node, node_mark in node_marks {
    invariant pairs.size == mark_count(node_marks[..node])
    invariant are_pairs_of(@ids, node_marks, pairs, node)
    invariant pairs.all_distinct(pair => pair.0)
    invariant every pair in pairs { @ids.number_of(pair.0) is some(done) and done < node }

    if node_mark is some(mark) { pairs.push((@ids.id_of(node), mark)) }
  }

  pairs.sort_with((a, b) => a.0 < b.0)
  prove are_pairs_of(@ids, node_marks, pairs, @ids.issued_count())
  description = map_in_order(pairs)

  prove @marks_by_node(description) == node_marks
  proof described_by_id(self, description)
  prove every rival: Description<Id> {
    if @is_described_by(rival) { description.size <= rival.size }
  } by {
    described_by_id(self, rival)
    has_every_mark(self, rival)
  }

  description
}

// Replaces the selection with the one that's described. Every marked node has to be loaded.
pub fn Tree.apply(edit self, description: Description<Id>) fails Problem<Id> {
  claim succeeds == every id, _ in description { (old self).has(id) }
  claim if fails { identical(self, old self) }
  claim if fails { fails :unknown(id) and description.has(id) and not @has(id) }
  claim if succeeds { @has_same_nodes(old self) and @is_described_by(description) }
  claim @is_listed_like(old self)

  var node_marks = List<Mark?>.filled(@ids.issued_count(), none)
  for id, mark in description {
    invariant every done, _ in description { _rest.has(done) or @has(done) }
    invariant every node in 0..@ids.issued_count() {
      node_marks[node]
        == if @ids.id_at(node) is some(done) and not _rest.has(done) {
          description.get(done)
        } else {
          none
        }
    }

    node_marks[@node_of(id)] = mark
  }

  prove @marks_by_node(description) == node_marks
  @selection.set_leaves(included_nodes(@selection.shape, node_marks))
  prove @marks_by_node(description) == node_marks
  proof described_by_id(self, description)
}

pub fn Tree.has(self, id: Id) -> Bool {
  claim result == (@shown(id) is not none)

  @ids.has(id)
}

// Returns the top level, in the order that it was given.
pub fn Tree.roots(self) -> List<Id> {
  claim result == @root_list() and result.all_distinct(id => id)
  claim every id: Id { result.has(id) == (@has(id) and @parent_of(id) is none) }

  @ids.ids_of(@root_nodes)
}

// Returns a node's children in the order that they were given, which is empty until they load.
pub fn Tree.children(self, id: Id) -> List<Id> fails Problem<Id> {
  claim if @has(id) { succeeds } else { fails :unknown(named) and named == id }
  claim if succeeds {
    result == @child_list(id) and result.all_distinct(child => child)
  }

  claim if succeeds {
    every other: Id { result.has(other) == (@parent_of(other) == id) }
  }

  claim if succeeds { result.is_empty() == @is_leaf(id) }

  proof children_by_id(self, id)
  @ids.ids_of(@selection.shape.nodes[@node_of(id)].children)
}

fn Tree.node_of(self, id: Id) -> Size fails Problem<Id> {
  @ids.number_of(id) else fail :unknown(id)
}

// Puts new leaves at the end of a node's list, and makes that node listed. With no parent, they're
// roots, and are unchecked. No other box changes.
inline fn Tree.add_children(edit self, parent: Size?, arrivals: [Id], is_checked: Bool) {
  spec before = old self

  proved require @can_gain(parent, arrivals, is_checked)

  claim @has_gained(before, before.id_if_any(parent), arrivals, is_checked)
  claim @vacancies() == before.vacancies()
  claim @id_if_any(parent) == before.id_if_any(parent)

  first = @ids.issued_count()
  @ids.add(arrivals)
  @listed.grow_by(arrivals.size, false)
  if parent is some(node) {
    @selection.add_children(node, arrivals.size, is_checked)
    @listed[node] = true
  } else {
    @selection.add_roots(arrivals.size)
    push_range(edit @root_nodes, first, @ids.issued_count())
  }

  proof gained_by_id(before, self, parent, arrivals, is_checked)
}

// This is `Map.of_pairs`, whose own claims don't say that it keeps the order.
fn map_in_order<Id: Key + Ordered + Copy + Owned>(take pairs: List<(Id, Mark)>) -> Description<Id> {
  proved require pairs.all_distinct(pair => pair.0)

  claim result.size == old pairs.size
  claim every at, pair in old pairs { result.key_at(at) == pair.0 and result.get(pair.0) == pair.1 }

  var description = Description<Id>()
  description.reserve(pairs.size)
  for at, (id, mark) in take pairs {
    invariant description.size == at
    invariant every done, pair in (old pairs)[..at] {
      description.key_at(done) == pair.0 and description.get(pair.0) == pair.1
    }

    description[id] = mark
  }

  description
}

// Refuses a batch if one of its ids is repeated, or is taken by another node.
fn ensure_no_duplicate<Id: Key + Copy + Owned>(batch: [Id], is_taken: pure fn(Id) -> Bool)
    fails Problem<Id> {
  claim succeeds == (batch.all_distinct(id => id) and every id in batch { not is_taken(id) })
  claim if fails {
    fails :duplicate(id) and batch.count_of(id) + Int(is_taken(id)) > 1
  }

  var seen = Set<Id>()
  seen.reserve(batch.size)
  for at, id in batch {
    // The proof can do without this, but then takes a long search.
    invariant every later in 0..at {
      every earlier in 0..later { batch[earlier] != batch[later] }
    }

    invariant every other: Id { seen.has(other) == batch[..at].has(other) }

    prove batch.count_of(id) == batch[..at].count_of(id) + 1 + batch[at + 1..].count_of(id)
    if is_taken(id) or not seen.add(id) { fail :duplicate(id) }
  }
}

// The claims above are written in terms of these definitions, which are never compiled.

// What a node shows, or none if it isn't in the tree.
pub spec fn Tree.shown(self, id: Id) -> State? { @selection.states.get(try @ids.number_of(id)) }

pub spec fn Tree.parent_of(self, id: Id) -> Id? {
  parent = try @selection.shape.nodes[try @ids.number_of(id)].parent
  @ids.id_at(parent)
}

pub spec fn Tree.root_list(self) -> [Id] { @ids.ids_at(@root_nodes) }

// A node's children in order, which is empty if it isn't in the tree.
pub spec fn Tree.child_list(self, id: Id) -> [Id] {
  node = @ids.number_of(id) else return []
  @ids.ids_at(@selection.shape.nodes[node].children)
}

// How many nodes have left, but still take up room.
pub spec fn Tree.vacancies(self) -> Int { @ids.issued_count() - @ids.in_use_count() }

pub spec fn Tree.is_leaf(self, id: Id) -> Bool {
  @ids.number_of(id) is some(node) and @selection.shape.is_leaf(node)
}

// Whether a node has been loaded or refreshed since it arrived, or was mixed when it was reopened.
pub spec fn Tree.is_listed(self, id: Id) -> Bool {
  @ids.number_of(id) is some(node) and @listed[node]
}

pub spec fn Tree.is_listed_like(self, other: Tree<Id>) -> Bool {
  every id: Id { @is_listed(id) == other.is_listed(id) }
}

// Whether a node is `top` itself, or is anywhere beneath it.
pub spec fn Tree.is_within(self, id: Id, top: Id) -> Bool {
  @ids.number_of(id) is some(node)
    and @ids.number_of(top) is some(top_node)
    and @selection.shape.is_within(node, top_node)
}

pub spec fn Tree.all_leaves_show(self, top: Id, state: State) -> Bool {
  every id: Id {
    if @is_leaf(id) and @is_within(id, top) { @shown(id) == state }
  }
}

// Whether two trees differ only in what's selected, or in which leaves are listed.
pub spec fn Tree.has_same_nodes(self, other: Tree<Id>) -> Bool {
  identical(@ids, other.ids)
    and @root_nodes == other.root_nodes
    and @selection.shape == other.selection.shape
}

// Whether everything within `top` now shows this state, and every other leaf is as it was.
pub spec fn Tree.is_filled(self, before: Tree<Id>, top: Id, state: State) -> Bool {
  @has_same_nodes(before) and @is_listed_like(before) and every id: Id {
    if @is_within(id, top) {
      @shown(id) == state
    } else if @is_leaf(id) {
      @shown(id) == before.shown(id)
    }
  }
}

// Whether the nearest mark at or above a node is an include.
pub spec fn Tree.is_included_by(self, id: Id, description: Description<Id>) -> Bool {
  @ids.number_of(id) is some(node)
    and marks.is_included(@selection.shape, @marks_by_node(description), node)
}

// Whether a description includes every leaf that's checked, and no other.
pub spec fn Tree.is_described_by(self, description: Description<Id>) -> Bool {
  every id: Id {
    if @is_leaf(id) { @is_included_by(id, description) == (@shown(id) == :checked) }
  }
}

// Whether this is the very description that `describe` returns.
pub spec fn Tree.exports(self, description: Description<Id>) -> Bool {
  every id: Id { description.get(id) == @exported_mark(id) }
}

spec fn Tree.exported_mark(self, id: Id) -> Mark? {
  fewest.picked_mark(@selection, try @ids.number_of(id))
}

// Whether the nearest mark at or above a node is an include, in the description that's exported.
pub spec fn Tree.is_exported(self, id: Id) -> Bool {
  @ids.number_of(id) is some(node) and fewest.is_picked(@selection, node)
}

spec fn Tree.marks_by_node(self, description: Description<Id>) -> [Mark?] {
  claim result.size == @ids.issued_count()
  claim every node in 0..@ids.issued_count() { result[node] == @mark_on(node, description) }

  range_list(0, @ids.issued_count()).map(node => @mark_on(node, description))
}

spec fn Tree.mark_on(self, node: Int, description: Description<Id>) -> Mark? {
  try description.get(try @ids.id_at(node))
}
