// Moves a node to another parent, with its state and everything beneath it.
part of tristate

// Why a move was refused. It names a node that isn't in the tree, it would put a node beneath
// itself, or its new parent hasn't been loaded or refreshed.
pub type MoveProblem<Id> = unknown(Id) | beneath_itself(Id) | not_loaded(Id)

MoveProblem<Id: Shown> is Shown {
  fn text(self) -> Text {
    match self {
      :unknown(id) => "node {id} isn't in the tree"
      :beneath_itself(id) => "node {id} would be beneath itself"
      :not_loaded(id) => "node {id}'s children haven't been loaded"
    }
  }
}

// Makes a node the last child of `parent`, or the last root if that's none. It keeps its state and
// everything beneath it. The parent has to have been loaded or refreshed, even with an empty list.
// If the old parent was mixed and has no other child, that becomes unchecked.
pub fn Tree.move(edit self, id: Id, parent: Id?) fails MoveProblem<Id> {
  spec before = old self

  claim succeeds == (before.move_problem(id, parent) is none)
  claim if fails { fails problem and before.move_problem(id, parent) == problem }
  claim if succeeds { @is_move_of(before, id, parent) } else { identical(self, before) }
  claim @is_listed_like(before) and @vacancies() == before.vacancies()

  // What moves shows what it did, and so does every leaf but the new parent, which shows its child.
  claim every other: Id {
    if before.is_within(other, id) or (before.is_leaf(other) and parent != other) {
      @shown(other) == before.shown(other)
    }
  }

  claim if succeeds and parent is some(to) and before.is_leaf(to) { @shown(to) == before.shown(id) }

  // No move can reach the children that a node has yet to load.
  claim every other: Id {
    if before.has(other) and not before.is_listed(other) {
      @is_leaf(other) and @shown(other) == before.shown(other)
    }
  }

  claim if succeeds and before.parent_of(id) is some(from) and @is_leaf(from) {
    @shown(from) == State.of(before.shown(from) == :checked)
  }

  node = @ids.number_of(id) else fail :unknown(id)
  var destination: Size? = none
  if parent is some(parent_id) {
    to = @ids.number_of(parent_id) else fail :unknown(parent_id)
    if not @selection.shape.accepts_move(node, to) { fail :beneath_itself(id) }
    if not @listed[to] { fail :not_loaded(parent_id) }
    destination = to
  }

  if @selection.shape.nodes[node].parent is none { @root_nodes.retain(root => root != node) }
  if destination is none { @root_nodes.push(node) }
  @selection.move(node, destination)
  proof moved_by_id(before, self, id, parent, node, destination)
}

// The claims above are written in terms of these definitions.

pub spec fn Tree.move_problem(self, id: Id, parent: Id?) -> MoveProblem<Id>? {
  if not @has(id) { return :unknown(id) }
  to = try parent
  if not @has(to) { return :unknown(to) }
  if @is_within(to, id) { return :beneath_itself(id) }
  if not @is_listed(to) { return :not_loaded(to) }
  none
}

// Whether this tree has an earlier one's nodes, parents and lists, except that one node has left
// its list and gone last in its new parent's.
pub spec fn Tree.is_move_of(self, before: Tree<Id>, id: Id, parent: Id?) -> Bool {
  @root_list() == list_after_move(before.root_list(), id, parent is none) and every other: Id {
    @has(other) == before.has(other)
      and @parent_of(other) == (if other == id { parent } else { before.parent_of(other) })
      and @child_list(other) == list_after_move(before.child_list(other), id, parent == other)
  }
}
