// Moves a node to another parent, with its state and everything beneath it.
part of tristate

// Why a move was refused. It names a node that isn't in the tree, it would put a node beneath
// itself, or its new parent is a leaf whose box it would change.
pub type MoveProblem<Id> = unknown(Id) | beneath_itself(Id) | would_change_leaf(Id)

MoveProblem<Id: Shown> is Shown {
  fn text(self) -> Text {
    match self {
      :unknown(id) => "node {id} isn't in the tree"
      :beneath_itself(id) => "node {id} would be beneath itself"
      :would_change_leaf(id) =>
        "node {id} has no children loaded, and the move would change its box"
    }
  }
}

// Makes a node the last child of `parent`, or the last root if that's none. It keeps its state and
// everything beneath it. If its old parent was mixed and has no other child, that becomes
// unchecked.
pub fn Tree.move(edit self, id: Id, parent: Id?) fails MoveProblem<Id> {
  node = @ids.number_of(id) else fail :unknown(id)
  var destination: Size? = none
  if parent is some(parent_id) {
    to = @ids.number_of(parent_id) else fail :unknown(parent_id)
    if not @selection.shape.accepts_move(node, to) { fail :beneath_itself(id) }

    // A leaf would show its one new child, and so would any children that it has yet to load.
    if @selection.shape.is_leaf(to) and @selection.states[to] != @selection.states[node] {
      fail :would_change_leaf(parent_id)
    }

    destination = to
  }

  if @selection.shape.nodes[node].parent is none { @root_nodes.retain(root => root != node) }
  if destination is none { @root_nodes.push(node) }
  @selection.move(node, destination)
}
