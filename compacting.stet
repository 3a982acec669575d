// Gives back the room that's taken by nodes which have left.
part of tristate

// Once most numbers belong to nodes that have left, this builds a new tree without them. That costs
// a constant amount for each node that has left since the last time.
fn Tree.compact(edit self) fails Problem<Id> {
  claim succeeds and @looks_like(old self) and @is_compact()

  if @ids.issued_count() <= 2 * @ids.in_use_count() { return }
  var rebuilt = @unchecked_copy()
  rebuilt.check_like(self)
  self = rebuilt
}

// Returns a tree of the same lists, with its nodes numbered afresh and nothing checked.
fn Tree.unchecked_copy(self) -> Tree<Id> fails Problem<Id> {
  claim succeeds and result.has_same_lists(self) and result.is_clear() and result.vacancies() == 0

  var tree = Tree<Id>.new(@roots())
  order = @selection.shape.top_down()
  for at, node in order {
    invariant tree.has_copied(self, order[..at]) and tree.is_clear() and tree.vacancies() == 0

    spec before = tree
    proof next_list_can_load(self, tree, order, at)
    if @listed[node] and @ids.is_in_use(node) {
      // An empty list is loaded too, so that its node stays listed.
      tree.load(@ids.id_of(node), @ids.ids_of(@selection.shape.nodes[node].children))
    }

    proof one_more_copied(self, before, tree, order, at)
  }

  proof all_are_copied(self, tree, order)
  tree
}

// Checks the leaves that are checked in the original. This takes linear time, since a box only ever
// goes from unchecked to mixed to checked.
fn Tree.check_like(edit self, original: Tree<Id>) fails Problem<Id> {
  spec blank = old self
  spec is_copy = blank.has_same_lists(original) and blank.is_clear()

  claim if is_copy { succeeds and @looks_like(original) }
  claim @vacancies() == blank.vacancies()

  for node, state in original.selection.states {
    invariant @has_same_nodes(blank) and @is_listed_like(blank)
    invariant if is_copy { @shows_first_leaves(original, node) }

    spec before = self
    if state == :checked and original.selection.shape.is_leaf(node) {
      @check(original.ids.id_of(node))
    }

    proof if is_copy { one_more_leaf(original, blank, before, self, node) }
  }

  proof if is_copy { copy_looks_alike(original, blank, self) }
}

// The claims above are written in terms of these definitions.

// Whether the nodes that have left, and still take up room, are no more than those that are there.
pub spec fn Tree.is_compact(self) -> Bool { @vacancies() <= @ids.in_use_count() }

// Whether two trees have the same nodes and boxes, however those are numbered.
spec fn Tree.looks_like(self, other: Tree<Id>) -> Bool {
  @has_same_lists(other) and every id: Id { @shown(id) == other.shown(id) }
}

spec fn Tree.has_same_lists(self, other: Tree<Id>) -> Bool {
  @root_list() == other.root_list() and every id: Id {
    @has(id) == other.has(id)
      and @is_leaf(id) == other.is_leaf(id)
      and @is_listed(id) == other.is_listed(id)
      and @parent_of(id) == other.parent_of(id)
      and @child_list(id) == other.child_list(id)
  }
}

spec fn Tree.is_clear(self) -> Bool {
  every id: Id { not @has(id) or @shown(id) == :unchecked }
}
