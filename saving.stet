// Saves what a tree's boxes show, and reopens it without reading any folder.
part of tristate

// A tree's top level and the children of its mixed nodes. It's flat, so that a tree of any depth
// can be kept as JSON or as bytes.
pub data Saved<Id> {
  roots: List<Id>,
  // Each of these comes after the list that has its parent.
  branches: List<Branch<Id>>,
  // The leaves that are checked. The other leaves are unchecked.
  checked: List<Id>,
}

pub data Branch<Id> { parent: Id, children: List<Id> }

Saved<Id: Json> is Json { is_saved = true }
Saved<Id: Bytes<For>> is Bytes

// Why saved data was refused. It has an id twice, it names a node that isn't in the tree, or it
// gives a node a state that can't be right.
pub type Damage<Id> = duplicate(Id) | unknown(Id) | wrong_state(Id)

Damage<Id: Shown> is Shown {
  fn text(self) -> Text {
    match self {
      :duplicate(id) => "the saved tree has node {id} twice"
      :unknown(id) => "the saved tree has no place for node {id}"
      :wrong_state(id) => "the saved tree's node {id} doesn't show its children"
    }
  }
}

// Keeps the top level and the children of every mixed node, and nothing beneath any other node.
pub fn Tree.save(self) -> Saved<Id> {
  claim @is_saved_as(result)

  @outline(:mixed_nodes)
}

// Makes a tree of just the nodes that were saved. Those that aren't mixed are leaves that aren't
// listed, and can be loaded.
pub fn Tree.reopen(saved: Saved<Id>) -> Tree<Id> fails Damage<Id> {
  claim every original: Tree<Id> {
    if original.is_saved_as(saved) { succeeds and result.is_reopened(original) }
  }

  // Whatever the data is, it's either refused or is just what the tree shows.
  claim if succeeds {
    saved.is_tree() and saved.checked.all_distinct(id => id) and result.has_nodes_of(saved)
  }

  claim if succeeds {
    every id: Id { result.shown(id) == saved.shown(id) }
  }

  claim if succeeds {
    every id: Id { result.is_listed(id) == (result.shown(id) == :mixed) }
  }

  prove every original: Tree<Id> {
    if original.is_saved_as(saved) { saved.is_tree() }
  } by {
    outline_is_tree(original, saved, :mixed_nodes)
  }

  tree = {
    ensure_no_duplicate(saved.checked, _ => false)
    Tree<Id>.build(saved)
  } catch problem {
    match problem {
      :unknown(id) => fail :unknown(id)
      :duplicate(id) | :already_loaded(id) => fail :duplicate(id)
    }
  }

  prove every original: Tree<Id> {
    if original.is_saved_as(saved) { tree.is_reopened(original) }
  } by {
    built_is_outline(original, saved, :mixed_nodes, tree)
  }

  prove every original: Tree<Id> {
    if original.is_saved_as(saved) { tree.has_mixed_parents(saved, saved.branches.size) }
  } by {
    saved_parents_are_mixed(original, saved, tree)
  }

  for at, branch in saved.branches {
    invariant tree.has_mixed_parents(saved, at)

    if branch.children.is_empty() or not tree.is_mixed(branch.parent) {
      fail :wrong_state(branch.parent)
    }
  }

  proof built_shows_saved(saved, tree)
  tree
}

fn Tree.is_mixed(self, id: Id) -> Bool {
  @ids.number_of(id) is some(node) and @selection.states[node] == :mixed
}

// Which nodes have their children in an outline.
type Opened = mixed_nodes | listed_nodes

fn Tree.is_open(self, node: Size, opened: Opened) -> Bool {
  require node < @selection.shape.size()

  match opened {
    :mixed_nodes => @selection.states[node] == :mixed
    :listed_nodes => @listed[node] and @ids.is_in_use(node)
  }
}

fn Tree.outline(self, opened: Opened) -> Saved<Id> {
  claim @has_outline(result, opened)

  var branches = List<Branch<Id>>(), checked = List<Id>()
  order = @selection.shape.top_down()
  for at, node in order {
    invariant @has_outlined(branches, checked, opened, order[..at])

    links = @selection.shape.nodes[node]
    proof one_more_outlined(self, branches, checked, opened, order, at)
    proof outlined_by_number(self, node, opened)
    if links.parent is some(parent) and not @is_open(parent, opened) { continue }
    is_open = @is_open(node, opened)
    if is_open {
      branches.push(Branch { parent: @ids.id_of(node), children: @ids.ids_of(links.children) })
    }

    if (not is_open or links.children.is_empty()) and @selection.states[node] == :checked {
      checked.push(@ids.id_of(node))
    }
  }

  proof all_are_outlined(self, branches, checked, opened, order)
  Saved { roots: @roots(), branches, checked }
}

// This takes linear time, since a box only ever goes from unchecked to mixed to checked.
fn Tree.build(saved: Saved<Id>) -> Tree<Id> fails Problem<Id> {
  claim succeeds == saved.is_tree()
  claim if succeeds {
    result.has_nodes_of(saved) and result.has_checked(saved.checked)
  }

  claim if succeeds { result.vacancies() == 0 }

  var tree = Tree<Id>.new(saved.roots)
  for at, branch in saved.branches {
    invariant every done in 0..at { saved.can_load(done) }
    invariant tree.has_loaded(saved, at) and tree.vacancies() == 0
    invariant every id: Id { not tree.has(id) or tree.shown(id) == :unchecked }

    spec before = tree
    proof children_by_id(tree, branch.parent)
    prove saved.can_load(at)
      == (tree.is_leaf(branch.parent)
        and branch.children.all_distinct(id => id)
        and every child in branch.children { not tree.has(child) })
    tree.load(branch.parent, branch.children)
    proof one_more_branch(before, tree, saved, at)
  }

  spec loaded = tree
  for at, id in saved.checked {
    invariant every done in saved.checked[..at] { loaded.has(done) }
    invariant tree.has_same_nodes(loaded) and tree.is_listed_like(loaded)
    invariant tree.has_checked(saved.checked[..at])

    spec before = tree
    tree.check(id)
    proof one_more_check(before, tree, saved.checked, at)
  }

  proof same_nodes_of(loaded, tree, saved)
  tree
}

// The claims above are written in terms of these definitions.

// Whether this is the value that saving the tree should give.
pub spec fn Tree.is_saved_as(self, saved: Saved<Id>) -> Bool { @has_outline(saved, :mixed_nodes) }

// Whether this tree has just the original's roots and its mixed nodes' children, as they were.
pub spec fn Tree.is_reopened(self, original: Tree<Id>) -> Bool {
  @is_outline_of(original, :mixed_nodes)
}

spec fn Tree.opens(self, id: Id, opened: Opened) -> Bool {
  match opened {
    :mixed_nodes => @shown(id) == :mixed
    :listed_nodes => @is_listed(id)
  }
}

spec fn Tree.is_outlined(self, id: Id, opened: Opened) -> Bool {
  @has(id) and if @parent_of(id) is some(parent) { @opens(parent, opened) }
}

spec fn Tree.is_outline_of(self, original: Tree<Id>, opened: Opened) -> Bool {
  @root_list() == original.root_list() and every id: Id {
    @has(id) == original.is_outlined(id, opened)
      and if @has(id) {
        @shown(id) == original.shown(id)
          and @parent_of(id) == original.parent_of(id)
          and @is_listed(id) == original.opens(id, opened)
          and if original.opens(id, opened) {
            @child_list(id) == original.child_list(id)
          } else {
            @is_leaf(id)
          }
      }
  }
}

spec fn Tree.has_outline(self, saved: Saved<Id>, opened: Opened) -> Bool {
  saved.roots == @root_list()
    and @are_branches(saved.branches, opened)
    and saved.checked.all_distinct(id => id)
    and every id: Id {
      has_branch(saved.branches, id, saved.branches.size) == @opens(id, opened)
        and saved.checked.has(id) == @is_checked_leaf(id, opened)
    }
}

// Whether these are the lists of different open nodes, each after the list that has its parent.
spec fn Tree.are_branches(self, branches: [Branch<Id>], opened: Opened) -> Bool {
  every at, branch in branches {
    @opens(branch.parent, opened)
      and branch.children == @child_list(branch.parent)
      and not has_branch(branches, branch.parent, at)
      and if @parent_of(branch.parent) is some(above) { has_branch(branches, above, at) }
  }
}

// Whether one of the first `count` branches is this node's.
spec fn has_branch<Id: Key + Ordered + Copy + Owned>(
  branches: [Branch<Id>],
  id: Id,
  count: Int,
) -> Bool {
  any at, branch in branches { at < count and branch.parent == id }
}

// Whether a node is one of the outline's leaves, and is checked.
spec fn Tree.is_checked_leaf(self, id: Id, opened: Opened) -> Bool {
  @is_outlined(id, opened) and (not @opens(id, opened) or @is_leaf(id)) and @shown(id) == :checked
}

// Whether no id has two places in the data, and every id that it refers to has one.
pub spec fn Saved.is_tree(self) -> Bool {
  @roots.all_distinct(id => id)
    and (every at in 0..@branches.size { @can_load(at) })
    and every id in @checked { @lists(id, @branches.size) }
}

// What the data says that a node shows, or none if it has no such node.
pub spec fn Saved.shown(self, id: Id) -> State? {
  if not @lists(id, @branches.size) { return none }
  if @fills(id, @branches.size) { State.mixed } else { State.of(@checked.has(id)) }
}

pub spec fn Tree.has_nodes_of(self, saved: Saved<Id>) -> Bool {
  @has_loaded(saved, saved.branches.size)
}

// These four are about the roots and the first `count` branches.

spec fn Saved.lists(self, id: Id, count: Int) -> Bool {
  @roots.has(id) or any at, branch in @branches { at < count and branch.children.has(id) }
}

spec fn Saved.fills(self, id: Id, count: Int) -> Bool {
  any at, branch in @branches {
    at < count and branch.parent == id and branch.children.size > 0
  }
}

spec fn Saved.can_load(self, count: Int) -> Bool {
  next = @branches.get(count) else return false
  @lists(next.parent, count)
    and not @fills(next.parent, count)
    and next.children.all_distinct(id => id)
    and every child in next.children { not @lists(child, count) }
}

spec fn Tree.has_loaded(self, saved: Saved<Id>, count: Int) -> Bool {
  @root_list() == saved.roots
    and (every id: Id { @has(id) == saved.lists(id, count) })
    and (every id: Id { (@child_list(id).size > 0) == saved.fills(id, count) })
    and (every id: Id { @is_listed(id) == has_branch(saved.branches, id, count) })
    and every at, branch in saved.branches {
      if at < count and branch.children.size > 0 { @child_list(branch.parent) == branch.children }
    }
}
