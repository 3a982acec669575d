// Saves what a tree's boxes show, and reopens it without reading any folder.
part of tristate

// A tree's top level and the children of its mixed nodes. It's flat, so that a tree of any depth
// can be kept as JSON or as bytes.
pub data Saved<Id> {
  roots: List<Id>,
  // Each of these comes after the list that has its parent.
  branches: List<Branch<Id>>,
  // The leaves that are checked. The other leaves are unchecked.
  checked: List<Id>,
}

pub data Branch<Id> { parent: Id, children: List<Id> }

Saved<Id: Json> is Json { is_saved = true }
Saved<Id: Bytes<For>> is Bytes

// Why saved data was refused. It has an id twice, it names a node that isn't in the tree, or it
// gives a node a state that can't be right.
pub type Damage<Id> = duplicate(Id) | unknown(Id) | wrong_state(Id)

Damage<Id: Shown> is Shown {
  fn text(self) -> Text {
    match self {
      :duplicate(id) => "the saved tree has node {id} twice"
      :unknown(id) => "the saved tree has no place for node {id}"
      :wrong_state(id) => "the saved tree's node {id} doesn't show its children"
    }
  }
}

// Keeps the top level and the children of every mixed node, and nothing beneath any other node.
pub fn Tree.save(self) -> Saved<Id> {
  claim @is_saved_as(result)

  var branches = List<Branch<Id>>(), checked = List<Id>()
  order = @selection.shape.top_down()
  for at, node in order {
    invariant @has_saved(branches, checked, order[..at])

    proof one_more_saved(self, branches, checked, order, at)
    proof saved_by_number(self, node)
    links = @selection.shape.nodes[node]
    if links.parent is some(parent) and @selection.states[parent] != :mixed { continue }
    match @selection.states[node] {
      :mixed =>
        branches.push(Branch { parent: @ids.id_of(node), children: @ids.ids_of(links.children) })
      :checked => checked.push(@ids.id_of(node))
      :unchecked => {}
    }
  }

  proof all_are_saved(self, branches, checked, order)
  Saved { roots: @roots(), branches, checked }
}

// Makes a tree of just the nodes that were saved. Those that aren't mixed are leaves that aren't
// listed, and can be loaded.
pub fn Tree.reopen(saved: Saved<Id>) -> Tree<Id> fails Damage<Id> {
  claim every original: Tree<Id> {
    if original.is_saved_as(saved) { succeeds and result.is_reopened(original) }
  }

  // Whatever the data is, it's either refused or is just what the tree shows.
  claim if succeeds {
    saved.is_tree() and saved.checked.all_distinct(id => id) and result.has_nodes_of(saved)
  }

  claim if succeeds {
    every id: Id { result.shown(id) == saved.shown(id) }
  }

  claim if succeeds {
    every id: Id { result.is_listed(id) == (result.shown(id) == :mixed) }
  }

  prove every original: Tree<Id> {
    if original.is_saved_as(saved) { saved.is_tree() }
  } by {
    saved_is_tree(original, saved)
  }

  tree = {
    ensure_no_duplicate(saved.checked, _ => false)
    Tree<Id>.from_saved(saved)
  } catch problem {
    match problem {
      :unknown(id) => fail :unknown(id)
      :duplicate(id) | :already_loaded(id) => fail :duplicate(id)
    }
  }

  prove every original: Tree<Id> {
    if original.is_saved_as(saved) { tree.is_reopened(original) }
  } by {
    from_saved_is_reopened(original, saved, tree)
  }

  prove every original: Tree<Id> {
    if original.is_saved_as(saved) { tree.has_mixed_parents(saved, saved.branches.size) }
  } by {
    saved_parents_are_mixed(original, saved, tree)
  }

  for at, branch in saved.branches {
    invariant tree.has_mixed_parents(saved, at)

    if branch.children.is_empty() or not tree.is_mixed(branch.parent) {
      fail :wrong_state(branch.parent)
    }
  }

  proof from_saved_shows_data(saved, tree)
  tree
}

fn Tree.is_mixed(self, id: Id) -> Bool {
  @ids.number_of(id) is some(node) and @selection.states[node] == :mixed
}

// Makes a tree by loading each branch and then checking each leaf. Unlike `reopen`, it doesn't ask
// whether the branches come out mixed. It takes linear time, since a box only ever goes from
// unchecked to mixed to checked.
fn Tree.from_saved(saved: Saved<Id>) -> Tree<Id> fails Problem<Id> {
  claim succeeds == saved.is_tree()
  claim if succeeds {
    result.has_nodes_of(saved) and result.has_checked(saved.checked)
  }

  claim if succeeds { result.vacancies() == 0 }

  var tree = Tree<Id>.new(saved.roots)
  for at, branch in saved.branches {
    invariant every done in 0..at { saved.can_load_branch(done) }
    invariant tree.has_loaded(saved, at) and tree.vacancies() == 0
    invariant every id: Id { not tree.has(id) or tree.shown(id) == :unchecked }

    spec before = tree
    proof children_by_id(tree, branch.parent)
    prove saved.can_load_branch(at)
      == (tree.is_leaf(branch.parent)
        and branch.children.all_distinct(id => id)
        and every child in branch.children { not tree.has(child) })
    tree.load(branch.parent, branch.children)
    proof one_more_branch(before, tree, saved, at)
  }

  spec loaded = tree
  for at, id in saved.checked {
    invariant every done in saved.checked[..at] { loaded.has(done) }
    invariant tree.has_same_nodes(loaded) and tree.is_listed_like(loaded)
    invariant tree.has_checked(saved.checked[..at])

    spec before = tree
    tree.check(id)
    proof one_more_check(before, tree, saved.checked, at)
  }

  proof same_nodes_of(loaded, tree, saved)
  tree
}

// The claims above are written in terms of these definitions.

// Whether a node is a root or the child of a mixed node. Just those are saved.
spec fn Tree.saves(self, id: Id) -> Bool {
  @has(id) and if @parent_of(id) is some(parent) { @shown(parent) == :mixed }
}

spec fn Tree.saves_as_checked(self, id: Id) -> Bool { @saves(id) and @shown(id) == :checked }

// Whether this is the value that saving the tree should give.
pub spec fn Tree.is_saved_as(self, saved: Saved<Id>) -> Bool {
  saved.roots == @root_list()
    and @are_branches(saved.branches)
    and saved.checked.all_distinct(id => id)
    and every id: Id {
      has_branch(saved.branches, id, saved.branches.size) == (@shown(id) == :mixed)
        and saved.checked.has(id) == @saves_as_checked(id)
    }
}

// Whether this tree has just the original's roots and its mixed nodes' children, as they were.
pub spec fn Tree.is_reopened(self, original: Tree<Id>) -> Bool {
  @root_list() == original.root_list() and every id: Id {
    @has(id) == original.saves(id)
      and if @has(id) {
        @shown(id) == original.shown(id)
          and @parent_of(id) == original.parent_of(id)
          and @is_listed(id) == (original.shown(id) == :mixed)
          and if original.shown(id) == :mixed {
            @child_list(id) == original.child_list(id)
          } else {
            @is_leaf(id)
          }
      }
  }
}

// Whether these are the lists of different mixed nodes, each after the list that has its parent.
spec fn Tree.are_branches(self, branches: [Branch<Id>]) -> Bool {
  every at, branch in branches {
    @shown(branch.parent) == :mixed
      and branch.children == @child_list(branch.parent)
      and not has_branch(branches, branch.parent, at)
      and if @parent_of(branch.parent) is some(above) { has_branch(branches, above, at) }
  }
}

// Whether one of the first `count` branches is this node's.
spec fn has_branch<Id: Key + Ordered + Copy + Owned>(
  branches: [Branch<Id>],
  id: Id,
  count: Int,
) -> Bool {
  any at, branch in branches { at < count and branch.parent == id }
}

// Whether no id has two places in the data, and every id that it refers to has one.
pub spec fn Saved.is_tree(self) -> Bool {
  @roots.all_distinct(id => id)
    and (every at in 0..@branches.size { @can_load_branch(at) })
    and every id in @checked { @has_node(id, @branches.size) }
}

// What the data says that a node shows, or none if it has no such node.
pub spec fn Saved.shown(self, id: Id) -> State? {
  if not @has_node(id, @branches.size) { return none }
  if @gives_children(id, @branches.size) { State.mixed } else { State.of(@checked.has(id)) }
}

pub spec fn Tree.has_nodes_of(self, saved: Saved<Id>) -> Bool {
  @has_loaded(saved, saved.branches.size)
}

// Whether an id is a root, or is a child in one of the first `count` branches.
spec fn Saved.has_node(self, id: Id, count: Int) -> Bool {
  @roots.has(id) or any at, branch in @branches { at < count and branch.children.has(id) }
}

// Whether one of the first `count` branches gives this node at least one child.
spec fn Saved.gives_children(self, id: Id, count: Int) -> Bool {
  any at, branch in @branches {
    at < count and branch.parent == id and branch.children.size > 0
  }
}

// Whether `load` would accept this branch after the earlier ones. Its parent has to be a leaf by
// then, and its children have to be new.
spec fn Saved.can_load_branch(self, at: Int) -> Bool {
  branch = @branches.get(at) else return false
  @has_node(branch.parent, at)
    and not @gives_children(branch.parent, at)
    and branch.children.all_distinct(id => id)
    and every child in branch.children { not @has_node(child, at) }
}

// Whether this tree's nodes and lists are just the roots and the first `count` branches.
spec fn Tree.has_loaded(self, saved: Saved<Id>, count: Int) -> Bool {
  @root_list() == saved.roots
    and (every id: Id { @has(id) == saved.has_node(id, count) })
    and (every id: Id {
      (@child_list(id).size > 0) == saved.gives_children(id, count)
    })
    and (every id: Id { @is_listed(id) == has_branch(saved.branches, id, count) })
    and every at, branch in saved.branches {
      if at < count and branch.children.size > 0 { @child_list(branch.parent) == branch.children }
    }
}
