// Saves what a tree's boxes show, and reopens it without listing any folder.
part of tristate

// A tree's top level and the children of its mixed nodes. It's flat, so that a tree of any depth
// can be kept as JSON or as bytes.
pub data Saved<Id> {
  roots: List<Id>,
  // Each of these comes after the list that has its parent.
  branches: List<Branch<Id>>,
  // The leaves that are checked. The other leaves are unchecked.
  checked: List<Id>,
}

pub data Branch<Id> { parent: Id, children: List<Id> }

Saved<Id: Json> is Json { is_saved = true }
Saved<Id: Bytes<For>> is Bytes

// Why saved data was refused. It has an id twice, it names a node that isn't in the tree, or it
// gives a node a state that can't be right.
pub type Damage<Id> = duplicate(Id) | unknown(Id) | wrong_state(Id)

Damage<Id: Shown> is Shown {
  fn text(self) -> Text {
    match self {
      :duplicate(id) => "the saved tree has node {id} twice"
      :unknown(id) => "the saved tree has no place for node {id}"
      :wrong_state(id) => "the saved tree's node {id} doesn't show its children"
    }
  }
}

// Keeps the top level and the children of every mixed node, and nothing beneath any other node.
pub fn Tree.save(self) -> Saved<Id> { @outline(:mixed_nodes) }

// Makes a tree of just the nodes that were saved. Those that aren't mixed are leaves, and can be
// loaded.
pub fn Tree.reopen(saved: Saved<Id>) -> Tree<Id> fails Damage<Id> {
  tree = {
    ensure_no_duplicate(saved.checked, _ => false)
    Tree<Id>.build(saved)
  } catch problem {
    match problem {
      :unknown(id) => fail :unknown(id)
      :duplicate(id) | :already_loaded(id) => fail :duplicate(id)
    }
  }

  for branch in saved.branches {
    if branch.children.is_empty() or not tree.is_mixed(branch.parent) {
      fail :wrong_state(branch.parent)
    }
  }

  tree
}

fn Tree.is_mixed(self, id: Id) -> Bool {
  @ids.number_of(id) is some(node) and @selection.states[node] == :mixed
}

// Which nodes have their children in an outline.
type Opened = mixed_nodes | all_nodes

fn Tree.is_open(self, node: Size, opened: Opened) -> Bool {
  require node < @selection.shape.size()

  match opened {
    :mixed_nodes => @selection.states[node] == :mixed
    :all_nodes => not @selection.shape.is_leaf(node)
  }
}

fn Tree.outline(self, opened: Opened) -> Saved<Id> {
  var branches = List<Branch<Id>>(), checked = List<Id>()
  for node, links in @selection.shape.nodes {
    if links.parent is some(parent) and not @is_open(parent, opened) { continue }
    if @is_open(node, opened) {
      branches.push(Branch { parent: @ids.id_of(node), children: @ids.ids_of(links.children) })
    } else if @selection.states[node] == :checked {
      checked.push(@ids.id_of(node))
    }
  }

  Saved { roots: @roots(), branches, checked }
}

// This takes linear time, since a box only ever goes from unchecked to mixed to checked.
fn Tree.build(saved: Saved<Id>) -> Tree<Id> fails Problem<Id> {
  var tree = Tree<Id>.new(saved.roots)
  for branch in saved.branches { tree.load(branch.parent, branch.children) }
  for id in saved.checked { tree.check(id) }
  tree
}
