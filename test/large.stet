// Times each call on trees of a million nodes, in the shapes that are hardest for it. A recursion
// would overflow the stack here, and a call that did more work than README.md says would take
// minutes or hours.
import bytes
import json
import tristate { Description, Mark, Saved, Tree }
import ./support/stages { ensure, run_stage }

const node_count = 1_000_000

// A comb and a broom are deep and have many leaves. The comb has one at each level, and the broom
// has them all at the end of a long handle.
type Shape = chain | binary | bushy | flat | comb | broom

// Node 0 is the root, and siblings have consecutive numbers.
fn Shape.parent(self, node: Int) -> Int {
  match self {
    :chain => node - 1
    :binary => (node - 1) / 2
    :bushy => (node - 1) / 30
    :flat => 0
    :comb => (node - 1) / 2 * 2
    :broom => min(node - 1, node_count / 2)
  }
}

// Ids are scrambled, so that describing has to sort them. The modulus is a prime, so none repeats.
fn id_of(node: Int) -> Int { node * 618_031 % 1_000_003 }

fn load_tree(shape: Shape) -> Tree<Int> {
  var tree = Tree<Int>.new([id_of(0)]), batch = List<Int>()
  run_stage("load", node_count - 1, at => {
    node = at + 1
    batch.push(id_of(node))
    if node == node_count - 1 or shape.parent(node + 1) != shape.parent(node) {
      tree.load(id_of(shape.parent(node)), batch)
      batch.clear()
    }
  })

  tree
}

// Reads the tree as a caller who draws it would.
fn find_leaves(tree: Tree<Int>) -> List<Int> {
  var leaves = List<Int>(), child_count = 0
  run_stage("read", node_count, node => {
    children = tree.children(id_of(node))
    child_count += children.size
    if children.is_empty() { leaves.push(id_of(node)) }
    ensure(tree.roots() == [id_of(0)] and tree.state(id_of(node)) == :unchecked, "it's as loaded")
  })

  ensure(child_count == node_count - 1, "each node but the root is a child")
  leaves
}

fn try_shape(shape: Shape) {
  Console.print(shape.name)
  root = id_of(0)
  var tree = load_tree(shape)
  leaves = find_leaves(tree)

  // Only the first of these changes anything.
  run_stage("check the root", node_count, _ => tree.check(root))

  // Clears every third leaf. In a comb or a broom, each click has to stop at the first ancestor
  // that's already mixed. A chain's only leaf is cleared.
  cleared = leaves.size.ceil_div(3)
  run_stage("clear leaves", cleared, at => tree.clear(leaves[at * 3]))

  var description = Description<Int>()
  run_stage("describe", 1, _ => { description = tree.describe() })
  ensure(description.size <= cleared + 1, "it's no worse than excluding each cleared leaf")
  ensure(description.keys().is_sorted(), "the marks are in order")

  // These marks overrule each other all the way down, which is slow if they're applied as clicks.
  var restored = copy tree, stripes = Description<Int>()
  for node in 0..node_count { stripes[id_of(node)] = Mark.all[node / 2 % 2] }
  run_stage("apply a mark on every node", 1, _ => restored.apply(stripes))

  restored.check(root)
  run_stage("restore", 1, _ => restored.apply(description))
  run_stage("compare", node_count, node => {
    ensure(restored.state(id_of(node)) == tree.state(id_of(node)), "it's restored")
  })

  try_reopening(tree, description)
  try_refreshing(edit tree, description)
}

// In a comb or a broom, the mixed nodes are half a million deep.
fn try_reopening(tree: Tree<Int>, description: Description<Int>) {
  var text = "", encoded = List<u8>(), reopened = Tree<Int>.new([])
  run_stage("save as JSON", 1, _ => { text = json.encode(tree.save()) })
  run_stage("save as bytes", 1, _ => { encoded = bytes.encode(tree.save()) })
  run_stage("reopen", 1, _ => { reopened = Tree<Int>.reopen(json.decode<Saved<Int>>(text)) })
  ensure(bytes.try_decode<Saved<Int>>(encoded) == tree.save(), "the bytes read back")
  ensure(reopened.describe() == description, "it has the same description")
}

// A refresh that only reorders mustn't describe the tree, or look above or beneath its two lists.
fn try_refreshing(edit tree: Tree<Int>, description: Description<Int>) {
  run_stage("reverse each node's children", node_count, node => {
    tree.refresh(id_of(node), tree.children(id_of(node)).reversed())
  })

  ensure(tree.describe() == description, "the order doesn't change the description")
  run_stage("remove all but the root", 1, _ => tree.refresh(tree.roots()[0], []))
  run_stage("describe what's left", node_count, _ => { _ = tree.describe() })
}

// Each click changes just the root and one leaf, so it has to pass over the rest of the comb.
fn try_clicks_above_a_large_subtree() {
  Console.print("comb, at its top")
  var tree = load_tree(:comb)
  tree.check(id_of(0))
  run_stage("toggle a leaf and the root", node_count, _ => {
    tree.toggle(id_of(1))
    ensure(tree.state(id_of(0)) == :mixed, "the root follows its leaf")
    tree.toggle(id_of(0))
  })
}

// Each click changes just one leaf, so it mustn't look at that leaf's siblings.
fn try_clicks_among_many_siblings() {
  Console.print("flat, with only its last leaf checked")
  var tree = load_tree(:flat)
  tree.check(id_of(node_count - 1))
  run_stage("toggle a leaf", node_count, _ => tree.toggle(id_of(node_count - 2)))
}

fn count_nodes(tree: Tree<Int>) -> Int {
  var pending = tree.roots(), count = 0
  while pending.pop() is some(id) {
    count += 1
    pending.append(tree.children(id))
  }

  count
}

// A watcher replaces one file at a time in a checked folder, whose ancestors are all mixed. It goes
// on until more nodes have left than the tree holds.
fn try_watching_a_folder(shape: Shape) {
  Console.print("{shape.name}, with a folder of ten files")
  var tree = load_tree(shape)
  folder = id_of(node_count - 1)
  var files = List.filled_by(10, n => -1 - n)
  tree.check(folder)
  tree.load(folder, files)
  description = tree.describe()
  for round in 0..11 {
    run_stage("replace a file 100,000 times", 100_000, at => {
      files[at % 10] = -11 - round * 100_000 - at
      tree.refresh(folder, files)
    })
  }

  ensure(count_nodes(tree) == node_count + 10, "it has as many nodes as before")
  ensure(tree.describe() == description, "it has the same description")
  run_stage("empty the folder and fill it", 100_000, _ => {
    tree.refresh(folder, [])
    tree.refresh(folder, files)
  })

  run_stage("replace a root", 100_000, at => tree.refresh_roots([2 * node_count + at, id_of(0)]))
}

// Taking a child from a mixed node mustn't describe the tree.
fn try_deleting_from_mixed_nodes() {
  Console.print("comb, losing its leaves")
  var tree = load_tree(:comb)
  tree.check(id_of(node_count - 1))
  run_stage("delete a leaf", node_count / 2 - 2, level => {
    tree.refresh(id_of(2 * level), [id_of(2 * level + 2)])
  })

  ensure(tree.state(id_of(0)) == :mixed, "the root is still mixed")
}

// Two regions far apart have ten accounts each, and five of those are checked.
fn try_reassigning_an_account(shape: Shape) {
  Console.print("{shape.name}, with two regions of ten accounts")
  var tree = load_tree(shape)
  first = id_of(node_count - 1)
  second = id_of(node_count / 2 + 1)
  tree.load(first, List.filled_by(10, n => -1 - n))
  tree.load(second, List.filled_by(10, n => -11 - n))
  for n in 0..10 { tree.check(-1 - 2 * n) }
  description = tree.describe()
  run_stage("move an account and move it back", 100_000, _ => {
    tree.move(-1, second)
    ensure(tree.children(second).last() == -1 and tree.state(-1) == :checked, "it has moved")
    tree.move(-1, first)
  })

  // This one has 30,000 nodes beneath it, or nearly all of them, and a move mustn't visit those.
  run_stage("move a large branch and move it back", 100_000, _ => {
    tree.move(id_of(2), none)
    tree.move(id_of(2), id_of(0))
  })

  ensure(count_nodes(tree) == node_count + 20, "it has as many nodes as before")
  ensure(tree.describe() == description, "it has the same description")
}

// Afterward, each node's parent is one that was loaded after it.
fn try_turning_a_chain_over() {
  Console.print("chain, turned upside down")
  var tree = load_tree(:chain)
  top = id_of(node_count - 1)
  tree.load(top, [])
  tree.move(top, none)
  run_stage("move each node under its old child", node_count - 1, at => {
    node = node_count - 2 - at
    tree.move(id_of(node), id_of(node + 1))
  })

  tree.load(id_of(0), [-1, -2])
  run_stage("refuse a cycle", 1, _ => {
    tree.move(top, -1) catch :beneath_itself(_) { return }
    ensure(false, "it's refused")
  })

  description: Description<Int> = Map.of_pairs([(-1, Mark.include)])
  run_stage("apply", 1, _ => tree.apply(description))
  run_stage("describe", 1, _ => ensure(tree.describe() == description, "it's as applied"))
  ensure(tree.roots() == [top] and tree.state(top) == :mixed, "the last node is on top")
  try_reopening(tree, description)
  try_refreshing(edit tree, description)
}

// This follows README.md's advice on a folder whose children come in pages.
fn try_loading_in_pages() {
  Console.print("flat, in pages of 100")
  var tree = Tree<Int>.new([id_of(0)]), files = List<Int>()
  tree.check(id_of(0))
  page_count = node_count / 100
  var shown = 0
  run_stage("add a page", page_count, page => {
    files.append(List.filled_by(100, n => id_of(1 + page * 100 + n)))
    if files.size >= 2 * shown or page == page_count - 1 {
      tree.refresh(id_of(0), files)
      shown = files.size
    }
  })

  ensure(tree.children(id_of(0)) == files, "it has every page")
  ensure(tree.state(id_of(0)) == :checked, "they arrived checked")
}

fn main() {
  try_loading_in_pages()
  for shape in Shape.all { try_shape(shape) }
  try_clicks_above_a_large_subtree()
  try_clicks_among_many_siblings()
  for shape in [Shape.bushy, Shape.comb] { try_watching_a_folder(shape) }
  try_deleting_from_mixed_nodes()
  for shape in [Shape.bushy, Shape.comb] { try_reassigning_an_account(shape) }
  try_turning_a_chain_over()
}
