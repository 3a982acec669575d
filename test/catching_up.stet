// Times refreshes that add to a mixed node or empty one, in trees of a million nodes. If each took
// as long as describing, a stage would take a minute or more.
import random
import tristate { State, Tree }
import ./support/stages { ensure, run_stage }

// Each of 2,000 folders has 500 files and a subfolder of two, and one file of each kind is cleared.
fn try_catching_up_after_a_reopen() {
  Console.print("2,000 mixed folders, reopened")
  folders = List.filled_by(2000, n => "r/{n}")
  var tree = Tree<Text>.new(["r"])
  tree.check("r")
  tree.load("r", folders)
  for folder in folders {
    tree.load(folder, List.filled_by(500, n => "{folder}/{n}") + ["{folder}/sub"])
    tree.load("{folder}/sub", ["{folder}/sub/0", "{folder}/sub/1"])
    tree.clear("{folder}/0")
    tree.clear("{folder}/sub/0")
  }

  description = tree.describe()
  ensure(description.size == 4001, "it has 4,001 marks")
  tree = Tree<Text>.reopen(tree.save())
  parents = folders + folders.map(folder => "{folder}/sub")
  run_stage("add a file to each folder and subfolder", parents.size, at => {
    file = "{parents[at]}/new"
    tree.refresh(parents[at], tree.children(parents[at]) + [file])
    ensure(tree.state(file) == :checked, "the new file is checked")
  })

  ensure(tree.describe() == description, "it has the same description")
}

// A large subtree whose marks are a tie at every level, so that no part of it settles them. Its
// nodes have ids from `bulk_top` up.
type Bulk = deep | binary | wide

const bulk_top = 1000
const bulk_size = 1_000_000
const new_file = -1

// Its nodes are numbered from 0, and each has either a pair of leaves or no leaves.
fn Bulk.children(self, node: Int) -> List<Int> {
  pair = [bulk_size + 2 * node, bulk_size + 2 * node + 1]
  count = bulk_size / 3
  match self {
    :deep => if node < count { pair + [node + 1] } else { pair }
    :binary => if node < count / 2 { [2 * node + 1, 2 * node + 2] } else { pair }
    :wide => if node == 0 { List.filled_by(count, n => n + 1) } else { pair }
  }
}

// Returns a tree of just the bulk, and one of its deepest parents.
fn load_bulk(bulk: Bulk) -> (Tree<Int>, Int) {
  var tree = Tree<Int>.new([bulk_top]), node = 0
  while tree.has(bulk_top + node) {
    children = bulk.children(node)
    tree.load(bulk_top + node, children.map(child => bulk_top + child))
    if children[0] >= bulk_size { tree.check(bulk_top + children[0]) }
    node += 1
  }

  (tree, bulk_top + node - 1)
}

// A small tree whose root is node 0, and in which parents have the lower numbers.
data Sample { children: List<List<Int>>, checked: List<Int> }

fn Sample.draw(edit rng: random.Rng) -> Sample {
  var children = List.filled(8 + rng.below(24), List<Int>())
  for node in 1..children.size { children[rng.below(node)].push(node) }
  leaves = List.filled_by(children.size, node => node).filter(node => children[node].is_empty())
  Sample { children, checked: leaves.filter(_ => rng.below(2) == 0) }
}

// The tree has to have node 0 already.
fn Sample.load_into(self, edit tree: Tree<Int>) {
  for node, children in @children { tree.load(node, children) }
  for leaf in @checked { tree.check(leaf) }
}

// What a new child of this node has to show, going by the description alone.
fn described_state(tree: Tree<Int>, node: Int) -> State {
  var probe = copy tree
  probe.refresh(node, [new_file])
  probe.apply(tree.describe().filter((id, _) => probe.has(id)))
  probe.state(new_file)
}

// The bulk goes either above the sample's root, or under one of the sample's nodes.
type BulkPlace = above | under(Int)

// A sample, the node of it that's to be refreshed, and where the bulk joins it.
data Trial { sample: Sample, node: Int, bulk_place: BulkPlace }

fn Trial.draw(edit rng: random.Rng) -> Trial {
  sample = Sample.draw(edit rng)
  parents = List.filled_by(sample.children.size, n => n).filter(n => sample.children[n].size > 0)
  node = parents[rng.below(parents.size)]
  bulk_place: BulkPlace = if rng.below(5) == 0 {
    :above
  } else {
    :under(parents[rng.below(parents.size)])
  }

  Trial { sample, node, bulk_place }
}

// Returns what a new child of the node has to show, if the node is mixed and the answer is the same
// whatever is selected in the bulk.
fn Trial.answer_despite_bulk(self) -> State? {
  var tree = Tree<Int>.new([0, bulk_top])
  @sample.load_into(edit tree)
  if tree.state(@node) != :mixed { return none }

  // These four leaves stand in for the bulk. The more are checked, the more is included.
  tree.load(bulk_top, List.filled_by(4, n => bulk_top + 1 + n))
  match @bulk_place {
    :above => tree.move(0, bulk_top)
    :under(parent) => tree.move(bulk_top, parent)
  }

  lowest = described_state(tree, @node)
  for n in 0..4 { tree.check(bulk_top + 1 + n) }
  if described_state(tree, @node) == lowest { lowest } else { none }
}

// Adds the sample to a tree of just the bulk. `bottom` is one of the bulk's deepest parents.
fn Trial.join(self, edit tree: Tree<Int>, bottom: Int) {
  tree.refresh_roots([bulk_top, 0])
  match @bulk_place {
    :above => {
      tree.move(0, bottom)  // While it's a leaf, this doesn't have to climb the bulk.
      @sample.load_into(edit tree)
    }
    :under(parent) => {
      @sample.load_into(edit tree)
      tree.move(bulk_top, parent)
    }
  }
}

// Leaves just the bulk again, whichever of the two was on top.
fn remove_sample(edit tree: Tree<Int>) {
  for top in [0, bulk_top] { tree.move(top, none) }
  tree.refresh_roots([bulk_top])
}

// A sample's later nodes are never above its earlier ones.
fn Trial.may_have_bulk_beneath_node(self) -> Bool {
  @bulk_place is :under(parent) and parent >= @node
}

fn check_adding(edit tree: Tree<Int>, node: Int, answer: State) {
  children = tree.children(node)
  longer = children + [new_file]
  for _ in 0..10 {
    tree.refresh(node, longer)
    ensure(tree.state(new_file) == answer, "the new file follows the description")
    tree.refresh(node, children)
  }
}

fn check_emptying(edit tree: Tree<Int>, node: Int, answer: State) {
  tree.refresh(node, [])
  ensure(tree.state(node) == answer, "the emptied node follows the description")
}

// Joins small trees to the bulk, at any place where it can't affect the answer of a refresh.
fn try_refreshing_near(bulk: Bulk) {
  Console.print("small trees, joined to a {bulk.name} one")
  var (tree, bottom) = load_bulk(bulk)
  var rng = random.new(1), tried = 0
  run_stage("add to a mixed node, and empty it", 20_000, _ => {
    trial = Trial.draw(edit rng)
    answer = trial.answer_despite_bulk() else return
    tried += 1

    trial.join(edit tree, bottom)
    check_adding(edit tree, trial.node, answer)

    // The next trial needs the bulk, so it mustn't leave with the node's children.
    if not trial.may_have_bulk_beneath_node() { check_emptying(edit tree, trial.node, answer) }
    remove_sample(edit tree)
  })

  ensure(tried > 5000, "many samples were tried")
}

// Here the whole tree can decide, and a search that kept going over the same ground would take
// hours.
fn try_refreshing_within(bulk: Bulk) {
  Console.print("a {bulk.name} tree, tied all the way")
  var (tree, bottom) = load_bulk(bulk)
  run_stage("describe", 10, _ => { _ = tree.describe() })
  for node in [bottom, bulk_top] {
    children = tree.children(node)
    longer = children + [new_file]
    run_stage("add to node {node}", 10, _ => {
      tree.refresh(node, longer)
      ensure(tree.state(new_file) == :unchecked, "no mark is above the new file")
      tree.refresh(node, children)
    })
  }
}

fn main() {
  try_catching_up_after_a_reopen() catch problem { ensure(false, "it's not so that {problem}") }
  for bulk in Bulk.all {
    try_refreshing_near(bulk)
    try_refreshing_within(bulk)
  }
}
