// Times each call on trees of a million nodes, in the shapes that are hardest for it. A recursion
// would overflow the stack here, and a call that did more work than README.md says would take
// minutes or hours.
import tristate { Description, Mark, Tree }

const node_count = 1_000_000

// A stage takes a few tenths of a second at most, so this leaves room for a slow or busy machine.
const stage_limit = 10s

// A comb and a broom are deep and have many leaves. The comb has one at each level, and the broom
// has them all at the end of a long handle.
type Shape = chain | binary | bushy | flat | comb | broom

// Node 0 is the root, and siblings have consecutive numbers.
fn Shape.parent(self, node: Int) -> Int {
  match self {
    :chain => node - 1
    :binary => (node - 1) / 2
    :bushy => (node - 1) / 30
    :flat => 0
    :comb => (node - 1) / 2 * 2
    :broom => min(node - 1, node_count / 2)
  }
}

// Ids are scrambled, so that describing has to sort them. The modulus is a prime, so none repeats.
fn id_of(node: Int) -> Int { node * 618_031 % 1_000_003 }

fn ensure(holds: Bool, what: Str) {
  if holds { return }

  // An optimized build leaves values out of a panic's message.
  Console.print("expected that {what}")
  panic("a check failed")
}

// Runs a stage's steps, and gives up once they've taken too long.
fn run_stage<E>(name: Str, count: Int, step: fn(Int) fails E) fails E {
  started = Clock.monotonic()
  for at in 0..count {
    step(at)
    if at % 1000 == 0 or at == count - 1 {
      ensure(Clock.monotonic() - started < stage_limit, "`{name}` takes under {stage_limit}")
    }
  }

  Console.print("  {name}: {(Clock.monotonic() - started).ms()} ms")
}

fn load_tree(shape: Shape) -> Tree<Int> {
  var tree = Tree<Int>.new([id_of(0)]), batch = List<Int>()
  run_stage("load", node_count - 1, at => {
    node = at + 1
    batch.push(id_of(node))
    if node == node_count - 1 or shape.parent(node + 1) != shape.parent(node) {
      tree.load(id_of(shape.parent(node)), batch)
      batch.clear()
    }
  })

  tree
}

// Reads the tree as a caller who draws it would.
fn find_leaves(tree: Tree<Int>) -> List<Int> {
  var leaves = List<Int>(), child_count = 0
  run_stage("read", node_count, node => {
    children = tree.children(id_of(node))
    child_count += children.size
    if children.is_empty() { leaves.push(id_of(node)) }
    ensure(tree.roots() == [id_of(0)] and tree.state(id_of(node)) == :unchecked, "it's as loaded")
  })

  ensure(child_count == node_count - 1, "each node but the root is a child")
  leaves
}

fn try_shape(shape: Shape) {
  Console.print(shape.name)
  root = id_of(0)
  var tree = load_tree(shape)
  leaves = find_leaves(tree)

  // Only the first of these changes anything.
  run_stage("check the root", node_count, _ => tree.check(root))

  // Clears every third leaf. In a comb or a broom, each click has to stop at the first ancestor
  // that's already mixed. A chain's only leaf is cleared.
  cleared = leaves.size.ceil_div(3)
  run_stage("clear leaves", cleared, at => tree.clear(leaves[at * 3]))

  var description = Description<Int>()
  run_stage("describe", 1, _ => { description = tree.describe() })
  ensure(description.size <= cleared + 1, "it's no worse than excluding each cleared leaf")
  ensure(description.keys().is_sorted(), "the marks are in order")

  // These marks overrule each other all the way down, which is slow if they're applied as clicks.
  var restored = copy tree, stripes = Description<Int>()
  for node in 0..node_count { stripes[id_of(node)] = Mark.all[node / 2 % 2] }
  run_stage("apply a mark on every node", 1, _ => restored.apply(stripes))

  restored.check(root)
  run_stage("restore", 1, _ => restored.apply(description))
  run_stage("compare", node_count, node => {
    ensure(restored.state(id_of(node)) == tree.state(id_of(node)), "it's restored")
  })
}

// Each click changes just the root and one leaf, so it has to pass over the rest of the comb.
fn try_clicks_above_a_large_subtree() {
  Console.print("comb, at its top")
  var tree = load_tree(:comb)
  tree.check(id_of(0))
  run_stage("toggle a leaf and the root", node_count, _ => {
    tree.toggle(id_of(1))
    ensure(tree.state(id_of(0)) == :mixed, "the root follows its leaf")
    tree.toggle(id_of(0))
  })
}

// Each click changes just one leaf, so it mustn't look at that leaf's siblings.
fn try_clicks_among_many_siblings() {
  Console.print("flat, with only its last leaf checked")
  var tree = load_tree(:flat)
  tree.check(id_of(node_count - 1))
  run_stage("toggle a leaf", node_count, _ => tree.toggle(id_of(node_count - 2)))
}

fn main() {
  for shape in Shape.all { try_shape(shape) }
  try_clicks_above_a_large_subtree()
  try_clicks_among_many_siblings()
}
