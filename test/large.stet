// Runs each call on trees of a million nodes, in the shapes that are hardest for it. Work that was
// quadratic would take hours here, and a recursion would overflow the stack.
import tristate { Tree }

const node_count = 1_000_000

// Node 0 is the root, and the nodes after it are dealt out to parents in batches of `width`.
fn even_tree(width: Int) -> Tree<Int> {
  var tree = Tree<Int>.new([0])
  for first in 1..node_count by width {
    count = min(width, node_count - first)
    tree.load((first - 1) / width, List.filled_by(count, offset => first + offset))
  }

  tree
}

fn ensure(holds: Bool, what: Str) {
  if not holds { panic("expected that {what}") }
}

fn try_shape(name: Str, width: Int) {
  started = Clock.monotonic()
  var tree = even_tree(width)
  loaded = Clock.monotonic()

  // Clears every third leaf, one call at a time. A chain's only leaf is cleared.
  tree.check(0)
  first_leaf = (node_count - 1).ceil_div(width)
  for leaf in first_leaf..node_count by 3 { tree.clear(leaf) }
  clicked = Clock.monotonic()

  description = tree.describe()
  described = Clock.monotonic()

  var restored = copy tree
  restored.check(0)
  restored.apply(description)
  applied = Clock.monotonic()

  for node in 0..node_count {
    ensure(restored.state(node) == tree.state(node), "it's restored")
  }

  cleared = (node_count - first_leaf).ceil_div(3)
  ensure(description.size <= cleared + 1, "it's no worse than excluding each cleared leaf")
  ensure(described - clicked < 30s, "describing isn't quadratic")
  Console.print(
    "{name}: {description.size} marks, load {(loaded - started).ms()} ms, "
      + "clicks {(clicked - loaded).ms()} ms, describe {(described - clicked).ms()} ms, "
      + "restore {(applied - described).ms()} ms"
  )
}

fn main() {
  try_shape("chain", 1)
  try_shape("binary", 2)
  try_shape("bushy", 30)
  try_shape("flat", node_count)
}
