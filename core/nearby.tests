import random

// Spare roots make the tree larger, so the search goes on for longer before it gives up.
test "each node gets the same answer as from all the marks" (seed: u64, spare_roots: u8) {
  var rng = random.new(seed), selection = Selection.new(1 + Int(spare_roots))
  var leaves: List<Size> = [0]
  for _ in 0..rng.below(40) {
    parent = leaves.swap_remove(rng.below(leaves.size))
    first = selection.shape.size()
    selection.add_children(parent, 1 + rng.below(4), is_checked: false)
    for child in first..selection.shape.size() { leaves.push(child) }
  }

  for leaf in leaves { selection.set(leaf, rng.below(2) == 0) }
  for node, is_included in included_nodes(selection.shape, fewest_marks(selection)) {
    expect is_included_by_fewest(selection, node) == is_included
  }
}
