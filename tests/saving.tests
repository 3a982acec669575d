import bytes
import codec
import json
import tristate { Branch, Damage, Saved, Tree }
import ./helpers { described, drawn, homes, territories }

fn reopened(text: Str) -> Tree<Text> { Tree<Text>.reopen(json.decode<Saved<Text>>(text)) }

test "a tree reopens with just its top level and the children of mixed nodes" {
  var original = homes()
  original.load("ann", ["a1", "a2"])
  original.load("etc", ["hosts"])

  var tree = reopened(json.encode(original.save()))
  expect drawn(tree) == "[ ]etc [-]home([x]ann [ ]bo [x]cy [x]di)"
  expect not tree.has("a1") and not tree.has("hosts")
  expect described(tree) == "exclude bo, include home"

  tree.refresh("home", ["ann", "bo", "di", "ed"])
  expect tree.state("ed") == :checked
  tree.load("ann", ["a3"])
  expect tree.state("a3") == :checked
}

test "a tree can be saved as bytes, and so can an empty one" {
  tree = each(homes(), Tree<Text>.new([]))
  saved = bytes.try_decode<Saved<Text>>(bytes.encode(tree.save())) else panic("it reads back")
  expect drawn(Tree<Text>.reopen(saved)) == drawn(tree)
}

// A round trip would still pass if a change to Saved made the files on users' disks unreadable.
test "a tree that was saved earlier keeps its meaning" {
  text = `{"roots":["etc","home"],"branches":[{"parent":"home","children":["ann","bo","cy","di"]}],"checked":["ann","cy","di"]}`
  expect json.encode(homes().save()) == text
  expect drawn(reopened(text)) == drawn(homes())

  saved = codec.from_hex(
    "830607d76f5f7ba10230167bae44686f6d656443616e6e42626f4263794264696343616e6e426379426469624365746344686f6d65"
  ) else panic("it's hex")
  expect bytes.try_decode<Saved<Text>>(saved) == homes().save()
}

test "an empty node is saved as a leaf, and a node that has moved is saved after its parent" {
  var tree = territories()
  for id in ["ca", "wa"] { tree.load(id, []) }
  for id in ["ca", "acme"] { tree.check(id) }
  tree.move("ny", "west")
  expect json.encode(tree.save())
    == `{"roots":["east","west"],"branches":[{"parent":"west","children":["ca","wa","ny"]},{"parent":"ny","children":["acme","bolt"]}],"checked":["ca","acme"]}`
}

fn reopen(roots: [Int], branches: [(Int, List<Int>)], checked: [Int]) -> Tree<Int> {
  Tree<Int>.reopen(Saved {
    roots,
    branches: branches.map(((parent, children)) => Branch { parent, children }),
    checked,
  })
}

test "saved data with an id twice is refused" {
  expect reopen([1, 1], [], []) fails :duplicate(1)
  expect reopen([1], [], [1, 1]) fails :duplicate(1)
  expect reopen([1], [(1, [2, 3, 2])], [3]) fails :duplicate(2)
  expect reopen([1], [(1, [2, 1])], [2]) fails :duplicate(1)
  expect reopen([1, 2], [(1, [3, 4]), (2, [4, 5])], [4]) fails :duplicate(4)
  expect reopen([1], [(1, [2, 3]), (1, [4, 5])], [2]) fails :duplicate(1)
}

test "saved data with a node that has no place in the tree is refused" {
  expect reopen([1], [], [2]) fails :unknown(2)
  expect reopen([1], [(2, [3, 4])], [3]) fails :unknown(2)
  expect reopen([], [(1, [2, 3]), (2, [1, 4])], [3]) fails :unknown(1)  // This is a cycle.
}

test "saved data with a box that would lie is refused" {
  expect reopen([1], [(1, [2, 3])], []) fails :wrong_state(1)
  expect reopen([1], [(1, [2, 3])], [2, 3]) fails :wrong_state(1)
  expect reopen([1], [(1, [2, 3])], [1]) fails :wrong_state(1)
  expect reopen([1], [(1, [2])], [2, 1]) fails :wrong_state(1)
  expect reopen([1], [(1, [])], []) fails :wrong_state(1)
  expect reopen([1], [(1, []), (1, [2, 3])], [2]) fails :wrong_state(1)
}

test "a file that's cut short or lacks a part isn't read as a smaller tree" {
  text = json.encode(homes().save())
  for size in 0..text.size { expect json.try_decode<Saved<Text>>(text[..size]) is none }
  expect json.try_decode<Saved<Text>>(`{"roots":["etc"],"branches":[]}`) is none
  expect json.try_decode<Saved<Text>>(`{"roots":["etc"],"branches":[],"checked":null}`) is none

  encoded = bytes.encode(homes().save())
  for size in 0..encoded.size {
    expect bytes.try_decode<Saved<Text>>(encoded[..size]) is none
  }
}

// Ids are few, so that they collide.
type Few = Int where 0 <= it <= 5

test "any data is either refused, or is what its tree would save" (
  roots: List<Few>,
  branches: List<(Few, List<Few>)>,
  checked: List<Few>,
) {
  ints = branches.map(((parent, children)) => (Int(parent), children.map(id => Int(id))))
  tree = reopen(roots.map(id => Int(id)), ints, checked.map(id => Int(id))) catch _ { return }
  saved = tree.save()
  expect saved.roots == roots and saved.checked.sorted() == checked.sorted()
  expect saved.branches.map(branch => (branch.parent, branch.children)).sorted() == ints.sorted()
}

test "damage names its node" {
  expect "{Damage<Int>.duplicate(7)}" == "the saved tree has node 7 twice"
  expect "{Damage<Int>.unknown(7)}" == "the saved tree has no place for node 7"
  expect "{Damage<Int>.wrong_state(7)}" == "the saved tree's node 7 doesn't show its children"
}
