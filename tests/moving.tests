// The rules for which nodes are listed, and so can take a move, are tested in listing.tests.
import tristate { Mark, MoveProblem, Tree }
import ./helpers { described, drawn, homes, territories }

// Where a node goes, and what the boxes then show.

test "a node goes last under its new parent, with its state and everything beneath it" {
  var tree = territories()
  tree.check("ny")
  tree.move("ny", "west")
  expect drawn(tree) == "[ ]east([ ]nj [ ]ct) [-]west([ ]ca [ ]wa [x]ny([x]acme [x]bolt))"
  expect described(tree) == "include ny"
}

test "a node that moves within its own list goes last" {
  var tree = territories()
  tree.check("acme")
  tree.move("ny", "east")
  tree.move("east", none)
  expect drawn(tree) == "[ ]west([ ]ca [ ]wa) [-]east([ ]nj [ ]ct [-]ny([x]acme [ ]bolt))"
}

test "a node can move to the top level, and a root can leave it" {
  var tree = territories()
  tree.check("acme")
  tree.move("ny", none)
  expect drawn(tree) == "[ ]east([ ]nj [ ]ct) [ ]west([ ]ca [ ]wa) [-]ny([x]acme [ ]bolt)"
  expect described(tree) == "include acme"
  tree.move("west", "east")
  expect drawn(tree) == "[ ]east([ ]nj [ ]ct [ ]west([ ]ca [ ]wa)) [-]ny([x]acme [ ]bolt)"
  expect described(tree) == "include acme"
}

test "a node can move under one that was loaded after it" {
  var tree = territories()
  tree.load("ca", ["la", "sf"])
  tree.check("acme")
  tree.move("east", "ca")
  expect described(tree) == "include acme"
  expect drawn(Tree<Text>.reopen(tree.save()))
    == "[-]west([-]ca([ ]la [ ]sf [-]east([-]ny([x]acme [ ]bolt) [ ]nj [ ]ct)) [ ]wa)"

  tree.apply(Map.of_pairs([("ca", Mark.include)]))
  expect tree.state("bolt") == :checked and described(tree) == "include ca"
  tree.refresh("west", ["wa"])
  expect drawn(tree) == "[ ]west([ ]wa)" and not tree.has("bolt")
}

test "a node doesn't inherit from its new parent" {
  var tree = territories()
  tree.check("west")
  tree.move("nj", "west")
  expect tree.state("nj") == :unchecked and tree.state("west") == :mixed
  expect described(tree) == "include ca, include wa"
}

test "a listed leaf shows the node that moves under it, whatever it showed before" {
  var tree = territories()
  for id in ["ca", "wa"] { tree.load(id, []) }
  tree.check("acme")
  tree.check(each("ca", "wa"))
  tree.move("acme", "ca")
  tree.move("bolt", "wa")
  expect drawn(tree) == "[ ]east([ ]ny [ ]nj [ ]ct) [-]west([x]ca([x]acme) [ ]wa([ ]bolt))"
}

test "the old parent shows the children that it has left" {
  var tree = territories()
  tree.check("east")
  tree.clear("ct")
  expect described(tree) == "include nj, include ny"
  tree.move("ct", "west")
  expect drawn(tree) == "[x]east([x]ny([x]acme [x]bolt) [x]nj) [ ]west([ ]ca [ ]wa [ ]ct)"
  expect described(tree) == "include east"
}

test "marks follow the tree, so a node that leaves an included parent needs no exclusion" {
  var tree = homes()
  tree.move("bo", none)
  expect tree.state("bo") == :unchecked and described(tree) == "include home"
}

// How other calls treat a node that has moved.

test "other calls treat a node as belonging where it now is" {
  var tree = territories()
  tree.check("acme")
  tree.move("ny", "west")
  tree.clear("east")
  expect tree.state("acme") == :checked

  tree = each(tree, Tree<Text>.reopen(tree.save()))
  expect tree.refresh("east", ["nj", "ct", "ny"]) fails :duplicate("ny")
  tree.check("west")
  expect tree.state("bolt") == :checked
}

test "a node that has moved is saved where it now is" {
  var tree = territories()
  tree.check("acme")
  tree.move("ny", "west")
  expect drawn(Tree<Text>.reopen(tree.save()))
    == "[ ]east [-]west([ ]ca [ ]wa [-]ny([x]acme [ ]bolt))"
}

test "a new child follows the marks above where its parent now is" {
  var tree = territories()
  tree.check("west")
  tree.check("acme")
  var swapped = copy tree

  tree.move("ny", "west")
  tree.refresh("ny", ["acme", "bolt", "core"])
  expect tree.state("core") == :checked and described(tree) == "exclude bolt, include west"

  swapped.refresh("ny", ["acme", "bolt", "core"])
  swapped.move("ny", "west")
  expect swapped.state("core") == :unchecked
  expect described(swapped) == "include acme, include ca, include wa"
}

// Parents that a move leaves empty.

test "a parent that loses its only child keeps its box, and can be loaded" {
  var tree = territories()
  tree.check("ny")
  tree.move("acme", "west")
  tree.move("bolt", "west")
  tree.load("ny", ["core"])
  expect drawn(tree) == "[-]east([x]ny([x]core) [ ]nj [ ]ct) [-]west([ ]ca [ ]wa [x]acme [x]bolt)"
}

test "a mixed parent that loses its only child is unchecked" {
  var tree = territories()
  tree.refresh("east", ["ny"])
  tree.load("bolt", ["b1", "b2"])
  tree.check("ny")
  tree.clear("b1")
  before = drawn(tree)
  tree.move("ny", "east")  // Here it doesn't lose it.
  expect drawn(tree) == before
  tree.move("ny", none)
  expect drawn(tree) == "[ ]east [ ]west([ ]ca [ ]wa) [-]ny([x]acme [-]bolt([ ]b1 [x]b2))"
}

test "an emptied region keeps its last child's box, until another node moves in" {
  var tree = territories()
  tree.check("ny")
  for id in ["nj", "ct", "ny"] { tree.move(id, "west") }
  expect tree.children("east").is_empty() and tree.state("east") == :checked
  expect described(tree) == "include east, include ny"
  tree.move("nj", "east")
  expect tree.state("east") == :unchecked and described(tree) == "include ny"
}

test "an empty node that's visited keeps the box of the node that moved through it" {
  var tree = territories()
  tree.load("ca", [])
  tree.check("nj")
  tree.move("nj", "ca")
  tree.move("nj", "east")
  expect tree.children("east") == ["ny", "ct", "nj"]
  expect tree.children("ca").is_empty() and tree.state("ca") == :checked
  expect described(tree) == "include ca, include nj"
}

test "a move that empties a region can be taken back" {
  var tree = Tree<Text>.new(["r"])
  tree.load("r", ["a", "b", "c", "east"])
  tree.load("east", ["ny"])
  tree.load("ny", ["acme", "bolt"])
  tree.check("r")
  tree.clear("bolt")
  tree.move("ny", none)
  expect described(tree) == "include acme, exclude east, include r"
  tree.move("ny", "east")
  expect tree.state("east") == :mixed and described(tree) == "exclude bolt, include r"
}

// Moves that are refused.

test "a move that names an unknown node is refused" {
  var tree = territories()
  expect tree.move("zed", "west") fails :unknown("zed")
  expect tree.move("ny", "zed") fails :unknown("zed")
  expect tree.move("yon", "zed") fails :unknown("yon")
  expect tree.move("zed", none) fails :unknown("zed")
  expect drawn(tree) == drawn(territories())
}

test "a node can't move beneath itself" {
  var tree = territories()
  expect tree.move("east", each("east", "ny", "acme")) fails :beneath_itself("east")
  expect tree.move("acme", "acme") fails :beneath_itself("acme")
  expect drawn(tree) == drawn(territories())
}

test "moves don't drop the checked children of a node that hasn't loaded" {
  var tree = territories()
  tree.check("west")
  tree.check("ny")
  tree = Tree<Text>.reopen(tree.save())  // west now stands for ca and wa.
  for id in ["ny", "nj"] { expect tree.move(id, "west") fails :not_loaded("west") }
  expect described(tree) == "include ny, include west"

  tree.load("west", ["ca", "wa"])
  for id in ["ny", "nj"] { tree.move(id, "west") }
  expect tree.state("ca") == :checked and tree.state("wa") == :checked
  expect described(tree) == "exclude nj, include west"
}

test "a move can't check or clear a leaf that isn't listed" {
  var tree = territories()
  tree.check("acme")
  tree.check("west")
  tree = Tree<Text>.reopen(tree.save())  // west now stands for ca and wa.
  before = drawn(tree)
  expect tree.move(each("bolt", "ny"), "west") fails :not_loaded("west")
  expect tree.move(each("acme", "ny"), "nj") fails :not_loaded("nj")
  expect drawn(tree) == before

  tree.load("west", ["ca", "wa"])
  tree.move("bolt", "west")
  expect described(tree) == "include ca, include ny, include wa"
}

test "a move's problem names its node" {
  expect "{MoveProblem<Int>.unknown(7)}" == "node 7 isn't in the tree"
  expect "{MoveProblem<Int>.beneath_itself(7)}" == "node 7 would be beneath itself"
  expect "{MoveProblem<Int>.not_loaded(7)}" == "node 7's children haven't been loaded"
}
