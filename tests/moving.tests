import tristate { Mark, MoveProblem, Tree }
import ./helpers { described, drawn, homes, territories }

test "a node goes last under its new parent, with its state and everything beneath it" {
  var tree = territories()
  tree.check("ny")
  tree.move("ny", "west")
  expect drawn(tree) == "[ ]east([ ]nj [ ]ct) [-]west([ ]ca [ ]wa [x]ny([x]acme [x]bolt))"
  expect described(tree) == "include ny"
}

test "the old parent shows the children that it has left" {
  var tree = territories()
  tree.check("east")
  tree.clear("ct")
  expect described(tree) == "include nj, include ny"
  tree.move("ct", "west")
  expect drawn(tree) == "[x]east([x]ny([x]acme [x]bolt) [x]nj) [ ]west([ ]ca [ ]wa [ ]ct)"
  expect described(tree) == "include east"
}

test "marks follow the tree, so a node that leaves an included parent needs no exclusion" {
  var tree = homes()
  tree.move("bo", none)
  expect tree.state("bo") == :unchecked and described(tree) == "include home"
}

test "a node doesn't inherit from its new parent" {
  var tree = territories()
  tree.check("west")
  tree.move("nj", "west")
  expect tree.state("nj") == :unchecked and tree.state("west") == :mixed
  expect described(tree) == "include ca, include wa"
}

test "a node can move to the top level, and a root can leave it" {
  var tree = territories()
  tree.check("acme")
  tree.move("ny", none)
  expect drawn(tree) == "[ ]east([ ]nj [ ]ct) [ ]west([ ]ca [ ]wa) [-]ny([x]acme [ ]bolt)"
  expect described(tree) == "include acme"
  tree.move("west", "east")
  expect drawn(tree) == "[ ]east([ ]nj [ ]ct [ ]west([ ]ca [ ]wa)) [-]ny([x]acme [ ]bolt)"
  expect described(tree) == "include acme"
}

test "a node that moves within its own list goes last" {
  var tree = territories()
  tree.check("acme")
  tree.move("ny", "east")
  tree.move("east", none)
  expect drawn(tree) == "[ ]west([ ]ca [ ]wa) [-]east([ ]nj [ ]ct [-]ny([x]acme [ ]bolt))"
}

test "a move that names an unknown node is refused" {
  var tree = territories()
  expect tree.move("zed", "west") fails :unknown("zed")
  expect tree.move("ny", "zed") fails :unknown("zed")
  expect tree.move("yon", "zed") fails :unknown("yon")
  expect tree.move("zed", none) fails :unknown("zed")
  expect drawn(tree) == drawn(territories())
}

test "other calls treat a node as belonging where it now is" {
  var tree = territories()
  tree.check("acme")
  tree.move("ny", "west")
  tree.clear("east")
  expect tree.state("acme") == :checked

  tree = each(tree, Tree<Text>.reopen(tree.save()))
  expect tree.refresh("east", ["nj", "ct", "ny"]) fails :duplicate("ny")
  tree.check("west")
  expect tree.state("bolt") == :checked
}

test "a node that has moved is saved where it now is" {
  var tree = territories()
  tree.check("acme")
  tree.move("ny", "west")
  expect drawn(Tree<Text>.reopen(tree.save()))
    == "[ ]east [-]west([ ]ca [ ]wa [-]ny([x]acme [ ]bolt))"
}

test "a node can move under one that was loaded after it" {
  var tree = territories()
  tree.load("ca", ["la", "sf"])
  tree.check("acme")
  tree.move("east", "ca")
  expect described(tree) == "include acme"
  expect drawn(Tree<Text>.reopen(tree.save()))
    == "[-]west([-]ca([ ]la [ ]sf [-]east([-]ny([x]acme [ ]bolt) [ ]nj [ ]ct)) [ ]wa)"

  tree.apply(Map.of_pairs([("ca", Mark.include)]))
  expect tree.state("bolt") == :checked and described(tree) == "include ca"
  tree.refresh("west", ["wa"])
  expect drawn(tree) == "[ ]west([ ]wa)" and not tree.has("bolt")
}

test "a node can't move beneath itself" {
  var tree = territories()
  expect tree.move("east", each("east", "ny", "acme")) fails :beneath_itself("east")
  expect tree.move("acme", "acme") fails :beneath_itself("acme")
  expect drawn(tree) == drawn(territories())
}

test "moves don't drop the checked children of a node that hasn't loaded" {
  var tree = territories()
  tree.check("west")
  tree.check("ny")
  tree = Tree<Text>.reopen(tree.save())  // west now stands for ca and wa.
  for id in ["ny", "nj"] { expect tree.move(id, "west") fails :not_loaded("west") }
  expect described(tree) == "include ny, include west"

  tree.load("west", ["ca", "wa"])
  for id in ["ny", "nj"] { tree.move(id, "west") }
  expect tree.state("ca") == :checked and tree.state("wa") == :checked
  expect described(tree) == "exclude nj, include west"
}

test "a node has to be listed even if it shows the same, and an empty list will do" {
  var tree = Tree<Text>.new(["east", "west"])
  tree.load("east", ["ny", "nj", "ct"])
  expect tree.move("ny", "west") fails :not_loaded("west")
  expect tree.move("west", "west") fails :beneath_itself("west")
  expect tree.move("zed", "west") fails :unknown("zed")

  tree.load("west", [])
  tree.move("ny", "west")
  tree.check("ny")
  expect described(tree) == "include west"
}

test "a load or a refresh that's refused doesn't list its node" {
  var tree = territories()
  expect tree.load("ca", ["ny"]) fails :duplicate("ny")
  expect tree.refresh("ca", ["ny"]) fails :duplicate("ny")
  expect tree.move("nj", "ca") fails :not_loaded("ca")
}

test "a node stays listed, or not, however many others come and go" {
  var tree = territories()
  tree.load("ca", [])
  if each(false, true) { tree.check("ca") }
  west = tree.state("west")
  for round in 0..1000 { tree.refresh("ny", ["a{round}", "b{round}"]) }
  expect tree.state("west") == west
  expect tree.move("nj", "wa") fails :not_loaded("wa")
  tree.clear("ca")
  tree.move("nj", "ca")
  expect tree.children("ca") == ["nj"]
}

test "a leaf isn't listed after reopening" {
  var tree = territories()
  tree.load("ca", [])
  tree.check("wa")
  tree = Tree<Text>.reopen(tree.save())
  expect tree.move("wa", "ca") fails :not_loaded("ca")
}

test "a node that has come back isn't listed" {
  var tree = territories()
  tree.load("ca", [])
  tree.refresh("west", ["wa"])
  tree.refresh("west", ["ca", "wa"])
  expect tree.move("wa", "ca") fails :not_loaded("ca")
}

test "a node stays listed when its children leave, and when it moves" {
  var tree = territories()
  tree.refresh("ny", [])
  tree.move("ny", "west")
  tree.move("nj", "ny")
  expect drawn(tree) == "[ ]east([ ]ct) [ ]west([ ]ca [ ]wa [ ]ny([ ]nj))"
}

test "a move can't check or clear a leaf that isn't listed" {
  var tree = territories()
  tree.check("acme")
  tree.check("west")
  tree = Tree<Text>.reopen(tree.save())  // west now stands for ca and wa.
  before = drawn(tree)
  expect tree.move(each("bolt", "ny"), "west") fails :not_loaded("west")
  expect tree.move(each("acme", "ny"), "nj") fails :not_loaded("nj")
  expect drawn(tree) == before

  tree.load("west", ["ca", "wa"])
  tree.move("bolt", "west")
  expect described(tree) == "include ca, include ny, include wa"
}

test "a listed leaf shows the node that moves under it, whatever it showed before" {
  var tree = territories()
  for id in ["ca", "wa"] { tree.load(id, []) }
  tree.check("acme")
  tree.check(each("ca", "wa"))
  tree.move("acme", "ca")
  tree.move("bolt", "wa")
  expect drawn(tree) == "[ ]east([ ]ny [ ]nj [ ]ct) [-]west([x]ca([x]acme) [ ]wa([ ]bolt))"
}

test "a move that empties a region can be taken back" {
  var tree = Tree<Text>.new(["r"])
  tree.load("r", ["a", "b", "c", "east"])
  tree.load("east", ["ny"])
  tree.load("ny", ["acme", "bolt"])
  tree.check("r")
  tree.clear("bolt")
  tree.move("ny", none)
  expect described(tree) == "include acme, exclude east, include r"
  tree.move("ny", "east")
  expect tree.state("east") == :mixed and described(tree) == "exclude bolt, include r"
}

test "a node can move into a new region, once that's listed as empty" {
  var tree = territories()
  tree.check("acme")
  tree.refresh_roots(["east", "west", "north"])
  expect tree.move("ny", "north") fails :not_loaded("north")
  tree.refresh("north", [])
  tree.move("ny", "north")
  expect tree.state("north") == :mixed and tree.state("east") == :unchecked
  expect described(tree) == "include acme"
}

test "an emptied region keeps its last child's box, until another node moves in" {
  var tree = territories()
  tree.check("ny")
  for id in ["nj", "ct", "ny"] { tree.move(id, "west") }
  expect tree.children("east").is_empty() and tree.state("east") == :checked
  expect described(tree) == "include east, include ny"
  tree.move("nj", "east")
  expect tree.state("east") == :unchecked and described(tree) == "include ny"
}

test "a parent that loses its only child keeps its box, and can be loaded" {
  var tree = territories()
  tree.check("ny")
  tree.move("acme", "west")
  tree.move("bolt", "west")
  tree.load("ny", ["core"])
  expect drawn(tree) == "[-]east([x]ny([x]core) [ ]nj [ ]ct) [-]west([ ]ca [ ]wa [x]acme [x]bolt)"
}

test "a mixed parent that loses its only child is unchecked" {
  var tree = territories()
  tree.refresh("east", ["ny"])
  tree.load("bolt", ["b1", "b2"])
  tree.check("ny")
  tree.clear("b1")
  before = drawn(tree)
  tree.move("ny", "east")  // Here it doesn't lose it.
  expect drawn(tree) == before
  tree.move("ny", none)
  expect drawn(tree) == "[ ]east [ ]west([ ]ca [ ]wa) [-]ny([x]acme [-]bolt([ ]b1 [x]b2))"
}

test "an empty node that's visited keeps the box of the node that moved through it" {
  var tree = territories()
  tree.load("ca", [])
  tree.check("nj")
  tree.move("nj", "ca")
  tree.move("nj", "east")
  expect tree.children("east") == ["ny", "ct", "nj"]
  expect tree.children("ca").is_empty() and tree.state("ca") == :checked
  expect described(tree) == "include ca, include nj"
}

test "applying a description doesn't change which nodes are listed" {
  var tree = territories()
  tree.load("ca", [])
  tree.apply(Map.of_pairs([("west", Mark.include)]))
  expect tree.move("nj", "wa") fails :not_loaded("wa")
  tree.move("nj", "ca")
  expect tree.state("ca") == :unchecked and described(tree) == "include wa"
}

test "a node that was reopened as mixed stays listed when its children move away" {
  var tree = territories()
  tree.check("acme")
  tree = Tree<Text>.reopen(tree.save())
  for id in ["bolt", "acme"] { tree.move(id, none) }
  expect tree.children("ny").is_empty() and tree.state("ny") == :checked
  tree.move("nj", "ny")
  expect drawn(tree) == "[ ]east([ ]ny([ ]nj) [ ]ct) [ ]west [ ]bolt [x]acme"
  expect described(tree) == "include acme"
}

test "a new child follows the marks above where its parent now is" {
  var tree = territories()
  tree.check("west")
  tree.check("acme")
  var swapped = copy tree

  tree.move("ny", "west")
  tree.refresh("ny", ["acme", "bolt", "core"])
  expect tree.state("core") == :checked and described(tree) == "exclude bolt, include west"

  swapped.refresh("ny", ["acme", "bolt", "core"])
  swapped.move("ny", "west")
  expect swapped.state("core") == :unchecked
  expect described(swapped) == "include acme, include ca, include wa"
}

test "a move's problem names its node" {
  expect "{MoveProblem<Int>.unknown(7)}" == "node 7 isn't in the tree"
  expect "{MoveProblem<Int>.beneath_itself(7)}" == "node 7 would be beneath itself"
  expect "{MoveProblem<Int>.not_loaded(7)}" == "node 7's children haven't been loaded"
}
