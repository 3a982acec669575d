// Tests which nodes are listed. That only shows in whether another node can move under one.
import tristate { Mark, Tree }
import ./helpers { described, drawn, territories }

// How a node becomes listed.

test "a node has to be listed even if it shows the same, and an empty list will do" {
  var tree = Tree<Text>.new(["east", "west"])
  tree.load("east", ["ny", "nj", "ct"])
  expect tree.move("ny", "west") fails :not_loaded("west")
  expect tree.move("west", "west") fails :beneath_itself("west")
  expect tree.move("zed", "west") fails :unknown("zed")

  tree.load("west", [])
  tree.move("ny", "west")
  tree.check("ny")
  expect described(tree) == "include west"
}

test "a node can move into a new region, once that's listed as empty" {
  var tree = territories()
  tree.check("acme")
  tree.refresh_roots(["east", "west", "north"])
  expect tree.move("ny", "north") fails :not_loaded("north")
  tree.refresh("north", [])
  tree.move("ny", "north")
  expect tree.state("north") == :mixed and tree.state("east") == :unchecked
  expect described(tree) == "include acme"
}

test "a load or a refresh that's refused doesn't list its node" {
  var tree = territories()
  expect tree.load("ca", ["ny"]) fails :duplicate("ny")
  expect tree.refresh("ca", ["ny"]) fails :duplicate("ny")
  expect tree.move("nj", "ca") fails :not_loaded("ca")
}

test "a node that was reopened as mixed stays listed when its children move away" {
  var tree = territories()
  tree.check("acme")
  tree = Tree<Text>.reopen(tree.save())
  for id in ["bolt", "acme"] { tree.move(id, none) }
  expect tree.children("ny").is_empty() and tree.state("ny") == :checked
  tree.move("nj", "ny")
  expect drawn(tree) == "[ ]east([ ]ny([ ]nj) [ ]ct) [ ]west [ ]bolt [x]acme"
  expect described(tree) == "include acme"
}

// What doesn't change whether a node is listed.

test "a node stays listed when its children leave, and when it moves" {
  var tree = territories()
  tree.refresh("ny", [])
  tree.move("ny", "west")
  tree.move("nj", "ny")
  expect drawn(tree) == "[ ]east([ ]ct) [ ]west([ ]ca [ ]wa [ ]ny([ ]nj))"
}

test "a node stays listed, or not, however many others come and go" {
  var tree = territories()
  tree.load("ca", [])
  if each(false, true) { tree.check("ca") }
  west = tree.state("west")
  for round in 0..1000 { tree.refresh("ny", ["a{round}", "b{round}"]) }
  expect tree.state("west") == west
  expect tree.move("nj", "wa") fails :not_loaded("wa")
  tree.clear("ca")
  tree.move("nj", "ca")
  expect tree.children("ca") == ["nj"]
}

test "applying a description doesn't change which nodes are listed" {
  var tree = territories()
  tree.load("ca", [])
  tree.apply(Map.of_pairs([("west", Mark.include)]))
  expect tree.move("nj", "wa") fails :not_loaded("wa")
  tree.move("nj", "ca")
  expect tree.state("ca") == :unchecked and described(tree) == "include wa"
}

// How a node stops being listed.

test "a leaf isn't listed after reopening" {
  var tree = territories()
  tree.load("ca", [])
  tree.check("wa")
  tree = Tree<Text>.reopen(tree.save())
  expect tree.move("wa", "ca") fails :not_loaded("ca")
}

test "a node that has come back isn't listed" {
  var tree = territories()
  tree.load("ca", [])
  tree.refresh("west", ["wa"])
  tree.refresh("west", ["ca", "wa"])
  expect tree.move("wa", "ca") fails :not_loaded("ca")
}
