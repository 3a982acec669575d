import tristate { Tree }
import ./helpers { described, drawn, homes }

test "children stay, leave and arrive, in the new list's order" {
  var tree = homes()
  tree.load("ann", ["a1", "a2"])
  tree.load("cy", ["c1"])
  tree.refresh("home", ["ed", "di", "bo", "ann"])
  expect drawn(tree) == "[ ]etc [-]home([x]ed [x]di [ ]bo [x]ann([x]a1 [x]a2))"
  expect tree.state("cy") fails :unknown("cy")
  expect tree.state("c1") fails :unknown("c1")
  expect described(tree) == "exclude bo, include home"
}

test "a child that comes back is new" {
  var tree = homes()
  tree.refresh("home", ["ann", "cy", "di"])
  expect tree.state("home") == :checked and described(tree) == "include home"
  tree.refresh("home", ["ann", "bo", "cy", "di"])
  expect tree.state("bo") == :checked
}

test "refreshing a reopened node with only its first page forgets its exclusions" {
  var tree = Tree<Text>.new(["home"])
  tree.load("home", ["ann", "bo", "cy", "di"])
  tree.check("home")
  tree.clear("bo")
  tree = Tree<Text>.reopen(tree.save())
  tree.refresh("home", ["ann"])
  tree.refresh("home", ["ann", "bo", "cy", "di"])
  expect tree.state("bo") == :checked and described(tree) == "include home"
}

test "a child that's renamed is new, and forgets its exclusion" {
  var tree = homes()
  tree.refresh("home", ["ann", "bob", "cy", "di"])
  expect tree.state("bob") == :checked and described(tree) == "include home"
}

fn nested() -> Tree<Text> {
  var tree = Tree<Text>.new(["r"])
  tree.load("r", ["a", "b", "c", "f"])
  tree.load("f", ["x", "y"])
  tree
}

test "a new child of a mixed node follows a mark above it" {
  var tree = nested()
  tree.check("r")
  tree.clear("y")
  expect described(tree) == "include r, exclude y"
  tree.refresh("f", ["x", "y", "z"])
  expect tree.state("z") == :checked
}

test "a new child of a mixed node is unchecked if no mark is above it" {
  var tree = nested()
  tree.check("x")
  expect described(tree) == "include x"
  tree.refresh("f", ["x", "y", "z"])
  expect tree.state("z") == :unchecked
}

test "the order of two refreshes can decide whether a new child is checked" {
  var tree = nested()
  tree.check("r")
  tree.clear("y")
  var swapped = copy tree

  tree.refresh("f", ["x", "y", "z"])
  tree.refresh("r", ["f"])
  expect tree.state("z") == :checked and described(tree) == "include x, include z"

  swapped.refresh("r", ["f"])
  swapped.refresh("f", ["x", "y", "z"])
  expect swapped.state("z") == :unchecked and described(swapped) == "include x"
}

test "a new child goes by the marks from before its siblings left" {
  var tree = homes()
  tree.refresh("home", ["bo", "ed"])
  expect drawn(tree) == "[ ]etc [-]home([ ]bo [x]ed)"
}

test "a mixed node that's emptied is checked if it was included, and can be loaded" {
  var tree = homes()
  tree.refresh("home", [])
  expect drawn(tree) == "[ ]etc [x]home" and described(tree) == "include home"
  tree.load("home", ["bo"])
  expect drawn(tree) == "[ ]etc [x]home([x]bo)"
}

test "a mixed node that's emptied is unchecked if it wasn't included" {
  var tree = homes()
  tree.clear("cy")
  tree.clear("di")
  expect described(tree) == "include ann"
  tree.refresh("home", [])
  expect drawn(tree) == "[ ]etc [ ]home" and tree.describe().is_empty()
}

test "the top level can be refreshed, and a new root is unchecked" {
  var tree = homes()
  tree.check("etc")
  tree.refresh_roots(["srv", "home"])
  expect drawn(tree) == "[ ]srv [-]home([x]ann [ ]bo [x]cy [x]di)"
  expect tree.state("etc") fails :unknown("etc")
  expect described(tree) == "exclude bo, include home"

  tree.refresh_roots([])
  expect tree.roots().is_empty() and tree.describe().is_empty() and not tree.has("ann")
}

test "a refresh that's refused changes nothing" {
  var tree = homes()
  tree.load("ann", ["a1", "a2"])
  before = drawn(tree)
  expect tree.refresh("zed", ["ed"]) fails :unknown("zed")
  expect tree.refresh("home", ["ed", "ed"]) fails :duplicate("ed")
  expect tree.refresh("home", ["bo", "bo"]) fails :duplicate("bo")
  expect tree.refresh("home", ["ann", "etc"]) fails :duplicate("etc")
  expect tree.refresh("home", ["bo", "a1"]) fails :duplicate("a1")
  expect tree.refresh("home", ["home"]) fails :duplicate("home")
  expect tree.refresh_roots(["etc", "bo"]) fails :duplicate("bo")
  expect drawn(tree) == before and not tree.has("ed")
}

test "refreshing a leaf is the same as loading it" {
  var loaded = homes(), refreshed = homes()
  leaf = each("etc", "ann", "bo")
  children = List.filled_by(each(0..=2), n => "x{n}")
  loaded.load(leaf, children)
  refreshed.refresh(leaf, children)
  expect drawn(refreshed) == drawn(loaded)
}

test "a mark on a node that has left is refused" {
  var tree = homes()
  description = tree.describe()
  tree.refresh("home", ["ann"])
  expect tree.apply(description) fails :unknown("bo")
}
