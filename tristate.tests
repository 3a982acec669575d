import bytes
import json
import ./tests/helpers { described, drawn }

// home ┬ docs ┬ cv
//      │      ├ notes
//      │      └ taxes
//      ├ music
//      └ photos
// etc
fn folders() -> Tree<Text> {
  var tree = Tree<Text>.new(["home", "etc"])
  tree.load("home", ["docs", "music", "photos"])
  tree.load("docs", ["cv", "notes", "taxes"])
  tree
}

test "nodes keep the order that they were given in" {
  tree = folders()
  expect tree.roots() == ["home", "etc"]
  expect tree.children("home") == ["docs", "music", "photos"]
  expect tree.children("music").is_empty()
  expect tree.has("cv") and not tree.has("tmp")
  expect tree.children("tmp") fails :unknown("tmp")
}

test "long lists of roots and children come back whole" {
  roots = List.filled_by(1000, n => -n)
  children = List.filled_by(1000, n => 1000 - n)
  var tree = Tree<Int>.new(roots)
  tree.load(-500, children)
  expect tree.roots() == roots and tree.children(-500) == children
}

test "roots can't be repeated" { expect Tree<Int>.new([1, 2, 1]) fails :duplicate(1) }

test "a load that's refused changes nothing" {
  var tree = folders()
  expect tree.load("tmp", ["a"]) fails :unknown("tmp")
  expect tree.load("docs", ["a"]) fails :already_loaded("docs")
  expect tree.load("music", ["a", "b", "a"]) fails :duplicate("a")
  expect tree.load("music", ["a", "cv"]) fails :duplicate("cv")
  expect tree.load("music", ["a", "home"]) fails :duplicate("home")  // This would be a cycle.
  expect tree == folders()
}

test "a node that was empty can be loaded again" {
  var tree = folders()
  tree.load("music", [])
  tree.load("music", ["jazz"])
  expect tree.children("music") == ["jazz"]
}

test "a problem names its node" {
  expect "{Problem<Int>.unknown(7)}" == "node 7 isn't in the tree"
  expect "{Problem<Int>.duplicate(7)}" == "node 7 would be in the tree twice"
  expect "{Problem<Int>.already_loaded(7)}" == "node 7 already has its children"
}

test "checking a node checks all that's beneath it, and leaves its ancestors mixed" {
  var tree = folders()
  expect drawn(tree) == "[ ]home([ ]docs([ ]cv [ ]notes [ ]taxes) [ ]music [ ]photos) [ ]etc"
  tree.check("docs")
  expect drawn(tree) == "[-]home([x]docs([x]cv [x]notes [x]taxes) [ ]music [ ]photos) [ ]etc"
}

test "a parent follows its last leaf, in both directions" {
  var tree = folders()
  tree.check("home")
  tree.clear("cv")
  expect drawn(tree) == "[-]home([-]docs([ ]cv [x]notes [x]taxes) [x]music [x]photos) [ ]etc"
  tree.check("cv")
  expect drawn(tree) == "[x]home([x]docs([x]cv [x]notes [x]taxes) [x]music [x]photos) [ ]etc"
  tree.clear("home")
  tree.check("cv")
  tree.clear("cv")
  expect tree == folders()
}

test "a toggle checks a mixed node, and clears a checked one" {
  var tree = folders()
  tree.toggle("cv")
  tree.toggle("docs")
  expect drawn(tree) == "[-]home([x]docs([x]cv [x]notes [x]taxes) [ ]music [ ]photos) [ ]etc"
  tree.toggle("docs")
  expect tree == folders()
}

test "arriving children inherit their parent's state" {
  var tree = folders()
  tree.check("music")
  tree.load("music", ["jazz", "folk"])
  tree.load("photos", ["cats"])
  expect drawn(tree)
    == "[-]home([ ]docs([ ]cv [ ]notes [ ]taxes) [x]music([x]jazz [x]folk) [ ]photos([ ]cats)) [ ]etc"
}

test "an unknown node can't be read or changed" {
  var tree = folders()
  expect tree.state("tmp") fails :unknown("tmp")
  expect tree.check("tmp") fails :unknown("tmp")
  expect tree.clear("tmp") fails :unknown("tmp")
  expect tree.toggle("tmp") fails :unknown("tmp")
  expect tree == folders()
}

fn marked(includes: [Text], excludes: [Text] = []) -> Description<Text> {
  var description = Description<Text>()
  for id in includes { description[id] = :include }
  for id in excludes { description[id] = :exclude }
  description
}

test "the nearest mark decides, and a leaf with none is cleared" {
  var tree = folders()
  tree.check("etc")
  tree.apply(marked(["home", "cv"], ["docs"]))
  expect drawn(tree) == "[-]home([-]docs([x]cv [ ]notes [ ]taxes) [x]music [x]photos) [ ]etc"
  tree.apply(marked([]))
  expect tree == folders()
}

test "a parent shows its leaves, and not its own mark" {
  var tree = folders()
  tree.apply(marked(["docs"], ["cv", "notes", "taxes"]))
  expect tree == folders()
}

test "a description with an unknown node changes nothing" {
  var tree = folders()
  tree.check("etc")
  before = tree
  expect tree.apply(marked(["home"], ["tmp"])) fails :unknown("tmp")
  expect tree == before
}

test "an empty selection needs no marks, and a full one needs one for each root" {
  expect Tree<Text>.new([]).describe().is_empty()
  var tree = folders()
  expect tree.describe().is_empty()
  tree.check("home")
  tree.check("etc")
  expect described(tree) == "include etc, include home"
}

test "an exception is an exclude, and marks come in order of id" {
  var tree = folders()
  tree.check("home")
  tree.clear("cv")
  expect described(tree) == "exclude cv, include home"
}

test "marks come in order of id, however many there are" {
  count = each(3, 199, 200, 5000)
  roots = List.filled_by(count, n => n * 7919 % 10_007)
  var tree = Tree<Int>.new(roots)
  for root in roots { tree.check(root) }
  expect not roots.is_sorted()
  expect tree.describe().keys() == roots.sorted()
}

test "in a tie, a mixed node goes without a mark" {
  var tree = folders()
  tree.check("docs")
  tree.clear("cv")
  expect described(tree) == "include notes, include taxes"
}

test "in a tie beneath an include, a mixed node goes without a mark too" {
  var tree = folders()
  tree.load("etc", ["a", "b", "c", "d"])
  tree.load("a", ["a1", "a2", "a3"])
  tree.check("etc")
  tree.clear("a1")
  tree.clear("a2")
  expect described(tree) == "exclude a1, exclude a2, include etc"
}

test "a mark stays on its node when an only child loads" {
  var tree = folders()
  tree.check("music")
  tree.load("music", ["jazz"])
  expect described(tree) == "include music"
}

test "subtrees count alike, however many leaves they have" {
  var tree = folders()
  tree.load("etc", ["a", "b", "c", "d"])
  tree.load("a", List.filled_by(100, n => "a{n}"))
  tree.check("etc")
  tree.clear("a")
  expect described(tree) == "exclude a, include etc"
}

test "a file that appears later follows the marks, and not the clicks" {
  var earlier = Tree<Text>.new(["docs"]), later = Tree<Text>.new(["docs"])
  earlier.load("docs", ["a", "b", "c", "d", "e"])
  later.load("docs", ["a", "b", "c", "d", "e", "new"])

  for id in ["a", "b", "c", "d"] { earlier.check(id) }
  later.apply(earlier.describe())
  expect drawn(later) == "[-]docs([x]a [x]b [x]c [x]d [ ]e [x]new)"

  earlier.check("docs")
  for id in ["a", "b", "c"] { earlier.clear(id) }
  later.apply(earlier.describe())
  expect drawn(later) == "[-]docs([ ]a [ ]b [ ]c [x]d [x]e [ ]new)"
}

type Territory { country: Text, region: Int }
Territory is Ordered

test "an id can be a record" {
  north = Territory { country: "se", region: 0 }
  south = Territory { country: "es", region: 0 }
  var tree = Tree<Territory>.new([north, south])
  tree.check(north)
  tree.check(south)
  expect tree.describe().keys() == [south, north]
}

test "a description can be saved as bytes" {
  description = marked(["home"], ["cv"])
  expect bytes.try_decode<Description<Text>>(bytes.encode(description)) == description
}

// A round trip would still pass if a change to Mark made the bytes on users' disks unreadable.
test "a description that was saved earlier keeps its meaning" {
  saved: List<u8> = [0x64, 0x41, 0x61, 0xc0, 0x3e, 0x0f, 0x41, 0x62, 0xc0, 0xf2, 0x14]
  expect bytes.try_decode<Description<Text>>(saved) == marked(["a"], ["b"])
}

test "a description whose ids aren't Text is saved in JSON as pairs" {
  description: Description<Int> = Map.of_pairs([(-4, Mark.exclude), (3, Mark.include)])
  saved = `[[-4,"exclude"],[3,"include"]]`
  expect json.encode(description) == saved
  expect json.decode<Description<Int>>(saved) == description
}

test "nodes that have left don't pile up, and clearing them away changes nothing else" {
  var tree = folders()
  tree.check("home")
  tree.clear("cv")
  tree.load("etc", ["hosts"])
  tree.refresh("home", ["photos", "docs", "music"])
  tree.load("music", ["song"])
  before = tree
  node_count = 10
  for n in 0..100 {
    tree.refresh("music", ["song{n}"])
    expect tree.selection.shape.size() <= 2 * node_count
  }

  tree.refresh("music", ["song"])
  expect drawn(tree) == drawn(before) and described(tree) == described(before)

  tree.refresh_roots([])
  expect tree.selection.shape.size() == 0
}
