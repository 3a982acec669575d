import tristate { Description, Tree }

// Four home folders, all checked but one. The description is "exclude bo, include home".
pub fn homes() -> Tree<Text> {
  var tree = Tree<Text>.new(["etc", "home"])
  tree.load("home", ["ann", "bo", "cy", "di"])
  tree.check("home")
  tree.clear("bo")
  tree
}

// Two regions with their states, of which ny has two accounts. Nothing is checked.
pub fn territories() -> Tree<Text> {
  var tree = Tree<Text>.new(["east", "west"])
  tree.load("east", ["ny", "nj", "ct"])
  tree.load("west", ["ca", "wa"])
  tree.load("ny", ["acme", "bolt"])
  tree
}

// Writes out every node and its box, as in "[ ]etc [-]home([x]ann [ ]bo)".
pub fn drawn(tree: Tree<Text>) -> Text { drawn_from(tree, tree.roots()) }

fn drawn_from(tree: Tree<Text>, ids: [Text]) -> Text {
  ids
    .map(id => {
      box = match tree.state(id) {
        :checked => "[x]"
        :mixed => "[-]"
        :unchecked => "[ ]"
      }

      children = tree.children(id)
      if children.is_empty() { "{box}{id}" } else { "{box}{id}({drawn_from(tree, children)})" }
    })
    .join(" ")
}

// Writes out the description, as in "exclude bo, include home".
pub fn described(tree: Tree<Text>) -> Text {
  tree.describe().map((id, mark) => "{mark} {id}").join(", ")
}
