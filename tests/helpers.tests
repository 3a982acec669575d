import tristate { Description, Tree }

// Tree T of the ticket, whose description is "exclude bo, include home".
pub fn homes() -> Tree<Text> {
  var tree = Tree<Text>.new(["etc", "home"])
  tree.load("home", ["ann", "bo", "cy", "di"])
  tree.check("home")
  tree.clear("bo")
  tree
}

// Writes out every node and its box, as in "[ ]etc [-]home([x]ann [ ]bo)".
pub fn drawn(tree: Tree<Text>) -> Text { drawn_from(tree, tree.roots()) }

fn drawn_from(tree: Tree<Text>, ids: [Text]) -> Text {
  ids
    .map(id => {
      box = match tree.state(id) {
        :checked => "[x]"
        :mixed => "[-]"
        :unchecked => "[ ]"
      }

      children = tree.children(id)
      if children.is_empty() { "{box}{id}" } else { "{box}{id}({drawn_from(tree, children)})" }
    })
    .join(" ")
}

// Writes out the description, as in "exclude bo, include home".
pub fn described(tree: Tree<Text>) -> Text {
  tree.describe().map((id, mark) => "{mark} {id}").join(", ")
}
