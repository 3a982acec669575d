// A backup tool chooses its folders, saves the choice as JSON, and restores it.
import json
import tristate { Description, State, Tree }

table box(state: State) -> Str {
  :checked   => "[x]"
  :mixed     => "[-]"
  :unchecked => "[ ]"
}

// allow(may-not-terminate): each call goes one level down a tree that has three.
fn print_folders(tree: Tree<Text>, folders: [Text], indent: Str = "") {
  for folder in folders {
    Console.print("{indent}{box(tree.state(folder))} {folder}")
    print_folders(tree, tree.children(folder), "{indent}    ")
  }
}

fn main() {
  var tree = Tree<Text>.new(["/etc", "/home"])
  tree.check("/home")

  // These arrive checked, like their parent.
  tree.load("/home", ["/home/ann", "/home/bo", "/home/cy"])
  tree.load("/home/bo", ["/home/bo/cache", "/home/bo/mail"])
  tree.clear("/home/bo/cache")

  saved = json.encode(tree.describe())
  Console.print(saved)

  tree.clear("/home")
  tree.apply(json.decode<Description<Text>>(saved))
  print_folders(tree, tree.roots())
}
