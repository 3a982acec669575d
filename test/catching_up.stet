// Times refreshes that add to a mixed node or empty one, in trees of a million nodes. If each took
// as long as describing, a stage would take a minute or more.
import tristate { Tree }
import ./support/stages { ensure, run_stage }

// Each of 2,000 folders has 500 files and a subfolder of two, and one file of each kind is cleared.
fn try_catching_up_after_a_reopen() {
  Console.print("2,000 mixed folders, reopened")
  folders = List.filled_by(2000, n => "r/{n}")
  var tree = Tree<Text>.new(["r"])
  tree.check("r")
  tree.load("r", folders)
  for folder in folders {
    tree.load(folder, List.filled_by(500, n => "{folder}/{n}") + ["{folder}/sub"])
    tree.load("{folder}/sub", ["{folder}/sub/0", "{folder}/sub/1"])
    tree.clear("{folder}/0")
    tree.clear("{folder}/sub/0")
  }

  description = tree.describe()
  ensure(description.size == 4001, "it has 4,001 marks")
  tree = Tree<Text>.reopen(tree.save())
  parents = folders + folders.map(folder => "{folder}/sub")
  run_stage("add a file to each folder and subfolder", parents.size, at => {
    file = "{parents[at]}/new"
    tree.refresh(parents[at], tree.children(parents[at]) + [file])
    ensure(tree.state(file) == :checked, "the new file is checked")
  })

  ensure(tree.describe() == description, "it has the same description")
}

fn main() { try_catching_up_after_a_reopen() }
