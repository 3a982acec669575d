#!/bin/sh
# Releases and runs a program that adds this package, as a user would. A user's release checks the
# package's generic code again for their ids, so it can fail when all the checks here pass.
set -eu

package=$PWD
project=$(mktemp -d)
trap 'rm -rf "$project"' EXIT
cd "$project"
stet new . tool empty
stet add "$package" local/tristate

# The program is the README's example, followed by every call on ids of the user's own type.
sed -n '/^```stet$/,/^```$/p' "$package/README.md" | sed '/^```/d; s/^fn main/fn readme/' >src/main.stet
cat >>src/main.stet <<'END'

data Territory { country: Text, region: Int }
Territory is Ordered

fn territories() {
  sweden = Territory { country: "se", region: 0 }
  north = Territory { country: "se", region: 1 }
  var tree = Tree<Territory>.new([sweden])
  tree.load(sweden, [north, Territory { country: "se", region: 2 }])
  tree.toggle(north)
  tree.apply(tree.describe())
  Console.print("{tree.roots().size} {tree.children(sweden).size} {tree.has(north)} {tree.state(sweden)}")
}

fn main() {
  readme() catch _ { panic("the README's example failed") }
  territories() catch _ { panic("a call on territories failed") }
}
END

stet release
out/main >printed
diff - printed <<'END'
mixed
include /home
exclude /home/bo
checked
1 2 true mixed
END

# A program may ask for a proof that it ends, and that covers the package's loops too.
mv src/main.stet program
printf 'must terminate\n\n' | cat - program >src/main.stet
stet release
