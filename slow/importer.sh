#!/bin/sh
# Releases and runs a program that adds this package, as a user would. A user's release checks the
# package's code again, for their ids and by their rules, so it can fail when all the checks here
# pass. Run this from the project's top. It takes about two minutes the first time.
set -eu

# Users copy the example, and a backup that matches marks by path can't follow a path that has moved.
if grep -n '\.move("/' README.md demo/main.stet; then
  echo "An example moves a node whose id is a path." >&2
  exit 1
fi

package=$PWD
project=$(mktemp -d)
trap 'rm -rf "$project"' EXIT
cd "$project"
stet new . tool empty
stet add "$package" local/tristate

# Each of the README's examples is a whole program, and is followed by what it prints.
mkdir examples
awk '
  /^```stet$/ { count++; file = "examples/" count ".program"; next }
  /^```text$/ { file = "examples/" count ".printed"; next }
  /^```$/ { file = "" }
  file { print >file }
' "$package/README.md"
numbers=$(seq "$(grep -c '^```stet$' "$package/README.md")")
test -n "$numbers"

# Each runs as it's shown, and then becomes a module of the one program that's released.
for n in $numbers; do
  cp "examples/$n.program" src/main.stet
  stet run src/main.stet >printed
  diff "examples/$n.printed" printed

  sed 's/^fn main/pub fn run/' src/main.stet >"src/example$n.stet"
  echo "import ./example$n" >>program
  cat "examples/$n.printed" >>expected
done

# That program also makes every call on ids of the user's own type.
echo '1 2 true mixed' >>expected
cat >>program <<END
import local/tristate { Tree }

data Territory { country: Text, region: Int }
Territory is Ordered

fn territories() {
  sweden = Territory { country: "se", region: 0 }
  north = Territory { country: "se", region: 1 }
  var tree = Tree<Territory>.new([sweden])
  tree.load(sweden, [north, Territory { country: "se", region: 2 }])
  tree.toggle(north)
  tree.apply(tree.describe())
  tree = Tree<Territory>.reopen(tree.save())
  tree.refresh(sweden, [Territory { country: "se", region: 3 }, north])
  tree.refresh_roots([sweden])
  tree.move(north, none)
  tree.move(north, sweden)
  Console.print("{tree.roots().size} {tree.children(sweden).size} {tree.has(north)} {tree.state(sweden)}")
}

fn main() -> u8 {
$(for n in $numbers; do echo "  example$n.run() catch _ { return 1 }"; done)
  territories() catch _ { return 2 }
  0
}
END

# Releases and runs the program with these lines at its top.
try_under() {
  printf '%s\n' "$@" | cat - program >src/main.stet
  stet release
  out/main >printed
  diff expected printed
}

try_under

# These cover the package's code too, so the user's release has to prove its claims again.
try_under 'must not panic' 'must terminate'
