# Reviews

## 2027-01-06, at c23aea2
One bug found. The program is unchanged.

### Bug: after reopening, two moves drop checked nodes that neither of them names
Take the ticket's tree S: east has ny, nj and ct, west has ca and wa, and ny has acme and bolt.
1. Check west and ny. Save the tree and reopen it. west is a checked leaf, which stands for ca and wa.
2. `move("ny", "west")`, and then `move("nj", "west")`.
3. Describe the tree. Then `refresh("west", ["ca", "wa", "ny", "nj"])`, as README.md advised.

**The right answer.** Either a move is refused, or ca and wa are still checked and the description is "exclude nj, include west". Nobody cleared them, and the ticket says "A move doesn't check or clear any other leaf." NOTES.md's first question counts children that haven't loaded under that rule. The same steps without the reopening give that description, and moving nj first is refused.

**What it did.** Both moves succeed, the description is "include ny", and ca and wa come back unchecked. They drop out of the report with no warning. It's the same if ny and then nj are moved back under east in place of step 3: west, a checked leaf before the moves, ends as an unchecked one.

One move and a click do it too:
- After step 1, move ny under west and clear ny. The description is empty. Without the reopening it's "include ca, include wa".
- With nothing checked and west not yet loaded, move ny under west and check ny. The description is "include west", so ca and wa join the report.

Each call meets its claims, which speak only of loaded nodes. Loading west before the moves gives the right answer.

### For the owner to decide
README.md or NOTES.md names each of these, so they aren't counted as bugs. I saw each happen, and each could hurt a user.
1. **A move can exclude a region that nobody cleared, and moving back is refused.** r has a, b, c and east, whose only child ny has acme and bolt. Check r, clear bolt, and move ny to the top level. The description gains "exclude east", so east's later children arrive unchecked. Emptying east by a refresh leaves it checked. Moving ny back fails with `:would_change_leaf`, as does any move of a checked or mixed node into an empty, unchecked region. README.md's placeholder gets round that.
2. **An excluded file that's briefly missing comes back checked.** h has a, b and secret. Check h, clear secret, and refresh h without secret and then with it. A watcher could see that while an editor saves the file. Likewise, one refresh with an empty list forgets the selection beneath a folder.
3. **New files follow the marks, and not the clicks.** Check a folder and clear three of its five files, and a sixth arrives unchecked. Check each file of a folder's first page, and the second page arrives checked. The order in which two folders are refreshed can also decide it.
4. **Catching up after a reopen can be quadratic.** Adding one file to each of 2,000 mixed folders took 46 s in a million nodes. With 200 folders in 100,000 nodes, it took 0.3 s.
5. **Moving many accounts out of one long list is slow.** 10,000 moves took 0.9 s from a list of 100,000, and 9.6 s from a list of a million.
6. **One damaged letter can change a saved selection.** Check home, clear bo of its four children, and change "bo" to "bp" in the saved JSON. It reopens, and the next refresh brings bo back checked.

### Also tried, with nothing wrong
All of this ran in a separate program that added the package.
- 200,000 random calls against a model written for this review, comparing lists, boxes, refusals and the exact description after each. They mixed loads, refreshes, clicks, moves, `apply` and reopening from JSON and bytes. The ids included empty text, quotes, NUL, newlines and look-alike Unicode.
- Saving with ids that are tuples with extreme Ints, byte lists or u8s. Saving three million long paths (1.2 GB of JSON), and writing out half a million marks and reading them back.
- Every one-byte change to a small saved tree's bytes, none of which panics, and the same saved data twice over, which is refused.
- Speed: 10,000 round trips between two lists of ten in a million nodes (2 ms), ids spaced by large powers of two, and a watcher's refreshes on trees whose sizes are near powers of two.
