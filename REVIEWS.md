# Reviews

## 2027-01-06, at c23aea2
One bug found. The program is unchanged.

### Bug: after reopening, two moves drop checked nodes that neither of them names
Take the ticket's tree S: east has ny, nj and ct, west has ca and wa, and ny has acme and bolt.
1. Check west and ny. Save the tree and reopen it. west is a checked leaf, which stands for ca and wa.
2. `move("ny", "west")`, and then `move("nj", "west")`.
3. Describe the tree. Then `refresh("west", ["ca", "wa", "ny", "nj"])`, as README.md advised.

**The right answer.** Either a move is refused, or ca and wa are still checked and the description is "exclude nj, include west". Nobody cleared them, and the ticket says "A move doesn't check or clear any other leaf." NOTES.md's first question counts children that haven't loaded under that rule. The same steps without the reopening give that description, and moving nj first is refused.

**What it did.** Both moves succeed, the description is "include ny", and ca and wa come back unchecked. They drop out of the report with no warning. It's the same if ny and then nj are moved back under east in place of step 3: west, a checked leaf before the moves, ends as an unchecked one.

One move and a click do it too:
- After step 1, move ny under west and clear ny. The description is empty. Without the reopening it's "include ca, include wa".
- With nothing checked and west not yet loaded, move ny under west and check ny. The description is "include west", so ca and wa join the report.

Each call meets its claims, which speak only of loaded nodes. Loading west before the moves gives the right answer.

### For the owner to decide
README.md or NOTES.md names each of these, so they aren't counted as bugs. I saw each happen, and each could hurt a user.
1. **A move can exclude a region that nobody cleared, and moving back is refused.** r has a, b, c and east, whose only child ny has acme and bolt. Check r, clear bolt, and move ny to the top level. The description gains "exclude east", so east's later children arrive unchecked. Emptying east by a refresh leaves it checked. Moving ny back fails with `:would_change_leaf`, as does any move of a checked or mixed node into an empty, unchecked region. README.md's placeholder gets round that.
2. **An excluded file that's briefly missing comes back checked.** h has a, b and secret. Check h, clear secret, and refresh h without secret and then with it. A watcher could see that while an editor saves the file. Likewise, one refresh with an empty list forgets the selection beneath a folder.
3. **New files follow the marks, and not the clicks.** Check a folder and clear three of its five files, and a sixth arrives unchecked. Check each file of a folder's first page, and the second page arrives checked. The order in which two folders are refreshed can also decide it.
4. **Catching up after a reopen can be quadratic.** Adding one file to each of 2,000 mixed folders took 46 s in a million nodes. With 200 folders in 100,000 nodes, it took 0.3 s.
5. **Moving many accounts out of one long list is slow.** 10,000 moves took 0.9 s from a list of 100,000, and 9.6 s from a list of a million.
6. **One damaged letter can change a saved selection.** Check home, clear bo of its four children, and change "bo" to "bp" in the saved JSON. It reopens, and the next refresh brings bo back checked.

### Also tried, with nothing wrong
All of this ran in a separate program that added the package.
- 200,000 random calls against a model written for this review, comparing lists, boxes, refusals and the exact description after each. They mixed loads, refreshes, clicks, moves, `apply` and reopening from JSON and bytes. The ids included empty text, quotes, NUL, newlines and look-alike Unicode.
- Saving with ids that are tuples with extreme Ints, byte lists or u8s. Saving three million long paths (1.2 GB of JSON), and writing out half a million marks and reading them back.
- Every one-byte change to a small saved tree's bytes, none of which panics, and the same saved data twice over, which is refused.
- Speed: 10,000 round trips between two lists of ten in a million nodes (2 ms), ids spaced by large powers of two, and a watcher's refreshes on trees whose sizes are near powers of two.

## 2027-01-06, second review, at 9a0a48a
No new bug found. The code hasn't changed since the review above, so its bug is still open.

### For the owner to decide
Each of these follows from what README.md says, so they aren't counted as bugs. I saw each happen, and each could hurt a user.
1. **Moves alone can include a region that nobody checked, and their order decides it.** In tree S, check ny, and move nj, ct and then ny under west. east is left empty and checked, and the description is "include east, include ny". A state that's then refreshed into east arrives checked and joins the report, and moving nj back is refused. If ny moves first, east ends unchecked and the description is "include ny". This is the opposite of the first review's item 1.
2. **Loading a large folder in pages takes minutes.** README.md says to add a page by refreshing with the longer list, so each page goes through all the earlier ones again. With paths as ids, 200,000 files in pages of 100 took 66 s, and a million in pages of 1,000 took 229 s. The same numbers of files in one list took 0.07 s and 0.5 s.
3. **With paths as ids, an exclusion can't follow its folder.** Check /home, which has four children, and clear /home/bo.
   - Rename that to /home/bob, and refresh /home. It arrives checked. `move` can't help, since it keeps the id.
   - Or move /home/bo to the top level, as README.md's example does. It shows unchecked, and the description is just "include /home". That's right for the tree, but a backup that matches marks by path would take /home/bo. README.md doesn't warn of this.
4. **Deleting one excluded file makes an earlier description unusable.** Export "exclude bo, include home", refresh home without bo, and `apply` the description. All of it is refused as unknown, though that mark no longer affects any node.

### Also tried, with nothing wrong
All of this ran in separate programs that added the package.
- JavaScript and Wasm builds: 75,000 random calls in each, against a model written for this review, on trees of up to 4,800 nodes. The exact description was compared after each call. The ids included `__proto__`, a byte order mark, and characters that UTF-16 and UTF-8 sort differently. Both builds also handled deep, flat and bushy trees of a million nodes.
- Releases under `must not panic` and `must terminate` with ten more types of id, such as tuples, lists, UUIDs, and ranged and distinct types. A web page also released, and so did a program with two types of id that keeps `Saved` inside a saved record of its own.
- Descriptions and saved trees as JSON and as bytes with thirteen types of id, including records, the largest u64, i128, Char, Decimal and Moment.
- Every one-byte change to a small saved tree's JSON. None panics, and only those to the cleared node's id reopen (item 6 of the first review). Repeated JSON keys are refused, and so is a description read as a saved tree, or the reverse.
- Memory: loading 100,000 nodes and refreshing them away peaked at 29 MB over 10 rounds, and 30 MB over 300.
- Speed: a million ids that are 300-byte paths with a shared start and end, lists of parts, or pairs of equal numbers. Refused calls, moves and refreshes beside a list of a million stayed quick.
