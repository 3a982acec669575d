# Notes

## Open questions
None.

## Rules that must always hold
1. A box never lies about what's beneath it, whatever has been refreshed, moved or reopened. It's checked exactly when all its leaves are, and mixed exactly when only some are.
2. Checking or clearing a node reaches everything beneath it, and no other leaf.
3. Loading never changes what an existing node shows, and arriving children show what their parent did.
4. An exported description includes every leaf that I checked and no other, and applying it to the same tree brings my selection back.
5. No description with fewer marks could do that.
6. A call that's refused changes nothing.
7. Describing, saving and reopening take time roughly linear in the loaded tree, however deep or wide that is.
8. A click doesn't slow down with the parts of the tree that it leaves alone, whether they're above it, beside it or deep beneath it.
9. The tree that I draw from `roots` and `children` is the one that I last loaded, refreshed or reopened, with the moves that I've made since, whole and in order.
10. Adding the package doesn't stop my program from being released, even if it says `must not panic` or `must terminate`.
11. After a refresh, a leaf is checked exactly when the description exported just before would include it. What I see is what my backup would have taken.
12. A reopened tree shows each of its boxes as it was saved, and exports the same description.
13. Saved data that can't be a tree is refused, and never panics.
14. Averaged over many calls, a refresh takes time only for the two lists, the nodes that leave and the boxes that change. One that adds to a mixed node, or empties one, also has to find its answer, but doesn't pay for parts of the tree that can't affect that. Where the whole tree decides it, that may take as long as describing.
15. Nodes that have left don't go on costing time or memory.
16. A node that I move, and everything beneath it, shows what it showed before.
17. A move doesn't check or clear any other leaf, except a listed one that it goes under, which then shows its new child.
18. Moving an account between two small regions stays quick in a large tree.
19. Whatever I move, a node that isn't listed stays a leaf, and no move changes its box.
20. A node that I've just moved can always be moved back.

## Other rules
- Loading an empty list of children leaves the node a leaf, and it can be loaded again.
- A node that's moved goes last in its new list, even if it was in that list already.
- A load or a refresh that's refused doesn't list its node.
- A move that names two unknown nodes reports the one that was to move.
- Each refresh goes by the description just before it. Nodes that leave can move the marks, so the order in which two folders are refreshed can decide whether a new file is checked.
- `apply` accepts marks that are redundant, and doesn't remember them. A parent shows its leaves, whatever its own mark was.
