# Notes

## Rules that must always hold
1. A box never lies about what's beneath it. It's checked exactly when all its leaves are, and mixed exactly when only some are.
2. Checking or clearing a node reaches everything beneath it, and no other leaf.
3. Loading never changes what an existing node shows, and arriving children show what their parent did.
4. An exported description includes every leaf that I checked and no other, and applying it to the same tree brings my selection back. No description with fewer marks could do that.
5. A call that's refused changes nothing.
6. The tree that I draw from `roots` and `children` is the one that I last loaded, refreshed or reopened, with the moves that I've made since, whole and in order.
7. After a refresh, a leaf is checked exactly when the description exported just before would include it. What I see is what my backup would have taken.
8. A reopened tree shows each of its boxes as it was saved, and exports the same description. Saved data that can't be a tree is refused, and never panics.
9. After a move, the node and everything beneath it show what they did before. So does every other leaf, except a listed one that it goes under, which then shows its new child. A node that isn't listed (loaded, refreshed or reopened as mixed) stays a leaf, whatever I move.
10. A node that I've just moved can always be moved back.
11. A call only pays for the part of the tree that it needs, however deep or wide the tree is, and nodes that have left don't go on costing time or memory.
    - Describing, saving and reopening take time roughly linear in the loaded tree.
    - A click doesn't slow down with what it leaves alone, whether that's above it, beside it or deep beneath it. Moving an account between two small regions stays quick too.
    - Averaged over many calls, a refresh takes time only for the two lists, the nodes that leave and the boxes that change. One that adds to a mixed node, or empties one, also pays for the parts of the tree that can affect its answer. Where the whole tree decides it, that may take as long as describing.
12. Adding the package doesn't stop my program from being released, even if it says `must not panic` or `must terminate`.

## Other rules
- A node that's moved to the parent that it already has goes last in that list.
- Each refresh goes by the description just before it. Nodes that leave can move the marks, so the order in which two folders are refreshed can decide whether a new file is checked.
- `apply` accepts marks that are redundant, and doesn't remember them. A parent shows its leaves, whatever its own mark was.
