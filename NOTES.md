# Notes

## Open questions
- **Can one node's children arrive in several batches?** SPEC.md says that a node with unloaded children counts as a leaf, and gives no state for a child to inherit from a mixed parent. So a node's children arrive together, and a second load of a node that has children is refused.
- **What should a mark on a node that isn't loaded yet do?** SPEC.md only speaks of applying a description to the same tree. Without that node's ancestors, nothing says which boxes should show mixed. So the whole description is refused, and the caller loads the marked nodes first. So one marked file that has since been deleted stops a restore, until the caller drops its mark.
- **Should a node that appears after the export follow the user's clicks?** SPEC.md asks for the fewest marks, so they go by what's checked, and not by what was clicked. A backup of a folder that was checked, and then had most of its files cleared, silently leaves out new files there. One whose files were mostly checked by hand takes them in. Following the clicks would need more marks than the fewest.

## Rules that must always hold
1. A box never lies about what's beneath it. It's checked exactly when all its leaves are, and mixed exactly when only some are.
2. Checking or clearing a node reaches everything beneath it, and no other leaf.
3. Loading never changes what an existing node shows, and arriving children show what their parent did.
4. An exported description includes every leaf that I checked and no other, and applying it to the same tree brings my selection back.
5. No description with fewer marks could do that.
6. A call that's refused changes nothing.
7. Describing takes time roughly linear in the loaded tree, however deep or wide that is.
8. A click doesn't slow down with the parts of the tree that it leaves alone, whether they're above it, beside it or deep beneath it.
9. The tree that I draw from `roots` and `children` is the one that I loaded, whole and in order.
10. Adding the package doesn't stop my program from being released, even if it says `must not panic` or `must terminate`.

## Other rules
- Loading an empty list of children leaves the node a leaf, and it can be loaded again.
- Nodes can't be removed or moved, and the roots are fixed when the tree is made.
- `apply` accepts marks that are redundant, and doesn't remember them. A parent shows its leaves, whatever its own mark was.
