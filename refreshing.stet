// Keeps a tree in step with folders whose contents change.
part of tristate

// Hands over a node's whole list of children as it is now. Those that stay keep everything beneath
// them, and those that are missing leave with everything beneath them. A new child is checked if
// the description that would have been exported just before includes it, and so is a node that's
// left with no children.
pub fn Tree.refresh(edit self, parent: Id, children: [Id]) fails Problem<Id> {
  @replace_children(@node_of(parent), children)
}

// Refreshes the top level. A new root is unchecked.
pub fn Tree.refresh_roots(edit self, roots: [Id]) fails Problem<Id> {
  @replace_children(none, roots)
}

// With no parent, the children are the roots.
fn Tree.replace_children(edit self, parent: Size?, children: [Id]) fails Problem<Id> {
  ensure_no_duplicate(children, id => @is_elsewhere(id, parent))
  arrivals = children.filter(id => not @has(id))

  // This can take as long as describing, so it's only worked out if some box will show it.
  is_checked = parent is some(node)
    and (not arrivals.is_empty() or children.is_empty())
    and is_included_by_fewest(@selection, node)

  @ids.add(arrivals)
  @selection.add_roots(arrivals.size, is_checked)
  nodes = children.map(id => @ids.number_of(id) else panic("every child has a number by now"))
  earlier = if parent is some(node) {
    @selection.set_children(node, nodes, is_checked)
  } else {
    replace(edit @root_nodes, nodes)
  }

  staying = Set.of(nodes)
  @ids.remove(@selection.erase_trees(earlier.filter(node => not staying.has(node))))

  // Once most numbers belong to nodes that have left, a new tree is built without them. That costs
  // a constant amount for each node that has left since the last time.
  if @ids.size() > 2 * @ids.count() { self = Tree<Id>.build(@outline(:all_nodes)) }
}

fn Tree.is_elsewhere(self, id: Id, parent: Size?) -> Bool {
  @ids.number_of(id) is some(node) and @selection.shape.nodes[node].parent != parent
}
