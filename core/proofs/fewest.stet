// Why no description is smaller than the one that fewest_marks finds. Nothing here is compiled.
//
// Take any rival description. Where a subtree inherits something else under the rival, that costs
// or saves it one mark, which is its `handicap`. At each node, the rival's extra mark and the
// children's handicaps add up to at least the node's own. Summed over the tree, the handicaps
// cancel, since the roots have none. What's left says that the rival has at least as many marks.
part of fewest

spec fn has_margin(selection: Selection, margins: [Int], node: Int) -> Bool {
  links = selection.shape.nodes.get(node) else return false
  margins.size == selection.shape.size()
    and margins[node]
      == if links.children.size == 0 {
        if selection.states[node] == :checked { 1 } else { -1 }
      } else {
        total_vote(margins, links.children)
      }
}

pub spec fn vote(margin: Int) -> Int {
  if margin > 0 { 1 } else if margin < 0 { -1 } else { 0 }
}

spec fn total_vote(margins: [Int], nodes: [Size]) -> Int {
  nodes.sum(node => vote(margins.get(node) else 0))
}

spec fn total_of(amounts: [Int], nodes: [Size]) -> Int {
  nodes.sum(node => amounts.get(node) else 0)
}

spec fn are_margins(selection: Selection, margins: [Int]) -> Bool {
  margins.size == selection.shape.size()
    and every node in 0..margins.size { has_margin(selection, margins, node) }
}

// Whether a node has the mark that the pass down the tree gives it.
spec fn is_chosen(
  selection: Selection,
  margins: [Int],
  marks: [Mark?],
  included: [Bool],
  node: Int,
) -> Bool {
  links = selection.shape.nodes.get(node) else return false
  if node >= marks.size or included.size != selection.shape.size() or node >= margins.size {
    return false
  }

  inherited = links.parent is some(parent) and included[parent]
  included[node] == should_include(selection.states[node], margins[node], inherited)
    and marks[node]
      == if included[node] == inherited { none } else { some(Mark.of(included[node])) }
}

spec fn are_chosen(selection: Selection, margins: [Int], marks: [Mark?], included: [Bool]) -> Bool {
  marks.size == selection.shape.size()
    and included.size == marks.size
    and every node in 0..marks.size { is_chosen(selection, margins, marks, included, node) }
}

proof fn chosen_marks_describe(
  selection: Selection,
  margins: [Int],
  marks: [Mark?],
  included: [Bool],
) {
  require are_chosen(selection, margins, marks, included)
  claim describes(selection, marks)

  prove every node in 0..marks.size {
    is_included(selection.shape, marks, node) == included[node]
  } by {
    chosen_marks_include(selection, margins, marks, included, node)
  }
}

proof fn chosen_marks_include(
  selection: Selection,
  margins: [Int],
  marks: [Mark?],
  included: [Bool],
  node: Int,
) {
  require are_chosen(selection, margins, marks, included), 0 <= node < marks.size
  decreases selection.shape.depth(node)

  claim is_included(selection.shape, marks, node) == included[node]

  if selection.shape.nodes[node].parent is some(parent) {
    chosen_marks_include(selection, margins, marks, included, parent)
  }
}

// The votes of a node's children, in order.
pub spec fn child_votes(selection: Selection, node: Int) -> [Int] {
  links = selection.shape.nodes.get(node) else return []
  links.children.map(child => vote(margin_of(selection, child)))
}

pub proof fn margin_is_sum(selection: Selection, node: Int) {
  require 0 <= node < selection.shape.size(), not selection.shape.is_leaf(node)
  claim margin_of(selection, node) == child_votes(selection, node).sum()

  votes = child_votes(selection, node)
  margin_so_far_is_sum(selection, node, votes.size)
}

proof fn margin_so_far_is_sum(selection: Selection, node: Int, count: Int) {
  require 0 <= node < selection.shape.size(), not selection.shape.is_leaf(node)
  require 0 <= count <= selection.shape.nodes[node].children.size
  decreases count

  claim margin_so_far(selection, node, count) == child_votes(selection, node)[..count].sum()

  if count > 0 { margin_so_far_is_sum(selection, node, count - 1) }
}

proof fn counted_margin(selection: Selection, margins: [Int], node: Int) {
  require are_margins(selection, margins), 0 <= node < margins.size
  decreases margins.size - selection.shape.depth(node)

  claim margins[node] == margin_of(selection, node)

  prove every child in selection.shape.nodes[node].children {
    margins[child] == margin_of(selection, child)
  } by {
    counted_margin(selection, margins, child)
  }
}

proof fn chosen_is_picked(
  selection: Selection,
  margins: [Int],
  marks: [Mark?],
  included: [Bool],
  node: Int,
) {
  require are_margins(selection, margins), are_chosen(selection, margins, marks, included)
  require 0 <= node < marks.size
  decreases selection.shape.depth(node)

  claim included[node] == is_picked(selection, node)

  counted_margin(selection, margins, node)
  if selection.shape.nodes[node].parent is some(parent) {
    chosen_is_picked(selection, margins, marks, included, parent)
  }
}

pub proof fn picked_marks_include(selection: Selection, marks: [Mark?], node: Int) {
  require marks.size == selection.shape.size(), 0 <= node < marks.size
  require every other, mark in marks { mark == picked_mark(selection, other) }
  decreases selection.shape.depth(node)

  claim is_included(selection.shape, marks, node) == is_picked(selection, node)

  if selection.shape.nodes[node].parent is some(parent) {
    picked_marks_include(selection, marks, parent)
  }
}

pub proof fn margin_follows_state(selection: Selection, node: Int) {
  require 0 <= node < selection.shape.size()

  claim if selection.states[node] == :checked { margin_of(selection, node) > 0 }
  claim if selection.states[node] == :unchecked { margin_of(selection, node) < 0 }

  margins = range_list(0, selection.shape.size()).map(each => margin_of(selection, each))
  prove every each in 0..margins.size { has_margin(selection, margins, each) } by {
    if not selection.shape.is_leaf(each) { margin_is_sum(selection, each) }
  }

  votes_for_its_state(selection, margins, node)
}

// A subtree that isn't mixed votes for its state.
proof fn votes_for_its_state(selection: Selection, margins: [Int], node: Int) {
  require are_margins(selection, margins), 0 <= node < margins.size
  decreases margins.size - selection.shape.depth(node)

  claim if selection.states[node] == :checked { margins[node] > 0 }
  claim if selection.states[node] == :unchecked { margins[node] < 0 }

  links = selection.shape.nodes[node]
  state = selection.states[node]
  if links.children.size > 0 and state != :mixed {
    selection.shows_its_children(node, state)  // They all share its state, so they vote alike.
    unanimous = if state == :checked { 1 } else { -1 }
    prove every child in links.children { vote(margins[child]) == unanimous } by {
      votes_for_its_state(selection, margins, child)
    }
  }
}

// How many more marks a subtree needs for what it inherits from the rival.
spec fn handicap(shape: Shape, margins: [Int], included: [Bool], rival: [Mark?], node: Int) -> Int {
  if not 0 <= node < shape.size() or node >= margins.size or included.size != shape.size() {
    return 0
  }

  parent = shape.nodes[node].parent else return 0
  if included[parent] == is_included(shape, rival, parent) { return 0 }
  if included[parent] { vote(margins[node]) } else { -vote(margins[node]) }
}

spec fn handicaps(shape: Shape, margins: [Int], included: [Bool], rival: [Mark?]) -> [Int] {
  claim result.size == shape.size()
  claim every node in 0..shape.size() {
    result[node] == handicap(shape, margins, included, rival, node)
  }

  range_list(0, shape.size()).map(node => handicap(shape, margins, included, rival, node))
}

proof fn sum_of_votes(margins: [Int], amounts: [Int], nodes: [Size], factor: Int) {
  require -1 <= factor <= 1, amounts.size == margins.size
  require every node in nodes {
    node < margins.size and amounts[node] == factor * vote(margins[node])
  }

  claim total_of(amounts, nodes) == factor * total_vote(margins, nodes)
}

proof fn rival_pays_at_each_node(
  selection: Selection,
  margins: [Int],
  marks: [Mark?],
  included: [Bool],
  rival: [Mark?],
  node: Int,
) {
  require are_margins(selection, margins), are_chosen(selection, margins, marks, included)
  require describes(selection, rival), 0 <= node < marks.size

  spec amounts = handicaps(selection.shape, margins, included, rival)
  spec links = selection.shape.nodes[node]

  claim Int(rival[node] is not none)
      - Int(marks[node] is not none)
      + total_of(amounts, links.children)
    >= amounts[node]

  votes_for_its_state(selection, margins, node)
  if links.children.size > 0 {
    factor = Int(included[node]) - Int(is_included(selection.shape, rival, node))
    sum_of_votes(margins, amounts, links.children, factor)
  }
}

// A node's amount, if its parent is one of the first `count` nodes.
spec fn amount_under(shape: Shape, amounts: [Int], count: Int, node: Int) -> Int {
  if 0 <= node < min(shape.size(), amounts.size)
      and shape.nodes[node].parent is some(parent)
      and parent < count {
    amounts[node]
  } else {
    0
  }
}

// The total amount of the first `limit` nodes whose parents are among the first `count`.
spec fn total_under(shape: Shape, amounts: [Int], count: Int, limit: Int) -> Int {
  if limit <= 0 {
    0
  } else {
    total_under(shape, amounts, count, limit - 1) + amount_under(shape, amounts, count, limit - 1)
  }
}

proof fn one_more_parent(shape: Shape, amounts: [Int], parent: Int, limit: Int) {
  require amounts.size == shape.size(), 0 <= parent < shape.size(), 0 <= limit <= shape.size()

  spec links = shape.nodes[parent]

  claim total_under(shape, amounts, parent + 1, limit)
    == total_under(shape, amounts, parent, limit) + total_of(amounts[..limit], links.children)

  if limit > 0 { one_more_parent(shape, amounts, parent, limit - 1) }
}

proof fn no_parents_or_all(shape: Shape, amounts: [Int], limit: Int) {
  require amounts.size == shape.size(), 0 <= limit <= shape.size()
  require every node, links in shape.nodes { links.parent is not none or amounts[node] == 0 }

  claim total_under(shape, amounts, 0, limit) == 0
  claim total_under(shape, amounts, shape.size(), limit) == amounts[..limit].sum()

  if limit > 0 { no_parents_or_all(shape, amounts, limit - 1) }
}

proof fn add_up_nodes(shape: Shape, amounts: [Int], marks: [Mark?], rival: [Mark?], count: Int) {
  require amounts.size == shape.size(),
    marks.size == shape.size(),
    rival.size == shape.size(),
    0 <= count <= shape.size()
  require total_under(shape, amounts, 0, shape.size()) == 0
  require every node, links in shape.nodes {
    Int(rival[node] is not none) - Int(marks[node] is not none) + total_of(amounts, links.children)
      >= amounts[node]
  }

  claim mark_count(rival[..count])
      - mark_count(marks[..count])
      + total_under(shape, amounts, count, shape.size())
    >= amounts[..count].sum()

  if count > 0 {
    add_up_nodes(shape, amounts, marks, rival, count - 1)
    one_more_parent(shape, amounts, count - 1, shape.size())
  }
}

proof fn no_rival_is_smaller(
  selection: Selection,
  margins: [Int],
  marks: [Mark?],
  included: [Bool],
  rival: [Mark?],
) {
  require are_margins(selection, margins), are_chosen(selection, margins, marks, included)
  require describes(selection, rival)
  claim mark_count(marks) <= mark_count(rival)

  shape = selection.shape
  amounts = handicaps(shape, margins, included, rival)
  prove every node, links in shape.nodes {
    Int(rival[node] is not none) - Int(marks[node] is not none) + total_of(amounts, links.children)
      >= amounts[node]
  } by {
    rival_pays_at_each_node(selection, margins, marks, included, rival, node)
  }

  no_parents_or_all(shape, amounts, shape.size())
  add_up_nodes(shape, amounts, marks, rival, shape.size())
}
