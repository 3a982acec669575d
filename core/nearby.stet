// Says whether the fewest marks include one node, from as little of the tree around it as will do.
//
// That's decided by the nearest node at or above it whose margin isn't a tie (see fewest.stet). A
// node's tally puts bounds on its margin, since only its mixed children's votes are unknown, and
// looking beneath it narrows those. Nothing is kept between calls, so a click has nothing to
// update.

must only panic explicitly

import ./fewest { Verdict, child_votes, fewest_marks, is_picked, margin_of, vote }
import ./marks { included_nodes }
import ./selection { Selection, State, count_showing }

part proofs/nearby

// The least and the most that a margin or a vote can be.
data Bounds { low: Int, high: Int }

// The mixed nodes that have been looked beneath, with what that showed of their margins.
type Known = Map<Size, Bounds>

// Whether the nearest of the fewest marks at or above a node is an include.
pub fn is_included_by_fewest(selection: Selection, node: Size) -> Bool {
  require node < selection.shape.size()

  claim result == is_picked(selection, node)

  if selection.states[node] != :mixed { return selection.states[node] == :checked }

  // A search can't tell which way the answer lies, so each has a budget, which doubles. Then one
  // that heads into a large subtree is cut short, and can't hide an answer that's close by.
  var known = Known(), budget = 1
  while budget <= selection.shape.size() {
    decreases max(2 * selection.shape.size() - budget, 0)

    found = search(selection, edit known, node, max_levels: budget, looking_budget: budget)
    if found is some(answer) { return answer }
    budget *= 2
  }

  // By now it's quicker to find all the marks.
  marks = fewest_marks(selection)
  proof fewest.picked_marks_include(selection, marks, node)
  included_nodes(selection.shape, marks)[node]
}

// Climbs from a mixed node, past every node that may be a tie, until only one answer is possible.
// It goes through at most `max_levels` nodes, and spends at most `looking_budget` on looking
// beneath them. It returns none if that doesn't settle the answer.
fn search(
  selection: Selection,
  edit known: Known,
  start: Size,
  max_levels: Size,
  looking_budget: Size,
) -> Bool? {
  proved require is_mixed(selection, start) and are_known(selection, known)

  claim are_known(selection, known)
  claim if result is some(answer) { answer == is_picked(selection, start) }

  // The first node that isn't a tie decides, but bounds can't always show which that is. These say
  // whether any node so far might decide for an include, and whether any might for an exclude.
  var may_include = false, may_exclude = false
  var node = start, unspent = looking_budget
  for _ in 0..max_levels {
    invariant is_mixed(selection, node) and are_known(selection, known) and unspent >= 0
    invariant is_picked(selection, start) == is_picked(selection, node)
      or if is_picked(selection, start) { may_include } else { may_exclude }

    // Half of the budget is kept for the nodes above, which may make this one's margin moot.
    if margin_bounds(selection, known, node).is_undecided() {
      unspent -= look_beneath(selection, edit known, node, unspent / 2)
    }

    margin = margin_bounds(selection, known, node)
    may_include = may_include or margin.allows(:include)
    may_exclude = may_exclude or margin.allows(:exclude)
    if may_include and may_exclude { return none }
    if not margin.allows(:tie) { return may_include }

    // A root inherits an exclude.
    node = selection.shape.nodes[node].parent else return if may_include { none } else { false }
  }

  none
}

// Whether some margin within these bounds has this verdict.
fn Bounds.allows(self, verdict: Verdict) -> Bool {
  Int(Verdict.of(@low)) <= Int(verdict) <= Int(Verdict.of(@high))
}

fn Bounds.is_undecided(self) -> Bool { Verdict.of(@low) != Verdict.of(@high) }

// Narrows a mixed node's margin by visiting the nodes beneath it whose votes are unknown, a level
// at a time. It passes over any whose children it can't afford, and returns what it spent.
fn look_beneath(selection: Selection, edit known: Known, top: Size, budget: Size) -> Size {
  proved require is_mixed(selection, top) and are_known(selection, known)

  claim are_known(selection, known) and result <= budget

  var spent = visit_cost(selection, top)
  if spent > budget { return 0 }
  var visited: List<Size> = [top], next = 0
  while next < visited.size {
    decreases budget - spent + visited.size - next

    for child in selection.shape.nodes[visited[next]].children {
      invariant 0 <= spent <= budget and every node in visited { is_mixed(selection, node) }

      if selection.states[child] != :mixed { continue }
      votes = vote_bounds(selection, known, child)
      cost = visit_cost(selection, child)
      if votes.low != votes.high and cost <= budget - spent {
        spent += cost
        visited.push(child)
      }
    }

    next += 1
  }

  for node in reverse visited { known[node] = add_up_votes(selection, known, node) }
  spent
}

// A mixed child has to be looked up, which takes several times as long as passing over another.
fn visit_cost(selection: Selection, node: Size) -> Size {
  proved require is_mixed(selection, node)

  claim result > 0

  selection.shape.nodes[node].children.size + 4 * selection.tally(node).mixed
}

fn add_up_votes(selection: Selection, known: Known, node: Size) -> Bounds {
  proved require is_mixed(selection, node) and are_known(selection, known)

  claim result.has(margin_of(selection, node))

  var total = Bounds { low: 0, high: 0 }
  for child in selection.shape.nodes[node].children {
    votes = vote_bounds(selection, known, child)
    total = Bounds { low: total.low + votes.low, high: total.high + votes.high }
  }

  total
}

fn vote_bounds(selection: Selection, known: Known, node: Size) -> Bounds {
  proved require node < selection.shape.nodes.size and are_known(selection, known)

  claim result.has(vote(margin_of(selection, node))) and -1 <= result.low and result.high <= 1

  proof fewest.margin_follows_state(selection, node)
  match selection.states[node] {
    :checked => Bounds { low: 1, high: 1 }
    :unchecked => Bounds { low: -1, high: -1 }
    :mixed => {
      margin = margin_bounds(selection, known, node)
      Bounds { low: margin.low.sign(), high: margin.high.sign() }
    }
  }
}

fn margin_bounds(selection: Selection, known: Known, node: Size) -> Bounds {
  proved require is_mixed(selection, node) and are_known(selection, known)

  claim result.has(margin_of(selection, node))

  if known.get(node) is some(bounds) { return bounds }
  proof fewest.margin_is_sum(selection, node)
  proof votes_follow_states(selection, node, selection.shape.nodes[node].children.size)
  tally = selection.tally(node)
  settled = tally.checked - tally.unchecked
  Bounds { low: settled - tally.mixed, high: settled + tally.mixed }
}
