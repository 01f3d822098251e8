// Where a chart is: its active states, and the child that each nested state has chosen.

import /chart/routes { Route, Span }
import /chart/tree { Tree, root }
import /washchart { Machine }
import ./active { Active }

pub type Position {
  pub readonly active: Active,
  // For each nested state, the child that's active while it is. Leaving a state doesn't clear this,
  // so it's also the state's history.
  pub readonly choices: List<Size>,
}

pub fn Position.new(tree: Tree) -> Position {
  Position { active: Active.new(tree.nodes.size), choices: tree.nodes.map(node => node.initial) }
}

pub fn Position.start(edit self, tree: Tree, edit machine: Machine) {
  for state, node in tree.nodes { @choices[state] = node.initial }
  @active.enter(root, edit machine)
  for state in 1..tree.nodes.size {
    if @is_called_for(tree, state) { @active.enter(state, edit machine) }
  }
}

pub fn Position.stop(edit self, tree: Tree, edit machine: Machine) {
  @active.exit_rows(root, tree.nodes.size, edit machine)
}

pub fn Position.leave(edit self, span: Span, edit machine: Machine) {
  @active.exit_rows(span.first, span.end, edit machine)
}

// Fills a route's span, which has just been left, so that its target is active.
pub fn Position.arrive(edit self, tree: Tree, route: Route, span: Span, edit machine: Machine) {
  target = route.target
  for state in span.first..target + 1 {
    if tree.covers(state, target) { @choices[tree.nodes[state].parent] = state }
  }

  for state in span.first..span.end {
    if not @is_called_for(tree, state) { continue }
    leads_to_target = state != target and tree.covers(state, target)
    if not leads_to_target and not route.keeps_choice(tree, state) {
      @choices[state] = tree.nodes[state].initial
    }

    @active.enter(state, edit machine)
  }
}

// Returns whether a state other than the root ought to be active, to judge by its parent.
fn Position.is_called_for(self, tree: Tree, state: Size) -> Bool {
  parent = tree.nodes[state].parent
  @active.flags[parent] and (tree.nodes[parent].kind is :parallel or @choices[parent] == state)
}
