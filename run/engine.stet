// Moves a chart from one set of active states to the next, a step at a time.

import /chart/routes { Route }
import /chart/tree { Tree }
import /washchart { Firmware, Machine }
import ./contest { find_winners }
import ./position { Position }

pub type Engine {
  tree: Tree,
  routes: List<Route>,
  position: Position,
  // Only used within a step. It's kept so that a step needn't allocate.
  winners: List<Size>,
}

pub fn Engine.new(take tree: Tree, take routes: List<Route>) -> Engine {
  position = Position.new(tree)
  var winners = List<Size>()
  winners.reserve(routes.size)
  Engine { tree, routes, position, winners }
}

pub fn Engine.start(edit self, edit machine: Machine) { @position.start(@tree, edit machine) }

pub fn Engine.stop(edit self, edit machine: Machine) { @position.stop(@tree, edit machine) }

// Takes the transitions that an event sets off, and returns whether there were any. All guards are
// asked before any action runs.
pub fn Engine.step(edit self, event: Int, edit machine: Machine) -> Bool {
  find_winners(@tree, @routes, @position.active.flags, event, edit @winners, edit machine)
  for winner in @winners { follow(@tree, @routes[winner], edit @position, edit machine) }
  not @winners.is_empty()
}

fn follow(tree: Tree, route: Route, edit position: Position, edit machine: Machine) {
  if route.span is some(span) { position.leave(span, edit machine) }
  if route.action != 0 { Firmware.run_action(edit machine, route.action) }
  if route.span is some(span) { position.arrive(tree, span, route.target, edit machine) }
}
