// Moves a chart from one set of active states to the next, a step at a time.

import /chart/routes { Route }
import /chart/tree { Tree }
import /washchart { Firmware, Machine }
import ./contest { Cause, find_winners }
import ./position { Position }
import ./timers { Timers }

pub type Engine {
  tree: Tree,
  routes: List<Route>,
  position: Position,
  timers: Timers,
  // Only used within a step. It's kept so that a step needn't allocate.
  winners: List<Size>,
}

pub fn Engine.new(take tree: Tree, take routes: List<Route>) -> Engine {
  position = Position.new(tree)
  timers = Timers.new(routes)
  var winners = List<Size>()
  winners.reserve(routes.size)
  Engine { tree, routes, position, timers, winners }
}

pub fn Engine.start(edit self, edit machine: Machine) {
  @timers.restart_all(@routes)
  @position.start(@tree, edit machine)
}

pub fn Engine.stop(edit self, edit machine: Machine) { @position.stop(@tree, edit machine) }

// Takes the transitions that the cause sets off, and returns whether there were any. All guards are
// asked before any action runs.
pub fn Engine.step(edit self, cause: Cause, edit machine: Machine) -> Bool {
  find_winners(@tree, @routes, @position.active.flags, @timers, cause, edit @winners, edit machine)
  for winner in @winners {
    follow(@tree, @routes[winner], edit @position, edit machine)
    @timers.restart_after(@tree, @routes, winner, @position.active.flags)
  }

  not @winners.is_empty()
}

// Lets up to `limit` milliseconds pass, but stops when a timer runs out. Returns how many passed.
pub fn Engine.wait(edit self, limit: Int) -> Int {
  @timers.run(@routes, @position.active.flags, limit)
}

fn follow(tree: Tree, route: Route, edit position: Position, edit machine: Machine) {
  if route.span is some(span) { position.leave(span, edit machine) }
  if route.action != 0 { Firmware.run_action(edit machine, route.action) }
  if route.span is some(span) { position.arrive(tree, route, span, edit machine) }
}
