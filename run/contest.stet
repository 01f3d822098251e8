// Decides which transitions happen in a step.

import /chart/routes { Route, compete }
import /chart/tree { Tree }
import /washchart { Firmware, Machine }
import ./timers { Timers }

// What a step responds to.
pub type Cause = event(Int) | timers

// Fills `winners` with the positions of the routes that the cause sets off. It tries them by rank,
// and doesn't ask the guard of one that has already lost.
pub fn find_winners(
  tree: Tree,
  routes: [Route],
  active: [Bool],
  timers: Timers,
  cause: Cause,
  edit winners: List<Size>,
  edit machine: Machine,
) {
  winners.clear()
  for at, route in routes {
    if not active[route.source] or not is_set_off(route, timers.left[at], cause) { continue }
    if winners.any(winner => compete(tree, routes[winner], route)) { continue }
    if route.guard == 0 or Firmware.check_guard(edit machine, route.guard) { winners.push(at) }
  }
}

fn is_set_off(route: Route, time_left: Int, cause: Cause) -> Bool {
  match route.trigger {
    :event(event) => cause == :event(event)
    :after_ms(_) => cause is :timers and time_left == 0
  }
}
