// Decides which transitions happen in a step.

import /chart/routes { Route, compete }
import /chart/tree { Tree }
import /washchart { Firmware, Machine }

// Fills `winners` with the positions of the routes that the event sets off. It tries them by rank,
// and doesn't ask the guard of one that has already lost.
pub fn find_winners(
  tree: Tree,
  routes: [Route],
  active: [Bool],
  event: Int,
  edit winners: List<Size>,
  edit machine: Machine,
) {
  winners.clear()
  for at, route in routes {
    if route.event != event or not active[route.source] { continue }
    if winners.any(winner => compete(tree, routes[winner], route)) { continue }
    if route.guard == 0 or Firmware.check_guard(edit machine, route.guard) { winners.push(at) }
  }
}
