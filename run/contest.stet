// Decides which transitions happen in a step.

import /chart/routes { Route, compete, is_ranked }
import /chart/tree { Tree }
import /washchart { Firmware, Machine }
import ./outcome { Situation }
import ./timers { Timers }

// What a step responds to.
pub type Cause = event(Int) | timers

// Fills `winners` with the positions of the routes that the cause sets off. It tries them by rank,
// and doesn't ask the guard of one that has already lost. `refused` gets those whose guards failed.
pub fn find_winners(
  tree: Tree,
  routes: [Route],
  active: [Bool],
  timers: Timers,
  cause: Cause,
  edit winners: List<Size>,
  edit refused: ProofOnly<List<Size>>,
  edit machine: Machine,
) {
  proved require is_ranked(routes) and every route in routes { route.fits(tree) }
  proved require active.size == tree.nodes.size and timers.left.size == routes.size

  // Each winner was in the running, its guard passed, and it competes with no other winner.
  claim every at in winners {
    at < routes.size and is_candidate(routes[at], active, timers.left[at], cause)
  }

  claim if succeeds { are_answers(routes, winners, refused) }
  claim are_apart(tree, routes, winners)
  claim machine.was_only_lent(old machine)
  claim machine.has_kept_up(old machine, active, active)

  // **Ties break the same way.** The winners are in the order of their ranks.
  claim every later in 1..winners.size { winners[later - 1] < winners[later] }

  // **The innermost wins.** A candidate only loses to its own guard, or to a winner that outranks
  // it.
  claim every at, route in routes {
    if is_candidate(route, active, timers.left[at], cause) {
      winners.has(at) or refused.has(at) or is_beaten(tree, routes, winners, at)
    }
  }

  winners.clear()
  refused = proof_only([])
  for at, route in routes {
    invariant every done in winners {
      done < at and is_candidate(routes[done], active, timers.left[done], cause)
    }

    invariant every later in 1..winners.size { winners[later - 1] < winners[later] }
    invariant are_answers(routes, winners, refused)
    invariant are_apart(tree, routes, winners)
    invariant machine.was_only_lent(old machine)
    invariant machine.has_kept_up(old machine, active, active)
    invariant every done in 0..at {
      if is_candidate(routes[done], active, timers.left[done], cause) {
        winners.has(done) or refused.has(done) or is_beaten(tree, routes, winners, done)
      }
    }

    if not active[route.source] or not is_set_off(route, timers.left[at], cause) { continue }
    if winners.any(winner => compete(tree, routes[winner], route)) { continue }
    if route.guard == 0 or machine.lend(lent => Firmware.check_guard(edit lent, route.guard)) {
      winners.push(at)
    } else {
      refused = proof_only(refused + [at])
    }
  }
}

// Whether these are the routes that should win when the cause finds the chart at `was`, if the
// guards of those in `refused` fail.
pub spec fn are_rightful(
  tree: Tree,
  routes: [Route],
  was: Situation,
  cause: Cause,
  winners: [Size],
  refused: [Size],
) -> Bool {
  opaque

  are_apart(tree, routes, winners)
    and was.time_left.size == routes.size
    and (every at in winners {
      is_candidate(routes[at], was.active(), was.time_left[at], cause)
    })
    and every at, route in routes {
      if is_candidate(route, was.active(), was.time_left[at], cause) {
        winners.has(at) or refused.has(at) or is_beaten(tree, routes, winners, at)
      }
    }
}

pub spec fn is_candidate(route: Route, active: [Bool], time_left: Int, cause: Cause) -> Bool {
  active.get(route.source) == true and match cause {
    :event(event) => route.trigger == :event(event)
    :timers => route.trigger is :after_ms(_) and time_left == 0
  }
}

// Whether the firmware really passed each winner's guard, and failed each of the others.
pub spec fn are_answers(routes: [Route], winners: [Size], refused: [Size]) -> Bool {
  (every at in winners { at < routes.size and has_passed(routes[at]) })
    and every at in refused { at < routes.size and has_failed(routes[at]) }
}

spec fn has_passed(route: Route) -> Bool {
  route.guard == 0 or Firmware.check_guard(guard: route.guard) returned true
}

spec fn has_failed(route: Route) -> Bool {
  route.guard != 0 and Firmware.check_guard(guard: route.guard) returned false
}

// Whether the rows that two routes reach have any in common.
spec fn overlap(tree: Tree, a: Route, b: Route) -> Bool {
  a.reach < tree.nodes.size
    and b.reach < tree.nodes.size
    and a.reach < tree.nodes[b.reach].end
    and b.reach < tree.nodes[a.reach].end
}

pub spec fn are_apart(tree: Tree, routes: [Route], winners: [Size]) -> Bool {
  (every at in winners { at < routes.size }) and every later in 0..winners.size {
    every earlier in 0..later {
      not overlap(tree, routes[winners[earlier]], routes[winners[later]])
    }
  }
}

spec fn is_beaten(tree: Tree, routes: [Route], winners: [Size], loser: Int) -> Bool {
  any at in winners {
    at < loser < routes.size
      and overlap(tree, routes[at], routes[loser])
      and (routes[at].depth > routes[loser].depth
        or (routes[at].depth == routes[loser].depth and routes[at].row <= routes[loser].row))
  }
}

fn is_set_off(route: Route, time_left: Int, cause: Cause) -> Bool {
  match route.trigger {
    :event(event) => cause == :event(event)
    :after_ms(_) => cause is :timers and time_left == 0
  }
}
