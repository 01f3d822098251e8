// What a whole step, a wait or extra time has to do to a chart. Only claims use these.

import /chart/routes { Route }
import /chart/tree { Tree }
import ./contest { are_apart }
import ./position { Position }
import ./rules { are_alternatives, delay_of, replaces, resets_choice, resets_time, steers }

// All that a chart remembers between steps.
pub spec data Situation { position: Position, time_left: List<Int> }

pub spec fn Situation.active(self) -> [Bool] { @position.active.flags }

pub spec fn Situation.is_active(self, state: Int) -> Bool { @active().get(state) == true }

pub spec fn Situation.fits(self, tree: Tree, routes: [Route]) -> Bool {
  @position.is_whole(tree) and @time_left.size == routes.size
}

// Whether a step's winners account for every change from `was` to `now`.
pub spec fn is_after_step(
  tree: Tree,
  routes: [Route],
  winners: [Size],
  was: Situation,
  now: Situation,
) -> Bool {
  opaque

  was.fits(tree, routes)
    and now.fits(tree, routes)
    and (every winner in winners { winner < routes.size })
    and moves_states(routes, winners, was.active(), now.active())
    and moves_choices(tree, routes, winners, was.position.choices, now.position)
    and moves_timers(tree, routes, winners, was.time_left, now)
}

// Winners keep to their own regions, so the next one undoes nothing that the earlier ones did.
pub proof fn one_more_winner(
  tree: Tree,
  routes: [Route],
  winners: [Size],
  at: Size,
  was: Situation,
  between: Situation,
  now: Situation,
) {
  require at < winners.size, are_apart(tree, routes, winners)
  require every route in routes { route.fits(tree) }
  require is_after_step(tree, routes, winners[..at], was, between)
  require is_after_step(tree, routes, [winners[at]], between, now)

  claim is_after_step(tree, routes, winners[..at + 1], was, now)

  // The next winner changes nothing outside its own span.
  unfold is_after_step(tree, routes, [winners[at]], between, now)
  next = routes[winners[at]]
  prove every done in winners[..at] {
    every state in 0..tree.nodes.size {
      if replaces(routes[done], state) {
        not replaces(next, state)
          and not steers(tree, next, state)
          and now.active()[state] == between.active()[state]
      }
    }
  }

  prove moves_states(routes, winners[..at + 1], was.active(), now.active())
  prove moves_choices(tree, routes, winners[..at + 1], was.position.choices, now.position)
}

// Every winner arrives, and no state comes or goes unless a winner replaces it.
spec fn moves_states(routes: [Route], winners: [Size], was: [Bool], now: [Bool]) -> Bool {
  require was.size == now.size, every winner in winners { winner < routes.size }

  (every winner in winners { has_arrived(routes[winner], now) }) and every state, flag in now {
    flag == was[state] or any winner in winners { replaces(routes[winner], state) }
  }
}

spec fn has_arrived(route: Route, active: [Bool]) -> Bool {
  active.get(if route.move is :stay { route.source } else { route.target }) == true
}

// A state keeps its choice, unless a winner enters it afresh or passes through it.
spec fn moves_choices(
  tree: Tree,
  routes: [Route],
  winners: [Size],
  was: [Size],
  now: Position,
) -> Bool {
  require was.size == now.choices.size == tree.nodes.size
  require every winner in winners { winner < routes.size }

  every state, choice in now.choices {
    if any winner in winners { resets_choice(tree, routes[winner], now.active.flags, state) } {
      choice == tree.nodes[state].initial
    } else {
      choice == was[state] or any winner in winners { steers(tree, routes[winner], state) }
    }
  }
}

// A timer keeps its time, unless it went off or a winner entered its source afresh.
spec fn moves_timers(
  tree: Tree,
  routes: [Route],
  winners: [Size],
  was: [Int],
  now: Situation,
) -> Bool {
  require was.size == now.time_left.size == routes.size
  require every winner in winners { winner < routes.size }

  every at, route in routes {
    is_reset = any winner in winners {
      are_alternatives(route, routes[winner])
        or resets_time(tree, routes[winner], now.active(), route.source)
    }

    now.time_left[at] == if is_reset { delay_of(route) } else { was[at] }
  }
}

// Whether a running timer has `ms` more left, in every route that shares it, and nothing else has
// changed.
pub spec fn is_after_extension(
  routes: [Route],
  timed: Size,
  ms: Int,
  was: Situation,
  now: Situation,
) -> Bool {
  ms >= 0
    and timed < routes.size
    and routes[timed].trigger is :after_ms(_)
    and was.is_active(routes[timed].source)
    and now.position == was.position
    and was.time_left.size == now.time_left.size == routes.size
    and every at, route in routes {
      added = if are_alternatives(route, routes[timed]) { ms } else { 0 }
      was.time_left[at] >= 0 and now.time_left[at] == was.time_left[at] + added
    }
}

// Whether `ms` have passed for the active states, and none for the others. No timer is run past its
// end, so each one goes off at its own moment.
pub spec fn is_after_wait(routes: [Route], ms: Int, was: Situation, now: Situation) -> Bool {
  ms >= 0
    and now.position == was.position
    and was.time_left.size == now.time_left.size == routes.size
    and every at, route in routes {
      if was.is_active(route.source) and was.time_left[at] > 0 {
        now.time_left[at] == was.time_left[at] - ms >= 0
      } else {
        now.time_left[at] == was.time_left[at]
      }
    }
}
