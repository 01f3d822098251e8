// The time that each timed transition still has to wait. A timer only runs while its source is
// active, so one that's interrupted keeps what it had left. Routes that have the same source and
// delay are kept in step, so they act as one timer.

import /chart/routes { Route }
import /chart/tree { Tree }
import ./format { time_in }
import ./rules { are_alternatives, delay_of, resets_time }
import ./saved { is_allowed, word }

// The most that a timer may have left once it has been given extra time, which is 24 hours.
pub const max_extended_ms = 24 * 60 * 60 * 1000

pub type Timers {
  // In milliseconds, at each route's position. It's always 0 for a route that waits for an event.
  pub readonly left: List<Int>,
}

pub fn Timers.new(routes: [Route]) -> Timers { Timers { left: routes.map(full_time) } }

fn full_time(route: Route) -> Int {
  match route.trigger {
    :after_ms(delay) => delay
    :event(_) => 0
  }
}

// Returns the most time that a route can ever have left.
pub fn most_time(route: Route) -> Int {
  match route.trigger {
    :after_ms(delay) => max(delay, max_extended_ms)
    :event(_) => 0
  }
}

fn share_timer(a: Route, b: Route) -> Bool { a.source == b.source and a.trigger == b.trigger }

pub fn Timers.restart_all(edit self, routes: [Route]) {
  proved require @left.size == routes.size

  claim @left.size == routes.size and every at, route in routes { @left[at] == delay_of(route) }

  for at, route in routes { @left[at] = full_time(route) }
}

pub fn Timers.restore(edit self, tree: Tree, routes: [Route], bytes: [u8]) {
  proved require @left.size == routes.size and is_allowed(tree, routes, bytes)

  claim @left.size == routes.size
  claim every at, left in @left { left == word(bytes, tree.nodes.size + at) }

  for at in 0..routes.size { @left[at] = time_in(bytes, tree, at) }
}

// Call this once the route at `taken` has been followed. It restarts the timers of the states that
// were entered afresh. The route's own restarts too, for every row that waits for it, or it would
// go off again at once if its source stayed active or was resumed.
pub fn Timers.restart_after(edit self, tree: Tree, routes: [Route], taken: Size, active: [Bool]) {
  proved require taken < routes.size == @left.size and active.size == tree.nodes.size
  proved require every route in routes { route.fits(tree) }

  claim @left.size == routes.size
  claim every at, route in routes {
    is_reset = are_alternatives(route, routes[taken])
      or resets_time(tree, routes[taken], active, route.source)
    @left[at] == if is_reset { delay_of(route) } else { (old @left)[at] }
  }

  for at, route in routes {
    went_off = share_timer(route, routes[taken])
    if went_off or (active[route.source] and routes[taken].restarts(tree, route.source)) {
      @left[at] = full_time(route)
    }
  }
}

// Adds time to the route at `timed`, and to those that share its timer.
pub fn Timers.extend(edit self, routes: [Route], timed: Size, extra_ms: Int) {
  proved require timed < routes.size == @left.size
  proved require 0 <= @left[timed] + extra_ms <= max_extended_ms

  claim @left.size == routes.size
  claim every at, route in routes {
    @left[at]
      == if are_alternatives(route, routes[timed]) {
        (old @left)[timed] + extra_ms
      } else {
        (old @left)[at]
      }
  }

  extended = @left[timed] + extra_ms
  for at, route in routes {
    if share_timer(route, routes[timed]) { @left[at] = extended }
  }
}

// Lets up to `limit` milliseconds pass, but stops when a timer runs out. Returns how many passed.
pub fn Timers.run(edit self, routes: [Route], active: [Bool], limit: Int) -> Int {
  proved require limit >= 0 and @left.size == routes.size
  proved require every route in routes { route.source < active.size }

  claim 0 <= result <= limit and (result > 0 or limit == 0) and @left.size == routes.size

  // Only an active state's timers run. They all lose the same time, and none is run past its end.
  claim every at, route in routes {
    was = (old @left)[at]
    if active[route.source] and was > 0 { @left[at] == was - result >= 0 } else { @left[at] == was }
  }

  var passed = limit
  for at, route in routes {
    invariant every done in 0..at {
      if active[routes[done].source] and @left[done] > 0 { passed <= @left[done] }
    }

    if active[route.source] and 0 < @left[at] < passed { passed = @left[at] }
  }

  for at, route in routes {
    if active[route.source] and @left[at] > 0 { @left[at] -= passed }
  }

  passed
}
