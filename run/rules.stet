// What following a route has to do to a state's choice and timers. Only claims use these, and they
// share no code with what they check.

import /chart/routes { Route }
import /chart/tree { Tree }

// Whether `inner` is `outer` itself, or is inside it at any depth.
pub spec fn is_within(tree: Tree, inner: Int, outer: Int) -> Bool {
  0 <= outer < tree.nodes.size and outer <= inner < tree.nodes[outer].end
}

// Whether a route leaves a state if it's active, and may enter it.
pub spec fn replaces(route: Route, state: Int) -> Bool {
  route.span is some(span) and span.first <= state < span.end
}

// Whether a state is on a route's way down to its target, and so has to choose the next one.
pub spec fn steers(tree: Tree, route: Route, state: Int) -> Bool {
  route.span is some(span)
    and span.scope <= state < route.target
    and is_within(tree, route.target, state)
}

// Whether a route sends a state back to its initial child. `active` is what's active afterward.
pub spec fn resets_choice(tree: Tree, route: Route, active: [Bool], state: Int) -> Bool {
  replaces(route, state)
    and active.get(state) == true
    and not steers(tree, route, state)
    and not (route.move is :deep_history and is_within(tree, state, route.target))
    and not (route.move is :shallow_history and state == route.target)
}

// Whether a route gives a state its full time again. `active` is what's active afterward.
pub spec fn resets_time(tree: Tree, route: Route, active: [Bool], state: Int) -> Bool {
  replaces(route, state)
    and active.get(state) == true
    and not (route.move is :deep_history and is_within(tree, state, route.target))
    and not (route.move is :shallow_history
      and (state == route.target or tree.has_child(route.target, state)))
}

// Whether two routes are rows for the same thing, of which only one may happen each time.
pub spec fn are_alternatives(a: Route, b: Route) -> Bool {
  a.source == b.source and a.trigger == b.trigger
}

pub spec fn is_over_a_day(ms: Int) -> Bool { ms > 86_400_000 }

// Whether a route can have this much time left. Only extra time takes it past its delay.
pub spec fn may_have_left(route: Route, ms: Int) -> Bool {
  0 <= ms and (ms <= delay_of(route) or (route.trigger is :after_ms(_) and not is_over_a_day(ms)))
}

pub spec fn delay_of(route: Route) -> Int {
  if route.trigger is :after_ms(delay) { delay } else { 0 }
}
