// Checks the firmware's table of transitions, and works out what each one leaves and enters.

import ./alternatives { key_of, leaders_of }
import ./faults { Fault, Problem }
import ./tree { State, Tree, label, missing_row, root }

// rows.stet says what these mean, and reads them from the firmware's table.
pub type Trigger = event(Int) | after_ms(Int)
pub type Move = fresh | shallow_history | deep_history | stay

pub data Transition {
  source: Int,
  trigger: Trigger,
  guard: Int = 0,
  action: Int = 0,
  target: Int = 0,
  move: Move = :fresh,
}

// The rows from `first` up to but not including `end`. They're either all that's inside `scope`, or
// one of its regions.
pub data Span { scope: Size, first: Size, end: Size }

pub spec fn Span.fits(self, tree: Tree) -> Bool {
  @scope < tree.nodes.size
    and if tree.nodes[@scope].kind is :parallel {
      tree.has_child(@scope, @first) and @end == tree.nodes[@first].end
    } else {
      @first == @scope + 1 and @end == tree.nodes[@scope].end
    }
}

// A transition that has been checked.
pub data Route {
  row: Size,
  source: Size,
  // The source's depth.
  depth: Size,
  trigger: Trigger,
  guard: Int,
  action: Int,
  target: Size,
  move: Move,
  // The rows whose active states it replaces, or none if it stays.
  span: Span?,
  // The innermost state that covers both the source and the span.
  reach: Size,
}

pub spec fn Route.fits(self, tree: Tree) -> Bool {
  @reach < tree.nodes.size
    and @target < tree.nodes.size
    and @reach <= @source < tree.nodes[@reach].end
    and @depth == tree.nodes[@source].depth
    and (if @trigger is :after_ms(delay) { delay >= 0 })
    and (@span is none) == (@move is :stay)
    and if @span is some(span) {
      span.fits(tree)
        and span.first <= @target < span.end
        and span.scope <= @source < tree.nodes[span.scope].end
        and @reach <= span.first
        and span.end <= tree.nodes[@reach].end
    }
}

// It leaves no more than it must, and only competes within the state or the region that it keeps
// to.
spec fn Route.is_tight(self, tree: Tree) -> Bool {
  match @span {
    none => @reach == @source
    some(span) => (every state, node in tree.nodes {
      if state < @target < node.end and state <= @source < node.end { state <= span.scope }
    })
      and span.scope < tree.nodes.size
      and @reach
        == if tree.nodes[span.scope].kind is :parallel and @source != span.scope {
          span.first
        } else {
          span.scope
        }
  }
}

spec fn Route.stands_for(self, transition: Transition) -> Bool {
  @source == transition.source
    and @trigger == transition.trigger
    and @guard == transition.guard
    and @action == transition.action
    and @target == transition.target
    and @move == transition.move
}

// Whether the routes are the transitions, with none lost, repeated or altered.
pub spec fn are_planned(tree: Tree, routes: [Route], transitions: [Transition]) -> Bool {
  routes.size == transitions.size
    and (every route in routes {
      route.row < transitions.size
        and route.stands_for(transitions[route.row])
        and route.is_tight(tree)
    })
    and (every row in 0..transitions.size {
      any route in routes { route.row == row }
    })
}

// What a table of transitions has to be, in order to run.
pub spec fn are_sound(tree: Tree, transitions: [Transition]) -> Bool {
  (every transition in transitions { is_sound(tree, transition) }) and none_is_hidden(transitions)
}

spec fn is_sound(tree: Tree, transition: Transition) -> Bool {
  0 <= transition.source < tree.nodes.size
    and 0 <= transition.target < tree.nodes.size
    and (if transition.trigger is :after_ms(delay) { delay >= 0 })
    and (transition.move is :stay) == (transition.target == root)
    and not are_in_two_regions(tree, transition.source, transition.target)
}

spec fn are_in_two_regions(tree: Tree, a: Int, b: Int) -> Bool {
  any region in 1..tree.nodes.size {
    parent = tree.nodes[region].parent
    tree.nodes[parent].kind is :parallel
      and region <= b < tree.nodes[region].end
      and parent < a < tree.nodes[parent].end
      and not region <= a < tree.nodes[region].end
  }
}

spec fn none_is_hidden(transitions: [Transition]) -> Bool {
  every later, b in transitions {
    every a in transitions[..later] {
      a.guard != 0 or a.source != b.source or a.trigger != b.trigger
    }
  }
}

// Inner sources come first, and ties are in the order of the table.
pub spec fn is_ranked(routes: [Route]) -> Bool {
  every later, b in routes {
    every a in routes[..later] { a.depth > b.depth or (a.depth == b.depth and a.row <= b.row) }
  }
}

// When two transitions compete, this decides which is tried first.
pub fn outranks(a: Route, b: Route) -> Bool {
  a.depth > b.depth or (a.depth == b.depth and a.row < b.row)
}

// Two transitions from active states can both happen only if each keeps to its own region.
pub fn compete(tree: Tree, a: Route, b: Route) -> Bool {
  require a.reach < tree.nodes.size, b.reach < tree.nodes.size

  tree.covers(a.reach, b.reach) or tree.covers(b.reach, a.reach)
}

// Returns the position of a row's route, unless there's no such row or it waits for an event.
pub fn find_timed_row(routes: [Route], row: Int) -> Size? {
  claim match result {
    some(at) => at < routes.size and routes[at].row == row and routes[at].trigger is :after_ms(_)
    none => every route in routes { route.row != row or route.trigger is :event(_) }
  }

  routes.find_where(route => route.row == row and route.trigger is :after_ms(_))
}

// So the firmware's row is found just if it's timed, and the route has that row's timer.
pub proof fn finds_the_row(tree: Tree, routes: [Route], transitions: [Transition], row: Int) {
  require are_planned(tree, routes, transitions)

  claim (find_timed_row(routes, row) is not none)
    == (0 <= row < transitions.size and transitions[row].trigger is :after_ms(_))
  claim if find_timed_row(routes, row) is some(at) { routes[at].stands_for(transitions[row]) }
}

// Returns whether a state that the route enters goes back to the child that it had before.
pub fn Route.keeps_choice(self, tree: Tree, state: Size) -> Bool {
  require @target < tree.nodes.size

  match @move {
    :deep_history => tree.covers(@target, state)
    :shallow_history => state == @target
    :fresh | :stay => false
  }
}

// Returns whether a state that's active once the route has been followed was entered by it, other
// than through history.
pub fn Route.restarts(self, tree: Tree, state: Size) -> Bool {
  require state < tree.nodes.size, @target < tree.nodes.size

  span = @span else return false
  is_resumed = match @move {
    :deep_history => tree.covers(@target, state)
    :shallow_history => state == @target or tree.nodes[state].parent == @target
    :fresh | :stay => false
  }

  span.first <= state < span.end and not is_resumed
}

// Returns a route for each transition, highest rank first.
pub fn plan(tree: Tree, states: [State], transitions: [Transition]) -> List<Route> fails Fault {
  require states.size == tree.nodes.size

  claim if succeeds {
    is_ranked(result) and every route in result { route.fits(tree) }
  }

  claim if succeeds { are_planned(tree, result, transitions) }
  claim succeeds == are_sound(tree, transitions)

  var routes = List<Route>()
  for row, transition in transitions {
    invariant routes.size == row and every done, route in routes {
      route.row == done
        and route.stands_for(transitions[done])
        and route.fits(tree)
        and route.is_tight(tree)
    }

    invariant every done in 0..row { is_sound(tree, transitions[done]) }

    check_source(states, row, transition)
    check_delay(states, row, transition)
    check_target(states, row, transition)
    routes.push(route_of(tree, states, row, transition))
  }

  check_none_hidden(states, transitions)
  routes.sort_with(outranks)
  routes
}

fn route_of(tree: Tree, states: [State], row: Size, transition: Transition) -> Route fails Fault {
  require states.size == tree.nodes.size
  require 0 <= transition.source < states.size, 0 <= transition.target < states.size
  proved require (transition.move is :stay) == (transition.target == root)
  proved require if transition.trigger is :after_ms(delay) { delay >= 0 }

  claim if succeeds {
    result.row == row
      and result.stands_for(transition)
      and result.fits(tree)
      and result.is_tight(tree)
  }

  claim fails == are_in_two_regions(tree, transition.source, transition.target)

  Transition { source, trigger, guard, action, target, move } = transition
  depth = tree.nodes[source].depth
  stays = Route {
    row,
    source,
    depth,
    trigger,
    guard,
    action,
    target,
    move,
    span: none,
    reach: source,
  }

  if move is :stay { return stays }

  top = outermost_entered(tree, source, target)
  scope = tree.nodes[top].parent
  if tree.nodes[scope].kind is not :parallel {
    span = Span { scope, first: scope + 1, end: tree.nodes[scope].end }
    return Route { ..stays, span, reach: scope }
  }

  // Its own region would be left with no active state.
  if source != scope and not tree.covers(top, source) {
    why = "goes to {label(states, target)}, which is in another region of {label(states, scope)}"
    fail fault(states, row, transition, :crosses_regions, "{why}. Raise an event instead")
  }

  span = Span { scope, first: top, end: tree.nodes[top].end }
  Route { ..stays, span, reach: if source == scope { scope } else { top } }
}

// Returns the outermost state that's entered on the way from the source to the target.
fn outermost_entered(tree: Tree, source: Size, target: Size) -> Size {
  require source < tree.nodes.size, root < target < tree.nodes.size

  claim root < result <= target < tree.nodes[result].end
  claim tree.covers(tree.nodes[result].parent, source)
  claim every state, node in tree.nodes {
    if result <= state < target < node.end { not state <= source < node.end }
  }

  var top = target
  while not tree.covers(tree.nodes[top].parent, source) {
    decreases top

    top = tree.nodes[top].parent
  }

  top
}

fn check_source(states: [State], row: Size, transition: Transition) fails Fault {
  if not 0 <= transition.source < states.size {
    message = "transition {row} has source {transition.source}, {missing_row(states)}"
    fail Fault { problem: :bad_source, row, message }
  }
}

fn check_delay(states: [State], row: Size, transition: Transition) fails Fault {
  require 0 <= transition.source < states.size

  if transition.trigger is :after_ms(delay) and delay < 0 {
    fail fault(states, row, transition, :bad_delay, "waits {delay} ms, which is less than no time")
  }
}

fn check_target(states: [State], row: Size, transition: Transition) fails Fault {
  require 0 <= transition.source < states.size

  target = transition.target
  if not 0 <= target < states.size {
    fail fault(states, row, transition, :bad_target, "has target {target}, {missing_row(states)}")
  }

  if transition.move is :stay and target != root {
    why = "stays where it is, so it can't also go to {label(states, target)}"
    fail fault(states, row, transition, :bad_target, why)
  }

  if transition.move is not :stay and target == root {
    why = "has no target. Give it one other than the root, or make it stay"
    fail fault(states, row, transition, :bad_target, why)
  }
}

// A row that always loses is likely to be a guarded exception that was put after its fallback.
fn check_none_hidden(states: [State], transitions: [Transition]) fails Fault {
  proved require every transition in transitions { 0 <= transition.source < states.size }

  claim succeeds == none_is_hidden(transitions)

  leaders = leaders_of(transitions.map(transition => key_of(transition.source, transition.trigger)))

  // At each leader's position, the row with its source and trigger that has no guard.
  var unguarded_rows: List<Size?> = List.filled(transitions.size, none)
  for row, transition in transitions {
    invariant every done in 0..row {
      if transitions[done].guard == 0 { unguarded_rows[leaders[done]] is not none }
    }

    invariant every leader, unguarded in unguarded_rows {
      if unguarded is some(earlier) {
        earlier < row and transitions[earlier].guard == 0 and leaders[earlier] == leader
      }
    }

    if unguarded_rows[leaders[row]] is some(earlier) {
      why = "is hidden by transition {earlier}, which has the same source and trigger and no guard"
      fail fault(states, row, transition, :hidden_transition, why)
    }

    if transition.guard == 0 { unguarded_rows[leaders[row]] = row }
  }
}

fn fault(states: [State], row: Size, transition: Transition, problem: Problem, why: Str) -> Fault {
  require 0 <= transition.source < states.size

  Fault { problem, row, message: "transition {row} from {label(states, transition.source)} {why}" }
}
