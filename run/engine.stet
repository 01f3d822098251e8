// Moves a chart from one set of active states to the next, a step at a time.

import /chart/routes { Route, is_ranked }
import /chart/tree { Tree, root }
import /washchart { Firmware, Machine }
import ./active { Active, actions_add_up, enters_in_order, exits_in_order }
import ./contest { Cause, are_answers, are_rightful, find_winners }
import ./format { Format }
import ./log { Entry, Happening, Step, events_in, is_faithful, ms_in }
import ./outcome { Situation, is_after_extension, is_after_step, is_after_wait, one_more_winner }
import ./position { Position, active_inside_active }
import ./rules { are_alternatives, is_over_a_day, may_have_left, replaces }
import ./saved { describes, is_allowed }
import ./timers { Timers, max_extended_ms }

pub type Engine {
  pub readonly tree: Tree,
  pub readonly routes: List<Route>,
  pub readonly format: Format,
  position: Position,
  timers: Timers,
  // Only used within a step. It's kept so that a step needn't allocate.
  winners: List<Size>,
  pub readonly log: ProofOnly<List<Entry>>,
}
  // **Never half in a state.**
  claim @position.is_whole(@tree)
  claim is_ranked(@routes) and every route in @routes { route.fits(@tree) }
  claim @format.fits(@tree, @routes)
  claim @timers.left.size == @routes.size
  claim every at, route in @routes { may_have_left(route, @timers.left[at]) }
  // **A time runs out once.** A row is never left due after an alternative to it has gone off.
  claim every a, one in @routes {
    every b, other in @routes {
      if are_alternatives(one, other) { @timers.left[a] == @timers.left[b] }
    }
  }
  // **Nothing else moves it.** The log accounts for its states, its history and its timers.
  claim @log.size > 0 and @log[@log.size - 1].after == situation(@position, @timers)
  claim is_faithful(@tree, @routes, @log)
  claim every method { @continues(old self) }
  claim every method except [wait] { ms_in(@log) == ms_in(old @log) }
  claim every method except [step] { events_in(@log) == events_in(old @log) }

pub spec fn Engine.flags(self) -> [Bool] { @position.active.flags }

spec fn situation(position: Position, timers: Timers) -> Situation {
  Situation { position, time_left: timers.left }
}

pub spec fn Engine.now(self) -> Situation { situation(@position, @timers) }

spec fn entry(happening: Happening, position: Position, timers: Timers) -> Entry {
  Entry { happening, after: situation(position, timers) }
}

// Whether it still runs the same chart, and its log has only grown.
pub spec fn Engine.continues(self, earlier: Engine) -> Bool {
  @tree == earlier.tree
    and @routes == earlier.routes
    and @format == earlier.format
    and earlier.log.is_prefix_of(@log)
}

// Whether it would restore these bytes.
pub spec fn Engine.accepts(self, bytes: [u8]) -> Bool {
  @format.owns(bytes) and is_allowed(@tree, @routes, bytes)
}

// Whether the bytes describe the chart as it was after an entry of the log.
pub spec fn Engine.is_described(self, at: Int, bytes: [u8]) -> Bool {
  0 <= at < @log.size
    and describes(bytes, @tree, @log[at].after.position.choices, @log[at].after.time_left)
}

// Whether the bytes are a snapshot of it as it is now.
pub spec fn Engine.is_saved_in(self, bytes: [u8]) -> Bool {
  @is_running() and @accepts(bytes) and @is_described(@log.size - 1, bytes)
}

pub fn Engine.new(take tree: Tree, take routes: List<Route>) -> Engine {
  proved require is_ranked(routes) and every route in routes { route.fits(tree) }

  format = Format.new(tree, routes)
  position = Position.new(tree)
  timers = Timers.new(routes)
  var winners = List<Size>()
  winners.reserve(routes.size)
  log: ProofOnly<List<Entry>> = proof_only([entry(:stopped, position, timers)])
  Engine { tree, routes, format, position, timers, winners, log }
}

pub fn Engine.is_running(self) -> Bool { @position.active.flags[root] }

pub fn Engine.is_active(self, state: Size) -> Bool {
  proved require state < @tree.nodes.size

  @position.active.flags[state]
}

pub fn Engine.start(edit self, edit machine: Machine) {
  proved require not @is_running() and machine.is_queueing()

  // **An event from a callback is always queued.**
  claim before Machine.lend(lent) { lent.is_queueing() }

  claim @is_running()
  claim machine.was_only_lent(old machine)
  claim machine.has_kept_up(old machine, old @flags(), @flags())
  claim if succeeds { actions_add_up(old @flags(), @flags()) }
  claim @log == old @log + [entry(:started, @position, @timers)]

  @timers.restart_all(@routes)
  @position.start(@tree, edit machine)
  @log = proof_only(@log + [entry(:started, @position, @timers)])
}

pub fn Engine.save(self, edit bytes: [u8]) {
  proved require @is_running() and bytes.size == @format.size

  claim @is_saved_in(bytes)

  @format.write(@tree, @position.choices, @timers.left, edit bytes)
}

pub fn Engine.restore(edit self, bytes: [u8], edit machine: Machine) {
  proved require not @is_running() and machine.is_queueing() and @accepts(bytes)

  // **An event from a callback is always queued.**
  claim before Machine.lend(lent) { lent.is_queueing() }

  // Entry actions are its only callbacks. As they add up, each active state gets just one.
  claim never uses Firmware except [Active.enter]
  claim if succeeds { actions_add_up(old @flags(), @flags()) }

  claim @is_saved_in(bytes)
  claim machine.was_only_lent(old machine)
  claim machine.has_kept_up(old machine, old @flags(), @flags())
  claim @log == old @log + [entry(:restored, @position, @timers)]

  @timers.restore(@tree, @routes, bytes)
  @position.restore(@tree, bytes, edit machine)
  @log = proof_only(@log + [entry(:restored, @position, @timers)])
}

pub fn Engine.stop(edit self, edit machine: Machine) {
  claim every flag in @flags() { not flag }
  claim machine.was_only_lent(old machine)
  claim machine.has_kept_up(old machine, old @flags(), @flags())
  claim if succeeds { actions_add_up(old @flags(), @flags()) }
  claim @log == old @log + [entry(:stopped, @position, @timers)]

  @position.stop(@tree, edit machine)
  @log = proof_only(@log + [entry(:stopped, @position, @timers)])
}

// Takes the transitions that the cause sets off, and returns whether there were any. All guards are
// asked before any action runs.
pub fn Engine.step(edit self, cause: Cause, edit machine: Machine) -> Bool {
  proved require machine.is_queueing()

  // **An event from a callback is always queued.**
  claim before Machine.lend(lent) { lent.is_queueing() }

  claim @is_running() == old @is_running()
  claim machine.was_only_lent(old machine)
  claim machine.has_kept_up(old machine, old @flags(), @flags())
  claim if succeeds { actions_add_up(old @flags(), @flags()) }

  // The winners are followed once each and in order, after the last guard has been asked.
  claim before Firmware.check_guard { not follow called }
  claim before follow(taken: taken) {
    any find_winners(winners: chosen) returned _ { chosen.get(follow.calls.size) == taken }
  }

  claim if succeeds { follow.calls.size == @winners.size }

  // Every winner happens, and none undoes another.
  claim result == (@winners.size > 0)
  claim is_after_step(@tree, @routes, @winners, old @now(), @now())
  claim if succeeds {
    @log[@log.size - 1].happening is :stepped(step)
      and step.cause == cause
      and step.winners == @winners
      and are_answers(@routes, @winners, step.refused)
  }

  claim @log.size == old @log.size + 1
  claim events_in(@log) == events_in(old @log) + if cause is :event(event) { [event] } else { [] }

  var refused: ProofOnly<List<Size>> = proof_only([])
  find_winners(
    @tree,
    @routes,
    @position.active.flags,
    @timers,
    cause,
    edit @winners,
    edit refused,
    edit machine,
  )
  prove are_rightful(@tree, @routes, old @now(), cause, @winners, refused)
  for at, winner in @winners {
    invariant @timers.left.size == @routes.size and follow.calls.size == at
    invariant machine.was_only_lent(old machine)
    invariant machine.has_kept_up(old machine, old @flags(), @position.active.flags)
    invariant @position.is_whole(@tree) and actions_add_up(old @flags(), @position.active.flags)

    invariant is_after_step(
      @tree,
      @routes,
      @winners[..at],
      old @now(),
      situation(@position, @timers),
    )

    // One winner doesn't leave another's source.
    invariant every later in at..@winners.size {
      @position.active.flags[@routes[@winners[later]].source]
    }

    spec between = situation(@position, @timers)
    follow(@tree, @routes, winner, edit @position, edit @timers, edit machine)
    proof one_more_winner(
      @tree,
      @routes,
      @winners,
      at,
      old @now(),
      between,
      situation(@position, @timers),
    )
  }

  spec step = Step { cause, winners: @winners, refused }
  @log = proof_only(@log + [entry(:stepped(step), @position, @timers)])
  not @winners.is_empty()
}

// Lets up to `limit` milliseconds pass, but stops when a timer runs out. Returns how many passed.
pub fn Engine.wait(edit self, limit: Int) -> Int {
  proved require limit >= 0

  // **Resuming.** No time passes for a state that has been left.
  claim identical(@position, old @position) and identical(@routes, old @routes)
  claim is_after_wait(@routes, result, old @now(), @now())
  claim @log == old @log + [entry(:waited(result), @position, @timers)]

  passed = @timers.run(@routes, @position.active.flags, limit)
  @log = proof_only(@log + [entry(:waited(passed), @position, @timers)])
  passed
}

// Returns whether the timer of the route at `timed` may be given this much more time.
pub fn Engine.has_room_for(self, timed: Size, extra_ms: Int) -> Bool {
  proved require timed < @routes.size

  claim result == not is_over_a_day(@now().time_left[timed] + extra_ms)

  extra_ms <= max_extended_ms - @timers.left[timed]
}

pub fn Engine.extend(edit self, timed: Size, extra_ms: Int) {
  proved require timed < @routes.size and @routes[timed].trigger is :after_ms(_)
  proved require @flags()[@routes[timed].source]
  proved require extra_ms >= 0 and not is_over_a_day(@now().time_left[timed] + extra_ms)

  claim is_after_extension(@routes, timed, extra_ms, old @now(), @now())
  claim @log == old @log + [entry(:extended(timed, extra_ms), @position, @timers)]

  @timers.extend(@routes, timed, extra_ms)
  @log = proof_only(@log + [entry(:extended(timed, extra_ms), @position, @timers)])
}

// Takes the transition at one position in `routes`.
fn follow(
  tree: Tree,
  routes: [Route],
  taken: Size,
  edit position: Position,
  edit timers: Timers,
  edit machine: Machine,
) {
  proved require taken < routes.size == timers.left.size
    and every each in routes { each.fits(tree) }
  proved require position.is_whole(tree) and position.active.flags[routes[taken].source]

  claim position.is_whole(tree) and timers.left.size == routes.size
  claim machine.was_only_lent(old machine)
  claim machine.has_kept_up(old machine, old position.active.flags, position.active.flags)
  claim if succeeds {
    actions_add_up(old position.active.flags, position.active.flags)
  }

  // Each state that it replaces gets its exit action, even if it's entered again, and no other
  // does.
  claim if succeeds {
    every state, was_active in old position.active.flags {
      Firmware.on_exit(state: state).calls.size
        == if was_active and replaces(routes[taken], state) { 1 } else { 0 }
    }
  }

  // Regions too are left last row first, and entered first row first.
  claim before Firmware.on_exit(_, state) { exits_in_order(state) }
  claim before Firmware.on_entry(_, state) { enters_in_order(state, tree.nodes.size) }

  // Its own action runs once, after all of the exits and before any entry.
  claim if succeeds {
    Firmware.run_action.calls.size == if routes[taken].action == 0 { 0 } else { 1 }
  }

  claim before Firmware.on_exit {
    not Firmware.run_action called and not Firmware.on_entry called
  }

  claim before Firmware.run_action(_, action) {
    action == routes[taken].action and not Firmware.on_entry called
  }

  claim match routes[taken].span {
    some(span) =>
      position.active.flags[routes[taken].target] and position.is_same_outside(old position, span)
    none => position.active.flags == old position.active.flags
  }

  // **Resuming.** What's entered afresh starts over, and nothing else does. So a state keeps its
  // choice and its time while it's left, and when it's resumed.
  claim is_after_step(
    tree,
    routes,
    [taken],
    old situation(position, timers),
    situation(position, timers),
  )

  route = routes[taken]
  if route.span is some(span) {
    proof active_inside_active(position, tree, span.scope, route.source)
    position.leave(tree, span, edit machine)
  }

  if route.action != 0 {
    machine.lend(lent => Firmware.run_action(edit lent, route.action))
  }

  if route.span is some(span) { position.arrive(tree, route, span, edit machine) }
  timers.restart_after(tree, routes, taken, position.active.flags)
}
