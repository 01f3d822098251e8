// **A pause loses nothing,** however long it lasts and whatever else happens meanwhile. Nor does a
// power cut. And extra time delays a timer by just that much.

import crc
import ./chart/routes { Route }
import ./chart/tree { Tree, root }
import ./run/contest { are_rightful, is_candidate }
import ./run/engine { Engine }
import ./run/log { Entry, follows, is_faithful }
import ./run/outcome { Situation, is_after_step }
import ./run/position { active_inside_active, choices_decide }
import ./run/rules { are_alternatives, is_within, replaces, resets_choice, resets_time, steers }
import ./run/saved { is_undamaged }

// Say that `state` was left at one entry of an engine's log, and that deep history resumed it at a
// later one, with no stop or start in between. Then all that's inside it is just as it was. The one
// exception is a timer that itself went off to leave the state.
pub proof fn a_pause_loses_nothing(engine: Engine, state: Size, paused: Size, resumed: Size) {
  require 0 < paused < resumed < engine.log.size, state < engine.tree.nodes.size
  require engine.log[paused - 1].after.is_active(state)
  require every at in paused..resumed { is_away(engine.log[at], state) }
  require resumes(engine.routes, engine.log[resumed], state)

  claim every inner in state..engine.tree.nodes[state].end {
    engine.log[resumed].after.is_active(inner) == engine.log[paused - 1].after.is_active(inner)
  }

  claim remembers(
    engine.tree,
    engine.routes,
    state,
    engine.log[paused],
    engine.log[paused - 1].after,
    engine.log[resumed].after,
  )

  (tree, routes, log) = (engine.tree, engine.routes, engine.log)
  (before, after) = (log[paused - 1].after, log[resumed].after)
  all_the_while(tree, routes, log, state, paused, resumed - 1)
  on_resuming(tree, routes, log[resumed - 1].after, log[resumed], state)

  // The entry that left the state also says that the chart was whole before it.
  unfold follows(tree, routes, before, log[paused])
  prove every inner in state..tree.nodes[state].end {
    after.is_active(inner) == before.is_active(inner)
  } by {
    choices_decide(before.position, after.position, tree, state, inner)
  }
}

// **A restored machine carries on just as the saved one would have.** Say that `save` wrote these
// bytes. Then any engine that has the same tables accepts them. And where its log has their
// restore, it has the same active states, history and times, which are all that later entries go
// by.
pub proof fn a_restore_loses_nothing(saved: Engine, bytes: [u8], engine: Engine, restored: Size) {
  require saved.is_saved_in(bytes), engine.tree == saved.tree, engine.routes == saved.routes
  require 0 < restored < engine.log.size

  spec was = saved.log[saved.log.size - 1].after
  spec now = engine.log[restored].after

  claim engine.accepts(bytes)
  claim if engine.log[restored].happening is :restored and engine.is_described(restored, bytes) {
    now.time_left == was.time_left and every state, node in engine.tree.nodes {
      now.is_active(state) == was.is_active(state)
        and if node.kind is :nested { now.position.choices[state] == was.position.choices[state] }
    }
  }

  if engine.log[restored].happening is :restored and engine.is_described(restored, bytes) {
    // This says that the chart is whole, and running.
    unfold follows(engine.tree, engine.routes, engine.log[restored - 1].after, engine.log[restored])
    prove every state in 0..engine.tree.nodes.size {
      now.is_active(state) == was.is_active(state)
    } by {
      choices_decide(was.position, now.position, engine.tree, root, state)
    }
  }
}

// **A change to any one byte is always caught.**
pub proof fn a_changed_byte_is_damage(bytes: [u8], at: Size, byte: u8) {
  require is_undamaged(bytes), at < bytes.size, byte != bytes[at]

  claim not is_undamaged(bytes.with_item_at(at, byte))

  end = bytes.size - 4
  if at < end { crc.crc32_shows_change(0, bytes[..end], at, byte) }
}

// So is a snapshot that's cut short, or that has anything added.
pub proof fn another_size_is_damage(shorter: [u8], longer: [u8]) {
  require shorter.is_prefix_of(longer), shorter.size < longer.size

  claim not (is_undamaged(shorter) and is_undamaged(longer))
}

// **Added time makes a timer go off later by exactly that much.** Say that a timer was given `ms`
// at one entry of an engine's log, and that it was left to run up to a later one. Then it's due
// just if its source has since been active for the time that it had left, and `ms` more.
pub proof fn added_time_is_exact(engine: Engine, timer: Size, ms: Int, added: Size, last: Size) {
  require 0 < added <= last < engine.log.size, timer < engine.routes.size
  require engine.log[added].happening is :extended(timed, given)
    and given == ms
    and timed < engine.routes.size
    and are_alternatives(engine.routes[timer], engine.routes[timed])
  require every at in added + 1..last + 1 {
    lets_run(engine.tree, engine.routes, engine.log[at], timer)
  }

  spec (route, now) = (engine.routes[timer], engine.log[last].after)
  spec had_left = engine.log[added - 1].after.time_left[timer]

  claim is_candidate(route, now.active(), now.time_left[timer], :timers)
    == (now.is_active(route.source)
      and ms_active(engine.log[added + 1..last + 1], route.source) >= had_left + ms)

  // This says what the entry added.
  unfold follows(engine.tree, engine.routes, engine.log[added - 1].after, engine.log[added])
  runs_down(engine.tree, engine.routes, engine.log, timer, added, last)
}

// Whether an entry neither starts a timer over nor adds to it.
spec fn lets_run(tree: Tree, routes: [Route], entry: Entry, timer: Size) -> Bool {
  timer < routes.size and match entry.happening {
    :waited(_) => true
    :stepped(step) => every winner in step.winners {
      winner < routes.size
        and not are_alternatives(routes[timer], routes[winner])
        and not resets_time(tree, routes[winner], entry.after.active(), routes[timer].source)
    }
    :extended(timed, _) =>
      timed < routes.size and not are_alternatives(routes[timer], routes[timed])
    :started | :restored | :stopped => false
  }
}

// The milliseconds that passed while a state was active.
spec fn ms_active(entries: [Entry], state: Int) -> Int {
  entries.sum(entry => {
    if entry.happening is :waited(ms) and entry.after.is_active(state) { ms } else { 0 }
  })
}

proof fn runs_down(
  tree: Tree,
  routes: [Route],
  log: [Entry],
  timer: Size,
  first: Size,
  last: Size,
) {
  require is_faithful(tree, routes, log), 0 < first <= last < log.size, timer < routes.size
  require log[first].after.time_left.size == routes.size, log[first].after.time_left[timer] >= 0
  require every at in first + 1..last + 1 { lets_run(tree, routes, log[at], timer) }
  decreases last

  spec passed = ms_active(log[first + 1..last + 1], routes[timer].source)

  claim log[last].after.time_left.size == routes.size
  claim log[last].after.time_left[timer] == max(log[first].after.time_left[timer] - passed, 0)

  if last > first { runs_down(tree, routes, log, timer, first, last - 1) }
}

// Whether an entry is a step, a wait or an extension that ends with the state inactive.
spec fn is_away(entry: Entry, state: Int) -> Bool {
  entry.happening is :stepped(_) | :waited(_) | :extended(_, _) and not entry.after.is_active(state)
}

spec fn resumes(routes: [Route], entry: Entry, state: Int) -> Bool {
  entry.happening is :stepped(step) and any winner in step.winners {
    winner < routes.size and routes[winner].move is :deep_history and routes[winner].target == state
  }
}

// Whether the choices and timers inside a state are the same, apart from the timers that went
// off in `first`.
spec fn remembers(
  tree: Tree,
  routes: [Route],
  state: Int,
  first: Entry,
  was: Situation,
  now: Situation,
) -> Bool {
  was.fits(tree, routes)
    and now.fits(tree, routes)
    and (every inner, choice in now.position.choices {
      if is_within(tree, inner, state) { choice == was.position.choices[inner] }
    })
    and every at, route in routes {
      if is_within(tree, route.source, state) {
        now.time_left[at] == was.time_left[at]
          or (was.is_active(state)
            and first.happening is :stepped(step)
            and any winner in step.winners {
              winner < routes.size and are_alternatives(route, routes[winner])
            })
      }
    }
}

proof fn all_the_while(
  tree: Tree,
  routes: [Route],
  log: [Entry],
  state: Size,
  paused: Size,
  last: Size,
) {
  require is_faithful(tree, routes, log), every route in routes { route.fits(tree) }
  require 0 < paused <= last < log.size, state < tree.nodes.size
  require every at in paused..last + 1 { is_away(log[at], state) }
  decreases last

  claim remembers(tree, routes, state, log[paused], log[paused - 1].after, log[last].after)

  while_away(tree, routes, log[last - 1].after, log[last], state)
  if last > paused { all_the_while(tree, routes, log, state, paused, last - 1) }
}

proof fn while_away(tree: Tree, routes: [Route], was: Situation, entry: Entry, state: Size) {
  require follows(tree, routes, was, entry), every route in routes { route.fits(tree) }
  require state < tree.nodes.size, is_away(entry, state)

  claim remembers(tree, routes, state, entry, was, entry.after)

  // This says what the entry had to do.
  unfold follows(tree, routes, was, entry)
  stays_inactive(tree, was, state)
  stays_inactive(tree, entry.after, state)
  if entry.happening is :stepped(step) {
    // A winner's source was active.
    unfold are_rightful(tree, routes, was, step.cause, step.winners, step.refused)

    // What a winner resets or passes through is active afterward.
    unfold is_after_step(tree, routes, step.winners, was, entry.after)

    // So no winner passes through a state that's still away.
    prove every winner in step.winners {
      every inner in state..tree.nodes[state].end { not steers(tree, routes[winner], inner) }
    }
  }
}

proof fn on_resuming(tree: Tree, routes: [Route], was: Situation, entry: Entry, state: Size) {
  require follows(tree, routes, was, entry), every route in routes { route.fits(tree) }
  require state < tree.nodes.size, not was.is_active(state), resumes(routes, entry, state)

  claim entry.after.is_active(state) and remembers(tree, routes, state, entry, was, entry.after)

  // This says what the entry had to do.
  unfold follows(tree, routes, was, entry)
  stays_inactive(tree, was, state)
  if entry.happening is :stepped(step) {
    // No two winners overlap.
    unfold are_rightful(tree, routes, was, step.cause, step.winners, step.refused)

    // Deep history resets nothing inside its target.
    unfold is_after_step(tree, routes, step.winners, was, entry.after)

    // Any other winner keeps to another region.
    prove every winner in step.winners {
      route = routes[winner]
      (route.move is :deep_history and route.target == state)
        or every inner in state..tree.nodes[state].end {
          not replaces(route, inner) and not steers(tree, route, inner)
        }
    }
  }
}

proof fn stays_inactive(tree: Tree, situation: Situation, state: Size) {
  require situation.position.is_whole(tree), state < tree.nodes.size

  claim every inner in state..tree.nodes[state].end {
    if situation.is_active(inner) { situation.is_active(state) }
  } by {
    // This goes up from parent to parent.
    active_inside_active(situation.position, tree, state, inner)
  }
}
