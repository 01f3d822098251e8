// A record of all that has happened to an engine. It only exists in proofs, where it lets a claim
// speak of every step of a call, and of a pause that lasts for many calls.

import /chart/routes { Route }
import /chart/tree { Tree, root }
import ./contest { Cause, are_rightful }
import ./outcome { Situation, is_after_extension, is_after_step, is_after_wait }
import ./rules { delay_of }

// `winners` and `refused` are positions in the routes. The refused ones' guards failed.
pub spec data Step { cause: Cause, winners: List<Size>, refused: List<Size> }

// A wait has its milliseconds. An extension has a route's position, and the milliseconds it added.
pub spec type Happening =
  | started
  | restored
  | stepped(Step)
  | waited(Int)
  | extended(Size, Int)
  | stopped

pub spec data Entry { happening: Happening, after: Situation }

// Whether each entry follows from the one before it.
pub spec fn is_faithful(tree: Tree, routes: [Route], log: [Entry]) -> Bool {
  every at in 1..log.size { follows(tree, routes, log[at - 1].after, log[at]) }
}

pub spec fn follows(tree: Tree, routes: [Route], was: Situation, entry: Entry) -> Bool {
  opaque

  now = entry.after
  was.fits(tree, routes) and now.fits(tree, routes) and match entry.happening {
    :started => now.active()[root]
      and (every state, node in tree.nodes { now.position.choices[state] == node.initial })
      and (every at, route in routes { now.time_left[at] == delay_of(route) })
    :restored => now.active()[root]
    :stepped(step) => are_rightful(tree, routes, was, step.cause, step.winners, step.refused)
      and is_after_step(tree, routes, step.winners, was, now)
    :waited(ms) => is_after_wait(routes, ms, was, now)
    :extended(timed, ms) => is_after_extension(routes, timed, ms, was, now)
    :stopped => every flag in now.active() { not flag }
  }
}

// The events that have had their steps, in order.
pub spec fn events_in(log: [Entry]) -> [Int] { log.flat_map(entry => entry.events()) }

spec fn Entry.events(self) -> [Int] {
  if @happening is :stepped(step) and step.cause is :event(event) { [event] } else { [] }
}

// The milliseconds that have passed.
pub spec fn ms_in(log: [Entry]) -> Int {
  log.sum(entry => if entry.happening is :waited(ms) { ms } else { 0 })
}

// Whether it's a step that tried the timers, and had no winner. So any timer that has run out and
// whose source is active has just had its guard fail.
pub spec fn Entry.is_quiet(self) -> Bool {
  @happening is :stepped(step) and step.cause is :timers and step.winners.is_empty()
}

// Whether the entries from `first` up to `end` are steps that a machine had a reason to take. After
// a quiet one, the only reason is an event that a guard sent.
pub spec fn are_steps(log: [Entry], first: Int, end: Int) -> Bool {
  0 <= first <= end <= log.size and every at in first..end {
    log[at].happening is :stepped(step)
      and (step.cause is :event(_) or at == first or not log[at - 1].is_quiet())
  }
}

// Whether the log goes on from `first` with a machine's own steps. Either it comes to rest within
// `max_steps`, or it takes one more and is stopped.
pub spec fn settles(log: [Entry], first: Int, max_steps: Int, is_runaway: Bool) -> Bool {
  last = log.size - 1
  0 <= first <= last
    and if is_runaway {
      are_steps(log, first, last)
        and last - first == max_steps + 1
        and log[last].happening is :stopped
    } else {
      are_steps(log, first, log.size) and last - first <= max_steps and log[last].is_quiet()
    }
}

// Whether the log goes on from `first` with waits, each followed by steps. The machine comes to
// rest before more time passes.
pub spec fn passes_time(log: [Entry], first: Int, max_steps: Int, is_runaway: Bool) -> Bool {
  any last_wait in first..log.size {
    0 <= first
      and log[last_wait].happening is :waited(_)
      and settles(log, last_wait + 1, max_steps, is_runaway)
      and log[first].happening is :waited(_)
      and every at in first + 1..last_wait + 1 {
        match log[at].happening {
          :waited(_) => log[at - 1].is_quiet()
          :stepped(_) => true
          :started | :restored | :extended(_, _) | :stopped => false
        }
      }
  }
}
