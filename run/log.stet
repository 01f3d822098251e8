// A record of all that has happened to an engine. It only exists in proofs, where it lets a claim
// speak of every step of a call, and of a pause that lasts for many calls.

import /chart/routes { Route }
import /chart/tree { Tree, root }
import ./contest { Cause, are_rightful }
import ./outcome { Snapshot, is_after_step, is_after_wait }
import ./rules { delay_of }

// `winners` and `refused` are positions in the routes. The refused ones' guards failed.
pub spec data Step { cause: Cause, winners: List<Size>, refused: List<Size> }

// A wait has its milliseconds.
pub spec type Happening = started | stepped(Step) | waited(Int) | stopped

pub spec data Entry { happening: Happening, after: Snapshot }

// Whether each entry follows from the one before it.
pub spec fn is_faithful(tree: Tree, routes: [Route], log: [Entry]) -> Bool {
  every at in 1..log.size { follows(tree, routes, log[at - 1].after, log[at]) }
}

pub spec fn follows(tree: Tree, routes: [Route], was: Snapshot, entry: Entry) -> Bool {
  opaque

  now = entry.after
  was.fits(tree, routes) and now.fits(tree, routes) and match entry.happening {
    :started => now.active()[root]
      and (every state, node in tree.nodes { now.position.choices[state] == node.initial })
      and (every at, route in routes { now.time_left[at] == delay_of(route) })
    :stepped(step) => are_rightful(tree, routes, was, step.cause, step.winners, step.refused)
      and is_after_step(tree, routes, step.winners, was, now)
    :waited(ms) => is_after_wait(routes, ms, was, now)
    :stopped => every flag in now.active() { not flag }
  }
}

// The events that have had their steps, in order.
pub spec fn events_in(log: [Entry]) -> [Int] { log.flat_map(entry => entry.events()) }

spec fn Entry.events(self) -> [Int] {
  if @happening is :stepped(step) and step.cause is :event(event) { [event] } else { [] }
}
