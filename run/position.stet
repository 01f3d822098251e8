// Where a chart is: its active states, and the child that each nested state has chosen.

import /chart/routes { Route, Span }
import /chart/tree { Tree, root }
import /washchart { Firmware, Machine }
import ./active { Active, actions_add_up, enters_in_order, exits_in_order }
import ./format { choice_in }
import ./rules { resets_choice, steers }
import ./saved { are_choices_allowed, word }

pub type Position {
  pub readonly active: Active,
  // For each nested state, the child that's active while it is. Leaving a state doesn't clear this,
  // so it's also the state's history.
  pub readonly choices: List<Size>,
}

// Each nested state has chosen one of its own children.
spec fn Position.fits(self, tree: Tree) -> Bool {
  @active.flags.size == tree.nodes.size
    and @choices.size == tree.nodes.size
    and every state, node in tree.nodes {
      if node.kind is :nested { tree.has_child(state, @choices[state]) }
    }
}

// A state is active just if its parent is, and either is parallel or has chosen it.
spec fn Position.agrees_with_parent(self, tree: Tree, state: Int) -> Bool {
  require 0 <= state < tree.nodes.size
  require @active.flags.size == tree.nodes.size, @choices.size == tree.nodes.size

  parent = tree.nodes[state].parent
  @active.flags[state]
    == (@active.flags[parent]
      and (tree.nodes[parent].kind is :parallel or @choices[parent] == state))
}

// This holds except in the middle of a transition.
pub spec fn Position.is_whole(self, tree: Tree) -> Bool {
  @fits(tree) and every state in 1..tree.nodes.size { @agrees_with_parent(tree, state) }
}

// The rows from `first` to `end` are waiting to be entered, and all the others are as they should
// be.
pub spec fn Position.has_gap(self, tree: Tree, first: Int, end: Int) -> Bool {
  @fits(tree) and every state in 1..tree.nodes.size {
    if first <= state < end { not @active.flags[state] } else { @agrees_with_parent(tree, state) }
  }
}

pub spec fn Position.is_same_outside(self, other: Position, span: Span) -> Bool {
  @active.flags.size == other.active.flags.size and every state, flag in @active.flags {
    span.first <= state < span.end or flag == other.active.flags[state]
  }
}

// **Resuming.** What's active inside a state follows from the choices inside it. So a state whose
// choices were kept while it was left comes back exactly as it was.
pub proof fn choices_decide(
  before: Position,
  after: Position,
  tree: Tree,
  outer: Size,
  inner: Size,
) {
  require before.is_whole(tree), after.is_whole(tree)
  require outer < tree.nodes.size, outer <= inner < tree.nodes[outer].end
  require before.active.flags[outer], after.active.flags[outer]
  require every state in outer..tree.nodes[outer].end {
    if tree.nodes[state].kind is :nested { before.choices[state] == after.choices[state] }
  }

  decreases inner

  claim before.active.flags[inner] == after.active.flags[inner]

  if inner > outer {
    choices_decide(before, after, tree, outer, tree.nodes[inner].parent)
  }
}

pub proof fn active_inside_active(position: Position, tree: Tree, outer: Size, inner: Size) {
  require position.is_whole(tree), outer < tree.nodes.size, outer <= inner < tree.nodes[outer].end
  decreases inner
  claim if position.active.flags[inner] { position.active.flags[outer] }

  if inner > outer {
    active_inside_active(position, tree, outer, tree.nodes[inner].parent)
  }
}

pub fn Position.new(tree: Tree) -> Position {
  claim result.is_whole(tree) and not result.active.flags[root]

  Position { active: Active.new(tree.nodes.size), choices: tree.nodes.map(node => node.initial) }
}

pub fn Position.start(edit self, tree: Tree, edit machine: Machine) {
  proved require @is_whole(tree) and not @active.flags[root]

  claim @is_whole(tree) and @active.flags[root]
  claim every state, node in tree.nodes { @choices[state] == node.initial }
  claim before Firmware.on_entry(_, state) { enters_in_order(state, tree.nodes.size) }
  claim machine.was_only_lent(old machine)
  claim machine.has_kept_up(old machine, old @active.flags, @active.flags)
  claim if succeeds { actions_add_up(old @active.flags, @active.flags) }

  prove every state in 0..tree.nodes.size { not @active.flags[state] } by {
    active_inside_active(self, tree, root, state)
  }

  for state, node in tree.nodes { @choices[state] = node.initial }

  @enter_chosen(tree, edit machine)
}

pub fn Position.restore(edit self, tree: Tree, bytes: [u8], edit machine: Machine) {
  proved require @is_whole(tree) and not @active.flags[root]
  proved require bytes.size >= 16 + 8 * tree.nodes.size and are_choices_allowed(tree, bytes)

  claim @is_whole(tree) and @active.flags[root]
  claim every state, choice in @choices { choice == word(bytes, state) }
  claim before Firmware.on_entry(_, state) { enters_in_order(state, tree.nodes.size) }
  claim machine.was_only_lent(old machine)
  claim machine.has_kept_up(old machine, old @active.flags, @active.flags)
  claim if succeeds { actions_add_up(old @active.flags, @active.flags) }

  prove every state in 0..tree.nodes.size { not @active.flags[state] } by {
    active_inside_active(self, tree, root, state)
  }

  for state in 0..tree.nodes.size { @choices[state] = choice_in(bytes, state) }

  @enter_chosen(tree, edit machine)
}

// Enters the root, and the states inside it that the choices lead to.
fn Position.enter_chosen(edit self, tree: Tree, edit machine: Machine) {
  proved require @fits(tree) and every flag in @active.flags { not flag }

  claim @is_whole(tree) and @active.flags[root] and @choices == old @choices
  claim machine.was_only_lent(old machine)
  claim machine.has_kept_up(old machine, old @active.flags, @active.flags)
  claim if succeeds { actions_add_up(old @active.flags, @active.flags) }

  @active.enter(proof_only(tree), root, edit machine)
  for state in 1..tree.nodes.size {
    invariant @has_gap(tree, state, tree.nodes.size) and @active.flags[root]

    if @is_called_for(tree, state) { @active.enter(proof_only(tree), state, edit machine) }
  }
}

pub fn Position.stop(edit self, tree: Tree, edit machine: Machine) {
  proved require @is_whole(tree)

  claim @is_whole(tree) and every flag in @active.flags { not flag }
  claim before Firmware.on_exit(_, state) { exits_in_order(state) }
  claim machine.was_only_lent(old machine)
  claim machine.has_kept_up(old machine, old @active.flags, @active.flags)
  claim if succeeds { actions_add_up(old @active.flags, @active.flags) }

  @active.exit_rows(tree, root, tree.nodes.size, edit machine)
}

pub fn Position.leave(edit self, tree: Tree, span: Span, edit machine: Machine) {
  proved require @is_whole(tree) and span.fits(tree)

  claim @has_gap(tree, span.first, span.end) and @choices == old @choices
  claim @is_same_outside(old self, span)
  claim machine.was_only_lent(old machine)
  claim machine.has_kept_up(old machine, old @active.flags, @active.flags)
  claim if succeeds { actions_add_up(old @active.flags, @active.flags) }

  @active.exit_rows(tree, span.first, span.end, edit machine)
}

// Fills a route's span, which has just been left, so that its target is active.
pub fn Position.arrive(edit self, tree: Tree, route: Route, span: Span, edit machine: Machine) {
  proved require route.fits(tree) and route.span == span and @has_gap(tree, span.first, span.end)
  proved require @active.flags[span.scope]

  claim @is_whole(tree) and @active.flags[route.target] and @is_same_outside(old self, span)
  claim every state, choice in @choices {
    if resets_choice(tree, route, @active.flags, state) {
      choice == tree.nodes[state].initial
    } else {
      choice == (old @choices)[state] or steers(tree, route, state)
    }
  }

  claim machine.was_only_lent(old machine)
  claim machine.has_kept_up(old machine, old @active.flags, @active.flags)
  claim if succeeds { actions_add_up(old @active.flags, @active.flags) }

  target = route.target
  for state in span.first..target + 1 {
    invariant @has_gap(tree, span.first, span.end)
    invariant @is_aimed(tree, span.first, state, target)
    invariant every other, choice in @choices {
      choice == (old @choices)[other] or steers(tree, route, other)
    }

    if tree.covers(state, target) { @choices[tree.nodes[state].parent] = state }
  }

  for state in span.first..span.end {
    invariant @has_gap(tree, state, span.end) and @is_same_outside(old self, span)
    invariant @is_aimed(tree, span.first, target + 1, target)
    invariant every done in span.first..state {
      if tree.covers(done, target) { @active.flags[done] }
    }

    invariant every other, choice in @choices {
      if other < state and resets_choice(tree, route, @active.flags, other) {
        choice == tree.nodes[other].initial
      } else {
        choice == (old @choices)[other] or steers(tree, route, other)
      }
    }

    invariant actions_add_up(old @active.flags, @active.flags)
    invariant machine.was_only_lent(old machine)
    invariant machine.has_kept_up(old machine, old @active.flags, @active.flags)

    if not @is_called_for(tree, state) { continue }
    leads_to_target = state != target and tree.covers(state, target)
    if not leads_to_target and not route.keeps_choice(tree, state) {
      @choices[state] = tree.nodes[state].initial
    }

    @active.enter(proof_only(tree), state, edit machine)
  }
}

// Each state from `first` to `end` that's on the way to the target is its parent's choice.
spec fn Position.is_aimed(self, tree: Tree, first: Int, end: Int, target: Int) -> Bool {
  every state, node in tree.nodes {
    if first <= state < end and state <= target < node.end { @choices.get(node.parent) == state }
  }
}

// Returns whether a state other than the root ought to be active, to judge by its parent.
fn Position.is_called_for(self, tree: Tree, state: Size) -> Bool {
  proved require state < tree.nodes.size and @fits(tree)

  parent = tree.nodes[state].parent
  @active.flags[parent] and (tree.nodes[parent].kind is :parallel or @choices[parent] == state)
}
