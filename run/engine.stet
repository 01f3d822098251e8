// Moves a chart from one set of active states to the next.

import /chart/tree { Tree, root }
import /washchart { Machine }
import ./active { Active }

pub type Engine { tree: Tree, active: Active }

pub fn Engine.new(take tree: Tree) -> Engine {
  active = Active.new(tree.nodes.size)
  Engine { tree, active }
}

pub fn Engine.start(edit self, edit machine: Machine) {
  @active.enter(root, edit machine)
  for state in 1..@tree.nodes.size {
    parent = @tree.nodes[state].parent
    around = @tree.nodes[parent]
    if @active.flags[parent] and (around.kind is :parallel or around.initial == state) {
      @active.enter(state, edit machine)
    }
  }
}

pub fn Engine.stop(edit self, edit machine: Machine) {
  @active.exit_rows(root, @tree.nodes.size, edit machine)
}
