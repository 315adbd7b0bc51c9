// What it takes for the status to be `watching`. Nothing here is ever built.

import ./goal { Goal }
import ./messages { Command, Event }
import ./place { Place, is_on_the_way, parent, television }
import ./plan { Plan }
import ./tree { Tree }

// The television has been put on its input and the route has gone out. Each device on the way is
// up, and each hub has been put on its input.
pub spec fn is_finished(plan: Plan, tree: Tree) -> Bool {
  plan.is_input_shown and plan.route.is_done() and every device in tree.devices {
    if device.place != television and is_on_the_way(device.place, plan.source) {
      plan.is_up(device.place) and (device.place == plan.source or plan.is_switched(device.place))
    }
  }
}

// A device only counts as up while it's believed to be on.
pub spec fn agrees_with_power(goal: Goal, tree: Tree) -> Bool {
  :watch(plan) = goal else return true
  every device in tree.devices {
    if plan.is_up(device.place) { device.power.belief is :awake }
  }
}

// The television is on, and all that's between it and the source is on and has been set.
pub spec fn is_showing(goal: Goal, tree: Tree, is_television_on: Bool) -> Bool {
  goal is :watch(plan)
    and is_television_on
    and is_finished(plan, tree)
    and every device in tree.devices {
      if device.place != television and is_on_the_way(device.place, plan.source) {
        device.power.belief is :awake
      }
    }
}

// The television has still to be put on its input.
pub spec fn is_fresh(goal: Goal) -> Bool { not (goal is :watch(plan) and plan.is_input_shown) }

// Sending this command undoes nothing that counts as done, and skips nothing.
pub spec fn fits(command: Command, goal: Goal, tree: Tree, is_television_on: Bool) -> Bool {
  :watch(plan) = goal else return true
  match command {
    :television_off => false
    :show_input(_) => is_television_on
    :switch_input(switch) => every device in tree.devices {
      if device.address == switch.address { plan.is_up(device.place) }
    }
    else => true
  }
}
