// What it takes for the status to be `watching`. Nothing here is ever built.

import ./goal { Goal }
import ./messages { Command, Event }
import ./place { Place, is_on_the_way, parent, television }
import ./plan { Plan }
import ./power { long_ago }
import ./tree { Tree }

// The television has been put on its input and the route has gone out. Each device on the way is
// up, and each hub has been put on its input.
pub spec fn is_finished(plan: Plan, tree: Tree) -> Bool {
  plan.is_input_shown and plan.route.is_done() and every device in tree.devices {
    if device.place != television and is_on_the_way(device.place, plan.source) {
      plan.jobs.is_up(device.place)
        and (device.place == plan.source or plan.jobs.is_switched(device.place))
    }
  }
}

// A device only counts as up while it's believed to be on.
pub spec fn agrees_with_power(goal: Goal, tree: Tree) -> Bool {
  :watch(plan) = goal else return true
  every device in tree.devices {
    if plan.jobs.is_up(device.place) { device.power.belief is :awake }
  }
}

// The television is on, and all that's between it and the source is on and has been set.
pub spec fn is_showing(goal: Goal, tree: Tree, is_television_on: Bool) -> Bool {
  goal is :watch(plan)
    and is_television_on
    and is_finished(plan, tree)
    and every device in tree.devices {
      if device.place != television and is_on_the_way(device.place, plan.source) {
        device.power.belief is :awake
      }
    }
}

// Nothing has changed, apart from which devices that aren't up are being asked.
pub spec fn has_same_progress(after: Goal, before: Goal) -> Bool {
  :watch(plan) = after else return identical(after, before)
  before is :watch(earlier) and plan.has_same_progress(earlier)
}

// The television has still to be put on its input.
pub spec fn is_fresh(goal: Goal) -> Bool { not (goal is :watch(plan) and plan.is_input_shown) }

// Sending this command undoes nothing that counts as done, and skips nothing.
pub spec fn fits(command: Command, goal: Goal, tree: Tree, is_television_on: Bool) -> Bool {
  :watch(plan) = goal else return true
  match command {
    :television_off => false
    :show_input(_) => is_television_on
    :switch_input(switch) => every device in tree.devices {
      if device.address == switch.address { plan.jobs.is_up(device.place) }
    }
    else => true
  }
}

// No step counts as done that didn't before, unless it's the one that was just sent.
pub spec fn has_only_done(sent: Command?, after: Goal, before: Goal, tree: Tree) -> Bool {
  :watch(plan) = after else return true
  :watch(earlier) = before else return false
  is_route_kept = (plan.route.rally.prompted_at() == earlier.route.rally.prompted_at()
      or plan.route.rally.prompted_at() == long_ago)
    and (earlier.route.is_done() or not plan.route.is_done())

  (sent is some(:show_input(_)) or earlier.is_input_shown or not plan.is_input_shown)
    and (sent is some(:send_sound(_)) or earlier.handover.is_sent or not plan.handover.is_sent)
    and (sent is some(:route(_)) or is_route_kept)
    and every hub: Place {
      if plan.jobs.is_switched(hub) and not earlier.jobs.is_switched(hub) {
        sent is some(:switch_input(switch)) and any device in tree.devices {
          device.address == switch.address and device.place == hub
        }
      }
    }
}

// No step counts as done unless it did before, for the same source. The exceptions are a route that
// went out in the last 90 s, and a hub that has just reported its `input`.
pub spec fn has_done_nothing(after: Goal, before: Goal, input: Place?, now: MonotonicTime) -> Bool {
  :watch(plan) = after else return true

  // A hub that has echoed all its commands is sent back to the last press by the route alone.
  is_echo = before is :watch(stepped)
    and input == stepped.source
    and stepped.is_stepping(parent(stepped.source))
  are_hubs_kept = every hub: Place {
    if plan.jobs.is_switched(hub)
        and not (hub == parent(plan.source) and (input == plan.source or is_echo)) {
      before is :watch(other) and other.source == plan.source and other.jobs.is_switched(hub)
    }
  }

  are_hubs_kept
    and if before is :watch(earlier) and earlier.source == plan.source {
      (earlier.is_input_shown or not plan.is_input_shown)
        and (earlier.handover.is_sent or not plan.handover.is_sent)
        and (earlier.route.is_done()
          or now <= earlier.route.rally.prompted_at() + 90s
          or not plan.route.is_done())
        and (plan.route.rally.prompted_at() == earlier.route.rally.prompted_at()
          or plan.route.rally.prompted_at() == long_ago)
    } else {
      not (plan.is_input_shown or plan.handover.is_sent or plan.route.is_done())
        and plan.route.rally.prompted_at() == long_ago
    }
}
