// What may be put to sleep without costing the picture, and what belongs to a shutdown. The terms
// for the sound's way are in sound_rules.stet. Nothing here is ever built.

import ./goal { Goal }
import ./place { Place, is_on_the_way, television }
import ./plan { Plan }
import ./tree { Tree }

// The device with this address has no part in the picture from `source`.
pub spec fn is_spare(address: u8, source: Place, tree: Tree) -> Bool {
  every device in tree.devices {
    if device.address == address {
      not is_on_the_way(device.place, source)
        and (source == place.television or not is_on_the_way(source, device.place))
    }
  }
}

// The television has been put on its input. So has each hub that's believed to be on and leads both
// to the source and to the device with this address, unless one in front of it is in standby.
pub spec fn is_switched_away(address: u8, goal: Goal, tree: Tree) -> Bool {
  goal is :watch(plan) and plan.is_input_shown and every device in tree.devices {
    if device.address == address { is_past_set_hubs(device.place, plan, tree) }
  }
}

pub spec fn is_past_set_hubs(location: Place, plan: Plan, tree: Tree) -> Bool {
  every hub in tree.devices {
    is_shared = is_on_the_way(hub.place, plan.source) and is_on_the_way(hub.place, location)
    if hub.place != television and is_shared and hub.power.belief is :awake {
      plan.jobs.is_switched(hub.place) or any other in tree.devices {
        is_on_the_way(other.place, hub.place) and other.power.belief is :asleep
      }
    }
  }
}

// The viewer turned the television off in the last 181 s, and this device is due a standby for
// that.
pub spec fn is_part_of_shutdown(address: u8, goal: Goal, tree: Tree, now: MonotonicTime) -> Bool {
  goal is :off(rest)
    and now <= rest.began_at + 181s
    and any device in tree.devices { device.address == address and rest.is_asking(device.place) }
}

// The shutdown is the one that was under way, and has at most been given a standby to repeat.
pub spec fn is_same_shutdown(after: Goal, before: Goal, may_repeat: Bool) -> Bool {
  :off(rest) = after else return true
  before is :off(earlier) and rest.began_at == earlier.began_at and every location: Place {
    if rest.is_asking(location) { may_repeat or earlier.is_asking(location) }
  }
}
