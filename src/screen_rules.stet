// Who gets the screen, and what a box that wakes by itself can't do. Nothing here is ever built.

import ./exchanges { Answers }
import ./goal { Goal }
import ./intent { Record }
import ./messages { Event }
import ./place { Place, is_on_the_way, television }
import ./power { long_ago }
import ./tree { Device, Tree }

// The box at this place was pressed in the last 90 s, or is trusted and has asked for the
// television in the last 10 s.
pub spec fn shows_person(source: u16, tree: Tree, now: MonotonicTime) -> Bool {
  any device in tree.devices {
    device.place == source
      and (now <= device.record.pressed_at + 90s
        or (device.record.is_trusted and now <= device.record.asked_for_television_at + 10s))
  }
}

// The box at this place was pressed in the last 90 s, and is still owed the screen for it.
pub spec fn is_owed_screen(source: u16, tree: Tree, now: MonotonicTime) -> Bool {
  any device in tree.devices {
    device.place == source
      and device.record.is_press_waiting()
      and now <= device.record.pressed_at + 90s
  }
}

// The choice is the same, and no device is woken that wasn't going to be, except this one.
pub spec fn wakes_no_other(address: u8?, after: Goal, before: Goal, tree: Tree) -> Bool {
  :watch(plan) = after else return before is :off(_)
  before is :watch(earlier) and plan.source == earlier.source and every location: Place {
    if plan.jobs.may_wake(location) and not earlier.jobs.may_wake(location) {
      any device in tree.devices { address == device.address and device.place == location }
    }
  }
}

// Unless this source is the choice or is behind it, the inputs and the sound are to be set again.
// So is the route, unless the source has answered more than five.
pub spec fn takes_screen_back(source: Place, goal: Goal, answers: Answers) -> Bool {
  :watch(plan) = goal else return true
  is_invited =
    source == plan.source or (plan.source != television and is_on_the_way(plan.source, source))
  if is_invited { return true }
  is_route_dropped = plan.route.is_done() and answers.count(source) <= 5
  not (plan.is_input_shown or is_route_dropped or plan.handover.is_sent) and every hub: Place {
    if hub != television and is_on_the_way(hub, plan.source) { not plan.jobs.is_switched(hub) }
  }
}

// The count of this box or hub goes up, as far as six, if it's heard within 10 s after a route, and
// otherwise starts again. The other counts stay.
pub spec fn counts_answer(
  source: Place,
  after: Answers,
  before: Answers,
  now: MonotonicTime,
) -> Bool {
  count = if now <= before.routed_at + 10s { min(before.count(source) + 1, 6) } else { 0 }
  every location: Place {
    after.count(location) == if location == source { count } else { before.count(location) }
  }
}

pub spec fn is_count_fresh(answers: Answers) -> Bool {
  every location: Place { answers.count(location) == 0 }
}

pub spec fn is_route_done(goal: Goal) -> Bool { goal is :watch(plan) and plan.route.is_done() }

// A press or a request for the television is on record for just the device that it came from.
pub spec fn records_signs(after: Tree, before: Tree, event: Event?, now: MonotonicTime) -> Bool {
  after.devices.size == before.devices.size and every i in 0..before.devices.size {
    has_noted(after.devices[i].record, before.devices[i], event, now)
  }
}

spec fn has_noted(after: Record, device: Device, event: Event?, now: MonotonicTime) -> Bool {
  before = device.record
  is_pressed = event is some(:pressed_on(pressed)) and pressed == device.address
  has_asked = event is some(:asked_for_television(asker)) and asker == device.address
  asked_at = after.asked_for_television_at

  after.pressed_at == (if is_pressed { now } else { before.pressed_at })
    and if has_asked {
      asked_at == now
    } else {
      asked_at == before.asked_for_television_at or asked_at == long_ago
    }
}

// Each box that was owed the screen for a press still is, on the wire or off it.
pub spec fn keeps_presses(after: Tree, before: Tree) -> Bool {
  identical(after.absent, before.absent)
    and after.devices.size == before.devices.size
    and every i in 0..before.devices.size {
      if before.devices[i].record.is_press_waiting() { after.devices[i].record.is_press_waiting() }
    }
}
