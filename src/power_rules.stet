// What each event and command must do to what's known of a device's power. The times are
// README.md's, and are written out so that a slip in the code's constants is noticed. Nothing here
// is ever built.

import ./messages { Command, Event }
import ./place { is_place, parent }
import ./power { Belief, Power, PowerStatus }
import ./tree { Device, Tree }

pub spec fn follows_event(after: Tree, before: Tree, event: Event, now: MonotonicTime) -> Bool {
  after.devices.size == before.devices.size and every i in 0..before.devices.size {
    has_heard(after.devices[i].power, before.devices[i], event, now)
      and keeps_start(after.devices[i].power, before.devices[i].power)
  }
}

// A sign that a device has started is only forgotten once it's seen to be on.
pub spec fn keeps_start(after: Power, before: Power) -> Bool {
  before.started_at is none or after.started_at is not none or after.belief is :awake
}

spec fn has_heard(after: Power, device: Device, event: Event, now: MonotonicTime) -> Bool {
  before = device.power
  match event {
    :reported_power(report) if report.address == device.address => {
      follows_report(after, before, report.status, now)
    }
    :claimed_screen(source) if source == device.place => follows_claim(after, before, now)
    :bar_took_sound if device.address == messages.sound_bar => follows_claim(after, before, now)
    :pressed_on(address) | :asked_for_television(address) if address == device.address => {
      may_be_starting(after, device, now)
    }
    :rerouted(input) if is_place(input) and parent(input) == device.place => {
      started_at = if before.belief is :awake { before.started_at } else { now }
      after.started_at == started_at
        and after.belief == before.belief
        and has_no_new_times(after, before, now)
    }
    :undelivered(:standby(address)) if address == device.address => {
      after.belief == doubted(before.belief) and has_no_new_times(after, before, now)
    }
    else => identical(after, before)
  }
}

// The rules for a report of a device's power. `before` and `after` are what's known of that device.
pub spec fn follows_report(
  after: Power,
  before: Power,
  status: PowerStatus,
  now: MonotonicTime,
) -> Bool {
  believes_report(after, before, status, now)
    and protects_new_on(after, before, status)
    and checks_only_by_standby(after, before, status, now)
    and adds_no_doubt(after, before)
}

// A device that's on stays so while its "on" is protected from late answers. Otherwise the report
// is believed, unless it may be out of date. Then what was believed stays, but "on" becomes
// unknown.
spec fn believes_report(
  after: Power,
  before: Power,
  status: PowerStatus,
  now: MonotonicTime,
) -> Bool {
  if now <= before.late_until and before.belief is :awake { return after.belief is :awake }
  reported: Belief = match status {
    :on => :awake
    :turning_on => :waking
    :standby | :turning_off => :asleep
  }

  in_doubt = if before.belief is :awake { Belief.unknown } else { before.belief }
  after.belief == reported or (may_be_out_of_date(before, status, now) and after.belief == in_doubt)
}

// An "on" may be protected until 10 s after the last question before it. It has to be if it brings
// up a device that was in standby or starting. No other report changes that time.
spec fn protects_new_on(after: Power, before: Power, status: PowerStatus) -> Bool {
  was_starting = before.belief is :asleep or before.started_at is not none
  has_come_up = was_starting and before.belief is not :awake and after.belief is :awake
  is_protected = after.late_until == before.asked_at + 10s
  is_unchanged = after.late_until == before.late_until

  (is_protected or (is_unchanged and not has_come_up)) and (status is :on or is_unchanged)
}

// Any report ends the earlier check for a toggle. The only new check is a "standby" that can't be
// late, while a question from after the hold on toggles is open. Only "on" changes that hold.
spec fn checks_only_by_standby(
  after: Power,
  before: Power,
  status: PowerStatus,
  now: MonotonicTime,
) -> Bool {
  is_check = status is :standby and now > before.late_until and any asked_at in before.questions {
    asked_at >= before.toggle_hold_until and now <= asked_at + 10s
  }

  (after.checked_at is none or (is_check and after.checked_at == now))
    and (status is :on or after.toggle_hold_until == before.toggle_hold_until)
}

// A report opens no question, and makes no later report out of date.
spec fn adds_no_doubt(after: Power, before: Power) -> Bool {
  after.asked_at == before.asked_at
    and after.changed_at == before.changed_at
    and after.maybe_turned_off_at == before.maybe_turned_off_at
    and every asked_at in after.questions { before.questions.has(asked_at) }
}

// Only a command that may have turned a device off puts its "on" in doubt.
spec fn may_be_out_of_date(device: Power, status: PowerStatus, now: MonotonicTime) -> Bool {
  may_be_older(device, device.changed_at, now)
    and (status is not :on or may_be_older(device, device.maybe_turned_off_at + 3s, now))
}

// This time hasn't come yet, or a question from before it may still be answered.
spec fn may_be_older(device: Power, time: MonotonicTime, now: MonotonicTime) -> Bool {
  now < time or any asked_at in device.questions { asked_at < time and now <= asked_at + 10s }
}

// A device that claims the screen or takes the sound is on, unless a command may have turned it off
// since.
spec fn follows_claim(after: Power, before: Power, now: MonotonicTime) -> Bool {
  may_be_off = now < before.maybe_turned_off_at + 10s and before.belief is not :awake
  after.belief == (if may_be_off { Belief.unknown } else { :awake })
    and has_no_new_times(after, before, now)
}

// A device that's never been timed may take as long to start as any does.
spec fn least_hold(device: Device) -> Duration {
  if device.power_key is :toggle and device.power.wake_time is none { 90s } else { 20s }
}

spec fn may_be_starting(after: Power, device: Device, now: MonotonicTime) -> Bool {
  before = device.power
  after.belief == before.belief
    and (before.belief is :awake or after.started_at == now)
    and after.checked_at is none
    and after.toggle_hold_until >= now + least_hold(device)
    and has_no_new_times(after, before, now)
}

// No later report is doubted for longer than a change now would explain, and no hold is cut short.
spec fn has_no_new_times(after: Power, before: Power, now: MonotonicTime) -> Bool {
  after.changed_at <= max(before.changed_at, now)
    and after.maybe_turned_off_at == before.maybe_turned_off_at
    and after.toggle_hold_until >= before.toggle_hold_until
    and has_same_questions(after, before)
}

spec fn has_same_questions(after: Power, before: Power) -> Bool {
  after.questions == before.questions
    and after.asked_at == before.asked_at
    and after.late_until == before.late_until
}

spec fn doubted(belief: Belief) -> Belief {
  if belief is :asleep { :unknown } else { belief }
}

pub spec fn follows_command(after: Tree, before: Tree, sent: Command?, now: MonotonicTime) -> Bool {
  after.devices.size == before.devices.size and every i in 0..before.devices.size {
    was_sent(after.devices[i].power, before.devices[i], sent, now)
      and keeps_start(after.devices[i].power, before.devices[i].power)
  }
}

spec fn was_sent(after: Power, device: Device, sent: Command?, now: MonotonicTime) -> Bool {
  before = device.power
  match sent {
    some(:ask_power(address)) if address == device.address => {
      // Its own report that it's off is believed in the end, if it then ignores a question.
      has_gone_silent = before.dispute is not none
        and any asked_at in before.questions { now > asked_at + 10s }

      (after.belief == before.belief or (has_gone_silent and after.belief is :asleep))
        and after.asked_at == now
        and after.late_until == before.late_until
        and after.changed_at == before.changed_at
        and after.maybe_turned_off_at == before.maybe_turned_off_at
        and after.toggle_hold_until == before.toggle_hold_until
        and every asked_at in after.questions { asked_at == now or before.questions.has(asked_at) }
    }
    some(:power_on(address)) if address == device.address => {
      after.belief == doubted(before.belief) and has_no_new_times(after, before, now)
    }
    some(:toggle_power(address)) if address == device.address => {
      after.belief is :unknown
        and after.changed_at <= max(before.changed_at, now)
        and after.maybe_turned_off_at == now
        and after.toggle_hold_until >= max(before.toggle_hold_until, now + least_hold(device))
        and has_same_questions(after, before)
    }
    some(:standby(address)) if address == device.address => {
      after.belief is :asleep
        and after.changed_at == now + 3s
        and after.maybe_turned_off_at == now
        and after.toggle_hold_until == before.toggle_hold_until
        and has_same_questions(after, before)
    }
    else => identical(after, before)
  }
}

pub spec fn has_same_power(after: Tree, before: Tree) -> Bool {
  after.devices.size == before.devices.size and every i in 0..before.devices.size {
    identical(after.devices[i].power, before.devices[i].power)
  }
}
