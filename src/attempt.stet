// One go at waking a device, or at finding out whether it has come up.

import ./messages { Command, PowerKey }
import ./power { long_ago, longest_wake }
import ./tree { Device }

// How many times one choice tries to wake a device. Up to three "power on" keys are sent unchecked,
// and a device that's turning off or is behind a slow hub may miss them all. So there's a fourth,
// which waits until it says that it's in standby, as each toggle does.
table wake_tries(power_key: PowerKey) -> Size {
  :discrete => 4
  :toggle   => 3
}

// Someone may press a device's keys all evening, and that mustn't keep the questions going. This is
// enough for one press on the slowest.
const most_spare_time = 4m

pub type Attempt {
  // From then on, the devices behind this one stop waiting for it.
  pub readonly overdue_at: MonotonicTime,
  // From then on, nothing more is sent to it unless it turns up.
  pub readonly ends_at: MonotonicTime,
  pub readonly tries_left: Size,
  next_try_at: MonotonicTime,
  // How much longer presses on the device may still make it last.
  spare_time: Duration = most_spare_time,
  // When it last showed a sign of starting, if it's a hub.
  last_sign_at: MonotonicTime = long_ago,
}

// Returns an attempt with all its tries.
pub fn Attempt.new(device: Device, now: MonotonicTime) -> Attempt {
  Attempt { ..Attempt.asking(device, now), tries_left: wake_tries(device.power_key) }
}

// Returns an attempt that only asks. The devices behind this one still wait for it.
pub fn Attempt.asking(device: Device, now: MonotonicTime) -> Attempt {
  Attempt {
    overdue_at: now + device.power.wake_allowance(),
    ends_at: max(now + longest_wake, device.power.next_check_by()),
    tries_left: 0,
    next_try_at: now,
  }
}

// Returns an attempt that only asks, and that nothing waits for.
pub fn Attempt.watching(length: Duration, now: MonotonicTime) -> Attempt {
  Attempt { overdue_at: now, ends_at: now + length, tries_left: 0, next_try_at: now }
}

pub fn Attempt.next_command(self, device: Device, now: MonotonicTime) -> Command? {
  if now >= @ends_at { return none }
  if @tries_left > 0 and now >= @next_try_at and @wake_command(device, now) is some(command) {
    return command
  }

  if device.power.is_question_due(now) { :ask_power(device.address) } else { none }
}

fn Attempt.wake_command(self, device: Device, now: MonotonicTime) -> Command? {
  is_checked = device.power.is_checked(now)
  match device.power_key {
    :discrete => {
      is_due = if @tries_left == 1 { is_checked } else { device.power.needs_power_on(now) }
      if is_due { :power_on(device.address) } else { none }
    }
    :toggle => if is_checked { :toggle_power(device.address) } else { none }
  }
}

// Returns this attempt once a command to wake the device has been sent.
pub fn Attempt.after_try(self, device: Device, now: MonotonicTime) -> Attempt {
  if @tries_left == 0 { panic("a device is only woken while it has tries left") }
  Attempt {
    ..self,
    tries_left: @tries_left - 1,
    next_try_at: now + device.power.retry_interval(),
    ends_at: max(@ends_at, device.power.next_check_by()),
  }
}

// Returns this attempt once the device has come back on the wire, and may be starting.
pub fn Attempt.after_return(self, now: MonotonicTime) -> Attempt {
  Attempt { ..self, ends_at: max(@ends_at, now + longest_wake) }
}

// Returns this attempt once a hub in standby has shown a sign of starting.
//
// The spare time only limits one run of presses. Otherwise a few presses in vain would use it up,
// and the hub wouldn't be seen to come up later in the evening. So a sign after a pause, or a
// change of input, begins a new run, with time for this start and the usual amount to spare.
pub fn Attempt.after_sign(self, has_switched: Bool, now: MonotonicTime) -> Attempt {
  is_new_run = has_switched or now > @last_sign_at + longest_wake
  spare_time = if is_new_run { longest_wake + most_spare_time } else { @spare_time }
  Attempt { ..self, spare_time, last_sign_at: now }.prolonged(now + longest_wake, now)
}

// Returns this attempt, lasting until this time if it can spare that. One that had ended only asks.
pub fn Attempt.prolonged(self, until: MonotonicTime, now: MonotonicTime) -> Attempt {
  from = max(@ends_at, now)
  if until <= from { return self }
  extra = min(until - from, @spare_time)
  Attempt {
    ..self,
    ends_at: from + extra,
    tries_left: if now < @ends_at { @tries_left } else { 0 },
    spare_time: @spare_time - extra,
  }
}

// Returns this attempt, with the devices behind it waiting only until this time.
pub fn Attempt.overdue_from(self, overdue_at: MonotonicTime) -> Attempt {
  Attempt { ..self, overdue_at }
}
