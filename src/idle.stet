// Puts devices to sleep when nobody is using them.

import ./goal { Goal }
import ./messages { Command }
import ./place { Place, carries, may_show }
import ./sound { Sound }
import ./tree { Device, Tree }

// How long a device that's out of use is left on, in case the viewer comes back to it.
const idle_time = 10m

// Use is only noted at each call, so it may have gone on for a moment longer. A stall allows for
// that, and so does the bar's leaving, so that nothing sleeps for those before its time is up.
const margin = 1s

// How long a device that woke by itself is left to finish its update.
pub const update_time = 30m

// Returns whether the device at `location` is, or may be, on the picture path or the sound path.
fn is_in_use(location: Place, goal: Goal, sound: Sound, tree: Tree, now: MonotonicTime) -> Bool {
  if sound.playing_away_at is some(bar) and carries(location, bar) { return true }

  is_for_sound = tree.is_on_sound_path(location) or may_feed_sound_bar(location, goal, tree)
  if is_for_sound and not (goal is :watch(_) and sound.is_bar_released(tree.is_bar_off())) {
    return true
  }

  :watch(current) = goal else return false

  if carries(location, current.source) or may_show(current.source, location) { return true }

  match current.status(tree, now) {
    // Until a switch has gone through, any earlier source may still be on the screen.
    :switching => true
    :stalled(_) => current.may_still_show(location, tree)
    :watching | :off => false
  }
}

// Until a sound bar is told what to play, it may be playing any of its own inputs, even with the
// television off. It forgets what it was told when it goes off.
fn may_feed_sound_bar(location: Place, goal: Goal, tree: Tree) -> Bool {
  bar = tree.sound_bar() else return false
  is_told = goal is :watch(current) and current.handover.is_sent and bar.power.belief is :awake
  carries(bar.place, location) and bar.power.may_be_on() and not is_told
}

// Records that a device has come out of standby. If nothing explains that, it may be updating.
pub fn note_waking(edit device: Device, goal: Goal, now: MonotonicTime) {
  is_explained = device.power.was_just_woken(now)
    or device.record.was_pressed(now)
    or goal.is_on_picture_path(device)
  if not is_explained { device.updating_until = now + update_time }
}

// Restarts the idle time of each device that's in use.
pub fn note_use(edit tree: Tree, goal: Goal, sound: Sound, now: MonotonicTime) {
  for index in 0..tree.devices.size {
    if is_in_use(tree.devices[index].place, goal, sound, tree, now) {
      tree.devices[index].used_at = now
    }
  }
}

// Returns the command for the furthest device that's been idle for long enough.
pub fn next_command(goal: Goal, sound: Sound, tree: Tree, now: MonotonicTime) -> Command? {
  claim if result is some(command) {
    command is :standby(address) and any device in tree.devices {
      device.address == address and not is_in_use(device.place, goal, sound, tree, now)
    }
  }

  is_bar_away = tree.sound_bar() is none and tree.bar_place() is not none
  has_margin = is_bar_away or goal.status(tree, now) is :stalled(_)
  wait = if has_margin { idle_time + margin } else { idle_time }
  var furthest: (Place, u8)? = none
  for device in tree.devices {
    is_due = now >= device.used_at + wait and now >= device.updating_until
    if not is_due
        or device.power.belief is :asleep
        or is_in_use(device.place, goal, sound, tree, now) {
      continue
    }

    if furthest is some((location, _)) and location > device.place { continue }
    furthest = (device.place, device.address)
  }

  :standby((try furthest).1)
}
