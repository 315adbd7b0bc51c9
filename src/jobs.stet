// Waking the devices for one choice: how far each has got, and what it's to be sent next.

import ./attempt { Attempt }
import ./intent { settling_time }
import ./messages { Command }
import ./place { Place, carries, path_to }
import ./power { long_ago, longest_reply }
import ./tree { Device, Tree }

// How far one device has got.
pub type Job =
  | not_started
  | waking(Attempt)
  | awake
  | switched
  // It was up and then went off. Someone probably meant that, so it isn't woken again.
  | dismissed

pub type Jobs {
  by_place: Map<Place, Job> = Map(),
  source_up_at: MonotonicTime = long_ago,
  // When the choice was made, or a device other than the source last came up for it.
  others_changed_at: MonotonicTime,
}

pub fn Jobs.new(now: MonotonicTime) -> Jobs { Jobs { others_changed_at: now } }

pub fn Jobs.at(self, location: Place) -> Job { @by_place.get(location) else :not_started }

// Returns whether the device at this place is in use for this choice, and has come up.
pub fn Jobs.is_up(self, location: Place) -> Bool { @at(location) is :awake | :switched }

pub fn Jobs.is_waiting_for(self, location: Place, now: MonotonicTime) -> Bool {
  @at(location) is :waking(attempt) and now < attempt.overdue_at
}

// Returns whether any device is starting, or has only just come up.
pub fn Jobs.is_room_changing(self, source: Place, now: MonotonicTime) -> Bool {
  now < @source_up_at + settling_time
    or @is_waiting_for(source, now)
    or @are_others_changing(source, now)
}

pub fn Jobs.are_others_changing(self, source: Place, now: MonotonicTime) -> Bool {
  now < @others_changed_at + settling_time
    or @by_place.any((location, _) => location != source and @is_waiting_for(location, now))
}

// Returns the first command for a device. One that was last seen on is still asked, since it may
// have been turned off without a word.
pub fn first_command(device: Device) -> Command {
  is_asleep = device.power.belief is :asleep
  if is_asleep and device.power_key is :discrete { return :power_on(device.address) }
  :ask_power(device.address)
}

pub fn Jobs.note_question(edit self, device: Device, now: MonotonicTime) {
  if @at(device.place) is :not_started {
    @by_place[device.place] = :waking(Attempt.new(device, now))
  }

  // A hold that has begun since shouldn't outlast the attempt, or its next toggle would never come.
  if device.power_key is :toggle and @at(device.place) is :waking(attempt) {
    @by_place[device.place] = :waking(attempt.prolonged(device.power.next_check_by(), now))
  }
}

pub fn Jobs.note_wake(edit self, device: Device, now: MonotonicTime) {
  attempt = match @at(device.place) {
    :waking(current) => current
    else => Attempt.new(device, now)
  }

  @by_place[device.place] = :waking(attempt.after_try(device, now))
}

// A device that's put to sleep for being out of use is woken again if it's needed.
pub fn Jobs.note_standby(edit self, location: Place) { _ = @by_place.swap_remove(location) }

pub fn Jobs.note_switched(edit self, hub: Place) { @by_place[hub] = :switched }

// Has a hub that's up told its input.
pub fn Jobs.switch_again(edit self, hub: Place) { @by_place[hub] = :awake }

pub fn Jobs.note_up(edit self, location: Place, source: Place, now: MonotonicTime) {
  @by_place[location] = :awake
  if location == source { @source_up_at = now } else { @others_changed_at = now }
}

// Records that a device which was up no longer is. It's only woken again if it may have gone off
// before the viewer asked for it.
pub fn Jobs.note_gone(edit self, device: Device, is_old_news: Bool, now: MonotonicTime) {
  @by_place[device.place] = if is_old_news {
    :waking(Attempt.new(device, now))
  } else if device.power.belief is :unknown | :waking {
    :waking(Attempt.asking(device, now))
  } else if device.power.belief is :asleep and device.power.was_just_asked(now) {
    // If it came up with no sign, this may be a late answer.
    :waking(Attempt.watching(longest_reply, now))
  } else {
    :dismissed
  }
}

// Records that a device has joined the tree, and may be starting. If the one at that place had come
// up or been given up on, this may be the same device in standby, so it's watched but not woken.
pub fn Jobs.note_arrival(edit self, device: Device, now: MonotonicTime) {
  attempt = match @at(device.place) {
    :not_started => return
    :waking(current) if now < current.ends_at => current.after_return(now)
    else => Attempt.asking(device, now)
  }

  @by_place[device.place] = :waking(attempt)
}

// Records that a hub in standby has shown a sign of starting. It may never claim the screen or say
// unasked that it's on, so it's watched, but isn't woken.
pub fn Jobs.note_stirring(edit self, hub: Device, has_switched: Bool, now: MonotonicTime) {
  if hub.power.belief is not :asleep { return }
  attempt = match @at(hub.place) {
    :not_started | :awake | :switched => return
    :waking(current) => current
    :dismissed => Attempt.watching(0s, now)
  }

  @by_place[hub.place] = :waking(attempt.after_sign(has_switched, now))
}

// Gives a device all its tries again, unless it's up. The picture only goes back to waiting for one
// that's here and in standby.
pub fn Jobs.try_again(edit self, location: Place, tree: Tree, now: MonotonicTime) {
  overdue_at = match @at(location) {
    :not_started | :awake | :switched => return
    :waking(attempt) => attempt.overdue_at
    :dismissed => now
  }

  device = tree.at(location) else tree.absent.get(location) else return
  if tree.at(location) is not none and device.power.belief is :asleep {
    _ = @by_place.swap_remove(location)
    return
  }

  @by_place[location] = :waking(Attempt.new(device, now).overdue_from(overdue_at))
}

// Has each hub on the way to `source` that was switched told its input again.
pub fn Jobs.switch_all_again(edit self, source: Place) {
  claim @is_reset_along(path_to(source), old self)

  path = path_to(source)
  for at, location in path {
    invariant @is_reset_along(path[..at], old self)

    if @at(location) is :switched { @switch_again(location) }
  }
}

// Drops the jobs that aren't for the picture from `source`. A device that was starting goes on, and
// may still set others off.
pub fn Jobs.drop_sound_jobs(edit self, source: Place, now: MonotonicTime) {
  is_starting = @by_place.any((location, _) => {
    not carries(location, source) and @is_waiting_for(location, now)
  })

  if is_starting { @others_changed_at = now }
  @by_place.retain((location, _) => carries(location, source))
}

// Takes over the earlier jobs that aren't for the picture from `source`.
pub fn Jobs.keep_sound_jobs(edit self, earlier: Jobs, source: Place) {
  for location, job in earlier.by_place {
    if not carries(location, source) { @by_place[location] = job }
  }
}

// The device at this place is woken if it's needed and isn't on.
pub spec fn Jobs.may_wake(self, location: Place) -> Bool {
  @at(location) is :not_started or (@at(location) is :waking(attempt) and attempt.tries_left > 0)
}

pub spec fn Jobs.is_switched(self, hub: Place) -> Bool { @at(hub) is :switched }

// Each of these hubs that was switched in `before` is only awake, and the other jobs are the same.
pub spec fn Jobs.is_reset_along(self, hubs: [Place], before: Jobs) -> Bool {
  every location: Place {
    is_reset = hubs.has(location) and before.is_switched(location)
    @at(location) == if is_reset { :awake } else { before.at(location) }
  }
}

// Nothing has changed, apart from which devices that aren't up are being asked.
pub spec fn Jobs.has_same_progress(self, before: Jobs) -> Bool {
  identical(self, Jobs { ..before, by_place: @by_place }) and every location: Place {
    @is_up(location) == before.is_up(location)
      and @is_switched(location) == before.is_switched(location)
  }
}
