// Which devices are connected, and what's remembered of them. Nothing here is ever built.

import ./intent { Record }
import ./messages { Announcement, Event }
import ./place { Place, is_place }
import ./power { Belief, Power, long_ago }
import ./tree { Device, Tree }

// The event's addresses can exist, and any device that it's from has announced itself.
pub spec fn makes_sense(event: Event, tree: Tree) -> Bool {
  match event {
    :announced(news) => 1 <= news.address <= 14 and is_place(news.place) and news.place != 0
    :left(address) | :asked_for_television(address) | :pressed_on(address) => tree.has(address)
    :reported_power(report) => tree.has(report.address)
    :undelivered(:standby(address)) => tree.has(address)
    :bar_took_sound | :bar_let_go => tree.has(messages.sound_bar)
    :claimed_screen(source) | :rerouted(source) | :chose(source) => is_place(source)
    :undelivered(_) | :turned_off | :pressed_volume(_) | :chose_output(_) => true
  }
}

// The device is where it said, in place of any that had its address or its place, and the others
// are untouched. If it was already there, so is its hold on toggles, and with the same key, all
// that's known of its power. Only the sound bar keeps its place against another address.
pub spec fn shows_arrival(after: Tree, before: Tree, news: Announcement) -> Bool {
  is_ignored = news.address != messages.sound_bar and any bar in before.devices {
    bar.address == messages.sound_bar and bar.place == news.place
  }

  are_others_kept = every device in before.devices {
    if device.address != news.address and (device.place != news.place or is_ignored) {
      after.devices.has(device)
    }
  }

  is_nothing_made_up = every device in after.devices {
    if device.address == news.address {
      device.place == news.place
        and device.power_key == news.power_key
        and every earlier in before.devices {
          if earlier.address == news.address and earlier.place == news.place {
            device.power.toggle_hold_until == earlier.power.toggle_hold_until
              and (earlier.power_key != news.power_key or identical(earlier.power, device.power))
          }
        }
    } else {
      before.devices.has(device)
    }
  }

  after.has(news.address) == not is_ignored and are_others_kept and is_nothing_made_up
}

// The device that was announced has the times of the last one at its place if it has the same
// address and power key, and otherwise has none.
pub spec fn has_own_times(after: Tree, before: Tree, news: Announcement) -> Bool {
  every device in after.devices {
    if device.address == news.address {
      last = last_at(before, news.place)
      if last is some(box) and box.address == news.address and box.power_key == news.power_key {
        device.power.wake_time == box.power.wake_time
          and device.power.reply_time == box.power.reply_time
      } else {
        device.power.wake_time is none and device.power.reply_time is none
      }
    }
  }
}

// The device that's at this place, or else the last one to leave it.
pub spec fn last_at(tree: Tree, location: u16) -> Device? {
  known = try Place.of(location)
  tree.at(known) else tree.absent.get(known)
}

// The device with this address is gone, and the others are untouched.
pub spec fn shows_departure(after: Tree, before: Tree, address: u8) -> Bool {
  are_others_kept = every device in before.devices {
    if device.address != address { after.devices.has(device) }
  }

  are_others_kept
    and every device in after.devices { device.address != address and before.devices.has(device) }
}

// The same devices are connected in the same way. Those that have left keep what's known of their
// power, and when they were pressed or asked for the television.
pub spec fn has_same_wiring(after: Tree, before: Tree) -> Bool {
  keeps_absent(after, before)
    and after.absent_toggle_hold == before.absent_toggle_hold
    and after.devices.size == before.devices.size
    and every i in 0..after.devices.size {
      after.devices[i].address == before.devices[i].address
        and after.devices[i].place == before.devices[i].place
        and after.devices[i].power_key == before.devices[i].power_key
    }
}

pub spec fn keeps_absent(after: Tree, before: Tree) -> Bool {
  every location: Place {
    identical(after.absent.get(location)?.power, before.absent.get(location)?.power)
      and after.absent.get(location)?.record.pressed_at
        == before.absent.get(location)?.record.pressed_at
      and after.absent.get(location)?.record.asked_for_television_at
        == before.absent.get(location)?.record.asked_for_television_at
  }
}

// What's believed of the device at each place, and what it has done, is the same whether it's on
// the wire or not.
pub spec fn remembers(after: Tree, before: Tree) -> Bool {
  every location: Place { memory(after, location) == memory(before, location) }
}

pub spec data Memory {
  belief: Belief,
  started_at: MonotonicTime?,
  changed_at: MonotonicTime,
  questions: List<MonotonicTime>,
  asked_at: MonotonicTime,
  late_until: MonotonicTime,
  record: Record,
}

pub spec fn memory(tree: Tree, location: Place) -> Memory {
  if tree.at(location) is some(device) { return memory_of(device.power, device.record) }
  if tree.absent.get(location) is some(device) { return memory_of(device.power, device.record) }
  Memory {
    belief: :unknown,
    started_at: none,
    changed_at: long_ago,
    questions: [],
    asked_at: long_ago,
    late_until: long_ago,
    record: Record.new(),
  }
}

spec fn memory_of(known: Power, record: Record) -> Memory {
  Memory {
    belief: known.belief,
    started_at: known.started_at,
    changed_at: known.changed_at,
    questions: known.questions,
    asked_at: known.asked_at,
    late_until: known.late_until,
    record,
  }
}
