// The terms in which the library's main promises are claimed. Nothing here is ever built.

import ./goal { Goal }
import ./intent { Record }
import ./messages { Announcement, Command, Event, Output, Playing, VolumeKey }
import ./place { Place, digit, is_on_the_way, is_place, leads_to }
import ./power { Belief, Power, long_ago }
import ./tree { Device, Tree }

// The device carries the picture from `source`, or the sound to a sound bar that's the output.
pub spec fn is_needed(device: Device, source: Place, output: Output, tree: Tree) -> Bool {
  is_on_the_way(device.place, source) or any bar in tree.devices {
    output is :bar and bar.address == messages.sound_bar and is_on_the_way(device.place, bar.place)
  }
}

// The command is a step toward watching `source`, with its sound on `output`.
pub spec fn brings_up(command: Command, source: Place, output: Output, tree: Tree) -> Bool {
  match command {
    :television_on => true
    :show_input(input) => input == digit(source, 1)
    :ask_power(address) | :power_on(address) | :toggle_power(address) => {
      any device in tree.devices {
        device.address == address and is_needed(device, source, output, tree)
      }
    }
    :switch_input(switch) => any device in tree.devices {
      device.address == switch.address and leads_to(device.place, switch.input, source)
    }
    :route(to) => to == source
    :send_sound(to) => to == source and output is :bar and tree.has(messages.sound_bar)
    :release_sound => output is :speakers and tree.has(messages.sound_bar)
    :television_off | :standby(_) | :bar_volume(_) | :television_volume(_) => false
  }
}

// The command makes sense if the viewer wants `choice`, or with none, wants the television off.
pub spec fn suits(command: Command, choice: Place?, output: Output, tree: Tree) -> Bool {
  if command is :standby(_) | :bar_volume(_) | :television_volume(_) { return true }
  if choice is some(source) {
    brings_up(command, source, output, tree)
  } else {
    command is :television_off
  }
}

// The device with this address has no part in the picture from `source`.
pub spec fn is_spare(address: u8, source: Place, tree: Tree) -> Bool {
  every device in tree.devices {
    if device.address == address {
      not is_on_the_way(device.place, source)
        and (source == place.television or not is_on_the_way(source, device.place))
    }
  }
}

// The device with this address isn't the sound bar or in front of it. Nor is it behind it, unless
// the bar is on and has been told what to play, or is in standby with no sign of having started.
pub spec fn has_no_part_in_sound(address: u8, goal: Goal, tree: Tree) -> Bool {
  is_told = goal is :watch(plan) and plan.handover.is_sent
  every device in tree.devices {
    every bar in tree.devices {
      if device.address == address and bar.address == messages.sound_bar {
        is_bar_elsewhere = (is_told and bar.power.belief is :awake)
          or (bar.power.belief is :asleep and bar.power.started_at is none)
        not is_on_the_way(device.place, bar.place)
          and (is_bar_elsewhere or not is_on_the_way(bar.place, device.place))
      }
    }
  }
}

// The viewer turned the television off in the last 181 s, and this device is due a standby for
// that.
pub spec fn is_part_of_shutdown(address: u8, goal: Goal, tree: Tree, now: MonotonicTime) -> Bool {
  goal is :off(rest)
    and now <= rest.began_at + 181s
    and any device in tree.devices { device.address == address and rest.is_asking(device.place) }
}

// The shutdown is the one that was under way, and has at most been given a standby to repeat.
pub spec fn is_same_shutdown(after: Goal, before: Goal, may_repeat: Bool) -> Bool {
  :off(rest) = after else return true
  before is :off(earlier) and rest.began_at == earlier.began_at and every location: Place {
    if rest.is_asking(location) { may_repeat or earlier.is_asking(location) }
  }
}

// The command that gives this key to whatever is playing the sound, if anything is.
pub spec fn volume_command(pressed: VolumeKey?, playing: Playing) -> Command? {
  key = try pressed
  match playing {
    :bar => :bar_volume(key)
    :speakers => :television_volume(key)
    :nowhere => none
  }
}

// The event's addresses can exist, and any device that it's from has announced itself.
pub spec fn makes_sense(event: Event, tree: Tree) -> Bool {
  match event {
    :announced(news) => 1 <= news.address <= 14 and is_place(news.place) and news.place != 0
    :left(address) | :asked_for_television(address) | :pressed_on(address) => tree.has(address)
    :reported_power(report) => tree.has(report.address)
    :undelivered(:standby(address)) => tree.has(address)
    :bar_took_sound | :bar_let_go => tree.has(messages.sound_bar)
    :claimed_screen(source) | :rerouted(source) | :chose(source) => is_place(source)
    :undelivered(_) | :turned_off | :pressed_volume(_) | :chose_output(_) => true
  }
}

// The device is where it said, in place of any that had its address or its place, and the others
// are untouched. If it was already there, so is its hold on toggles, and with the same key, all
// that's known of its power. Only the sound bar keeps its place against another address.
pub spec fn shows_arrival(after: Tree, before: Tree, news: Announcement) -> Bool {
  is_ignored = news.address != messages.sound_bar and any bar in before.devices {
    bar.address == messages.sound_bar and bar.place == news.place
  }

  are_others_kept = every device in before.devices {
    if device.address != news.address and (device.place != news.place or is_ignored) {
      after.devices.has(device)
    }
  }

  is_nothing_made_up = every device in after.devices {
    if device.address == news.address {
      device.place == news.place
        and device.power_key == news.power_key
        and every earlier in before.devices {
          if earlier.address == news.address and earlier.place == news.place {
            device.power.toggle_hold_until == earlier.power.toggle_hold_until
              and (earlier.power_key != news.power_key or identical(earlier.power, device.power))
          }
        }
    } else {
      before.devices.has(device)
    }
  }

  after.has(news.address) == not is_ignored and are_others_kept and is_nothing_made_up
}

// The device that was announced has the times of the last one at its place if it has the same
// address and power key, and otherwise has none.
pub spec fn has_own_times(after: Tree, before: Tree, news: Announcement) -> Bool {
  every device in after.devices {
    if device.address == news.address {
      last = last_at(before, news.place)
      if last is some(box) and box.address == news.address and box.power_key == news.power_key {
        device.power.wake_time == box.power.wake_time
          and device.power.reply_time == box.power.reply_time
      } else {
        device.power.wake_time is none and device.power.reply_time is none
      }
    }
  }
}

// The device that's at this place, or else the last one to leave it.
pub spec fn last_at(tree: Tree, location: u16) -> Device? {
  known = try Place.of(location)
  tree.at(known) else tree.absent.get(known)
}

// The device with this address is gone, and the others are untouched.
pub spec fn shows_departure(after: Tree, before: Tree, address: u8) -> Bool {
  are_others_kept = every device in before.devices {
    if device.address != address { after.devices.has(device) }
  }

  are_others_kept
    and every device in after.devices { device.address != address and before.devices.has(device) }
}

// The same devices are connected in the same way. Those that have left keep what's known of their
// power, and when they were pressed or asked for the television.
pub spec fn has_same_wiring(after: Tree, before: Tree) -> Bool {
  keeps_absent(after, before)
    and after.absent_toggle_hold == before.absent_toggle_hold
    and after.devices.size == before.devices.size
    and every i in 0..after.devices.size {
      after.devices[i].address == before.devices[i].address
        and after.devices[i].place == before.devices[i].place
        and after.devices[i].power_key == before.devices[i].power_key
    }
}

pub spec fn keeps_absent(after: Tree, before: Tree) -> Bool {
  every location: Place {
    identical(after.absent.get(location)?.power, before.absent.get(location)?.power)
      and after.absent.get(location)?.record.pressed_at
        == before.absent.get(location)?.record.pressed_at
      and after.absent.get(location)?.record.asked_for_television_at
        == before.absent.get(location)?.record.asked_for_television_at
  }
}

// What's believed of the device at each place, and what it has done, is the same whether it's on
// the wire or not.
pub spec fn remembers(after: Tree, before: Tree) -> Bool {
  every location: Place { memory(after, location) == memory(before, location) }
}

pub spec data Memory {
  belief: Belief,
  started_at: MonotonicTime?,
  changed_at: MonotonicTime,
  questions: List<MonotonicTime>,
  asked_at: MonotonicTime,
  late_until: MonotonicTime,
  record: Record,
}

pub spec fn memory(tree: Tree, location: Place) -> Memory {
  if tree.at(location) is some(device) { return memory_of(device.power, device.record) }
  if tree.absent.get(location) is some(device) { return memory_of(device.power, device.record) }
  Memory {
    belief: :unknown,
    started_at: none,
    changed_at: long_ago,
    questions: [],
    asked_at: long_ago,
    late_until: long_ago,
    record: Record.new(),
  }
}

spec fn memory_of(known: Power, record: Record) -> Memory {
  Memory {
    belief: known.belief,
    started_at: known.started_at,
    changed_at: known.changed_at,
    questions: known.questions,
    asked_at: known.asked_at,
    late_until: known.late_until,
    record,
  }
}
