// Where the sound plays, what has to stay on for it, and what choosing an output can't do. Nothing
// here is ever built.

import ./goal { Goal }
import ./messages { Command, Event, Output, Playing, VolumeKey }
import ./place { is_on_the_way }
import ./sound { Sound }
import ./tree { Device, Tree }

pub spec fn is_bar_on(tree: Tree) -> Bool {
  any bar in tree.devices {
    bar.address == messages.sound_bar and bar.power.belief is :awake
  }
}

pub spec fn where_playing(sound: Sound, tree: Tree, is_television_on: Bool) -> Playing {
  if is_television_on and sound.output is :speakers {
    if sound.is_left_playing { :bar } else { :speakers }
  } else if is_bar_on(tree) and sound.grip is not :let_go {
    :bar
  } else if is_television_on {
    :speakers
  } else {
    :nowhere
  }
}

// The command that gives this key to whatever is playing the sound, if anything is.
pub spec fn volume_command(pressed: VolumeKey?, playing: Playing) -> Command? {
  key = try pressed
  match playing {
    :bar => :bar_volume(key)
    :speakers => :television_volume(key)
    :nowhere => none
  }
}

// The device with this address isn't the sound bar or in front of it. Nor is it behind it, unless
// the bar is on and has been told what to play, or is in standby with no sign of having started.
pub spec fn has_no_part_in_sound(address: u8, goal: Goal, tree: Tree) -> Bool {
  is_told = goal is :watch(plan) and plan.handover.is_sent
  every device in tree.devices {
    every bar in tree.devices {
      if device.address == address and bar.address == messages.sound_bar {
        is_bar_elsewhere = (is_told and bar.power.belief is :awake)
          or (bar.power.belief is :asleep and bar.power.started_at is none)
        not is_on_the_way(device.place, bar.place)
          and (is_bar_elsewhere or not is_on_the_way(bar.place, device.place))
      }
    }
  }
}

// The speakers are chosen, and the bar isn't left playing. It's in standby with no sign of having
// started, or it has been told to let go and isn't due to be told again.
pub spec fn is_off_sound_path(sound: Sound, tree: Tree) -> Bool {
  is_in_standby = any bar in tree.devices {
    bar.address == messages.sound_bar
      and bar.power.belief is :asleep
      and bar.power.started_at is none
  }

  has_let_go = sound.is_told and sound.release_at is none
  sound.output is :speakers and not sound.is_left_playing and (is_in_standby or has_let_go)
}

// The device with this address is the sound bar, or is between that and the television.
pub spec fn carries_bar(address: u8, tree: Tree) -> Bool {
  any device in tree.devices {
    device.address == address and any bar in tree.devices {
      bar.address == messages.sound_bar and is_on_the_way(device.place, bar.place)
    }
  }
}

// The output that the viewer chooses by this event, with the remote or with the bar's own button.
pub spec fn chosen_output(event: Event, sound: Sound, goal: Goal, now: MonotonicTime) -> Output? {
  is_asked_for = sound.output is :speakers and goal is :watch(_) and now <= sound.pressed_at + 90s
  match event {
    :chose_output(output) => output
    :bar_took_sound if is_asked_for => :bar
    else => none
  }
}

// Nothing that was done for the picture is undone, and a run of presses on a hub goes on.
pub spec fn keeps_picture(after: Goal, before: Goal) -> Bool {
  :watch(plan) = after else return identical(after, before)
  before is :watch(earlier) and plan.has_same_picture(earlier)
}

// All that's known of the devices is the same, apart from when each was last in use.
pub spec fn has_same_devices(after: Tree, before: Tree) -> Bool {
  identical(after.absent, before.absent)
    and after.expected == before.expected
    and after.absent_toggle_hold == before.absent_toggle_hold
    and after.devices.size == before.devices.size
    and every i in 0..before.devices.size {
      identical(after.devices[i], Device { ..before.devices[i], used_at: after.devices[i].used_at })
    }
}

// The bar's first five reports since a choice make a command to let go due, and the rest leave it
// playing.
pub spec fn counts_taking(after: Sound, before: Sound, now: MonotonicTime) -> Bool {
  if before.retold < 5 {
    after.retold == before.retold + 1 and after.release_at == now and not after.is_left_playing
  } else {
    after.retold == 5 and after.release_at is none and after.is_left_playing
  }
}

// The bar is no nearer to being left playing, and no more counts as told, than it was.
pub spec fn adds_nothing(after: Sound, before: Sound) -> Bool {
  after.retold <= before.retold
    and (before.is_left_playing or not after.is_left_playing)
    and (before.is_told or not after.is_told)
}

// A bar that leaves while it's the output, is on and hasn't just said otherwise may be playing,
// until it's back, the speakers are chosen or the television is turned off.
pub spec fn follows_absent_bar(after: Sound, before: Sound, tree: Tree, event: Event) -> Bool {
  match event {
    :left(address) if address == messages.sound_bar => every bar in tree.devices {
      is_playing =
        before.output is :bar and bar.power.belief is :awake and bar.power.dispute is none
      if bar.address == address and is_playing { after.playing_away_at == bar.place }
    }
    :announced(news) if news.address == messages.sound_bar => true
    :chose_output(:speakers) | :turned_off => after.playing_away_at is none
    else => after.playing_away_at == before.playing_away_at
  }
}
