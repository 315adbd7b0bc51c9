// The devices that are connected, and where.

import ./intent { Record }
import ./messages { Address, Announcement, PowerKey }
import ./place { Place, carries }
import ./power { Belief, Power, long_ago }
import ./tree_rules

pub data Device {
  address: Address,
  place: Place,
  power_key: PowerKey,
  power: Power = Power.new(),
  record: Record = Record.new(),
  // When it arrived, or was last in use.
  used_at: MonotonicTime = long_ago,
  // It woke by itself, and is left alone until this time.
  updating_until: MonotonicTime = long_ago,
}

// The wire has logical addresses for no more devices than this.
const most_devices = 14

// A device's logical address can change each time that it starts, so it's known by its place.
pub type Tree {
  pub devices: List<Device> = [],
  // Devices often drop off the wire as they wake or sleep, and mustn't come back as strangers.
  pub readonly absent: Map<Place, Device> = Map(),
  // The places of the latest few to leave, oldest first. A faulty device can leave thousands behind
  // it, and those mustn't slow each choice down.
  pub readonly expected: List<Place> = [],
  // A device that leaves as it starts may come back with another address and another place, so each
  // newcomer inherits the latest hold on toggles of those that left.
  pub readonly absent_toggle_hold: MonotonicTime = long_ago,
}

// No two devices share an address or a place.
pub spec fn Tree.has_no_twins(self) -> Bool {
  every i in 0..@devices.size {
    every j in 0..i {
      @devices[i].address != @devices[j].address and @devices[i].place != @devices[j].place
    }
  }
}

pub spec fn Tree.has(self, address: u8) -> Bool {
  any device in @devices { device.address == address }
}

// The device with this address has said that it's in standby, and no toggle has used that up.
pub spec fn Tree.is_checked(self, address: u8) -> Bool {
  any device in @devices {
    device.address == address and device.power.checked_at is not none
  }
}

// No device is checked here that wasn't in `before`.
pub spec fn Tree.has_no_new_checks(self, before: Tree) -> Bool {
  every device in @devices {
    if device.power.checked_at is not none { before.is_checked(device.address) }
  }
}

pub fn Tree.new() -> Tree { Tree {} }

pub fn Tree.find(self, address: u8) -> Size? {
  claim if result is some(index) { index < @devices.size }

  @devices.find_where(device => device.address == address)
}

// Returns the device that a command was just made for.
pub fn Tree.addressee(self, address: u8) -> edit Device {
  @devices[@find(address) else panic("commands are only made for connected devices")]
}

pub fn Tree.sound_bar(self) -> read Device? {
  @devices.first_where(device => device.address == messages.sound_bar)
}

pub fn Tree.bar_power(self) -> Belief? { @sound_bar()?.power.belief }

// Returns whether the sound bar is in standby, with no sign of starting.
pub fn Tree.is_bar_off(self) -> Bool { @sound_bar() is some(bar) and not bar.power.may_be_on() }

// Returns where the sound bar is, or where it was if it's off the wire for the moment.
pub fn Tree.bar_place(self) -> Place? {
  if @sound_bar() is some(bar) { return bar.place }
  @expected.last_where(location => @absent.get(location)?.address == messages.sound_bar)
}

// Returns whether `place` is the sound bar's, or lies between that and the television.
pub fn Tree.is_on_sound_path(self, place: Place) -> Bool {
  @sound_bar() is some(bar) and carries(place, bar.place)
}

// Returns whether this device is known to have inputs.
pub fn Tree.is_hub(self, device: Device) -> Bool {
  device.address == messages.sound_bar
    or @devices.any(other => other.place != device.place and carries(device.place, other.place))
}

pub fn Tree.find_at(self, place: Place) -> Size? {
  @devices.find_where(device => device.place == place)
}

pub fn Tree.at(self, place: Place) -> read Device? {
  @devices.first_where(device => device.place == place)
}

// Puts a device in the tree, in place of any that had its place. Returns whether that changed
// which device is there.
pub fn Tree.add(
  edit self,
  address: Address,
  place: Place,
  power_key: PowerKey,
  now: MonotonicTime,
) -> Bool {
  proved require every device in @devices { device.address != address or device.place == place }

  spec news = Announcement { address, place, power_key }

  claim if (old self).has_no_twins() { @has_no_twins() }
  claim @has_no_new_checks(old self)
  claim if (old self).has_no_twins() { tree_rules.remembers(self, old self) }
  claim if (old self).has_no_twins() { tree_rules.shows_arrival(self, old self, news) }
  claim if (old self).has_no_twins() { tree_rules.has_own_times(self, old self, news) }
  claim if result {
    any device in @devices { device.address == address and device.place == place }
  }

  if @find_at(place) is some(index) {
    if @devices[index].address == address {
      if @devices[index].power_key != power_key { @devices[index].power.forget_times() }
      @devices[index].power_key = power_key
      return false
    }

    // A sound bar with a player built in announces both, and the bar speaks for the whole box.
    if @devices[index].address == messages.sound_bar { return false }
    @remove(index)
  }

  prove if (old self).has_no_twins() {
    every other in @devices { other.address != address and other.place != place }
  }

  prove if (old self).has_no_twins() { tree_rules.remembers(self, old self) }
  spec cleared = self
  remembered = @absent.swap_remove(place) else Device { address, place, power_key }
  var arrival = Device { ..remembered, address, place, power_key, used_at: now }
  arrival.power.note_return(now)
  if remembered.address != address or remembered.power_key != power_key {
    arrival.power.forget_times()
  }

  // One that's back just as it was timed isn't held for another's slow start.
  var held_until = @absent_toggle_hold
  if arrival.power.wake_time is not none {
    held_until = min(held_until, now + arrival.power.toggle_hold(power_key))
  }

  arrival.power.hold_toggles(held_until)
  @devices.push(arrival)
  prove if (old self).has_no_twins() {
    tree_rules.memory(self, place) == tree_rules.memory(cleared, place)
  }

  prove every other: Place {
    if other != place { identical(@absent.get(other), cleared.absent.get(other)) }
  }

  true
}

pub fn Tree.remove(edit self, index: Size) {
  require index < @devices.size

  claim identical(@devices, (old @devices)[..index] + (old @devices)[index + 1..])
  claim if (old self).has_no_twins() { @has_no_twins() and tree_rules.remembers(self, old self) }
  claim if (old self).has_no_twins() {
    every location: Place {
      identical(tree_rules.last_at(self, location), tree_rules.last_at(old self, location))
    }
  }

  device = @devices.remove(index)
  @absent_toggle_hold = max(@absent_toggle_hold, device.power.toggle_hold_until)
  @expected.retain(other => other != device.place)
  if @expected.size >= most_devices { _ = @expected.remove(0) }
  @expected.push(device.place)
  @absent[device.place] = device
}

// Tells each device what the viewer has done, even one that's off the wire for the moment.
pub inline fn Tree.tell_all(edit self, tell: fn(edit Device)) {
  for edit device in @devices { tell(edit device) }
  for location in @expected {
    if edit @absent.get(location) is some(device) { tell(edit device) }
  }
}
