// What the viewer last asked for, with all the work that's still to do for it.

import ./intent { Standing }
import ./messages { Command, Output, Status }
import ./place { Place }
import ./plan { Plan }
import ./shutdown { Shutdown }
import ./tree { Device, Tree }

pub type Goal = off(Shutdown) | watch(Plan)

// The source that the viewer wants, or none if they want the television off.
pub spec fn Goal.choice(self) -> Place? {
  if self is :watch(current) { current.source } else { none }
}

pub fn Goal.television_command(self, is_television_on: Bool) -> Command? {
  match self {
    :off(_) => if is_television_on { :television_off } else { none }
    :watch(_) => if is_television_on { none } else { :television_on }
  }
}

pub fn Goal.next_command(self, tree: Tree, output: Output, now: MonotonicTime) -> Command? {
  match self {
    :off(rest) => rest.next_command(tree, now)
    :watch(current) => current.next_command(tree, output, now)
  }
}

pub fn Goal.status(self, tree: Tree, now: MonotonicTime) -> Status {
  match self {
    :off(_) => :off
    :watch(current) => current.status(tree, now)
  }
}

pub fn Goal.is_on_picture_path(self, device: Device) -> Bool {
  self is :watch(current) and place.carries(device.place, current.source)
}

pub fn Goal.may_show(self, source: Place) -> Bool {
  self is :watch(current) and place.may_show(current.source, source)
}

pub fn Goal.standing(self, source: Place, now: MonotonicTime) -> Standing {
  if not @may_show(source) { return :uninvited }
  if self is :watch(current) and current.route.rally.may_be_answered(now) {
    :prompted
  } else {
    :invited
  }
}

// Returns whether other devices going on or off, or a route, could explain a claim from `source`.
pub fn Goal.may_have_set_off(self, source: Place, now: MonotonicTime) -> Bool {
  match self {
    :off(rest) => rest.is_room_changing(now)
    :watch(current) => current.may_have_set_off(source, now)
  }
}

pub fn Goal.note_claim(edit self) {
  if edit self is :watch(current) { current.note_claim() }
}

pub fn Goal.note_awake(edit self, device: Device, now: MonotonicTime, needs_route: Bool = true) {
  if edit self is :watch(current) { current.note_awake(device, now, needs_route) }
}

pub fn Goal.note_gone(edit self, device: Device, heard_at: MonotonicTime, now: MonotonicTime) {
  if edit self is :watch(current) { current.note_gone(device, heard_at, now) }
}

pub fn Goal.note_stirring(edit self, hub: Device, has_switched: Bool, now: MonotonicTime) {
  if edit self is :watch(current) { current.jobs.note_stirring(hub, has_switched, now) }
}

pub fn Goal.refuse(edit self, source: Place, needs_route: Bool, now: MonotonicTime) {
  if edit self is :watch(current) { current.refuse(source, needs_route, now) }
}

// Records that a command was sent. The device's own power has already been told.
pub fn Goal.note_sent(edit self, command: Command, tree: Tree, now: MonotonicTime) {
  claim @choice() == old @choice()

  if edit self is :off(rest) and command is :standby(address) {
    rest.note_standby(tree.addressee(address).place, now)
  }

  :watch(current) = edit self else return
  match command {
    :show_input(_) => current.note_input_shown()
    :ask_power(address) => {
      device = tree.addressee(address)
      current.note_silence(device, now)
      current.jobs.note_question(device, now)
    }
    :power_on(address) | :toggle_power(address) =>
      current.jobs.note_wake(tree.addressee(address), now)
    :switch_input(switch) => current.note_switched(tree.addressee(switch.address).place, now)
    :route(_) => current.note_routed(now)
    :send_sound(_) => current.handover.note_sent()
    :standby(address) => current.jobs.note_standby(tree.addressee(address).place)
    :television_on | :television_off | :bar_volume(_) | :television_volume(_) | :release_sound => {}
  }
}
