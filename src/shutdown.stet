// Puts devices to sleep when the viewer turns the television off.

import ./intent { settling_time }
import ./messages { Command, retry_pause }
import ./place { Place }
import ./power
import ./tree { Device, Tree }

type Request {
  place: Place,
  due_at: MonotonicTime,
  // It's only for a device that has said that it's off since this time.
  if_off_since: MonotonicTime? = none,
}

fn Request.is_due(self, device: Device, now: MonotonicTime) -> Bool {
  // A device that's been off the wire for longer than it takes to start was turned on afresh.
  since = @if_off_since else return @due_at <= now <= @due_at + power.longest_wake
  device.power.said_off_at >= since and @due_at <= now <= @due_at + power.longest_reply
}

// A device that was pressed while it counted as on may be starting, if its "standby" was late.
fn request_for_restart(device: Device, now: MonotonicTime) -> Request? {
  since = min(device.power.restarted_at, now)
  due_at = since + device.power.wake_allowance()
  if now < due_at { Request { place: device.place, due_at, if_off_since: since } } else { none }
}

pub type Shutdown { pub readonly began_at: MonotonicTime, requests: List<Request> = [] }
  claim every request in @requests { request.due_at <= @began_at + 91s }

pub spec fn Shutdown.is_asking(self, place: Place) -> Bool {
  any request in @requests { request.place == place }
}

// Returns a shutdown with nothing left to do.
pub fn Shutdown.finished() -> Shutdown { Shutdown { began_at: power.long_ago } }

// Asks every device to sleep, even one that seemed to be asleep, but lets an update finish.
pub fn Shutdown.new(tree: Tree, now: MonotonicTime) -> Shutdown {
  claim result.began_at == now

  var requests = List<Request>()
  for device in tree.devices {
    invariant every request in requests { request.due_at <= now + 91s }

    if now < device.updating_until and not tree.is_on_sound_path(device.place) { continue }
    requests.push(Request { place: device.place, due_at: now })

    // A device that's starting won't listen, so it's asked again when it should be up.
    if device.power.up_by(now) is some(due_at) and now < due_at {
      requests.push(Request { place: device.place, due_at })
    }

    if request_for_restart(device, now) is some(request) { requests.push(request) }
  }

  // One that has dropped off the wire as it starts is asked once it's back.
  for location in tree.expected {
    device = tree.absent.get(location) else continue
    if device.power.up_by(now) is some(due_at) {
      requests.push(Request { place: location, due_at })
    }

    if request_for_restart(device, now) is some(request) { requests.push(request) }
  }

  // The furthest go first, since a hub that's asleep may not pass messages on.
  requests.sort_by(request => -Int(request.place))
  Shutdown { began_at: now, requests }
}

pub fn Shutdown.next_command(self, tree: Tree, now: MonotonicTime) -> Command? {
  claim if result is some(command) {
    command is :standby(address)
      and now <= @began_at + 181s
      and any device in tree.devices { device.address == address and @is_asking(device.place) }
  }

  for request in @requests {
    if tree.at(request.place) is some(device) and request.is_due(device, now) {
      return :standby(device.address)
    }
  }

  none
}

pub fn Shutdown.note_standby(edit self, place: Place, now: MonotonicTime) {
  @requests.retain(request => request.place != place or request.due_at > now)
}

pub fn Shutdown.is_room_changing(self, now: MonotonicTime) -> Bool {
  now < @began_at + settling_time
}

// Repeats a request that didn't get through, for as long as the shutdown is recent.
pub fn Shutdown.ask_again(edit self, place: Place, now: MonotonicTime) {
  if now > @began_at + power.longest_wake { return }
  @requests.push(Request { place, due_at: now + retry_pause })
}

// Stops repeating the request to a device that someone has pressed, and may have turned on again.
pub fn Shutdown.note_press(edit self, place: Place) {
  began_at = @began_at
  @requests.retain(request => request.place != place or request.due_at <= began_at)
}
