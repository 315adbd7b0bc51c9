// Decides which devices behind a television to wake, switch and put to sleep.

import ./src/messages { Address, Announcement, Event, PowerReport, Refusal }
import ./src/place { Place }
import ./src/power { Belief }
import ./src/tree { Tree }

// When the daemon's clock read 0. All that happened `long_ago` is well over by then.
const clock_start = power.long_ago + 24h

// One television and all that's plugged into it.
pub type Director { tree: Tree, now: MonotonicTime = clock_start }

// A connected device, and what's been learned about it.
pub data DeviceSummary {
  address: u8,
  place: u16,
  // The place that it's plugged into, which may be a switch that never announces itself.
  parent: u16,
  power: Belief,
  reply_time: Duration?,
  wake_time: Duration?,
}

// Starts with the television off and no devices known.
export fn Director.new() -> Director { Director { tree: Tree.new() } }

// Tells the director what happened. `uptime` is a reading of a monotonic clock.
export fn Director.report(edit self, event: Event, uptime: Duration) fails Refusal {
  now = @checked_time(uptime)

  match event {
    :announced(announcement) => @connect(announcement)
    :left(address) => @tree.remove(@index_of(address))
    :reported_power(report) => @hear_power(@index_of(report.address), report, now)
  }

  @now = now
}

// Lists the connected devices, each before those that are plugged into it.
export fn Director.devices(self) -> List<DeviceSummary> {
  summaries = @tree.devices.map(device => DeviceSummary {
    address: device.address,
    place: device.place,
    parent: place.parent(device.place),
    power: device.power.belief,
    reply_time: device.power.reply_time,
    wake_time: device.power.wake_time,
  })

  summaries.sorted_by(summary => summary.place)
}

fn checked_address(number: u8) -> Address { Address.of(number) else fail Refusal.bad_address }
fn checked_place(number: u16) -> Place { Place.of(number) else fail Refusal.bad_place }

fn Director.checked_time(self, uptime: Duration) -> MonotonicTime {
  now = clock_start + uptime
  if now < @now { fail Refusal.time_went_back }
  now
}

fn Director.index_of(self, address: u8) -> Size {
  @tree.find(checked_address(address)) else fail Refusal.unknown_device
}

fn Director.connect(edit self, announcement: Announcement) {
  address = checked_address(announcement.address)
  location = checked_place(announcement.place)
  if location == place.television { fail Refusal.bad_place }
  _ = @tree.add(address, location, announcement.power_key)
}

fn Director.hear_power(edit self, index: Size, report: PowerReport, now: MonotonicTime) {
  @tree.devices[index].power.hear(report.status, now)
}
