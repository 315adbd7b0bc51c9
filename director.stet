// Decides which devices behind a television to wake, switch and put to sleep.

import ./src/messages { Address, Announcement, Command, Event, Refusal, Status }
import ./src/place { Place }
import ./src/plan { Plan }
import ./src/power { Belief, PowerStatus }
import ./src/tree { Tree }
import ./src/volume { Presses }

// When the daemon's clock read 0. All that happened `long_ago` is well over by then.
const clock_start = power.long_ago + 24h

// One television and all that's plugged into it.
pub type Director {
  tree: Tree,
  // This is none while the viewer wants the television off.
  plan: Plan? = none,
  presses: Presses = Presses.new(),
  is_television_on: Bool = false,
  now: MonotonicTime = clock_start,
}

// A connected device, and what's been learned about it.
pub data DeviceSummary {
  address: u8,
  place: u16,
  // The place that it's plugged into, which may be a switch that never announces itself.
  parent: u16,
  power: Belief,
  reply_time: Duration?,
  wake_time: Duration?,
}

// Starts with the television off and no devices known.
export fn Director.new() -> Director { Director { tree: Tree.new() } }

// Tells the director what happened. `uptime` is a reading of a monotonic clock.
export fn Director.report(edit self, event: Event, uptime: Duration) fails Refusal {
  now = @checked_time(uptime)

  match event {
    :announced(announcement) => @connect(announcement, now)
    :left(address) => @disconnect(@index_of(address))
    :reported_power(report) => @hear_power(@index_of(report.address), report.status, now)
    :chose(source) => @choose(checked_place(source))
    :pressed_volume(key) => @presses.add(key, now)
  }

  @now = now
}

// Returns the command to send now, if there is one, and counts it as sent. Call it whenever the
// wire is free, and at least ten times a second. Don't queue what it returns.
export fn Director.next_command(edit self, uptime: Duration) -> Command? fails Refusal {
  @now = @checked_time(uptime)
  command = try (@presses.next_command(@tree, @is_television_on, @now) else @decide())
  @note_sent(command)
  command
}

// Says how far the viewer's choice had got at the latest call.
export fn Director.status(self) -> Status { @plan?.status(@tree, @now) else :off }

// Lists the connected devices, each before those that are plugged into it.
export fn Director.devices(self) -> List<DeviceSummary> {
  summaries = @tree.devices.map(device => DeviceSummary {
    address: device.address,
    place: device.place,
    parent: place.parent(device.place),
    power: device.power.belief,
    reply_time: device.power.reply_time,
    wake_time: device.power.wake_time,
  })

  summaries.sorted_by(summary => summary.place)
}

fn checked_address(number: u8) -> Address { Address.of(number) else fail Refusal.bad_address }
fn checked_place(number: u16) -> Place { Place.of(number) else fail Refusal.bad_place }

fn Director.checked_time(self, uptime: Duration) -> MonotonicTime {
  now = clock_start + uptime
  if now < @now { fail Refusal.time_went_back }
  now
}

fn Director.index_of(self, address: u8) -> Size {
  @tree.find(checked_address(address)) else fail Refusal.unknown_device
}

fn Director.connect(edit self, announcement: Announcement, now: MonotonicTime) {
  address = checked_address(announcement.address)
  location = checked_place(announcement.place)
  if location == place.television { fail Refusal.bad_place }

  // If the device has moved, it's no longer where it was.
  if @tree.find(address) is some(index) and @tree.devices[index].place != location {
    @disconnect(index)
  }

  if not @tree.add(address, location, announcement.power_key) { return }
  if edit @plan is some(current) and @tree.at(location) is some(device) {
    current.note_arrival(device, now)
  }
}

fn Director.disconnect(edit self, index: Size) {
  if edit @plan is some(current) { current.note_gone(@tree.devices[index].place) }
  @tree.remove(index)
}

fn Director.hear_power(edit self, index: Size, status: PowerStatus, now: MonotonicTime) {
  edit device = @tree.devices[index]
  device.power.hear(status, now)

  edit current = @plan else return
  if status is :on and device.power.belief is :awake { current.note_awake(device) }
  if device.power.belief is :asleep { current.note_gone(device.place) }
}

fn Director.choose(edit self, source: Place) {
  @plan = Plan.new(source)
  @presses = Presses.new()
}

fn Director.decide(self) -> Command? {
  current = try @plan
  if not @is_television_on { return :television_on }
  current.next_command(@tree, @now)
}

fn Director.note_sent(edit self, command: Command) {
  edit current = @plan else return
  match command {
    :television_on => @is_television_on = true
    :show_input(_) => current.note_input_shown()
    :ask_power(address) => {
      edit device = @tree.addressee(address)
      device.power.note_question(@now)
      current.note_question(device, @now)
    }
    :power_on(address) => {
      edit device = @tree.addressee(address)
      device.power.note_power_on(@now)
      current.note_wake(device, @now)
    }
    :toggle_power(address) => {
      edit device = @tree.addressee(address)
      device.power.note_toggle(@now)
      current.note_wake(device, @now)
    }
    :switch_input(switch) => current.note_switched(@tree.addressee(switch.address).place)
    :route(_) => current.note_routed()
    :send_sound(_) => current.note_sound_sent()
    :bar_volume(_) | :television_volume(_) => {}
  }
}
