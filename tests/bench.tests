// Lets a test play the daemon's part by hand.

import /director { Director }
import /src/messages { Announcement, Event, PowerKey, PowerReport }
import /src/power { PowerStatus }

pub const streamer: u8 = 4
pub const bar: u8 = 5
pub const console: u8 = 8

pub const streamer_place: u16 = 0x1000
pub const bar_place: u16 = 0x2000
pub const console_place: u16 = 0x2100

pub data Bench { director: Director, now: Duration }

pub fn Bench.empty() -> Bench { Bench { director: Director.new(), now: 0s } }

// A streamer on the television's input 1, and a console behind a sound bar on its input 2.
pub fn Bench.new(console_key: PowerKey = :discrete) -> Bench {
  var bench = Bench.empty()
  bench.announce(console, console_place, console_key)
  bench.announce(bar, bar_place)
  bench.announce(streamer, streamer_place)
  bench
}

pub fn Bench.report(edit self, event: Event) { @director.report(event, @now) }

pub fn Bench.announce(edit self, address: u8, place: u16, power_key: PowerKey = :discrete) {
  @report(:announced(Announcement { address, place, power_key }))
}

pub fn Bench.answer(edit self, address: u8, status: PowerStatus) {
  @report(:reported_power(PowerReport { address, status }))
}
