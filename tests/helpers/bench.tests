// Lets a test play the daemon's part by hand.

import /director { Director }
import /src/messages { Announcement, Command, Event, InputSwitch, PowerKey, PowerReport }
import /src/power { PowerStatus }
import ./boxes { Box, bar, console, streamer }

pub data Bench { director: Director, now: Duration }

pub fn Bench.empty() -> Bench { Bench { director: Director.new(), now: 0s } }

// A streamer on the television's input 1, and a console behind a sound bar on its input 2.
pub fn Bench.new(console_key: PowerKey = :discrete) -> Bench {
  var bench = Bench.empty()
  bench.announce(console, console_key)
  bench.announce(bar)
  bench.announce(streamer)
  bench
}

pub fn Bench.report(edit self, event: Event) { @director.report(event, @now) }

pub fn Bench.announce(edit self, box: Box, power_key: PowerKey = :discrete) {
  @report(:announced(Announcement { address: box.address, place: box.place, power_key }))
}

pub fn Bench.answer(edit self, address: u8, status: PowerStatus) {
  @report(:reported_power(PowerReport { address, status }))
}

// Returns every command that's due now.
pub fn Bench.commands(edit self) -> List<Command> {
  var sent = List<Command>()
  while @director.next_command(@now) is some(command) { sent.push(command) }
  sent
}

// Lets time pass, and returns what's sent meanwhile, apart from questions.
pub fn Bench.wait(edit self, duration: Duration) -> List<Command> {
  end = @now + duration
  var sent = @commands()
  while @now < end {
    @now = min(@now + 250ms, end)
    sent.extend(@commands())
  }

  sent.filter(command => command is not :ask_power(_))
}

// Chooses a source, and has each device that's asked say at once that it's on.
pub fn Bench.watch(edit self, source: u16) {
  @report(:chose(source))
  @settle()
}

pub fn Bench.settle(edit self) {
  for _ in 0..8 {
    for command in @commands() {
      if command is :ask_power(address) { @answer(address, :on) }
    }

    @now += 500ms
  }
}

pub fn bar_input(input: u8) -> Command {
  :switch_input(InputSwitch { address: bar.address, input })
}

// What's sent on the way to the console, once the sound bar is on.
pub const after_the_bar = [bar_input(1), :ask_power(console.address), :send_sound(console.place)]
