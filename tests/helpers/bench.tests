// Lets a test play the daemon's part by hand.

import /director { Director }
import /src/messages { Announcement, Command, Event, InputSwitch, PowerKey, PowerReport, Refusal }
import /src/power { PowerStatus }
import ./boxes { Box, bar, console, player, streamer }

pub data Bench {
  director: Director,
  now: Duration,
  // What `run` is to report, and when.
  in_flight: List<(Duration, Event)> = [],
}

// How often `run` asks for commands, and whether the wire then carries just one.
pub table Pace  | tick: Duration | is_wire_slow: Bool {
  usual         | 250ms          | false
  relaxed       | 500ms          | false
  one_at_a_time | 100ms          | true
}

pub fn Bench.empty() -> Bench { Bench { director: Director.new(), now: 0s } }

// A streamer on the television's input 1, and a console behind a sound bar on its input 2.
pub fn Bench.new(console_key: PowerKey = :discrete) -> Bench {
  var bench = Bench.empty()
  bench.announce(console, console_key)
  bench.announce(bar)
  bench.announce(streamer)
  bench
}

// Returns a bench with a player on the sound bar's input 2, in which the console was just chosen.
pub fn Bench.with_player() -> Bench {
  var bench = Bench.new()
  bench.announce(player)
  bench.watch(console.place)
  bench
}

pub fn Bench.report(edit self, event: Event) { @director.report(event, @now) }

pub fn Bench.report_after(edit self, delay: Duration, event: Event) {
  @in_flight.push((@now + delay, event))
}

pub fn Bench.announce(edit self, box: Box, power_key: PowerKey = :discrete) {
  @report(:announced(Announcement { address: box.address, place: box.place, power_key }))
}

pub fn Bench.answer(edit self, address: u8, status: PowerStatus) {
  @report(:reported_power(PowerReport { address, status }))
}

// Returns every command that's due now.
pub fn Bench.commands(edit self) -> List<Command> {
  var sent = List<Command>()
  while @director.next_command(@now) is some(command) { sent.push(command) }
  sent
}

// Lets time pass, and returns all that's sent in it. It asks for commands at once, at each tick and
// at the end, and `react` plays the devices' part for each.
pub fn Bench.run(
  edit self,
  duration: Duration,
  react: fn(edit Bench, Command) fails Refusal,
  pace: Pace = :usual,
) -> List<Command> {
  end = @now + duration
  var sent = List<Command>()
  loop {
    while @in_flight.find_where(((due, _)) => due <= @now) is some(index) {
      @report(@in_flight.remove(index).1)
    }

    from = sent.size
    while @director.next_command(@now) is some(command) {
      sent.push(command)
      if pace.is_wire_slow { break }
    }

    for command in sent[from..] { react(edit self, command) }
    if @now >= end { return sent }
    @now = min(@now + pace.tick, end)
  }
}

// Has a device that's asked about its power say at once that it's on.
pub fn say_on(edit bench: Bench, command: Command) {
  if command is :ask_power(address) { bench.answer(address, :on) }
}

// Lets time pass with every device silent, and returns what's sent, apart from questions.
pub fn Bench.wait(edit self, duration: Duration) -> List<Command> {
  without_questions(@run(duration, (edit _, _) => {}))
}

// Lets 4 s pass, in which each device that's asked says that it's on.
pub fn Bench.settle(edit self) { _ = @run(4s, say_on, :relaxed) }

// Chooses a source, and lets it come up.
pub fn Bench.watch(edit self, source: u16) {
  @report(:chose(source))
  @settle()
}

pub fn without_questions(sent: [Command]) -> List<Command> {
  sent.filter(command => command is not :ask_power(_))
}

pub fn bar_input(input: u8) -> Command {
  :switch_input(InputSwitch { address: bar.address, input })
}

// What's sent on the way to the console, once the sound bar is on.
pub const after_the_bar = [bar_input(1), :ask_power(console.address), :send_sound(console.place)]
