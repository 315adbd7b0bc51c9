// A room with one hub that has an input button, and simulated players behind it. It uses nothing of
// the library's but its interface.

import /src/messages { Command, Event, PowerKey, PowerReport }
import ./bench { Bench, bar, bar_place }

// The switch never announces itself. The sound bar is there in either case.
pub table Hub  | place: u16 {
  plain_switch | 0x3000
  sound_bar    | 0x2000
}

pub type Input = u8 where 1 <= it <= 4

// A player says that it's in standby until it has finished starting.
pub data Player {
  input: Input,
  power_key: PowerKey = :discrete,
  start_time: Duration = 2s,
  on_from: Duration? = none,
}

pub fn address_at(input: Input) -> u8 { 7 + input }

// Which commands the hub reports back, and how much later.
pub data Echo { of_switches: Bool = false, of_routes: Bool = false, delay: Duration = 2s }

pub data HubRoom {
  bench: Bench,
  hub: Hub,
  players: List<Player>,
  // The input that the hub is really on.
  input: u8 = 1,
  echo: Echo = Echo {},
  in_flight: List<(Duration, Event)> = [],
  // What's been sent since the hub's button was last pressed.
  sent: List<Command> = [],
}

// Returns a room in which a player on input 1 was chosen two minutes ago. The others are in
// standby.
pub fn HubRoom.new(hub: Hub, others: [Player]) -> HubRoom {
  var room = HubRoom { bench: Bench.empty(), hub, players: [Player { input: 1 }] }
  room.players.extend(others)
  room.bench.announce(bar, bar_place)
  for player in room.players {
    room.bench.announce(address_at(player.input), room.place_of(player.input), player.power_key)
    room.bench.answer(address_at(player.input), :standby)
  }

  room.bench.report(:chose(room.place_of(1)))
  room.pass(130s)
  room.sent.clear()
  room
}

pub fn HubRoom.place_of(self, input: u8) -> u16 { @hub.place + u16(input) * 0x100 }

// Puts the hub on this input, has it say so, and lets time pass.
pub fn HubRoom.step_to(edit self, input: Input, pause: Duration) {
  @input = input
  @sent.clear()
  @bench.report(:rerouted(@place_of(input)))
  @pass(pause)
}

// The wire carries one command in each tenth of a second. Time moves faster once all is quiet.
pub fn HubRoom.pass(edit self, duration: Duration) {
  end = @bench.now + duration
  var busy_at = @bench.now
  while @bench.now < end {
    while @in_flight.find_where(((due, _)) => due <= @bench.now) is some(index) {
      @bench.report(@in_flight.remove(index).1)
      busy_at = @bench.now
    }

    if @bench.director.next_command(@bench.now) is some(command) {
      @sent.push(command)
      @carry_out(command)
      busy_at = @bench.now
    }

    @bench.now = min(@bench.now + if @bench.now > busy_at + 3s { 1s } else { 100ms }, end)
  }
}

fn HubRoom.carry_out(edit self, command: Command) {
  now = @bench.now
  match command {
    :ask_power(address) => {
      is_on = address < address_at(1) or @is_on(address - 7)  // Hubs are always on.
      report = PowerReport { address, status: if is_on { :on } else { :standby } }
      @in_flight.push((now, :reported_power(report)))
    }
    :power_on(address) | :toggle_power(address) => for edit player in @players {
      if address_at(player.input) != address { continue }
      expect command is :power_on(_) or player.on_from is none
      if player.on_from is none { player.on_from = now + player.start_time }
    }
    :switch_input(switch) => @obey(switch.input, @echo.of_switches)
    :route(place) => @obey(u8(place / 0x100 % 16), @echo.of_routes)
    else => {}
  }
}

fn HubRoom.obey(edit self, input: u8, is_echoed: Bool) {
  @input = input
  if is_echoed {
    @in_flight.push((@bench.now + @echo.delay, :rerouted(@place_of(input))))
  }
}

fn HubRoom.is_on(self, input: u8) -> Bool {
  @players.any(player => player.input == input and player.on_from is some(at) and at <= @bench.now)
}

// Returns whether the hub is on this input, any player there is on, and the library has finished
// bringing it up.
pub fn HubRoom.shows(self, input: Input) -> Bool {
  @input == input
    and (@is_on(input) or not @players.any(player => player.input == input))
    and @sent.last_where(command => command is :route(_)) == :route(@place_of(input))
    and @sent.last_where(command => command is :send_sound(_)) == :send_sound(@place_of(input))
    and @bench.director.status() == :watching
}

// Returns whether all that's been sent since the last press is for this input, or the sound bar.
pub fn HubRoom.has_only_served(self, input: Input) -> Bool {
  @sent.all(command => match command {
    :ask_power(to) | :power_on(to) | :toggle_power(to) => to == bar or to == address_at(input)
    :switch_input(switch) => switch.input == input
    :route(place) | :send_sound(place) => place == @place_of(input)
    else => true
  })
}

// Lets a minute pass, and returns whether nothing was sent in it.
pub fn HubRoom.stays_quiet(edit self) -> Bool {
  before = @sent.size
  @pass(1m)
  @sent[before..].all(command => command is :standby(_))
}
