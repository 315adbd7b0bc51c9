// A room with one hub that has an input button, and simulated players behind it. It uses nothing of
// the library's but its interface.

import /src/messages { Command, Event, PowerKey, PowerReport }
import ./bench { Bench }
import ./boxes { Box, Echo, bar }

// The switch never announces itself. The sound bar is there in either case.
pub table Hub  | place: u16 {
  plain_switch | 0x3000
  sound_bar    | 0x2000
}

pub type Input = u8 where 1 <= it <= 4

// A player says that it's in standby until it has finished starting.
pub data Player {
  input: Input,
  power_key: PowerKey = :discrete,
  start_time: Duration = 2s,
  on_from: Duration? = none,
  manners: Manners = Manners {},
  // When it last claimed the screen while the hub's button was on another input.
  intruded_at: Duration = -1m,
}

pub type Tenths = Int where 0 <= it <= 40
pub type Grab = nothing | claims | asks_and_claims

// How late a player's messages are, and what it does once it has started or is sent a route.
pub data Manners { reply_tenths: Tenths = 0, on_start: Grab = :nothing, on_route: Grab = :nothing }

// What the hub does when a player behind it claims the screen.
pub type Following = stays | follows | reports(Tenths)

pub fn address_at(input: Input) -> u8 { 7 + input }

pub data HubRoom {
  bench: Bench,
  hub: Hub,
  players: List<Player>,
  // The input that the hub is really on.
  input: u8 = 1,
  // The input that its button was last pressed for.
  pressed: u8 = 1,
  echo: Echo = Echo {},
  following: Following = :stays,
  in_flight: List<(Duration, Event)> = [],
  // What's been sent since the hub's button was last pressed for another input.
  sent: List<Command> = [],
}

// Returns a room in which a player on input 1 was chosen two minutes ago. The others are in
// standby.
pub fn HubRoom.new(hub: Hub, others: [Player]) -> HubRoom {
  var room = HubRoom { bench: Bench.empty(), hub, players: [Player { input: 1 }] }
  room.players.extend(others)
  room.bench.announce(bar)
  for player in room.players {
    box = Box {
      kind: :source,
      address: address_at(player.input),
      place: room.place_of(player.input),
    }

    room.bench.announce(box, player.power_key)
    room.bench.answer(box.address, :standby)
  }

  room.bench.report(:chose(room.place_of(1)))
  room.pass(130s)
  room.sent.clear()
  room
}

pub fn HubRoom.place_of(self, input: u8) -> u16 { @hub.place + u16(input) * 0x100 }

// Puts the hub on this input, has it say so, and lets time pass.
pub fn HubRoom.step_to(edit self, input: Input, pause: Duration) {
  if input != @pressed { @sent.clear() }
  (@input, @pressed) = (input, input)
  @bench.report(:rerouted(@place_of(input)))
  @pass(pause)
}

// The wire carries one command in each tenth of a second. Time moves faster once all is quiet.
pub fn HubRoom.pass(edit self, duration: Duration) {
  end = @bench.now + duration
  var busy_at = @bench.now
  while @bench.now < end {
    while @in_flight.find_where(((due, _)) => due <= @bench.now) is some(index) {
      @arrive(@in_flight.remove(index).1)
      busy_at = @bench.now
    }

    if @bench.director.next_command(@bench.now) is some(command) {
      @sent.push(command)
      @carry_out(command)
      busy_at = @bench.now
    }

    @bench.now = min(@bench.now + if @bench.now > busy_at + 3s { 1s } else { 100ms }, end)
  }
}

pub fn HubRoom.arrive(edit self, event: Event) {
  @bench.report(event)
  :claimed_screen(place) = event else return
  input = u8(place / 0x100 % 16)
  for edit player in @players {
    if player.input == input and input != @pressed { player.intruded_at = @bench.now }
  }

  if input == @input or @following == :stays { return }
  @input = input
  if @following is :reports(tenths) {
    @in_flight.push((@bench.now + tenths * 100ms, :rerouted(place)))
  }
}

fn HubRoom.grab_screen(edit self, player: Player, grab: Grab, at: Duration) {
  due = at + player.manners.reply_tenths * 100ms
  if grab == :asks_and_claims {
    @in_flight.push((due, :asked_for_television(address_at(player.input))))
  }

  if grab != :nothing {
    @in_flight.push((due, :claimed_screen(@place_of(player.input))))
  }
}

fn HubRoom.player_with(self, address: u8) -> edit Player? {
  @players.first_where(player => address_at(player.input) == address)
}

fn HubRoom.carry_out(edit self, command: Command) {
  now = @bench.now
  match command {
    :ask_power(address) => {
      is_on = address < address_at(1) or @is_on(address - 7)  // Hubs are always on.
      report = PowerReport { address, status: if is_on { :on } else { :standby } }
      tenths = @player_with(address)?.manners.reply_tenths else 0
      @in_flight.push((now + tenths * 100ms, :reported_power(report)))
    }
    :power_on(address) | :toggle_power(address) => if edit @player_with(address) is some(player) {
      expect command is :power_on(_) or player.on_from is none
      if player.on_from is not none { return }
      player.on_from = now + player.start_time
      started = player
      @grab_screen(started, started.manners.on_start, now + started.start_time)
    }
    :switch_input(switch) => @obey(switch.input, @echo.of_switches)
    :route(place) if place / 0x1000 == @hub.place / 0x1000 => {
      input = u8(place / 0x100 % 16)
      @obey(input, @echo.of_routes)
      if @player_with(address_at(input)) is some(player) and @is_on(input) {
        @grab_screen(player, player.manners.on_route, now)
      }
    }
    else => {}
  }
}

fn HubRoom.obey(edit self, input: u8, is_echoed: Bool) {
  @input = input
  if is_echoed {
    @in_flight.push((@bench.now + @echo.delay, :rerouted(@place_of(input))))
  }
}

fn HubRoom.is_on(self, input: u8) -> Bool {
  @players.any(player => player.input == input and player.on_from is some(at) and at <= @bench.now)
}

// Returns whether a step to this input would look like the hub following a refused box.
pub fn HubRoom.has_just_refused(self, input: Input) -> Bool {
  @players.any(player => player.input == input and @bench.now <= player.intruded_at + 10s)
}

// Returns whether the hub is on this input, any player there is on, and the library has finished
// bringing it up.
pub fn HubRoom.shows(self, input: Input) -> Bool {
  @input == input
    and (@is_on(input) or not @players.any(player => player.input == input))
    and @sent.last_where(command => command is :route(_)) == :route(@place_of(input))
    and @sent.last_where(command => command is :send_sound(_)) == :send_sound(@place_of(input))
    and @bench.director.status() == :watching
}

// Returns whether all that's been sent since the last press is for this input, or the sound bar.
pub fn HubRoom.has_only_served(self, input: Input) -> Bool {
  @sent.all(command => match command {
    :ask_power(to) | :power_on(to) | :toggle_power(to) =>
      to == bar.address or to == address_at(input)
    :switch_input(switch) => switch.input == input
    :route(place) | :send_sound(place) => place == @place_of(input)
    else => true
  })
}

// Lets a minute pass, and returns whether nothing was sent in it.
pub fn HubRoom.stays_quiet(edit self) -> Bool {
  before = @sent.size
  @pass(1m)
  @sent[before..].all(command => command is :standby(_))
}
