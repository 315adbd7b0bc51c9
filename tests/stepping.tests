// A hub whose input button is pressed several times.

import ./helpers/bench { bar_input }
import ./helpers/boxes { Box, Echo, bar }
import ./helpers/hub_room { Following, Hub, HubRoom, Input, Manners, Player, address_at }

const slow_and_quick = [Player { input: 2, start_time: 8s }, Player { input: 3 }]

test "a switch that's stepped past an empty input stays on the next" {
  var room = HubRoom.new(:plain_switch, [Player { input: 3 }])
  room.step_to(2, 1s)
  room.step_to(3, 1m)
  expect room.sent.has(:power_on(address_at(3)))
  expect room.shows(3) and room.has_only_served(3)
}

test "a sound bar that's stepped past a player that's starting stays on the next" {
  var room = HubRoom.new(:sound_bar, slow_and_quick)
  room.step_to(2, 3s)
  room.step_to(3, 1m)
  expect room.shows(3) and room.has_only_served(3)
}

test "a sound bar that follows a player that was stepped past is switched back" {
  var room = HubRoom.new(:sound_bar, slow_and_quick)
  room.step_to(2, 3s)
  room.step_to(3, 5s)
  room.bench.report(:asked_for_television(address_at(2)))
  room.bench.report(:claimed_screen(0x2200))
  room.pass(1s)
  room.step_to(2, 1m)
  expect room.sent.has(bar_input(3)) and room.shows(3) and room.has_only_served(3)
}

test "a switch that's stepped back to the first choice stays there" {
  var room = HubRoom.new(:plain_switch, slow_and_quick)
  room.step_to(2, 3s)
  room.step_to(1, 1m)
  expect room.shows(1) and room.has_only_served(1)
}

test "a player that's stepped to twice as it starts is toggled once" {
  toggled = Player { input: 2, power_key: :toggle, start_time: 8s }
  var room = HubRoom.new(:plain_switch, [toggled, Player { input: 3 }])
  room.step_to(2, 500ms)
  expect room.sent.count(command => command is :toggle_power(_)) == 1

  // The room fails the test if a player that's starting is toggled.
  room.step_to(3, 500ms)
  room.step_to(1, 500ms)
  room.step_to(2, 1m)
  expect room.shows(2)
}

test "after a choice with the remote, a quick change of the switch is undone" {
  var room = HubRoom.new(:plain_switch, [Player { input: 3 }])
  room.step_to(2, 2s)
  chosen: u8 = each(1, 2)
  room.bench.report(:chose(room.place_of(chosen)))
  room.pass(1s)
  room.step_to(3, 1m)
  expect room.shows(chosen) and room.has_only_served(chosen)
}

test "a sound bar that was switched by hand, and then wakes on another input, is switched back" {
  var room = HubRoom.new(:sound_bar, slow_and_quick)
  room.step_to(2, 30s)
  room.bench.answer(bar.address, :standby)
  room.pass(30s)
  room.bench.answer(bar.address, :on)
  room.pass(1s)
  room.step_to(1, 1m)
  expect room.sent.has(bar_input(2)) and room.shows(2) and room.has_only_served(2)
}

test "a sound bar that reports each input that it's told to switch to stays on the last step" {
  var room = HubRoom.new(:sound_bar, slow_and_quick)
  room.echo = Echo { of_switches: true }
  room.step_to(2, 1s)
  room.step_to(3, 59s)
  expect room.shows(3) and room.has_only_served(3)
  expect room.stays_quiet()
}

test "a sound bar that only played the sound isn't told to switch to what it's stepped to" {
  var room = HubRoom.new(:sound_bar, [])
  room.bench.report(:chose(0))
  room.pass(2m)
  room.echo = Echo { of_switches: true }
  for input in [u8(2), 3] { room.step_to(input, 1s) }
  room.step_to(1, 1m)
  expect room.shows(1) and room.has_only_served(1) and not room.sent.has(bar_input(1))
}

test "a hub that follows a refused box is switched back, even with a press in between" {
  // With nothing announced on input 2, the box there is a stranger.
  var room = HubRoom.new(each(Hub.all), slow_and_quick[each(0, 1)..])
  room.step_to(2, 3s)
  room.step_to(3, 5s)
  room.bench.report(:claimed_screen(room.place_of(2)))
  room.pass(500ms)
  room.step_to(4, 500ms)
  room.step_to(2, 1m)
  expect room.shows(4) and room.has_only_served(4)
}

test "once a hub has followed a refused box and been switched back, I can step round to that box" {
  var room = HubRoom.new(each(Hub.all), slow_and_quick)
  room.step_to(2, 3s)
  room.step_to(3, 5s)
  room.bench.report(:claimed_screen(room.place_of(2)))
  for input in [u8(2), 4, 1] { room.step_to(input, 1s) }
  room.step_to(2, 1m)
  expect room.shows(2) and room.has_only_served(2)
}

test "a box that claimed the screen while it was the choice can be stepped back to" {
  var room = HubRoom.new(each(Hub.all), slow_and_quick)
  room.step_to(2, 9s)
  room.bench.report(:claimed_screen(room.place_of(2)))
  room.step_to(3, 1s)
  room.step_to(2, 1m)
  expect room.shows(2) and room.has_only_served(2)
}

test "a hub that follows a refused box twice is switched back, even with a press in between" {
  var room = HubRoom.new(each(Hub.all), slow_and_quick)
  room.step_to(2, 3s)
  room.step_to(3, 5s)
  is_switched_back = each(true, false)
  for _ in 0..2 {
    room.bench.report(:claimed_screen(room.place_of(2)))
    if is_switched_back { room.pass(500ms) }
  }

  room.bench.report(:rerouted(room.place_of(2)))
  room.step_to(4, 500ms)

  // If the hub was on that box all along, it has nothing more to report, so this is my press.
  room.step_to(2, 1m)
  expect room.shows(if is_switched_back { 4 } else { 2 })
}

test "a hub that I step back between two follows of a refused box ends on my last press" {
  var room = HubRoom.new(:plain_switch, slow_and_quick)
  room.following = :reports(10)
  room.step_to(2, 1s)
  room.arrive(:claimed_screen(room.place_of(3)))
  room.step_to(2, 600ms)
  room.arrive(:claimed_screen(room.place_of(3)))

  // The hub reports the first of those before this press, and the second after it.
  room.pass(600ms)
  room.step_to(1, 1m)
  expect room.shows(1) and room.has_only_served(1)
}

test "a hub that comes back from following a refused box isn't taken to be echoing" {
  var room = HubRoom.new(each(Hub.all), slow_and_quick)

  // Each route is to an input that's stepped to again, so the hub seems to have echoed them all.
  for input in [u8(4), 1, 4, 2] {
    room.step_to(input, if input == 2 { 8s } else { 1500ms })
  }

  room.step_to(1, 3s)
  room.bench.report(:claimed_screen(room.place_of(2)))
  if each(true, false) { room.bench.report(:rerouted(room.place_of(2))) }
  room.step_to(1, 1m)
  expect room.shows(1) and room.has_only_served(1)
}

type Ending = turned_off | box_turned_on | chosen_box_turned_on | left | moved

test "once the viewer chooses in another way, or the hub leaves, a quick change is undone" {
  var room = HubRoom.new(:sound_bar, slow_and_quick), chosen: Input = 2
  room.step_to(2, 20s)
  match each(Ending.all) {
    :turned_off => {
      room.bench.report(:turned_off)
      room.step_to(3, 1m)
      expect room.bench.director.status() == :off
      return
    }
    :box_turned_on => {
      chosen = 1
      room.bench.report(:pressed_on(address_at(1)))
      room.bench.report(:claimed_screen(0x2100))
    }
    :chosen_box_turned_on => {
      room.bench.report(:pressed_on(address_at(2)))
      room.bench.report(:claimed_screen(0x2200))
    }
    :left => {
      room.bench.report(:left(bar.address))
      room.bench.announce(bar.at(0x2000))
    }
    :moved => {
      room.bench.announce(bar.at(0x1000))
      room.bench.announce(bar.at(0x2000))
    }
  }

  room.pass(1s)
  room.step_to(3, 1m)
  expect room.shows(chosen) and room.has_only_served(chosen)
}

test "a switch that comes back with another address is no longer being stepped" {
  var room = HubRoom.new(:plain_switch, slow_and_quick)
  room.step_to(4, 1s)

  // Its first announcement doesn't show that it was away.
  room.bench.announce(Box { ..boxes.hub, address: 1 })
  room.bench.answer(1, :on)
  room.step_to(2, 1s)
  room.bench.announce(Box { ..boxes.hub, address: 2 })
  room.bench.answer(2, :on)
  room.step_to(3, 1m)
  expect room.shows(2) and not room.sent.has(:power_on(address_at(3)))
}

test "a player's answer to its route doesn't stop the next press from counting" {
  var room = HubRoom.new(:plain_switch, slow_and_quick)
  room.step_to(2, 3m)
  room.step_to(1, 5s)
  room.step_to(2, each(1s, 15s))
  room.bench.report(:asked_for_television(address_at(2)))
  room.bench.report(:claimed_screen(0x3200))
  room.pass(1s)
  room.step_to(3, 1m)
  expect room.shows(3)
}

test "while one hub is being stepped, another's quick change is undone" {
  var room = HubRoom.new(:plain_switch, slow_and_quick)
  room.step_to(2, 1s)
  room.bench.report(:rerouted(each(0x2100, 0x1000)))
  room.pass(1s)
  expect room.has_only_served(2)
  room.step_to(3, 1m)
  expect room.shows(3)
}

test "a hub that reports its routes isn't sent back to an input that was stepped past" {
  var room = HubRoom.new(each(Hub.all), [])
  room.echo = Echo { of_switches: each(true, false), of_routes: true, delay: each(2s, 5s, 9s) }
  room.step_to(2, each(500ms, 1500ms))
  room.step_to(3, 1m)
  expect room.shows(3) and room.has_only_served(3) and room.stays_quiet()
}

test "a switch that reports its route to an empty input after my next press ends on that press" {
  var room = HubRoom.new(:plain_switch, [Player { input: 3, start_time: 8s }])
  room.echo = Echo { of_routes: true, delay: each(2s, 9s, 20s) }

  // A box that was refused a while ago makes no difference.
  if each(false, true) {
    room.step_to(4, 1m)
    room.bench.report(:claimed_screen(room.place_of(3)))
    room.pass(1m)
  }

  room.step_to(2, 1s)
  room.step_to(3, 10s + room.echo.delay * 18)
  expect room.shows(3) and room.stays_quiet()
}

test "a hub that reports its routes can be stepped round and round" {
  var room = HubRoom.new(each(Hub.all), slow_and_quick)
  room.echo = Echo { of_switches: each(true, false), of_routes: true }

  // A press can be mistaken for an echo that's still due. That's put right if it's the last press.
  gap = each(300ms, 500ms, 1s, 3s)
  presses = each(1..if gap * 3 > room.echo.delay { 10 } else { 5 })
  for press in 1..=presses { room.step_to(u8(press % 3 + 1), gap) }
  room.pass(1m)
  expect room.shows(u8(presses % 3 + 1)) and room.stays_quiet()
}

test "a switch that left a route unreported isn't taken to echo when it repeats itself" {
  var room = HubRoom.new(:plain_switch, [])
  room.step_to(2, 1s)
  room.step_to(3, 1s)
  room.step_to(2, 15s)
  room.bench.report(:rerouted(0x3200))
  room.pass(1m)
  expect room.shows(2) and room.has_only_served(2)
}

test "a sound bar that's stepped before it has reported being switched back stays on that step" {
  var room = HubRoom.new(:sound_bar, slow_and_quick)
  room.echo = Echo { of_switches: true, delay: each(2s, 5s, 9s) }
  if each(true, false) { room.step_to(4, 20s) }
  room.bench.report(:claimed_screen(0x1000))
  room.pass(1s)
  room.step_to(3, 1m)
  expect room.shows(3) and room.has_only_served(3) and room.stays_quiet()
}

test "a sound bar that reports both its switches and its routes a minute late goes quiet" {
  var room = HubRoom.new(:sound_bar, [Player { input: 2, start_time: 0s }])
  room.echo = Echo { of_switches: true, of_routes: true, delay: 62900ms }
  for pause in [8s, 25s] {
    room.bench.report(:claimed_screen(0x1000))
    room.pass(pause)
  }

  room.step_to(2, 20m)
  expect room.in_flight.is_empty() and room.stays_quiet() and room.shows(2)
}

test "going back to an input a while after leaving it isn't held up" {
  var room = HubRoom.new(each(Hub.all), [])
  room.step_to(2, 5s)
  room.step_to(3, 6s)
  room.step_to(2, 500ms)
  expect room.shows(2)
}

table Gap | length: Duration {
  at_once | 0s
  instant | 100ms
  quick   | 500ms
  second  | 1s
  moment  | 3s
  short   | 8s
  medium  | 25s
}

type Steps = List<(Input, Gap)> where it.size <= 12
type StartSeconds = Int where 0 <= it <= 12
type Socket = empty | discrete(StartSeconds) | toggle(StartSeconds)

// Returns a room with these things on the hub's inputs 2 to 4.
fn room_with(hub: Hub, sockets: [Socket; 3]) -> HubRoom {
  var players = List<Player>()
  for at, socket in sockets {
    input = u8(at + 2)
    match socket {
      :empty => {}
      :discrete(seconds) => players.push(Player { input, start_time: seconds * 1s })
      :toggle(seconds) =>
        players.push(Player { input, power_key: :toggle, start_time: seconds * 1s })
    }
  }

  HubRoom.new(hub, players)
}

test "however a hub is stepped, only its latest input is served, and the last one comes up" (
  hub: Hub,
  sockets: [Socket; 3],
  steps: Steps,
  reports_switches: Bool,
  is_for_sound_only: Bool,
) {
  var room = room_with(hub, sockets), last: Input = 1, has_stepped = false
  if is_for_sound_only and hub == :sound_bar {
    room.bench.report(:chose(0))
    room.pass(2m)
  }

  room.echo = Echo { of_switches: reports_switches }
  for (input, gap) in steps {
    if input == last { continue }
    room.step_to(input, gap.length)
    expect room.has_only_served(input)
    (last, has_stepped) = (input, true)
  }

  if not has_stepped { return }
  room.pass(1m)
  expect room.shows(last) and room.has_only_served(last)
  expect room.stays_quiet()
}

type EchoTenths = Int where 0 <= it <= 890

test "a hub that reports what it's told, however late, starts no endless exchange" (
  hub: Hub,
  sockets: [Socket; 3],
  steps: Steps,
  of_switches: Bool,
  of_routes: Bool,
  tenths: EchoTenths,
  is_screen_grabbed: Bool,
) {
  var room = room_with(hub, sockets)
  room.echo = Echo { of_switches, of_routes, delay: tenths * 100ms }
  for (input, gap) in steps {
    if is_screen_grabbed { room.bench.report(:claimed_screen(0x1000)) }
    room.pass(gap.length)
    if input != room.input { room.step_to(input, 0s) }
  }

  // That allows for fourteen rounds, and for doubling pauses that add up to four more.
  room.pass(1m + room.echo.delay * 18)
  expect room.in_flight.is_empty() and room.stays_quiet()
}

test "a hub that reports its routes, however late, ends on the last press" (
  hub: Hub,
  sockets: [Socket; 3],
  steps: Steps,
  of_switches: Bool,
  tenths: EchoTenths,
) {
  var room = room_with(hub, sockets), last: Input? = none
  room.echo = Echo { of_switches, of_routes: true, delay: tenths * 100ms }
  for (input, gap) in steps {
    // If another press followed this one, their order wouldn't show which report was the echo.
    is_echo_due = room.in_flight.any(((_, event)) => event == :rerouted(room.place_of(input)))
    if input == room.input or is_echo_due { continue }
    room.step_to(input, gap.length)
    last = input
  }

  pressed = last else return
  room.pass(1m + room.echo.delay * 18)
  expect room.input == pressed and room.bench.director.status() == :watching
  expect room.in_flight.is_empty() and room.stays_quiet()
}

// Returns a room whose players answer late and grab the screen.
fn rowdy_room(
  hub: Hub,
  sockets: [Socket; 3],
  manners: [Manners; 4],
  following: Following,
) -> HubRoom {
  var room = room_with(hub, sockets)
  for edit player in room.players { player.manners = manners[player.input - 1] }
  room.following = following
  room
}

test "a hub ends on the last press, though its players answer late and grab the screen" (
  hub: Hub,
  sockets: [Socket; 3],
  manners: [Manners; 4],
  following: Following,
  steps: Steps,
) {
  var room = rowdy_room(hub, sockets, manners, following), last: Input? = none
  for (input, gap) in steps {
    // README.md has such a step undone, since it looks just like the hub following that box.
    if input == room.input or room.has_just_refused(input) { continue }

    // A report that the hub has followed the chosen box would come next, and look like a step back.
    if room.in_flight.any(((_, event)) => event == :rerouted(room.place_of(room.pressed))) {
      continue
    }

    room.step_to(input, gap.length)
    expect room.has_only_served(input)
    last = input
  }

  pressed = last else return
  room.pass(2m)
  expect room.shows(pressed) and room.has_only_served(pressed) and room.stays_quiet()
  expect room.bench.director.devices().all(device => device.is_trusted)
}

type Move = box_claims | step_back | step_on | wait

test "however my presses and one box's claims are mixed, the hub ends on my last press" {
  var room = HubRoom.new(:plain_switch, slow_and_quick)
  room.following = :reports(10)
  room.step_to(2, 1s)
  for _ in 0..5 {
    match each(Move.all) {
      :box_claims => room.arrive(:claimed_screen(room.place_of(3)))
      :step_back => if room.input != room.pressed { room.step_to(room.pressed, 600ms) }
      :step_on => room.step_to(if room.pressed == 1 { 4 } else { 1 }, 600ms)
      :wait => room.pass(600ms)
    }
  }

  room.pass(1m)
  expect room.shows(room.pressed)
}

test "players that grab the screen and a hub that echoes start no endless exchange" (
  hub: Hub,
  sockets: [Socket; 3],
  manners: [Manners; 4],
  following: Following,
  steps: Steps,
  of_switches: Bool,
  of_routes: Bool,
  tenths: EchoTenths,
) {
  var room = rowdy_room(hub, sockets, manners, following)
  room.echo = Echo { of_switches, of_routes, delay: tenths * 100ms }
  for (input, gap) in steps {
    if input != room.input { room.step_to(input, gap.length) }
  }

  room.pass(2m + room.echo.delay * 18)
  expect room.in_flight.is_empty() and room.stays_quiet()
  expect room.bench.director.status() == :watching
}

test "a sound bar that follows refused boxes, and reports what it's told 89 s late, goes quiet" {
  answering = Manners { on_start: :claims, on_route: :asks_and_claims }
  manners = [
    Manners { ..answering, reply_tenths: 4 },
    Manners { ..answering, reply_tenths: 2 },
    Manners {},
    Manners { ..answering, reply_tenths: 12, on_start: :nothing },
  ]

  var room = rowdy_room(:sound_bar, [:toggle(0), :empty, :discrete(4)], manners, :reports(5))
  room.echo = Echo { of_switches: true, of_routes: true, delay: 88900ms }
  steps: List<(Input, Duration)> = [
    (4, 8s),
    (2, 1s),
    (1, 100ms),
    (3, 25s),
    (4, 1s),
    (2, 500ms),
    (4, 500ms),
    (1, 100ms),
  ]
  for (input, pause) in steps {
    if input != room.input { room.step_to(input, pause) }
  }

  room.pass(2m + room.echo.delay * 18)
  expect room.in_flight.is_empty() and room.stays_quiet()
}
