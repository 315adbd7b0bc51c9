// A hub whose input button is pressed several times.

import ./bench { bar, bar_input }
import ./hub_room { Echo, Hub, HubRoom, Input, Player, address_at }

const slow_and_quick = [Player { input: 2, start_time: 8s }, Player { input: 3 }]

test "a switch that's stepped past an empty input stays on the next" {
  var room = HubRoom.new(:plain_switch, [Player { input: 3 }])
  room.step_to(2, 1s)
  room.step_to(3, 1m)
  expect room.sent.has(:power_on(address_at(3)))
  expect room.shows(3) and room.has_only_served(3)
}

test "a sound bar that's stepped past a player that's starting stays on the next" {
  var room = HubRoom.new(:sound_bar, slow_and_quick)
  room.step_to(2, 3s)
  room.step_to(3, 1m)
  expect room.shows(3) and room.has_only_served(3)
}

test "a sound bar that follows a player that was stepped past is switched back" {
  var room = HubRoom.new(:sound_bar, slow_and_quick)
  room.step_to(2, 3s)
  room.step_to(3, 5s)
  room.bench.report(:asked_for_television(address_at(2)))
  room.bench.report(:claimed_screen(0x2200))
  room.pass(1s)
  room.step_to(2, 1m)
  expect room.sent.has(bar_input(3)) and room.shows(3) and room.has_only_served(3)
}

test "a switch that's stepped back to the first choice stays there" {
  var room = HubRoom.new(:plain_switch, slow_and_quick)
  room.step_to(2, 3s)
  room.step_to(1, 1m)
  expect room.shows(1) and room.has_only_served(1)
}

test "a player that's stepped to twice as it starts is toggled once" {
  toggled = Player { input: 2, power_key: :toggle, start_time: 8s }
  var room = HubRoom.new(:plain_switch, [toggled, Player { input: 3 }])
  room.step_to(2, 500ms)
  expect room.sent.count(command => command is :toggle_power(_)) == 1

  // The room fails the test if a player that's starting is toggled.
  room.step_to(3, 500ms)
  room.step_to(1, 500ms)
  room.step_to(2, 1m)
  expect room.shows(2)
}

test "after a choice with the remote, a quick change of the switch is undone" {
  var room = HubRoom.new(:plain_switch, [Player { input: 3 }])
  room.step_to(2, 2s)
  chosen: u8 = each(1, 2)
  room.bench.report(:chose(room.place_of(chosen)))
  room.pass(1s)
  room.step_to(3, 1m)
  expect room.shows(chosen) and room.has_only_served(chosen)
}

test "a sound bar that was switched by hand, and then wakes on another input, is switched back" {
  var room = HubRoom.new(:sound_bar, slow_and_quick)
  room.step_to(2, 30s)
  room.bench.answer(bar, :standby)
  room.pass(30s)
  room.bench.answer(bar, :on)
  room.pass(1s)
  room.step_to(1, 1m)
  expect room.sent.has(bar_input(2)) and room.shows(2) and room.has_only_served(2)
}

test "a sound bar that reports each input that it's told to switch to stays on the last step" {
  var room = HubRoom.new(:sound_bar, slow_and_quick)
  room.echo = Echo { of_switches: true }
  room.step_to(2, 1s)
  room.step_to(3, 59s)
  expect room.shows(3) and room.has_only_served(3)
  expect room.stays_quiet()
}

table Gap | length: Duration {
  at_once | 0s
  instant | 100ms
  quick   | 500ms
  second  | 1s
  moment  | 3s
  short   | 8s
  medium  | 25s
}

type Steps = List<(Input, Gap)> where it.size <= 12
type StartSeconds = Int where 0 <= it <= 12
type Socket = empty | discrete(StartSeconds) | toggle(StartSeconds)

// Returns a room with these things on the hub's inputs 2 to 4.
fn room_with(hub: Hub, sockets: [Socket; 3]) -> HubRoom {
  var players = List<Player>()
  for at, socket in sockets {
    input = u8(at + 2)
    match socket {
      :empty => {}
      :discrete(seconds) => players.push(Player { input, start_time: seconds * 1s })
      :toggle(seconds) =>
        players.push(Player { input, power_key: :toggle, start_time: seconds * 1s })
    }
  }

  HubRoom.new(hub, players)
}

test "however a hub is stepped, only its latest input is served, and the last one comes up" (
  hub: Hub,
  sockets: [Socket; 3],
  steps: Steps,
  reports_switches: Bool,
) {
  var room = room_with(hub, sockets), last: Input = 1, has_stepped = false
  room.echo = Echo { of_switches: reports_switches }
  for (input, gap) in steps {
    if input == last { continue }
    room.step_to(input, gap.length)
    expect room.has_only_served(input)
    (last, has_stepped) = (input, true)
  }

  if not has_stepped { return }
  room.pass(1m)
  expect room.shows(last) and room.has_only_served(last)
  expect room.stays_quiet()
}
