// A hub that's switched by hand while it's the choice itself. The room fails any test in which a
// command isn't for the latest choice.

import ./hub_room { Echo }
import ./room { Box, Room }
import ./usual_room { bar, console, watching }

const player = Box { kind: :source, address: 11, place: 0x2200 }

const plain_switch = Box { kind: :plain_switch, address: 0, place: 0x3000 }
const switch_player = Box { kind: :source, address: 9, place: 0x3200 }

const inner_switch = Box { kind: :switch, address: 3, place: 0x2200 }
const first = Box { kind: :source, address: 9, place: 0x2210 }
const second = Box { kind: :source, address: 11, place: 0x2220 }

test "a chosen hub that's switched by hand brings up its new input" {
  (hub, source) = each((bar, player), (plain_switch, switch_player))
  var room = watching(hub.place, [player, plain_switch, switch_player])
  room.choose_with(hub, 2)
  room.pass(1m)
  expect room.sent.has(:power_on(source.address)) and room.shows(source.place)
  expect room.sent.has(:route(source.place)) and room.sent.has(:send_sound(source.place))
  expect room.director.status() == :watching

  // It's on that input already.
  expect not room.sent.any(command => command is :switch_input(_))
}

test "stepping an outer hub and then an inner one brings up a source, which an update can't take" {
  var room = watching(console.place, [inner_switch, first, second])
  echo = Echo { of_switches: each(false, true), of_routes: each(false, true) }
  for hub in [bar, inner_switch] { room.unit(hub).echo = echo }
  room.choose_with(bar, 2)
  room.pass(25s)
  room.choose_with(inner_switch, 2)
  room.pass(3m)
  expect room.sent.has(:power_on(second.address)) and room.shows(second.place)
  expect room.sent.last_where(command => command is :route(_)) == :route(second.place)

  room.start(first, :update)
  room.pass(1m)
  expect room.unit(first).claimed_at is not none and room.shows(second.place)
  room.sent.clear()
  room.pass(10m)
  expect room.sent.all(command => command is :standby(_))
}

test "a chosen hub that follows an updating box stays the choice, and is sent nothing" {
  var room = watching(bar.place, each([player], List<Box>()))
  room.report(:claimed_screen(player.place))
  room.pass(1s)
  room.report(:rerouted(player.place))
  room.pass(2m)
  expect room.sent.is_empty() and room.director.status() == :watching
}

test "a chosen hub that wakes on its last input stays the choice" {
  var room = usual_room.with_boxes([player])
  room.use_remote(bar.place)
  while room.director.devices()[1].power != :awake { room.pass(100ms) }
  room.pass(2s)
  room.sent.clear()
  room.report(:rerouted(player.place))
  room.pass(2m)
  expect room.sent.is_empty() and room.director.status() == :watching
}
