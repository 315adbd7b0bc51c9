// A plain switch, which never announces itself.

import /src/messages { Command }
import ./bench { Bench, streamer_place }

const first: u8 = 9
const second: u8 = 11

// Returns a room with players on two inputs of a switch, two minutes after `source` was chosen.
fn with_players(first_place: u16, second_place: u16, source: u16) -> Bench {
  var room = Bench.new()
  room.announce(first, first_place)
  room.announce(second, second_place)
  room.answer(second, :standby)
  room.watch(source)
  _ = room.wait(2m)
  room
}

fn back_to(source: u16) -> List<Command> {
  [:show_input(u8(source / 0x1000)), :route(source), :send_sound(source)]
}

test "a switch that's switched by hand is followed" {
  (from, to) = each((0x3100, 0x3200), (0x2210, 0x2220), (0x3111, 0x3112), (0x3110, 0x3200))
  var room = with_players(u16(from), u16(to), u16(from))
  room.report(:rerouted(u16(to)))
  room.answer(bench.bar, :on)
  var sent = room.wait(1s)
  expect sent.has(:power_on(second))

  room.answer(second, :on)
  room.answer(bench.bar, :on)
  sent.extend(room.wait(1h))
  expect sent.filter(command => command is :route(_)) == [:route(u16(to))]
  expect sent.filter(command => command is :send_sound(_)) == [:send_sound(u16(to))]
  expect room.director.status() == :watching
}

test "a switch that announces itself but never answers is followed too" {
  var room = with_players(0x3100, 0x3200, 0x3100)
  room.announce(3, 0x3000)
  _ = room.wait(2m)
  room.report(:rerouted(0x3200))
  expect room.wait(1m).filter(command => command is :route(_)) == [:route(0x3200)]
}

test "a slow switch that wakes on its last input is switched back" {
  var room = with_players(0x3100, 0x3200, 0x3100)
  room.announce(3, 0x3000)
  _ = room.wait(30s)
  room.report(:rerouted(0x3200))
  expect room.wait(1m) == back_to(0x3100)
}

test "a switch that follows an update is switched back, even if that box is a stranger" {
  var room = with_players(0x3100, 0x3200, 0x3100)
  updating = each(u16(0x3200), 0x3300)
  room.report(:claimed_screen(updating))
  _ = room.wait(1s)
  room.report(:rerouted(updating))
  expect room.wait(1m) == back_to(0x3100)
}

test "a switch that changes just after the viewer's choice is switched back" {
  var room = with_players(0x3100, 0x3200, streamer_place)
  room.watch(0x3100)
  room.report(:rerouted(0x3200))
  expect room.wait(1m) == back_to(0x3100)
}

test "a switch that isn't on the way to the source changes nothing" {
  source = each(streamer_place, 0, 0x3300)
  var room = with_players(0x3110, 0x3120, source)
  room.report(:rerouted(each(0x3120, 0x4100, 0x4000)))
  expect room.wait(1m) == back_to(source)
}

test "the streamer stays the choice when the switch beside it changes" {
  var room = with_players(0x3100, 0x3200, streamer_place)
  room.report(:rerouted(0x3200))
  expect room.wait(1m) == back_to(streamer_place)
}
