import /src/messages { Command }
import ./helpers/bench { Bench, bar, bar_input, console, console_place, streamer, streamer_place }

const player: u8 = 11
const player_place: u16 = 0x2200

// Returns a room with a player on the sound bar's input 2, in which the console was just chosen.
fn with_player() -> Bench {
  var room = Bench.new()
  room.announce(player, player_place)
  room.watch(console_place)
  room
}

test "a sound bar that's switched by hand is followed, and its new source stays on" {
  var room = with_player()
  _ = room.wait(1m)
  room.report(:rerouted(player_place))
  room.settle()
  expect room.wait(1h) == [:standby(console), :standby(streamer)]
}

test "a sound bar that wakes on its last input is switched back" {
  var room = with_player()
  room.report(:rerouted(player_place))
  expect room.commands()[1] == bar_input(1)
}

test "a sound bar that follows an uninvited box is switched back" {
  var room = with_player()
  _ = room.wait(1m)
  room.report(:claimed_screen(player_place))
  _ = room.wait(2s)
  room.report(:rerouted(player_place))
  expect room.commands()[1] == bar_input(1)
}

test "a sound bar that confirms the right input needs nothing" {
  var room = with_player()
  room.report(:rerouted(console_place))
  expect room.commands().is_empty()
}

test "a switch that wasn't acknowledged is repeated after a pause" {
  var room = with_player()
  room.report(:undelivered(bar_input(1)))
  expect room.wait(750ms).is_empty() and room.director.status() == :switching
  expect room.wait(250ms).has(bar_input(1))
}

test "a lost command of an earlier choice isn't repeated" {
  var room = with_player()
  room.watch(streamer_place)
  room.report(:undelivered(each(bar_input(1), :route(console_place), :power_on(console))))
  for command in room.wait(1m) {
    expect command is :show_input(1) | :route(0x1000) | :send_sound(0x1000)
  }
}

test "a device that missed the shutdown is asked again" {
  var room = with_player()
  room.report(:turned_off)
  expect room.commands().has(:standby(bar))
  room.report(:undelivered(:standby(bar)))
  expect room.wait(1s) == [:standby(bar)]
}

test "an idle device that missed its standby gets another ten minutes later" {
  var room = with_player()
  expect room.wait(11m).has(:standby(player))
  room.report(:undelivered(:standby(player)))
  expect room.wait(9m).is_empty() and room.wait(1m) == [:standby(player)]
}

test "a hub that's switched with the television off doesn't turn it on" {
  var room = Bench.new()
  room.report(:rerouted(console_place))
  expect room.commands().is_empty()
}

// Lets a minute pass in which this command is never acknowledged, and returns what's sent. Each
// device says that it's on.
fn run_without(edit room: Bench, lost: Command) -> List<Command> {
  var sent = List<Command>()
  for _ in 0..600 {
    room.now += 100ms
    command = room.director.next_command(room.now) else continue
    sent.push(command)
    if command == lost {
      room.report(:undelivered(command))
    } else if command is :ask_power(address) {
      room.answer(address, :on)
    }
  }

  sent
}

test "a route that's never acknowledged doesn't keep the sound away" {
  var room = Bench.new()
  room.report(:chose(streamer_place))
  sent = run_without(edit room, :route(streamer_place))
  expect sent.has(:send_sound(streamer_place)) and room.director.status() == :switching
  expect 50 <= sent.count(command => command is :route(_)) <= 60
}

test "a command that's never acknowledged only holds up the devices behind its own" {
  source = each(u16(0), streamer_place, bench.bar_place, console_place)
  var clear = Bench.new(), room = Bench.new()
  clear.report(:chose(source))
  room.report(:chose(source))
  needed = run_without(edit clear, :television_off)
  lost = needed[each(2..needed.size)]

  // The daemon reports a hub that acknowledges nothing as having left.
  if source == console_place and lost is :ask_power(5) | :switch_input(_) { return }
  sent = run_without(edit room, lost)
  is_bar_silent = lost == :ask_power(bar)
  expect needed.all(command => sent.has(command) or (is_bar_silent and command is :send_sound(_)))
}
