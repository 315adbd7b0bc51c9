// A hub that's switched by hand while it's the choice itself. The room fails any test in which a
// command isn't for the latest choice.

import ./helpers/bench { Bench }
import ./helpers/boxes {
  Box, Echo, bar, console, first, inner_first, inner_second, inner_switch, plain_switch, player,
  second, streamer,
}
import ./helpers/room { InputReport, Retort }
import ./helpers/usual_room { watching }

test "a chosen hub that's switched by hand brings up its new input" {
  (hub, source) = each((bar, player), (plain_switch, second))
  var room = watching(hub.place, [player, plain_switch, second])
  room.choose_with(hub, 2)
  room.pass(1m)
  expect room.sent.has(:power_on(source.address)) and room.shows(source.place)
  expect room.sent.has(:route(source.place)) and room.sent.has(:send_sound(source.place))
  expect room.director.status() == :watching

  // It's on that input already.
  expect not room.sent.any(command => command is :switch_input(_))
}

test "stepping an outer hub and then an inner one brings up a source, which an update can't take" {
  var room = watching(console.place, [inner_switch, inner_first, inner_second])
  echo = Echo { of_switches: each(false, true), of_routes: each(false, true) }
  for hub in [bar, inner_switch] { room.unit(hub).echo = echo }
  room.choose_with(bar, 2)
  room.pass(25s)
  room.choose_with(inner_switch, 2)
  room.pass(3m)
  expect room.sent.has(:power_on(inner_second.address)) and room.shows(inner_second.place)
  expect room.sent.last_where(command => command is :route(_)) == :route(inner_second.place)

  room.start(inner_first, :update)
  room.pass(1m)
  expect room.unit(inner_first).claimed_at is not none and room.shows(inner_second.place)
  room.sent.clear()
  room.pass(10m)
  expect room.sent.all(command => command is :standby(_))
}

test "a chosen hub that follows an updating box stays the choice, and is sent nothing" {
  var room = watching(bar.place, each([player], List<Box>()))
  room.report(:claimed_screen(player.place))
  room.pass(1s)
  room.report(:rerouted(player.place))
  room.pass(2m)
  expect room.sent.is_empty() and room.director.status() == :watching
}

test "a chosen hub that wakes on its last input stays the choice" {
  var room = usual_room.with_boxes([player])
  room.use_remote(bar.place)
  while room.director.devices()[1].power != :awake { room.pass(100ms) }
  room.pass(2s)
  room.sent.clear()
  room.report(:rerouted(player.place))
  room.pass(2m)
  expect room.sent.is_empty() and room.director.status() == :watching
}

test "a chosen hub that answers every route with its input gets one, and stays the choice" {
  var room = usual_room.with_boxes([boxes.hub, first])
  room.unit(boxes.hub).state = :on
  room.unit(boxes.hub).input_report = InputReport { input: 1 }
  room.use_remote(boxes.hub.place)

  // The room fails the test if anything is sent to bring up the box on that input.
  expect room.sent_within(1h).count(command => command is :route(_)) == 1
  expect room.director.status() == :watching
}

type Cause = bar_came_up | route | refused_box

test "a chosen hub's report is mine once 10 s have passed since anything else could explain it" {
  var bench = Bench.new()
  bench.watch(plain_switch.place)
  _ = bench.wait(2m)
  limit = match each(Cause.all) {
    :bar_came_up => {
      bench.answer(bar.address, :standby)
      bench.answer(bar.address, :on)
      9999ms
    }
    :route => {
      bench.report(:claimed_screen(0x1000))
      expect bench.commands().has(:route(plain_switch.place))
      10s
    }
    :refused_box => {
      bench.report(:claimed_screen(second.place))
      10s
    }
  }

  is_mine = each(true, false)
  _ = bench.wait(if is_mine { limit + 1ms } else { limit })
  bench.report(:rerouted(second.place))
  sent = bench.wait(1m)
  expect if is_mine { sent.has(:route(second.place)) } else { sent.is_empty() }
}

test "a chosen hub that's stepped once can be stepped again at once" {
  var room = watching(bar.place, [player])
  room.choose_with(bar, 1)
  room.pass(500ms)
  room.choose_with(bar, 2)
  room.pass(1m)
  expect room.shows(player.place) and room.director.status() == :watching
}

test "a chosen hub that follows an update just after my press is switched back" {
  var room = watching(bar.place, [player])
  room.report(:claimed_screen(player.place))
  room.choose_with(bar, 1)
  room.pass(1s)
  room.unit(bar).input = 2
  room.report(:rerouted(player.place))
  room.pass(1m)
  expect room.shows(console.place)
}

test "an outer hub can be stepped back to an inner one whose box has just claimed the screen" {
  var room = watching(console.place, [inner_switch, inner_first, inner_second])
  room.choose_with(bar, 2)
  room.pass(5s)
  room.report(:claimed_screen(inner_first.place))
  for input in [u8(3), 2] {
    room.choose_with(bar, input)
    room.pass(1s)
  }

  room.pass(1m)
  expect room.shows(inner_switch.place) and room.director.status() == :watching
}

test "a hub behind the chosen one, which may not be on the screen, changes nothing" {
  var room = watching(bar.place, [inner_switch, inner_first, inner_second])
  room.report(:rerouted(inner_second.place))
  room.pass(1m)
  expect room.sent.is_empty()
}

type Input = u8 where 1 <= it <= 3
type Seconds = Int where 0 <= it <= 40
data Press { is_inner: Bool, input: Input, pause: Seconds }
type Presses = List<Press> where it.size <= 8
type EchoSeconds = Int where 0 <= it <= 85
data Habit { of_switches: Bool, of_routes: Bool, delay: EchoSeconds }

// Steps the sound bar and a switch behind it, and returns whether the wire then goes quiet.
fn goes_quiet(habits: [Habit; 2], presses: [Press], is_answered: Bool = false) -> Bool {
  var room = watching(console.place, [inner_switch, inner_first, inner_second])
  room.is_choice_plain = false
  if is_answered {
    room.unit(streamer).state = :on
    room.unit(streamer).retort = Retort {}
  }

  for at, hub in [bar, inner_switch] {
    Habit { of_switches, of_routes, delay } = habits[at]
    room.unit(hub).echo = Echo { of_switches, of_routes, delay: delay * 1s }
  }

  for press in presses {
    hub = if press.is_inner { inner_switch } else { bar }
    if room.unit(hub).state == :on and room.unit(hub).input != press.input {
      room.choose_with(hub, press.input)
    }

    room.pass(press.pause * 1s)
  }

  room.pass(40m)
  room.sent.clear()
  room.pass(5m)
  room.sent.all(command => command is :standby(_))
}

test "two hubs that report what they're told, one behind the other, start no endless exchange" (
  habits: [Habit; 2],
  presses: Presses,
  is_answered: Bool,
) {
  expect goes_quiet(habits, presses, is_answered)
}

test "two hubs whose echoes take turns go quiet" {
  habit = Habit { of_switches: false, of_routes: true, delay: 39 }
  presses = [
    Press { is_inner: false, input: 2, pause: 13 },
    Press { is_inner: true, input: 1, pause: 14 },
    Press { is_inner: false, input: 3, pause: 0 },
  ]
  expect goes_quiet([habit, Habit { ..habit, delay: 41 }], presses)
}
