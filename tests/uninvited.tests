import /src/intent { Verdict }
import ./helpers/bench { Bench, bar_input, console, console_place, streamer, streamer_place }

const back_to_console = [
  :show_input(2),
  bar_input(1),
  :route(console_place),
  :send_sound(console_place),
]

fn playing() -> Bench {
  var room = Bench.new()
  room.watch(console_place)
  _ = room.wait(2m)
  room
}

// Has the streamer do what a box does when its power button is pressed, and returns the verdict.
fn one_touch_play(edit room: Bench) -> Verdict? {
  room.report(:asked_for_television(streamer))
  room.report(:claimed_screen(streamer_place))
  room.director.devices()[0].verdict
}

test "a box that only claims the screen loses it again, and sleeps after its update" {
  var room = playing()
  room.report(:claimed_screen(streamer_place))
  expect room.wait(29m) == back_to_console
  expect room.wait(1m) == [:standby(streamer)]
}

test "a box that only claims the screen doesn't turn the television on" {
  var room = Bench.new()
  room.report(:claimed_screen(streamer_place))
  expect room.wait(9m).is_empty() and room.director.status() == :off
}

test "a stranger's claim is undone, and the chosen source's own needs nothing" {
  var room = playing()
  room.report(:claimed_screen(console_place))
  expect room.commands().is_empty()
  room.report(:claimed_screen(0x3000))
  expect room.commands() == back_to_console
}

test "a box that's turned on gets the television" {
  var room = Bench.new()
  expect one_touch_play(edit room) == :turned_on
  expect room.wait(0s) == [:television_on, :show_input(1), :route(streamer_place)]
}

test "a box that's set off by the viewer's choice doesn't get the screen" {
  var room = Bench.new()
  if each(true, false) { room.watch(console_place) } else { room.report(:turned_off) }
  expect one_touch_play(edit room) == :disturbed
  expect not room.wait(1m).has(:show_input(1))
}

test "a slow box that was woken for an earlier choice doesn't get the screen" {
  var room = Bench.new()
  room.answer(streamer, :standby)
  room.report(:chose(streamer_place))
  expect room.commands().has(:power_on(streamer))
  room.watch(console_place)
  _ = room.wait(40s)
  expect one_touch_play(edit room) == :late and room.commands() == back_to_console
}

test "a press wins, whether it's reported before the claim or just after" {
  var room = Bench.new()
  room.watch(console_place)
  is_early = each(true, false)
  if is_early { room.report(:pressed_on(streamer)) }
  room.report(:claimed_screen(streamer_place))
  if not is_early { room.report(:pressed_on(streamer)) }
  expect room.wait(0s) == [:show_input(1), :route(streamer_place)]
}

test "a press from before the viewer's choice doesn't win the screen" {
  var room = playing()
  room.report(:pressed_on(streamer))
  room.watch(console_place)
  _ = room.wait(each(0s, 30s))
  expect one_touch_play(edit room) == :late and room.commands() == back_to_console
}

test "a box that the viewer overrules needs a press, until the viewer overrules that" {
  var room = playing()
  expect one_touch_play(edit room) == :turned_on
  _ = room.wait(5s)
  room.watch(console_place)
  _ = room.wait(1h)
  expect one_touch_play(edit room) == :update

  room.watch(streamer_place)
  room.watch(console_place)
  _ = room.wait(1h)
  expect one_touch_play(edit room) == :turned_on
}

test "a box that soon sleeps again with nobody there isn't believed the next night" {
  var room = Bench.new()
  is_watched = each(true, false)
  expect one_touch_play(edit room) == :turned_on
  if is_watched { room.report(:pressed_volume(:up)) }
  _ = room.wait(5m)
  room.answer(streamer, :standby)

  room.report(:turned_off)
  _ = room.commands()
  room.now += 24h
  expect one_touch_play(edit room) == if is_watched { :turned_on } else { :update }
}

test "a console that someone has just pressed isn't toggled as it starts" {
  var room = Bench.new(:toggle)
  room.report(:pressed_on(console))
  room.report(:chose(console_place))
  room.answer(bench.bar, :on)
  expect room.commands().has(:ask_power(console))
  room.answer(console, :standby)
  expect room.commands().is_empty()
}

test "a late report of standby doesn't cancel a press" {
  var room = Bench.new()
  room.report(:pressed_on(streamer))
  room.answer(streamer, :standby)
  expect one_touch_play(edit room) == :pressed
}

test "a press doesn't revive the claim of a box that has gone to sleep since" {
  var room = Bench.new()
  room.report(:claimed_screen(streamer_place))
  room.answer(streamer, :standby)
  room.report(:pressed_on(streamer))
  expect room.commands().is_empty()
}

test "a press is overruled even while its box is off the wire" {
  var room = playing()
  room.report(:pressed_on(streamer))
  room.report(:left(streamer))
  room.now += 1s
  match each("chose", "turned off", "turned the console on") {
    "chose" => room.report(:chose(console_place))
    "turned off" => room.report(:turned_off)
    else => {
      room.report(:pressed_on(console))
      room.report(:claimed_screen(console_place))
    }
  }

  room.settle()
  room.announce(streamer, streamer_place)
  expect one_touch_play(edit room) == :late and not room.wait(1m).has(:show_input(1))
}

test "a box that's turned on just after the shutdown gets the screen, if its press is heard late" {
  var room = playing()
  _ = room.wait(each(0s, 1h))
  room.report(:turned_off)
  _ = room.wait(6s)
  room.report(:claimed_screen(streamer_place))
  expect room.wait(1s).is_empty()
  room.report(:pressed_on(streamer))
  expect room.wait(0s).first_items(2) == [:television_on, :show_input(1)]
}
