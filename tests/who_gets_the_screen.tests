// Telling a box that a person turned on from one that woke by itself.

import /src/intent { Verdict }
import ./helpers/bench { Bench, bar_input }
import ./helpers/boxes { bar, console, streamer }

const back_to_console = [
  :show_input(2),
  bar_input(1),
  :route(console.place),
  :send_sound(console.place),
]

fn playing() -> Bench {
  var bench = Bench.new()
  bench.watch(console.place)
  _ = bench.wait(2m)
  bench
}

// Has the streamer do what a box does when its power button is pressed, and returns the verdict.
fn one_touch_play(edit bench: Bench) -> Verdict? {
  bench.report(:asked_for_television(streamer.address))
  bench.report(:claimed_screen(streamer.place))
  bench.director.devices()[0].verdict
}

test "a box that only claims the screen loses it again, and sleeps after its update" {
  var bench = playing()
  bench.report(:claimed_screen(streamer.place))
  expect bench.wait(29m) == back_to_console
  expect bench.wait(1m) == [:standby(streamer.address)]
}

test "a box that only claims the screen doesn't turn the television on" {
  var bench = Bench.new()
  bench.report(:claimed_screen(streamer.place))
  expect bench.wait(9m).is_empty() and bench.director.status() == :off
}

test "a stranger's claim is undone, and the chosen source's own needs nothing" {
  var bench = playing()
  bench.report(:claimed_screen(console.place))
  expect bench.commands().is_empty()
  bench.report(:claimed_screen(0x3000))
  expect bench.commands() == back_to_console
}

test "a box that's turned on gets the television" {
  var bench = Bench.new()
  expect one_touch_play(edit bench) == :turned_on
  expect bench.wait(0s) == [:television_on, :show_input(1), :route(streamer.place)]
}

test "a box that's set off by the viewer's choice doesn't get the screen" {
  var bench = Bench.new()
  if each(true, false) { bench.watch(console.place) } else { bench.report(:turned_off) }
  expect one_touch_play(edit bench) == :disturbed
  expect not bench.wait(1m).has(:show_input(1))
}

test "a slow box that was woken for an earlier choice doesn't get the screen" {
  var bench = Bench.new()
  bench.answer(streamer.address, :standby)
  bench.report(:chose(streamer.place))
  expect bench.commands().has(:power_on(streamer.address))
  bench.watch(console.place)
  _ = bench.wait(40s)
  expect one_touch_play(edit bench) == :late and bench.commands() == back_to_console
}

test "a press wins, whether it's reported before the claim or just after" {
  var bench = Bench.new()
  bench.watch(console.place)
  is_early = each(true, false)
  if is_early { bench.report(:pressed_on(streamer.address)) }
  bench.report(:claimed_screen(streamer.place))
  if not is_early { bench.report(:pressed_on(streamer.address)) }
  expect bench.wait(0s) == [:show_input(1), :route(streamer.place)]
}

test "a press from before the viewer's choice doesn't win the screen" {
  var bench = playing()
  bench.report(:pressed_on(streamer.address))
  bench.watch(console.place)
  _ = bench.wait(each(0s, 30s))
  expect one_touch_play(edit bench) == :late and bench.commands() == back_to_console
}

test "a box that the viewer overrules needs a press, until the viewer overrules that" {
  var bench = playing()
  expect one_touch_play(edit bench) == :turned_on
  _ = bench.wait(5s)
  bench.watch(console.place)
  _ = bench.wait(1h)
  expect one_touch_play(edit bench) == :update

  bench.watch(streamer.place)
  bench.watch(console.place)
  _ = bench.wait(1h)
  expect one_touch_play(edit bench) == :turned_on
}

test "a box that soon sleeps again with nobody there isn't believed the next night" {
  var bench = Bench.new()
  is_watched = each(true, false)
  expect one_touch_play(edit bench) == :turned_on
  if is_watched { bench.report(:pressed_volume(:up)) }
  _ = bench.wait(5m)
  bench.answer(streamer.address, :standby)

  bench.report(:turned_off)
  _ = bench.commands()
  bench.now += 24h
  expect one_touch_play(edit bench) == if is_watched { :turned_on } else { :update }
}

test "a late report of standby doesn't cancel a press" {
  var bench = Bench.new()
  bench.report(:pressed_on(streamer.address))
  bench.answer(streamer.address, :standby)
  expect one_touch_play(edit bench) == :pressed
}

test "a press doesn't revive the claim of a box that has gone to sleep since" {
  var bench = Bench.new()
  bench.report(:claimed_screen(streamer.place))
  bench.answer(streamer.address, :standby)
  bench.report(:pressed_on(streamer.address))
  expect bench.commands().is_empty()
}

test "a press is overruled even while its box is off the wire" {
  var bench = playing()
  bench.report(:pressed_on(streamer.address))
  bench.report(:left(streamer.address))
  bench.now += 1s
  match each("chose", "turned off", "turned the console on") {
    "chose" => bench.report(:chose(console.place))
    "turned off" => bench.report(:turned_off)
    else => {
      bench.report(:pressed_on(console.address))
      bench.report(:claimed_screen(console.place))
    }
  }

  bench.settle()
  bench.announce(streamer)
  expect one_touch_play(edit bench) == :late and not bench.wait(1m).has(:show_input(1))
}

test "a box that's turned on just after the shutdown gets the screen, if its press is heard late" {
  var bench = playing()
  _ = bench.wait(each(0s, 1h))
  bench.report(:turned_off)
  _ = bench.wait(6s)
  bench.report(:claimed_screen(streamer.place))
  expect bench.wait(1s).is_empty()
  bench.report(:pressed_on(streamer.address))
  expect bench.wait(0s).first_items(2) == [:television_on, :show_input(1)]
}

// The rest try each time that NOTES.md gives for who gets the screen, on both sides of its limit.

// Lets this much time pass, and on a second run a little more. Returns whether it was the first.
fn is_within(edit bench: Bench, limit: Duration) -> Bool {
  is_in_time = each(true, false)
  bench.now += if is_in_time { limit } else { limit + 1ms }
  is_in_time
}

// Has the streamer claim the screen, and returns the verdict.
fn claim_screen(edit bench: Bench) -> Verdict? {
  bench.report(:claimed_screen(streamer.place))
  bench.director.devices()[0].verdict
}

test "a press backs a claim for 90 s" {
  var bench = Bench.new()
  bench.report(:pressed_on(streamer.address))
  is_in_time = is_within(edit bench, 90s)
  expect claim_screen(edit bench) == if is_in_time { :pressed } else { :update }
}

test "a press backs a claim that came up to 10 s before it" {
  var bench = Bench.new()
  expect claim_screen(edit bench) == :update
  is_in_time = is_within(edit bench, 10s)
  bench.report(:pressed_on(streamer.address))
  expect bench.commands().has(:television_on) == is_in_time
}

test "a request for the television backs a claim for 10 s" {
  var bench = Bench.new()
  bench.report(:asked_for_television(streamer.address))
  is_in_time = is_within(edit bench, 10s)
  expect claim_screen(edit bench) == if is_in_time { :turned_on } else { :update }
}

test "a request for the television backs only one claim" {
  var bench = Bench.new()
  bench.report(:turned_off)
  bench.now += 8s
  expect one_touch_play(edit bench) == :disturbed
  bench.now += 5s
  expect claim_screen(edit bench) == :update
}

test "a box that was woken for an earlier choice is late for 90 s" {
  var bench = Bench.new()
  bench.answer(streamer.address, :standby)
  bench.report(:chose(streamer.place))
  expect bench.commands().has(:power_on(streamer.address))
  bench.report(:turned_off)
  is_in_time = is_within(edit bench, 90s)
  expect one_touch_play(edit bench) == if is_in_time { :late } else { :turned_on }
}

test "turning off sets boxes off for just under 10 s" {
  var bench = Bench.new()
  bench.report(:turned_off)
  is_in_time = is_within(edit bench, 9999ms)
  expect one_touch_play(edit bench) == if is_in_time { :disturbed } else { :turned_on }
}

test "a device on the way sets boxes off while it starts, and for just under 10 s after" {
  var bench = Bench.new()
  bench.report(:chose(console.place))
  slow = each(bar.address, console.address)
  if slow == console.address { bench.answer(bar.address, :on) }
  _ = bench.wait(14s)
  expect one_touch_play(edit bench) == :disturbed

  for address in [slow, console.address] { bench.answer(address, :on) }
  is_in_time = is_within(edit bench, 9999ms)
  expect one_touch_play(edit bench) == if is_in_time { :disturbed } else { :turned_on }
}

test "a box loses its trust if the viewer chooses something else within 30 s" {
  var bench = Bench.new()
  expect one_touch_play(edit bench) == :turned_on
  is_in_time = is_within(edit bench, 30s)
  bench.report(:chose(console.place))
  expect bench.director.devices()[0].is_trusted == not is_in_time
}

test "a box loses its trust if it sleeps unwatched within 15 minutes" {
  var bench = Bench.new()
  expect one_touch_play(edit bench) == :turned_on
  is_in_time = is_within(edit bench, 15m)
  bench.answer(streamer.address, :standby)
  expect bench.director.devices()[0].is_trusted == not is_in_time
}
