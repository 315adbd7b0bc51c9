// Each time that NOTES.md gives for who gets the screen, tried on both sides of its limit.

import /src/intent { Verdict }
import ./helpers/bench { Bench }
import ./helpers/boxes { bar, console, streamer }

// Lets this much time pass, and on a second run a little more. Returns whether it was the first.
fn is_within(edit bench: Bench, limit: Duration) -> Bool {
  is_in_time = each(true, false)
  bench.now += if is_in_time { limit } else { limit + 1ms }
  is_in_time
}

// Has the streamer claim the screen, and returns the verdict.
fn claim_screen(edit bench: Bench) -> Verdict? {
  bench.report(:claimed_screen(streamer.place))
  bench.director.devices()[0].verdict
}

fn ask_and_claim(edit bench: Bench) -> Verdict? {
  bench.report(:asked_for_television(streamer.address))
  claim_screen(edit bench)
}

test "a press backs a claim for 90 s" {
  var bench = Bench.new()
  bench.report(:pressed_on(streamer.address))
  is_in_time = is_within(edit bench, 90s)
  expect claim_screen(edit bench) == if is_in_time { :pressed } else { :update }
}

test "a press backs a claim that came up to 10 s before it" {
  var bench = Bench.new()
  expect claim_screen(edit bench) == :update
  is_in_time = is_within(edit bench, 10s)
  bench.report(:pressed_on(streamer.address))
  expect bench.commands().has(:television_on) == is_in_time
}

test "a request for the television backs a claim for 10 s" {
  var bench = Bench.new()
  bench.report(:asked_for_television(streamer.address))
  is_in_time = is_within(edit bench, 10s)
  expect claim_screen(edit bench) == if is_in_time { :turned_on } else { :update }
}

test "a request for the television backs only one claim" {
  var bench = Bench.new()
  bench.report(:turned_off)
  bench.now += 8s
  expect ask_and_claim(edit bench) == :disturbed
  bench.now += 5s
  expect claim_screen(edit bench) == :update
}

test "a box that was woken for an earlier choice is late for 90 s" {
  var bench = Bench.new()
  bench.answer(streamer.address, :standby)
  bench.report(:chose(streamer.place))
  expect bench.commands().has(:power_on(streamer.address))
  bench.report(:turned_off)
  is_in_time = is_within(edit bench, 90s)
  expect ask_and_claim(edit bench) == if is_in_time { :late } else { :turned_on }
}

test "turning off sets boxes off for just under 10 s" {
  var bench = Bench.new()
  bench.report(:turned_off)
  is_in_time = is_within(edit bench, 9999ms)
  expect ask_and_claim(edit bench) == if is_in_time { :disturbed } else { :turned_on }
}

test "a device on the way sets boxes off while it starts, and for just under 10 s after" {
  var bench = Bench.new()
  bench.report(:chose(console.place))
  slow = each(bar.address, console.address)
  if slow == console.address { bench.answer(bar.address, :on) }
  _ = bench.wait(14s)
  expect ask_and_claim(edit bench) == :disturbed

  for address in [slow, console.address] { bench.answer(address, :on) }
  is_in_time = is_within(edit bench, 9999ms)
  expect ask_and_claim(edit bench) == if is_in_time { :disturbed } else { :turned_on }
}

test "a box loses its trust if the viewer chooses something else within 30 s" {
  var bench = Bench.new()
  expect ask_and_claim(edit bench) == :turned_on
  is_in_time = is_within(edit bench, 30s)
  bench.report(:chose(console.place))
  expect bench.director.devices()[0].is_trusted == not is_in_time
}

test "a box loses its trust if it sleeps unwatched within 15 minutes" {
  var bench = Bench.new()
  expect ask_and_claim(edit bench) == :turned_on
  is_in_time = is_within(edit bench, 15m)
  bench.answer(streamer.address, :standby)
  expect bench.director.devices()[0].is_trusted == not is_in_time
}
