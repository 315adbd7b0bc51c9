// Each time that NOTES.md gives for who gets the screen, tried on both sides of its limit.

import /src/intent { Verdict }
import ./helpers/bench { Bench, bar, console, console_place, streamer, streamer_place }

// Lets this much time pass, and on a second run a little more. Returns whether it was the first.
fn is_within(edit room: Bench, limit: Duration) -> Bool {
  is_in_time = each(true, false)
  room.now += if is_in_time { limit } else { limit + 1ms }
  is_in_time
}

// Has the streamer claim the screen, and returns the verdict.
fn claim_screen(edit room: Bench) -> Verdict? {
  room.report(:claimed_screen(streamer_place))
  room.director.devices()[0].verdict
}

fn ask_and_claim(edit room: Bench) -> Verdict? {
  room.report(:asked_for_television(streamer))
  claim_screen(edit room)
}

test "a press backs a claim for 90 s" {
  var room = Bench.new()
  room.report(:pressed_on(streamer))
  is_in_time = is_within(edit room, 90s)
  expect claim_screen(edit room) == if is_in_time { :pressed } else { :update }
}

test "a press backs a claim that came up to 10 s before it" {
  var room = Bench.new()
  expect claim_screen(edit room) == :update
  is_in_time = is_within(edit room, 10s)
  room.report(:pressed_on(streamer))
  expect room.commands().has(:television_on) == is_in_time
}

test "a request for the television backs a claim for 10 s" {
  var room = Bench.new()
  room.report(:asked_for_television(streamer))
  is_in_time = is_within(edit room, 10s)
  expect claim_screen(edit room) == if is_in_time { :turned_on } else { :update }
}

test "a request for the television backs only one claim" {
  var room = Bench.new()
  room.report(:turned_off)
  room.now += 8s
  expect ask_and_claim(edit room) == :disturbed
  room.now += 5s
  expect claim_screen(edit room) == :update
}

test "a box that was woken for an earlier choice is late for 90 s" {
  var room = Bench.new()
  room.answer(streamer, :standby)
  room.report(:chose(streamer_place))
  expect room.commands().has(:power_on(streamer))
  room.report(:turned_off)
  is_in_time = is_within(edit room, 90s)
  expect ask_and_claim(edit room) == if is_in_time { :late } else { :turned_on }
}

test "turning off sets boxes off for just under 10 s" {
  var room = Bench.new()
  room.report(:turned_off)
  is_in_time = is_within(edit room, 9999ms)
  expect ask_and_claim(edit room) == if is_in_time { :disturbed } else { :turned_on }
}

test "a device on the way sets boxes off while it starts, and for just under 10 s after" {
  var room = Bench.new()
  room.report(:chose(console_place))
  slow = each(bar, console)
  if slow == console { room.answer(bar, :on) }
  _ = room.wait(14s)
  expect ask_and_claim(edit room) == :disturbed

  for address in [slow, console] { room.answer(address, :on) }
  is_in_time = is_within(edit room, 9999ms)
  expect ask_and_claim(edit room) == if is_in_time { :disturbed } else { :turned_on }
}

test "a box loses its trust if the viewer chooses something else within 30 s" {
  var room = Bench.new()
  expect ask_and_claim(edit room) == :turned_on
  is_in_time = is_within(edit room, 30s)
  room.report(:chose(console_place))
  expect room.director.devices()[0].is_trusted == not is_in_time
}

test "a box loses its trust if it sleeps unwatched within 15 minutes" {
  var room = Bench.new()
  expect ask_and_claim(edit room) == :turned_on
  is_in_time = is_within(edit room, 15m)
  room.answer(streamer, :standby)
  expect room.director.devices()[0].is_trusted == not is_in_time
}
