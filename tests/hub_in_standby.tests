// A hub that's turned off and on by hand, and only says that it's on when it's asked. The room
// fails any test in which a command isn't for the latest choice.

import /src/messages { Command }
import ./helpers/boxes { bar, console, first, hub, player, second, streamer }
import ./helpers/room { Quirks }
import ./helpers/usual_room

test "a hub that I turn off and on again is followed when I press its input button" {
  var room = usual_room.watching(each(first.place, hub.place), [hub, first, second])
  room.unit(hub).input = 1
  room.turn_off_by_hand(hub)
  room.pass(1m)
  room.turn_on_by_hand(hub)
  room.pass(1m)

  room.report(:pressed_on(hub.address))
  room.choose_with(hub, 2)
  room.pass(30s)
  expect room.shows(second.place) and room.director.status() == :watching
}

test "a hub whose first sign is a change of input is taken to be waking on it, and is switched back" {
  var room = usual_room.watching(first.place, [hub, first, second])
  room.turn_off_by_hand(hub)
  room.pass(1m)
  room.unit(hub).state = :on
  room.step_hub(hub, 2)
  room.pass(15s)
  expect room.shows(first.place) and room.director.status() == :watching

  room.choose_with(hub, 2)
  room.pass(30s)
  expect room.shows(second.place)
}

test "a hub that stays off is only asked, and only for a while, however long its keys are pressed" {
  var room = usual_room.watching(first.place, [hub, first, second])
  room.turn_off_by_hand(hub)
  room.pass(1m)
  room.sent.clear()
  for _ in 0..720 {
    room.report(:pressed_on(hub.address))
    room.pass(5s)
    expect room.director.status() == :stalled(hub.place)
  }

  expect room.sent.size <= 700
  expect room.sent.all(command => command == :ask_power(hub.address) or command is :standby(_))
}

test "a hub that goes off is asked for 90 s if it was just pressed, and otherwise not at all" {
  var room = usual_room.watching(first.place, [hub, first])
  is_pressed = each(true, false)
  if is_pressed { room.report(:pressed_on(hub.address)) }
  room.pass(200ms)
  room.turn_off_by_hand(hub)

  question = Command.ask_power(hub.address)
  for _ in 0..90 {
    sent = room.sent_within(1s)
    expect sent.has(question) == is_pressed and sent.all(command => command == question)
  }

  expect room.sent_within(1h).all(command => command is :standby(_))
  expect room.director.status() == :stalled(hub.place)
}

test "presses that didn't turn a hub on don't stop it from being seen to come up later" {
  var room = usual_room.with_boxes([hub, first, second])
  room.unit(hub).can_be_woken = false
  room.use_remote(first.place)
  room.pass(6m)
  for pause in each([79s, 80s], List.filled(8, 5m)) {
    room.report(:pressed_on(hub.address))
    room.pass(pause)
  }

  room.unit(hub).start_time = 85s
  room.turn_on_by_hand(hub)
  room.pass(2m)
  expect room.shows(first.place) and room.director.status() == :watching
}

type Sign = press | request | input_change
type Seconds = Int where 0 <= it <= 80
type Pauses = List<Seconds> where it.size <= 2

// How a hub came to be off, and how it's turned on.
data Outage {
  is_bar: Bool,
  quirks: Quirks,
  // If not, it's the hub's first source, or for the bar, maybe one that only gives it the sound.
  is_chosen: Bool,
  is_aside: Bool,
  never_came_up: Bool,
  // The pause after each press that doesn't turn it on.
  vain_presses: Pauses,
  start_seconds: Seconds,
  sign: Sign,
}

test "however a hub came to be off, it's followed once it has come up with any sign" (
  outage: Outage,
) {
  (box, old_source, source) = if outage.is_bar {
    (bar, console, player)
  } else {
    (hub, first, second)
  }

  var room = usual_room.with_boxes([hub, first, second, player])
  room.unit(box).quirks = outage.quirks
  room.unit(box).can_be_woken = not outage.never_came_up
  room.announce(box)
  other = if outage.is_bar and outage.is_aside { streamer } else { old_source }
  room.use_remote(if outage.is_chosen { box.place } else { other.place })
  room.pass(6m)
  room.turn_off_by_hand(box)
  room.pass(1m)
  for pause in outage.vain_presses {
    room.report(:pressed_on(box.address))
    room.pass(pause * 1s)
  }

  room.unit(box).start_time = outage.start_seconds * 1s
  room.unit(box).input = 1
  room.start(box, :update)
  room.report(match outage.sign {
    :press => :pressed_on(box.address)
    :request => :asked_for_television(box.address)
    :input_change => :rerouted(old_source.place)
  })

  room.pass(outage.start_seconds * 1s + 40s)
  room.insist("it's seen to be up", room.director.status() == :watching)
  room.choose_with(box, 2)
  room.pass(30s)
  room.insist("it's followed", room.shows(source.place) and room.director.status() == :watching)
}
