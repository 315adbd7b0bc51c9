// A console that has only a toggle, and says "standby" for as long as it takes to start. The room
// fails any test in which a toggle turns it off.

import ./helpers/boxes { console, streamer }
import ./helpers/room { Quirks, Room }
import ./helpers/usual_room

fn with_console(start_time: Duration) -> Room {
  var room = usual_room.with_boxes([])
  room.unit(console).start_time = start_time
  room
}

fn Room.is_console_up(self) -> Bool { @shows(console.place) and @director.status() == :watching }

test "a console that takes 45 s to start is toggled once, and is timed" {
  var room = with_console(45s)
  room.use_remote(console.place)
  room.pass(5m)
  expect room.unit(console).toggled_at.size == 1 and room.is_console_up()
  expect room.director.devices()[2].wake_time is some(time) and time >= 45s
}

test "a console that takes 45 s to start isn't toggled if I pressed it and then chose it" {
  var room = with_console(45s)
  room.turn_on_by_hand(console)
  room.pass(2s)
  room.use_remote(console.place)
  room.pass(5m)
  expect room.unit(console).toggled_at.is_empty() and room.is_console_up()
}

test "a missed toggle is repeated after 90 s, and after 20 s once the console has been timed" {
  var room = with_console(8s)
  for hold in [90s, 20s] {
    room.unit(console).toggles_to_miss = 1
    room.unit(console).toggled_at.clear()
    room.use_remote(console.place)
    room.pass(3m)
    times = room.unit(console).toggled_at
    expect times.size == 2 and hold <= times[1] - times[0] <= hold + 5s
    expect room.is_console_up()

    room.use_remote(none)
    room.pass(10m)
  }
}

type Seconds = Int where 0 <= it <= 90
type Move = choose | choose_streamer | turn_on_by_hand | reconnect
type Moves = List<(Move, Seconds)> where it.size <= 6

fn with_any_console(quirks: Quirks, seconds: Seconds) -> Room {
  var room = with_console(seconds * 1s)
  room.unit(console).quirks = Quirks { ..quirks, has_only_toggle: true }
  room
}

test "however it's chosen and pressed, a console that starts within 90 s is never toggled off" (
  quirks: Quirks,
  start_seconds: Seconds,
  moves: Moves,
) {
  var room = with_any_console(quirks, start_seconds)

  // NOTES.md takes a claim that's heard over 90 s after a wake for a person's, and so for a choice.
  can_be_left = start_seconds * 1s + quirks.reply_tenths * 100ms < 90s
  for (move, pause) in moves {
    match move {
      :choose => room.use_remote(console.place)
      :choose_streamer => if can_be_left { room.use_remote(streamer.place) }
      :turn_on_by_hand => if room.unit(console).state == :asleep { room.turn_on_by_hand(console) }
      :reconnect => room.reconnect(console)
    }

    room.pass(pause * 1s)
  }

  room.use_remote(console.place)
  room.pass(3m)
  expect room.is_console_up() and room.unit(console).toggled_at.size <= 1
}

type Misses = Int where 0 <= it <= 2

test "one choice brings up a console that misses two toggles, whenever its keys are pressed" (
  quirks: Quirks,
  start_seconds: Seconds,
  misses: Misses,
  pressed_after: Seconds,
) {
  var room = with_any_console(quirks, start_seconds)
  room.unit(console).toggles_to_miss = misses
  room.use_remote(console.place)
  room.pass(pressed_after * 1s)

  // This key doesn't turn it on, but the library can't know that.
  if not room.unit(console).is_off_wire { room.report(:pressed_on(console.address)) }
  room.pass(8m)
  expect room.is_console_up() and room.unit(console).toggled_at.size == misses + 1
}
