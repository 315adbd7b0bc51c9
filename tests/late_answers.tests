// A box that reports "on" unasked, ahead of its answers to earlier questions. The room fails any
// test in which a toggle turns it off.

import ./room { Box, Room }
import ./usual_room { bar, console, streamer }

fn with_late(box: Box, answer_lag: Duration, start_time: Duration) -> Room {
  var room = usual_room.with_boxes([])
  edit unit = room.unit(box)
  (unit.answer_lag, unit.start_time, unit.reports_coming_up) = (answer_lag, start_time, true)
  room
}

// Lets time pass until this box has come up.
fn Room.wait_for(edit self, box: Box) {
  while @unit(box).state != :on {
    @insist("the box comes up", @now < 5m)
    @pass(100ms)
  }
}

test "a console whose late \"standby\" follows its \"on\" is toggled once, and is known to be on" {
  (lag, start_time) = each((3s, 2s), (1500ms, 8s))
  var room = with_late(console, lag, start_time)
  room.use_remote(console.place)
  for pause in [1m, 8h] {
    room.pass(pause)
    expect room.unit(console).toggled_at.size == 1 and room.director.status() == :watching
  }

  room.use_remote(streamer.place)
  room.expect_sleep([console], room.now + 10m)
}

test "a console that really goes off just after its \"on\" is noticed within 30 s, and left off" {
  var room = with_late(console, 0s, 12s)
  room.use_remote(console.place)
  room.wait_for(console)
  room.pass(3s)
  room.turn_off_by_hand(console)
  room.pass(27s)
  expect room.director.status() == :stalled(console.place)
  room.pass(1h)
  expect room.unit(console).toggled_at.size == 1
}

test "a bar whose late \"standby\" follows its \"on\" gets the volume keys" {
  var room = with_late(bar, 1s, 12s)
  room.use_remote(streamer.place)
  room.pass(5m)
  expect room.playing() == :bar and room.volume_goes_to() == :bar
}
