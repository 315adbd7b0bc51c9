// A console that has only a toggle, and says "standby" for as long as it takes to start. The room
// fails any test in which a toggle turns it off.

import ./room { Room }
import ./usual_room { console }

fn with_console(start_time: Duration) -> Room {
  var room = usual_room.with_boxes([])
  room.unit(console).start_time = start_time
  room
}

fn Room.is_console_up(self) -> Bool { @shows(console.place) and @director.status() == :watching }

test "a console that takes 45 s to start is toggled once, and is timed" {
  var room = with_console(45s)
  room.use_remote(console.place)
  room.pass(5m)
  expect room.unit(console).toggled_at.size == 1 and room.is_console_up()
  expect room.director.devices()[2].wake_time is some(time) and time >= 45s
}

test "a console that takes 45 s to start isn't toggled if I pressed it and then chose it" {
  var room = with_console(45s)
  room.turn_on_by_hand(console)
  room.pass(2s)
  room.use_remote(console.place)
  room.pass(5m)
  expect room.unit(console).toggled_at.is_empty() and room.is_console_up()
}

test "a missed toggle is repeated after 90 s, and after 20 s once the console has been timed" {
  var room = with_console(8s)
  for hold in [90s, 20s] {
    room.unit(console).toggles_to_miss = 1
    room.unit(console).toggled_at.clear()
    room.use_remote(console.place)
    room.pass(3m)
    times = room.unit(console).toggled_at
    expect times.size == 2 and hold <= times[1] - times[0] <= hold + 5s
    expect room.is_console_up()

    room.use_remote(none)
    room.pass(10m)
  }
}
