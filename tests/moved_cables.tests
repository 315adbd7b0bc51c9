// Boxes that are plugged in where another used to be. The room fails any test in which a toggle
// turns one off.

import ./helpers/boxes { Box, console, streamer }
import ./helpers/room { Room }
import ./helpers/usual_room { watching }

// Moves a box that's off the wire to this place, and has it announce itself there.
fn Room.plug_in(edit self, box: Box, place: u16) -> Box {
  moved = box.at(place)
  @unit(box).box = moved
  @announce(moved)
  moved
}

test "a slow console is toggled once, though it's plugged in where a quicker box was" {
  var room = watching(streamer.place, [])
  room.unit(console).start_time = 45s
  room.use_remote(none)
  room.pass(5m)
  for box in [streamer, console] { room.report(:left(box.address)) }
  moved = room.plug_in(console, streamer.place)
  is_swapped = each(true, false)
  if is_swapped {
    _ = room.plug_in(streamer, console.place)
  } else {
    room.units.retain(unit => unit.box != streamer)
  }

  room.pass(10m)
  room.use_remote(moved.place)
  room.pass(50s)
  expect room.unit(moved).toggled_at.size == 1 and room.director.status() == :watching
}
