// The simulated room that most examples begin with.

import ./boxes { Box, bar, console, streamer }
import ./room { Quirks, Room }

const plain = Quirks {
  reply_tenths: 0,
  start_seconds: 2,
  has_only_toggle: false,
  says_standby_while_starting: true,
  grabs_screen_when_woken: false,
  route_answer: :nothing,
}

// Returns a room with just these boxes. Each answers at once, begins in standby and has never been
// timed. The console has only a toggle.
pub fn with_only(boxes: [Box]) -> Room {
  Room.new(boxes, boxes.map(box => Quirks { ..plain, has_only_toggle: box == console }))
}

// Returns a room with the streamer, the bar, the console and these.
pub fn with_boxes(others: [Box]) -> Room { with_only([streamer, bar, console] + others) }

// Returns such a room, in which this place was chosen two minutes ago.
pub fn watching(place: u16, others: [Box]) -> Room {
  var room = with_boxes(others)
  room.use_remote(place)
  room.pass(130s)
  room.sent.clear()
  room
}
