// A box that's turned off and on again, and whose "standby" is heard after that.

import ./room { Box, Room, power_report }
import ./usual_room { bar, streamer, watching }

// Turns a box off, and has that heard this much later.
fn Room.turn_off_unheard(edit self, box: Box, delay: Duration) {
  @unit(box).state = :asleep
  @in_flight.push((@now + delay, power_report(box, :standby)))
}

test "a bar that's starting again as I turn off is put to sleep, though its standby is heard last" {
  var room = watching(streamer.place, [])
  room.turn_off_unheard(bar, each(0s, 1500ms))
  room.pass(300ms)
  room.turn_on_by_hand(bar)
  room.pass(300ms)
  room.use_remote(none)
  sent = room.sent_within(3m)
  expect room.unit(bar).state == :asleep
  expect sent.all(command => command is :television_off | :standby(_))
}
