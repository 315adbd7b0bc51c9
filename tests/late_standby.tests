// A box that's turned off and on again, and whose "standby" is heard after that.

import ./helpers/boxes { Box, bar, console, streamer }
import ./helpers/room { Quirks, Room, power_report }
import ./helpers/usual_room { watching }

// Turns a box off, and has that heard this much later.
fn Room.turn_off_unheard(edit self, box: Box, delay: Duration) {
  @unit(box).state = :asleep
  @in_flight.push((@now + delay, power_report(box, :standby)))
}

test "a bar that's starting again as I turn off is put to sleep, though its standby is heard last" {
  var room = watching(streamer.place, [])
  room.turn_off_unheard(bar, each(0s, 1500ms))
  room.pass(300ms)
  room.turn_on_by_hand(bar)
  room.pass(300ms)
  room.use_remote(none)
  sent = room.sent_within(3m)
  expect room.unit(bar).state == :asleep
  expect sent.all(command => command is :television_off | :standby(_))
}

type Tenths = Int where 0 <= it <= 100

data Restart { quirks: Quirks, heard_after: Tenths, on_after: Tenths, is_pressed: Bool }

// Returns a room in which this box has been timed, and has just been turned off and on again.
fn restarted(box: Box, restart: Restart) -> Room {
  var room = usual_room.with_boxes([])
  room.unit(box).quirks = restart.quirks
  room.unit(box).start_time = restart.quirks.start_seconds * 1s
  room.announce(box)
  room.use_remote(console.place)
  room.pass(3m)

  room.turn_off_unheard(box, restart.heard_after * 100ms)
  room.pass(restart.on_after * 100ms)
  room.start(box, :library)
  room.report(
    if restart.is_pressed { :pressed_on(box.address) } else { :asked_for_television(box.address) }
  )
  room
}

test "whenever its standby is heard, a box that I've turned on again sleeps when I turn off" (
  restart: Restart,
  off_after: Tenths,
) {
  box = each(bar, console)
  var room = restarted(box, restart)
  room.is_choice_plain = false
  room.unit(box).quirks.grabs_screen_when_woken = false
  room.pass(off_after * 100ms)
  room.use_remote(none)
  room.pass(3m)
  room.insist("it's asleep", room.unit(box).state == :asleep and not room.is_television_on)
}

test "whenever its standby is heard, a bar that I've turned on again is seen to be on" (
  restart: Restart,
) {
  var room = restarted(bar, restart)
  room.pass(1m)
  room.insist("it's up", room.director.status() == :watching and room.volume_goes_to() == :bar)
}
