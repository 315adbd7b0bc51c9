// A hub that's turned off and on by hand, and only says that it's on when it's asked. The room
// fails any test in which a command isn't for the latest choice.

import ./room { Box, Room }
import ./usual_room { watching }

const hub = Box { kind: :switch, address: 3, place: 0x3000 }
const first = Box { kind: :source, address: 9, place: 0x3100 }
const second = Box { kind: :source, address: 10, place: 0x3200 }

test "a hub that I turn off and on again is followed when I press its input button" {
  var room = watching(each(first.place, hub.place), [hub, first, second])
  room.unit(hub).input = 1
  room.turn_off_by_hand(hub)
  room.pass(1m)
  room.turn_on_by_hand(hub)
  room.pass(1m)

  room.report(:pressed_on(hub.address))
  room.choose_with(hub, 2)
  room.pass(30s)
  expect room.shows(second.place) and room.director.status() == :watching
}
