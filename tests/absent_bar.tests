// A sound bar that drops off the wire, and may still be playing.

import ./bench { Bench, bar, streamer, streamer_place }

const hub: u8 = 3
const bar_place: u16 = 0x2100

// Returns a room in which the streamer was chosen two minutes ago, and the bar is behind a hub.
fn behind_a_hub() -> Bench {
  var room = Bench.empty()
  room.announce(streamer, streamer_place)
  room.announce(hub, 0x2000)
  room.announce(bar, bar_place)
  room.watch(streamer_place)
  _ = room.wait(2m)
  room.now += 100ms
  room
}

test "the hub of a bar that leaves the wire stays on until I turn the television off" {
  var room = behind_a_hub()
  room.report(:left(bar))
  expect room.wait(8h).is_empty()
  room.report(:turned_off)
  expect room.commands().has(:standby(hub))
}

test "it sleeps ten minutes later if the bar reported standby first" {
  var room = behind_a_hub()
  room.answer(bar, :standby)
  room.report(:left(bar))
  expect room.wait(599999ms).is_empty() and room.wait(1m) == [:standby(hub)]
}
