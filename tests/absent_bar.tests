// A sound bar that drops off the wire, and may still be playing.

import /src/messages { Output }
import ./helpers/bench { Bench, bar, streamer, streamer_place }

const hub: u8 = 3
const bar_place: u16 = 0x2100

// Returns a room in which the streamer was chosen two minutes ago, and the bar is behind a hub.
fn behind_a_hub() -> Bench {
  var room = Bench.empty()
  room.announce(streamer, streamer_place)
  room.announce(hub, 0x2000)
  room.announce(bar, bar_place)
  room.watch(streamer_place)
  _ = room.wait(2m)
  room.now += 100ms
  room
}

test "the hub of a bar that leaves the wire stays on until I turn the television off" {
  var room = behind_a_hub()
  room.report(:left(bar))
  expect room.wait(8h).is_empty()
  room.report(:turned_off)
  expect room.commands().has(:standby(hub))
}

test "it sleeps ten minutes later if the bar reported standby first" {
  var room = behind_a_hub()
  room.answer(bar, :standby)
  room.report(:left(bar))
  expect room.wait(599999ms).is_empty() and room.wait(1m) == [:standby(hub)]
}

type Step =
  | leave
  | come_back
  | go_off
  | come_on
  | choose_source
  | choose_output(Output)
  | turn_off
  | source_goes_off

type Steps = List<(Step, Bool)> where it.size <= 12

test "whatever else happens, a hub stays on for just as long as the bar behind it may be playing" (
  steps: Steps,
) {
  var room = behind_a_hub(), is_playing_away = false
  for (step, is_long) in steps {
    seen = room.director.devices().first_where(device => device.address == bar)?.power
    match step {
      :leave => if seen is not none {
        is_playing_away = seen == :awake and room.director.output() == :bar
        room.report(:left(bar))
      }
      :come_back => room.announce(bar, bar_place)
      :go_off => if seen is not none { room.answer(bar, :standby) }
      :come_on => if seen is not none { room.answer(bar, :on) }
      :choose_source => room.watch(streamer_place)
      :choose_output(output) => room.report(:chose_output(output))
      :turn_off => room.report(:turned_off)
      :source_goes_off => room.answer(streamer, :standby)
    }

    if step is :come_back | :turn_off | :choose_output(:speakers) { is_playing_away = false }
    room.settle()
    sent = room.wait(if is_long { 12m } else { 20s })
    expect not (is_playing_away and sent.has(:standby(hub)))

    devices = room.director.devices()
    is_spare = not is_playing_away and not devices.any(device => device.address == bar)
    if is_spare and is_long { expect devices[1].power == :asleep }
  }
}
