// A sound bar that drops off the wire, and may still be playing.

import /src/messages { Output }
import ./helpers/bench { Bench, bar, streamer, streamer_place }

const hub: u8 = 3
const bar_place: u16 = 0x2100

// Returns a bench in which the streamer was chosen two minutes ago, and the bar is behind a hub.
fn behind_a_hub() -> Bench {
  var bench = Bench.empty()
  bench.announce(streamer, streamer_place)
  bench.announce(hub, 0x2000)
  bench.announce(bar, bar_place)
  bench.watch(streamer_place)
  _ = bench.wait(2m)
  bench.now += 100ms
  bench
}

test "the hub of a bar that leaves the wire stays on until I turn the television off" {
  var bench = behind_a_hub()
  bench.report(:left(bar))
  expect bench.wait(8h).is_empty()
  bench.report(:turned_off)
  expect bench.commands().has(:standby(hub))
}

test "it sleeps ten minutes later if the bar reported standby first" {
  var bench = behind_a_hub()
  bench.answer(bar, :standby)
  bench.report(:left(bar))
  expect bench.wait(599999ms).is_empty() and bench.wait(1m) == [:standby(hub)]
}

type Step =
  | leave
  | come_back
  | go_off
  | come_on
  | choose_source
  | choose_output(Output)
  | turn_off
  | source_goes_off

type Steps = List<(Step, Bool)> where it.size <= 12

test "whatever else happens, a hub stays on for just as long as the bar behind it may be playing" (
  steps: Steps,
) {
  var bench = behind_a_hub(), is_playing_away = false
  for (step, is_long) in steps {
    seen = bench.director.devices().first_where(device => device.address == bar)?.power
    match step {
      :leave => if seen is not none {
        is_playing_away = seen == :awake and bench.director.output() == :bar
        bench.report(:left(bar))
      }
      :come_back => bench.announce(bar, bar_place)
      :go_off => if seen is not none { bench.answer(bar, :standby) }
      :come_on => if seen is not none { bench.answer(bar, :on) }
      :choose_source => bench.watch(streamer_place)
      :choose_output(output) => bench.report(:chose_output(output))
      :turn_off => bench.report(:turned_off)
      :source_goes_off => bench.answer(streamer, :standby)
    }

    if step is :come_back | :turn_off | :choose_output(:speakers) { is_playing_away = false }
    bench.settle()
    sent = bench.wait(if is_long { 12m } else { 20s })
    expect not (is_playing_away and sent.has(:standby(hub)))

    devices = bench.director.devices()
    is_spare = not is_playing_away and not devices.any(device => device.address == bar)
    if is_spare and is_long { expect devices[1].power == :asleep }
  }
}
