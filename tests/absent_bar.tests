// A sound bar that drops off the wire, and may still be playing.

import /src/messages { Output }
import ./helpers/bench { Bench }
import ./helpers/boxes { bar, bar_behind_hub, hub_of_bar, streamer }

// Returns a bench in which the streamer was chosen two minutes ago, and the bar is behind a hub.
fn behind_a_hub() -> Bench {
  var bench = Bench.empty()
  bench.announce(streamer)
  bench.announce(hub_of_bar)
  bench.announce(bar_behind_hub)
  bench.watch(streamer.place)
  _ = bench.wait(2m)
  bench.now += 100ms
  bench
}

test "the hub of a bar that leaves the wire stays on until I turn the television off" {
  var bench = behind_a_hub()
  bench.report(:left(bar.address))
  expect bench.wait(8h).is_empty()
  bench.report(:turned_off)
  expect bench.commands().has(:standby(hub_of_bar.address))
}

test "it sleeps ten minutes later if the bar reported standby first" {
  var bench = behind_a_hub()
  bench.answer(bar.address, :standby)
  bench.report(:left(bar.address))
  expect bench.wait(599999ms).is_empty() and bench.wait(1m) == [:standby(hub_of_bar.address)]
}

type Step =
  | leave
  | come_back
  | go_off
  | come_on
  | choose_source
  | choose_output(Output)
  | turn_off
  | source_goes_off

type Steps = List<(Step, Bool)> where it.size <= 12

test "whatever else happens, a hub stays on for just as long as the bar behind it may be playing" (
  steps: Steps,
) {
  var bench = behind_a_hub(), is_playing_away = false
  for (step, is_long) in steps {
    seen = bench.director.devices().first_where(device => device.address == bar.address)?.power
    match step {
      :leave => if seen is not none {
        is_playing_away = seen == :awake and bench.director.output() == :bar
        bench.report(:left(bar.address))
      }
      :come_back => bench.announce(bar_behind_hub)
      :go_off => if seen is not none { bench.answer(bar.address, :standby) }
      :come_on => if seen is not none { bench.answer(bar.address, :on) }
      :choose_source => bench.watch(streamer.place)
      :choose_output(output) => bench.report(:chose_output(output))
      :turn_off => bench.report(:turned_off)
      :source_goes_off => bench.answer(streamer.address, :standby)
    }

    if step is :come_back | :turn_off | :choose_output(:speakers) { is_playing_away = false }
    bench.settle()
    sent = bench.wait(if is_long { 12m } else { 20s })
    expect not (is_playing_away and sent.has(:standby(hub_of_bar.address)))

    devices = bench.director.devices()
    is_spare = not is_playing_away and not devices.any(device => device.address == bar.address)
    if is_spare and is_long { expect devices[1].power == :asleep }
  }
}
