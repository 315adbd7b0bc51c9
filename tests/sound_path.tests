// When the sound bar, its hubs and its sources may sleep, with the bar on the wire or off it.

import /src/messages { Command, Output }
import ./helpers/bench { Bench, say_on }
import ./helpers/boxes { bar, bar_behind_hub, console, hub_of_bar, streamer }

test "music through the sound bar goes on with the television off" {
  var bench = Bench.new()
  for address in [bar.address, console.address, streamer.address] { bench.answer(address, :on) }
  expect bench.wait(1h) == [:standby(streamer.address)]
}

test "music goes on through a sound bar that's turned on by hand, and never reports its power" {
  var bench = Bench.new()
  bench.watch(streamer.place)
  _ = bench.wait(1m)
  if each(true, false) { bench.report(:turned_off) } else { bench.answer(bar.address, :standby) }
  _ = bench.wait(1h)

  bench.report(
    each(:pressed_on(bar.address), :rerouted(console.place), :asked_for_television(bar.address))
  )
  bench.answer(console.address, :on)
  expect not bench.wait(2h).has(:standby(console.address))
}

test "a box behind a sound bar that was turned off by hand sleeps after its update" {
  var bench = Bench.new()
  bench.answer(bar.address, :on)
  bench.report(:pressed_on(bar.address))
  for address in [bar.address, console.address] { bench.answer(address, :standby) }
  bench.answer(console.address, :on)
  expect bench.wait(30m).has(:standby(console.address))
}

// Returns a bench in which the streamer is playing through a bar that's behind a switch, and the
// console is behind the bar.
fn behind_a_switch() -> Bench {
  var bench = Bench.empty()
  bench.announce(streamer)
  bench.announce(hub_of_bar)
  bench.announce(bar_behind_hub)
  bench.announce(console.at(0x2110))
  bench.watch(streamer.place)
  expect bench.wait(2m).is_empty()
  bench
}

const bar_and_all_around_it: List<Command> = [
  :standby(console.address),
  :standby(bar.address),
  :standby(hub_of_bar.address),
]

test "the bar, its hub and its source sleep ten minutes after I choose the speakers" {
  var bench = behind_a_switch()
  bench.now += 100ms
  bench.report(:chose_output(:speakers))
  expect bench.wait(599999ms) == [:release_sound]
  expect bench.wait(1ms) == bar_and_all_around_it
  expect bench.wait(1h).is_empty() and bench.director.status() == :watching
}

test "a bar that hasn't acknowledged, is left playing or is chosen again stays on, with its hub" {
  var bench = behind_a_switch()
  bench.report(:chose_output(:speakers))
  _ = bench.wait(9m)
  how = each("unacknowledged", "left playing", "chosen")
  if how == "chosen" { bench.report(:chose_output(:bar)) }
  if how == "left playing" {
    for _ in 0..6 { bench.report(:bar_took_sound) }
  }

  for _ in 0..1200 {
    if how == "unacknowledged" { bench.report(:undelivered(:release_sound)) }
    expect not bench.wait(1s).any(command => command is :standby(_))
  }
}

test "a bar gets another ten minutes after taking the sound, or after being left playing" {
  var bench = behind_a_switch()
  bench.report(:chose_output(:speakers))
  _ = bench.wait(9m)
  is_left_playing = each(true, false)
  for _ in 0..if is_left_playing { 6 } else { 1 } { bench.report(:bar_took_sound) }
  if is_left_playing {
    expect bench.wait(1h).is_empty()
    bench.report(:bar_let_go)
  }

  expect not bench.wait(599s).any(command => command is :standby(_))
  expect bench.wait(1s) == bar_and_all_around_it
}

test "on the speakers, a bar that wakes by itself gets half an hour, unless it has had the sound" {
  var bench = Bench.new()
  bench.watch(streamer.place)
  _ = bench.wait(1h)
  has_had_sound = each(true, false)
  if not has_had_sound { bench.report(:chose_output(:speakers)) }
  bench.answer(bar.address, :standby)
  if each(true, false) { bench.answer(bar.address, :on) } else { bench.report(:bar_took_sound) }
  _ = bench.commands()
  if has_had_sound { bench.report(:chose_output(:speakers)) }
  expect not bench.wait(if has_had_sound { 599s } else { 1799s }).has(:standby(bar.address))
  expect bench.wait(1s) == [:standby(bar.address)]
}

test "on the speakers, the bar stays on with the television off" {
  var bench = Bench.new()
  bench.report(:chose_output(:speakers))
  bench.watch(streamer.place)
  bench.report(:turned_off)
  _ = bench.wait(5m)
  bench.report(:bar_took_sound)
  bench.answer(console.address, :on)
  expect not bench.wait(2h)
    .any(command => command == :standby(bar.address) or command == :standby(console.address))
}

test "on the speakers, the bar and its source sleep while a switch to another input is stuck" {
  var bench = Bench.new()
  bench.report(:chose_output(:speakers))
  bench.watch(streamer.place)
  bench.report(:chose(streamer.place))
  expect not bench.wait(10m).any(command => command is :standby(_))
  expect bench.wait(2h) == [:standby(console.address), :standby(bar.address)]
}

test "a hub that was woken for a picture sleeps afterward, if the bar behind it let go earlier" {
  var bench = behind_a_switch()
  bench.report(:chose_output(:speakers))
  _ = bench.wait(11m)
  bench.watch(0x2200)
  bench.watch(streamer.place)
  expect bench.wait(11m) == [:standby(hub_of_bar.address)]
}

// Returns a bench in which the streamer is chosen, and a bar behind a switch went off two minutes
// ago.
fn with_bar_turned_off() -> Bench {
  var bench = Bench.empty()
  bench.announce(streamer)
  bench.announce(hub_of_bar)
  bench.announce(bar_behind_hub)
  bench.watch(streamer.place)
  _ = bench.wait(2m)
  bench.answer(bar.address, :standby)
  expect bench.wait(2m).is_empty()
  bench
}

test "the hub of a bar that's in standby sleeps ten minutes after I choose the speakers" {
  var bench = with_bar_turned_off()
  bench.now += 100ms
  bench.report(:chose_output(:speakers))
  bench.now += 100ms
  expect bench.commands().is_empty() and bench.wait(599899ms).is_empty()
  expect bench.wait(1ms) == [:standby(hub_of_bar.address)]
  expect bench.wait(8h).is_empty() and bench.director.status() == :watching
}

test "on the speakers, the hub of a bar that's in standby sleeps during a stall" {
  var bench = with_bar_turned_off()
  bench.report(:chose_output(:speakers))
  bench.answer(streamer.address, :standby)
  expect bench.wait(599s).is_empty() and bench.wait(1m) == [:standby(hub_of_bar.address)]
}

test "a bar in standby keeps its hub on if it may be starting, is chosen, or the television is off" {
  var bench = with_bar_turned_off()
  bench.report(:chose_output(:speakers))
  _ = bench.wait(9m)
  match each("pressed", "asked", "switched", "turning on", "chosen", "television off") {
    "pressed" => bench.report(:pressed_on(bar.address))
    "asked" => bench.report(:asked_for_television(bar.address))
    "switched" => bench.report(:rerouted(0x2110))
    "turning on" => bench.answer(bar.address, :turning_on)
    "chosen" => bench.report(:chose_output(:bar))
    else => {
      bench.report(:turned_off)
      _ = bench.wait(5m)
      bench.answer(hub_of_bar.address, :on)
    }
  }

  expect not bench.wait(2h).has(:standby(hub_of_bar.address))
}

test "a bar in standby is told to let go when it comes up, and its hub gets another ten minutes" {
  var bench = with_bar_turned_off()
  bench.report(:chose_output(:speakers))
  _ = bench.wait(9m)
  bench.answer(bar.address, :on)
  expect bench.wait(599s) == [:release_sound] and bench.wait(1s) == [:standby(hub_of_bar.address)]
}

// Returns a bench in which the streamer was chosen two minutes ago, and the bar is behind a hub.
fn behind_a_hub() -> Bench {
  var bench = Bench.empty()
  bench.announce(streamer)
  bench.announce(hub_of_bar)
  bench.announce(bar_behind_hub)
  bench.watch(streamer.place)
  _ = bench.wait(2m)
  bench.now += 100ms
  bench
}

test "the hub of a bar that leaves the wire stays on until I turn the television off" {
  var bench = behind_a_hub()
  bench.report(:left(bar.address))
  expect bench.wait(8h).is_empty()
  bench.report(:turned_off)
  expect bench.commands().has(:standby(hub_of_bar.address))
}

test "the hub of a bar that reports standby and then leaves the wire sleeps ten minutes later" {
  var bench = behind_a_hub()
  bench.answer(bar.address, :standby)
  bench.report(:left(bar.address))
  expect bench.wait(599999ms).is_empty() and bench.wait(1m) == [:standby(hub_of_bar.address)]
}

test "a box that takes the place of an absent bar stays on with its hub, until I turn off" {
  var bench = behind_a_hub()
  bench.report(:left(bar.address))
  expect bench.wait(1m).is_empty()
  bench.announce(console)
  bench.answer(console.address, :on)
  expect bench.run(2h, say_on).is_empty()

  bench.report(:turned_off)
  expect bench.wait(1m).filter(command => command is :standby(_))
    == [console, hub_of_bar, streamer].map(box => Command.standby(box.address))
}

type Step =
  | leave
  | come_back
  | go_off
  | come_on
  | choose_source
  | choose_output(Output)
  | turn_off
  | source_goes_off

type Steps = List<(Step, Bool)> where it.size <= 12

test "whatever else happens, a hub stays on for just as long as the bar behind it may be playing" (
  steps: Steps,
) {
  var bench = behind_a_hub(), is_playing_away = false
  for (step, is_long) in steps {
    seen = bench.director.devices().first_where(device => device.address == bar.address)?.power
    match step {
      :leave => if seen is not none {
        is_playing_away = seen == :awake and bench.director.output() == :bar
        bench.report(:left(bar.address))
      }
      :come_back => bench.announce(bar_behind_hub)
      :go_off => if seen is not none { bench.answer(bar.address, :standby) }
      :come_on => if seen is not none { bench.answer(bar.address, :on) }
      :choose_source => bench.watch(streamer.place)
      :choose_output(output) => bench.report(:chose_output(output))
      :turn_off => bench.report(:turned_off)
      :source_goes_off => bench.answer(streamer.address, :standby)
    }

    if step is :come_back | :turn_off | :choose_output(:speakers) { is_playing_away = false }
    bench.settle()
    sent = bench.wait(if is_long { 12m } else { 20s })
    expect not (is_playing_away and sent.has(:standby(hub_of_bar.address)))

    devices = bench.director.devices()
    is_spare = not is_playing_away and not devices.any(device => device.address == bar.address)
    if is_spare and is_long { expect devices[1].power == :asleep }
  }
}
