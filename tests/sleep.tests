import /src/messages { Command }
import ./helpers/bench { Bench }
import ./helpers/boxes { bar, bar_behind_hub, console, hub_of_bar, player, streamer }

test "turning off puts everything to sleep, furthest first" {
  var bench = Bench.new()
  bench.watch(console.place)
  bench.report(:turned_off)
  expect bench.commands() == [
    :television_off,
    :standby(console.address),
    :standby(bar.address),
    :standby(streamer.address),
  ]
  expect bench.wait(1h).is_empty() and bench.director.status() == :off
}

test "choosing a source drops the rest of a shutdown" {
  var bench = Bench.new()
  bench.watch(console.place)
  bench.report(:turned_off)
  expect bench.director.next_command(bench.now) == :television_off
  bench.report(:chose(console.place))
  expect not bench.wait(1m).any(command => command is :standby(_))
}

test "a device that was starting at the shutdown is asked again" {
  var bench = Bench.new()
  bench.answer(bar.address, :standby)
  bench.report(:chose(console.place))
  expect bench.commands()[2..] == [:power_on(bar.address), :ask_power(bar.address)]
  bench.report(:turned_off)
  expect bench.wait(14s).count(command => command == :standby(bar.address)) == 1
  expect bench.wait(1s) == [:standby(bar.address)]
}

test "a sound bar that someone turns on after the shutdown isn't asked to sleep again" {
  var bench = Bench.new()
  bench.answer(bar.address, :standby)
  bench.report(:chose(console.place))
  _ = bench.commands()
  bench.report(:turned_off)
  expect bench.commands().has(:standby(bar.address))
  if each(true, false) { bench.report(:undelivered(:standby(bar.address))) }

  pressed = each(bar.address, streamer.address)
  bench.report(:pressed_on(pressed))
  expect bench.wait(5m).has(:standby(bar.address)) == (pressed != bar.address)
}

test "a console whose keys are still being pressed as the viewer turns off is put to sleep" {
  var bench = Bench.new()
  bench.watch(console.place)
  bench.report(:turned_off)
  bench.report(:pressed_on(console.address))
  expect bench.commands().has(:standby(console.address))
}

test "a source sleeps ten minutes after the viewer leaves it, and the sound bar stays on" {
  var bench = Bench.new()
  bench.watch(console.place)
  expect bench.wait(1h) == [:standby(streamer.address)]

  bench.watch(streamer.place)
  expect bench.wait(9m).is_empty()
  expect bench.wait(1h) == [:standby(console.address)]
}

test "the old source stays on while a switch is stuck at the bar, since it may still be showing" {
  var bench = Bench.new()
  bench.announce(player)
  bench.watch(console.place)
  bench.report(:chose(0x2200))
  expect bench.wait(1h).filter(command => command is :standby(_)) == [:standby(streamer.address)]
}

test "nothing sleeps for as long as the status is `switching`" {
  var bench = Bench.new()
  bench.watch(console.place)
  for _ in 0..1200 {
    bench.report(:undelivered(:route(console.place)))
    expect bench.wait(500ms).is_empty() and bench.director.status() == :switching
    expect bench.wait(500ms) == [:route(console.place)]
  }
}

test "what's behind a chosen hub stays on" {
  var bench = Bench.new()
  bench.watch(bar.place)
  expect bench.wait(1h) == [:standby(streamer.address)]
}

test "music through the sound bar goes on with the television off" {
  var bench = Bench.new()
  for address in [bar.address, console.address, streamer.address] { bench.answer(address, :on) }
  expect bench.wait(1h) == [:standby(streamer.address)]
}

test "a box that wakes by itself gets half an hour, even if the viewer turns off" {
  var bench = Bench.new()
  bench.watch(console.place)
  bench.answer(streamer.address, :standby)
  bench.answer(streamer.address, :on)
  bench.report(:turned_off)
  expect bench.wait(29m) == [:television_off, :standby(console.address), :standby(bar.address)]
  expect bench.wait(1m) == [:standby(streamer.address)]
}

test "a box that a person or a choice woke isn't left to update when the viewer turns off" {
  var bench = Bench.new()
  bench.answer(streamer.address, :standby)
  how = each("pressed first", "pressed after", "chosen first", "chosen after")
  if how == "pressed first" { bench.report(:pressed_on(streamer.address)) }
  if how == "chosen first" { bench.report(:chose(streamer.place)) }
  bench.answer(streamer.address, :on)
  if how == "pressed after" { bench.report(:pressed_on(streamer.address)) }
  if how == "chosen after" { bench.report(:chose(streamer.place)) }
  bench.report(:turned_off)
  expect bench.commands().has(:standby(streamer.address))
}

test "a sound bar that woke by itself is put to sleep when the viewer turns off" {
  var bench = Bench.new()
  bench.answer(bar.address, :standby)
  bench.answer(bar.address, :on)
  bench.report(:turned_off)
  expect bench.commands().has(:standby(bar.address))
}

test "a press on a box that's out of use gives it another ten minutes" {
  var bench = Bench.new()
  bench.watch(console.place)
  _ = bench.wait(9m)
  bench.report(:pressed_on(streamer.address))
  expect bench.wait(599s).is_empty() and bench.wait(1s) == [:standby(streamer.address)]
}

test "a device that keeps missing the shutdown is asked for 90 s" {
  var bench = Bench.new()
  bench.report(:turned_off)
  expect bench.commands().has(:standby(bar.address))
  for second in 0..=91 {
    bench.report(:undelivered(:standby(bar.address)))
    expect bench.wait(1s).has(:standby(bar.address)) == (second <= 90)
  }
}

test "a sound bar that's starting at the shutdown sleeps, though it's off the wire or was pressed" {
  var bench = Bench.new()
  bench.answer(bar.address, :standby)
  is_off_the_wire = each(true, false)
  match each("chosen", "pressed", "said so") {
    "chosen" => bench.report(:chose(console.place))
    "pressed" => bench.report(:pressed_on(bar.address))
    else => bench.answer(bar.address, :turning_on)
  }

  _ = bench.wait(1s)
  if is_off_the_wire { bench.report(:left(bar.address)) }
  bench.report(:turned_off)
  _ = bench.wait(5s)
  bench.announce(bar)
  expect bench.wait(1m).has(:standby(bar.address))
}

test "music goes on through a sound bar that's turned on by hand, and never reports its power" {
  var bench = Bench.new()
  bench.watch(streamer.place)
  _ = bench.wait(1m)
  if each(true, false) { bench.report(:turned_off) } else { bench.answer(bar.address, :standby) }
  _ = bench.wait(1h)

  bench.report(
    each(:pressed_on(bar.address), :rerouted(console.place), :asked_for_television(bar.address))
  )
  bench.answer(console.address, :on)
  expect not bench.wait(2h).has(:standby(console.address))
}

test "a box behind a sound bar that was turned off by hand sleeps after its update" {
  var bench = Bench.new()
  bench.answer(bar.address, :on)
  bench.report(:pressed_on(bar.address))
  for address in [bar.address, console.address] { bench.answer(address, :standby) }
  bench.answer(console.address, :on)
  expect bench.wait(30m).has(:standby(console.address))
}

// Returns a bench in which the streamer is playing through a bar that's behind a switch, and the
// console is behind the bar.
fn behind_a_switch() -> Bench {
  var bench = Bench.empty()
  bench.announce(streamer)
  bench.announce(hub_of_bar)
  bench.announce(bar_behind_hub)
  bench.announce(console.at(0x2110))
  bench.watch(streamer.place)
  expect bench.wait(2m).is_empty()
  bench
}

const bar_and_all_around_it: List<Command> = [
  :standby(console.address),
  :standby(bar.address),
  :standby(hub_of_bar.address),
]

test "the bar, its hub and its source sleep ten minutes after I choose the speakers" {
  var bench = behind_a_switch()
  bench.now += 100ms
  bench.report(:chose_output(:speakers))
  expect bench.wait(599999ms) == [:release_sound]
  expect bench.wait(1ms) == bar_and_all_around_it
  expect bench.wait(1h).is_empty() and bench.director.status() == :watching
}

test "a bar that hasn't acknowledged, is left playing or is chosen again stays on, with its hub" {
  var bench = behind_a_switch()
  bench.report(:chose_output(:speakers))
  _ = bench.wait(9m)
  how = each("unacknowledged", "left playing", "chosen")
  if how == "chosen" { bench.report(:chose_output(:bar)) }
  if how == "left playing" {
    for _ in 0..6 { bench.report(:bar_took_sound) }
  }

  for _ in 0..1200 {
    if how == "unacknowledged" { bench.report(:undelivered(:release_sound)) }
    expect not bench.wait(1s).any(command => command is :standby(_))
  }
}

test "a bar that takes the sound gets another ten minutes, and so does one that was left playing" {
  var bench = behind_a_switch()
  bench.report(:chose_output(:speakers))
  _ = bench.wait(9m)
  is_left_playing = each(true, false)
  for _ in 0..if is_left_playing { 6 } else { 1 } { bench.report(:bar_took_sound) }
  if is_left_playing {
    expect bench.wait(1h).is_empty()
    bench.report(:bar_let_go)
  }

  expect not bench.wait(599s).any(command => command is :standby(_))
  expect bench.wait(1s) == bar_and_all_around_it
}

test "on the speakers, a bar that wakes by itself gets half an hour, unless it has had the sound" {
  var bench = Bench.new()
  bench.watch(streamer.place)
  _ = bench.wait(1h)
  has_had_sound = each(true, false)
  if not has_had_sound { bench.report(:chose_output(:speakers)) }
  bench.answer(bar.address, :standby)
  if each(true, false) { bench.answer(bar.address, :on) } else { bench.report(:bar_took_sound) }
  _ = bench.commands()
  if has_had_sound { bench.report(:chose_output(:speakers)) }
  expect not bench.wait(if has_had_sound { 599s } else { 1799s }).has(:standby(bar.address))
  expect bench.wait(1s) == [:standby(bar.address)]
}

test "on the speakers, the bar stays on with the television off" {
  var bench = Bench.new()
  bench.report(:chose_output(:speakers))
  bench.watch(streamer.place)
  bench.report(:turned_off)
  _ = bench.wait(5m)
  bench.report(:bar_took_sound)
  bench.answer(console.address, :on)
  expect not bench.wait(2h)
    .any(command => command == :standby(bar.address) or command == :standby(console.address))
}

test "on the speakers, the bar and its source sleep while a switch to another input is stuck" {
  var bench = Bench.new()
  bench.report(:chose_output(:speakers))
  bench.watch(streamer.place)
  bench.report(:chose(streamer.place))
  expect not bench.wait(10m).any(command => command is :standby(_))
  expect bench.wait(2h) == [:standby(console.address), :standby(bar.address)]
}

test "a hub that was woken for a picture sleeps afterward, if the bar behind it let go earlier" {
  var bench = behind_a_switch()
  bench.report(:chose_output(:speakers))
  _ = bench.wait(11m)
  bench.watch(0x2200)
  bench.watch(streamer.place)
  expect bench.wait(11m) == [:standby(hub_of_bar.address)]
}

// Returns a bench in which the streamer is chosen, and a bar behind a switch went off two minutes
// ago.
fn with_bar_turned_off() -> Bench {
  var bench = Bench.empty()
  bench.announce(streamer)
  bench.announce(hub_of_bar)
  bench.announce(bar_behind_hub)
  bench.watch(streamer.place)
  _ = bench.wait(2m)
  bench.answer(bar.address, :standby)
  expect bench.wait(2m).is_empty()
  bench
}

test "the hub of a bar that's in standby sleeps ten minutes after I choose the speakers" {
  var bench = with_bar_turned_off()
  bench.now += 100ms
  bench.report(:chose_output(:speakers))
  bench.now += 100ms
  expect bench.commands().is_empty() and bench.wait(599899ms).is_empty()
  expect bench.wait(1ms) == [:standby(hub_of_bar.address)]
  expect bench.wait(8h).is_empty() and bench.director.status() == :watching
}

test "it sleeps during a stall too" {
  var bench = with_bar_turned_off()
  bench.report(:chose_output(:speakers))
  bench.answer(streamer.address, :standby)
  expect bench.wait(599s).is_empty() and bench.wait(1m) == [:standby(hub_of_bar.address)]
}

test "it stays on if that bar may be starting, is the output, or the television is off" {
  var bench = with_bar_turned_off()
  bench.report(:chose_output(:speakers))
  _ = bench.wait(9m)
  match each("pressed", "asked", "switched", "turning on", "chosen", "television off") {
    "pressed" => bench.report(:pressed_on(bar.address))
    "asked" => bench.report(:asked_for_television(bar.address))
    "switched" => bench.report(:rerouted(0x2110))
    "turning on" => bench.answer(bar.address, :turning_on)
    "chosen" => bench.report(:chose_output(:bar))
    else => {
      bench.report(:turned_off)
      _ = bench.wait(5m)
      bench.answer(hub_of_bar.address, :on)
    }
  }

  expect not bench.wait(2h).has(:standby(hub_of_bar.address))
}

test "a bar in standby is told to let go when it comes up, and its hub gets another ten minutes" {
  var bench = with_bar_turned_off()
  bench.report(:chose_output(:speakers))
  _ = bench.wait(9m)
  bench.answer(bar.address, :on)
  expect bench.wait(599s) == [:release_sound] and bench.wait(1s) == [:standby(hub_of_bar.address)]
}
