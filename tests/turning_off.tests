// What sleeps when the viewer turns the television off.

import ./helpers/bench { Bench }
import ./helpers/boxes { bar, console, streamer }

test "turning off puts everything to sleep, furthest first" {
  var bench = Bench.new()
  bench.watch(console.place)
  bench.report(:turned_off)
  expect bench.commands() == [
    :television_off,
    :standby(console.address),
    :standby(bar.address),
    :standby(streamer.address),
  ]
  expect bench.wait(1h).is_empty() and bench.director.status() == :off
}

test "choosing a source drops the rest of a shutdown" {
  var bench = Bench.new()
  bench.watch(console.place)
  bench.report(:turned_off)
  expect bench.director.next_command(bench.now) == :television_off
  bench.report(:chose(console.place))
  expect not bench.wait(1m).any(command => command is :standby(_))
}

test "a device that was starting at the shutdown is asked again" {
  var bench = Bench.new()
  bench.answer(bar.address, :standby)
  bench.report(:chose(console.place))
  expect bench.commands()[2..] == [:power_on(bar.address), :ask_power(bar.address)]
  bench.report(:turned_off)
  expect bench.wait(14s).count(command => command == :standby(bar.address)) == 1
  expect bench.wait(1s) == [:standby(bar.address)]
}

test "a sound bar that someone turns on after the shutdown isn't asked to sleep again" {
  var bench = Bench.new()
  bench.answer(bar.address, :standby)
  bench.report(:chose(console.place))
  _ = bench.commands()
  bench.report(:turned_off)
  expect bench.commands().has(:standby(bar.address))
  if each(true, false) { bench.report(:undelivered(:standby(bar.address))) }

  pressed = each(bar.address, streamer.address)
  bench.report(:pressed_on(pressed))
  expect bench.wait(5m).has(:standby(bar.address)) == (pressed != bar.address)
}

test "a console whose keys are still being pressed as the viewer turns off is put to sleep" {
  var bench = Bench.new()
  bench.watch(console.place)
  bench.report(:turned_off)
  bench.report(:pressed_on(console.address))
  expect bench.commands().has(:standby(console.address))
}

test "a box that wakes by itself gets half an hour, even if the viewer turns off" {
  var bench = Bench.new()
  bench.watch(console.place)
  bench.answer(streamer.address, :standby)
  bench.answer(streamer.address, :on)
  bench.report(:turned_off)
  expect bench.wait(29m) == [:television_off, :standby(console.address), :standby(bar.address)]
  expect bench.wait(1m) == [:standby(streamer.address)]
}

test "a box that a person or a choice woke isn't left to update when the viewer turns off" {
  var bench = Bench.new()
  bench.answer(streamer.address, :standby)
  how = each("pressed first", "pressed after", "chosen first", "chosen after")
  if how == "pressed first" { bench.report(:pressed_on(streamer.address)) }
  if how == "chosen first" { bench.report(:chose(streamer.place)) }
  bench.answer(streamer.address, :on)
  if how == "pressed after" { bench.report(:pressed_on(streamer.address)) }
  if how == "chosen after" { bench.report(:chose(streamer.place)) }
  bench.report(:turned_off)
  expect bench.commands().has(:standby(streamer.address))
}

test "a sound bar that woke by itself is put to sleep when the viewer turns off" {
  var bench = Bench.new()
  bench.answer(bar.address, :standby)
  bench.answer(bar.address, :on)
  bench.report(:turned_off)
  expect bench.commands().has(:standby(bar.address))
}

test "a device that keeps missing the shutdown is asked for 90 s" {
  var bench = Bench.new()
  bench.report(:turned_off)
  expect bench.commands().has(:standby(bar.address))
  for second in 0..=91 {
    bench.report(:undelivered(:standby(bar.address)))
    expect bench.wait(1s).has(:standby(bar.address)) == (second <= 90)
  }
}

test "a sound bar that's starting at the shutdown sleeps, though it's off the wire or was pressed" {
  var bench = Bench.new()
  bench.answer(bar.address, :standby)
  is_off_the_wire = each(true, false)
  match each("chosen", "pressed", "said so") {
    "chosen" => bench.report(:chose(console.place))
    "pressed" => bench.report(:pressed_on(bar.address))
    else => bench.answer(bar.address, :turning_on)
  }

  _ = bench.wait(1s)
  if is_off_the_wire { bench.report(:left(bar.address)) }
  bench.report(:turned_off)
  _ = bench.wait(5s)
  bench.announce(bar)
  expect bench.wait(1m).has(:standby(bar.address))
}
