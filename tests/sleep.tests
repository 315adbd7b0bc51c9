import /src/messages { Command }
import ./helpers/bench { Bench, bar, bar_place, console, console_place, streamer, streamer_place }

test "turning off puts everything to sleep, furthest first" {
  var bench = Bench.new()
  bench.watch(console_place)
  bench.report(:turned_off)
  expect bench.commands() == [:television_off, :standby(console), :standby(bar), :standby(streamer)]
  expect bench.wait(1h).is_empty() and bench.director.status() == :off
}

test "choosing a source drops the rest of a shutdown" {
  var bench = Bench.new()
  bench.watch(console_place)
  bench.report(:turned_off)
  expect bench.director.next_command(bench.now) == :television_off
  bench.report(:chose(console_place))
  expect not bench.wait(1m).any(command => command is :standby(_))
}

test "a device that was starting at the shutdown is asked again" {
  var bench = Bench.new()
  bench.answer(bar, :standby)
  bench.report(:chose(console_place))
  expect bench.commands()[2..] == [:power_on(bar), :ask_power(bar)]
  bench.report(:turned_off)
  expect bench.wait(14s).count(command => command == :standby(bar)) == 1
  expect bench.wait(1s) == [:standby(bar)]
}

test "a sound bar that someone turns on after the shutdown isn't asked to sleep again" {
  var bench = Bench.new()
  bench.answer(bar, :standby)
  bench.report(:chose(console_place))
  _ = bench.commands()
  bench.report(:turned_off)
  expect bench.commands().has(:standby(bar))
  if each(true, false) { bench.report(:undelivered(:standby(bar))) }

  pressed = each(bar, streamer)
  bench.report(:pressed_on(pressed))
  expect bench.wait(5m).has(:standby(bar)) == (pressed != bar)
}

test "a console whose keys are still being pressed as the viewer turns off is put to sleep" {
  var bench = Bench.new()
  bench.watch(console_place)
  bench.report(:turned_off)
  bench.report(:pressed_on(console))
  expect bench.commands().has(:standby(console))
}

test "a source sleeps ten minutes after the viewer leaves it, and the sound bar stays on" {
  var bench = Bench.new()
  bench.watch(console_place)
  expect bench.wait(1h) == [:standby(streamer)]

  bench.watch(streamer_place)
  expect bench.wait(9m).is_empty()
  expect bench.wait(1h) == [:standby(console)]
}

test "the old source stays on while a switch is stuck at the bar, since it may still be showing" {
  var bench = Bench.new()
  bench.announce(11, 0x2200)
  bench.watch(console_place)
  bench.report(:chose(0x2200))
  expect bench.wait(1h).filter(command => command is :standby(_)) == [:standby(streamer)]
}

test "nothing sleeps for as long as the status is `switching`" {
  var bench = Bench.new()
  bench.watch(console_place)
  for _ in 0..1200 {
    bench.report(:undelivered(:route(console_place)))
    expect bench.wait(500ms).is_empty() and bench.director.status() == :switching
    expect bench.wait(500ms) == [:route(console_place)]
  }
}

test "what's behind a chosen hub stays on" {
  var bench = Bench.new()
  bench.watch(bar_place)
  expect bench.wait(1h) == [:standby(streamer)]
}

test "music through the sound bar goes on with the television off" {
  var bench = Bench.new()
  for address in [bar, console, streamer] { bench.answer(address, :on) }
  expect bench.wait(1h) == [:standby(streamer)]
}

test "a box that wakes by itself gets half an hour, even if the viewer turns off" {
  var bench = Bench.new()
  bench.watch(console_place)
  bench.answer(streamer, :standby)
  bench.answer(streamer, :on)
  bench.report(:turned_off)
  expect bench.wait(29m) == [:television_off, :standby(console), :standby(bar)]
  expect bench.wait(1m) == [:standby(streamer)]
}

test "a box that a person or a choice woke isn't left to update when the viewer turns off" {
  var bench = Bench.new()
  bench.answer(streamer, :standby)
  how = each("pressed first", "pressed after", "chosen first", "chosen after")
  if how == "pressed first" { bench.report(:pressed_on(streamer)) }
  if how == "chosen first" { bench.report(:chose(streamer_place)) }
  bench.answer(streamer, :on)
  if how == "pressed after" { bench.report(:pressed_on(streamer)) }
  if how == "chosen after" { bench.report(:chose(streamer_place)) }
  bench.report(:turned_off)
  expect bench.commands().has(:standby(streamer))
}

test "a sound bar that woke by itself is put to sleep when the viewer turns off" {
  var bench = Bench.new()
  bench.answer(bar, :standby)
  bench.answer(bar, :on)
  bench.report(:turned_off)
  expect bench.commands().has(:standby(bar))
}

test "a press on a box that's out of use gives it another ten minutes" {
  var bench = Bench.new()
  bench.watch(console_place)
  _ = bench.wait(9m)
  bench.report(:pressed_on(streamer))
  expect bench.wait(599s).is_empty() and bench.wait(1s) == [:standby(streamer)]
}

test "a device that keeps missing the shutdown is asked for 90 s" {
  var bench = Bench.new()
  bench.report(:turned_off)
  expect bench.commands().has(:standby(bar))
  for second in 0..=91 {
    bench.report(:undelivered(:standby(bar)))
    expect bench.wait(1s).has(:standby(bar)) == (second <= 90)
  }
}

test "a sound bar that's starting at the shutdown sleeps, though it's off the wire or was pressed" {
  var bench = Bench.new()
  bench.answer(bar, :standby)
  is_off_the_wire = each(true, false)
  match each("chosen", "pressed", "said so") {
    "chosen" => bench.report(:chose(console_place))
    "pressed" => bench.report(:pressed_on(bar))
    else => bench.answer(bar, :turning_on)
  }

  _ = bench.wait(1s)
  if is_off_the_wire { bench.report(:left(bar)) }
  bench.report(:turned_off)
  _ = bench.wait(5s)
  bench.announce(bar, bar_place)
  expect bench.wait(1m).has(:standby(bar))
}

test "music goes on through a sound bar that's turned on by hand, and never reports its power" {
  var bench = Bench.new()
  bench.watch(streamer_place)
  _ = bench.wait(1m)
  if each(true, false) { bench.report(:turned_off) } else { bench.answer(bar, :standby) }
  _ = bench.wait(1h)

  bench.report(each(:pressed_on(bar), :rerouted(console_place), :asked_for_television(bar)))
  bench.answer(console, :on)
  expect not bench.wait(2h).has(:standby(console))
}

test "a box behind a sound bar that was turned off by hand sleeps after its update" {
  var bench = Bench.new()
  bench.answer(bar, :on)
  bench.report(:pressed_on(bar))
  for address in [bar, console] { bench.answer(address, :standby) }
  bench.answer(console, :on)
  expect bench.wait(30m).has(:standby(console))
}

// Returns a bench in which the streamer is playing through a bar that's behind a switch, and the
// console is behind the bar.
fn behind_a_switch() -> Bench {
  var bench = Bench.empty()
  bench.announce(streamer, streamer_place)
  bench.announce(3, 0x2000)
  bench.announce(bar, 0x2100)
  bench.announce(console, 0x2110)
  bench.watch(streamer_place)
  expect bench.wait(2m).is_empty()
  bench
}

const bar_and_all_around_it: List<Command> = [:standby(console), :standby(bar), :standby(3)]

test "the bar, its hub and its source sleep ten minutes after I choose the speakers" {
  var bench = behind_a_switch()
  bench.now += 100ms
  bench.report(:chose_output(:speakers))
  expect bench.wait(599999ms) == [:release_sound]
  expect bench.wait(1ms) == bar_and_all_around_it
  expect bench.wait(1h).is_empty() and bench.director.status() == :watching
}

test "a bar that hasn't acknowledged, is left playing or is chosen again stays on, with its hub" {
  var bench = behind_a_switch()
  bench.report(:chose_output(:speakers))
  _ = bench.wait(9m)
  how = each("unacknowledged", "left playing", "chosen")
  if how == "chosen" { bench.report(:chose_output(:bar)) }
  if how == "left playing" {
    for _ in 0..6 { bench.report(:bar_took_sound) }
  }

  for _ in 0..1200 {
    if how == "unacknowledged" { bench.report(:undelivered(:release_sound)) }
    expect not bench.wait(1s).any(command => command is :standby(_))
  }
}

test "a bar that takes the sound gets another ten minutes, and so does one that was left playing" {
  var bench = behind_a_switch()
  bench.report(:chose_output(:speakers))
  _ = bench.wait(9m)
  is_left_playing = each(true, false)
  for _ in 0..if is_left_playing { 6 } else { 1 } { bench.report(:bar_took_sound) }
  if is_left_playing {
    expect bench.wait(1h).is_empty()
    bench.report(:bar_let_go)
  }

  expect not bench.wait(599s).any(command => command is :standby(_))
  expect bench.wait(1s) == bar_and_all_around_it
}

test "on the speakers, a bar that wakes by itself gets half an hour, unless it has had the sound" {
  var bench = Bench.new()
  bench.watch(streamer_place)
  _ = bench.wait(1h)
  has_had_sound = each(true, false)
  if not has_had_sound { bench.report(:chose_output(:speakers)) }
  bench.answer(bar, :standby)
  if each(true, false) { bench.answer(bar, :on) } else { bench.report(:bar_took_sound) }
  _ = bench.commands()
  if has_had_sound { bench.report(:chose_output(:speakers)) }
  expect not bench.wait(if has_had_sound { 599s } else { 1799s }).has(:standby(bar))
  expect bench.wait(1s) == [:standby(bar)]
}

test "on the speakers, the bar stays on with the television off" {
  var bench = Bench.new()
  bench.report(:chose_output(:speakers))
  bench.watch(streamer_place)
  bench.report(:turned_off)
  _ = bench.wait(5m)
  bench.report(:bar_took_sound)
  bench.answer(console, :on)
  expect not bench.wait(2h).any(command => command == :standby(bar) or command == :standby(console))
}

test "on the speakers, the bar and its source sleep while a switch to another input is stuck" {
  var bench = Bench.new()
  bench.report(:chose_output(:speakers))
  bench.watch(streamer_place)
  bench.report(:chose(streamer_place))
  expect not bench.wait(10m).any(command => command is :standby(_))
  expect bench.wait(2h) == [:standby(console), :standby(bar)]
}

test "a hub that was woken for a picture sleeps afterward, if the bar behind it let go earlier" {
  var bench = behind_a_switch()
  bench.report(:chose_output(:speakers))
  _ = bench.wait(11m)
  bench.watch(0x2200)
  bench.watch(streamer_place)
  expect bench.wait(11m) == [:standby(3)]
}

// Returns a bench in which the streamer is chosen, and a bar behind a switch went off two minutes
// ago.
fn with_bar_turned_off() -> Bench {
  var bench = Bench.empty()
  bench.announce(streamer, streamer_place)
  bench.announce(3, 0x2000)
  bench.announce(bar, 0x2100)
  bench.watch(streamer_place)
  _ = bench.wait(2m)
  bench.answer(bar, :standby)
  expect bench.wait(2m).is_empty()
  bench
}

test "the hub of a bar that's in standby sleeps ten minutes after I choose the speakers" {
  var bench = with_bar_turned_off()
  bench.now += 100ms
  bench.report(:chose_output(:speakers))
  bench.now += 100ms
  expect bench.commands().is_empty() and bench.wait(599899ms).is_empty()
  expect bench.wait(1ms) == [:standby(3)]
  expect bench.wait(8h).is_empty() and bench.director.status() == :watching
}

test "it sleeps during a stall too" {
  var bench = with_bar_turned_off()
  bench.report(:chose_output(:speakers))
  bench.answer(streamer, :standby)
  expect bench.wait(599s).is_empty() and bench.wait(1m) == [:standby(3)]
}

test "it stays on if that bar may be starting, is the output, or the television is off" {
  var bench = with_bar_turned_off()
  bench.report(:chose_output(:speakers))
  _ = bench.wait(9m)
  match each("pressed", "asked", "switched", "turning on", "chosen", "television off") {
    "pressed" => bench.report(:pressed_on(bar))
    "asked" => bench.report(:asked_for_television(bar))
    "switched" => bench.report(:rerouted(0x2110))
    "turning on" => bench.answer(bar, :turning_on)
    "chosen" => bench.report(:chose_output(:bar))
    else => {
      bench.report(:turned_off)
      _ = bench.wait(5m)
      bench.answer(3, :on)
    }
  }

  expect not bench.wait(2h).has(:standby(3))
}

test "a bar in standby is told to let go when it comes up, and its hub gets another ten minutes" {
  var bench = with_bar_turned_off()
  bench.report(:chose_output(:speakers))
  _ = bench.wait(9m)
  bench.answer(bar, :on)
  expect bench.wait(599s) == [:release_sound] and bench.wait(1s) == [:standby(3)]
}
