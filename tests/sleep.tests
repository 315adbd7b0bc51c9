import /src/messages { Command }
import ./helpers/bench { Bench, bar, bar_place, console, console_place, streamer, streamer_place }

test "turning off puts everything to sleep, furthest first" {
  var room = Bench.new()
  room.watch(console_place)
  room.report(:turned_off)
  expect room.commands() == [:television_off, :standby(console), :standby(bar), :standby(streamer)]
  expect room.wait(1h).is_empty() and room.director.status() == :off
}

test "choosing a source drops the rest of a shutdown" {
  var room = Bench.new()
  room.watch(console_place)
  room.report(:turned_off)
  expect room.director.next_command(room.now) == :television_off
  room.report(:chose(console_place))
  expect not room.wait(1m).any(command => command is :standby(_))
}

test "a device that was starting at the shutdown is asked again" {
  var room = Bench.new()
  room.answer(bar, :standby)
  room.report(:chose(console_place))
  expect room.commands()[2..] == [:power_on(bar), :ask_power(bar)]
  room.report(:turned_off)
  expect room.wait(14s).count(command => command == :standby(bar)) == 1
  expect room.wait(1s) == [:standby(bar)]
}

test "a sound bar that someone turns on after the shutdown isn't asked to sleep again" {
  var room = Bench.new()
  room.answer(bar, :standby)
  room.report(:chose(console_place))
  _ = room.commands()
  room.report(:turned_off)
  expect room.commands().has(:standby(bar))
  if each(true, false) { room.report(:undelivered(:standby(bar))) }

  pressed = each(bar, streamer)
  room.report(:pressed_on(pressed))
  expect room.wait(5m).has(:standby(bar)) == (pressed != bar)
}

test "a console whose keys are still being pressed as the viewer turns off is put to sleep" {
  var room = Bench.new()
  room.watch(console_place)
  room.report(:turned_off)
  room.report(:pressed_on(console))
  expect room.commands().has(:standby(console))
}

test "a source sleeps ten minutes after the viewer leaves it, and the sound bar stays on" {
  var room = Bench.new()
  room.watch(console_place)
  expect room.wait(1h) == [:standby(streamer)]

  room.watch(streamer_place)
  expect room.wait(9m).is_empty()
  expect room.wait(1h) == [:standby(console)]
}

test "the old source stays on while a switch is stuck at the bar, since it may still be showing" {
  var room = Bench.new()
  room.announce(11, 0x2200)
  room.watch(console_place)
  room.report(:chose(0x2200))
  expect room.wait(1h).filter(command => command is :standby(_)) == [:standby(streamer)]
}

test "nothing sleeps for as long as the status is `switching`" {
  var room = Bench.new()
  room.watch(console_place)
  for _ in 0..1200 {
    room.report(:undelivered(:route(console_place)))
    expect room.wait(500ms).is_empty() and room.director.status() == :switching
    expect room.wait(500ms) == [:route(console_place)]
  }
}

test "what's behind a chosen hub stays on" {
  var room = Bench.new()
  room.watch(bar_place)
  expect room.wait(1h) == [:standby(streamer)]
}

test "music through the sound bar goes on with the television off" {
  var room = Bench.new()
  for address in [bar, console, streamer] { room.answer(address, :on) }
  expect room.wait(1h) == [:standby(streamer)]
}

test "a box that wakes by itself gets half an hour, even if the viewer turns off" {
  var room = Bench.new()
  room.watch(console_place)
  room.answer(streamer, :standby)
  room.answer(streamer, :on)
  room.report(:turned_off)
  expect room.wait(29m) == [:television_off, :standby(console), :standby(bar)]
  expect room.wait(1m) == [:standby(streamer)]
}

test "a box that a person or a choice woke isn't left to update when the viewer turns off" {
  var room = Bench.new()
  room.answer(streamer, :standby)
  how = each("pressed first", "pressed after", "chosen first", "chosen after")
  if how == "pressed first" { room.report(:pressed_on(streamer)) }
  if how == "chosen first" { room.report(:chose(streamer_place)) }
  room.answer(streamer, :on)
  if how == "pressed after" { room.report(:pressed_on(streamer)) }
  if how == "chosen after" { room.report(:chose(streamer_place)) }
  room.report(:turned_off)
  expect room.commands().has(:standby(streamer))
}

test "a sound bar that woke by itself is put to sleep when the viewer turns off" {
  var room = Bench.new()
  room.answer(bar, :standby)
  room.answer(bar, :on)
  room.report(:turned_off)
  expect room.commands().has(:standby(bar))
}

test "a press on a box that's out of use gives it another ten minutes" {
  var room = Bench.new()
  room.watch(console_place)
  _ = room.wait(9m)
  room.report(:pressed_on(streamer))
  expect room.wait(599s).is_empty() and room.wait(1s) == [:standby(streamer)]
}

test "a device that keeps missing the shutdown is asked for 90 s" {
  var room = Bench.new()
  room.report(:turned_off)
  expect room.commands().has(:standby(bar))
  for second in 0..=91 {
    room.report(:undelivered(:standby(bar)))
    expect room.wait(1s).has(:standby(bar)) == (second <= 90)
  }
}

test "a sound bar that's starting at the shutdown sleeps, though it's off the wire or was pressed" {
  var room = Bench.new()
  room.answer(bar, :standby)
  is_off_the_wire = each(true, false)
  match each("chosen", "pressed", "said so") {
    "chosen" => room.report(:chose(console_place))
    "pressed" => room.report(:pressed_on(bar))
    else => room.answer(bar, :turning_on)
  }

  _ = room.wait(1s)
  if is_off_the_wire { room.report(:left(bar)) }
  room.report(:turned_off)
  _ = room.wait(5s)
  room.announce(bar, bar_place)
  expect room.wait(1m).has(:standby(bar))
}

test "music goes on through a sound bar that's turned on by hand, and never reports its power" {
  var room = Bench.new()
  room.watch(streamer_place)
  _ = room.wait(1m)
  if each(true, false) { room.report(:turned_off) } else { room.answer(bar, :standby) }
  _ = room.wait(1h)

  room.report(each(:pressed_on(bar), :rerouted(console_place), :asked_for_television(bar)))
  room.answer(console, :on)
  expect not room.wait(2h).has(:standby(console))
}

test "a box behind a sound bar that was turned off by hand sleeps after its update" {
  var room = Bench.new()
  room.answer(bar, :on)
  room.report(:pressed_on(bar))
  for address in [bar, console] { room.answer(address, :standby) }
  room.answer(console, :on)
  expect room.wait(30m).has(:standby(console))
}

// Returns a room in which the streamer is playing through a bar that's behind a switch, and the
// console is behind the bar.
fn behind_a_switch() -> Bench {
  var room = Bench.empty()
  room.announce(streamer, streamer_place)
  room.announce(3, 0x2000)
  room.announce(bar, 0x2100)
  room.announce(console, 0x2110)
  room.watch(streamer_place)
  expect room.wait(2m).is_empty()
  room
}

const bar_and_all_around_it: List<Command> = [:standby(console), :standby(bar), :standby(3)]

test "the bar, its hub and its source sleep ten minutes after I choose the speakers" {
  var room = behind_a_switch()
  room.now += 100ms
  room.report(:chose_output(:speakers))
  expect room.wait(599999ms) == [:release_sound]
  expect room.wait(1ms) == bar_and_all_around_it
  expect room.wait(1h).is_empty() and room.director.status() == :watching
}

test "a bar that hasn't acknowledged, is left playing or is chosen again stays on, with its hub" {
  var room = behind_a_switch()
  room.report(:chose_output(:speakers))
  _ = room.wait(9m)
  how = each("unacknowledged", "left playing", "chosen")
  if how == "chosen" { room.report(:chose_output(:bar)) }
  if how == "left playing" {
    for _ in 0..6 { room.report(:bar_took_sound) }
  }

  for _ in 0..1200 {
    if how == "unacknowledged" { room.report(:undelivered(:release_sound)) }
    expect not room.wait(1s).any(command => command is :standby(_))
  }
}

test "a bar that takes the sound gets another ten minutes, and so does one that was left playing" {
  var room = behind_a_switch()
  room.report(:chose_output(:speakers))
  _ = room.wait(9m)
  is_left_playing = each(true, false)
  for _ in 0..if is_left_playing { 6 } else { 1 } { room.report(:bar_took_sound) }
  if is_left_playing {
    expect room.wait(1h).is_empty()
    room.report(:bar_let_go)
  }

  expect not room.wait(599s).any(command => command is :standby(_))
  expect room.wait(1s) == bar_and_all_around_it
}

test "on the speakers, a bar that wakes by itself gets half an hour, unless it has had the sound" {
  var room = Bench.new()
  room.watch(streamer_place)
  _ = room.wait(1h)
  has_had_sound = each(true, false)
  if not has_had_sound { room.report(:chose_output(:speakers)) }
  room.answer(bar, :standby)
  if each(true, false) { room.answer(bar, :on) } else { room.report(:bar_took_sound) }
  _ = room.commands()
  if has_had_sound { room.report(:chose_output(:speakers)) }
  expect not room.wait(if has_had_sound { 599s } else { 1799s }).has(:standby(bar))
  expect room.wait(1s) == [:standby(bar)]
}

test "on the speakers, the bar stays on with the television off" {
  var room = Bench.new()
  room.report(:chose_output(:speakers))
  room.watch(streamer_place)
  room.report(:turned_off)
  _ = room.wait(5m)
  room.report(:bar_took_sound)
  room.answer(console, :on)
  expect not room.wait(2h).any(command => command == :standby(bar) or command == :standby(console))
}

test "on the speakers, the bar and its source sleep while a switch to another input is stuck" {
  var room = Bench.new()
  room.report(:chose_output(:speakers))
  room.watch(streamer_place)
  room.report(:chose(streamer_place))
  expect not room.wait(10m).any(command => command is :standby(_))
  expect room.wait(2h) == [:standby(console), :standby(bar)]
}

test "a hub that was woken for a picture sleeps afterward, if the bar behind it let go earlier" {
  var room = behind_a_switch()
  room.report(:chose_output(:speakers))
  _ = room.wait(11m)
  room.watch(0x2200)
  room.watch(streamer_place)
  expect room.wait(11m) == [:standby(3)]
}

// Returns a room in which the streamer is chosen, and a bar behind a switch went off two minutes
// ago.
fn with_bar_turned_off() -> Bench {
  var room = Bench.empty()
  room.announce(streamer, streamer_place)
  room.announce(3, 0x2000)
  room.announce(bar, 0x2100)
  room.watch(streamer_place)
  _ = room.wait(2m)
  room.answer(bar, :standby)
  expect room.wait(2m).is_empty()
  room
}

test "the hub of a bar that's in standby sleeps ten minutes after I choose the speakers" {
  var room = with_bar_turned_off()
  room.now += 100ms
  room.report(:chose_output(:speakers))
  room.now += 100ms
  expect room.commands().is_empty() and room.wait(599899ms).is_empty()
  expect room.wait(1ms) == [:standby(3)]
  expect room.wait(8h).is_empty() and room.director.status() == :watching
}

test "it sleeps during a stall too" {
  var room = with_bar_turned_off()
  room.report(:chose_output(:speakers))
  room.answer(streamer, :standby)
  expect room.wait(599s).is_empty() and room.wait(1m) == [:standby(3)]
}

test "it stays on if that bar may be starting, is the output, or the television is off" {
  var room = with_bar_turned_off()
  room.report(:chose_output(:speakers))
  _ = room.wait(9m)
  match each("pressed", "asked", "switched", "turning on", "chosen", "television off") {
    "pressed" => room.report(:pressed_on(bar))
    "asked" => room.report(:asked_for_television(bar))
    "switched" => room.report(:rerouted(0x2110))
    "turning on" => room.answer(bar, :turning_on)
    "chosen" => room.report(:chose_output(:bar))
    else => {
      room.report(:turned_off)
      _ = room.wait(5m)
      room.answer(3, :on)
    }
  }

  expect not room.wait(2h).has(:standby(3))
}

test "a bar in standby is told to let go when it comes up, and its hub gets another ten minutes" {
  var room = with_bar_turned_off()
  room.report(:chose_output(:speakers))
  _ = room.wait(9m)
  room.answer(bar, :on)
  expect room.wait(599s) == [:release_sound] and room.wait(1s) == [:standby(3)]
}
