// Choosing the television's own speakers.

import /src/messages { Command }
import ./helpers/bench { Bench, bar_input }
import ./helpers/boxes { bar, console, first, hub, second, streamer }
import ./helpers/usual_room { watching, with_boxes }

test "choosing the speakers tells the bar to let go, takes its volume keys, and lets it sleep" {
  var room = watching(streamer.place, [])
  expect room.director.output() == :bar and room.volume_goes_to() == :bar
  room.choose_output(:speakers)
  chosen_at = room.now
  expect room.director.status() == :watching
  expect room.sent_within(1m) == [:release_sound] and room.director.status() == :watching
  expect room.director.output() == :speakers and room.volume_goes_to() == :speakers

  // This room's clock moves 5 s at a time while it's quiet.
  expect room.sent_within(chosen_at + 595s - room.now).is_empty()
  expect room.sent_within(1m).has(:standby(bar.address))
  expect room.sent_within(2h).is_empty() and room.shows(streamer.place)
}

// The room fails the test if the bar is ever given the sound.
test "the speakers last through every source and turning off, and the bar only wakes for a picture" {
  var room = with_boxes([])
  room.choose_output(:speakers)
  expect room.sent_within(1m).is_empty() and room.director.playing() == :nowhere

  room.use_remote(streamer.place)
  for_the_bar: List<Command> = [:ask_power(bar.address), :power_on(bar.address)]
  expect not room.sent_within(1m).any(command => for_the_bar.has(command))
  expect room.director.status() == :watching

  room.use_remote(console.place)
  expect room.orders_within(1m) == [
    :show_input(2),
    :power_on(bar.address),
    bar_input(1),
    :toggle_power(console.address),
    :release_sound,
    :route(console.place),
  ]
  expect room.volume_goes_to() == :speakers
  room.pass(1h)
  expect room.unit(bar).state == :on

  room.use_remote(none)
  room.pass(24h)
  room.use_remote(streamer.place)
  expect not room.sent_within(1m).has(:release_sound)
  expect room.director.output() == :speakers and room.shows(streamer.place)
}

test "a command to let go that isn't acknowledged is repeated alone, and a restore gives no sound" {
  var room = watching(console.place, [])
  room.choose_output(:speakers)
  room.loses_command = true
  expect room.sent_within(1s) == [:release_sound]
  expect room.sent_within(100ms) == [:release_sound]
  expect room.sent_within(2m).is_empty()

  room.report(:claimed_screen(streamer.place))
  expect room.sent_within(1m) == [:show_input(2), bar_input(1), :route(console.place)]
}

test "a lost command to let go isn't repeated once it's no longer wanted" {
  var room = watching(console.place, [])
  room.choose_output(:speakers)
  room.loses_command = true
  expect room.sent_within(500ms) == [:release_sound]
  match each("bar chosen", "turned off", "bar off", "bar gone") {
    "bar chosen" => room.choose_output(:bar)
    "turned off" => room.use_remote(none)
    "bar off" => room.turn_off_by_hand(bar)
    else => room.report(:left(bar.address))
  }

  expect not room.sent_within(2m).has(:release_sound)
}

test "sound that wasn't acknowledged is forgotten once the speakers are chosen" {
  var room = watching(console.place, [])
  room.choose_output(:speakers)
  room.report(:undelivered(:send_sound(console.place)))
  expect room.sent_within(1m) == [:release_sound]
}

test "the bar is told to let go after each way of choosing" {
  var room = watching(first.place, [hub, first, second])
  room.choose_output(:speakers)
  room.pass(1m)
  match each("output", "remote", "hub", "another box", "the chosen box") {
    "output" => room.choose_output(:speakers)
    "remote" => room.use_remote(each(0, first.place, streamer.place))
    "hub" => room.choose_with(hub, 2)
    "another box" => room.turn_on_by_hand(streamer)
    else => {
      room.report(:pressed_on(first.address))
      room.report(:claimed_screen(first.place))
    }
  }

  expect room.sent_within(1m).count(command => command is :release_sound) == 1
}

test "a bar in standby is told when it comes up, and one that's away when it's back" {
  var bench = Bench.new()
  bench.watch(streamer.place)
  is_away = each(true, false)
  if is_away { bench.report(:left(bar.address)) } else { bench.answer(bar.address, :standby) }
  bench.report(:chose_output(:speakers))
  expect bench.commands().is_empty() and bench.wait(1m).is_empty()
  if is_away { bench.announce(bar) } else { bench.answer(bar.address, :on) }
  expect bench.commands() == [:release_sound]

  bench.answer(bar.address, :on)
  bench.announce(bar)
  expect bench.commands().is_empty()
  if is_away { bench.report(:left(bar.address)) } else { bench.answer(bar.address, :standby) }
  bench.announce(bar)
  bench.answer(bar.address, :on)
  expect bench.commands() == [:release_sound]
}

test "with the television off, choosing sends nothing, and volume still goes to a bar that's on" {
  var bench = Bench.new()
  bench.answer(bar.address, :on)
  bench.report(:chose_output(each(:bar, :speakers)))
  expect bench.commands().is_empty() and bench.director.playing() == :bar
  bench.report(:pressed_volume(:up))
  expect bench.wait(1m) == [:bar_volume(:up)] and bench.director.status() == :off
}

test "choosing an output drops waiting volume presses" {
  var bench = Bench.new()
  bench.watch(streamer.place)
  bench.report(:pressed_volume(:up))
  bench.report(:chose_output(each(:bar, :speakers)))
  expect not bench.commands().any(command => command is :bar_volume(_) | :television_volume(_))
}

test "choosing an output isn't my opinion of a box that has just got the screen" {
  var room = watching(console.place, [])
  room.is_choice_plain = false
  room.start(streamer, :person)
  room.pass(5s)
  room.choose_output(each(:bar, :speakers))
  room.pass(5s)
  expect room.shows(streamer.place) and room.director.devices()[0].is_trusted
  room.use_remote(console.place)
  expect not room.director.devices()[0].is_trusted
}

test "choosing an output doesn't start a box's count of answers again" {
  var bench = Bench.new()
  bench.watch(console.place)
  for claims in 1..=8 {
    bench.report(:chose_output(each(:bar, :speakers)))
    bench.report(:claimed_screen(streamer.place))
    expect bench.commands().has(:route(console.place)) == (claims <= 5)
  }
}

test "choosing an output doesn't end a run of presses on a hub" {
  var room = watching(first.place, [hub, first, second])
  room.choose_with(hub, 2)
  room.pass(1s)
  room.choose_output(each(:bar, :speakers))
  room.pass(1s)
  room.choose_with(hub, 1)
  room.pass(1m)
  expect room.shows(first.place) and room.director.status() == :watching
}
