// Choosing the sound bar as the output, while a source is chosen.

import /src/messages { Command }
import ./helpers/bench { Bench, bar_input }
import ./helpers/boxes { bar, bar_behind_hub, console, hub_of_bar, streamer }
import ./helpers/usual_room { watching, with_boxes }

test "going to the speakers and back takes two commands, and never disturbs the picture" {
  var room = watching(console.place, [])
  for output in [messages.Output.speakers, :bar] {
    room.choose_output(output)
    while room.now < room.busy_at + 1m {
      expect room.director.status() == :watching
      room.pass(100ms)
    }
  }

  expect room.sent == [:release_sound, :ask_power(bar.address), :send_sound(console.place)]
  expect room.volume_goes_to() == :bar
}

test "a bar with only a toggle is toggled once, though I change my mind twice as it starts" {
  var room = with_boxes([])
  room.unit(bar).quirks.has_only_toggle = true
  room.unit(bar).start_time = 8s
  room.announce(bar)
  room.choose_output(:speakers)
  room.use_remote(streamer.place)
  room.pass(130s)

  room.choose_output(:bar)
  expect room.orders_within(3s) == [:toggle_power(bar.address)]
  room.choose_output(:speakers)
  expect room.sent_within(2s).is_empty()
  room.choose_output(:bar)
  expect room.orders_within(3s).is_empty() and room.volume_goes_to() == :speakers
  expect room.orders_within(3m) == [:send_sound(streamer.place)] and room.volume_goes_to() == :bar
}

test "choosing the bar wakes it though I had turned it off, even without a word or a moment ago" {
  source = each(streamer, console)
  var room = watching(source.place, [])
  if each(true, false) { room.turn_off_by_hand(bar) } else { room.unit(bar).state = :asleep }
  room.pass(each(0s, 1m))
  room.choose_output(:bar)

  picture: List<Command> = if source == console {
    [bar_input(1), :route(console.place)]
  } else {
    []
  }

  sent = room.orders_within(1m)
  expect sent.filter(command => command is not :send_sound(_))
    == [Command.power_on(bar.address)] + picture
  expect sent.last() == :send_sound(source.place)
  expect room.director.status() == :watching and room.volume_goes_to() == :bar
}

test "choosing the bar doesn't wake a source that I turn off" {
  var room = watching(console.place, [])
  is_before = each(true, false)
  if not is_before { room.choose_output(:bar) }
  room.turn_off_by_hand(console)
  room.pass(1s)
  if is_before { room.choose_output(:bar) }
  room.pass(3m)
  expect room.unit(console).state == :asleep and room.director.status() == :stalled(console.place)
}

test "a hub in front of the bar is woken first, and only while the bar is chosen" {
  var bench = Bench.empty()
  bench.announce(bar_behind_hub)
  bench.announce(hub_of_bar)
  bench.report(:chose_output(:speakers))
  for address in [bar.address, hub_of_bar.address] { bench.answer(address, :standby) }
  bench.report(:chose(0))
  expect bench.commands() == [:television_on, :show_input(0), :route(0)]

  bench.report(:chose_output(:bar))
  expect bench.commands() == [:power_on(hub_of_bar.address), :ask_power(hub_of_bar.address)]
  is_kept = each(true, false)
  if not is_kept { bench.report(:chose_output(:speakers)) }
  bench.answer(hub_of_bar.address, :on)
  expect bench.wait(1s) == if is_kept { [Command.power_on(bar.address)] } else { List<Command>() }
}

test "a bar that's off the wire when I choose it is woken when it's back" {
  var bench = Bench.new()
  bench.watch(each(streamer.place, console.place))
  _ = bench.wait(1m)
  if each(true, false) { bench.answer(bar.address, :standby) }
  bench.report(:left(bar.address))
  status = bench.director.status()
  bench.report(:chose_output(:bar))
  expect bench.wait(30s).is_empty() and bench.director.status() == status

  bench.announce(bar)
  bench.answer(bar.address, :standby)
  expect bench.wait(1s) == [:power_on(bar.address)]
}

test "a bar that carries my picture and has stopped answering is asked for 10 s, and stays up" {
  var bench = Bench.new()
  bench.watch(console.place)
  bench.report(:chose_output(:bar))
  expect bench.wait(10s) == [:send_sound(console.place)]
  bench.now += 5s
  expect bench.commands().is_empty() and bench.director.status() == :watching
}

test "the picture waits no longer for a silent bar because I choose it" {
  var bench = Bench.new()
  bench.report(:chose(console.place))
  _ = bench.wait(14s)
  bench.report(:chose_output(:bar))
  _ = bench.wait(1s)
  bench.answer(console.address, :on)
  expect bench.commands().has(:route(console.place))
}

test "if the sound isn't acknowledged after I choose the bar, it alone is repeated" {
  var bench = Bench.new()
  bench.watch(console.place)
  bench.report(:chose_output(:bar))
  bench.settle()
  bench.report(:undelivered(:send_sound(console.place)))
  expect bench.wait(999ms).is_empty() and bench.director.status() == :watching
  expect bench.wait(1ms) == [:send_sound(console.place)] and bench.wait(1m).is_empty()
}

test "a bar that reports its last input as it wakes doesn't take my picture" {
  var room = with_boxes([])
  room.choose_output(:speakers)
  room.use_remote(streamer.place)
  room.pass(130s)
  room.choose_output(:bar)
  room.pass(each(1s, 5s))
  room.report(each(:rerouted(console.place), :claimed_screen(bar.place)))
  room.pass(1m)
  expect room.shows(streamer.place) and room.director.status() == :watching
}
