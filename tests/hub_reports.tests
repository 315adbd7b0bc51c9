// Whether a hub's report of a new input is followed or undone, for the sound bar and for a plain
// switch, which never announces itself.

import /src/messages { Command }
import ./helpers/bench { Bench, bar_input }
import ./helpers/boxes { Box, bar, console, first, hub, player, second, streamer }
import ./helpers/usual_room { watching }

test "a sound bar that's switched by hand is followed, and its new source stays on" {
  var bench = Bench.with_player()
  _ = bench.wait(1m)
  bench.report(:rerouted(player.place))
  bench.settle()
  expect bench.wait(1h) == [:standby(console.address), :standby(streamer.address)]
}

test "a sound bar that wakes on its last input is switched back" {
  var bench = Bench.with_player()
  bench.report(:rerouted(player.place))
  expect bench.commands()[1] == bar_input(1)
}

test "a sound bar that follows an uninvited box is switched back" {
  var bench = Bench.with_player()
  _ = bench.wait(1m)
  bench.report(:claimed_screen(player.place))
  _ = bench.wait(2s)
  bench.report(:rerouted(player.place))
  expect bench.commands()[1] == bar_input(1)
}

test "a sound bar that confirms the right input needs nothing" {
  var bench = Bench.with_player()
  bench.report(:rerouted(console.place))
  expect bench.commands().is_empty()
}

test "a hub that's switched with the television off doesn't turn it on" {
  var bench = Bench.new()
  bench.report(:rerouted(console.place))
  expect bench.commands().is_empty()
}

test "a bar that only has my sound is followed if I switch it over 10 s after a route" {
  var room = watching(streamer.place, [])
  room.choose_with(bar, 1)
  room.pass(1m)
  expect room.shows(console.place) and room.director.status() == :watching
}

test "a bar that only has my sound is answering 9 s after a route, and is switched by me at 11 s" {
  var room = watching(streamer.place, [])
  room.use_remote(streamer.place)
  while not room.sent_within(100ms).has(:route(streamer.place)) {
    room.insist("the route is sent", room.now < 3m)
  }

  is_mine = each(false, true)
  for _ in 0..if is_mine { 110 } else { 90 } { room.pass(100ms) }

  if is_mine {
    room.choose_with(bar, 1)
    room.pass(1m)
    expect room.unit(console).toggled_at.size == 1
    expect room.director.status() == :watching and room.shows(console.place)
  } else {
    room.report(:rerouted(console.place))
    expect room.sent_within(1m)
      == [:show_input(1), :route(streamer.place), :send_sound(streamer.place)]
  }
}

// Returns a bench with players on two inputs of a switch, two minutes after `source` was chosen.
fn with_players(first_place: u16, second_place: u16, source: u16) -> Bench {
  var bench = Bench.new()
  bench.announce(first.at(first_place))
  bench.announce(second.at(second_place))
  bench.answer(second.address, :standby)
  bench.watch(source)
  _ = bench.wait(2m)
  bench
}

fn back_to(source: u16) -> List<Command> {
  [:show_input(u8(source / 0x1000)), :route(source), :send_sound(source)]
}

test "a switch that's switched by hand is followed" {
  (from, to) = each((0x3100, 0x3200), (0x2210, 0x2220), (0x3111, 0x3112), (0x3110, 0x3200))
  var bench = with_players(u16(from), u16(to), u16(from))
  bench.report(:rerouted(u16(to)))
  bench.answer(bar.address, :on)
  var sent = bench.wait(1s)
  expect sent.has(:power_on(second.address))

  bench.answer(second.address, :on)
  bench.answer(bar.address, :on)
  sent.extend(bench.wait(1h))
  expect sent.filter(command => command is :route(_)) == [:route(u16(to))]
  expect sent.filter(command => command is :send_sound(_)) == [:send_sound(u16(to))]
  expect bench.director.status() == :watching
}

test "a switch that announces itself but never answers is followed too" {
  var bench = with_players(0x3100, 0x3200, 0x3100)
  bench.announce(hub)
  _ = bench.wait(2m)
  bench.report(:rerouted(0x3200))
  expect bench.wait(1m).filter(command => command is :route(_)) == [:route(0x3200)]
}

test "a slow switch that wakes on its last input is switched back" {
  var bench = with_players(0x3100, 0x3200, 0x3100)
  bench.announce(hub)
  _ = bench.wait(30s)
  bench.report(:rerouted(0x3200))
  expect bench.wait(1m) == back_to(0x3100)
}

test "a switch that follows an update is switched back, even if that box is a stranger" {
  var bench = with_players(0x3100, 0x3200, 0x3100)
  updating = each(u16(0x3200), 0x3300)
  bench.report(:claimed_screen(updating))
  _ = bench.wait(1s)
  bench.report(:rerouted(updating))
  expect bench.wait(1m) == back_to(0x3100)
}

test "a switch that changes just after the viewer's choice is switched back" {
  var bench = with_players(0x3100, 0x3200, streamer.place)
  bench.watch(0x3100)
  bench.report(:rerouted(0x3200))
  expect bench.wait(1m) == back_to(0x3100)
}

test "a switch that isn't on the way to the source changes nothing" {
  source = each(streamer.place, 0, 0x3300)
  var bench = with_players(0x3110, 0x3120, source)
  bench.report(:rerouted(each(0x3120, 0x4100, 0x4000)))
  expect bench.wait(1m) == back_to(source)
}

test "the streamer stays the choice when the switch beside it changes" {
  var bench = with_players(0x3100, 0x3200, streamer.place)
  bench.report(:rerouted(0x3200))
  expect bench.wait(1m) == back_to(streamer.place)
}

type Manner = unannounced | silent | answering
type Digit = u16 where 1 <= it <= 15
type Depth = Int where 2 <= it <= 4
type HubPick = Int where 0 <= it <= 2

// Returns the place that's reached through these inputs, from the television's outward.
fn place_of(inputs: [Digit]) -> u16 {
  var place: u16 = 0
  for cable in 0..4 { place = place * 16 + (inputs.get(cable) else 0) }
  place
}

// Lets three minutes pass, in which these devices say that they're on, and returns what's sent.
fn run_answering(edit bench: Bench, answering: [u8]) -> List<Command> {
  bench.run(3m, (edit running, command) => {
    if command is :ask_power(address) and answering.has(address) { running.answer(address, :on) }
  }, :relaxed)
}

test "any hub on the way stays where it's put, unless it's following an update" (
  inputs: [Digit; 4],
  depth: Depth,
  manners: [Manner; 3],
  pick: HubPick,
  new_input: Digit,
  is_new_box_announced: Bool,
  is_update: Bool,
  is_hub_chosen: Bool,
) {
  switched = pick % (depth - 1)
  source = place_of(inputs[..depth])
  target = place_of(inputs[..=switched] + [new_input])
  if new_input == inputs[switched + 1] or source == 0xFFFF or target == 0xFFFF { return }

  var bench = Bench.empty(), answering: List<u8> = [first.address, second.address]
  bench.announce(first.at(source))
  if is_new_box_announced { bench.announce(second.at(target)) }
  for at in 0..depth - 1 {
    if manners[at] != :unannounced {
      bench.announce(Box { ..hub, address: u8(at + 1), place: place_of(inputs[..=at]) })
    }

    if manners[at] == :answering { answering.push(u8(at + 1)) }
  }

  bench.report(:chose(if is_hub_chosen { place_of(inputs[..=switched]) } else { source }))
  _ = run_answering(edit bench, answering)
  if is_update { bench.report(:claimed_screen(target)) }
  _ = bench.wait(1s)
  bench.report(:rerouted(target))

  routes = run_answering(edit bench, answering).filter(command => command is :route(_))
  if is_update and is_hub_chosen {
    expect routes.is_empty()
  } else {
    expect routes == [:route(if is_update { source } else { target })]
  }
}
