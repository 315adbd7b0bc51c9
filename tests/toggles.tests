// Waking a box that has only a toggle, without turning it off.

import ./helpers/bench { Bench, after_the_bar }
import ./helpers/boxes { Box, bar, console, streamer }
import ./helpers/room { Quirks, Room }
import ./helpers/usual_room { watching }

// Whether the console's wake has been timed, and how long its toggles are then held.
table Timing | hold: Duration {
  untimed    | 90s
  timed      | 20s
}

// Returns a bench whose console has only a toggle, with the television off.
fn with_console(timing: Timing) -> Bench {
  var bench = Bench.new(:toggle)
  if timing == :untimed { return bench }
  bench.report(:chose(console.place))
  expect toggles_within(edit bench, 2s) == 1
  bench.settle()
  bench.report(:turned_off)
  _ = bench.wait(2m)
  bench
}

// Returns a bench whose console has just been asked about its power.
fn just_asked(timing: Timing = :untimed) -> Bench {
  var bench = with_console(timing)
  bench.report(:chose(console.place))
  bench.answer(bar.address, :on)
  expect bench.commands()[2..] == after_the_bar
  bench
}

fn just_toggled(timing: Timing = :untimed) -> Bench {
  var bench = just_asked(timing)
  bench.answer(console.address, :standby)
  expect bench.commands() == [:toggle_power(console.address)]
  bench
}

// Has the console at `address` answer each question with "standby", and counts its toggles.
fn toggles_within(edit bench: Bench, duration: Duration, address: u8 = console.address) -> Int {
  sent = bench.run(duration, (edit running, command) => {
    if command == :ask_power(address) { running.answer(address, :standby) }
    if command == :ask_power(bar.address) { running.answer(bar.address, :on) }
  })

  sent.count(command => command == :toggle_power(address))
}

test "a console is only toggled when it says that it's in standby" {
  var bench = just_asked()
  if each(true, false) {
    bench.answer(console.address, each(:on, :turning_on, :turning_off))
  }

  expect not bench.wait(2m).has(:toggle_power(console.address))
}

test "a console that goes silent isn't toggled again" {
  var bench = just_toggled()
  expect not bench.wait(2m).has(:toggle_power(console.address))
}

test "a lost toggle is repeated once the console has had time to start, three times at most" {
  timing = each(Timing.all)
  var bench = just_toggled(timing)
  expect toggles_within(edit bench, timing.hold) == 0
  expect toggles_within(edit bench, 2s) == 1
  expect toggles_within(edit bench, 5m) == 1
}

test "pressing the button again doesn't toggle a console that's starting" {
  timing = each(Timing.all)
  var bench = just_toggled(timing)
  bench.report(:chose(each(console.place, streamer.place)))
  _ = bench.wait(1s)
  bench.report(:chose(console.place))
  expect toggles_within(edit bench, timing.hold - 2s) == 0
}

test "a late answer to a question from before the hold ended isn't a check" {
  timing = each(Timing.all)
  var bench = just_toggled(timing)
  expect toggles_within(edit bench, timing.hold - 1s) == 0
  _ = bench.wait(4s)
  bench.answer(console.address, :standby)
  expect not bench.commands().has(:toggle_power(console.address))
}

test "an answer that waited too long for the wire isn't a check" {
  var bench = just_asked()
  bench.answer(console.address, :standby)
  bench.now += 3s
  expect bench.commands() == [:ask_power(console.address)]
}

test "a console that comes back under another name as it starts isn't toggled again" {
  timing = each(Timing.all)
  var bench = just_toggled(timing)
  (address, place) = (each(console.address, 11), each(console.place, 0x2200))
  bench.report(:left(console.address))
  bench.announce(Box { ..console, address, place }, :toggle)
  bench.report(:chose(place))
  expect toggles_within(edit bench, timing.hold - 1s, address) == 0
  expect toggles_within(edit bench, 3s, address) == 1
}

test "a console that woke by itself just as it was toggled is turned back on" {
  timing = each(Timing.all)
  var bench = just_toggled(timing)
  bench.report(:claimed_screen(console.place))
  expect toggles_within(edit bench, timing.hold + 2s) == 1
}

test "a console that asks for the television just as it's checked isn't toggled as it starts" {
  timing = each(Timing.all)
  var bench = just_asked(timing)
  is_request_first = each(true, false)
  if is_request_first { bench.report(:asked_for_television(console.address)) }
  bench.answer(console.address, :standby)
  if not is_request_first { bench.report(:asked_for_television(console.address)) }
  expect toggles_within(edit bench, timing.hold - 1s) == 0
  expect toggles_within(edit bench, 3s) == 1
}

test "a console that asks for the television and then says it's on can soon be toggled back on" {
  var bench = Bench.new(:toggle)
  bench.watch(console.place)
  bench.report(:asked_for_television(console.address))
  bench.watch(console.place)

  // Until then, "standby" could be the answer to the question that its "on" overtook.
  _ = bench.wait(7s)
  bench.answer(console.address, :standby)
  bench.report(:chose(console.place))
  expect toggles_within(edit bench, 2s) == 1
}

test "a console that went off without a word isn't toggled as it starts again" {
  timing = each(Timing.all)
  var bench = with_console(timing)
  bench.watch(console.place)
  bench.watch(streamer.place)
  _ = bench.wait(2m)
  bench.report(:asked_for_television(console.address))
  bench.report(:chose(console.place))
  expect toggles_within(edit bench, timing.hold - 1s) == 0
  expect toggles_within(edit bench, 3s) == 1
}

test "a timed console that's back on the wire isn't held for an untimed box that left" {
  var bench = with_console(:timed)
  bench.announce(streamer, :toggle)
  bench.report(:pressed_on(streamer.address))
  for address in [streamer.address, console.address] { bench.report(:left(address)) }

  // With another address, it may be that box.
  address = each(console.address, 11)
  hold = if address == console.address { 20s } else { 90s }
  bench.announce(Box { ..console, address }, :toggle)
  bench.report(:chose(console.place))
  expect toggles_within(edit bench, hold - 1s, address) == 0
  expect toggles_within(edit bench, 3s, address) == 1
}

test "the last \"power on\" for an untimed console only waits 20 s after a press" {
  var bench = Bench.new(:discrete), tries = 0
  bench.report(:pressed_on(console.address))
  bench.report(:chose(console.place))
  _ = bench.run(21750ms, (edit running, command) => {
    if command is :ask_power(to) {
      running.answer(to, if to == bar.address { :on } else { :standby })
    }

    if command == :power_on(console.address) { tries += 1 }
    if running.now < 20s { expect tries <= 3 }
  })

  expect tries == 4
}

test "a console that someone has just pressed isn't toggled as it starts" {
  var bench = Bench.new(:toggle)
  bench.report(:pressed_on(console.address))
  bench.report(:chose(console.place))
  bench.answer(bar.address, :on)
  expect bench.commands().has(:ask_power(console.address))
  bench.answer(console.address, :standby)
  expect bench.commands().is_empty()
}

// Returns a room whose console says "standby" for as long as it takes to start. The room fails any
// test in which a toggle turns it off.
fn with_slow_console(start_time: Duration) -> Room {
  var room = usual_room.with_boxes([])
  room.unit(console).start_time = start_time
  room
}

fn Room.is_console_up(self) -> Bool { @shows(console.place) and @director.status() == :watching }

test "a console that takes 45 s to start is toggled once, and is timed" {
  var room = with_slow_console(45s)
  room.use_remote(console.place)
  room.pass(5m)
  expect room.unit(console).toggled_at.size == 1 and room.is_console_up()
  expect room.director.devices()[2].wake_time is some(time) and time >= 45s
}

test "a console that takes 45 s to start isn't toggled if I pressed it and then chose it" {
  var room = with_slow_console(45s)
  room.turn_on_by_hand(console)
  room.pass(2s)
  room.use_remote(console.place)
  room.pass(5m)
  expect room.unit(console).toggled_at.is_empty() and room.is_console_up()
}

test "a missed toggle is repeated after 90 s, and after 20 s once the console has been timed" {
  var room = with_slow_console(8s)
  for hold in [90s, 20s] {
    room.unit(console).toggles_to_miss = 1
    room.unit(console).toggled_at.clear()
    room.use_remote(console.place)
    room.pass(3m)
    times = room.unit(console).toggled_at
    expect times.size == 2 and hold <= times[1] - times[0] <= hold + 5s
    expect room.is_console_up()

    room.use_remote(none)
    room.pass(10m)
  }
}

type Seconds = Int where 0 <= it <= 90
type Move = choose | choose_streamer | turn_on_by_hand | reconnect
type Moves = List<(Move, Seconds)> where it.size <= 6

fn with_any_console(quirks: Quirks, seconds: Seconds) -> Room {
  var room = with_slow_console(seconds * 1s)
  room.unit(console).quirks = Quirks { ..quirks, has_only_toggle: true }
  room
}

test "however it's chosen and pressed, a console that starts within 90 s is never toggled off" (
  quirks: Quirks,
  start_seconds: Seconds,
  moves: Moves,
) {
  var room = with_any_console(quirks, start_seconds)

  // NOTES.md takes a claim that's heard over 90 s after a wake for a person's, and so for a choice.
  can_be_left = start_seconds * 1s + quirks.reply_tenths * 100ms < 90s
  for (move, pause) in moves {
    match move {
      :choose => room.use_remote(console.place)
      :choose_streamer => if can_be_left { room.use_remote(streamer.place) }
      :turn_on_by_hand => if room.unit(console).state == :asleep { room.turn_on_by_hand(console) }
      :reconnect => room.reconnect(console)
    }

    room.pass(pause * 1s)
  }

  room.use_remote(console.place)
  room.pass(3m)
  expect room.is_console_up() and room.unit(console).toggled_at.size <= 1
}

type Misses = Int where 0 <= it <= 2

test "one choice brings up a console that misses two toggles, whenever its keys are pressed" (
  quirks: Quirks,
  start_seconds: Seconds,
  misses: Misses,
  pressed_after: Seconds,
) {
  var room = with_any_console(quirks, start_seconds)
  room.unit(console).toggles_to_miss = misses
  room.use_remote(console.place)
  room.pass(pressed_after * 1s)

  // This key doesn't turn it on, but the library can't know that.
  if not room.unit(console).is_off_wire { room.report(:pressed_on(console.address)) }
  room.pass(8m)
  expect room.is_console_up() and room.unit(console).toggled_at.size == misses + 1
}

// Moves a box that's off the wire to this place, and has it announce itself there.
fn Room.plug_in(edit self, box: Box, place: u16) -> Box {
  moved = box.at(place)
  @unit(box).box = moved
  @announce(moved)
  moved
}

test "a slow console is toggled once, though it's plugged in where a quicker box was" {
  var room = watching(streamer.place, [])
  room.unit(console).start_time = 45s
  room.use_remote(none)
  room.pass(5m)
  for box in [streamer, console] { room.report(:left(box.address)) }
  moved = room.plug_in(console, streamer.place)
  is_swapped = each(true, false)
  if is_swapped {
    _ = room.plug_in(streamer, console.place)
  } else {
    room.units.retain(unit => unit.box != streamer)
  }

  room.pass(10m)
  room.use_remote(moved.place)
  room.pass(50s)
  expect room.unit(moved).toggled_at.size == 1 and room.director.status() == :watching
}
