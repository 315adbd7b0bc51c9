import ./helpers/bench {
  Bench, after_the_bar, bar, console, console_place, streamer, streamer_place,
}

// Whether the console's wake has been timed, and how long its toggles are then held.
table Timing | hold: Duration {
  untimed    | 90s
  timed      | 20s
}

// Returns a room whose console has only a toggle, with the television off.
fn with_console(timing: Timing) -> Bench {
  var room = Bench.new(:toggle)
  if timing == :untimed { return room }
  room.report(:chose(console_place))
  expect toggles_within(edit room, 2s) == 1
  room.settle()
  room.report(:turned_off)
  _ = room.wait(2m)
  room
}

// Returns a room whose console has just been asked about its power.
fn just_asked(timing: Timing = :untimed) -> Bench {
  var room = with_console(timing)
  room.report(:chose(console_place))
  room.answer(bar, :on)
  expect room.commands()[2..] == after_the_bar
  room
}

fn just_toggled(timing: Timing = :untimed) -> Bench {
  var room = just_asked(timing)
  room.answer(console, :standby)
  expect room.commands() == [:toggle_power(console)]
  room
}

// Has the console at `address` answer each question with "standby", and counts its toggles.
fn toggles_within(edit room: Bench, duration: Duration, address: u8 = console) -> Int {
  var toggles = 0
  for _ in 0..duration / 250ms {
    room.now += 250ms
    for command in room.commands() {
      if command == :ask_power(address) { room.answer(address, :standby) }
      if command == :ask_power(bar) { room.answer(bar, :on) }
      if command == :toggle_power(address) { toggles += 1 }
    }
  }

  toggles
}

test "a console is only toggled when it says that it's in standby" {
  var room = just_asked()
  if each(true, false) { room.answer(console, each(:on, :turning_on, :turning_off)) }
  expect not room.wait(2m).has(:toggle_power(console))
}

test "a console that goes silent isn't toggled again" {
  var room = just_toggled()
  expect not room.wait(2m).has(:toggle_power(console))
}

test "a lost toggle is repeated once the console has had time to start, three times at most" {
  timing = each(Timing.all)
  var room = just_toggled(timing)
  expect toggles_within(edit room, timing.hold) == 0
  expect toggles_within(edit room, 2s) == 1
  expect toggles_within(edit room, 5m) == 1
}

test "pressing the button again doesn't toggle a console that's starting" {
  timing = each(Timing.all)
  var room = just_toggled(timing)
  room.report(:chose(each(console_place, streamer_place)))
  _ = room.wait(1s)
  room.report(:chose(console_place))
  expect toggles_within(edit room, timing.hold - 2s) == 0
}

test "a late answer to a question from before the hold ended isn't a check" {
  timing = each(Timing.all)
  var room = just_toggled(timing)
  expect toggles_within(edit room, timing.hold - 1s) == 0
  _ = room.wait(4s)
  room.answer(console, :standby)
  expect not room.commands().has(:toggle_power(console))
}

test "an answer that waited too long for the wire isn't a check" {
  var room = just_asked()
  room.answer(console, :standby)
  room.now += 3s
  expect room.commands() == [:ask_power(console)]
}

test "a console that comes back under another name as it starts isn't toggled again" {
  timing = each(Timing.all)
  var room = just_toggled(timing)
  (address, place) = (each(console, 11), each(console_place, 0x2200))
  room.report(:left(console))
  room.announce(address, place, :toggle)
  room.report(:chose(place))
  expect toggles_within(edit room, timing.hold - 1s, address) == 0
  expect toggles_within(edit room, 3s, address) == 1
}

test "a console that woke by itself just as it was toggled is turned back on" {
  timing = each(Timing.all)
  var room = just_toggled(timing)
  room.report(:claimed_screen(console_place))
  expect toggles_within(edit room, timing.hold + 2s) == 1
}

test "a console that asks for the television just as it's checked isn't toggled as it starts" {
  timing = each(Timing.all)
  var room = just_asked(timing)
  is_request_first = each(true, false)
  if is_request_first { room.report(:asked_for_television(console)) }
  room.answer(console, :standby)
  if not is_request_first { room.report(:asked_for_television(console)) }
  expect toggles_within(edit room, timing.hold - 1s) == 0
  expect toggles_within(edit room, 3s) == 1
}

test "a console that asks for the television and then says it's on can soon be toggled back on" {
  var room = Bench.new(:toggle)
  room.watch(console_place)
  room.report(:asked_for_television(console))
  room.watch(console_place)

  // Until then, "standby" could be the answer to the question that its "on" overtook.
  _ = room.wait(7s)
  room.answer(console, :standby)
  room.report(:chose(console_place))
  expect toggles_within(edit room, 2s) == 1
}

test "a console that went off without a word isn't toggled as it starts again" {
  timing = each(Timing.all)
  var room = with_console(timing)
  room.watch(console_place)
  room.watch(streamer_place)
  _ = room.wait(2m)
  room.report(:asked_for_television(console))
  room.report(:chose(console_place))
  expect toggles_within(edit room, timing.hold - 1s) == 0
  expect toggles_within(edit room, 3s) == 1
}

test "a timed console that's back on the wire isn't held for an untimed box that left" {
  var room = with_console(:timed)
  room.announce(streamer, streamer_place, :toggle)
  room.report(:pressed_on(streamer))
  for address in [streamer, console] { room.report(:left(address)) }

  // With another address, it may be that box.
  address = each(console, 11)
  hold = if address == console { 20s } else { 90s }
  room.announce(address, console_place, :toggle)
  room.report(:chose(console_place))
  expect toggles_within(edit room, hold - 1s, address) == 0
  expect toggles_within(edit room, 3s, address) == 1
}

test "the last \"power on\" for an untimed console only waits 20 s after a press" {
  var room = Bench.new(:discrete), tries = 0
  room.report(:pressed_on(console))
  room.report(:chose(console_place))
  while room.now < 22s {
    for command in room.commands() {
      if command is :ask_power(to) {
        room.answer(to, if to == bar { :on } else { :standby })
      }

      if command == :power_on(console) { tries += 1 }
    }

    if room.now < 20s { expect tries <= 3 }
    room.now += 250ms
  }

  expect tries == 4
}
