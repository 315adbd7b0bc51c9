import ./bench { Bench, after_the_bar, bar, console, console_place, streamer_place }

// Returns a room whose console has only a toggle, and has just been asked about its power.
fn just_asked() -> Bench {
  var room = Bench.new(:toggle)
  room.report(:chose(console_place))
  room.answer(bar, :on)
  expect room.commands()[2..] == after_the_bar
  room
}

fn just_toggled() -> Bench {
  var room = just_asked()
  room.answer(console, :standby)
  expect room.commands() == [:toggle_power(console)]
  room
}

// Has the console at `address` answer each question with "standby", and counts its toggles.
fn toggles_within(edit room: Bench, duration: Duration, address: u8 = console) -> Int {
  var toggles = 0
  for _ in 0..duration / 250ms {
    room.now += 250ms
    for command in room.commands() {
      if command == :ask_power(address) { room.answer(address, :standby) }
      if command == :ask_power(bar) { room.answer(bar, :on) }
      if command == :toggle_power(address) { toggles += 1 }
    }
  }

  toggles
}

test "a console is only toggled when it says that it's in standby" {
  var room = just_asked()
  if each(true, false) { room.answer(console, each(:on, :turning_on, :turning_off)) }
  expect not room.wait(2m).has(:toggle_power(console))
}

test "a console that goes silent isn't toggled again" {
  var room = just_toggled()
  expect not room.wait(2m).has(:toggle_power(console))
}

test "a lost toggle is repeated once the console has had time to start, three times at most" {
  var room = just_toggled()
  expect toggles_within(edit room, 20s) == 0
  expect toggles_within(edit room, 2s) == 1
  expect toggles_within(edit room, 5m) == 1
}

test "pressing the button again doesn't toggle a console that's starting" {
  var room = just_toggled()
  room.report(:chose(each(console_place, streamer_place)))
  _ = room.wait(1s)
  room.report(:chose(console_place))
  expect toggles_within(edit room, 18s) == 0
}

test "a late answer to a question from before the hold ended isn't a check" {
  var room = just_toggled()
  expect toggles_within(edit room, 19s) == 0
  _ = room.wait(4s)
  room.answer(console, :standby)
  expect not room.commands().has(:toggle_power(console))
}

test "an answer that waited too long for the wire isn't a check" {
  var room = just_asked()
  room.answer(console, :standby)
  room.now += 3s
  expect room.commands() == [:ask_power(console)]
}

test "a console that comes back under another name as it starts isn't toggled again" {
  var room = just_toggled()
  (address, place) = (each(console, 11), each(console_place, 0x2200))
  room.report(:left(console))
  room.announce(address, place, :toggle)
  room.report(:chose(place))
  expect toggles_within(edit room, 19s, address) == 0
  expect toggles_within(edit room, 3s, address) == 1
}

test "a console that woke by itself just as it was toggled is turned back on" {
  var room = just_toggled()
  room.report(:claimed_screen(console_place))
  expect toggles_within(edit room, 22s) == 1
}

test "a console that asks for the television just as it's checked isn't toggled as it starts" {
  var room = just_asked()
  is_request_first = each(true, false)
  if is_request_first { room.report(:asked_for_television(console)) }
  room.answer(console, :standby)
  if not is_request_first { room.report(:asked_for_television(console)) }
  expect toggles_within(edit room, 19s) == 0
  expect toggles_within(edit room, 3s) == 1
}

test "a console that asks for the television and then says it's on can soon be toggled back on" {
  var room = Bench.new(:toggle)
  room.watch(console_place)
  room.report(:asked_for_television(console))
  room.watch(console_place)
  room.answer(console, :standby)
  room.report(:chose(console_place))
  expect toggles_within(edit room, 2s) == 1
}

test "a console that went off without a word isn't toggled as it starts again" {
  var room = Bench.new(:toggle)
  room.watch(console_place)
  room.watch(streamer_place)
  _ = room.wait(2m)
  room.report(:asked_for_television(console))
  room.report(:chose(console_place))
  expect toggles_within(edit room, 19s) == 0
  expect toggles_within(edit room, 3s) == 1
}
