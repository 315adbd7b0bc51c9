// Claims from the box that's already chosen.

import /src/messages { Command }
import ./helpers/bench {
  Bench, bar, bar_input, bar_place, console, console_place, streamer, streamer_place,
}

const console_brought_up = [
  :show_input(2),
  :power_on(bar),
  bar_input(1),
  :route(console_place),
  :send_sound(console_place),
]

fn watching(source: u16) -> Bench {
  var room = Bench.new(:toggle)
  room.watch(source)
  _ = room.wait(2m)
  room
}

// Returns a room in which the console and then the sound bar went off, ten minutes apart.
fn gone_dark(source: u16 = console_place) -> Bench {
  var room = watching(source)
  for address in [console, bar] {
    room.answer(address, :standby)
    _ = room.wait(10m)
  }

  room
}

fn ask_and_claim(edit room: Bench, address: u8 = console, place: u16 = console_place) {
  room.report(:asked_for_television(address))
  room.report(:claimed_screen(place))
}

// How the devices behave. The console is on.
data Habits {
  is_bar_on: Bool = false,
  // How long the console takes to answer a route by asking for the television and claiming.
  answers_after: Duration? = none,
  // Someone presses the console's keys all the while.
  is_played: Bool = false,
}

// Lets time pass, and returns what's sent meanwhile, apart from questions.
fn run(edit room: Bench, duration: Duration, habits: Habits = Habits {}) -> List<Command> {
  var sent = List<Command>(), answers = List<Duration>(), is_bar_on = habits.is_bar_on
  for _ in 0..duration / 250ms {
    for command in room.commands() {
      if command is :ask_power(address) {
        room.answer(address, if address == bar and not is_bar_on { :standby } else { :on })
        continue
      }

      sent.push(command)
      if command == :power_on(bar) { is_bar_on = true }
      if command is :route(_) and habits.answers_after is some(delay) {
        answers.push(room.now + delay)
      }
    }

    room.now += 250ms
    if habits.is_played { room.report(:pressed_on(console)) }
    if answers.any(due => due <= room.now) { ask_and_claim(edit room) }
    answers.retain(due => due > room.now)
  }

  sent
}

fn is_console_trusted(room: Bench) -> Bool { room.director.devices()[2].is_trusted }

test "the chosen console is brought up when it's turned back on" {
  var room = gone_dark()
  if each(true, false) { room.report(:pressed_on(console)) }
  ask_and_claim(edit room)
  expect room.wait(1s) == [:show_input(2), :power_on(bar)]
  room.answer(bar, :on)
  expect room.wait(1m) == console_brought_up[2..] and room.director.status() == :watching
}

test "a sound bar that went off without a word is checked and woken" {
  var room = watching(console_place)
  _ = room.wait(20m)
  if each(true, false) { room.report(:pressed_on(console)) }
  ask_and_claim(edit room)
  expect room.commands() == [:show_input(2), :ask_power(bar)]
  room.answer(bar, :standby)
  expect room.commands() == [:power_on(bar)]
  room.answer(bar, :on)
  expect room.wait(1m) == console_brought_up[2..] and room.director.status() == :watching
}

test "a console behind the chosen sound bar is brought up when it's turned on" {
  var room = gone_dark(bar_place)
  if each(true, false) { room.report(:pressed_on(console)) }
  ask_and_claim(edit room)
  expect run(edit room, 1m) == console_brought_up and room.director.status() == :watching
}

test "the chosen console wakes nothing for an update, even if it answers the route" {
  var room = gone_dark()
  if each(true, false) { room.answer(console, :on) } else { room.report(:claimed_screen(0x2100)) }
  habits = Habits { answers_after: each(none, some(1s), some(10s)) }
  expect run(edit room, 5m, habits) == [:route(console_place)]
  expect room.director.status() == :stalled(bar_place)
}

test "a press of the chosen console counts if it's reported just after the claim" {
  var room = gone_dark()
  room.report(:claimed_screen(console_place))
  _ = run(edit room, 3s, Habits { answers_after: each(none, some(1s)) })
  room.report(:pressed_on(console))
  expect run(edit room, 1m) == console_brought_up
}

test "the chosen console isn't taken to be set off by its own start" {
  var room = gone_dark()
  if each(true, false) {
    room.report(:left(console))
    room.announce(console, console_place, :toggle)
  } else {
    room.answer(console, :on)
  }

  _ = run(edit room, each(0s, 3s))
  ask_and_claim(edit room)
  expect run(edit room, 1m) == console_brought_up
}

test "a sound bar that's off stays off for a box that isn't behind it, unless that was off too" {
  var room = watching(streamer_place)
  off_at = each("never", "before the bar", "after the bar")
  if off_at == "before the bar" { room.answer(streamer, :standby) }
  room.answer(bar, :standby)
  if off_at == "after the bar" { room.answer(streamer, :standby) }
  _ = room.wait(1m)
  if each(true, false) { room.answer(streamer, :on) }
  room.report(:pressed_on(streamer))
  ask_and_claim(edit room, streamer, streamer_place)

  sound = if off_at == "never" { List<Command>() } else { [:power_on(bar), :send_sound(0x1000)] }
  expect run(edit room, 1m) == [:show_input(1), :route(streamer_place)] + sound
  room.report(:pressed_volume(:up))
  expect room.commands()
    == [if off_at == "never" { :television_volume(:up) } else { :bar_volume(:up) }]
}

test "a sound bar that was left off stays off, though the box was asleep when it was chosen" {
  var room = Bench.new()
  room.report(:chose(streamer_place))
  _ = room.commands()
  room.answer(streamer, :standby)
  _ = run(edit room, 2m)
  room.answer(bar, :standby)
  is_off_the_wire = each(true, false)
  if is_off_the_wire { room.report(:left(bar)) }

  for _ in 0..2 {
    room.report(:pressed_on(streamer))
    ask_and_claim(edit room, streamer, streamer_place)
    if is_off_the_wire { room.announce(bar, bar_place) }
    expect run(edit room, 2m) == [:show_input(1), :route(streamer_place)]
  }
}

test "a console that answers each route starts no endless exchange" {
  var room = gone_dark()
  if each(true, false) { room.report(:pressed_on(console)) }
  ask_and_claim(edit room)
  habits = Habits { answers_after: each(0s, 4s, 12s, 80s), is_played: each(true, false) }
  expect 1 <= run(edit room, 5m, habits).count(command => command is :route(_)) <= 2
  expect room.director.status() == :watching and is_console_trusted(room)

  // A route that was left out isn't owed, or its answer would wake the sound bar again.
  room.answer(bar, :standby)
  expect run(edit room, 1m, habits).is_empty()
}

test "a route that was left out is sent once the sound bar has gone off and come back" {
  var room = gone_dark()
  ask_and_claim(edit room)
  habits = Habits { answers_after: 12s }
  expect run(edit room, 5m, habits).count(command => command is :route(_)) == 2
  room.answer(bar, :standby)
  room.answer(bar, :on)
  expect room.commands().has(:route(console_place))
}

test "an answer to a route doesn't cost a console its trust" {
  var room = watching(console_place)
  if each(true, false) {
    room.report(:chose(console_place))
  } else {
    room.report(:claimed_screen(0x1000))
  }

  _ = run(edit room, 25s, Habits { is_bar_on: true, answers_after: each(1s, 15s) })
  if each(true, false) { room.answer(console, :standby) } else { room.report(:chose(0)) }
  expect is_console_trusted(room)
}

test "the chosen console is caught out like any other, whatever it claims afterward" {
  var room = gone_dark()
  ask_and_claim(edit room)
  is_overruled = each(true, false)
  _ = run(edit room, if is_overruled { 20s } else { 5m }, Habits { answers_after: 1s })
  room.report(:claimed_screen(console_place))
  if is_overruled { room.report(:chose(0)) } else { room.answer(console, :standby) }
  expect not is_console_trusted(room)
}

test "a chosen console that isn't trusted wakes nothing, until the viewer overrules that" {
  var room = gone_dark()
  ask_and_claim(edit room)
  _ = run(edit room, 5m)
  for address in [console, bar] { room.answer(address, :standby) }
  _ = room.wait(10m)

  ask_and_claim(edit room)
  expect run(edit room, 20s, Habits { answers_after: 1s }) == [:route(console_place)]
  room.report(:chose(console_place))
  expect is_console_trusted(room)
}

test "a console that's turned off and on in quick succession gets its picture each time" {
  var room = watching(console_place)
  for _ in 0..4 {
    room.report(:pressed_on(console))
    ask_and_claim(edit room)
    sent = run(edit room, 20s)
    expect sent.has(:power_on(bar)) and sent.has(bar_input(1))
    expect room.director.status() == :watching
  }
}

test "an answer to a route doesn't cancel the press of another box" {
  var room = watching(console_place)
  room.report(:pressed_on(console))
  room.report(:claimed_screen(streamer_place))
  _ = run(edit room, 3s, Habits { is_bar_on: true, answers_after: 1s })
  room.report(:pressed_on(streamer))
  expect room.wait(0s) == [:show_input(1), :route(streamer_place)]
}

test "of the chosen console and a slower box, the one that was pressed last keeps the screen" {
  var room = gone_dark()
  presses = each([console, streamer], [streamer, console])
  gap = each(0s, 1s)
  for address in presses {
    room.report(:pressed_on(address))
    _ = room.wait(gap)
  }

  ask_and_claim(edit room)
  _ = run(edit room, 12s)
  ask_and_claim(edit room, streamer, streamer_place)
  expect room.commands()[0] == :show_input(if presses[1] == streamer or gap == 0s { 1 } else { 2 })
}

test "a press that has won the screen doesn't back an update after the console has slept again" {
  var room = gone_dark()
  room.report(:pressed_on(console))
  ask_and_claim(edit room)
  _ = run(edit room, 20s)
  for address in [console, bar] { room.answer(address, :standby) }
  _ = room.wait(20s)

  is_person = each(true, false)
  if is_person { room.report(:asked_for_television(console)) }
  room.report(:claimed_screen(console_place))
  expect run(edit room, 1m).has(:power_on(bar)) == is_person
}

test "a chosen console that's restarted doesn't take the screen back from a later choice" {
  var room = watching(console_place)
  room.report(:claimed_screen(console_place))
  room.report(:pressed_on(console))
  room.answer(console, :standby)
  room.watch(streamer_place)
  _ = room.wait(20s)
  ask_and_claim(edit room)
  expect room.commands()[0] == :show_input(1)
}
