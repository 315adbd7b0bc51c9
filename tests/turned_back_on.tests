// Claims from the box that's already chosen.

import /src/messages { Command }
import ./helpers/bench {
  Bench, bar, bar_input, bar_place, console, console_place, streamer, streamer_place,
}

const console_brought_up = [
  :show_input(2),
  :power_on(bar),
  bar_input(1),
  :route(console_place),
  :send_sound(console_place),
]

fn watching(source: u16) -> Bench {
  var bench = Bench.new(:toggle)
  bench.watch(source)
  _ = bench.wait(2m)
  bench
}

// Returns a bench in which the console and then the sound bar went off, ten minutes apart.
fn gone_dark(source: u16 = console_place) -> Bench {
  var bench = watching(source)
  for address in [console, bar] {
    bench.answer(address, :standby)
    _ = bench.wait(10m)
  }

  bench
}

fn ask_and_claim(edit bench: Bench, address: u8 = console, place: u16 = console_place) {
  bench.report(:asked_for_television(address))
  bench.report(:claimed_screen(place))
}

// How the devices behave. The console is on.
data Habits {
  is_bar_on: Bool = false,
  // How long the console takes to answer a route by asking for the television and claiming.
  answers_after: Duration? = none,
  // Someone presses the console's keys all the while.
  is_played: Bool = false,
}

// Lets time pass, and returns what's sent meanwhile, apart from questions.
fn run(edit bench: Bench, duration: Duration, habits: Habits = Habits {}) -> List<Command> {
  var sent = List<Command>(), answers = List<Duration>(), is_bar_on = habits.is_bar_on
  for _ in 0..duration / 250ms {
    for command in bench.commands() {
      if command is :ask_power(address) {
        bench.answer(address, if address == bar and not is_bar_on { :standby } else { :on })
        continue
      }

      sent.push(command)
      if command == :power_on(bar) { is_bar_on = true }
      if command is :route(_) and habits.answers_after is some(delay) {
        answers.push(bench.now + delay)
      }
    }

    bench.now += 250ms
    if habits.is_played { bench.report(:pressed_on(console)) }
    if answers.any(due => due <= bench.now) { ask_and_claim(edit bench) }
    answers.retain(due => due > bench.now)
  }

  sent
}

fn is_console_trusted(bench: Bench) -> Bool { bench.director.devices()[2].is_trusted }

test "the chosen console is brought up when it's turned back on" {
  var bench = gone_dark()
  if each(true, false) { bench.report(:pressed_on(console)) }
  ask_and_claim(edit bench)
  expect bench.wait(1s) == [:show_input(2), :power_on(bar)]
  bench.answer(bar, :on)
  expect bench.wait(1m) == console_brought_up[2..] and bench.director.status() == :watching
}

test "a sound bar that went off without a word is checked and woken" {
  var bench = watching(console_place)
  _ = bench.wait(20m)
  if each(true, false) { bench.report(:pressed_on(console)) }
  ask_and_claim(edit bench)
  expect bench.commands() == [:show_input(2), :ask_power(bar)]
  bench.answer(bar, :standby)
  expect bench.commands() == [:power_on(bar)]
  bench.answer(bar, :on)
  expect bench.wait(1m) == console_brought_up[2..] and bench.director.status() == :watching
}

test "a console behind the chosen sound bar is brought up when it's turned on" {
  var bench = gone_dark(bar_place)
  if each(true, false) { bench.report(:pressed_on(console)) }
  ask_and_claim(edit bench)
  expect run(edit bench, 1m) == console_brought_up and bench.director.status() == :watching
}

test "the chosen console wakes nothing for an update, even if it answers the route" {
  var bench = gone_dark()
  if each(true, false) { bench.answer(console, :on) } else { bench.report(:claimed_screen(0x2100)) }
  habits = Habits { answers_after: each(none, some(1s), some(10s)) }
  expect run(edit bench, 5m, habits) == [:route(console_place)]
  expect bench.director.status() == :stalled(bar_place)
}

test "a press of the chosen console counts if it's reported just after the claim" {
  var bench = gone_dark()
  bench.report(:claimed_screen(console_place))
  _ = run(edit bench, 3s, Habits { answers_after: each(none, some(1s)) })
  bench.report(:pressed_on(console))
  expect run(edit bench, 1m) == console_brought_up
}

test "the chosen console isn't taken to be set off by its own start" {
  var bench = gone_dark()
  if each(true, false) {
    bench.report(:left(console))
    bench.announce(console, console_place, :toggle)
  } else {
    bench.answer(console, :on)
  }

  _ = run(edit bench, each(0s, 3s))
  ask_and_claim(edit bench)
  expect run(edit bench, 1m) == console_brought_up
}

test "a sound bar that's off stays off for a box that isn't behind it, unless that was off too" {
  var bench = watching(streamer_place)
  off_at = each("never", "before the bar", "after the bar")
  if off_at == "before the bar" { bench.answer(streamer, :standby) }
  bench.answer(bar, :standby)
  if off_at == "after the bar" { bench.answer(streamer, :standby) }
  _ = bench.wait(1m)
  if each(true, false) { bench.answer(streamer, :on) }
  bench.report(:pressed_on(streamer))
  ask_and_claim(edit bench, streamer, streamer_place)

  sound = if off_at == "never" { List<Command>() } else { [:power_on(bar), :send_sound(0x1000)] }
  expect run(edit bench, 1m) == [:show_input(1), :route(streamer_place)] + sound
  bench.report(:pressed_volume(:up))
  expect bench.commands()
    == [if off_at == "never" { :television_volume(:up) } else { :bar_volume(:up) }]
}

test "a sound bar that was left off stays off, though the box was asleep when it was chosen" {
  var bench = Bench.new()
  bench.report(:chose(streamer_place))
  _ = bench.commands()
  bench.answer(streamer, :standby)
  _ = run(edit bench, 2m)
  bench.answer(bar, :standby)
  is_off_the_wire = each(true, false)
  if is_off_the_wire { bench.report(:left(bar)) }

  for _ in 0..2 {
    bench.report(:pressed_on(streamer))
    ask_and_claim(edit bench, streamer, streamer_place)
    if is_off_the_wire { bench.announce(bar, bar_place) }
    expect run(edit bench, 2m) == [:show_input(1), :route(streamer_place)]
  }
}

test "a console that answers each route starts no endless exchange" {
  var bench = gone_dark()
  if each(true, false) { bench.report(:pressed_on(console)) }
  ask_and_claim(edit bench)
  habits = Habits { answers_after: each(0s, 4s, 12s, 80s), is_played: each(true, false) }
  expect 1 <= run(edit bench, 5m, habits).count(command => command is :route(_)) <= 2
  expect bench.director.status() == :watching and is_console_trusted(bench)

  // A route that was left out isn't owed, or its answer would wake the sound bar again.
  bench.answer(bar, :standby)
  expect run(edit bench, 1m, habits).is_empty()
}

test "a route that was left out is sent once the sound bar has gone off and come back" {
  var bench = gone_dark()
  ask_and_claim(edit bench)
  habits = Habits { answers_after: 12s }
  expect run(edit bench, 5m, habits).count(command => command is :route(_)) == 2
  bench.answer(bar, :standby)
  bench.answer(bar, :on)
  expect bench.commands().has(:route(console_place))
}

test "an answer to a route doesn't cost a console its trust" {
  var bench = watching(console_place)
  if each(true, false) {
    bench.report(:chose(console_place))
  } else {
    bench.report(:claimed_screen(0x1000))
  }

  _ = run(edit bench, 25s, Habits { is_bar_on: true, answers_after: each(1s, 15s) })
  if each(true, false) { bench.answer(console, :standby) } else { bench.report(:chose(0)) }
  expect is_console_trusted(bench)
}

test "the chosen console is caught out like any other, whatever it claims afterward" {
  var bench = gone_dark()
  ask_and_claim(edit bench)
  is_overruled = each(true, false)
  _ = run(edit bench, if is_overruled { 20s } else { 5m }, Habits { answers_after: 1s })
  bench.report(:claimed_screen(console_place))
  if is_overruled { bench.report(:chose(0)) } else { bench.answer(console, :standby) }
  expect not is_console_trusted(bench)
}

test "a chosen console that isn't trusted wakes nothing, until the viewer overrules that" {
  var bench = gone_dark()
  ask_and_claim(edit bench)
  _ = run(edit bench, 5m)
  for address in [console, bar] { bench.answer(address, :standby) }
  _ = bench.wait(10m)

  ask_and_claim(edit bench)
  expect run(edit bench, 20s, Habits { answers_after: 1s }) == [:route(console_place)]
  bench.report(:chose(console_place))
  expect is_console_trusted(bench)
}

test "a console that's turned off and on in quick succession gets its picture each time" {
  var bench = watching(console_place)
  for _ in 0..4 {
    bench.report(:pressed_on(console))
    ask_and_claim(edit bench)
    sent = run(edit bench, 20s)
    expect sent.has(:power_on(bar)) and sent.has(bar_input(1))
    expect bench.director.status() == :watching
  }
}

test "an answer to a route doesn't cancel the press of another box" {
  var bench = watching(console_place)
  bench.report(:pressed_on(console))
  bench.report(:claimed_screen(streamer_place))
  _ = run(edit bench, 3s, Habits { is_bar_on: true, answers_after: 1s })
  bench.report(:pressed_on(streamer))
  expect bench.wait(0s) == [:show_input(1), :route(streamer_place)]
}

test "of the chosen console and a slower box, the one that was pressed last keeps the screen" {
  var bench = gone_dark()
  presses = each([console, streamer], [streamer, console])
  gap = each(0s, 1s)
  for address in presses {
    bench.report(:pressed_on(address))
    _ = bench.wait(gap)
  }

  ask_and_claim(edit bench)
  _ = run(edit bench, 12s)
  ask_and_claim(edit bench, streamer, streamer_place)
  expect bench.commands()[0] == :show_input(if presses[1] == streamer or gap == 0s { 1 } else { 2 })
}

test "a press that has won the screen doesn't back an update after the console has slept again" {
  var bench = gone_dark()
  bench.report(:pressed_on(console))
  ask_and_claim(edit bench)
  _ = run(edit bench, 20s)
  for address in [console, bar] { bench.answer(address, :standby) }
  _ = bench.wait(20s)

  is_person = each(true, false)
  if is_person { bench.report(:asked_for_television(console)) }
  bench.report(:claimed_screen(console_place))
  expect run(edit bench, 1m).has(:power_on(bar)) == is_person
}

test "a chosen console that's restarted doesn't take the screen back from a later choice" {
  var bench = watching(console_place)
  bench.report(:claimed_screen(console_place))
  bench.report(:pressed_on(console))
  bench.answer(console, :standby)
  bench.watch(streamer_place)
  _ = bench.wait(20s)
  ask_and_claim(edit bench)
  expect bench.commands()[0] == :show_input(1)
}
