// Claims from the box that's already chosen, as when it's turned back on.

import /src/messages { Command }
import ./helpers/bench { Bench, bar_input, without_questions }
import ./helpers/boxes { Box, bar, console, streamer }

const console_brought_up = [
  :show_input(2),
  :power_on(bar.address),
  bar_input(1),
  :route(console.place),
  :send_sound(console.place),
]

fn watching(source: u16) -> Bench {
  var bench = Bench.new(:toggle)
  bench.watch(source)
  _ = bench.wait(2m)
  bench
}

// Returns a bench in which the console and then the sound bar went off, ten minutes apart.
fn gone_dark(source: u16 = console.place) -> Bench {
  var bench = watching(source)
  for address in [console.address, bar.address] {
    bench.answer(address, :standby)
    _ = bench.wait(10m)
  }

  bench
}

fn ask_and_claim(edit bench: Bench, box: Box = console) {
  bench.report(:asked_for_television(box.address))
  bench.report(:claimed_screen(box.place))
}

// How the devices behave. The console is on.
data Habits {
  is_bar_on: Bool = false,
  // How long the console takes to answer a route by asking for the television and claiming.
  answers_after: Duration? = none,
  // Someone presses the console's keys all the while.
  is_played: Bool = false,
}

// Lets time pass, and returns what's sent meanwhile, apart from questions. An answer that's still
// on its way at the end is lost.
fn run_with_habits(
  edit bench: Bench,
  duration: Duration,
  habits: Habits = Habits {},
) -> List<Command> {
  if habits.is_played {
    for press in 1..=duration / 250ms {
      bench.report_after(press * 250ms, :pressed_on(console.address))
    }
  }

  var is_bar_on = habits.is_bar_on
  sent = bench.run(duration, (edit running, command) => {
    if command is :ask_power(address) {
      running.answer(address, if address == bar.address and not is_bar_on { :standby } else { :on })
    }

    if command == :power_on(bar.address) { is_bar_on = true }
    if command is :route(_) and habits.answers_after is some(delay) {
      running.report_after(delay, :asked_for_television(console.address))
      running.report_after(delay, :claimed_screen(console.place))
    }
  })

  bench.in_flight.clear()
  without_questions(sent)
}

fn is_console_trusted(bench: Bench) -> Bool { bench.director.devices()[2].is_trusted }

test "the chosen console is brought up when it's turned back on" {
  var bench = gone_dark()
  if each(true, false) { bench.report(:pressed_on(console.address)) }
  ask_and_claim(edit bench)
  expect bench.wait(1s) == [:show_input(2), :power_on(bar.address)]
  bench.answer(bar.address, :on)
  expect bench.wait(1m) == console_brought_up[2..] and bench.director.status() == :watching
}

test "a sound bar that went off without a word is checked and woken" {
  var bench = watching(console.place)
  _ = bench.wait(20m)
  if each(true, false) { bench.report(:pressed_on(console.address)) }
  ask_and_claim(edit bench)
  expect bench.commands() == [:show_input(2), :ask_power(bar.address)]
  bench.answer(bar.address, :standby)
  expect bench.commands() == [:power_on(bar.address)]
  bench.answer(bar.address, :on)
  expect bench.wait(1m) == console_brought_up[2..] and bench.director.status() == :watching
}

test "a console behind the chosen sound bar is brought up when it's turned on" {
  var bench = gone_dark(bar.place)
  if each(true, false) { bench.report(:pressed_on(console.address)) }
  ask_and_claim(edit bench)
  expect run_with_habits(edit bench, 1m) == console_brought_up
    and bench.director.status() == :watching
}

test "the chosen console wakes nothing for an update, even if it answers the route" {
  var bench = gone_dark()
  if each(true, false) {
    bench.answer(console.address, :on)
  } else {
    bench.report(:claimed_screen(0x2100))
  }

  habits = Habits { answers_after: each(none, some(1s), some(10s)) }
  expect run_with_habits(edit bench, 5m, habits) == [:route(console.place)]
  expect bench.director.status() == :stalled(bar.place)
}

test "a press of the chosen console counts if it's reported just after the claim" {
  var bench = gone_dark()
  bench.report(:claimed_screen(console.place))
  _ = run_with_habits(edit bench, 3s, Habits { answers_after: each(none, some(1s)) })
  bench.report(:pressed_on(console.address))
  expect run_with_habits(edit bench, 1m) == console_brought_up
}

test "the chosen console isn't taken to be set off by its own start" {
  var bench = gone_dark()
  if each(true, false) {
    bench.report(:left(console.address))
    bench.announce(console, :toggle)
  } else {
    bench.answer(console.address, :on)
  }

  _ = run_with_habits(edit bench, each(0s, 3s))
  ask_and_claim(edit bench)
  expect run_with_habits(edit bench, 1m) == console_brought_up
}

test "a sound bar that's off stays off for a box that isn't behind it, unless that was off too" {
  var bench = watching(streamer.place)
  off_at = each("never", "before the bar", "after the bar")
  if off_at == "before the bar" { bench.answer(streamer.address, :standby) }
  bench.answer(bar.address, :standby)
  if off_at == "after the bar" { bench.answer(streamer.address, :standby) }
  _ = bench.wait(1m)
  if each(true, false) { bench.answer(streamer.address, :on) }
  bench.report(:pressed_on(streamer.address))
  ask_and_claim(edit bench, streamer)

  sound = if off_at == "never" {
    List<Command>()
  } else {
    [:power_on(bar.address), :send_sound(0x1000)]
  }

  expect run_with_habits(edit bench, 1m) == [:show_input(1), :route(streamer.place)] + sound
  bench.report(:pressed_volume(:up))
  expect bench.commands()
    == [if off_at == "never" { :television_volume(:up) } else { :bar_volume(:up) }]
}

test "a sound bar that was left off stays off, though the box was asleep when it was chosen" {
  var bench = Bench.new()
  bench.report(:chose(streamer.place))
  _ = bench.commands()
  bench.answer(streamer.address, :standby)
  _ = run_with_habits(edit bench, 2m)
  bench.answer(bar.address, :standby)
  is_off_the_wire = each(true, false)
  if is_off_the_wire { bench.report(:left(bar.address)) }

  for _ in 0..2 {
    bench.report(:pressed_on(streamer.address))
    ask_and_claim(edit bench, streamer)
    if is_off_the_wire { bench.announce(bar) }
    expect run_with_habits(edit bench, 2m) == [:show_input(1), :route(streamer.place)]
  }
}

test "a console that answers each route starts no endless exchange" {
  var bench = gone_dark()
  if each(true, false) { bench.report(:pressed_on(console.address)) }
  ask_and_claim(edit bench)
  habits = Habits { answers_after: each(0s, 4s, 12s, 80s), is_played: each(true, false) }
  expect 1 <= run_with_habits(edit bench, 5m, habits).count(command => command is :route(_)) <= 2
  expect bench.director.status() == :watching and is_console_trusted(bench)

  // A route that was left out isn't owed, or its answer would wake the sound bar again.
  bench.answer(bar.address, :standby)
  expect run_with_habits(edit bench, 1m, habits).is_empty()
}

test "a route that was left out is sent once the sound bar has gone off and come back" {
  var bench = gone_dark()
  ask_and_claim(edit bench)
  habits = Habits { answers_after: 12s }
  expect run_with_habits(edit bench, 5m, habits).count(command => command is :route(_)) == 2
  bench.answer(bar.address, :standby)
  bench.answer(bar.address, :on)
  expect bench.commands().has(:route(console.place))
}

test "an answer to a route doesn't cost a console its trust" {
  var bench = watching(console.place)
  if each(true, false) {
    bench.report(:chose(console.place))
  } else {
    bench.report(:claimed_screen(0x1000))
  }

  _ = run_with_habits(edit bench, 25s, Habits { is_bar_on: true, answers_after: each(1s, 15s) })
  if each(true, false) { bench.answer(console.address, :standby) } else { bench.report(:chose(0)) }
  expect is_console_trusted(bench)
}

test "the chosen console is caught out like any other, whatever it claims afterward" {
  var bench = gone_dark()
  ask_and_claim(edit bench)
  is_overruled = each(true, false)
  _ = run_with_habits(edit bench, if is_overruled { 20s } else { 5m }, Habits { answers_after: 1s })
  bench.report(:claimed_screen(console.place))
  if is_overruled { bench.report(:chose(0)) } else { bench.answer(console.address, :standby) }
  expect not is_console_trusted(bench)
}

test "a chosen console that isn't trusted wakes nothing, until the viewer overrules that" {
  var bench = gone_dark()
  ask_and_claim(edit bench)
  _ = run_with_habits(edit bench, 5m)
  for address in [console.address, bar.address] { bench.answer(address, :standby) }
  _ = bench.wait(10m)

  ask_and_claim(edit bench)
  expect run_with_habits(edit bench, 20s, Habits { answers_after: 1s }) == [:route(console.place)]
  bench.report(:chose(console.place))
  expect is_console_trusted(bench)
}

test "a console that's turned off and on in quick succession gets its picture each time" {
  var bench = watching(console.place)
  for _ in 0..4 {
    bench.report(:pressed_on(console.address))
    ask_and_claim(edit bench)
    sent = run_with_habits(edit bench, 20s)
    expect sent.has(:power_on(bar.address)) and sent.has(bar_input(1))
    expect bench.director.status() == :watching
  }
}

test "an answer to a route doesn't cancel the press of another box" {
  var bench = watching(console.place)
  bench.report(:pressed_on(console.address))
  bench.report(:claimed_screen(streamer.place))
  _ = run_with_habits(edit bench, 3s, Habits { is_bar_on: true, answers_after: 1s })
  bench.report(:pressed_on(streamer.address))
  expect bench.wait(0s) == [:show_input(1), :route(streamer.place)]
}

test "of the chosen console and a slower box, the one that was pressed last keeps the screen" {
  var bench = gone_dark()
  presses = each([console.address, streamer.address], [streamer.address, console.address])
  gap = each(0s, 1s)
  for address in presses {
    bench.report(:pressed_on(address))
    _ = bench.wait(gap)
  }

  ask_and_claim(edit bench)
  _ = run_with_habits(edit bench, 12s)
  ask_and_claim(edit bench, streamer)
  expect bench.commands()[0]
    == :show_input(if presses[1] == streamer.address or gap == 0s { 1 } else { 2 })
}

test "a press that has won the screen doesn't back an update after the console has slept again" {
  var bench = gone_dark()
  bench.report(:pressed_on(console.address))
  ask_and_claim(edit bench)
  _ = run_with_habits(edit bench, 20s)
  for address in [console.address, bar.address] { bench.answer(address, :standby) }
  _ = bench.wait(20s)

  is_person = each(true, false)
  if is_person { bench.report(:asked_for_television(console.address)) }
  bench.report(:claimed_screen(console.place))
  expect run_with_habits(edit bench, 1m).has(:power_on(bar.address)) == is_person
}

test "a chosen console that's restarted doesn't take the screen back from a later choice" {
  var bench = watching(console.place)
  bench.report(:claimed_screen(console.place))
  bench.report(:pressed_on(console.address))
  bench.answer(console.address, :standby)
  bench.watch(streamer.place)
  _ = bench.wait(20s)
  ask_and_claim(edit bench)
  expect bench.commands()[0] == :show_input(1)
}
