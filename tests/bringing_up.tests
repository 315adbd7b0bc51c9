// Bringing up a source, and learning how slow its devices are.

import /src/messages { InputSwitch, PowerKey }
import ./helpers/bench { Bench, after_the_bar, bar_input, say_on }
import ./helpers/boxes { Box, bar, console, hub, streamer }
import ./helpers/usual_room { with_only }

test "one button wakes and switches from the television outward" {
  var bench = Bench.new()
  expect bench.commands().is_empty() and bench.director.status() == :off

  bench.report(:chose(console.place))
  expect bench.commands() == [:television_on, :show_input(2), :ask_power(bar.address)]
  bench.answer(bar.address, :standby)
  expect bench.commands() == [:power_on(bar.address)]
  bench.answer(bar.address, :on)
  expect bench.commands() == after_the_bar
  bench.answer(console.address, :standby)
  expect bench.commands() == [:power_on(console.address)] and bench.director.status() == :switching
  bench.answer(console.address, :on)
  expect bench.commands() == [:route(console.place)] and bench.director.status() == :watching
}

test "the deepest tree is brought up from the television outward, and sleeps from the far end" {
  source = streamer.at(0xFFFE)
  var room = with_only([
    Box { ..hub, address: 1, place: 0xF000 },
    Box { ..hub, address: 2, place: 0xFF00 },
    Box { ..hub, address: 3, place: 0xFFF0 },
    source,
  ])

  room.use_remote(source.place)
  expect room.orders_within(1m) == [
    :television_on,
    :show_input(15),
    :power_on(1),
    :switch_input(InputSwitch { address: 1, input: 15 }),
    :power_on(2),
    :switch_input(InputSwitch { address: 2, input: 15 }),
    :power_on(3),
    :switch_input(InputSwitch { address: 3, input: 14 }),
    :power_on(4),
    :route(source.place),
  ]
  expect room.director.status() == :watching

  room.use_remote(none)
  expect room.orders_within(1m)
    == [:television_off, :standby(4), :standby(3), :standby(2), :standby(1)]
}

test "a source that never announced itself can be chosen" {
  var bench = Bench.empty()
  bench.report(:chose(0x3000))
  expect bench.commands() == [:television_on, :show_input(3), :route(0x3000)]
  expect bench.report(:chose(0x0100)) fails :bad_place
}

test "a late answer to an earlier choice sets nothing off" {
  var bench = Bench.new()
  bench.watch(0)
  bench.report(:chose(console.place))
  _ = bench.commands()
  bench.answer(bar.address, :on)
  expect bench.commands() == after_the_bar

  bench.watch(streamer.place)
  bench.answer(console.address, each(:standby, :on))
  expect bench.wait(2m).is_empty()
}

test "a silent hub is passed over, and is switched when it turns up" {
  var bench = Bench.new()
  bench.answer(console.address, :standby)
  bench.report(:chose(console.place))
  expect bench.wait(14s)[2..]
    == [:power_on(bar.address), :power_on(bar.address), :power_on(bar.address)]
  expect bench.wait(1s) == [:power_on(console.address)]
  bench.answer(console.address, :on)
  expect bench.wait(5s) == [:route(console.place)]
  expect bench.director.status() == :stalled(bar.place)

  bench.answer(bar.address, :on)
  expect bench.commands() == [bar_input(1), :route(console.place), :send_sound(console.place)]
  expect bench.director.status() == :watching
}

test "a hub that proved slow is waited for next time" {
  var bench = Bench.new()
  bench.answer(bar.address, :standby)
  bench.report(:chose(console.place))
  expect bench.wait(25s).has(:power_on(console.address))
  bench.answer(bar.address, :on)
  bench.settle()
  bench.now += 1m

  for address in [bar.address, console.address] { bench.answer(address, :standby) }
  bench.report(:chose(console.place))
  expect not bench.wait(25s).has(:power_on(console.address))
}

test "a dead device is left alone in the end" {
  var bench = Bench.new()
  bench.report(:chose(console.place))
  _ = bench.wait(2m)
  bench.now += 5s
  expect bench.commands().is_empty()
}

test "a source that's turned off by hand stays off, even if it announces itself again" {
  var bench = Bench.new()
  bench.watch(console.place)
  _ = bench.wait(10s)
  bench.answer(console.address, :standby)
  expect bench.wait(1m).is_empty() and bench.director.status() == :stalled(console.place)

  bench.report(:left(console.address))
  bench.announce(console)
  bench.answer(console.address, :standby)
  expect bench.wait(2m).is_empty()
}

test "a hub that drops off the wire as it wakes is still waited for" {
  var bench = Bench.new()
  bench.report(:chose(console.place))
  _ = bench.commands()
  bench.report(:left(bar.address))
  expect bench.wait(5s).is_empty()

  bench.announce(bar)
  bench.answer(bar.address, :on)
  expect bench.commands() == after_the_bar
}

test "a source that was already going off when it was chosen is woken" {
  var bench = Bench.new()
  bench.watch(console.place)
  bench.answer(console.address, :standby)
  expect bench.wait(0s) == [:power_on(console.address)]
}

test "a claim that crossed a command to sleep doesn't show that the source is on" {
  var bench = Bench.empty()
  bench.announce(streamer)
  bench.report(:turned_off)
  expect bench.wait(4s) == [:standby(streamer.address)]
  bench.report(:chose(streamer.place))
  bench.report(:claimed_screen(streamer.place))
  expect bench.commands().last() == :ask_power(streamer.address)
}

test "a source that contradicts itself is asked again" {
  var bench = Bench.empty()
  bench.announce(streamer)
  bench.report(:chose(streamer.place))
  _ = bench.wait(250ms)
  bench.report(:claimed_screen(streamer.place))
  _ = bench.wait(1s)
  bench.answer(streamer.address, :standby)
  expect bench.commands() == [:ask_power(streamer.address)]
}

test "a console whose controller is in use as it starts is seen to come up" {
  var bench = Bench.new()
  bench.report(:chose(console.place))
  bench.answer(bar.address, :on)
  expect bench.commands().has(:ask_power(console.address))
  bench.now += 200ms
  bench.report(:pressed_on(console.address))
  bench.answer(console.address, :on)
  expect bench.commands() == [:route(console.place)] and bench.director.status() == :watching
}

test "a console that's chosen as it slowly turns off is woken once it's in standby" {
  var bench = Bench.new()
  bench.watch(console.place)
  bench.report(:turned_off)
  _ = bench.wait(1s)
  bench.report(:chose(console.place))
  _ = bench.run(11500ms, (edit running, command) => {
    if command == :ask_power(bar.address) { running.answer(bar.address, :on) }
    if command == :ask_power(console.address) { running.answer(console.address, :turning_off) }
  }, :relaxed)

  bench.now += 500ms
  expect bench.commands() == [:ask_power(console.address)]
  bench.answer(console.address, :standby)
  expect bench.wait(3s) == [:power_on(console.address)]
}

type Deafness = says_turning_off | silent | behind_starting_hub
type DeafSeconds = Int where 0 <= it <= 60

test "a console that can't be woken for a while comes up once it can" (
  why: Deafness,
  seconds: DeafSeconds,
  key: PowerKey,
  is_believed_asleep: Bool,
) {
  var bench = Bench.new(key), is_on = false
  if is_believed_asleep { bench.answer(console.address, :standby) }
  bench.report(:chose(console.place))
  _ = bench.run(2m, (edit running, command) => {
    is_deaf = running.now < seconds * 1s
    match command {
      :ask_power(to) if to == bar.address => {
        running.answer(to, if is_deaf and why == :behind_starting_hub { :turning_on } else { :on })
      }
      :ask_power(to) if not is_deaf => running.answer(to, if is_on { :on } else { :standby })
      :ask_power(to) if why == :says_turning_off => running.answer(to, :turning_off)
      :power_on(to) if to == console.address and not is_deaf => is_on = true
      :toggle_power(_) if not is_deaf => is_on = not is_on
      else => {}
    }
  })

  expect is_on and bench.director.status() == :watching
}

test "a hub that was unplugged when it was needed is switched when it's plugged in again" {
  var bench = Bench.new()
  bench.report(:chose(console.place))
  _ = bench.wait(2s)
  bench.report(:left(bar.address))
  _ = bench.wait(3m)
  bench.answer(console.address, :on)
  bench.announce(bar)
  bench.settle()
  expect bench.director.status() == :watching
}

type Seconds = Int where 0 <= it <= 150
type Absences = List<(Seconds, Seconds)> where 1 <= it.size <= 3
type StartSeconds = Int where 0 <= it <= 15

test "a device that's away for any time is set up again if it comes back and starts" (
  is_hub: Bool,
  absences: Absences,
  start_seconds: StartSeconds,
) {
  box = if is_hub { bar } else { console }
  var bench = Bench.new()
  bench.report(:chose(console.place))
  for (stays, is_away) in absences {
    pass_while_starting(edit bench, stays * 1s, box.address, start_seconds * 1s)
    bench.report(:left(box.address))
    pass_while_starting(edit bench, is_away * 1s, box.address, 0s)
    bench.announce(box)
  }

  pass_while_starting(edit bench, 1m, box.address, start_seconds * 1s)
  expect bench.director.status() == :watching
}

// Lets time pass, in which each device says that it's on, but this one is silent at first.
fn pass_while_starting(edit bench: Bench, duration: Duration, address: u8, start_time: Duration) {
  if duration == 0s { return }  // It can come and go with no command in between.
  up_at = bench.now + start_time
  _ = bench.run(duration, (edit running, command) => {
    if command != :ask_power(address) or running.now >= up_at { say_on(edit running, command) }
  }, :relaxed)
}

// Wakes the sound bar, which says "standby" or is off the wire until it's up, and turns it off
// again.
fn time_the_bar(edit bench: Bench, start_time: Duration, leaves_wire: Bool) -> Duration? {
  bench.answer(bar.address, :standby)
  bench.report(:chose(0))
  up_at = bench.now + start_time
  expect bench.commands().has(:power_on(bar.address))
  if leaves_wire {
    bench.report(:left(bar.address))
    _ = bench.wait(start_time)
    bench.announce(bar)
  } else {
    bench.answer(bar.address, :standby)
  }

  _ = bench.run(up_at + 5s - bench.now, (edit running, command) => {
    if command == :ask_power(bar.address) {
      running.answer(bar.address, if running.now < up_at { :standby } else { :on })
    }
  })

  bench.report(:turned_off)
  _ = bench.wait(2m)
  bench.director.devices()[1].wake_time
}

test "a slow sound bar that gets slower, or starts off the wire, isn't taken to be quick" {
  var bench = Bench.new()
  leaves_wire = each(false, true)
  for start_time in [12s, 14s] {
    expect time_the_bar(edit bench, start_time, leaves_wire) is some(time) and time >= start_time
  }
}

type WakeSeconds = Int where 1 <= it <= 60
type Wakes = List<(WakeSeconds, Bool)> where it.size <= 4

test "a learned wake time is at least the latest wake's, and at most the slowest's" (wakes: Wakes) {
  var bench = Bench.new(), slowest = 0s
  for (seconds, leaves_wire) in wakes {
    slowest = max(slowest, seconds * 1s)
    learned = time_the_bar(edit bench, seconds * 1s, leaves_wire)
    expect learned is some(time) and seconds * 1s <= time <= slowest + 1s
  }
}
