import /src/messages { PowerKey }
import ./helpers/bench {
  Bench, after_the_bar, bar, bar_input, bar_place, console, console_place, streamer, streamer_place,
}

test "one button wakes and switches from the television outward" {
  var room = Bench.new()
  expect room.commands().is_empty() and room.director.status() == :off

  room.report(:chose(console_place))
  expect room.commands() == [:television_on, :show_input(2), :ask_power(bar)]
  room.answer(bar, :standby)
  expect room.commands() == [:power_on(bar)]
  room.answer(bar, :on)
  expect room.commands() == after_the_bar
  room.answer(console, :standby)
  expect room.commands() == [:power_on(console)] and room.director.status() == :switching
  room.answer(console, :on)
  expect room.commands() == [:route(console_place)] and room.director.status() == :watching
}

test "a source that never announced itself can be chosen" {
  var room = Bench.empty()
  room.report(:chose(0x3000))
  expect room.commands() == [:television_on, :show_input(3), :route(0x3000)]
  expect room.report(:chose(0x0100)) fails :bad_place
}

test "a late answer to an earlier choice sets nothing off" {
  var room = Bench.new()
  room.watch(0)
  room.report(:chose(console_place))
  _ = room.commands()
  room.answer(bar, :on)
  expect room.commands() == after_the_bar

  room.watch(streamer_place)
  room.answer(console, each(:standby, :on))
  expect room.wait(2m).is_empty()
}

test "a silent hub is passed over, and is switched when it turns up" {
  var room = Bench.new()
  room.answer(console, :standby)
  room.report(:chose(console_place))
  expect room.wait(14s)[2..] == [:power_on(bar), :power_on(bar), :power_on(bar)]
  expect room.wait(1s) == [:power_on(console)]
  room.answer(console, :on)
  expect room.wait(5s) == [:route(console_place)]
  expect room.director.status() == :stalled(bar_place)

  room.answer(bar, :on)
  expect room.commands() == [bar_input(1), :route(console_place), :send_sound(console_place)]
  expect room.director.status() == :watching
}

test "a hub that proved slow is waited for next time" {
  var room = Bench.new()
  room.answer(bar, :standby)
  room.report(:chose(console_place))
  expect room.wait(25s).has(:power_on(console))
  room.answer(bar, :on)
  room.settle()
  room.now += 1m

  for address in [bar, console] { room.answer(address, :standby) }
  room.report(:chose(console_place))
  expect not room.wait(25s).has(:power_on(console))
}

test "a dead device is left alone in the end" {
  var room = Bench.new()
  room.report(:chose(console_place))
  _ = room.wait(2m)
  room.now += 5s
  expect room.commands().is_empty()
}

test "a source that's turned off by hand stays off, even if it announces itself again" {
  var room = Bench.new()
  room.watch(console_place)
  _ = room.wait(10s)
  room.answer(console, :standby)
  expect room.wait(1m).is_empty() and room.director.status() == :stalled(console_place)

  room.report(:left(console))
  room.announce(console, console_place)
  room.answer(console, :standby)
  expect room.wait(2m).is_empty()
}

test "a hub that drops off the wire as it wakes is still waited for" {
  var room = Bench.new()
  room.report(:chose(console_place))
  _ = room.commands()
  room.report(:left(bar))
  expect room.wait(5s).is_empty()

  room.announce(bar, bar_place)
  room.answer(bar, :on)
  expect room.commands() == after_the_bar
}

test "a source that was already going off when it was chosen is woken" {
  var room = Bench.new()
  room.watch(console_place)
  room.answer(console, :standby)
  expect room.wait(0s) == [:power_on(console)]
}

test "a claim that crossed a command to sleep doesn't show that the source is on" {
  var room = Bench.empty()
  room.announce(streamer, streamer_place)
  room.report(:turned_off)
  expect room.wait(4s) == [:standby(streamer)]
  room.report(:chose(streamer_place))
  room.report(:claimed_screen(streamer_place))
  expect room.commands().last() == :ask_power(streamer)
}

test "a source that contradicts itself is asked again" {
  var room = Bench.empty()
  room.announce(streamer, streamer_place)
  room.report(:chose(streamer_place))
  _ = room.wait(250ms)
  room.report(:claimed_screen(streamer_place))
  _ = room.wait(1s)
  room.answer(streamer, :standby)
  expect room.commands() == [:ask_power(streamer)]
}

test "a console whose controller is in use as it starts is seen to come up" {
  var room = Bench.new()
  room.report(:chose(console_place))
  room.answer(bar, :on)
  expect room.commands().has(:ask_power(console))
  room.now += 200ms
  room.report(:pressed_on(console))
  room.answer(console, :on)
  expect room.commands() == [:route(console_place)] and room.director.status() == :watching
}

test "a console that's chosen as it slowly turns off is woken once it's in standby" {
  var room = Bench.new()
  room.watch(console_place)
  room.report(:turned_off)
  _ = room.wait(1s)
  room.report(:chose(console_place))
  for _ in 0..24 {
    for command in room.commands() {
      if command == :ask_power(bar) { room.answer(bar, :on) }
      if command == :ask_power(console) { room.answer(console, :turning_off) }
    }

    room.now += 500ms
  }

  expect room.commands() == [:ask_power(console)]
  room.answer(console, :standby)
  expect room.wait(3s) == [:power_on(console)]
}

type Deafness = says_turning_off | silent | behind_starting_hub
type DeafSeconds = Int where 0 <= it <= 60

test "a console that can't be woken for a while comes up once it can" (
  why: Deafness,
  seconds: DeafSeconds,
  key: PowerKey,
  is_believed_asleep: Bool,
) {
  var room = Bench.new(key), is_on = false
  if is_believed_asleep { room.answer(console, :standby) }
  room.report(:chose(console_place))
  while room.now < 2m {
    is_deaf = room.now < seconds * 1s
    for command in room.commands() {
      match command {
        :ask_power(to) if to == bar => {
          room.answer(bar, if is_deaf and why == :behind_starting_hub { :turning_on } else { :on })
        }
        :ask_power(_) if not is_deaf => room.answer(console, if is_on { :on } else { :standby })
        :ask_power(_) if why == :says_turning_off => room.answer(console, :turning_off)
        :power_on(to) if to == console and not is_deaf => is_on = true
        :toggle_power(_) if not is_deaf => is_on = not is_on
        else => {}
      }
    }

    room.now += 250ms
  }

  expect is_on and room.director.status() == :watching
}

test "a hub that was unplugged when it was needed is switched when it's plugged in again" {
  var room = Bench.new()
  room.report(:chose(console_place))
  _ = room.wait(2s)
  room.report(:left(bar))
  _ = room.wait(3m)
  room.answer(console, :on)
  room.announce(bar, bar_place)
  room.settle()
  expect room.director.status() == :watching
}

type Seconds = Int where 0 <= it <= 150
type Absences = List<(Seconds, Seconds)> where 1 <= it.size <= 3
type StartSeconds = Int where 0 <= it <= 15

test "a device that's away for any time is set up again if it comes back and starts" (
  is_hub: Bool,
  absences: Absences,
  start_seconds: StartSeconds,
) {
  (address, place) = if is_hub { (bar, bar_place) } else { (console, console_place) }
  var room = Bench.new()
  room.report(:chose(console_place))
  for (stays, is_away) in absences {
    pass_while_starting(edit room, stays * 1s, address, start_seconds * 1s)
    room.report(:left(address))
    pass_while_starting(edit room, is_away * 1s, address, 0s)
    room.announce(address, place)
  }

  pass_while_starting(edit room, 1m, address, start_seconds * 1s)
  expect room.director.status() == :watching
}

// Lets time pass, in which each device says that it's on, but this one is silent at first.
fn pass_while_starting(edit room: Bench, duration: Duration, address: u8, start_time: Duration) {
  (up_at, end) = (room.now + start_time, room.now + duration)
  while room.now < end {
    for command in room.commands() {
      if command is :ask_power(to) and (to != address or room.now >= up_at) { room.answer(to, :on) }
    }

    room.now += 500ms
  }
}

// Wakes the sound bar, which says "standby" or is off the wire until it's up, and turns it off
// again.
fn time_the_bar(edit room: Bench, start_time: Duration, leaves_wire: Bool) -> Duration? {
  room.answer(bar, :standby)
  room.report(:chose(0))
  up_at = room.now + start_time
  expect room.commands().has(:power_on(bar))
  if leaves_wire {
    room.report(:left(bar))
    _ = room.wait(start_time)
    room.announce(bar, bar_place)
  } else {
    room.answer(bar, :standby)
  }

  while room.now < up_at + 5s {
    room.now += 250ms
    for command in room.commands() {
      if command == :ask_power(bar) {
        room.answer(bar, if room.now < up_at { :standby } else { :on })
      }
    }
  }

  room.report(:turned_off)
  _ = room.wait(2m)
  room.director.devices()[1].wake_time
}

test "a slow sound bar that gets slower, or starts off the wire, isn't taken to be quick" {
  var room = Bench.new()
  leaves_wire = each(false, true)
  for start_time in [12s, 14s] {
    expect time_the_bar(edit room, start_time, leaves_wire) is some(time) and time >= start_time
  }
}

type WakeSeconds = Int where 1 <= it <= 60
type Wakes = List<(WakeSeconds, Bool)> where it.size <= 4

test "a learned wake time is at least the latest wake's, and at most the slowest's" (wakes: Wakes) {
  var room = Bench.new(), slowest = 0s
  for (seconds, leaves_wire) in wakes {
    slowest = max(slowest, seconds * 1s)
    learned = time_the_bar(edit room, seconds * 1s, leaves_wire)
    expect learned is some(time) and seconds * 1s <= time <= slowest + 1s
  }
}
