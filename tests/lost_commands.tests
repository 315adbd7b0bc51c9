// Commands that aren't acknowledged.

import /src/messages { Command }
import ./helpers/bench { Bench, bar_input, say_on }
import ./helpers/boxes { bar, console, player, streamer }

test "a switch that wasn't acknowledged is repeated after a pause" {
  var bench = Bench.with_player()
  bench.report(:undelivered(bar_input(1)))
  expect bench.wait(750ms).is_empty() and bench.director.status() == :switching
  expect bench.wait(250ms).has(bar_input(1))
}

test "a lost command of an earlier choice isn't repeated" {
  var bench = Bench.with_player()
  bench.watch(streamer.place)
  bench.report(:undelivered(each(bar_input(1), :route(console.place), :power_on(console.address))))
  for command in bench.wait(1m) {
    expect command is :show_input(1) | :route(0x1000) | :send_sound(0x1000)
  }
}

test "a device that missed the shutdown is asked again" {
  var bench = Bench.with_player()
  bench.report(:turned_off)
  expect bench.commands().has(:standby(bar.address))
  bench.report(:undelivered(:standby(bar.address)))
  expect bench.wait(1s) == [:standby(bar.address)]
}

test "an idle device that missed its standby gets another ten minutes later" {
  var bench = Bench.with_player()
  expect bench.wait(11m).has(:standby(player.address))
  bench.report(:undelivered(:standby(player.address)))
  expect bench.wait(9m).is_empty() and bench.wait(1m) == [:standby(player.address)]
}

// Lets a minute pass in which this command is never acknowledged, and returns what's sent. Each
// device says that it's on.
fn run_without(edit bench: Bench, lost: Command) -> List<Command> {
  bench.run(1m, (edit running, command) => {
    if command == lost {
      running.report(:undelivered(command))
    } else {
      say_on(edit running, command)
    }
  }, :one_at_a_time)
}

test "a route that's never acknowledged doesn't keep the sound away" {
  var bench = Bench.new()
  bench.report(:chose(streamer.place))
  sent = run_without(edit bench, :route(streamer.place))
  expect sent.has(:send_sound(streamer.place)) and bench.director.status() == :switching
  expect 50 <= sent.count(command => command is :route(_)) <= 60
}

test "a command that's never acknowledged only holds up the devices behind its own" {
  source = each(u16(0), streamer.place, bar.place, console.place)
  var clear = Bench.new(), bench = Bench.new()
  clear.report(:chose(source))
  bench.report(:chose(source))
  needed = run_without(edit clear, :television_off)
  lost = needed[each(2..needed.size)]

  // The daemon reports a hub that acknowledges nothing as having left.
  if source == console.place and lost is :ask_power(5) | :switch_input(_) { return }
  sent = run_without(edit bench, lost)
  is_bar_silent = lost == :ask_power(bar.address)
  expect needed.all(command => sent.has(command) or (is_bar_silent and command is :send_sound(_)))
}
