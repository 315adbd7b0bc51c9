// Devices that are out of use sleep while my source is off, or never came up.

import /src/messages { Command }
import ./helpers/bench { Bench }
import ./helpers/boxes { Box, bar, console, first, hub, player, second, streamer }
import ./helpers/room { Room }
import ./helpers/usual_room { watching }

// Returns a room in which I went from the streamer to the console and have just turned that off,
// four minutes later. Also returns when the status got to `watching`.
fn console_turned_off() -> (Room, Duration) {
  var room = watching(streamer.place, [])
  room.use_remote(console.place)
  watching_at = room.reach(:watching)
  room.pass(4m)
  room.turn_off_by_hand(console)
  (room, watching_at)
}

test "an idle box's ten minutes run on when my source goes off" {
  var (room, watching_at) = console_turned_off()
  room.expect_sleep([streamer], watching_at + 10m)
}

// Returns how long after `watching` the streamer sleeps, once I've gone from it to the console.
fn streamer_sleeps_after(is_console_turned_off: Bool) -> Duration {
  var room = watching(streamer.place, [])
  room.use_remote(console.place)
  watching_at = room.reach(:watching)
  while not room.sent_within(100ms).has(:standby(streamer.address)) {
    room.insist("the streamer sleeps", room.now < watching_at + 11m)
    if is_console_turned_off and room.now == watching_at + 4m { room.turn_off_by_hand(console) }
  }

  room.now - watching_at
}

test "an idle box sleeps exactly 1 s later during a stall" {
  expect streamer_sleeps_after(true) == streamer_sleeps_after(false) + 1s
}

test "a stall sends only a standby all night, and I can carry on in the morning" {
  var (room, _) = console_turned_off()
  expect room.sent_within(8h) == [:standby(streamer.address)]
  expect room.director.status() == :stalled(console.place) and room.is_television_on

  room.turn_on_by_hand(console)
  sent = room.sent_within(3m)
  expect room.director.status() == :watching and room.shows(console.place)
  expect not sent.has(:ask_power(streamer.address)) and not sent.has(:power_on(streamer.address))
}

test "a press on an idle box during a stall starts its ten minutes again" {
  var (room, _) = console_turned_off()
  expect room.sent_within(5m).is_empty()
  room.report(:pressed_on(streamer.address))
  room.expect_sleep([streamer], room.now + 10m)
}

test "a claim during a stall starts the ten minutes again for that box, and not for its hub" {
  var room = watching(first.place, [hub, first])
  room.use_remote(streamer.place)
  watching_at = room.reach(:watching)
  room.pass(1m)
  room.turn_off_by_hand(streamer)
  room.pass(4m)

  // The bar has just come up, so the claim isn't taken for an update.
  room.turn_off_by_hand(bar)
  room.pass(1s)
  room.choose_output(:bar)
  room.pass(5s)
  room.report(:claimed_screen(first.place))
  claimed_at = room.now
  room.expect_sleep([hub], watching_at + 10m)
  room.expect_sleep([first, console], claimed_at + 10m)
}

test "my earlier source sleeps if the one that I choose answers nothing" {
  var room = watching(streamer.place, [])
  room.unit(console).answers_questions = false
  room.use_remote(console.place)
  room.expect_sleep([streamer], room.reach(:stalled(console.place)) + 10m)
  expect room.sent_within(8h).is_empty()
}

test "my earlier source sleeps if the one that I choose never wakes" {
  var room = watching(console.place, [])
  room.unit(streamer).can_be_woken = false
  room.use_remote(streamer.place)
  room.expect_sleep([console], room.reach(:stalled(streamer.place)) + 10m)
  expect room.sent_within(8h).is_empty()
}

test "a box that wakes by itself during a stall gets half an hour" {
  var room = watching(console.place, [])
  room.pass(1h)
  room.turn_off_by_hand(console)
  room.pass(2m)
  room.unit(streamer).state = :on
  room.report(:claimed_screen(streamer.place))
  room.expect_sleep([streamer], room.now + 30m)
  expect room.director.status() == :stalled(console.place) and room.television_input == 2
}

test "on the speakers, a bar that has let go sleeps during a stall, with its source" {
  var room = watching(streamer.place, [])
  room.choose_output(:speakers)
  chosen_at = room.now
  room.pass(2m)
  room.turn_off_by_hand(streamer)

  // The console has never been asked, so it isn't known to be in standby.
  room.expect_sleep([console, bar], chosen_at + 10m)
  expect room.sent_within(8h).is_empty()
  expect room.is_television_on and room.director.output() == :speakers
}

test "idle boxes sleep when my source or its hub goes off or leaves the wire" {
  var room = watching(second.place, [hub, first, second])
  room.use_remote(first.place)
  watching_at = room.reach(:watching)
  room.pass(4m)
  box = each(hub, first)
  if each(true, false) { room.turn_off_by_hand(box) } else { room.report(:left(box.address)) }
  room.expect_sleep([second, console, streamer], watching_at + 10m)
  expect room.sent_within(8h).is_empty() and room.director.status() == :stalled(box.place)
}

test "idle boxes sleep when my source's hub never comes up" {
  var room = watching(streamer.place, [hub, first, second])
  room.unit(hub).can_be_woken = false
  is_silent = each(true, false)
  room.unit(hub).answers_questions = not is_silent
  room.use_remote(first.place)

  // A hub that says nothing may be showing its other source until the route goes, 15 s later.
  boxes = if is_silent { [console, streamer, second] } else { [second, console, streamer] }
  room.expect_sleep(boxes, room.reach(:stalled(hub.place)) + 10m)
  expect room.sent_within(8h).is_empty() and room.director.status() == :stalled(hub.place)
}

test "what's behind a chosen hub stays on when that goes off" {
  var room = watching(first.place, [hub, first, second])
  room.use_remote(hub.place)
  room.pass(1m)
  room.turn_off_by_hand(hub)
  expect room.sent_within(8h) == [:standby(console.address), :standby(streamer.address)]
}

test "choosing my stalled source again starts an idle box's ten minutes again" {
  var (room, _) = console_turned_off()
  room.pass(5m)
  room.unit(console).can_be_woken = false
  room.use_remote(console.place)
  room.expect_sleep([streamer], room.reach(:stalled(console.place)) + 10m)
}

test "my earlier source stays on behind a hub that has stopped answering, until that goes off" {
  var room = watching(first.place, [hub, first, second])
  room.unit(hub).answers_questions = false
  room.use_remote(second.place)
  room.expect_sleep([console, streamer], room.reach(:stalled(hub.place)) + 10m)
  expect room.sent_within(8h).is_empty() and room.shows(first.place)

  room.turn_off_by_hand(hub)
  room.expect_sleep([first], room.now + 10m)
}

test "on the speakers, my earlier source stays on behind a bar that has stopped answering" {
  var room = watching(console.place, [])
  room.choose_output(:speakers)
  room.unit(bar).answers_questions = false
  room.use_remote(0x2200)
  expect room.sent_within(8h).filter(command => command is :standby(_))
    == [:standby(streamer.address)]
  expect room.shows(console.place)
}

test "a box that I step to stays on, behind a hub that's back on and says nothing of its power" {
  var room = watching(second.place, [hub, first, second])
  room.use_remote(first.place)
  room.pass(1m)
  room.turn_off_by_hand(hub)
  room.pass(1m)
  room.unit(hub).state = :on
  room.unit(hub).answers_questions = false
  room.step_hub(hub, 2)
  expect not room.sent_within(8h).has(:standby(second.address)) and room.shows(second.place)
}

test "nothing is on the screen behind a hub in standby, whatever the next hub was last doing" {
  inner = Box { ..hub, address: 6, place: 0x3100 }
  source = player.at(0x3110)
  var room = watching(source.place, [hub, inner, source])
  room.turn_off_by_hand(hub)
  room.unit(hub).can_be_woken = false
  room.unit(inner).answers_questions = false
  room.use_remote(0x3120)

  // The player goes last, since the hub's power is in doubt for a moment after its last try.
  room.expect_sleep([console, streamer, source], room.reach(:stalled(hub.place)) + 10m)
}

test "my earlier source stays on for as long as the input or the route that leaves it is lost" {
  var bench = Bench.empty()
  for box in [streamer, first, second] { bench.announce(box) }
  bench.watch(first.place)
  bench.report(:chose(second.place))
  _ = bench.wait(2m)

  is_route = each(true, false)
  var sent = List<Command>()
  for _ in 0..1200 {
    bench.report(:undelivered(if is_route { :route(second.place) } else { :show_input(3) }))
    sent.extend(bench.wait(1s))
  }

  // A route only moves the plain switch, so the streamer is off the screen without it.
  expect bench.director.status() == :stalled(second.place)
  expect not sent.has(:standby(first.address)) and sent.has(:standby(streamer.address)) == is_route
  expect bench.wait(11m).has(:standby(first.address))
}
