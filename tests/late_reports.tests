// Reports of a box's power that are heard out of order: an "on" that overtakes the answers to
// earlier questions, and a "standby" that's heard after the box was turned on again. The room fails
// any test in which a toggle turns a box off.

import /src/messages { Output }
import ./helpers/boxes { Box, bar, console, streamer }
import ./helpers/room { Quirks, Room, power_report }
import ./helpers/usual_room { watching }

fn with_late(box: Box, answer_lag: Duration, start_time: Duration) -> Room {
  var room = usual_room.with_boxes([])
  edit unit = room.unit(box)
  (unit.answer_lag, unit.start_time) = (answer_lag, start_time)
  unit.quirks.reports_coming_up = true
  room
}

// Lets time pass until this box has come up.
fn Room.wait_for(edit self, box: Box) {
  while @unit(box).state != :on {
    @insist("the box comes up", @now < 5m)
    @pass(100ms)
  }
}

test "a console whose late \"standby\" follows its \"on\" is toggled once, and is known to be on" {
  (lag, start_time) = each((3s, 2s), (1500ms, 8s))
  var room = with_late(console, lag, start_time)
  room.use_remote(console.place)
  for pause in [1m, 8h] {
    room.pass(pause)
    expect room.unit(console).toggled_at.size == 1 and room.director.status() == :watching
  }

  room.use_remote(streamer.place)
  room.expect_sleep([console], room.now + 10m)
}

test "a console that really goes off just after its \"on\" is noticed within 30 s, and left off" {
  var room = with_late(console, 0s, 12s)
  room.use_remote(console.place)
  room.wait_for(console)
  room.pass(3s)
  room.turn_off_by_hand(console)
  room.pass(27s)
  expect room.director.status() == :stalled(console.place)
  room.pass(1h)
  expect room.unit(console).toggled_at.size == 1
}

test "a bar whose late \"standby\" follows its \"on\" gets the volume keys" {
  var room = with_late(bar, 1s, 12s)
  room.use_remote(streamer.place)
  room.pass(5m)
  expect room.playing() == :bar and room.volume_goes_to() == :bar
}

test "a bar that's turned off and on again just after coming up is told again about the sound" {
  var room = with_late(bar, 0s, 2s)
  room.use_remote(streamer.place)
  room.wait_for(bar)
  room.pass(1s)
  output = each(Output.all)
  room.choose_output(output)
  room.pass(1s)
  room.turn_off_by_hand(bar)
  room.pass(if output == :bar { 1s } else { 1m })
  room.start(bar, :update)
  expect room.sent_within(1m)
    .has(if output == :bar { :send_sound(streamer.place) } else { :release_sound })
}

test "a console that starts with no sign as it's first asked isn't taken to be off for good" {
  var room = with_late(console, each(3s, 10s), 3s)
  room.start(console, :update)
  room.use_remote(console.place)
  room.pass(1m)
  expect room.unit(console).toggled_at.is_empty() and room.director.status() == :watching
}

type Tenths = Int where 0 <= it <= 100
type Starter = my_choice | its_button | itself

// How a box starts, and what I do meanwhile.
data Start {
  is_bar: Bool,
  quirks: Quirks,
  // How late its answers are, and how late they are after my second press.
  lags: [Tenths; 2],
  starter: Starter,
  second_press_after: Tenths?,
  says_on_twice: Bool,
}

// Returns the box, in a room in which it has just been heard to be on.
fn just_up(start: Start) -> (Room, Box) {
  box = if start.is_bar { bar } else { console }
  var room = with_late(box, start.lags[0] * 100ms, start.quirks.start_seconds * 1s)
  room.unit(box).quirks = Quirks { ..start.quirks, reply_tenths: 0, reports_coming_up: true }
  room.announce(box)
  room.report(power_report(box, :standby))
  if start.starter != :my_choice {
    room.start(box, if start.starter == :itself { :update } else { :person })
  }

  if start.starter == :its_button { room.report(:pressed_on(box.address)) }
  room.use_remote(console.place)
  while room.unit(box).state != :on or room.summary(box).power != :awake {
    room.insist("the box comes up", room.now < 5m)
    if start.second_press_after is some(tenths) and room.now == tenths * 100ms {
      room.unit(box).answer_lag = start.lags[1] * 100ms
      room.use_remote(console.place)
    }

    room.pass(100ms)
  }

  if start.says_on_twice { room.report(power_report(box, :on)) }
  (room, box)
}

test "whatever answers are still on their way, a box that has come up counts as on" (start: Start) {
  var (room, box) = just_up(start)
  for _ in 0..600 {
    room.pass(100ms)
    room.insist("it counts as on", room.summary(box).power == :awake)
  }

  expect room.director.status() == :watching and room.volume_goes_to() == :bar
  expect room.sent_within(1h).all(command => command is :standby(_))
}

test "a box that really goes off just after coming up is noticed within 30 s" (
  start: Start,
  off_after: Tenths,
  is_silent_in_standby: Bool,
) {
  var (room, box) = just_up(start)
  room.pass(off_after * 100ms)
  room.turn_off_by_hand(box)
  room.unit(box).answers_questions = not is_silent_in_standby
  wakes = room.unit(box).wakes
  for _ in 0..300 { room.pass(100ms) }

  // One that may have gone off before I chose it is woken again.
  if room.unit(box).wakes > wakes { return }
  room.insist("it no longer counts as on", room.summary(box).power != :awake)
  room.insist("the status says so", room.director.status() != :watching)
}

// Turns a box off, and has that heard this much later.
fn Room.turn_off_unheard(edit self, box: Box, delay: Duration) {
  @unit(box).state = :asleep
  @in_flight.push((@now + delay, power_report(box, :standby)))
}

test "a bar that's starting again as I turn off is put to sleep, though its standby is heard last" {
  var room = watching(streamer.place, [])
  room.turn_off_unheard(bar, each(0s, 1500ms))
  room.pass(300ms)
  room.turn_on_by_hand(bar)
  room.pass(300ms)
  room.use_remote(none)
  sent = room.sent_within(3m)
  expect room.unit(bar).state == :asleep
  expect sent.all(command => command is :television_off | :standby(_))
}

data Restart { quirks: Quirks, heard_after: Tenths, on_after: Tenths, is_pressed: Bool }

// Returns a room in which this box has been timed, and has just been turned off and on again.
fn restarted(box: Box, restart: Restart) -> Room {
  var room = usual_room.with_boxes([])
  room.unit(box).quirks = restart.quirks
  room.unit(box).start_time = restart.quirks.start_seconds * 1s
  room.announce(box)
  room.use_remote(console.place)
  room.pass(3m)

  room.turn_off_unheard(box, restart.heard_after * 100ms)
  room.pass(restart.on_after * 100ms)
  room.start(box, :library)
  room.report(
    if restart.is_pressed { :pressed_on(box.address) } else { :asked_for_television(box.address) }
  )
  room
}

test "whenever its standby is heard, a box that I've turned on again sleeps when I turn off" (
  restart: Restart,
  off_after: Tenths,
) {
  box = each(bar, console)
  var room = restarted(box, restart)
  room.is_choice_plain = false
  room.unit(box).quirks.grabs_screen_when_woken = false
  room.pass(off_after * 100ms)
  room.use_remote(none)
  room.pass(3m)
  room.insist("it's asleep", room.unit(box).state == :asleep and not room.is_television_on)
}

test "whenever its standby is heard, a bar that I've turned on again is seen to be on" (
  restart: Restart,
) {
  var room = restarted(bar, restart)
  room.pass(1m)
  room.insist("it's up", room.director.status() == :watching and room.volume_goes_to() == :bar)
}
