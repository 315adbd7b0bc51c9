// The sound bar's reports that it has taken the sound or let go.

import /src/messages { Command, Output, PowerReport }
import /src/power { PowerStatus }
import ./helpers/bench { Bench, bar_input }
import ./helpers/boxes { bar, console, streamer }
import ./helpers/room { ReplyTenths, Room }
import ./helpers/usual_room { watching, with_boxes }

fn Room.take_sound(edit self) {
  @unit(bar).state = :on
  @report(:bar_took_sound)
}

// Returns a room in which the streamer and the speakers are chosen, and the bar is in standby.
fn on_the_speakers() -> Room {
  var room = with_boxes([])
  room.choose_output(:speakers)
  room.report(:reported_power(PowerReport { address: bar.address, status: :standby }))
  room.use_remote(streamer.place)
  room.pass(130s)
  room
}

// Returns a room in which the bar takes the sound back each time, and has been left playing.
fn left_playing() -> Room {
  var room = watching(streamer.place, [])
  room.unit(bar).takes_back_after = 1s
  room.choose_output(:speakers)
  expect room.sent_within(1m) == releases(6)
  room
}

fn releases(count: Size) -> List<Command> { List.filled(count, Command.release_sound) }

test "a bar that takes the sound is told to let go, unless I've just pressed its button" {
  var room = on_the_speakers()
  room.take_sound()
  expect room.sent_within(2m) == releases(1) and room.director.output() == :speakers

  room.report(:pressed_on(bar.address))
  room.pass(2s)
  is_overruled = each(false, true)
  if is_overruled { room.choose_output(:speakers) }
  room.pass(2s)
  room.take_sound()
  expect (room.director.output() == :speakers) == is_overruled
  if is_overruled {
    expect room.sent_within(1m) == releases(1) and room.volume_goes_to() == :speakers
  } else {
    expect room.sent_within(1m) == [:send_sound(streamer.place)] and room.volume_goes_to() == :bar
  }
}

test "only a press on the bar lets it keep the sound, for 90 s and through a choice of source" {
  var bench = Bench.new()
  bench.report(:chose_output(:speakers))
  pressed = each(bar, streamer)
  bench.report(:pressed_on(pressed.address))
  bench.report(:chose(streamer.place))
  delay = each(90s, 90001ms)
  bench.now += delay
  bench.report(:pressed_volume(:up))
  bench.report(:bar_took_sound)
  is_chosen = pressed == bar and delay == 90s
  expect (bench.director.output() == :bar) == is_chosen
  expect bench.commands().any(sent => sent is :bar_volume(_) | :television_volume(_)) != is_chosen
}

test "a press that's heard after the bar has taken the sound doesn't choose the bar" {
  var room = on_the_speakers()
  room.take_sound()
  room.report(:pressed_on(bar.address))
  expect room.sent_within(2m) == releases(1) and room.director.output() == :speakers
}

test "a bar that keeps taking the sound back is told six times, and then left playing" {
  var room = left_playing()
  expect room.orders_within(1h).is_empty()
  expect room.director.output() == :speakers and room.volume_goes_to() == :bar
  if each(true, false) { room.choose_output(:speakers) } else { room.use_remote(streamer.place) }
  expect room.director.playing() == :speakers
  expect room.sent_within(1h).filter(command => command is :release_sound) == releases(6)
}

test "a bar is left playing until it lets go or goes off, and its count goes on" {
  var room = left_playing()
  match each("lets go", "goes off", "leaves") {
    "lets go" => room.set_sound(false, says_so: true)
    "goes off" => room.turn_off_by_hand(bar)
    else => room.report(:left(bar.address))
  }

  expect room.sent_within(1m).is_empty() and room.volume_goes_to() == :speakers
  room.unit(bar).takes_back_after = none
  if room.director.devices().size == 2 { room.announce(bar) }
  room.take_sound()
  expect room.sent_within(1m).is_empty() and room.volume_goes_to() == :bar
}

test "a bar that's left playing gets the volume keys, even if it was toggled a moment ago" {
  var bench = Bench.new()
  bench.announce(bar, :toggle)
  bench.watch(streamer.place)
  bench.answer(bar.address, :standby)
  _ = bench.commands()
  bench.answer(bar.address, :standby)
  expect bench.commands().has(:toggle_power(bar.address))
  bench.report(:chose_output(:speakers))
  for _ in 0..6 { bench.report(:bar_took_sound) }
  expect bench.director.playing() == :bar
}

test "nothing but a choice has a bar that's left playing told again" {
  var room = left_playing()
  room.report(each(:undelivered(:release_sound), :bar_took_sound, :claimed_screen(console.place)))
  expect not room.sent_within(1m).has(:release_sound) and room.volume_goes_to() == :bar
}

test "a bar that has let go is passed over, and is given the sound when it's turned on by hand" {
  var room = watching(streamer.place, [])
  room.report(:bar_let_go)
  expect room.sent_within(1m).is_empty()
  expect room.director.output() == :bar and room.volume_goes_to() == :speakers

  room.turn_off_by_hand(bar)
  expect room.sent_within(2m).is_empty()
  if each(true, false) { room.report(:pressed_on(bar.address)) }
  room.take_sound()
  expect room.sent_within(1m) == [:send_sound(streamer.place)] and room.volume_goes_to() == :bar
}

test "a bar that has let go is passed over until it's given the sound, takes it or comes up again" {
  var bench = Bench.new()
  bench.answer(bar.address, :on)
  bench.report(:bar_let_go)
  bench.answer(bar.address, :on)
  expect bench.director.playing() == :nowhere
  match each("given", "takes", "comes up") {
    "given" => bench.watch(streamer.place)
    "takes" => bench.report(:bar_took_sound)
    else => {
      bench.answer(bar.address, :standby)
      bench.answer(bar.address, :on)
    }
  }

  expect bench.director.playing() == :bar
}

test "sound that wasn't acknowledged hasn't been given" {
  var bench = Bench.new()
  bench.watch(streamer.place)
  has_let_go = each(true, false)
  if has_let_go { bench.report(:bar_let_go) }
  bench.watch(streamer.place)
  bench.report(:undelivered(:send_sound(streamer.place)))
  expect (bench.director.playing() == :speakers) == has_let_go
  expect bench.wait(1s).has(:send_sound(streamer.place)) and bench.director.playing() == :bar
}

test "a bar that already has my sound gets nothing more for taking it" {
  var room = watching(each(streamer.place, console.place), [])
  room.take_sound()
  expect room.sent_within(1m).is_empty()
}

test "a bar that carries my picture is switched when it comes up by taking the sound" {
  var room = watching(console.place, [])
  output = each(Output.all)
  room.choose_output(output)
  room.pass(1m)
  room.turn_off_by_hand(bar)
  room.pass(1m)
  room.take_sound()
  last: Command = if output == :bar { :send_sound(console.place) } else { :release_sound }
  expect room.sent_within(1m) == [bar_input(1), :route(console.place), last]
  expect room.director.status() == :watching
}

test "with the television off, what the bar says sends nothing and leaves the output alone" {
  var bench = Bench.new()
  output = each(Output.all)
  bench.report(:chose_output(output))
  bench.report(:pressed_on(bar.address))
  bench.report(:bar_took_sound)
  expect bench.wait(1m).is_empty() and bench.director.playing() == :bar
  bench.report(:bar_let_go)
  expect bench.commands().is_empty() and bench.director.playing() == :nowhere
  expect bench.director.output() == output and bench.director.status() == :off
}

test "what the bar says is refused if there's no bar, though an output can be chosen" {
  var bench = Bench.empty()
  bench.watch(0)
  bench.report(:chose_output(each(:bar, :speakers)))
  expect bench.report(each(:bar_took_sound, :bar_let_go)) fails :unknown_device
  expect bench.commands().is_empty() and bench.director.playing() == :speakers
}

test "a bar that's turned on by hand gets the sound every time, even if it leaves the wire" {
  var room = watching(streamer.place, [])
  room.unit(bar).quirks.leaves_wire_while_starting = each(true, false)
  for _ in 0..10 {
    room.turn_off_by_hand(bar)
    room.pass(1s)
    room.start(bar, :person)
    expect room.orders_within(5s) == [:send_sound(streamer.place)]
  }
}

type Tenths = Int where 0 <= it <= 99

test "the wire goes quiet, though a bar takes the sound after each command and misreports its power" (
  output: Output,
  is_for_picture: Bool,
  reply_tenths: ReplyTenths,
  delay: Tenths,
  always_says: PowerStatus,
) {
  var room = with_boxes([])
  edit unit = room.unit(bar)
  unit.quirks.reply_tenths = reply_tenths
  unit.always_says = always_says
  unit.confirms_sound = true
  unit.takes_sound_when_woken = true
  unit.takes_back_after = delay * 100ms
  unit.takes_after_route = delay * 100ms
  room.choose_output(output)
  room.use_remote(if is_for_picture { console.place } else { streamer.place })
  room.pass(10m)
  room.insist("the wire goes quiet", room.sent_within(5m).all(command => command is :standby(_)))
}
