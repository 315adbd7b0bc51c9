// Boxes and hubs that answer every route, whoever it's for, or that misreport their power. The wire
// has to go quiet all the same. The room fails any test in which a box that's in use is toggled off
// or put to sleep.

import /src/messages { Command, Output }
import /src/power { PowerStatus }
import ./helpers/bench { Bench, bar_input }
import ./helpers/boxes {
  Box, Echo, bar, console, first, hub, plain_switch, player, second, streamer,
}
import ./helpers/room { InputReport, Pick, ReplyTenths, Retort, Room }
import ./helpers/usual_room { watching }

// Has this box wake for an update, and answer every route from then on.
fn Room.set_off(edit self, box: Box) {
  @unit(box).retort = Retort {}
  @start(box, :update)
}

// Lets time pass, and returns the routes that are sent in it.
fn Room.routes_within(edit self, duration: Duration) -> List<Command> {
  @sent_within(duration).filter(command => command is :route(_))
}

fn to_console(count: Size) -> List<Command> { List.filled(count, Command.route(console.place)) }

test "a box that answers every route gets six, and then the inputs and the sound alone" {
  var room = watching(console.place, [])
  is_announced = each(true, false)
  if not is_announced { room.report(:left(streamer.address)) }
  room.set_off(streamer)
  expect room.routes_within(10m) == to_console(6)

  inputs: List<Command> = [:show_input(2), bar_input(1)]
  expect room.sent.last_items(5)
    == [:route(console.place), :send_sound(console.place)] + inputs + [:send_sound(console.place)]
  expect not room.sent.any(command => command is :power_on(_) | :toggle_power(_) | :standby(_))
  expect room.director.status() == :watching
}

test "a box that answers routes gets six more when I choose again, and the screen if it's pressed" {
  var room = watching(console.place, [])
  room.set_off(streamer)
  expect room.routes_within(2m) == to_console(6)
  room.use_remote(console.place)
  expect room.routes_within(2m) == to_console(6)

  room.turn_on_by_hand(streamer)
  room.in_flight.push((room.now, :claimed_screen(streamer.place)))
  expect room.routes_within(2m) == [:route(streamer.place)]
  expect room.shows(streamer.place) and room.director.status() == :watching
}

const sources = [streamer, console, player, first, second]
const choices = sources[..] + [bar, plain_switch]

test "a hub that follows a box past its five answers is switched back with no route" {
  var room = watching(console.place, [player])
  room.unit(bar).quirks.reports_following = true
  room.set_off(player)
  room.pass(2m)

  // The one route is for another box's update.
  room.report(:claimed_screen(streamer.place))
  room.unit(bar).quirks.reply_tenths = 20
  expect room.routes_within(1m) == to_console(1)
  expect room.sent.count(command => command == bar_input(1)) == 3 and room.shows(console.place)
}

test "each box's answers are counted apart, and a route owed to one isn't dropped for another" {
  var room = watching(console.place, [player])
  room.set_off(streamer)
  room.pass(2m)
  room.unit(player).retort = Retort {}
  room.start(player, :update)
  expect room.routes_within(2m) == to_console(6)
}

test "a claim that's over 10 s after any route starts that box's count again" {
  var bench = Bench.new()
  bench.watch(console.place)
  _ = bench.wait(2m)
  for _ in 0..6 {
    bench.report(:claimed_screen(streamer.place))
    expect bench.commands().has(:route(console.place))
  }

  is_new = each(true, false)
  bench.now += if is_new { 10001ms } else { 10s }
  for claims in 1..=7 {
    bench.report(:claimed_screen(streamer.place))
    expect bench.commands().has(:route(console.place)) == (is_new and claims <= 6)
  }
}

test "switching a hub, or turning on any box, starts the counts of answers again" {
  var room = watching(console.place, [player]), chosen = player
  room.set_off(streamer)
  room.pass(each(30s, 2m))
  match each("hub", "another box", "the chosen box") {
    "hub" => room.choose_with(bar, 2)
    "another box" => room.turn_on_by_hand(player)
    else => {
      chosen = console
      room.report(:pressed_on(console.address))
      room.report(:claimed_screen(console.place))
    }
  }

  expect room.routes_within(2m) == List.filled(6, Command.route(chosen.place))
}

test "a slow console still gets its route, once another box has answered five" {
  var room = usual_room.with_boxes([])
  room.unit(console).start_time = 45s
  room.unit(streamer).state = :on
  room.unit(streamer).retort = Retort {}
  room.use_remote(console.place)
  expect room.routes_within(40s) == to_console(6)
  expect room.routes_within(2m) == to_console(1) and room.director.status() == :watching
}

test "a chosen console that answers slowly doesn't keep starting another box's count again" {
  var room = watching(console.place, [])
  room.unit(console).retort = Retort { delay: each(12s, 80s), asks_for_television: true }
  room.set_off(streamer)
  expect room.goes_quiet(each(none, some(console)))
}

test "two boxes that ask for the television after every route don't take turns for ever" {
  var room = watching(console.place, [])
  room.is_choice_plain = false
  room.unit(streamer).state = :on
  retort = Retort { delay: each(4s, 10s), asks_for_television: true }
  for box in [streamer, console] { room.unit(box).retort = retort }
  room.use_remote(console.place)
  expect room.goes_quiet(none)
}

test "a chosen box that answers routes, and says that it's in standby, doesn't fill the wire" {
  var room = usual_room.with_boxes([])
  edit unit = room.unit(streamer)
  unit.retort = Retort { delay: 2s, asks_for_television: each(false, true) }
  unit.always_says = :standby
  unit.quirks.reply_tenths = 10
  room.use_remote(streamer.place)
  expect room.goes_quiet(none)
}

type DelayTenths = Int where 0 <= it <= 100

data Habits {
  // How long each source takes to answer a route, if it does.
  delays: [DelayTenths?; 5],
  // How long the hubs take to say that they've followed a box, if they do.
  hub_delay: ReplyTenths?,
  is_chosen_box_asking: Bool,
  // Someone presses the chosen box's keys all the while.
  is_played: Bool,
}

// Returns a room whose sources are all on, and in which this box has just been chosen again.
fn with_habits(chosen: Box, habits: Habits) -> Room {
  var room = watching(chosen.place, [player, plain_switch, first, second])
  for at, box in sources {
    room.unit(box).state = :on
    room.unit(box).retort = habits.delays[at].map(tenths => Retort {
      delay: tenths * 100ms,
      asks_for_television: box == chosen and habits.is_chosen_box_asking,
    })
  }

  for box in [bar, plain_switch] {
    room.unit(box).quirks.reports_following = habits.hub_delay is not none
    room.unit(box).quirks.reply_tenths = habits.hub_delay else 0
  }

  room.use_remote(chosen.place)
  room
}

// Lets ten minutes pass, and returns whether only idle devices were sent anything in the last two.
fn Room.goes_quiet(edit self, played: Box?) -> Bool {
  for seconds in 0..600 by 5 {
    if seconds == 480 { @sent.clear() }
    if played is some(box) and box.kind == :source { @report(:pressed_on(box.address)) }
    @pass(5s)
  }

  @sent.all(command => command is :standby(_))
}

test "whichever boxes answer routes within 10 s, the wire goes quiet and my choice stands" (
  pick: Pick,
  habits: Habits,
) {
  chosen = choices[pick % choices.size]
  var room = with_habits(chosen, habits)
  expect room.goes_quiet(if habits.is_played { chosen } else { none })
  expect room.director.status() == :watching

  // Only a route can move the plain switch.
  expect room.shows(chosen.place) or plain_switch.is_on_way_to(chosen.place)
}

data Vices { asks_for_television: Bool, always_says: PowerStatus?, reply_tenths: ReplyTenths }

test "the wire goes quiet, though boxes that answer routes imitate a person or misreport power" (
  pick: Pick,
  habits: Habits,
  vices: [Vices; 5],
  echo_tenths: DelayTenths?,
) {
  chosen = choices[pick % choices.size]
  var room = with_habits(chosen, habits)
  room.is_choice_plain = false
  for at, box in sources {
    edit unit = room.unit(box)
    if edit unit.retort is some(retort) {
      retort.asks_for_television = vices[at].asks_for_television
    }

    unit.quirks.reply_tenths = vices[at].reply_tenths

    // The console would be toggled off for saying "standby", and so would answer no more.
    if box != console { unit.always_says = vices[at].always_says }
  }

  if echo_tenths is some(tenths) {
    echo = Echo { of_switches: true, of_routes: true, delay: tenths * 100ms }
    for box in [bar, plain_switch] { room.unit(box).echo = echo }
  }

  expect room.goes_quiet(none)
}

test "a hub that answers every route with its input gets six, and doesn't take my screen" {
  box = each(hub, bar)
  var room = usual_room.with_boxes(if box == hub { [hub, first] } else { List<Box>() })
  room.choose_output(each(Output.all))
  room.unit(box).state = :on
  room.unit(box).input_report = InputReport { input: 1 }
  room.use_remote(streamer.place)
  expect room.sent_within(1m).count(command => command is :route(_)) == 6
  expect room.director.status() == :watching and room.shows(streamer.place)
  expect room.sent_within(1h).all(command => command is :standby(_))
  expect room.unit(console).toggled_at.is_empty()
}

const switch = hub.at(0x4000)
const third = Box { kind: :source, address: 6, place: 0x4100 }

// Input 0 stands for the hub's own place.
type Input = u8 where it <= 2
data HubHabit { input: Input, delay: DelayTenths, always_says: PowerStatus? }

test "the wire goes quiet, whichever hubs answer routes with an input, on my source's way or not" (
  pick: Pick,
  habits: [HubHabit?; 3],
  is_on_speakers: Bool,
) {
  all = choices[..] + [switch, third]
  chosen = all[pick % all.size]
  var room = watching(chosen.place, [player, plain_switch, first, second, switch, third])
  if is_on_speakers { room.choose_output(:speakers) }
  for at, box in [bar, plain_switch, switch] {
    habit = habits[at] else continue
    edit unit = room.unit(box)
    unit.state = :on
    unit.input_report = InputReport { input: habit.input, delay: habit.delay * 100ms }
    unit.always_says = habit.always_says

    // One that's on the way looks as if it had been switched by hand.
    if box.is_on_way_to(chosen.place) { room.is_choice_plain = false }
  }

  room.use_remote(chosen.place)
  expect room.goes_quiet(none)
  expect not room.is_choice_plain or room.director.status() == :watching
}

// Presses a key on this box at once and then at these intervals, and returns what's sent.
fn Room.play(edit self, box: Box, duration: Duration, interval: Duration = 5s) -> List<Command> {
  @sent.clear()
  end = @now + duration
  while @now < end {
    @report(:pressed_on(box.address))
    @pass(interval)
  }

  @sent
}

test "a console that says \"standby\" while I play it keeps the screen, and the wire goes quiet" {
  var room = watching(console.place, [])
  edit unit = room.unit(console)
  unit.always_says = :standby
  unit.quirks.reply_tenths = 5
  unit.retort = each(some(Retort { delay: 500ms, asks_for_television: true }), none)
  room.use_remote(console.place)
  early = room.play(console, 5m)
  late = room.play(console, 55m)
  expect (early + late).count(command => command is :route(_)) <= 10
  expect (early + late).count(command => command is :ask_power(_)) <= 1000
  expect late.all(command => command is :ask_power(_) | :standby(_))
  expect room.shows(console.place) and room.unit(console).toggled_at.size == 1
}

type StartSeconds = Int where 0 <= it <= 80
type Interval = Int where 1 <= it <= 15

data Flaws {
  start_seconds: StartSeconds,
  always_says: PowerStatus?,
  answer_lag: DelayTenths,
  // How long it takes to answer a route with a claim, or for the bar by taking the sound.
  answers_route_after: DelayTenths?,
}

// Plays this box for 45 minutes, and expects the wire to be quiet for the last five.
fn expect_quiet(box: Box, flaws: [Flaws; 2], asks_for_television: Bool, interval: Interval) {
  var room = usual_room.with_boxes([])
  for at, each_box in [box, bar] {
    room.unit(each_box).start_time = flaws[at].start_seconds * 1s
  }

  room.use_remote(box.place)
  room.pass(5m)

  for at, each_box in [box, bar] {
    room.unit(each_box).always_says = flaws[at].always_says
    room.unit(each_box).answer_lag = flaws[at].answer_lag * 100ms
  }

  room.unit(bar).takes_after_route = flaws[1].answers_route_after.map(tenths => tenths * 100ms)
  room.unit(box).retort = flaws[0].answers_route_after.map(tenths => Retort {
    delay: tenths * 100ms,
    asks_for_television,
  })

  room.use_remote(box.place)
  _ = room.play(box, 40m, interval * 1s)
  is_quiet = room.play(box, 5m, interval * 1s).all(command => command is :standby(_))
  room.insist("the wire goes quiet", is_quiet and room.shows(box.place))
}

test "whatever the box that I play and the bar say, the wire goes quiet while I play" (
  is_console: Bool,
  flaws: [Flaws; 2],
  asks_for_television: Bool,
  interval: Interval,
) {
  set_time_limit(120s)
  expect_quiet(if is_console { console } else { streamer }, flaws, asks_for_television, interval)
}

test "the wire goes quiet while I play, even if each route waits over 90 s for a slow bar" {
  quick = Flaws {
    start_seconds: 0,
    always_says: :turning_off,
    answer_lag: 0,
    answers_route_after: 0,
  }

  slow = Flaws { ..quick, start_seconds: 38, always_says: :turning_on, answer_lag: 23 }
  expect_quiet(console, [quick, slow], false, 2)
}
