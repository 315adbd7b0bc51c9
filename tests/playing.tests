// A box that says "standby" while I play it. The room fails any test in which it's toggled off or
// put to sleep.

import /src/messages { Command }
import /src/power { PowerStatus }
import ./helpers/boxes { Box, bar, console, streamer }
import ./helpers/room { Retort, Room }
import ./helpers/usual_room { watching }

// Presses a key on this box at once and then at these intervals, and returns what's sent.
fn Room.play(edit self, box: Box, duration: Duration, interval: Duration = 5s) -> List<Command> {
  @sent.clear()
  end = @now + duration
  while @now < end {
    @report(:pressed_on(box.address))
    @pass(interval)
  }

  @sent
}

test "a console that says \"standby\" while I play it keeps the screen, and the wire goes quiet" {
  var room = watching(console.place, [])
  edit unit = room.unit(console)
  unit.always_says = :standby
  unit.quirks.reply_tenths = 5
  unit.retort = each(some(Retort { delay: 500ms, asks_for_television: true }), none)
  room.use_remote(console.place)
  early = room.play(console, 5m)
  late = room.play(console, 55m)
  expect (early + late).count(command => command is :route(_)) <= 10
  expect (early + late).count(command => command is :ask_power(_)) <= 1000
  expect late.all(command => command is :ask_power(_) | :standby(_))
  expect room.shows(console.place) and room.unit(console).toggled_at.size == 1
}

type Tenths = Int where 0 <= it <= 100
type StartSeconds = Int where 0 <= it <= 80
type Interval = Int where 1 <= it <= 15

data Vices {
  start_seconds: StartSeconds,
  always_says: PowerStatus?,
  answer_lag: Tenths,
  // How long it takes to answer a route with a claim, or for the bar by taking the sound.
  answers_route_after: Tenths?,
}

// Plays this box for 45 minutes, and expects the wire to be quiet for the last five.
fn expect_quiet(box: Box, vices: [Vices; 2], asks_for_television: Bool, interval: Interval) {
  var room = usual_room.with_boxes([])
  for at, each_box in [box, bar] {
    room.unit(each_box).start_time = vices[at].start_seconds * 1s
  }

  room.use_remote(box.place)
  room.pass(5m)

  for at, each_box in [box, bar] {
    room.unit(each_box).always_says = vices[at].always_says
    room.unit(each_box).answer_lag = vices[at].answer_lag * 100ms
  }

  room.unit(bar).takes_after_route = vices[1].answers_route_after.map(tenths => tenths * 100ms)
  room.unit(box).retort = vices[0].answers_route_after.map(tenths => Retort {
    delay: tenths * 100ms,
    asks_for_television,
  })

  room.use_remote(box.place)
  _ = room.play(box, 40m, interval * 1s)
  is_quiet = room.play(box, 5m, interval * 1s).all(command => command is :standby(_))
  room.insist("the wire goes quiet", is_quiet and room.shows(box.place))
}

test "whatever the box that I play and the bar say, the wire goes quiet while I play" (
  is_console: Bool,
  vices: [Vices; 2],
  asks_for_television: Bool,
  interval: Interval,
) {
  set_time_limit(120s)
  expect_quiet(if is_console { console } else { streamer }, vices, asks_for_television, interval)
}

test "that's so even if each route waits over 90 s for a slow bar" {
  quick = Vices {
    start_seconds: 0,
    always_says: :turning_off,
    answer_lag: 0,
    answers_route_after: 0,
  }

  slow = Vices { ..quick, start_seconds: 38, always_says: :turning_on, answer_lag: 23 }
  expect_quiet(console, [quick, slow], false, 2)
}
