// A box that says "standby" while I play it. The room fails any test in which it's toggled off or
// put to sleep.

import /src/messages { Command }
import ./room { Box, Retort, Room }
import ./usual_room { console, watching }

// Presses a key on this box at once and then at these intervals, and returns what's sent.
fn Room.play(edit self, box: Box, duration: Duration, interval: Duration = 5s) -> List<Command> {
  @sent.clear()
  end = @now + duration
  while @now < end {
    @report(:pressed_on(box.address))
    @pass(interval)
  }

  @sent
}

test "a console that says \"standby\" while I play it keeps the screen, and the wire goes quiet" {
  var room = watching(console.place, [])
  edit unit = room.unit(console)
  unit.always_says = :standby
  unit.quirks.reply_tenths = 5
  unit.retort = each(some(Retort { delay: 500ms, asks_for_television: true }), none)
  room.use_remote(console.place)
  early = room.play(console, 5m)
  late = room.play(console, 55m)
  expect (early + late).count(command => command is :route(_)) <= 10
  expect (early + late).count(command => command is :ask_power(_)) <= 1000
  expect late.all(command => command is :ask_power(_) | :standby(_))
  expect room.shows(console.place) and room.unit(console).toggled_at.size == 1
}
