// Boxes that claim the screen after every route, whoever it's for.

import /src/messages { Command }
import ./bench { bar_input }
import ./room { Box, Retort, Room }
import ./usual_room { console, streamer, watching }

// Has this box wake for an update, and answer every route from then on.
fn Room.set_off(edit self, box: Box) {
  @unit(box).retort = Retort {}
  @start(box, :update)
}

// Lets time pass, and returns the routes that are sent in it.
fn Room.routes_within(edit self, duration: Duration) -> List<Command> {
  @sent.clear()
  @pass(duration)
  @sent.filter(command => command is :route(_))
}

fn to_console(count: Size) -> List<Command> { List.filled(count, Command.route(console.place)) }

test "a box that answers every route gets six, and then the inputs and the sound alone" {
  var room = watching(console.place, [])
  is_announced = each(true, false)
  if not is_announced { room.report(:left(streamer.address)) }
  room.set_off(streamer)
  expect room.routes_within(10m) == to_console(6)

  inputs: List<Command> = [:show_input(2), bar_input(1)]
  expect room.sent.last_items(5)
    == [:route(console.place), :send_sound(console.place)] + inputs + [:send_sound(console.place)]
  expect not room.sent.any(command => command is :power_on(_) | :toggle_power(_) | :standby(_))
  expect room.director.status() == :watching
}

test "choosing again sends six more routes, and that box's own button still gets it the screen" {
  var room = watching(console.place, [])
  room.set_off(streamer)
  expect room.routes_within(2m) == to_console(6)
  room.use_remote(console.place)
  expect room.routes_within(2m) == to_console(6)

  room.turn_on_by_hand(streamer)
  room.in_flight.push((room.now, :claimed_screen(streamer.place)))
  expect room.routes_within(2m) == [:route(streamer.place)]
  expect room.shows(streamer.place) and room.director.status() == :watching
}
