// Hubs that report an input after every route, whoever it's for. The room fails any test in which a
// command isn't for the latest choice.

import /src/messages { Output }
import ./helpers/boxes { Box, bar, console, first, hub, streamer }
import ./helpers/room { InputReport }
import ./helpers/usual_room { watching }

test "a hub that answers every route with its input gets six, and doesn't take my screen" {
  box = each(hub, bar)
  var room = usual_room.with_boxes(if box == hub { [hub, first] } else { List<Box>() })
  room.choose_output(each(Output.all))
  room.unit(box).state = :on
  room.unit(box).input_report = InputReport { input: 1 }
  room.use_remote(streamer.place)
  expect room.sent_within(1m).count(command => command is :route(_)) == 6
  expect room.director.status() == :watching and room.shows(streamer.place)
  expect room.sent_within(1h).all(command => command is :standby(_))
  expect room.unit(console).toggled_at.is_empty()
}

test "a bar that only has my sound is followed if I switch it over 10 s after a route" {
  var room = watching(streamer.place, [])
  room.choose_with(bar, 1)
  room.pass(1m)
  expect room.shows(console.place) and room.director.status() == :watching
}
