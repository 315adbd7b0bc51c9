// Claims that were just refused. A hub follows whichever box claims the screen, and may report that
// in the same words as a press of its button.

import ./exchanges { Answers }
import ./place { Place, carries, is_on_the_way, may_show }
import ./power { longest_reply }

type Rebuff {
  until: MonotonicTime,
  // How many times a hub may yet report that it has followed this box.
  reports_due: Size = 1,
  // A hub has been put on another input since, so it can follow the box again.
  is_undone: Bool = false,
}

// A box is known by its place, whether or not it has announced itself.
pub type Rebuffs { by_place: Map<Place, Rebuff> = Map() }

pub fn Rebuffs.new() -> Rebuffs { Rebuffs {} }

// A box at this input, or behind it, has just been refused.
pub spec fn Rebuffs.has_just_refused(self, input: Place, now: MonotonicTime) -> Bool {
  any location, rebuff in @by_place { now <= rebuff.until and is_on_the_way(input, location) }
}

pub fn Rebuffs.note_refusal(edit self, location: Place, now: MonotonicTime) {
  @by_place.retain((_, other) => now <= other.until)
  var rebuff = Rebuff { until: now + longest_reply }
  if @by_place.get(location) is some(earlier) {
    rebuff.reports_due = max(earlier.reports_due, 1)
    if earlier.is_undone and earlier.reports_due > 0 { rebuff.reports_due += 1 }
  }

  @by_place[location] = rebuff
}

pub fn Rebuffs.note_hub_moved(edit self) {
  for _, edit rebuff in @by_place { rebuff.is_undone = true }
}

// Returns whether a hub that reports this input may be following a box that was just refused.
pub fn Rebuffs.explains(self, input: Place, now: MonotonicTime) -> Bool {
  claim result == @has_just_refused(input, now)

  @by_place.any((location, rebuff) => rebuff.explains(input, location, now))
}

// Records that a hub has reported following the refused boxes behind this input.
pub fn Rebuffs.note_followed(edit self, input: Place, now: MonotonicTime) {
  for location, edit rebuff in @by_place {
    if rebuff.explains(input, location, now) and rebuff.reports_due > 0 { rebuff.reports_due -= 1 }
  }
}

// Returns whether any box that a hub may have followed to this input still gets a route.
pub fn Rebuffs.is_route_owed(self, input: Place, answers: Answers, now: MonotonicTime) -> Bool {
  @by_place.any((location, rebuff) => {
    rebuff.explains(input, location, now) and answers.needs_route(location)
  })
}

// Returns whether this hub may have left its input to follow a box that was just refused.
pub fn Rebuffs.may_have_moved(self, hub: Place, source: Place, now: MonotonicTime) -> Bool {
  @by_place.any((location, rebuff) => {
    rebuff.explains(hub, location, now) and may_follow(hub, location, source)
  })
}

// Records that the viewer has stepped this hub away from `source`. If it has already followed a
// box, it's the viewer who steps on and comes back to that.
pub fn Rebuffs.note_step(edit self, hub: Place, source: Place) {
  @by_place.retain(
    (location, rebuff) => rebuff.reports_due > 0 and may_follow(hub, location, source)
  )
}

// Returns whether this rebuff, of the box at `location`, is recent and could draw a hub to `input`.
fn Rebuff.explains(self, input: Place, location: Place, now: MonotonicTime) -> Bool {
  now <= @until and carries(input, location)
}

// Returns whether this hub may have been moved by the refused box at `location`. One that's in
// front of a chosen hub was already on the right input for each box behind that.
fn may_follow(hub: Place, location: Place, source: Place) -> Bool {
  (hub == source and hub != place.television) or not may_show(source, location)
}
