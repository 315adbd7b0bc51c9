// Giving the sound bar the sound of the chosen source. Unlike sound.stet's, this state is part of a
// plan, and begins again with each choice.

import ./exchanges { Comebacks }
import ./messages { retry_pause }
import ./place { Place, carries }
import ./power { long_ago, longest_reply }

// Whether the viewer has called for the bar since they chose the source, by making it the output.
type Call =
  | not_called
  | called_with_no_bar
  // Where the bar then was, and when.
  | called(Place, MonotonicTime)

pub type Handover {
  pub readonly is_sent: Bool = false,
  held_until: MonotonicTime = long_ago,
  call: Call = :not_called,
  pub comebacks: Comebacks = Comebacks.new(),
}

pub fn Handover.new() -> Handover { Handover {} }

pub fn Handover.is_due(self, now: MonotonicTime) -> Bool { not @is_sent and now >= @held_until }
pub fn Handover.is_bar_called(self) -> Bool { @call is not :not_called }

// Returns when the viewer called for the bar, if that was only just before `time` and this place is
// the bar's or one of its hubs'.
pub fn Handover.recent_call(self, location: Place, time: MonotonicTime) -> MonotonicTime? {
  :called(bar, called_at) = @call else return none
  if time < called_at + longest_reply and carries(location, bar) { called_at } else { none }
}

pub fn Handover.note_sent(edit self) { @is_sent = true }
pub fn Handover.repeat(edit self) { @is_sent = false }

pub fn Handover.repeat_later(edit self, now: MonotonicTime) {
  @is_sent = false
  @held_until = now + retry_pause
}

// Starts again when the viewer chooses an output.
pub fn Handover.restart(edit self) { self = Handover { held_until: @held_until } }

pub fn Handover.note_call(edit self, bar: Place?, now: MonotonicTime) {
  @call = if bar is some(location) { :called(location, now) } else { :called_with_no_bar }
}

pub fn Handover.note_bar_arrival(edit self) { @comebacks = Comebacks.new() }
