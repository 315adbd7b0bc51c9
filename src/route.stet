// Decides when the route to the source is sent.

import ./exchanges { Rally }
import ./power { long_ago, longest_reply }

pub type Route {
  is_sent: Bool = false,
  held_until: MonotonicTime = long_ago,
  pub readonly rally: Rally = Rally.new(),
}

pub fn Route.new() -> Route { Route {} }

// Returns the route for a plan that starts again because of the source's own claim.
pub fn Route.renewed(self, now: MonotonicTime) -> Route { Route { rally: @rally.after_claim(now) } }

pub fn Route.is_done(self) -> Bool { @is_sent or @rally.is_closed() }
pub fn Route.is_due(self, now: MonotonicTime) -> Bool { not @is_done() and now >= @held_until }

pub fn Route.note_sent(edit self, now: MonotonicTime) {
  @is_sent = true
  @rally.note_route(now)
}

pub fn Route.repeat(edit self) { @is_sent = false }

// Has a route that was sent before wait until the source has had time to claim the screen.
pub fn Route.hold_repeat(edit self, now: MonotonicTime) {
  if @is_sent { @held_until = now + longest_reply }
}

pub fn Route.release(edit self) { @held_until = long_ago }

// Records that the source or one of its hubs seems to have gone off. A route that the rally left
// out doesn't become due for that.
pub fn Route.note_loss(edit self, is_source: Bool, now: MonotonicTime) {
  was_done = @is_done()
  if @rally.note_loss(is_source, was_done, now) { @is_sent = was_done }
}

// Makes the route due from this time, even if the rally had closed.
pub fn Route.restore(edit self, time: MonotonicTime = long_ago) {
  @is_sent = false
  @held_until = time
  @rally.reopen()
}
