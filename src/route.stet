// Decides when the route to the source is sent. Many boxes answer a route with a claim, and a claim
// can lead to a route, so this keeps the two from going on for ever.

import ./power { long_ago, longest_reply, longest_wake }

// How far a run of routes and claims has gone. A claim is in doubt if it may be an answer.
type Exchange =
  | open
  // A claim in doubt was put down to a person.
  | doubted
  // A route was sent for it.
  | rerouted
  // Another claim in doubt followed. It gets no route, so there's nothing more to answer.
  | closed

pub type Route {
  is_sent: Bool = false,
  // When the source was last sent a route, unless it has gone off since.
  pub readonly sent_at: MonotonicTime = long_ago,
  held_until: MonotonicTime = long_ago,
  exchange: Exchange = :open,
}

pub fn Route.new() -> Route { Route {} }

// Returns the route for a plan that starts again because of the source's own claim.
pub fn Route.renewed(self, now: MonotonicTime) -> Route {
  if not @may_be_answered(now) { return Route.new() }
  Route {
    sent_at: @sent_at,
    exchange: if @exchange is :open | :doubted { :doubted } else { :closed },
  }
}

pub fn Route.is_done(self) -> Bool { @is_sent or @exchange is :closed }
pub fn Route.is_due(self, now: MonotonicTime) -> Bool { not @is_done() and now >= @held_until }

// Returns whether a claim now is most likely an answer.
pub fn Route.was_just_sent(self, now: MonotonicTime) -> Bool { now <= @sent_at + longest_reply }

// Returns whether a claim now could be an answer, from a box that was still starting.
pub fn Route.may_be_answered(self, now: MonotonicTime) -> Bool { now <= @sent_at + longest_wake }

pub fn Route.note_sent(edit self, now: MonotonicTime) {
  @is_sent = true
  @sent_at = now
  if @exchange is :doubted { @exchange = :rerouted }
}

pub fn Route.repeat(edit self) { @is_sent = false }

// Has a route that was sent before wait until the source has had time to claim the screen.
pub fn Route.hold_repeat(edit self, now: MonotonicTime) {
  if @is_sent { @held_until = now + longest_reply }
}

pub fn Route.release(edit self) { @held_until = long_ago }

// Records that the source has gone off, and so won't be answering.
pub fn Route.forget(edit self) { @sent_at = long_ago }

// Records that the picture has really been lost, so that the next route isn't part of an exchange.
pub fn Route.reopen(edit self) {
  @is_sent = @is_done()
  @exchange = :open
}

pub fn Route.restore(edit self) { self = Route { sent_at: @sent_at } }

pub fn Route.restore_at(edit self, time: MonotonicTime) {
  self = Route { sent_at: @sent_at, held_until: time }
}

// How many losses of the picture in a row, with routes in between, start the exchange afresh.
const most_relapses = 5

// A device that answers each route, and says "standby" when it's asked, seems to come up and go off
// again for ever. This counts how often it has.
pub type Relapses { routed_at: MonotonicTime = long_ago, count: Int = 0 }

pub fn Relapses.new() -> Relapses { Relapses {} }

pub fn Relapses.note_route(edit self, now: MonotonicTime) { @routed_at = now }

// Records that a device on the picture's way seems to have gone off, and returns whether to take
// the picture to have really been lost.
pub fn Relapses.note_loss(edit self, route: Route, now: MonotonicTime) -> Bool {
  // The next route of an exchange can be a long time waiting for a slow hub.
  if route.is_done() and now > @routed_at + longest_wake {
    @count = 0
    return true
  }

  if @count >= most_relapses { return false }
  @count += 1
  true
}
