// Some hubs report each change that they were told to make, a little late, in the same words as a
// press of their button. A viewer may be stepping back to that input, so such a report is followed.
// But it can lead to another command, so this keeps the two from going on for ever.

import ./place { Place, parent, path_to }
import ./power { longest_reply, longest_wake }

// A viewer who's still stepping presses again within this time.
const lull = 2s

pub type Kind =
  | route
  | switch
  // A switch that has been echoed, and stays on the list in place of an older order.
  | stand_in

// A command that put a hub on an input.
pub type Order { input: Place, pub readonly kind: Kind, sent_at: MonotonicTime }

fn Order.may_be_echoed(self, now: MonotonicTime) -> Bool { now <= @sent_at + longest_wake }

pub type Echoes {
  // The orders that a hub may yet report, oldest first.
  orders: List<Order> = [],
  // The latest input that was followed and can't have been an echo.
  pressed: Place = place.television,
  // When a report that may be an echo was last followed, unless there's been a sure press since.
  doubted_at: MonotonicTime? = none,
  // This doubles each time that such a report leads to a command, until the next report arrives
  // during the pause. That leaves fewer commands to be echoed, and in the end only one.
  least_pause: Duration = 0s,
}

pub fn Echoes.new() -> Echoes { Echoes {} }

// Records a switch of this hub toward `source`, or with no hub, a route that's for all on the way.
pub fn Echoes.note_order(edit self, source: Place, hub: Place?, now: MonotonicTime) {
  @write_off_orders(now)
  for input in path_to(source) {
    if hub is some(only) and only != parent(input) { continue }
    @orders.push(Order { input, kind: if hub is none { :route } else { :switch }, sent_at: now })
  }
}

// Returns the order that a report of this input may be the echo of. A hub may echo its switches and
// not its routes, so that's the oldest switch if there is one, and otherwise the oldest order.
pub fn Echoes.order_for(self, input: Place, now: MonotonicTime) -> Order? {
  var oldest: Order? = none
  for order in @orders {
    if order.input != input or not order.may_be_echoed(now) { continue }
    if order.kind is :switch { return order }
    if oldest is none { oldest = order }
  }

  oldest
}

// Records a report of this input, since each order explains only one. It's always the oldest order
// that leaves the list, or one that's left could be written off before its echo comes. So if the
// report is put down to a later switch, that stands in for the oldest from now on.
pub fn Echoes.use_up_order(edit self, input: Place, now: MonotonicTime) {
  @write_off_orders(now)
  oldest = @orders.find_where(order => order.input == input) else return
  if edit @orders.first_where(order => order.input == input and order.kind is :switch)
      is some(echoed) {
    echoed.kind = :stand_in
  }

  _ = @orders.remove(oldest)
}

fn Echoes.write_off_orders(edit self, now: MonotonicTime) {
  @orders.retain(order => order.may_be_echoed(now))
}

pub fn Echoes.note_press(edit self, input: Place) {
  @pressed = input
  @doubted_at = none
  @least_pause = 0s
}

// Records that a report is followed though it may be this order's echo, and returns how long to
// send nothing. If it's an echo, those of any later orders are on their way, and the viewer may not
// have finished.
pub fn Echoes.note_doubt(edit self, order: Order, now: MonotonicTime) -> Duration {
  latest = @orders.last_where(other => parent(other.input) == parent(order.input)) else order
  last_sent_at = max(order.sent_at, latest.sent_at)
  if @doubted_at is some(time) and last_sent_at >= time { @least_pause = max(@least_pause * 2, 1s) }

  @doubted_at = now
  if now > order.sent_at + longest_reply { return @least_pause }
  max(@least_pause, last_sent_at - order.sent_at + lull)
}

pub fn Echoes.may_echo_switch(self, hub: Place) -> Bool {
  @orders.any(order => order.kind is :switch and parent(order.input) == hub)
}

// Takes in a report of the input that the hub was already on, which no press gives. If the hub has
// now echoed every order, returns the input of the viewer's last press, unless that's this one.
pub fn Echoes.hear_repeat(edit self, input: Place, order: Order?) -> Place? {
  // With more reports than orders, the one before was a press after all.
  if order is none { @note_press(input) }
  if @pressed == input or @orders.any(other => parent(other.input) == parent(input)) { return none }
  @pressed
}
