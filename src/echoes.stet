// Some hubs report each change that they were told to make, a little late, in the same words as a
// press of their button. A viewer may be stepping back to that input, so such a report is followed.
// But it can lead to another command, so this keeps the two from going on for ever.

import ./place { Place, parent, path_to }
import ./power { longest_reply, longest_wake }

// A command that put a hub on an input. It's a route unless it was for that hub alone.
pub type Order { input: Place, pub readonly is_switch: Bool, sent_at: MonotonicTime }

pub type Echoes {
  // The orders that a hub may yet report, oldest first.
  orders: List<Order> = [],
  // When a report that may be an echo was last followed, unless there's been a sure press since.
  doubted_at: MonotonicTime? = none,
  // This doubles each time that such a report leads to a command, until the next report arrives
  // during the pause. That leaves fewer commands to be echoed, and in the end only one.
  least_pause: Duration = 0s,
}

pub fn Echoes.new() -> Echoes { Echoes {} }

// Records a switch of this hub toward `source`, or with no hub, a route that's for all on the way.
pub fn Echoes.note_order(edit self, source: Place, hub: Place?, now: MonotonicTime) {
  @write_off_orders(now)
  for input in path_to(source) {
    if hub is some(only) and only != parent(input) { continue }
    @orders.push(Order { input, is_switch: hub is not none, sent_at: now })
  }
}

// Returns the order that a report of this input may be the echo of. Each explains only one report.
pub fn Echoes.match_order(edit self, input: Place, now: MonotonicTime) -> Order? {
  @write_off_orders(now)
  index = @orders.find_where(order => order.input == input and order.is_switch)
    else @orders.find_where(order => order.input == input)

  @orders.remove(try index)
}

fn Echoes.write_off_orders(edit self, now: MonotonicTime) {
  @orders.retain(order => now <= order.sent_at + longest_wake)
}

pub fn Echoes.note_press(edit self) {
  @doubted_at = none
  @least_pause = 0s
}

// Records that a report is followed though it may be this order's echo, and returns how long to
// send nothing. If it's an echo, those of any later orders are on their way.
pub fn Echoes.note_doubt(edit self, order: Order, now: MonotonicTime) -> Duration {
  latest = @orders.last_where(other => parent(other.input) == parent(order.input)) else order
  if @doubted_at is some(time) and max(order.sent_at, latest.sent_at) >= time {
    @least_pause = max(@least_pause * 2, 1s)
  }

  @doubted_at = now
  is_overtaken = latest.input != order.input and latest.sent_at >= order.sent_at
  if not is_overtaken or now > order.sent_at + longest_reply { return @least_pause }
  max(@least_pause, latest.sent_at - order.sent_at + 1s)
}

pub fn Echoes.may_echo_switch(self, hub: Place) -> Bool {
  @orders.any(order => order.is_switch and parent(order.input) == hub)
}
