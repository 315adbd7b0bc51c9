// Some boxes claim the screen after every route, whoever it's for, and some hubs report their
// input. Taking the screen back sends another route. This counts each one's answers, so that the
// two don't go on for ever.

import ./place { Place }
import ./power { long_ago, longest_reply, longest_wake }

// How many of one box's answers get a route.
const most_routed = 5

// Counting stops at the first answer that gets none.
pub type Count = Int where 0 <= it <= most_routed + 1

pub type Answers {
  // When the latest route was sent, for any choice.
  pub readonly routed_at: MonotonicTime = long_ago,
  // How many times in a row each box has claimed the screen just after a route, for this choice.
  counts: Map<Place, Count> = Map(),
  // In this run of routes, the screen was last won by a claim that may only have been an answer.
  is_in_doubt: Bool = false,
}

pub fn Answers.new() -> Answers { Answers {} }

pub fn Answers.count(self, location: Place) -> Count { @counts.get(location) else 0 }

// Returns whether the latest claim from this place may lead to a route.
pub fn Answers.needs_route(self, location: Place) -> Bool { @count(location) <= most_routed }

pub fn Answers.is_expected(self, now: MonotonicTime) -> Bool { now <= @routed_at + longest_reply }

// Returns whether a claim now is taken for an answer, even if it looks like a box being turned on.
// Otherwise two such boxes would take turns, and each win would start the counts again.
pub fn Answers.explains_claim(self, now: MonotonicTime) -> Bool {
  @is_in_doubt and @is_expected(now)
}

pub fn Answers.note_route(edit self, now: MonotonicTime) {
  if now > @routed_at + longest_wake { @is_in_doubt = false }
  @routed_at = now
}

pub fn Answers.note_claim(edit self, location: Place, now: MonotonicTime) {
  if not @is_expected(now) {
    _ = @counts.swap_remove(location)
  } else if @needs_route(location) {
    @counts[location] = @count(location) + 1
  }
}

pub fn Answers.note_choice(edit self) { self = Answers { routed_at: @routed_at } }

// Records that a box has won the screen from another.
pub fn Answers.note_win(edit self, now: MonotonicTime) {
  @note_choice()
  @is_in_doubt = @is_expected(now)
}

// Records that the chosen box has won the screen again. If its claim may be an answer, that's only
// a choice with a press, and then only once, since someone who's playing presses keys all the
// while. Returns whether it's a choice.
pub fn Answers.note_renewal(edit self, may_be_answer: Bool, was_pressed: Bool) -> Bool {
  is_choice = not may_be_answer or (was_pressed and not @is_in_doubt)
  if is_choice { @note_choice() }
  @is_in_doubt = may_be_answer
  is_choice
}
