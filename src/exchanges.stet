// Stops a route and what answers it from setting each other off for ever. There are three ways for
// that to happen, and each has its own limit.
//
// `Answers` is for a box that isn't chosen and claims the screen after each route, and for a hub
// that reports an input. Taking the screen back sends another route.
// - Each place's first five answers get a route.
// - Every count starts again at a choice of source. One place's also does when it's heard from over
//   10 s after any route.
//
// `Rally` is for the chosen box, whose claim after each route looks like someone turning it on.
// Bringing it up again sends another route.
// - The first such claim gets a route, and the second closes the rally.
// - It opens again when the screen has to be taken back, when a claim can't be an answer, and when
//   the picture is lost. But a device that says "standby" while it's on only seems to lose the
//   picture, so just five of those relapses in a row count.
// - The count of relapses starts again with a new plan for any reason but the chosen box's own
//   claim, and when the picture is lost with no route due or sent in 90 s.
//
// `Comebacks` is for a bar that takes the sound after each route, and says "standby" when it's
// asked. Each time that it seems to come up, it's sent the route and the sound again.
// - It gets those five times.
// - The count starts again with any new plan, at a choice of output, and when it joins the wire.
//
// Two exchanges are stopped elsewhere: a hub's echoes of its commands in echoes.stet, and a bar's
// taking the sound back when it's told to let go in sound.stet.

import ./place { Place }
import ./power { long_ago, longest_reply, longest_wake }

// How many of one place's answers get a route.
const most_routed = 5

// Counting stops at the first answer that gets none.
pub type Count = Int where 0 <= it <= most_routed + 1

pub type Answers {
  // When the latest route was sent, for any choice.
  pub readonly routed_at: MonotonicTime = long_ago,
  // How many times in a row the box or hub at each place has claimed the screen or reported an
  // input just after a route, for this choice.
  counts: Map<Place, Count> = Map(),
  // In this run of routes, the screen was last won by a claim that may only have been an answer.
  is_in_doubt: Bool = false,
}

pub fn Answers.new() -> Answers { Answers {} }

pub fn Answers.count(self, location: Place) -> Count { @counts.get(location) else 0 }

// Returns whether the latest claim or report from this place may lead to a route.
pub fn Answers.needs_route(self, location: Place) -> Bool { @count(location) <= most_routed }

// Returns whether a claim or a report now may be the answer to a route.
pub fn Answers.is_expected(self, now: MonotonicTime) -> Bool { now <= @routed_at + longest_reply }

// Returns whether a claim now is taken for an answer, even if it looks like a box being turned on.
// Otherwise two such boxes would take turns, and each win would start the counts again.
pub fn Answers.explains_claim(self, now: MonotonicTime) -> Bool {
  @is_in_doubt and @is_expected(now)
}

pub fn Answers.note_route(edit self, now: MonotonicTime) {
  if now > @routed_at + longest_wake { @is_in_doubt = false }
  @routed_at = now
}

// Counts a claim from the box at this place, or a report from the hub there, if it may be an
// answer.
pub fn Answers.note_claim_or_report(edit self, location: Place, now: MonotonicTime) {
  if not @is_expected(now) {
    _ = @counts.swap_remove(location)
  } else if @needs_route(location) {
    @counts[location] = @count(location) + 1
  }
}

pub fn Answers.note_choice(edit self) { self = Answers { routed_at: @routed_at } }

// Records that a box has won the screen from another.
pub fn Answers.note_win(edit self, now: MonotonicTime) {
  @note_choice()
  @is_in_doubt = @is_expected(now)
}

// Records that the chosen box has won the screen again. If its claim may be an answer, that's only
// a choice with a press, and then only once, since someone who's playing presses keys all the
// while. Returns whether it's a choice.
pub fn Answers.note_renewal(edit self, may_be_answer: Bool, was_pressed: Bool) -> Bool {
  is_choice = not may_be_answer or (was_pressed and not @is_in_doubt)
  if is_choice { @note_choice() }
  @is_in_doubt = may_be_answer
  is_choice
}

// How many losses of the picture in a row, with routes in between, open a rally again.
const most_relapses = 5

// How far a rally has gone. A claim is in doubt if it may be an answer.
type Stage =
  | open
  // A claim in doubt was put down to a person.
  | doubted
  // A route was sent for it.
  | rerouted
  // Another claim in doubt followed. It gets no route, so there's nothing more to answer.
  | closed

pub type Rally {
  stage: Stage = :open,
  // When the latest route was sent for this source. Unlike `Answers`, it knows of no other's.
  source_routed_at: MonotonicTime = long_ago,
  // The source has gone off since then, and so won't be answering.
  has_source_gone: Bool = false,
  relapses: Int = 0,
}

pub fn Rally.new() -> Rally { Rally {} }

pub fn Rally.is_closed(self) -> Bool { @stage is :closed }

// Returns when the source was last sent a route, unless it has gone off since.
pub fn Rally.prompted_at(self) -> MonotonicTime {
  if @has_source_gone { long_ago } else { @source_routed_at }
}

// Returns whether a claim from the source now is most likely an answer.
pub fn Rally.expects_answer(self, now: MonotonicTime) -> Bool {
  now <= @prompted_at() + longest_reply
}

// Returns whether a claim now could be an answer, from a source that was still starting.
pub fn Rally.may_be_answered(self, now: MonotonicTime) -> Bool {
  now <= @prompted_at() + longest_wake
}

// Returns this rally once the source's own claim has been put down to a person.
pub fn Rally.after_claim(self, now: MonotonicTime) -> Rally {
  if not @may_be_answered(now) { return Rally { relapses: @relapses } }
  Rally { ..self, stage: if @stage is :open | :doubted { :doubted } else { :closed } }
}

pub fn Rally.note_route(edit self, now: MonotonicTime) {
  @source_routed_at = now
  @has_source_gone = false
  if @stage is :doubted { @stage = :rerouted }
}

pub fn Rally.reopen(edit self) { @stage = :open }

// Records that the source or one of its hubs seems to have gone off. Returns whether the picture is
// taken to have really been lost, so that the next route isn't part of this rally.
pub fn Rally.note_loss(
  edit self,
  is_source: Bool,
  is_route_done: Bool,
  now: MonotonicTime,
) -> Bool {
  // The next route of a rally can be a long time waiting for a slow hub.
  if is_route_done and now > @source_routed_at + longest_wake {
    @relapses = 0
  } else if @relapses < most_relapses {
    @relapses += 1
  } else {
    return false
  }

  if is_source { @has_source_gone = true }
  @reopen()
  true
}

// How many of the bar's comebacks get the route and the sound.
const most_comebacks = 5

// How many times the bar has come up by taking the sound, while it was being asked.
pub type Comebacks { count: Int = 0 }

pub fn Comebacks.new() -> Comebacks { Comebacks {} }

// Counts a comeback, and returns whether the bar still gets the route and the sound for it.
pub fn Comebacks.note_another(edit self) -> Bool {
  if @count >= most_comebacks { return false }
  @count += 1
  true
}
