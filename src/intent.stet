// Tells a person who turns a box on from a box that wakes by itself.

import ./power { long_ago }

// Why a device took the screen, as far as anyone can tell. The first two get to keep it.
pub type Verdict =
  // Someone had just pressed one of its buttons.
  | pressed
  // It asked for the television as a box does when it's turned on, and has no record of false
  // alarms.
  | turned_on
  // The library or a person woke it, but something else has been chosen since.
  | late
  // Other devices were just being turned on or off, or it was sent a route. That sets some boxes
  // off.
  | disturbed
  // It seems to have woken by itself.
  | update

pub fn Verdict.is_person(self) -> Bool { self is :pressed | :turned_on }

// The first row that matches wins.
table judge(
  was_pressed: Bool,
  was_woken: Bool,
  was_set_off: Bool,
  asked_for_television: Bool,
  is_trusted: Bool,
) -> Verdict {
  true | _    | _    | _    | _    => :pressed
  _    | true | _    | _    | _    => :late
  _    | _    | true | _    | _    => :disturbed
  _    | _    | _    | true | true => :turned_on
  _    | _    | _    | _    | _    => :update
}

// How a box that claims the screen stands with the viewer's choice.
pub type Standing =
  | uninvited
  // It's the chosen source, or is behind a chosen hub.
  | invited
  // The same, and it may only be answering a route.
  | prompted

// An invited box claims the screen in the ordinary course of things. Such a claim mustn't start a
// trial, or hide the verdict by which the box got the screen.
table is_worth_keeping(verdict: Verdict, standing: Standing, is_on_trial: Bool) -> Bool {
  _          | :uninvited | _     => true
  :pressed   | _          | _     => true
  :turned_on | :invited   | _     => true
  :update    | :invited   | false => true
  _          | _          | _     => false
}

// How long after devices are turned on or off that others may still be reacting to it.
pub const settling_time = 10s

// A choice this soon after a verdict is the viewer's opinion of it.
const reaction_time = 30s

// A box that takes the screen and is asleep again this soon, with no key pressed, was never
// watched.
const shortest_session = 15m

// What has become of the latest press on a device.
type Press =
  | current
  // It has won the screen, which one press does only once.
  | spent
  // The device has slept since then, so the press only counts again if it asks for the television.
  | outlived
  // Something else has been chosen since.
  | overruled

// What one device has done lately, and how its requests for the screen have turned out.
pub type Record {
  pub readonly is_trusted: Bool = true,
  pub readonly verdict: Verdict? = none,
  judged_at: MonotonicTime = long_ago,
  // When its latest claim wasn't put down to a person, unless it has slept or there's been a choice
  // since.
  denied_at: MonotonicTime = long_ago,
  pub readonly pressed_at: MonotonicTime = long_ago,
  press: Press = :overruled,
  pub readonly asked_for_television_at: MonotonicTime = long_ago,
  // It has the screen on trust, and nobody has pressed a key since.
  is_on_trial: Bool = false,
  // The viewer hasn't made a choice since the verdict.
  is_verdict_open: Bool = false,
}

pub fn Record.new() -> Record { Record {} }

// Its latest press hasn't won the screen yet, and nothing has been chosen since.
pub spec fn Record.is_press_waiting(self) -> Bool { @press is :current }

// Judges a request for the screen, and remembers a verdict that's worth keeping.
pub fn Record.judge_claim(
  edit self,
  standing: Standing,
  was_woken: Bool,
  was_set_off: Bool,
  now: MonotonicTime,
) -> Verdict {
  asked_for_television = now <= @asked_for_television_at + power.longest_reply
  verdict = judge(
    @was_pressed(now) and (@press is :current or (@press is :outlived and asked_for_television)),
    @was_pressed(now) or was_woken,
    was_set_off,
    asked_for_television,
    @is_trusted,
  )
  @asked_for_television_at = long_ago
  @denied_at = if verdict.is_person() { long_ago } else { now }
  if verdict is :pressed { @press = :spent }
  if not is_worth_keeping(verdict, standing, @is_on_trial) { return verdict }

  @verdict = verdict
  @judged_at = now
  @is_verdict_open = true
  @is_on_trial = verdict is :turned_on
  verdict
}

// Returns whether a press of the device's own buttons could explain its waking now.
pub fn Record.was_pressed(self, now: MonotonicTime) -> Bool {
  now <= @pressed_at + power.longest_wake
}

// Returns whether the device was denied the screen a moment ago, and may still be owed it.
pub fn Record.was_just_denied(self, now: MonotonicTime) -> Bool {
  now <= @denied_at + power.longest_reply
}

pub fn Record.note_request_for_television(edit self, now: MonotonicTime) {
  @asked_for_television_at = now
}

pub fn Record.note_press(edit self, now: MonotonicTime) {
  @pressed_at = now
  @press = :current
  @note_viewer_present()
}

pub fn Record.note_viewer_present(edit self) { @is_on_trial = false }

// A current press still counts afterward, since the report may be older than the press.
pub fn Record.note_asleep(edit self, now: MonotonicTime) {
  if @is_on_trial and now <= @judged_at + shortest_session { @is_trusted = false }
  @is_on_trial = false
  @denied_at = long_ago
  if @press is :spent { @press = :outlived }
}

// Learns from the viewer's next choice, which either includes this device or doesn't.
pub fn Record.note_choice(edit self, is_chosen: Bool, now: MonotonicTime) {
  if @is_verdict_open and now <= @judged_at + reaction_time {
    if @verdict is some(:turned_on) and not is_chosen { @is_trusted = false }
    if @verdict is some(:update) and is_chosen { @is_trusted = true }
  }

  @note_superseded()
}

// Drops a press of this device if the other was pressed after it.
pub fn Record.yield_to(edit self, other: Record) {
  if @pressed_at < other.pressed_at { @press = :overruled }
}

// Forgets what this device did before the screen was given to another.
pub fn Record.note_superseded(edit self) {
  @is_verdict_open = false
  @denied_at = long_ago
  @is_on_trial = false
  @press = :overruled
}
