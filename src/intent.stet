// Tells a person who turns a box on from a box that wakes by itself.

import ./power { long_ago }

// Why a device took the screen, as far as anyone can tell. The first two get to keep it.
pub type Verdict =
  // Someone had just pressed one of its buttons.
  | pressed
  // It asked for the television as a box does when it's turned on, and has no record of false
  // alarms.
  | turned_on
  // The library or a person woke it, but something else has been chosen since.
  | late
  // Other devices were just being turned on or off, which sets some boxes off.
  | disturbed
  // It seems to have woken by itself.
  | update

pub fn Verdict.is_person(self) -> Bool { self is :pressed | :turned_on }

// The first row that matches wins.
table judge(
  was_pressed: Bool,
  was_woken: Bool,
  is_room_changing: Bool,
  asked_for_television: Bool,
  is_trusted: Bool,
) -> Verdict {
  true | _    | _    | _    | _    => :pressed
  _    | true | _    | _    | _    => :late
  _    | _    | true | _    | _    => :disturbed
  _    | _    | _    | true | true => :turned_on
  _    | _    | _    | _    | _    => :update
}

// How long after devices are turned on or off that others may still be reacting to it.
pub const settling_time = 10s

// A choice this soon after a verdict is the viewer's opinion of it.
const reaction_time = 30s

// A box that takes the screen and is asleep again this soon, with no key pressed, was never
// watched.
const shortest_session = 15m

// What one device has done lately, and how its requests for the screen have turned out.
pub type Record {
  pub readonly is_trusted: Bool = true,
  pub readonly verdict: Verdict? = none,
  judged_at: MonotonicTime = long_ago,
  pressed_at: MonotonicTime = long_ago,
  // Nothing else has been chosen since that press.
  is_press_current: Bool = false,
  asked_for_television_at: MonotonicTime = long_ago,
  // It has the screen on trust, and nobody has pressed a key since.
  is_on_trial: Bool = false,
  // The viewer hasn't made a choice since the verdict.
  is_verdict_open: Bool = false,
}

pub fn Record.new() -> Record { Record {} }

// Judges a request for the screen, and remembers the verdict.
pub fn Record.judge_claim(
  edit self,
  was_woken: Bool,
  is_room_changing: Bool,
  now: MonotonicTime,
) -> Verdict {
  asked_for_television = now <= @asked_for_television_at + power.longest_reply
  verdict = judge(
    @was_pressed(now) and @is_press_current,
    @was_pressed(now) or was_woken,
    is_room_changing,
    asked_for_television,
    @is_trusted,
  )
  @asked_for_television_at = long_ago
  @verdict = verdict
  @judged_at = now
  @is_verdict_open = true
  @is_on_trial = verdict is :turned_on
  verdict
}

// Returns whether a press of the device's own buttons could explain its waking now.
pub fn Record.was_pressed(self, now: MonotonicTime) -> Bool {
  now <= @pressed_at + power.longest_wake
}

// Returns whether the device was denied the screen a moment ago, and the viewer hasn't chosen
// since.
pub fn Record.was_just_denied(self, now: MonotonicTime) -> Bool {
  @is_verdict_open
    and now <= @judged_at + power.longest_reply
    and @verdict is some(verdict)
    and not verdict.is_person()
}

pub fn Record.note_request_for_television(edit self, now: MonotonicTime) {
  @asked_for_television_at = now
}

pub fn Record.note_press(edit self, now: MonotonicTime) {
  @pressed_at = now
  @is_press_current = true
  @note_viewer_present()
}

pub fn Record.note_viewer_present(edit self) { @is_on_trial = false }

// A press still counts afterward, since the report may be older than the press.
pub fn Record.note_asleep(edit self, now: MonotonicTime) {
  if @is_on_trial and now <= @judged_at + shortest_session { @is_trusted = false }
  @is_on_trial = false
}

// Learns from the viewer's next choice, which either includes this device or doesn't.
pub fn Record.note_choice(edit self, is_chosen: Bool, now: MonotonicTime) {
  if @is_verdict_open and now <= @judged_at + reaction_time {
    if @verdict is some(:turned_on) and not is_chosen { @is_trusted = false }
    if @verdict is some(:update) and is_chosen { @is_trusted = true }
  }

  @note_superseded()
}

// Forgets what this device did before the screen was given to another.
pub fn Record.note_superseded(edit self) {
  @is_verdict_open = false
  @is_on_trial = false
  @is_press_current = false
}
