// Where the viewer wants the sound, and getting the sound bar to let go of it. Unlike a plan, this
// lasts from one source to the next.

import ./goal { Goal }
import ./messages { Command, Output, Playing, retry_pause }
import ./power { Belief }

pub type Sound {
  pub readonly output: Output = :bar,
  // From then on, the bar is to be told to let go.
  pub readonly release_at: MonotonicTime? = none,
}
  claim if @output is :bar { @release_at is none }

pub fn Sound.new() -> Sound { Sound {} }

// Returns where the sound is playing. `bar` is what's believed of the bar, if one is connected.
pub fn Sound.playing(self, bar: Belief?, is_television_on: Bool) -> Playing {
  if is_television_on and @output is :speakers { return :speakers }
  if bar is some(:awake) { return :bar }
  if is_television_on { :speakers } else { :nowhere }
}

pub fn Sound.next_command(self, goal: Goal, bar: Belief?, now: MonotonicTime) -> Command? {
  is_due = @release_at is some(time) and now >= time
  if is_due and goal is :watch(_) and bar is not none { :release_sound } else { none }
}

pub fn Sound.choose(edit self, output: Output, now: MonotonicTime) {
  self = Sound { output }
  @note_choice(now)
}

// Records a choice of source or output.
pub fn Sound.note_choice(edit self, now: MonotonicTime) { @release_from(now) }

// Records what an event has done to the bar's power. That's none while it's off the wire.
pub fn Sound.note_bar_power(edit self, before: Belief?, after: Belief?, now: MonotonicTime) {
  if after is some(:awake) and before is not some(:awake) { @release_from(now) }
  if after is some(:asleep) { @release_at = none }
}

// A bar that joins the wire may have started afresh, or be another one.
pub fn Sound.note_bar_arrival(edit self, now: MonotonicTime) { @release_from(now) }

pub fn Sound.note_released(edit self) { @release_at = none }

pub fn Sound.note_lost_release(edit self, now: MonotonicTime) {
  if @release_at is none { @release_from(now + retry_pause) }
}

fn Sound.release_from(edit self, time: MonotonicTime) {
  if @output is :speakers { @release_at = time }
}
