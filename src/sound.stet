// Where the viewer wants the sound, and getting the sound bar to let go of it. Unlike a plan, this
// lasts from one source to the next.

import ./goal { Goal }
import ./messages { Command, Output, Playing, retry_pause }
import ./place { Place }
import ./power { Belief, long_ago, longest_wake }
import ./tree { Device }

// How many times a bar that takes the sound back is told to let go, before it's left playing.
const most_retold = 5

pub type Count = Int where 0 <= it <= most_retold

// Whether the bar has the sound, by its own word.
pub type Grip =
  | may_have_it
  | let_go
  // It let go, and has been given the sound since.
  | given_back

pub type Sound {
  pub readonly output: Output = :bar,
  pub readonly grip: Grip = :may_have_it,
  // When a button on the bar was last pressed, unless an output has been chosen since.
  pub readonly pressed_at: MonotonicTime = long_ago,
  // How many times it has taken the sound and been told to let go, since the last choice.
  pub readonly retold: Count = 0,
  pub readonly is_left_playing: Bool = false,
  // From then on, the bar is to be told to let go.
  pub readonly release_at: MonotonicTime? = none,
  // It has been told to let go, and hasn't been chosen since.
  pub readonly is_told: Bool = false,
  // Where it was if it dropped off the wire while it was on, since it may still be playing.
  pub readonly playing_away_at: Place? = none,
}
  claim if @output is :bar { @release_at is none and not (@is_left_playing or @is_told) }
  claim if @is_left_playing { @release_at is none and @retold == most_retold }

pub fn Sound.new() -> Sound { Sound {} }

// Returns where the sound is playing. `bar` is what's believed of the bar, if one is connected.
pub fn Sound.playing(self, bar: Belief?, is_television_on: Bool) -> Playing {
  // A bar that's left playing can't be asked, so its word counts even if its power is in doubt.
  if is_television_on and @output is :speakers {
    return if @is_left_playing { :bar } else { :speakers }
  }

  if bar is some(:awake) and @grip is not :let_go { return :bar }
  if is_television_on { :speakers } else { :nowhere }
}

// Returns whether the bar has been told to let go, and there's no sign that it's playing. One
// that's off isn't told, and counts as if it had been.
pub fn Sound.is_bar_released(self, is_bar_off: Bool) -> Bool {
  if @output is :bar or @is_left_playing { return false }
  is_bar_off or (@is_told and @release_at is none)
}

pub fn Sound.next_command(self, goal: Goal, bar: Belief?, now: MonotonicTime) -> Command? {
  is_due = @release_at is some(time) and now >= time
  if is_due and goal is :watch(_) and bar is not none { :release_sound } else { none }
}

pub fn Sound.choose(edit self, output: Output, now: MonotonicTime) {
  self = Sound {
    output,
    grip: @grip,
    is_told: @is_told and output is :speakers,
    playing_away_at: if output is :bar { @playing_away_at } else { none },
  }

  @note_choice(now)
}

// Records a choice of source or output.
pub fn Sound.note_choice(edit self, now: MonotonicTime) {
  @retold = 0
  @is_left_playing = false
  @release_from(now)
}

pub fn Sound.note_press(edit self, now: MonotonicTime) { @pressed_at = now }

// Returns whether the bar's taking the sound now is the viewer's way of choosing it.
pub fn Sound.is_bar_asked_for(self, now: MonotonicTime) -> Bool {
  @output is :speakers and now <= @pressed_at + longest_wake
}

// Some bars take the sound back whenever they're told to let go, so that's only tried a few times.
pub fn Sound.note_taken(edit self, now: MonotonicTime) {
  @grip = :may_have_it
  if @output is :bar { return }
  if @retold < most_retold {
    @retold += 1
    @release_from(now)
  } else {
    @release_at = none
    @is_left_playing = true
  }
}

pub fn Sound.note_let_go(edit self) {
  @grip = :let_go
  @is_left_playing = false
}

// Records what an event has done to the bar's power. That's none while it's off the wire.
pub fn Sound.note_bar_power(edit self, before: Belief?, after: Belief?, now: MonotonicTime) {
  claim @output == old @output and @pressed_at == old @pressed_at
  claim @retold == old @retold and @is_told == old @is_told
  claim @is_left_playing == (old @is_left_playing and after is some(:awake | :unknown))

  if after is none | some(:asleep | :waking) { @is_left_playing = false }
  if after is some(:asleep) { @release_at = none }
  if after is some(:awake) and before is not some(:awake) { @note_bar_up(now) }
}

// Records that the bar has come up, or may have, and so remembers nothing that it was told.
pub fn Sound.note_bar_up(edit self, now: MonotonicTime) {
  @grip = :may_have_it
  @release_from(now)
}

pub fn Sound.note_bar_departure(edit self, bar: Device) {
  if bar.power.is_surely_on() and @output is :bar { @playing_away_at = bar.place }
}

pub fn Sound.note_turned_off(edit self) { @playing_away_at = none }

// A bar that joins the wire may have started afresh, or be another one.
pub fn Sound.note_bar_arrival(edit self, now: MonotonicTime) {
  @grip = :may_have_it
  @is_left_playing = false
  @playing_away_at = none
  @release_from(now)
}

pub fn Sound.note_given(edit self) {
  if @grip is :let_go { @grip = :given_back }
}

pub fn Sound.note_not_given(edit self) {
  if @grip is :given_back { @grip = :let_go }
}

pub fn Sound.note_released(edit self) {
  @release_at = none
  @is_told = @output is :speakers
}

pub fn Sound.note_lost_release(edit self, now: MonotonicTime) {
  @is_told = false
  if @release_at is none { @release_from(now + retry_pause) }
}

fn Sound.release_from(edit self, time: MonotonicTime) {
  if @output is :speakers and not @is_left_playing { @release_at = time }
}
