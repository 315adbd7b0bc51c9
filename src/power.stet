// What's known about one device's power, and how slow the device has turned out to be.
//
// A report doesn't say when it was true, and an answer can be 10 s late. So a report is tested in
// two ways, and a third keeps those tests from hiding a device that has really gone off:
// 1. `late_until`: has it been overtaken by the device's own "on"? Then it's set aside.
// 2. `changed_at`: is it from before a press, a claim or a command? Then it's out of date, and only
//    some of it is believed. Any other report is believed in full.
// 3. `dispute`: whatever those decide, an "off" from a device that seemed on and was just asked is
//    put on record. The device is asked again once no earlier answer can be on its way. An "on"
//    then ends the dispute. If it's off, that counts as heard when it first said so.

import ./messages { PowerKey }
import ./power_rules

// The four answers that a device can give about its power.
pub type PowerStatus = on | standby | turning_on | turning_off

// What the device was last known to be doing.
pub type Belief = unknown | asleep | waking | awake

// An answer is expected within this time, or never.
pub const longest_reply = 10s

// A device that isn't up after this long isn't going to be.
pub const longest_wake = 90s

// A device may go on saying that it's on for this long after it's told to sleep.
const falling_asleep = 3s

// A device that's starting may go on saying that it's in standby, and a toggle would then turn it
// off. So no such answer is acted on for at least this long after it may have begun to start.
const shortest_toggle_hold = 20s

// A device that was found in standby longer ago than this may have been turned on since.
const check_lifetime = 2s

const poll_interval = 500ms

pub const long_ago = MonotonicTime.distant_past()

// A report that a device is off, while answers to questions may be on their way. Nobody knows
// whether that or its "on" is the newer news, until it has been heard from after `until`.
pub type Dispute { heard_at: MonotonicTime, until: MonotonicTime }

// How far a report can be believed. The first that fits wins.
type Weight = overtaken | out_of_date | current

// What a report means for the rest of the library, besides the new belief.
pub data News {
  // If the device no longer seems to be on, when the first news of that came.
  heard_at: MonotonicTime,
  // It says that it's on after all. It may have been off meanwhile, and forgotten what it was told.
  ends_dispute: Bool,
}

pub type Power {
  pub readonly belief: Belief = :unknown,
  pub readonly reply_time: Duration? = none,
  pub readonly wake_time: Duration? = none,
  // When the library last tried to wake the device.
  pub readonly woken_at: MonotonicTime = long_ago,
  // When it may last have begun to start, unless it has been seen on since.
  pub readonly started_at: MonotonicTime? = none,
  // The same, for a sign that came while it counted as on. It may have gone off just before that.
  pub readonly restarted_at: MonotonicTime = long_ago,
  // When it last said that it's off, whether or not that was believed.
  pub readonly said_off_at: MonotonicTime = long_ago,
  // When each unanswered question was asked, oldest first. An answer doesn't say which question
  // it's for, so it's taken to be as old as the oldest of them.
  pub readonly questions: List<MonotonicTime> = [],
  pub readonly asked_at: MonotonicTime = long_ago,
  // When it was last sent a command that may have turned it off.
  pub readonly maybe_turned_off_at: MonotonicTime = long_ago,
  // Until then, a report may answer a question from before the device said that it had come up.
  pub readonly late_until: MonotonicTime = long_ago,
  // An answer to a question from before this time is out of date.
  pub readonly changed_at: MonotonicTime = long_ago,
  pub readonly dispute: Dispute? = none,
  // The start of a wake that's being timed.
  waking_since: MonotonicTime? = none,
  // When it last came back on the wire. It can't have been up for long before that.
  returned_at: MonotonicTime = long_ago,
  // When the device answered that it's in standby, if nothing has put that in doubt since.
  pub readonly checked_at: MonotonicTime? = none,
  // An answer to a question from before this time doesn't count as a check.
  pub readonly toggle_hold_until: MonotonicTime = long_ago,
}
  claim if @checked_at is not none { @belief is :asleep }

pub fn Power.new() -> Power { Power {} }

// Returns how long to wait for an answer before asking again.
fn Power.patience(self) -> Duration { max((@reply_time else 0s) * 2, 1s) }

// Returns how long the devices behind this one should wait for it to wake.
pub fn Power.wake_allowance(self) -> Duration {
  wake_time = @wake_time else return 15s
  min(wake_time * 3 / 2 + @patience() + falling_asleep + 1s, longest_wake)
}

pub fn Power.may_be_on(self) -> Bool { @belief is not :asleep or @started_at is not none }

// Returns whether the device is believed to be on, and hasn't just said otherwise.
pub fn Power.is_surely_on(self) -> Bool { @belief is :awake and @dispute is none }

// Returns when the first news came that the device is off, if it's found to be off or gone now.
pub fn Power.first_news_at(self, now: MonotonicTime) -> MonotonicTime {
  @dispute?.heard_at else now
}

// Returns whether news of its going off, heard at this time, may be older than a press that turned
// it on again.
pub fn Power.may_have_restarted(self, heard_at: MonotonicTime) -> Bool {
  heard_at <= @restarted_at + longest_reply
}

// Returns whether the device has shown a sign of starting since the library last tried to wake it.
pub fn Power.has_stirred(self) -> Bool { @started_at is some(time) and time > @woken_at }

// Returns when the device should be up, if it may have begun to start and hasn't been seen on.
pub fn Power.up_by(self, now: MonotonicTime) -> MonotonicTime? {
  if @belief is :awake { return none }
  min(try @started_at, now) + @wake_allowance()
}

// Returns whether the device has left the latest question unanswered for longer than it usually
// does.
fn Power.is_silent(self, now: MonotonicTime) -> Bool {
  not @questions.is_empty() and now >= @asked_at + @patience()
}

pub fn Power.is_question_due(self, now: MonotonicTime) -> Bool {
  if @questions.is_empty() { now >= @asked_at + poll_interval } else { @is_silent(now) }
}

// Returns whether a report now could be the answer to a question.
pub fn Power.was_just_asked(self, now: MonotonicTime) -> Bool { now <= @asked_at + longest_reply }

// Returns whether to ask a device that has to answer just one question from this time on.
pub fn Power.is_answer_owed(self, since: MonotonicTime, now: MonotonicTime) -> Bool {
  if @questions.is_empty() { @asked_at < since } else { @is_silent(now) }
}

// Returns whether to ask a device that may have gone off just after coming up. That waits until no
// earlier answer can still be on its way.
pub fn Power.is_recheck_due(self, now: MonotonicTime) -> Bool {
  dispute = @dispute else return false
  now > dispute.until
    and (@asked_at <= dispute.until or @is_question_due(now) or @has_ignored_recheck(now))
}

fn Power.has_ignored_recheck(self, now: MonotonicTime) -> Bool {
  @belief is :awake
    and @dispute is some(dispute)
    and @questions.any(asked_at => asked_at > dispute.until and now > asked_at + longest_reply)
}

// A key that only turns a device on is harmless, so it's also worth trying on one that won't
// answer.
pub fn Power.needs_power_on(self, now: MonotonicTime) -> Bool {
  @belief is :asleep or (@belief is not :waking and @is_silent(now))
}

// Returns whether the device has only just answered that it's in standby, and can't be starting.
pub fn Power.is_checked(self, now: MonotonicTime) -> Bool {
  @checked_at is some(checked_at) and now - checked_at <= check_lifetime
}

// Returns the time by which toggles are no longer held, and a check has had time to come back.
pub fn Power.next_check_by(self) -> MonotonicTime { @toggle_hold_until + longest_reply * 2 }

// Returns whether the library's own command could explain the device's waking now.
pub fn Power.was_just_woken(self, now: MonotonicTime) -> Bool { now <= @woken_at + longest_wake }

// Returns how long to wait before trying to wake the device again.
pub fn Power.retry_interval(self) -> Duration { max(@wake_time else 0s, falling_asleep) }

// Believes a disputed "off" if the device has ignored being asked again, since some answer nothing
// in standby. This has to come before the next question, which writes the ignored one off.
pub fn Power.take_silence_for_standby(edit self, now: MonotonicTime) {
  if @has_ignored_recheck(now) { @belief = :asleep }
}

pub fn Power.note_question(edit self, now: MonotonicTime) {
  // If nobody was watching, the device may have come up long before it's now seen to.
  watched_at = max(max(@asked_at, @woken_at), @returned_at)
  if now > watched_at + @patience() + longest_reply { @waking_since = none }

  @write_off_questions(now)
  @questions.push(now)
  @asked_at = now
  @checked_at = none
}

pub fn Power.note_power_on(edit self, now: MonotonicTime) {
  retry_due_at = max(@woken_at + @retry_interval(), @returned_at)
  is_retry = @waking_since is not none and now <= retry_due_at + longest_reply
  if not is_retry {
    @waking_since = if @belief is :awake { none } else { now }
  }

  if @belief is :asleep { @belief = :unknown }
  @checked_at = none
  @dispute = none
  @woken_at = now
  @started_at = now
}

pub fn Power.note_toggle(edit self, now: MonotonicTime) {
  @note_possible_start(:toggle, now)
  @belief = :unknown
  @dispute = none
  @woken_at = now
  @maybe_turned_off_at = now
  @waking_since = now
}

// Returns how long "standby" isn't acted on after the device may have begun to start. A "power on"
// key is harmless, so it needn't wait for the slowest start that there could be.
pub fn Power.toggle_hold(self, power_key: PowerKey) -> Duration {
  if power_key is :toggle and @wake_time is none { return longest_wake }
  usual_time = (@wake_time else 0s) + (@reply_time else 0s)
  max(usual_time * 2, shortest_toggle_hold)
}

// Records that the device may have just begun to start, whatever it says for a while.
pub fn Power.note_possible_start(edit self, power_key: PowerKey, now: MonotonicTime) {
  @hold_toggles(now + @toggle_hold(power_key))
  @changed_at = max(@changed_at, now)
  @note_stirring(now)
}

// Records something that a device may do as it starts, and may also do in standby.
pub fn Power.note_stirring(edit self, now: MonotonicTime) {
  if @belief is :awake { @restarted_at = now } else { @started_at = now }
}

pub fn Power.note_return(edit self, now: MonotonicTime) { @returned_at = now }

// Forgets how slow the device is, since it may be another one.
pub fn Power.forget_times(edit self) {
  (@reply_time, @wake_time, @waking_since) = (none, none, none)
}

pub fn Power.hold_toggles(edit self, until: MonotonicTime) {
  @checked_at = none
  @toggle_hold_until = max(@toggle_hold_until, until)
}

pub fn Power.note_standby(edit self, now: MonotonicTime) {
  @belief = :asleep
  @maybe_turned_off_at = now
  @changed_at = now + falling_asleep
  @dispute = none
  @waking_since = none
}

// Records that the device may not have heard its command to sleep.
pub fn Power.note_lost_standby(edit self) {
  if @belief is :asleep { @belief = :unknown }
  @checked_at = none
}

// Takes in a report of the device's power.
pub fn Power.hear(edit self, status: PowerStatus, now: MonotonicTime) -> News {
  claim power_rules.follows_report(self, old self, status, now)
  claim power_rules.keeps_start(self, old self)

  heard_at = @first_news_at(now)
  was_disputed = @dispute is not none
  asked_at = @match_question(now)
  as_of = asked_at else now
  @checked_at = none
  if status is :standby | :turning_off { @note_off(now) }

  match @weigh(status, as_of, now) {
    :overtaken => {}
    :out_of_date => @believe_in_part(status, as_of, now)
    :current => @believe(status, asked_at, now)
  }

  News { heard_at, ends_dispute: was_disputed and @dispute is none }
}

// `as_of` is the earliest time that the report may be from.
fn Power.weigh(self, status: PowerStatus, as_of: MonotonicTime, now: MonotonicTime) -> Weight {
  if now <= @late_until and @belief is :awake and status is not :on { return :overtaken }
  if as_of < @changed_at { :out_of_date } else { :current }
}

fn Power.believe_in_part(edit self, status: PowerStatus, as_of: MonotonicTime, now: MonotonicTime) {
  if status is not :on {
    // It may not be out of date after all, if the question's real answer was lost.
    if @belief is :awake { @belief = :unknown }
    return
  }

  // A press is no reason to doubt that it's on, though it may still be starting afresh.
  is_believed = as_of >= @maybe_turned_off_at + falling_asleep
  if is_believed or @started_at is not none { @note_on(now) }
  if is_believed { @wake_up(now) }
}

// `asked_at` is when the question was asked, if the report is an answer.
fn Power.believe(edit self, status: PowerStatus, asked_at: MonotonicTime?, now: MonotonicTime) {
  proved require @checked_at is none

  match status {
    :on => {
      @note_on(now)
      @wake_up(now)

      // Only an answer shows that the start is over. Other news may be from before it began.
      if asked_at is not none { @toggle_hold_until = long_ago }
    }
    :turning_on => {
      @belief = :waking
      @started_at = now
    }
    :turning_off => {
      @belief = :asleep
      @waking_since = none
    }
    :standby => {
      @belief = :asleep
      is_past_hold = asked_at is some(time) and time >= @toggle_hold_until
      if is_past_hold and now > @late_until { @checked_at = now }
    }
  }
}

// Records a report of "off", whether or not it's believed. It's disputed if it may be a late
// answer.
fn Power.note_off(edit self, now: MonotonicTime) {
  @said_off_at = now
  seemed_on = @belief is :awake or (@belief is :unknown and @started_at is none)
  if seemed_on and @was_just_asked(now) {
    @dispute = Dispute { heard_at: now, until: @asked_at + longest_reply }
  }
}

// Records a report of "on", which the device may have sent unasked as it came up, ahead of its
// answers to earlier questions.
fn Power.note_on(edit self, now: MonotonicTime) {
  @settle_dispute(now)

  // One that has shown no sign of starting, and owes no other answer, was most likely on all along.
  may_have_started =
    @belief is :asleep or @started_at is not none or now <= @changed_at + longest_wake
  if may_have_started or not @questions.is_empty() { @late_until = @asked_at + longest_reply }
}

// Records that the device did something that it can only do when it's on.
pub fn Power.note_sign_of_life(edit self, now: MonotonicTime) {
  // It may have done that just before a command turned it off.
  if now < @maybe_turned_off_at + longest_reply and @belief is not :awake {
    @belief = :unknown
    @checked_at = none
    return
  }

  @changed_at = now
  @settle_dispute(now)
  @wake_up(now)
}

fn Power.settle_dispute(edit self, now: MonotonicTime) {
  if @dispute is some(dispute) and now > dispute.until { @dispute = none }
}

fn Power.wake_up(edit self, now: MonotonicTime) {
  @belief = :awake
  @checked_at = none
  @started_at = none
  if @waking_since.take() is some(since) and now - since <= longest_wake {
    @wake_time = learn(@wake_time, now - since)
  }
}

// Returns when the oldest question that a report could be answering was asked.
fn Power.match_question(edit self, now: MonotonicTime) -> MonotonicTime? {
  @write_off_questions(now)
  if @questions.is_empty() { return none }
  asked_at = @questions.remove(0)

  // With more questions left, this may really answer a later one, so it says nothing about speed.
  if @questions.is_empty() { @reply_time = learn(@reply_time, now - asked_at) }
  asked_at
}

fn Power.write_off_questions(edit self, now: MonotonicTime) {
  @questions.retain(asked_at => now - asked_at <= longest_reply)
}

// Giving up too early costs more than waiting, so an estimate rises at once and falls slowly.
fn learn(estimate: Duration?, sample: Duration) -> Duration {
  before = estimate else return sample
  max(sample, (before * 3 + sample) / 4)
}
