fn at(elapsed: Duration) -> MonotonicTime { long_ago + 1000h + elapsed }

test learn {
  none, 2s     => 2s
  some(2s), 9s => 9s
  some(9s), 1s => 7s
}

test "a device that answers late is given longer before it's asked again" {
  var power = Power.new()
  power.note_question(at(0s))
  expect not power.is_question_due(at(999ms)) and power.is_question_due(at(1s))

  _ = power.hear(:standby, at(3s))
  expect power.reply_time == 3s

  power.note_question(at(4s))
  expect not power.is_question_due(at(9s)) and power.is_question_due(at(10s))
}

test "a lost answer doesn't make a device look slow" {
  var power = Power.new()
  for second in 0..5 {
    power.note_question(at(second * 1s))
    if second > 0 { _ = power.hear(:standby, at(second * 1s + 50ms)) }
  }

  expect power.reply_time is none

  power.note_question(at(1m))
  _ = power.hear(:standby, at(1m + 50ms))
  expect power.reply_time == 50ms
}

test "a wake is timed from the first try, and sets how long others wait" {
  var power = Power.new()
  expect power.wake_allowance() == 15s
  power.note_power_on(at(0s))
  power.note_power_on(at(3s))
  _ = power.hear(:on, at(20s))
  expect power.wake_time == 20s and power.wake_allowance() == 35s
}

test "a wake that nobody watched isn't timed" {
  var power = Power.new()
  power.note_power_on(at(0s))
  power.note_question(at(1m))
  _ = power.hear(:on, at(1m + 50ms))
  expect power.belief == :awake and power.wake_time is none
}

test "a late answer that contradicts newer news only leaves the power in doubt" {
  var power = Power.new()
  power.note_question(at(0s))
  power.note_sign_of_life(at(1s))
  _ = power.hear(:standby, at(3s))
  expect power.belief == :unknown and not power.is_checked(at(3s))
}

test "a device that's falling asleep isn't believed when it says that it's on" {
  var power = Power.new()
  power.note_standby(at(0s))
  _ = power.hear(:on, at(1s))
  expect power.belief == :asleep
  _ = power.hear(:on, at(3s))
  expect power.belief == :awake
}

test "only an answer that it's on lets a device be toggled again early" {
  var power = Power.new()
  power.note_possible_start(:toggle, at(0s))
  is_answer = each(true, false)
  if is_answer { power.note_question(at(1s)) }
  if is_answer { _ = power.hear(:on, at(2s)) } else { power.note_sign_of_life(at(2s)) }

  power.note_question(at(11s))
  _ = power.hear(:standby, at(12s))
  expect power.is_checked(at(12s)) == is_answer
}

test "a slow device's toggles are held for twice its wake and reply times" {
  var power = Power.new()
  power.note_toggle(at(0s))
  power.note_question(at(9s))
  _ = power.hear(:on, at(12s))
  power.note_toggle(at(1m))
  expect power.toggle_hold_until == at(1m + (12s + 3s) * 2)
}

test "the time that a device spends turning off isn't part of its wake" {
  var power = Power.new()
  power.note_power_on(at(0s))
  _ = power.hear(:turning_off, at(7s))
  power.note_power_on(at(8s))
  _ = power.hear(:on, at(10s))
  expect power.wake_time == 2s
}
