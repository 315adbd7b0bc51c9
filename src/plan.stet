// Brings up the source that the viewer chose.
//
// There's no queue of commands. Each is worked out when the wire is free, from the plan and the
// tree, and a new choice replaces the whole plan. So nothing can be left over from an earlier one.
//
// This file orders the steps, and says what each event means for them. Waking the devices is in
// jobs.stet, the route in route.stet and giving the bar the sound in handover.stet. A hub's reports
// are judged in hub_reports.stet, with the help of rebuffs.stet and echoes.stet.

import ./choice_rules { brings_up }
import ./echoes { Echoes }
import ./handover { Handover }
import ./jobs { Jobs, first_command }
import ./messages { Command, InputSwitch, Output, Status, retry_pause }
import ./place { Place, input_toward, path_to }
import ./power
import ./rebuffs { Rebuffs }
import ./route { Route }
import ./sleep_rules
import ./status_rules
import ./tree { Device, Tree }

pub type Plan {
  pub readonly source: Place,
  // Nothing is sent until then.
  paused_until: MonotonicTime = power.long_ago,

  // The four steps: the television's input, waking and switching the devices, the route, and the
  // sound.
  pub readonly is_input_shown: Bool = false,
  pub jobs: Jobs,
  pub readonly route: Route = Route.new(),
  pub handover: Handover = Handover.new(),

  // The source has been seen off. That's forgotten if the sound bar goes off while it's up.
  was_source_off: Bool = false,
  // Until then, a device that's reported off may have gone off before the viewer asked for it.
  old_news_until: MonotonicTime = power.long_ago,

  // The viewer chose the source with the button of the hub that it's plugged into, and that hub
  // hasn't gone off since.
  pub readonly is_by_hand: Bool = false,
  // What else could explain a hub's report. These outlast a choice that's made in that way.
  pub rebuffs: Rebuffs = Rebuffs.new(),
  pub echoes: Echoes = Echoes.new(),
}

pub fn Plan.new(source: Place, now: MonotonicTime) -> Plan {
  Plan { source, jobs: Jobs.new(now), old_news_until: now + power.longest_reply }
}

// Makes a plan for a box that has just asked for the screen. If it goes off now, a person meant
// that.
pub fn Plan.following(device: Device, now: MonotonicTime) -> Plan {
  var following = Plan { source: device.place, jobs: Jobs.new(now) }
  following.note_awake(device, now)
  following
}

// Makes a plan for the input that a hub was switched to by hand, which begins after `pause`.
pub fn Plan.stepped(self, input: Place, pause: Duration, now: MonotonicTime) -> Plan {
  claim result.source == input

  Plan {
    ..Plan.new(input, now),
    paused_until: now + pause,
    is_by_hand: true,
    rebuffs: @rebuffs,
    echoes: @echoes,
  }
}

// Makes a plan that checks everything again, for a source that's asked for the screen once more.
pub fn Plan.renewed(self, device: Device, tree: Tree, now: MonotonicTime) -> Plan {
  var renewed = Plan {
    ..Plan.following(device, now),
    route: @route.renewed(now),
    rebuffs: @rebuffs,
    echoes: @echoes,
  }

  // A claim that may only be an answer isn't another way of choosing.
  renewed.is_by_hand =
    @is_by_hand and @route.rally.may_be_answered(now) and not device.record.was_pressed(now)

  // A viewer who turned only the sound bar off may want the television's speakers.
  may_bar_be_on = tree.sound_bar() is some(bar) and bar.power.belief is not :asleep
  if may_bar_be_on or @was_source_off { return renewed }
  renewed.jobs.keep_sound_jobs(@jobs, @source)
  renewed
}

// Returns the command to send now, if there is one. The picture doesn't wait for the sound, unless
// it has to pass through the sound bar.
pub fn Plan.next_command(self, tree: Tree, output: Output, now: MonotonicTime) -> Command? {
  claim if result is some(:power_on(address) | :toggle_power(address)) {
    any device in tree.devices { device.address == address and @jobs.may_wake(device.place) }
  }

  claim if result is some(:switch_input(switch)) {
    any device in tree.devices {
      device.address == switch.address and @jobs.is_up(device.place)
    }
  }

  claim if result is some(command) { brings_up(command, @source, output, tree) }
  claim if result is some(:route(_)) { not @route.is_done() }
  claim result is not some(:release_sound)
  claim if result is some(:toggle_power(address)) {
    any device in tree.devices {
      device.address == address and device.power.checked_at is some(at) and now <= at + 2s
    }
  }

  if now < @paused_until { return none }
  if not @is_input_shown { return :show_input(place.television_input(@source)) }
  if @picture_command(tree, now) is some(command) { return command }
  if output is :bar { @sound_command(tree, now) } else { none }
}

fn Plan.picture_command(self, tree: Tree, now: MonotonicTime) -> Command? {
  match @walk_to(@source, tree, now) {
    :send(command) => command
    :wait => none
    :arrived => if @route.is_due(now) { :route(@source) } else { none }
  }
}

fn Plan.sound_command(self, tree: Tree, now: MonotonicTime) -> Command? {
  bar = try tree.sound_bar()
  if @jobs.is_up(bar.place) and @handover.is_due(now) { return :send_sound(@source) }
  if @walk_to(bar.place, tree, now) is :send(command) { command } else { none }
}

type Walk = send(Command) | wait | arrived

// Finds the first thing to do on the way to `end`. Devices are woken from the television outward,
// since a source that starts before its hub can't tell what picture and sound to send.
fn Plan.walk_to(self, end: Place, tree: Tree, now: MonotonicTime) -> Walk {
  for location in path_to(end) {
    if tree.at(location) is some(device) and @command_for(device, now) is some(command) {
      return :send(command)
    }

    if @jobs.is_waiting_for(location, now) { return :wait }
  }

  :arrived
}

fn Plan.command_for(self, device: Device, now: MonotonicTime) -> Command? {
  match @jobs.at(device.place) {
    :not_started => first_command(device)
    :waking(attempt) => attempt.next_command(device, now)
    :awake => {
      input = input_toward(device.place, @source) else return @second_look(device, now)
      :switch_input(InputSwitch { address: device.address, input })
    }
    :switched => @second_look(device, now)
    :dismissed => none
  }
}

// A device that's up may have gone off just after coming up. One that's up for the picture may also
// have been turned off without a word, which matters when the viewer chooses the bar. So it's asked
// again, but it stays up meanwhile.
fn Plan.second_look(self, device: Device, now: MonotonicTime) -> Command? {
  if device.power.is_recheck_due(now) { return :ask_power(device.address) }
  called_at = try @handover.recent_call(device.place, now)
  is_due = place.carries(device.place, @source) and device.power.is_answer_owed(called_at, now)
  if is_due { :ask_power(device.address) } else { none }
}

pub fn Plan.note_input_shown(edit self) { @is_input_shown = true }
pub fn Plan.note_claim(edit self) { @route.release() }

// Records that a device which was up has gone off, if its silence has just been taken for standby.
pub fn Plan.note_silence(edit self, device: Device, now: MonotonicTime) {
  if @jobs.is_up(device.place) and device.power.belief is not :awake {
    @note_gone(device, device.power.first_news_at(now), now)
  }
}

pub fn Plan.note_switched(edit self, location: Place, now: MonotonicTime) {
  @jobs.note_switched(location)
  @rebuffs.note_hub_moved()
  @echoes.note_order(@source, location, now)
}

pub fn Plan.note_routed(edit self, now: MonotonicTime) {
  @route.note_sent(now)
  @rebuffs.note_hub_moved()
  @echoes.note_order(@source, none, now)
}

pub fn Plan.note_awake(edit self, device: Device, now: MonotonicTime, needs_route: Bool = true) {
  is_wanted = place.carries(device.place, @source) or @jobs.at(device.place) is not :not_started
  if not (is_wanted and @is_newly_up(device)) { return }
  @note_up(device, now)
  @repeat_missed(device, needs_route)
}

// Records that the bar has shown that it's on by taking the sound, even if it hasn't been asked
// yet.
pub fn Plan.note_sound_taken(edit self, bar: Device, output: Output, now: MonotonicTime) {
  is_wanted = output is :bar or place.carries(bar.place, @source)
  if not (is_wanted and @is_newly_up(bar)) { return }
  is_comeback = @jobs.at(bar.place) is :waking(_)
  @note_up(bar, now)
  if is_comeback and not @handover.comebacks.note_another() { return }
  @repeat_missed(bar, needs_route: true)
}

fn Plan.is_newly_up(self, device: Device) -> Bool {
  device.power.belief is :awake and not @jobs.is_up(device.place)
}

fn Plan.note_up(edit self, device: Device, now: MonotonicTime) {
  @jobs.note_up(device.place, @source, now)

  // The source's claim will say why it's back, and mustn't look like the answer to a route.
  if device.place == @source and @was_source_off {
    is_explained = device.power.was_just_woken(now) or device.record.was_pressed(now)
    if not is_explained { @route.hold_repeat(now) }
  }
}

// Repeats the commands that a device which has just come up may have slept through.
fn Plan.repeat_missed(edit self, device: Device, needs_route: Bool) {
  if place.carries(device.place, @source) and needs_route { @route.repeat() }
  if device.address == messages.sound_bar { @handover.repeat() }
}

// Records that a device has dropped off the wire, or no longer seems to be on. The first news of
// that came at `heard_at`.
pub fn Plan.note_gone(edit self, device: Device, heard_at: MonotonicTime, now: MonotonicTime) {
  if device.place == @source { @was_source_off = true }
  if @is_stepping(device.place) { @is_by_hand = false }
  if not @jobs.is_up(device.place) { return }
  if device.address == messages.sound_bar and device.place != @source and @jobs.is_up(@source) {
    @was_source_off = false
  }

  if place.carries(device.place, @source) { @route.note_loss(device.place == @source, now) }

  is_old_news =
    heard_at < @old_news_until or @handover.recent_call(device.place, heard_at) is not none
  @jobs.note_gone(device, is_old_news, now)
}

pub fn Plan.note_arrival(edit self, device: Device, now: MonotonicTime) {
  if @is_stepping(device.place) and @jobs.at(device.place) is not :not_started {
    @is_by_hand = false
  }

  if device.address == messages.sound_bar { @handover.note_bar_arrival() }
  @jobs.note_arrival(device, now)
}

// Drops all that was done or still to do for the sound alone, when the viewer chooses an output.
pub fn Plan.drop_sound(edit self, now: MonotonicTime) {
  claim @has_same_picture(old self)

  @jobs.drop_sound_jobs(@source, now)
  @handover.restart()
}

// Starts again on the sound bar and its hubs, when the viewer chooses the bar.
pub fn Plan.call_bar(edit self, tree: Tree, now: MonotonicTime) {
  claim @has_same_picture(old self) and not @handover.is_sent

  @drop_sound(now)
  bar_place = tree.bar_place()
  @handover.note_call(bar_place, now)
  bar = bar_place else return
  for location in path_to(bar) {
    invariant @has_same_picture(old self) and not @handover.is_sent

    @jobs.try_again(location, tree, now)
  }
}

// Sets every input again, since hubs follow whichever box asks for the screen. Nothing is woken.
// Without `needs_route`, the route is only sent if it was already due.
pub fn Plan.restore(edit self, needs_route: Bool = true) {
  claim @jobs.is_reset_along(path_to(@source), old @jobs)

  @jobs.switch_all_again(@source)
  @is_input_shown = false
  if needs_route { @route.restore() }
  @handover.repeat()
}

// Records a claim that isn't a person's, and takes the screen back if the box is uninvited.
pub fn Plan.refuse(edit self, location: Place, needs_route: Bool, now: MonotonicTime) {
  claim needs_route or identical(@route, old @route)

  if location == @source { return }
  @rebuffs.note_refusal(location, now)
  if not place.may_show(@source, location) { @restore(needs_route) }
}

// Sets every input again after a pause, so that a hub that keeps refusing doesn't fill the wire.
pub fn Plan.restore_later(edit self, now: MonotonicTime) {
  @restore()
  @paused_until = max(@paused_until, now + retry_pause)
}

// A change of output sets no input, so after one, it's only the sound that's sent again.
pub fn Plan.resend_sound_later(edit self, now: MonotonicTime) {
  if @handover.is_bar_called() { @handover.repeat_later(now) } else { @restore_later(now) }
}

// Any box can reject a route, and may go on doing so. So the sound doesn't wait for the next one.
pub fn Plan.reroute_later(edit self, now: MonotonicTime) { @route.restore(now + retry_pause) }

// All that was done for the picture in `before` still is, and nothing else counts as done.
pub spec fn Plan.has_same_picture(self, before: Plan) -> Bool {
  @source == before.source
    and @is_input_shown == before.is_input_shown
    and identical(@route, before.route)
    and @is_by_hand == before.is_by_hand
    and every location: Place {
      is_on_way = place.is_on_the_way(location, @source)
      @jobs.is_up(location) == (is_on_way and before.jobs.is_up(location))
        and @jobs.is_switched(location) == (is_on_way and before.jobs.is_switched(location))
    }
}

pub spec fn Plan.has_same_progress(self, before: Plan) -> Bool {
  identical(self, Plan { ..before, jobs: @jobs }) and @jobs.has_same_progress(before.jobs)
}

// Returns whether each change that this hub reports is taken for another press of its button.
pub fn Plan.is_stepping(self, hub: Place) -> Bool { @is_by_hand and hub == place.parent(@source) }

// Returns whether something other than its own start could explain a claim from this place.
pub fn Plan.may_have_set_off(self, location: Place, now: MonotonicTime) -> Bool {
  if place.may_show(@source, location) and @route.rally.expects_answer(now) { return true }
  if location == @source {
    @jobs.are_others_changing(@source, now)
  } else {
    @jobs.is_room_changing(@source, now)
  }
}

// Returns whether the device at `location` may be on the screen in place of the source, because the
// television or a hub hasn't been put on its input.
pub fn Plan.may_still_show(self, location: Place, tree: Tree) -> Bool {
  claim if tree.has_no_twins() and not result {
    @is_input_shown and sleep_rules.is_past_set_hubs(location, self, tree)
  }

  if not @is_input_shown { return true }
  for hub in path_to(@source) {
    if not place.carries(hub, location) { return false }
    if @jobs.at(hub) is :switched { continue }
    if tree.at(hub) is some(device) {
      if device.power.belief is :awake { return true }
      if device.power.belief is :asleep { return device.power.has_stirred() }
    }

    // As with a plain switch, there's only the route to go by.
    if not @route.is_done() { return true }
  }

  false
}

pub fn Plan.status(self, tree: Tree, now: MonotonicTime) -> Status {
  claim result is not :off
  claim if result is :watching { status_rules.is_finished(self, tree) }

  path = path_to(@source)
  for at, location in path {
    invariant every device in tree.devices {
      if path[..at].has(device.place) {
        @jobs.is_up(device.place) and (device.place == @source or @jobs.is_switched(device.place))
      }
    }

    match @jobs.at(location) {
      :not_started => if tree.at(location) is not none { return :switching }
      :waking(attempt) => return if now < attempt.overdue_at {
        :switching
      } else {
        :stalled(location)
      }
      :awake => if location != @source { return :switching }
      :switched => {}
      :dismissed => return :stalled(location)
    }
  }

  if @is_input_shown and @route.is_done() { :watching } else { :switching }
}
