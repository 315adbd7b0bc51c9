// Brings up the source that the viewer chose.
//
// There's no queue of commands. Each is worked out when the wire is free, from the plan and the
// tree, and a new choice replaces the whole plan. So nothing can be left over from an earlier one.

import ./answers { Answers }
import ./attempt { Attempt }
import ./echoes { Echoes, Order }
import ./intent { settling_time }
import ./messages { Command, InputSwitch, Output, Status, retry_pause }
import ./place { Place, input_toward, path_to }
import ./power
import ./route { Relapses, Route }
import ./rules { brings_up }
import ./status_rules
import ./tree { Device, Tree }

// A bar that answers a route or the sound by taking the sound, and says "standby" when it's asked,
// seems to come up again and again. It's only sent those this many times.
const most_comebacks = 5

// How far one device has got.
type Job =
  | not_started
  | waking(Attempt)
  | awake
  | switched
  // It was up and then went off. Someone probably meant that, so it isn't woken again.
  | dismissed

// A claim that was refused, and that a hub may be following.
type Rebuff {
  until: MonotonicTime,
  // How many times a hub may yet report that it has followed this box.
  reports_due: Size = 1,
  // A hub has been put on another input since, so it can follow the box again.
  is_undone: Bool = false,
}

pub type Plan {
  pub readonly source: Place,
  // When the choice was made, or a device other than the source last came up for it.
  stirred_at: MonotonicTime,
  source_up_at: MonotonicTime = power.long_ago,
  // The source has been seen off. That's forgotten if the sound bar goes off while it's up.
  was_source_off: Bool = false,
  // Until then, a device that's reported off may have gone off before the viewer asked for it.
  old_news_until: MonotonicTime = power.long_ago,
  paused_until: MonotonicTime = power.long_ago,
  // When the viewer last chose the sound bar as the output, if that was after this source, and
  // where the bar then was.
  bar_chosen_at: MonotonicTime? = none,
  bar_place: Place? = none,
  sound_held_until: MonotonicTime = power.long_ago,
  // How many times the bar has come up by taking the sound, while it was being asked.
  bar_comebacks: Int = 0,
  relapses: Relapses = Relapses.new(),
  jobs: Map<Place, Job> = Map(),
  // Where other boxes have been refused the screen, whether or not they've announced themselves.
  rebuffs: Map<Place, Rebuff> = Map(),
  // The viewer chose the source with the button of the hub that it's plugged into, and that hub
  // hasn't gone off since.
  is_by_hand: Bool = false,
  pub echoes: Echoes = Echoes.new(),
  pub readonly is_input_shown: Bool = false,
  pub readonly route: Route = Route.new(),
  pub readonly is_sound_sent: Bool = false,
}

pub fn Plan.new(source: Place, now: MonotonicTime) -> Plan {
  Plan { source, stirred_at: now, old_news_until: now + power.longest_reply }
}

// Makes a plan for a box that has just asked for the screen. If it goes off now, a person meant
// that.
pub fn Plan.following(device: Device, now: MonotonicTime) -> Plan {
  var following = Plan { source: device.place, stirred_at: now }
  following.note_awake(device, now)
  following
}

// Makes a plan for the input that a hub seems to have been switched to by hand. Its report may only
// be the echo of `order`.
pub fn Plan.stepped(self, input: Place, order: Order?, now: MonotonicTime) -> Plan {
  claim result.source == input

  var stepped = Plan {
    ..Plan.new(input, now),
    is_by_hand: true,
    rebuffs: @rebuffs,
    echoes: @echoes,
  }

  // If the hub has already followed a box, it's the viewer who steps on and comes back to it.
  hub = place.parent(input)
  stepped.rebuffs.retain(
    (location, rebuff) => rebuff.reports_due > 0 and @may_follow(hub, location)
  )

  // The run of presses may have begun on another hub, and two can pass their echoes back and forth.
  if order is some(echoed) and @is_by_hand {
    stepped.paused_until = now + stepped.echoes.note_doubt(echoed, now)
  } else {
    stepped.echoes.note_press(input)
  }

  // It's there already. If it were told so, it might report that after the viewer's next press. But
  // if it may be echoing an earlier switch, it's told at once, so that its last report is right.
  is_switch_owed = @job(hub) is :awake and input_toward(hub, @source) is not none
  is_told = is_switch_owed or (order?.is_switch else false) or @echoes.may_echo_switch(hub)
  if @is_up(hub) {
    stepped.jobs[hub] = if is_told { :awake } else { :switched }
  }

  stepped
}

// Makes a plan that checks everything again, for a source that's asked for the screen once more.
pub fn Plan.renewed(self, device: Device, tree: Tree, now: MonotonicTime) -> Plan {
  var renewed = Plan {
    ..Plan.following(device, now),
    route: @route.renewed(now),
    relapses: @relapses,
    rebuffs: @rebuffs,
    echoes: @echoes,
  }

  // A claim that may only be an answer isn't another way of choosing.
  renewed.is_by_hand =
    @is_by_hand and @route.may_be_answered(now) and not device.record.was_pressed(now)

  // A viewer who turned only the sound bar off may want the television's speakers.
  may_bar_be_on = tree.sound_bar() is some(bar) and bar.power.belief is not :asleep
  if may_bar_be_on or @was_source_off { return renewed }
  for location, job in @jobs {
    if not place.carries(location, @source) { renewed.jobs[location] = job }
  }

  renewed
}

fn Plan.job(self, location: Place) -> Job { @jobs.get(location) else :not_started }

// Returns the command to send now, if there is one. The picture doesn't wait for the sound, unless
// it has to pass through the sound bar.
pub fn Plan.next_command(self, tree: Tree, output: Output, now: MonotonicTime) -> Command? {
  claim if result is some(:power_on(address) | :toggle_power(address)) {
    any device in tree.devices { device.address == address and @may_wake(device.place) }
  }

  claim if result is some(:switch_input(switch)) {
    any device in tree.devices { device.address == switch.address and @is_up(device.place) }
  }

  claim if result is some(command) { brings_up(command, @source, output, tree) }
  claim if result is some(:route(_)) { not @route.is_done() }
  claim result is not some(:release_sound)
  claim if result is some(:toggle_power(address)) {
    any device in tree.devices {
      device.address == address and device.power.checked_at is some(at) and now <= at + 2s
    }
  }

  if now < @paused_until { return none }
  if not @is_input_shown { return :show_input(place.television_input(@source)) }
  if @picture_command(tree, now) is some(command) { return command }
  if output is :bar { @sound_command(tree, now) } else { none }
}

fn Plan.picture_command(self, tree: Tree, now: MonotonicTime) -> Command? {
  match @walk_to(@source, tree, now) {
    :send(command) => command
    :wait => none
    :arrived => if @route.is_due(now) { :route(@source) } else { none }
  }
}

fn Plan.sound_command(self, tree: Tree, now: MonotonicTime) -> Command? {
  bar = try tree.sound_bar()
  is_due = not @is_sound_sent and now >= @sound_held_until
  if @is_up(bar.place) and is_due { return :send_sound(@source) }
  if @walk_to(bar.place, tree, now) is :send(command) { command } else { none }
}

type Walk = send(Command) | wait | arrived

// Finds the first thing to do on the way to `end`. Devices are woken from the television outward,
// since a source that starts before its hub can't tell what picture and sound to send.
fn Plan.walk_to(self, end: Place, tree: Tree, now: MonotonicTime) -> Walk {
  for location in path_to(end) {
    if tree.at(location) is some(device) and @command_for(device, now) is some(command) {
      return :send(command)
    }

    if @is_waiting_for(location, now) { return :wait }
  }

  :arrived
}

fn Plan.is_waiting_for(self, location: Place, now: MonotonicTime) -> Bool {
  @job(location) is :waking(attempt) and now < attempt.overdue_at
}

fn Plan.command_for(self, device: Device, now: MonotonicTime) -> Command? {
  match @job(device.place) {
    :not_started => first_command(device)
    :waking(attempt) => attempt.next_command(device, now)
    :awake => {
      input = input_toward(device.place, @source) else return @second_look(device, now)
      :switch_input(InputSwitch { address: device.address, input })
    }
    :switched => @second_look(device, now)
    :dismissed => none
  }
}

// A device that's up may have gone off just after coming up. One that's up for the picture may also
// have been turned off without a word, which matters when the viewer chooses the bar. So it's asked
// again, but it stays up meanwhile.
fn Plan.second_look(self, device: Device, now: MonotonicTime) -> Command? {
  if device.power.is_recheck_due(now) { return :ask_power(device.address) }
  chosen_at = try @bar_chosen_at
  if not place.carries(device.place, @source) { return none }
  is_due = @was_just_called(device.place, now) and device.power.is_answer_owed(chosen_at, now)
  if is_due { :ask_power(device.address) } else { none }
}

// Returns whether the viewer has only just chosen the bar, and this is the bar or one of its hubs.
fn Plan.was_just_called(self, location: Place, now: MonotonicTime) -> Bool {
  @bar_chosen_at is some(time)
    and now < time + power.longest_reply
    and @bar_place is some(bar)
    and place.carries(location, bar)
}

// A device that was last seen on is still asked, since it may have been turned off without a word.
fn first_command(device: Device) -> Command {
  is_asleep = device.power.belief is :asleep
  if is_asleep and device.power_key is :discrete { return :power_on(device.address) }
  :ask_power(device.address)
}

pub fn Plan.note_input_shown(edit self) { @is_input_shown = true }
pub fn Plan.note_claim(edit self) { @route.release() }
pub fn Plan.note_sound_sent(edit self) { @is_sound_sent = true }
pub fn Plan.resend_sound(edit self) { @is_sound_sent = false }

pub fn Plan.note_question(edit self, device: Device, now: MonotonicTime) {
  if @is_up(device.place) and device.power.belief is not :awake {
    @note_gone(device, device.power.dispute?.heard_at else now, now)
  }

  if @job(device.place) is :not_started { @jobs[device.place] = :waking(Attempt.new(device, now)) }

  // A hold that has begun since shouldn't outlast the attempt, or its next toggle would never come.
  if device.power_key is :toggle and @job(device.place) is :waking(attempt) {
    @jobs[device.place] = :waking(attempt.prolonged(device.power.next_check_by(), now))
  }
}

pub fn Plan.note_wake(edit self, device: Device, now: MonotonicTime) {
  attempt = match @job(device.place) {
    :waking(current) => current
    else => Attempt.new(device, now)
  }

  @jobs[device.place] = :waking(attempt.after_try(device, now))
}

// A device that's put to sleep for being out of use is woken again if it's needed.
pub fn Plan.note_standby(edit self, location: Place) { _ = @jobs.swap_remove(location) }

pub fn Plan.note_switched(edit self, location: Place, now: MonotonicTime) {
  @jobs[location] = :switched
  @note_hub_moved()
  @echoes.note_order(@source, location, now)
}

pub fn Plan.note_routed(edit self, now: MonotonicTime) {
  @route.note_sent(now)
  @relapses.note_route(now)
  @note_hub_moved()
  @echoes.note_order(@source, none, now)
}

pub fn Plan.note_hub_moved(edit self) {
  for _, edit rebuff in @rebuffs { rebuff.is_undone = true }
}

pub fn Plan.note_awake(edit self, device: Device, now: MonotonicTime, needs_route: Bool = true) {
  is_wanted = place.carries(device.place, @source) or @job(device.place) is not :not_started
  if is_wanted { @note_up(device, now, needs_route) }
}

// Records that the bar has shown that it's on by taking the sound, even if it hasn't been asked
// yet.
pub fn Plan.note_sound_taken(edit self, bar: Device, output: Output, now: MonotonicTime) {
  if output is :speakers and not place.carries(bar.place, @source) { return }
  if @job(bar.place) is not :waking(_) {
    @note_up(bar, now, needs_route: true)
  } else if @bar_comebacks < most_comebacks {
    @note_up(bar, now, needs_route: true)
    if @is_up(bar.place) { @bar_comebacks += 1 }
  } else {
    was_sound_sent = @is_sound_sent
    @note_up(bar, now, needs_route: false)
    @is_sound_sent = was_sound_sent
  }
}

fn Plan.note_up(edit self, device: Device, now: MonotonicTime, needs_route: Bool) {
  if device.power.belief is not :awake or @is_up(device.place) { return }
  @jobs[device.place] = :awake
  if device.place == @source {
    @source_up_at = now

    // Its claim will say why it's back, and mustn't look like the answer to a route.
    is_explained = device.power.was_just_woken(now) or device.record.was_pressed(now)
    if @was_source_off and not is_explained { @route.hold_repeat(now) }
  } else {
    @stirred_at = now
  }

  // It may have slept through these.
  if place.carries(device.place, @source) and needs_route { @route.repeat() }
  if device.address == messages.sound_bar { @is_sound_sent = false }
}

// Records that a device has dropped off the wire, or no longer seems to be on. The first news of
// that came at `heard_at`.
pub fn Plan.note_gone(edit self, device: Device, heard_at: MonotonicTime, now: MonotonicTime) {
  if device.place == @source { @was_source_off = true }
  if @is_stepping(device.place) { @is_by_hand = false }
  if not @is_up(device.place) { return }
  if device.address == messages.sound_bar and device.place != @source and @is_up(@source) {
    @was_source_off = false
  }

  if place.carries(device.place, @source) and @relapses.note_loss(@route, now) {
    if device.place == @source { @route.forget() }
    @route.reopen()
  }

  is_old_news = heard_at < @old_news_until or @was_just_called(device.place, heard_at)
  @jobs[device.place] = if is_old_news {
    :waking(Attempt.new(device, now))
  } else if device.power.belief is :unknown | :waking {
    :waking(Attempt.asking(device, now))
  } else if device.power.belief is :asleep and device.power.was_just_asked(now) {
    // If it came up with no sign, this may be a late answer.
    :waking(Attempt.watching(power.longest_reply, now))
  } else {
    :dismissed
  }
}

// Records that a device has joined the tree, and may be starting. If the one at that place had come
// up or been given up on, this may be the same device in standby, so it's watched but not woken.
pub fn Plan.note_arrival(edit self, device: Device, now: MonotonicTime) {
  if @is_stepping(device.place) and @job(device.place) is not :not_started { @is_by_hand = false }
  if device.address == messages.sound_bar { @bar_comebacks = 0 }
  attempt = match @job(device.place) {
    :not_started => return
    :waking(current) if now < current.ends_at => current.after_return(now)
    else => Attempt.asking(device, now)
  }

  @jobs[device.place] = :waking(attempt)
}

// Records that a hub in standby has shown a sign of starting. It may never claim the screen or say
// unasked that it's on, so it's watched, but isn't woken.
pub fn Plan.note_stirring(edit self, hub: Device, has_switched: Bool, now: MonotonicTime) {
  if hub.power.belief is not :asleep { return }
  attempt = match @job(hub.place) {
    :not_started | :awake | :switched => return
    :waking(current) => current
    :dismissed => Attempt.watching(0s, now)
  }

  @jobs[hub.place] = :waking(attempt.after_sign(has_switched, now))
}

// Drops all that was done or still to do for the sound alone, when the viewer chooses an output.
pub fn Plan.drop_sound(edit self, now: MonotonicTime) {
  claim @has_same_picture(old self)

  source = @source
  is_starting = @jobs.any((location, _) => {
    not place.carries(location, source) and @is_waiting_for(location, now)
  })

  if is_starting { @stirred_at = now }
  @jobs.retain((location, _) => place.carries(location, source))
  @is_sound_sent = false
  @bar_chosen_at = none
  @bar_comebacks = 0
}

// Starts again on the sound bar and its hubs, when the viewer chooses the bar.
pub fn Plan.call_bar(edit self, tree: Tree, now: MonotonicTime) {
  claim @has_same_picture(old self) and not @is_sound_sent

  @drop_sound(now)
  @bar_chosen_at = now
  @bar_place = tree.bar_place()
  bar = @bar_place else return
  for location in path_to(bar) {
    invariant @has_same_picture(old self) and not @is_sound_sent

    @try_again(location, tree, now)
  }
}

// Gives a device on the picture's way all its tries again, unless it's up. The picture only goes
// back to waiting for one that's here and in standby.
fn Plan.try_again(edit self, location: Place, tree: Tree, now: MonotonicTime) {
  overdue_at = match @job(location) {
    :not_started | :awake | :switched => return
    :waking(attempt) => attempt.overdue_at
    :dismissed => now
  }

  device = tree.at(location) else tree.absent.get(location) else return
  if tree.at(location) is not none and device.power.belief is :asleep {
    _ = @jobs.swap_remove(location)
    return
  }

  @jobs[location] = :waking(Attempt.new(device, now).overdue_from(overdue_at))
}

// Sets every input again, since hubs follow whichever box asks for the screen. Nothing is woken.
// Without `needs_route`, the route is only sent if it was already due.
pub fn Plan.restore(edit self, needs_route: Bool = true) {
  claim @is_reset_along(path_to(@source), old self)

  path = path_to(@source)
  for at, location in path {
    invariant @is_reset_along(path[..at], old self)

    if @job(location) is :switched { @jobs[location] = :awake }
  }

  @is_input_shown = false
  if needs_route { @route.restore() }
  @is_sound_sent = false
}

// Each of these hubs that was switched in `before` is only awake, and the other jobs are the same.
spec fn Plan.is_reset_along(self, hubs: [Place], before: Plan) -> Bool {
  every location: Place {
    is_reset = hubs.has(location) and before.is_switched(location)
    @job(location) == if is_reset { :awake } else { before.job(location) }
  }
}

// Records a claim that isn't a person's, and takes the screen back if the box is uninvited.
pub fn Plan.refuse(edit self, location: Place, needs_route: Bool, now: MonotonicTime) {
  claim needs_route or identical(@route, old @route)

  if location == @source { return }
  @rebuffs.retain((_, other) => now <= other.until)
  var rebuff = Rebuff { until: now + power.longest_reply }
  if @rebuffs.get(location) is some(earlier) {
    rebuff.reports_due = max(earlier.reports_due, 1)
    if earlier.is_undone and earlier.reports_due > 0 { rebuff.reports_due += 1 }
  }

  @rebuffs[location] = rebuff
  if not place.may_show(@source, location) { @restore(needs_route) }
}

// Returns whether this hub may have been moved by the refused box at `location`. One that's in
// front of a chosen hub was already on the right input for each box behind that.
fn Plan.may_follow(self, hub: Place, location: Place) -> Bool {
  @is_chosen_hub(hub) or not place.may_show(@source, location)
}

// Sets every input again after a pause, so that a hub that keeps refusing doesn't fill the wire.
pub fn Plan.restore_later(edit self, now: MonotonicTime) {
  @restore()
  @paused_until = max(@paused_until, now + retry_pause)
}

// A change of output sets no input, so after one, it's only the sound that's sent again.
pub fn Plan.resend_sound_later(edit self, now: MonotonicTime) {
  if @bar_chosen_at is none {
    @restore_later(now)
    return
  }

  @is_sound_sent = false
  @sound_held_until = now + retry_pause
}

// Any box can reject a route, and may go on doing so. So the sound doesn't wait for the next one.
pub fn Plan.reroute_later(edit self, now: MonotonicTime) { @route.restore_at(now + retry_pause) }

// Returns whether the device at this place is in use for this choice, and has come up.
pub fn Plan.is_up(self, location: Place) -> Bool { @job(location) is :awake | :switched }

// The device at this place is woken if it's needed and isn't on.
pub spec fn Plan.may_wake(self, location: Place) -> Bool {
  @job(location) is :not_started or (@job(location) is :waking(attempt) and attempt.tries_left > 0)
}

pub spec fn Plan.is_switched(self, hub: Place) -> Bool { @job(hub) is :switched }

// All that was done for the picture in `before` still is, and nothing else counts as done.
pub spec fn Plan.has_same_picture(self, before: Plan) -> Bool {
  @source == before.source
    and @is_input_shown == before.is_input_shown
    and identical(@route, before.route)
    and @is_by_hand == before.is_by_hand
    and every location: Place {
      is_on_way = place.is_on_the_way(location, @source)
      @is_up(location) == (is_on_way and before.is_up(location))
        and @is_switched(location) == (is_on_way and before.is_switched(location))
    }
}

pub spec fn Plan.has_same_progress(self, before: Plan) -> Bool {
  identical(self, Plan { ..before, jobs: @jobs }) and every location: Place {
    @is_up(location) == before.is_up(location)
      and @is_switched(location) == before.is_switched(location)
  }
}

pub fn Plan.is_chosen_hub(self, hub: Place) -> Bool { hub == @source and hub != place.television }

// Returns whether each change that this hub reports is taken for another press of its button.
pub fn Plan.is_stepping(self, hub: Place) -> Bool { @is_by_hand and hub == place.parent(@source) }

// This is a new input of a hub, and only its button can explain that. The hub is being stepped, or
// it's the choice or is on the way to it, and has come up or has never announced itself.
pub spec fn Plan.is_step(self, input: Place, tree: Tree, now: MonotonicTime) -> Bool {
  hub = place.parent(input)
  is_first_step = hub != place.television
    and place.is_on_the_way(hub, @source)
    and not place.is_on_the_way(input, @source)
    and (@is_up(hub) or (tree.at(hub) is none and @job(hub) is :not_started))
    and not @could_have_moved(hub, now)

  input != @source
    and input != place.television
    and (@is_stepping(hub) or is_first_step)
    and not @has_just_refused(input, now)
}

// This is behind the chosen hub, and something other than that hub's button could explain it.
pub spec fn Plan.is_stray_report(self, input: Place, now: MonotonicTime) -> Bool {
  @source != place.television
    and place.parent(input) == @source
    and (@could_have_moved(@source, now) or @has_just_refused(input, now))
}

spec fn Plan.could_have_moved(self, hub: Place, now: MonotonicTime) -> Bool {
  @is_room_changing(now) or (hub == @source and now <= @route.sent_at + 10s)
}

spec fn Plan.has_just_refused(self, input: Place, now: MonotonicTime) -> Bool {
  any location, rebuff in @rebuffs { now <= rebuff.until and place.is_on_the_way(input, location) }
}

// Returns whether the hub at this place is in use, and is on as far as anyone can tell. One that
// never announces itself, or never answers, is never seen to come up.
pub fn Plan.is_hub_in_use(self, hub: Place, tree: Tree, now: MonotonicTime) -> Bool {
  if @is_up(hub) { return true }
  if not path_to(@source).has(hub) { return false }
  device = tree.at(hub) else return @job(hub) is :not_started
  @job(hub) is :waking(attempt) and now >= attempt.ends_at and device.power.belief is not :asleep
}

// Returns whether a hub that reports this input is following a box that was just refused, and
// records it if so.
pub fn Plan.blame_refused_box(edit self, input: Place, now: MonotonicTime) -> Bool {
  claim result == (old self).has_just_refused(input, now)

  var is_following = false
  for location, edit rebuff in @rebuffs {
    if now > rebuff.until or not place.carries(input, location) { continue }
    if rebuff.reports_due > 0 { rebuff.reports_due -= 1 }
    is_following = true
  }

  is_following
}

// Returns whether any box that a hub may have followed to this input still gets a route.
pub fn Plan.is_route_owed(self, input: Place, answers: Answers, now: MonotonicTime) -> Bool {
  @rebuffs.any((location, rebuff) => {
    now <= rebuff.until and place.carries(input, location) and answers.needs_route(location)
  })
}

// Returns whether this hub may have left its input to follow a box that was just refused. If it
// reports that input, it may then have come back to it, and not be repeating itself.
pub fn Plan.may_have_strayed(self, hub: Place, now: MonotonicTime) -> Bool {
  @rebuffs.any((location, rebuff) => {
    now <= rebuff.until and place.carries(hub, location) and @may_follow(hub, location)
  })
}

pub fn Plan.is_room_changing(self, now: MonotonicTime) -> Bool {
  now < @source_up_at + settling_time or @is_waiting_for(@source, now) or @are_others_changing(now)
}

fn Plan.are_others_changing(self, now: MonotonicTime) -> Bool {
  now < @stirred_at + settling_time
    or @jobs.any((location, _) => location != @source and @is_waiting_for(location, now))
}

// Returns whether something other than its own start could explain a claim from this place.
pub fn Plan.may_have_set_off(self, location: Place, now: MonotonicTime) -> Bool {
  if place.may_show(@source, location) and @route.was_just_sent(now) { return true }
  if location == @source { @are_others_changing(now) } else { @is_room_changing(now) }
}

// Returns whether the device at `location` may be on the screen in place of the source, because the
// television or a hub hasn't been put on its input.
pub fn Plan.may_still_show(self, location: Place, tree: Tree) -> Bool {
  claim if tree.has_no_twins() and not result {
    @is_input_shown and status_rules.is_past_set_hubs(location, self, tree)
  }

  if not @is_input_shown { return true }
  for hub in path_to(@source) {
    if not place.carries(hub, location) { return false }
    if @job(hub) is :switched { continue }
    if tree.at(hub) is some(device) {
      if device.power.belief is :awake { return true }
      if device.power.belief is :asleep { return device.power.has_stirred() }
    }

    // As with a plain switch, there's only the route to go by.
    if not @route.is_done() { return true }
  }

  false
}

pub fn Plan.status(self, tree: Tree, now: MonotonicTime) -> Status {
  claim result is not :off
  claim if result is :watching { status_rules.is_finished(self, tree) }

  path = path_to(@source)
  for at, location in path {
    invariant every device in tree.devices {
      if path[..at].has(device.place) {
        @is_up(device.place) and (device.place == @source or @is_switched(device.place))
      }
    }

    match @job(location) {
      :not_started => if tree.at(location) is not none { return :switching }
      :waking(attempt) => return if now < attempt.overdue_at {
        :switching
      } else {
        :stalled(location)
      }
      :awake => if location != @source { return :switching }
      :switched => {}
      :dismissed => return :stalled(location)
    }
  }

  if @is_input_shown and @route.is_done() { :watching } else { :switching }
}
