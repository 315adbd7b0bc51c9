// Decides which devices behind a television to wake, switch and put to sleep.
//
// Each heading in bold names a rule from README.md's "What's proved". They come in its order,
// except where rules share a claim. A rule can have claims on the type, on `report` and on
// `next_command`, with one heading on each. The private methods' claims are steps toward those.

// A panic would end the daemon.
must only panic explicitly

import ./src/choice_rules { suits }
import ./src/exchanges { Answers }
import ./src/goal { Goal }
import ./src/hub_reports
import ./src/hub_rules { handles_side_report, is_step, is_stray_report }
import ./src/idle
import ./src/intent { Verdict }
import ./src/messages {
  Address, Announcement, Command, Event, Output, Playing, PowerReport, Refusal, Status, VolumeKey,
}
import ./src/place { Place }
import ./src/plan { Plan }
import ./src/power { Belief, PowerStatus }
import ./src/power_rules { follows_command, follows_event, has_same_power }
import ./src/screen_rules {
  counts_answer, is_count_fresh, is_owed_screen, is_route_done, keeps_presses, records_signs,
  shows_person, takes_screen_back, wakes_no_other,
}
import ./src/shutdown { Shutdown }
import ./src/sleep_rules { is_part_of_shutdown, is_same_shutdown, is_spare, is_switched_away }
import ./src/sound { Sound }
import ./src/sound_rules {
  adds_nothing, carries_bar, chosen_output, counts_taking, follows_absent_bar, has_no_part_in_sound,
  has_same_devices, is_off_sound_path, keeps_picture, volume_command, where_playing,
}
import ./src/status_rules { agrees_with_power, has_done_nothing, has_only_done, is_showing }
import ./src/tree { Tree }
import ./src/tree_rules
import ./src/volume { Presses }

// When the daemon's clock read 0. All that happened `long_ago` is well over by then.
const clock_start = power.long_ago + 24h

// One television and all that's plugged into it.
pub type Director {
  tree: Tree,
  goal: Goal = :off(Shutdown.finished()),
  presses: Presses = Presses.new(),
  answers: Answers = Answers.new(),
  sound: Sound = Sound.new(),
  is_television_on: Bool = false,
  now: MonotonicTime = clock_start,
}
  claim @now >= clock_start

  // **The tree is as reported.** Only an announcement or a departure changes it.
  claim @tree.has_no_twins()
  claim every method except [report, connect, disconnect] {
    tree_rules.has_same_wiring(@tree, old @tree)
  }

  // **`watching` is earned.**
  claim agrees_with_power(@goal, @tree)
  claim if @goal is :watch(current) and current.is_input_shown { @is_television_on }
  claim every method except [next_command, note_sent] { @is_television_on == old @is_television_on }

  // **No blind toggle.**
  claim every method except [report, hear_power] { @tree.has_no_new_checks(old @tree) }

  // **Five answers get a route.**
  claim every method except [next_command, note_sent] {
    @answers.routed_at == (old @answers).routed_at
  }

  // **The hubs of a bar that's off the wire stay on.**
  claim every method except [report, connect, disconnect, choose_output] {
    @sound.playing_away_at == (old @sound).playing_away_at
  }

  // **Only the viewer changes the output.**
  claim every method except [report, choose_output, hear_sound_taken] {
    @sound.output == (old @sound).output
  }

  claim every method except [report, choose_output, hear_sound_taken, hear_press] {
    @sound.pressed_at == (old @sound).pressed_at
  }

  // **The bar is told five more times.**
  claim every method except [report, hear_sound_taken, next_command, note_sent] {
    adds_nothing(@sound, old @sound)
  }

// A connected device, and what's been learned about it.
pub data DeviceSummary {
  address: u8,
  place: u16,
  // The place that it's plugged into, which may be a switch that never announces itself.
  parent: u16,
  power: Belief,
  reply_time: Duration?,
  wake_time: Duration?,
  // Why it last claimed the screen of its own accord.
  verdict: Verdict?,
  // If not, it only gets the screen for itself with a press of one of its buttons.
  is_trusted: Bool,
}

// Starts with the television off, no devices known, and the sound bar as the output.
export fn Director.new() -> Director {
  claim result.tree.devices.is_empty() and result.goal.choice() is none
  claim result.sound.output is :bar

  Director { tree: Tree.new() }
}

// Tells the director what happened. `uptime` is a reading of a monotonic clock.
export fn Director.report(edit self, event: Event, uptime: Duration) fails Refusal {
  // **A refused call changes nothing.**
  claim succeeds == (clock_start + uptime >= old @now and tree_rules.makes_sense(event, old @tree))
  claim if fails { identical(self, old self) } else { @now == clock_start + uptime }

  // **The tree is as reported.**
  claim if succeeds {
    match event {
      :announced(news) => tree_rules.shows_arrival(@tree, old @tree, news)
      :left(address) => tree_rules.shows_departure(@tree, old @tree, address)
      else => tree_rules.has_same_wiring(@tree, old @tree)
    }
  }

  // **A box isn't given another's times.**
  claim if succeeds and event is :announced(news) {
    tree_rules.has_own_times(@tree, old @tree, news)
  }

  // **A late answer doesn't undo an "on".**
  // **Power is as reported.**
  // **A toggle waits for a box that may be starting.**
  // These three share their claims. power_rules.stet has a term for each part.
  claim if event is :announced(_) | :left(_) {
    tree_rules.remembers(@tree, old @tree)
  } else if succeeds {
    follows_event(@tree, old @tree, event, @now)
  }

  // **`watching` is earned.** No event stands in for a command, apart from a hub's own report.
  claim has_done_nothing(
    @goal,
    old @goal,
    if event is :rerouted(input) { Place.of(input) } else { none },
    @now,
  )

  // **No leftovers.** The viewer's choice takes effect at once, and only the viewer or a device's
  // request for the screen can change it.
  claim if event is :chose(source) and place.is_place(source) and clock_start + uptime >= old @now {
    succeeds and @goal.choice() == source and @presses.is_empty()
  }

  claim if event is :turned_off and clock_start + uptime >= old @now {
    succeeds and @goal.choice() is none and @presses.is_empty()
  }

  claim if @goal.choice() != (old @goal).choice() {
    event is :chose(_) | :turned_off | :claimed_screen(_) | :rerouted(_) | :pressed_on(_)
  }

  // **No blind toggle.** Only a device's own report that it's in standby counts as a check.
  claim every device in @tree.devices {
    if device.power.checked_at is not none and not (old @tree).is_checked(device.address) {
      event is :reported_power(report)
        and report.address == device.address
        and report.status is :standby
    }
  }

  // **A box that's pressed gets the screen,** and no claim or press gives it to another box.
  claim if succeeds and event is :claimed_screen(source) {
    @goal.choice() == source
      or (@goal.choice() == (old @goal).choice() and not is_owed_screen(source, old @tree, @now))
  }

  claim if succeeds and event is :pressed_on(address) {
    any device in @tree.devices {
      device.address == address
        and (@goal.choice() == device.place
          or (@goal.choice() == (old @goal).choice() and device.record.is_press_waiting()))
    }
  }

  // An update, a report of power or a request for the television cancels no press.
  claim if succeeds {
    match event {
      :claimed_screen(source) if not shows_person(source, old @tree, @now) => {
        keeps_presses(@tree, old @tree)
      }
      :reported_power(_) | :asked_for_television(_) => keeps_presses(@tree, old @tree)
      else => true
    }
  }

  // **An update wakes nothing,** leaves the choice alone, and loses the screen.
  claim if succeeds
      and event is :claimed_screen(source)
      and not shows_person(source, old @tree, @now) {
    wakes_no_other(none, @goal, old @goal, old @tree) and takes_screen_back(source, @goal, @answers)
  }

  // The signs that tell a person from an update are on record for just the box that gave them.
  claim if succeeds and event is not :announced(_) | :left(_) {
    records_signs(@tree, old @tree, event, @now)
  }

  // **Five answers get a route.** A box's later ones don't, until its count starts again.
  claim if succeeds
      and event is :claimed_screen(source)
      and not shows_person(source, old @tree, @now) {
    counts_answer(source, @answers, old @answers, @now)
      and if @answers.count(source) > 5 { is_route_done(@goal) == is_route_done(old @goal) }
  }

  claim if succeeds and (event is :chose(_) or @goal.choice() != (old @goal).choice()) {
    is_count_fresh(@answers)
  }

  claim if event is not :chose(_)
      | :turned_off
      | :claimed_screen(_)
      | :rerouted(_)
      | :pressed_on(_) {
    identical(@answers, old @answers)
  }

  // **A hub's answer isn't followed,** and only five get a route.
  claim if succeeds and event is :rerouted(input) and place.is_place(input) {
    handles_side_report(place.parent(input), @goal, old @goal, @answers, old @answers, @now)
  }

  // **Other news wakes no other device,** and no hub's report turns the television on.
  claim if succeeds {
    match event {
      :announced(Announcement { address, .. }) | :left(address) =>
        wakes_no_other(address, @goal, old @goal, old @tree)
      :reported_power(PowerReport { address, .. }) | :asked_for_television(address) =>
        wakes_no_other(address, @goal, old @goal, old @tree)
      :rerouted(_) => (@goal.choice() is none) == ((old @goal).choice() is none)
      else => true
    }
  }

  // **A hub stays where it's stepped to,** even if it's the choice. After its first step, that's so
  // however soon, and whatever is starting.
  claim if succeeds and event is :rerouted(input) and place.is_place(input) {
    if old @goal is :watch(before) and is_step(before, input, old @tree, @now) {
      @goal is :watch(after) and after.source == input and after.is_stepping(place.parent(input))
    }
  }

  // A chosen hub that may have moved by itself stays the choice.
  claim if succeeds and event is :rerouted(input) and place.is_place(input) {
    if old @goal is :watch(before) and is_stray_report(before, input, @now) {
      @goal.choice() == before.source
    }
  }

  // **Nothing on the sound's way sleeps,** except in a shutdown, and only the viewer starts one.
  claim if succeeds and event is :turned_off {
    @goal is :off(rest) and rest.began_at == @now
  } else {
    is_same_shutdown(@goal, old @goal, event is :undelivered(:standby(_)))
  }

  // **The hubs of a bar that's off the wire stay on,** if it left while it was playing.
  claim if succeeds { follows_absent_bar(@sound, old @sound, old @tree, event) }

  // **Only the viewer changes the output,** with the remote or with the bar's own button.
  claim if succeeds {
    match chosen_output(event, old @sound, old @goal, @now) {
      some(output) => @sound.output == output and @sound.pressed_at == power.long_ago
      none => {
        is_pressed = event is :pressed_on(address) and address == messages.sound_bar
        @sound.output == (old @sound).output
          and @sound.pressed_at == if is_pressed { @now } else { (old @sound).pressed_at }
      }
    }
  }

  // **A change of output keeps the picture.**
  claim if event is :chose_output(_) and succeeds {
    keeps_picture(@goal, old @goal) and has_same_devices(@tree, old @tree)
  }

  // **The bar is told five more times,** and only then left playing.
  claim if succeeds and event is :bar_took_sound and @sound.output is :speakers {
    counts_taking(@sound, old @sound, @now) and @sound.is_told == (old @sound).is_told
  } else {
    adds_nothing(@sound, old @sound)
  }

  claim if succeeds and (event is :chose_output(_) | :chose(_)) {
    @sound.retold == 0 and not @sound.is_left_playing
  }

  claim if event is :undelivered(:release_sound) and succeeds { not @sound.is_told }

  // Taking the sound wakes nothing, unless it changes the output.
  claim if succeeds and event is :bar_took_sound and @sound.output == (old @sound).output {
    wakes_no_other(none, @goal, old @goal, old @tree)
  }

  // **Volume goes to what's playing.** Each press waits its turn, and only a choice drops it.
  claim if succeeds {
    match event {
      :pressed_volume(key) => {
        @presses.has_last(key, @now)
          and @presses.next_key(@now) == ((old @presses).next_key(@now) else key)
      }
      :chose_output(_) => @presses.is_empty()
      :bar_took_sound if @sound.output != (old @sound).output => @presses.is_empty()
      :chose(_) | :turned_off | :claimed_screen(_) | :rerouted(_) | :pressed_on(_) => true
      else => identical(@presses, old @presses)
    }
  }

  // **`playing` follows the output and the bar's word.** Letting go starts nothing.
  claim if succeeds and event is :bar_took_sound { @sound.grip is not :let_go }
  claim if succeeds and event is :bar_let_go {
    @sound.grip is :let_go and not @sound.is_left_playing and identical(@goal, old @goal)
  }

  now = @checked_time(uptime)
  bar_before = @tree.bar_power()

  match event {
    :announced(announcement) => @connect(announcement, now)
    :left(address) => @disconnect(@index_of(address), now)
    :reported_power(report) => @hear_power(@index_of(report.address), report.status, now)
    :asked_for_television(address) => @hear_request(@index_of(address), now)
    :claimed_screen(source) => @hear_claim(checked_place(source), now)
    :rerouted(source) => {
      input = checked_place(source)
      @hear_reroute(input, now)
      @note_hub_may_be_on(input, now)
    }
    :undelivered(command) => @hear_undelivered(command, now)
    :pressed_on(address) => @hear_press(@index_of(address), now)
    :chose(source) => @obey(:watch(Plan.new(checked_place(source), now)), now)
    :turned_off => {
      @obey(:off(Shutdown.new(@tree, now)), now)
      @sound.note_turned_off()
    }
    :pressed_volume(key) => @hear_volume(key, now)
    :chose_output(output) => {
      // The hubs of a bar in standby are in use right up to a choice of the speakers.
      idle.note_use(edit @tree, @goal, @sound, now)
      @choose_output(output, now)
    }
    :bar_took_sound => @hear_sound_taken(@index_of(messages.sound_bar), now)
    :bar_let_go => {
      _ = @index_of(messages.sound_bar)
      @sound.note_let_go()
    }
  }

  @sound.note_bar_power(bar_before, @tree.bar_power(), now)
  @now = now
}

// Returns the command to send now, if there is one, and counts it as sent. Call it whenever the
// wire is free, and at least ten times a second. Don't queue what it returns.
export fn Director.next_command(edit self, uptime: Duration) -> Command? fails Refusal {
  // **A refused call changes nothing.**
  claim succeeds == (clock_start + uptime >= old @now)
  claim if fails { identical(self, old self) } else { @now == clock_start + uptime }

  // **Power is as reported,** or as a command has left it.
  // **A toggle waits for a box that may be starting,** since each toggle begins a hold.
  claim if succeeds { follows_command(@tree, old @tree, result, @now) }

  // **`watching` is earned.** A step only counts as done once its command has been returned.
  claim if succeeds { has_only_done(result, @goal, old @goal, @tree) }
  claim if succeeds {
    @is_television_on
      == (result is some(:television_on)
        or (old @is_television_on and result is not some(:television_off)))
  }

  // **No leftovers.** Whatever is sent suits the latest choice.
  // **With the speakers chosen, the bar is never given the sound.** `suits` says that too.
  claim @goal.choice() == (old @goal).choice()
  claim if succeeds and result is some(command) {
    suits(command, @goal.choice(), @sound.output, old @tree)
  }

  claim if succeeds and result is some(:bar_volume(_) | :television_volume(_)) {
    not (old @presses).is_empty()
  }

  claim if (old @presses).is_empty() { @presses.is_empty() }

  // **No blind toggle.** Each toggle needs a check, and uses it up.
  claim @tree.has_no_new_checks(old @tree)
  claim if succeeds and result is some(:toggle_power(address)) {
    (old @tree).is_checked(address) and not @tree.is_checked(address)
  }

  // A device that was last known to be on, or starting, is never toggled, and a check lasts 2 s.
  claim if succeeds and result is some(:toggle_power(address)) {
    every device in (old @tree).devices {
      if device.address == address {
        device.power.belief is :asleep and device.power.checked_at is some(at) and @now <= at + 2s
      }
    }
  }

  // **A box that's pressed gets the screen.** No command cancels its press.
  claim keeps_presses(@tree, old @tree)

  // **An update wakes nothing.** Only the plan for the viewer's choice does.
  claim records_signs(@tree, old @tree, none, @now)
  claim if succeeds and result is some(:power_on(address) | :toggle_power(address)) {
    old @goal is :watch(current) and any device in (old @tree).devices {
      device.address == address and current.jobs.may_wake(device.place)
    }
  }

  // **Five answers get a route.** Each route is on record, and only an event makes another due.
  claim every location: Place { @answers.count(location) == (old @answers).count(location) }
  claim if succeeds {
    @answers.routed_at == if result is some(:route(_)) { @now } else { (old @answers).routed_at }
  }

  claim if is_route_done(old @goal) { is_route_done(@goal) }
  claim if succeeds and result is some(:route(_)) { not is_route_done(old @goal) }

  // **Nothing on the picture's way sleeps,** and nothing at all while the status is `switching`.
  // **A stall spares what may still be on the screen.**
  claim if succeeds and result is some(:standby(address)) and @goal.choice() is some(source) {
    is_spare(address, source, old @tree) and match (old @goal).status(old @tree, @now) {
      :watching => is_showing(old @goal, old @tree, old @is_television_on)
      :stalled(_) => old @is_television_on and is_switched_away(address, old @goal, old @tree)
      :off | :switching => false
    }
  }

  // **Nothing on the sound's way sleeps,** with the television on or off, except in a shutdown.
  claim if succeeds and result is some(:standby(address)) {
    has_no_part_in_sound(address, old @goal, old @tree)
      or is_part_of_shutdown(address, old @goal, old @tree, @now)
      or (old @goal is :watch(_) and is_off_sound_path(old @sound, old @tree))
  }

  // Whatever the rules for the sound path, a bar that gets the volume keys stays on with its hubs.
  claim if succeeds and result is some(:standby(address)) and carries_bar(address, old @tree) {
    where_playing(old @sound, old @tree, old @is_television_on) is :speakers
      or is_part_of_shutdown(address, old @goal, old @tree, @now)
  }

  claim is_same_shutdown(@goal, old @goal, false)

  // **The hubs of a bar that's off the wire stay on,** while it may be playing.
  claim if succeeds and result is some(:standby(address)) and @sound.playing_away_at is some(bar) {
    is_part_of_shutdown(address, old @goal, old @tree, @now)
      or every device in (old @tree).devices {
        device.address != address or not place.is_on_the_way(device.place, bar)
      }
  }

  // **The bar is told five more times.** Each command to let go was due, and only that tells it.
  claim if succeeds and result is some(:release_sound) {
    (old @sound).release_at is some(time) and time <= @now and @sound.release_at is none
  } else {
    @sound.release_at == (old @sound).release_at and @sound.is_told == (old @sound).is_told
  }

  claim @sound.retold == (old @sound).retold
    and @sound.is_left_playing == (old @sound).is_left_playing

  // **Volume goes to what's playing,** ahead of all but the television's own power.
  claim if succeeds and result is not some(:television_on | :television_off) {
    playing = where_playing(old @sound, old @tree, @is_television_on)
    due = volume_command((old @presses).next_key(@now), playing)
    if due is none {
      result is not some(:bar_volume(_) | :television_volume(_))
    } else {
      result == due
    }
  }

  // One press changes the volume only once.
  claim if succeeds and result is some(:bar_volume(_) | :television_volume(_)) {
    @presses.count() < (old @presses).count()
  }

  @now = @checked_time(uptime)
  next = @goal.television_command(@is_television_on)
    else @presses.next_command(@playing(), @now)
    else @goal.next_command(@tree, @sound.output, @now)
    else @sound.next_command(@goal, @tree.bar_power(), @now)
    else idle.next_command(@goal, @sound, @tree, @now)

  // The bar is in use right up to this command.
  if next is some(:release_sound) { idle.note_use(edit @tree, @goal, @sound, @now) }
  if next is some(command) { @note_sent(command) }
  idle.note_use(edit @tree, @goal, @sound, @now)
  next
}

// Says how far the viewer's choice had got at the latest call.
export fn Director.status(self) -> Status {
  // **`watching` is earned.**
  claim (result is :off) == (@goal.choice() is none)
  claim if result is :watching { is_showing(@goal, @tree, @is_television_on) }

  @goal.status(@tree, @now)
}

// Says where the viewer wants the sound.
export fn Director.output(self) -> Output { @sound.output }

// Says where the sound is playing now. Mute the television's speakers unless it's there.
export fn Director.playing(self) -> Playing {
  // **`playing` follows the output and the bar's word.**
  claim result == where_playing(@sound, @tree, @is_television_on)

  @sound.playing(@tree.bar_power(), @is_television_on)
}

// Lists the connected devices, each before those that are plugged into it.
export fn Director.devices(self) -> List<DeviceSummary> {
  // **The tree is as reported.**
  claim result.size == @tree.devices.size
  claim every device in @tree.devices {
    any summary in result {
      summary.address == device.address
        and summary.place == device.place
        and summary.power == device.power.belief
    }
  }

  summaries = @tree.devices.map(device => DeviceSummary {
    address: device.address,
    place: device.place,
    parent: place.parent(device.place),
    power: device.power.belief,
    reply_time: device.power.reply_time,
    wake_time: device.power.wake_time,
    verdict: device.record.verdict,
    is_trusted: device.record.is_trusted,
  })

  summaries.sorted_by(summary => summary.place)
}

fn checked_address(number: u8) -> Address { Address.of(number) else fail Refusal.bad_address }
fn checked_place(number: u16) -> Place { Place.of(number) else fail Refusal.bad_place }

fn Director.checked_time(self, uptime: Duration) -> MonotonicTime {
  now = clock_start + uptime
  if now < @now { fail Refusal.time_went_back }
  now
}

fn Director.index_of(self, address: u8) -> Size {
  @tree.find(checked_address(address)) else fail Refusal.unknown_device
}

fn Director.connect(edit self, announcement: Announcement, now: MonotonicTime) {
  claim wakes_no_other(announcement.address, @goal, old @goal, old @tree)
  claim is_same_shutdown(@goal, old @goal, false)
  claim has_done_nothing(@goal, old @goal, none, now)
  claim tree_rules.remembers(@tree, old @tree)
  claim if succeeds { tree_rules.shows_arrival(@tree, old @tree, announcement) }
  claim if succeeds { tree_rules.has_own_times(@tree, old @tree, announcement) }
  claim follows_absent_bar(@sound, old @sound, old @tree, :announced(announcement))

  address = checked_address(announcement.address)
  location = checked_place(announcement.place)
  if location == place.television { fail Refusal.bad_place }

  // If the device has moved, it's no longer where it was.
  if @tree.find(address) is some(index) and @tree.devices[index].place != location {
    @disconnect(index, now)
  }

  prove identical(tree_rules.last_at(@tree, location), tree_rules.last_at(old @tree, location))
  spec cleared = @tree
  is_new = @tree.add(address, location, announcement.power_key, now)
  prove tree_rules.shows_arrival(@tree, cleared, announcement)
  prove tree_rules.shows_arrival(@tree, old @tree, announcement)
  if not is_new { return }
  if address == messages.sound_bar { @sound.note_bar_arrival(now) }
  if edit @goal is :watch(current) and @tree.at(location) is some(device) {
    current.note_arrival(device, now)
  }
}

fn Director.disconnect(edit self, index: Size, now: MonotonicTime) {
  require index < @tree.devices.size

  claim wakes_no_other((old @tree).devices[index].address, @goal, old @goal, old @tree)
  claim is_same_shutdown(@goal, old @goal, false)
  claim has_done_nothing(@goal, old @goal, none, now)
  claim tree_rules.remembers(@tree, old @tree)
  claim tree_rules.shows_departure(@tree, old @tree, (old @tree).devices[index].address)
  claim follows_absent_bar(@sound, old @sound, old @tree, :left((old @tree).devices[index].address))

  device = @tree.devices[index]
  @goal.note_gone(device, device.power.first_news_at(now), now)
  if device.address == messages.sound_bar { @sound.note_bar_departure(device) }
  @tree.remove(index)
}

fn Director.hear_power(edit self, index: Size, status: PowerStatus, now: MonotonicTime) {
  require index < @tree.devices.size

  claim wakes_no_other(@tree.devices[index].address, @goal, old @goal, old @tree)
  claim records_signs(@tree, old @tree, none, now) and keeps_presses(@tree, old @tree)
  claim is_same_shutdown(@goal, old @goal, false)
  claim has_done_nothing(@goal, old @goal, none, now)
  claim follows_event(
    @tree,
    old @tree,
    :reported_power(PowerReport { address: @tree.devices[index].address, status }),
    now,
  )

  edit device = @tree.devices[index]
  was_asleep = device.power.belief is :asleep
  news = device.power.hear(status, now)

  if device.power.belief is not :awake { @goal.note_gone(device, news.heard_at, now) }
  if device.power.belief is :asleep {
    if was_asleep { return }
    device.record.note_asleep(now)
    if device.power.may_have_restarted(news.heard_at) { @watch_if_hub(index, now) }
    return
  }

  if was_asleep { idle.note_waking(edit device, @goal, now) }
  if status is :on { @goal.note_awake(device, now) }

  // A bar that may have been off meanwhile is told again to play the sound, or to let go of it.
  if news.ends_dispute and device.address == messages.sound_bar {
    if device.power.belief is :awake { @sound.note_bar_up(now) }
    if edit @goal is :watch(current) { current.handover.repeat() }
  }
}

fn Director.hear_request(edit self, index: Size, now: MonotonicTime) {
  require index < @tree.devices.size

  claim records_signs(@tree, old @tree, :asked_for_television(@tree.devices[index].address), now)
  claim keeps_presses(@tree, old @tree)
  claim follows_event(@tree, old @tree, :asked_for_television(@tree.devices[index].address), now)

  edit device = @tree.devices[index]
  device.record.note_request_for_television(now)

  // A box in standby doesn't ask, so this one may be starting, whatever it answers for a while. If
  // it's believed to be on, it may have gone off without a word.
  device.power.note_possible_start(device.power_key, now)
  @watch_if_hub(index, now)
}

fn Director.watch_if_hub(edit self, index: Size, now: MonotonicTime) {
  require index < @tree.devices.size

  device = @tree.devices[index]
  if @tree.is_hub(device) { @goal.note_stirring(device, has_switched: false, now) }
}

// Brings up a box that a person turned on, and takes the screen back from any other that's
// uninvited.
fn Director.hear_claim(edit self, source: Place, now: MonotonicTime) {
  claim records_signs(@tree, old @tree, none, now)
  claim @goal.choice() == source
    or (@goal.choice() == (old @goal).choice() and not is_owed_screen(source, old @tree, now))
  claim if not shows_person(source, old @tree, now) {
    wakes_no_other(none, @goal, old @goal, old @tree)
      and takes_screen_back(source, @goal, @answers)
      and keeps_presses(@tree, old @tree)
  }

  claim if not shows_person(source, old @tree, now) {
    counts_answer(source, @answers, old @answers, now)
      and if @answers.count(source) > 5 { is_route_done(@goal) == is_route_done(old @goal) }
  }

  claim @goal.choice() == (old @goal).choice() or is_count_fresh(@answers)
  claim is_same_shutdown(@goal, old @goal, false)
  claim has_done_nothing(@goal, old @goal, none, now)
  claim follows_event(@tree, old @tree, :claimed_screen(source), now)

  @answers.note_claim_or_report(source, now)
  index = @tree.find_at(source) else {
    @goal.refuse(source, @answers.needs_route(source), now)
    prove takes_screen_back(source, @goal, @answers)
    return
  }

  edit device = @tree.devices[index]
  device.power.note_sign_of_life(now)
  device.used_at = now
  @goal.note_awake(device, now, needs_route: @answers.needs_route(source))
  @goal.note_claim()
  prove shows_person(source, @tree, now) == shows_person(source, old @tree, now)
  @settle_claim(index, now)
  prove if not shows_person(source, old @tree, now) { takes_screen_back(source, @goal, @answers) }
}

fn Director.settle_claim(edit self, index: Size, now: MonotonicTime) {
  require index < @tree.devices.size

  spec source = (old @tree).devices[index].place

  claim records_signs(@tree, old @tree, none, now)
  claim @goal.choice() == source
    or (@goal.choice() == (old @goal).choice() and not is_owed_screen(source, old @tree, now))
  claim if not shows_person(source, old @tree, now) {
    wakes_no_other(none, @goal, old @goal, old @tree)
      and takes_screen_back(source, @goal, @answers)
      and keeps_presses(@tree, old @tree)
  }

  claim if not shows_person(source, old @tree, now) {
    identical(@answers, old @answers)
      and if @answers.count(source) > 5 { is_route_done(@goal) == is_route_done(old @goal) }
  }

  claim @goal.choice() == (old @goal).choice() or is_count_fresh(@answers)
  claim is_same_shutdown(@goal, old @goal, false)
  claim has_done_nothing(@goal, old @goal, none, now)
  claim has_same_power(@tree, old @tree)

  edit device = @tree.devices[index]
  standing = @goal.standing(device.place, now)
  was_set_off = @goal.may_have_set_off(device.place, now) or @answers.explains_claim(now)
  verdict = device.record.judge_claim(standing, device.power.was_just_woken(now), was_set_off, now)
  if verdict.is_person() {
    @follow(index, now)
    return
  }

  if standing is :uninvited and verdict is :update and not @goal.is_on_picture_path(device) {
    device.updating_until = now + idle.update_time
  }

  @goal.refuse(device.place, @answers.needs_route(device.place), now)
}

// Follows a hub that a person switched by hand, and undoes any other change of its input.
fn Director.hear_reroute(edit self, input: Place, now: MonotonicTime) {
  claim (@goal.choice() is none) == ((old @goal).choice() is none)
  claim @goal.choice() == (old @goal).choice() or is_count_fresh(@answers)
  claim records_signs(@tree, old @tree, none, now)
  claim is_same_shutdown(@goal, old @goal, false)
  claim has_done_nothing(@goal, old @goal, input, now)
  claim has_same_power(@tree, old @tree)
  claim if old @goal is :watch(before) and is_step(before, input, old @tree, now) {
    @goal is :watch(after) and after.source == input and after.is_stepping(place.parent(input))
  }

  claim if old @goal is :watch(before) and is_stray_report(before, input, now) {
    @goal.choice() == before.source
  }

  claim handles_side_report(place.parent(input), @goal, old @goal, @answers, old @answers, now)

  :watch(current) = edit @goal else return
  stepped = hub_reports.hear(edit current, edit @answers, input, @tree, now) else return
  @obey(:watch(stepped), now)
}

// Whatever a hub's report is taken for, the hub may have been turned on with no word about that.
fn Director.note_hub_may_be_on(edit self, input: Place, now: MonotonicTime) {
  claim follows_event(@tree, old @tree, :rerouted(input), now)
  claim status_rules.has_same_progress(@goal, old @goal)
  claim records_signs(@tree, old @tree, none, now)

  index = @tree.find_at(place.parent(input)) else return
  @tree.devices[index].power.note_stirring(now)
  @goal.note_stirring(@tree.devices[index], has_switched: true, now)
}

// The command itself is never sent again, since the viewer may have chosen something else by now.
fn Director.hear_undelivered(edit self, command: Command, now: MonotonicTime) {
  claim @goal.choice() == (old @goal).choice()
  claim records_signs(@tree, old @tree, none, now)
  claim is_same_shutdown(@goal, old @goal, command is :standby(_))
  claim has_done_nothing(@goal, old @goal, none, now)
  claim if succeeds { follows_event(@tree, old @tree, :undelivered(command), now) }

  match command {
    :show_input(_) | :switch_input(_) => {
      if edit @goal is :watch(current) { current.restore_later(now) }
    }
    :send_sound(_) => {
      @sound.note_not_given()
      if @sound.output is :bar and edit @goal is :watch(current) { current.resend_sound_later(now) }
    }
    :release_sound => @sound.note_lost_release(now)
    :route(_) => if edit @goal is :watch(current) { current.reroute_later(now) }
    :standby(address) => {
      edit device = @tree.devices[@index_of(address)]
      device.power.note_lost_standby()
      device.used_at = now
      if edit @goal is :off(rest) { rest.ask_again(device.place, now) }
    }
    // These are repeated anyway until the device is up. A toggle may have arrived though its
    // acknowledgment didn't, so it still needs a check.
    :ask_power(_) | :power_on(_) | :toggle_power(_) => {}
    // The television's own power doesn't cross the wire, and a viewer presses a volume key again.
    :television_on | :television_off | :bar_volume(_) | :television_volume(_) => {}
  }
}

fn Director.hear_press(edit self, index: Size, now: MonotonicTime) {
  require index < @tree.devices.size

  spec is_bar = (old @tree).devices[index].address == messages.sound_bar

  claim records_signs(@tree, old @tree, :pressed_on(@tree.devices[index].address), now)
  claim @sound.pressed_at == if is_bar { now } else { (old @sound).pressed_at }
  claim @goal.choice() == @tree.devices[index].place
    or (@goal.choice() == (old @goal).choice() and @tree.devices[index].record.is_press_waiting())
  claim @goal.choice() == (old @goal).choice() or is_count_fresh(@answers)
  claim is_same_shutdown(@goal, old @goal, false)
  claim has_done_nothing(@goal, old @goal, none, now)
  claim follows_event(@tree, old @tree, :pressed_on(@tree.devices[index].address), now)

  edit device = @tree.devices[index]
  device.power.note_possible_start(device.power_key, now)
  device.record.note_press(now)
  device.used_at = now
  device.updating_until = power.long_ago
  if edit @goal is :off(rest) { rest.note_press(device.place) }
  if device.address == messages.sound_bar { @sound.note_press(now) }
  @watch_if_hub(index, now)

  // The news of a press can come after the claim that it caused.
  if @tree.devices[index].record.was_just_denied(now) { @settle_claim(index, now) }
}

fn Director.hear_volume(edit self, key: VolumeKey, now: MonotonicTime) {
  claim @presses.has_last(key, now)
  claim @presses.next_key(now) == ((old @presses).next_key(now) else key)
  claim records_signs(@tree, old @tree, none, now)
  claim has_same_power(@tree, old @tree)

  @presses.add(key, now)
  @tree.tell_all((edit device) => device.record.note_viewer_present())
}

// The bar is on. If the viewer has just pressed its button, they want the sound there.
fn Director.hear_sound_taken(edit self, index: Size, now: MonotonicTime) {
  require index < @tree.devices.size

  proved require @tree.devices[index].address == messages.sound_bar

  claim records_signs(@tree, old @tree, none, now)
  claim @goal.choice() == (old @goal).choice() and is_same_shutdown(@goal, old @goal, false)
  claim has_done_nothing(@goal, old @goal, none, now)
  claim follows_event(@tree, old @tree, :bar_took_sound, now)
  claim @sound.grip is not :let_go
  claim if chosen_output(:bar_took_sound, old @sound, old @goal, now) is some(output) {
    @sound.output == output and @sound.pressed_at == power.long_ago and @presses.is_empty()
  } else {
    @sound.output == (old @sound).output
      and @sound.pressed_at == (old @sound).pressed_at
      and identical(@presses, old @presses)
  }

  claim if @sound.output is :speakers {
    counts_taking(@sound, old @sound, now) and @sound.is_told == (old @sound).is_told
  } else {
    adds_nothing(@sound, old @sound)
  }

  claim @tree.bar_power() is some(:awake | :unknown)
  claim if @sound.output == (old @sound).output {
    wakes_no_other(none, @goal, old @goal, old @tree)
  }

  edit bar = @tree.devices[index]
  if bar.power.belief is :asleep { idle.note_waking(edit bar, @goal, now) }
  bar.power.note_sign_of_life(now)
  bar.used_at = now

  if @goal is :watch(_) and @sound.is_bar_asked_for(now) { @choose_output(:bar, now) }
  @sound.note_taken(now)
  if edit @goal is :watch(current) {
    current.note_sound_taken(@tree.devices[index], @sound.output, now)
  }
}

// This isn't a choice of source, so the plan for the picture goes on.
fn Director.choose_output(edit self, output: Output, now: MonotonicTime) {
  claim keeps_picture(@goal, old @goal) and has_done_nothing(@goal, old @goal, none, now)

  @sound.choose(output, now)
  @presses = Presses.new()
  :watch(current) = edit @goal else return
  match output {
    :bar => current.call_bar(@tree, now)
    :speakers => current.drop_sound(now)
  }
}

// Does what the viewer asked for with the television's own remote.
fn Director.obey(edit self, take new_goal: Goal, now: MonotonicTime) {
  proved require status_rules.is_fresh(new_goal) and agrees_with_power(new_goal, @tree)

  claim records_signs(@tree, old @tree, none, now)
  claim has_same_power(@tree, old @tree)
  claim identical(@goal, old new_goal) and @presses.is_empty() and is_count_fresh(@answers)
  claim @sound.retold == 0 and not @sound.is_left_playing

  @pursue(new_goal)
  @answers.note_choice()
  @sound.note_choice(now)
  @tree.tell_all((edit device) => device.record.note_choice(@goal.may_show(device.place), now))
}

// Brings up a box that a person turned on.
fn Director.follow(edit self, index: Size, now: MonotonicTime) {
  require index < @tree.devices.size

  claim @goal.choice() == @tree.devices[index].place
  claim @goal.choice() == (old @goal).choice() or is_count_fresh(@answers)
  claim records_signs(@tree, old @tree, none, now)
  claim is_same_shutdown(@goal, old @goal, false)
  claim has_done_nothing(@goal, old @goal, none, now)
  claim has_same_power(@tree, old @tree)

  source = @tree.devices[index].place
  if @goal is :watch(current) and current.source == source {
    record = @tree.devices[index].record
    may_be_answer = current.route.rally.may_be_answered(now) or @answers.is_expected(now)
    if @answers.note_renewal(may_be_answer, record.was_pressed(now)) { @sound.note_choice(now) }
    @pursue(:watch(current.renewed(@tree.devices[index], @tree, now)))

    // The choice hasn't changed, so a box that was pressed after this one still gets its turn.
    @tree.tell_all((edit device) => device.record.yield_to(record))

    return
  }

  @pursue(:watch(Plan.following(@tree.devices[index], now)))
  @answers.note_win(now)
  @sound.note_choice(now)
  @tree.tell_all((edit device) => {
    if device.place != source { device.record.note_superseded() }
  })
}

// Drops all that was still to do for the earlier goal.
fn Director.pursue(edit self, take new_goal: Goal) {
  proved require status_rules.is_fresh(new_goal) and agrees_with_power(new_goal, @tree)

  claim records_signs(@tree, old @tree, none, @now)
  claim identical(@goal, old new_goal)
  claim has_same_power(@tree, old @tree)

  @goal = new_goal
  @presses = Presses.new()
  @tree.tell_all((edit device) => {
    if @goal.is_on_picture_path(device) { device.updating_until = power.long_ago }
  })
}

fn Director.note_sent(edit self, command: Command) {
  proved require status_rules.fits(command, @goal, @tree, @is_television_on)

  claim records_signs(@tree, old @tree, none, @now) and keeps_presses(@tree, old @tree)
  claim is_same_shutdown(@goal, old @goal, false)
  claim has_only_done(command, @goal, old @goal, @tree)
  claim follows_command(@tree, old @tree, command, @now)
  claim if command is :toggle_power(address) { not @tree.is_checked(address) }
  claim if command is :release_sound {
    @sound.release_at is none
  } else {
    @sound.release_at == (old @sound).release_at and @sound.is_told == (old @sound).is_told
  }

  match command {
    :television_on => @is_television_on = true
    :television_off => @is_television_on = false
    :ask_power(address) => {
      edit device = @tree.addressee(address)
      device.power.take_silence_for_standby(@now)
      device.power.note_question(@now)
    }
    :power_on(address) => @tree.addressee(address).power.note_power_on(@now)
    :toggle_power(address) => @tree.addressee(address).power.note_toggle(@now)
    :standby(address) => @tree.addressee(address).power.note_standby(@now)
    :route(_) => @answers.note_route(@now)
    :release_sound => @sound.note_released()
    :send_sound(_) => {
      @sound.note_given()
      @tree.addressee(messages.sound_bar).updating_until = power.long_ago
    }
    :show_input(_) | :switch_input(_) => {}
    :bar_volume(_) | :television_volume(_) => {}
  }

  @goal.note_sent(command, @tree, @now)
}
