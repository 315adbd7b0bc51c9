// A room of simulated boxes, which checks each command against what the boxes really do. It's
// written from SPEC.md, and uses nothing of the library's but its interface.

import /director { DeviceSummary, Director }
import /src/messages { Announcement, Command, Event, Output, Playing, PowerReport, Status }
import /src/power { PowerStatus }
import ./boxes { Box, Echo, is_at_or_behind }

pub type ReplyTenths = Int where 0 <= it <= 40
pub type StartSeconds = Int where 0 <= it <= 15

pub type RouteAnswer = nothing | claims | asks_and_claims

pub data Quirks {
  reply_tenths: ReplyTenths,
  start_seconds: StartSeconds,
  has_only_toggle: Bool,
  says_standby_while_starting: Bool,
  grabs_screen_when_woken: Bool,
  route_answer: RouteAnswer,
  // A hub says so when it follows a box that has claimed the screen.
  reports_following: Bool = false,
  leaves_wire_while_starting: Bool = false,
  // It reports "on", unasked and at once, when it comes up.
  reports_coming_up: Bool = false,
}

// How a box answers every route, whoever it's for.
pub data Retort { delay: Duration = 1s, asks_for_television: Bool = false }

// How a hub answers every route with one of its inputs, whoever it's for.
pub data InputReport { input: u8, delay: Duration = 300ms }

pub type Cause = library | person | update
pub type State = asleep | starting(Duration) | on

pub data Unit {
  box: Box,
  quirks: Quirks,
  // This begins as the quirks say, and a test may make it longer.
  start_time: Duration,
  state: State = :asleep,
  is_off_wire: Bool = false,
  cause: Cause = :library,
  // The input that a hub is really on.
  input: u8 = 2,
  // A hub that reports its routes also obeys them.
  echo: Echo = Echo {},
  retort: Retort? = none,
  input_report: InputReport? = none,
  // A sound bar is really playing, if it's on.
  has_sound: Bool = false,
  // It says so when it's given the sound or is told to let go. It always does if it acts by itself.
  confirms_sound: Bool = false,
  takes_sound_when_woken: Bool = false,
  // How long after it's told to let go that it takes the sound back, if it does.
  takes_back_after: Duration? = none,
  // How long after any route that it takes the sound, if it does.
  takes_after_route: Duration? = none,
  takes_at: Duration? = none,
  // Its answer about its power, if that's the same whatever it's doing.
  always_says: PowerStatus? = none,
  answers_questions: Bool = true,
  // How much later than its other messages its answers to questions are.
  answer_lag: Duration = 0s,
  // If not, only a person or an update starts it.
  can_be_woken: Bool = true,
  // Whether it has been asked, and has said "standby", since its last toggle.
  was_asked: Bool = false,
  was_checked: Bool = false,
  toggled_at: List<Duration> = [],
  // How many of its next toggles it acknowledges and then ignores.
  toggles_to_miss: Size = 0,
  // Whether a person turned it on, and nobody has chosen anything since.
  is_wanted: Bool = false,
  pressed_at: Duration = -1m,
  // How many commands to wake it have been sent for the latest choice.
  wakes: Int = 0,
  // When the news arrives that it was turned off by hand.
  seems_on_until: Duration = -1s,
  // When it claimed the screen, unless a choice has come since.
  claimed_at: Duration? = none,
}

pub data Room {
  director: Director,
  units: List<Unit>,
  now: Duration = 0s,
  // The place that a person last chose, or none if they turned the television off.
  choice: u16? = none,
  // Where a person last chose to have the sound.
  output: Output = :bar,
  // When the sound bar's button was pressed, unless an output has been chosen since.
  bar_pressed_at: Duration? = none,
  // If not, messages that look like a person's may be taken for a choice, so `choice` isn't
  // checked.
  is_choice_plain: Bool = true,
  // Something on the way to the choice has been turned off by hand since.
  is_cut_off: Bool = false,
  // The hub whose button made the latest choice, unless it has gone off since.
  stepped_hub: Box? = none,
  // When the television's own remote made the latest choice, if it did.
  remote_used_at: Duration? = none,
  // When a box last claimed the screen, and when anything last crossed the wire.
  claimed_at: Duration = -1m,
  busy_at: Duration = -1m,
  is_television_on: Bool = false,
  television_input: u8 = 0,
  in_flight: List<(Duration, Event)> = [],
  history: List<Text> = [],
  loses_command: Bool = false,
  loses_answer: Bool = false,
  sent: List<Command> = [],
}

pub fn Room.new(boxes: [Box], quirks: [Quirks]) -> Room {
  var room = Room { director: Director.new(), units: [] }
  for at, box in boxes {
    room.units.push(Unit {
      box,
      quirks: quirks[at],
      start_time: quirks[at].start_seconds * 1s,
      state: if box.kind == :plain_switch { :on } else { :asleep },
    })

    if box.kind != :plain_switch { room.announce(box) }
  }

  room
}

pub fn Room.announce(edit self, box: Box) {
  power_key = if @unit(box).quirks.has_only_toggle { messages.PowerKey.toggle } else { :discrete }
  @report(:announced(Announcement { address: box.address, place: box.place, power_key }))
}

// Has a box drop off the wire for an instant.
pub fn Room.reconnect(edit self, box: Box) {
  if @unit(box).is_off_wire { return }
  if @stepped_hub == box { @stepped_hub = none }
  @report(:left(box.address))
  @announce(box)
}

pub fn Room.unit(self, box: Box) -> edit Unit {
  @units.first_where(unit => unit.box == box) else panic("no such box")
}

fn Room.boxes(self) -> List<Box> { @units.map(unit => unit.box) }

fn Room.named(self, address: u8) -> Box {
  @boxes().first_where(box => box.address == address) else panic("no such box")
}

fn Room.box_at(self, place: u16) -> Box? { @boxes().first_where(box => box.place == place) }
pub fn Room.bar(self) -> Box? { @boxes().first_where(box => box.kind == :sound_bar) }

// Chooses among some boxes, by counting round them.
pub type Pick = Int where 0 <= it < 12

pub fn Room.source(self, pick: Pick) -> Box {
  sources = @boxes().filter(box => box.kind == :source)
  sources[pick % sources.size]
}

pub fn Room.announced_box(self, pick: Pick) -> Box {
  announced = @boxes().filter(box => box.kind != :plain_switch)
  announced[pick % announced.size]
}

pub fn Room.hub(self, pick: Pick) -> Box? {
  hubs = @boxes().filter(box => box.kind != :source)
  if hubs.is_empty() { none } else { hubs[pick % hubs.size] }
}

pub fn Room.summary(self, box: Box) -> DeviceSummary {
  @director.devices().first_where(device => device.place == box.place) else panic("no such box")
}

// Repeated questions and answers are left out, or they'd crowd out the rest.
pub fn Room.log(edit self, line: Str) {
  is_polling = line.contains("ask_power") or line.contains("reported_power")
  if is_polling and @history.last_items(4).any(earlier => earlier.ends_with(line)) { return }
  @history.push("{@now} {line}")
}

// Fails the test with what led up to it, unless the rule holds.
pub fn Room.insist(self, rule: Str, holds: Bool) {
  if not holds {
    for unit in @units {
      Console.print("{unit.box} {unit.state} on input {unit.input}")
    }

    for line in @history.last_items(60) { Console.print(line) }
  }

  expect (rule, holds) == (rule, true)
}

pub fn Room.report(edit self, event: Event) {
  @log("{event}")
  @busy_at = @now
  @director.report(event, @now) catch refusal { panic("refused: {refusal}") }

  if event == :pressed_on(messages.sound_bar) { @bar_pressed_at = @now }
  is_pressed = @bar_pressed_at is some(time) and @now <= time + 90s
  if event is :bar_took_sound and is_pressed and @choice is not none { @output = :bar }
}

pub fn power_report(box: Box, status: PowerStatus) -> Event {
  :reported_power(PowerReport { address: box.address, status })
}

fn Room.say(edit self, box: Box, event: Event) {
  @in_flight.push((@now + @unit(box).quirks.reply_tenths * 100ms, event))
}

fn Room.choose(edit self, choice: u16?) {
  @choice = choice
  (@is_cut_off, @stepped_hub, @remote_used_at) = (false, none, none)
  for edit unit in @units {
    (unit.is_wanted, unit.claimed_at, unit.wakes) = (false, none, 0)
  }
}

// A box that was already the choice only overrules those that were turned on before it.
fn Room.give_screen(edit self, box: Box) {
  // If the news that a box was turned off is still on its way, that's taken to come after the
  // claim.
  is_cut_off = @units.any(unit => unit.box.is_on_way_to(box.place) and @now <= unit.seems_on_until)
  if @choice != box.place {
    @choose(box.place)
    @is_cut_off = is_cut_off
    return
  }

  (@is_cut_off, @stepped_hub) = (is_cut_off, none)
  @unit(box).is_wanted = false
  @unit(box).claimed_at = none
  pressed_at = @unit(box).pressed_at
  for edit unit in @units {
    if unit.pressed_at < pressed_at { unit.is_wanted = false }
  }
}

// Returns whether the picture from this place really reaches the screen, and any box there is on.
pub fn Room.shows(self, place: u16) -> Bool {
  @is_television_on
    and @television_input == place / 0x1000
    and @units.all(
      unit => not unit.box.is_on_way_to(place)
        or (unit.state == :on and unit.input == (unit.box.input_for(place) else unit.input))
    )
}

// Returns where the sound really is.
pub fn Room.playing(self) -> Playing {
  if @units.any(unit => unit.state == :on and unit.has_sound) { return :bar }
  if @is_television_on { :speakers } else { :nowhere }
}

// Has the sound bar take the sound or let go of it, if it's on.
pub fn Room.set_sound(edit self, has_sound: Bool, says_so: Bool) {
  bar = @bar() else return
  if @unit(bar).state != :on { return }
  @unit(bar).has_sound = has_sound
  if says_so {
    @say(bar, if has_sound { :bar_took_sound } else { :bar_let_go })
  }
}

fn Room.is_on_sound_path(self, box: Box) -> Bool {
  @output == :bar and @bar() is some(bar) and box.is_on_way_to(bar.place)
}

fn Room.is_for_the_choice(self, command: Command) -> Bool {
  choice = @choice else return command is :television_off | :standby(_) | :bar_volume(_)
  match command {
    :television_off => false
    :show_input(input) => input == choice / 0x1000
    :ask_power(to) | :power_on(to) | :toggle_power(to) => {
      @is_on_sound_path(@named(to)) or @named(to).is_on_way_to(choice)
    }
    :switch_input(switch) => @named(switch.address).input_for(choice) == switch.input
    :route(place) => place == choice
    :send_sound(place) => place == choice and @output == :bar
    :release_sound => @output == :speakers
    :television_on | :standby(_) | :bar_volume(_) | :television_volume(_) => true
  }
}

fn Room.check(edit self, command: Command) {
  if @is_choice_plain {
    @insist("each command is for the latest choice that a person made", @is_for_the_choice(command))
  }

  @insist("only a person changes the output", @director.output() == @output)
  if command is :ask_power(address) { @unit(@named(address)).was_asked = true }
  if command is :power_on(address) | :toggle_power(address) { @unit(@named(address)).wakes += 1 }
  if command is :toggle_power(address) {
    unit = @unit(@named(address))
    @insist("each toggle follows its own check", unit.was_checked)

    // Nobody can know of a box that began an update after it answered.
    @insist("a toggle turns nothing off", unit.state == :asleep or unit.cause == :update)
    @unit(@named(address)).was_asked = false
    @unit(@named(address)).was_checked = false
  }

  if command is :standby(address) and @is_choice_plain and @choice is some(choice) {
    box = @named(address)
    is_showing = @boxes()
      .any(other => other.kind == :source and box.is_on_way_to(other.place) and @shows(other.place))
    @insist(
      "nothing in use sleeps",
      not (@is_on_sound_path(box) or is_showing or box.is_on_way_to(choice)),
    )

    // Nobody can know that the bar is playing until its report arrives.
    is_known = not @in_flight.any(((_, event)) => event is :bar_took_sound)
    is_playing = @playing() == :bar and @bar() is some(bar) and box.is_on_way_to(bar.place)
    @insist("what's playing doesn't sleep", not (is_playing and is_known))
  }
}

pub fn Room.start(edit self, box: Box, cause: Cause) {
  edit unit = @unit(box)
  if unit.state != :asleep or (cause == :library and not unit.can_be_woken) { return }
  unit.state = :starting(@now + unit.start_time)
  unit.cause = cause
}

fn Room.answer(edit self, box: Box) {
  unit = @unit(box)
  status: PowerStatus = match unit.state {
    :on => :on
    :starting(_) if not unit.quirks.says_standby_while_starting => :turning_on
    :starting(_) | :asleep => :standby
  }

  if not unit.answers_questions or replace(edit @loses_answer, false) { return }
  due = @now + unit.quirks.reply_tenths * 100ms + unit.answer_lag
  @in_flight.push((due, power_report(box, unit.always_says else status)))
}

fn Room.carry_out(edit self, command: Command) {
  match command {
    :television_on => @is_television_on = true
    :television_off => @is_television_on = false
    :show_input(input) => @television_input = input
    :television_volume(_) => expect @is_television_on
    else => if replace(edit @loses_command, false) {
      @report(:undelivered(command))
    } else {
      @deliver(command)
    }
  }
}

fn Room.deliver(edit self, command: Command) {
  match command {
    :ask_power(to) => @answer(@named(to))
    :power_on(to) => if not @unit(@named(to)).quirks.has_only_toggle {
      @start(@named(to), :library)
    }
    :toggle_power(to) => {
      @unit(@named(to)).toggled_at.push(@now)
      if @unit(@named(to)).toggles_to_miss > 0 {
        @unit(@named(to)).toggles_to_miss -= 1
      } else if @unit(@named(to)).state == :asleep {
        @start(@named(to), :library)
      } else {
        @unit(@named(to)).state = :asleep
      }
    }
    :standby(to) => if @unit(@named(to)).state == :on { @unit(@named(to)).state = :asleep }
    :switch_input(switch) => {
      hub = @named(switch.address)
      @obey(hub, switch.input, @unit(hub).echo.of_switches)
    }
    :route(place) => {
      for hub in @boxes() {
        input = hub.input_for(place) else continue
        is_echoed = @unit(hub).echo.of_routes
        if hub.kind == :plain_switch or is_echoed { @obey(hub, input, is_echoed) }
      }

      if @box_at(place) is some(box) and box.kind == :source { @answer_route(box) }
      for box in @boxes() { @retort(box) }
    }
    :send_sound(_) => @set_sound(true, @unit(@named(messages.sound_bar)).confirms_sound)
    :release_sound => {
      bar = @named(messages.sound_bar)
      @set_sound(false, @unit(bar).confirms_sound)
      if @unit(bar).takes_back_after is some(delay) { @unit(bar).takes_at = @now + delay }
    }
    else => {}
  }
}

fn Room.obey(edit self, hub: Box, input: u8, is_echoed: Bool) {
  if @unit(hub).state != :on { return }
  @unit(hub).input = input
  if is_echoed {
    @in_flight.push((@now + @unit(hub).echo.delay, :rerouted(hub.behind(input))))
  }
}

fn Room.answer_route(edit self, box: Box) {
  answer = @unit(box).quirks.route_answer
  if @unit(box).state != :on or answer == :nothing { return }
  if answer == :asks_and_claims { @say(box, :asked_for_television(box.address)) }
  @say(box, :claimed_screen(box.place))
}

fn Room.retort(edit self, box: Box) {
  if @unit(box).takes_after_route is some(delay) { @unit(box).takes_at = @now + delay }
  if @unit(box).input_report is some(report) and @unit(box).state == :on {
    @in_flight.push((@now + report.delay, :rerouted(box.behind(report.input))))
  }

  retort = @unit(box).retort else return
  if @unit(box).state != :on { return }
  due = @now + retort.delay
  if retort.asks_for_television { @in_flight.push((due, :asked_for_television(box.address))) }
  @in_flight.push((due, :claimed_screen(box.place)))
}

// A box doesn't leave the wire until all that it has said has arrived.
fn Room.go_on_starting(edit self, box: Box) {
  unit = @unit(box)
  is_talking = @in_flight.any(((_, event)) => match event {
    :reported_power(report) => report.address == box.address
    :asked_for_television(address) => address == box.address
    :claimed_screen(place) => place == box.place
    :bar_took_sound | :bar_let_go => box.kind == :sound_bar
    else => false
  })

  if unit.is_off_wire or is_talking or not unit.quirks.leaves_wire_while_starting { return }
  @unit(box).is_off_wire = true
  @report(:left(box.address))
}

fn Room.finish_starting(edit self, box: Box) {
  @unit(box).state = :on
  if replace(edit @unit(box).is_off_wire, false) { @announce(box) }
  if @unit(box).quirks.reports_coming_up { @in_flight.push((@now, power_report(box, :on))) }
  cause = @unit(box).cause
  if box.kind == :sound_bar {
    takes_sound = cause == :person or @unit(box).takes_sound_when_woken
    @set_sound(takes_sound, says_so: takes_sound)
  }

  if box.kind != :source or (cause == :library and not @unit(box).quirks.grabs_screen_when_woken) {
    return
  }

  if cause != :update { @say(box, :asked_for_television(box.address)) }
  @say(box, :claimed_screen(box.place))
}

fn Room.arrive(edit self, event: Event) {
  if event is :reported_power(report) and report.status == :standby {
    edit unit = @unit(@named(report.address))
    if unit.was_asked { unit.was_checked = true }
  }

  if event is :claimed_screen(place) {
    box = @box_at(place) else panic("no such source")
    @unit(box).claimed_at = @now
    @claimed_at = @now

    // Each hub follows whichever of its inputs asks.
    for hub in @boxes() {
      input = hub.input_for(place) else continue
      edit unit = @unit(hub)
      is_reported = unit.quirks.reports_following and unit.state == :on and unit.input != input
      unit.input = input
      if is_reported { @say(hub, :rerouted(hub.behind(input))) }
    }

    if @unit(box).is_wanted { @give_screen(box) }
  }

  @report(event)
}

// The wire carries one command in each tenth of a second. Time moves faster once all is quiet.
pub fn Room.pass(edit self, duration: Duration) {
  end = @now + duration
  var busy_at = @now
  while @now < end {
    @now += if @now > busy_at + 10s { 5s } else { 100ms }
    for at in 0..@units.size {
      if @units[at].state is :starting(up_at) {
        busy_at = @now
        box = @units[at].box
        if up_at <= @now { @finish_starting(box) } else { @go_on_starting(box) }
      }

      if @units[at].takes_at is some(time) and time <= @now {
        @units[at].takes_at = none
        @set_sound(true, says_so: true)
      }
    }

    while @in_flight.find_where(((due, _)) => due <= @now) is some(index) {
      @arrive(@in_flight.remove(index).1)
    }

    if @director.next_command(@now) is some(command) {
      busy_at = @now
      @busy_at = @now
      @log("  {command}")
      @sent.push(command)
      @check(command)
      @carry_out(command)
    }
  }
}

// Lets time pass, and returns all that's sent in it.
pub fn Room.sent_within(edit self, duration: Duration) -> List<Command> {
  @sent.clear()
  @pass(duration)
  @sent
}

// The same, apart from questions.
pub fn Room.orders_within(edit self, duration: Duration) -> List<Command> {
  @sent_within(duration).filter(command => command is not :ask_power(_))
}

// Lets time pass until the status is this, and returns when that was.
pub fn Room.reach(edit self, status: Status) -> Duration {
  deadline = @now + 3m
  while @director.status() != status {
    @insist("the status gets to {status}", @now < deadline)
    @pass(100ms)
  }

  @now
}

// Expects the next standbys to be for these boxes, in the minute from `time`. The clock moves as a
// daemon's does, so one that's a tenth of a second early is noticed.
pub fn Room.expect_sleep(edit self, boxes: [Box], time: Duration) {
  var standbys = List<Command>()
  while @now < time + 1m {
    for command in @sent_within(100ms) {
      if command is not :standby(_) { continue }
      @insist("nothing sleeps early", @now >= time)
      standbys.push(command)
    }
  }

  expect standbys == boxes.map(box => Command.standby(box.address))
}

// Returns where a press of a volume key goes, which has to be where the sound is said to be.
pub fn Room.volume_goes_to(edit self) -> Playing {
  playing = @director.playing()
  @report(:pressed_volume(:up))
  sent = @sent_within(100ms)
  expect sent.has(:bar_volume(:up)) == (playing == :bar)
  expect sent.has(:television_volume(:up)) == (playing == :speakers)
  playing
}

pub fn Room.turn_on_by_hand(edit self, box: Box) {
  @start(box, :person)
  @unit(box).is_wanted = true
  @unit(box).pressed_at = @now
  before = @summary(box).verdict
  @report(:pressed_on(box.address))

  // The person wants this box, so it may get the screen at once if it has only just asked for it.
  after = @summary(box)
  has_just_claimed = @unit(box).claimed_at is some(time) and @now <= time + 10s
  if before != :pressed and after.verdict == :pressed {
    @insist("a press only backs a recent claim", has_just_claimed)
    @give_screen(box)
  } else if @choice == box.place and has_just_claimed and after.power == :awake {
    @give_screen(box)
  }
}

pub fn Room.turn_off_by_hand(edit self, box: Box) {
  if @unit(box).state != :on { return }
  @unit(box).state = :asleep
  @unit(box).seems_on_until = @now + @unit(box).quirks.reply_tenths * 100ms + 100ms
  if @stepped_hub == box { @stepped_hub = none }
  if @choice is some(choice) and box.is_on_way_to(choice) { @is_cut_off = true }
  @say(box, power_report(box, :standby))
}

pub fn Room.use_remote(edit self, choice: u16?) {
  @choose(choice)
  @remote_used_at = @now
  @report(if choice is some(place) { :chose(place) } else { :turned_off })
}

pub fn Room.choose_output(edit self, output: Output) {
  (@output, @bar_pressed_at) = (output, none)
  @report(:chose_output(output))
}

// Presses a hub's input button at once, and expects that to be taken for a choice.
pub fn Room.choose_with(edit self, hub: Box, input: u8) {
  @unit(hub).input = input
  @choose(hub.behind(input))
  @stepped_hub = hub
  @report(:rerouted(hub.behind(input)))
}

// Presses a hub's input button. By NOTES.md, the outcome depends on what the library is still
// waiting for, except just after a choice with the remote and in a run of presses. So at any other
// time, the viewer first waits for the room to settle.
pub fn Room.step_hub(edit self, hub: Box, input: u8) {
  is_just_chosen = @remote_used_at is some(time) and @now < time + 10s
  is_stepping = @stepped_hub == hub and @now > @claimed_at + 10s
  if not is_just_chosen and not is_stepping { @settle() }
  if @unit(hub).state != :on or @unit(hub).input == input { return }

  @unit(hub).input = input
  target = hub.behind(input)

  // A hub that last said that it's off is taken to be waking on its last input.
  seems_off = hub.kind != :plain_switch and @summary(hub).power == :asleep
  if @choice is some(choice) and not is_just_chosen and not seems_off {
    is_in_use = hub.is_on_way_to(choice) or (@is_on_sound_path(hub) and hub.kind != :plain_switch)

    // Nobody knows whether a chosen hub is showing a hub that's behind it.
    is_behind_choice = choice != 0 and hub.place != choice and is_at_or_behind(hub.place, choice)
    if is_in_use and not is_behind_choice and hub.input_for(choice) != input {
      @choose(target)
      @stepped_hub = hub
    }
  }

  @report(:rerouted(target))
}

fn Room.settle(edit self) {
  deadline = @now + 5m
  while @now < @busy_at + 20s or @units.any(unit => unit.state is :starting(_)) {
    @insist("the room settles", @now < deadline)
    @pass(5s)
  }
}
