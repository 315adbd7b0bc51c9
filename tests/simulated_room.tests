// Plays random evenings in a room of simulated boxes, and checks the rules in NOTES.md against what
// the boxes really do. The room is written from SPEC.md, and uses nothing of the library's but its
// interface.

import random
import /director { DeviceSummary, Director }
import /src/messages { Announcement, Command, Event, PowerReport }
import /src/power { PowerStatus }

// A plain switch never announces itself, is always on, and obeys routes. The other hubs sleep, and
// only obey a switch that's addressed to them.
type Kind = source | sound_bar | switch | plain_switch

data Box { kind: Kind, address: u8, place: u16 }

// A streamer, and a console and a player behind a sound bar.
const usual_boxes = [
  Box { kind: :source, address: 4, place: 0x1000 },
  Box { kind: :sound_bar, address: 5, place: 0x2000 },
  Box { kind: :source, address: 8, place: 0x2100 },
  Box { kind: :source, address: 11, place: 0x2200 },
]

// Returns the inputs that lead to this place, from the television's outward.
fn inputs_to(place: u16) -> List<u8> {
  [place / 0x1000, place / 0x100 % 16, place / 0x10 % 16, place % 16]
    .filter(digit => digit != 0)
    .map(digit => u8(digit))
}

// Returns the input that this box has to be on to pass on the signal from `place`, if that's behind
// it.
fn Box.input_for(self, place: u16) -> u8? {
  (own, other) = (inputs_to(@place), inputs_to(place))
  if other.first_items(own.size) == own { other.get(own.size) } else { none }
}

fn Box.is_on_way_to(self, place: u16) -> Bool { @place == place or @input_for(place) is not none }

type ReplyTenths = Int where 0 <= it <= 40
type StartSeconds = Int where 0 <= it <= 15

type RouteAnswer = nothing | claims | asks_and_claims

data Quirks {
  reply_tenths: ReplyTenths,
  start_seconds: StartSeconds,
  has_only_toggle: Bool,
  says_standby_while_starting: Bool,
  grabs_screen_when_woken: Bool,
  route_answer: RouteAnswer,
}

type Cause = library | person | update
type State = asleep | starting(Duration) | on

data Unit {
  box: Box,
  quirks: Quirks,
  state: State = :asleep,
  cause: Cause = :library,
  // The input that a hub is really on.
  input: u8 = 2,
  // Whether it has been asked, and has said "standby", since its last toggle.
  was_asked: Bool = false,
  was_checked: Bool = false,
  // Whether a person turned it on, and nobody has chosen anything since.
  is_wanted: Bool = false,
  pressed_at: Duration = 0s,
  // When it claimed the screen, unless a choice has come since.
  claimed_at: Duration? = none,
}

data Room {
  director: Director,
  units: List<Unit>,
  now: Duration = 0s,
  // The place that a person last chose, or none if they turned the television off.
  choice: u16? = none,
  is_television_on: Bool = false,
  television_input: u8 = 0,
  in_flight: List<(Duration, Event)> = [],
  history: List<Text> = [],
  loses_command: Bool = false,
  loses_answer: Bool = false,
  sent: List<Command> = [],
}

fn Room.new(boxes: [Box], quirks: [Quirks]) -> Room {
  var room = Room { director: Director.new(), units: [] }
  for at, box in boxes {
    room.units.push(Unit {
      box,
      quirks: quirks[at],
      state: if box.kind == :plain_switch { :on } else { :asleep },
    })

    if box.kind == :plain_switch { continue }
    power_key = if quirks[at].has_only_toggle { messages.PowerKey.toggle } else { :discrete }
    room.report(:announced(Announcement { address: box.address, place: box.place, power_key }))
  }

  room
}

fn Room.unit(self, box: Box) -> edit Unit {
  @units.first_where(unit => unit.box == box) else panic("no such box")
}

fn Room.boxes(self) -> List<Box> { @units.map(unit => unit.box) }

fn Room.named(self, address: u8) -> Box {
  @boxes().first_where(box => box.address == address) else panic("no such box")
}

fn Room.box_at(self, place: u16) -> Box? { @boxes().first_where(box => box.place == place) }
fn Room.bar(self) -> Box? { @boxes().first_where(box => box.kind == :sound_bar) }

// Chooses among some boxes, by counting round them.
type Pick = Int where 0 <= it < 12

fn Room.source(self, pick: Pick) -> Box {
  sources = @boxes().filter(box => box.kind == :source)
  sources[pick % sources.size]
}

fn Room.announced_box(self, pick: Pick) -> Box {
  announced = @boxes().filter(box => box.kind != :plain_switch)
  announced[pick % announced.size]
}

fn Room.summary(self, box: Box) -> DeviceSummary {
  @director.devices().first_where(device => device.place == box.place) else panic("no such box")
}

fn Room.log(edit self, line: Str) { @history.push("{@now} {line}") }

// Fails the test with what led up to it, unless the rule holds.
fn Room.insist(self, rule: Str, holds: Bool) {
  if not holds {
    for line in @history.last_items(40) { Console.print(line) }
  }

  expect (rule, holds) == (rule, true)
}

fn Room.report(edit self, event: Event) {
  @log("{event}")
  @director.report(event, @now) catch refusal { panic("refused: {refusal}") }
}

fn Room.say(edit self, box: Box, event: Event) {
  @in_flight.push((@now + @unit(box).quirks.reply_tenths * 100ms, event))
}

fn Room.choose(edit self, choice: u16?) {
  @choice = choice
  for edit unit in @units { (unit.is_wanted, unit.claimed_at) = (false, none) }
}

// A box that was already the choice only overrules those that were turned on before it.
fn Room.give_screen(edit self, box: Box) {
  if @choice != box.place {
    @choose(box.place)
    return
  }

  @unit(box).is_wanted = false
  @unit(box).claimed_at = none
  pressed_at = @unit(box).pressed_at
  for edit unit in @units {
    if unit.pressed_at < pressed_at { unit.is_wanted = false }
  }
}

// Returns whether the picture from this place really reaches the screen, and any box there is on.
fn Room.shows(self, place: u16) -> Bool {
  @is_television_on
    and @television_input == place / 0x1000
    and @units.all(
      unit => not unit.box.is_on_way_to(place)
        or (unit.state == :on and unit.input == (unit.box.input_for(place) else unit.input))
    )
}

fn Room.is_on_sound_path(self, box: Box) -> Bool {
  @bar() is some(bar) and box.is_on_way_to(bar.place)
}

fn Room.is_for_the_choice(self, command: Command) -> Bool {
  choice = @choice else return command is :television_off | :standby(_) | :bar_volume(_)
  match command {
    :television_off => false
    :show_input(input) => input == choice / 0x1000
    :ask_power(to) | :power_on(to) | :toggle_power(to) => {
      @is_on_sound_path(@named(to)) or @named(to).is_on_way_to(choice)
    }
    :switch_input(switch) => @named(switch.address).input_for(choice) == switch.input
    :route(place) | :send_sound(place) => place == choice
    :television_on | :standby(_) | :bar_volume(_) | :television_volume(_) => true
  }
}

fn Room.check(edit self, command: Command) {
  @insist("each command is for the latest choice that a person made", @is_for_the_choice(command))

  if command is :ask_power(address) { @unit(@named(address)).was_asked = true }
  if command is :toggle_power(address) {
    unit = @unit(@named(address))
    @insist("each toggle follows its own check", unit.was_checked)

    // Nobody can know of a box that began an update after it answered.
    @insist("a toggle turns nothing off", unit.state == :asleep or unit.cause == :update)
    @unit(@named(address)).was_asked = false
    @unit(@named(address)).was_checked = false
  }

  if command is :standby(address) and @choice is some(choice) {
    box = @named(address)
    is_showing = @boxes()
      .any(other => other.kind == :source and box.is_on_way_to(other.place) and @shows(other.place))
    @insist(
      "nothing in use sleeps",
      not (@is_on_sound_path(box) or is_showing or box.is_on_way_to(choice)),
    )
  }
}

fn Room.start(edit self, box: Box, cause: Cause) {
  edit unit = @unit(box)
  if unit.state != :asleep { return }
  unit.state = :starting(@now + unit.quirks.start_seconds * 1s)
  unit.cause = cause
}

fn Room.answer(edit self, box: Box) {
  unit = @unit(box)
  status: PowerStatus = match unit.state {
    :on => :on
    :starting(_) if not unit.quirks.says_standby_while_starting => :turning_on
    :starting(_) | :asleep => :standby
  }

  if replace(edit @loses_answer, false) { return }
  @say(box, :reported_power(PowerReport { address: box.address, status }))
}

fn Room.carry_out(edit self, command: Command) {
  match command {
    :television_on => @is_television_on = true
    :television_off => @is_television_on = false
    :show_input(input) => @television_input = input
    :television_volume(_) => expect @is_television_on
    else => if replace(edit @loses_command, false) {
      @report(:undelivered(command))
    } else {
      @deliver(command)
    }
  }
}

fn Room.deliver(edit self, command: Command) {
  match command {
    :ask_power(to) => @answer(@named(to))
    :power_on(to) => if not @unit(@named(to)).quirks.has_only_toggle {
      @start(@named(to), :library)
    }
    :toggle_power(to) => {
      if @unit(@named(to)).state == :asleep {
        @start(@named(to), :library)
      } else {
        @unit(@named(to)).state = :asleep
      }
    }
    :standby(to) => if @unit(@named(to)).state == :on { @unit(@named(to)).state = :asleep }
    :switch_input(switch) => {
      edit hub = @unit(@named(switch.address))
      if hub.state == :on { hub.input = switch.input }
    }
    :route(place) => {
      for edit unit in @units {
        if unit.box.kind == :plain_switch and unit.box.input_for(place) is some(input) {
          unit.input = input
        }
      }

      if @box_at(place) is some(box) and box.kind == :source { @answer_route(box) }
    }
    else => {}
  }
}

fn Room.answer_route(edit self, box: Box) {
  answer = @unit(box).quirks.route_answer
  if @unit(box).state != :on or answer == :nothing { return }
  if answer == :asks_and_claims { @say(box, :asked_for_television(box.address)) }
  @say(box, :claimed_screen(box.place))
}

fn Room.finish_starting(edit self, box: Box) {
  @unit(box).state = :on
  cause = @unit(box).cause
  if box.kind != :source or (cause == :library and not @unit(box).quirks.grabs_screen_when_woken) {
    return
  }

  if cause != :update { @say(box, :asked_for_television(box.address)) }
  @say(box, :claimed_screen(box.place))
}

fn Room.arrive(edit self, event: Event) {
  if event is :reported_power(report) and report.status == :standby {
    edit unit = @unit(@named(report.address))
    if unit.was_asked { unit.was_checked = true }
  }

  if event is :claimed_screen(place) {
    box = @box_at(place) else panic("no such source")
    @unit(box).claimed_at = @now

    // Each hub follows whichever of its inputs asks.
    for edit unit in @units {
      if unit.box.input_for(place) is some(input) { unit.input = input }
    }

    if @unit(box).is_wanted { @give_screen(box) }
  }

  @report(event)
}

// The wire carries one command in each tenth of a second. Time moves faster once all is quiet.
fn Room.pass(edit self, duration: Duration) {
  end = @now + duration
  var busy_at = @now
  while @now < end {
    @now += if @now > busy_at + 10s { 5s } else { 100ms }
    for at in 0..@units.size {
      if @units[at].state is :starting(up_at) {
        busy_at = @now
        if up_at <= @now { @finish_starting(@units[at].box) }
      }
    }

    while @in_flight.find_where(((due, _)) => due <= @now) is some(index) {
      @arrive(@in_flight.remove(index).1)
    }

    if @director.next_command(@now) is some(command) {
      busy_at = @now
      @log("  {command}")
      @sent.push(command)
      @check(command)
      @carry_out(command)
    }
  }
}

type Choice = off | apps | source(Pick)

type Action =
  | choose(Choice)
  | turn_on_by_hand(Pick)
  | turn_off_by_hand(Pick)
  | wake_for_update(Pick)
  | press_volume
  | lose_command
  | lose_answer

table Pause   | length: Duration {
  none_at_all | 0s
  instant     | 300ms
  moment      | 2s
  short       | 8s
  medium      | 25s
  long        | 12m
}

fn Room.turn_on_by_hand(edit self, box: Box) {
  @start(box, :person)
  @unit(box).is_wanted = true
  @unit(box).pressed_at = @now
  before = @summary(box).verdict
  @report(:pressed_on(box.address))

  // The person wants this box, so it may get the screen at once if it has only just asked for it.
  after = @summary(box)
  has_just_claimed = @unit(box).claimed_at is some(time) and @now <= time + 10s
  if before != :pressed and after.verdict == :pressed {
    @insist("a press only backs a recent claim", has_just_claimed)
    @give_screen(box)
  } else if @choice == box.place and has_just_claimed and after.power == :awake {
    @give_screen(box)
  }
}

fn Room.turn_off_by_hand(edit self, box: Box) {
  if @unit(box).state != :on { return }
  @unit(box).state = :asleep
  @say(box, :reported_power(PowerReport { address: box.address, status: :standby }))
}

fn Room.use_remote(edit self, choice: u16?) {
  @choose(choice)
  @report(if choice is some(place) { :chose(place) } else { :turned_off })
}

fn Room.act(edit self, action: Action) {
  @log("* {action}")
  match action {
    :choose(:off) => @use_remote(none)
    :choose(:apps) => @use_remote(0)
    :choose(:source(pick)) => @use_remote(@source(pick).place)
    :turn_on_by_hand(pick) => if @unit(@source(pick)).state == :asleep {
      @turn_on_by_hand(@source(pick))
    }
    :turn_off_by_hand(pick) => @turn_off_by_hand(@announced_box(pick))
    :wake_for_update(pick) => @start(@source(pick), :update)
    :press_volume => @report(:pressed_volume(:up))
    :lose_command => @loses_command = true
    :lose_answer => @loses_answer = true
  }
}

type Evening = List<(Action, Pause)> where it.size <= 24

fn room_after(boxes: [Box], quirks: [Quirks], evening: [(Action, Pause)]) -> Room {
  var room = Room.new(boxes, quirks)
  for (action, pause) in evening {
    room.act(action)
    room.pass(pause.length)
  }

  room
}

fn play(boxes: [Box], quirks: [Quirks], evening: [(Action, Pause)], last: Pick) {
  var room = room_after(boxes, quirks, evening)
  room.act(:choose(:source(last)))
  room.pass(3m)
  is_up = room.shows(room.source(last).place) and room.director.status() == :watching
  room.insist("whatever came before, one button brings up the source", is_up)

  room.act(:press_volume)
  command = room.director.next_command(room.now)
  if room.bar() is some(bar) {
    is_on = room.units.all(unit => unit.state == :on or not unit.box.is_on_way_to(bar.place))
    room.insist("the sound bar plays", is_on and command == :bar_volume(:up))
  } else {
    room.insist("the television plays", command == :television_volume(:up))
  }
}

test "the rules hold through any evening" (quirks: [Quirks; 4], evening: Evening, last: Pick) {
  play(usual_boxes, quirks, evening, last)
}

// Generated lists are mostly short, so these are long ones.
test "the rules hold through long evenings" (seed: u64) {
  set_time_limit(120s)
  var rng = random.new(seed)
  quirks = List.filled_by(4, _ => random_quirks(edit rng))
  evening = List.filled_by(40, _ => (random_action(edit rng), Pause.all[rng.below(6)]))
  play(usual_boxes, quirks, evening, rng.below(12))
}

test "a box that's toggled off as it updates comes up, even if it once seemed very slow" {
  quick = Quirks {
    reply_tenths: 0,
    start_seconds: 0,
    has_only_toggle: false,
    says_standby_while_starting: false,
    grabs_screen_when_woken: false,
    route_answer: :nothing,
  }

  slow = Quirks {
    ..quick,
    start_seconds: 1,
    has_only_toggle: true,
    says_standby_while_starting: true,
  }

  (streamer, player) = (0, 2)
  evening: List<(Action, Pause)> = [
    (:choose(:source(streamer)), :instant),
    (:wake_for_update(streamer), :short),
    (:choose(:source(player)), :instant),
    (:press_volume, :medium),
    (:press_volume, :medium),
    (:wake_for_update(streamer), :short),
    (:turn_off_by_hand(streamer), :medium),
    (:wake_for_update(streamer), :instant),
  ]
  play(usual_boxes, [slow, quick, quick, quick], evening, streamer)
}

type GoingOff = reported | silent

// The viewer leaves the room for a while, and comes back to turn a box on.
data Return {
  source: Pick,
  source_goes_off: GoingOff,
  bar_goes_off: GoingOff?,
  updates_first: Bool,
  is_press_reported: Bool,
}

fn Room.go_off(edit self, box: Box, how: GoingOff) {
  if how == :reported { @turn_off_by_hand(box) } else { @unit(box).state = :asleep }
}

// Lets three minutes pass, and returns what was sent in them.
fn Room.leave_alone(edit self) -> List<Command> {
  @sent.clear()
  @pass(3m)
  @sent
}

fn Room.come_back(edit self, visit: Return) {
  box = @source(visit.source)
  _ = @leave_alone()
  @go_off(box, visit.source_goes_off)
  if visit.bar_goes_off is some(how) and @bar() is some(bar) { @go_off(bar, how) }
  _ = @leave_alone()

  if visit.updates_first {
    @act(:wake_for_update(visit.source))
    wakes =
      @leave_alone().any(command => command is :power_on(_) | :toggle_power(_) | :television_on)
    @insist("an update wakes nothing", not wakes)
    @go_off(box, visit.source_goes_off)
    _ = @leave_alone()
  }

  if visit.is_press_reported {
    @turn_on_by_hand(box)
  } else {
    @start(box, :person)
    @unit(box).is_wanted = true
  }

  _ = @leave_alone()
  is_up = @shows(box.place) and @director.status() == :watching
  @insist("whatever was chosen last, a box that's turned on gets the screen", is_up)
  @insist("the wire goes quiet", @leave_alone().all(command => command is :standby(_)))

  // A box that got the screen on trust alone would rightly lose it if nobody seemed to be watching.
  if not visit.is_press_reported { @act(:press_volume) }

  // None of these boxes asks for the television when it wakes for an update.
  @insist("no box loses its trust", @director.devices().all(device => device.is_trusted))
}

test "a box that's turned on after any evening gets the screen, and an update doesn't" (seed: u64) {
  set_time_limit(120s)
  var rng = random.new(seed)
  quirks = List.filled_by(4, _ => random_quirks(edit rng))
  evening = List.filled_by(rng.below(12), _ => (random_action(edit rng), Pause.all[rng.below(6)]))
  var room = room_after(usual_boxes, quirks, evening)
  for _ in 0..3 { room.come_back(random_return(edit rng)) }
}

fn random_return(edit rng: random.Rng) -> Return {
  Return {
    source: rng.below(12),
    source_goes_off: GoingOff.all[rng.below(2)],
    bar_goes_off: GoingOff.all.get(rng.below(3)),
    updates_first: rng.below(2) == 0,
    is_press_reported: rng.below(2) == 0,
  }
}

fn random_quirks(edit rng: random.Rng) -> Quirks {
  Quirks {
    reply_tenths: rng.below(41),
    start_seconds: rng.below(16),
    has_only_toggle: rng.below(2) == 0,
    says_standby_while_starting: rng.below(2) == 0,
    grabs_screen_when_woken: rng.below(2) == 0,
    route_answer: RouteAnswer.all[rng.below(3)],
  }
}

fn random_action(edit rng: random.Rng) -> Action {
  source = rng.below(12)
  match rng.below(12) {
    0 => :choose(:off)
    1 => :choose(:apps)
    2..=5 => :choose(:source(source))
    6 => :turn_on_by_hand(source)
    7 => :turn_off_by_hand(rng.below(12))
    8 => :wake_for_update(source)
    9 => :press_volume
    10 => :lose_command
    else => :lose_answer
  }
}
