// Plays random evenings in a room of simulated boxes, and checks the rules in NOTES.md against what
// the boxes really do. The room is written from SPEC.md, and uses nothing of the library's but its
// interface.

import random
import /director { Director }
import /src/messages { Announcement, Command, Event, PowerReport }
import /src/power { PowerStatus }

// The console and the player are behind the sound bar.
table Name | address: u8 | place: u16 | television_input: u8 | bar_input: u8 {
  streamer | 4           | 0x1000     | 1                    | 0
  bar      | 5           | 0x2000     | 2                    | 0
  console  | 8           | 0x2100     | 2                    | 1
  player   | 11          | 0x2200     | 2                    | 2
}

type Source = streamer | console | player
fn Source.box(self) -> Name { Name.from_name(@name) else panic("each source is a box") }

type ReplyTenths = Int where 0 <= it <= 40
type StartSeconds = Int where 0 <= it <= 15

type RouteAnswer = nothing | claims | asks_and_claims

data Quirks {
  reply_tenths: ReplyTenths,
  start_seconds: StartSeconds,
  has_only_toggle: Bool,
  says_standby_while_starting: Bool,
  grabs_screen_when_woken: Bool,
  route_answer: RouteAnswer,
}

type Cause = library | person | update
type State = asleep | starting(Duration) | on

data Unit {
  quirks: Quirks,
  state: State = :asleep,
  cause: Cause = :library,
  // Whether it has been asked, and has said "standby", since its last toggle.
  was_asked: Bool = false,
  was_checked: Bool = false,
  // Whether a person turned it on, and nobody has chosen anything since.
  is_wanted: Bool = false,
  pressed_at: Duration = 0s,
  // When it claimed the screen, unless a choice has come since.
  claimed_at: Duration? = none,
}

type Choice = off | apps | source(Source)

data Room {
  director: Director,
  units: List<Unit>,
  now: Duration = 0s,
  choice: Choice = :off,
  is_television_on: Bool = false,
  television_input: u8 = 0,
  bar_input: u8 = 2,
  in_flight: List<(Duration, Event)> = [],
  history: List<Text> = [],
  loses_command: Bool = false,
  loses_answer: Bool = false,
  sent: List<Command> = [],
}

fn Room.new(quirks: [Quirks]) -> Room {
  var room = Room { director: Director.new(), units: quirks.map(each => Unit { quirks: each }) }
  for name in Name.all {
    power_key = if quirks[Int(name)].has_only_toggle { messages.PowerKey.toggle } else { :discrete }
    room.report(:announced(Announcement { address: name.address, place: name.place, power_key }))
  }

  room
}

fn Room.unit(self, name: Name) -> edit Unit { @units[Int(name)] }

fn named(address: u8) -> Name {
  Name.all.first_where(name => name.address == address) else panic("no such box")
}

fn Room.log(edit self, line: Str) { @history.push("{@now} {line}") }

// Fails the test with what led up to it, unless the rule holds.
fn Room.insist(self, rule: Str, holds: Bool) {
  if not holds {
    for line in @history.last_items(40) { Console.print(line) }
  }

  expect (rule, holds) == (rule, true)
}

fn Room.report(edit self, event: Event) {
  @log("{event}")
  @director.report(event, @now) catch refusal { panic("refused: {refusal}") }
}

fn Room.say(edit self, name: Name, event: Event) {
  @in_flight.push((@now + @unit(name).quirks.reply_tenths * 100ms, event))
}

fn Room.chosen_box(self) -> Name? {
  if @choice is :source(source) { source.box() } else { none }
}

fn Room.chosen_place(self) -> u16 { @chosen_box()?.place else 0 }

fn Room.choose(edit self, choice: Choice) {
  @choice = choice
  for edit unit in @units { (unit.is_wanted, unit.claimed_at) = (false, none) }
}

// A box that was already the choice only overrules those that were turned on before it.
fn Room.give_screen(edit self, source: Source) {
  if @choice != :source(source) {
    @choose(:source(source))
    return
  }

  @unit(source.box()).is_wanted = false
  @unit(source.box()).claimed_at = none
  pressed_at = @unit(source.box()).pressed_at
  for edit unit in @units {
    if unit.pressed_at < pressed_at { unit.is_wanted = false }
  }
}

// Returns the box whose picture really reaches the screen.
fn Room.on_screen(self) -> Name? {
  if not @is_television_on { return none }
  Name.all.first_where(
    name => name != :bar
      and name.television_input == @television_input
      and @unit(name).state == :on
      and (name.bar_input == 0 or (name.bar_input == @bar_input and @unit(:bar).state == :on))
  )
}

fn Room.is_for_the_choice(self, command: Command) -> Bool {
  if @choice is :off {
    return command is :television_off | :standby(_) | :bar_volume(_)
  }

  match command {
    :television_off => false
    :show_input(input) => input == (@chosen_box()?.television_input else 0)
    :ask_power(to) | :power_on(to) | :toggle_power(to) => to == 5 or @chosen_box() == named(to)
    :switch_input(switch) => switch.address == 5 and @chosen_box()?.bar_input == switch.input
    :route(place) | :send_sound(place) => place == @chosen_place()
    :television_on | :standby(_) | :bar_volume(_) | :television_volume(_) => true
  }
}

fn Room.check(edit self, command: Command) {
  @insist("each command is for the latest choice that a person made", @is_for_the_choice(command))

  if command is :ask_power(address) { @unit(named(address)).was_asked = true }
  if command is :toggle_power(address) {
    unit = @unit(named(address))
    @insist("each toggle follows its own check", unit.was_checked)

    // Nobody can know of a box that began an update after it answered.
    @insist("a toggle turns nothing off", unit.state == :asleep or unit.cause == :update)
    @unit(named(address)).was_asked = false
    @unit(named(address)).was_checked = false
  }

  if command is :standby(address) and @choice is not :off {
    name = named(address)
    @insist(
      "nothing in use sleeps",
      name != :bar and @on_screen() != name and @chosen_box() != name,
    )
  }
}

fn Room.start(edit self, name: Name, cause: Cause) {
  edit unit = @unit(name)
  if unit.state != :asleep { return }
  unit.state = :starting(@now + unit.quirks.start_seconds * 1s)
  unit.cause = cause
}

fn Room.answer(edit self, name: Name) {
  unit = @unit(name)
  status: PowerStatus = match unit.state {
    :on => :on
    :starting(_) if not unit.quirks.says_standby_while_starting => :turning_on
    :starting(_) | :asleep => :standby
  }

  if replace(edit @loses_answer, false) { return }
  @say(name, :reported_power(PowerReport { address: name.address, status }))
}

fn Room.carry_out(edit self, command: Command) {
  match command {
    :television_on => @is_television_on = true
    :television_off => @is_television_on = false
    :show_input(input) => @television_input = input
    :television_volume(_) => expect @is_television_on
    else => if replace(edit @loses_command, false) {
      @report(:undelivered(command))
    } else {
      @deliver(command)
    }
  }
}

fn Room.deliver(edit self, command: Command) {
  match command {
    :ask_power(to) => @answer(named(to))
    :power_on(to) => if not @unit(named(to)).quirks.has_only_toggle { @start(named(to), :library) }
    :toggle_power(to) => {
      if @unit(named(to)).state == :asleep {
        @start(named(to), :library)
      } else {
        @unit(named(to)).state = :asleep
      }
    }
    :standby(to) => if @unit(named(to)).state == :on { @unit(named(to)).state = :asleep }
    :switch_input(switch) => if @unit(:bar).state == :on { @bar_input = switch.input }
    :route(place) => if Name.all.first_where(name => name.place == place) is some(name) {
      @answer_route(name)
    }
    else => {}
  }
}

fn Room.answer_route(edit self, name: Name) {
  answer = @unit(name).quirks.route_answer
  if @unit(name).state != :on or answer == :nothing { return }
  if answer == :asks_and_claims { @say(name, :asked_for_television(name.address)) }
  @say(name, :claimed_screen(name.place))
}

fn Room.finish_starting(edit self, name: Name) {
  @unit(name).state = :on
  cause = @unit(name).cause
  if name == :bar or (cause == :library and not @unit(name).quirks.grabs_screen_when_woken) {
    return
  }

  if cause != :update { @say(name, :asked_for_television(name.address)) }
  @say(name, :claimed_screen(name.place))
}

fn Room.arrive(edit self, event: Event) {
  if event is :reported_power(report) and report.status == :standby {
    edit unit = @unit(named(report.address))
    if unit.was_asked { unit.was_checked = true }
  }

  if event is :claimed_screen(place) {
    source = Source.all.first_where(each => each.box().place == place) else panic("no such source")

    @unit(source.box()).claimed_at = @now

    // The sound bar follows whichever of its inputs asks.
    if source.box().bar_input != 0 { @bar_input = source.box().bar_input }
    if @unit(source.box()).is_wanted { @give_screen(source) }
  }

  @report(event)
}

// The wire carries one command in each tenth of a second. Time moves faster once all is quiet.
fn Room.pass(edit self, duration: Duration) {
  end = @now + duration
  var busy_at = @now
  while @now < end {
    @now += if @now > busy_at + 10s { 5s } else { 100ms }
    for name in Name.all {
      if @unit(name).state is :starting(up_at) {
        busy_at = @now
        if up_at <= @now { @finish_starting(name) }
      }
    }

    while @in_flight.find_where(((due, _)) => due <= @now) is some(index) {
      @arrive(@in_flight.remove(index).1)
    }

    if @director.next_command(@now) is some(command) {
      busy_at = @now
      @log("  {command}")
      @sent.push(command)
      @check(command)
      @carry_out(command)
    }
  }
}

type Action =
  | choose(Choice)
  | turn_on_by_hand(Source)
  | turn_off_by_hand(Name)
  | wake_for_update(Source)
  | press_volume
  | lose_command
  | lose_answer

table Pause   | length: Duration {
  none_at_all | 0s
  instant     | 300ms
  moment      | 2s
  short       | 8s
  medium      | 25s
  long        | 12m
}

fn Room.turn_on_by_hand(edit self, source: Source) {
  name = source.box()
  @start(name, :person)
  @unit(name).is_wanted = true
  @unit(name).pressed_at = @now
  before = @director.devices()[Int(name)].verdict
  @report(:pressed_on(name.address))

  // The person wants this box, so it may get the screen at once if it has only just asked for it.
  after = @director.devices()[Int(name)]
  has_just_claimed = @unit(name).claimed_at is some(time) and @now <= time + 10s
  if before != :pressed and after.verdict == :pressed {
    @insist("a press only backs a recent claim", has_just_claimed)
    @give_screen(source)
  } else if @choice == :source(source) and has_just_claimed and after.power == :awake {
    @give_screen(source)
  }
}

fn Room.act(edit self, action: Action) {
  @log("* {action}")
  match action {
    :choose(choice) => {
      @choose(choice)
      @report(if choice is :off { :turned_off } else { :chose(@chosen_place()) })
    }
    :turn_on_by_hand(source) => if @unit(source.box()).state == :asleep { @turn_on_by_hand(source) }
    :turn_off_by_hand(name) => if @unit(name).state == :on {
      @unit(name).state = :asleep
      @say(name, :reported_power(PowerReport { address: name.address, status: :standby }))
    }
    :wake_for_update(source) => @start(source.box(), :update)
    :press_volume => @report(:pressed_volume(:up))
    :lose_command => @loses_command = true
    :lose_answer => @loses_answer = true
  }
}

type Evening = List<(Action, Pause)> where it.size <= 24

fn room_after(quirks: [Quirks], evening: [(Action, Pause)]) -> Room {
  var room = Room.new(quirks)
  for (action, pause) in evening {
    room.act(action)
    room.pass(pause.length)
  }

  room
}

fn play(quirks: [Quirks], evening: [(Action, Pause)], last: Source) {
  var room = room_after(quirks, evening)
  room.act(:choose(:source(last)))
  room.pass(3m)
  is_up = room.on_screen() == last.box() and room.director.status() == :watching
  room.insist("whatever came before, one button brings up the source", is_up)

  room.act(:press_volume)
  command = room.director.next_command(room.now)
  room.insist("the sound bar plays", room.unit(:bar).state == :on and command == :bar_volume(:up))
}

test "the rules hold through any evening" (quirks: [Quirks; 4], evening: Evening, last: Source) {
  play(quirks, evening, last)
}

// Generated lists are mostly short, so these are long ones.
test "the rules hold through long evenings" (seed: u64) {
  set_time_limit(120s)
  var rng = random.new(seed)
  quirks = List.filled_by(4, _ => random_quirks(edit rng))
  evening = List.filled_by(40, _ => (random_action(edit rng), Pause.all[rng.below(6)]))
  play(quirks, evening, Source.all[rng.below(3)])
}

test "a box that's toggled off as it updates comes up, even if it once seemed very slow" {
  quick = Quirks {
    reply_tenths: 0,
    start_seconds: 0,
    has_only_toggle: false,
    says_standby_while_starting: false,
    grabs_screen_when_woken: false,
    route_answer: :nothing,
  }

  streamer = Quirks {
    ..quick,
    start_seconds: 1,
    has_only_toggle: true,
    says_standby_while_starting: true,
  }

  evening: List<(Action, Pause)> = [
    (:choose(:source(:streamer)), :instant),
    (:wake_for_update(:streamer), :short),
    (:choose(:source(:player)), :instant),
    (:press_volume, :medium),
    (:press_volume, :medium),
    (:wake_for_update(:streamer), :short),
    (:turn_off_by_hand(:streamer), :medium),
    (:wake_for_update(:streamer), :instant),
  ]
  play([streamer, quick, quick, quick], evening, :streamer)
}

type GoingOff = reported | silent

// The viewer leaves the room for a while, and comes back to turn a box on.
data Return {
  source: Source,
  source_goes_off: GoingOff,
  bar_goes_off: GoingOff?,
  updates_first: Bool,
  is_press_reported: Bool,
}

fn Room.go_off(edit self, name: Name, how: GoingOff) {
  if how == :reported { @act(:turn_off_by_hand(name)) } else { @unit(name).state = :asleep }
}

// Lets three minutes pass, and returns what was sent in them.
fn Room.leave_alone(edit self) -> List<Command> {
  @sent.clear()
  @pass(3m)
  @sent
}

fn Room.come_back(edit self, visit: Return) {
  name = visit.source.box()
  _ = @leave_alone()
  @go_off(name, visit.source_goes_off)
  if visit.bar_goes_off is some(how) { @go_off(:bar, how) }
  _ = @leave_alone()

  if visit.updates_first {
    @act(:wake_for_update(visit.source))
    wakes =
      @leave_alone().any(command => command is :power_on(_) | :toggle_power(_) | :television_on)
    @insist("an update wakes nothing", not wakes)
    @go_off(name, visit.source_goes_off)
    _ = @leave_alone()
  }

  if visit.is_press_reported {
    @turn_on_by_hand(visit.source)
  } else {
    @start(name, :person)
    @unit(name).is_wanted = true
  }

  _ = @leave_alone()
  is_up = @on_screen() == name and @director.status() == :watching
  @insist("whatever was chosen last, a box that's turned on gets the screen", is_up)
  @insist("the wire goes quiet", @leave_alone().all(command => command is :standby(_)))

  // A box that got the screen on trust alone would rightly lose it if nobody seemed to be watching.
  if not visit.is_press_reported { @act(:press_volume) }

  // None of these boxes asks for the television when it wakes for an update.
  @insist("no box loses its trust", @director.devices().all(device => device.is_trusted))
}

test "a box that's turned on after any evening gets the screen, and an update doesn't" (seed: u64) {
  set_time_limit(120s)
  var rng = random.new(seed)
  quirks = List.filled_by(4, _ => random_quirks(edit rng))
  evening = List.filled_by(rng.below(12), _ => (random_action(edit rng), Pause.all[rng.below(6)]))
  var room = room_after(quirks, evening)
  for _ in 0..3 { room.come_back(random_return(edit rng)) }
}

fn random_return(edit rng: random.Rng) -> Return {
  Return {
    source: Source.all[rng.below(3)],
    source_goes_off: GoingOff.all[rng.below(2)],
    bar_goes_off: GoingOff.all.get(rng.below(3)),
    updates_first: rng.below(2) == 0,
    is_press_reported: rng.below(2) == 0,
  }
}

fn random_quirks(edit rng: random.Rng) -> Quirks {
  Quirks {
    reply_tenths: rng.below(41),
    start_seconds: rng.below(16),
    has_only_toggle: rng.below(2) == 0,
    says_standby_while_starting: rng.below(2) == 0,
    grabs_screen_when_woken: rng.below(2) == 0,
    route_answer: RouteAnswer.all[rng.below(3)],
  }
}

fn random_action(edit rng: random.Rng) -> Action {
  source = Source.all[rng.below(3)]
  match rng.below(12) {
    0 => :choose(:off)
    1 => :choose(:apps)
    2..=5 => :choose(:source(source))
    6 => :turn_on_by_hand(source)
    7 => :turn_off_by_hand(Name.all[rng.below(4)])
    8 => :wake_for_update(source)
    9 => :press_volume
    10 => :lose_command
    else => :lose_answer
  }
}
