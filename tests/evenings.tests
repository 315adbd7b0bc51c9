// Plays random evenings in a room of simulated boxes, and checks the rules in NOTES.md.

import random
import /src/messages { Output }
import ./helpers/bench { Bench }
import ./helpers/boxes { Box, Kind }
import ./helpers/room { Pick, Quirks, Room, RouteAnswer }

const usual_boxes = [boxes.streamer, boxes.bar, boxes.console, boxes.player]

type Choice = off | apps | source(Pick) | hub(Pick)
type Input = u8 where 1 <= it <= 3

type Action =
  | choose(Choice)
  | turn_on_by_hand(Pick)
  | turn_off_by_hand(Pick)
  | wake_for_update(Pick)
  | step_hub(Pick, Input)
  | reconnect(Pick)
  | press_volume
  | lose_command
  | lose_answer

table Pause   | length: Duration {
  none_at_all | 0s
  instant     | 300ms
  moment      | 2s
  short       | 8s
  medium      | 25s
  long        | 12m
}

fn Room.act(edit self, action: Action) {
  @log("* {action}")
  match action {
    :choose(:off) => @use_remote(none)
    :choose(:apps) => @use_remote(0)
    :choose(:source(pick)) => @use_remote(@source(pick).place)
    :choose(:hub(pick)) => if @hub(pick) is some(hub) { @use_remote(hub.place) }
    :step_hub(pick, input) => if @hub(pick) is some(hub) { @step_hub(hub, input) }
    :turn_on_by_hand(pick) => if @unit(@source(pick)).state == :asleep {
      @turn_on_by_hand(@source(pick))
    }
    :turn_off_by_hand(pick) => @turn_off_by_hand(@announced_box(pick))
    :wake_for_update(pick) => @start(@source(pick), :update)
    :reconnect(pick) => @reconnect(@announced_box(pick))
    :press_volume => @report(:pressed_volume(:up))
    :lose_command => @loses_command = true
    :lose_answer => @loses_answer = true
  }
}

type Evening = List<(Action, Pause)> where it.size <= 24

fn room_after(boxes: [Box], quirks: [Quirks], evening: [(Action, Pause)]) -> Room {
  var room = Room.new(boxes, quirks)
  for (action, pause) in evening {
    room.act(action)
    room.pass(pause.length)
    if pause == :long { room.check_outcome() }
  }

  room
}

// Checks a room that has been left alone for a while.
fn Room.check_outcome(edit self) {
  @insist("the wire goes quiet", @sent_within(3m).all(command => command is :standby(_)))
  status = @director.status()
  choice = @choice else {
    @insist("the television stays off", status == :off and not @is_television_on)
    off_at = @remote_used_at else 0s
    for unit in @units {
      if unit.box.kind is :source | :plain_switch { continue }
      is_pressed = unit.pressed_at + unit.start_time >= off_at
      @insist(
        "turning off leaves no hub on, unless it was pressed since or was still starting from a press",
        unit.state == :asleep or is_pressed,
      )
    }

    return
  }

  @insist(
    "`watching` means that the choice is on the screen",
    status != :watching or @shows(choice),
  )

  // Three tries can all be lost.
  is_given_up =
    @units.any(unit => unit.box.is_on_way_to(choice) and unit.state == :asleep and unit.wakes >= 3)
  @insist(
    "the choice comes up, unless someone turns it off",
    status == :watching or @is_cut_off or is_given_up,
  )
}

fn play(boxes: [Box], quirks: [Quirks], evening: [(Action, Pause)], last: Pick) {
  var room = room_after(boxes, quirks, evening)
  room.act(:choose(:source(last)))
  room.pass(3m)
  is_up = room.shows(room.source(last).place) and room.director.status() == :watching
  room.insist("whatever came before, one button brings up the source", is_up)

  room.act(:press_volume)
  command = room.director.next_command(room.now)
  if room.bar() is some(bar) {
    is_on = room.units.all(unit => unit.state == :on or not unit.box.is_on_way_to(bar.place))
    room.insist("the sound bar plays", is_on and command == :bar_volume(:up))
  } else {
    room.insist("the television plays", command == :television_volume(:up))
  }
}

test "the rules hold through any evening" (quirks: [Quirks; 4], evening: Evening, last: Pick) {
  play(usual_boxes, quirks, evening, last)
}

// Generated lists are mostly short, so these are long ones.
test "the rules hold through long evenings" (seed: u64) {
  set_time_limit(120s)
  var rng = random.new(seed)
  quirks = List.filled_by(4, _ => random_quirks(edit rng))
  evening = List.filled_by(40, _ => (random_action(edit rng), Pause.all[rng.below(6)]))
  play(usual_boxes, quirks, evening, rng.below(12))
}

test "the rules hold through evenings with any tree" (seed: u64) {
  set_time_limit(120s)
  var rng = random.new(seed)
  boxes = random_boxes(edit rng)
  quirks = List.filled_by(boxes.size, _ => random_quirks(edit rng))
  evening = List.filled_by(rng.below(41), _ => (random_action(edit rng), Pause.all[rng.below(6)]))
  play(boxes, quirks, evening, rng.below(12))
}

test "a box that's toggled off as it updates comes up, even if it once seemed very slow" {
  quick = Quirks {
    reply_tenths: 0,
    start_seconds: 0,
    has_only_toggle: false,
    says_standby_while_starting: false,
    grabs_screen_when_woken: false,
    route_answer: :nothing,
  }

  slow = Quirks {
    ..quick,
    start_seconds: 1,
    has_only_toggle: true,
    says_standby_while_starting: true,
  }

  (streamer_pick, player_pick) = (0, 2)
  evening: List<(Action, Pause)> = [
    (:choose(:source(streamer_pick)), :instant),
    (:wake_for_update(streamer_pick), :short),
    (:choose(:source(player_pick)), :instant),
    (:press_volume, :medium),
    (:press_volume, :medium),
    (:wake_for_update(streamer_pick), :short),
    (:turn_off_by_hand(streamer_pick), :medium),
    (:wake_for_update(streamer_pick), :instant),
  ]
  play(usual_boxes, [slow, quick, quick, quick], evening, streamer_pick)
}

type GoingOff = reported | silent

// The viewer leaves the room for a while, and comes back to turn a box on.
data Return {
  source: Pick,
  source_goes_off: GoingOff,
  bar_goes_off: GoingOff?,
  updates_first: Bool,
  is_press_reported: Bool,
}

fn Room.go_off(edit self, box: Box, how: GoingOff) {
  if how == :reported { @turn_off_by_hand(box) } else { @unit(box).state = :asleep }
}

fn Room.come_back(edit self, visit: Return) {
  box = @source(visit.source)
  @pass(3m)
  @go_off(box, visit.source_goes_off)
  if visit.bar_goes_off is some(how) and @bar() is some(bar) { @go_off(bar, how) }
  @pass(3m)

  if visit.updates_first {
    @act(:wake_for_update(visit.source))
    wakes =
      @sent_within(3m).any(command => command is :power_on(_) | :toggle_power(_) | :television_on)
    @insist("an update wakes nothing", not wakes)
    @go_off(box, visit.source_goes_off)
    @pass(3m)
  }

  if visit.is_press_reported {
    @turn_on_by_hand(box)
  } else {
    @start(box, :person)
    @unit(box).is_wanted = true
  }

  @pass(3m)
  is_up = @shows(box.place) and @director.status() == :watching
  @insist("whatever was chosen last, a box that's turned on gets the screen", is_up)
  @insist("the wire goes quiet", @sent_within(3m).all(command => command is :standby(_)))

  // A box that got the screen on trust alone would rightly lose it if nobody seemed to be watching.
  if not visit.is_press_reported { @act(:press_volume) }

  // None of these boxes asks for the television when it wakes for an update.
  @insist("no box loses its trust", @director.devices().all(device => device.is_trusted))
}

test "a box that's turned on after any evening gets the screen, and an update doesn't" (seed: u64) {
  set_time_limit(120s)
  var rng = random.new(seed)
  boxes = each(copy usual_boxes[..], random_boxes(edit rng))
  quirks = List.filled_by(boxes.size, _ => random_quirks(edit rng))
  evening = List.filled_by(rng.below(12), _ => (random_action(edit rng), Pause.all[rng.below(6)]))
  var room = room_after(boxes, quirks, evening)
  for _ in 0..3 { room.come_back(random_return(edit rng)) }
}

// The room fails the test if a toggle turns anything off.
test "after any evening, my button brings up a box that I've just begun to start" (seed: u64) {
  set_time_limit(120s)
  var rng = random.new(seed), room = random_room(edit rng)
  box = room.source(rng.below(12))
  if each(true, false) { room.use_remote(box.place) }
  room.pass(3m)
  room.go_off(box, GoingOff.all[rng.below(2)])
  room.pass(3m)

  room.start(box, :person)
  room.unit(box).is_wanted = true
  room.report(each(:pressed_on(box.address), :asked_for_television(box.address)))
  room.pass(rng.below(50) * 100ms)
  room.use_remote(box.place)
  room.pass(3m)
  room.insist("the box comes up", room.shows(box.place))
}

test "after any evening, a claim gets the screen if its press is heard within 10 s" (seed: u64) {
  set_time_limit(120s)
  var rng = random.new(seed)
  room = random_room(edit rng)
  box = room.source(rng.below(12))

  // From here on, the other boxes are silent.
  var bench = Bench { director: room.director, now: room.now }
  bench.announce(box)
  is_turned_off = each(true, false)
  if is_turned_off { bench.report(:turned_off) }
  _ = bench.wait(rng.below(150) * 100ms)
  bench.report(:claimed_screen(box.place))
  var sent = bench.wait(rng.below(101) * 100ms)
  bench.report(:pressed_on(box.address))
  sent.extend(bench.wait(3m))
  expect sent.last_where(command => command is :show_input(_))
    == :show_input(u8(box.place / 0x1000))

  // NOTES.md leaves the route out for a chosen box whose claims may be answers to it.
  route = sent.last_where(command => command is :route(_))
  expect route == :route(box.place)
    or (route is none and room.choice == box.place and not is_turned_off)
}

type SoundAction = choose(Output) | press_bar | bar_takes | bar_lets_go

fn Room.act_on_sound(edit self, action: SoundAction) {
  @log("* {action}")
  match action {
    :choose(output) => {
      was_watching = @director.status() == :watching
      @choose_output(output)
      @insist("the picture stays", not was_watching or @director.status() == :watching)
    }
    :press_bar => if @bar() is some(bar) and not @unit(bar).is_off_wire {
      @report(:pressed_on(bar.address))
      @start(bar, :person)
      @unit(bar).pressed_at = @now
      @set_sound(true, says_so: true)
    }
    :bar_takes => @set_sound(true, says_so: true)
    // If this crosses the command that gives it the sound, only its word can show that it's
    // playing.
    :bar_lets_go => if @bar() is some(bar) {
      @unit(bar).confirms_sound = true
      @set_sound(false, says_so: true)
    }
  }
}

// Checks the sound in a room that has been left alone for a while.
fn Room.check_sound(edit self) {
  if not @is_television_on { return }
  @insist("the volume keys go to what's playing", @volume_goes_to() == @playing())
}

test "the rules hold through evenings in which the output changes, and the bar acts up" (
  seed: u64,
) {
  set_time_limit(120s)
  var rng = random.new(seed)
  boxes = each(copy usual_boxes[..], random_boxes(edit rng))
  var room = Room.new(boxes, List.filled_by(boxes.size, _ => random_quirks(edit rng)))
  if room.bar() is some(bar) {
    edit unit = room.unit(bar)
    unit.confirms_sound = rng.below(2) == 0
    unit.takes_sound_when_woken = rng.below(2) == 0
    if rng.below(3) == 0 { unit.takes_back_after = rng.below(100) * 100ms }
  }

  sound_actions: List<SoundAction> = [
    :choose(:speakers),
    :choose(:speakers),
    :choose(:bar),
    :press_bar,
    :bar_takes,
    :bar_lets_go,
  ]
  for _ in 0..rng.below(31) {
    if rng.below(5) < 2 {
      room.act_on_sound(sound_actions[rng.below(6)])
    } else {
      room.act(random_action(edit rng))
    }

    pause = Pause.all[rng.below(6)]
    room.pass(pause.length)
    if pause == :long {
      room.check_outcome()
      room.check_sound()
    }
  }

  last = room.source(rng.below(12))
  room.use_remote(last.place)
  room.pass(3m)
  output = Output.all[rng.below(2)]
  room.act_on_sound(:choose(output))
  sent = room.sent_within(3m)
  room.insist("the source is up", room.shows(last.place) and room.director.status() == :watching)
  room.insist(
    "a change of output sends no input or route",
    not sent.any(command => command is :show_input(_) | :switch_input(_) | :route(_)),
  )

  is_stubborn = sent.has(:release_sound)
    and room.units.any(unit => unit.state == :on and unit.takes_back_after is not none)
  is_on_bar = room.bar() is not none and (output == :bar or is_stubborn)
  room.insist("the sound is where I chose", (room.playing() == :bar) == is_on_bar)
  room.check_sound()
}

type Stall = source_goes_off | source_leaves | hub_goes_off | never_wakes | never_answers

// Chooses this source, and has that stall.
fn Room.stall(edit self, source: Box, how: Stall, pick: Pick) {
  @log("* {how}")
  if how is :never_wakes | :never_answers {
    @turn_off_by_hand(source)
    @pass(3m)
    @unit(source).can_be_woken = false
    @unit(source).answers_questions = how is :never_wakes
  }

  @use_remote(source.place)
  @pass(3m)
  way = @units
    .map(unit => unit.box)
    .filter(box => box.kind != :plain_switch and box.is_on_way_to(source.place))
  match how {
    :source_goes_off => @turn_off_by_hand(source)
    :source_leaves => {
      @go_off(source, :silent)
      @report(:left(source.address))
    }
    :hub_goes_off => @turn_off_by_hand(way[pick % way.size])
    :never_wakes | :never_answers => {}
  }

  @pass(3m)
}

test "after any evening, a stall keeps nothing else on, and my source comes back" (seed: u64) {
  set_time_limit(120s)
  var rng = random.new(seed), room = random_room(edit rng)

  // A bar whose start was cut short may be playing until it's next seen on, stalled or not.
  room.choose_output(:bar)
  room.use_remote(room.source(rng.below(12)).place)
  room.pass(3m)
  if rng.below(2) == 0 and room.bar() is some(bar) { room.turn_off_by_hand(bar) }
  room.pass(3m)
  room.choose_output(Output.all[rng.below(2)])

  source = room.source(rng.below(12))
  room.stall(source, Stall.all[rng.below(5)], rng.below(12))
  status = room.director.status()
  room.insist("it stalls", status is :stalled(_))

  // A box that said "standby" as it started, and nothing since, is never known to be on.
  unheard = room.units
    .filter(unit => unit.box.kind != :plain_switch and unit.state == :on)
    .map(unit => unit.box)
    .filter(box => room.summary(box).power == :asleep)

  sent = room.sent_within(1h)
  room.insist("only standbys are sent", sent.all(command => command is :standby(_)))
  room.insist("the status stays", room.director.status() == status and room.is_television_on)
  for unit in room.units {
    if unheard.has(unit.box) { continue }
    is_for_sound =
      room.output == :bar and room.bar() is some(bar) and unit.box.is_on_way_to(bar.place)
    is_used = is_for_sound or unit.box.is_on_way_to(source.place) or unit.box.kind == :plain_switch
    room.insist("what I'm not using sleeps", is_used or unit.state == :asleep)
  }

  room.announce(source)
  room.unit(source).answers_questions = true
  room.turn_off_by_hand(source)
  room.pass(3m)
  room.turn_on_by_hand(source)
  room.pass(3m)
  room.insist("I get its picture", room.shows(source.place) and room.director.status() == :watching)
}

// The room fails the test if a box that's really on the screen is put to sleep.
test "after any evening, a hub that stops answering doesn't cost me what's showing" (seed: u64) {
  set_time_limit(120s)
  var rng = random.new(seed), room = random_room(edit rng)
  room.act_on_sound(:choose(Output.all[rng.below(2)]))
  room.use_remote(room.source(rng.below(12)).place)
  room.pass(3m)

  // One that's silent from standby can't be told from one that never came up.
  for edit unit in room.units {
    if unit.box.kind is :source | :plain_switch or rng.below(2) == 0 { continue }
    unit.answers_questions =
      not room.director.devices().any(seen => seen.place == unit.box.place and seen.power == :awake)
  }

  room.use_remote(room.source(rng.below(12)).place)
  room.pass(1h)
}

// Returns a room with any tree, after a short evening.
fn random_room(edit rng: random.Rng) -> Room {
  boxes = random_boxes(edit rng)
  quirks = List.filled_by(boxes.size, _ => random_quirks(edit rng))
  evening = List.filled_by(rng.below(12), _ => (random_action(edit rng), Pause.all[rng.below(6)]))
  room_after(boxes, quirks, evening)
}

fn random_return(edit rng: random.Rng) -> Return {
  Return {
    source: rng.below(12),
    source_goes_off: GoingOff.all[rng.below(2)],
    bar_goes_off: GoingOff.all.get(rng.below(3)),
    updates_first: rng.below(2) == 0,
    is_press_reported: rng.below(2) == 0,
  }
}

// Plugs up to three hubs and four sources into the television and each other, so a source can be
// as many as four cables away. Most rooms have a sound bar.
fn random_boxes(edit rng: random.Rng) -> List<Box> {
  var kinds =
    List.filled_by(rng.below(4), _ => if rng.below(2) == 0 { Kind.switch } else { :plain_switch })
  if not kinds.is_empty() and rng.below(4) > 0 { kinds[rng.below(kinds.size)] = :sound_bar }
  kinds.grow_by(2 + rng.below(3), :source)

  var boxes = List<Box>(), sockets: List<u16> = [0x1000, 0x2000, 0x3000]
  for at, kind in kinds {
    // Half of the boxes go into the latest hub, or few trees would be deep.
    first = if rng.below(2) == 0 { max(sockets.size - 2, 0) } else { 0 }
    place = sockets.remove(first + rng.below(sockets.size - first))
    box = Box { kind, address: if kind == :sound_bar { 5 } else { u8(at + 6) }, place }
    if kind != :source {
      sockets.extend([box.behind(1), box.behind(2), box.behind(3)])
    }

    boxes.push(box)
    if sockets.is_empty() { break }
  }

  boxes
}

fn random_quirks(edit rng: random.Rng) -> Quirks {
  Quirks {
    reply_tenths: rng.below(41),
    start_seconds: rng.below(16),
    has_only_toggle: rng.below(2) == 0,
    says_standby_while_starting: rng.below(2) == 0,
    grabs_screen_when_woken: rng.below(2) == 0,
    route_answer: RouteAnswer.all[rng.below(3)],
    reports_following: rng.below(2) == 0,
    leaves_wire_while_starting: rng.below(2) == 0,
    reports_coming_up: rng.below(2) == 0,
  }
}

fn random_action(edit rng: random.Rng) -> Action {
  source = rng.below(12)
  match rng.below(17) {
    0 => :choose(:off)
    1 => :choose(:apps)
    2..=5 => :choose(:source(source))
    6 => :turn_on_by_hand(source)
    7 => :turn_off_by_hand(rng.below(12))
    8 => :wake_for_update(source)
    9 => :press_volume
    10 => :lose_command
    11 => :lose_answer
    12 => :choose(:hub(rng.below(12)))
    13 => :reconnect(rng.below(12))
    else => :step_hub(rng.below(12), u8(1 + rng.below(3)))
  }
}
