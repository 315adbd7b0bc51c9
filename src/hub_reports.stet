// What a hub's report of an input is taken for, and what that leads to.
//
// A hub uses the same words when a person presses its button, when it follows a box that has
// claimed the screen, when it wakes on its last input, when it answers a route and when it echoes a
// command. Only a press should change the choice.

import ./echoes { Order }
import ./exchanges { Answers }
import ./place { Place, carries, input_toward, may_show, parent, path_to, television }
import ./plan { Plan }
import ./tree { Tree }

// What a report can be taken for. The first that fits wins.
type Reading =
  // A hub that's being stepped gives the input that it's already on. No press does that, so it's
  // echoing, and its report before may not have been a press either.
  | repeat
  // The input leads to the source, or is behind a chosen hub and isn't that hub's own.
  | agreement
  // The hub has followed a box that was just refused.
  | following
  // The hub isn't in use, or it may be waking or answering a route.
  | stray
  // It's another press in a run, unless it's the echo of this order.
  | press_or_echo(Order)
  | press

// `input` is the place that `hub` has switched to, and `order` is the command that it may echo.
data Report { hub: Place, input: Place, order: Order? }

fn judge(report: Report, plan: Plan, answers: Answers, tree: Tree, now: MonotonicTime) -> Reading {
  if is_repeat(report, plan, now) { return :repeat }
  if agrees_with_choice(report, plan) { return :agreement }
  if plan.rebuffs.explains(report.input, now) { return :following }
  if not may_be_press(report.hub, plan, answers, tree, now) { return :stray }

  // The run of presses may have begun on another hub, and two can pass their echoes back and forth.
  if plan.is_by_hand and report.order is some(order) { :press_or_echo(order) } else { :press }
}

// Takes in a hub's report that it has switched to `input`. If that makes a new choice, returns the
// plan for it.
pub fn hear(
  edit plan: Plan,
  edit answers: Answers,
  input: Place,
  tree: Tree,
  now: MonotonicTime,
) -> Plan? {
  report = Report { hub: parent(input), input, order: plan.echoes.order_for(input, now) }
  reading = judge(report, plan, answers, tree, now)

  // If following a box used up an order, that order's real echo would look like a sure press.
  if reading is not :following {
    plan.rebuffs.note_hub_moved()
    plan.echoes.use_up_order(input, now)
  }

  match reading {
    // Once the hub has echoed all its orders, the choice goes back to the last sure press.
    :repeat => {
      pressed = try plan.echoes.hear_repeat(input, report.order)
      plan.echoes.note_press(pressed)
      follow(Report { hub: parent(pressed), input: pressed, order: none }, plan, 0s, now)
    }
    :agreement => none
    :following => {
      plan.rebuffs.note_followed(input, now)
      wants_route = plan.rebuffs.is_route_owed(input, answers, now)
      undo(report.hub, edit plan, edit answers, wants_route, tree, now)
      none
    }
    :stray => {
      undo(report.hub, edit plan, edit answers, wants_route: true, tree, now)
      none
    }
    :press_or_echo(order) => {
      pause = plan.echoes.note_doubt(order, now)
      follow(report, plan, pause, now)
    }
    :press => {
      plan.echoes.note_press(input)
      follow(report, plan, 0s, now)
    }
  }
}

// A hub that may have followed a refused box may have come back, and not be repeating itself.
fn is_repeat(report: Report, plan: Plan, now: MonotonicTime) -> Bool {
  report.input == plan.source
    and plan.is_stepping(report.hub)
    and not plan.rebuffs.may_have_moved(report.hub, plan.source, now)
}

fn agrees_with_choice(report: Report, plan: Plan) -> Bool {
  carries(report.input, plan.source)
    or (may_show(plan.source, report.input) and not is_chosen(report.hub, plan))
}

// The first press of a run only counts once the room has settled. The later ones count at once.
fn may_be_press(hub: Place, plan: Plan, answers: Answers, tree: Tree, now: MonotonicTime) -> Bool {
  if plan.is_stepping(hub) { return true }
  is_in_use(hub, plan, tree, now)
    and not plan.jobs.is_room_changing(plan.source, now)
    and not may_be_answering(hub, plan, answers, now)
}

// A hub that the route gives no input may answer it with whichever it's on.
fn may_be_answering(hub: Place, plan: Plan, answers: Answers, now: MonotonicTime) -> Bool {
  if is_chosen(hub, plan) { return plan.route.rally.expects_answer(now) }
  not carries(hub, plan.source) and answers.is_expected(now)
}

fn is_chosen(hub: Place, plan: Plan) -> Bool { hub == plan.source and hub != television }

// Returns whether the hub at this place is in use, and is on as far as anyone can tell. One that
// never announces itself, or never answers, is never seen to come up.
fn is_in_use(hub: Place, plan: Plan, tree: Tree, now: MonotonicTime) -> Bool {
  if plan.jobs.is_up(hub) { return true }
  if not path_to(plan.source).has(hub) { return false }
  job = plan.jobs.at(hub)
  device = tree.at(hub) else return job is :not_started
  job is :waking(attempt) and now >= attempt.ends_at and device.power.belief is not :asleep
}

// Puts a hub back on the choice. One that's the choice itself has no input to go back to.
fn undo(
  hub: Place,
  edit plan: Plan,
  edit answers: Answers,
  wants_route: Bool,
  tree: Tree,
  now: MonotonicTime,
) {
  if is_chosen(hub, plan) { return }

  // A hub that's in use for the picture is followed once the room has settled. Any other could
  // answer for ever, so its answers are counted as a box's are.
  if carries(hub, plan.source) and is_in_use(hub, plan, tree, now) {
    plan.restore(wants_route)
  } else {
    answers.note_claim_or_report(hub, now)
    plan.restore(wants_route and answers.needs_route(hub))
  }
}

// Returns the plan for the reported input, which sends nothing until after `pause`.
fn follow(report: Report, plan: Plan, pause: Duration, now: MonotonicTime) -> Plan {
  var stepped = plan.stepped(report.input, pause, now)
  stepped.rebuffs.note_step(report.hub, plan.source)
  if not plan.jobs.is_up(report.hub) { return stepped }

  if needs_switch(report, plan) {
    stepped.jobs.switch_again(report.hub)
  } else {
    stepped.jobs.note_switched(report.hub)
  }

  stepped
}

// The hub is on that input already. If it were told so, it might report that after the viewer's
// next press. But it's told if it was owed a switch or may be echoing one, so that its last report
// is right.
fn needs_switch(report: Report, plan: Plan) -> Bool {
  is_owed = plan.jobs.at(report.hub) is :awake and input_toward(report.hub, plan.source) is not none
  is_owed or report.order?.kind is some(:switch) or plan.echoes.may_echo_switch(report.hub)
}
