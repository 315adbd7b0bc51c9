// When a hub's report has to be followed, and when it mustn't be. Nothing here is ever built.

import ./exchanges { Answers }
import ./goal { Goal }
import ./place { Place, is_on_the_way, parent, television }
import ./plan { Plan }
import ./screen_rules { counts_answer, is_route_done }
import ./tree { Tree }

// This is a new input of a hub, and only its button can explain that. The hub is being stepped, or
// it's the choice or is on the way to it, and has come up or has never announced itself.
pub spec fn is_step(plan: Plan, input: Place, tree: Tree, now: MonotonicTime) -> Bool {
  hub = parent(input)
  is_first_step = hub != television
    and is_on_the_way(hub, plan.source)
    and not is_on_the_way(input, plan.source)
    and (plan.jobs.is_up(hub) or (tree.at(hub) is none and plan.jobs.at(hub) is :not_started))
    and not could_have_moved(plan, hub, now)

  input != plan.source
    and input != television
    and (plan.is_stepping(hub) or is_first_step)
    and not plan.rebuffs.has_just_refused(input, now)
}

// This is behind the chosen hub, and something other than that hub's button could explain it.
pub spec fn is_stray_report(plan: Plan, input: Place, now: MonotonicTime) -> Bool {
  plan.source != television
    and parent(input) == plan.source
    and (could_have_moved(plan, plan.source, now) or plan.rebuffs.has_just_refused(input, now))
}

spec fn could_have_moved(plan: Plan, hub: Place, now: MonotonicTime) -> Bool {
  plan.jobs.is_room_changing(plan.source, now)
    or (hub == plan.source and now <= plan.route.rally.prompted_at() + 10s)
}

// If this hub isn't the choice, on its way or behind it, its report within 10 s after a route
// leaves the choice alone. It's counted as a box's answer is, and past five it makes no route due.
pub spec fn handles_side_report(
  hub: Place,
  after: Goal,
  before: Goal,
  answers: Answers,
  earlier: Answers,
  now: MonotonicTime,
) -> Bool {
  source = before.choice() else return true
  is_aside =
    not is_on_the_way(hub, source) and (source == television or not is_on_the_way(source, hub))
  if not is_aside or now > earlier.routed_at + 10s { return true }
  after.choice() == source
    and counts_answer(hub, answers, earlier, now)
    and if answers.count(hub) > 5 { is_route_done(after) == is_route_done(before) }
}
