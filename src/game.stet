// Turns each line that the player types into the lines that answer it.
import printf
import ./commands { Command, NotUnderstood }
import ./expedition { Expedition }
import ./rules { Refusal }
import ./screens
import ./steps { Step }

const no_plan = "You have no plan."

pub fn status(trip: Expedition, plan: [Step]) -> List<Text> {
  var lines = screens.status(trip.day, trip.leader(), trip.load())
  mile = trip.leader().mile
  if mile > 0 {
    lines.push("   Turning back now: {screens.prospect(trip.own_estimate(mile))}")
  }

  if plan.first() is some(step) { lines.push("   Next in the plan: {step.describe()}.") }
  lines
}

// The plan is the player's own, and so is kept apart from the expedition.
pub fn answer(edit trip: Expedition, edit plan: List<Step>, line: Str) -> List<Text> {
  // Only a command that's carried out changes anything.
  claim (identical(trip, old trip) and plan == old plan) or obey returned _
  claim if (old trip).is_under_way() { trip.is_under_way() or trip.is_over() }

  obey(edit trip, edit plan, commands.parse(line)) catch e {
    match e {
      NotUnderstood(problem) => [problem.hint]
      Refusal(refusal) => [refusal.reason]
    }
  }
}

fn obey(edit trip: Expedition, edit plan: List<Step>, command: Command) -> List<Text> {
  claim if fails { identical(trip, old trip) and plan == old plan }

  // Of the plan's commands only `next` touches the expedition, and no others touch the plan.
  claim if command is :plan(_) | :rehearse | :skip { identical(trip, old trip) }
  claim if command is not :plan(_) | :next | :skip { plan == old plan }
  claim if command is :plan(new_plan) { succeeds and plan == new_plan }

  // A step does the same to the expedition, whether it's typed or is the next in the plan.
  claim if step_of(command, old plan) is some(step) { identical(trip, after(old trip, step)) }

  entries_seen = trip.leader().diary.size
  match command {
    :look => return status(trip, plan) + screens.trail(trip.leader())
    :depots => return screens.depots(trip.day, trip.leader().knowledge)
    :help => return screens.help()
    :diary => return trip.leader().diary.map(screens.own_entry)
    :parties => return screens.parties(trip.leader())
    :estimate(turn_at) => {
      return screens.return_estimate(
        :leader,
        trip.day,
        trip.own_estimate(turn_at else trip.leader().mile),
      )
    }
    :estimate_of(name) =>
      return screens.return_estimate(name, trip.day, trip.ask_for_estimate(name))
    :plan(new_plan) => {
      plan = new_plan
      return rehearse(trip, plan)
    }
    :rehearse => return rehearse(trip, plan)
    :next | :skip if plan.is_empty() => return [no_plan]
    :next => follow(edit trip, edit plan)
    :skip => _ = plan.remove(0)
    :quit => trip.end_journey()
    :home => trip.go_home()
    :step(step) => take_step(edit trip, step)
    :search(days) => trip.search(days)
    :tell(name, new_orders) => trip.tell(name, new_orders)
    :give(name, goods) => trip.give(name, goods)
    :get(name, goods) => trip.get(name, goods)
    :join(name) => trip.join(name)
    :write(text) => trip.add_to_diary(printf.replace_control_chars(text))
  }

  news = trip.leader().diary[entries_seen..].map(screens.own_entry)
  news + if trip.outcome() is some(outcome) { screens.ending(outcome) } else { status(trip, plan) }
}

fn rehearse(trip: Expedition, plan: [Step]) -> List<Text> {
  if plan.is_empty() { [no_plan] } else { screens.plan(trip.rehearse(plan)) }
}

// Does the first step, and strikes off as much of it as was done.
fn follow(edit trip: Expedition, edit plan: List<Step>) {
  step = plan[0]
  first_day = trip.day
  take_step(edit trip, step)
  match step.remainder(trip.day - first_day, trip.leader().mile) {
    some(rest) => plan[0] = rest
    none => _ = plan.remove(0)
  }
}

spec fn step_of(command: Command, plan: [Step]) -> Step? {
  match command {
    :step(step) => step
    :next => plan.first()
    else => none
  }
}

// The expedition after this step, whether it's carried out or refused.
fn after(take trip: Expedition, step: Step) -> Expedition {
  take_step(edit trip, step) catch _ {}
  trip
}

fn take_step(edit trip: Expedition, step: Step) {
  match step {
    :act(order) => trip.act(order)
    :split(people, chosen) => _ = trip.split(people, chosen)
  }
}
