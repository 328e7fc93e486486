// Turns each line that the player types into the lines that answer it.
import printf
import ./commands { Command, NotUnderstood }
import ./expedition { Expedition }
import ./rules { Refusal }
import ./screens

pub fn status(trip: Expedition) -> List<Text> {
  var lines = screens.status(trip.day, trip.leader(), trip.load())
  mile = trip.leader().mile
  if mile > 0 {
    lines.push("   Turning back now: {screens.prospect(trip.own_estimate(mile))}")
  }

  lines
}

pub fn answer(edit trip: Expedition, line: Str) -> List<Text> {
  // Only a command that's carried out changes anything.
  claim identical(trip, old trip) or obey returned _
  claim if (old trip).is_under_way() { trip.is_under_way() or trip.is_over() }

  obey(edit trip, commands.parse(line)) catch e {
    match e {
      NotUnderstood(problem) => [problem.hint]
      Refusal(refusal) => [refusal.reason]
    }
  }
}

fn obey(edit trip: Expedition, command: Command) -> List<Text> {
  claim if fails { identical(trip, old trip) }

  entries_seen = trip.leader().diary.size
  match command {
    :look => return status(trip) + screens.trail(trip.leader())
    :depots => return screens.depots(trip.day, trip.leader().knowledge)
    :help => return screens.help()
    :diary => return trip.leader().diary.map(screens.own_entry)
    :parties => return screens.parties(trip.leader())
    :estimate(turn_at) => {
      return screens.return_estimate(
        :leader,
        trip.day,
        trip.own_estimate(turn_at else trip.leader().mile),
      )
    }
    :estimate_of(name) =>
      return screens.return_estimate(name, trip.day, trip.ask_for_estimate(name))
    :plan(new_plan) => return screens.plan(trip.rehearse(new_plan))
    :quit => trip.end_journey()
    :home => trip.go_home()
    :act(order) => trip.act(order)
    :search(days) => trip.search(days)
    :split(people) => _ = trip.split(people)
    :tell(name, new_orders) => trip.tell(name, new_orders)
    :give(name, goods) => trip.give(name, goods)
    :get(name, goods) => trip.get(name, goods)
    :join(name) => trip.join(name)
    :write(text) => trip.add_to_diary(printf.replace_control_chars(text))
  }

  news = trip.leader().diary[entries_seen..].map(screens.own_entry)
  news + if trip.outcome() is some(outcome) { screens.ending(outcome) } else { status(trip) }
}
