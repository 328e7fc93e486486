// Turns each line that the player types into the lines that answer it.
import printf
import ./commands { Command, NotUnderstood }
import ./expedition { Expedition, Refusal }
import ./screens

pub fn status(trip: Expedition) -> List<Text> {
  screens.status(trip.day, trip.leader(), trip.load())
}

pub fn answer(edit trip: Expedition, line: Str) -> List<Text> {
  obey(edit trip, commands.parse(line)) catch e {
    match e {
      NotUnderstood(problem) => [problem.hint]
      Refusal(refusal) => [refusal.reason]
    }
  }
}

fn obey(edit trip: Expedition, command: Command) -> List<Text> {
  entries_seen = trip.leader().diary.size
  match command {
    :look => return status(trip) + screens.trail(trip.leader())
    :depots => return screens.depots(trip.day, trip.leader().knowledge)
    :help => return screens.help()
    :diary => return trip.leader().diary.map(screens.own_entry)
    :quit => trip.end_journey()
    :march(to) => trip.march(to)
    :home => trip.go_home()
    :wait(days) => trip.wait(days)
    :search(days) => trip.search(days)
    :bury(goods) => trip.bury(goods)
    :dig_up(goods) => trip.dig_up(goods)
    :fill_sleds => trip.fill_sleds()
    :rations(diet) => trip.set_diet(diet)
    :write(text) => trip.add_to_diary(printf.replace_control_chars(text))
  }

  news = trip.leader().diary[entries_seen..].map(screens.own_entry)
  news + if trip.outcome() is some(outcome) { screens.ending(outcome) } else { status(trip) }
}
