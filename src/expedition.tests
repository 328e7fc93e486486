// These helpers serve the tests of the expedition's parts too. Random moves are in moves.tests.
import ./game
import ./helpers { calm_season }

fn Expedition.has_written(self, name: Name, words: Str) -> Bool {
  @party(name).diary.any(entry => entry.text.contains(words))
}

// For a player who has no plan.
fn Expedition.reply_to(edit self, line: Str) -> List<Text> {
  var plan = List<Step>()
  game.answer(edit self, edit plan, line)
}

// Gets a party there with no march, and in no time.
fn Expedition.put(edit self, name: Name, mile: Mile) {
  @party(name).move_to(mile)
  @update_camp(name)
}

// Lays a depot at mile 24 on day 2, and is back there on day 32.
fn back_after_a_month(flags: Count) -> Expedition {
  var trip = Expedition.new(calm_season)
  trip.march(24)
  trip.bury(Supplies { food: 20, flags })
  trip.march(36)
  trip.wait(28)
  trip.go_home()
  trip
}

// Lays a depot at mile 60 on day 5, and parts with Aldous's four at mile 96 on day 8.
fn with_support_party() -> Expedition {
  var trip = Expedition.new(calm_season)
  trip.march(60)
  trip.bury(Supplies { food: 100, fuel: 25, flags: 4 })
  trip.march(96)
  _ = trip.split(4)
  trip
}

test "a march out and back eats a day's rations for each night away from the hut" {
  var trip = Expedition.new(calm_season)
  trip.march(36)
  expect trip.day == 3 and trip.load() == Supplies { food: 444, fuel: 111, flags: 10 }
  expect trip.outcome() is none

  trip.go_home()
  outcome = trip.outcome() else panic("everyone is home")
  expect outcome.rescued == 0 and outcome.pole_visit is none
  expect outcome.accounts.eaten == Supplies { food: 60, fuel: 15 }
  expect outcome.accounts.stored == Supplies { food: 740, fuel: 205, flags: 10 }
}

test "one party that makes straight for the Pole has to be rescued" (seed: Int) {
  var trip = Expedition.new(seed)
  while trip.leader().status == :out {
    if trip.pole_visit is none { trip.march(route.pole) } else { trip.go_home() }
  }

  outcome = trip.outcome() else panic("everyone was rescued")
  expect outcome.rescued == 12 and trip.has_written(:leader, "The airplane has found us.")
}

test "the season ends, however long the player waits" {
  var trip = Expedition.new(calm_season)
  trip.wait(Int.max_value())
  expect trip.day == route.last_day and trip.leader().status == :home
}
