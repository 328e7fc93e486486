// This season has no blizzard on the Barrier before day 61.
const calm_seed = 158

fn Expedition.has_written(self, name: Name, words: Str) -> Bool {
  @party(name).diary.any(entry => entry.text.contains(words))
}

test "a march out and back eats a day's rations for each night away from the hut" {
  var trip = Expedition.new(calm_seed)
  trip.march(36)
  expect trip.day == 3 and trip.load() == Supplies { food: 444, fuel: 111, flags: 10 }
  expect trip.outcome() is none

  trip.go_home()
  outcome = trip.outcome() else panic("everyone is home")
  expect outcome.rescued == 0 and outcome.pole_visit is none
  expect outcome.accounts.eaten == Supplies { food: 60, fuel: 15 }
  expect outcome.accounts.stored == Supplies { food: 740, fuel: 205, flags: 10 }
}

test "one party that makes straight for the Pole has to be rescued" (seed: Int) {
  var trip = Expedition.new(seed)
  while trip.leader().status == :out {
    if trip.pole_visit is none { trip.march(route.pole) } else { trip.go_home() }
  }

  outcome = trip.outcome() else panic("everyone was rescued")
  expect outcome.rescued == 12 and trip.has_written(:leader, "The airplane has found us.")
}

test "the season ends, however long the player waits" {
  var trip = Expedition.new(calm_seed)
  trip.wait(Int.max_value())
  expect trip.day == route.last_day and trip.leader().status == :home
}

test "what's on the sleds is lost when a party is flown out" {
  var trip = Expedition.new(calm_seed)
  trip.march(12)
  trip.give_up()
  expect trip.outcome()?.accounts.lost == Supplies { food: 468, fuel: 117, flags: 10 }
}
