import ./game
import ./helpers { calm_season }
import ./moves { Few, Ground, trek }

fn Expedition.has_written(self, name: Name, words: Str) -> Bool {
  @party(name).diary.any(entry => entry.text.contains(words))
}

// For a player who has no plan.
fn Expedition.reply_to(edit self, line: Str) -> List<Text> {
  var plan = List<Step>()
  game.answer(edit self, edit plan, line)
}

test "a march out and back eats a day's rations for each night away from the hut" {
  var trip = Expedition.new(calm_season)
  trip.march(36)
  expect trip.day == 3 and trip.load() == Supplies { food: 444, fuel: 111, flags: 10 }
  expect trip.outcome() is none

  trip.go_home()
  outcome = trip.outcome() else panic("everyone is home")
  expect outcome.rescued == 0 and outcome.pole_visit is none
  expect outcome.accounts.eaten == Supplies { food: 60, fuel: 15 }
  expect outcome.accounts.stored == Supplies { food: 740, fuel: 205, flags: 10 }
}

test "one party that makes straight for the Pole has to be rescued" (seed: Int) {
  var trip = Expedition.new(seed)
  while trip.leader().status == :out {
    if trip.pole_visit is none { trip.march(route.pole) } else { trip.go_home() }
  }

  outcome = trip.outcome() else panic("everyone was rescued")
  expect outcome.rescued == 12 and trip.has_written(:leader, "The airplane has found us.")
}

// Gets a party there with no march, and in no time.
fn Expedition.put(edit self, name: Name, mile: Mile) {
  @party(name).move_to(mile)
  @update_camp(name)
}

test "a support party's arrival at the Pole doesn't count as the leader's" {
  var trip = Expedition.new(calm_season)
  name = trip.split(4)
  trip.tell(name, [:march(route.pole)])
  trip.go_home()
  expect trip.has_written(name, "THE POLE. 4 of us")
  expect trip.outcome() is some(Outcome { pole_visit: none, rescued: 4, .. })
}

test "the leader's first arrival at the Pole is the one that counts" {
  var trip = Expedition.new(calm_season)
  trek(edit trip, route.pole)
  first = PoleVisit { day: trip.day, people: 12 }
  _ = trip.split(2)
  trek(edit trip, route.pole - 1)
  trek(edit trip, route.pole)
  expect trip.leader().mile == route.pole and trip.day > first.day
  trip.end_journey()
  expect trip.outcome()?.pole_visit == first and trip.outcome()?.rescued == 12
}

test "the season ends, however long the player waits" {
  var trip = Expedition.new(calm_season)
  trip.wait(Int.max_value())
  expect trip.day == route.last_day and trip.leader().status == :home
}

test "what's on the sleds is lost when a party is flown out" {
  var trip = Expedition.new(calm_season)
  trip.march(12)
  trip.end_journey()
  expect trip.outcome()?.accounts.lost == Supplies { food: 468, fuel: 117, flags: 10 }
}

// Lays a depot at mile 24 on day 2, and is back there on day 32.
fn back_after_a_month(flags: Count) -> Expedition {
  var trip = Expedition.new(calm_season)
  trip.march(24)
  trip.bury(Supplies { food: 20, flags })
  trip.march(36)
  trip.wait(28)
  trip.go_home()
  trip
}

test "a depot without flags drifts out of sight, and has to be searched for" {
  var trip = back_after_a_month(0)
  expect trip.leader().mile == 24 and trip.has_written(:leader, "no sign of it")
  expect trip.dig_up(Supplies { food: 1 }) fails Refusal { .. }

  trip.search(10)
  drift = 30 * trip.ice.drift_per_day(24)
  expect trip.day - 32 <= drift.ceil_div(search.sweep_per_day) + 1
  trip.fill_sleds()
  expect trip.has_written(:leader, "Took 20 food, and left nothing.")
}

test "a well flagged depot is seen at once, however far it has drifted in a month" {
  trip = back_after_a_month(5)
  drift = 30 * trip.ice.drift_per_day(24)
  expect trip.day == 32 and trip.has_written(:leader, "Found the depot, {drift} yards off")
}

test "finding a depot fixes its position afresh" {
  var trip = back_after_a_month(0)
  trip.search(10)
  trip.march(30)
  trip.march(24)
  drift = 2 * trip.ice.drift_per_day(24)
  expect trip.has_written(:leader, "Found the depot, {drift} yards off")
  expect trip.leader().found == [1] and trip.leader().days_searched == 0
}

test "burying beside a depot that wasn't found lays a second one, and both can be drawn on" {
  var trip = back_after_a_month(0)
  trip.bury(Supplies { food: 5 })
  trip.search(10)
  trip.dig_up(Supplies { food: 24 })
  expect trip.depots.size == 3 and trip.stock_within_reach(:leader) == Supplies { food: 1 }
}

test "buried fuel leaks, and the records don't know until it's counted" {
  var trip = Expedition.new(calm_season)
  trip.march(12)
  trip.bury(Supplies { fuel: 100 })
  trip.march(0)
  trip.wait(60)
  leaked = trip.stores.lost.fuel
  expect leaked > 0 and trip.stock_of(1).fuel == 100 - leaked
  expect trip.leader().knowledge.depots.get(1)?.stock == Supplies { fuel: 100 }
}

// Lays a depot at mile 60 on day 5, and parts with Aldous's four at mile 96 on day 8.
fn with_support_party() -> Expedition {
  var trip = Expedition.new(calm_season)
  trip.march(60)
  trip.bury(Supplies { food: 100, fuel: 25, flags: 4 })
  trip.march(96)
  _ = trip.split(4)
  trip
}

test "a support party walks home, and eats from the depot on its way" {
  var trip = with_support_party()
  expect trip.load_of(:aldous) == Supplies { food: 20, fuel: 5 }
  trip.wait(8)
  expect trip.party(:aldous).status == :home and trip.load_of(:aldous) == nothing
  expect trip.stock_of(1).food == 84
}

test "a new party takes what the rest can't haul" {
  var trip = Expedition.new(calm_season)
  name = trip.split(5)
  expect trip.load().rations() == 350 and trip.load_of(name).rations() == 250
}

test "no party is left with fewer than two" {
  var trip = Expedition.new(calm_season)
  expect trip.split(each(-1, 0, 1, 11, 12, Int.max_value())) fails Refusal { .. }
  for _ in 0..5 { _ = trip.split(2) }
  expect trip.split(2) fails Refusal { .. }
}

test "orders can't reach a party that has left" {
  var trip = with_support_party()
  trip.wait(1)
  expect trip.tell(:aldous, []) fails Refusal { reason: "Aldous's party isn't in this camp." }
  expect trip.join(:dahl) fails Refusal { reason: "Dahl's party isn't in this camp." }
}

test "a party lays a depot as it was told, even after the leader has gone home" {
  var trip = Expedition.new(calm_season)
  name = trip.split(4)
  trip.tell(name, [:march(48), :bury(Supplies { food: 80 })])
  trip.go_home()
  expect trip.depots[1].mile == 48 and trip.stock_of(1) == Supplies { food: 80 }
  expect trip.outcome()?.rescued == 0
}

test "a starving party recovers if it reaches a depot" {
  var trip = with_support_party()
  trip.get(:aldous, trip.load_of(:aldous))
  trip.wait(14)
  expect trip.has_written(:aldous, "Too weak to haul") and trip.party(:aldous).status == :home
}

test "a starving party with no depot in reach is rescued" {
  var trip = Expedition.new(calm_season)
  trip.march(96)
  name = trip.split(2)
  trip.get(name, trip.load_of(name))
  trip.wait(10)
  expect trip.party(name).status == :rescued
}

test "the airplane comes on the fourth night without strength" {
  var trip = Expedition.new(calm_season)
  trip.march(12)
  trip.bury(trip.load())
  trip.wait(10)
  expect trip.day == 4 and trip.leader().crew.strength == 0
  trip.wait(10)
  expect trip.day == 7 and trip.leader().status == :rescued
}

test "a party that has come home can be sent out again" {
  var trip = Expedition.new(calm_season)
  name = trip.split(4)
  trip.wait(1)
  expect trip.party(name).status == :home
  trip.tell(name, [:fill_sleds, :march(24)])
  trip.wait(2)
  expect trip.party(name).mile == 24
}

test "a party in the same camp sees a rescue" {
  var trip = Expedition.new(calm_season)
  trip.march(96)
  name = trip.split(2)
  trip.get(name, trip.load_of(name))
  trip.wait(1)
  trip.march(0)
  trip.wait(9)
  expect trip.has_written(:leader, "The airplane came for Aldous's party.")
  expect trip.leader().knowledge.parties.get(name)?.status == :rescued
}

test "a party that's taken back and formed again carries on with its diary" {
  var trip = with_support_party()
  trip.join(:aldous)
  expect trip.leader().crew.people == 12 and trip.load_of(:aldous) == nothing
  expect trip.split(2) == :aldous and trip.has_written(:aldous, "a party of 4")
}

test "a join shares out strength by heads, whichever party is the stronger" {
  (ours, theirs, joined) = each((12, 2, 8), (2, 12, 5), (0, 2, 0))
  var trip = with_support_party()
  trip.party(:leader).crew.strength = ours
  trip.party(:aldous).crew.strength = theirs
  trip.join(:aldous)
  expect trip.leader().crew == Crew { people: 12, strength: joined }
}

test "a split leaves both parties as weak as they were" {
  var trip = Expedition.new(calm_season)
  trip.set_diet(:half)
  trip.march(36)
  name = trip.split(4)
  expect trip.leader().crew == Crew { people: 8, strength: 9, diet: :half }
  expect trip.party(name).crew == Crew { people: 4, strength: 9, diet: :full }
}

test "choosing the usual share makes the usual split" (seed: Int, ground: Ground, people: Few) {
  var usual = ground.expedition(seed)
  usual.set_diet(:half)
  usual.wait(1)
  var chosen = copy usual
  name = usual.split(max(people, 2))
  expect chosen.split(max(people, 2), usual.load_of(name)) == name and chosen == usual
}

// Aldous lays a depot at mile 42 while the leader waits at the hut.
fn with_advance_party(flags: Count) -> Expedition {
  var trip = Expedition.new(calm_season)
  name = trip.split(4)
  if flags > 0 { trip.give(name, Supplies { flags }) }
  trip.tell(name, [:march(42), :bury(Supplies { food: 80, flags })])
  trip.wait(4)
  trip
}

test "the leader's march stops for a party coming the other way, and for a strange depot" {
  var trip = with_advance_party(1)
  trip.march(100)
  expect trip.leader().mile == trip.party(:aldous).mile and 12 < trip.leader().mile < 27
  expect trip.has_written(:leader, "Met Aldous's party: 4 people")
  expect trip.has_written(:aldous, "Met the Leader's party: 8 people")

  trip.march(100)
  expect trip.leader().mile == 42 and trip.leader().found == [1]
}
