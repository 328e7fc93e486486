import ./game

// This season has no blizzards on the Barrier.
const calm_seed = 55007

fn Expedition.has_written(self, name: Name, words: Str) -> Bool {
  @party(name).diary.any(entry => entry.text.contains(words))
}

test "a march out and back eats a day's rations for each night away from the hut" {
  var trip = Expedition.new(calm_seed)
  trip.march(36)
  expect trip.day == 3 and trip.load() == Supplies { food: 444, fuel: 111, flags: 10 }
  expect trip.outcome() is none

  trip.go_home()
  outcome = trip.outcome() else panic("everyone is home")
  expect outcome.rescued == 0 and outcome.pole_visit is none
  expect outcome.accounts.eaten == Supplies { food: 60, fuel: 15 }
  expect outcome.accounts.stored == Supplies { food: 740, fuel: 205, flags: 10 }
}

test "one party that makes straight for the Pole has to be rescued" (seed: Int) {
  var trip = Expedition.new(seed)
  while trip.leader().status == :out {
    if trip.pole_visit is none { trip.march(route.pole) } else { trip.go_home() }
  }

  outcome = trip.outcome() else panic("everyone was rescued")
  expect outcome.rescued == 12 and trip.has_written(:leader, "The airplane has found us.")
}

// Marches on through any news.
fn Expedition.trek(edit self, to: Mile) {
  while @leader().status == :out and @leader().mile != to { @march(to) }
}

test "a support party's arrival at the Pole doesn't count as the leader's" {
  var trip = Expedition.new(calm_seed)
  name = trip.split(4)
  trip.tell(name, [:march(route.pole)])
  trip.go_home()
  expect trip.has_written(name, "THE POLE. 4 of us")
  expect trip.outcome() is some(Outcome { pole_visit: none, rescued: 4, .. })
}

test "the leader's first arrival at the Pole is the one that counts" {
  var trip = Expedition.new(calm_seed)
  trip.trek(route.pole)
  first = PoleVisit { day: trip.day, people: 12 }
  _ = trip.split(2)
  trip.trek(route.pole - 1)
  trip.trek(route.pole)
  expect trip.leader().mile == route.pole and trip.day > first.day
  trip.end_journey()
  expect trip.outcome()?.pole_visit == first and trip.outcome()?.rescued == 12
}

test "the season ends, however long the player waits" {
  var trip = Expedition.new(calm_seed)
  trip.wait(Int.max_value())
  expect trip.day == route.last_day and trip.leader().status == :home
}

test "what's on the sleds is lost when a party is flown out" {
  var trip = Expedition.new(calm_seed)
  trip.march(12)
  trip.end_journey()
  expect trip.outcome()?.accounts.lost == Supplies { food: 468, fuel: 117, flags: 10 }
}

// Lays a depot at mile 24 on day 2, and is back there on day 32.
fn back_after_a_month(flags: Count) -> Expedition {
  var trip = Expedition.new(calm_seed)
  trip.march(24)
  trip.bury(Supplies { food: 20, flags })
  trip.march(36)
  trip.wait(28)
  trip.go_home()
  trip
}

test "a depot without flags drifts out of sight, and has to be searched for" {
  var trip = back_after_a_month(0)
  expect trip.leader().mile == 24 and trip.has_written(:leader, "no sign of it")
  expect trip.dig_up(Supplies { food: 1 }) fails Refusal { .. }

  trip.search(10)
  drift = 30 * trip.ice.drift_per_day(24)
  expect trip.day - 32 <= drift.ceil_div(search.sweep_per_day) + 1
  trip.fill_sleds()
  expect trip.has_written(:leader, "Took 20 food, and left nothing.")
}

test "a well flagged depot is seen at once, however far it has drifted in a month" {
  trip = back_after_a_month(5)
  drift = 30 * trip.ice.drift_per_day(24)
  expect trip.day == 32 and trip.has_written(:leader, "Found the depot, {drift} yards off")
}

test "finding a depot fixes its position afresh" {
  var trip = back_after_a_month(0)
  trip.search(10)
  trip.march(30)
  trip.march(24)
  drift = 2 * trip.ice.drift_per_day(24)
  expect trip.has_written(:leader, "Found the depot, {drift} yards off")
  expect trip.leader().found == [1] and trip.leader().days_searched == 0
}

test "burying beside a depot that wasn't found lays a second one, and both can be drawn on" {
  var trip = back_after_a_month(0)
  trip.bury(Supplies { food: 5 })
  trip.search(10)
  trip.dig_up(Supplies { food: 24 })
  expect trip.depots.size == 3 and trip.stock_within_reach(:leader) == Supplies { food: 1 }
}

test "buried fuel leaks, and the records don't know until it's counted" {
  var trip = Expedition.new(calm_seed)
  trip.march(12)
  trip.bury(Supplies { fuel: 100 })
  trip.march(0)
  trip.wait(60)
  leaked = trip.stores.lost.fuel
  expect leaked > 0 and trip.stock_of(1).fuel == 100 - leaked
  expect trip.leader().knowledge.depots.get(1)?.stock == Supplies { fuel: 100 }
}

// Lays a depot at mile 60 on day 5, and parts with Aldous's four at mile 96 on day 8.
fn with_support_party() -> Expedition {
  var trip = Expedition.new(calm_seed)
  trip.march(60)
  trip.bury(Supplies { food: 100, fuel: 25, flags: 4 })
  trip.march(96)
  _ = trip.split(4)
  trip
}

test "a support party walks home, and eats from the depot on its way" {
  var trip = with_support_party()
  expect trip.load_of(:aldous) == Supplies { food: 20, fuel: 5 }
  trip.wait(8)
  expect trip.party(:aldous).status == :home and trip.load_of(:aldous) == nothing
  expect trip.stock_of(1).food == 84
}

test "a new party takes what the rest can't haul" {
  var trip = Expedition.new(calm_seed)
  name = trip.split(5)
  expect trip.load().rations() == 350 and trip.load_of(name).rations() == 250
}

test "no party is left with fewer than two" {
  var trip = Expedition.new(calm_seed)
  expect trip.split(each(-1, 0, 1, 11, 12, Int.max_value())) fails Refusal { .. }
  for _ in 0..5 { _ = trip.split(2) }
  expect trip.split(2) fails Refusal { .. }
}

test "orders can't reach a party that has left" {
  var trip = with_support_party()
  trip.wait(1)
  expect trip.tell(:aldous, []) fails Refusal { reason: "Aldous's party isn't in this camp." }
  expect trip.join(:dahl) fails Refusal { reason: "Dahl's party isn't in this camp." }
}

test "a party lays a depot as it was told, even after the leader has gone home" {
  var trip = Expedition.new(calm_seed)
  name = trip.split(4)
  trip.tell(name, [:march(48), :bury(Supplies { food: 80 })])
  trip.go_home()
  expect trip.depots[1].mile == 48 and trip.stock_of(1) == Supplies { food: 80 }
  expect trip.outcome()?.rescued == 0
}

test "a starving party recovers if it reaches a depot" {
  var trip = with_support_party()
  trip.get(:aldous, trip.load_of(:aldous))
  trip.wait(14)
  expect trip.has_written(:aldous, "Too weak to haul") and trip.party(:aldous).status == :home
}

test "a starving party with no depot in reach is rescued" {
  var trip = Expedition.new(calm_seed)
  trip.march(96)
  name = trip.split(2)
  trip.get(name, trip.load_of(name))
  trip.wait(10)
  expect trip.party(name).status == :rescued
}

test "a party in the same camp sees a rescue" {
  var trip = Expedition.new(calm_seed)
  trip.march(96)
  name = trip.split(2)
  trip.get(name, trip.load_of(name))
  trip.wait(1)
  trip.march(0)
  trip.wait(9)
  expect trip.has_written(:leader, "The airplane came for Aldous's party.")
  expect trip.leader().knowledge.parties.get(name)?.status == :rescued
}

test "a party that's taken back and formed again carries on with its diary" {
  var trip = with_support_party()
  trip.join(:aldous)
  expect trip.leader().crew.people == 12 and trip.load_of(:aldous) == nothing
  expect trip.split(2) == :aldous and trip.has_written(:aldous, "a party of 4")
}

test "a join shares out strength by heads, whichever party is the stronger" {
  (ours, theirs, joined) = each((12, 2, 8), (2, 12, 5), (0, 2, 0))
  var trip = with_support_party()
  trip.party(:leader).crew.strength = ours
  trip.party(:aldous).crew.strength = theirs
  trip.join(:aldous)
  expect trip.leader().crew == Crew { people: 12, strength: joined }
}

test "a split leaves both parties as weak as they were" {
  var trip = Expedition.new(calm_seed)
  trip.set_diet(:half)
  trip.march(36)
  name = trip.split(4)
  expect trip.leader().crew == Crew { people: 8, strength: 9, diet: :half }
  expect trip.party(name).crew == Crew { people: 4, strength: 9, diet: :full }
}

// Aldous lays a depot at mile 42 while the leader waits at the hut.
fn with_advance_party(flags: Count) -> Expedition {
  var trip = Expedition.new(calm_seed)
  name = trip.split(4)
  if flags > 0 { trip.give(name, Supplies { flags }) }
  trip.tell(name, [:march(42), :bury(Supplies { food: 80, flags })])
  trip.wait(4)
  trip
}

test "the leader's march stops for a party coming the other way, and for a strange depot" {
  var trip = with_advance_party(1)
  trip.march(100)
  expect trip.leader().mile == trip.party(:aldous).mile and 12 < trip.leader().mile < 27
  expect trip.has_written(:leader, "Met Aldous's party: 4 people")
  expect trip.has_written(:aldous, "Met the Leader's party: 8 people")

  trip.march(100)
  expect trip.leader().mile == 42 and trip.leader().found == [1]
}

fn Expedition.knows_of_withdrawal(self, name: Name, taker: Name) -> Bool {
  @party(name).knowledge.withdrawals.any((_, withdrawal) => withdrawal.taker == taker)
}

test "the leader learns of a withdrawal only on reading the note" {
  var trip = with_support_party()
  trip.wait(10)
  trip.march(61)
  expect not trip.knows_of_withdrawal(:leader, :aldous)
  expect trip.leader().knowledge.depots.get(1)?.stock.food == 100

  trip.march(60)
  expect trip.has_written(:leader, "From the notes: Aldous's party took 16 food, 4 fuel at mile 60")
  expect trip.leader().knowledge.depots.get(1)?.stock.food == 84
}

test "a depot that isn't found gives up no note" {
  var trip = Expedition.new(calm_seed)
  trip.march(60)
  trip.bury(Supplies { food: 100, fuel: 25 })
  trip.march(96)
  _ = trip.split(4)
  trip.wait(35)
  trip.march(60)
  expect trip.stock_of(1).food < 100 and trip.leader().is_missing_a_depot()
  expect not trip.knows_of_withdrawal(:leader, :aldous)
}

test "news travels from a note to a second party, and from that party to the leader" {
  var trip = with_support_party()
  messenger = trip.split(2)
  trip.give(messenger, Supplies { food: 30, fuel: 15 })
  trip.tell(messenger, [:wait(2), :march(60), :march(96)])
  trip.wait(20)
  expect trip.leader().mile == 96 and trip.has_written(:leader, "Met Brandt's party")
  expect trip.has_written(:brandt, "From the notes: Aldous's party took")
  expect trip.has_written(:leader, "Heard that Aldous's party took 16 food")
}

test "a depot's newer position helps only a party that has heard of it" {
  var trip = Expedition.new(calm_seed)
  trip.march(24)
  trip.bury(Supplies { food: 20 })
  trip.march(36)
  trip.wait(26)
  scout = trip.split(2)
  trip.give(scout, Supplies { food: 20, fuel: 10 })
  is_told = each(false, true)
  trip.tell(scout, [:march(24), :fill_sleds, :march(if is_told { 36 } else { 0 })])
  trip.wait(6)
  trip.trek(24)
  expect trip.has_written(scout, "Found the depot")
  expect trip.leader().found.has(1) == is_told
}

test "two parties at one depot on one day can't both have the same rations" {
  var trip = Expedition.new(calm_seed)
  trip.bury(Supplies { food: 240, fuel: 60 })
  trip.march(60)
  trip.bury(Supplies { food: 20, fuel: 5, flags: 2 })
  trip.march(96)
  for _ in 0..2 {
    name = trip.split(4)
    trip.get(name, trip.load_of(name).minus(Supplies { food: 12, fuel: 3 }))
  }

  trip.wait(4)
  expect trip.has_written(:aldous, "Took 20 food, 5 fuel, and left 2 flags.")
  expect not trip.has_written(:brandt, "Took 2") and trip.knows_of_withdrawal(:brandt, :aldous)
}

test "the player can't tell that a distant party has emptied a depot, until reaching it" {
  var honest = with_support_party()
  honest.wait(1)
  var greedy = copy honest
  greedy.party(:aldous).orders = [:march(60), :fill_sleds]

  script = "wait 9/look/depots/parties/estimate/estimate aldous/join aldous/march 61/diary"
  for line in script.split('/') {
    expect game.answer(edit honest, line) == game.answer(edit greedy, line)
  }

  expect greedy.stock_of(1).food == 0
  expect game.answer(edit honest, "home") != game.answer(edit greedy, "home")
}

// The tests below play whole expeditions at random. Few places and names are used, so that parties
// and depots often coincide.
type Stage = Int where 0 <= it <= 5
type Few = Int where 1 <= it <= 8
type Helper = Name where it is :aldous | :brandt | :corrie
type Parcel { days: Stage, fuel: Stage, flags: Bool }

type Task =
  | march(Stage)
  | wait(Few)
  | bury(Parcel)
  | dig_up(Parcel)
  | fill_sleds
  | rations(crew.Diet)

type Move =
  | act(Task)
  | search
  | split(Few, List<Task>)
  | tell(Helper, List<Task>)
  | give(Helper, Parcel)
  | get(Helper, Parcel)
  | join(Helper)

fn Parcel.goods(self) -> Supplies {
  Supplies { food: 1 + 15 * @days, fuel: 4 * @fuel, flags: if @flags { 1 } else { 0 } }
}

fn Task.order(self) -> Order {
  match self {
    :march(stage) => :march(stage * 28)
    :wait(days) => :wait(days)
    :bury(parcel) => :bury(parcel.goods())
    :dig_up(parcel) => :dig_up(parcel.goods())
    :fill_sleds => :fill_sleds
    :rations(diet) => :rations(diet)
  }
}

fn Expedition.make(edit self, move: Move) {
  match move {
    :act(task) => @act(task.order())
    :search => @search(2)
    :split(people, tasks) => {
      name = @split(people)
      @tell(name, tasks.map(task => task.order()))
    }
    :tell(name, tasks) => @tell(name, tasks.map(task => task.order()))
    :give(name, parcel) => @give(name, parcel.goods())
    :get(name, parcel) => @get(name, parcel.goods())
    :join(name) => @join(name)
  }
}

fn Expedition.check_parties(self) {
  expect @parties.values().sum(party => if party.status == :joined { 0 } else { party.crew.people })
    == 12
  for name, party in @parties {
    load = @load_of(name)
    if party.status != :out {
      expect load == nothing
      continue
    }

    expect load.food + load.fuel <= 50 * party.crew.people
    own = party.knowledge.parties.get(name) else panic("a party knows itself")
    expect own.day == @day and own.mile == party.mile and own.load == load
    expect own.crew == party.crew and own.orders == party.orders
    _ = @forecast(name, party.orders)
  }
}

test "whatever the player does, everyone is accounted for and every diary is kept" (
  seed: Int,
  moves: List<Move>,
) {
  var trip = Expedition.new(seed)
  for move in moves {
    if trip.leader().status != :out { break }
    expect trip.outcome() is none
    before = copy trip
    trip.make(move) catch _ { expect trip == before }
    trip.check_parties()
  }

  if trip.leader().status == :out { trip.end_journey() }
  trip.check_parties()
  outcome = trip.outcome() else panic("someone is still out")
  expect trip.day <= 90 and outcome.accounts.carried == nothing
  for name, party in trip.parties {
    expect outcome.diary.filter(entry => entry.author == name) == party.diary
  }
}

// Follows a withdrawal through one day, from the parties' positions alone. At each end of the day,
// it spreads among all the parties and notes at a mile.
fn could_hear(morning: Expedition, evening: Expedition, listener: Name, stamp: Int) -> Bool {
  var miles = Set<Int>(), hearers = Set<Name>()
  for depot in morning.depots {
    if depot.note.withdrawals.has(stamp) { miles.add(depot.mile) }
  }

  var dawn_miles = copy miles
  for name, party in morning.parties {
    is_taker = evening.party(name).knowledge.withdrawals.get(stamp)?.taker == name
    if party.knowledge.withdrawals.has(stamp) or is_taker { dawn_miles.add(party.mile) }
  }

  for name, party in morning.parties {
    if dawn_miles.has(party.mile) { hearers.add(name) }
  }

  for depot in evening.depots {
    if dawn_miles.has(depot.mile) { miles.add(depot.mile) }
  }

  for name in hearers { miles.add(evening.party(name).mile) }
  miles.has(evening.party(listener).mile)
}

// Each day, whatever a party has newly heard must have been within reach at its morning camp or
// its evening one: in a depot's note, or with a party that was there too.
test "news of a withdrawal never crosses open ice" (seed: Int, plans: List<(Stage, List<Task>)>) {
  var trip = Expedition.new(seed)
  for (stage, tasks) in plans.first_items(4) {
    trip.make(:act(:march(stage))) catch _ {}
    if trip.leader().status != :out { break }
    trip.make(:act(:bury(Parcel { days: 3, fuel: 3, flags: true }))) catch _ {}
    trip.make(:split(2, tasks)) catch _ {}
  }

  while not trip.parties_out().is_empty() {
    morning = copy trip
    trip.pass_day(:march(if trip.day % 20 < 10 { 0 } else { 100 }))
    for name, party in trip.parties {
      for stamp, withdrawal in party.knowledge.withdrawals {
        if withdrawal.taker == name or morning.party(name).knowledge.withdrawals.has(stamp) {
          continue
        }

        expect could_hear(morning, trip, name, stamp)
      }
    }
  }
}

test "in fair weather, with well flagged depots, a party's estimate comes true" (
  people: Few,
  depot: Stage,
  beyond: Few,
  cut: Stage,
) {
  var trip = Expedition.new(calm_seed)
  trip.march(10 + depot * 12)
  trip.bury(Supplies { food: 40, flags: 5 })
  trip.march(trip.leader().mile + beyond * 6)
  name = trip.split(max(people, 2))
  trip.stores.lose(Supplies { food: cut * 40 }.up_to(trip.load_of(name)), :sleds(name))
  trip.update_camp()
  ahead = trip.ask_for_estimate(name)
  trip.end_journey()
  last = trip.party(name).diary.last() else panic("it has a diary")
  expect (ahead.end.status, ahead.end.day, ahead.end.mile)
    == (trip.party(name).status, last.day, last.mile)
}
