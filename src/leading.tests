fn Expedition.check_parties(self) {
  expect @parties.values().sum(party => if party.status == :joined { 0 } else { party.crew.people })
    == 12
  for name, party in @parties {
    load = @load_of(name)
    if party.status != :out {
      expect load == nothing
      continue
    }

    expect load.food + load.fuel <= 50 * party.crew.people
    own = party.knowledge.parties.get(name) else panic("a party knows itself")
    expect own.day == @day and own.mile == party.mile and own.load == load
    expect own.crew == party.crew and own.orders == party.orders
    _ = @forecast(name, party.orders)
  }
}

test "whatever the player does, everyone is accounted for and every diary is kept" (
  seed: Int,
  ground: Ground,
  moves: List<Move>,
) {
  var trip = ground.expedition(seed)
  for move in moves {
    if trip.leader().status != :out { break }
    expect trip.outcome() is none
    before = copy trip
    trip.make(move, ground) catch _ { expect trip == before }
    trip.check_parties()
    for name, party in before.parties {
      expect trip.party(name).diary.first_items(party.diary.size) == party.diary
    }
  }

  if trip.leader().status == :out { trip.end_journey() }
  trip.check_parties()
  outcome = trip.outcome() else panic("someone is still out")
  expect trip.day <= 90 and outcome.accounts.carried == nothing
  for name, party in trip.parties {
    expect outcome.diary.filter(entry => entry.author == name) == party.diary
  }

  // The verdict agrees with the diaries.
  arrival = trip.leader().diary.first_where(entry => entry.mile == route.pole)
  expect outcome.pole_visit?.day == arrival?.day
  flown_out = trip.parties.values().filter(party => trip.has_written(party.name, "Flown out"))
  expect outcome.rescued == flown_out.sum(party => party.crew.people)
}

test "in fair weather, with well flagged depots, a party's estimate comes true" (
  people: Few,
  depot: Stage,
  beyond: Few,
  cut: Stage,
) {
  var trip = Expedition.new(calm_seed)
  trip.march(10 + depot * 12)
  trip.bury(Supplies { food: 40, flags: 5 })
  trip.march(trip.leader().mile + beyond * 6)
  name = trip.split(max(people, 2))
  trip.stores.lose(Supplies { food: cut * 40 }.up_to(trip.load_of(name)), :sleds(name))
  trip.update_camp(:leader)
  ahead = trip.ask_for_estimate(name)
  trip.end_journey()
  last = trip.party(name).diary.last() else panic("it has a diary")
  expect (ahead.end.status, ahead.end.day, ahead.end.mile)
    == (trip.party(name).status, last.day, last.mile)
}

// Work in camp takes no luck, so a party can foresee it exactly. It comes back here later, when
// the Glacier has moved the depot.
test "a party's estimate is the same before and after its morning's work" (
  seed: Int,
  flags: Stage,
  tasks: List<Task>,
  absence: Few,
) {
  var trip = Expedition.new(seed)
  trip.trek(130)
  trip.bury(Supplies { food: 20, fuel: 5, flags })
  name = trip.split(6)
  trip.give(name, Supplies { flags: 3 })
  and_back: List<Order> = [:march(140), :wait(absence), :march(130), :fill_sleds]
  trip.tell(name, tasks.first_items(4).map(task => task.order(:middle)) + and_back)

  before = trip.ask_for_estimate(name).end
  _ = trip.break_camp(:rest)
  after = trip.ask_for_estimate(name).end
  expect Report { ..before, stamp: after.stamp } == after
}

// Plays the party's journey out, and returns each camp where it takes something, and when it came.
// An estimate assumes no leaks, so those of the one depot are made good from the hut.
fn Expedition.camps_drawn_on(edit self, name: Name) -> List<(Int, Mile, Supplies)> {
  var camps = List<(Int, Mile, Supplies)>(), arrived_on = @day, taken = nothing
  var stock = @party(name).knowledge.depots.get(1)?.stock else panic("it knows of the depot")
  while @party(name).status == :out {
    @stores.move(stock.minus(@stock_of(1)), :depot(hut), :depot(1))
    morning = copy @party(name)
    @pass_day(:rest)
    for withdrawal in morning.knowledge.unknown_withdrawals(@party(name).knowledge) {
      taken = taken.plus(withdrawal.goods)
      stock = stock.minus(withdrawal.goods)
    }

    if @party(name).mile == morning.mile and @party(name).status == :out { continue }
    if taken != nothing { camps.push((arrived_on, morning.mile, taken)) }
    arrived_on = @day
    taken = nothing
  }

  camps
}

fn check_draws_against_estimate(depot: Stage, days_carried: Few, miles: [BarrierMile]) {
  var trip = Expedition.new(calm_seed)
  trip.march(10 + depot * 12)
  trip.bury(Supplies { food: 40, fuel: 10, flags: 10 })
  trip.march(5)
  name = trip.split(4)
  trip.stores.lose(trip.load_of(name), :sleds(name))
  trip.give(name, Supplies { food: 4 * days_carried, fuel: days_carried })
  trip.tell(name, miles.first_items(4).map(mile => Order.march(mile)))
  draws = trip.ask_for_estimate(name).stops.filter(stop => stop.taken != nothing)
  trip.fly_out(:leader, "")
  expect draws.map(stop => (stop.day, stop.mile, stop.taken)) == trip.camps_drawn_on(name)
}

test "in fair weather, a party takes what its estimate says, where and when it says" (
  depot: Stage,
  days_carried: Few,
  miles: List<BarrierMile>,
) {
  check_draws_against_estimate(depot, days_carried, miles)
}

test "so does a party that comes back for the last of a depot" {
  check_draws_against_estimate(3, 3, [46, 1, 46])
}
