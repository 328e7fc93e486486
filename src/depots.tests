import ./helpers { calm_season }
import ./moves { Few, Stage, trek }

test "a depot without flags drifts out of sight, and has to be searched for" {
  var trip = back_after_a_month(0)
  expect trip.leader().mile == 24 and trip.has_written(:leader, "no sign of it")
  expect trip.dig_up(Supplies { food: 1 }) fails Refusal { .. }

  trip.search(10)
  drift = 30 * trip.ice.drift_per_day(24)
  expect trip.day - 32 <= drift.ceil_div(search.sweep_per_day) + 1
  trip.fill_sleds()
  expect trip.has_written(:leader, "Took 20 food, and left nothing.")
}

test "a well flagged depot is seen at once, however far it has drifted in a month" {
  trip = back_after_a_month(5)
  drift = 30 * trip.ice.drift_per_day(24)
  expect trip.day == 32 and trip.has_written(:leader, "Found the depot, {drift} yards off")
}

test "finding a depot fixes its position afresh" {
  var trip = back_after_a_month(0)
  trip.search(10)
  trip.march(30)
  trip.march(24)
  drift = 2 * trip.ice.drift_per_day(24)
  expect trip.has_written(:leader, "Found the depot, {drift} yards off")
  expect trip.leader().found == [1] and trip.leader().days_searched == 0
}

// On the Barrier or the Glacier, and near enough that the rations outlast the search.
type Site = Int where 1 <= it <= 135
type Absence = Int where 1 <= it <= 14

// Lays a depot, spends some days a mile beyond it, and comes back. Returns the day it was last
// seen.
fn Expedition.lay_and_return(edit self, site: Site, flags: Count, absence: Absence) -> Int {
  trek(edit self, site)
  @bury(Supplies { food: 1, flags })
  trek(edit self, site + 1)
  seen_on = @day - 1  // A blizzard may have kept the party beside the depot.
  @wait(absence)
  trek(edit self, site)
  seen_on
}

// The rule as the game's help gives it.
fn day_of_finding(ice: Ice, site: Site, flags: Int, seen_on: Int, back_on: Int) -> Int {
  var day = back_on, swept = 0
  loop {
    weather = ice.weather(day, if site < 120 { :barrier } else { :glacier })
    if day > back_on and weather != :blizzard { swept += 500 }
    sight = (250 + 350 * flags) / match weather {
      :clear => 1
      :haze => 2
      :blizzard => 4
    }

    if (day - seen_on) * ice.drift_per_day(site) <= sight + swept { return day }
    day += 1
  }
}

fn check_search(seed: Int, site: Site, absence: Absence) {
  var with_fewer_flags = route.last_day
  for flags in 0..=2 {
    var trip = Expedition.new(seed)
    seen_on = trip.lay_and_return(site, flags, absence)
    back_on = trip.day

    // Other news stops a search too, so it may have to be ordered again.
    for _ in 0..3 {
      if trip.leader().found.is_empty() { _ = trip.reply_to("search 30") }
    }

    expect trip.leader().found == [1] and trip.day <= with_fewer_flags
    expect trip.day == day_of_finding(trip.ice, site, flags, seen_on, back_on)
    with_fewer_flags = trip.day
  }
}

test "a search ends on the day that the help says, and never later for another flag" (
  seed: Int,
  site: Site,
  absence: Absence,
) {
  check_search(seed, site, absence)
}

test "a search that the last of the food interrupts still ends on the day that the help says" {
  check_search(21, 135, 14)
}

test "a search goes on from day to day, and starts afresh at another camp" {
  var trip = Expedition.new(calm_season)
  trip.march(12)
  trip.search(1)
  trip.search(2)
  expect trip.leader().days_searched == 3
  trip.march(13)
  expect trip.leader().days_searched == 0
}

test "a day of searching restores no strength" {
  var trip = Expedition.new(calm_season)
  trip.set_diet(:half)
  trip.march(24)
  trip.set_diet(:full)
  trip.search(1)
  expect trip.leader().crew.strength == 10
  trip.wait(1)
  expect trip.leader().crew.strength == 11
}

test "burying beside a depot that wasn't found lays a second one, and both can be drawn on" {
  var trip = back_after_a_month(0)
  trip.bury(Supplies { food: 5 })
  trip.search(10)
  trip.dig_up(Supplies { food: 24 })
  expect trip.depots.size == 3 and trip.stock_within_reach(:leader) == Supplies { food: 1 }
}

test "buried fuel leaks, and the records don't know until it's counted" {
  var trip = Expedition.new(calm_season)
  trip.march(12)
  trip.bury(Supplies { fuel: 100 })
  trip.march(0)
  trip.wait(60)
  leaked = trip.stores.lost.fuel
  expect leaked > 0 and trip.stock_of(1).fuel == 100 - leaked
  expect trip.leader().knowledge.depots.get(1)?.stock == Supplies { fuel: 100 }
}

test "food and flags that two parties bury in one camp go into one depot" {
  var trip = Expedition.new(calm_season)
  for goods in [Supplies { food: 80 }, Supplies { flags: 3 }] {
    name = trip.split(4)
    trip.give(name, Supplies { flags: 3 })
    trip.tell(name, [:march(48), :bury(goods)])
  }

  trip.wait(5)
  expect trip.depots.size == 2 and trip.stock_of(1) == Supplies { food: 80, flags: 3 }
}

type Chore { is_burying: Bool, food: Few }

// They're the first to camp there, and have food and room enough for all their chores.
test "parties in one camp work in turn on one stock" (seed: Int, rotas: List<List<Chore>>) {
  var trip = Expedition.new(seed)
  trek(edit trip, 108)
  var stock = 0
  for rota in rotas.first_items(3) {
    name = trip.split(2)
    trip.stores.lose(trip.load_of(name), :sleds(name))
    trip.stores.move(Supplies { food: 56, fuel: 12 }, :depot(hut), :sleds(name))
    var chores = List<Order>()
    for chore in rota.first_items(4) {
      goods = Supplies { food: chore.food }
      chores.push(if chore.is_burying { :bury(goods) } else { :dig_up(goods) })
      stock = if chore.is_burying { stock + chore.food } else { max(stock - chore.food, 0) }
    }

    trip.tell(name, chores)
  }

  trip.wait(1)
  expect trip.depots.size <= 2 and trip.stock_of(1).food == stock
}

// Aldous lays a depot at mile 42 while the leader waits at the hut.
fn with_advance_party(flags: Count) -> Expedition {
  var trip = Expedition.new(calm_season)
  name = trip.split(4)
  if flags > 0 { trip.give(name, Supplies { flags }) }
  trip.tell(name, [:march(42), :bury(Supplies { food: 80, flags })])
  trip.wait(4)
  trip
}

test "the leader's march stops for a party coming the other way, and for a strange depot" {
  var trip = with_advance_party(1)
  trip.march(100)
  expect trip.leader().mile == trip.party(:aldous).mile and 12 < trip.leader().mile < 27
  expect trip.has_written(:leader, "Met Aldous's party: 4 people")
  expect trip.has_written(:aldous, "Met the Leader's party: 8 people")

  trip.march(100)
  expect trip.leader().mile == 42 and trip.leader().found == [1]
}

test "a flag stops a march at a depot that the party would have passed unseen" {
  flags = each(0, 3)
  var trip = Expedition.new(calm_season)
  name = trip.split(4)
  trip.give(name, Supplies { flags: 3 })
  trip.tell(name, [:march(42), :bury(Supplies { food: 80, flags }), :march(200)])
  trip.wait(30)
  trip.march(60)
  expect trip.leader().mile == if flags > 0 { 42 } else { 60 }
}

type Work = bury_food | bury_fuel | bury_flag | take_all | wait(Few)

// What has become of a depot, as far as the rule for halting goes.
type History { flags: Count, is_refilled: Bool = false }

// The party is at depot 1. Nobody eats or moves in the days that it waits.
fn Expedition.work_at_depot(edit self, name: Name, jobs: [Work], edit history: History) {
  for job in jobs.first_items(3) {
    match job {
      :bury_food => @deposit(name, Supplies { food: 1 })
      :bury_fuel => @deposit(name, Supplies { fuel: 1 })
      :bury_flag => @deposit(name, Supplies { flags: 1 })
      :take_all => @withdraw(name, Supplies { ..@stock_of(1), flags: 0 })
      :wait(days) => @day += days
    }

    if job is :bury_food | :bury_fuel { history.is_refilled = true }
    if job == :bury_flag { history.flags += 1 }
    @update_camp(name)
  }
}

type Crossing = Site where it > 3

// One party lays a depot, and may go and tell the other that it's empty. It does more work there
// and is gone. Later the other's march, from three miles off, takes it across the place.
test "a depot not believed to hold rations halts a march just if it's in sight, and new or refilled" (
  seed: Int,
  site: Crossing,
  flags: Stage,
  heard_of: List<Work>?,
  unheard_of: List<Work>,
  absence: Absence,
) {
  (marcher, worker) = each((Name.leader, Name.aldous), (Name.aldous, Name.leader))
  (from, to) = each((site - 3, site + 3), (site + 3, site - 3))
  var trip = Expedition.new(seed), history = History { flags: flags / 2 }
  trek(edit trip, site)
  _ = trip.split(6)
  trip.tell(:aldous, [:march(to)])
  if worker == :aldous { trip.give(worker, Supplies { flags: 10 }) }
  trip.put(marcher, from)
  trip.deposit(worker, Supplies { food: 1, flags: history.flags })
  var fixed_on = trip.day
  if heard_of is some(jobs) {
    trip.work_at_depot(worker, jobs, edit history)
    trip.work_at_depot(worker, [:take_all], edit history)
    for mile in [from, site] { trip.put(worker, mile) }
    fixed_on = trip.day
    history.is_refilled = false
  }

  trip.work_at_depot(worker, unheard_of, edit history)
  trip.fly_out(worker, "")
  trip.day += absence
  while trip.party(marcher).mile == from { trip.pass_day(:march(to)) }

  is_in_sight = day_of_finding(trip.ice, site, history.flags, fixed_on, trip.day) == trip.day
  halts = is_in_sight and (heard_of is none or history.is_refilled)
  expect trip.party(marcher).mile == if halts { site } else { to }
  expect trip.party(marcher).found.has(1) == halts
}
