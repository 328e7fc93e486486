import ./helpers { calm_season }
import ./moves { BarrierMile, Few, Ground, Parcel, Stage, Task, trek }

test "a new party takes what the rest can't haul" {
  var trip = Expedition.new(calm_season)
  name = trip.split(5)
  expect trip.load().rations() == 350 and trip.load_of(name).rations() == 250
}

test "no party is left with fewer than two" {
  var trip = Expedition.new(calm_season)
  expect trip.split(each(-1, 0, 1, 11, 12, Int.max_value())) fails Refusal { .. }
  for _ in 0..5 { _ = trip.split(2) }
  expect trip.split(2) fails Refusal { .. }
}

test "a split leaves both parties as weak as they were" {
  var trip = Expedition.new(calm_season)
  trip.set_diet(:half)
  trip.march(36)
  name = trip.split(4)
  expect trip.leader().crew == Crew { people: 8, strength: 9, diet: :half }
  expect trip.party(name).crew == Crew { people: 4, strength: 9, diet: :full }
}

test "choosing the usual share makes the usual split" (seed: Int, ground: Ground, people: Few) {
  var usual = ground.expedition(seed)
  usual.set_diet(:half)
  usual.wait(1)
  var chosen = copy usual
  name = usual.split(max(people, 2))
  expect chosen.split(max(people, 2), usual.load_of(name)) == name and chosen == usual
}

test "a party that's taken back and formed again carries on with its diary" {
  var trip = with_support_party()
  trip.join(:aldous)
  expect trip.leader().crew.people == 12 and trip.load_of(:aldous) == nothing
  expect trip.split(2) == :aldous and trip.has_written(:aldous, "a party of 4")
}

test "a join shares out strength by heads, whichever party is the stronger" {
  (ours, theirs, joined) = each((12, 2, 8), (2, 12, 5), (0, 2, 0))
  var trip = with_support_party()
  trip.party(:leader).crew.strength = ours
  trip.party(:aldous).crew.strength = theirs
  trip.join(:aldous)
  expect trip.leader().crew == Crew { people: 12, strength: joined }
}

test "a support party walks home, and eats from the depot on its way" {
  var trip = with_support_party()
  expect trip.load_of(:aldous) == Supplies { food: 20, fuel: 5 }
  trip.wait(8)
  expect trip.party(:aldous).status == :home and trip.load_of(:aldous) == nothing
  expect trip.stock_of(1).food == 84
}

test "orders can't reach a party that has left" {
  var trip = with_support_party()
  trip.wait(1)
  expect trip.tell(:aldous, []) fails Refusal { reason: "Aldous's party isn't in this camp." }
  expect trip.join(:dahl) fails Refusal { reason: "Dahl's party isn't in this camp." }
}

test "a party lays a depot as it was told, even after the leader has gone home" {
  var trip = Expedition.new(calm_season)
  name = trip.split(4)
  trip.tell(name, [:march(48), :bury(Supplies { food: 80 })])
  trip.go_home()
  expect trip.depots[1].mile == 48 and trip.stock_of(1) == Supplies { food: 80 }
  expect trip.outcome()?.rescued == 0
}

test "a party that has come home can be sent out again" {
  var trip = Expedition.new(calm_season)
  name = trip.split(4)
  trip.wait(1)
  expect trip.party(name).status == :home
  trip.tell(name, [:fill_sleds, :march(24)])
  trip.wait(2)
  expect trip.party(name).mile == 24
}

type Larder = Int where 0 <= it <= 60

// A party that's told to eat half rations, at the hut or on the Barrier.
data LeanParty { people: Few, strength: crew.Strength, camp: BarrierMile?, food: Larder, fuel: Few }

// The party is Aldous's, and it's the only one out. There's food under ten flags at mile 28.
fn LeanParty.send_out(self, seed: Int, then: [Order]) -> Expedition {
  var trip = Expedition.new(seed)
  trek(edit trip, 28)
  trip.bury(Supplies { food: 40, flags: 10 })
  trek(edit trip, @camp else 0)
  name = trip.split(max(@people, 2))
  trip.party(name).crew.strength = @strength
  trip.stores.lose(trip.load_of(name), :sleds(name))
  trip.stores.move(Supplies { food: @food, fuel: 4 * @fuel }, :depot(hut), :sleds(name))
  trip.tell(name, [Order.rations(:half)] + then)
  trip.call_in(:leader, "")
  trip
}

// As things stand once the support parties have done their morning's work.
fn Expedition.at_the_start_of_the_day(self) -> Expedition {
  var morning = copy self
  _ = morning.break_camp(:rest)
  morning
}

test "no support party starts a day on the ice weak and on half rations, with a full day's food" (
  seed: Int,
  lean: LeanParty,
  tasks: List<Task>,
) {
  var trip = lean.send_out(seed, tasks.first_items(4).map(task => task.order(:north)))
  while trip.party(:aldous).status == :out {
    morning = trip.at_the_start_of_the_day()
    party = morning.party(:aldous)
    has_a_days_food = morning.load_of(:aldous).food >= party.crew.people
    if party.mile > 0 and party.crew.strength <= 5 and has_a_days_food {
      expect party.crew.diet == :full
    }

    trip.pass_day(:rest)
  }
}

test "no support party is flown out in mid-season with a day's rations on its sleds" (
  seed: Int,
  lean: LeanParty,
  tasks: List<Task>,
) {
  var trip = lean.send_out(seed, tasks.first_items(4).map(task => task.order(:north)))
  well_fed = Crew { people: trip.party(:aldous).crew.people }
  while trip.party(:aldous).status == :out {
    load = trip.at_the_start_of_the_day().load_of(:aldous)
    trip.pass_day(:rest)
    if trip.party(:aldous).status == :rescued and trip.day < route.last_day {
      expect well_fed.days_on(load) == 0
    }
  }
}

test "in fair weather, a party on half rations does what its estimate and the leader's expect" (
  lean: LeanParty,
  legs: List<(BarrierMile, Few)>,
) {
  errand = legs.first_items(2).flat_map(((mile, days)) => [Order.march(mile), :wait(days)])
  var trip = lean.send_out(calm_season, errand)
  foretold = trip.forecast(:aldous, trip.party(:aldous).orders).end
  allowed = trip.forecast(:leader, []).expected_withdrawals
  trip.wait_for_the_others()

  known = trip.party(:aldous).knowledge
  end = known.own_report(:aldous)
  expect (foretold.status, foretold.day, foretold.mile, foretold.crew)
    == (end.status, end.day, end.mile, end.crew)
  expect allowed == known.withdrawals.values().filter(withdrawal => withdrawal.mile > 0)
}

// Returns what Aldous's four write in a day, at strength 5 and beside the depot.
fn weak_partys_day(food: Larder, then: [Order]) -> List<Text> {
  lean = LeanParty { people: 4, strength: 5, camp: 28, food, fuel: 2 }
  var trip = lean.send_out(calm_season, then)
  entries_seen = trip.party(:aldous).diary.size
  trip.pass_day(:rest)
  trip.party(:aldous).diary[entries_seen..].map(entry => entry.text)
}

test "a weak party's order for half rations is carried out and undone at once, each time" {
  undone: List<Text> = [
    "On half rations from today.",
    "Too weak for half rations. On full rations from today.",
  ]

  expect weak_partys_day(60, [:rations(:half), :wait(1)]) == undone + undone
}

test "a weak party that gets its food from a depot draws once, for full rations" {
  expect weak_partys_day(0, []) == [
    "On half rations from today.",
    "Took 16 food, and left 24 food, 10 flags.",
    "Too weak for half rations. On full rations from today.",
  ]
}

// Lays well flagged depots at these stages, and a full one at mile 110, where the leader stays.
fn with_depots_on_the_barrier(near: [(Stage, Parcel)]) -> Expedition {
  var trip = Expedition.new(calm_season)
  for (stage, parcel) in near.sorted_by(((stage, _)) => stage) {
    trek(edit trip, 25 + 14 * stage)
    trip.bury(Supplies { ..parcel.goods(), flags: 3 })
  }

  trek(edit trip, 110)
  trip.bury(Supplies { food: 120, fuel: 40, flags: 3 })
  trip
}

type Handful = Int where 2 <= it <= 3
data Homegoer { people: Handful, days_carried: Stage }

fn Expedition.send_home(edit self, party: Homegoer) -> Name {
  name = @split(party.people)
  goods = @party(name).crew.top_up(nothing, @stock_of(hut), party.days_carried)
  @stores.lose(@load_of(name), :sleds(name))
  @stores.move(goods, :depot(hut), :sleds(name))
  @update_camp(name)
  name
}

test "a party draws what its estimate says, whoever is expected at the depots ahead" (
  near: List<(Stage, Parcel)>,
  parties: List<Homegoer>,
) {
  var trip = with_depots_on_the_barrier(near.first_items(2))
  for party in parties.first_items(3) {
    name = trip.send_home(party)
    foretold = trip.ask_for_estimate(name).stops.first_where(stop => stop.mile == 110)
    load = trip.load_of(name)
    expect trip.at_the_start_of_the_day().load_of(name) == load.plus(foretold?.taken else nothing)
    trip.wait(1)
  }
}

test "in fair weather, no party that sets out from a full depot is flown out for following another" (
  near: (Stage, Parcel),
  first: Homegoer,
  second: Homegoer,
  days_apart: Few,
) {
  var trip = with_depots_on_the_barrier([near])
  _ = trip.send_home(first)
  trip.wait(days_apart)
  name = trip.send_home(second)
  trip.end_journey()
  expect trip.party(name).status == :home
}

test "nothing that's buried after a party has left changes what's allowed for it" (
  near: List<(Stage, Parcel)>,
  camp: Stage,
  there_before: Parcel?,
  party: Homegoer,
  days_later: Few,
  buried: Parcel,
) {
  var trip = with_depots_on_the_barrier(near.first_items(2))
  trek(edit trip, 114 + camp)
  if there_before is some(parcel) { trip.bury(parcel.goods().up_to(trip.load())) }
  _ = trip.send_home(party)
  trip.wait(days_later)
  allowed = trip.forecast(:leader, []).expected_withdrawals
  trip.stores.move(trip.load(), :sleds(:leader), :depot(hut))
  goods = buried.goods().up_to(trip.stock_of(hut))  // The flags may all be in use.
  trip.stores.move(goods, :depot(hut), :sleds(:leader))
  trip.bury(goods)
  expect trip.forecast(:leader, []).expected_withdrawals == allowed
}

test "in fair weather, a party that sets out from a full depot never goes short, on any diet" (
  near: List<(Stage, Parcel)>,
  party: Homegoer,
) {
  var trip = with_depots_on_the_barrier(near.first_items(2))
  name = trip.send_home(party)
  trip.party(name).crew.strength = each(0..=12)
  trip.tell(name, [:rations(each(crew.Diet.all))])
  trip.end_journey()
  expect trip.party(name).status == :home and not trip.has_written(name, "Strength down")
}

type NearTheHut = Int where 1 <= it <= 18

// Two people who are short of fuel, beside a depot that has drifted out of sight. There may be
// another on their way, whose food Brandt's party may be expected to take.
data Straggler {
  mile: NearTheHut,
  strength: crew.Strength,
  food: Larder,
  other_depot: NearTheHut?,
  is_behind_brandt: Bool,
}

// The party is Aldous's, and the leader is off the ice.
fn Straggler.expedition(self) -> Expedition {
  var trip = Expedition.new(calm_season)
  for mile in [@other_depot else @mile, @mile] {
    trip.put(:leader, mile)
    trip.bury(Supplies { food: 1 })
  }

  trip.put(:leader, 30)
  for _ in 0..if @is_behind_brandt { 2 } else { 1 } {
    _ = trip.send_home(Homegoer { people: 2, days_carried: 0 })
  }

  trip.fly_out(:leader, "")
  trip.party(:aldous).crew.strength = @strength
  trip.stores.move(Supplies { food: @food, fuel: 1 }, :depot(hut), :sleds(:aldous))
  trip.day += 40
  trip.put(:aldous, @mile)
  trip
}

test "a party that's short searches unasked just when the day's march wouldn't end at the hut" (
  party: Straggler,
  first_to: NearTheHut?,
) {
  to = min(first_to else 0, party.mile - 1)
  var trip = party.expedition()
  trip.party(:aldous).orders = [:march(to)]
  var marching = copy trip
  would_be_home = marching.days_march(:aldous, :march(to)) == 0
  expect trip.follow_orders(:aldous) == if would_be_home { :march(0) } else { :search }
}

test "an order to take goods makes a party search, however near the hut it is" (party: Straggler) {
  var trip = party.expedition()
  trip.party(:aldous).orders = [each(Order.fill_sleds, Order.dig_up(Supplies { food: 1 }))]
  expect trip.follow_orders(:aldous) == :search
}
