import ./helpers { calm_season }
import ./moves { Few, Ground, Move, Stage, trek }
import ./round_trip { Day, Journey }

type Leg { to: Mile, diet: crew.Diet, days: Few }

// This ties the proof in round_trip.stet to the game.
test "a lone party does no better than the journey that's proved to fall short" (
  seed: Int,
  legs: List<Leg>,
) {
  var trip = Expedition.new(seed)
  var journey = Journey { crew: trip.leader().crew, load: trip.load() }
  for leg in legs {
    for _ in 0..leg.days {
      if trip.leader().status != :out { return }
      trip.set_diet(leg.diet)
      eaten_before = trip.stores.eaten
      trip.pass_day(if leg.to == trip.leader().mile { :rest } else { :march(leg.to) })
      meal = trip.stores.eaten.minus(eaten_before)
      journey.spend(Day { diet: leg.diet, to: trip.leader().mile, offered: meal })
      expect journey.mile == trip.leader().mile and journey.crew == trip.leader().crew
      expect journey.load.covers(trip.load())
    }
  }
}

test "a party that has come home weak is fit after a month there" {
  var trip = Expedition.new(calm_season)
  name = trip.split(4)
  trip.party(name).crew.strength = 2
  trip.tell(name, [:march(60)])
  trip.wait(30)
  expect trip.party(name).mile == 0 and trip.party(name).crew.strength == 3
  trip.wait(30)
  trip.join(name)
  expect trip.leader().crew == Crew { people: 12, strength: 12 }
}

test "each night at the hut restores a point of strength to everyone who's there" (
  seed: Int,
  moves: List<Move>,
  strength: crew.Strength,
) {
  var trip = Ground.north.play(seed, moves)
  for name in trip.parties.keys() {
    trip.party(name).crew = Crew { people: trip.party(name).crew.people, strength }
  }

  for _ in 0..3 {
    morning = copy trip
    trip.pass_day(:rest)
    for name, party in trip.parties {
      if party.mile == 0 and party.status != :joined {
        expect party.crew.strength == min(morning.party(name).crew.strength + 1, 12)
      }
    }
  }
}

test "the airplane comes on the fourth night without strength" {
  var trip = Expedition.new(calm_season)
  trip.march(12)
  trip.bury(trip.load())
  trip.wait(10)
  expect trip.day == 4 and trip.leader().crew.strength == 0
  trip.wait(10)
  expect trip.day == 7 and trip.leader().status == :rescued
}

test "what's on the sleds is lost when a party is flown out" {
  var trip = Expedition.new(calm_season)
  trip.march(12)
  trip.end_journey()
  expect trip.outcome()?.accounts.lost == Supplies { food: 468, fuel: 117, flags: 10 }
}

test "a starving party recovers if it reaches a depot" {
  var trip = with_support_party()
  trip.get(:aldous, trip.load_of(:aldous))
  trip.wait(14)
  expect trip.has_written(:aldous, "Too weak to haul") and trip.party(:aldous).status == :home
}

test "a starving party with no depot in reach is rescued" {
  var trip = Expedition.new(calm_season)
  trip.march(96)
  name = trip.split(2)
  trip.get(name, trip.load_of(name))
  trip.wait(10)
  expect trip.party(name).status == :rescued
}

test "a party in the same camp sees a rescue" {
  var trip = Expedition.new(calm_season)
  trip.march(96)
  name = trip.split(2)
  trip.get(name, trip.load_of(name))
  trip.wait(1)
  trip.march(0)
  trip.wait(9)
  expect trip.has_written(:leader, "The airplane came for Aldous's party.")
  expect trip.leader().knowledge.parties.get(name)?.status == :rescued
}

test "a support party's arrival at the Pole doesn't count as the leader's" {
  var trip = Expedition.new(calm_season)
  name = trip.split(4)
  trip.tell(name, [:march(route.pole)])
  trip.go_home()
  expect trip.has_written(name, "THE POLE. 4 of us")
  expect trip.outcome() is some(Outcome { pole_visit: none, rescued: 4, .. })
}

test "the leader's first arrival at the Pole is the one that counts" {
  var trip = Expedition.new(calm_season)
  trek(edit trip, route.pole)
  first = PoleVisit { day: trip.day, people: 12 }
  _ = trip.split(2)
  trek(edit trip, route.pole - 1)
  trek(edit trip, route.pole)
  expect trip.leader().mile == route.pole and trip.day > first.day
  trip.end_journey()
  expect trip.outcome()?.pole_visit == first and trip.outcome()?.rescued == 12
}

type NearThePole = Int where route.pole - 20 <= it <= route.pole

// Two people who make for the Pole and wait there. Without food, they're soon flown out.
data Contender { mile: NearThePole, wait: Few?, strength: crew.Strength, has_food: Bool }

test "the verdict counts everyone at the Pole on the evening when the leader first gets there" (
  seed: Int,
  contenders: List<Contender>,
  start: NearThePole,
  delay: Stage,
) {
  var trip = Expedition.new(seed)
  for contender in contenders.first_items(5) {
    name = trip.split(2)
    trip.tell(name, [:march(route.pole)])
    if contender.wait is some(days) { trip.party(name).orders.push(:wait(days)) }
    if not contender.has_food { trip.stores.lose(trip.load_of(name), :sleds(name)) }
    trip.party(name).crew.strength = contender.strength
    trip.put(name, contender.mile)
  }

  trip.put(:leader, start - 1)
  for _ in 0..delay { trip.pass_day(:rest) }
  var still_out = List<Name>()
  while trip.leader().mile != route.pole {
    expect trip.pole_visit is none
    still_out = trip.parties_out()
    trip.pass_day(:march(route.pole))
  }

  there = still_out.filter(name => trip.party(name).mile == route.pole)
  visit = PoleVisit { day: trip.day, people: there.sum(name => trip.party(name).crew.people) }
  trip.wait(3)  // Others may come, or go.
  trip.end_journey()
  expect trip.outcome()?.pole_visit == visit
}

test "a party at the Pole counts if the airplane comes that night, and not if it has been" {
  (days_late, people) = each((3, 12), (4, 10))
  var trip = Expedition.new(calm_season)
  name = trip.split(2)
  trip.stores.lose(trip.load_of(name), :sleds(name))
  trip.party(name).crew.strength = 0
  trip.put(name, route.pole)
  trip.put(:leader, route.pole - 1)
  trip.wait(days_late)
  trip.march(route.pole)
  expect trip.party(name).status == :rescued
  expect trip.pole_visit == PoleVisit { day: days_late + 1, people }
}
