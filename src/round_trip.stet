// The proof that one load can't take a party to the Pole and back. The game doesn't run this code.
import ./crew { Crew, Diet }
import ./route { Mile }
import ./supplies { Supplies, nothing }

// The party marches toward `to`, or rests if it's there. It may hold some of its load back from
// the meal, as it could by burying that for the night.
pub data Day { diet: Diet, to: Mile, offered: Supplies }

// A party that nobody supplies. It has no blizzards or crevasses, and always goes at the light
// pace.
pub data Journey { crew: Crew, load: Supplies, mile: Mile = 0, has_seen_pole: Bool = false }

pub fn makes_round_trip(party: Crew, load: Supplies, days: [Day]) -> Bool {
  spec is_one_load = load.food + load.fuel <= party.capacity()
  claim if is_one_load { not result }

  var journey = Journey { crew: party, load }
  for day in days {
    invariant if is_one_load { journey.falls_short() }

    journey.spend(day)
    if journey.has_seen_pole and journey.mile == 0 { return true }
  }

  false
}

pub fn Journey.spend(edit self, day: Day) {
  claim if (old self).falls_short() { @falls_short() } by { cases @crew.people }

  from = @mile
  @crew.diet = day.diet
  @mile = route.advance(from, day.to, @crew.pace(route.region_ahead(from, day.to), nothing))
  if @mile == route.pole { @has_seen_pole = true }
  if @mile == 0 { return @crew.live_on_seal() }
  @load = @load.minus(@crew.dine(@load.up_to(day.offered), @mile == from))
}

// Time is counted in ticks, so that a mile takes a whole number of them at 15, 11 or 13 a day.
const day_ticks = 15 * 11 * 13

// A march keeps the pace that it began with, so a quick one can reach 14 miles up the Glacier from
// below, or 12 miles down it from above.
spec fn ticks_from_hut(mile: Int) -> Int {
  11 * 13 * min(mile, 134)
    + 15 * 13 * (max(134, min(mile, 188)) - 134)
    + 15 * 11 * max(mile - 188, 0)
}

// In quarter rations, of which a day's march costs each person 5. Going hungry saves at most 2 for
// each point of strength, or all 5 for the last point.
spec fn Journey.reserves(self) -> Int {
  4 * (@load.food + @load.fuel)
    + if @crew.strength == 0 { 0 } else { @crew.people * (3 + 2 * @crew.strength) }
}

// The last day is free, since it ends at the hut.
spec fn Journey.falls_short(self) -> Bool {
  to_go = if @has_seen_pole {
    ticks_from_hut(@mile)
  } else {
    2 * ticks_from_hut(route.pole) - ticks_from_hut(@mile)
  }

  @load.food + @load.fuel <= @crew.people * crew.rations_per_sled
    and day_ticks * @reserves() < 5 * @crew.people * (to_go - day_ticks)
}

test "the journey can be made with more than the sleds hold" {
  meal = Supplies { food: 4, fuel: 1 }
  days = List.filled_by(52, day => Day {
    diet: :full,
    to: if day < 26 { route.pole } else { 0 },
    offered: meal,
  })

  expect makes_round_trip(Crew { people: 4 }, Supplies { food: 204, fuel: 51 }, days)
}
