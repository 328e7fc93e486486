// What a party's people can haul, what they eat, and what hunger does to them.
import ./route { Region }
import ./supplies { Supplies }

pub const everyone = 12
pub const smallest_party = 2
pub const rations_per_sled = 50  // Each person hauls one sled.
pub const people_per_tent = 4

const full_strength = 12
const weak_strength = 4

// A stranded party is fetched after this many nights, unless it recovers first.
const nights_until_rescue = 4

// A party goes by the name of whoever heads it. There are enough for the most parties there can be.
pub table Name | head: Str {
  leader       | "Leader"
  aldous       | "Aldous"
  brandt       | "Brandt"
  corrie       | "Corrie"
  dahl         | "Dahl"
  evensen      | "Evensen"
}

expect Name.all.size == everyone / smallest_party

pub fn Name.title(self) -> Text {
  if self == :leader { "the Leader's party" } else { "{@head}'s party" }
}

pub type People = Int where smallest_party <= it <= everyone
pub type Strength = Int where 0 <= it <= full_strength
pub type Diet = full | half

pub data Crew {
  people: People,
  strength: Strength = full_strength,
  diet: Diet = :full,
  nights_stranded: Int = 0,  // Toward a rescue, so it's 0 for a party that can move.
} where strength == 0 or nights_stranded == 0

pub fn Crew.capacity(self) -> Int { @people * rations_per_sled }

pub fn Crew.room(self, load: Supplies) -> Int { @capacity() - load.rations() }

pub fn Crew.daily_need(self) -> Supplies {
  Supplies {
    food: match @diet {
      :full => @people
      :half => @people.ceil_div(2)
    },
    fuel: @people.ceil_div(people_per_tent),
  }
}

// The whole days until either the food or the fuel runs out.
pub fn Crew.days_on(self, goods: Supplies) -> Int {
  need = @daily_need()
  min(goods.food / need.food, goods.fuel / need.fuel)
}

// What to take from a stock so that the load lasts this many days. If the sleds fill up first, the
// food and the fuel last about as long as each other.
pub fn Crew.top_up(self, load: Supplies, stock: Supplies, days: Int) -> Supplies {
  claim stock.covers(result) and result.flags == 0
  claim result.rations() <= max(@room(load), 0)

  need = @daily_need()
  var taken = Supplies {}
  while taken.rations() < @room(load) {
    held = load.plus(taken)
    wants_food = taken.food < stock.food and held.food / need.food < days
    wants_fuel = taken.fuel < stock.fuel and held.fuel / need.fuel < days
    if wants_food and (not wants_fuel or held.food / need.food <= held.fuel / need.fuel) {
      taken.food += 1
    } else if wants_fuel {
      taken.fuel += 1
    } else {
      break
    }
  }

  taken
}

pub fn Crew.fill_up(self, load: Supplies, stock: Supplies) -> Supplies {
  @top_up(load, stock, Int.max_value())
}

pub fn Crew.is_stranded(self) -> Bool { @strength == 0 }

pub fn Crew.is_due_for_rescue(self) -> Bool { @nights_stranded >= nights_until_rescue }

pub fn Crew.is_heavy(self, load: Supplies) -> Bool { load.rations() > @capacity() / 2 }

pub fn Crew.pace(self, region: Region, load: Supplies) -> Size {
  claim (result == 0) == @is_stranded()

  if @is_stranded() { return 0 }
  pace = if @is_heavy(load) { region.heavy_pace } else { region.light_pace }
  if @strength <= weak_strength { pace * 2 / 3 } else { pace }
}

// Returns what's eaten from the load in one day. Only a well fed day of rest restores strength.
pub fn Crew.dine(edit self, load: Supplies, is_resting: Bool) -> Supplies {
  claim load.covers(result) and result.flags == 0
  claim if @strength > old @strength { result.food == @people and result.fuel > 0 }

  need = @daily_need()
  meal = need.up_to(load)
  hunger = if meal.food >= @people { 0 } else if meal.food * 2 >= @people { 1 } else { 3 }
  cold = if meal.fuel < need.fuel { 2 } else { 0 }
  change = if hunger + cold == 0 and is_resting { 1 } else { -hunger - cold }
  strength = (@strength + change).clamp(0, full_strength)
  nights_stranded = if strength == 0 { @nights_stranded + 1 } else { 0 }
  self = Crew { ..self, strength, nights_stranded }
  meal
}

// At the hut there's fresh meat and blubber for the stove, so no rations are used.
pub fn Crew.live_on_seal(edit self) {
  @strength = min(@strength + 1, full_strength)
  @nights_stranded = 0
}

// The two share out their strength by heads, rounded down, so a join never makes any.
pub fn Crew.joined_by(self, other: Crew) -> Crew {
  spec strength_in_all = @strength * @people + other.strength * other.people
  claim result.people == @people + other.people
  claim result.strength * result.people <= strength_in_all < (result.strength + 1) * result.people

  people = @people + other.people
  strength = (@strength * @people + other.strength * other.people) / people
  nights_stranded = if strength == 0 { @nights_stranded } else { 0 }
  Crew { ..self, people, strength, nights_stranded }
}

pub fn Crew.condition(self) -> Text {
  word = match @strength {
    0 => "stranded"
    strength if strength <= weak_strength => "weak"
    strength if strength <= 2 * weak_strength => "worn"
    else => "fit"
  }

  "{word} ({@strength}/{full_strength})"
}

pub fn Crew.describe(self) -> Text { "{@people} people, {@condition()}, on {@diet.name} rations" }
