// Amounts of food, fuel and flags. These are only numbers: src/stores.stet has the real goods.

pub type Count = Int where it >= 0

// A ration of food feeds one person for a day, and a ration of fuel heats one tent for a day.
pub data Supplies { food: Count = 0, fuel: Count = 0, flags: Count = 0 }

pub const nothing = Supplies {}

// The weight on a sled. Flags are too light to count.
pub fn Supplies.rations(self) -> Int { @food + @fuel }

pub fn Supplies.covers(self, other: Supplies) -> Bool {
  @food >= other.food and @fuel >= other.fuel and @flags >= other.flags
}

pub fn Supplies.plus(self, other: Supplies) -> Supplies {
  Supplies { food: @food + other.food, fuel: @fuel + other.fuel, flags: @flags + other.flags }
}

pub fn Supplies.minus(self, other: Supplies) -> Supplies {
  require @covers(other)

  Supplies { food: @food - other.food, fuel: @fuel - other.fuel, flags: @flags - other.flags }
}

// As much of each kind as the limit allows.
pub fn Supplies.up_to(self, limit: Supplies) -> Supplies {
  Supplies {
    food: min(@food, limit.food),
    fuel: min(@fuel, limit.fuel),
    flags: min(@flags, limit.flags),
  }
}

pub fn Supplies.describe(self) -> Text {
  var parts = List<Text>()
  if @food > 0 { parts.push("{@food} food") }
  if @fuel > 0 { parts.push("{@fuel} fuel") }
  if @flags > 0 { parts.push(@flags.with_noun("flag", "flags")) }
  if parts.is_empty() { "nothing" } else { parts.join(", ") }
}

expect nothing.describe() == "nothing"
expect Supplies { food: 8, flags: 1 }.describe() == "8 food, 1 flag"

expect Supplies { food: 8, fuel: 1 }.up_to(Supplies { food: 5, fuel: 5, flags: 5 })
  == Supplies { food: 5, fuel: 1 }
