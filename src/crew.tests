const plenty = Supplies { food: 40, fuel: 10 }

fn strength_after(diet: Diet, load: Supplies, is_resting: Bool) -> Int {
  var crew = Crew { people: 4, strength: 8, diet }
  _ = crew.dine(load, is_resting)
  crew.strength
}

test "full rations keep strength on the march, and restore it at rest" {
  expect strength_after(:full, plenty, false) == 8
  expect strength_after(:full, plenty, true) == 9
}

test "half rations, hunger and cold cost strength, even at rest" {
  is_resting = each(false, true)
  expect strength_after(:half, plenty, is_resting) == 7
  expect strength_after(:full, Supplies { food: 2, fuel: 1 }, is_resting) == 7
  expect strength_after(:full, Supplies { food: 1, fuel: 1 }, is_resting) == 5
  expect strength_after(:full, Supplies { food: 4 }, is_resting) == 6
  expect strength_after(:full, Supplies {}, is_resting) == 3
}

test "a fifth person needs a second tent" {
  expect Crew { people: 4 }.daily_need() == Supplies { food: 4, fuel: 1 }
  expect Crew { people: 5, diet: :half }.daily_need() == Supplies { food: 3, fuel: 2 }
}

test "heavy sleds and weak haulers are slower" {
  expect Crew { people: 2 }.pace(:barrier, Supplies { food: 50 }) == 15
  expect Crew { people: 2 }.pace(:barrier, Supplies { food: 50, fuel: 1 }) == 12
  expect Crew { people: 2, strength: 4 }.pace(:barrier, Supplies {}) == 10
}

test "topping up stops at the days wanted, at the stock, or when the sleds are full" {
  four = Crew { people: 4 }
  load = Supplies { food: 10 }
  stock = Supplies { food: 500, fuel: 500, flags: 2 }
  expect four.top_up(load, stock, 5) == Supplies { food: 10, fuel: 5 }
  expect four.top_up(load, Supplies { food: 3, fuel: 9 }, 5) == Supplies { food: 3, fuel: 5 }
  expect four.fill_up(load, stock) == Supplies { food: 150, fuel: 40 }
}

// The weather is perfect, and the party goes onto half rations on whichever day suits it best.
test "no load takes a party to the Pole and back" {
  people = each(smallest_party..=everyone)
  for fuel in 0..=people * rations_per_sled / 2 {
    for first_lean_day in 0..60 {
      var crew = Crew { people }, hauled = 0, day = 0
      var load = Supplies { food: crew.capacity() - fuel, fuel }
      while not crew.is_stranded() {
        if day == first_lean_day { crew.diet = :half }
        is_outward = hauled < route.pole
        mile = if is_outward { hauled } else { 2 * route.pole - hauled }
        hauled += crew.pace(route.region_ahead(mile, if is_outward { route.pole } else { 0 }), load)
        expect hauled < 2 * route.pole
        load = load.minus(crew.dine(load, false))
        day += 1
      }
    }
  }
}
