import ./helpers { for_days }

const four = Crew { people: 4 }

fn depot(mile: Mile, days: Count) -> Record { Record { mile, stock: for_days(days), day: 0 } }

// For a support party that counts on no depot ahead.
fn decide(edit orders: List<Order>, here: Situation) -> Action {
  support_action(edit orders, here, () => [])
}

fn first_action(take orders: List<Order>, here: Situation) -> Action { decide(edit orders, here) }

// As the leader's estimate asks for it.
fn leaders_action(take orders: List<Order>, here: Situation) -> Action {
  next_action(edit orders, here, here.crew.diet, () => [])
}

test "a party carries enough for the next depot, and for what that one lacks" {
  expect days_to_carry(four, 120, []) == 8 + 1 + spare_days
  expect days_to_carry(four, 120, [depot(60, 20)]) == 4 + spare_days
  expect days_to_carry(four, 120, [depot(60, 1)]) == 7 + spare_days
}

test "on the way home a party takes what it needs, and leaves the rest" {
  here = Situation { crew: four, mile: 60, load: for_days(1), stock: for_days(30) }
  expect first_action([], here) == :draw(for_days(5))
  expect first_action([], Situation { ..here, load: for_days(6) }) == :spend_day(:march(0))
}

test "a party searches only for a depot that it needs, and not for ever" {
  here = Situation { crew: four, mile: 60, load: for_days(1), is_missing_a_depot: true }
  expect first_action([], here) == :spend_day(:search)
  expect first_action([], Situation { ..here, load: for_days(6) }) == :spend_day(:march(0))
  expect first_action([], Situation { ..here, days_searched: 4 }) == :spend_day(:march(0))
}

test "orders are carried out in turn, as far as the sleds allow" {
  here = Situation { crew: four, mile: 60, load: for_days(10) }
  var orders: List<Order> = [:march(60), :fill_sleds, :wait(2), :bury(for_days(99)), :march(70)]
  for days_left in [2, 1] {
    expect decide(edit orders, here) == :spend_day(:rest) and orders[0] == :wait(days_left)
    end_day(edit orders)
  }

  expect decide(edit orders, here) == :bury(for_days(10))
  expect decide(edit orders, here) == :spend_day(:march(70)) and orders == [:march(70)]
}

test "a party without a day's rations drops its orders" {
  var orders: List<Order> = [each(Order.march(90), Order.wait(3)), :fill_sleds]
  expect decide(edit orders, Situation { crew: four, mile: 60, load: nothing }) == :turn_back
  expect orders.is_empty()
}

const lean_four = Crew { people: 4, strength: 5, diet: :half }

test "half rations end at strength 5, with 1 food a head, away from the hut" {
  here = Situation { crew: lean_four, mile: 1, load: for_days(1) }
  expect first_action([:wait(1)], here) == :give_up_half_rations
  expect first_action([], Situation { ..here, load: Supplies { food: 4 } }) == :give_up_half_rations

  otherwise = each(
    Situation { ..here, crew: Crew { ..lean_four, strength: 6 } },
    Situation { ..here, load: Supplies { food: 3, fuel: 1 } },
    Situation { ..here, mile: 0 },
  )
  expect first_action([:wait(1)], otherwise) == :spend_day(:rest)
  expect leaders_action([:wait(1)], here) == :spend_day(:rest)
}

test "on half rations, a support party draws and searches for full ones, but the leader doesn't" {
  here = Situation {
    crew: Crew { ..four, diet: :half },
    mile: 60,
    load: Supplies { food: 12, fuel: 6 },
  }

  at_depot = Situation { ..here, stock: for_days(30) }
  out_of_sight = Situation { ..here, is_missing_a_depot: true }
  expect first_action([], at_depot) == :draw(Supplies { food: 12 })
  expect first_action([], out_of_sight) == :spend_day(:search)
  expect leaders_action([], each(at_depot, out_of_sight)) == :spend_day(:march(0))
}
