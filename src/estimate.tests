import ./crew { Crew }
import ./helpers { for_days }
import ./rehearsal
import ./route { Mile }
import ./supplies { Count, Supplies }

fn four_at(mile: Mile, day: Int, days: Count) -> Report {
  Report { day, mile, crew: Crew { people: 4 }, load: for_days(days) }
}

// The leader is at mile 105 on day 20 with five days' rations, and has ten days' at mile 60.
fn one_depot(counted_on: Int, flags: Count) -> Knowledge {
  var known = Knowledge.new()
  known.record_party(:leader, four_at(105, 20, 5))
  known.record_depot(1, Record {
    mile: 60,
    stock: Supplies { ..for_days(10), flags },
    day: counted_on,
  })

  known
}

test "the estimate goes from depot to depot" {
  ahead = forecast(one_depot(5, 1), :leader, [])
  expect ahead.stops == [
    Stop { day: 23, mile: 60, days_in_hand: 2, taken: for_days(10) },
    Stop { day: 27, mile: 0, days_in_hand: 9 },
  ]
  expect ahead.tightest == Night { day: 23, mile: 60, days_in_hand: 2 }
  expect ahead.end.status == :home and ahead.first_short is none
}

test "an estimate allows for a search where the usual drift outruns the flags" {
  ahead = forecast(one_depot(5, 0), :leader, [])
  expect not ahead.stops[0].is_depot_missed
  expect ahead.stops[0].days_searched == 1 and ahead.end.day == 28
}

test "an estimate allows for a party that's known to be ahead, but not if the count came after it" {
  counted_on = each(5, 15)
  var known = one_depot(counted_on, 1)
  known.record_party(:aldous, four_at(90, 8, 3))
  ahead = forecast(known, :leader, [])
  expect ahead.stops[0].taken == for_days(if counted_on == 5 { 5 } else { 10 })
}

test "an estimate doesn't count on a depot that was only ordered" {
  var known = one_depot(5, 1)
  known.record_party(:aldous, Report {
    ..four_at(0, 8, 40),
    orders: [:march(30), :bury(for_days(9))],
  })

  expect forecast(known, :leader, []) == forecast(one_depot(5, 1), :leader, [])
}

test "an estimate doesn't count on an order to add to a depot, whether or not that's taken back" {
  taken = each(0, 9, 12)
  var known = one_depot(5, 1)
  known.record_party(:aldous, Report {
    ..four_at(0, 8, 40),
    orders: [:march(60), :bury(for_days(9)), :dig_up(for_days(taken))],
  })

  expect forecast(known, :leader, []).stops[0].taken == for_days(if taken == 12 { 7 } else { 10 })
}

test "an estimate says where the rations run out" {
  var known = Knowledge.new()
  known.record_party(:leader, four_at(120, 20, 2))
  ahead = forecast(known, :leader, [])
  expect ahead.first_short == Night { day: 23, mile: 75, days_in_hand: 0 }
  expect ahead.end.status == :rescued and ahead.end.mile == 50
}

type Leg = Int where 1 <= it <= 90
type DaysCarried = Int where 0 <= it <= 9

// A party of four is a leg beyond a depot with more than it can haul, and the hut is a leg more.
data Homeward { strength: crew.Strength, diet: crew.Diet, days: DaysCarried, near: Leg, far: Leg }

fn Homeward.estimate(self, name: Name, orders: [Order]) -> Forecast {
  var known = Knowledge.new()
  stock = Supplies { ..for_days(50), flags: 2 }
  known.record_depot(1, Record { mile: @near, stock, day: 20 })
  known.record_party(name, Report {
    ..four_at(@near + @far - 1, 20, @days),
    crew: Crew { people: 4, strength: @strength, diet: @diet },
  })

  forecast(known, name, orders)
}

test "the estimate of the way home is the same, whether or not the hut is named" (party: Homeward) {
  var named = party.estimate(:leader, [:march(0)])
  named.end.orders.clear()  // A party that's flown out hasn't finished its march.
  expect named == party.estimate(:leader, [])
}

test "the leader gets home, and fed, wherever a support party would on the same diet" (
  party: Homeward,
) {
  ours = party.estimate(:leader, [])
  theirs = party.estimate(:aldous, [])
  if theirs.end.status == :home and theirs.end.crew.diet == party.diet {
    expect ours.end.status == :home
    expect ours.first_short is none or theirs.first_short is not none
  }
}

test "the leader's estimate keeps to the leader's diet, and nobody's goes on half" (
  party: Homeward,
) {
  expect party.estimate(:leader, []).end.crew.diet == party.diet
  if party.diet == :full { expect party.estimate(:aldous, []).end.crew.diet == :full }
}

test "a party that's due before a depot's latest count still gets back what it buries there" {
  errand: List<Order> = [:march(75), :bury(for_days(3)), :dig_up(for_days(9))]
  var known = one_depot(5, 1)
  known.record_depot(2, Record { mile: 75, stock: for_days(10), day: 15 })
  known.record_party(:aldous, Report { ..four_at(90, 8, 3), orders: errand })
  expect forecast(known, :leader, []).expected_withdrawals
    == [Withdrawal { day: 10, taker: :aldous, mile: 60, goods: for_days(5) }]
}

test "a party draws on a depot that it passed before the count, if it's due back that day or later" {
  counted_on = each(13, 14, 15)
  var known = one_depot(counted_on, 1)
  known.record_party(:aldous, Report { ..four_at(45, 9, 6), orders: [:march(90)] })
  allowed = forecast(known, :leader, []).expected_withdrawals
  expect allowed.map(taken => taken.day) == if counted_on <= 14 { [14] } else { [] }
}

type Age = Int where 0 <= it <= 60

// A depot without flags, some days after its count.
data Cairn { mile: Leg, days: DaysCarried, age: Age }

// A plan's march searches for nothing, and is rehearsed by other code.
test "the leader's estimate ends no worse than marching straight to the hut" (
  strength: crew.Strength,
  diet: crew.Diet,
  days: DaysCarried,
  mile: Leg,
  cairns: List<Cairn>,
) {
  var known = Knowledge.new()
  haulers = Crew { people: 4, strength, diet }
  known.record_party(:leader, Report { ..four_at(mile, 60, days), crew: haulers })
  for id, cairn in cairns.first_items(3) {
    record = Record { mile: cairn.mile, stock: for_days(cairn.days), day: 60 - cairn.age }
    known.record_depot(id, record)
  }

  ahead = forecast(known, :leader, [])
  if rehearsal.rehearse(known, [], [:act(:march(0))]).rows.first() is some(at_the_hut) {
    expect ahead.end.status == :home
    expect ahead.first_short is none or at_the_hut.first_short is not none
  }
}

test "the leader's estimate searches if that ends better or just as well, and another's does anyway" {
  (name, days_carried, days_buried, searches) = each(
    (Name.leader, 2, 10, true),  // It would go short without the depot.
    (Name.leader, 5, 10, true),  // It gets home fed either way.
    (Name.leader, 1, 1, false),  // It goes short either way, but only the search strands it.
    (Name.aldous, 1, 1, true),
  )

  var known = Knowledge.new()
  known.record_party(name, four_at(50, 60, days_carried))
  known.record_depot(1, Record { mile: 50, stock: for_days(days_buried), day: 10 })
  expect forecast(known, name, []).stops.any(stop => stop.days_searched > 0) == searches
}

test "no estimate has a party search within a day's march of the hut" {
  name = each(Name.leader, Name.aldous)
  mile = each(1, 15, 16)
  var known = Knowledge.new()
  known.record_party(name, four_at(mile, 60, 2))
  known.record_depot(1, Record { mile, stock: for_days(10), day: 30 })
  expect forecast(known, name, []).stops.any(stop => stop.days_searched > 0) == (mile > 15)
}

test "an estimate has a party search near the hut only if a nearer depot would halt its march" {
  name = each(Name.leader, Name.aldous)
  days_nearer = each(0, 1)
  var known = Knowledge.new()
  known.record_party(name, four_at(12, 60, 2))
  known.record_depot(1, Record { mile: 12, stock: for_days(10), day: 30 })
  known.record_depot(2, Record { mile: 6, stock: for_days(days_nearer), day: 60 })
  expect forecast(known, name, []).stops.any(stop => stop.days_searched > 0) == (days_nearer > 0)
}

// The depot is counted on day 5 and passed on day 10, and a cairn stays in sight for 12 days.
test "an estimate has a depot drift only from the day when the party last found it" {
  (days_waited, days_searched) = each((8, 0), (9, 1))
  var known = one_depot(5, 0)
  known.record_party(:aldous, four_at(45, 9, 16))
  ahead = forecast(known, :aldous, [:march(90), :wait(days_waited)])
  expect ahead.stops.last_where(stop => stop.mile == 60)?.days_searched == days_searched
}

test "being flown out is a worse end than going short" {
  expect no_trouble < Trouble { goes_short: true } < Trouble { is_flown_out: true }
}
