import ./helpers { calm_season }
import ./moves { BarrierMile, Few, Ground, Move, Parcel, Stage, Task, trek }

fn Expedition.knows_of_withdrawal(self, name: Name, taker: Name) -> Bool {
  @party(name).knowledge.withdrawals.any((_, withdrawal) => withdrawal.taker == taker)
}

test "the leader learns of a withdrawal only on reading the note" {
  var trip = with_support_party()
  trip.wait(10)
  trip.march(61)
  expect not trip.knows_of_withdrawal(:leader, :aldous)
  expect trip.leader().knowledge.depots.get(1)?.stock.food == 100

  trip.march(60)
  expect trip.has_written(:leader, "From the notes: Aldous's party took 16 food, 4 fuel at mile 60")
  expect trip.leader().knowledge.depots.get(1)?.stock.food == 84
}

test "a depot that isn't found gives up no note" {
  var trip = Expedition.new(calm_season)
  trip.march(60)
  trip.bury(Supplies { food: 100, fuel: 25 })
  trip.march(96)
  _ = trip.split(4)
  trip.wait(35)
  trip.march(60)
  expect trip.stock_of(1).food < 100 and trip.leader().is_missing_a_depot()
  expect not trip.knows_of_withdrawal(:leader, :aldous)
}

test "news travels from a note to a second party, and from that party to the leader" {
  var trip = with_support_party()
  messenger = trip.split(2)
  trip.give(messenger, Supplies { food: 30, fuel: 15 })
  trip.tell(messenger, [:wait(2), :march(60), :march(96)])
  trip.wait(20)
  expect trip.leader().mile == 96 and trip.has_written(:leader, "Met Brandt's party")
  expect trip.has_written(:brandt, "From the notes: Aldous's party took")
  expect trip.has_written(:leader, "Heard that Aldous's party took 16 food")
}

test "a depot's newer position helps only a party that has heard of it" {
  var trip = Expedition.new(calm_season)
  trip.march(24)
  trip.bury(Supplies { food: 20 })
  trip.march(36)
  trip.wait(26)
  scout = trip.split(2)
  trip.give(scout, Supplies { food: 20, fuel: 10 })
  is_told = each(false, true)
  trip.tell(scout, [:march(24), :fill_sleds, :march(if is_told { 36 } else { 0 })])
  trip.wait(6)
  trek(edit trip, 24)
  expect trip.has_written(scout, "Found the depot")
  expect trip.leader().found.has(1) == is_told
}

test "one support party's draw doesn't change another's count of the depot" {
  var trip = with_support_party()
  laggard = trip.split(2)
  trip.give(laggard, Supplies { food: 30, fuel: 15 })
  trip.tell(laggard, [:march(110), :wait(9)])
  trip.wait(6)
  expect trip.stock_of(1).food == 84
  expect trip.party(laggard).knowledge.depots.get(1)?.stock.food == 100
}

test "a depot that one party finds is shown to its company the same evening" {
  var trip = back_after_a_month(0)
  name = trip.split(2)
  trip.tell(name, [:wait(5)])
  trip.search(10)
  expect trip.leader().found == [1] and trip.party(name).found == [1]
}

test "a party that arrives on the evening when a search succeeds never misses the depot" {
  var trip = Expedition.new(calm_season)
  for line in "march 24/bury 20 food/march 36/wait 28/split 2".split('/') {
    _ = trip.reply_to(line)
  }

  trip.tell(:aldous, [:wait(1)])
  trip.go_home()
  trip.search(1)
  expect trip.has_written(:leader, "no sign of it") and trip.party(:aldous).found == [1]
  expect not trip.has_written(:aldous, "no sign of it")
}

test "a party that's taken back at the hut is no longer reported to be at home" {
  var trip = Expedition.new(calm_season)
  _ = trip.split(4)
  trip.wait(1)
  _ = trip.reply_to("join aldous")
  expect trip.reply_to("parties") == ["Everyone is in your party."]
}

test "two parties at one depot on one day can't both have the same rations" {
  var trip = Expedition.new(calm_season)
  trip.bury(Supplies { food: 240, fuel: 60 })
  trip.march(60)
  trip.bury(Supplies { food: 20, fuel: 5, flags: 2 })
  trip.march(96)
  for _ in 0..2 {
    name = trip.split(4)
    trip.get(name, trip.load_of(name).minus(Supplies { food: 12, fuel: 3 }))
  }

  trip.wait(4)
  expect trip.has_written(:aldous, "Took 20 food, 5 fuel, and left 2 flags.")
  expect not trip.has_written(:brandt, "Took 2") and trip.knows_of_withdrawal(:brandt, :aldous)
}

test "the player can't tell that a distant party has emptied a depot, until reaching it" {
  var honest = with_support_party()
  honest.wait(1)
  var greedy = copy honest
  greedy.party(:aldous).orders = [:march(60), :fill_sleds]

  script = "wait 9/look/depots/parties/estimate/estimate aldous/join aldous/march 61/diary/plan march 60; take all"
  for line in script.split('/') { expect honest.reply_to(line) == greedy.reply_to(line) }

  expect greedy.stock_of(1).food == 0
  expect honest.reply_to("home") != greedy.reply_to("home")
}

// Empties the depot of rations, and forges its note, without any party's knowing.
fn Expedition.rob(edit self, id: DepotId) {
  goods = Supplies { ..@stock_of(id), flags: 0 }
  @stores.lose(goods, :depot(id))
  theft = Withdrawal { day: @day, taker: :evensen, mile: @depots[id].mile, goods }
  @depots[id].note.record_withdrawal(-1, theft)
}

test "a support party trusts its record of a depot that has been emptied" {
  var honest = Expedition.new(calm_season)
  for mile in [48, 96] {
    honest.march(mile)
    honest.bury(Supplies { food: 100, fuel: 25, flags: 4 })
  }

  name = honest.split(4)
  honest.get(name, honest.load_of(name))
  var robbed = copy honest
  robbed.rob(1)
  honest.wait(1)
  robbed.wait(1)
  expect honest.has_written(name, "Took 24 food") and robbed.party(name) == honest.party(name)
}

// A party that calls at a depot leaves a new note, so an unchanged note means that nobody called.
test "no party can tell what has happened at a depot until someone calls there" (
  seed: Int,
  ground: Ground,
  moves: List<Move>,
) {
  var trip = ground.expedition(seed)
  for move in moves {
    if trip.leader().status != :out { break }
    var robbed = copy trip
    ground.make(edit trip, move) catch _ {}
    for id in 0..robbed.depots.size {
      if robbed.depots[id].note == trip.depots[id].note and not trip.leader().found.has(id) {
        robbed.rob(id)
      }
    }

    ground.make(edit robbed, move) catch _ {}
    expect robbed.parties == trip.parties
  }
}

test "nothing that's typed in camp shows what has happened elsewhere" (
  seed: Int,
  ground: Ground,
  moves: List<Move>,
) {
  var trip = ground.play(seed, moves)
  if trip.leader().status != :out { return }
  var other = copy trip
  for id, depot in trip.depots {
    if depot.mile != trip.leader().mile { other.rob(id) }
  }

  for name in trip.parties_out() {
    if trip.party(name).mile != trip.leader().mile { other.fly_out(name, "") }
  }

  asking = "look/depots/parties/estimate/estimate pole/estimate aldous/estimate brandt"
  doing = "take 1 food/take all/get aldous 1 food/tell brandt wait/join corrie/bury 1 fuel/split 2"
  trying = "plan split 2; march {ground.mile(1)}; take all/plan march hut; wait 9; take all"
  for line in "{asking}/{trying}/{doing}/{asking}/{trying}/diary".split('/') {
    expect trip.reply_to(line) == other.reply_to(line)
  }
}

// Follows a withdrawal through one day, from the parties' positions alone. At each end of the day,
// it spreads among all the parties and notes at a mile.
fn could_hear(morning: Expedition, evening: Expedition, listener: Name, stamp: Int) -> Bool {
  var miles = Set<Int>(), hearers = Set<Name>()
  for depot in morning.depots {
    if depot.note.withdrawals.has(stamp) { miles.add(depot.mile) }
  }

  var dawn_miles = copy miles
  for name, party in morning.parties {
    is_taker = evening.party(name).knowledge.withdrawals.get(stamp)?.taker == name
    if party.knowledge.withdrawals.has(stamp) or is_taker { dawn_miles.add(party.mile) }
  }

  for name, party in morning.parties {
    if dawn_miles.has(party.mile) { hearers.add(name) }
  }

  for depot in evening.depots {
    if dawn_miles.has(depot.mile) { miles.add(depot.mile) }
  }

  for name in hearers { miles.add(evening.party(name).mile) }
  miles.has(evening.party(listener).mile)
}

// Each day, whatever a party has newly heard must have been within reach at its morning camp or
// its evening one: in a depot's note, or with a party that was there too.
test "news of a withdrawal never crosses open ice" (
  seed: Int,
  ground: Ground,
  errands: List<(Stage, List<Task>)>,
) {
  var trip = ground.expedition(seed)
  for (stage, tasks) in errands.first_items(4) {
    ground.make(edit trip, :act(:march(stage))) catch _ {}
    if trip.leader().status != :out { break }
    ground.make(edit trip, :act(:bury(Parcel { days: 3, fuel: 3, flags: true }))) catch _ {}
    ground.make(edit trip, :split(2, tasks)) catch _ {}
  }

  while not trip.parties_out().is_empty() {
    morning = copy trip
    trip.pass_day(
      :march(if trip.day % 20 < 10 { ground.first_stage } else { ground.first_stage + 100 })
    )
    for name, party in trip.parties {
      for stamp, withdrawal in party.knowledge.withdrawals {
        if withdrawal.taker == name or morning.party(name).knowledge.withdrawals.has(stamp) {
          continue
        }

        expect could_hear(morning, trip, name, stamp)
      }
    }
  }
}

// A party is last heard of in the morning by those who leave it, and in the evening by the rest.
test "in fair weather, whatever is heard of a party foretells the end of its journey" (
  legs: List<(BarrierMile, Few)>,
) {
  var trip = Expedition.new(calm_season)
  name = trip.split(4)
  trip.tell(name, legs.first_items(3).flat_map(((mile, days)) => [Order.march(mile), :wait(days)]))
  trip.come_home(:leader)

  var heard = List<Knowledge>()
  while trip.party(name).status == :out {
    var morning = copy trip
    _ = morning.break_camp(:rest)
    heard.extend([trip.party(name).knowledge, morning.party(name).knowledge])
    trip.pass_day(:rest)
  }

  end = trip.party(name).knowledge.own_report(name)
  for known in heard {
    foretold = estimate.forecast(known, name, known.own_report(name).orders).end
    expect (foretold.status, foretold.day, foretold.mile) == (end.status, end.day, end.mile)
  }
}
