import ./game
import ./helpers { calm_season }
import ./moves { BarrierMile, Few, Ground, Intent, Move, Stage, Task, trek }

fn Expedition.check_parties(self) {
  expect @parties.values().sum(party => if party.status == :joined { 0 } else { party.crew.people })
    == 12
  for name, party in @parties {
    load = @load_of(name)
    if party.status != :out {
      expect load == nothing
      continue
    }

    expect load.food + load.fuel <= 50 * party.crew.people
    own = party.knowledge.own_report(name)
    expect own.day == @day and own.mile == party.mile and own.load == load
    expect own.crew == party.crew and own.orders == party.orders
    _ = @forecast(name, party.orders)
  }
}

test "whatever the player does, everyone is accounted for and every diary is kept" (
  seed: Int,
  ground: Ground,
  moves: List<Move>,
) {
  var trip = ground.expedition(seed)
  for move in moves {
    if trip.leader().status != :out { break }
    expect trip.outcome() is none
    before = copy trip
    ground.make(edit trip, move) catch _ { expect trip == before }
    trip.check_parties()
    for name, party in before.parties {
      expect trip.party(name).diary.first_items(party.diary.size) == party.diary
    }
  }

  if trip.leader().status == :out { trip.end_journey() }
  trip.check_parties()
  outcome = trip.outcome() else panic("someone is still out")
  expect trip.day <= 90 and outcome.accounts.carried == nothing
  for name, party in trip.parties {
    expect outcome.diary.filter(entry => entry.author == name) == party.diary
  }

  // The verdict agrees with the diaries.
  arrival = trip.leader().diary.first_where(entry => entry.mile == route.pole)
  expect outcome.pole_visit?.day == arrival?.day
  flown_out = trip.parties.values().filter(party => trip.has_written(party.name, "Flown out"))
  expect outcome.rescued == flown_out.sum(party => party.crew.people)
}

test "in fair weather, with well flagged depots, a party's estimate comes true" (
  people: Few,
  depot: Stage,
  beyond: Few,
  cut: Stage,
) {
  var trip = Expedition.new(calm_season)
  trip.march(10 + depot * 12)
  trip.bury(Supplies { food: 40, flags: 5 })
  trip.march(trip.leader().mile + beyond * 6)
  name = trip.split(max(people, 2))
  trip.stores.lose(Supplies { food: cut * 40 }.up_to(trip.load_of(name)), :sleds(name))
  trip.update_camp(:leader)
  ahead = trip.ask_for_estimate(name)
  trip.end_journey()
  last = trip.party(name).diary.last() else panic("it has a diary")
  expect (ahead.end.status, ahead.end.day, ahead.end.mile)
    == (trip.party(name).status, last.day, last.mile)
}

// Work in camp takes no luck, so a party can foresee it exactly. It comes back here later, when
// the Glacier has moved the depot.
test "a party's estimate is the same before and after its morning's work" (
  seed: Int,
  flags: Stage,
  tasks: List<Task>,
  absence: Few,
) {
  var trip = Expedition.new(seed)
  trek(edit trip, 130)
  trip.bury(Supplies { food: 20, fuel: 5, flags })
  name = trip.split(6)
  trip.give(name, Supplies { flags: 3 })
  and_back: List<Order> = [:march(140), :wait(absence), :march(130), :fill_sleds]
  trip.tell(name, tasks.first_items(4).map(task => task.order(:middle)) + and_back)

  before = trip.ask_for_estimate(name).end
  _ = trip.break_camp(:rest)
  after = trip.ask_for_estimate(name).end
  expect Report { ..before, stamp: after.stamp } == after
}

// Plays the party's journey out, and returns each camp where it takes something, and when it came.
// An estimate assumes no leaks, so those of the one depot are made good from the hut.
fn Expedition.camps_drawn_on(edit self, name: Name) -> List<(Int, Mile, Supplies)> {
  var camps = List<(Int, Mile, Supplies)>(), arrived_on = @day, taken = nothing
  var stock = @party(name).knowledge.depots.get(1)?.stock else panic("it knows of the depot")
  while @party(name).status == :out {
    @stores.move(stock.minus(@stock_of(1)), :depot(hut), :depot(1))
    morning = copy @party(name)
    @pass_day(:rest)
    for withdrawal in morning.knowledge.unknown_withdrawals(@party(name).knowledge) {
      taken = taken.plus(withdrawal.goods)
      stock = stock.minus(withdrawal.goods)
    }

    if @party(name).mile == morning.mile and @party(name).status == :out { continue }
    if taken != nothing { camps.push((arrived_on, morning.mile, taken)) }
    arrived_on = @day
    taken = nothing
  }

  camps
}

fn check_draws_against_estimate(depot: Stage, days_carried: Few, miles: [BarrierMile]) {
  var trip = Expedition.new(calm_season)
  trip.march(10 + depot * 12)
  trip.bury(Supplies { food: 40, fuel: 10, flags: 10 })
  trip.march(5)
  name = trip.split(4)
  trip.stores.lose(trip.load_of(name), :sleds(name))
  trip.give(name, Supplies { food: 4 * days_carried, fuel: days_carried })
  trip.tell(name, miles.first_items(4).map(mile => Order.march(mile)))
  draws = trip.ask_for_estimate(name).stops.filter(stop => stop.taken != nothing)
  trip.fly_out(:leader, "")
  expect draws.map(stop => (stop.day, stop.mile, stop.taken)) == trip.camps_drawn_on(name)
}

test "in fair weather, a party takes what its estimate says, where and when it says" (
  depot: Stage,
  days_carried: Few,
  miles: List<BarrierMile>,
) {
  check_draws_against_estimate(depot, days_carried, miles)
}

test "a party that comes back for the last of a depot takes what its estimate says" {
  check_draws_against_estimate(3, 3, [46, 1, 46])
}

// Whether the day since that morning went as a rehearsal assumes, with nobody else at a depot.
fn Expedition.went_as_assumed(self, morning: Expedition) -> Bool {
  for name, party in @parties {
    was = morning.party(name)
    if party.blizzards_seen != was.blizzards_seen { return false }
    if @has_written(name, "Met ") or @has_written(name, "crevasse") { return false }
    if name == :leader { continue }
    is_at_a_depot = @depots[1..].any(depot => depot.mile == party.mile)
    if party.knowledge.withdrawals.any((_, taken) => taken.taker == name) { return false }
    if is_at_a_depot and party.mile != was.mile { return false }
  }

  // A rehearsal assumes too that the others take what the estimate allows for.
  allowed = morning.own_estimate(morning.leader().mile).expected_withdrawals
  if allowed.any(taken => taken.day < @day) { return false }

  leader = @leader()
  morning.leader().knowledge.depots.all((id, record) => {
    sight = 250 + 350 * record.stock.flags + 500 * leader.days_searched
    is_in_sight = morning.leader().found.has(id) or record.likely_drift(@day) <= sight
    if record.mile == leader.mile and is_in_sight {
      leader.found.has(id) and @stock_of(id) == record.stock
    } else {
      not leader.found.has(id) and leader.knowledge.depot(id).day == record.day
    }
  })
}

fn Expedition.would_go_as_assumed(self, step: Step) -> Bool {
  var trip = copy self
  while trip.leader().status == :out {
    activity: Activity = match step {
      :act(:march(to)) if to != trip.leader().mile => :march(to)
      :act(:wait(days)) if trip.day - @day < days => :rest
      else => break
    }

    morning = copy trip
    trip.pass_day(activity)
    if not trip.went_as_assumed(morning) { return false }
  }

  true
}

// Types `next` until the step is done or the journey is over, and returns a refusal if there's one.
fn Expedition.follow_whole(edit self, step: Step) -> Text? {
  var plan: List<Step> = [step]
  while not plan.is_empty() and @leader().status == :out {
    before = copy self
    reply = game.answer(edit self, edit plan, "next")
    if self == before { return reply[0] }
  }

  none
}

// Follows the plan for as long as the assumptions hold, and returns whether that was to its end.
fn Expedition.check_rehearsal(edit self, plan: [Step]) -> Bool {
  tried = @rehearse(plan)
  for row in tried.rows {
    if not @would_go_as_assumed(row.step) { return false }
    entries_seen = @leader().diary.size
    expect @follow_whole(row.step) is none and @leader().status == :out
    expect (row.party.day, row.party.mile, row.party.crew, row.party.load)
      == (@day, @leader().mile, @leader().crew, @load())
    if row.formed is some(other) { expect other.load == @load_of(other.name) }

    // A stranded party doesn't write of its hunger.
    hunger =
      @leader().diary[entries_seen..].first_where(entry => entry.text.contains("Strength down"))
    if row.party.crew.strength > 0 and not @has_written(:leader, "Too weak") {
      expect row.first_short == hunger?.mile
    }
  }

  match tried.ending {
    :refused(step, refusal) => expect @follow_whole(step) == refusal.reason
    :journey_over(step, end) => {
      if not @would_go_as_assumed(step) { return false }
      expect @follow_whole(step) is none
      last = @leader().diary.last_where(entry => entry.text.contains("on the sleds."))
      expect (end.status, end.day, end.mile)
        == (@leader().status, last?.day else -1, @leader().mile)
    }
    :way_home(_, ahead) => if @parties.size == 1 {
      real = @own_estimate(@leader().mile)
      expect Forecast { ..ahead, end: Report { ..ahead.end, stamp: real.end.stamp } } == real
    }
  }

  true
}

test "while a rehearsal's assumptions hold, the leader's rows come true" (
  ground: Ground,
  earlier: List<Task>,
  has_searched: Bool,
  intents: List<Intent>,
) {
  var trip = ground.play(calm_season, earlier.first_items(6).map(task => Move.act(task)))
  if has_searched and trip.leader().status == :out {
    trip.search(1) catch _ {}
  }

  if trip.leader().status != :out { return }

  // A random plan is soon refused, so each refusal is checked and then left out.
  var plan = intents.first_items(12).map(intent => intent.step(ground))
  loop {
    var followed = copy trip
    _ = followed.check_rehearsal(plan)
    tried = trip.rehearse(plan)
    if tried.ending is not :refused(_, _) { break }
    _ = plan.remove(tried.rows.size)
  }
}

test "a rehearsal comes true where two depots share a mile, and the newer one was found first" {
  var trip = back_after_a_month(0)
  trip.bury(Supplies { food: 5 })
  trip.search(10)
  expect trip.leader().found == [2, 1]
  expect trip.check_rehearsal([
    :act(:bury(Supplies { flags: 4 })),
    :act(:march(0)),
    :act(:wait(30)),
    :act(:march(24)),
    :act(:dig_up(Supplies { food: 6 })),
  ])
}

fn as_typed(step: Step) -> Text {
  match step {
    :act(:march(to)) => "march {to}"
    :act(:wait(days)) => "wait {days}"
    :act(:fill_sleds) => "take all"
    :act(:rations(diet)) => "rations {diet.name}"
    :act(:bury(_) | :dig_up(_)) | :split(_, _) => step.describe()
  }
}

test "a game played by next is the same as those steps typed by hand" (
  seed: Int,
  ground: Ground,
  intents: List<Intent>,
) {
  var followed = ground.expedition(seed), plan = intents.map(intent => intent.step(ground))
  var typed = copy followed
  while not plan.is_empty() and followed.leader().status == :out {
    line = as_typed(plan[0])
    before = copy followed
    _ = game.answer(edit followed, edit plan, "plan")
    _ = game.answer(edit followed, edit plan, "next")
    _ = typed.reply_to(line)
    expect followed == typed
    if followed == before { _ = game.answer(edit followed, edit plan, "skip") }
  }
}
