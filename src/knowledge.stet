// What one party believes about the rest of the expedition. It may be out of date.
import ./crew { Crew, Name }
import ./orders { Order }
import ./route { Mile }
import ./search
import ./stores { DepotId }
import ./supplies { Count, Supplies }

// Says which of two observations came later, even within one day. It's never shown.
pub type Stamp = Int

// A depot as it was last seen. Whoever counted its stock also fixed its position that day.
pub data Record { mile: Mile, stock: Supplies, day: Count, stamp: Stamp = 0 }

pub type Records = Map<DepotId, Record>

pub fn Record.is_stocked_at(self, mile: Mile) -> Bool { @mile == mile and @stock.rations() > 0 }

// In yards by that day, if its ice moves at the usual speed.
pub fn Record.likely_drift(self, day: Int) -> Int { route.usual_drift(@mile, day - @day) }

// In clear weather, with the usual drift for so many days since its position was fixed.
pub fn Record.is_likely_found(self, days_adrift: Int, days_searched: Count) -> Bool {
  search.is_found(route.usual_drift(@mile, days_adrift), @stock.flags, :clear, days_searched)
}

// A party that has joined the leader's has no people or load of its own any more.
pub type Status = out | home | rescued | joined

// The name for a new party: the first that has never been used, or whose party has been taken back.
pub fn unused_name(status_of: fn(Name) -> Status?) -> Name {
  at = Name.all.find_where(name => (status_of(name) else :joined) == :joined)
  Name.all[at else panic("there's a name for each of the most parties there can be")]
}

// A party as it was last heard of.
pub data Report {
  day: Int,
  stamp: Stamp = 0,
  status: Status = :out,
  mile: Mile,
  crew: Crew,
  load: Supplies,
  orders: List<Order> = [],
  days_searched: Count = 0,
}

// A day's march in fair weather. Estimates and rehearsals carry a report forward by this and the
// next two.
pub fn Report.march(edit self, to: Mile, depots: [Record]) {
  from = @mile
  @mile = fair_march(@crew, @load, depots, from, to)
  if @mile != from { @days_searched = 0 }
}

// Returns false for a night on the ice without a day's rations.
pub fn Report.dine(edit self, is_resting: Bool) -> Bool {
  if @mile == 0 {
    @crew.live_on_seal()
    return true
  }

  meal = @crew.dine(@load, is_resting)
  @load = @load.minus(meal)
  meal == @crew.daily_need()
}

pub fn Report.end_if_due(edit self) {
  if @crew.is_due_for_rescue() or @day >= route.last_day {
    @status = if @mile == 0 { :home } else { :rescued }
  }
}

pub data Withdrawal { day: Int, taker: Name, mile: Mile, goods: Supplies }

pub type Knowledge {
  pub readonly depots: Records = Map(),
  pub readonly parties: Map<Name, Report> = Map(),
  pub readonly withdrawals: Map<Stamp, Withdrawal> = Map(),
}

// Anything that could give a withdrawal away: the withdrawal itself, a depot's count or a load.
pub spec type News = withdrawal(Stamp, Withdrawal) | count(DepotId, Record) | report(Name, Report)

// Where it was seen at first hand.
pub spec fn News.mile(self) -> Int {
  match self {
    :withdrawal(_, withdrawal) => withdrawal.mile
    :count(_, record) => record.mile
    :report(_, report) => report.mile
  }
}

pub spec fn Knowledge.holds(self, news: News) -> Bool {
  match news {
    :withdrawal(stamp, withdrawal) => @withdrawals.get(stamp) == withdrawal
    :count(id, record) => @depots.get(id) == record
    :report(name, report) => @parties.get(name) == report
  }
}

pub fn Knowledge.new() -> Knowledge { Knowledge {} }

pub fn Knowledge.depot(self, id: DepotId) -> Record {
  @depots.get(id) else panic("only a depot that's on record is asked for")
}

// A party's report of itself, as of the last time that it took stock.
pub fn Knowledge.own_report(self, name: Name) -> Report {
  @parties.get(name) else panic("a party keeps a report of itself")
}

pub fn Knowledge.record_depot(edit self, id: DepotId, record: Record) { @depots[id] = record }

pub fn Knowledge.record_party(edit self, name: Name, report: Report) { @parties[name] = report }

pub fn Knowledge.record_withdrawal(edit self, stamp: Stamp, withdrawal: Withdrawal) {
  @withdrawals[stamp] = withdrawal
}

// Takes in another's knowledge. Where the two disagree, the later observation wins.
pub fn Knowledge.learn(edit self, other: Knowledge) {
  claim every stamp: Stamp {
    @withdrawals.has(stamp) == ((old @withdrawals).has(stamp) or other.withdrawals.has(stamp))
  }

  claim every news: News {
    if @holds(news) { (old self).holds(news) or other.holds(news) }
  }

  for id, record in other.depots {
    if record.stamp > (@depots.get(id)?.stamp else -1) { @depots[id] = record }
  }

  for (name, report) in @newer_reports(other) { @parties[name] = report }
  for stamp, withdrawal in other.withdrawals { @withdrawals[stamp] = withdrawal }
}

pub fn Knowledge.newer_reports(self, other: Knowledge) -> List<(Name, Report)> {
  other.parties.filter_map((name, report) => {
    if report.stamp > (@parties.get(name)?.stamp else -1) { (name, report) } else { none }
  })
}

pub fn Knowledge.unknown_withdrawals(self, other: Knowledge) -> List<Withdrawal> {
  other.withdrawals
    .filter_map((stamp, withdrawal) => if @withdrawals.has(stamp) { none } else { withdrawal })
    .sorted_by(withdrawal => withdrawal.day)
}

pub fn Withdrawal.describe(self) -> Text {
  "{@taker.title()} took {@goods.describe()} at {route.place_name(@mile)} on day {@day}"
}

pub fn Report.describe(self, name: Name) -> Text {
  place = route.place_name(@mile)
  match @status {
    :out =>
      "{name.title()} was at {place} on day {@day}, {@crew.condition()}, with {@load.describe()}"
    :home => "{name.title()} came home on day {@day}"
    :rescued => "{name.title()} was flown out from {place} on day {@day}"
    :joined => "{name.title()} joined the Leader on day {@day}"
  }
}

// Where a day's march ends in fair weather.
fn fair_march(haulers: Crew, load: Supplies, depots: [Record], from: Mile, to: Mile) -> Mile {
  pace = haulers.pace(route.region_ahead(from, to), load)
  route.advance(from, next_stop(depots, from, to), pace)
}

// A march halts at each depot that's believed to hold rations.
pub fn Record.halts_march(self, from: Mile, to: Mile) -> Bool {
  route.is_between(@mile, from, to) and @stock.rations() > 0
}

pub fn next_stop(depots: [Record], from: Mile, to: Mile) -> Mile {
  claim min(from, to) <= result <= max(from, to)
  claim result != from or from == to

  var stop = to
  for depot in depots {
    if depot.halts_march(from, stop) { stop = depot.mile }
  }

  stop
}

test "the next stop is the nearest stocked depot on the way" {
  depots = [(90, 5), (30, 5), (60, 0)].map(((mile, food)) => {
    Record { mile: Mile(mile), stock: Supplies { food }, day: 0 }
  })

  expect next_stop(depots, 100, 0) == 90 and next_stop(depots, 90, 0) == 30
  expect next_stop(depots, 30, 0) == 0 and next_stop(depots, 0, 100) == 30
  expect next_stop(depots, 30, 80) == 80
}

test "an old note can't undo a later count, whichever is read first" {
  var early = Knowledge.new(), late = Knowledge.new()
  early.record_depot(1, Record { mile: 60, stock: Supplies { food: 40 }, day: 9, stamp: 1 })
  late.record_depot(1, Record { mile: 60, stock: Supplies { food: 10 }, day: 9, stamp: 2 })
  late.learn(early)
  early.learn(late)
  expect early == late and early.depots.get(1)?.stock == Supplies { food: 10 }
}
