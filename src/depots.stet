// Laying depots, finding them again, and drawing on them.
part of expedition

// The ice carries a depot sideways off the trail, so it stays level with its mile.
// Its note holds all that was known to the parties that have called there.
type Depot {
  mile: Mile,
  laid_on: Count,
  last_filled: Stamp = 0,  // When food or fuel was last buried in it.
  note: Knowledge = Knowledge.new(),
}

fn Expedition.stock_of(self, id: DepotId) -> Supplies { @stores.at(:depot(id)) }

// How far the depot is from where the party would look for it.
fn Expedition.drift_for(self, name: Name, id: DepotId) -> Int {
  fixed_on = @party(name).knowledge.depots.get(id)?.day else @depots[id].laid_on
  (@day - fixed_on) * @ice.drift_per_day(@depots[id].mile)
}

fn Expedition.can_find(self, name: Name, id: DepotId, days_searched: Count) -> Bool {
  spec light = @ice.weather(@day, route.region_at(@depots[id].mile))
  claim if id < @depots.size {
    result == search.is_found(@drift_for(name, id), @stock_of(id).flags, light, days_searched)
  }

  // Unlike `search.long_search_succeeds`, these give the help's 500 yards a day, and the second
  // holds wherever the depot lies, since no ice moves more than 75 yards a day.
  claim if days_searched * 500 >= @drift_for(name, id) { result }
  claim if days_searched * 500 >= @day * 75 { result }

  weather = @ice.weather(@day, route.region_at(@depots[id].mile))
  search.is_found(@drift_for(name, id), @stock_of(id).flags, weather, days_searched)
}

// This adds to `search.flags_never_hurt` that flags count in no other way toward finding a real
// depot. The two expeditions are alike in their ice and in what the party knows.
pub proof fn flags_never_hide_a_depot(
  few: Expedition,
  many: Expedition,
  name: Name,
  id: DepotId,
  days: Count,
) {
  require few.ice == many.ice, few.day == many.day, identical(few.depots, many.depots)
  require identical(few.parties.get(name), many.parties.get(name)), few.is_at(name, id)
  require few.stock_of(id).flags <= many.stock_of(id).flags

  claim if few.can_find(name, id, days) returns true
      and many.can_find(name, id, days) returns is_found {
    is_found
  }
}

// Whether the party has no record of the depot, or it has been refilled since that record's count.
// What it holds now mustn't matter, or a march that went by would give a withdrawal away.
fn Expedition.is_strange(self, name: Name, id: DepotId) -> Bool {
  record = @party(name).knowledge.depots.get(id) else return true
  record.stamp < @depots[id].last_filled
}

// Cuts a march short where the party catches sight of a depot that's new to it, or refilled.
fn Expedition.first_strange_depot(self, name: Name, to: Mile) -> Mile {
  // A depot that's out of sight holds nobody up.
  claim result == to or @sees_a_depot_at(name, result)

  from = @party(name).mile
  var stop = to
  for id, depot in @depots {
    is_on_the_way = route.is_between(depot.mile, from, stop)
    if is_on_the_way and @is_strange(name, id) and @can_find(name, id, 0) { stop = depot.mile }
  }

  stop
}

spec fn Expedition.sees_a_depot_at(self, name: Name, mile: Int) -> Bool {
  any id in 0..@depots.size { @depots[id].mile == mile and @can_find(name, id, 0) }
}

// Finds the depots that are within the party's reach.
fn Expedition.visit_depots(edit self, name: Name) {
  claim only_one_heard(old self, self, name)
  claim if (old self).has_no_depot(name) { heard_nothing(old self, self, name) }
  claim @has_missed_nothing(name)

  for id in 0..@depots.size {
    invariant only_one_heard(old self, self, name)
    invariant if (old self).has_no_depot(name) { heard_nothing(old self, self, name) }
    invariant every earlier in 0..id { @has_not_missed(name, earlier) }

    if @depots[id].mile == @party(name).mile { @visit_depot(name, id) }
  }
}

// If the party finds the depot, it reads the note, counts the stock, and leaves a new note.
fn Expedition.visit_depot(edit self, name: Name, id: DepotId) {
  proved require @is_at(name, id)
  spec was = old self
  claim only_one_heard(was, self, name)
  claim @has_found(name, id)
    == (was.has_found(name, id) or was.can_find(name, id, was.party(name).days_searched))

  // Finding a depot fixes its position afresh, and one that isn't found gives nothing away.
  claim if @has_found(name, id) { @drift_for(name, id) == 0 } else { identical(self, was) }

  if not @party(name).found.has(id) {
    if not @can_find(name, id, @party(name).days_searched) { return }
    @find_depot(name, id)
  }

  @read_note(name, id)
  @count_and_leave_note(name, id)
}

spec fn Expedition.has_found(self, name: Name, id: Int) -> Bool {
  @parties.get(name) is some(party) and party.found.has(id)
}

spec fn Expedition.days_searched(self, name: Name) -> Int {
  @parties.get(name)?.days_searched else 0
}

// No ice moves more than 75 yards a day, and a day's search covers 500.
spec fn Expedition.has_outsearched_the_drift(self, name: Name) -> Bool {
  @days_searched(name) * 500 >= @day * 75
}

spec fn Expedition.has_not_missed(self, name: Name, id: Int) -> Bool {
  if @is_at(name, id) and @has_outsearched_the_drift(name) { @has_found(name, id) }
}

spec fn Expedition.has_missed_nothing(self, name: Name) -> Bool {
  every id in 0..@depots.size { @has_not_missed(name, id) }
}

fn Expedition.find_depot(edit self, name: Name, id: DepotId) {
  proved require @is_at(name, id)
  claim only_one_heard(old self, self, name) and @has_found(name, id)

  @party(name).found.push(id)
  if id != hut { @write_news(name, @finding_remark(name, id)) }
}

fn Expedition.count_and_leave_note(edit self, name: Name, id: DepotId) {
  proved require @is_at(name, id)
  claim only_one_heard(old self, self, name)
  claim @party(name).knowledge.depots.get(id)?.day == @day

  stamp = @next_stamp()
  record = Record { mile: @depots[id].mile, stock: @stock_of(id), day: @day, stamp }
  @party(name).knowledge.record_depot(id, record)
  @depots[id].note = @party(name).knowledge
}

fn Expedition.finding_remark(self, name: Name, id: DepotId) -> Text {
  stock = @stock_of(id).describe()
  if not @party(name).knowledge.depots.has(id) { return "Came on a depot that holds {stock}." }
  drift = @drift_for(name, id)
  if drift == 0 { return "At the depot. It holds {stock}." }
  "Found the depot, {drift.with_commas()} yards off its recorded position. It holds {stock}."
}

fn Expedition.search_for_a_day(edit self, name: Name) {
  spec was = (old self).party(name)
  spec is_blizzard = (old @ice).weather(old @day, route.region_at(was.mile)) == :blizzard
  claim @party(name).days_searched
    == was.days_searched + if is_blizzard or was.crew.strength == 0 { 0 } else { 1 }

  if not @is_stormbound(name) and not @party(name).crew.is_stranded() {
    @party(name).days_searched += 1
  }
}

// Tells of a fruitless day, whether the party has just arrived or has been searching.
fn Expedition.write_if_missing(edit self, name: Name) {
  if not @party(name).is_missing_a_depot() { return }
  swept = @party(name).days_searched * search.sweep_per_day
  if swept > 0 {
    return @write(name, "Swept the ice to {swept.with_commas()} yards. No depot.")
  }

  light = if @ice.weather(@day, route.region_at(@party(name).mile)) == :clear {
    ""
  } else {
    " in this murk"
  }

  @write_news(name, "The depot should be here, but there's no sign of it{light}.")
}

fn Expedition.stock_within_reach(self, name: Name) -> Supplies {
  claim result.food == @party(name).found.sum(id => @stock_of(id).food)
  claim result.fuel == @party(name).found.sum(id => @stock_of(id).fuel)
  claim result.flags == @party(name).found.sum(id => @stock_of(id).flags)

  var stock = nothing
  for id in @party(name).found { stock = stock.plus(@stock_of(id)) }
  stock
}

// Adds to the depot that the party is at, or else lays a new one.
fn Expedition.deposit(edit self, name: Name, goods: Supplies) {
  is_new = @party(name).found.is_empty()
  if is_new {
    @depots.push(Depot { mile: @party(name).mile, laid_on: @day })
    @party(name).found.push(@depots.size - 1)
  }

  id = @party(name).found[0]
  @stores.move(goods, :sleds(name), :depot(id))
  if goods.rations() > 0 { @depots[id].last_filled = @next_stamp() }
  @write(name, "{if is_new { "Laid a depot with" } else { "Stored" }} {goods.describe()}.")
  @update_camp(name)
}

fn Expedition.withdraw(edit self, name: Name, goods: Supplies) {
  require @stock_within_reach(name).covers(goods)
  proved require @is_formed(name)
  proved require goods.rations() <= @party(name).crew.room(@load_of(name))

  var wanted = goods
  for id in copy @party(name).found {
    invariant @is_formed(name) and wanted.rations() <= @party(name).crew.room(@load_of(name))

    portion = wanted.up_to(@stock_of(id))
    @stores.move(portion, :depot(id), :sleds(name))
    wanted = wanted.minus(portion)
  }

  prove news_stays_in_camp(old self, self)  // Only goods have moved so far.
  stamp = @next_stamp()
  withdrawal = Withdrawal { day: @day, taker: name, mile: @party(name).mile, goods }
  @party(name).knowledge.record_withdrawal(stamp, withdrawal)
  prove news_stays_in_camp(old self, self)  // The withdrawal is news of this camp.
  @write(name, "Took {goods.describe()}, and left {@stock_within_reach(name).describe()}.")
  @update_camp(name)
}

// The cold perishes the seals of buried tins.
fn Expedition.leak_fuel(edit self) {
  for id in hut + 1..@depots.size {
    if @ice.has_leak(@day, @depots[id].mile, @stock_of(id).fuel) {
      @stores.lose(Supplies { fuel: 1 }, :depot(id))
    }
  }
}
