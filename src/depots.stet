// Laying depots, finding them again, and drawing on them.
part of expedition

// The ice carries a depot sideways off the trail, so it stays level with its mile.
// Its note holds all that was known to the parties that have called there.
type Depot { mile: Mile, laid_on: Int, note: Knowledge = Knowledge.new() }

fn Expedition.stock_of(self, id: DepotId) -> Supplies { @stores.at(:depot(id)) }

// How far the depot is from where the party would look for it.
fn Expedition.drift_for(self, name: Name, id: DepotId) -> Int {
  fixed_on = @party(name).knowledge.depots.get(id)?.day else @depots[id].laid_on
  (@day - fixed_on) * @ice.drift_per_day(@depots[id].mile)
}

fn Expedition.can_find(self, name: Name, id: DepotId, days_searched: Count) -> Bool {
  weather = @ice.weather(@day, route.region_at(@depots[id].mile))
  search.is_found(@drift_for(name, id), @stock_of(id).flags, weather, days_searched)
}

// Cuts a march short where the party catches sight of a depot that it has no record of.
fn Expedition.first_strange_depot(self, name: Name, to: Mile) -> Mile {
  from = @party(name).mile
  var stop = to
  for id, depot in @depots {
    is_strange = not @party(name).knowledge.depots.has(id)
    if is_strange and route.is_between(depot.mile, from, stop) and @can_find(name, id, 0) {
      stop = depot.mile
    }
  }

  stop
}

// Finds the depots that are within the party's reach. At each that it has found here, it reads the
// note, counts the stock, and leaves a new note.
fn Expedition.visit_depots(edit self, name: Name) {
  claim only_one_heard(old self, self, name)
  claim if (old self).has_no_depot(name) { heard_nothing(old self, self, name) }

  for id in 0..@depots.size {
    invariant only_one_heard(old self, self, name)
    invariant if (old self).has_no_depot(name) { heard_nothing(old self, self, name) }

    if @depots[id].mile != @party(name).mile { continue }
    if not @party(name).found.has(id) {
      if not @can_find(name, id, @party(name).days_searched) { continue }
      @find_depot(name, id)
    }

    @read_note(name, id)
    @count_and_leave_note(name, id)
  }
}

fn Expedition.find_depot(edit self, name: Name, id: DepotId) {
  proved require @is_at(name, id)
  claim only_one_heard(old self, self, name)

  @party(name).found.push(id)
  if id != hut { @write_news(name, @finding_remark(name, id)) }
}

fn Expedition.count_and_leave_note(edit self, name: Name, id: DepotId) {
  proved require @is_at(name, id)
  claim only_one_heard(old self, self, name)

  stamp = @next_stamp()
  record = Record { mile: @depots[id].mile, stock: @stock_of(id), day: @day, stamp }
  @party(name).knowledge.record_depot(id, record)
  @depots[id].note = @party(name).knowledge
}

fn Expedition.finding_remark(self, name: Name, id: DepotId) -> Text {
  stock = @stock_of(id).describe()
  if not @party(name).knowledge.depots.has(id) { return "Came on a depot that holds {stock}." }
  drift = @drift_for(name, id)
  if drift == 0 { return "At the depot. It holds {stock}." }
  "Found the depot, {drift.with_commas()} yards off its recorded position. It holds {stock}."
}

fn Expedition.search_for_a_day(edit self, name: Name) {
  if not @is_stormbound(name) and not @party(name).crew.is_stranded() {
    @party(name).days_searched += 1
  }
}

// Tells of a fruitless day, whether the party has just arrived or has been searching.
fn Expedition.write_if_missing(edit self, name: Name) {
  if not @party(name).is_missing_a_depot() { return }
  swept = @party(name).days_searched * search.sweep_per_day
  if swept > 0 {
    return @write(name, "Swept the ice to {swept.with_commas()} yards. No depot.")
  }

  light = if @ice.weather(@day, route.region_at(@party(name).mile)) == :clear {
    ""
  } else {
    " in this murk"
  }

  @write_news(name, "The depot should be here, but there's no sign of it{light}.")
}

fn Expedition.stock_within_reach(self, name: Name) -> Supplies {
  claim result.food == @party(name).found.sum(id => @stock_of(id).food)
  claim result.fuel == @party(name).found.sum(id => @stock_of(id).fuel)

  var stock = nothing
  for id in @party(name).found { stock = stock.plus(@stock_of(id)) }
  stock
}

// Adds to the depot that the party is at, or else lays a new one.
fn Expedition.deposit(edit self, name: Name, goods: Supplies) {
  is_new = @party(name).found.is_empty()
  if is_new {
    @depots.push(Depot { mile: @party(name).mile, laid_on: @day })
    @party(name).found.push(@depots.size - 1)
  }

  @stores.move(goods, :sleds(name), :depot(@party(name).found[0]))
  @write(name, "{if is_new { "Laid a depot with" } else { "Stored" }} {goods.describe()}.")
  @exchange_news([name])
}

fn Expedition.withdraw(edit self, name: Name, goods: Supplies) {
  require @stock_within_reach(name).covers(goods)
  proved require @is_formed(name)
  proved require goods.rations() <= @party(name).crew.room(@load_of(name))

  var wanted = goods
  for id in copy @party(name).found {
    invariant @is_formed(name) and wanted.rations() <= @party(name).crew.room(@load_of(name))

    share = wanted.up_to(@stock_of(id))
    @stores.move(share, :depot(id), :sleds(name))
    wanted = wanted.minus(share)
  }

  stamp = @next_stamp()
  withdrawal = Withdrawal { day: @day, taker: name, mile: @party(name).mile, goods }
  @party(name).knowledge.record_withdrawal(stamp, withdrawal)
  @write(name, "Took {goods.describe()}, and left {@stock_within_reach(name).describe()}.")
  @exchange_news([name])
}

// The cold perishes the seals of buried tins.
fn Expedition.leak_fuel(edit self) {
  for id in hut + 1..@depots.size {
    if @ice.has_leak(@day, @depots[id].mile, @stock_of(id).fuel) {
      @stores.lose(Supplies { fuel: 1 }, :depot(id))
    }
  }
}
