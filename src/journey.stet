// Carries one party forward to the end of its journey, in fair weather, for an estimate.
// This module mustn't import the expedition or the ice, which hold the truth.
import ./conduct { Action, Activity, Situation }
import ./knowledge { Record, Records, Report }
import ./route { Mile }
import ./stores { DepotId }
import ./supplies { Count, Supplies, nothing }

// A camp at a depot, at the end of an order's march or at the hut.
pub data Stop {
  day: Int,
  mile: Mile,
  days_in_hand: Int,  // On arrival.
  days_searched: Count = 0,
  is_depot_missed: Bool = false,
  taken: Supplies = nothing,
}

pub data Night { day: Int, mile: Mile, days_in_hand: Int }

// What a party takes from a depot, beyond what it has put there itself.
pub data Draw { day: Int, depot: DepotId, goods: Supplies }

// A depot as the party can expect it to stand.
type EstimatedDepot {
  id: DepotId?,  // One that the party lays on this journey has none, and is in nobody's records.
  record: Record,  // The stock changes as the party works there, but the day of the count doesn't.
  fixed_on: Int,  // It drifts from this day, which is that of the count until the party finds it.
  is_found: Bool,  // The party is at it now.
  buried: Supplies = nothing,  // What the party has put in it, and not taken back.
}

pub type EstimatedJourney {
  pub readonly party: Report,
  depots: List<EstimatedDepot>,  // Those that it lays itself come last.
  pub readonly draws: List<Draw> = [],
  pub readonly stops: List<Stop> = [],
  is_camp_listed: Bool = false,  // The last of the stops is where it is now.
  pub readonly nights: List<Night> = [],
  pub readonly first_short: Night? = none,
}

// The ways in which the leader might go home. It comes last, so it's free to fill the sleds at each
// depot on the way north, or else it takes what it needs. Of two that end alike, the earlier is
// used.
pub table Way          | fills_sleds: Bool | may_search: Bool {
  laden                | true              | true
  light                | false             | true
  laden_without_search | true              | false
  light_without_search | false             | false
}

pub fn support_journey(take party: Report, records: Records) -> EstimatedJourney {
  claim result.draws_after_counts(records)

  var journey = EstimatedJourney.new(party, records)
  while journey.party.status == :out {
    invariant journey.keeps_to_counts(records)

    action = journey.support_action()
    journey.carry_out(action)
  }

  journey
}

// The leader keeps to its diet, which only the player changes, and reckons its needs at that.
pub fn leaders_journey(party: Report, records: Records, way: Way) -> EstimatedJourney {
  claim result.draws_after_counts(records)
  claim if way is :laden_without_search | :light_without_search {
    EstimatedJourney.search never called
  }

  var journey = EstimatedJourney.new(party, records)
  while journey.party.status == :out {
    invariant journey.keeps_to_counts(records)

    if way.fills_sleds and journey.is_heading_north() {
      journey.draw(journey.party.crew.fill_up(journey.party.load, journey.stock_within_reach()))
    }

    // A party searches only for a depot that it misses.
    var here = journey.situation()
    if not way.may_search { here.is_missing_a_depot = false }
    action = conduct.next_action(
      edit journey.party.orders,
      here,
      here.crew.diet,
      () => records_of(journey.depots),
    )
    journey.carry_out(action)
  }

  journey
}

pub fn EstimatedJourney.new(take party: Report, records: Records) -> EstimatedJourney {
  // A party that's at a depot on the day of its count, or earlier, can't have lost sight of it.
  depots = records.map((id, record) => EstimatedDepot {
    id,
    record,
    fixed_on: record.day,
    is_found: record.mile == party.mile and record.day >= party.day,
  })

  EstimatedJourney { party, depots }
}

pub fn EstimatedJourney.support_action(edit self) -> Action {
  here = @situation()
  conduct.support_action(edit @party.orders, here, () => records_of(@depots))
}

pub fn EstimatedJourney.carry_out(edit self, action: Action) {
  match action {
    :bury(goods) => @bury(goods)
    :draw(goods) => @draw(goods)
    :change_diet(diet) => @party.crew.diet = diet
    :give_up_half_rations => @party.crew.diet = :full
    :turn_back => if @first_short is none { @first_short = @tonight() }
    :finish => @party.status = :home
    :spend_day(activity) => @spend_day(activity)
  }
}

// Leaves in the records what this journey would leave for a party that comes after it.
pub fn EstimatedJourney.take_draws_from(self, edit records: Records) {
  for draw in @draws {
    edit record = records.get(draw.depot) else panic("a draw is on a depot that's on record")
    record.stock = record.stock.minus(draw.goods)
  }
}

pub fn EstimatedJourney.is_at_a_depot(self, mile: Mile) -> Bool {
  @party.mile == mile and @depots.any(depot => depot.is_found)
}

// All that the party has buried on this journey, and not taken back.
pub fn EstimatedJourney.still_buried(self) -> Supplies {
  var goods = nothing
  for depot in @depots { goods = goods.plus(depot.buried) }
  goods
}

// Whatever a count shows may have been buried that day, so nobody draws on it any earlier.
pub spec fn EstimatedJourney.draws_after_counts(self, records: Records) -> Bool {
  every draw in @draws {
    records.get(draw.depot) is some(record) and draw.day >= record.day
  }
}

pub spec fn EstimatedJourney.keeps_to_counts(self, records: Records) -> Bool {
  @draws_after_counts(records) and every depot in @depots {
    if depot.id is some(id) { records.get(id)?.day == depot.record.day }
  }
}

fn EstimatedJourney.is_heading_north(self) -> Bool {
  is_going_south = @party.orders.first() is some(:march(to)) and to > @party.mile
  @party.mile > 0 and not is_going_south
}

fn records_of(depots: [EstimatedDepot]) -> List<Record> { depots.map(depot => depot.record) }

// What the party can get from it on that day. A count from a later day doesn't say what was there
// for the party, so then it gets back only what it has buried itself.
fn EstimatedDepot.within_reach(self, day: Int) -> Supplies {
  if not @is_found { return nothing }
  if @record.day > day { @buried } else { @record.stock }
}

fn EstimatedJourney.stock_within_reach(self) -> Supplies {
  var stock = nothing
  for depot in @depots { stock = stock.plus(depot.within_reach(@party.day)) }
  stock
}

fn EstimatedJourney.is_missing_a_depot(self) -> Bool {
  @depots.any(depot => depot.record.is_stocked_at(@party.mile) and not depot.is_found)
}

fn EstimatedJourney.situation(self) -> Situation {
  Situation {
    crew: @party.crew,
    mile: @party.mile,
    load: @party.load,
    stock: @stock_within_reach(),
    is_missing_a_depot: @is_missing_a_depot(),
    days_searched: @party.days_searched,
    has_a_halt_ahead: @depots.any(depot => depot.record.halts_march(@party.mile, 0)),
  }
}

fn EstimatedJourney.tonight(self) -> Night {
  Night { day: @party.day, mile: @party.mile, days_in_hand: @party.crew.days_on(@party.load) }
}

// Lists this camp among the stops, unless it's there already, and returns its position.
fn EstimatedJourney.stop_here(edit self) -> Int {
  if not @is_camp_listed {
    Night { day, mile, days_in_hand } = @tonight()
    @stops.push(Stop { day, mile, days_in_hand })
    @is_camp_listed = true
  }

  @stops.size - 1
}

// Adds to the depot that the party is at, or else lays a new one.
fn EstimatedJourney.bury(edit self, goods: Supplies) {
  at = @depots.find_where(depot => depot.is_found) else @depots.size
  if at == @depots.size {
    record = Record { mile: @party.mile, stock: nothing, day: @party.day }
    @depots.push(EstimatedDepot { id: none, record, fixed_on: record.day, is_found: true })
  }

  @party.load = @party.load.minus(goods)
  edit depot = @depots[at]
  depot.record.stock = depot.record.stock.plus(goods)
  depot.buried = depot.buried.plus(goods)
}

fn EstimatedJourney.draw(edit self, goods: Supplies) {
  if goods == nothing { return }
  stop = @stop_here()
  @stops[stop].taken = @stops[stop].taken.plus(goods)
  @party.load = @party.load.plus(goods)

  var wanted = goods
  for edit depot in @depots {
    portion = wanted.up_to(depot.within_reach(@party.day))
    own = portion.up_to(depot.buried)
    depot.record.stock = depot.record.stock.minus(portion)
    depot.buried = depot.buried.minus(own)
    if own != portion and depot.id is some(id) {
      @draws.push(Draw { day: @party.day, depot: id, goods: portion.minus(own) })
    }

    wanted = wanted.minus(portion)
  }
}

fn EstimatedJourney.spend_day(edit self, activity: Activity) {
  from = @party.mile
  is_resting = activity == :rest or @party.crew.is_stranded()
  @party.day += 1
  match activity {
    :march(to) => @march(to)
    :search => if not is_resting { @search() }
    :rest => {}
  }

  @dine(is_resting)
  conduct.end_day(edit @party.orders)
  is_at_a_stop =
    activity == :march(@party.mile) or @depots.any(depot => depot.record.is_stocked_at(@party.mile))
  if @party.mile != from and is_at_a_stop { _ = @stop_here() }
  @look_for_depots()
  if @is_camp_listed {
    stop = @stop_here()
    @stops[stop].is_depot_missed = @is_missing_a_depot()
  }

  @party.end_if_due()
}

fn EstimatedJourney.march(edit self, to: Mile) {
  from = @party.mile
  @party.march(to, records_of(@depots))
  if @party.mile != from { @is_camp_listed = false }
}

fn EstimatedJourney.search(edit self) {
  stop = @stop_here()
  @stops[stop].days_searched += 1
  @party.days_searched += 1
}

fn EstimatedJourney.dine(edit self, is_resting: Bool) {
  is_fed = @party.dine(is_resting)
  if @party.mile > 0 { @nights.push(@tonight()) }
  if not is_fed and @first_short is none { @first_short = @tonight() }
}

fn EstimatedJourney.look_for_depots(edit self) {
  Report { day, mile, days_searched, .. } = copy @party
  for edit depot in @depots {
    depot.is_found = depot.record.mile == mile
      and depot.record.is_likely_found(day - depot.fixed_on, days_searched)
    if depot.is_found { depot.fixed_on = max(depot.fixed_on, day) }
  }
}
