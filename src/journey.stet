// Carries one party forward to the end of its journey, in fair weather, for an estimate.
// This module mustn't import the expedition or the ice, which hold the truth.
import ./conduct { Activity, Situation }
import ./crew { Name }
import ./knowledge { Record, Report }
import ./route { Mile }
import ./supplies { Count, Supplies, nothing }

// A camp at a depot, at the end of an order's march or at the hut.
pub data Stop {
  day: Int,
  mile: Mile,
  days_in_hand: Int,  // On arrival.
  days_searched: Count = 0,
  is_depot_missed: Bool = false,
  taken: Supplies = nothing,
}

pub data Night { day: Int, mile: Mile, days_in_hand: Int }

// What a party takes from a depot, beyond what it has put there itself.
pub data Draw { day: Int, depot: Int, goods: Supplies }

pub type EstimatedJourney {
  pub readonly name: Name,
  pub readonly party: Report,
  may_search: Bool,
  depots: List<Record>,                // Those that it lays itself come last.
  buried: Map<Int, Supplies> = Map(),  // What it has put in each depot, and not taken back.
  pub readonly draws: List<Draw> = [],
  notes_at: Mile?,
  // The party as it ends each morning's work at a depot there.
  pub readonly notes: List<Report> = [],
  pub readonly stops: List<Stop> = [],
  is_camp_listed: Bool = false,  // The last of the stops is where it is now.
  pub readonly nights: List<Night> = [],
  pub readonly first_short: Night? = none,
}
  claim every method { is_no_older(@depots, old @depots) }

// What a party takes from each depot on its way north.
pub type Loading = what_it_needs | full_sleds

pub fn estimate_journey(
  name: Name,
  party: Report,
  depots: [Record],
  loading: Loading,
  may_search: Bool = true,
  notes_at: Mile? = none,
) -> EstimatedJourney {
  // Whatever a count shows may have been buried that day, so nobody draws on it any earlier.
  claim result.draws_after_counts(depots)
  claim if not may_search { EstimatedJourney.search never called }

  var journey = EstimatedJourney { name, party, may_search, depots: copy depots, notes_at }
  while journey.party.status == :out {
    invariant journey.draws_after_counts(depots) and is_no_older(journey.depots, depots)

    if loading == :full_sleds and journey.is_heading_north() {
      journey.draw(journey.party.crew.fill_up(journey.party.load, journey.situation().stock))
    }

    here = journey.situation()
    match conduct.next_action(edit journey.party.orders, here, () => here.depots) {
      :bury(goods) => journey.bury(goods)
      :draw(goods) => journey.draw(goods)
      :change_diet(diet) => journey.party.crew.diet = diet
      :give_up_half_rations => journey.party.crew.diet = :full
      :turn_back => if journey.first_short is none { journey.first_short = journey.tonight() }
      :finish => {
        journey.party.status = :home
        journey.leave_note()
      }
      :spend_day(activity) => {
        journey.leave_note()
        journey.spend_day(activity)
      }
    }
  }

  journey
}

spec fn EstimatedJourney.draws_after_counts(self, depots: [Record]) -> Bool {
  every draw in @draws {
    if 0 <= draw.depot < depots.size { draw.day >= depots[draw.depot].day }
  }
}

spec fn is_no_older(later: [Record], depots: [Record]) -> Bool {
  later.size >= depots.size and every at in 0..depots.size { later[at].day >= depots[at].day }
}

fn EstimatedJourney.is_heading_north(self) -> Bool {
  is_going_south = @party.orders.first() is some(:march(to)) and to > @party.mile
  @party.mile > 0 and not is_going_south
}

fn EstimatedJourney.has_found(self, depot: Record) -> Bool {
  depot.mile == @party.mile and depot.day >= @party.day
}

// What the party can get from this depot today. A count from a later day doesn't say what was there
// for it, so then it gets back only what it has buried itself.
fn EstimatedJourney.within_reach(self, at: Int) -> Supplies {
  depot = @depots[at]
  if not @has_found(depot) { return nothing }
  if depot.day > @party.day { @buried_in(at) } else { depot.stock }
}

fn EstimatedJourney.leave_note(edit self) {
  if @notes_at == @party.mile and @depots.any(depot => @has_found(depot)) { @notes.push(@party) }
}

fn EstimatedJourney.situation(self) -> Situation {
  var stock = nothing
  for at in 0..@depots.size { stock = stock.plus(@within_reach(at)) }

  Situation {
    crew: @party.crew,
    mile: @party.mile,
    load: @party.load,
    depots: @depots,
    stock,
    is_missing_a_depot: @depots.any(
      depot => depot.is_stocked_at(@party.mile) and not @has_found(depot)
    ),
    days_searched: @party.days_searched,
    may_search: @may_search,
    keeps_its_diet: @name == :leader,
  }
}

fn EstimatedJourney.tonight(self) -> Night {
  Night { day: @party.day, mile: @party.mile, days_in_hand: @party.crew.days_on(@party.load) }
}

// Lists this camp among the stops, unless it's there already, and returns its position.
fn EstimatedJourney.stop_here(edit self) -> Int {
  if not @is_camp_listed {
    Night { day, mile, days_in_hand } = @tonight()
    @stops.push(Stop { day, mile, days_in_hand })
    @is_camp_listed = true
  }

  @stops.size - 1
}

// Adds to the depot that the party is at, or else lays a new one.
fn EstimatedJourney.bury(edit self, goods: Supplies) {
  at = @depots.find_where(depot => @has_found(depot)) else @depots.size
  if at == @depots.size {
    @depots.push(Record { mile: @party.mile, stock: nothing, day: @party.day })
  }

  @party.load = @party.load.minus(goods)
  @depots[at].stock = @depots[at].stock.plus(goods)
  @buried[at] = @buried_in(at).plus(goods)
}

fn EstimatedJourney.buried_in(self, depot: Int) -> Supplies { @buried.get(depot) else nothing }

fn EstimatedJourney.draw(edit self, goods: Supplies) {
  claim every draw in @draws {
    (old @draws).has(draw)
      or (0 <= draw.depot < @depots.size and draw.day >= @depots[draw.depot].day)
  }

  if goods == nothing { return }
  stop = @stop_here()
  @stops[stop].taken = @stops[stop].taken.plus(goods)
  @party.load = @party.load.plus(goods)

  var wanted = goods
  for at in 0..@depots.size {
    portion = wanted.up_to(@within_reach(at))
    if portion == nothing { continue }
    @depots[at].stock = @depots[at].stock.minus(portion)
    own = portion.up_to(@buried_in(at))
    @buried[at] = @buried_in(at).minus(own)

    // No record counts on what it buried, so going on from an earlier note would leave it short.
    if own != nothing { @notes.clear() }
    if own != portion {
      @draws.push(Draw { day: @party.day, depot: at, goods: portion.minus(own) })
    }

    wanted = wanted.minus(portion)
  }
}

fn EstimatedJourney.spend_day(edit self, activity: Activity) {
  from = @party.mile
  is_resting = activity == :rest or @party.crew.is_stranded()
  @party.day += 1
  match activity {
    :march(to) => @march(to)
    :search => if not is_resting { @search() }
    :rest => {}
  }

  @dine(is_resting)
  conduct.end_day(edit @party.orders)
  is_at_a_stop =
    activity == :march(@party.mile) or @depots.any(depot => depot.is_stocked_at(@party.mile))
  if @party.mile != from and is_at_a_stop { _ = @stop_here() }
  @look_for_depots()
  if @is_camp_listed {
    stop = @stop_here()
    @stops[stop].is_depot_missed = @situation().is_missing_a_depot
  }

  @party.end_if_due()
}

fn EstimatedJourney.march(edit self, to: Mile) {
  from = @party.mile
  @party.march(to, @depots)
  if @party.mile != from { @is_camp_listed = false }
}

fn EstimatedJourney.search(edit self) {
  stop = @stop_here()
  @stops[stop].days_searched += 1
  @party.days_searched += 1
}

fn EstimatedJourney.dine(edit self, is_resting: Bool) {
  is_fed = @party.dine(is_resting)
  if @party.mile > 0 { @nights.push(@tonight()) }
  if not is_fed and @first_short is none { @first_short = @tonight() }
}

fn EstimatedJourney.look_for_depots(edit self) {
  Report { day, mile, days_searched, .. } = copy @party
  for edit depot in @depots {
    if depot.mile == mile and depot.is_likely_found(day, days_searched) {
      depot.day = max(depot.day, day)
    }
  }
}
