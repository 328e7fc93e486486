// The return estimate: the way home in fair weather, on what one party knows.
// This module mustn't import the expedition or the ice, which hold the truth.
import ./conduct { Activity, Situation }
import ./crew { Name }
import ./knowledge { Knowledge, Record, Report, Withdrawal }
import ./orders { Order }
import ./route { Mile }
import ./stores { DepotId }
import ./supplies { Count, Supplies, nothing }

// A camp at a depot, at the end of an order's march or at the hut.
pub data Stop {
  day: Int,
  mile: Mile,
  days_in_hand: Int,  // On arrival.
  days_searched: Count = 0,
  is_depot_missed: Bool = false,
  taken: Supplies = nothing,
}

pub data Night { day: Int, mile: Mile, days_in_hand: Int }

pub data Forecast {
  expected_withdrawals: List<Withdrawal>,  // By other parties, which nothing has confirmed.
  stops: List<Stop>,
  tightest: Night?,  // Where the usual blizzards would leave least in hand.
  first_short: Night?,
  end: Report,
}

pub fn forecast(known: Knowledge, name: Name, orders: [Order]) -> Forecast {
  var depots = known.depots.values(), expected_withdrawals = List<Withdrawal>()
  for other in others_journeys(known, name, edit depots) {
    for draw in other.draws {
      mile = depots[draw.depot].mile
      if mile == 0 { continue }
      expected_withdrawals.push(Withdrawal {
        day: draw.day,
        taker: other.name,
        mile,
        goods: draw.goods,
      })
    }
  }

  own = known.own_report(name)
  journey = own_journey(name, Report { ..own, orders: copy orders, status: :out }, depots)
  Forecast {
    expected_withdrawals,
    stops: journey.stops,
    tightest: journey.nights.min_by(
      night => night.days_in_hand - usual_blizzards(night.day - own.day)
    ),
    first_short: journey.first_short,
    end: journey.party,
  }
}

// The party's records, less what its estimate allows for other parties.
pub fn expected_depots(known: Knowledge, name: Name) -> List<Record> {
  var depots = known.depots.values()
  _ = others_journeys(known, name, edit depots)
  depots
}

// Other support parties are expected to reach each depot first, so their draws come off its stock.
fn others_journeys(
  known: Knowledge,
  name: Name,
  edit depots: List<Record>,
  notes_at: Mile? = none,
) -> List<EstimatedJourney> {
  var journeys = List<EstimatedJourney>()
  for other, report in known.parties {
    if other == name or other == :leader or report.status != :out { continue }
    journey = estimate_journey(other, report, depots, :what_it_needs, notes_at: notes_at)
    for draw in journey.draws {
      depots[draw.depot].stock = depots[draw.depot].stock.minus(draw.goods)
    }

    journeys.push(journey)
  }

  journeys
}

// The leader's records, with what it can expect to learn by finding this depot on that day: what
// has been taken from it, and how far each party that has called there since the last count had
// got. Without that, those parties would be estimated again on what they had left behind.
pub fn after_finding(known: Knowledge, id: DepotId, day: Int) -> Knowledge {
  ids = known.depots.keys()
  counted = known.depot(id)
  var later = copy known, depots = known.depots.values()
  for other in others_journeys(known, :leader, edit depots, counted.mile) {
    at = other.notes.find_last_where(note => counted.day <= note.day < day)
    if at is some(last) { later.record_party(other.name, other.notes[last]) }
    for draw in other.draws {
      is_noted = at is some(last) and draw.day <= other.notes[last].day
      if is_noted or (ids[draw.depot] == id and draw.day < day) {
        record = later.depot(ids[draw.depot])
        later.record_depot(ids[draw.depot], Record {
          ..record,
          stock: record.stock.minus(draw.goods),
        })
      }
    }
  }

  later
}

// The days that blizzards usually add to so many fair ones.
pub fn usual_blizzards(fair_days: Int) -> Int { (fair_days + 4) / 9 }

// What a party takes from a depot, beyond what it has put there itself.
type Draw { day: Int, depot: Int, goods: Supplies }

type EstimatedJourney {
  name: Name,
  party: Report,
  may_search: Bool,
  depots: List<Record>,                // Those that it lays itself come last.
  buried: Map<Int, Supplies> = Map(),  // What it has put in each depot, and not taken back.
  draws: List<Draw> = [],
  notes_at: Mile?,
  notes: List<Report> = [],  // The party as it ends each morning's work at a depot there.
  stops: List<Stop> = [],
  is_camp_listed: Bool = false,  // The last of the stops is where it is now.
  nights: List<Night> = [],
  first_short: Night? = none,
}
  claim every method { is_no_older(@depots, old @depots) }

// What a party takes from each depot on its way north.
type Loading = what_it_needs | full_sleds

// The leader searches as a support party would, unless making no search at all ends better.
fn own_journey(name: Name, party: Report, depots: [Record]) -> EstimatedJourney {
  // The leader's estimate never ends worse than it would with no search, laden or light.
  claim if name == :leader {
    result.trouble()
        <= estimate_journey(name, party, depots, :what_it_needs, may_search: false).trouble()
      and result.trouble()
        <= estimate_journey(name, party, depots, :full_sleds, may_search: false).trouble()
  }

  if name != :leader { return estimate_journey(name, party, depots, :what_it_needs) }
  searching = leaders_journey(party, depots, may_search: true)
  if searching.trouble() == no_trouble { return searching }
  direct = leaders_journey(party, depots, may_search: false)
  if direct.trouble() < searching.trouble() { direct } else { searching }
}

// The leader comes last, and so fills the sleds, unless their weight makes for a worse end.
fn leaders_journey(party: Report, depots: [Record], may_search: Bool) -> EstimatedJourney {
  light = estimate_journey(:leader, party, depots, :what_it_needs, may_search)
  laden = estimate_journey(:leader, party, depots, :full_sleds, may_search)
  if light.trouble() < laden.trouble() { light } else { laden }
}

const no_trouble = (false, false)

// Being flown out is worse than going short.
fn EstimatedJourney.trouble(self) -> (Bool, Bool) {
  (@party.status != :home, @first_short is not none)
}

fn estimate_journey(
  name: Name,
  party: Report,
  depots: [Record],
  loading: Loading,
  may_search: Bool = true,
  notes_at: Mile? = none,
) -> EstimatedJourney {
  // Whatever a count shows may have been buried that day, so nobody draws on it any earlier.
  claim result.draws_after_counts(depots)
  claim if not may_search { EstimatedJourney.search never called }

  var journey = EstimatedJourney { name, party, may_search, depots: copy depots, notes_at }
  while journey.party.status == :out {
    invariant journey.draws_after_counts(depots) and is_no_older(journey.depots, depots)

    if loading == :full_sleds and journey.is_heading_north() {
      journey.draw(journey.party.crew.fill_up(journey.party.load, journey.situation().stock))
    }

    here = journey.situation()
    match conduct.next_action(edit journey.party.orders, here, () => here.depots) {
      :bury(goods) => journey.bury(goods)
      :draw(goods) => journey.draw(goods)
      :change_diet(diet) => journey.party.crew.diet = diet
      :give_up_half_rations => journey.party.crew.diet = :full
      :turn_back => if journey.first_short is none { journey.first_short = journey.tonight() }
      :finish => {
        journey.party.status = :home
        journey.leave_note()
      }
      :spend_day(activity) => {
        journey.leave_note()
        journey.spend_day(activity)
      }
    }
  }

  journey
}

spec fn EstimatedJourney.draws_after_counts(self, depots: [Record]) -> Bool {
  every draw in @draws {
    if 0 <= draw.depot < depots.size { draw.day >= depots[draw.depot].day }
  }
}

spec fn is_no_older(later: [Record], depots: [Record]) -> Bool {
  later.size >= depots.size and every at in 0..depots.size { later[at].day >= depots[at].day }
}

fn EstimatedJourney.is_heading_north(self) -> Bool {
  is_going_south = @party.orders.first() is some(:march(to)) and to > @party.mile
  @party.mile > 0 and not is_going_south
}

fn EstimatedJourney.has_found(self, depot: Record) -> Bool {
  depot.mile == @party.mile and depot.day >= @party.day
}

// What the party can get from this depot today. A count from a later day doesn't say what was there
// for it, so then it gets back only what it has buried itself.
fn EstimatedJourney.within_reach(self, at: Int) -> Supplies {
  depot = @depots[at]
  if not @has_found(depot) { return nothing }
  if depot.day > @party.day { @buried_in(at) } else { depot.stock }
}

fn EstimatedJourney.leave_note(edit self) {
  if @notes_at == @party.mile and @depots.any(depot => @has_found(depot)) { @notes.push(@party) }
}

fn EstimatedJourney.situation(self) -> Situation {
  var stock = nothing
  for at in 0..@depots.size { stock = stock.plus(@within_reach(at)) }

  Situation {
    crew: @party.crew,
    mile: @party.mile,
    load: @party.load,
    depots: @depots,
    stock,
    is_missing_a_depot: @depots.any(
      depot => depot.is_stocked_at(@party.mile) and not @has_found(depot)
    ),
    days_searched: @party.days_searched,
    may_search: @may_search,
    keeps_its_diet: @name == :leader,
  }
}

fn EstimatedJourney.tonight(self) -> Night {
  Night { day: @party.day, mile: @party.mile, days_in_hand: @party.crew.days_on(@party.load) }
}

// Lists this camp among the stops, unless it's there already, and returns its position.
fn EstimatedJourney.stop_here(edit self) -> Int {
  if not @is_camp_listed {
    Night { day, mile, days_in_hand } = @tonight()
    @stops.push(Stop { day, mile, days_in_hand })
    @is_camp_listed = true
  }

  @stops.size - 1
}

// Adds to the depot that the party is at, or else lays a new one.
fn EstimatedJourney.bury(edit self, goods: Supplies) {
  at = @depots.find_where(depot => @has_found(depot)) else @depots.size
  if at == @depots.size {
    @depots.push(Record { mile: @party.mile, stock: nothing, day: @party.day })
  }

  @party.load = @party.load.minus(goods)
  @depots[at].stock = @depots[at].stock.plus(goods)
  @buried[at] = @buried_in(at).plus(goods)
}

fn EstimatedJourney.buried_in(self, depot: Int) -> Supplies { @buried.get(depot) else nothing }

fn EstimatedJourney.draw(edit self, goods: Supplies) {
  claim every draw in @draws {
    (old @draws).has(draw)
      or (0 <= draw.depot < @depots.size and draw.day >= @depots[draw.depot].day)
  }

  if goods == nothing { return }
  stop = @stop_here()
  @stops[stop].taken = @stops[stop].taken.plus(goods)
  @party.load = @party.load.plus(goods)

  var wanted = goods
  for at in 0..@depots.size {
    portion = wanted.up_to(@within_reach(at))
    if portion == nothing { continue }
    @depots[at].stock = @depots[at].stock.minus(portion)
    own = portion.up_to(@buried_in(at))
    @buried[at] = @buried_in(at).minus(own)

    // No record counts on what it buried, so going on from an earlier note would leave it short.
    if own != nothing { @notes.clear() }
    if own != portion {
      @draws.push(Draw { day: @party.day, depot: at, goods: portion.minus(own) })
    }

    wanted = wanted.minus(portion)
  }
}

fn EstimatedJourney.spend_day(edit self, activity: Activity) {
  from = @party.mile
  is_resting = activity == :rest or @party.crew.is_stranded()
  @party.day += 1
  match activity {
    :march(to) => @march(to)
    :search => if not is_resting { @search() }
    :rest => {}
  }

  @dine(is_resting)
  conduct.end_day(edit @party.orders)
  is_at_a_stop =
    activity == :march(@party.mile) or @depots.any(depot => depot.is_stocked_at(@party.mile))
  if @party.mile != from and is_at_a_stop { _ = @stop_here() }
  @look_for_depots()
  if @is_camp_listed {
    stop = @stop_here()
    @stops[stop].is_depot_missed = @situation().is_missing_a_depot
  }

  @party.end_if_due()
}

fn EstimatedJourney.march(edit self, to: Mile) {
  from = @party.mile
  @party.march(to, @depots)
  if @party.mile != from { @is_camp_listed = false }
}

fn EstimatedJourney.search(edit self) {
  stop = @stop_here()
  @stops[stop].days_searched += 1
  @party.days_searched += 1
}

fn EstimatedJourney.dine(edit self, is_resting: Bool) {
  is_fed = @party.dine(is_resting)
  if @party.mile > 0 { @nights.push(@tonight()) }
  if not is_fed and @first_short is none { @first_short = @tonight() }
}

fn EstimatedJourney.look_for_depots(edit self) {
  Report { day, mile, days_searched, .. } = copy @party
  for edit depot in @depots {
    if depot.mile == mile and depot.is_likely_found(day, days_searched) {
      depot.day = max(depot.day, day)
    }
  }
}
