// The return estimate: a rehearsal of the way home in fair weather, on what one party knows.
// This module mustn't import the expedition or the ice, which hold the truth.
import ./conduct { Activity, Situation }
import ./crew { Name }
import ./knowledge { Knowledge, Record, Report, Withdrawal }
import ./orders { Order }
import ./route { Mile }
import ./stores { DepotId }
import ./supplies { Count, Supplies, nothing }

// A camp at a depot, at the end of an order's march or at the hut.
pub data Stop {
  day: Int,
  mile: Mile,
  days_in_hand: Int,  // On arrival.
  days_searched: Count = 0,
  is_depot_missed: Bool = false,
  taken: Supplies = nothing,
}

pub data Night { day: Int, mile: Mile, days_in_hand: Int }

pub data Forecast {
  expected_withdrawals: List<Withdrawal>,  // By other parties, which nothing has confirmed.
  stops: List<Stop>,
  tightest: Night?,  // Where the usual blizzards would leave least in hand.
  first_short: Night?,
  end: Report,
}

pub fn forecast(known: Knowledge, name: Name, orders: [Order]) -> Forecast {
  var depots = known.depots.values(), expected_withdrawals = List<Withdrawal>()
  for other in rehearse_others(known, name, edit depots) {
    for draw in other.draws {
      mile = depots[draw.depot].mile
      if mile == 0 { continue }
      expected_withdrawals.push(Withdrawal {
        day: draw.day,
        taker: other.name,
        mile,
        goods: draw.goods,
      })
    }
  }

  own = known.parties.get(name) else panic("a party keeps a report of itself")
  run = rehearse_own(name, Report { ..own, orders: copy orders, status: :out }, depots)
  Forecast {
    expected_withdrawals,
    stops: run.stops,
    tightest: run.nights.min_by(night => night.days_in_hand - usual_blizzards(night.day - own.day)),
    first_short: run.first_short,
    end: run.party,
  }
}

// The party's records, less what its estimate allows for other parties.
pub fn expected_depots(known: Knowledge, name: Name) -> List<Record> {
  var depots = known.depots.values()
  _ = rehearse_others(known, name, edit depots)
  depots
}

// Other support parties are expected to reach each depot first, so their draws come off its stock.
fn rehearse_others(
  known: Knowledge,
  name: Name,
  edit depots: List<Record>,
  notes_at: Mile? = none,
) -> List<Rehearsal> {
  var runs = List<Rehearsal>()
  for other, report in known.parties {
    if other == name or other == :leader or report.status != :out { continue }
    run = rehearse(other, report, depots, :what_it_needs, notes_at: notes_at)
    for draw in run.draws {
      depots[draw.depot].stock = depots[draw.depot].stock.minus(draw.goods)
    }

    runs.push(run)
  }

  runs
}

// The leader's records, with what it can expect to learn by finding this depot on that day: what
// has been taken from it, and how far each party that has called there since the last count had
// got. Without that, those parties would be rehearsed again on what they had left behind.
pub fn after_finding(known: Knowledge, id: DepotId, day: Int) -> Knowledge {
  ids = known.depots.keys()
  counted = known.depot(id)
  var later = copy known, depots = known.depots.values()
  for other in rehearse_others(known, :leader, edit depots, counted.mile) {
    at = other.notes.find_last_where(note => counted.day <= note.day < day)
    if at is some(last) { later.record_party(other.name, other.notes[last]) }
    for draw in other.draws {
      is_noted = at is some(last) and draw.day <= other.notes[last].day
      if is_noted or (ids[draw.depot] == id and draw.day < day) {
        record = later.depot(ids[draw.depot])
        later.record_depot(ids[draw.depot], Record {
          ..record,
          stock: record.stock.minus(draw.goods),
        })
      }
    }
  }

  later
}

// The days that blizzards usually add to so many fair ones.
pub fn usual_blizzards(fair_days: Int) -> Int { (fair_days + 4) / 9 }

// What a party takes from a depot, beyond what it has put there itself.
type Draw { day: Int, depot: Int, goods: Supplies }

type Rehearsal {
  name: Name,
  party: Report,
  may_search: Bool,
  depots: List<Record>,                // Those that it lays itself come last.
  buried: Map<Int, Supplies> = Map(),  // What it has put in each depot, and not taken back.
  draws: List<Draw> = [],
  notes_at: Mile?,
  notes: List<Report> = [],  // The party as it ends each morning's work at a depot there.
  stops: List<Stop> = [],
  is_camp_listed: Bool = false,  // The last of the stops is where it is now.
  nights: List<Night> = [],
  first_short: Night? = none,
}
  claim every method { is_no_older(@depots, old @depots) }

// What a party takes from each depot on its way north.
type Share = what_it_needs | full_sleds

// The leader searches as a support party would, unless making no search at all ends better.
fn rehearse_own(name: Name, party: Report, depots: [Record]) -> Rehearsal {
  // The leader's estimate never ends worse than it would with no search, laden or light.
  claim if name == :leader {
    result.trouble() <= rehearse(name, party, depots, :what_it_needs, may_search: false).trouble()
      and result.trouble()
        <= rehearse(name, party, depots, :full_sleds, may_search: false).trouble()
  }

  if name != :leader { return rehearse(name, party, depots, :what_it_needs) }
  searching = rehearse_leader(party, depots, may_search: true)
  if searching.trouble() == no_trouble { return searching }
  direct = rehearse_leader(party, depots, may_search: false)
  if direct.trouble() < searching.trouble() { direct } else { searching }
}

// The leader comes last, and so fills the sleds, unless their weight makes for a worse end.
fn rehearse_leader(party: Report, depots: [Record], may_search: Bool) -> Rehearsal {
  light = rehearse(:leader, party, depots, :what_it_needs, may_search)
  laden = rehearse(:leader, party, depots, :full_sleds, may_search)
  if light.trouble() < laden.trouble() { light } else { laden }
}

const no_trouble = (false, false)

// Being flown out is worse than going short.
fn Rehearsal.trouble(self) -> (Bool, Bool) { (@party.status != :home, @first_short is not none) }

fn rehearse(
  name: Name,
  party: Report,
  depots: [Record],
  share: Share,
  may_search: Bool = true,
  notes_at: Mile? = none,
) -> Rehearsal {
  // Whatever a count shows may have been buried that day, so nobody draws on it any earlier.
  claim result.draws_after_counts(depots)
  claim if not may_search { Rehearsal.search never called }

  var run = Rehearsal { name, party, may_search, depots: copy depots, notes_at }
  while run.party.status == :out {
    invariant run.draws_after_counts(depots) and is_no_older(run.depots, depots)

    if share == :full_sleds and run.is_heading_north() {
      run.draw(run.party.crew.fill_up(run.party.load, run.situation().stock))
    }

    here = run.situation()
    match conduct.next_step(edit run.party.orders, here, () => here.depots) {
      :bury(goods) => run.bury(goods)
      :draw(goods) => run.draw(goods)
      :change_diet(diet) => run.party.crew.diet = diet
      :give_up_half_rations => run.party.crew.diet = :full
      :turn_back => if run.first_short is none { run.first_short = run.tonight() }
      :finish => {
        run.party.status = :home
        run.leave_note()
      }
      :spend_day(activity) => {
        run.leave_note()
        run.spend_day(activity)
      }
    }
  }

  run
}

spec fn Rehearsal.draws_after_counts(self, depots: [Record]) -> Bool {
  every draw in @draws {
    if 0 <= draw.depot < depots.size { draw.day >= depots[draw.depot].day }
  }
}

spec fn is_no_older(later: [Record], depots: [Record]) -> Bool {
  later.size >= depots.size and every at in 0..depots.size { later[at].day >= depots[at].day }
}

fn Rehearsal.is_heading_north(self) -> Bool {
  is_going_south = @party.orders.first() is some(:march(to)) and to > @party.mile
  @party.mile > 0 and not is_going_south
}

fn Rehearsal.has_found(self, depot: Record) -> Bool {
  depot.mile == @party.mile and depot.day >= @party.day
}

// What the party can get from this depot today. A count from a later day doesn't say what was there
// for it, so then it gets back only what it has buried itself.
fn Rehearsal.within_reach(self, at: Int) -> Supplies {
  depot = @depots[at]
  if not @has_found(depot) { return nothing }
  if depot.day > @party.day { @buried_in(at) } else { depot.stock }
}

fn Rehearsal.leave_note(edit self) {
  if @notes_at == @party.mile and @depots.any(depot => @has_found(depot)) { @notes.push(@party) }
}

fn Rehearsal.situation(self) -> Situation {
  var stock = nothing
  for at in 0..@depots.size { stock = stock.plus(@within_reach(at)) }

  Situation {
    crew: @party.crew,
    mile: @party.mile,
    load: @party.load,
    depots: @depots,
    stock,
    is_missing_a_depot: @depots.any(
      depot => depot.is_stocked_at(@party.mile) and not @has_found(depot)
    ),
    days_searched: @party.days_searched,
    may_search: @may_search,
    keeps_its_diet: @name == :leader,
  }
}

fn Rehearsal.tonight(self) -> Night {
  Night { day: @party.day, mile: @party.mile, days_in_hand: @party.crew.days_on(@party.load) }
}

// Lists this camp among the stops, unless it's there already, and returns its position.
fn Rehearsal.stop_here(edit self) -> Int {
  if not @is_camp_listed {
    Night { day, mile, days_in_hand } = @tonight()
    @stops.push(Stop { day, mile, days_in_hand })
    @is_camp_listed = true
  }

  @stops.size - 1
}

// Adds to the depot that the party is at, or else lays a new one.
fn Rehearsal.bury(edit self, goods: Supplies) {
  at = @depots.find_where(depot => @has_found(depot)) else @depots.size
  if at == @depots.size {
    @depots.push(Record { mile: @party.mile, stock: nothing, day: @party.day })
  }

  @party.load = @party.load.minus(goods)
  @depots[at].stock = @depots[at].stock.plus(goods)
  @buried[at] = @buried_in(at).plus(goods)
}

fn Rehearsal.buried_in(self, depot: Int) -> Supplies { @buried.get(depot) else nothing }

fn Rehearsal.draw(edit self, goods: Supplies) {
  claim every draw in @draws {
    (old @draws).has(draw)
      or (0 <= draw.depot < @depots.size and draw.day >= @depots[draw.depot].day)
  }

  if goods == nothing { return }
  stop = @stop_here()
  @stops[stop].taken = @stops[stop].taken.plus(goods)
  @party.load = @party.load.plus(goods)

  var wanted = goods
  for at in 0..@depots.size {
    share = wanted.up_to(@within_reach(at))
    if share == nothing { continue }
    @depots[at].stock = @depots[at].stock.minus(share)
    own = share.up_to(@buried_in(at))
    @buried[at] = @buried_in(at).minus(own)

    // No record counts on what it buried, so going on from an earlier note would leave it short.
    if own != nothing { @notes.clear() }
    if own != share {
      @draws.push(Draw { day: @party.day, depot: at, goods: share.minus(own) })
    }

    wanted = wanted.minus(share)
  }
}

fn Rehearsal.spend_day(edit self, activity: Activity) {
  from = @party.mile
  is_resting = activity == :rest or @party.crew.is_stranded()
  @party.day += 1
  match activity {
    :march(to) => @march(to)
    :search => if not is_resting { @search() }
    :rest => {}
  }

  @dine(is_resting)
  conduct.end_day(edit @party.orders)
  is_at_a_stop =
    activity == :march(@party.mile) or @depots.any(depot => depot.is_stocked_at(@party.mile))
  if @party.mile != from and is_at_a_stop { _ = @stop_here() }
  @look_for_depots()
  if @is_camp_listed {
    stop = @stop_here()
    @stops[stop].is_depot_missed = @situation().is_missing_a_depot
  }

  @party.end_if_due()
}

fn Rehearsal.march(edit self, to: Mile) {
  from = @party.mile
  @party.march(to, @depots)
  if @party.mile != from { @is_camp_listed = false }
}

fn Rehearsal.search(edit self) {
  stop = @stop_here()
  @stops[stop].days_searched += 1
  @party.days_searched += 1
}

fn Rehearsal.dine(edit self, is_resting: Bool) {
  is_fed = @party.dine(is_resting)
  if @party.mile > 0 { @nights.push(@tonight()) }
  if not is_fed and @first_short is none { @first_short = @tonight() }
}

fn Rehearsal.look_for_depots(edit self) {
  Report { day, mile, days_searched, .. } = copy @party
  for edit depot in @depots {
    if depot.mile == mile and depot.is_likely_found(day, days_searched) {
      depot.day = max(depot.day, day)
    }
  }
}
