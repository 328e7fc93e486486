// Tries the player's plan in fair weather, on what the leader's party knows.
// This module mustn't import the expedition or the ice, which hold the truth.
import ./conduct { Activity }
import ./crew { Name }
import ./estimate { Forecast }
import ./knowledge { Knowledge, Record, Report }
import ./notes
import ./orders { Order }
import ./route { Mile }
import ./rules { Refusal, Split }
import ./steps { Step }
import ./stores { DepotId }
import ./supplies { Supplies, nothing }

pub data NewParty { name: Name, load: Supplies, ahead: Forecast }

// A step that's done, and the leader's party after it.
pub data Row { step: Step, party: Report, first_short: Mile?, formed: NewParty? }

// What comes after the last row.
pub type Ending =
  | refused(Step, Refusal)
  | journey_over(Step, Report)
  | way_home(today: Int, Forecast)

pub data Rehearsal { rows: List<Row>, ending: Ending }

// `found` has the depots that the party has found at its camp, in the order that it found them.
pub fn rehearse(known: Knowledge, found: [DepotId], plan: [Step]) -> Rehearsal {
  party = known.own_report(:leader)
  var journey = RehearsedJourney { party, known, found: copy found }, rows = List<Row>()
  for step in plan {
    journey.first_short = none
    formed = journey.carry_out(step) catch refusal {
      return Rehearsal { rows, ending: :refused(step, refusal) }
    }

    if journey.party.status != :out {
      return Rehearsal { rows, ending: :journey_over(step, journey.party) }
    }

    rows.push(Row { step, party: journey.party, first_short: journey.first_short, formed })
  }

  Rehearsal { rows, ending: :way_home(journey.party.day, journey.forecast(:leader)) }
}

// The leader's party as it would be by now, with the records that it would have.
type RehearsedJourney {
  party: Report,
  known: Knowledge,
  found: List<DepotId>,
  first_short: Mile? = none,  // During this step.
}

fn RehearsedJourney.forecast(edit self, name: Name) -> Forecast {
  @known.record_party(:leader, @party)
  estimate.forecast(@known, name, [])
}

fn RehearsedJourney.carry_out(edit self, step: Step) -> NewParty? {
  match step {
    :act(order) => @act(order)
    :split(people, chosen) => return @split(people, chosen)
  }

  none
}

fn RehearsedJourney.act(edit self, order: Order) {
  match order {
    :march(to) => {
      rules.check_march(@party.mile, to)
      while @party.mile != to and @party.status == :out { @spend_day(:march(to)) }
    }
    :wait(days) => {
      first_day = @party.day
      while @party.day - first_day < days and @party.status == :out { @spend_day(:rest) }
    }
    :bury(goods) => {
      rules.check_carried(:leader, @party.load, goods)
      @deposit(goods)
    }
    :dig_up(goods) => {
      rules.check_take(@party.crew, @party.load, @reachable_stock(), goods)
      @withdraw(goods)
    }
    :fill_sleds => @withdraw(rules.all_that_fits(@party.crew, @party.load, @reachable_stock()))
    :rations(diet) => @party.crew.diet = diet
  }
}

fn RehearsedJourney.split(edit self, people: Int, chosen: Supplies?) -> NewParty {
  Split { staying, leaving, share } =
    rules.split(@party.crew, people, chosen, @party.load, @party.mile, @known.depots.values())

  // Only the leader forms parties and takes them back, so it knows which names are free.
  name = knowledge.unused_name(other => @known.parties.get(other)?.status)
  @known.record_party(name, Report { ..@party, crew: leaving, load: share })
  @party.crew = staying
  @party.load = @party.load.minus(share)
  NewParty { name, load: share, ahead: @forecast(name) }
}

// Records the depot's stock, and fixes its position afresh.
fn RehearsedJourney.count(edit self, id: DepotId, stock: Supplies) {
  @known.record_depot(id, Record { mile: @party.mile, stock, day: @party.day })
}

fn RehearsedJourney.reachable_stock(self) -> Supplies {
  rules.check_found(@found)
  var stock = nothing
  for id in @found { stock = stock.plus(@known.depot(id).stock) }
  stock
}

// Adds to the depot that the party is at, or else lays a new one.
fn RehearsedJourney.deposit(edit self, goods: Supplies) {
  if @found.is_empty() {
    newest = @known.depots.keys().max() else panic("every party knows of the hut")
    @found.push(newest + 1)
    @count(newest + 1, nothing)
  }

  @party.load = @party.load.minus(goods)
  @count(@found[0], @known.depot(@found[0]).stock.plus(goods))
}

fn RehearsedJourney.withdraw(edit self, goods: Supplies) {
  var wanted = goods
  for id in copy @found {
    stock = @known.depot(id).stock
    portion = wanted.up_to(stock)
    @count(id, stock.minus(portion))
    wanted = wanted.minus(portion)
  }

  @party.load = @party.load.plus(goods)
}

fn RehearsedJourney.spend_day(edit self, activity: Activity) {
  from = @party.mile
  @party.day += 1
  if activity is :march(to) { @party.march(to, @known.depots.values()) }
  if @party.mile != from { @found.clear() }
  is_fed = @party.dine(@party.mile == from)
  if not is_fed and @first_short is none { @first_short = @party.mile }
  @look_for_depots()
  @party.end_if_due()
}

fn RehearsedJourney.look_for_depots(edit self) {
  for id in @known.depots.keys().sorted() {
    if @known.depot(id).mile != @party.mile { continue }

    // Others may have taken its flags, so it's sighted as it would stand by now.
    later = notes.after_finding(@known, id, @party.day)
    record = later.depot(id)
    if @found.has(id) or record.is_likely_found(@party.day - record.day, @party.days_searched) {
      @known = later
      @found.push_unique(id)
      @count(id, @known.depot(id).stock)
    }
  }
}
