// The lines that the player reads.
import ./commands
import ./conduct
import ./crew { Name }
import ./diary { Entry }
import ./estimate { Forecast }
import ./expedition { Outcome }
import ./journey { Stop }
import ./knowledge { Knowledge, Report }
import ./orders
import ./party { Party }
import ./rehearsal { Rehearsal, Row }
import ./route { Region }
import ./search
import ./steps { Step }
import ./stores
import ./supplies { Supplies, nothing }

pub fn opening(seed: Int) -> List<Text> {
  [
    "DEPOTS ON THE ICE (season {seed})",
    "",
    "You lead {crew.everyone} people. The Pole is {route.pole} miles off, and the ship sails after day {route.last_day}.",
    "No sled can carry enough to get there and back. Bury food and fuel as you go, send",
    "support parties home, and leave enough for yourself: they eat from the same depots.",
    "Type help for the commands and the rules.",
    "",
  ]
}

pub fn help() -> List<Text> {
  var lines: List<Text> = ["Commands"]
  lines.append(commands.summary())
  lines.append([
    "",
    "Each person hauls up to {crew.rations_per_sled} rations and eats 1 food a day. Each tent of {crew.people_per_tent} burns 1 fuel.",
    "Sleds over half full are heavy. Hunger and cold cost strength: weak parties are slow,",
    "and stranded ones are flown out. About one day in ten is lost to a blizzard.",
    "",
    "The ice carries depots off their recorded positions, and buried fuel slowly leaks.",
    "A depot shows from {search.cairn_sight} yards, and {search.flag_sight} more for each flag, or half as far in haze.",
    "Each day of searching adds {search.sweep_per_day} yards. Finding a depot fixes its position afresh.",
    "A march stops at a depot that the party believes to hold rations. It stops at any other",
    "only if it's in sight, and is new to the party or has had food or fuel buried in it since",
    "the count in the party's records, even if that has been taken again.",
    "",
    "A split gives the new party what it needs to reach its next depot, and all that you can't haul.",
    "If you choose its goods, it gets just those, however little, and you keep the rest. Each party",
    "has to be able to haul its part. A plan's split can choose goods too.",
    "",
    "A support party takes what it thinks it needs from each depot on its way home, with",
    "{conduct.spare_days} days to spare, and searches up to {conduct.longest_search} days for one. It takes orders only in your camp.",
    "It reckons at full rations, whatever it's eating. It doesn't count on what its estimate allows",
    "for other parties, though it draws on all that's really in a depot that it has found.",
    "It doesn't search when that day's march, in fair weather, would end at the hut, unless it has",
    "an order to take goods. Every estimate expects that, of your party too.",
    "Every party leaves a note at each depot that it finds. You learn what others took",
    "only from those notes, or by meeting someone who knows. An estimate expects a party to get",
    "nothing more from a depot if it was due there before the day of the latest count.",
    "Your own estimate makes no search at all if that ends better: getting home counts first,",
    "and then not going short. In a tie, it searches.",
    "",
    "A plan's steps are march, wait, bury, take, rations and split, with ; between them. A last",
    "home is allowed, and isn't a step. The plan is in no diary or note, and only plan, next and",
    "skip change it. Your status shows its first step, which next does just as if you had typed it.",
    "A refused step stays. So does a march or a wait that news cut short, with what's left of it.",
    "",
    "A rehearsal changes nothing. Like an estimate, it goes by your own records, with fair weather,",
    "the usual drift, no leaks and no meetings. Each step is done whole: nothing is taken or searched",
    "for unasked, and hunger doesn't turn you back. A depot in sight is fixed afresh, and holds",
    "what's recorded, less what others are expected to have taken before that day. New parties",
    "are expected to go home. A row gives your day, condition and load after a step, and says where",
    "you first go SHORT of a day's rations. The estimate from there follows the last row, unless",
    "a step would be REFUSED or would end your journey. The plan is kept all the same.",
    "",
    "  Region        From mile   Miles a day, heavy/light   Usual drift a day",
  ])
  for region in Region.all {
    start = "{region.start}".pad_end(12)
    pace = "{region.heavy_pace}/{region.light_pace}".pad_end(27)
    lines.push("  {region.title.pad_end(14)}{start}{pace}{region.drift} yards")
  }

  lines
}

pub fn status(day: Int, party: Party, load: Supplies) -> List<Text> {
  need = party.crew.daily_need()
  food_days = days(load.food / need.food)
  fuel_days = days(load.fuel / need.fuel)
  weight = if party.crew.is_heavy(load) { "heavy" } else { "light" }
  var lines: List<Text> = [
    "== Day {day}, {whereabouts(party.mile)}. {party.crew.describe()}.",
    "   Sleds: {load.food} food ({food_days}), {load.fuel} fuel ({fuel_days}), {load.flags.with_noun("flag", "flags")}. {load.rations()}/{party.crew.capacity()}, {weight}.",
  ]

  for id, record in party.knowledge.depots {
    place = if id == stores.hut { "Hut" } else { "Depot" }
    if party.found.has(id) { lines.push("   {place}: {record.stock.describe()}.") }
  }

  for name, report in party.knowledge.parties {
    if name != party.name and is_in_camp(report, day, party) {
      lines.push(
        "   In camp: {name.title()} of {report.crew.people}, with {report.load.describe()}."
      )
    }
  }

  lines
}

fn is_in_camp(report: Report, day: Int, party: Party) -> Bool {
  report.mile == party.mile
    and (report.status == :home or (report.status == :out and report.day == day))
}

pub fn parties(party: Party) -> List<Text> {
  var lines = List<Text>()
  for name, report in party.knowledge.parties {
    if name == party.name or report.status == :joined { continue }
    lines.push("Last heard: {report.describe(name)}.")
    if report.status == :out {
      lines.push("   {report.crew.people} people. Orders: {orders.describe(report.orders)}.")
    }
  }

  if lines.is_empty() { ["Everyone is in your party."] } else { lines }
}

fn whereabouts(mile: route.Mile) -> Text {
  if mile == 0 or mile == route.pole { return "at {route.place_name(mile)}" }
  "mile {mile} on {route.region_at(mile).title}"
}

const miles_per_column = 5

// A strip map, drawn from the party's own records.
pub fn trail(party: Party) -> List<Text> {
  var columns = List.filled_by(route.pole / miles_per_column + 1, column => {
    match route.region_at(column * miles_per_column) {
      :barrier => "_"
      :glacier => "^"
      :plateau => "-"
    }
  })

  for _, record in party.knowledge.depots {
    if record.stock.rations() > 0 { columns[record.mile / miles_per_column] = "D" }
  }

  columns[party.mile / miles_per_column] = "@"
  ["   Hut {columns.join("")} Pole"]
}

pub fn depots(day: Int, known: Knowledge) -> List<Text> {
  var lines: List<Text> = ["Mile  food  fuel flags  Counted  Likely drift"]
  for record in known.depots.values().sorted_by(record => record.mile) {
    yards = record.likely_drift(day)
    drift: Text = if record.mile == 0 { "none (the hut)" } else { "{yards.with_commas()} yards" }
    lines.push("{cell(record.mile, 4)}{cells(record.stock)}  day {cell(record.day, 3)}  {drift}")
  }

  lines
}

pub fn return_estimate(name: Name, today: Int, ahead: Forecast) -> List<Text> {
  var lines: List<Text> = ["Estimate for {name.title()}, from its own records, in fair weather:"]
  for taken in ahead.expected_withdrawals {
    lines.push(
      "  Allowing {taken.goods.describe()} at mile {taken.mile} for {taken.taker.title()}."
    )
  }

  for stop in ahead.stops { lines.push(stop_row(stop)) }
  lines.push("  Outlook: {prospect(ahead)}")
  if ahead.first_short is none and ahead.tightest is some(night) {
    delay = estimate.usual_blizzards(night.day - today)
    if delay > 0 {
      lines.push("  Blizzards usually cost about {days(delay)} before that point.")
    }
  }

  lines
}

fn stop_row(stop: Stop) -> Text {
  var row = "  Day {cell(stop.day, 2)}  {route.place_name(stop.mile).pad_end(10)}{days(stop.days_in_hand)} in hand"
  if stop.days_searched > 0 { row.add("; search {days(stop.days_searched)}") }
  if stop.is_depot_missed {
    row.add("; go on without the depot, which will have drifted out of sight")
  }

  if stop.taken != nothing { row.add("; take {stop.taken.describe()}") }
  row
}

pub fn prospect(ahead: Forecast) -> Text {
  end = fate(ahead.end)
  if ahead.first_short is some(night) {
    return "SHORT at {route.place_name(night.mile)}, and {end}."
  }

  night = ahead.tightest else return "{end}."
  "{end}, with {days(night.days_in_hand)} in hand at the tightest (mile {night.mile})."
}

fn fate(end: Report) -> Text {
  if end.status == :home { return "home on day {end.day}" }
  "FLOWN OUT from {route.place_name(end.mile)} on day {end.day}"
}

pub fn plan(tried: Rehearsal) -> List<Text> {
  var lines: List<Text> = ["The plan, in fair weather:"]
  for at, row in tried.rows {
    lines.push(step_row(at, row.step, after_step(row)))
    if row.formed is some(other) {
      lines.push("     {other.name.title()}, with {other.load.describe()}: {prospect(other.ahead)}")
    }
  }

  at = tried.rows.size
  match tried.ending {
    :refused(step, refusal) => lines.push(step_row(at, step, "REFUSED. {refusal.reason}"))
    :journey_over(step, end) => lines.push(step_row(at, step, "{fate(end)}."))
    :way_home(today, ahead) => lines.append(return_estimate(:leader, today, ahead))
  }

  lines
}

fn step_row(at: Int, step: Step, outcome: Str) -> Text {
  "  {at + 1}. {step.describe()}: {outcome}"
}

fn after_step(row: Row) -> Text {
  party = row.party
  var text = "day {party.day}, {party.crew.condition()}, with {party.load.describe()}."
  if row.first_short is some(mile) { text.add(" SHORT at {route.place_name(mile)}.") }
  text
}

fn days(count: Int) -> Text { count.with_noun("day", "days") }

pub fn own_entry(entry: Entry) -> Text { "Day {entry.day}, mile {entry.mile}: {entry.text}" }

pub fn ending(outcome: Outcome) -> List<Text> {
  var lines: List<Text> = ["", "THE DIARIES OF THE EXPEDITION", "Day  Party    Mile"]
  for entry in outcome.diary {
    lines.push(
      "{cell(entry.day, 3)}  {entry.author.head.pad_end(8)}{cell(entry.mile, 5)}  {entry.text}"
    )
  }

  accounts = outcome.accounts
  lines.append([
    "",
    "THE STORES   food  fuel flags",
    account_row("Carried", accounts.carried),
    account_row("Stored", accounts.stored),
    account_row("Eaten", accounts.eaten),
    account_row("Lost", accounts.lost),
    account_row("Total", accounts.total()),
    account_row("Landed", stores.landed),
    "",
    verdict(outcome),
  ])
  lines
}

fn cell(number: Int, width: Size) -> Text { "{number}".pad_start(width) }

fn cells(goods: Supplies) -> Text {
  "{cell(goods.food, 6)}{cell(goods.fuel, 6)}{cell(goods.flags, 6)}"
}

fn account_row(heading: Str, goods: Supplies) -> Text { "{heading.pad_end(11)}{cells(goods)}" }

fn verdict(outcome: Outcome) -> Text {
  claim result.starts_with("TRIUMPH") == (outcome.pole_visit is not none and outcome.rescued <= 0)

  rescued = outcome.rescued
  visit = outcome.pole_visit else {
    if rescued > 0 {
      return "FAILURE. You never saw the Pole, and {rescued} had to be flown out."
    }

    return "RETREAT. You never saw the Pole, but everyone walked home."
  }

  feat = "{visit.people} of you reached the Pole on day {visit.day}"
  if rescued > 0 {
    return "A HOLLOW VICTORY. {feat}, but {rescued} had to be flown out."
  }

  "TRIUMPH. {feat}, and everyone walked home."
}
