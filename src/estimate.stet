// The return estimate: the way home in fair weather, on what one party knows.
// This module mustn't import the expedition or the ice, which hold the truth.
import ./crew { Name }
import ./journey { EstimatedJourney, Night, Stop, estimate_journey }
import ./knowledge { Knowledge, Record, Records, Report, Withdrawal }
import ./orders { Order }
import ./route { Mile }
import ./stores { DepotId }

pub data Forecast {
  expected_withdrawals: List<Withdrawal>,  // By other parties, which nothing has confirmed.
  stops: List<Stop>,
  tightest: Night?,  // Where the usual blizzards would leave least in hand.
  first_short: Night?,
  end: Report,
}

pub fn forecast(known: Knowledge, name: Name, orders: [Order]) -> Forecast {
  var depots = copy known.depots, expected_withdrawals = List<Withdrawal>()
  for other in others_journeys(known, name, edit depots) {
    for draw in other.draws {
      mile = known.depot(draw.depot).mile
      if mile == 0 { continue }
      expected_withdrawals.push(Withdrawal {
        day: draw.day,
        taker: other.name,
        mile,
        goods: draw.goods,
      })
    }
  }

  own = known.own_report(name)
  journey = own_journey(name, Report { ..own, orders: copy orders, status: :out }, depots)
  Forecast {
    expected_withdrawals,
    stops: journey.stops,
    tightest: journey.nights.min_by(
      night => night.days_in_hand - usual_blizzards(night.day - own.day)
    ),
    first_short: journey.first_short,
    end: journey.party,
  }
}

// The party's records, less what its estimate allows for other parties.
pub fn expected_depots(known: Knowledge, name: Name) -> List<Record> {
  var depots = copy known.depots
  _ = others_journeys(known, name, edit depots)
  depots.values()
}

// Other support parties are expected to reach each depot first, so their draws come off its stock.
fn others_journeys(
  known: Knowledge,
  name: Name,
  edit depots: Records,
  notes_at: Mile? = none,
) -> List<EstimatedJourney> {
  var journeys = List<EstimatedJourney>()
  for other, report in known.parties {
    if other == name or other == :leader or report.status != :out { continue }
    journey = estimate_journey(other, report, depots, :what_it_needs, notes_at: notes_at)
    for draw in journey.draws {
      edit record = depots.get(draw.depot) else panic("a draw is on a depot that's on record")
      record.stock = record.stock.minus(draw.goods)
    }

    journeys.push(journey)
  }

  journeys
}

// The leader's records, with what it can expect to learn by finding this depot on that day: what
// has been taken from it, and how far each party that has called there since the last count had
// got. Without that, those parties would be estimated again on what they had left behind.
pub fn after_finding(known: Knowledge, id: DepotId, day: Int) -> Knowledge {
  counted = known.depot(id)
  var later = copy known, depots = copy known.depots
  for other in others_journeys(known, :leader, edit depots, counted.mile) {
    at = other.notes.find_last_where(note => counted.day <= note.day < day)
    if at is some(last) { later.record_party(other.name, other.notes[last]) }
    for draw in other.draws {
      is_noted = at is some(last) and draw.day <= other.notes[last].day
      if is_noted or (draw.depot == id and draw.day < day) {
        record = later.depot(draw.depot)
        later.record_depot(draw.depot, Record { ..record, stock: record.stock.minus(draw.goods) })
      }
    }
  }

  later
}

// The days that blizzards usually add to so many fair ones.
pub fn usual_blizzards(fair_days: Int) -> Int { (fair_days + 4) / 9 }

// The leader searches as a support party would, unless making no search at all ends better.
fn own_journey(name: Name, party: Report, depots: Records) -> EstimatedJourney {
  // The leader's estimate never ends worse than it would with no search, laden or light.
  claim if name == :leader {
    trouble(result)
        <= trouble(estimate_journey(name, party, depots, :what_it_needs, may_search: false))
      and trouble(result)
        <= trouble(estimate_journey(name, party, depots, :full_sleds, may_search: false))
  }

  if name != :leader { return estimate_journey(name, party, depots, :what_it_needs) }
  searching = leaders_journey(party, depots, may_search: true)
  if trouble(searching) == no_trouble { return searching }
  direct = leaders_journey(party, depots, may_search: false)
  if trouble(direct) < trouble(searching) { direct } else { searching }
}

// The leader comes last, and so fills the sleds, unless their weight makes for a worse end.
fn leaders_journey(party: Report, depots: Records, may_search: Bool) -> EstimatedJourney {
  light = estimate_journey(:leader, party, depots, :what_it_needs, may_search)
  laden = estimate_journey(:leader, party, depots, :full_sleds, may_search)
  if trouble(light) < trouble(laden) { light } else { laden }
}

const no_trouble = (false, false)

// Being flown out is worse than going short.
fn trouble(journey: EstimatedJourney) -> (Bool, Bool) {
  (journey.party.status != :home, journey.first_short is not none)
}
