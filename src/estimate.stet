// The return estimate: the way home in fair weather, on what one party knows.
// This module mustn't import the expedition or the ice, which hold the truth.
import ./crew { Name }
import ./journey { EstimatedJourney, Night, Stop, estimate_journey }
import ./knowledge { Knowledge, Record, Records, Report, Withdrawal }
import ./orders { Order }

pub data Forecast {
  expected_withdrawals: List<Withdrawal>,  // By other parties, which nothing has confirmed.
  stops: List<Stop>,
  tightest: Night?,  // Where the usual blizzards would leave least in hand.
  first_short: Night?,
  end: Report,
}

pub fn forecast(known: Knowledge, name: Name, orders: [Order]) -> Forecast {
  Allowance { withdrawals, depots } = allow_for_others(known, name)
  own = known.own_report(name)
  journey = own_journey(name, Report { ..own, orders: copy orders, status: :out }, depots)
  Forecast {
    expected_withdrawals: withdrawals,
    stops: journey.stops,
    tightest: journey.nights.min_by(
      night => night.days_in_hand - usual_blizzards(night.day - own.day)
    ),
    first_short: journey.first_short,
    end: journey.party,
  }
}

// The party's records, less what its estimate allows for other parties.
pub fn expected_depots(known: Knowledge, name: Name) -> List<Record> {
  allow_for_others(known, name).depots.values()
}

// Other support parties are expected to reach each depot first, in this order.
pub fn parties_allowed_for(known: Knowledge, name: Name) -> List<(Name, Report)> {
  known.parties.filter_map((other, report) => {
    if other == name or other == :leader or report.status != :out { none } else { (other, report) }
  })
}

// What other parties are expected to take, and the records without it.
type Allowance { withdrawals: List<Withdrawal>, depots: Records }

fn allow_for_others(known: Knowledge, name: Name) -> Allowance {
  var withdrawals = List<Withdrawal>(), depots = copy known.depots
  for (taker, report) in parties_allowed_for(known, name) {
    other = estimate_journey(taker, report, depots, :what_it_needs)
    other.take_draws_from(edit depots)
    for draw in other.draws {
      mile = known.depot(draw.depot).mile
      if mile > 0 {
        withdrawals.push(Withdrawal { day: draw.day, taker, mile, goods: draw.goods })
      }
    }
  }

  Allowance { withdrawals, depots }
}

// The days that blizzards usually add to so many fair ones.
pub fn usual_blizzards(fair_days: Int) -> Int { (fair_days + 4) / 9 }

// The leader searches as a support party would, unless making no search at all ends better.
fn own_journey(name: Name, party: Report, depots: Records) -> EstimatedJourney {
  // The leader's estimate never ends worse than it would with no search, laden or light.
  claim if name == :leader {
    trouble(result)
        <= trouble(estimate_journey(name, party, depots, :what_it_needs, may_search: false))
      and trouble(result)
        <= trouble(estimate_journey(name, party, depots, :full_sleds, may_search: false))
  }

  if name != :leader { return estimate_journey(name, party, depots, :what_it_needs) }
  searching = leaders_journey(party, depots, may_search: true)
  if trouble(searching) == no_trouble { return searching }
  direct = leaders_journey(party, depots, may_search: false)
  if trouble(direct) < trouble(searching) { direct } else { searching }
}

// The leader comes last, and so fills the sleds, unless their weight makes for a worse end.
fn leaders_journey(party: Report, depots: Records, may_search: Bool) -> EstimatedJourney {
  light = estimate_journey(:leader, party, depots, :what_it_needs, may_search)
  laden = estimate_journey(:leader, party, depots, :full_sleds, may_search)
  if trouble(light) < trouble(laden) { light } else { laden }
}

const no_trouble = (false, false)

// Being flown out is worse than going short.
fn trouble(journey: EstimatedJourney) -> (Bool, Bool) {
  (journey.party.status != :home, journey.first_short is not none)
}
