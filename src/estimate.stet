// The return estimate: the way home in fair weather, on what one party knows.
// This module mustn't import the expedition or the ice, which hold the truth.
import ./crew { Name }
import ./journey { EstimatedJourney, Night, Stop, Way, leaders_journey, support_journey }
import ./knowledge { Knowledge, Record, Records, Report, Withdrawal }
import ./orders { Order }

pub data Forecast {
  expected_withdrawals: List<Withdrawal>,  // By other parties, which nothing has confirmed.
  stops: List<Stop>,
  tightest: Night?,  // Where the usual blizzards would leave least in hand.
  first_short: Night?,
  end: Report,
}

pub fn forecast(known: Knowledge, name: Name, orders: [Order]) -> Forecast {
  Allowance { withdrawals, depots } = allow_for_others(known, name)
  own = known.own_report(name)
  journey = own_journey(name, Report { ..own, orders: copy orders, status: :out }, depots)
  Forecast {
    expected_withdrawals: withdrawals,
    stops: journey.stops,
    tightest: journey.nights.min_by(
      night => night.days_in_hand - usual_blizzards(night.day - own.day)
    ),
    first_short: journey.first_short,
    end: journey.party,
  }
}

// The party's records, less what its estimate allows for other parties.
pub fn expected_depots(known: Knowledge, name: Name) -> List<Record> {
  allow_for_others(known, name).depots.values()
}

// Other support parties are expected to reach each depot first, in this order.
pub fn parties_allowed_for(known: Knowledge, name: Name) -> List<(Name, Report)> {
  known.parties.filter_map((other, report) => {
    if other == name or other == :leader or report.status != :out { none } else { (other, report) }
  })
}

// What other parties are expected to take, and the records without it.
type Allowance { withdrawals: List<Withdrawal>, depots: Records }

fn allow_for_others(known: Knowledge, name: Name) -> Allowance {
  var withdrawals = List<Withdrawal>(), depots = copy known.depots
  for (taker, report) in parties_allowed_for(known, name) {
    other = support_journey(report, depots)
    other.take_draws_from(edit depots)
    for draw in other.draws {
      mile = known.depot(draw.depot).mile
      if mile > 0 {
        withdrawals.push(Withdrawal { day: draw.day, taker, mile, goods: draw.goods })
      }
    }
  }

  Allowance { withdrawals, depots }
}

// The days that blizzards usually add to so many fair ones.
pub fn usual_blizzards(fair_days: Int) -> Int { (fair_days + 4) / 9 }

// The leader goes by the first of the ways that end best.
fn own_journey(name: Name, party: Report, depots: Records) -> EstimatedJourney {
  // So its estimate never ends worse than it would with no search, laden or light.
  claim if name == :leader {
    every way: Way {
      trouble(result) <= trouble(leaders_journey(party, depots, way))
    }
  }

  if name != :leader { return support_journey(party, depots) }
  var best = leaders_journey(party, depots, Way.all[0])
  for way in Way.all[1..] {
    if trouble(best) == no_trouble { break }
    other = leaders_journey(party, depots, way)
    if trouble(other) < trouble(best) { best = other }
  }

  best
}

// How badly a journey ends. Being flown out is worse than going short, since it's compared first.
type Trouble { is_flown_out: Bool = false, goes_short: Bool = false }

Trouble is Ordered

const no_trouble = Trouble {}

fn trouble(journey: EstimatedJourney) -> Trouble {
  Trouble {
    is_flown_out: journey.party.status != :home,
    goes_short: journey.first_short is not none,
  }
}
