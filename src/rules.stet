// What the leader's commands allow, and why they refuse. These go only by what can be seen in camp.
import ./conduct
import ./crew { Crew, Name }
import ./knowledge { Record }
import ./route { Mile }
import ./stores { DepotId }
import ./supplies { Supplies, nothing }

pub data Refusal { reason: Text }

pub fn check_march(from: Mile, to: Mile) {
  if to == from {
    fail Refusal { reason: "You are at {route.place_name(to)} already." }
  }
}

pub fn check_carried(name: Name, load: Supplies, goods: Supplies) {
  if not load.covers(goods) {
    fail Refusal { reason: "{whose(name)} sleds hold {load.describe()}." }
  }
}

pub fn check_room(name: Name, room: Int, goods: Supplies) {
  if goods.rations() > room {
    fail Refusal {
      reason: "{whose(name)} sleds have room for only {room.with_noun("ration", "rations")}.",
    }
  }
}

fn whose(name: Name) -> Text {
  if name == :leader { "The" } else { "{name.head}'s" }
}

pub fn check_found(found: [DepotId]) {
  if found.is_empty() { fail Refusal { reason: "You haven't found a depot here." } }
}

pub fn check_take(haulers: Crew, load: Supplies, stock: Supplies, goods: Supplies) {
  if not stock.covers(goods) {
    fail Refusal { reason: "The depot holds {stock.describe()}." }
  }

  check_room(:leader, haulers.room(load), goods)
}

// What `take all` takes.
pub fn all_that_fits(haulers: Crew, load: Supplies, stock: Supplies) -> Supplies {
  if stock.rations() == 0 { fail Refusal { reason: "The depot has no rations left." } }
  goods = haulers.fill_up(load, stock)
  if goods == nothing { fail Refusal { reason: "The sleds are full." } }
  goods
}

pub data Split { staying: Crew, leaving: Crew, share: Supplies }

// Unless its goods are chosen, the new party gets what it needs to go home, and all that the rest
// can't haul.
pub fn split(
  whole: Crew,
  people: Int,
  chosen: Supplies?,
  load: Supplies,
  mile: Mile,
  depots: [Record],
) -> Split {
  claim if succeeds {
    result.staying.people + result.leaving.people == whole.people and load.covers(result.share)
  }

  // Neither party is left with more than it can haul.
  claim if succeeds and load.rations() <= whole.capacity() {
    result.share.rations() <= result.leaving.capacity()
      and load.rations() - result.share.rations() <= result.staying.capacity()
  }

  if not crew.smallest_party <= people <= whole.people - crew.smallest_party {
    fail Refusal {
      reason: "You are {whole.people}, and each party needs at least {crew.smallest_party}.",
    }
  }

  leaving = Crew { ..whole, people, diet: :full }
  staying = Crew { ..whole, people: whole.people - people }
  if chosen is some(share) {
    check_carried(:leader, load, share)
    check_hauled(staying, leaving, load, share)
    return Split { staying, leaving, share }
  }

  days = conduct.days_to_carry(leaving, mile, depots)
  spare = load.minus(leaving.top_up(nothing, load, days))
  share = load.minus(Supplies { ..staying.fill_up(nothing, spare), flags: spare.flags })
  Split { staying, leaving, share }
}

fn check_hauled(staying: Crew, leaving: Crew, load: Supplies, share: Supplies) {
  if share.rations() > leaving.capacity() {
    fail Refusal {
      reason: "A party of {leaving.people} can haul only {leaving.capacity()} rations.",
    }
  }

  kept = load.minus(share).rations()
  if kept > staying.capacity() {
    fail Refusal {
      reason: "You would keep {kept} rations, and {staying.people} of you can haul only {staying.capacity()}.",
    }
  }
}
