// The true state of the expedition, which no party sees whole.
part days, depots, leading, news, support

import ./conduct { Action, Activity, Situation }
import ./crew { Crew, Name }
import ./diary { Entry }
import ./estimate { Forecast }
import ./ice { Ice }
import ./knowledge { Knowledge, News, Record, Report, Stamp, Withdrawal }
import ./orders { Order }
import ./party { Party }
import ./rehearsal { Rehearsal }
import ./route { Mile }
import ./rules { Refusal, Split }
import ./search
import ./steps { Step }
import ./stores { Accounts, DepotId, Stores, hut }
import ./supplies { Count, Supplies, nothing }
import ./trail { March }

pub data PoleVisit { day: Int, people: Int }

pub type Expedition {
  ice: Ice,
  pub readonly day: Count = 0,
  stores: Stores,
  parties: Map<Name, Party>,
  depots: List<Depot> = [Depot { mile: 0, laid_on: 0 }],
  stamps_used: Int = 0,
  pole_visit: PoleVisit? = none,  // The leader's first.
}
  claim @parties.get(:leader) is some(leader) and leader.status != :joined
  // All twelve people are in some party.
  claim @parties.values().sum(party => if party.status == :joined { 0 } else { party.crew.people })
    == 12
  // No sled is ever overloaded, and nothing is carried for a party that has no people.
  claim every name: Name { is_hauled(@stores.at(:sleds(name)), @parties.get(name)) }
  // A party has its hands only on depots at its own camp.
  claim every _, party in @parties {
    every id in party.found { id < @depots.size and @depots[id].mile == party.mile }
  }
  // Only a split or a join changes which parties there are.
  claim every method except [party, split, join] { has_same_parties(old self, self) }
  // News leaves a camp only with a party that marches. `pass_day` has the rule for that, and the
  // other exceptions are `arrive`, which it calls, and the methods that call it.
  claim every method except [
    party,
    arrive,
    pass_day,
    wait_for_the_others,
    march_until_news,
    stay_until_news,
    march,
    wait,
    search,
    act,
    go_home,
    end_journey,
  ] { news_stays_in_camp(old self, self) }
  // After each command, either the leader is still out before the ship sails, or nobody is.
  claim every pub method {
    if (old self).is_under_way() { @is_under_way() or @is_over() }
  }
  // Only the leader can send a party out.
  claim every method except [party, split, tell, give] { nobody_set_out(old self, self) }
  // Whatever is refused changes nothing.
  claim every pub method {
    if fails { identical(self, old self) }
  }

spec fn has_same_parties(was: Expedition, now: Expedition) -> Bool {
  every name: Name { now.is_formed(name) == was.is_formed(name) }
}

spec fn Expedition.is_out(self, name: Name) -> Bool { @parties.get(name)?.status == :out }

spec fn nobody_set_out(was: Expedition, now: Expedition) -> Bool {
  every name: Name {
    if now.is_out(name) { was.is_out(name) }
  }
}

pub spec fn Expedition.is_under_way(self) -> Bool { @is_out(:leader) and @day < route.last_day }

pub spec fn Expedition.is_over(self) -> Bool {
  @day <= route.last_day and every name: Name { not @is_out(name) }
}

spec fn Expedition.is_in_season(self) -> Bool { @day < route.last_day or @is_over() }

spec fn is_hauled(load: Supplies, hauler: Party?) -> Bool {
  if hauler is some(party) and party.status != :joined {
    load.food + load.fuel <= 50 * party.crew.people
  } else {
    load == nothing
  }
}

const first_load = Supplies { food: 480, fuel: 120, flags: 10 }

pub fn Expedition.new(seed: Int) -> Expedition {
  claim result.is_under_way()

  var goods = Stores.new()
  goods.move(first_load, :depot(hut), :sleds(:leader))
  leader = Party { name: :leader, crew: Crew { people: crew.everyone } }
  parties = Map.of_pairs([(Name.leader, leader)])
  var trip = Expedition { ice: Ice { seed }, stores: goods, parties }
  trip.update_camp(:leader)
  trip
}

fn Expedition.party(self, name: Name) -> edit Party {
  @parties.get(name) else panic("only a party that was formed is asked for")
}

spec fn Expedition.is_formed(self, name: Name) -> Bool {
  @parties.get(name) is some(party) and party.status != :joined
}

fn Expedition.load_of(self, name: Name) -> Supplies { @stores.at(:sleds(name)) }

fn Expedition.write(edit self, name: Name, text: Str) {
  claim nobody_learned(old self, self)

  @party(name).write(@day, text)
}

fn Expedition.write_news(edit self, name: Name, text: Str) {
  claim nobody_learned(old self, self)

  @party(name).write_news(@day, text)
}

fn Expedition.parties_out(self) -> List<Name> {
  claim every name: Name { result.has(name) == @is_out(name) }

  @parties.keys().filter(name => @party(name).status == :out)
}

// What the player may see while the expedition lasts.
pub fn Expedition.leader(self) -> read Party { @party(:leader) }
pub fn Expedition.load(self) -> Supplies { @load_of(:leader) }

// For a party that first carries out these orders, and then goes home.
fn Expedition.forecast(self, name: Name, orders: [Order]) -> Forecast {
  estimate.forecast(@party(name).knowledge, name, orders)
}

pub fn Expedition.own_estimate(self, turn_at: Mile) -> Forecast {
  claim result == estimate.forecast(@leader().knowledge, :leader, way_out(@leader().mile, turn_at))

  @forecast(:leader, way_out(@leader().mile, turn_at))
}

fn way_out(from: Mile, turn_at: Mile) -> List<Order> {
  claim if turn_at == from { result.is_empty() } else { result == [:march(turn_at)] }

  if turn_at == from { [] } else { [:march(turn_at)] }
}

pub fn Expedition.ask_for_estimate(self, name: Name) -> Forecast {
  claim succeeds == (name != :leader and @is_in_camp(name))
  claim if succeeds {
    result == estimate.forecast(@party(name).knowledge, name, @party(name).orders)
  }

  @check_in_camp(name)
  @forecast(name, @party(name).orders)
}

// The claims above say which call gives an estimate, and would be edited along with that call. This
// says what it may depend on, for any party and orders. The two expeditions may differ in all else:
// the ice, the real stocks and the other parties. Nothing has to call a proof.
pub proof fn estimate_uses_only_knowledge(
  a: Expedition,
  b: Expedition,
  name: Name,
  orders: [Order],
) {
  require identical(a.parties.get(name)?.knowledge, b.parties.get(name)?.knowledge)

  claim if a.forecast(name, orders) returns in_a and b.forecast(name, orders) returns in_b {
    in_a == in_b
  }
}

pub fn Expedition.rehearse(self, plan: [Step]) -> Rehearsal {
  claim result == rehearsal.rehearse(@leader().knowledge, @leader().found, plan)

  rehearsal.rehearse(@leader().knowledge, @leader().found, plan)
}

// In the same way, this says what a rehearsal may depend on, however it comes to be worked out.
pub proof fn rehearsal_uses_only_knowledge(a: Expedition, b: Expedition, plan: [Step]) {
  require identical(a.leader().knowledge, b.leader().knowledge),
    a.leader().found == b.leader().found

  claim if a.rehearse(plan) returns in_a and b.rehearse(plan) returns in_b { in_a == in_b }
}

pub data Outcome { pole_visit: PoleVisit?, rescued: Int, diary: List<Entry>, accounts: Accounts }

// The whole story, which can't be had while anyone is still out.
pub fn Expedition.outcome(self) -> Outcome? {
  claim (result is none) == @parties.any((_, party) => party.status == :out)
  claim if @is_over() { result is not none }
  claim if result is some(outcome) { outcome.accounts.total() == stores.landed }

  // The merged diary has every party's entries, once each, in order of days.
  claim if result is some(outcome) {
    is_permutation(outcome.diary, @parties.values().flat_map(party => party.diary))
      and every at in 1..outcome.diary.size { outcome.diary[at - 1].day <= outcome.diary[at].day }
  }

  // No rescue is left out of the verdict.
  claim if result is some(outcome) {
    outcome.pole_visit == @pole_visit
      and (outcome.rescued > 0) == @parties.any((_, party) => party.status == :rescued)
  }

  if @parties.any((_, party) => party.status == :out) { return none }
  parties = @parties.values()
  proof flat_map_same(
    parties.map(party => party.diary),
    diary => diary,
    parties,
    party => party.diary,
  )
  Outcome {
    pole_visit: @pole_visit,
    rescued: parties.sum(party => if party.status == :rescued { party.crew.people } else { 0 }),
    diary: diary.merge(parties.map(party => party.diary)),
    accounts: @stores.accounts(),
  }
}
