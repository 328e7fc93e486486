// The true state of the expedition, which no party sees whole.
part days, depots, leading, news, support

import ./conduct { Activity, Situation }
import ./crew { Crew, Name }
import ./diary { Entry }
import ./ice { Ice }
import ./knowledge { Knowledge, Record, Report, Withdrawal }
import ./orders { Order }
import ./party { Party }
import ./route { Mile }
import ./search
import ./stores { Accounts, DepotId, Stores, hut }
import ./supplies { Count, Supplies, nothing }
import ./trail { March }

pub data PoleVisit { day: Int, people: Int }

pub type Expedition {
  ice: Ice,
  pub readonly day: Int = 0,
  stores: Stores,
  parties: Map<Name, Party>,
  depots: List<Depot> = [Depot { mile: 0, laid_on: 0 }],
  stamps_used: Int = 0,
  pole_visit: PoleVisit? = none,  // The leader's first.
}

const first_load = Supplies { food: 480, fuel: 120, flags: 10 }

pub fn Expedition.new(seed: Int) -> Expedition {
  var goods = Stores.new()
  goods.move(first_load, :depot(hut), :sleds(:leader))
  leader = Party { name: :leader, crew: Crew { people: crew.everyone } }
  parties = Map.of_pairs([(Name.leader, leader)])
  var trip = Expedition { ice: Ice { seed }, stores: goods, parties }
  trip.update_camp()
  trip
}

fn Expedition.party(self, name: Name) -> edit Party {
  @parties.get(name) else panic("only a party that was formed is asked for")
}

fn Expedition.load_of(self, name: Name) -> Supplies { @stores.at(:sleds(name)) }

fn Expedition.write(edit self, name: Name, text: Str) { @party(name).write(@day, text) }

fn Expedition.write_news(edit self, name: Name, text: Str) { @party(name).write_news(@day, text) }

fn Expedition.parties_out(self) -> List<Name> {
  @parties.keys().filter(name => @party(name).status == :out)
}

// What the player may see while the expedition lasts.
pub fn Expedition.leader(self) -> read Party { @party(:leader) }
pub fn Expedition.load(self) -> Supplies { @load_of(:leader) }

pub data Outcome { pole_visit: PoleVisit?, rescued: Int, diary: List<Entry>, accounts: Accounts }

// The whole story, which can't be had while anyone is still out.
pub fn Expedition.outcome(self) -> Outcome? {
  claim (result is none) == @parties.values().any(party => party.status == :out)
  claim if result is some(outcome) { outcome.accounts.total() == stores.landed }

  parties = @parties.values()
  if parties.any(party => party.status == :out) { return none }
  Outcome {
    pole_visit: @pole_visit,
    rescued: parties.sum(party => if party.status == :rescued { party.crew.people } else { 0 }),
    diary: diary.merge(parties.map(party => party.diary)),
    accounts: @stores.accounts(),
  }
}
