import ./conduct { Action, Situation }
import ./crew { Crew, Name }
import ./diary { Entry }
import ./estimate
import ./knowledge { Knowledge, Status }
import ./orders { Order }
import ./route { Mile }
import ./stores { DepotId }
import ./supplies { Count }

pub data Party {
  name: Name,
  crew: Crew,
  mile: Mile = 0,
  status: Status = :out,
  orders: List<Order> = [],
  knowledge: Knowledge = Knowledge.new(),
  found: List<DepotId> = [],  // The depots that it has found at this camp.
  days_searched: Count = 0,   // At this camp.
  blizzards_seen: Int = 0,
  diary: List<Entry> = [],
  has_news: Bool = false,  // Something has happened that should interrupt the player's march.
}

pub fn Party.write(edit self, day: Int, text: Str) {
  @diary.push(Entry { day, author: @name, mile: @mile, text })
}

pub fn Party.write_news(edit self, day: Int, text: Str) {
  @write(day, text)
  @has_news = true
}

pub fn Party.move_to(edit self, mile: Mile) {
  @mile = mile
  @found.clear()
  @days_searched = 0
}

pub fn Party.next_stop(self, to: Mile) -> Mile {
  knowledge.next_stop(@knowledge.depots.values(), @mile, to)
}

// Whether its records put rations at this mile that it hasn't found.
pub fn Party.is_missing_a_depot(self) -> Bool {
  @knowledge.depots.any((id, record) => record.is_stocked_at(@mile) and not @found.has(id))
}

// Whether its records would halt a march from here to the hut.
pub fn Party.has_a_halt_ahead(self) -> Bool {
  @knowledge.depots.any((_, record) => record.halts_march(@mile, 0))
}

// A support party counts on the depots in its own records, less what its own estimate allows for
// other parties.
pub fn Party.decide(edit self, here: Situation) -> Action {
  conduct.support_action(edit @orders, here, () => estimate.expected_depots(@knowledge, @name))
}
