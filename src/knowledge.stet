// What one party believes about the rest of the expedition. It may be out of date.
import ./route { Mile }
import ./stores { DepotId }
import ./supplies { Supplies }

// A depot as it was last seen. Whoever counted its stock also fixed its position that day.
pub data Record { mile: Mile, stock: Supplies, day: Int }

pub type Knowledge { pub readonly depots: Map<DepotId, Record> = Map() }

pub fn Knowledge.new() -> Knowledge { Knowledge {} }

pub fn Knowledge.record_depot(edit self, id: DepotId, record: Record) { @depots[id] = record }

// A march halts at each depot that's believed to hold rations.
pub fn next_stop(depots: [Record], from: Mile, to: Mile) -> Mile {
  claim min(from, to) <= result <= max(from, to)
  claim result != from or from == to

  var stop = to
  for depot in depots {
    if route.is_between(depot.mile, from, stop) and depot.stock.rations() > 0 { stop = depot.mile }
  }

  stop
}

test "the next stop is the nearest stocked depot on the way" {
  depots = [(90, 5), (30, 5), (60, 0)].map(((mile, food)) => {
    Record { mile: Mile(mile), stock: Supplies { food }, day: 0 }
  })

  expect next_stop(depots, 100, 0) == 90 and next_stop(depots, 90, 0) == 30
  expect next_stop(depots, 30, 0) == 0 and next_stop(depots, 0, 100) == 30
  expect next_stop(depots, 30, 80) == 80
}
