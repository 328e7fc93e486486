// The notes that a plan's rehearsal expects to read at a depot.
// This module mustn't import the expedition or the ice, which hold the truth.
import ./estimate
import ./journey { EstimatedJourney }
import ./knowledge { Knowledge, Record, Records, Report }
import ./route { Mile }
import ./stores { DepotId }

// The leader's records, with what it can expect to learn by finding this depot on that day: what
// has been taken from it, and how far each party that has called there since the last count had
// got. Without that, those parties would be estimated again on what they had left behind.
pub fn after_finding(known: Knowledge, id: DepotId, day: Int) -> Knowledge {
  counted = known.depot(id)
  var later = copy known, depots = copy known.depots
  for (name, report) in estimate.parties_allowed_for(known, :leader) {
    (other, notes) = journey_with_notes(report, depots, counted.mile)
    other.take_draws_from(edit depots)

    latest = notes.last_where(note => counted.day <= note.day < day)
    if latest is some(note) { later.record_party(name, note) }
    for draw in other.draws {
      is_noted = latest is some(note) and draw.day <= note.day
      if is_noted or (draw.depot == id and draw.day < day) {
        record = later.depot(draw.depot)
        later.record_depot(draw.depot, Record { ..record, stock: record.stock.minus(draw.goods) })
      }
    }
  }

  later
}

// A support party's journey, and the party as it ends each morning's work at a depot at this mile.
fn journey_with_notes(
  take party: Report,
  records: Records,
  mile: Mile,
) -> (EstimatedJourney, List<Report>) {
  claim result.0.draws_after_counts(records)

  var other = EstimatedJourney.new(party, records), notes = List<Report>()
  while other.party.status == :out {
    invariant other.keeps_to_counts(records)

    action = other.support_action()
    if action is :spend_day(_) and other.is_at_a_depot(mile) { notes.push(other.party) }

    if action is :draw(_) {
      buried = other.still_buried()
      other.carry_out(action)

      // No record counts on goods of its own that it has taken back, so going on from an earlier
      // note would leave it short.
      if other.still_buried() != buried { notes.clear() }
    } else {
      other.carry_out(action)
    }

    if action == :finish and other.is_at_a_depot(mile) { notes.push(other.party) }
  }

  (other, notes)
}
