// Moves all of a day's marchers along the one trail, so that nobody slips past anybody unseen.
import ./route { Mile }

// A party that stays in camp has `from == to`.
pub data March { from: Mile, to: Mile }

// Returns where each march ends. Parties from different camps that come face to face, or find each
// other halted, camp together for the night.
pub fn walk(marches: [March]) -> List<Mile> {
  var left = copy marches
  while left.any(march => march.from != march.to) {
    for mover in 0..left.size {
      heading = left[mover].heading()
      if heading == 0 { continue }
      mile = route.advance(left[mover].from, left[mover].to, 1)
      left[mover].from = mile
      for other in 0..left.size {
        is_new_company = left[other].from == mile and marches[other].from != marches[mover].from
        if is_new_company and left[other].heading() != heading {
          left[mover].to = mile
          left[other].to = mile
        }
      }
    }
  }

  left.map(march => march.from)
}

fn March.heading(self) -> Int { (@to - @from).sign() }
