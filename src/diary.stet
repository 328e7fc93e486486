import ./crew { Name }
import ./route { Mile }

pub data Entry { day: Int, author: Name, mile: Mile, text: Text }

// Entries from one day keep the order of their diaries, and their order within each.
pub fn merge(diaries: [List<Entry>]) -> List<Entry> {
  claim is_permutation(result, diaries.flat_map(diary => diary))
  claim every at in 1..result.size { result[at - 1].day <= result[at].day }

  var entries = diaries.flat_map(diary => diary)
  entries.sort_by(entry => entry.day)
  entries
}

test "merging keeps the order within a day" {
  ours = [(1, "a"), (3, "b"), (3, "c")].map(((day, text)) => Entry {
    day,
    author: :leader,
    mile: 0,
    text,
  })

  theirs = [(2, "x"), (3, "y")].map(((day, text)) => Entry { day, author: :dahl, mile: 0, text })
  expect merge([ours, theirs]).map(entry => entry.text).join("") == "axbcy"
}
