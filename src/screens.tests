import ./expedition { PoleVisit }

fn last_line(pole_visit: PoleVisit?, rescued: Int) -> Text {
  accounts = stores.Stores.new().accounts()
  ending(Outcome { pole_visit, rescued, diary: [], accounts }).last() else panic("it has lines")
}

test "the verdict goes by the Pole and by who was flown out" {
  visit = PoleVisit { day: 37, people: 4 }
  expect last_line(visit, 0)
    == "TRIUMPH. 4 of you reached the Pole on day 37, and everyone walked home."
  expect last_line(visit, 2)
    == "A HOLLOW VICTORY. 4 of you reached the Pole on day 37, but 2 had to be flown out."
  expect last_line(none, 0) == "RETREAT. You never saw the Pole, but everyone walked home."
  expect last_line(none, 2) == "FAILURE. You never saw the Pole, and 2 had to be flown out."
}

test "the help says when a march stops at a depot" {
  expect help().join(" ").contains("A march stops at a depot that the party believes to hold")
}

test "the help has both forms of a split" {
  example = each("split 4  ", "split 4 with 40 food 10 fuel  ")
  expect help().any(line => line.starts_with("  {example}"))
}

test "the help says how to write, rehearse and follow a plan" {
  example = each("plan march", "plan home", "next", "skip")
  expect help().any(line => line.starts_with("  {example} "))
  expect help().join(" ").contains(each("A rehearsal changes nothing.", "A refused step stays."))
}

test "the help says how a party reckons its needs, and when it and an estimate search" {
  expect help()
    .join(" ")
    .contains(
      each(
        "It reckons at full rations",
        "It doesn't count on what its estimate allows for other parties",
        "It doesn't search when that day's march, in fair weather, would end at the hut",
        "nothing more from a depot if it was due there before the day of the latest count",
        "Your own estimate makes no search at all if that ends better",
      )
    )
}
