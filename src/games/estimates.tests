// The leader's estimate, and a support party's.
import ../helpers { answer_in, answer_to }

test "a full load is seen to be too little for the Pole, before setting out" {
  expect answer_to("estimate pole").contains("FLOWN OUT")
}

test "a depot that an estimate passes twice has a row for each visit" {
  laid = "march 60/bury 372 food 93 fuel 3 flags/march 0/take 48 food 12 fuel"
  expect answer_to("{laid}/estimate 100") == """
    Estimate for the Leader's party, from its own records, in fair weather:
      Day 13  mile 60   1 day in hand
      Day 15  mile 60   0 days in hand; take 372 food, 93 fuel
      Day 20  the hut   27 days in hand
      Outlook: SHORT at mile 75, and home on day 20.
    """
}

test "an estimate knows that goods which are added to a depot lie under its flags" {
  camp = "march 24/bury 4 food 1 fuel 8 flags/split 4"
  orders = "tell aldous bury 20 food 5 fuel; march 48; wait 20; march 24; take all"
  expect answer_to("{camp}/{orders}/estimate aldous")
    .contains("\n  Day 26  mile 24   4 days in hand; take 24 food, 6 fuel\n")
}

test "only a party in camp can be asked for its estimate" {
  expect answer_to("march 60/split 4/estimate aldous").contains("Outlook: home on day 10")
  expect answer_to("march 60/split 4/wait/estimate aldous") == "Aldous's party isn't in this camp."
}

test "a party's estimate follows its orders" {
  expect answer_to("march 60/split 4/tell aldous march 84; wait 3/estimate aldous") == """
    Estimate for Aldous's party, from its own records, in fair weather:
      Day  7  mile 84   23 days in hand
      Day 16  the hut   15 days in hand
      Outlook: home on day 16, with 15 days in hand at the tightest (mile 9).
      Blizzards usually cost about 1 day before that point.
    """
}

test "the estimate allows for a party that has been sent home" {
  expect answer_to("march 60/bury 240 food 60 fuel 3 flags/march 120/split 4/estimate 160") == """
    Estimate for the Leader's party, from its own records, in fair weather:
      Allowing 16 food, 4 fuel at mile 60 for Aldous's party.
      Day 13  mile 160  9 days in hand
      Day 21  mile 60   1 day in hand; take 224 food, 56 fuel
      Day 26  the hut   25 days in hand
      Outlook: home on day 26, with 1 day in hand at the tightest (mile 60).
      Blizzards usually cost about 1 day before that point.
    """
}

test "a depot that's laid behind a party doesn't hide a shortage" {
  laid = "bury 26 fuel/march 72/bury 60 food 14 fuel 4 flags"
  camp = "{laid}/march 108/wait 11/split 8 with 24 food 6 fuel/wait 2"
  expect answer_in(1, "{camp}/estimate").contains("Allowing 56 food, 14 fuel at mile 72")
  ahead = """
    Estimate for the Leader's party, from its own records, in fair weather:
      Allowing 56 food, 14 fuel at mile 72 for Aldous's party.
      Day 25  mile 108  0 days in hand; take 20 food, 6 fuel
      Day 28  mile 72   3 days in hand; take 4 food
      Day 34  the hut   0 days in hand
      Outlook: SHORT at mile 24, and home on day 34.
    """
  expect answer_in(1, "{camp}/bury 20 food 6 fuel/estimate") == ahead
  expect answer_in(1, "{camp}/plan bury 20 food 6 fuel").ends_with(ahead)
}

test "refilling a depot that a party has left doesn't change what's allowed for it" {
  laid = "march 72/bury 60 food 15 fuel 4 flags/march 108/bury 4 food 1 fuel 1 flag"
  camp = "{laid}/split 4 with 4 food 1 fuel/wait 2"
  reply = answer_to("{camp}/{each("look", "bury 20 food 5 fuel")}/estimate")
  expect reply.contains("Allowing 28 food, 7 fuel at mile 72 for Aldous's party.")
  expect reply.contains("Outlook: home on day 20, with 32 days in hand at the tightest (mile 12).")
}

// The halt at mile 90 would have cost Aldous a day, and so a day's rations more at mile 72.
test "an estimate has a party halt at a depot that was counted after it was due there" {
  aldous = "march 72/bury 200 food 50 fuel 4 flags/march 108/split 4 with 20 food 5 fuel"
  camp = "{aldous}/wait 6/march 90"
  expect answer_to("{camp}/estimate").contains("Allowing 20 food, 5 fuel at mile 72 for Aldous's")
  expect answer_to("{camp}/bury 20 food 5 fuel/estimate") == """
    Estimate for the Leader's party, from its own records, in fair weather:
      Allowing 24 food, 6 fuel at mile 72 for Aldous's party.
      Day 17  mile 90   8 days in hand; take 20 food, 5 fuel
      Day 19  mile 72   9 days in hand; take 176 food, 44 fuel
      Day 25  the hut   26 days in hand
      Outlook: home on day 25, with 9 days in hand at the tightest (mile 72).
    """
}

test "a leader who can walk home with light sleds isn't told that it will be flown out" {
  camp = "march 72/bury 360 food 80 fuel 3 flags/rations half/wait 5/take 30 food 20 fuel"
  expect answer_to("{camp}/march hut").contains("Day 17, mile 0: Reached the hut")
  expect answer_to(camp).contains("Turning back now: home on day 17")
  expect answer_to("{camp}/estimate hut") == answer_to("{camp}/estimate")
}

test "the leader stays on half rations however weak, and the estimate says what comes of it" {
  camp = "march 96/rations half/wait 8"
  expect answer_to("{camp}/estimate").contains(
    "Outlook: FLOWN OUT from mile 64 on day 23, with 17 days in hand at the tightest (mile 64)."
  )
  expect answer_to("{camp}/home")
    .contains("== Day 20, mile 64 on the Barrier. 12 people, stranded (0/12), on half rations.")
}

test "a leader who can walk home isn't told that a search will strand it" {
  camp = "march 12/bury 36 food 6 fuel/march 220/home/home"
  expect answer_in(3, "{camp}/estimate") == """
    Estimate for the Leader's party, from its own records, in fair weather:
      Day 39  the hut   0 days in hand
      Outlook: home on day 39.
    """
  expect answer_in(3, "{camp}/home").starts_with("Day 39, mile 0: Reached the hut")
}

test "a leader who can get home fed isn't told that a needless search will leave it short" {
  expect answer_to("march 128/bury 8 food 2 fuel/march 144/wait 15/estimate") == """
    Estimate for the Leader's party, from its own records, in fair weather:
      Day 31  mile 128  8 days in hand; go on without the depot, which will have drifted out of sight
      Day 40  the hut   0 days in hand
      Outlook: home on day 40, with 0 days in hand at the tightest (mile 12).
      Blizzards usually cost about 1 day before that point.
    """
}

test "the leader's estimate searches if it would go short with or without the search" {
  expect answer_to("march 48/bury 12 food 3 fuel/march 96/wait 25/estimate") == """
    Estimate for the Leader's party, from its own records, in fair weather:
      Day 37  mile 48   2 days in hand; search 1 day; take 12 food, 3 fuel
      Day 42  the hut   0 days in hand
      Outlook: SHORT at mile 3, and home on day 42.
    """
}
