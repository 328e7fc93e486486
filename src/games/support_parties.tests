// What a support party does on its own.
import ../helpers { answer_in, answer_to }

test "a support party comes off half rations in time to walk home" {
  camp = "march 96/split 4/tell aldous rations half; wait 6"
  ending = answer_to("{camp}/home")
  expect ending.contains("""
      8  Aldous     96  On half rations from today.
     15  Aldous     81  Too weak for half rations. On full rations from today.
    """)
  expect ending.contains(
    " 21  Aldous      0  Home, worn (6/12), with 30 food, 4 fuel on the sleds."
  )
  expect answer_to("{camp}/estimate aldous") == """
    Estimate for Aldous's party, from its own records, in fair weather:
      Day 21  the hut   4 days in hand
      Outlook: home on day 21, with 4 days in hand at the tightest (mile 6).
      Blizzards usually cost about 1 day before that point.
    """
}

test "a party on half rations draws enough for the full rations that it will go back to" {
  camp = "march 152/bury 100 food 25 fuel 4 flags/march 184/split 4/tell aldous rations half"
  expect answer_in(9, "{camp}/estimate aldous") == """
    Estimate for Aldous's party, from its own records, in fair weather:
      Day 21  mile 152  2 days in hand; take 42 food, 12 fuel
      Day 32  the hut   4 days in hand
      Outlook: home on day 32, with 2 days in hand at the tightest (mile 152).
    """
  expect answer_in(9, "{camp}/estimate").contains("Allowing 42 food, 12 fuel at mile 152")

  ending = answer_in(9, "{camp}/quit")
  expect ending.contains(" 21  Aldous    152  Took 42 food, 12 fuel, and left 58 food, 11 fuel,")
  expect ending.contains(" 32  Aldous      0  Home, worn (6/12), with 24 food, 4 fuel on")
}

test "a party takes enough to get past a depot that it expects another to empty" {
  laid = "march 96/bury 28 food 7 fuel 4 flags/march 136/bury 100 food 25 fuel 4 flags"
  camp = "{laid}/split 4/march 176/split 4"
  expect answer_in(3, "{camp}/estimate brandt") == """
    Estimate for Brandt's party, from its own records, in fair weather:
      Allowing 28 food, 7 fuel at mile 96 for Aldous's party.
      Day 21  mile 136  2 days in hand; take 44 food, 11 fuel
      Day 31  the hut   4 days in hand
      Outlook: home on day 31, with 2 days in hand at the tightest (mile 136).
    """

  // The halt at the empty depot costs it a day.
  ending = answer_in(3, "{camp}/quit")
  expect ending.contains(" 21  Brandt    136  Took 44 food, 11 fuel, and left 56 food, 14 fuel,")
  expect ending.contains(" 25  Brandt     96  Found the depot, 320 yards off")
  expect ending.contains(" 32  Brandt      0  Home, fit (12/12), with 12 food, 3 fuel on")
}

test "a draw that the estimate and a rehearsal allow for is made" {
  camp = "march 118/bury 20 food 5 fuel 2 flags/march 174/split 2/split 2/bury 1 food 8 fuel"
  expect answer_to("{camp}/estimate").contains("Allowing 1 food, 4 fuel at mile 174 for Brandt's")
  expect answer_to("{camp}/estimate aldous").contains("13 days in hand; take 1 food, 4 fuel")
  expect answer_to("{camp}/plan wait; take 8 fuel").ends_with("The depot holds 4 fuel.")
  expect answer_to("{camp}/wait/take 8 fuel") == "The depot holds 4 fuel."

  // At the next depot it draws on all that's there, though it had allowed some for Brandt.
  ending = answer_to("{camp}/wait/quit")
  expect ending.contains(" 19  Aldous    174  Took 1 food, 4 fuel, and left 4 fuel.")
  expect ending.contains(" 28  Aldous    118  Took 14 food, 3 fuel, and left 6 food, 2 fuel,")
}

// Aldous waits at mile 96, while the leader forms Brandt's party nearer home. Brandt then gets to
// the depot at mile 48 first.
test "a party allows nothing for another that it has never heard of" {
  laid = "march 48/bury 28 food 7 fuel 3 flags/march 96/bury 160 food 40 fuel 3 flags"
  aldous = "split 4 with 20 food 5 fuel/tell aldous wait 4"
  ending = answer_to("{laid}/{aldous}/march 72/split 4 with 8 food 2 fuel/quit")
  expect ending.contains(" 12  Aldous     96  Took 20 food, 5 fuel, and left 140 food, 35 fuel,")
  expect ending.contains(" 12  Brandt     48  Took 24 food, 6 fuel, and left 4 food, 1 fuel,")
  expect ending.contains(" 20  Aldous      0  Home, fit (12/12), with nothing on the sleds.")
}

test "a party that's a day from the hut walks home, and doesn't search until it's stranded" {
  camp = "march 12/bury 40 food 10 fuel/march 152/wait 9/split 4"
  ending = answer_in(337, "{camp}/quit")
  expect ending.contains(" 38  Aldous     12  The depot should be here, but there's no sign of it.")
  expect ending.contains(" 39  Aldous      0  Home, fit (12/12), with nothing on the sleds.")
  expect answer_in(337, camp)
    .ends_with("Turning back now: home on day 36, with 1 day in hand at the tightest (mile 12).")
}

test "a party that's short searches for a depot that it expects to be empty, unlike its estimate" {
  aldous = "march 48/bury 16 food 4 fuel/march 96/wait 14/split 4 with 20 food 5 fuel"
  camp = "{aldous}/wait 2/split 4 with 32 food 8 fuel"
  expect answer_to("{camp}/estimate brandt") == """
    Estimate for Brandt's party, from its own records, in fair weather:
      Allowing 16 food, 4 fuel at mile 48 for Aldous's party.
      Day 31  the hut   2 days in hand
      Outlook: home on day 31, with 2 days in hand at the tightest (mile 6).
      Blizzards usually cost about 1 day before that point.
    """

  ending = answer_to("{camp}/quit")
  expect ending.contains("""
     28  Brandt     48  The depot should be here, but there's no sign of it.
     29  Brandt     48  Found the depot, 375 yards off its recorded position. It holds nothing.
    """)
  expect ending.contains(" 33  Brandt      0  Home, fit (12/12), with nothing on the sleds.")
}
