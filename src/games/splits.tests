// Forming a party, moving goods between two, and joining them again.
import ../helpers { answer_to }

test "a party is formed with just the goods that were chosen, and the leader keeps the rest" {
  formed = "march 72/bury 60 food 15 fuel 2 flags/split 4 with 40 food 10 fuel 1 flag"
  expect answer_to(formed) == """
    Day 6, mile 72: Gave Aldous a party of 4, with 40 food, 10 fuel, 1 flag.
    == Day 6, mile 72 on the Barrier. 8 people, fit (12/12), on full rations.
       Sleds: 308 food (38 days), 77 fuel (38 days), 7 flags. 385/400, heavy.
       Depot: 60 food, 15 fuel, 2 flags.
       In camp: Aldous's party of 4, with 40 food, 10 fuel, 1 flag.
       Turning back now: home on day 12, with 35 days in hand at the tightest (mile 12).
    """
  expect answer_to("{formed}/home").contains("""
      6  Aldous     72  Took charge of a party of 4, with 40 food, 10 fuel, 1 flag.
     11  Aldous      0  Home, fit (12/12), with 24 food, 6 fuel, 1 flag on the sleds.
    """)
}

test "a party that's given little draws on a depot" {
  expect answer_to("march 72/bury 100 food 25 fuel 2 flags/split 4 with 8 food 2 fuel/wait 1")
    .starts_with(
      "Day 6, mile 72: Heard that Aldous's party took 20 food, 5 fuel at mile 72 on day 6."
    )
}

test "chosen goods may be too little to get home on, and the party's estimate shows it" {
  formed = "march 48/rations half/march 60/bury 30 food/march 72/split 2 with 1 flag"
  expect answer_to("{formed}/estimate aldous") == """
    Estimate for Aldous's party, from its own records, in fair weather:
      Day  7  mile 60   0 days in hand; take 12 food
      Outlook: SHORT at mile 60, and FLOWN OUT from mile 25 on day 13.
    """
  expect answer_to("{formed}/home/home").contains(
    "Met Aldous's party: 2 people, stranded (0/12), on full rations, with 6 food, 1 flag."
  )
}

test "mistakes in a split with goods are answered in order, and form no party" {
  amounts = "Give amounts above 0, as in: 40 food 10 fuel 2 flags"
  held = "The sleds hold 258 food, 22 fuel, 10 flags."
  (line, reply) = each(
    ("split 4 with 0 food", amounts),
    ("split 1 with 5 food 5 food", amounts),
    ("split 1 with 11 flags", "You are 12, and each party needs at least 2."),
    ("split 4 with 20 food 23 fuel", held),
    ("split 4 with 20 food 5 fuel 11 flags", held),
    ("split 4 with 259 food", held),
    ("split 10 with 11 flags", held),
    ("split 4 with 9223372036854775807 food 9223372036854775807 fuel", held),
  )

  camp = "march 72/bury 150 food 80 fuel"
  expect answer_to("{camp}/{line}") == reply
  expect answer_to("{camp}/{line}/parties") == "Everyone is in your party."
}

test "chosen goods may fill either party's sleds, but not overload them" {
  expect answer_to("march 72/split 4 with 180 food 21 fuel")
    == "A party of 4 can haul only 200 rations."
  expect answer_to("march 72/split 4 with 180 food 20 fuel 10 flags")
    .contains("In camp: Aldous's party of 4, with 180 food, 20 fuel, 10 flags.")
  expect answer_to("march 72/split 4 with 100 food 9 fuel 10 flags")
    == "You would keep 401 rations, and 8 of you can haul only 400."
  expect answer_to("march 72/split 4 with 100 food 10 fuel").contains("10 flags. 400/400, heavy.")
}

test "give and get move goods in opposite ways, as far as the sleds have room" {
  expect answer_to("march 60/split 4/get aldous 9 food")
    == "The sleds have room for only 0 rations."
  expect answer_to("march 60/split 4/give aldous 75 food/get aldous 9 food")
    .contains("In camp: Aldous's party of 4, with 166 food, 25 fuel.")
  expect answer_to("march 60/split 4/give aldous 76 food")
    == "Aldous's sleds have room for only 75 rations."
}

test "the leader's diary has a split, what was handed over, the player's own line and a join" {
  handed = "march 60/split 4/give aldous 75 food 1 flag/get aldous 9 food"
  joined = "{handed}/write Fine day, and Cold./join aldous"
  expect answer_to("{joined}/join aldous") == "Aldous's party isn't in this camp."
  expect answer_to("{joined}/diary") == """
    Day 5, mile 60: Camped after 60 miles in 5 days.
    Day 5, mile 60: Gave Aldous a party of 4, with 100 food, 25 fuel.
    Day 5, mile 60: Handed 75 food, 1 flag to Aldous's party.
    Day 5, mile 60: Had 9 food from Aldous's party.
    Day 5, mile 60: Fine day, and Cold.
    Day 5, mile 60: Took in Aldous's party. We are 12.
    """
}

test "a stranded party that a join has got moving isn't flown out that night" {
  relief = "split 2/give aldous 20 fuel/tell aldous march 36; wait 12; rations half; march 24"
  stranded = "march 24/{relief}/rations half/wait 30/wait 2"
  expect answer_to(stranded).contains("Day 16, mile 24 on the Barrier. 10 people, stranded")
  expect answer_to("{stranded}/join aldous/home")
    .starts_with("Day 17, mile 16: Too weak to haul. Laid out the signal for the airplane.")
}
