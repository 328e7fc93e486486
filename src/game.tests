import ./helpers { answer_in, answer_to, calm_season }

test "the list of depots and the map show what was laid" {
  expect answer_to("march 24/bury 40 food 10 fuel 2 flags/march 60/depots") == """
    Mile  food  fuel flags  Counted  Likely drift
       0   320   100     0  day   0  none (the hut)
      24    40    10     2  day   2  60 yards
    """
  expect answer_to("march 24/bury 40 food/march 60/look")
    .contains("Hut D___D_______@___________^^^^^^^^^^^^^^^^------------------------- Pole")
}

test "a refusal says why" {
  expect answer_to("take 1 food") == "The sleds have room for only 0 rations."
  expect answer_to("take all") == "The sleds are full."
  expect answer_to("march 5/take all") == "You haven't found a depot here."
  expect answer_to("bury 11 flags") == "The sleds hold 480 food, 120 fuel, 10 flags."
  expect answer_to("take 9223372036854775807 food 9223372036854775807 fuel")
    == "The depot holds 320 food, 100 fuel."
}

test "give and get move goods in opposite ways, as far as the sleds have room" {
  expect answer_to("march 60/split 4/get aldous 9 food")
    == "The sleds have room for only 0 rations."
  expect answer_to("march 60/split 4/give aldous 75 food/get aldous 9 food")
    .contains("In camp: Aldous's party of 4, with 166 food, 25 fuel.")
  expect answer_to("march 60/split 4/give aldous 76 food")
    == "Aldous's sleds have room for only 75 rations."
}

test "the leader's party can't be ordered, supplied or joined" {
  line = each("tell leader wait", "give leader 1 food", "get leader 1 food", "join leader")
  expect answer_to(line) == "That's your own party."
}

test "each camp shows the estimate for turning back there" {
  outlook = "home on day 10, with 31 days in hand at the tightest (mile 12)."
  script = each("march 60", "march 60/bury 400 food 100 fuel")
  expect answer_to(script).ends_with("Turning back now: {outlook}")
  expect answer_to("{script}/estimate").contains("Outlook: {outlook}")
}

test "a party is shown as it was last seen, long after it has gone" {
  expect answer_to("parties") == "Everyone is in your party."
  expect answer_to("march 60/split 4/tell aldous march 50; bury 9 food/wait 20/parties") == """
    Last heard: Aldous's party was at mile 60 on day 5, fit (12/12), with 100 food, 25 fuel.
       4 people. Orders: march to mile 50; bury 9 food; go home.
    """
}

test "a party is in camp until it leaves, and at the hut once it's home" {
  expect answer_to("march 60/split 4").contains("In camp: Aldous's party of 4, with 100 food")
  expect not answer_to("march 60/split 4/wait").contains("In camp")
  expect answer_to("march 60/split 4/wait 9/march hut").contains("In camp: Aldous's party")
}

test "the estimate allows for a party that has been sent home" {
  expect answer_to("march 60/bury 240 food 60 fuel 3 flags/march 120/split 4/estimate 160") == """
    Estimate for the Leader's party, from its own records, in fair weather:
      Allowing 16 food, 4 fuel at mile 60 for Aldous's party.
      Day 13  mile 160  9 days in hand
      Day 21  mile 60   1 day in hand; take 224 food, 56 fuel
      Day 26  the hut   25 days in hand
      Outlook: home on day 26, with 1 day in hand at the tightest (mile 60).
      Blizzards usually cost about 1 day before that point.
    """
}

test "only a party in camp can be asked for its estimate" {
  expect answer_to("march 60/split 4/estimate aldous").contains("Outlook: home on day 10")
  expect answer_to("march 60/split 4/wait/estimate aldous") == "Aldous's party isn't in this camp."
}

test "a full load is seen to be too little for the Pole, before setting out" {
  expect answer_to("estimate pole").contains("FLOWN OUT")
}

test "a victory is hollow if a support party is flown out, though the leader walks home" {
  out = "march 72/bury 60 food 15 fuel 2 flags/split 4/march 152/bury 40 food 10 fuel 4 flags"
  stray = "split 4/tell brandt march 140; wait 30"
  on = "march 230/march 230/bury 36 food 9 fuel 2 flags/march 320"
  back = "home/take all/home/take all/home/take all/home"
  var trip = Expedition.new(1912), plan = List<Step>(), reply = List<Text>()
  for line in "{out}/{stray}/{on}/{back}".split('/') { reply = answer(edit trip, edit plan, line) }
  expect trip.leader().status == :home
  expect reply.last()
    == "A HOLLOW VICTORY. 4 of you reached the Pole on day 37, but 4 had to be flown out."
}

test "a party's estimate follows its orders" {
  expect answer_to("march 60/split 4/tell aldous march 84; wait 3/estimate aldous") == """
    Estimate for Aldous's party, from its own records, in fair weather:
      Day  7  mile 84   23 days in hand
      Day 16  the hut   15 days in hand
      Outlook: home on day 16, with 15 days in hand at the tightest (mile 9).
      Blizzards usually cost about 1 day before that point.
    """
}

test "a party is reported with all the waiting that it still had to do" {
  expect answer_to("march 60/split 4/tell aldous wait 3/march 80/parties") == """
    Last heard: Aldous's party was at mile 60 on day 5, fit (12/12), with 100 food, 25 fuel.
       4 people. Orders: wait 3 days; go home.
    """
}

test "a stranded party that a join has got moving isn't flown out that night" {
  relief = "split 2/give aldous 20 fuel/tell aldous march 36; wait 12; rations half; march 24"
  stranded = "march 24/{relief}/rations half/wait 30/wait 2"
  expect answer_to(stranded).contains("Day 16, mile 24 on the Barrier. 10 people, stranded")
  expect answer_to("{stranded}/join aldous/home")
    .starts_with("Day 17, mile 16: Too weak to haul. Laid out the signal for the airplane.")
}

test "an estimate knows that goods which are added to a depot lie under its flags" {
  camp = "march 24/bury 4 food 1 fuel 8 flags/split 4"
  orders = "tell aldous bury 20 food 5 fuel; march 48; wait 20; march 24; take all"
  expect answer_to("{camp}/{orders}/estimate aldous")
    .contains("\n  Day 26  mile 24   4 days in hand; take 24 food, 6 fuel\n")
}

test "a depot that an estimate passes twice has a row for each visit" {
  laid = "march 60/bury 372 food 93 fuel 3 flags/march 0/take 48 food 12 fuel"
  expect answer_to("{laid}/estimate 100") == """
    Estimate for the Leader's party, from its own records, in fair weather:
      Day 13  mile 60   1 day in hand
      Day 15  mile 60   0 days in hand; take 372 food, 93 fuel
      Day 20  the hut   27 days in hand
      Outlook: SHORT at mile 75, and home on day 20.
    """
}

test "a leader who can walk home with light sleds isn't told that it will be flown out" {
  camp = "march 72/bury 360 food 80 fuel 3 flags/rations half/wait 5/take 30 food 20 fuel"
  expect answer_to("{camp}/march hut").contains("Day 17, mile 0: Reached the hut")
  expect answer_to(camp).contains("Turning back now: home on day 17")
  expect answer_to("{camp}/estimate hut") == answer_to("{camp}/estimate")
}

test "a support party comes off half rations in time to walk home" {
  camp = "march 96/split 4/tell aldous rations half; wait 6"
  ending = answer_to("{camp}/home")
  expect ending.contains("""
      8  Aldous     96  On half rations from today.
     15  Aldous     81  Too weak for half rations. On full rations from today.
    """)
  expect ending.contains(
    " 21  Aldous      0  Home, worn (6/12), with 30 food, 4 fuel on the sleds."
  )
  expect answer_to("{camp}/estimate aldous") == """
    Estimate for Aldous's party, from its own records, in fair weather:
      Day 21  the hut   4 days in hand
      Outlook: home on day 21, with 4 days in hand at the tightest (mile 6).
      Blizzards usually cost about 1 day before that point.
    """
}

test "the leader stays on half rations however weak, and the estimate says what comes of it" {
  camp = "march 96/rations half/wait 8"
  expect answer_to("{camp}/estimate").contains(
    "Outlook: FLOWN OUT from mile 64 on day 23, with 17 days in hand at the tightest (mile 64)."
  )
  expect answer_to("{camp}/home")
    .contains("== Day 20, mile 64 on the Barrier. 12 people, stranded (0/12), on half rations.")
}

// The leader leaves three flags at mile 40, and is at mile 70 when Aldous works there.
fn flags_left_to_aldous(orders: Str) -> Text {
  "march 40/bury 3 flags/split 4/give aldous 1 flag/tell aldous wait 1; {orders}/march 70"
}

test "a march stops at a flagged depot that has been refilled" {
  camp = flags_left_to_aldous("bury 80 food 15 fuel")
  expect answer_to("{camp}/home").starts_with(
    "Day 10, mile 40: Found the depot, 90 yards off its recorded position. It holds 80 food, 15 fuel, 3 flags."
  )
  expect answer_to("{camp}/home/home").contains("Day 14, mile 0: Reached the hut after 40 miles")
}

test "it stops even if the depot has been emptied again, and reads who did that" {
  reply = answer_to("{flags_left_to_aldous("bury 20 food; wait 1; take 20 food")}/home")
  expect reply.starts_with(
    "Day 10, mile 40: Found the depot, 90 yards off its recorded position. It holds 3 flags."
  )
  expect reply.contains("From the notes: Aldous's party took 20 food at mile 40 on day 6.")
}

test "it passes a depot that has only been given more flags" {
  expect answer_to("{flags_left_to_aldous("bury 1 flag")}/home")
    .contains("Day 13, mile 0: Reached the hut after 70 miles in 6 days.")
}

test "no estimate counts on a refill that the party hasn't heard of" {
  expect answer_to("{flags_left_to_aldous("bury 80 food 15 fuel")}/estimate") == """
    Estimate for the Leader's party, from its own records, in fair weather:
      Day 13  the hut   32 days in hand
      Outlook: home on day 13, with 32 days in hand at the tightest (mile 10).
      Blizzards usually cost about 1 day before that point.
    """
}

test "an unknown depot that's out of sight doesn't hold up a march" {
  expect answer_to("march 48/split 4/tell aldous march 30; bury 20 food/wait 14/home")
    .contains("Day 22, mile 0: Reached the hut after 48 miles in 4 days.")
}

test "nor does a refilled one" {
  emptied = "march 40/bury 4 food/take 4 food"
  expect answer_to("{emptied}/split 4/tell aldous wait 1; bury 80 food/march 70/wait 16/home")
    .contains("Day 28, mile 0: Reached the hut after 70 miles in 5 days.")
}

test "the verdict counts a support party that reaches the Pole beside the leader" {
  ending = answer_to("split 4/tell aldous march pole/march pole/quit")
  expect ending.contains(" 32  Leader    320  THE POLE. 8 of us stood on it")
  expect ending.contains(" 32  Aldous    320  THE POLE. 4 of us stood on it")
  expect ending.split('\n').last()
    == "A HOLLOW VICTORY. 12 of you reached the Pole on day 32, but 12 had to be flown out."
}

test "a party is formed with just the goods that were chosen, and the leader keeps the rest" {
  formed = "march 72/bury 60 food 15 fuel 2 flags/split 4 with 40 food 10 fuel 1 flag"
  expect answer_to(formed) == """
    Day 6, mile 72: Gave Aldous a party of 4, with 40 food, 10 fuel, 1 flag.
    == Day 6, mile 72 on the Barrier. 8 people, fit (12/12), on full rations.
       Sleds: 308 food (38 days), 77 fuel (38 days), 7 flags. 385/400, heavy.
       Depot: 60 food, 15 fuel, 2 flags.
       In camp: Aldous's party of 4, with 40 food, 10 fuel, 1 flag.
       Turning back now: home on day 12, with 35 days in hand at the tightest (mile 12).
    """
  expect answer_to("{formed}/home").contains("""
      6  Aldous     72  Took charge of a party of 4, with 40 food, 10 fuel, 1 flag.
     11  Aldous      0  Home, fit (12/12), with 24 food, 6 fuel, 1 flag on the sleds.
    """)
}

test "a party that's given little draws on a depot" {
  expect answer_to("march 72/bury 100 food 25 fuel 2 flags/split 4 with 8 food 2 fuel/wait 1")
    .starts_with(
      "Day 6, mile 72: Heard that Aldous's party took 20 food, 5 fuel at mile 72 on day 6."
    )
}

test "the goods may be too little to get home on, and the party's estimate shows it" {
  formed = "march 48/rations half/march 60/bury 30 food/march 72/split 2 with 1 flag"
  expect answer_to("{formed}/estimate aldous") == """
    Estimate for Aldous's party, from its own records, in fair weather:
      Day  7  mile 60   0 days in hand; take 12 food
      Outlook: SHORT at mile 60, and FLOWN OUT from mile 25 on day 13.
    """
  expect answer_to("{formed}/home/home").contains(
    "Met Aldous's party: 2 people, stranded (0/12), on full rations, with 6 food, 1 flag."
  )
}

test "mistakes in a split with goods are answered in order, and form no party" {
  amounts = "Give amounts above 0, as in: 40 food 10 fuel 2 flags"
  held = "The sleds hold 258 food, 22 fuel, 10 flags."
  (line, reply) = each(
    ("split 4 with 0 food", amounts),
    ("split 1 with 5 food 5 food", amounts),
    ("split 1 with 11 flags", "You are 12, and each party needs at least 2."),
    ("split 4 with 20 food 23 fuel", held),
    ("split 4 with 20 food 5 fuel 11 flags", held),
    ("split 4 with 259 food", held),
    ("split 10 with 11 flags", held),
    ("split 4 with 9223372036854775807 food 9223372036854775807 fuel", held),
  )

  camp = "march 72/bury 150 food 80 fuel"
  expect answer_to("{camp}/{line}") == reply
  expect answer_to("{camp}/{line}/parties") == "Everyone is in your party."
}

test "chosen goods may fill either party's sleds, but not overload them" {
  expect answer_to("march 72/split 4 with 180 food 21 fuel")
    == "A party of 4 can haul only 200 rations."
  expect answer_to("march 72/split 4 with 180 food 20 fuel 10 flags")
    .contains("In camp: Aldous's party of 4, with 180 food, 20 fuel, 10 flags.")
  expect answer_to("march 72/split 4 with 100 food 9 fuel 10 flags")
    == "You would keep 401 rations, and 8 of you can haul only 400."
  expect answer_to("march 72/split 4 with 100 food 10 fuel").contains("10 flags. 400/400, heavy.")
}

test "a plan's rehearsal has a row for each step, each new party's outlook, and the way home" {
  barrier = "march 72; bury 60 food 15 fuel 2 flags; split 4"
  glacier = "march 152; bury 40 food 10 fuel 4 flags; split 4"
  plateau = "march 230; bury 36 food 9 fuel 2 flags; march 320"
  expect answer_to("plan {barrier}; {glacier}; {plateau}") == """
    The plan, in fair weather:
      1. march to mile 72: day 6, fit (12/12), with 408 food, 102 fuel, 10 flags.
      2. bury 60 food, 15 fuel, 2 flags: day 6, fit (12/12), with 348 food, 87 fuel, 8 flags.
      3. split 4: day 6, fit (12/12), with 320 food, 80 fuel, 8 flags.
         Aldous's party, with 28 food, 7 fuel: home on day 11, with 3 days in hand at the tightest (mile 12).
      4. march to mile 152: day 14, fit (12/12), with 256 food, 64 fuel, 8 flags.
      5. bury 40 food, 10 fuel, 4 flags: day 14, fit (12/12), with 216 food, 54 fuel, 4 flags.
      6. split 4: day 14, fit (12/12), with 160 food, 40 fuel, 4 flags.
         Brandt's party, with 56 food, 14 fuel: home on day 26, with 3 days in hand at the tightest (mile 12).
      7. march to mile 230: day 23, fit (12/12), with 124 food, 31 fuel, 4 flags.
      8. bury 36 food, 9 fuel, 2 flags: day 23, fit (12/12), with 88 food, 22 fuel, 2 flags.
      9. march to the Pole: day 31, fit (12/12), with 56 food, 14 fuel, 2 flags.
    Estimate for the Leader's party, from its own records, in fair weather:
      Day 38  mile 230  7 days in hand; take 36 food, 9 fuel
      Day 45  mile 152  9 days in hand; take 40 food, 10 fuel
      Day 52  mile 72   12 days in hand; take 60 food, 15 fuel
      Day 58  the hut   22 days in hand
      Outlook: home on day 58, with 7 days in hand at the tightest (mile 230).
      Blizzards usually cost about 1 day before that point.
    """
}

test "a rehearsal ends at a step that would be refused" {
  expect answer_to("plan march 24; bury 500 food; split 4") == """
    The plan, in fair weather:
      1. march to mile 24: day 2, fit (12/12), with 456 food, 114 fuel, 10 flags.
      2. bury 500 food: REFUSED. The sleds hold 456 food, 114 fuel, 10 flags.
    """
}

test "a rehearsal refuses a step for the command's own reason" {
  (camp, step) = each(
    ("march 12", "march 12"),
    ("march 12", "split 11"),
    ("march 12", "split 11 with 11 flags"),
    ("march 12", "split 4 with 11 flags"),
    ("march 12", "split 4 with 201 food"),
    ("march 12", "split 4 with 1 food"),
    ("march 12", "take all"),
    ("wait", "take all"),
    ("wait", "take 1 food"),
    ("wait", "take 1 flag"),
    ("march 12; bury 1 flag", "take all"),
    ("march 12; bury 1 food", "take 9223372036854775807 food 9223372036854775807 fuel"),
  )

  reason = answer_to("{camp.replace("; ", "/")}/{step}")
  expect answer_to("plan {camp}; {step}; wait").ends_with(": REFUSED. {reason}")
}

test "a rehearsal ends at a step during which the journey would end" {
  laid = "march 100; bury 84 food 21 fuel 5 flags; march 200; bury 108 food 27 fuel 5 flags"
  expect answer_to("plan {laid}; march 320") == """
    The plan, in fair weather:
      1. march to mile 100: day 9, fit (12/12), with 372 food, 93 fuel, 10 flags.
      2. bury 84 food, 21 fuel, 5 flags: day 9, fit (12/12), with 288 food, 72 fuel, 5 flags.
      3. march to mile 200: day 19, fit (12/12), with 168 food, 42 fuel, 5 flags.
      4. bury 108 food, 27 fuel, 5 flags: day 19, fit (12/12), with 60 food, 15 fuel.
      5. march to the Pole: FLOWN OUT from mile 299 on day 30.
    """
  expect answer_to("plan wait 100") == """
    The plan, in fair weather:
      1. wait 100 days: home on day 90.
    """
  expect answer_to("plan wait 89; march 12; wait")
    .ends_with("\n  2. march to mile 12: FLOWN OUT from mile 12 on day 90.")
}

test "each step says where it first goes short, and hunger doesn't turn the leader back" {
  expect answer_to("plan march 48; bury 420 food; rations half; march 84; rations full; march 72")
    == """
      The plan, in fair weather:
        1. march to mile 48: day 4, fit (12/12), with 432 food, 108 fuel, 10 flags.
        2. bury 420 food: day 4, fit (12/12), with 12 food, 108 fuel, 10 flags.
        3. eat half rations: day 4, fit (12/12), with 12 food, 108 fuel, 10 flags.
        4. march to mile 84: day 7, worn (7/12), with 99 fuel, 10 flags. SHORT at mile 84.
        5. eat full rations: day 7, worn (7/12), with 99 fuel, 10 flags.
        6. march to mile 72: day 8, weak (4/12), with 96 fuel, 10 flags. SHORT at mile 72.
      Estimate for the Leader's party, from its own records, in fair weather:
        Outlook: SHORT at mile 62, and FLOWN OUT from mile 52 on day 13.
      """
  expect answer_to("plan march 48; bury 432 food; march 68; march 48; take all; wait").contains("""
      3. march to mile 68: day 6, worn (6/12), with 102 fuel, 10 flags. SHORT at mile 63.
      4. march to mile 48: day 8, stranded (0/12), with 96 fuel, 10 flags. SHORT at mile 53.
      5. fill the sleds: day 8, stranded (0/12), with 432 food, 96 fuel, 10 flags.
      6. wait 1 day: day 9, weak (1/12), with 420 food, 93 fuel, 10 flags.

    """)
}

test "a rehearsal finds a depot only if the usual drift leaves it in sight" {
  and_back = "march 0; take all; wait 4; march 60; take 40 food"
  expect answer_to("plan march 60; bury 300 food 75 fuel; {and_back}") == """
    The plan, in fair weather:
      1. march to mile 60: day 5, fit (12/12), with 420 food, 105 fuel, 10 flags.
      2. bury 300 food, 75 fuel: day 5, fit (12/12), with 120 food, 30 fuel, 10 flags.
      3. march to the hut: day 9, fit (12/12), with 84 food, 21 fuel, 10 flags.
      4. fill the sleds: day 9, fit (12/12), with 404 food, 121 fuel, 10 flags.
      5. wait 4 days: day 13, fit (12/12), with 404 food, 121 fuel, 10 flags.
      6. march to mile 60: day 18, fit (12/12), with 344 food, 106 fuel, 10 flags.
      7. take 40 food: REFUSED. You haven't found a depot here.
    """
  expect answer_to("plan march 60; bury 300 food 75 fuel 1 flags; {and_back}") == """
    The plan, in fair weather:
      1. march to mile 60: day 5, fit (12/12), with 420 food, 105 fuel, 10 flags.
      2. bury 300 food, 75 fuel, 1 flag: day 5, fit (12/12), with 120 food, 30 fuel, 9 flags.
      3. march to the hut: day 9, fit (12/12), with 84 food, 21 fuel, 9 flags.
      4. fill the sleds: day 9, fit (12/12), with 404 food, 121 fuel, 9 flags.
      5. wait 4 days: day 13, fit (12/12), with 404 food, 121 fuel, 9 flags.
      6. march to mile 60: day 18, fit (12/12), with 344 food, 106 fuel, 9 flags.
      7. take 40 food: day 18, fit (12/12), with 384 food, 106 fuel, 9 flags.
    Estimate for the Leader's party, from its own records, in fair weather:
      Day 18  mile 60   32 days in hand; take 96 food, 14 fuel
      Day 23  the hut   36 days in hand
      Outlook: home on day 23, with 36 days in hand at the tightest (mile 12).
    """
}

test "a depot that a rehearsal passes in sight of is fixed afresh" {
  laid = "plan march 24; bury 9 food; march 12; wait 9"
  take_it = "wait 9; march 24; take all"
  expect answer_to("{laid}; march 36; {take_it}").contains("8. fill the sleds: day 24")
  expect answer_to("{laid}; march 20; {take_it}").ends_with("You haven't found a depot here.")
}

test "a rehearsal gives a new party the first name that's free" {
  rows = answer_to("march 24/split 2/split 2/split 2/join brandt/plan split 2; split 2")
  expect rows.lines()[2].starts_with("     Brandt's party, with ")
  expect rows.lines()[4].starts_with("     Dahl's party, with ")
}

// Aldous's party sets out from mile 90 on day 7, and is due at the depot on day 9.
const aldous_sent_home = "march 60/bury 200 food 50 fuel 2 flags/march 90/split 4"

test "a rehearsal's depot is less what others are expected to have taken, and only once" {
  expect answer_to("{aldous_sent_home}/plan wait 3; march 60; take 190 food") == """
    The plan, in fair weather:
      1. wait 3 days: day 10, fit (12/12), with 156 food, 39 fuel, 8 flags.
      2. march to mile 60: day 12, fit (12/12), with 140 food, 35 fuel, 8 flags.
      3. take 190 food: REFUSED. The depot holds 184 food, 46 fuel, 2 flags.
    """
  expect answer_to("{aldous_sent_home}/plan wait 3; march 60; take 20 food 5 fuel") == """
    The plan, in fair weather:
      1. wait 3 days: day 10, fit (12/12), with 156 food, 39 fuel, 8 flags.
      2. march to mile 60: day 12, fit (12/12), with 140 food, 35 fuel, 8 flags.
      3. take 20 food, 5 fuel: day 12, fit (12/12), with 160 food, 40 fuel, 8 flags.
    Estimate for the Leader's party, from its own records, in fair weather:
      Day 12  mile 60   20 days in hand; take 160 food, 40 fuel
      Day 17  the hut   36 days in hand
      Outlook: home on day 17, with 36 days in hand at the tightest (mile 12).
    """
}

test "what's taken on the day that the leader comes is still there, until the next" {
  out = "march 60; bury 300 food 75 fuel 2 flags; march 90; split 4; march 60"
  expect answer_to("plan {out}").contains("march to mile 60: day 9,")
  expect answer_to("plan {out}").contains("Allowing 16 food, 4 fuel at mile 60 for Aldous's party.")
  expect answer_to("plan {out}; take 999 food").ends_with("holds 300 food, 75 fuel, 2 flags.")
  expect answer_to("plan {out}; wait; take 999 food").ends_with("holds 284 food, 71 fuel, 2 flags.")
  expect answer_to("plan {out}; wait 5; take 999 food")
    .ends_with("holds 284 food, 71 fuel, 2 flags.")
}

test "a party that comes after the leader has emptied a depot gets nothing" {
  out = "march 60; bury 200 food 50 fuel 2 flags; march 90; split 4; bury 100 food; march 60"
  expect answer_to("plan {out}; take all; wait 2; take 1 food").ends_with("holds 2 flags.")
}

test "a rehearsal expects a depot to be out of sight once its flags have been taken" {
  back = "plan march 36; wait 15; march 24; take all"
  expect answer_to("march 24/bury 9 food 2 flags/split 4/{back}").contains("fill the sleds: day 19")
  expect answer_to("march 24/bury 9 food 2 flags/split 4/tell aldous take 2 flags/{back}")
    .ends_with("You haven't found a depot here.")
}

test "a rehearsal doesn't count on what another party is to bury, or charge for taking it back" {
  camp = "march 24/bury 40 food 2 flags/split 4"
  then = each("", "; wait 2; take 30 food")
  expect answer_to("{camp}/tell aldous bury 30 food{then}/plan wait 5; take 99 food")
    .ends_with("The depot holds 40 food, 2 flags.")
}

test "next does a step and strikes it off, and plan rehearses the rest" {
  plan = "plan march 36; bury 30 food 8 fuel 1 flags; split 4; march 60"
  expect answer_to("{plan}/next") == """
    Day 3, mile 36: Camped after 36 miles in 3 days.
    == Day 3, mile 36 on the Barrier. 12 people, fit (12/12), on full rations.
       Sleds: 444 food (37 days), 111 fuel (37 days), 10 flags. 555/600, heavy.
       Turning back now: home on day 6, with 35 days in hand at the tightest (mile 12).
       Next in the plan: bury 30 food, 8 fuel, 1 flag.
    """
  expect answer_to("{plan}/next/next/next/plan") == """
    The plan, in fair weather:
      1. march to mile 60: day 5, fit (12/12), with 304 food, 76 fuel, 9 flags.
    Estimate for the Leader's party, from its own records, in fair weather:
      Day  7  mile 36   36 days in hand; take 30 food, 8 fuel
      Day 10  the hut   37 days in hand
      Outlook: home on day 10, with 36 days in hand at the tightest (mile 36).
    """
  expect answer_to("{plan}/next/next/next/next") == """
    Day 5, mile 60: Camped after 24 miles in 2 days.
    == Day 5, mile 60 on the Barrier. 8 people, fit (12/12), on full rations.
       Sleds: 304 food (38 days), 76 fuel (38 days), 9 flags. 380/400, heavy.
       Turning back now: home on day 10, with 36 days in hand at the tightest (mile 36).
    """
}

test "a rehearsal shows that a party with more goods spares a depot" {
  out = "march 72; bury 60 food 15 fuel 2 flags; march 152; bury 40 food 10 fuel 4 flags"
  expect answer_to("plan {out}; split 4").contains("Allowing 16 food, 4 fuel at mile 72")
  expect answer_to("plan {out}; split 4 with 64 food 16 fuel 1 flag").ends_with("""
      5. split 4 with 64 food, 16 fuel, 1 flag: day 14, fit (12/12), with 148 food, 37 fuel, 3 flags.
         Aldous's party, with 64 food, 16 fuel, 1 flag: home on day 26, with 5 days in hand at the tightest (mile 12).
    Estimate for the Leader's party, from its own records, in fair weather:
      Day 14  mile 152  18 days in hand; take 40 food, 10 fuel
      Day 22  mile 72   15 days in hand; take 60 food, 15 fuel
      Day 28  the hut   18 days in hand
      Outlook: home on day 28, with 15 days in hand at the tightest (mile 72).
      Blizzards usually cost about 1 day before that point.
    """)
}

test "splits with goods are rehearsed and followed like any other" {
  splits = "split 4 with 30 food; split 2 with 12 food 3 fuel 2 flags"
  plan = "plan march 36; bury 200 food 50 fuel; {splits}; march 48"
  rows = """
      3. split 4 with 30 food: day 3, fit (12/12), with 214 food, 61 fuel, 10 flags.
         Aldous's party, with 30 food: home on day 6, with 3 days in hand at the tightest (mile 6).
      4. split 2 with 12 food, 3 fuel, 2 flags: day 3, fit (12/12), with 202 food, 58 fuel, 8 flags.
         Brandt's party, with 12 food, 3 fuel, 2 flags: home on day 6, with 3 days in hand at the tightest (mile 6).
    """
  way_home = """
    5 fuel at mile 36 for Aldous's party.
      Allowing 2 fuel at mile 36 for Brandt's party.
      Day  5  mile 36   27 days in hand; take 36 food, 20 fuel
    """
  expect answer_to(plan).contains(rows) and answer_to(plan).contains(way_home)
  expect answer_to("{plan}/next/next/next")
    .ends_with("Next in the plan: split 2 with 12 food, 3 fuel, 2 flags.")
  expect answer_to("{plan}/next/next/next/next/plan").contains(way_home)
}

test "a split whose goods aren't on the sleds stays in the plan until they are" {
  plan = "plan march 72; bury 150 food 80 fuel; split 4 with 20 food 23 fuel; march 84"
  held = "The sleds hold 258 food, 22 fuel, 10 flags."
  expect answer_to(plan).ends_with("\n  3. split 4 with 20 food, 23 fuel: REFUSED. {held}")
  expect answer_to("{plan}/next/next/next") == held

  reply = answer_to("{plan}/next/next/next/take 1 fuel/next")
  expect reply.starts_with("Day 6, mile 72: Gave Aldous a party of 4, with 20 food, 23 fuel.")
  expect reply.ends_with("Next in the plan: march to mile 84.")
}

test "the next step ends the status, above the map" {
  expect answer_to("plan march 72/look")
    .contains("Hut: 320 food, 100 fuel.\n   Next in the plan: march to mile 72.\n   Hut @___")
}

test "a refused step stays until it's skipped" {
  refused = "plan march 24; bury 500 food; split 4/next/next"
  expect answer_to(refused) == "The sleds hold 456 food, 114 fuel, 10 flags."
  expect answer_to("{refused}/skip") == """
    == Day 2, mile 24 on the Barrier. 12 people, fit (12/12), on full rations.
       Sleds: 456 food (38 days), 114 fuel (38 days), 10 flags. 570/600, heavy.
       Turning back now: home on day 4, with 37 days in hand at the tightest (mile 12).
       Next in the plan: split 4.
    """
  expect answer_to("{refused}/skip/plan") == """
    The plan, in fair weather:
      1. split 4: day 2, fit (12/12), with 320 food, 80 fuel, 10 flags.
         Aldous's party, with 136 food, 34 fuel: home on day 4, with 33 days in hand at the tightest (mile 12).
    Estimate for the Leader's party, from its own records, in fair weather:
      Day  4  the hut   39 days in hand
      Outlook: home on day 4, with 39 days in hand at the tightest (mile 12).
    """
}

test "a wait or a march that news stopped stays, with what's left of it" {
  camp = "march 24/bury 40 food 10 fuel 1 flags/split 4/tell aldous march 48"
  met = "{camp}/plan march 12; wait 6; march 48/next/next"
  expect answer_to(met) == """
    Day 7, mile 12: Met Aldous's party: 4 people, fit (12/12), on full rations, with 76 food, 19 fuel.
    Day 7, mile 12: Rested for 4 days.
    == Day 7, mile 12 on the Barrier. 8 people, fit (12/12), on full rations.
       Sleds: 280 food (35 days), 70 fuel (35 days), 9 flags. 350/400, heavy.
       In camp: Aldous's party of 4, with 76 food, 19 fuel.
       Turning back now: home on day 8.
       Next in the plan: wait 2 days.
    """
  expect answer_to("{met}/plan") == """
    The plan, in fair weather:
      1. wait 2 days: day 9, fit (12/12), with 264 food, 66 fuel, 9 flags.
      2. march to mile 48: day 12, fit (12/12), with 240 food, 60 fuel, 9 flags.
    Estimate for the Leader's party, from its own records, in fair weather:
      Day 14  mile 24   28 days in hand; take 40 food, 10 fuel
      Day 16  the hut   32 days in hand
      Outlook: home on day 16, with 28 days in hand at the tightest (mile 24).
    """
  expect answer_to("{met}/next/next") == """
    Day 10, mile 24: Found the depot, 88 yards off its recorded position. It holds 40 food, 10 fuel, 1 flag.
    == Day 10, mile 24 on the Barrier. 8 people, fit (12/12), on full rations.
       Sleds: 256 food (32 days), 64 fuel (32 days), 9 flags. 320/400, heavy.
       Depot: 40 food, 10 fuel, 1 flag.
       Turning back now: home on day 12, with 36 days in hand at the tightest (mile 12).
       Next in the plan: march to mile 48.
    """
  expect answer_to("{met}/next/next/next/plan") == "You have no plan."
}

test "a step that ends with news is done" {
  camp = "march 24/bury 40 food 1 flag/split 4/tell aldous march 48"
  expect answer_to("{camp}/plan march 12; wait 4; march 24; split 2/next/next")
    .ends_with("Next in the plan: march to mile 24.")
  expect answer_to("{camp}/plan march 12; wait 4; march 24; split 2/next/next/next")
    .ends_with("Next in the plan: split 2.")
}

test "with no steps left, there's no plan" {
  before = each("look", "plan wait/next", "plan wait/skip", "plan wait/plan home")
  expect answer_to("{before}/{each("plan", "next", "skip", "plan home")}") == "You have no plan."
}

test "skipping the last step prints the status alone" {
  expect answer_to("plan wait/skip") == status(Expedition.new(calm_season), []).join("\n")
}

test "neither a bad plan nor a step typed by hand changes the plan" {
  typed = "plan march 12; split 11/plan march 72; search/plan split four/plan march 400/march 12"
  expect answer_to(typed).ends_with("Next in the plan: march to mile 12.")
  expect answer_to("{typed}/plan") == """
    The plan, in fair weather:
      1. march to mile 12: REFUSED. You are at mile 12 already.
    """
  expect answer_to("{typed}/next") == "You are at mile 12 already."
  expect answer_to("{typed}/skip").ends_with("Next in the plan: split 11.")
}

test "a game played by next ends as one typed by hand, and the plan is in no diary" {
  steps = "march 36; bury 30 food 8 fuel 1 flags; split 4; march 60"
  back = "home/take all/home"
  expect answer_to("plan {steps}; wait/next/next/next/plan/next/{back}")
    == answer_to("{steps.replace("; ", "/")}/{back}")
}

// Aldous's party sets out from mile 110 with just the food to reach the nearer of two depots.
fn aldous_between_depots(nearer: Str) -> Text {
  laid = "march 20/bury 90 food 3 flags/march 80/bury {nearer} 3 flags"
  "{laid}/march 110/split 4/get aldous 32 food"
}

test "a rehearsal ends with the estimate that the notes on its way would give" {
  camp = aldous_between_depots(each("16 food", "20 food", "60 food"))
  steps = each("wait 3; march 80", "wait 3; march 80; bury 5 food", "wait 3; march 20; take all")
  typed = "{camp}/plan {steps}/next/next/next/next/estimate"
  expect answer_to("{camp}/plan {steps}").ends_with(answer_to(typed))
}

test "a party that's expected to have emptied one depot is still expected at the next" {
  camp = aldous_between_depots("20 food")
  steps = "wait 6; march 80; march 20; take 99 food"
  refusal = answer_to("{camp}/{steps.replace("; ", "/")}")
  expect refusal == "The depot holds 78 food, 3 flags."
  expect answer_to("{camp}/plan {steps}").ends_with("REFUSED. {refusal}")
}

test "a party takes enough to get past a depot that it expects another to empty" {
  laid = "march 96/bury 28 food 7 fuel 4 flags/march 136/bury 100 food 25 fuel 4 flags"
  camp = "{laid}/split 4/march 176/split 4"
  expect answer_in(3, "{camp}/estimate brandt") == """
    Estimate for Brandt's party, from its own records, in fair weather:
      Allowing 28 food, 7 fuel at mile 96 for Aldous's party.
      Day 21  mile 136  2 days in hand; take 44 food, 11 fuel
      Day 31  the hut   4 days in hand
      Outlook: home on day 31, with 2 days in hand at the tightest (mile 136).
    """

  // The halt at the empty depot costs it a day.
  ending = answer_in(3, "{camp}/quit")
  expect ending.contains(" 21  Brandt    136  Took 44 food, 11 fuel, and left 56 food, 14 fuel,")
  expect ending.contains(" 25  Brandt     96  Found the depot, 320 yards off")
  expect ending.contains(" 32  Brandt      0  Home, fit (12/12), with 12 food, 3 fuel on")
}

test "a draw that the estimate and a rehearsal allow for is made" {
  camp = "march 118/bury 20 food 5 fuel 2 flags/march 174/split 2/split 2/bury 1 food 8 fuel"
  expect answer_to("{camp}/estimate").contains("Allowing 1 food, 4 fuel at mile 174 for Brandt's")
  expect answer_to("{camp}/estimate aldous").contains("13 days in hand; take 1 food, 4 fuel")
  expect answer_to("{camp}/plan wait; take 8 fuel").ends_with("The depot holds 4 fuel.")
  expect answer_to("{camp}/wait/take 8 fuel") == "The depot holds 4 fuel."

  // At the next depot it draws on all that's there, though it had allowed some for Brandt.
  ending = answer_to("{camp}/wait/quit")
  expect ending.contains(" 19  Aldous    174  Took 1 food, 4 fuel, and left 4 fuel.")
  expect ending.contains(" 28  Aldous    118  Took 14 food, 3 fuel, and left 6 food, 2 fuel,")
}

test "a depot that's laid behind a party doesn't hide a shortage" {
  laid = "bury 26 fuel/march 72/bury 60 food 14 fuel 4 flags"
  camp = "{laid}/march 108/wait 11/split 8 with 24 food 6 fuel/wait 2"
  expect answer_in(1, "{camp}/estimate").contains("Allowing 56 food, 14 fuel at mile 72")
  ahead = """
    Estimate for the Leader's party, from its own records, in fair weather:
      Allowing 56 food, 14 fuel at mile 72 for Aldous's party.
      Day 25  mile 108  0 days in hand; take 20 food, 6 fuel
      Day 28  mile 72   3 days in hand; take 4 food
      Day 34  the hut   0 days in hand
      Outlook: SHORT at mile 24, and home on day 34.
    """
  expect answer_in(1, "{camp}/bury 20 food 6 fuel/estimate") == ahead
  expect answer_in(1, "{camp}/plan bury 20 food 6 fuel").ends_with(ahead)
}

test "nor does refilling one that it has left change what's allowed for it" {
  laid = "march 72/bury 60 food 15 fuel 4 flags/march 108/bury 4 food 1 fuel 1 flag"
  camp = "{laid}/split 4 with 4 food 1 fuel/wait 2"
  reply = answer_to("{camp}/{each("look", "bury 20 food 5 fuel")}/estimate")
  expect reply.contains("Allowing 28 food, 7 fuel at mile 72 for Aldous's party.")
  expect reply.contains("Outlook: home on day 20, with 32 days in hand at the tightest (mile 12).")
}

test "a leader who can walk home isn't told that a search will strand it" {
  camp = "march 12/bury 36 food 6 fuel/march 220/home/home"
  expect answer_in(3, "{camp}/estimate") == """
    Estimate for the Leader's party, from its own records, in fair weather:
      Day 39  the hut   0 days in hand
      Outlook: home on day 39.
    """
  expect answer_in(3, "{camp}/home").starts_with("Day 39, mile 0: Reached the hut")
}

test "nor that a needless search will leave it short" {
  expect answer_to("march 128/bury 8 food 2 fuel/march 144/wait 15/estimate") == """
    Estimate for the Leader's party, from its own records, in fair weather:
      Day 31  mile 128  8 days in hand; go on without the depot, which will have drifted out of sight
      Day 40  the hut   0 days in hand
      Outlook: home on day 40, with 0 days in hand at the tightest (mile 12).
      Blizzards usually cost about 1 day before that point.
    """
}

test "a party on half rations draws enough for the full rations that it will go back to" {
  camp = "march 152/bury 100 food 25 fuel 4 flags/march 184/split 4/tell aldous rations half"
  expect answer_in(9, "{camp}/estimate aldous") == """
    Estimate for Aldous's party, from its own records, in fair weather:
      Day 21  mile 152  2 days in hand; take 42 food, 12 fuel
      Day 32  the hut   4 days in hand
      Outlook: home on day 32, with 2 days in hand at the tightest (mile 152).
    """
  expect answer_in(9, "{camp}/estimate").contains("Allowing 42 food, 12 fuel at mile 152")

  ending = answer_in(9, "{camp}/quit")
  expect ending.contains(" 21  Aldous    152  Took 42 food, 12 fuel, and left 58 food, 11 fuel,")
  expect ending.contains(" 32  Aldous      0  Home, worn (6/12), with 24 food, 4 fuel on")
}

test "a party that's a day from the hut walks home, and doesn't search until it's stranded" {
  camp = "march 12/bury 40 food 10 fuel/march 152/wait 9/split 4"
  ending = answer_in(337, "{camp}/quit")
  expect ending.contains(" 38  Aldous     12  The depot should be here, but there's no sign of it.")
  expect ending.contains(" 39  Aldous      0  Home, fit (12/12), with nothing on the sleds.")
  expect answer_in(337, camp)
    .ends_with("Turning back now: home on day 36, with 1 day in hand at the tightest (mile 12).")
}
