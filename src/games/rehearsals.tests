// What the rehearsal of a plan shows of the leader's own party, and of those that it forms.
import ../helpers { answer_to }

test "a plan's rehearsal has a row for each step, each new party's outlook, and the way home" {
  barrier = "march 72; bury 60 food 15 fuel 2 flags; split 4"
  glacier = "march 152; bury 40 food 10 fuel 4 flags; split 4"
  plateau = "march 230; bury 36 food 9 fuel 2 flags; march 320"
  expect answer_to("plan {barrier}; {glacier}; {plateau}") == """
    The plan, in fair weather:
      1. march to mile 72: day 6, fit (12/12), with 408 food, 102 fuel, 10 flags.
      2. bury 60 food, 15 fuel, 2 flags: day 6, fit (12/12), with 348 food, 87 fuel, 8 flags.
      3. split 4: day 6, fit (12/12), with 320 food, 80 fuel, 8 flags.
         Aldous's party, with 28 food, 7 fuel: home on day 11, with 3 days in hand at the tightest (mile 12).
      4. march to mile 152: day 14, fit (12/12), with 256 food, 64 fuel, 8 flags.
      5. bury 40 food, 10 fuel, 4 flags: day 14, fit (12/12), with 216 food, 54 fuel, 4 flags.
      6. split 4: day 14, fit (12/12), with 160 food, 40 fuel, 4 flags.
         Brandt's party, with 56 food, 14 fuel: home on day 26, with 3 days in hand at the tightest (mile 12).
      7. march to mile 230: day 23, fit (12/12), with 124 food, 31 fuel, 4 flags.
      8. bury 36 food, 9 fuel, 2 flags: day 23, fit (12/12), with 88 food, 22 fuel, 2 flags.
      9. march to the Pole: day 31, fit (12/12), with 56 food, 14 fuel, 2 flags.
    Estimate for the Leader's party, from its own records, in fair weather:
      Day 38  mile 230  7 days in hand; take 36 food, 9 fuel
      Day 45  mile 152  9 days in hand; take 40 food, 10 fuel
      Day 52  mile 72   12 days in hand; take 60 food, 15 fuel
      Day 58  the hut   22 days in hand
      Outlook: home on day 58, with 7 days in hand at the tightest (mile 230).
      Blizzards usually cost about 1 day before that point.
    """
}

test "each rehearsed step says where it first goes short, and hunger doesn't turn the leader back" {
  expect answer_to("plan march 48; bury 420 food; rations half; march 84; rations full; march 72")
    == """
      The plan, in fair weather:
        1. march to mile 48: day 4, fit (12/12), with 432 food, 108 fuel, 10 flags.
        2. bury 420 food: day 4, fit (12/12), with 12 food, 108 fuel, 10 flags.
        3. eat half rations: day 4, fit (12/12), with 12 food, 108 fuel, 10 flags.
        4. march to mile 84: day 7, worn (7/12), with 99 fuel, 10 flags. SHORT at mile 84.
        5. eat full rations: day 7, worn (7/12), with 99 fuel, 10 flags.
        6. march to mile 72: day 8, weak (4/12), with 96 fuel, 10 flags. SHORT at mile 72.
      Estimate for the Leader's party, from its own records, in fair weather:
        Outlook: SHORT at mile 62, and FLOWN OUT from mile 52 on day 13.
      """
  expect answer_to("plan march 48; bury 432 food; march 68; march 48; take all; wait").contains("""
      3. march to mile 68: day 6, worn (6/12), with 102 fuel, 10 flags. SHORT at mile 63.
      4. march to mile 48: day 8, stranded (0/12), with 96 fuel, 10 flags. SHORT at mile 53.
      5. fill the sleds: day 8, stranded (0/12), with 432 food, 96 fuel, 10 flags.
      6. wait 1 day: day 9, weak (1/12), with 420 food, 93 fuel, 10 flags.

    """)
}

test "a rehearsal ends at a step that would be refused" {
  expect answer_to("plan march 24; bury 500 food; split 4") == """
    The plan, in fair weather:
      1. march to mile 24: day 2, fit (12/12), with 456 food, 114 fuel, 10 flags.
      2. bury 500 food: REFUSED. The sleds hold 456 food, 114 fuel, 10 flags.
    """
}

test "a rehearsal refuses a step for the command's own reason" {
  (camp, step) = each(
    ("march 12", "march 12"),
    ("march 12", "split 11"),
    ("march 12", "split 11 with 11 flags"),
    ("march 12", "split 4 with 11 flags"),
    ("march 12", "split 4 with 201 food"),
    ("march 12", "split 4 with 1 food"),
    ("march 12", "take all"),
    ("wait", "take all"),
    ("wait", "take 1 food"),
    ("wait", "take 1 flag"),
    ("march 12; bury 1 flag", "take all"),
    ("march 12; bury 1 food", "take 9223372036854775807 food 9223372036854775807 fuel"),
  )

  reason = answer_to("{camp.replace("; ", "/")}/{step}")
  expect answer_to("plan {camp}; {step}; wait").ends_with(": REFUSED. {reason}")
}

test "a rehearsal ends at a step during which the journey would end" {
  laid = "march 100; bury 84 food 21 fuel 5 flags; march 200; bury 108 food 27 fuel 5 flags"
  expect answer_to("plan {laid}; march 320") == """
    The plan, in fair weather:
      1. march to mile 100: day 9, fit (12/12), with 372 food, 93 fuel, 10 flags.
      2. bury 84 food, 21 fuel, 5 flags: day 9, fit (12/12), with 288 food, 72 fuel, 5 flags.
      3. march to mile 200: day 19, fit (12/12), with 168 food, 42 fuel, 5 flags.
      4. bury 108 food, 27 fuel, 5 flags: day 19, fit (12/12), with 60 food, 15 fuel.
      5. march to the Pole: FLOWN OUT from mile 299 on day 30.
    """
  expect answer_to("plan wait 100") == """
    The plan, in fair weather:
      1. wait 100 days: home on day 90.
    """
  expect answer_to("plan wait 89; march 12; wait")
    .ends_with("\n  2. march to mile 12: FLOWN OUT from mile 12 on day 90.")
}

test "a rehearsal finds a depot only if the usual drift leaves it in sight" {
  and_back = "march 0; take all; wait 4; march 60; take 40 food"
  expect answer_to("plan march 60; bury 300 food 75 fuel; {and_back}") == """
    The plan, in fair weather:
      1. march to mile 60: day 5, fit (12/12), with 420 food, 105 fuel, 10 flags.
      2. bury 300 food, 75 fuel: day 5, fit (12/12), with 120 food, 30 fuel, 10 flags.
      3. march to the hut: day 9, fit (12/12), with 84 food, 21 fuel, 10 flags.
      4. fill the sleds: day 9, fit (12/12), with 404 food, 121 fuel, 10 flags.
      5. wait 4 days: day 13, fit (12/12), with 404 food, 121 fuel, 10 flags.
      6. march to mile 60: day 18, fit (12/12), with 344 food, 106 fuel, 10 flags.
      7. take 40 food: REFUSED. You haven't found a depot here.
    """
  expect answer_to("plan march 60; bury 300 food 75 fuel 1 flags; {and_back}") == """
    The plan, in fair weather:
      1. march to mile 60: day 5, fit (12/12), with 420 food, 105 fuel, 10 flags.
      2. bury 300 food, 75 fuel, 1 flag: day 5, fit (12/12), with 120 food, 30 fuel, 9 flags.
      3. march to the hut: day 9, fit (12/12), with 84 food, 21 fuel, 9 flags.
      4. fill the sleds: day 9, fit (12/12), with 404 food, 121 fuel, 9 flags.
      5. wait 4 days: day 13, fit (12/12), with 404 food, 121 fuel, 9 flags.
      6. march to mile 60: day 18, fit (12/12), with 344 food, 106 fuel, 9 flags.
      7. take 40 food: day 18, fit (12/12), with 384 food, 106 fuel, 9 flags.
    Estimate for the Leader's party, from its own records, in fair weather:
      Day 18  mile 60   32 days in hand; take 96 food, 14 fuel
      Day 23  the hut   36 days in hand
      Outlook: home on day 23, with 36 days in hand at the tightest (mile 12).
    """
}

test "a depot that a rehearsal passes in sight of is fixed afresh" {
  laid = "plan march 24; bury 9 food; march 12; wait 9"
  take_it = "wait 9; march 24; take all"
  expect answer_to("{laid}; march 36; {take_it}").contains("8. fill the sleds: day 24")
  expect answer_to("{laid}; march 20; {take_it}").ends_with("You haven't found a depot here.")
}

test "a rehearsal gives a new party the first name that's free" {
  rows = answer_to("march 24/split 2/split 2/split 2/join brandt/plan split 2; split 2")
  expect rows.lines()[2].starts_with("     Brandt's party, with ")
  expect rows.lines()[4].starts_with("     Dahl's party, with ")
}

test "a rehearsal shows that a party with more goods spares a depot" {
  out = "march 72; bury 60 food 15 fuel 2 flags; march 152; bury 40 food 10 fuel 4 flags"
  expect answer_to("plan {out}; split 4").contains("Allowing 16 food, 4 fuel at mile 72")
  expect answer_to("plan {out}; split 4 with 64 food 16 fuel 1 flag").ends_with("""
      5. split 4 with 64 food, 16 fuel, 1 flag: day 14, fit (12/12), with 148 food, 37 fuel, 3 flags.
         Aldous's party, with 64 food, 16 fuel, 1 flag: home on day 26, with 5 days in hand at the tightest (mile 12).
    Estimate for the Leader's party, from its own records, in fair weather:
      Day 14  mile 152  18 days in hand; take 40 food, 10 fuel
      Day 22  mile 72   15 days in hand; take 60 food, 15 fuel
      Day 28  the hut   18 days in hand
      Outlook: home on day 28, with 15 days in hand at the tightest (mile 72).
      Blizzards usually cost about 1 day before that point.
    """)
}
