// Following a plan, by next and skip.
import ../helpers { answer_to }

test "next does a step and strikes it off, and plan rehearses the rest" {
  plan = "plan march 36; bury 30 food 8 fuel 1 flags; split 4; march 60"
  expect answer_to("{plan}/next") == """
    Day 3, mile 36: Camped after 36 miles in 3 days.
    == Day 3, mile 36 on the Barrier. 12 people, fit (12/12), on full rations.
       Sleds: 444 food (37 days), 111 fuel (37 days), 10 flags. 555/600, heavy.
       Turning back now: home on day 6, with 35 days in hand at the tightest (mile 12).
       Next in the plan: bury 30 food, 8 fuel, 1 flag.
    """
  expect answer_to("{plan}/next/next/next/plan") == """
    The plan, in fair weather:
      1. march to mile 60: day 5, fit (12/12), with 304 food, 76 fuel, 9 flags.
    Estimate for the Leader's party, from its own records, in fair weather:
      Day  7  mile 36   36 days in hand; take 30 food, 8 fuel
      Day 10  the hut   37 days in hand
      Outlook: home on day 10, with 36 days in hand at the tightest (mile 36).
    """
  expect answer_to("{plan}/next/next/next/next") == """
    Day 5, mile 60: Camped after 24 miles in 2 days.
    == Day 5, mile 60 on the Barrier. 8 people, fit (12/12), on full rations.
       Sleds: 304 food (38 days), 76 fuel (38 days), 9 flags. 380/400, heavy.
       Turning back now: home on day 10, with 36 days in hand at the tightest (mile 36).
    """
}

test "the next step ends the status, above the map" {
  expect answer_to("plan march 72/look")
    .contains("Hut: 320 food, 100 fuel.\n   Next in the plan: march to mile 72.\n   Hut @___")
}

test "a refused step stays until it's skipped" {
  refused = "plan march 24; bury 500 food; split 4/next/next"
  expect answer_to(refused) == "The sleds hold 456 food, 114 fuel, 10 flags."
  expect answer_to("{refused}/skip") == """
    == Day 2, mile 24 on the Barrier. 12 people, fit (12/12), on full rations.
       Sleds: 456 food (38 days), 114 fuel (38 days), 10 flags. 570/600, heavy.
       Turning back now: home on day 4, with 37 days in hand at the tightest (mile 12).
       Next in the plan: split 4.
    """
  expect answer_to("{refused}/skip/plan") == """
    The plan, in fair weather:
      1. split 4: day 2, fit (12/12), with 320 food, 80 fuel, 10 flags.
         Aldous's party, with 136 food, 34 fuel: home on day 4, with 33 days in hand at the tightest (mile 12).
    Estimate for the Leader's party, from its own records, in fair weather:
      Day  4  the hut   39 days in hand
      Outlook: home on day 4, with 39 days in hand at the tightest (mile 12).
    """
}

test "a wait or a march that news stopped stays, with what's left of it" {
  camp = "march 24/bury 40 food 10 fuel 1 flags/split 4/tell aldous march 48"
  met = "{camp}/plan march 12; wait 6; march 48/next/next"
  expect answer_to(met) == """
    Day 7, mile 12: Met Aldous's party: 4 people, fit (12/12), on full rations, with 76 food, 19 fuel.
    Day 7, mile 12: Rested for 4 days.
    == Day 7, mile 12 on the Barrier. 8 people, fit (12/12), on full rations.
       Sleds: 280 food (35 days), 70 fuel (35 days), 9 flags. 350/400, heavy.
       In camp: Aldous's party of 4, with 76 food, 19 fuel.
       Turning back now: home on day 8.
       Next in the plan: wait 2 days.
    """
  expect answer_to("{met}/plan") == """
    The plan, in fair weather:
      1. wait 2 days: day 9, fit (12/12), with 264 food, 66 fuel, 9 flags.
      2. march to mile 48: day 12, fit (12/12), with 240 food, 60 fuel, 9 flags.
    Estimate for the Leader's party, from its own records, in fair weather:
      Day 14  mile 24   28 days in hand; take 40 food, 10 fuel
      Day 16  the hut   32 days in hand
      Outlook: home on day 16, with 28 days in hand at the tightest (mile 24).
    """
  expect answer_to("{met}/next/next") == """
    Day 10, mile 24: Found the depot, 88 yards off its recorded position. It holds 40 food, 10 fuel, 1 flag.
    == Day 10, mile 24 on the Barrier. 8 people, fit (12/12), on full rations.
       Sleds: 256 food (32 days), 64 fuel (32 days), 9 flags. 320/400, heavy.
       Depot: 40 food, 10 fuel, 1 flag.
       Turning back now: home on day 12, with 36 days in hand at the tightest (mile 12).
       Next in the plan: march to mile 48.
    """
  expect answer_to("{met}/next/next/next/plan") == "You have no plan."
}

test "a plan's step that ends on a day with news is struck off" {
  camp = "march 24/bury 40 food 1 flag/split 4/tell aldous march 48"
  expect answer_to("{camp}/plan march 12; wait 4; march 24; split 2/next/next")
    .ends_with("Next in the plan: march to mile 24.")
  expect answer_to("{camp}/plan march 12; wait 4; march 24; split 2/next/next/next")
    .ends_with("Next in the plan: split 2.")
}

test "with no steps left, there's no plan" {
  before = each("look", "plan wait/next", "plan wait/skip", "plan wait/plan home")
  expect answer_to("{before}/{each("plan", "next", "skip", "plan home")}") == "You have no plan."
}

test "neither a bad plan nor a step typed by hand changes the plan" {
  typed = "plan march 12; split 11/plan march 72; search/plan split four/plan march 400/march 12"
  expect answer_to(typed).ends_with("Next in the plan: march to mile 12.")
  expect answer_to("{typed}/plan") == """
    The plan, in fair weather:
      1. march to mile 12: REFUSED. You are at mile 12 already.
    """
  expect answer_to("{typed}/next") == "You are at mile 12 already."
  expect answer_to("{typed}/skip").ends_with("Next in the plan: split 11.")
}

test "splits with goods are rehearsed and followed like any other" {
  splits = "split 4 with 30 food; split 2 with 12 food 3 fuel 2 flags"
  plan = "plan march 36; bury 200 food 50 fuel; {splits}; march 48"
  rows = """
      3. split 4 with 30 food: day 3, fit (12/12), with 214 food, 61 fuel, 10 flags.
         Aldous's party, with 30 food: home on day 6, with 3 days in hand at the tightest (mile 6).
      4. split 2 with 12 food, 3 fuel, 2 flags: day 3, fit (12/12), with 202 food, 58 fuel, 8 flags.
         Brandt's party, with 12 food, 3 fuel, 2 flags: home on day 6, with 3 days in hand at the tightest (mile 6).
    """
  way_home = """
    5 fuel at mile 36 for Aldous's party.
      Allowing 2 fuel at mile 36 for Brandt's party.
      Day  5  mile 36   27 days in hand; take 36 food, 20 fuel
    """
  expect answer_to(plan).contains(rows) and answer_to(plan).contains(way_home)
  expect answer_to("{plan}/next/next/next")
    .ends_with("Next in the plan: split 2 with 12 food, 3 fuel, 2 flags.")
  expect answer_to("{plan}/next/next/next/next/plan").contains(way_home)
}

test "a split whose goods aren't on the sleds stays in the plan until they are" {
  plan = "plan march 72; bury 150 food 80 fuel; split 4 with 20 food 23 fuel; march 84"
  held = "The sleds hold 258 food, 22 fuel, 10 flags."
  expect answer_to(plan).ends_with("\n  3. split 4 with 20 food, 23 fuel: REFUSED. {held}")
  expect answer_to("{plan}/next/next/next") == held

  reply = answer_to("{plan}/next/next/next/take 1 fuel/next")
  expect reply.starts_with("Day 6, mile 72: Gave Aldous a party of 4, with 20 food, 23 fuel.")
  expect reply.ends_with("Next in the plan: march to mile 84.")
}

test "a game played by next ends as one typed by hand, and the plan is in no diary" {
  steps = "march 36; bury 30 food 8 fuel 1 flags; split 4; march 60"
  back = "home/take all/home"
  expect answer_to("plan {steps}; wait/next/next/next/plan/next/{back}")
    == answer_to("{steps.replace("; ", "/")}/{back}")
}
