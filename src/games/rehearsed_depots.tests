// What a rehearsal expects other parties to have done at the depots that it finds.
import ../helpers { answer_to }

// Aldous's party sets out from mile 90 on day 7, and is due at the depot on day 9.
const aldous_sent_home = "march 60/bury 200 food 50 fuel 2 flags/march 90/split 4"

test "a rehearsal's depot is less what others are expected to have taken, and only once" {
  expect answer_to("{aldous_sent_home}/plan wait 3; march 60; take 190 food") == """
    The plan, in fair weather:
      1. wait 3 days: day 10, fit (12/12), with 156 food, 39 fuel, 8 flags.
      2. march to mile 60: day 12, fit (12/12), with 140 food, 35 fuel, 8 flags.
      3. take 190 food: REFUSED. The depot holds 184 food, 46 fuel, 2 flags.
    """
  expect answer_to("{aldous_sent_home}/plan wait 3; march 60; take 20 food 5 fuel") == """
    The plan, in fair weather:
      1. wait 3 days: day 10, fit (12/12), with 156 food, 39 fuel, 8 flags.
      2. march to mile 60: day 12, fit (12/12), with 140 food, 35 fuel, 8 flags.
      3. take 20 food, 5 fuel: day 12, fit (12/12), with 160 food, 40 fuel, 8 flags.
    Estimate for the Leader's party, from its own records, in fair weather:
      Day 12  mile 60   20 days in hand; take 160 food, 40 fuel
      Day 17  the hut   36 days in hand
      Outlook: home on day 17, with 36 days in hand at the tightest (mile 12).
    """
}

test "in a rehearsal, what's taken on the day that the leader comes is still there until the next" {
  out = "march 60; bury 300 food 75 fuel 2 flags; march 90; split 4; march 60"
  expect answer_to("plan {out}").contains("march to mile 60: day 9,")
  expect answer_to("plan {out}").contains("Allowing 16 food, 4 fuel at mile 60 for Aldous's party.")
  expect answer_to("plan {out}; take 999 food").ends_with("holds 300 food, 75 fuel, 2 flags.")
  expect answer_to("plan {out}; wait; take 999 food").ends_with("holds 284 food, 71 fuel, 2 flags.")
  expect answer_to("plan {out}; wait 5; take 999 food")
    .ends_with("holds 284 food, 71 fuel, 2 flags.")
}

test "in a rehearsal, a party that comes after the leader has emptied a depot gets nothing" {
  out = "march 60; bury 200 food 50 fuel 2 flags; march 90; split 4; bury 100 food; march 60"
  expect answer_to("plan {out}; take all; wait 2; take 1 food").ends_with("holds 2 flags.")
}

test "a rehearsal expects a depot to be out of sight once its flags have been taken" {
  back = "plan march 36; wait 15; march 24; take all"
  expect answer_to("march 24/bury 9 food 2 flags/split 4/{back}").contains("fill the sleds: day 19")
  expect answer_to("march 24/bury 9 food 2 flags/split 4/tell aldous take 2 flags/{back}")
    .ends_with("You haven't found a depot here.")
}

test "a rehearsal doesn't count on what another party is to bury, or charge for taking it back" {
  camp = "march 24/bury 40 food 2 flags/split 4"
  then = each("", "; wait 2; take 30 food")
  expect answer_to("{camp}/tell aldous bury 30 food{then}/plan wait 5; take 99 food")
    .ends_with("The depot holds 40 food, 2 flags.")
}

// Aldous's party sets out from mile 110 with just the food to reach the nearer of two depots.
fn aldous_between_depots(nearer: Str) -> Text {
  laid = "march 20/bury 90 food 3 flags/march 80/bury {nearer} 3 flags"
  "{laid}/march 110/split 4/get aldous 32 food"
}

test "a rehearsal ends with the estimate that the notes on its way would give" {
  camp = aldous_between_depots(each("16 food", "20 food", "60 food"))
  steps = each("wait 3; march 80", "wait 3; march 80; bury 5 food", "wait 3; march 20; take all")
  typed = "{camp}/plan {steps}/next/next/next/next/estimate"
  expect answer_to("{camp}/plan {steps}").ends_with(answer_to(typed))
}

test "a party that's expected to have emptied one depot is still expected at the next" {
  camp = aldous_between_depots("20 food")
  steps = "wait 6; march 80; march 20; take 99 food"
  refusal = answer_to("{camp}/{steps.replace("; ", "/")}")
  expect refusal == "The depot holds 78 food, 3 flags."
  expect answer_to("{camp}/plan {steps}").ends_with("REFUSED. {refusal}")
}

// The depot has no flags, so the leader goes by it unseen.
test "a rehearsal expects a note at the hut from a party that has come home" {
  camp = "march 60/bury 100 food 25 fuel/march 90/split 4"
  expect answer_to("{camp}/plan wait 12; march 10").contains("Allowing 16 food, 4 fuel at mile 60")
  expect not answer_to("{camp}/plan wait 12; march hut").contains("Allowing")
}
