// Plays the lines in a season with no blizzards on the Barrier, and returns the last answer.
fn last_answer(lines: [Str]) -> Text {
  var trip = Expedition.new(55007), reply = List<Text>()
  for line in lines { reply = answer(edit trip, line) }
  reply.join("\n")
}

test "the list of depots and the map show what was laid" {
  expect last_answer(["march 24", "bury 40 food 10 fuel 2 flags", "march 60", "depots"]) == """
    Mile  food  fuel flags  Counted  Likely drift
       0   320   100     0  day   0  none (the hut)
      24    40    10     2  day   2  60 yards
    """
  expect last_answer(["march 24", "bury 40 food", "march 60", "look"])
    .contains("Hut D___D_______@___________^^^^^^^^^^^^^^^^------------------------- Pole")
}

test "a refusal says why" {
  expect last_answer(["take 1 food"]) == "The sleds have room for only 0 rations."
  expect last_answer(["take all"]) == "The sleds are full."
  expect last_answer(["march 5", "take all"]) == "You haven't found a depot here."
  expect last_answer(["bury 11 flags"]) == "The sleds hold 480 food, 120 fuel, 10 flags."
  expect last_answer(["take 9223372036854775807 food 9223372036854775807 fuel"])
    == "The depot holds 320 food, 100 fuel."
}

test "a party is shown as it was last seen, long after it has gone" {
  expect last_answer(["parties"]) == "Everyone is in your party."
  expect last_answer([
    "march 60",
    "split 4",
    "tell aldous march 50; bury 9 food",
    "wait 20",
    "parties",
  ]) == """
    Last heard: Aldous's party was at mile 60 on day 5, fit (12/12), with 100 food, 25 fuel.
       4 people. Orders: march to mile 50; bury 9 food; go home.
    """
}

test "a party is in camp until it leaves, and at the hut once it's home" {
  expect last_answer(["march 60", "split 4"])
    .contains("In camp: Aldous's party of 4, with 100 food")
  expect not last_answer(["march 60", "split 4", "wait"]).contains("In camp")
  expect last_answer(["march 60", "split 4", "wait 9", "march hut"])
    .contains("In camp: Aldous's party")
}
