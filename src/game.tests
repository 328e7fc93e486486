// The screens, the refusals and the verdict. Games on other subjects are typed in games/.
import ./helpers { answer_to, calm_season }

test "the list of depots and the map show what was laid" {
  expect answer_to("march 24/bury 40 food 10 fuel 2 flags/march 60/depots") == """
    Mile  food  fuel flags  Counted  Likely drift
       0   320   100     0  day   0  none (the hut)
      24    40    10     2  day   2  60 yards
    """
  expect answer_to("march 24/bury 40 food/march 60/look")
    .contains("Hut D___D_______@___________^^^^^^^^^^^^^^^^------------------------- Pole")
}

test "two depots at one mile are listed apart, and the one that was found first is emptied first" {
  missed = "march 24/bury 20 food/march 36/wait 28/home"
  expect answer_to("{missed}/take all") == "You haven't found a depot here."
  expect answer_to("{missed}/bury 5 food/depots") == """
    Mile  food  fuel flags  Counted  Likely drift
       0   320   100     0  day   0  none (the hut)
      24    20     0     0  day   2  600 yards
      24     5     0     0  day  32  0 yards
    """
  expect answer_to("{missed}/bury 5 food/search 3/take 24 food")
    .contains("\n   Depot: 1 food.\n   Depot: nothing.\n")
}

test "each camp shows the estimate for turning back there" {
  outlook = "home on day 10, with 31 days in hand at the tightest (mile 12)."
  script = each("march 60", "march 60/bury 400 food 100 fuel")
  expect answer_to(script).ends_with("Turning back now: {outlook}")
  expect answer_to("{script}/estimate").contains("Outlook: {outlook}")
}

test "skipping the last step prints the status alone" {
  expect answer_to("plan wait/skip") == status(Expedition.new(calm_season), []).join("\n")
}

test "a party is shown as it was last seen, long after it has gone" {
  expect answer_to("parties") == "Everyone is in your party."
  expect answer_to("march 60/split 4/tell aldous march 50; bury 9 food/wait 20/parties") == """
    Last heard: Aldous's party was at mile 60 on day 5, fit (12/12), with 100 food, 25 fuel.
       4 people. Orders: march to mile 50; bury 9 food; go home.
    """
}

test "a party is reported with all the waiting that it still had to do" {
  expect answer_to("march 60/split 4/tell aldous wait 3/march 80/parties") == """
    Last heard: Aldous's party was at mile 60 on day 5, fit (12/12), with 100 food, 25 fuel.
       4 people. Orders: wait 3 days; go home.
    """
}

test "a party is in camp until it leaves, and at the hut once it's home" {
  expect answer_to("march 60/split 4").contains("In camp: Aldous's party of 4, with 100 food")
  expect not answer_to("march 60/split 4/wait").contains("In camp")
  expect answer_to("march 60/split 4/wait 9/march hut").contains("In camp: Aldous's party")
}

test "a refusal says why" {
  expect answer_to("take 1 food") == "The sleds have room for only 0 rations."
  expect answer_to("take all") == "The sleds are full."
  expect answer_to("search") == "The hut is in plain sight."
  expect answer_to("march 5/take all") == "You haven't found a depot here."
  expect answer_to("bury 11 flags") == "The sleds hold 480 food, 120 fuel, 10 flags."
  expect answer_to("take 9223372036854775807 food 9223372036854775807 fuel")
    == "The depot holds 320 food, 100 fuel."
}

test "the leader's party can't be ordered, supplied or joined" {
  line = each("tell leader wait", "give leader 1 food", "get leader 1 food", "join leader")
  expect answer_to(line) == "That's your own party."
}

test "a victory is hollow if a support party is flown out, though the leader walks home" {
  out = "march 72/bury 60 food 15 fuel 2 flags/split 4/march 152/bury 40 food 10 fuel 4 flags"
  stray = "split 4/tell brandt march 140; wait 30"
  on = "march 230/march 230/bury 36 food 9 fuel 2 flags/march 320"
  back = "home/take all/home/take all/home/take all/home"
  var trip = Expedition.new(1912), plan = List<Step>(), reply = List<Text>()
  for line in "{out}/{stray}/{on}/{back}".split('/') { reply = answer(edit trip, edit plan, line) }
  expect trip.leader().status == :home
  expect reply.last()
    == "A HOLLOW VICTORY. 4 of you reached the Pole on day 37, but 4 had to be flown out."
}

test "the verdict counts a support party that reaches the Pole beside the leader" {
  ending = answer_to("split 4/tell aldous march pole/march pole/quit")
  expect ending.contains(" 32  Leader    320  THE POLE. 8 of us stood on it")
  expect ending.contains(" 32  Aldous    320  THE POLE. 4 of us stood on it")
  expect ending.split('\n').last()
    == "A HOLLOW VICTORY. 12 of you reached the Pole on day 32, but 12 had to be flown out."
}
