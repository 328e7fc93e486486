// Which depots halt the leader's march.
import ../helpers { answer_to }

// The leader leaves three flags at mile 40, and is at mile 70 when Aldous works there.
fn flags_left_to_aldous(orders: Str) -> Text {
  "march 40/bury 3 flags/split 4/give aldous 1 flag/tell aldous wait 1; {orders}/march 70"
}

test "a march stops at a flagged depot that has been refilled" {
  camp = flags_left_to_aldous("bury 80 food 15 fuel")
  expect answer_to("{camp}/home").starts_with(
    "Day 10, mile 40: Found the depot, 90 yards off its recorded position. It holds 80 food, 15 fuel, 3 flags."
  )
  expect answer_to("{camp}/home/home").contains("Day 14, mile 0: Reached the hut after 40 miles")
}

test "a march stops at a refilled depot that has been emptied again, and reads who did that" {
  reply = answer_to("{flags_left_to_aldous("bury 20 food; wait 1; take 20 food")}/home")
  expect reply.starts_with(
    "Day 10, mile 40: Found the depot, 90 yards off its recorded position. It holds 3 flags."
  )
  expect reply.contains("From the notes: Aldous's party took 20 food at mile 40 on day 6.")
}

test "a march passes a depot that has only been given more flags" {
  expect answer_to("{flags_left_to_aldous("bury 1 flag")}/home")
    .contains("Day 13, mile 0: Reached the hut after 70 miles in 6 days.")
}

test "no estimate counts on a refill that the party hasn't heard of" {
  expect answer_to("{flags_left_to_aldous("bury 80 food 15 fuel")}/estimate") == """
    Estimate for the Leader's party, from its own records, in fair weather:
      Day 13  the hut   32 days in hand
      Outlook: home on day 13, with 32 days in hand at the tightest (mile 10).
      Blizzards usually cost about 1 day before that point.
    """
}

test "an unknown depot that's out of sight doesn't hold up a march" {
  expect answer_to("march 48/split 4/tell aldous march 30; bury 20 food/wait 14/home")
    .contains("Day 22, mile 0: Reached the hut after 48 miles in 4 days.")
}

test "a refilled depot that's out of sight doesn't hold up a march" {
  emptied = "march 40/bury 4 food/take 4 food"
  expect answer_to("{emptied}/split 4/tell aldous wait 1; bury 80 food/march 70/wait 16/home")
    .contains("Day 28, mile 0: Reached the hut after 70 miles in 5 days.")
}
