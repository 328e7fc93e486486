expect parse("  March  to POLE ") == :step(:act(:march(route.pole)))
expect parse("march 0") == :step(:act(:march(0)))
expect parse("wait") == :step(:act(:wait(1)))
expect parse("rations half") == :step(:act(:rations(:half)))
expect parse(" WRITE  Fine Day, but cold ") == :write("Fine Day, but cold")
expect parse("bury 1 flag, 40 food") == :step(:act(:bury(Supplies { food: 40, flags: 1 })))
expect parse("take all") == :step(:act(:fill_sleds))
expect parse("take 3 fuel") == :step(:act(:dig_up(Supplies { fuel: 3 })))
expect parse(", write x") == :write("x")
expect parse("give dahl 2 food") == :give(:dahl, Supplies { food: 2 })
expect parse("get dahl 1 flag") == :get(:dahl, Supplies { flags: 1 })
expect parse("tell Dahl home") == :tell(:dahl, [])
expect parse("split 4") == :step(:split(4, none))
expect parse("SPLIT 4 WITH 22 fuel, 20 food") == :step(:split(4, Supplies { food: 20, fuel: 22 }))

expect parse("tell dahl march 9;bury 2 food, 1 flag; home")
  == :tell(:dahl, [:march(9), :bury(Supplies { food: 2, flags: 1 })])

expect parse("Plan march pole;split 4;; take all; home")
  == :plan([:act(:march(route.pole)), :split(4, none), :act(:fill_sleds)])

test "a bad place, amount or number of days in a plan gets its usual hint" {
  step = each("march 400", "wait 0", "bury 5", "take 2 tea", "split 4 with 20")
  hint = {
    _ = parse(step)
    ""
  } catch problem {
    problem.hint
  }

  expect parse("plan wait; {step}") fails NotUnderstood { hint }
}

test "a plan's step that has no known form gets the list of steps" {
  step = each(
    "search",
    "split four",
    "split",
    "split 4 with",
    "split 4 with; wait",
    "split four with 0 food",
    "home; wait",
    "march",
    "rations none",
    "next",
  )

  expect parse("plan march 72; {step}") fails NotUnderstood {
    hint: "Steps are march, wait, bury, take, rations and split, with ; between them, and home last.",
  }
}

test "a split's form is checked before its amounts" {
  line = each(
    "split",
    "split 4 with",
    "split 4 10 food",
    "split with 10 food",
    "split four with 10 food",
    "split four with 0 food",
  )

  expect parse(line) fails NotUnderstood { hint: "Try: split 4" }
}

expect parse("tell dahl split 2") fails NotUnderstood { .. }
expect parse("tell dahl home; march 9") fails NotUnderstood { .. }
expect parse("join nansen") fails NotUnderstood { .. }
expect parse("march") fails NotUnderstood { hint: "Try: march 60, march pole" }

test "numbers out of range aren't understood" {
  line = each("march -1", "march 321", "march 99999999999999999999", "wait 0", "wait -2")
  expect parse(line) fails NotUnderstood { .. }
}

test "amounts have to be whole, above 0, and given once" {
  line =
    each("bury 5", "bury food", "bury -5 food", "take 0 fuel", "bury 1 food 2 food", "take 2 tea")
  expect parse(line) fails NotUnderstood { .. }
}

test "no line crashes the parser" (verb: Verb, rest: Text) {
  _ = parse("{verb.word} {rest}") catch _ { :look }
}
