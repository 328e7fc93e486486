expect parse("  March  to POLE ") == :march(route.pole)
expect parse("march 0") == :march(0)
expect parse("wait") == :wait(1)
expect parse("rations half") == :rations(:half)
expect parse(" WRITE  Fine Day, but cold ") == :write("Fine Day, but cold")
expect parse("march") fails NotUnderstood { hint: "Try: march 60, march pole" }

test "numbers out of range aren't understood" {
  line = each("march -1", "march 321", "march 99999999999999999999", "wait 0", "wait -2")
  expect parse(line) fails NotUnderstood { .. }
}

test "no line crashes the parser" (verb: Verb, rest: Text) {
  _ = parse("{verb.name} {rest}") catch _ { :look }
}
