// Reads what the player types.
import ./crew { Diet }
import ./route { Mile }
import ./supplies { Supplies, nothing }

pub type Command =
  | look
  | help
  | diary
  | depots
  | quit
  | march(Mile)
  | home
  | wait(Int)
  | search(Int)
  | bury(Supplies)
  | dig_up(Supplies)
  | fill_sleds
  | rations(Diet)
  | write(Text)

pub data NotUnderstood { hint: Text }

pub fn parse(line: Str) -> Command {
  lowered = line.lower_ascii().replace(",", " ")
  words = lowered.words().list()
  match words[..] {
    ["look"] => :look
    ["help"] | ["?"] => :help
    ["diary"] => :diary
    ["depots"] => :depots
    ["quit"] => :quit
    ["home"] => :home
    ["march", place] | ["march", "to", place] => :march(parse_mile(place))
    ["wait"] => :wait(1)
    ["wait", days] => :wait(parse_days(days))
    ["search"] => :search(1)
    ["search", days] => :search(parse_days(days))
    ["bury", _, ..] => :bury(parse_supplies(words[1..]))
    ["take", "all"] => :fill_sleds
    ["take", _, ..] => :dig_up(parse_supplies(words[1..]))
    ["rations", word] => :rations(parse_diet(word))
    ["write", _, ..] => :write(line.trim()["write".size..].trim())
    [verb, ..] => fail NotUnderstood { hint: usage(verb) }
    [] => :look
  }
}

fn parse_mile(word: Str) -> Mile {
  if word == "pole" { return route.pole }
  if word == "hut" { return 0 }
  if word.to_int() is some(number) and Mile.of(number) is some(mile) { return mile }
  fail NotUnderstood { hint: "A place is a mile from 0 to {route.pole}, or hut, or pole." }
}

fn parse_days(word: Str) -> Int {
  if word.to_int() is some(days) and days > 0 { return days }
  fail NotUnderstood { hint: "Give a number of days, as in: wait 3" }
}

// Reads words such as "40 food 10 fuel 1 flag". Each kind may come once, in any order.
fn parse_supplies(words: [Str]) -> Supplies {
  problem = NotUnderstood { hint: "Give amounts above 0, as in: 40 food 10 fuel 2 flags" }
  var goods = nothing
  for pair in words.chunks(2) {
    [digits, kind] = pair else fail problem
    amount = digits.to_int() else fail problem
    if amount <= 0 { fail problem }
    match kind {
      "food" if goods.food == 0 => goods.food = amount
      "fuel" if goods.fuel == 0 => goods.fuel = amount
      "flag" | "flags" if goods.flags == 0 => goods.flags = amount
      else => fail problem
    }
  }

  goods
}

fn parse_diet(word: Str) -> Diet {
  Diet.from_name(word) else fail NotUnderstood { hint: usage("rations") }
}

table Verb | word: Str | example: Str                   | purpose: Str {
  march    | "march"   | "march 60, march pole"         | "haul toward a mile, until there's news"
  home     | "home"    | "home"                         | "march for the hut, and end the expedition there"
  wait     | "wait"    | "wait, wait 3"                 | "rest in camp, which restores strength"
  rations  | "rations" | "rations half, rations full"   | "half rations save food and cost strength"
  bury     | "bury"    | "bury 40 food 10 fuel 2 flags" | "lay a depot, or add to the one here"
  dig_up   | "take"    | "take 20 food, take all"       | "draw on the depot here"
  search   | "search"  | "search, search 3"             | "spend days looking for a depot that has drifted"
  look     | "look"    | "look"                         | "see where you stand"
  depots   | "depots"  | "depots"                       | "list the depots as you last heard of them"
  diary    | "diary"   | "diary"                        | "read your party's diary"
  write    | "write"   | "write Fine day."              | "add a line to it"
  help     | "help"    | "help"                         | "list the commands"
  quit     | "quit"    | "quit"                         | "call the airplane"
}

fn usage(word: Str) -> Text {
  if Verb.all.first_where(verb => verb.word == word) is some(verb) { return "Try: {verb.example}" }
  "That isn't a command. Type help for the list."
}

pub fn summary() -> List<Text> {
  Verb.all.map(verb => "  {verb.example.pad_end(31)}{verb.purpose}")
}
