// Reads what the player types.
import ./crew { Diet }
import ./route { Mile }

pub type Command =
  | look
  | help
  | diary
  | quit
  | march(Mile)
  | home
  | wait(Int)
  | rations(Diet)
  | write(Text)

pub data NotUnderstood { hint: Text }

pub fn parse(line: Str) -> Command {
  lowered = line.lower_ascii()
  match lowered.words().list()[..] {
    ["look"] => :look
    ["help"] | ["?"] => :help
    ["diary"] => :diary
    ["quit"] => :quit
    ["home"] => :home
    ["march", place] | ["march", "to", place] => :march(parse_mile(place))
    ["wait"] => :wait(1)
    ["wait", days] => :wait(parse_days(days))
    ["rations", word] => :rations(parse_diet(word))
    ["write", _, ..] => :write(line.trim()["write".size..].trim())
    [verb, ..] => fail NotUnderstood { hint: usage(verb) }
    [] => :look
  }
}

fn parse_mile(word: Str) -> Mile {
  if word == "pole" { return route.pole }
  if word == "hut" { return 0 }
  if word.to_int() is some(number) and Mile.of(number) is some(mile) { return mile }
  fail NotUnderstood { hint: "A place is a mile from 0 to {route.pole}, or hut, or pole." }
}

fn parse_days(word: Str) -> Int {
  if word.to_int() is some(days) and days > 0 { return days }
  fail NotUnderstood { hint: "Give a number of days, as in: wait 3" }
}

fn parse_diet(word: Str) -> Diet {
  Diet.from_name(word) else fail NotUnderstood { hint: usage("rations") }
}

table Verb | example: Str                 | purpose: Str {
  march    | "march 60, march pole"       | "haul toward a mile, until there's news"
  home     | "home"                       | "march for the hut, and end the expedition there"
  wait     | "wait, wait 3"               | "rest in camp, which restores strength"
  rations  | "rations half, rations full" | "half rations save food and cost strength"
  look     | "look"                       | "see where you stand"
  diary    | "diary"                      | "read your party's diary"
  write    | "write Fine day."            | "add a line to it"
  help     | "help"                       | "list the commands"
  quit     | "quit"                       | "call the airplane"
}

fn usage(word: Str) -> Text {
  verb = Verb.from_name(word) else return "That isn't a command. Type help for the list."
  "Try: {verb.example}"
}

pub fn summary() -> List<Text> {
  Verb.all.map(verb => "  {verb.example.pad_end(29)}{verb.purpose}")
}
