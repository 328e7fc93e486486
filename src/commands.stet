// Reads what the player types.
import ./crew { Diet, Name }
import ./orders { Days, Order }
import ./route { Mile }
import ./steps { Step }
import ./supplies { Supplies, nothing }

pub type Command =
  | look
  | help
  | diary
  | depots
  | parties
  | estimate(Mile?)  // For turning back at this mile, or else here.
  | estimate_of(Name)
  | quit
  | home
  | step(Step)  // Any step of a plan can be typed by hand.
  | search(Days)
  | tell(Name, List<Order>)
  | give(Name, Supplies)
  | get(Name, Supplies)
  | join(Name)
  | write(Text)
  | plan(List<Step>)
  | rehearse
  | next
  | skip

pub data NotUnderstood { hint: Text }

pub fn parse(line: Str) -> Command {
  lowered = line.lower_ascii().replace(",", " ").replace(";", " ; ")
  words = lowered.words().list()
  match words[..] {
    [] | ["look"] => :look
    ["help"] | ["?"] => :help
    ["diary"] => :diary
    ["depots"] => :depots
    ["parties"] => :parties
    ["estimate"] | ["estimate", "leader"] => :estimate(none)
    ["estimate", word] => match Name.from_name(word) {
      some(name) => :estimate_of(name)
      none => :estimate(parse_mile(word))
    }
    ["quit"] => :quit
    ["home"] | ["go", "home"] => :home
    ["search"] => :search(1)
    ["search", days] => :search(parse_days(days))
    ["tell", name, _, ..] => :tell(parse_name(name), parse_orders(words[2..]))
    ["give", name, _, ..] => :give(parse_name(name), parse_supplies(words[2..]))
    ["get", name, _, ..] => :get(parse_name(name), parse_supplies(words[2..]))
    ["join", name] => :join(parse_name(name))
    ["write", _, ..] => :write(text_after("write", line))
    ["plan", _, ..] => :plan(parse_steps(words[1..]))
    ["plan"] => :rehearse
    ["next"] => :next
    ["skip"] => :skip
    [verb, ..] => :step(parse_step(words) else fail NotUnderstood { hint: usage(verb) })
  }
}

// Keeps the player's own capitals and punctuation.
fn text_after(verb: Str, line: Str) -> Str {
  at = line.lower_ascii().find_bytes(verb) else panic("the line begins with this verb")
  line[at + verb.size..].trim()
}

// Returns none if the words don't have the shape of an order.
fn parse_order(words: [Str]) -> Order? {
  match words {
    ["march", place] | ["march", "to", place] => :march(parse_mile(place))
    ["wait"] => :wait(1)
    ["wait", days] => :wait(parse_days(days))
    ["rations", word] => :rations(try Diet.from_name(word))
    ["bury", _, ..] => :bury(parse_supplies(words[1..]))
    ["take", "all"] => :fill_sleds
    ["take", _, ..] => :dig_up(parse_supplies(words[1..]))
    else => none
  }
}

// Returns none if the words don't have the shape of a step.
fn parse_step(words: [Str]) -> Step? {
  match words {
    ["split", people] => :split(try people.to_int(), none)
    ["split", people, "with", _, ..] => :split(try people.to_int(), parse_supplies(words[3..]))
    else => :act(try parse_order(words))
  }
}

// Every list of orders or steps ends with going home, so saying so is allowed only at the end.
fn clauses(words: [Str]) -> List<[Str]> {
  var parts = words.split_where(word => word == ";").filter(clause => not clause.is_empty())
  if parts.last() is some(["home"] | ["go", "home"]) { _ = parts.pop() }
  parts
}

fn parse_orders(words: [Str]) -> List<Order> {
  hint = "Orders are march, wait, bury, take and rations, with ; between them, and home last."
  clauses(words).map(clause => parse_order(clause) else fail NotUnderstood { hint })
}

fn parse_steps(words: [Str]) -> List<Step> {
  hint = "Steps are march, wait, bury, take, rations and split, with ; between them, and home last."
  clauses(words).map(clause => parse_step(clause) else fail NotUnderstood { hint })
}

fn parse_name(word: Str) -> Name {
  Name.from_name(word)
    else fail NotUnderstood { hint: "No party has that name. Type parties for the list." }
}

fn parse_mile(word: Str) -> Mile {
  if word == "pole" { return route.pole }
  if word == "hut" { return 0 }
  if word.to_int() is some(number) and Mile.of(number) is some(mile) { return mile }
  fail NotUnderstood { hint: "A place is a mile from 0 to {route.pole}, or hut, or pole." }
}

fn parse_days(word: Str) -> Days {
  if word.to_int() is some(days) and days > 0 { return days }
  fail NotUnderstood { hint: "Give a number of days, as in: wait 3" }
}

// Reads words such as "40 food 10 fuel 1 flag". Each kind may come once, in any order.
fn parse_supplies(words: [Str]) -> Supplies {
  problem = NotUnderstood { hint: "Give amounts above 0, as in: 40 food 10 fuel 2 flags" }
  var goods = nothing
  for pair in words.chunks(2) {
    [digits, kind] = pair else fail problem
    amount = digits.to_int() else fail problem
    if amount <= 0 { fail problem }
    match kind {
      "food" if goods.food == 0 => goods.food = amount
      "fuel" if goods.fuel == 0 => goods.fuel = amount
      "flag" | "flags" if goods.flags == 0 => goods.flags = amount
      else => fail problem
    }
  }

  goods
}

table Verb    | word: Str  | example: Str                        | purpose: Str {
  march       | "march"    | "march 60, march pole"              | "haul toward a mile, until there's news"
  home        | "home"     | "home"                              | "the same toward the hut, to finish there"
  wait        | "wait"     | "wait, wait 3"                      | "rest in camp, which restores strength"
  rations     | "rations"  | "rations half, rations full"        | "half rations save food and cost strength"
  bury        | "bury"     | "bury 40 food 10 fuel 2 flags"      | "lay a depot, or add to the one here"
  dig_up      | "take"     | "take 20 food, take all"            | "draw on the depot here"
  search      | "search"   | "search, search 3"                  | "look for a depot that has drifted"
  split       | "split"    | "split 4"                           | "form a party, which heads for home"
  split_with  | "split"    | "split 4 with 40 food 10 fuel"      | "the same, with just those goods"
  tell        | "tell"     | "tell aldous march 90; bury 9 food" | "give it other things to do first"
  give        | "give"     | "give aldous 10 food 1 flag"        | "load its sleds from yours"
  get         | "get"      | "get aldous 10 food"                | "load your sleds from its"
  join        | "join"     | "join aldous"                       | "take it back into your party"
  estimate    | "estimate" | "estimate, estimate pole"           | "rehearse the way home from here or there"
  estimate_of | "estimate" | "estimate aldous"                   | "ask a party in camp for its own"
  plan        | "plan"     | "plan march 72; split 4"            | "write a new plan, and rehearse it"
  rehearse    | "plan"     | "plan"                              | "rehearse what's left of it, from here"
  drop_plan   | "plan"     | "plan home"                         | "drop what's left of it"
  next        | "next"     | "next"                              | "do its first step, and strike it off"
  skip        | "skip"     | "skip"                              | "strike off its first step undone"
  look        | "look"     | "look"                              | "see where you stand"
  depots      | "depots"   | "depots"                            | "list the depots as last heard of"
  parties     | "parties"  | "parties"                           | "list the parties as last heard of"
  diary       | "diary"    | "diary"                             | "read your party's diary"
  write       | "write"    | "write Fine day."                   | "add a line to it"
  help        | "help"     | "help"                              | "list the commands"
  quit        | "quit"     | "quit"                              | "call the airplane"
}

fn usage(word: Str) -> Text {
  if Verb.all.first_where(verb => verb.word == word) is some(verb) { return "Try: {verb.example}" }
  "That isn't a command. Type help for the list."
}

pub fn summary() -> List<Text> {
  Verb.all.map(verb => "  {verb.example.pad_end(35)}{verb.purpose}")
}
