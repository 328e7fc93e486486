// What the player can do. Each action tests all that it needs before it changes anything.
part of expedition

pub data Refusal { reason: Text }

pub fn Expedition.march(edit self, to: Mile) {
  if to == @leader().mile {
    fail Refusal { reason: "You are at {route.place_name(to)} already." }
  }

  @march_until_news(to)
}

// Reaching the hut this way ends the expedition.
pub fn Expedition.go_home(edit self) {
  @march_until_news(0)
  if @leader().status == :out and @leader().mile == 0 { @come_home(:leader) }
}

fn Expedition.march_until_news(edit self, to: Mile) {
  from = @leader().mile
  first_day = @day
  @party(:leader).has_news = false
  while @leader().mile != to and not @leader().has_news and @leader().status == :out {
    @pass_day(:march(to))
  }

  if @leader().mile != from and @leader().status == :out {
    miles = (@leader().mile - from).abs().with_noun("mile", "miles")
    @write(:leader, "Camped after {miles} in {(@day - first_day).with_noun("day", "days")}.")
  }
}

pub fn Expedition.wait(edit self, days: Int) {
  require days > 0

  first_day = @day
  @party(:leader).has_news = false
  while @day - first_day < days and not @leader().has_news and @leader().status == :out {
    @pass_day(:rest)
  }

  if @leader().status == :out {
    @write(:leader, "Rested for {(@day - first_day).with_noun("day", "days")}.")
  }
}

pub fn Expedition.set_diet(edit self, diet: crew.Diet) { @change_diet(:leader, diet) }

fn Expedition.change_diet(edit self, name: Name, diet: crew.Diet) {
  @party(name).crew.diet = diet
  @write(name, "On {diet.name} rations from today.")
}

pub fn Expedition.add_to_diary(edit self, text: Str) { @write(:leader, text) }

pub fn Expedition.give_up(edit self) {
  @call_in(:leader, "Gave up, and signaled for the airplane.")
}
