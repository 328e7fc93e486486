// A day on the ice: the march, the meal and the airplane.
part of expedition

const blizzard_remarks: List<Text> = [
  "Blizzard. Lay in our bags all day and listened to the canvas.",
  "Blizzard. Could not see the sleds from the tent door.",
  "Blizzard. Dug the tents out twice, and darned socks.",
  "Blizzard. No march, and the same appetite.",
  "Blizzard. Talked of nothing but dinners we have known.",
  "Blizzard. Read the one novel aloud again. It ends the same way.",
  "Blizzard. Drift up to the ridge pole, and the stove won't draw.",
  "Blizzard. Mended harness, with fingers like wood.",
  "Blizzard. Counted the biscuits twice. It did not make them more.",
  "Blizzard. A quarrel about nothing, made up over cocoa.",
  "Blizzard. Slept, woke, and slept again to cheat the hunger.",
]

// A party as it stood in the morning, and what it means to do with the day.
type Agenda { name: Name, activity: Activity, mile: Mile, days_searched: Count }

fn Expedition.pass_day(edit self, leaders_activity: Activity) {
  claim news_goes_on_foot(old self, self)
  claim @day == old @day + 1
  claim if old @day < route.last_day { @is_in_season() }
  claim every name: Name {
    if @is_out(name) { @has_missed_nothing(name) }
  }

  agendas = @break_camp(leaders_activity)
  @day += 1
  @leak_fuel()
  marches = @set_out(agendas)
  spec morning = self
  for at, mile in trail.walk(marches) {
    // This is the only time when parties move, and nobody learns anything during it.
    invariant nobody_learned(morning, self) and has_same_parties(morning, self)
    invariant nobody_set_out(morning, self)

    @arrive(agendas[at].name, mile)
  }

  spec evening = self
  @make_camp(agendas)
  proof news_through_a_day(old self, morning, evening, self)
}

// Sends the searchers out, and returns how far each party would march if it met nobody.
fn Expedition.set_out(edit self, agendas: [Agenda]) -> List<March> {
  var marches = List<March>()
  for agenda in agendas {
    invariant news_stays_in_camp(old self, self) and has_same_parties(old self, self)

    if agenda.activity == :search { @search_for_a_day(agenda.name) }
    marches.push(March { from: agenda.mile, to: @days_march(agenda.name, agenda.activity) })
  }

  marches
}

fn Expedition.make_camp(edit self, agendas: [Agenda]) {
  proved require every agenda in agendas { @is_formed(agenda.name) }
  claim every agenda in agendas { @has_missed_nothing(agenda.name) }
  claim if @day >= route.last_day {
    every agenda in agendas { not @is_out(agenda.name) }
  }

  @record_pole_visit()
  for agenda in agendas {
    @dine(agenda.name, not @has_worked(agenda))
    conduct.end_day(edit @party(agenda.name).orders)
  }

  @rest_at_home()
  @greet_newcomers(agendas)
  names = agendas.map(agenda => agenda.name)
  @exchange_news(names)
  for at, agenda in agendas {
    invariant news_stays_in_camp(old self, self) and has_same_parties(old self, self)
    invariant if @day >= route.last_day {
      every earlier in agendas[..at] { not @is_out(earlier.name) }
    }

    if @has_worked(agenda) { @write_if_missing(agenda.name) }
    @rescue_if_due(agenda.name)
  }

  @exchange_news(names)  // Anyone in the same camp sees a party flown out.
}

fn Expedition.break_camp(edit self, leaders_activity: Activity) -> List<Agenda> {
  claim every agenda in result { @is_formed(agenda.name) }
  claim every name: Name {
    if @is_out(name) { result.any(agenda => agenda.name == name) }
  }

  names = @parties_out()
  var agendas = List<Agenda>()
  for at, name in names {
    invariant nobody_set_out(old self, self)
    invariant every earlier in names[..at] {
      if @is_out(earlier) { agendas.any(agenda => agenda.name == earlier) }
    }

    activity = if name == :leader { leaders_activity } else { @follow_orders(name) }
    party = @party(name)
    if party.status == :out {
      agendas.push(Agenda { name, activity, mile: party.mile, days_searched: party.days_searched })
    }
  }

  @exchange_news(names)
  agendas
}

fn Expedition.has_worked(self, agenda: Agenda) -> Bool {
  party = @party(agenda.name)
  party.mile != agenda.mile or party.days_searched != agenda.days_searched
}

fn Expedition.greet_newcomers(edit self, agendas: [Agenda]) {
  for ours in agendas {
    for theirs in agendas {
      other = @party(theirs.name)
      if ours.mile == theirs.mile or other.mile != @party(ours.name).mile { continue }
      state = "{other.crew.describe()}, with {@load_of(other.name).describe()}"
      @write_news(ours.name, "Met {other.name.title()}: {state}.")
    }
  }
}

// Once the leader is off the ice, the others have to finish without further orders.
fn Expedition.wait_for_the_others(edit self) {
  claim if (old self).is_in_season() { @is_under_way() or @is_over() }

  while @leader().status != :out and not @parties_out().is_empty() {
    invariant if (old self).is_in_season() { @is_in_season() }

    @pass_day(:rest)
  }
}

// Where the party can get to today.
fn Expedition.days_march(edit self, name: Name, activity: Activity) -> Mile {
  from = @party(name).mile
  :march(to) = activity else return from
  if @is_stormbound(name) { return from }
  pace = @party(name).crew.pace(route.region_ahead(from, to), @load_of(name))
  @first_strange_depot(name, route.advance(from, @party(name).next_stop(to), pace))
}

// The party writes it down if so.
fn Expedition.is_stormbound(edit self, name: Name) -> Bool {
  if @ice.weather(@day, route.region_at(@party(name).mile)) != :blizzard { return false }
  @write(
    name,
    blizzard_remarks[(@party(name).blizzards_seen + 3 * Int(name)) % blizzard_remarks.size],
  )
  @party(name).blizzards_seen += 1
  true
}

fn Expedition.arrive(edit self, name: Name, mile: Mile) {
  claim nobody_learned(old self, self)

  from = @party(name).mile
  if mile == from { return }
  if @party(name).days_searched > 0 and @party(name).is_missing_a_depot() {
    @write(name, "Gave up on the depot, and went on.")
  }

  @party(name).move_to(mile)
  if route.region_at(mile) != route.region_at(from) {
    @write(name, border_remark(route.region_at(mile), mile > from))
  }

  if @ice.has_crevasse(@day, from) { @fall_in_crevasse(name) }
  if mile == route.pole { @reach_pole(name) }
}

table border_remark(entered: route.Region, is_outward: Bool) -> Str {
  :barrier | _     => "Down on the Barrier again. Level going from here to the hut."
  :glacier | true  => "Onto the Glacier. Blue ice, and it groans all night as it moves."
  :glacier | false => "Started down the Glacier, roped, with the sleds trying to run away."
  :plateau | _     => "Up on the Plateau. Thin air, and snow that drags like sand."
}

fn Expedition.fall_in_crevasse(edit self, name: Name) {
  claim nobody_learned(old self, self)

  spilled = Supplies { food: @load_of(name).food / 12 }
  @stores.lose(spilled, :sleds(name))
  @write_news(
    name,
    "A sled broke through into a crevasse. Hauled it out, and lost {spilled.describe()}.",
  )
}

fn Expedition.reach_pole(edit self, name: Name) {
  claim nobody_learned(old self, self)

  people = @party(name).crew.people
  @write_news(name, "THE POLE. {people} of us stood on it, and every way from here is north.")
}

// The leader's first evening at the Pole counts for everyone who's in that camp.
fn Expedition.record_pole_visit(edit self) {
  if @pole_visit is not none or @leader().mile != route.pole { return }
  people = @parties_in_camp(:leader).sum(name => @party(name).crew.people)
  @pole_visit = PoleVisit { day: @day, people }
}

fn Expedition.change_diet(edit self, name: Name, diet: crew.Diet) {
  @party(name).crew.diet = diet
  @write(name, "On {diet.name} rations from today.")
}

fn Expedition.dine(edit self, name: Name, is_resting: Bool) {
  load = @load_of(name)
  edit party = @parties.get(name) else panic("only a party that was formed dines")
  if party.mile == 0 {
    party.crew.live_on_seal()
    return
  }

  need = party.crew.daily_need()
  meal = party.crew.dine(load, is_resting)
  @stores.eat(meal, :sleds(name))
  if runs_out(load.food, need.food) { party.write_news(@day, "Ate the last of the food.") }
  if runs_out(load.fuel, need.fuel) { party.write_news(@day, "Burned the last of the fuel.") }
  if meal != need and not party.crew.is_stranded() {
    lack = if meal.food < need.food { "Not enough to eat" } else { "No fuel to melt snow" }
    party.write(@day, "{lack}. Strength down to {party.crew.strength}.")
  }
}

// A party that has come home has no agenda, but recovers like any other at the hut.
fn Expedition.rest_at_home(edit self) {
  for name in Name.all {
    if @parties.get(name)?.status == :home { @party(name).crew.live_on_seal() }
  }
}

fn runs_out(had: Int, need: Int) -> Bool { 0 < had <= need }

fn Expedition.rescue_if_due(edit self, name: Name) {
  proved require @is_formed(name)
  claim if @day >= route.last_day { not @is_out(name) }

  if @party(name).crew.nights_stranded == 1 {
    @write_news(name, "Too weak to haul. Laid out the signal for the airplane.")
  }

  if @party(name).crew.is_due_for_rescue() {
    @fly_out(name, "The airplane has found us.")
    for witness in @parties_in_camp(name) {
      @write_news(witness, "The airplane came for {name.title()}.")
    }

    return
  }

  if @day >= route.last_day {
    @call_in(name, "The season is over, and the ship must sail.")
  }
}

// Ends a party's journey wherever it is.
fn Expedition.call_in(edit self, name: Name, reason: Str) {
  proved require @is_formed(name)

  if @party(name).mile == 0 { @come_home(name) } else { @fly_out(name, reason) }
}

fn Expedition.fly_out(edit self, name: Name, reason: Str) {
  proved require @is_formed(name)

  load = @load_of(name)
  @stores.lose(load, :sleds(name))
  @party(name).status = :rescued
  @write_news(name, "{reason} Flown out, leaving {load.describe()} on the sleds.")
}

fn Expedition.come_home(edit self, name: Name) {
  proved require @is_formed(name)

  load = @load_of(name)
  @stores.move(load, :sleds(name), :depot(hut))
  @party(name).status = :home
  @write(name, "Home, {@party(name).crew.condition()}, with {load.describe()} on the sleds.")
}
