// What the player can do. Each action tests all that it needs before it changes anything.
part of expedition

pub fn Expedition.act(edit self, order: Order) {
  match order {
    :march(to) => @march(to)
    :wait(days) => @wait(days)
    :bury(goods) => @bury(goods)
    :dig_up(goods) => @dig_up(goods)
    :fill_sleds => @fill_sleds()
    :rations(diet) => @set_diet(diet)
  }
}

fn Expedition.march(edit self, to: Mile) {
  rules.check_march(@leader().mile, to)
  @march_until_news(to)
}

// Reaching the hut this way ends the expedition.
pub fn Expedition.go_home(edit self) {
  @march_until_news(0)
  if @leader().status == :out and @leader().mile == 0 { @end_journey() }
}

fn Expedition.march_until_news(edit self, to: Mile) {
  claim if (old self).is_in_season() { @is_under_way() or @is_over() }

  from = @leader().mile
  first_day = @day
  @party(:leader).has_news = false
  while @leader().mile != to and not @leader().has_news and @leader().status == :out {
    invariant if (old self).is_in_season() { @is_in_season() }

    @pass_day(:march(to))
  }

  // News makes a better last line for the march.
  if @leader().mile != from and @leader().status == :out and not @leader().has_news {
    miles = (@leader().mile - from).abs().with_noun("mile", "miles")
    verb = if @leader().mile == 0 { "Reached the hut" } else { "Camped" }
    @write(:leader, "{verb} after {miles} in {(@day - first_day).with_noun("day", "days")}.")
  }

  @wait_for_the_others()
}

fn Expedition.wait(edit self, days: Int) {
  spent = @stay_until_news(:rest, days)
  if @leader().status == :out {
    @write(:leader, "Rested for {spent.with_noun("day", "days")}.")
  }
}

// A search may also turn up a depot that the party has no record of.
pub fn Expedition.search(edit self, days: Int) {
  if @leader().mile == 0 { fail Refusal { reason: "The hut is in plain sight." } }
  if @leader().crew.is_stranded() { fail Refusal { reason: "You are too weak to search." } }
  spent = @stay_until_news(:search, days)
  if @leader().status == :out and not @leader().has_news and not @leader().is_missing_a_depot() {
    @write(:leader, "Searched for {spent.with_noun("day", "days")}, and found nothing new.")
  }
}

// Returns the days that passed.
fn Expedition.stay_until_news(edit self, activity: Activity, days: Int) -> Int {
  require days > 0
  claim if (old self).is_in_season() { @is_under_way() or @is_over() }

  first_day = @day
  @party(:leader).has_news = false
  while @day - first_day < days and not @leader().has_news and @leader().status == :out {
    invariant if (old self).is_in_season() { @is_in_season() }

    @pass_day(activity)
  }

  spent = @day - first_day
  @wait_for_the_others()
  spent
}

fn Expedition.bury(edit self, goods: Supplies) {
  rules.check_carried(:leader, @load(), goods)
  @deposit(:leader, goods)
}

fn Expedition.dig_up(edit self, goods: Supplies) {
  rules.check_take(@leader().crew, @load(), @reachable_stock(), goods)
  @withdraw(:leader, goods)
}

fn Expedition.fill_sleds(edit self) {
  goods = rules.all_that_fits(@leader().crew, @load(), @reachable_stock())
  @withdraw(:leader, goods)
}

fn Expedition.reachable_stock(self) -> Supplies {
  rules.check_found(@leader().found)
  @stock_within_reach(:leader)
}

fn Expedition.set_diet(edit self, diet: crew.Diet) {
  @change_diet(:leader, diet)
  @update_camp(:leader)
}

pub fn Expedition.add_to_diary(edit self, text: Str) { @write(:leader, text) }

// Anywhere but at the hut, this calls the airplane.
pub fn Expedition.end_journey(edit self) {
  company = @parties_in_camp(:leader)
  @call_in(:leader, "Gave up, and signaled for the airplane.")
  @exchange_news(company)
  @wait_for_the_others()
}
