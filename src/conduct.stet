// How a party acts on its own. It decides from what it can see and what its records say.
import ./crew { Crew, Diet }
import ./knowledge { Record }
import ./orders { Order }
import ./route { Mile }
import ./supplies { Count, Supplies, nothing }

pub const spare_days = 2
pub const longest_search = 4
const too_weak_for_half_rations = 5  // At this strength or less.

// What a party can tell at its camp.
pub data Situation {
  crew: Crew,
  mile: Mile,
  load: Supplies,
  stock: Supplies = nothing,  // In the depots that it has found here.
  is_missing_a_depot: Bool = false,
  days_searched: Count = 0,
  has_a_halt_ahead: Bool = false,  // Its records put rations between here and the hut.
}

// What a party does with a whole day.
pub type Activity = march(Mile) | search | rest

// Only `spend_day` takes any time.
pub type Action =
  | bury(Supplies)
  | draw(Supplies)
  | change_diet(Diet)
  | give_up_half_rations
  | turn_back
  | finish
  | spend_day(Activity)

// A support party goes back to full rations when it weakens, so it always reckons at those.
pub fn support_action(
  edit orders: List<Order>,
  here: Situation,
  expected: fn() -> List<Record>,
) -> Action {
  claim (result == :give_up_half_rations) == here.needs_full_rations()

  if here.needs_full_rations() { return :give_up_half_rations }
  next_action(edit orders, here, :full, expected)
}

// Chooses the next action, and strikes off the orders that it completes. A march or a wait stays
// until its days have passed, so that the orders are true whenever they're reported.
// `expected` gives the depots that it counts on, less what it allows for other parties. That takes
// an estimate for each of them, so it's asked for only on the way north, with something to take or
// search for.
pub fn next_action(
  edit orders: List<Order>,
  here: Situation,
  reckons_at: Diet,
  expected: fn() -> List<Record>,
) -> Action {
  claim if result is :draw(goods) { goods.rations() <= max(here.crew.room(here.load), 0) }
  claim result != :give_up_half_rations
  claim if result == :finish { here.mile == 0 }
  claim if result == :spend_day(:search) { here.is_missing_a_depot }

  while orders.first() is some(first) {
    order = copy first
    if would_go_hungry(order, here) {
      orders.clear()
      return :turn_back
    }

    match order {
      :march(to) if to > here.mile => return :spend_day(:march(to))
      :march(to) if to < here.mile => return head_north(to, here, reckons_at, expected)
      :dig_up(_) | :fill_sleds if here.can_search() => return :spend_day(:search)
      :wait(_) => return :spend_day(:rest)
      else => _ = orders.remove(0)
    }

    if action_for(order, here) is some(action) { return action }
  }

  if here.mile == 0 { :finish } else { head_north(0, here, reckons_at, expected) }
}

// Counts a day that has passed against the order to wait, if that's what the party was doing.
pub fn end_day(edit orders: List<Order>) {
  some(:wait(days)) = orders.first() else return
  if days > 1 { orders[0] = :wait(days - 1) } else { _ = orders.remove(0) }
}

fn Situation.can_search(self) -> Bool { @is_missing_a_depot and @days_searched < longest_search }

fn Situation.needs_full_rations(self) -> Bool {
  if @mile == 0 or @crew.diet == :full { return false }
  @crew.strength <= too_weak_for_half_rations and @load.food >= @crew.people
}

fn would_go_hungry(order: Order, here: Situation) -> Bool {
  is_short = not here.load.covers(here.crew.daily_need())
  match order {
    :march(to) => is_short and to > here.mile
    :wait(_) => is_short and here.mile > 0
    :bury(_) | :dig_up(_) | :fill_sleds | :rations(_) => false
  }
}

// As much of the order as can be done here, which may be nothing.
fn action_for(order: Order, here: Situation) -> Action? {
  match order {
    :march(_) | :wait(_) => none
    :rations(diet) => :change_diet(diet)
    :bury(goods) => unless_empty(goods.up_to(here.load)).map(part => Action.bury(part))
    :fill_sleds => draw(here.crew.fill_up(here.load, here.stock))
    :dig_up(goods) => {
      offered = goods.up_to(here.stock)
      draw(Supplies { ..here.crew.fill_up(here.load, offered), flags: offered.flags })
    }
  }
}

fn unless_empty(goods: Supplies) -> Supplies? {
  if goods == nothing { none } else { goods }
}

fn draw(goods: Supplies) -> Action? { :draw(try unless_empty(goods)) }

// On the way north, a party takes what it needs to get home, and no more.
fn head_north(
  to: Mile,
  here: Situation,
  reckons_at: Diet,
  expected: fn() -> List<Record>,
) -> Action {
  would_search = here.can_search() and not here.would_reach_the_hut(to)
  if here.stock.rations() == 0 and not would_search { return :spend_day(:march(to)) }

  eaters = Crew { ..here.crew, diet: reckons_at }
  days = days_to_carry(eaters, here.mile, expected())
  if draw(eaters.top_up(here.load, here.stock, days)) is some(action) { return action }
  is_short = eaters.days_on(here.load) < days
  :spend_day(if is_short and would_search { :search } else { :march(to) })
}

// By today's march, in fair weather.
fn Situation.would_reach_the_hut(self, to: Mile) -> Bool {
  to == 0 and not @has_a_halt_ahead and @mile <= @crew.pace(route.region_ahead(@mile, to), @load)
}

// The days of rations to set off with, trusting these depots to be there on the way.
pub fn days_to_carry(crew: Crew, from: Mile, depots: [Record]) -> Int {
  var mile = from, shortfall = 0, worst_shortfall = 0
  while mile > 0 {
    stop = knowledge.next_stop(depots, mile, 0)
    days = marching_days(crew, mile, stop)
    shortfall += days + days / 6  // The extra is for blizzards.
    worst_shortfall = max(worst_shortfall, shortfall)
    shortfall -= depots.sum(depot => if depot.mile == stop { crew.days_on(depot.stock) } else { 0 })
    mile = stop
  }

  worst_shortfall + spare_days
}

// With light sleds. A stranded party plans for the day when it can move again.
fn marching_days(crew: Crew, from: Mile, to: Mile) -> Int {
  haulers = Crew { ..crew, strength: max(crew.strength, 1), nights_stranded: 0 }
  var mile = from, days = 0
  while mile != to {
    mile = route.advance(mile, to, haulers.pace(route.region_ahead(mile, to), nothing))
    days += 1
  }

  days
}
