// Forming support parties, ordering them about, and taking them back.
part of expedition

// Returns the new party's name.
pub fn Expedition.split(edit self, people: Int, chosen: Supplies? = none) -> Name {
  // A party formed with chosen goods starts with exactly those, and the leader keeps the rest.
  claim if succeeds and chosen is some(goods) {
    @load_of(result) == goods and @load().plus(goods) == (old self).load()
  }

  // Any goods on the sleds can be chosen, however few, so long as each party can haul its part.
  claim if chosen is some(goods) {
    load = (old self).load()
    staying = (old self).leader().crew.people - people
    succeeds
      == (people >= 2
        and staying >= 2
        and load.covers(goods)
        and goods.rations() <= 50 * people
        and load.rations() - goods.rations() <= 50 * staying)
  }

  records = @leader().knowledge.depots.values()
  Split { staying, leaving, share } =
    rules.split(@leader().crew, people, chosen, @load(), @leader().mile, records)

  name = knowledge.unused_name(other => @parties.get(other)?.status)
  prove @load_of(name) == nothing  // A party that isn't formed carries nothing.
  earlier_diary = @parties.get(name)?.diary else []
  @parties[name] = Party { ..@leader(), name, crew: leaving, diary: earlier_diary }
  @party(:leader).crew = staying
  @stores.move(share, :sleds(:leader), :sleds(name))
  @write(:leader, "Gave {name.head} a party of {people}, with {share.describe()}.")
  @write(name, "Took charge of a party of {people}, with {share.describe()}.")
  prove @is_out(:leader) == (old self).is_out(:leader)  // This keeps the proof quick.
  @update_camp(:leader)
  name
}

pub fn Expedition.tell(edit self, name: Name, new_orders: [Order]) {
  @check_in_camp(name)
  @party(name).status = :out
  @party(name).orders = copy new_orders
  @write(:leader, "Ordered {name.head} to {orders.describe(new_orders)}.")
  @write(name, "Our orders: {orders.describe(new_orders)}.")
  prove @is_out(:leader) == (old self).is_out(:leader)  // This keeps the proof quick.
  @update_camp(:leader)
}

pub fn Expedition.give(edit self, name: Name, goods: Supplies) {
  @check_in_camp(name)
  @hand_over(goods, :leader, name)
  @party(name).status = :out
  @update_camp(:leader)
}

pub fn Expedition.get(edit self, name: Name, goods: Supplies) {
  @check_in_camp(name)
  @hand_over(goods, name, :leader)
  @update_camp(:leader)
}

fn Expedition.hand_over(edit self, goods: Supplies, from: Name, to: Name) {
  proved require @is_formed(to)
  claim camps_stand(old self, self)

  rules.check_carried(from, @load_of(from), goods)
  rules.check_room(to, @party(to).crew.room(@load_of(to)), goods)
  @stores.move(goods, :sleds(from), :sleds(to))
  @write(from, "Handed {goods.describe()} to {to.title()}.")
  @write(to, "Had {goods.describe()} from {from.title()}.")
}

pub fn Expedition.join(edit self, name: Name) {
  @check_in_camp(name)
  var company = @parties_in_camp(:leader)
  company.push_unique(name)  // It may have been at home.
  load = @load_of(name)
  @party(:leader).crew = @leader().crew.joined_by(@party(name).crew)
  @stores.move(load, :sleds(name), :sleds(:leader))
  @party(name).status = :joined
  @party(name).orders.clear()
  @write(:leader, "Took in {name.title()}. We are {@leader().crew.people}.")
  @write(name, "Joined the Leader, and closed this diary.")
  prove @is_out(:leader) == (old self).is_out(:leader)
  @exchange_news(company)
}

spec fn Expedition.is_in_camp(self, name: Name) -> Bool {
  @parties.get(name) is some(party)
    and party.status is :out | :home
    and @mile_of(:leader) == party.mile
}

// The refusal is the same wherever else the party is, so that it gives nothing away.
fn Expedition.check_in_camp(self, name: Name) {
  claim succeeds == (name != :leader and @is_in_camp(name))

  if name == :leader { fail Refusal { reason: "That's your own party." } }
  is_here = @parties.get(name) is some(other)
    and other.status is :out | :home
    and other.mile == @leader().mile
  if not is_here {
    fail Refusal { reason: "{name.title()} isn't in this camp." }
  }
}

// Does the party's work in camp, and returns how it will spend the day.
fn Expedition.follow_orders(edit self, name: Name) -> Activity {
  proved require @is_formed(name)

  // It doesn't start a day on the ice weak and on half rations, with a full day's food.
  claim if @party(name).mile > 0 and @party(name).crew.diet == :half {
    @party(name).crew.strength > 5 or @load_of(name).food < @party(name).crew.people
  }

  // What it draws and how it spends the day are as `choose_action` decided.
  claim never uses conduct.next_action except [Expedition.choose_action]
  claim before Expedition.withdraw(_, _, goods) {
    last Expedition.choose_action(_, name) returned :draw(goods)
  }

  claim result == :rest or last Expedition.choose_action(_, name) returned :spend_day(result)

  loop {
    spec before = self
    match @choose_action(name) {
      :bury(goods) => @deposit(name, goods)
      :draw(goods) => @withdraw(name, goods)
      :change_diet(diet) => @change_diet(name, diet)
      :give_up_half_rations => {
        @party(name).crew.diet = :full
        @write(name, "Too weak for half rations. On full rations from today.")
      }
      :turn_back => @write(name, "We haven't a day's rations. Orders or no, we turn for home.")
      :finish => {
        @come_home(name)
        return :rest
      }
      :spend_day(activity) => return activity
    }

    // One action at a time.
    prove news_stays_in_camp(before, self) and has_same_parties(before, self)
  }
}

fn Expedition.choose_action(edit self, name: Name) -> Action {
  // The party decides for itself, and is told nothing but its situation.
  claim (result, @party(name).orders)
    == decision((old self).party(name), (old self).situation(name))
  claim if result is :draw(goods) { goods.rations() <= @party(name).crew.room(@load_of(name)) }

  here = @situation(name)
  @party(name).decide(here)
}

// What the party would do next, and the orders that it would have left.
fn decision(take party: Party, here: Situation) -> (Action, List<Order>) {
  action = party.decide(here)
  (action, party.orders)
}

// The claims on `situation` go field by field, so this one also covers a field that's added later.
// The two expeditions may differ in all else: the ice, the other depots and the other parties.
pub proof fn decision_uses_only_knowledge(a: Expedition, b: Expedition, name: Name) {
  require a.is_formed(name), identical(a.parties.get(name), b.parties.get(name))
  require a.load_of(name) == b.load_of(name),
    a.stock_within_reach(name) == b.stock_within_reach(name)

  claim if a.situation(name) returns in_a and b.situation(name) returns in_b {
    decision(a.party(name), in_a) == decision(b.party(name), in_b)
  }
}

fn Expedition.situation(self, name: Name) -> Situation {
  // A support party sees the true stock only of the depots that it has found at this camp.
  claim result.is_missing_a_depot == @party(name).is_missing_a_depot()
  claim result.stock == @stock_within_reach(name) and result.load == @load_of(name)
  claim result.crew == @party(name).crew and result.mile == @party(name).mile
  claim result.days_searched == @party(name).days_searched
  claim result.has_a_halt_ahead == @party(name).has_a_halt_ahead()

  party = @party(name)
  Situation {
    crew: party.crew,
    mile: party.mile,
    load: @load_of(name),
    stock: @stock_within_reach(name),
    is_missing_a_depot: party.is_missing_a_depot(),
    days_searched: party.days_searched,
    has_a_halt_ahead: party.has_a_halt_ahead(),
  }
}
