// Where every ration really is. No other module can make or destroy one.
import ./crew { Name }
import ./supplies { Supplies, nothing }

// All that the ship put ashore.
pub const landed = Supplies { food: 800, fuel: 220, flags: 10 }

// Depots are numbered as they're laid, and the hut is the first.
pub type DepotId = Size
pub const hut = 0

pub type Holder = sleds(Name) | depot(DepotId)

pub type Stores {
  held: Map<Holder, Supplies>,
  pub readonly eaten: Supplies = nothing,
  pub readonly lost: Supplies = nothing,
}
  claim @held.values().sum(goods => goods.food) + @eaten.food + @lost.food == landed.food
  claim @held.values().sum(goods => goods.fuel) + @eaten.fuel + @lost.fuel == landed.fuel
  claim @held.values().sum(goods => goods.flags) + @eaten.flags + @lost.flags == landed.flags

pub fn Stores.new() -> Stores {
  var held = Map<Holder, Supplies>()
  held[:depot(hut)] = landed
  Stores { held }
}

pub fn Stores.at(self, holder: Holder) -> Supplies { @held.get(holder) else nothing }

pub fn Stores.move(edit self, goods: Supplies, from: Holder, to: Holder) {
  require from != to, @at(from).covers(goods)
  claim @at(from) == (old self).at(from).minus(goods)
  claim @at(to) == (old self).at(to).plus(goods)
  claim every other: Holder {
    if other != from and other != to { @at(other) == (old self).at(other) }
  }

  claim @eaten == old @eaten and @lost == old @lost

  left = @at(from).minus(goods)
  received = @at(to).plus(goods)
  @held[from] = left
  @held[to] = received
}

// Fuel that's burned counts as eaten.
pub fn Stores.eat(edit self, goods: Supplies, from: Holder) {
  require @at(from).covers(goods)
  claim @at(from) == (old self).at(from).minus(goods)
  claim every other: Holder {
    if other != from { @at(other) == (old self).at(other) }
  }

  claim @eaten == (old @eaten).plus(goods) and @lost == old @lost

  @held[from] = @at(from).minus(goods)
  @eaten = @eaten.plus(goods)
}

pub fn Stores.lose(edit self, goods: Supplies, from: Holder) {
  require @at(from).covers(goods)
  claim @at(from) == (old self).at(from).minus(goods)
  claim every other: Holder {
    if other != from { @at(other) == (old self).at(other) }
  }

  claim @lost == (old @lost).plus(goods) and @eaten == old @eaten

  @held[from] = @at(from).minus(goods)
  @lost = @lost.plus(goods)
}

pub data Accounts { carried: Supplies, stored: Supplies, eaten: Supplies, lost: Supplies }

pub fn Accounts.total(self) -> Supplies { @carried.plus(@stored).plus(@eaten).plus(@lost) }

pub fn Stores.accounts(self) -> Accounts {
  claim result.total() == landed

  holdings = @held.entry_list()
  var carried = nothing, stored = nothing
  for at, holding in holdings {
    invariant carried.food + stored.food == @held.values()[..at].sum(goods => goods.food)
    invariant carried.fuel + stored.fuel == @held.values()[..at].sum(goods => goods.fuel)
    invariant carried.flags + stored.flags == @held.values()[..at].sum(goods => goods.flags)

    match holding.key {
      :sleds(_) => carried = carried.plus(holding.value)
      :depot(_) => stored = stored.plus(holding.value)
    }
  }

  Accounts { carried, stored, eaten: @eaten, lost: @lost }
}

test "each ration is counted under one heading" {
  var stores = Stores.new()
  stores.move(Supplies { food: 100, fuel: 20, flags: 10 }, :depot(hut), :sleds(:leader))
  stores.move(Supplies { food: 30, flags: 2 }, :sleds(:leader), :depot(1))
  stores.eat(Supplies { food: 12, fuel: 3 }, :sleds(:leader))
  stores.lose(Supplies { food: 5 }, :depot(1))
  expect stores.accounts() == Accounts {
    carried: Supplies { food: 58, fuel: 17, flags: 8 },
    stored: Supplies { food: 725, fuel: 200, flags: 2 },
    eaten: Supplies { food: 12, fuel: 3 },
    lost: Supplies { food: 5 },
  }
}
