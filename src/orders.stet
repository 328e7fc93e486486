import ./crew { Diet }
import ./route { Mile }
import ./supplies { Supplies }

pub type Days = Int where it > 0

// A party carries out its orders in turn, and goes home when it has none left.
pub type Order =
  | march(Mile)
  | wait(Days)
  | bury(Supplies)
  | dig_up(Supplies)
  | fill_sleds
  | rations(Diet)

pub fn Order.describe(self) -> Text {
  match self {
    :march(to) => "march to {route.place_name(to)}"
    :wait(days) => "wait {days.with_noun("day", "days")}"
    :bury(goods) => "bury {goods.describe()}"
    :dig_up(goods) => "take {goods.describe()}"
    :fill_sleds => "fill the sleds"
    :rations(diet) => "eat {diet.name} rations"
  }
}

pub fn describe(orders: [Order]) -> Text {
  var steps = orders.map(order => order.describe())
  steps.push("go home")
  steps.join("; ")
}

expect describe([:march(60), :bury(Supplies { food: 9 })])
  == "march to mile 60; bury 9 food; go home"
