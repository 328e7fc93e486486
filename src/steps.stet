// The steps of the player's plan, which are also commands by themselves.
import ./orders { Order }
import ./route { Mile }
import ./supplies { Supplies }

pub type Step =
  | act(Order)             // The leader can do whatever another party can be told to.
  | split(Int, Supplies?)  // With these goods, or else with the usual share.

pub fn Step.describe(self) -> Text {
  match self {
    :act(order) => order.describe()
    :split(people, none) => "split {people}"
    :split(people, some(goods)) => "split {people} with {goods.describe()}"
  }
}

// What's still to do of a step that has taken so many days, and has left the leader at this mile.
pub fn Step.remainder(self, days_spent: Int, mile: Mile) -> Step? {
  match self {
    :act(:march(to)) if to != mile => self
    :act(:wait(days)) if days > days_spent => :act(:wait(days - days_spent))
    else => none
  }
}
