// The steps of the player's plan.
import ./orders { Order }

pub type Step = act(Order) | split(Int)

pub fn Step.describe(self) -> Text {
  match self {
    :act(order) => order.describe()
    :split(people) => "split {people}"
  }
}
