// The moves of expeditions that are played at random. Few places and names are used, so that
// parties and depots often coincide.
import ./crew { Diet, Name }
import ./expedition { Expedition }
import ./orders { Order }
import ./route { Mile }
import ./steps { Step }
import ./supplies { Supplies }

pub type Stage = Int where 0 <= it <= 5
pub type Few = Int where 1 <= it <= 8
pub type BarrierMile = Int where 1 <= it <= 119
pub type Helper = Name where it is :aldous | :brandt | :corrie
pub data Parcel { days: Stage, fuel: Stage, flags: Bool }

// The stages of one expedition are 28 miles apart. The last in the south is the Pole.
pub table Ground | first_stage: Mile {
  north          | 0
  middle         | 90
  south          | 180
}

pub fn Ground.mile(self, stage: Stage) -> Mile { @first_stage + 28 * stage }

// Marches on through any news.
pub fn trek(edit trip: Expedition, to: Mile) {
  while trip.leader().status == :out and trip.leader().mile != to { trip.act(:march(to)) }
}

// Random moves would seldom get far, so an expedition on the farther grounds is led there first.
pub fn Ground.expedition(self, seed: Int) -> Expedition {
  var trip = Expedition.new(seed)
  if self == :north { return trip }
  trek(edit trip, @mile(1))
  trip.act(:bury(Supplies { food: 20, fuel: 5, flags: 2 }))
  trek(edit trip, @mile(3))
  trip
}

// An order, a move of the player's and a step of a plan, as they're drawn at random.
pub type Task =
  | march(Stage)
  | wait(Few)
  | bury(Parcel)
  | dig_up(Parcel)
  | fill_sleds
  | rations(Diet)

pub type Move =
  | act(Task)
  | trek(Stage)
  | home
  | search
  | split(Few, List<Task>)
  | split_with(Few, Parcel)
  | tell(Helper, List<Task>)
  | give(Helper, Parcel)
  | get(Helper, Parcel)
  | join(Helper)

pub fn Parcel.goods(self) -> Supplies {
  Supplies { food: 1 + 15 * @days, fuel: 4 * @fuel, flags: if @flags { 1 } else { 0 } }
}

pub fn Task.order(self, ground: Ground) -> Order {
  match self {
    :march(stage) => :march(ground.mile(stage))
    :wait(days) => :wait(days)
    :bury(parcel) => :bury(parcel.goods())
    :dig_up(parcel) => :dig_up(parcel.goods())
    :fill_sleds => :fill_sleds
    :rations(diet) => :rations(diet)
  }
}

pub type Intent = act(Task) | split(Few) | split_with(Few, Parcel)

pub fn Intent.step(self, ground: Ground) -> Step {
  match self {
    :act(task) => :act(task.order(ground))
    :split(people) => :split(people, none)
    :split_with(people, parcel) => :split(people, parcel.goods())
  }
}

// A move may be refused, which is a failure here.
pub fn Ground.make(self, edit trip: Expedition, move: Move) {
  match move {
    :act(task) => trip.act(task.order(self))
    :trek(stage) => trek(edit trip, @mile(stage))
    :home => trip.go_home()
    :search => trip.search(2)
    :split(people, tasks) => {
      name = trip.split(people)
      trip.tell(name, tasks.map(task => task.order(self)))
    }
    :split_with(people, parcel) => _ = trip.split(people, parcel.goods())
    :tell(name, tasks) => trip.tell(name, tasks.map(task => task.order(self)))
    :give(name, parcel) => trip.give(name, parcel.goods())
    :get(name, parcel) => trip.get(name, parcel.goods())
    :join(name) => trip.join(name)
  }
}

// The expedition after all the moves that aren't refused, or as far as the leader's journey lasts.
pub fn Ground.play(self, seed: Int, moves: [Move]) -> Expedition {
  var trip = @expedition(seed)
  for move in moves {
    if trip.leader().status != :out { break }
    @make(edit trip, move) catch _ {}
  }

  trip
}
