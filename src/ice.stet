// The season's luck. Each answer depends only on the seed and the question, so what one party does
// can't change the weather that another one gets.
import random
import ./route { Mile, Region }
import ./search { Weather }

pub data Ice { seed: Int }

type Hazard = weather | crevasse | drift | leak

// A number below `sides` that's fixed for each hazard, day and subject.
fn Ice.roll(self, hazard: Hazard, day: Int, subject: Mile, sides: Int) -> Int {
  question = (day * (route.pole + 1) + subject) * Hazard.all.size + Int(hazard)
  var rng = random.stream(@seed, question)
  rng.below(sides)
}

pub fn Ice.weather(self, day: Int, region: Region) -> Weather {
  match @roll(:weather, day, region.start, 10) {
    0 => :blizzard
    1..=3 => :haze
    else => :clear
  }
}

// Whether a sled breaks through on a march that starts from this mile.
pub fn Ice.has_crevasse(self, day: Int, mile: Mile) -> Bool {
  route.region_at(mile) == :glacier and @roll(:crevasse, day, mile, 20) == 0
}

// In yards. Each twenty miles of ice keeps to one speed, from half the usual to half as much again.
pub fn Ice.drift_per_day(self, mile: Mile) -> Int {
  claim 0 <= result <= 75

  if mile == 0 { return 0 }  // The hut is on rock.
  route.region_at(mile).drift * (50 + @roll(:drift, 0, mile / 20, 101)) / 100
}

// Whether a depot with this much fuel loses one ration of it today.
pub fn Ice.has_leak(self, day: Int, mile: Mile, fuel: Int) -> Bool {
  @roll(:leak, day, mile, 500) < fuel
}

test "about one day in ten is a blizzard" {
  blizzards = List
    .filled_by(2000, day => Ice { seed: 1 }.weather(day, :barrier))
    .count(weather => weather == :blizzard)
  expect 160 <= blizzards <= 240
}
