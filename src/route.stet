// The way to the Pole, as every party knows it before setting out.

pub const pole = 320

// A distance from the hut along the trail.
pub type Mile = Int where 0 <= it <= pole

// The ship sails after this day.
pub const last_day = 90

// Paces are in miles a day, and the usual drift of the ice is in yards a day.
pub table Region | title: Str    | start: Mile | heavy_pace: Int | light_pace: Int | drift: Int {
  barrier        | "the Barrier" | 0           | 12              | 15              | 20
  glacier        | "the Glacier" | 120         | 8               | 11              | 50
  plateau        | "the Plateau" | 200         | 10              | 13              | 10
}

pub fn region_at(mile: Mile) -> Region {
  if mile >= Region.plateau.start { return :plateau }
  if mile >= Region.glacier.start { :glacier } else { :barrier }
}

// The ground that a march begins on. At a border, that depends on which way it goes.
pub fn region_ahead(from: Mile, to: Mile) -> Region {
  region_at(if to < from { from - 1 } else { from })
}

// In yards. The hut is on rock.
pub fn usual_drift(mile: Mile, days: Int) -> Int {
  if mile == 0 { 0 } else { days * region_at(mile).drift }
}

// Where a march of at most `miles` ends.
pub fn advance(from: Mile, to: Mile, miles: Size) -> Mile {
  claim min(from, to) <= result <= max(from, to)
  claim (result - from).abs() == min(miles, (to - from).abs())

  if to < from { max(to, from - miles) } else { min(to, from + miles) }
}

pub fn is_between(mile: Mile, a: Mile, b: Mile) -> Bool { min(a, b) < mile < max(a, b) }

pub fn place_name(mile: Mile) -> Text {
  if mile == 0 { "the hut" } else if mile == pole { "the Pole" } else { "mile {mile}" }
}

expect region_at(119) == :barrier and region_at(120) == :glacier and region_at(pole) == :plateau
expect region_ahead(120, 0) == :barrier and region_ahead(120, pole) == :glacier
