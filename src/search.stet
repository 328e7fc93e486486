// How far from its recorded position a depot can be found. Distances are in yards.
import ./supplies { Count }

pub const cairn_sight = 250
pub const flag_sight = 350
pub const sweep_per_day = 500

pub table Weather | sight_divisor: Int {
  clear           | 1
  haze            | 2
  blizzard        | 4
}

pub fn is_found(drift: Int, flags: Count, weather: Weather, days_searched: Count) -> Bool {
  sight = (cairn_sight + flags * flag_sight) / weather.sight_divisor
  drift <= sight + days_searched * sweep_per_day
}

// These two are about the formula, for any drift and weather, so they also cover the sightings that
// estimates and rehearsals expect. The claims on `can_find`, in depots.stet, cover only real
// depots, but add that the formula is given the true drift, flags and weather.
pub proof fn flags_never_hurt(drift: Int, few: Count, many: Count, weather: Weather, days: Count) {
  require few <= many

  claim if is_found(drift, few, weather, days) { is_found(drift, many, weather, days) }
}

pub proof fn long_search_succeeds(drift: Int, flags: Count, weather: Weather, days: Count) {
  require days * sweep_per_day >= drift

  claim is_found(drift, flags, weather, days)
}

expect is_found(950, 2, :clear, 0) and not is_found(951, 2, :clear, 0)
expect not is_found(950, 2, :haze, 0) and is_found(950, 2, :haze, 1)
expect not is_found(950, 0, :clear, 1) and is_found(950, 0, :clear, 2)
