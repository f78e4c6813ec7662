// Power and energy, and the rounding that turns one into the other.

// The upper limits are far beyond any house. They only keep the arithmetic within 64 bits.
pub type Watts = Int where 0 <= it <= 1_000_000_000
pub type WattHours = Int where 0 <= it <= 1_000_000_000
pub type Minutes = Int where 1 <= it <= 1440

// The energy that a load uses. It rounds up, so that the battery never has less than was planned.
pub fn energy_used(watts: Int, minutes: Minutes) -> Int {
  claim 0 <= result * 60 - watts * minutes < 60

  (watts * minutes).ceil_div(60)
}

// The energy that a power limit lets through. It rounds down, so that the limit is never passed.
pub fn energy_allowed(watts: Watts, minutes: Minutes) -> Int {
  claim 0 <= watts * minutes - result * 60 < 60

  watts * minutes / 60
}

expect energy_used(100, 30) == 50 and energy_allowed(100, 30) == 50
expect energy_used(100, 5) == 9 and energy_allowed(100, 5) == 8
