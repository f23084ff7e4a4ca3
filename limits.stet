// How narrow and how wide a gap may be.

// No two Ints are this far apart, so it can stand in for a maximum that isn't there.
const beyond_any_width: i128 = 1 << 64

// Both limits are inclusive. A gap with no `max` can be as wide as the track.
pub data Limits { min: Int = 0, max: Int? = none }
  where min >= 0, "a gap's minimum can't be negative",
    min <= (max else min), "a gap's maximum can't be less than its minimum"

// For numbers that a user entered. Returns none if `min` is negative, or `max` is less than `min`.
export fn Limits.checked(min: Int, max: Int? = none) -> Limits? {
  claim (result is none) == (min < 0 or (max is some(most) and most < min))
  claim if result is some(limits) { limits.min == min and limits.max == max }

  if 0 <= min <= (max else min) { Limits { min, max } } else { none }
}

// Widths are i128s, since a track can span every Int.
pub fn Limits.narrowest(self) -> i128 { @min }

pub fn Limits.widest(self) -> i128 {
  if @max is some(most) { most } else { beyond_any_width }
}

pub spec fn Limits.allows(self, width: Int) -> Bool {
  width >= @min and if @max is some(most) { width <= most } else { true }
}
