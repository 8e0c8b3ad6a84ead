// Lengths are exact to the centimetre, as a crew's list is, so adding up pipe never drifts.
pub type Metres = Decimal(2)

// No well comes near this. Refusing anything longer keeps every sum of lengths from overflowing.
pub const longest: Metres = 100_000

pub type Distance = Metres where 0 <= it <= longest, "must be from 0 to 100000"
pub type Height = Metres where -longest <= it <= longest, "must be within 100000 of 0"
pub type PipeLength = Metres where 0 < it <= longest

// Rounds to the centimetre. Returns none for a number that can't be a length on a rig.
pub fn to_metres(number: F64) -> Metres? {
  length = try Metres.from_float(number, :half_even)
  if -longest <= length <= longest { length } else { none }
}

pub fn apart(a: Metres, b: Metres) -> Metres { max(a, b) - min(a, b) }

expect to_metres(9.6149) == 9.61
expect to_metres(-0.3) == -0.3
expect to_metres(1e30) is none
expect apart(2, 3.5) == 1.5
