// Lengths, all in whichever unit the official measures in.

pub type Number = Decimal(6)

// What the official enters. The limits are only there so that every Distance fits in 64 bits.
pub type Coordinate = Number where -1_000_000 <= it <= 1_000_000
pub type Length = Coordinate where it >= 0

// From the pin to a stone's center. It has twice a Length's places, for triangulated stones.
pub type Distance = Decimal(12) where 0 <= it <= 4_000_000

pub const distance_units_per_length_unit = 1_000_000

pub fn as_distance(length: Length) -> Distance {
  Distance.units(length.units * distance_units_per_length_unit)
}

expect as_distance(14.2) == 14.2
expect as_distance(0.000001) == 0.000001
