// Lengths, all in whichever unit the official measures in.
import ./problems { Mistake }

pub type Number = Decimal(6)

// What the official enters. The limits are only there so that every Distance fits in 128 bits.
pub type Coordinate = Number where -1_000_000 <= it <= 1_000_000
pub type Length = Coordinate where it >= 0

// From the pin to a stone's center, counted in the thirtieth decimal. A triangulated distance
// is usually irrational, and this puts its rounding far below anything that decides a rank or is
// printed.
pub data Distance { units: i128 }
  where 0 <= units <= 4_000_000_000_000_000_000_000_000_000_000_000_000

Distance is Ordered

pub const distance_decimals = 30
pub const distance_units_per_length_unit: i128 = 1_000_000_000_000_000_000_000_000

// Counts in a Distance's last decimal, for claims.
pub spec fn distance_units(number: Coordinate) -> Int {
  number.units * 1_000_000_000_000_000_000_000_000
}

pub fn as_distance(length: Length) -> Distance {
  claim result.units == distance_units(length)

  Distance { units: i128(length.units) * distance_units_per_length_unit }
}

expect as_distance(14.2).units == 14_200_000_000_000_000_000_000_000_000_000
expect as_distance(0.000001).units == 1_000_000_000_000_000_000_000_000

pub fn number_text(number: Number) -> Text { number.text().without_trailing_zeros() }

// Rounds up, so that a center just beyond the radius doesn't seem to be on it. Six decimals are
// exact for a stone that was measured from the pin.
pub fn rough_text(distance: Distance, decimals: Int = 4) -> Text {
  units = distance.units.div_round(distance_units_per_length_unit, :ceiling) else never
  rounded =
    Number.units(Int(units)).round(decimals, :ceiling) else panic("a Distance has room to round up")
  number_text(rounded)
}

pub fn read_coordinate(text: Str) -> Coordinate {
  number = Number.read(text) else fail not_a_number(text, "-1000000")
  Coordinate.of(number) else fail not_a_number(text, "-1000000")
}

pub fn read_length(text: Str) -> Length {
  number = Number.read(text) else fail not_a_number(text, "0")
  Length.of(number) else fail not_a_number(text, "0")
}

fn not_a_number(text: Str, lowest: Str) -> Mistake {
  Mistake { message: "'{text}' isn't a number from {lowest} to 1000000 with at most 6 decimals" }
}

expect read_coordinate("-61.5") == -61.5
expect read_length("1000000") == 1_000_000
expect read_length(each("", "-1", "1,5", "0.0000001", "1000000.1", "NaN")) fails Mistake { .. }
expect read_coordinate(each("", "x", "-1000000.1", "1000000.1")) fails Mistake { .. }
