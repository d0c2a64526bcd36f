// Turns any number that a cabinet sends into a Level.
import json
import ./climate { Level }

// Returns the nearest tenth, with halves away from zero, or the nearer end of the scale.
pub fn nearest_level(number: json.Number) -> Level {
  size = nearest_tenths(number.source.trim_prefix("-"))
  Level.units(if number.source.starts_with("-") { -size } else { size })
}

fn nearest_tenths(unsigned: Str) -> Int {
  // Only a number that's too large has no float.
  roughly = unsigned.to_float() else F64.infinity()
  if roughly >= 100 { return 1000 }
  if roughly < 0.01 { return 0 }

  // The digits decide the rest, since a float would take 0.14999999999999999 for a half.
  lowered = unsigned.lower_ascii()
  (mantissa, exponent) = lowered.cut('e')
  (whole, fraction) = mantissa.cut('.')
  shift = (exponent else "0").to_int() else panic("a number of this size has a small exponent")
  count = whole.size + shift + 2
  digits = "0{whole}{fraction else ""}".pad_end(count + 1, '0')
  hundredths = digits[..count + 1].to_int() else panic("the number is below 100")
  (hundredths + 5) / 10
}
