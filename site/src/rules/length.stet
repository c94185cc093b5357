// Lengths are whole numbers of ten-millionths of a millimeter. That's fine enough to hold both
// 0.000001 in and 1/128 in exactly, so inch and metric sizes are compared with no rounding.
import json { Json }

pub const millimeter = 10_000_000
pub const micron = millimeter / 1000
pub const inch = 254_000_000

// Nothing on a workbench measures more than a meter.
pub type Length = Int where 1 <= it <= 1000 * millimeter

pub table Unit | size: Length | symbol: Str {
  millimeters  | millimeter   | "mm"
  inches       | inch         | "in"
}

pub Unit is Json

// A length, and the unit that it was read in.
pub data Measure { length: Length, unit: Unit }
pub Measure is Json

// Returns none for a fraction that's out of range, or that would have to be rounded.
pub fn from_fraction(top: u32, bottom: u32, unit: Unit) -> Length? {
  // An inch is exactly 25.4 mm.
  claim if result is some(length) {
    match unit {
      :millimeters => length * bottom == top * millimeter
      :inches => 10 * length * bottom == 254 * top * millimeter
    }
  }

  claim every length: Length {
    if bottom > 0 and length * bottom == top * unit.size { result == length }
  }

  scaled = Int(top) * unit.size
  if bottom == 0 or scaled % bottom != 0 { return none }
  Length.of(scaled / bottom)
}

// Reads "7.85", "7,85", ".309", "5/16" or "1 1/4". A unit that's typed after the number overrides
// `usual_unit`.
pub fn Measure.read(text: Str, usual_unit: Unit) -> Measure? {
  lowered = text.lower_ascii()
  (number, unit) = split_unit(lowered.trim(), usual_unit)
  (top, bottom) = try if number.has('/') { read_fraction(number) } else { read_decimal(number) }
  Measure { length: try from_fraction(try u32.of(top), try u32.of(bottom), unit), unit }
}

fn split_unit(text: Str, usual_unit: Unit) -> (Str, Unit) {
  if text.strip_suffix("mm") is some(number) { return (number.trim(), :millimeters) }
  for suffix in ["inches", "inch", "in", "\"", "”", "\u{2033}"] {
    if text.strip_suffix(suffix) is some(number) { return (number.trim(), :inches) }
  }

  (text, usual_unit)
}

fn read_decimal(text: Str) -> (Int, Int)? {
  dotted = text.replace(",", ".")
  (whole, after_point) = dotted.cut('.')
  decimals = after_point else ""
  (try read_digits("{whole}{decimals}"), 10.pow(decimals.size))
}

fn read_fraction(text: Str) -> (Int, Int)? {
  spaced = text.replace("-", " ")
  (before, some(after)) = spaced.cut('/') else return none
  bottom = try read_digits(after)
  (whole, some(top)) = before.cut(' ') else return (try read_digits(before), bottom)
  ((try read_digits(whole)) * bottom + (try read_digits(top.trim())), bottom)
}

// Nine digits are more than any tool shows, and two such numbers multiply without overflow.
fn read_digits(text: Str) -> Int? {
  if text.size > 9 { return none }
  text.parse_digits(10)
}

// This rounds, so it's only for showing and drawing.
pub fn in_unit(length: Int, unit: Unit) -> F64 { F64(length) / F64(unit.size) }

// Writes a number with at most this many decimal places, and no zeros at the end.
pub fn decimal(number: F64, places: Int) -> Text {
  require 1 <= places <= 7

  var text = number.to_fixed(places)
  while text.ends_with("0") { text.truncate(text.size - 1) }
  text.strip_suffix(".") else text
}

// Writes a length in inches as a ruler would, such as "1 1/4", if it's a whole number of 64ths.
pub fn inch_fraction(length: Length) -> Text? {
  bottom = try [1, 2, 4, 8, 16, 32, 64].first_where(parts => length * parts % inch == 0)
  (whole, top) = (length / inch, length % inch * bottom / inch)
  if top == 0 { return "{whole}" }
  if whole == 0 { "{top}/{bottom}" } else { "{whole} {top}/{bottom}" }
}

pub fn Measure.text(self) -> Text {
  if @unit == :inches and inch_fraction(@length) is some(fraction) { return "{fraction} in" }
  "{decimal(in_unit(@length, @unit), 7)} {@unit.symbol}"
}
