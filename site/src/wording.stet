// How the rules' values are put into words.
import ./rules/length { Unit, decimal, in_unit, inch }
import ./rules/thread { Pitch }

pub fn rounded(length: Int, unit: Unit) -> Text {
  "{decimal(in_unit(length, unit), if unit == :inches { 4 } else { 3 })} {unit.symbol}"
}

pub fn per_inch(pitch: Pitch) -> F64 { F64(pitch.ridges * inch) / F64(pitch.span) }

pub fn pitch_text(pitch: Pitch) -> Text {
  if pitch.span == inch { "{pitch.ridges} per inch" } else { rounded(pitch.step(), :millimeters) }
}
