import json { Json }
import ./length { Length, Unit, micron }

// `angle` is the angle between the two flanks of a ridge, in degrees.
pub table Family | label: Str            | unit: Unit   | angle: F64 | is_british: Bool | is_rare: Bool {
  metric_coarse  | "Metric coarse"       | :millimeters | 60.0       | false            | false
  metric_fine    | "Metric fine"         | :millimeters | 60.0       | false            | false
  unc            | "Inch coarse"         | :inches      | 60.0       | false            | false
  unf            | "Inch fine"           | :inches      | 60.0       | false            | false
  bsw            | "Whitworth"           | :inches      | 55.0       | true             | false
  bsf            | "British fine"        | :inches      | 55.0       | true             | false
  ba             | "British Association" | :millimeters | 47.5       | true             | false
  metric_rare    | "Rare metric"         | :millimeters | 60.0       | false            | true
  uns            | "Inch special"        | :inches      | 60.0       | false            | true
  unef           | "Inch extra fine"     | :inches      | 60.0       | false            | true
  cycle          | "Cycle"               | :inches      | 60.0       | false            | true
}

pub Family is Json

// The key starts with the common threads, and the others each have a box to tick.
pub fn Family.is_common(self) -> Bool { not @is_british and not @is_rare }

pub type Ridges = Int where 1 <= it <= 200

// A number of ridges, and the length that they take up. It's kept as a ratio, since a pitch such
// as 1/13 in isn't a whole number of any metric unit.
pub data Pitch { ridges: Ridges, span: Length }
pub Pitch is Json

// The distance from one ridge to the next, rounded down. It sizes a nut's clearance, and is never
// used to compare two pitches.
pub fn Pitch.step(self) -> Int { @span / @ridges }

pub proof fn equal_pitches_have_equal_steps(a: Pitch, b: Pitch) {
  require a.span * b.ridges == b.span * a.ridges
  claim a.step() == b.step()

  prove a.step() * a.ridges * b.ridges <= a.span * b.ridges
}

pub data Thread { key name: Text, family: Family, diameter: Length, pitch: Pitch }
pub Thread is Json

// Two threads of the same size can still differ in the shape of their ridges.
pub fn Thread.is_same_size(self, other: Thread) -> Bool {
  @diameter == other.diameter
    and @pitch.span * other.pitch.ridges == other.pitch.span * @pitch.ridges
}

// `percent` is how much of its pitch a bolt may have lost from its diameter. Wear doesn't move the
// ridges, so it never changes the pitch.
pub table Wear | label: Str      | percent: Int {
  crisp        | "Crisp"         | 0
  used         | "Used"          | 10
  rough        | "Rusty or worn" | 25
}

pub Wear is Json

pub fn Wear.loss(self, step: Int) -> Int { step * @percent / 100 }

// How much thinner than its name a bolt of this pitch may be. Even a new one is made small: the
// first two terms approximate the limits of the ordinary classes of fit, ISO 6g and Unified 2A.
// It rounds only once, so no whole length falls between it and the exact allowance.
pub fn undersize(pitch: Pitch, wear: Wear) -> Int {
  80 * micron + pitch.span * (13 + wear.percent) / (100 * pitch.ridges)
}

pub fn Thread.thinnest(self, wear: Wear) -> Int { @diameter - undersize(@pitch, wear) }
