// The readings that a person can take, and which threads each one fits.
import json { Json }
import ./length { Length, Measure, Unit, inch, micron }
import ./nut { Outcome, Pairing, rust_keeps_a_trial }
import ./thread { Pitch, Ridges, Thread, Wear }

// They go from the coarsest to the finest.
pub type Tool = ruler | calipers | micrometer
pub Tool is Json

// How far a tool may be out, either way. A ruler is read to half of a millimeter or a sixteenth.
pub table tool_error(tool: Tool, unit: Unit) -> Int {
  :ruler      | :millimeters => 500 * micron
  :ruler      | :inches      => inch / 32
  :calipers   | :millimeters => 50 * micron
  :calipers   | :inches      => inch / 500
  :micrometer | :millimeters => 10 * micron
  :micrometer | :inches      => inch / 2000
}

// Ridges are lined up by eye, however fine the tool is.
pub fn span_error(tool: Tool, unit: Unit) -> Int { max(tool_error(tool, unit), 200 * micron) }

// A count helps to confirm a size only if its error is at most a tenth of its distance.
pub fn shortest_span(tool: Tool, unit: Unit) -> Length { 10 * span_error(tool, unit) }

// A pitch gauge's leaf seems to seat on any pitch that's within this many thousandths of its own.
pub const leaf_error = 25

pub type Reading =
  | diameter(tool: Tool, across: Measure)
  | ridges(tool: Tool, count: Ridges, span: Measure)
  | leaf(pitch: Pitch)
  | trial(nut: Thread, outcome: Outcome)

pub Reading is Json

pub fn Reading.fits(self, thread: Thread, wear: Wear) -> Bool {
  pitch = thread.pitch

  match self {
    :diameter(tool, across) => {
      error = tool_error(tool, across.unit)
      thread.thinnest(wear) - error <= across.length <= thread.diameter + error
    }
    // Pitches are ratios, so they're compared by cross-multiplying, and nothing is rounded.
    :ridges(tool, count, span) => {
      miss = count * pitch.span - span.length * pitch.ridges
      miss.abs() <= span_error(tool, span.unit) * pitch.ridges
    }
    :leaf(leaf) => {
      miss = pitch.span * leaf.ridges - leaf.span * pitch.ridges
      miss.abs() * 1000 <= leaf_error * leaf.span * pitch.ridges
    }
    :trial(nut, outcome) => Pairing { nut, bolt: thread, wear }.allows(outcome)
  }
}

// The nut, if this is a trial in which it bound or wouldn't start.
pub fn Reading.stopped_nut(self) -> Thread? {
  if self is :trial(nut, :binds(_) | :wont_start) { nut } else { none }
}

pub fn Reading.stops_size_of(self, thread: Thread) -> Bool {
  @stopped_nut() is some(nut) and nut.is_same_size(thread)
}

// The proofs below use README.md's figures, written out again so that a slip in the code's own
// can't pass. A millimeter is 10,000,000 units, and an inch is 254,000,000.
pub spec fn stated_error(tool: Tool, unit: Unit) -> Int {
  match tool {
    :ruler => if unit == :inches { 254_000_000 / 32 } else { 5_000_000 }
    :calipers => if unit == :inches { 2 * 254_000 } else { 500_000 }
    :micrometer => if unit == :inches { 5 * 25_400 } else { 100_000 }
  }
}

// Whether a bolt of this thread may be `actual` across: never over its size, and under it by at
// most 0.08 mm and a share of its pitch, with nothing rounded.
spec fn may_measure(thread: Thread, wear: Wear, actual: Int) -> Bool {
  percent = match wear {
    :crisp => 13
    :used => 23
    :rough => 38
  }

  shortfall = thread.diameter - actual
  0 <= shortfall
    and (shortfall - 800_000) * 100 * thread.pitch.ridges <= percent * thread.pitch.span
}

// However far within its allowance a bolt has worn, a diameter that's read within the tool's error
// never rules out its thread.
pub proof fn honest_diameter_fits(
  thread: Thread,
  wear: Wear,
  actual: Int,
  tool: Tool,
  across: Measure,
) {
  require may_measure(thread, wear, actual)
  require (across.length - actual).abs() <= stated_error(tool, across.unit)
  claim Reading.diameter(tool, across).fits(thread, wear)
}

// And a diameter only fits if some bolt of that thread could have given it.
pub proof fn fitting_diameter_is_honest(thread: Thread, wear: Wear, tool: Tool, across: Measure) {
  require Reading.diameter(tool, across).fits(thread, wear)

  spec actual = min(max(across.length, thread.thinnest(wear)), thread.diameter)
  claim may_measure(thread, wear, actual)
  claim (across.length - actual).abs() <= stated_error(tool, across.unit)
}

// Where the counted ridges take up exactly `top / bottom`, which needn't be whole, the reading fits
// just when it's within the tool's error of that, whatever the wear.
pub proof fn count_fits_within_error(
  thread: Thread,
  wear: Wear,
  count: Ridges,
  top: Int,
  bottom: Int,
  tool: Tool,
  span: Measure,
) {
  require bottom > 0 and top * thread.pitch.ridges == count * thread.pitch.span * bottom

  spec error = if tool == :ruler { stated_error(tool, span.unit) } else { 2_000_000 }
  spec is_honest = (span.length - error) * bottom <= top <= (span.length + error) * bottom
  claim Reading.ridges(tool, count, span).fits(thread, wear) == is_honest

  compare_ratios(span.length - error, top, bottom, count * thread.pitch.span, thread.pitch.ridges)
  compare_ratios(span.length + error, top, bottom, count * thread.pitch.span, thread.pitch.ridges)
}

// A length compares the same way with two ratios that are equal.
proof fn compare_ratios(length: Int, top: Int, bottom: Int, other_top: Int, other_bottom: Int) {
  require bottom > 0 and other_bottom > 0 and top * other_bottom == other_top * bottom
  claim (length * bottom <= top) == (length * other_bottom <= other_top)
  claim (length * bottom >= top) == (length * other_bottom >= other_top)
}

// A leaf fits just when the thread's pitch is from 97.5% to 102.5% of its own, whatever the wear.
pub proof fn leaf_fits_within_error(thread: Thread, wear: Wear, leaf: Pitch) {
  // These are the two pitches, over one denominator.
  spec actual = thread.pitch.span * leaf.ridges
  spec marked = leaf.span * thread.pitch.ridges
  claim Reading.leaf(leaf).fits(thread, wear) == (975 * marked <= 1000 * actual <= 1025 * marked)
}

// Whoever has the right leaf in hand never loses their thread by it.
pub proof fn own_leaf_fits(thread: Thread, wear: Wear) {
  claim Reading.leaf(thread.pitch).fits(thread, wear)
}

// A reading that fits a thread at any wear still fits it if the ridges are rusty.
pub proof fn rust_keeps_what_fits(reading: Reading, thread: Thread, wear: Wear) {
  claim if reading.fits(thread, wear) { reading.fits(thread, :rough) }

  if reading is :trial(nut, outcome) { rust_keeps_a_trial(nut, thread, wear, outcome) }
}
