// The readings that a person can take, and which threads each one fits.
import json { Json }
import ./length { Measure, Unit, inch, micron }
import ./nut { Outcome, Pairing }
import ./thread { Pitch, Ridges, Thread, Wear }

// They go from the coarsest to the finest.
pub type Tool = ruler | calipers | micrometer
pub Tool is Json

// How far a tool may be out, either way. A ruler is read to half of a millimeter or a sixteenth.
pub table tool_error(tool: Tool, unit: Unit) -> Int {
  :ruler      | :millimeters => 500 * micron
  :ruler      | :inches      => inch / 32
  :calipers   | :millimeters => 50 * micron
  :calipers   | :inches      => inch / 500
  :micrometer | :millimeters => 10 * micron
  :micrometer | :inches      => inch / 2000
}

// Ridges are lined up by eye, however fine the tool is.
pub fn span_error(tool: Tool, unit: Unit) -> Int { max(tool_error(tool, unit), 200 * micron) }

// A pitch gauge's leaf seems to seat on any pitch that's within this many thousandths of its own.
pub const leaf_error = 25

pub type Reading =
  | diameter(tool: Tool, across: Measure)
  | ridges(tool: Tool, count: Ridges, span: Measure)
  | leaf(pitch: Pitch)
  | trial(nut: Thread, outcome: Outcome)

pub Reading is Json

pub fn Reading.fits(self, thread: Thread, wear: Wear) -> Bool {
  pitch = thread.pitch

  match self {
    :diameter(tool, across) => {
      error = tool_error(tool, across.unit)
      thread.thinnest(wear) - error <= across.length <= thread.diameter + error
    }
    // Pitches are ratios, so they're compared by cross-multiplying, and nothing is rounded.
    :ridges(tool, count, span) => {
      miss = count * pitch.span - span.length * pitch.ridges
      miss.abs() <= span_error(tool, span.unit) * pitch.ridges
    }
    :leaf(leaf) => {
      miss = pitch.span * leaf.ridges - leaf.span * pitch.ridges
      miss.abs() * 1000 <= leaf_error * leaf.span * pitch.ridges
    }
    :trial(nut, outcome) => Pairing { nut, bolt: thread, wear }.allows(outcome)
  }
}

// However far within its allowance a bolt has worn, a diameter that's read within the tool's error
// never rules out its thread.
pub proof fn honest_diameter_fits(
  thread: Thread,
  wear: Wear,
  actual: Int,
  tool: Tool,
  across: Measure,
) {
  require thread.thinnest(wear) <= actual <= thread.diameter
  require (across.length - actual).abs() <= tool_error(tool, across.unit)
  claim Reading.diameter(tool, across).fits(thread, wear)
}

// And a diameter only fits if some bolt of that thread could have given it.
pub proof fn fitting_diameter_is_honest(thread: Thread, wear: Wear, tool: Tool, across: Measure) {
  require Reading.diameter(tool, across).fits(thread, wear)

  spec actual = min(max(across.length, thread.thinnest(wear)), thread.diameter)
  claim thread.thinnest(wear) <= actual <= thread.diameter
  claim (across.length - actual).abs() <= tool_error(tool, across.unit)
}

// Where the counted ridges take up exactly `actual`, the reading fits just when it's within the
// tool's error of that, whatever the wear.
pub proof fn count_fits_within_error(
  thread: Thread,
  wear: Wear,
  count: Ridges,
  actual: Int,
  tool: Tool,
  span: Measure,
) {
  require actual * thread.pitch.ridges == count * thread.pitch.span

  spec is_honest = (span.length - actual).abs() <= span_error(tool, span.unit)
  claim Reading.ridges(tool, count, span).fits(thread, wear) == is_honest
}
