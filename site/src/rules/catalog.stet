// The threads that the key knows, from 1.5 mm to 30 mm across.
import ./length { Length, Measure, Unit, inch, micron }
import ./thread { Family, Pitch, Ridges, Thread }

// Each row has a diameter, its coarse pitch and then its fine ones, in millimeters.
const metric_sizes: List<Text> = [
  "1.6 0.35", "2 0.4", "2.5 0.45", "3 0.5 0.35", "3.5 0.6", "4 0.7 0.5", "5 0.8 0.5", "6 1 0.75",
  "7 1", "8 1.25 1 0.75", "10 1.5 1.25 1", "12 1.75 1.5 1.25 1", "14 2 1.5 1.25", "16 2 1.5",
  "18 2.5 2 1.5", "20 2.5 2 1.5", "22 2.5 2 1.5", "24 3 2 1.5", "27 3 2", "30 3.5 2",
]

// Each row has a screw's number, and its threads per inch in UNC and UNF.
const numbered_sizes: List<(Int, Ridges?, Ridges?)> = [
  (0, none, 80), (1, 64, 72), (2, 56, 64), (3, 48, 56), (4, 40, 48), (5, 40, 44), (6, 32, 40),
  (8, 32, 36), (10, 24, 32), (12, 24, 28),
]

// Each row has a diameter in inches, and its threads per inch in UNC, UNF, BSW and BSF.
const fractional_sizes: List<(Text, Ridges?, Ridges?, Ridges?, Ridges?)> = [
  ("1/8", none, none, 40, none),
  ("5/32", none, none, 32, none),
  ("3/16", none, none, 24, 32),
  ("7/32", none, none, none, 28),
  ("1/4", 20, 28, 20, 26),
  ("5/16", 18, 24, 18, 22),
  ("3/8", 16, 24, 16, 20),
  ("7/16", 14, 20, 14, 18),
  ("1/2", 13, 20, 12, 16),
  ("9/16", 12, 18, 12, 16),
  ("5/8", 11, 18, 11, 14),
  ("3/4", 10, 16, 10, 12),
  ("7/8", 9, 14, 9, 11),
  ("1", 8, 12, 8, 10),
  ("1 1/8", 7, 12, 7, 9),
]

// Each row has a BA number, and its diameter and pitch in microns.
const ba_sizes: List<(Int, Int, Int)> = [
  (0, 6000, 1000), (1, 5300, 900), (2, 4700, 810), (3, 4100, 730), (4, 3600, 660), (5, 3200, 590),
  (6, 2800, 530), (7, 2500, 480), (8, 2200, 430), (10, 1700, 350),
]

// Each row has a diameter and a pitch, in millimeters.
const rare_metric_sizes: List<(Text, Text)> = [
  ("3", "0.6"), ("4", "0.75"), ("5", "0.9"), ("7", "0.75"), ("9", "1.25"), ("9", "1"),
  ("11", "1.5"), ("11", "1.25"),
]

// Each row has a diameter in inches, and its series and threads per inch.
const rare_inch_sizes: List<(Text, Family, Ridges)> = [
  ("1/4", :uns, 24), ("1", :uns, 14), ("1/4", :unef, 32), ("5/16", :cycle, 26), ("3/8", :cycle, 26),
  ("9/16", :cycle, 20),
]

// They're in order of diameter, and then from coarse to fine.
pub const all: List<Thread> = (
  metric() + numbered() + fractional() + british_association() + rare()
).sorted_by(thread => (thread.diameter, -thread.pitch.step()))

pub fn named(name: Str) -> Thread? { all.first_where(thread => thread.name == name) }

// The leaves of a pitch gauge: the metric ones, and then the inch ones.
pub const leaves: List<Pitch> = gauge_leaves()

fn gauge_leaves() -> List<Pitch> {
  var pitches = List<Pitch>()
  for thread in all {
    if not pitches.has(thread.pitch) { pitches.push(thread.pitch) }
  }

  pitches.sorted_by(pitch => (pitch.span, pitch.ridges))
}

fn metric() -> List<Thread> {
  var found = List<Thread>()
  for row in metric_sizes {
    numbers = row.words().list()
    for position, step in numbers[1..] {
      family = if position == 0 { Family.metric_coarse } else { :metric_fine }
      found.push(metric_thread(numbers[0], step, family))
    }
  }

  found
}

fn metric_thread(size: Str, step: Str, family: Family) -> Thread {
  Thread {
    name: "M{size} × {step}",
    family,
    diameter: exactly(size, :millimeters),
    pitch: Pitch { ridges: 1, span: exactly(step, :millimeters) },
  }
}

fn numbered() -> List<Thread> {
  numbered_sizes.flat_map(((number, unc, unf)) => {
    // A number 0 is 0.060 in across, and each number adds 0.013 in.
    inch_threads("#{number}", (60 + 13 * number) * inch / 1000, [(:unc, unc), (:unf, unf)])
  })
}

fn fractional() -> List<Thread> {
  fractional_sizes.flat_map(((size, unc, unf, bsw, bsf)) => {
    inch_threads(size, exactly(size, :inches), [(:unc, unc), (:unf, unf), (:bsw, bsw), (:bsf, bsf)])
  })
}

fn inch_threads(size: Str, diameter: Length, series: [(Family, Ridges?)]) -> List<Thread> {
  series.filter_map(((family, per_inch)) => {
    ridges = try per_inch
    name = "{size}-{ridges} {if family == :cycle { "Cycle" } else { family.name.upper_ascii() }}"
    Thread { name, family, diameter, pitch: Pitch { ridges, span: inch } }
  })
}

fn british_association() -> List<Thread> {
  ba_sizes.map(((number, diameter, step)) => Thread {
    name: "{number} BA",
    family: :ba,
    diameter: diameter * micron,
    pitch: Pitch { ridges: 1, span: step * micron },
  })
}

fn rare() -> List<Thread> {
  rare_metric_sizes.map(((size, step)) => metric_thread(size, step, :metric_rare))
    + rare_inch_sizes.flat_map(((size, family, per_inch)) => {
      inch_threads(size, exactly(size, :inches), [(family, per_inch)])
    })
}

fn exactly(text: Str, unit: Unit) -> Length {
  Measure.read(text, unit)?.length else panic("a size in the catalog can't be read")
}
