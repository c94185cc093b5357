// Lays out the chart of threads, with diameter across and pitch up. Both scales are logarithmic, so
// that small screws get as much room as large bolts.
import ../rules/length { micron, millimeter }
import ../rules/reading { Reading, leaf_error, span_error, tool_error }
import ../rules/thread { Pitch, Thread, Wear, undersize }
import ./point { Point }

pub const width = 380.0
pub const height = 240.0

const letter_width = 6.2
const line_height = 13.0
const label_gap = 9.0
const most_labels = 24

data Scale { low: F64, high: F64 }

// `margin` is the factor by which the scale reaches past the lengths, at each end.
fn Scale.around(lengths: [Int], margin: F64) -> Scale {
  (some(least), some(most)) = (lengths.min(), lengths.max()) else panic("there's nothing to chart")
  Scale { low: F64(least) / margin, high: F64(most) * margin }
}

fn Scale.share(self, length: Int) -> F64 { (F64(max(length, 1)) / @low).ln() / (@high / @low).ln() }

fn Scale.shows(self, length: Int) -> Bool { @low <= F64(length) <= @high }

pub type Chart { diameters: Scale, steps: Scale }

pub fn Chart.around(threads: [Thread]) -> Chart {
  Chart {
    diameters: Scale.around(threads.map(thread => Int(thread.diameter)), 1.3),
    steps: Scale.around(threads.map(thread => thread.pitch.step()), 1.35),
  }
}

pub fn Chart.x(self, diameter: Int) -> F64 { width * @diameters.share(diameter) }

pub fn Chart.y(self, step: Int) -> F64 { height * (1.0 - @steps.share(step)) }

pub fn Chart.place(self, thread: Thread) -> Point {
  Point { x: @x(thread.diameter), y: @y(thread.pitch.step()) }
}

pub fn Chart.diameter_ticks(self) -> List<Int> {
  ticks = [2, 3, 4, 5, 6, 7, 8, 10, 12, 16, 20, 24, 30].map(tick => tick * millimeter)
  ticks.filter(tick => @diameters.shows(tick))
}

pub fn Chart.step_ticks(self) -> List<Int> {
  ticks = [300, 400, 500, 750, 1000, 1250, 1500, 2000, 2500, 3000, 4000].map(tick => tick * micron)
  ticks.filter(tick => @steps.shows(tick))
}

// The outline of the region whose threads fit a reading. A nut's trial has no simple one.
pub fn Chart.band(self, reading: Reading, wear: Wear) -> List<Point> {
  match reading {
    :diameter(tool, across) => @diameter_band(across.length, tool_error(tool, across.unit), wear)
    :ridges(tool, count, span) =>
      @step_band(span.length / count, span_error(tool, span.unit) / count)
    :leaf(pitch) => @step_band(pitch.step(), pitch.step() * leaf_error / 1000)
    :trial(_, _) => []
  }
}

fn Chart.step_band(self, step: Int, error: Int) -> List<Point> {
  (top, bottom) = (@y(step + error), @y(step - error))
  [(0.0, top), (width, top), (width, bottom), (0.0, bottom)].map(((x, y)) => Point { x, y })
}

// Its right edge curves, since a coarser thread may be further under its size.
fn Chart.diameter_band(self, across: Int, error: Int, wear: Wear) -> List<Point> {
  left = @x(across - error)
  var outline: List<Point> = [Point { x: left, y: 0.0 }, Point { x: left, y: height }]
  for piece in 0..=24 {
    exact = @steps.low * (@steps.high / @steps.low).pow(F64(piece) / 24.0)
    step = exact.to_int() else panic("a pitch is finite")
    thickest = across + error + undersize(Pitch { ridges: 1, span: step }, wear)
    outline.push(Point { x: @x(thickest), y: @y(step) })
  }

  outline
}

pub data Label { key name: Text, center: Point, is_running: Bool }

fn half_width(name: Str) -> F64 { F64(name.char_count()) * letter_width / 2.0 }

fn Label.touches(self, point: Point, reach: F64) -> Bool {
  (@center.x - point.x).abs() < half_width(@name) + reach
    and (@center.y - point.y).abs() < min(line_height, line_height / 2.0 + reach)
}

// Names as many threads as there's room for, beginning with those in the running.
pub fn Chart.labels(self, threads: [Thread], running: [Thread]) -> List<Label> {
  shown = threads.filter(it => @diameters.shows(it.diameter) and @steps.shows(it.pitch.step()))
  dots = shown.map(thread => @place(thread))
  named = shown.filter(it => shown.size <= most_labels or running.has(it))

  var labels = List<Label>()
  for thread in named.sorted_by(it => (not running.has(it), Int(it.family))) {
    choices = label_choices(thread.name, @place(thread), running.has(thread))
    if choices.first_where(it => has_room(it, dots, labels)) is some(label) { labels.push(label) }
  }

  labels
}

// A label can go to the right of its dot, to the left, above or below.
fn label_choices(name: Str, dot: Point, is_running: Bool) -> List<Label> {
  aside = half_width(name) + label_gap
  [(aside, 0.0), (-aside, 0.0), (0.0, -line_height), (0.0, line_height)].map(((right, down)) => {
    Label { name, center: Point { x: dot.x + right, y: dot.y + down }, is_running }
  })
}

fn has_room(label: Label, dots: [Point], others: [Label]) -> Bool {
  half_width(label.name) <= label.center.x <= width - half_width(label.name)
    and not dots.any(dot => label.touches(dot, 6.0))
    and not others.any(other => label.touches(other.center, half_width(other.name)))
}
