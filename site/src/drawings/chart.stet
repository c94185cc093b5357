// Lays out the chart of threads, with diameter across and pitch up. Both scales are logarithmic, so
// that small screws get as much room as large bolts.
import ../rules/length { micron, millimeter }
import ../rules/reading { Reading, leaf_error, span_error, tool_error }
import ../rules/thread { Pitch, Thread, Wear, undersize }
import ./point { Point }

pub const width = 380.0
const usual_height = 240.0

// Text is this large in the chart's own units, unless that would be too few pixels on the screen.
// It has to have 11, and the rest is in case the chart is narrower than was thought.
const usual_text_size = 10.5
const least_text_pixels = 11.75

// These are multiples of the text's size. The margins hold the ticks and the titles of the axes.
const letter_width = 0.59
const line_height = 1.24
const left_margin = 4.4
const bottom_margin = 3.2
const bare_margin = 0.7

const dot_reach = 6.0
const label_gap = 9.0
const most_labels = 24

data Scale { low: F64, high: F64 }

// `margin` is the factor by which the scale reaches past the lengths, at each end.
fn Scale.around(lengths: [Int], margin: F64) -> Scale {
  (some(least), some(most)) = (lengths.min(), lengths.max()) else panic("there's nothing to chart")
  Scale { low: F64(least) / margin, high: F64(most) * margin }
}

fn Scale.share(self, length: Int) -> F64 { (F64(max(length, 1)) / @low).ln() / (@high / @low).ln() }

fn Scale.shows(self, length: Int) -> Bool { @low <= F64(length) <= @high }

// The ticks that the scale shows, without any that's nearer than `least_share` to the one before.
fn Scale.spaced(self, ticks: [Int], least_share: F64) -> List<Int> {
  var kept = List<Int>()
  for tick in ticks.filter(tick => @shows(tick)) {
    if kept.last() is some(last) and @share(tick) - @share(last) < least_share { continue }
    kept.push(tick)
  }

  kept
}

pub type Chart { diameters: Scale, steps: Scale, pub readonly text_size: F64 }

// `pixels` is the width on the screen, margins included.
pub fn Chart.around(threads: [Thread], pixels: F64) -> Chart {
  Chart {
    diameters: Scale.around(threads.map(thread => Int(thread.diameter)), 1.3),
    steps: Scale.around(threads.map(thread => thread.pitch.step()), 1.35),
    text_size: text_size_for(pixels),
  }
}

fn text_size_for(pixels: F64) -> F64 {
  plot_pixels = pixels - (left_margin + bare_margin) * least_text_pixels

  // No text helps a chart that's squeezed to almost nothing, so the text stops growing there.
  max(usual_text_size, least_text_pixels * width / max(plot_pixels, 150.0))
}

// Larger text gets a taller chart, so that a phone's has room for as many lines.
pub fn Chart.height(self) -> F64 { usual_height * @text_size / usual_text_size }

// The chart and its margins, in its own units.
pub data Frame { left: F64, top: F64, width: F64, height: F64 }

pub fn Chart.frame(self) -> Frame {
  Frame {
    left: -left_margin * @text_size,
    top: -bare_margin * @text_size,
    width: width + (left_margin + bare_margin) * @text_size,
    height: @height() + (bare_margin + bottom_margin) * @text_size,
  }
}

pub fn Chart.x(self, diameter: Int) -> F64 { width * @diameters.share(diameter) }

pub fn Chart.y(self, step: Int) -> F64 { @height() * (1.0 - @steps.share(step)) }

pub fn Chart.place(self, thread: Thread) -> Point {
  Point { x: @x(thread.diameter), y: @y(thread.pitch.step()) }
}

pub fn Chart.diameter_ticks(self) -> List<Int> {
  ticks = [2, 3, 4, 5, 6, 7, 8, 10, 12, 16, 20, 24, 30].map(tick => tick * millimeter)
  @diameters.spaced(ticks, 1.3 * @text_size / width)
}

pub fn Chart.step_ticks(self) -> List<Int> {
  ticks = [300, 400, 500, 750, 1000, 1250, 1500, 2000, 2500, 3000, 4000].map(tick => tick * micron)
  @steps.spaced(ticks, line_height * @text_size / @height())
}

// The outline of the region whose threads fit a reading. A nut's trial has no simple one.
pub fn Chart.band(self, reading: Reading, wear: Wear) -> List<Point> {
  match reading {
    :diameter(tool, across) => @diameter_band(across.length, tool_error(tool, across.unit), wear)
    :ridges(tool, count, span) =>
      @step_band(span.length / count, span_error(tool, span.unit) / count)
    :leaf(pitch) => @step_band(pitch.step(), pitch.step() * leaf_error / 1000)
    :trial(_, _) => []
  }
}

fn Chart.step_band(self, step: Int, error: Int) -> List<Point> {
  (top, bottom) = (@y(step + error), @y(step - error))
  [(0.0, top), (width, top), (width, bottom), (0.0, bottom)].map(((x, y)) => Point { x, y })
}

// Its right edge curves, since a coarser thread may be further under its size.
fn Chart.diameter_band(self, across: Int, error: Int, wear: Wear) -> List<Point> {
  left = @x(across - error)
  var outline: List<Point> = [Point { x: left, y: 0.0 }, Point { x: left, y: @height() }]
  for piece in 0..=24 {
    exact = @steps.low * (@steps.high / @steps.low).pow(F64(piece) / 24.0)
    step = exact.to_int() else panic("a pitch is finite")
    thickest = across + error + undersize(Pitch { ridges: 1, span: step }, wear)
    outline.push(Point { x: @x(thickest), y: @y(step) })
  }

  outline
}

pub data Label { key name: Text, center: Point, is_running: Bool }

fn Chart.half_width(self, name: Str) -> F64 {
  F64(name.char_count()) * letter_width * @text_size / 2.0
}

fn Chart.half_height(self) -> F64 { line_height * @text_size / 2.0 }

fn Chart.touches(self, label: Label, point: Point, reach: F64) -> Bool {
  (label.center.x - point.x).abs() < @half_width(label.name) + reach
    and (label.center.y - point.y).abs() < @half_height() + min(@half_height(), reach)
}

// Names as many threads as there's room for, beginning with those in the running.
pub fn Chart.labels(self, threads: [Thread], running: [Thread]) -> List<Label> {
  shown = threads.filter(it => @diameters.shows(it.diameter) and @steps.shows(it.pitch.step()))
  dots = shown.map(thread => @place(thread))
  named = shown.filter(it => shown.size <= most_labels or running.has(it))

  var labels = List<Label>()
  for thread in named.sorted_by(it => (not running.has(it), Int(it.family))) {
    choices = @label_choices(thread.name, @place(thread), running.has(thread))
    if choices.first_where(it => @has_room(it, dots, labels)) is some(label) { labels.push(label) }
  }

  labels
}

// A label can go to the right of its dot, to the left, above or below. One that would cross an edge
// of the chart is moved in.
fn Chart.label_choices(self, name: Str, dot: Point, is_running: Bool) -> List<Label> {
  (half_width, half_height) = (@half_width(name), @half_height())
  (aside, above) = (half_width + label_gap, half_height + dot_reach + 0.5)
  [(aside, 0.0), (-aside, 0.0), (0.0, -above), (0.0, above)].map(((right, down)) => {
    x = (dot.x + right).clamp(half_width, width - half_width)
    y = (dot.y + down).clamp(half_height, @height() - half_height)
    Label { name, center: Point { x, y }, is_running }
  })
}

fn Chart.has_room(self, label: Label, dots: [Point], others: [Label]) -> Bool {
  not dots.any(dot => @touches(label, dot, dot_reach))
    and not others.any(other => @touches(label, other.center, @half_width(other.name)))
}

// The thread whose dot is nearest to a tap. A finger is wider than a dot, so it needn't hit one.
pub fn Chart.tapped(self, tap: Point, threads: [Thread]) -> Thread? {
  near = threads.filter(it => @has_dot(it) and @place(it).distance(tap) <= 2.0 * @text_size)
  near.min_by(it => @place(it).distance(tap))
}

// A thread, and then any whose dots lie on top of its own, as UNC and Whitworth ones do. It's empty
// if that thread has left the chart.
pub fn Chart.sharing_dot(self, thread: Thread, threads: [Thread]) -> List<Thread> {
  if not threads.has(thread) or not @has_dot(thread) { return [] }
  [thread]
    + threads.filter(it => it != thread and @place(it).distance(@place(thread)) < dot_reach / 2.0)
}

// A dot counts even if only part of it is inside the chart.
fn Chart.has_dot(self, thread: Thread) -> Bool {
  dot = @place(thread)
  -dot_reach < dot.x < width + dot_reach and -dot_reach < dot.y < @height() + dot_reach
}
