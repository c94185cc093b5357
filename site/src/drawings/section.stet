// Lays out a cut through one side of a nut and a bolt, to scale. The bolt lies along the bottom
// with its tip to the right, and the nut comes on from there. Lengths here are in pixels.
import ../rules/nut { Pairing, lead_in, turn, usual_height }
import ./point { Point }

pub const width = 460.0
pub const height = 150.0

// The bolt's ridges and grooves are equally wide along this line.
const pitch_line = 92.0

// The height of a sharp 60° ridge, as a share of its pitch.
const sharpness = 0.866

// How many tenths of a turn it takes until the nut stops, or the bolt is right through it.
pub fn last_tenth(pairing: Pairing) -> Int {
  match pairing.usual_travel() {
    :wont_start => lead_in / 2
    :binds(tenths) => tenths
    :runs_on =>
      lead_in + pairing.nut.diameter * usual_height / 100 * turn / pairing.nut.pitch.step()
  }
}

pub type Section {
  bolt_pitch: F64,
  nut_pitch: F64,
  lift: F64,
  tip: F64,
  pub readonly front: F64,
  pub readonly back: F64,
  is_stuck: Bool,
}

pub fn Section.new(pairing: Pairing, tenths: Int) -> Section {
  last = last_tenth(pairing)
  (bolt_step, nut_step) = (F64(pairing.bolt.pitch.step()), F64(pairing.nut.pitch.step()))
  journey = F64(last) / F64(turn) * nut_step
  scale = width / max(journey + 3.0 * nut_step, 7.0 * max(bolt_step, nut_step))
  tip = (width + journey * scale) / 2.0
  front = tip - F64(tenths) / F64(turn) * nut_step * scale

  Section {
    bolt_pitch: bolt_step * scale,
    nut_pitch: nut_step * scale,
    lift: F64(pairing.usual_clearance()) / 2.0 * scale,
    tip,
    front,
    back: front + F64(pairing.nut.diameter * usual_height / 100) * scale,
    is_stuck: tenths >= last and pairing.usual_travel() != :runs_on,
  }
}

// This is 0.5 at each whole number, and -0.5 halfway between.
fn zigzag(phase: F64) -> F64 { 0.5 - 2.0 * (phase - phase.round()).abs() }

fn Section.chamfer_start(self) -> F64 { @tip - @nut_pitch }

// How far the bolt's surface is above the pitch line. Its crests and roots are cut flat.
fn Section.bolt_at(self, x: F64) -> F64 {
  (root, crest) = (-0.33, 0.375)
  chamfer = root + (crest - root) * (@tip - x) / @nut_pitch
  min(zigzag(@bolt_phase(x)).clamp(root, crest), chamfer) * sharpness * @bolt_pitch
}

fn Section.bolt_phase(self, x: F64) -> F64 { (x - @chamfer_start()) / @bolt_pitch }

// The nut settles in step with the bolt at the middle of where they mesh, and drifts to each side.
fn Section.nut_at(self, x: F64) -> F64 {
  middle = (@front + min(@back, @chamfer_start())) / 2.0
  phase = @bolt_phase(middle) + (x - middle) / @nut_pitch
  @lift + zigzag(phase).clamp(-0.25, 0.42) * sharpness * @nut_pitch
}

fn Section.gap(self, x: F64) -> F64 { @nut_at(x) - @bolt_at(x) }

pub fn Section.bolt(self) -> List<Point> { outline(-2.0, @tip, height + 2.0, x => @bolt_at(x)) }

pub fn Section.nut(self) -> List<Point> { outline(@front, @back, -2.0, x => @nut_at(x)) }

// Where the nut is wedged: against a rising flank at one end, and a falling one at the other.
pub fn Section.clashes(self) -> List<Point> {
  if not @is_stuck { return [] }

  // A nut that jams on the chamfer touches only at its mouth.
  if @front > @chamfer_start() { return [@bolt_point(@front)] }

  flanks =
    samples(@front, @tip - @nut_pitch / 2.0).filter(x => @bolt_at(x).abs() < 0.1 * @bolt_pitch)
  [true, false].filter_map(is_rising => {
    side = flanks.filter(x => (@bolt_at(x + 1.0) > @bolt_at(x)) == is_rising)
    @bolt_point(try side.min_by(x => @gap(x)))
  })
}

fn Section.bolt_point(self, x: F64) -> Point { Point { x, y: pitch_line - @bolt_at(x) } }

fn samples(from: F64, to: F64) -> List<F64> {
  List.filled_by(401, i => from + (to - from) * F64(i) / 400.0)
}

fn outline(from: F64, to: F64, far_edge: F64, surface: fn(F64) -> F64) -> List<Point> {
  samples(from, to).map(x => Point { x, y: pitch_line - surface(x) })
    + [Point { x: to, y: far_edge }, Point { x: from, y: far_edge }]
}
