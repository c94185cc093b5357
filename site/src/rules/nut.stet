// What happens when a nut is turned onto a bolt.
//
// The gap between their flanks lets a nut shift a little along the bolt. If the pitches differ,
// each turn uses up that difference, and the nut binds when there's no play left.
import json { Json }
import ./length { micron, millimeter }
import ./thread { Thread, Wear, equal_pitches_have_equal_steps }

// Turns are calculated in tenths.
pub const turn = 10

// The first turn only takes the nut over the chamfer at the bolt's tip.
pub const lead_in = turn

// It's hard to tell when a nut has caught, so a count of turns may be out by one and a half.
const counting_error = 15

// The heights of ordinary nuts, as percentages of their thread's diameter.
const least_height = 65
pub const usual_height = 85
const most_height = 100

pub type Turns = Int where 1 <= it <= 20

// What a person feels with their fingers.
pub type Outcome = wont_start | binds(turns: Turns) | snug | loose
pub Outcome is Json

// What one particular nut does on one particular bolt.
pub type Travel = wont_start | binds(tenths: Int) | runs_on

pub data Pairing { nut: Thread, bolt: Thread, wear: Wear }

// The diameter at which ridge and groove are equally wide. It treats every ridge as a 60° one.
pub fn pitch_diameter(thread: Thread) -> Int {
  thread.diameter - thread.pitch.step() * 6495 / 10_000
}

// How much narrower a nut's hole is than the bolt that it's made for.
pub fn full_overlap(nut: Thread) -> Int { nut.pitch.step() * 10_825 / 10_000 }

// The most clearance that the makers leave between a new nut and its own bolt, across the
// diameter. It approximates ISO 6H/6g and Unified 2B/2A.
fn makers_slack(thread: Thread) -> Int { 140 * micron + thread.pitch.step() * 14 / 100 }

// The clearance if both were made to their exact size. It's negative if the bolt is too thick.
fn Pairing.tightest(self) -> Int { pitch_diameter(@nut) - pitch_diameter(@bolt) }

fn Pairing.loosest(self) -> Int {
  @tightest() + makers_slack(@bolt) + @wear.loss(@bolt.pitch.step())
}

pub fn Pairing.usual_clearance(self) -> Int { (@tightest() + @loosest()) / 2 }

// No two threads of up to a meter across leave a wider gap than this.
const widest_gap = 3000 * millimeter

fn Pairing.travel(self, clearance: Int, height: Int) -> Travel {
  proved require clearance <= widest_gap and 0 <= height <= 100
  claim never panics

  if clearance < 0 { return :wont_start }

  // Both the drift in a turn and the play are multiplied by the two counts of ridges, which keeps
  // the difference between an inch pitch and a metric one exact. 0.5774 is tan 30°.
  (nut, bolt) = (@nut.pitch, @bolt.pitch)
  drift = (nut.span * bolt.ridges - bolt.span * nut.ridges).abs()
  if drift == 0 or @grip() == 0 { return :runs_on }
  play = clearance * 5774 / 10_000 * nut.ridges * bolt.ridges

  // Once the bolt is right through the nut, the drift adds up no further. The turns that the play
  // lasts are compared with the turns in the nut by cross-multiplying, so neither is rounded.
  thickness = @nut.diameter * height / 100
  if i128(play) * nut.span >= i128(drift) * thickness * nut.ridges { return :runs_on }
  :binds(lead_in + play * turn / drift)
}

// A tight, tall nut is the likeliest to bind, and a loose, thin one is the least likely.
pub fn Pairing.least_travel(self) -> Travel { @travel(@tightest(), most_height) }

pub fn Pairing.usual_travel(self) -> Travel { @travel(@usual_clearance(), usual_height) }

pub fn Pairing.most_travel(self) -> Travel { @travel(@loosest(), least_height) }

// How much of the depth of the nut's ridges the bolt reaches into, as a percentage, before wear.
pub fn Pairing.grip(self) -> Int {
  full = max(full_overlap(@nut), 1)
  ((full - (@nut.diameter - @bolt.diameter)) * 100 / full).clamp(0, 100)
}

// A nut that's a little too small still catches on the chamfer, but one that's far too small can't.
fn Pairing.can_catch(self) -> Bool { @bolt.thinnest(@wear) - full_overlap(@bolt) < @nut.diameter }

fn Pairing.may_stop_after(self, turns: Int) -> Bool {
  is_late_enough = match @least_travel() {
    :wont_start => true
    :binds(soonest) => turns * turn >= soonest - counting_error
    :runs_on => false
  }

  is_soon_enough = match @most_travel() {
    :wont_start => turns * turn <= lead_in + counting_error
    :binds(latest) => turns * turn <= latest + counting_error
    :runs_on => true
  }

  is_late_enough and is_soon_enough
}

// Whether some nut and bolt of these threads, within their tolerances, could feel like this.
pub fn Pairing.allows(self, outcome: Outcome) -> Bool {
  // A nut of the bolt's own size never binds or fails to start, and may feel either snug or loose.
  claim if @nut.is_same_size(@bolt) { result == (outcome is :snug | :loose) }

  proof if @nut.is_same_size(@bolt) { equal_pitches_have_equal_steps(@nut.pitch, @bolt.pitch) }
  match outcome {
    :wont_start => @may_stop_after(0)
    :binds(turns) => @can_catch() and @may_stop_after(turns)
    :snug => @most_travel() == :runs_on and @tightest() <= makers_slack(@nut)
    :loose => @may_slip_over() or (@most_travel() == :runs_on and @loosest() >= makers_slack(@nut))
  }
}

fn Pairing.may_slip_over(self) -> Bool {
  @bolt.thinnest(@wear) <= @nut.diameter - full_overlap(@nut)
}

pub fn Pairing.usual_outcome(self) -> Outcome {
  match @usual_travel() {
    :wont_start => :wont_start
    :binds(tenths) => :binds(((tenths + turn / 2) / turn).clamp(1, 20))
    :runs_on => if @usual_clearance() <= makers_slack(@nut) { :snug } else { :loose }
  }
}

// The proofs below are about every ordinary nut. Its limits are written out again here, so that
// narrowing or widening the code's own can't pass. A micron is 10,000 units.
spec fn stated_slack(thread: Thread) -> Int { 1_400_000 + thread.pitch.step() * 14 / 100 }

spec fn Pairing.least_clearance(self) -> Int {
  (@nut.diameter - @nut.pitch.step() * 6495 / 10_000)
    - (@bolt.diameter - @bolt.pitch.step() * 6495 / 10_000)
}

spec fn Pairing.most_clearance(self) -> Int {
  worn_percent = match @wear {
    :crisp => 0
    :used => 10
    :rough => 25
  }

  @least_clearance() + stated_slack(@bolt) + @bolt.pitch.step() * worn_percent / 100
}

// The thinnest bolt can pass through the nut's hole, without meeting its ridges.
spec fn Pairing.can_pass_through(self) -> Bool {
  @bolt.thinnest(@wear) <= @nut.diameter - @nut.pitch.step() * 10_825 / 10_000
}

// The nut is wider than the roots of the thinnest bolt's ridges, so it can bite on the chamfer.
spec fn Pairing.can_bite(self) -> Bool {
  @nut.diameter > @bolt.thinnest(@wear) - @bolt.pitch.step() * 10_825 / 10_000
}

// Whether a person might say this of one nut, counting its turns to within one and a half.
spec fn Pairing.is_honest(self, clearance: Int, height: Int, outcome: Outcome) -> Bool {
  require clearance <= widest_gap and 0 <= height <= 100

  match (@travel(clearance, height), outcome) {
    (:wont_start, :wont_start) => true
    (:wont_start, :binds(turns)) => turns <= 2 and @can_bite()
    (:binds(tenths), :wont_start) => tenths <= 15
    (:binds(tenths), :binds(turns)) => (10 * turns - tenths).abs() <= 15
    (:runs_on, :snug) => clearance <= stated_slack(@nut)
    (:runs_on, :loose) if clearance >= stated_slack(@nut) => true
    (_, :loose) => @can_pass_through()
    else => false
  }
}

// Whichever nut is tried, right or wrong, tight or slack, thin or tall, an honest answer never
// rules out the bolt's true thread.
pub proof fn honest_trial_fits(pairing: Pairing, clearance: Int, height: Int, outcome: Outcome) {
  // The finest listed pitch is three times this.
  require pairing.bolt.pitch.step() >= 100 * micron and pairing.nut.pitch.step() >= 100 * micron
  require pairing.least_clearance() <= clearance <= pairing.most_clearance()
  require 65 <= height <= 100
  require pairing.is_honest(clearance, height, outcome)
  claim pairing.allows(outcome)

  slacker_goes_further(pairing, pairing.tightest(), 100, clearance, height)
  slacker_goes_further(pairing, clearance, height, pairing.loosest(), 65)
}

// And a trial does rule threads out. A nut is only taken to have gone on if the slackest and
// thinnest could have, and to have stopped only between where the two extremes stop.
pub proof fn fitting_trial_is_possible(pairing: Pairing, outcome: Outcome) {
  require pairing.allows(outcome)

  spec soonest = pairing.travel(pairing.least_clearance(), 100)
  spec latest = pairing.travel(pairing.most_clearance(), 65)
  claim if outcome == :snug {
    latest == :runs_on and pairing.least_clearance() <= stated_slack(pairing.nut)
  }

  claim if outcome == :loose and not pairing.can_pass_through() {
    latest == :runs_on and pairing.most_clearance() >= stated_slack(pairing.nut)
  }

  claim if outcome == :wont_start { goes_as_far(:binds(15), soonest) }
  claim if outcome is :binds(turns) {
    pairing.can_bite()
      and goes_as_far(:binds(10 * turns + 15), soonest)
      and (goes_as_far(latest, :binds(10 * turns - 15)) or turns <= 2)
  }
}

pub proof fn rust_keeps_a_trial(nut: Thread, bolt: Thread, wear: Wear, outcome: Outcome) {
  spec pairing = Pairing { nut, bolt, wear }
  spec rusty = Pairing { nut, bolt, wear: :rough }
  claim if pairing.allows(outcome) { rusty.allows(outcome) }

  slacker_goes_further(pairing, pairing.loosest(), 65, rusty.loosest(), 65)
}

spec fn goes_as_far(one: Travel, other: Travel) -> Bool {
  match (one, other) {
    (:runs_on, _) | (_, :wont_start) => true
    (:binds(tenths), :binds(other_tenths)) => tenths >= other_tenths
    else => false
  }
}

proof fn slacker_goes_further(pairing: Pairing, tight: Int, tall: Int, slack: Int, thin: Int) {
  require tight <= slack <= widest_gap and 0 <= thin <= tall <= 100
  claim goes_as_far(pairing.travel(slack, thin), pairing.travel(tight, tall))
}
