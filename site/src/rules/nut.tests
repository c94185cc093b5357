import ./catalog
import ./samples { size }

fn pair(nut: Str, bolt: Str, wear: Wear = :crisp) -> Pairing {
  Pairing { nut: size(nut), bolt: size(bolt), wear }
}

// By hand: the pitch diameters are 7.188 and 7.021 mm, so the clearance is from 0.167 to 0.505 mm.
// That's from 0.0965 to 0.291 mm of play, and each turn drifts by 0.1611 mm.
test "an M8 nut binds on a 5/16-18 bolt in its second or third turn" {
  pairing = pair("M8 × 1.25", "5/16-18 UNC")
  expect pairing.least_travel() == :binds(15)
  expect pairing.usual_travel() == :binds(22)
  expect pairing.most_travel() == :binds(28)
  expect pairing.allows(:binds(1)) and pairing.allows(:binds(4)) and pairing.allows(:wont_start)
  expect not pairing.allows(:binds(5)) and not pairing.allows(:snug) and not pairing.allows(:loose)
}

test "the wrong nut goes further on a worn bolt" {
  expect pair("M8 × 1.25", "5/16-18 UNC", wear: :rough).most_travel() == :binds(40)
}

test "an M5 nut runs right onto a #10-32 bolt, with less to hold on to" {
  pairing = pair("M5 × 0.8", "#10-32 UNF")
  expect pairing.least_travel() == :runs_on and pairing.grip() == 79
  expect pairing.allows(:snug) and pairing.allows(:loose) and not pairing.allows(:binds(3))

  // Its usual clearance is 0.170 + 0.126 mm, and a snug M5 has at most 0.252 mm.
  expect pairing.usual_outcome() == :loose
}

test "an M10 nut rattles on a 3/8-16 bolt, or binds late" {
  pairing = pair("M10 × 1.5", "3/8-16 UNC")
  expect pairing.allows(:loose) and pairing.allows(:binds(5))
  expect not pairing.allows(:snug) and not pairing.allows(:binds(2))
  expect not pairing.allows(:wont_start)
}

// By hand: 0.790 mm of clearance gives 0.456 mm of play, and each turn drifts by 0.0929 mm. That
// lasts 4.9 turns, and a thin nut has 4.55.
test "a thin, slack 1/4-28 nut can go right onto a used M6 bolt, where the usual one binds" {
  pairing = pair("1/4-28 UNF", "M6 × 1", wear: :used)
  expect pairing.allows(:loose) and pairing.usual_travel() == :binds(47)
}

// At its slackest, the play lasts 3.31 turns, and the thinnest nut has 3.33.
test "a nut that binds in its last tenth of a turn hasn't gone on" {
  pairing = pair("8 BA", "#2-64 UNF")
  expect pairing.most_travel() == :binds(43) and not pairing.allows(:snug)
}

test "a nut that's far too small only fails to start, and one that's far too large only slips" {
  outcome = each(Outcome.wont_start, :binds(1), :binds(3), :binds(20), :snug, :loose)
  expect pair("M4 × 0.7", "M8 × 1.25").allows(outcome) == (outcome == :wont_start)
  expect pair("M8 × 1.25", "M4 × 0.7").allows(outcome) == (outcome == :loose)
}

test "ridges that don't reach each other can't bind, however their pitches differ" {
  pairing = pair("M24 × 1.5", "7/8-9 UNC")
  expect pairing.grip() == 0 and pairing.usual_travel() == :runs_on
  expect pairing.allows(:loose) and not pairing.allows(:binds(2))
}

test "what usually happens is allowed, for every nut on every bolt" {
  wear = each(Wear.crisp, :used, :rough)
  for nut in catalog.all {
    // A bolt's own nut runs on, though it may well rattle if the bolt is badly worn.
    own = Pairing { nut, bolt: nut, wear }
    expect own.usual_travel() == :runs_on and (own.usual_outcome() == :snug or wear == :rough)
    for bolt in catalog.all {
      pairing = Pairing { nut, bolt, wear }
      expect pairing.allows(pairing.usual_outcome())
    }
  }
}

// Screws the nut on a hundredth of a turn at a time, in floating-point millimeters.
fn turns_by_screwing(nut: Thread, bolt: Thread) -> F64 {
  nut_pitch = F64(nut.pitch.span) / F64(nut.pitch.ridges) / 1e7
  bolt_pitch = F64(bolt.pitch.span) / F64(bolt.pitch.ridges) / 1e7
  clearance = F64(nut.diameter - bolt.diameter) / 1e7 - 0.649519 * (nut_pitch - bolt_pitch)
  var play = clearance / 3.0.sqrt(), turns = 1.0
  while play > 0.0 {
    play -= (nut_pitch - bolt_pitch).abs() / 100.0
    turns += 0.01
  }

  turns
}

test "the turns match a nut that's screwed on a little at a time" {
  for nut in catalog.all {
    for bolt in catalog.all {
      :binds(tenths) = Pairing { nut, bolt, wear: :crisp }.least_travel() else continue
      expect -0.01 <= turns_by_screwing(nut, bolt) - F64(tenths) / 10.0 <= 0.12
    }
  }
}

// The rest of this file is a second model of the whole range of nuts, in floating-point
// millimeters, which shares no constant and no function with the code.
fn millimeters(length: Int) -> F64 { F64(length) / 1e7 }

fn pitch_of(thread: Thread) -> F64 { millimeters(thread.pitch.span) / F64(thread.pitch.ridges) }

fn slack_of(thread: Thread) -> F64 { 0.14 + 0.14 * pitch_of(thread) }

table worn_share(wear: Wear) -> F64 {
  :crisp => 0.0
  :used  => 0.1
  :rough => 0.25
}

// They go from the least to the most that the tolerances and the wear allow.
fn clearances(nut: Thread, bolt: Thread, wear: Wear) -> List<F64> {
  least = millimeters(nut.diameter - bolt.diameter) - 0.6495 * (pitch_of(nut) - pitch_of(bolt))
  spread = slack_of(bolt) + worn_share(wear) * pitch_of(bolt)
  List.filled_by(65, part => least + spread * F64(part) / 64.0)
}

// All that a person might honestly say of one nut, whose height is a share of its diameter.
fn honest_answers(nut: Thread, bolt: Thread, clearance: F64, height: F64) -> List<Outcome> {
  if clearance < 0.0 { return [:wont_start] }

  // Ridges that overlap by less than a hundredth of their depth slip past each other.
  depth = 1.0825 * pitch_of(nut)
  is_in_reach = millimeters(nut.diameter - bolt.diameter) <= 0.99 * depth
  drift = (pitch_of(nut) - pitch_of(bolt)).abs()
  play = clearance * 0.5774
  ridges_in_nut = millimeters(nut.diameter) * height / pitch_of(nut)
  if not is_in_reach or drift * ridges_in_nut <= play {
    return [if clearance <= slack_of(nut) { :snug } else { :loose }]
  }

  turns = 1.0 + play / drift
  var answers = List<Outcome>()
  for count in 0..=20 {
    if (F64(count) - turns).abs() > 1.5 { continue }
    answers.push(if count == 0 { :wont_start } else { :binds(count) })
  }

  // The form takes at most 20 turns, which has to be enough.
  if answers.is_empty() { panic("this nut binds too late to be recorded") }
  answers
}

fn answers_for_any_nut(nut: Thread, bolt: Thread, wear: Wear) -> Set<Outcome> {
  var found = Set<Outcome>()
  for clearance in clearances(nut, bolt, wear) {
    for height in [0.65, 0.8, 1.0] {
      for answer in honest_answers(nut, bolt, clearance, height) { found.add(answer) }
    }
  }

  found
}

test "no honest answer about any nut, tight or slack, thin or tall, rules out the true thread" {
  wear = each(Wear.crisp, :used, :rough)
  var lost = Set<Text>()
  for nut in catalog.all {
    for bolt in catalog.all {
      for answer in answers_for_any_nut(nut, bolt, wear) {
        if not Pairing { nut, bolt, wear }.allows(answer) { lost.add("{nut.name} on {bolt.name}") }
      }
    }
  }

  expect lost == Set<Text>()
}

test "a thread is kept by a snug nut only if one can go on, and by a stuck one only if one can stick" {
  wear = each(Wear.crisp, :used, :rough)
  stops = [Outcome.wont_start] + List.filled_by(20, index => Outcome.binds(index + 1))
  for nut in catalog.all {
    for bolt in catalog.all {
      (pairing, answers) = (Pairing { nut, bolt, wear }, answers_for_any_nut(nut, bolt, wear))
      if pairing.allows(:snug) { expect answers.has(:snug) or answers.has(:loose) }
      expect stops.any(stop => pairing.allows(stop)) == stops.any(stop => answers.has(stop))
    }
  }
}
