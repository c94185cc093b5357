import ./catalog
import ./samples { size }

fn pair(nut: Str, bolt: Str, wear: Wear = :crisp) -> Pairing {
  Pairing { nut: size(nut), bolt: size(bolt), wear }
}

// By hand: the pitch diameters are 7.188 and 7.021 mm, so the clearance is from 0.167 to 0.505 mm.
// That's from 0.0965 to 0.291 mm of play, and each turn drifts by 0.1611 mm.
test "an M8 nut binds on a 5/16-18 bolt in its second or third turn" {
  pairing = pair("M8 × 1.25", "5/16-18 UNC")
  expect pairing.least_travel() == :binds(15)
  expect pairing.usual_travel() == :binds(22)
  expect pairing.most_travel() == :binds(28)
  expect pairing.allows(:binds(1)) and pairing.allows(:binds(4)) and pairing.allows(:wont_start)
  expect not pairing.allows(:binds(5)) and not pairing.allows(:snug) and not pairing.allows(:loose)
}

test "the wrong nut goes further on a worn bolt" {
  expect pair("M8 × 1.25", "5/16-18 UNC", wear: :rough).most_travel() == :binds(40)
}

test "an M5 nut runs right onto a #10-32 bolt, with less to hold on to" {
  pairing = pair("M5 × 0.8", "#10-32 UNF")
  expect pairing.least_travel() == :runs_on and pairing.grip() == 79
  expect pairing.allows(:snug) and pairing.allows(:loose) and not pairing.allows(:binds(3))
}

test "an M10 nut rattles on a 3/8-16 bolt, or binds late" {
  pairing = pair("M10 × 1.5", "3/8-16 UNC")
  expect pairing.allows(:loose) and pairing.allows(:binds(5))
  expect not pairing.allows(:snug) and not pairing.allows(:binds(2))
  expect not pairing.allows(:wont_start)
}

test "a nut that's far too small only fails to start, and one that's far too large only slips" {
  outcome = each(Outcome.wont_start, :binds(1), :binds(3), :binds(20), :snug, :loose)
  expect pair("M4 × 0.7", "M8 × 1.25").allows(outcome) == (outcome == :wont_start)
  expect pair("M8 × 1.25", "M4 × 0.7").allows(outcome) == (outcome == :loose)
}

test "ridges that don't reach each other can't bind, however their pitches differ" {
  pairing = pair("M24 × 1.5", "7/8-9 UNC")
  expect pairing.grip() == 0 and pairing.usual_travel() == :runs_on
  expect pairing.allows(:loose) and not pairing.allows(:binds(2))
}

test "what usually happens is allowed, for every nut on every bolt" {
  wear = each(Wear.crisp, :used, :rough)
  for nut in catalog.all {
    // A bolt's own nut runs on, though it may well rattle if the bolt is badly worn.
    own = Pairing { nut, bolt: nut, wear }
    expect own.usual_travel() == :runs_on and (own.usual_outcome() == :snug or wear == :rough)
    for bolt in catalog.all {
      pairing = Pairing { nut, bolt, wear }
      expect pairing.allows(pairing.usual_outcome())
    }
  }
}

// Screws the nut on a hundredth of a turn at a time, in floating-point millimeters.
fn turns_by_screwing(nut: Thread, bolt: Thread) -> F64 {
  nut_pitch = F64(nut.pitch.span) / F64(nut.pitch.ridges) / 1e7
  bolt_pitch = F64(bolt.pitch.span) / F64(bolt.pitch.ridges) / 1e7
  clearance = F64(nut.diameter - bolt.diameter) / 1e7 - 0.649519 * (nut_pitch - bolt_pitch)
  var play = clearance / 3.0.sqrt(), turns = 1.0
  while play > 0.0 {
    play -= (nut_pitch - bolt_pitch).abs() / 100.0
    turns += 0.01
  }

  turns
}

test "the turns match a nut that's screwed on a little at a time" {
  for nut in catalog.all {
    for bolt in catalog.all {
      :binds(tenths) = Pairing { nut, bolt, wear: :crisp }.least_travel() else continue
      expect -0.01 <= turns_by_screwing(nut, bolt) - F64(tenths) / 10.0 <= 0.12
    }
  }
}
