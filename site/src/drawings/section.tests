import ../rules/catalog
import ../rules/lookalike { lookalikes }
import ../rules/samples { size }

fn least_gap(section: Section) -> F64 {
  var least = height
  for x in samples(section.front, section.chamfer_start()) { least = min(least, section.gap(x)) }
  least
}

test "the drawn ridges meet just when the nut is calculated to bind" {
  (nut, bolt) =
    each(("M10 × 1.5", "3/8-16 UNC"), ("1/2-13 UNC", "M12 × 1.75"), ("M8 × 1", "5/16-24 UNF"))
  pairing = Pairing { nut: size(nut), bolt: size(bolt), wear: :crisp }
  (early, bound) = (Section(pairing, 15), Section(pairing, last_tenth(pairing)))
  expect least_gap(early) > 4.0 and early.clashes() == []
  expect bound.clashes().size == 2

  // A flank comes once in each pitch, so the nearest may be one turn's drift from touching.
  drift = (bound.nut_pitch - bound.bolt_pitch).abs() * 3.0.sqrt()
  expect bound.clashes().all(clash => bound.gap(clash.x).abs() <= drift)
}

test "a bolt's own nut is drawn clear of it, all the way on" {
  for thread in catalog.all {
    pairing = Pairing { nut: thread, bolt: thread, wear: :crisp }
    section = Section(pairing, last_tenth(pairing))
    expect least_gap(section) > 0.0 and section.clashes() == []
    expect 0.0 < section.front < section.back < section.tip < width
  }
}

test "every lookalike that stops has a mark where it does" {
  for own in catalog.all {
    for lookalike in lookalikes(own, :used, catalog.all) {
      for pairing in [lookalike.its_nut, lookalike.its_bolt] {
        clashes = Section(pairing, last_tenth(pairing)).clashes()
        expect clashes.is_empty() == (pairing.usual_travel() == :runs_on)
      }
    }
  }
}
