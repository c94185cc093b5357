// The threads that could be mistaken for a bolt's own.
import ./nut { Pairing }
import ./thread { Thread, Wear }

// Diameters that are within this percentage of each other look the same.
const close_percent = 8

// With less grip than this, a nut is plainly too large.
const convincing_grip = 20

pub data Lookalike { thread: Thread, its_nut: Pairing, its_bolt: Pairing }

pub fn Lookalike.is_bolt_worse(self) -> Bool { honesty(@its_bolt) < honesty(@its_nut) }

fn Lookalike.new(thread: Thread, own: Thread, wear: Wear) -> Lookalike {
  Lookalike {
    thread,
    its_nut: Pairing { nut: thread, bolt: own, wear },
    // A bolt that's bought by mistake is a new one.
    its_bolt: Pairing { nut: own, bolt: thread, wear: :crisp },
  }
}

// The most deceptive comes first, which is the one that goes furthest before anything feels wrong.
pub fn lookalikes(own: Thread, wear: Wear, threads: [Thread]) -> List<Lookalike> {
  // Sorting loses none of those that were picked, and each is tried the right way round.
  claim every other in mistakable(own, wear, threads) {
    any it in result { it.thread == other }
  }

  claim every it in result {
    mistakable(own, wear, threads).has(it.thread)
      and it.its_nut == Pairing { nut: it.thread, bolt: own, wear }
      and it.its_bolt == Pairing { nut: own, bolt: it.thread, wear: :crisp }
  }

  found = mistakable(own, wear, threads).map(thread => Lookalike(thread, own, wear))
  found.sorted_by(it => min(honesty(it.its_nut), honesty(it.its_bolt)))
}

fn mistakable(own: Thread, wear: Wear, threads: [Thread]) -> List<Thread> {
  // Nobody is warned off their own size, and no wrong nut or bolt that could feel snug is left out.
  claim not result.has(own)
  claim every other in threads {
    if other != own and not result.has(other) {
      not Pairing { nut: other, bolt: own, wear }.allows(:snug)
        and not Pairing { nut: own, bolt: other, wear: :crisp }.allows(:snug)
    }
  }

  // Nor is one that could go right on with a fifth of its grip, which is enough to seem to hold.
  claim every other in threads {
    if other != own and not result.has(other) {
      not could_hold(Pairing { nut: other, bolt: own, wear })
        and not could_hold(Pairing { nut: own, bolt: other, wear: :crisp })
    }
  }

  // Nor is one that's within 8% of the diameter, which the eye can't tell apart.
  claim every other in threads {
    (thinner, thicker) = (min(other.diameter, own.diameter), max(other.diameter, own.diameter))
    if other != own and 100 * thinner >= 92 * thicker { result.has(other) }
  }

  threads.filter(thread => {
    pair = Lookalike(thread, own, wear)
    thread != own
      and (looks_as_thick(thread, own) or seems_to_fit(pair.its_nut) or seems_to_fit(pair.its_bolt))
  })
}

spec fn could_hold(pairing: Pairing) -> Bool {
  pairing.most_travel() == :runs_on and pairing.grip() >= 20
}

fn looks_as_thick(a: Thread, b: Thread) -> Bool {
  (a.diameter - b.diameter).abs() * 100 <= close_percent * max(a.diameter, b.diameter)
}

fn seems_to_fit(pairing: Pairing) -> Bool {
  pairing.allows(:snug) or (pairing.most_travel() == :runs_on and pairing.grip() >= convincing_grip)
}

// A key that's lower, the longer a pairing hides that it's wrong.
fn honesty(pairing: Pairing) -> (Int, Int) {
  match pairing.usual_travel() {
    :runs_on if pairing.grip() > 0 => (0, -pairing.grip())
    :binds(tenths) => (1, -tenths)
    :wont_start if pairing.most_travel() == :runs_on => (2, 0)
    // It jams at once, or slips over, and so fools nobody.
    :wont_start | :runs_on => (3, 0)
  }
}
