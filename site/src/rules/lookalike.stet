// The threads that could be mistaken for a bolt's own.
import ./nut { Pairing }
import ./thread { Thread, Wear }

// Diameters that are within this percentage of each other look the same.
const close_percent = 8

// With less grip than this, a nut is plainly too large.
const convincing_grip = 20

pub data Lookalike { thread: Thread, its_nut: Pairing, its_bolt: Pairing }

pub fn Lookalike.is_bolt_worse(self) -> Bool { honesty(@its_bolt) < honesty(@its_nut) }

// The most deceptive comes first, which is the one that goes furthest before anything feels wrong.
pub fn lookalikes(own: Thread, wear: Wear, threads: [Thread]) -> List<Lookalike> {
  others = threads.filter(thread => thread != own).map(thread => Lookalike {
    thread,
    its_nut: Pairing { nut: thread, bolt: own, wear },
    // A bolt that's bought by mistake is a new one.
    its_bolt: Pairing { nut: own, bolt: thread, wear: :crisp },
  })

  others
    .filter(
      it => looks_as_thick(it.thread, own) or seems_to_fit(it.its_nut) or seems_to_fit(it.its_bolt)
    )
    .sorted_by(it => min(honesty(it.its_nut), honesty(it.its_bolt)))
}

fn looks_as_thick(a: Thread, b: Thread) -> Bool {
  (a.diameter - b.diameter).abs() * 100 <= close_percent * max(a.diameter, b.diameter)
}

fn seems_to_fit(pairing: Pairing) -> Bool {
  pairing.allows(:snug)
    or (pairing.usual_travel() == :runs_on and pairing.grip() >= convincing_grip)
}

// A key that's lower, the longer a pairing hides that it's wrong.
fn honesty(pairing: Pairing) -> (Int, Int) {
  match pairing.usual_travel() {
    :runs_on => (0, -pairing.grip())
    :binds(tenths) => (1, -tenths)
    :wont_start => (2, 0)
  }
}
