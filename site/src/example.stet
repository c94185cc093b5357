// What "See an example" shows: a 5/16 in bolt that measures like an M8.
import ./rules/bench { Bench }
import ./rules/bolt { Bolt }
import ./rules/catalog
import ./rules/evidence { Evidence }
import ./rules/length { Measure, micron, millimeter }
import ./rules/thread { Thread }

const m8: Thread = catalog.named("M8 × 1.25") else panic("M8 is in the catalog")

pub const example_bench = Bench { tools: [:ruler, :calipers], nuts: [m8] }

pub const example_bolt = Bolt {
  evidence: Evidence {
    readings: [
      :diameter(:calipers, Measure { length: 7820 * micron, unit: :millimeters }),
      :trial(m8, :binds(2)),
      :ridges(:ruler, 17, Measure { length: 24 * millimeter, unit: :millimeters }),
    ],
  },
}
