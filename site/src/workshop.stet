// All that the page saves, as one value.
import json { Json }
import ./example { example_bench, example_bolt }
import ./rules/bench { Bench }
import ./rules/bolt { Bolt }
import ./rules/length { Unit }
import ./rules/tray { Tray }

pub data Workshop {
  bench: Bench = Bench {},
  is_bench_ready: Bool = false,
  tray: Tray = Tray(Bolt {}),
  unit: Unit = :millimeters,
  is_example: Bool = false,
}

pub Workshop is Json

// Only the kept bolts stay.
pub fn Workshop.show_example(edit self) {
  self = Workshop { bench: example_bench, is_bench_ready: true, tray: @tray, is_example: true }
  @tray.start(example_bolt)
}

// The example's bench and tick boxes go with its bolt, unless the person has made the bench their
// own.
pub fn Workshop.leave_example(edit self) {
  if @is_example and @bench == example_bench {
    self = Workshop { tray: @tray }
    @tray.start(Bolt {})
  }

  @is_example = false
}
