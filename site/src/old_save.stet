// What the page saved before there were heads, lengths and a list. It's only ever read.
import json { Json }
import ./rules/bench { Bench }
import ./rules/bolt { Bolt }
import ./rules/evidence { Evidence }
import ./rules/length { Unit }
import ./rules/tray { Tray }
import ./workshop { Workshop }

pub data OldSave {
  bench: Bench = Bench {},
  is_bench_ready: Bool = false,
  bolt_number: Int = 1,
  evidence: Evidence = Evidence {},
  with_british: Bool = false,
  with_rare: Bool = false,
  unit: Unit = :millimeters,
  is_example: Bool = false,
}

pub OldSave is Json

pub fn OldSave.upgraded(self) -> Workshop {
  in_hand = Bolt {
    number: @bolt_number,
    evidence: @evidence,
    with_british: @with_british,
    with_rare: @with_rare,
  }

  Workshop {
    bench: @bench,
    is_bench_ready: @is_bench_ready,
    tray: Tray(in_hand),
    unit: @unit,
    is_example: @is_example,
  }
}
