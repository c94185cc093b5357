// Shorthand for the tests of the rules.
import ./bolt { Bolt, Head }
import ./catalog
import ./evidence { Evidence }
import ./length { Measure }
import ./reading { Reading, Tool }
import ./stock { BoltLength }
import ./thread { Ridges, Thread }

// The threads that the key starts with.
pub const usual: List<Thread> = catalog.all.filter(thread => thread.family.is_common())

pub fn size(name: Str) -> Thread { catalog.named(name) else panic("no such thread") }

pub fn measure(text: Str) -> Measure { Measure.read(text, :millimeters) else panic("not a length") }

pub fn names(threads: [Thread]) -> List<Text> { threads.map(thread => thread.name) }

pub fn across(tool: Tool, text: Str) -> Reading { :diameter(tool, measure(text)) }

pub fn ridges(count: Ridges, text: Str) -> Reading { :ridges(:ruler, count, measure(text)) }

pub fn by_ruler(text: Str) -> BoltLength { BoltLength { tool: :ruler, measure: measure(text) } }

// It's 1/4-20 UNC or 1/4-20 BSW.
pub fn a_quarter_inch() -> Bolt {
  evidence = Evidence { readings: [across(:calipers, "6.25"), ridges(20, "25.4")] }
  Bolt { evidence, with_british: true, head: :hex, length: by_ruler("1 in") }
}

// Its size to buy is M8 × 1.25.
pub fn an_m8(head: Head, length: Str) -> Bolt {
  evidence = Evidence { readings: [across(:calipers, "7.85"), ridges(16, "20")] }
  Bolt { evidence, head, length: by_ruler(length) }
}
