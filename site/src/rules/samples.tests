// Shorthand for the tests of the rules.
import ./catalog
import ./length { Measure }
import ./reading { Reading, Tool }
import ./thread { Ridges, Thread }

// The threads that the key starts with.
pub const usual: List<Thread> = catalog.all.filter(thread => thread.family.is_common())

pub fn size(name: Str) -> Thread { catalog.named(name) else panic("no such thread") }

pub fn measure(text: Str) -> Measure { Measure.read(text, :millimeters) else panic("not a length") }

pub fn names(threads: [Thread]) -> List<Text> { threads.map(thread => thread.name) }

pub fn across(tool: Tool, text: Str) -> Reading { :diameter(tool, measure(text)) }

pub fn ridges(count: Ridges, text: Str) -> Reading { :ridges(:ruler, count, measure(text)) }
