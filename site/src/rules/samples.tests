// Shorthand for the tests of the rules.
import ./catalog
import ./length { Measure }
import ./thread { Thread }

pub fn size(name: Str) -> Thread { catalog.named(name) else panic("no such thread") }

pub fn measure(text: Str) -> Measure { Measure.read(text, :millimeters) else panic("not a length") }
