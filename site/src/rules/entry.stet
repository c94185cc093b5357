// What the shopping list says of each bolt. The screen and the copied text both go by this, so a
// note that's added here reaches both.
import ./bolt { Lack }
import ./length { Measure }
import ./shopping { Item }
import ./thread { Thread }
import ./tray { Kept }
import ./warning { Warning }

pub type Note =
  | choice(over: List<Thread>)
  | cut(to: Measure)
  | retry(nut: Thread)
  | lacks(List<Lack>)

pub data Entry { kept: Kept, notes: List<Note>, warnings: List<Warning> }

pub fn Entry.to_order(item: Item, known: [Thread]) -> Entry {
  (bolt, order) = (item.kept.bolt, item.order)
  var notes = List<Note>()
  if not order.chosen_over.is_empty() { notes.push(:choice(order.chosen_over)) }
  if order.supply is :cut(_, to) { notes.push(:cut(to)) }
  for nut in bolt.evidence.nuts_to_retry() { notes.push(:retry(nut)) }
  Entry { kept: item.kept, notes, warnings: bolt.warnings(known) }
}

// Nothing is bought for it yet, so it has no advice and no warnings.
pub fn Entry.not_ready(kept: Kept, known: [Thread]) -> Entry {
  Entry { kept, notes: [:lacks(kept.bolt.lacks(known))], warnings: [] }
}
