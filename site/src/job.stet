// The page's state: the bench, the bolt that's on it and those that are kept. It outlasts a reload.
import json { Json }
import storage
import widgets/toasts
import ./rules/bench { Bench }
import ./rules/bolt { Bolt, Head }
import ./rules/catalog
import ./rules/evidence { Evidence }
import ./rules/length { Measure, Unit, micron, millimeter }
import ./rules/reading { Reading, Tool }
import ./rules/shopping { shopping_list }
import ./rules/stock { BoltLength }
import ./rules/thread { Thread, Wear }
import ./rules/tray { Kept, Name, Quantity, Tray }

data Workshop {
  bench: Bench = Bench {},
  is_bench_ready: Bool = false,
  tray: Tray = Tray(Bolt {}),
  unit: Unit = :millimeters,
  is_example: Bool = false,
}

Workshop is Json

// What the page saved before there were heads, lengths and a list.
data Job {
  bench: Bench = Bench {},
  is_bench_ready: Bool = false,
  bolt_number: Int = 1,
  evidence: Evidence = Evidence {},
  with_british: Bool = false,
  with_rare: Bool = false,
  unit: Unit = :millimeters,
  is_example: Bool = false,
}

Job is Json

fn Job.upgraded(self) -> Workshop {
  in_hand = Bolt {
    number: @bolt_number,
    evidence: @evidence,
    with_british: @with_british,
    with_rare: @with_rare,
  }

  Workshop {
    bench: @bench,
    is_bench_ready: @is_bench_ready,
    tray: Tray(in_hand),
    unit: @unit,
    is_example: @is_example,
  }
}

// The older key is only read, and counts until the first save. An older page that's still open in
// some tab goes on writing there, and would drop a list that it knows nothing of.
live saved_before = storage.slot("job", Job {})
live saved = storage.slot("workshop", @saved_before.value.upgraded())

pub live bench = @saved.value.bench
pub live is_bench_ready = @saved.value.is_bench_ready and not @bench.is_empty()
pub live bolt = @saved.value.tray.in_hand
pub live evidence = @bolt.evidence
pub live is_example = @saved.value.is_example
pub live unit = @saved.value.unit

pub live kept = @saved.value.tray.kept
pub live kept_as = @saved.value.tray.find(@bolt.number)
pub live list = shopping_list(@kept, catalog.all)

pub live has_unkept_readings = @kept_as is none and @evidence.readings.any(reading => {
  not (@is_example and example.tray.in_hand.evidence.readings.has(reading))
})

pub live threads = @bolt.threads(catalog.all)
pub live running = @evidence.running(@threads)
pub live verdict = @bolt.verdict(catalog.all)
pub live order = @bolt.order(catalog.all)
pub live standing_choice = @bolt.standing_choice(catalog.all)

pub live question = if @standing_choice is none {
  @bench.next_question(@evidence, @threads)
} else {
  none
}

// There's none while several threads are left and the key may yet tell them apart.
pub live has_result = @verdict != :several or (@question is none and @is_bench_ready)

// The bolt's size, once that's chosen or known. UNC and Whitworth may still both be in the running.
pub live sized = @standing_choice
  else @running.first_where(first => @running.all(other => other.is_same_size(first)))

pub fn set_tool(tool: Tool, is_at_hand: Bool) {
  @saved.change(shop => {
    shop.bench.tools.retain(other => other != tool)
    if is_at_hand { shop.bench.tools.push(tool) }
  })
}

pub fn set_gauge(is_at_hand: Bool) { @saved.change(shop => shop.bench.has_gauge = is_at_hand) }

pub fn set_nuts(nuts: [Thread]) { @saved.change(shop => shop.bench.nuts = nuts) }

pub fn set_bench_ready(is_ready: Bool) { @saved.change(shop => shop.is_bench_ready = is_ready) }

pub fn set_unit(chosen: Unit) { @saved.change(shop => shop.unit = chosen) }

// A tab that was asleep may still show a bolt that's been put down. What's done to that one mustn't
// land on the one that's in hand now.
fn change_in_hand<E>(change: pure fn(edit Tray) fails E) {
  shown = @bolt.number
  is_in_hand = @saved.change(shop => {
    if shop.tray.in_hand.number != shown { return false }
    change(edit shop.tray)
    true
  })

  if not is_in_hand {
    toasts.show("Another tab had moved on from that bolt, so nothing was changed.")
  }
}

fn change_bolt(change: pure fn(edit Bolt)) {
  change_in_hand((edit tray) => {
    var changed = copy tray.in_hand
    change(edit changed)
    tray.update(changed)
  })
}

pub fn record(reading: Reading) {
  change_bolt(it => if not it.evidence.readings.has(reading) { it.evidence.readings.push(reading) })
}

pub fn remove(reading: Reading) {
  change_bolt(it => it.evidence.readings.retain(other => other != reading))
}

pub fn set_wear(wear: Wear) { change_bolt(it => it.evidence.wear = wear) }

pub fn set_with_british(is_wanted: Bool) { change_bolt(it => it.with_british = is_wanted) }

pub fn set_with_rare(is_wanted: Bool) { change_bolt(it => it.with_rare = is_wanted) }

pub fn set_head(head: Head) { change_bolt(it => it.set_head(head)) }

pub fn set_length(length: BoltLength) { change_bolt(it => it.length = length) }

pub fn choose(thread: Thread) { change_bolt(it => it.choose(thread, catalog.all)) }

pub fn take_back_choice() { change_bolt(it => it.choice = none) }

pub fn keep(name: Name, quantity: Quantity) {
  if not @is_example { change_in_hand((edit tray) => tray.keep(name, quantity)) }
}

pub fn relabel(number: Int, name: Name, quantity: Quantity) {
  @saved.change(shop => shop.tray.relabel(number, name, quantity))
}

// Returns false if that bolt is no longer kept.
pub fn reopen(number: Int) -> Bool {
  @saved.change(shop => {
    if shop.tray.find(number) is none { return false }
    shop.leave_example()
    shop.tray.reopen(number)
  })
}

pub fn remove_kept(number: Int) -> Kept? { @saved.change(shop => shop.tray.remove(number)) }

pub fn restore(removed: Kept) { @saved.change(shop => shop.tray.restore(removed)) }

pub fn start_new_bolt() {
  @saved.change(shop => {
    shop.leave_example()
    shop.tray.start(Bolt {
      with_british: shop.tray.in_hand.with_british,
      with_rare: shop.tray.in_hand.with_rare,
      choice: none,
    })
  })
}

pub fn show_example() {
  @saved.change(shop => {
    shop = Workshop { ..example, tray: shop.tray }
    shop.tray.start(example.tray.in_hand)
  })
}

// The example's bench and tick boxes go with its bolt, unless the person has made the bench their
// own.
fn Workshop.leave_example(edit self) {
  if @is_example and @bench == example.bench {
    self = Workshop { tray: @tray }
    @tray.start(Bolt {})
  }

  @is_example = false
}

const example: Workshop = classic_mix_up()

// A 5/16 in bolt that measures like an M8.
fn classic_mix_up() -> Workshop {
  m8 = catalog.named("M8 × 1.25") else panic("M8 is in the catalog")
  readings: List<Reading> = [
    :diameter(:calipers, Measure { length: 7820 * micron, unit: :millimeters }),
    :trial(m8, :binds(2)),
    :ridges(:ruler, 17, Measure { length: 24 * millimeter, unit: :millimeters }),
  ]
  Workshop {
    bench: Bench { tools: [:ruler, :calipers], nuts: [m8] },
    is_bench_ready: true,
    tray: Tray(Bolt { evidence: Evidence { readings } }),
    is_example: true,
  }
}
