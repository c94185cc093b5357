// The page's state: the bench, the bolt that's on it and those that are kept. It outlasts a reload.
import storage
import widgets/toasts
import ./example { example_bolt }
import ./old_save { OldSave }
import ./rules/bolt { Bolt, Head }
import ./rules/catalog
import ./rules/length { Unit }
import ./rules/reading { Reading, Tool }
import ./rules/shopping { shopping_list }
import ./rules/stock { BoltLength }
import ./rules/thread { Thread, Wear }
import ./rules/tray { Kept, Name, Quantity, Tray }

// The older key is only read, and counts until the first save. An older page that's still open in
// some tab goes on writing there, and would drop a list that it knows nothing of.
live saved_before = storage.slot("job", OldSave {})
live saved = storage.slot("workshop", @saved_before.value.upgraded())

pub live bench = @saved.value.bench
pub live is_bench_ready = @saved.value.is_bench_ready and not @bench.is_empty()
pub live bolt = @saved.value.tray.in_hand
pub live evidence = @bolt.evidence
pub live is_example = @saved.value.is_example
pub live unit = @saved.value.unit

pub live kept = @saved.value.tray.kept
pub live kept_as = @saved.value.tray.find(@bolt.number)
pub live list = shopping_list(@kept, catalog.all)

pub live has_unkept_readings = @kept_as is none and @evidence.readings.any(reading => {
  not (@is_example and example_bolt.evidence.readings.has(reading))
})

pub live threads = @bolt.threads(catalog.all)
pub live running = @bolt.running(catalog.all)
pub live verdict = @bolt.verdict(catalog.all)
pub live order = @bolt.order(catalog.all)
pub live standing_choice = @bolt.standing_choice(catalog.all)

pub live question = if @standing_choice is none {
  @bench.next_question(@evidence, @threads)
} else {
  none
}

// There's none while several threads are left and the key may yet tell them apart.
pub live has_result = @verdict != :several or (@question is none and @is_bench_ready)

// The bolt's thread, once its size is chosen or known. UNC and Whitworth of that size may still
// both be in the running, and then this is the first.
pub live own_thread = @standing_choice
  else @running.first_where(first => @running.all(other => other.is_same_size(first)))

pub fn set_tool(tool: Tool, is_at_hand: Bool) {
  @saved.change(shop => {
    shop.bench.tools.retain(other => other != tool)
    if is_at_hand { shop.bench.tools.push(tool) }
  })
}

pub fn set_gauge(is_at_hand: Bool) { @saved.change(shop => shop.bench.has_gauge = is_at_hand) }

pub fn set_nuts(nuts: [Thread]) { @saved.change(shop => shop.bench.nuts = nuts) }

pub fn set_bench_ready(is_ready: Bool) { @saved.change(shop => shop.is_bench_ready = is_ready) }

pub fn set_unit(chosen: Unit) { @saved.change(shop => shop.unit = chosen) }

// A tab that was asleep may still show a bolt that's been put down. What's done to that one mustn't
// land on the one that's in hand now.
fn change_in_hand<E>(change: pure fn(edit Tray) fails E) {
  shown = @bolt.number
  is_in_hand = @saved.change(shop => {
    if shop.tray.in_hand.number != shown { return false }
    change(edit shop.tray)
    true
  })

  if not is_in_hand {
    toasts.show("Another tab had moved on from that bolt, so nothing was changed.")
  }
}

fn change_bolt(change: pure fn(edit Bolt)) {
  change_in_hand((edit tray) => {
    var changed = copy tray.in_hand
    change(edit changed)
    tray.update(changed)
  })
}

pub fn record(reading: Reading) {
  change_bolt(it => if not it.evidence.readings.has(reading) { it.evidence.readings.push(reading) })
}

pub fn remove(reading: Reading) {
  change_bolt(it => it.evidence.readings.retain(other => other != reading))
}

pub fn set_wear(wear: Wear) { change_bolt(it => it.evidence.wear = wear) }

pub fn set_with_british(is_wanted: Bool) { change_bolt(it => it.with_british = is_wanted) }

pub fn set_with_rare(is_wanted: Bool) { change_bolt(it => it.with_rare = is_wanted) }

pub fn set_head(head: Head) { change_bolt(it => it.set_head(head)) }

pub fn set_length(length: BoltLength) { change_bolt(it => it.length = length) }

pub fn choose(thread: Thread) { change_bolt(it => it.choose(thread, catalog.all)) }

pub fn take_back_choice() { change_bolt(it => it.choice = none) }

pub fn keep(name: Name, quantity: Quantity) {
  if not @is_example { change_in_hand((edit tray) => tray.keep(name, quantity)) }
}

pub fn relabel(number: Int, name: Name, quantity: Quantity) {
  @saved.change(shop => shop.tray.relabel(number, name, quantity))
}

// Returns false if that bolt is no longer kept.
pub fn reopen(number: Int) -> Bool {
  @saved.change(shop => {
    if shop.tray.find(number) is none { return false }
    shop.leave_example()
    shop.tray.reopen(number)
  })
}

pub fn remove_kept(number: Int) -> Kept? { @saved.change(shop => shop.tray.remove(number)) }

pub fn restore(removed: Kept) { @saved.change(shop => shop.tray.restore(removed)) }

pub fn start_new_bolt() {
  @saved.change(shop => {
    shop.leave_example()
    shop.tray.start(Bolt {
      with_british: shop.tray.in_hand.with_british,
      with_rare: shop.tray.in_hand.with_rare,
    })
  })
}

pub fn show_example() { @saved.change(shop => shop.show_example()) }
