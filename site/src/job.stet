// The page's state: the bench, and the bolt that's on it. It outlasts a reload.
import json { Json }
import storage
import ./rules/bench { Bench }
import ./rules/bolt { Bolt, Head }
import ./rules/catalog
import ./rules/evidence { Evidence }
import ./rules/length { Measure, Unit, micron, millimeter }
import ./rules/reading { Reading, Tool }
import ./rules/stock { BoltLength }
import ./rules/thread { Thread, Wear }

data Job {
  bench: Bench = Bench {},
  is_bench_ready: Bool = false,
  bolt: Bolt = Bolt {},
  unit: Unit = :millimeters,
  is_example: Bool = false,
}

Job is Json {
  is_saved = true
  version = 2
  fn upgrade(take old: JobV1) -> Job {
    Job {
      bench: old.bench,
      is_bench_ready: old.is_bench_ready,
      bolt: Bolt {
        number: old.bolt_number,
        evidence: old.evidence,
        with_british: old.with_british,
        with_rare: old.with_rare,
      },
      unit: old.unit,
      is_example: old.is_example,
    }
  }
}

// What the page saved before a bolt had a head and a length.
data JobV1 {
  bench: Bench = Bench {},
  is_bench_ready: Bool = false,
  bolt_number: Int = 1,
  evidence: Evidence = Evidence {},
  with_british: Bool = false,
  with_rare: Bool = false,
  unit: Unit = :millimeters,
  is_example: Bool = false,
}

JobV1 is Json

live saved = storage.slot("job", Job {})

pub live bench = @saved.value.bench
pub live is_bench_ready = @saved.value.is_bench_ready and not @bench.is_empty()
pub live bolt = @saved.value.bolt
pub live evidence = @bolt.evidence
pub live is_example = @saved.value.is_example
pub live unit = @saved.value.unit

pub live has_own_readings = @evidence.readings.any(reading => {
  not (@is_example and example.bolt.evidence.readings.has(reading))
})

pub live threads = @bolt.threads(catalog.all)
pub live running = @evidence.running(@threads)
pub live verdict = @evidence.verdict(@threads)
pub live order = @bolt.order(catalog.all)
pub live question = @bench.next_question(@evidence, @threads)

// The bolt's size, once that's known. UNC and Whitworth may still both be in the running.
pub live sized = @running.first_where(first => @running.all(other => other.is_same_size(first)))

pub fn set_tool(tool: Tool, is_at_hand: Bool) {
  @saved.change(job => {
    job.bench.tools.retain(other => other != tool)
    if is_at_hand { job.bench.tools.push(tool) }
  })
}

pub fn set_gauge(is_at_hand: Bool) { @saved.change(job => job.bench.has_gauge = is_at_hand) }

pub fn set_nuts(nuts: [Thread]) { @saved.change(job => job.bench.nuts = nuts) }

pub fn set_bench_ready(is_ready: Bool) { @saved.change(job => job.is_bench_ready = is_ready) }

pub fn set_unit(chosen: Unit) { @saved.change(job => job.unit = chosen) }

fn change_bolt(change: pure fn(edit Bolt)) { @saved.change(job => change(edit job.bolt)) }

pub fn record(reading: Reading) {
  change_bolt(it => if not it.evidence.readings.has(reading) { it.evidence.readings.push(reading) })
}

pub fn remove(reading: Reading) {
  change_bolt(it => it.evidence.readings.retain(other => other != reading))
}

pub fn set_wear(wear: Wear) { change_bolt(it => it.evidence.wear = wear) }

pub fn set_with_british(is_wanted: Bool) { change_bolt(it => it.with_british = is_wanted) }

pub fn set_with_rare(is_wanted: Bool) { change_bolt(it => it.with_rare = is_wanted) }

pub fn set_head(head: Head) { change_bolt(it => it.set_head(head)) }

pub fn set_length(length: BoltLength) { change_bolt(it => it.length = length) }

pub fn start_new_bolt() {
  @saved.change(job => {
    // The example's bench goes with its bolt, unless the person has made it their own.
    if job.is_example and job.bench == example.bench {
      job = Job { bolt: Bolt { number: job.bolt.number } }
    }

    job.is_example = false
    job.bolt = Bolt {
      number: job.bolt.number + 1,
      with_british: job.bolt.with_british,
      with_rare: job.bolt.with_rare,
    }
  })
}

pub fn show_example() {
  @saved.set(Job { ..example, bolt: Bolt { ..example.bolt, number: @bolt.number + 1 } })
}

const example: Job = classic_mix_up()

// A 5/16 in bolt that measures like an M8.
fn classic_mix_up() -> Job {
  m8 = catalog.named("M8 × 1.25") else panic("M8 is in the catalog")
  readings: List<Reading> = [
    :diameter(:calipers, Measure { length: 7820 * micron, unit: :millimeters }),
    :trial(m8, :binds(2)),
    :ridges(:ruler, 17, Measure { length: 24 * millimeter, unit: :millimeters }),
  ]
  Job {
    bench: Bench { tools: [:ruler, :calipers], nuts: [m8] },
    is_bench_ready: true,
    bolt: Bolt { evidence: Evidence { readings } },
    is_example: true,
  }
}
