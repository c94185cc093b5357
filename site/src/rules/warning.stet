// The warnings that come with a result: threads that are out of the running, but that the bolt
// could be on some condition.
import ./evidence { Evidence }
import ./reading { Reading, rust_keeps_what_fits }
import ./thread { Ridges, Thread, Wear }

// The warnings are given in this order.
pub table Condition | label: Str {
  worn              | "it’s rusty or worn"
  british           | "it’s British"
  british_and_worn  | "it’s both British and rusty or worn"
  rare              | "it’s rare"
  rare_and_worn     | "it’s both rare and rusty or worn"
  miscounted        | "the count is out by one ridge"
}

pub data Warning { key condition: Condition, threads: List<Thread> }

// A condition that would let in no thread has no warning.
pub fn warnings(evidence: Evidence, considered: [Thread], known: [Thread]) -> List<Warning> {
  // Whatever the person said of its wear and its origin, a bolt that was read honestly is in the
  // running or in a warning, and not just in the one about a miscount.
  claim every thread in known {
    every wear: Wear {
      if every reading in evidence.readings { reading.fits(thread, wear) } {
        (considered.has(thread) and evidence.admits(thread)) or any warning in result {
          warning.condition != :miscounted and warning.threads.has(thread)
        }
      }
    }
  }

  // Each condition is warned of with just the threads that it would let in.
  claim every condition: Condition {
    every thread: Thread {
      is_warned = any warning in result {
        warning.condition == condition and warning.threads.has(thread)
      }

      is_warned == lets_in(condition, thread, evidence, considered, known)
    }
  }

  claim every warning in result {
    if warning.condition == :miscounted { warning.threads == one_ridge_away(evidence, considered) }
  }

  // No condition is warned of twice.
  claim every condition: Condition { result.count(it => it.condition == condition) <= 1 }

  // No warning names a thread that's in the running, or the size of a nut that bound.
  claim every warning in result {
    every thread in warning.threads {
      not evidence.running(considered).has(thread) and not evidence.has_bound(thread)
    }
  }

  prove every reading in evidence.readings {
    every thread in known {
      every wear: Wear {
        if reading.fits(thread, wear) { reading.fits(thread, :rough) }
      }
    }
  } by {
    rust_keeps_what_fits(reading, thread, wear)
  }

  // Only British and rare threads are ever left out.
  left_out = known.filter(thread => not considered.has(thread))
  british = left_out.filter(thread => not thread.family.is_rare)
  rare = left_out.filter(thread => thread.family.is_rare)
  all = Condition.all.map(condition => {
    threads = match condition {
      :worn => lost_to_wear(evidence, considered)
      :british => evidence.running(british)
      :british_and_worn => lost_to_wear(evidence, british)
      :rare => evidence.running(rare)
      :rare_and_worn => lost_to_wear(evidence, rare)
      :miscounted => one_ridge_away(evidence, considered)
    }

    Warning { condition, threads }
  })

  all.filter(warning => not warning.threads.is_empty())
}

// Whether the thread is out of the running, but would be in it on this condition.
spec fn lets_in(
  condition: Condition,
  thread: Thread,
  evidence: Evidence,
  considered: [Thread],
  known: [Thread],
) -> Bool {
  is_left_out = known.has(thread) and not considered.has(thread)
  is_rare = thread.family.is_rare
  match condition {
    :worn => considered.has(thread) and needs_wear(evidence, thread)
    :british => is_left_out and not is_rare and evidence.admits(thread)
    :british_and_worn => is_left_out and not is_rare and needs_wear(evidence, thread)
    :rare => is_left_out and is_rare and evidence.admits(thread)
    :rare_and_worn => is_left_out and is_rare and needs_wear(evidence, thread)
    :miscounted => considered.has(thread) and needs_miscount(evidence, thread)
  }
}

// The threads that are out, but would be in if the ridges were rusty or worn.
fn lost_to_wear(evidence: Evidence, threads: [Thread]) -> List<Thread> {
  claim every thread: Thread {
    result.has(thread) == (threads.has(thread) and needs_wear(evidence, thread))
  }

  claim every thread in result { not evidence.has_bound(thread) }

  Evidence { ..evidence, wear: :rough }.running(threads)
    .filter(thread => not evidence.admits(thread))
}

spec fn needs_wear(evidence: Evidence, thread: Thread) -> Bool {
  not evidence.admits(thread)
    and every reading in evidence.readings { reading.fits(thread, :rough) }
}

// The threads that are out, but would be in if a count of ridges were one more or one fewer. It's
// the easiest mistake to make, and no tool's error covers it.
fn one_ridge_away(evidence: Evidence, threads: [Thread]) -> List<Thread> {
  claim every thread: Thread {
    result.has(thread) == (threads.has(thread) and needs_miscount(evidence, thread))
  }

  claim every thread in result { not evidence.has_bound(thread) }

  threads.filter(thread => {
    not evidence.admits(thread)
      and evidence.readings.all(reading => nearly_fits(reading, thread, evidence.wear))
  })
}

spec fn needs_miscount(evidence: Evidence, thread: Thread) -> Bool {
  not evidence.admits(thread) and every reading in evidence.readings {
    reading.fits(thread, evidence.wear) or fits_if_miscounted(reading, thread, evidence.wear)
  }
}

spec fn fits_if_miscounted(reading: Reading, thread: Thread, wear: Wear) -> Bool {
  :ridges(tool, count, span) = reading else return false
  (count > 1 and Reading.ridges(tool, count - 1, span).fits(thread, wear))
    or (count < 200 and Reading.ridges(tool, count + 1, span).fits(thread, wear))
}

fn nearly_fits(reading: Reading, thread: Thread, wear: Wear) -> Bool {
  claim result == (reading.fits(thread, wear) or fits_if_miscounted(reading, thread, wear))

  :ridges(tool, count, span) = reading else return reading.fits(thread, wear)
  counts = [count - 1, count, count + 1].filter_map(other => Ridges.of(other))
  counts.any(other => Reading.ridges(tool, other, span).fits(thread, wear))
}
