// All that's known about one bolt, and what follows from it.
import json { Json }
import ./length { Measure }
import ./reading { Reading, Tool, shortest_span }
import ./thread { Ridges, Thread, Wear }

pub data Evidence { readings: List<Reading> = [], wear: Wear = :used }
pub Evidence is Json

pub type Verdict =
  | nothing_fits
  | several
  // It's the only one left, but so little was measured that the bolt could be an unlisted size.
  | likely(Thread)
  | found(Thread)

pub fn Verdict.thread(self) -> Thread? {
  match self {
    :likely(thread) | :found(thread) => thread
    :nothing_fits | :several => none
  }
}

pub fn Evidence.admits(self, thread: Thread) -> Bool {
  claim result == every reading in @readings { reading.fits(thread, @wear) }
  claim if result { not @has_bound(thread) }

  @readings.all(reading => reading.fits(thread, @wear))
}

// Whether a nut of this thread's size has bound on the bolt, after any number of turns or none.
pub spec fn Evidence.has_bound(self, thread: Thread) -> Bool {
  any reading in @readings { is_bound_nut(reading, thread) }
}

// It compares the sizes itself, so that a slip in `is_same_size` can't empty the claims.
spec fn is_bound_nut(reading: Reading, thread: Thread) -> Bool {
  reading is :trial(nut, :binds(_) | :wont_start)
    and nut.diameter == thread.diameter
    and nut.pitch.span * thread.pitch.ridges == thread.pitch.span * nut.pitch.ridges
}

// The known threads that the key chooses among.
pub fn Evidence.considered(
  self,
  known: [Thread],
  with_british: Bool,
  with_rare: Bool,
  choice: Thread?,
) -> List<Thread> {
  // A British or rare thread is left out only if it wasn't asked for or chosen, and no nut of it
  // has gone on.
  claim every thread: Thread {
    has_gone_on = any reading in @readings {
      reading is :trial(nut, :snug | :loose) and nut == thread
    }

    is_unasked =
      (thread.family.is_british and not with_british) or (thread.family.is_rare and not with_rare)
    result.has(thread)
      == (known.has(thread) and (not is_unasked or has_gone_on or choice == thread))
  }

  known.filter(thread => {
    thread.family.is_common()
      or (with_british and thread.family.is_british)
      or (with_rare and thread.family.is_rare)
      or @readings.has(:trial(thread, :snug))
      or @readings.has(:trial(thread, :loose))
      or choice == thread
  })
}

pub fn Evidence.running(self, threads: [Thread]) -> List<Thread> {
  // A thread stays in the running just as long as it fits every reading.
  claim every thread in threads {
    if @admits(thread) { result.has(thread) }
  }

  claim every thread in result { threads.has(thread) and @admits(thread) }

  threads.filter(thread => @admits(thread))
}

pub fn Evidence.verdict(self, threads: [Thread]) -> Verdict {
  // A size is only named if it fits every reading, and no other does.
  claim if result.thread() is some(named) {
    threads.has(named) and every thread in threads { @admits(thread) == (thread == named) }
  }

  claim (result.thread() is not none) == (threads.count(thread => @admits(thread)) == 1)
  claim (result == :nothing_fits) == every thread in threads { not @admits(thread) }

  // Nobody is sent to buy the size of a nut that bound, whatever else they measured.
  claim if result.thread() is some(named) { not @has_bound(named) }

  // A size that's named is the size to buy just when it's confirmed, and otherwise only likely.
  claim if result.thread() is not none { (result is :found(_)) == @is_confirmed() }

  match @running(threads) {
    [] => :nothing_fits
    [only] => if @is_thorough() { :found(only) } else { :likely(only) }
    else => :several
  }
}

// It takes a diameter and a pitch, which a long count or a leaf gives, or else a snug nut.
pub spec fn Evidence.is_confirmed(self) -> Bool {
  diameter = any reading in @readings { reading is :diameter(_, _) }
  count = any reading in @readings {
    reading is :ridges(tool, _, span) and is_far_enough(tool, span)
  }

  leaf = any reading in @readings { reading is :leaf(_) }
  snug_nut = any reading in @readings { reading is :trial(_, :snug) }
  (diameter and (count or leaf)) or snug_nut
}

// These are README.md's distances, written out again: 5/16 in or 5 mm by ruler, and otherwise 2 mm.
spec fn is_far_enough(tool: Tool, span: Measure) -> Bool {
  match (tool, span.unit) {
    (:ruler, :inches) => 16 * span.length >= 5 * 254_000_000
    (:ruler, :millimeters) => span.length >= 50_000_000
    else => span.length >= 20_000_000
  }
}

// Whatever else is known, a short count never turns a likely size into the size to buy.
pub proof fn short_count_never_confirms(
  before: Evidence,
  after: Evidence,
  threads: [Thread],
  tool: Tool,
  count: Ridges,
  span: Measure,
) {
  require after.readings == before.readings + [Reading.ridges(tool, count, span)]
  require not is_far_enough(tool, span)
  claim if before.verdict(threads) is :likely(_) { after.verdict(threads) is not :found(_) }
}

pub fn Evidence.has_diameter(self) -> Bool { @readings.any(reading => reading is :diameter(_, _)) }

pub fn Evidence.has_pitch(self) -> Bool {
  @readings.any(reading => reading is :ridges(_, _, _) | :leaf(_))
}

// A short count rules threads out, but allows too many pitches to confirm one.
pub fn Evidence.has_sure_pitch(self) -> Bool {
  @readings.any(reading => match reading {
    :ridges(tool, _, span) => span.length >= shortest_span(tool, span.unit)
    :leaf(_) => true
    :diameter(_, _) | :trial(_, _) => false
  })
}

pub fn Evidence.is_thorough(self) -> Bool {
  (@has_diameter() and @has_sure_pitch()) or @readings.any(reading => reading is :trial(_, :snug))
}

// The threads that would be in the running if one reading hadn't been taken.
pub fn Evidence.running_without(self, doubted: Reading, threads: [Thread]) -> List<Thread> {
  // The size of a nut that bound never comes back, even when that very trial is the one in doubt.
  claim every thread: Thread {
    result.has(thread)
      == (threads.has(thread)
        and not @has_bound(thread)
        and every reading in @readings { reading == doubted or reading.fits(thread, @wear) })
  }

  @without(doubted)
    .running(threads)
    .filter(thread => not @readings.any(reading => reading.stops_size_of(thread)))
}

fn Evidence.without(self, doubted: Reading) -> Evidence {
  Evidence { readings: @readings.filter(reading => reading != doubted), wear: @wear }
}

// Whether this is a nut that stopped although its size fits every other reading, as a burr would
// do. The same burr would stop it again, so that doesn't count against it.
pub fn Evidence.is_worth_retrying(self, trial: Reading) -> Bool {
  claim result == (trial is :trial(nut, :binds(_) | :wont_start) and @may_be_burred(nut))

  nut = trial.stopped_nut() else return false
  @readings.all(reading => reading.stops_size_of(nut) or reading.fits(nut, @wear))
}

// Each is given once, in the order that they first stopped.
pub fn Evidence.nuts_to_retry(self) -> List<Thread> {
  claim every nut: Thread {
    has_stopped = any reading in @readings {
      reading is :trial(tried, :binds(_) | :wont_start) and tried == nut
    }

    result.has(nut) == (has_stopped and @may_be_burred(nut))
  }

  trials = @readings.filter(reading => @is_worth_retrying(reading))
  Set.of(trials.filter_map(trial => trial.stopped_nut())).keys()
}

// Whether the bolt could be of this thread, with a burr that stops every nut of its own size.
spec fn Evidence.may_be_burred(self, thread: Thread) -> Bool {
  every reading in @readings { is_bound_nut(reading, thread) or reading.fits(thread, @wear) }
}
