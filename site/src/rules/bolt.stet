// One bolt: all that its owner has said of it, and what to order in its place.
import json { Json }
import ./evidence { Evidence, Verdict }
import ./stock { BoltLength, Supply, stock_unit }
import ./thread { Thread }
import ./warning { Warning }

pub table Head | label: Str {
  hex          | "Hex"
  socket_cap   | "Socket cap"
  pan          | "Pan"
  countersunk  | "Countersunk"
  other        | "Other"
}

pub Head is Json

pub data Bolt {
  key number: Int = 1,
  evidence: Evidence = Evidence {},
  with_british: Bool = false,
  with_rare: Bool = false,
  head: Head? = none,
  length: BoltLength? = none,
  // The thread that its owner picked out of a tie. It stays here even while it's set aside.
  choice: Thread? = none,
}

pub Bolt is Json

// `chosen_over` is empty unless the thread is its owner's choice.
pub data Order { thread: Thread, supply: Supply, head: Head, chosen_over: List<Thread> = [] }

pub table Lack | label: Str {
  readings     | "more readings"
  a_choice     | "more readings or a choice"
  a_match      | "a match"
  head         | "a head"
  length       | "a length"
}

// A countersunk bolt is measured overall and any other under its head, so one length can't do for
// both.
pub fn Bolt.set_head(edit self, head: Head) {
  spec is_same_way = (old @head == some(Head.countersunk)) == (head == :countersunk)
  claim identical(self, Bolt {
    ..old self,
    head,
    length: if is_same_way { old @length } else { none },
  })

  if @is_measured_overall() != (head == :countersunk) { @length = none }
  @head = head
}

pub fn Bolt.is_measured_overall(self) -> Bool { @head == :countersunk }

pub fn Bolt.is_begun(self) -> Bool {
  not @evidence.readings.is_empty()
    or @head is not none
    or @length is not none
    or @choice is not none
}

pub fn Bolt.threads(self, known: [Thread]) -> List<Thread> {
  @evidence.considered(known, @with_british, @with_rare, @choice)
}

pub fn Bolt.running(self, known: [Thread]) -> List<Thread> { @evidence.running(@threads(known)) }

// A choice settles a tie, but can't overrule a reading or stand in for one. So this is none while
// the readings rule its thread out, or are too few to confirm any.
pub fn Bolt.standing_choice(self, known: [Thread]) -> Thread? {
  claim result == if @is_settled_by_choice(known) { @choice } else { none }

  chosen = try @choice
  if known.has(chosen) and @evidence.admits(chosen) and @evidence.is_thorough() {
    chosen
  } else {
    none
  }
}

spec fn Bolt.is_settled_by_choice(self, known: [Thread]) -> Bool {
  @choice is some(chosen) and @running(known).has(chosen) and @evidence.is_confirmed()
}

spec fn Bolt.awaits_choice(self, known: [Thread]) -> Bool {
  @running(known).size is 2 | 3 and @evidence.is_confirmed() and not @is_settled_by_choice(known)
}

pub fn Bolt.verdict(self, known: [Thread]) -> Verdict {
  claim if @is_settled_by_choice(known) {
    result is :found(thread) and @choice == thread
  } else {
    result == @evidence.verdict(@evidence.considered(known, @with_british, @with_rare, @choice))
  }

  // The page never chooses: a size that its owner didn't pick is the only one in the running.
  claim if result.thread() is some(named) and @choice != named { @running(known) == [named] }

  // No choice overrules a reading or a nut that bound, or makes up for too few readings.
  claim if result.thread() is some(named) {
    @evidence.admits(named) and not @evidence.has_bound(named)
  }

  claim if result is :found(_) { @evidence.is_confirmed() }

  if @standing_choice(known) is some(chosen) { return :found(chosen) }
  @evidence.verdict(@threads(known))
}

// The threads that its owner may choose from.
pub fn Bolt.options(self, known: [Thread]) -> List<Thread> {
  claim result == if @awaits_choice(known) { @running(known) } else { [] }

  if not @evidence.is_thorough() or @standing_choice(known) is not none { return [] }
  running = @running(known)
  if 2 <= running.size <= 3 { running } else { [] }
}

// It does nothing unless the thread is on offer, since another tab may have changed the bolt.
pub fn Bolt.choose(edit self, thread: Thread, known: [Thread]) {
  spec before = old self
  claim if before.options(known).has(thread) {
    identical(self, Bolt { ..before, choice: thread }) and @verdict(known) == :found(thread)
  } else {
    identical(self, before)
  }

  // A first choice leaves the same threads in the running, and the same warnings.
  claim if before.choice is none {
    @running(known) == before.running(known) and @warnings(known) == before.warnings(known)
  }

  if @options(known).has(thread) { @choice = thread }
}

// The other threads in the running, if the size to buy is its owner's choice.
pub fn Bolt.chosen_over(self, known: [Thread]) -> List<Thread> {
  // Whenever a size is to be bought while others are in the running, this has just those others.
  claim if @verdict(known) is :found(bought) {
    every other: Thread {
      result.has(other) == (@running(known).has(other) and other != bought)
    }
  }

  // Nothing is marked as a choice unless it was one.
  claim result.is_empty() or (@choice is some(chosen) and @verdict(known) == :found(chosen))

  chosen = @standing_choice(known) else return []
  @running(known).filter(thread => thread != chosen)
}

pub fn Bolt.warnings(self, known: [Thread]) -> List<Warning> {
  warning.warnings(@evidence, @threads(known), known)
}

// Returns none until there's a size to buy, a head and a length.
pub fn Bolt.order(self, known: [Thread]) -> Order? {
  spec verdict = @verdict(known)
  claim (result is not none) == (verdict is :found(_) and @head is not none and @length is not none)
  claim if result is some(order) {
    verdict == :found(order.thread)
      and order.chosen_over == @chosen_over(known)
      and @head == order.head
      and @length is some(length)
      and length.calls_for(order.supply, stock_unit(order.thread.family))
  }

  // Nobody orders a thread that one of their readings rules out, or the size of a nut that bound.
  claim if result is some(order) {
    @evidence.admits(order.thread) and not @evidence.has_bound(order.thread)
  }

  (head, length) = (try @head, try @length)
  :found(thread) = @verdict(known) else return none
  supply = length.supply(stock_unit(thread.family))
  Order { thread, supply, head, chosen_over: @chosen_over(known) }
}

pub fn Bolt.lacks(self, known: [Thread]) -> List<Lack> {
  claim result.is_empty() == (@order(known) is not none)
  claim result.has(:a_choice) == @awaits_choice(known)

  var lacks: List<Lack> = match @verdict(known) {
    :found(_) => []
    :several if not @options(known).is_empty() => [:a_choice]
    :likely(_) | :several => [:readings]
    :nothing_fits => [:a_match]
  }

  if @head is none { lacks.push(:head) }
  if @length is none { lacks.push(:length) }
  lacks
}
