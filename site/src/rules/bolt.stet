// One bolt: all that its owner has said of it, and what to order in its place.
import json { Json }
import ./evidence { Cautions, Evidence, Verdict }
import ./stock { BoltLength, Supply, stock_unit }
import ./thread { Thread }

pub table Head | label: Str {
  hex          | "Hex"
  socket_cap   | "Socket cap"
  pan          | "Pan"
  countersunk  | "Countersunk"
  other        | "Other"
}

pub Head is Json

pub data Bolt {
  key number: Int = 1,
  evidence: Evidence = Evidence {},
  with_british: Bool = false,
  with_rare: Bool = false,
  head: Head? = none,
  length: BoltLength? = none,
}

pub Bolt is Json

pub data Order { thread: Thread, supply: Supply, head: Head }

pub table Lack | label: Str {
  readings     | "more readings"
  a_match      | "a match"
  head         | "a head"
  length       | "a length"
}

// A countersunk bolt is measured overall and any other under its head, so one length can't do for
// both.
pub fn Bolt.set_head(edit self, head: Head) {
  spec is_same_way = (old @head == some(Head.countersunk)) == (head == :countersunk)
  claim identical(self, Bolt {
    ..old self,
    head,
    length: if is_same_way { old @length } else { none },
  })

  if @is_measured_overall() != (head == :countersunk) { @length = none }
  @head = head
}

pub fn Bolt.is_measured_overall(self) -> Bool { @head == :countersunk }

pub fn Bolt.is_begun(self) -> Bool {
  not @evidence.readings.is_empty() or @head is not none or @length is not none
}

pub fn Bolt.threads(self, known: [Thread]) -> List<Thread> {
  @evidence.considered(known, @with_british, @with_rare)
}

pub fn Bolt.verdict(self, known: [Thread]) -> Verdict { @evidence.verdict(@threads(known)) }

pub fn Bolt.cautions(self, known: [Thread]) -> Cautions {
  @evidence.cautions(@threads(known), known)
}

// Returns none until there's a size to buy, a head and a length.
pub fn Bolt.order(self, known: [Thread]) -> Order? {
  spec verdict = @evidence.verdict(@evidence.considered(known, @with_british, @with_rare))
  claim (result is not none) == (verdict is :found(_) and @head is not none and @length is not none)
  claim if result is some(order) {
    verdict == :found(order.thread)
      and @head == order.head
      and @length is some(length)
      and length.calls_for(order.supply, stock_unit(order.thread.family))
  }

  // Nobody orders a thread that one of their readings rules out, or the size of a nut that bound.
  claim if result is some(order) {
    @evidence.admits(order.thread) and not @evidence.has_bound(order.thread)
  }

  (head, length) = (try @head, try @length)
  :found(thread) = @verdict(known) else return none
  Order { thread, supply: length.supply(stock_unit(thread.family)), head }
}

pub fn Bolt.lacks(self, known: [Thread]) -> List<Lack> {
  claim result.is_empty() == (@order(known) is not none)

  var lacks: List<Lack> = match @verdict(known) {
    :found(_) => []
    :likely(_) | :several => [:readings]
    :nothing_fits => [:a_match]
  }

  if @head is none { lacks.push(:head) }
  if @length is none { lacks.push(:length) }
  lacks
}
