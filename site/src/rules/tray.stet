// The bolt that's in hand, and the bolts that are kept for the shopping list.
import json { Json }
import unicode
import ./bolt { Bolt }

pub const most_bolts = 50

pub type Name = Text where 1 <= it.char_count() <= 40
pub type Quantity = Int where 1 <= it <= 99

pub fn read_name(typed: Str) -> Name? { Name.of(unicode.trim(typed)) }

pub fn read_quantity(typed: Str) -> Quantity? { Quantity.of(try typed.trim().to_int()) }

pub data Kept { name: Name, quantity: Quantity, bolt: Bolt }
pub Kept is Json

pub type Refusal = no_reading | full

// Bolts are numbered as they're started, and a number is never used again. A bolt can only be kept
// before the next is started, so the order of the numbers is also the order of keeping.
pub type Tray { pub readonly in_hand: Bolt, pub readonly kept: List<Kept>, last_number: Int }
  claim @kept.size <= 50
  // No bolt is kept twice.
  // allow(slow-guard): there are at most 50.
  claim every later in 0..@kept.size {
    every earlier in 0..later { @kept[earlier].bolt.number < @kept[later].bolt.number }
  }
  // The list is never behind the bolt in hand.
  claim every it in @kept {
    if it.bolt.number == @in_hand.number { it.bolt == @in_hand }
  }
  claim @in_hand.number <= @last_number and every it in @kept { it.bolt.number <= @last_number }

pub Tray is Json

pub fn Tray.new(take in_hand: Bolt) -> Tray {
  Tray { last_number: in_hand.number, in_hand, kept: [] }
}

pub fn Tray.find(self, number: Int) -> Kept? { @kept.first_where(it => it.bolt.number == number) }

fn Tray.position(self, number: Int) -> Int? { @kept.find_where(it => it.bolt.number == number) }

// Whether the two have just the same kept bolts, but for the one with this number.
spec fn Tray.agrees_with(self, other: Tray, apart_from: Int) -> Bool {
  (every it in @kept { it.bolt.number == apart_from or other.kept.has(it) })
    and every it in other.kept { it.bolt.number == apart_from or @kept.has(it) }
}

// Takes the bolt in hand as it now is.
pub fn Tray.update(edit self, changed: Bolt) {
  require changed.number == @in_hand.number
  claim @in_hand == changed and @kept.size == old @kept.size
  claim every at, it in old @kept {
    @kept[at] == if it.bolt.number == changed.number { Kept { ..it, bolt: changed } } else { it }
  }

  if @position(changed.number) is some(at) { @kept[at].bolt = changed }
  @in_hand = changed
}

// Takes up another bolt, under a new number.
pub fn Tray.start(edit self, bolt: Bolt) {
  claim @kept == old @kept and @in_hand == Bolt { ..bolt, number: @in_hand.number }
  claim every it in @kept { it.bolt.number < @in_hand.number }

  @last_number += 1
  @in_hand = Bolt { ..bolt, number: @last_number }
}

// Returns false if that bolt isn't kept.
pub fn Tray.reopen(edit self, number: Int) -> Bool {
  claim @kept == old @kept and result == any it in @kept { it.bolt.number == number }
  claim if result { @in_hand.number == number } else { identical(self, old self) }

  found = @find(number) else return false
  @in_hand = found.bolt
  true
}

// Keeps the bolt in hand. One that's kept already, perhaps by another tab, is just relabeled.
pub fn Tray.keep(edit self, name: Name, quantity: Quantity) {
  spec was_kept = any it in old @kept { it.bolt.number == (old @in_hand).number }
  claim succeeds == (was_kept or (@in_hand.evidence.readings.size > 0 and old @kept.size < 50))
  claim if fails {
    identical(self, old self)
  } else {
    @kept.has(Kept { name, quantity, bolt: @in_hand })
  }

  claim @in_hand == old @in_hand and @agrees_with(old self, @in_hand.number)

  if @position(@in_hand.number) is not none { return @relabel(@in_hand.number, name, quantity) }
  if @in_hand.evidence.readings.is_empty() { fail Refusal.no_reading }
  @insert(Kept { name, quantity, bolt: @in_hand })
}

// Gives a kept bolt another name and quantity. It never keeps one that isn't kept.
pub fn Tray.relabel(edit self, number: Int, name: Name, quantity: Quantity) {
  claim @in_hand == old @in_hand and @kept.size == old @kept.size
  claim every at, it in old @kept {
    @kept[at] == if it.bolt.number == number { Kept { name, quantity, bolt: it.bolt } } else { it }
  }

  at = @position(number) else return
  @kept[at].name = name
  @kept[at].quantity = quantity
}

// Returns what was removed. If that bolt is in hand, it stays there.
pub fn Tray.remove(edit self, number: Int) -> Kept? {
  claim every it in @kept { it.bolt.number != number }
  claim every it in old @kept {
    if it.bolt.number == number { result == it }
  }

  claim @in_hand == old @in_hand and @agrees_with(old self, number)

  @kept.remove(try @position(number))
}

// Puts a bolt back in its place, unless it's been kept again. If it has stayed in hand, it comes
// back with whatever was done to it meanwhile.
pub fn Tray.restore(edit self, removed: Kept) {
  spec number = removed.bolt.number
  spec was_kept = any it in old @kept { it.bolt.number == number }
  claim succeeds == (was_kept or old @kept.size < 50)
  claim if fails or was_kept {
    identical(self, old self)
  } else {
    @kept.has(if number == @in_hand.number { Kept { ..removed, bolt: @in_hand } } else { removed })
  }

  claim @in_hand == old @in_hand and @agrees_with(old self, number)

  if @position(removed.bolt.number) is not none { return }
  @insert(
    if removed.bolt.number == @in_hand.number {
      Kept { ..removed, bolt: @in_hand }
    } else {
      removed
    }
  )
}

fn Tray.insert(edit self, entry: Kept) {
  proved require every it in @kept { it.bolt.number != entry.bolt.number }
  proved require entry.bolt.number != @in_hand.number or entry.bolt == @in_hand

  if @kept.size >= most_bolts { fail Refusal.full }
  at = @kept.find_where(it => it.bolt.number > entry.bolt.number) else @kept.size
  @kept.insert(at, entry)

  // The number is a new one only if the browser's storage was cleared since the bolt was removed.
  @last_number = max(@last_number, entry.bolt.number)
}
