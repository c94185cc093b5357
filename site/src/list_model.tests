// The page against a plain list of bolts, written from the ticket's words. The proofs stop at the
// rules, and this checks that the page hands them every change, and shows what they answer.
import test_tabs { BrowserTab, open_tab }
import ./steps { keep, listed, measure_m8, open_form, open_with, record_diameter, record_length }

with test_tabs

table Shape   | label: Str {
  hex         | "Hex"
  countersunk | "Countersunk"
  other       | "Other"
}

// What's ordered for each length was worked out by hand.
table Reach | typed: Str | ordered: Str | is_cut: Bool {
  exact     | "30"       | "30 mm"      | false
  short     | "28"       | "30 mm"      | true
  long      | "35"       | "35 mm"      | false
}

type Step =
  | new_bolt(Shape, Reach)
  | keep(is_many: Bool)
  | head(Shape)
  | length(Reach)
  // This takes a diameter that no thread fits, or removes it.
  | conflict
  | reopen(position: u8)
  | remove(position: u8)
  | undo
  | reload
  | other_tab

type Steps = List<Step> where it.size <= 8

// Every bolt measures as an M8. `quantity` is none while it isn't kept.
data PlainBolt {
  name: Text,
  head: Shape,
  length: Reach?,
  has_conflict: Bool = false,
  quantity: Int? = none,
}

data Model {
  // These are all the bolts that were ever started.
  bolts: List<PlainBolt> = [],
  in_hand: Int = 0,
  in_order_of_keeping: List<Int> = [],
  // The bolt that Undo would bring back, as it was when it was removed.
  removed: (Int, PlainBolt)? = none,
}

fn Model.kept(self) -> List<Int> {
  @in_order_of_keeping.filter(at => @bolts[at].quantity is not none)
}

fn Model.put_down(self, tab: BrowserTab) {
  would_lose = @bolts[@in_hand].quantity is none
  expect tab.is_visible("Clear the readings") == would_lose
  if would_lose { tab.click("Clear the readings") }
}

fn Model.measure(edit self, tab: BrowserTab, head: Shape, length: Reach) {
  measure_m8(tab)
  tab.click(head.label)
  record_length(tab, length.typed)
  @in_hand = @bolts.size
  @bolts.push(PlainBolt { name: "Bolt {@in_hand}", head, length })
}

fn Model.follow(edit self, tab: BrowserTab, step: Step) {
  (kept, bolt) = (@kept(), @bolts[@in_hand])
  match step {
    :new_bolt(head, length) => {
      tab.click("New bolt")
      @put_down(tab)
      @measure(tab, head, length)
    }
    :keep(is_many) => {
      quantity = if is_many { 99 } else { 2 }
      if bolt.quantity is none {
        keep(tab, bolt.name, "{quantity}")
      } else {
        tab.type("Quantity", "{quantity}")
        tab.click("Save name and quantity")
      }

      @bolts[@in_hand].quantity = quantity
      if not @in_order_of_keeping.has(@in_hand) { @in_order_of_keeping.push(@in_hand) }
    }
    :head(head) => {
      tab.click(head.label)
      if head != bolt.head and [head, bolt.head].has(:countersunk) {
        @bolts[@in_hand].length = none
      }

      @bolts[@in_hand].head = head
    }
    :length(length) => {
      record_length(tab, length.typed)
      @bolts[@in_hand].length = length
    }
    :conflict => {
      if bolt.has_conflict {
        // A reload drops this reading's Undo, which would look just like a bolt's.
        tab.click("Remove 80 mm across")
        tab.reload()
        @removed = none
      } else {
        open_form(tab, "Diameter")
        record_diameter(tab, "80")
      }

      @bolts[@in_hand].has_conflict = not bolt.has_conflict
    }
    :reopen(position) => if not kept.is_empty() {
      at = kept[position % kept.size]
      tab.click("Reopen {@bolts[at].name}")
      @put_down(tab)
      @in_hand = at
    }
    :remove(position) => if not kept.is_empty() and @removed is none {
      at = kept[position % kept.size]
      tab.click("Remove {@bolts[at].name}")
      @removed = (at, @bolts[at])
      @bolts[at].quantity = none
    }
    :undo => if @removed.take() is some((at, was)) {
      tab.click("Undo")
      if @bolts[at].quantity is none {
        @bolts[at] = if at == @in_hand { PlainBolt { ..bolt, quantity: was.quantity } } else { was }
      }
    }
    :reload | :other_tab => @removed = none
  }
}

fn Model.rows(self) -> List<Text> {
  kept = @kept().map(at => @bolts[at])
  ready = kept.filter(bolt => not bolt.has_conflict and bolt.length is not none)
  var rows: List<Text> = if ready.is_empty() { [] } else { ["To order"] }
  for first in ready {
    line = ready.filter(bolt => {
      bolt == first
        or (bolt.head == first.head
          and bolt.head != :other
          and bolt.length?.ordered == first.length?.ordered)
    })

    if line[0] != first { continue }
    total = line.sum(bolt => bolt.quantity else 0)
    rows.push("{total} of M8 × 1.25 × {first.length?.ordered else ""}, {first.head.name} head")
    for bolt in line {
      rows.push("{bolt.name} ({bolt.quantity else 0})")
      if bolt.length is some(length) and length.is_cut { rows.push("Cut it to {length.typed} mm.") }
    }
  }

  if ready.size < kept.size { rows.push("Not ready") }
  for bolt in kept.filter(it => not ready.has(it)) {
    lacks = match (bolt.has_conflict, bolt.length) {
      (true, none) => "a match and a length"
      (true, some(_)) => "a match"
      (false, _) => "a length"
    }

    rows += ["{bolt.name} ({bolt.quantity else 0})", "Needs {lacks}."]
  }

  rows
}

// It begins with two kept bolts, so that most steps have something to work on.
fn play(steps: [Step]) {
  var tab = open_with(["Ruler", "Calipers"]), model = Model {}
  model.measure(tab, :hex, :short)
  opening: List<Step> = [:keep(false), :new_bolt(:hex, :exact), :keep(true)]
  for step in opening + steps {
    if step == :reload { tab.reload() }
    if step == :other_tab { tab = open_tab("/") }
    model.follow(tab, step)
    expect listed(tab) == model.rows()
  }
}

test "the shopping list agrees with a plain list of bolts" (steps: Steps) {
  set_time_limit(120s)
  play(steps)
}

test "a removed bolt comes back as it was removed, unless it has stayed in hand" {
  play([
    :remove(1), :head(:countersunk), :undo, :length(:long),
    :remove(1), :conflict, :reopen(0), :undo,
    :other_tab, :conflict, :new_bolt(:hex, :exact), :keep(false), :reload, :reopen(0), :conflict,
  ])
}
