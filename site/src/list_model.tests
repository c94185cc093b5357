// The page against a plain list of bolts, which repeats README.md's rules for the list on purpose.
// The proofs stop at the rules, and this checks that the page hands them every change, and shows
// what they answer.
import test_tabs { BrowserTab, css, open_tab }
import ./steps {
  british_box, keep, listed, measure_m8, measure_thread, open_form, open_with, record_diameter,
  record_length, take_back_button,
}

with test_tabs

table Shape   | label: Str {
  hex         | "Hex"
  countersunk | "Countersunk"
  other       | "Other"
}

// What's ordered for each length was worked out by hand. Each is cut from its length in inches.
table Reach | typed: Str | ordered: Str | is_cut: Bool | in_inches: Str {
  exact     | "30"       | "30 mm"      | false        | "1 1/4 in"
  short     | "28"       | "30 mm"      | true         | "1 1/4 in"
  long      | "35"       | "35 mm"      | false        | "1 1/2 in"
}

table Pick | thread: Str  | other: Str {
  unc      | "1/4-20 UNC" | "1/4-20 BSW"
  bsw      | "1/4-20 BSW" | "1/4-20 UNC"
}

// What can be typed for the bolt in hand, and left unsaved. A name is its first one, with an
// ending.
table Draft     | ending: Str    | quantity: Int | is_valid: Bool {
  more          | ""             | 8             | true
  renamed       | "b"            | 2             | true
  too_many      | "c"            | 100           | false
  name_too_long | "d".repeat(40) | 5             | false
}

type Step =
  | new_bolt(Shape, Reach, is_tied: Bool)
  | keep(is_many: Bool)
  | draft(Draft)
  | head(Shape)
  | length(Reach)
  // This takes a diameter that no thread fits, or removes it.
  | conflict
  | choose(Pick)
  | take_back
  | reopen(position: u8)
  | remove(position: u8)
  | undo
  | reload
  | other_tab

type Steps = List<Step> where it.size <= 8

// A bolt measures as an M8, or else is tied between the two picks. `quantity` is none while it
// isn't kept.
data PlainBolt {
  name: Text,
  head: Shape,
  length: Reach?,
  is_tied: Bool,
  choice: Pick? = none,
  has_conflict: Bool = false,
  quantity: Int? = none,
}

fn PlainBolt.lacks_choice(self) -> Bool { @is_tied and @choice is none and not @has_conflict }

// The thread and the length to order, if the bolt has both.
fn PlainBolt.purchase(self) -> Text? {
  if @has_conflict { return none }
  length = try @length
  if @is_tied {
    "{(try @choice).thread} × {length.in_inches}"
  } else {
    "M8 × 1.25 × {length.ordered}"
  }
}

data Model {
  // These are all the bolts that were ever started.
  bolts: List<PlainBolt> = [],
  in_hand: Int = 0,
  in_order_of_keeping: List<Int> = [],
  // The bolt that Undo would bring back, as it was when it was removed.
  removed: (Int, PlainBolt)? = none,
  // It's none unless the bolt in hand is kept.
  draft: Draft? = none,
}

fn Model.kept(self) -> List<Int> {
  @in_order_of_keeping.filter(at => @bolts[at].quantity is not none)
}

fn Model.typed_name(self, draft: Draft) -> Text { "Bolt {@in_hand}{draft.ending}" }

// Returns false if the bolt stays in hand.
fn Model.put_down(edit self, tab: BrowserTab) -> Bool {
  would_lose = @bolts[@in_hand].quantity is none
  expect tab.is_visible("Clear the readings") == would_lose
  if would_lose { tab.click("Clear the readings") }

  draft = copy (@draft else return true)
  if not draft.is_valid {
    expect tab.has_text(css(".toast"), "“{@bolts[@in_hand].name}” is still in hand.")
    return false
  }

  @bolts[@in_hand].name = @typed_name(draft)
  @bolts[@in_hand].quantity = draft.quantity
  @draft = none
  true
}

fn Model.measure(edit self, tab: BrowserTab, head: Shape, length: Reach, is_tied: Bool) {
  if is_tied { measure_thread(tab, "6.25", "20", "25.4") } else { measure_m8(tab) }
  tab.click(head.label)
  record_length(tab, length.typed)
  @in_hand = @bolts.size
  @bolts.push(PlainBolt { name: "Bolt {@in_hand}", head, length, is_tied })
}

fn Model.follow(edit self, tab: BrowserTab, step: Step) {
  (kept, bolt) = (@kept(), @bolts[@in_hand])
  match step {
    :new_bolt(head, length, is_tied) => {
      tab.click("New bolt")
      if @put_down(tab) { @measure(tab, head, length, is_tied) }
    }
    :keep(is_many) => {
      quantity = if is_many { 99 } else { 2 }
      if bolt.quantity is none {
        keep(tab, bolt.name, "{quantity}")
      } else {
        if @draft.take() is not none { tab.type("Name", bolt.name) }
        tab.type("Quantity", "{quantity}")
        tab.click("Save name and quantity")
      }

      @bolts[@in_hand].quantity = quantity
      if not @in_order_of_keeping.has(@in_hand) { @in_order_of_keeping.push(@in_hand) }
    }
    :draft(draft) => {
      tab.type("Name", @typed_name(draft))
      tab.type("Quantity", "{draft.quantity}")
      if bolt.quantity is not none { @draft = draft }
    }
    :head(head) => {
      tab.click(head.label)
      if head != bolt.head and [head, bolt.head].has(:countersunk) {
        @bolts[@in_hand].length = none
      }

      @bolts[@in_hand].head = head
    }
    :length(length) => {
      record_length(tab, length.typed)
      @bolts[@in_hand].length = length
    }
    :conflict => {
      if bolt.has_conflict {
        // A reload drops this reading's Undo, which would look just like a bolt's.
        tab.click("Remove 80 mm across")
        tab.reload()
        (@removed, @draft) = (none, none)
      } else {
        open_form(tab, "Diameter")
        record_diameter(tab, "80")
      }

      @bolts[@in_hand].has_conflict = not bolt.has_conflict
    }
    :choose(pick) => if bolt.lacks_choice() {
      tab.click("Choose {pick.thread}")
      @bolts[@in_hand].choice = pick
    }
    :take_back => if bolt.choice is not none {
      tab.click(take_back_button)
      @bolts[@in_hand].choice = none
    }
    :reopen(position) => if not kept.is_empty() {
      at = kept[position % kept.size]
      tab.click("Reopen {@bolts[at].name}")
      if at != @in_hand and @put_down(tab) { @in_hand = at }
    }
    :remove(position) => if not kept.is_empty() and @removed is none {
      at = kept[position % kept.size]
      tab.click("Remove {@bolts[at].name}")
      @removed = (at, @bolts[at])
      @bolts[at].quantity = none
      if at == @in_hand { @draft = none }
    }
    :undo => if @removed.take() is some((at, was)) {
      tab.click("Undo")
      if @bolts[at].quantity is none {
        @bolts[at] = if at == @in_hand { PlainBolt { ..bolt, quantity: was.quantity } } else { was }
      }
    }
    :reload | :other_tab => (@removed, @draft) = (none, none)
  }
}

fn Model.rows(self) -> List<Text> {
  kept = @kept().map(at => @bolts[at])
  ready = kept.filter(bolt => bolt.purchase() is not none)
  var rows: List<Text> = if ready.is_empty() { [] } else { ["To order"] }
  for first in ready {
    line = ready.filter(bolt => {
      bolt == first
        or (bolt.head == first.head and bolt.head != :other and bolt.purchase() == first.purchase())
    })

    if line[0] != first { continue }
    total = line.sum(bolt => bolt.quantity else 0)
    rows.push("{total} of {first.purchase() else ""}, {first.head.name} head")
    for bolt in line {
      rows.push("{bolt.name} ({bolt.quantity else 0})")
      if bolt.choice is some(pick) { rows.push("Your choice over {pick.other}") }
      if bolt.length is some(length) and (length.is_cut or bolt.is_tied) {
        rows.push("Cut it to {length.typed} mm.")
      }
    }
  }

  if ready.size < kept.size { rows.push("Not ready") }
  for bolt in kept.filter(it => not ready.has(it)) {
    lacks = match (bolt.has_conflict, bolt.length) {
      (true, none) => "a match and a length"
      (true, some(_)) => "a match"
      (false, none) if bolt.lacks_choice() => "more readings or a choice and a length"
      (false, none) => "a length"
      (false, some(_)) => "more readings or a choice"
    }

    rows += ["{bolt.name} ({bolt.quantity else 0})", "Needs {lacks}."]
  }

  rows
}

// It begins with two kept bolts, so that most steps have something to work on.
fn play(steps: [Step], are_tied: Bool = false) {
  var tab = open_with(["Ruler", "Calipers"]), model = Model {}
  tab.click(british_box)
  model.measure(tab, :hex, :short, are_tied)
  opening: List<Step> = [
    :choose(:bsw),
    :keep(false),
    :new_bolt(:hex, :exact, are_tied),
    :keep(true),
  ]
  for step in opening + steps {
    if step == :reload { tab.reload() }
    if step == :other_tab { tab = open_tab("/") }
    model.follow(tab, step)
    expect listed(tab) == model.rows()
    in_hand = model.bolts[model.in_hand]
    expect tab.texts(css("#bolt h2"))
      == [if in_hand.quantity is none { "Your bolt" } else { "Your bolt: {in_hand.name}" }]
  }
}

test "the shopping list agrees with a plain list of bolts" (steps: Steps, are_tied: Bool) {
  set_time_limit(120s)
  play(steps, are_tied: are_tied)
}

test "a removed bolt comes back as it was removed, unless it has stayed in hand" {
  play([
    :remove(1), :head(:countersunk), :undo, :length(:long),
    :remove(1), :conflict, :reopen(0), :undo,
    :other_tab, :conflict, :new_bolt(:hex, :exact, false), :keep(false), :reload, :reopen(0),
    :conflict,
  ])
}

test "a choice stays with its own bolt, through a conflict and a removal" {
  play(
    [
      :choose(:bsw), :conflict, :reopen(0), :take_back, :head(:countersunk), :choose(:unc),
      :length(:long), :remove(0), :reopen(0), :undo, :conflict, :new_bolt(:hex, :short, true),
      :keep(false), :other_tab,
    ],
    are_tied: true,
  )
}

test "what's typed is saved only for a kept bolt, and only as it's put down" {
  set_time_limit(120s)
  play([
    :draft(:more), :reopen(1), :head(:other), :reopen(0), :draft(:too_many), :reopen(0), :reopen(1),
    :draft(:name_too_long), :new_bolt(:hex, :exact, false), :draft(:renamed),
    :new_bolt(:hex, :exact, false), :draft(:more), :reopen(1), :draft(:renamed), :remove(1), :undo,
    :reopen(0), :draft(:more), :reload, :reopen(1),
  ])
}
