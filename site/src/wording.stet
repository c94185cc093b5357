// How the rules' values are put into words.
import ./rules/bolt { Order }
import ./rules/entry { Entry, Note }
import ./rules/length { Measure, Unit, decimal, in_unit, inch }
import ./rules/reading { Reading, leaf_error, span_error, tool_error }
import ./rules/shopping { ShoppingList }
import ./rules/thread { Pitch, Thread }
import ./rules/tray { Kept, Refusal, most_bolts }

// It rounds in whole numbers, since a float would take a half such as 1.5875 mm either way.
pub fn rounded(length: Int, unit: Unit) -> Text {
  places = if unit == :inches { 4 } else { 3 }
  last_place = unit.size / 10.pow(places)
  nearest = (length + last_place / 2) / last_place * last_place
  "{decimal(in_unit(nearest, unit), places)} {unit.symbol}"
}

expect rounded(inch / 16, :millimeters) == "1.588 mm"

pub fn per_inch(pitch: Pitch) -> F64 { F64(pitch.ridges * inch) / F64(pitch.span) }

pub fn pitch_text(pitch: Pitch) -> Text {
  if pitch.span == inch { "{pitch.ridges} per inch" } else { rounded(pitch.step(), :millimeters) }
}

// Names up to three threads, and counts more than that.
pub fn either(threads: [Thread]) -> Text {
  match threads {
    [a] => a.name
    [a, b] => "{a.name} or {b.name}"
    [a, b, c] => "{a.name}, {b.name} or {c.name}"
    else => "{threads.size} threads"
  }
}

// Names up to six threads, and counts the rest.
pub fn first_six(threads: [Thread]) -> List<Text> {
  var items = threads[..min(threads.size, 6)].map(thread => thread.name)
  if threads.size > items.size { items.push("{threads.size - items.size} more") }
  items
}

// What goes before the item at this position, in a list such as "a, b or c".
pub fn separator(position: Int, size: Int, word: Str) -> Text {
  if position == 0 { "" } else if position == size - 1 { " {word} " } else { ", " }
}

fn series(items: [Text], word: Str) -> Text {
  var text = ""
  for position, item in items { text.add("{separator(position, items.size, word)}{item}") }
  text
}

pub const warning_lead = "The bolt could instead be one of these."

// The thread, the length and the head.
pub fn order_parts(order: Order) -> (Text, Text, Text) {
  mark = if order.supply is :special(_) { ", special length" } else { "" }
  (order.thread.name, order.supply.ordered().text(), "{order.head.label.lower_ascii()} head{mark}")
}

pub fn cut_text(to: Measure) -> Text { "Cut it to {to.text()}." }

pub const choice_lead = "Your choice over"

pub fn retry_text(nut: Thread) -> Text {
  "If a burr or dirt stopped the {nut.name} nut, "
    + "clean the ridges, remove that reading and try the nut again."
}

// The same advice, under the nut's own reading.
pub const retry_under_reading =
  "If a burr or dirt stopped it, clean the ridges, remove this and try the nut again."

pub fn kept_text(kept: Kept) -> Text { "{kept.name} ({kept.quantity})" }

pub fn note_text(note: Note) -> Text {
  match note {
    :choice(over) => "{choice_lead} {series(over.map(thread => thread.name), "and")}"
    :cut(to) => cut_text(to)
    :retry(nut) => retry_text(nut)
    :lacks(lacks) => "Needs {series(lacks.map(lack => Text(lack.label)), "and")}."
  }
}

// The shopping list as plain text.
pub fn list_text(list: ShoppingList, known: [Thread]) -> Text {
  var rows: List<Text> = ["Shopping list"]
  if not list.to_order.is_empty() { rows += ["", "To order"] }
  for line in list.to_order {
    (thread, length, head) = order_parts(line.order)
    rows.push("{line.quantity()} of {thread} × {length}, {head}")
    for item in line.items { rows += entry_rows(Entry.to_order(item, known)) }
  }

  if not list.not_ready.is_empty() { rows += ["", "Not ready"] }
  for kept in list.not_ready { rows += entry_rows(Entry.not_ready(kept, known)) }
  rows.join("\n")
}

fn entry_rows(entry: Entry) -> List<Text> {
  var rows: List<Text> = ["  {kept_text(entry.kept)}"]
  for note in entry.notes { rows.push("    {note_text(note)}") }
  if not entry.warnings.is_empty() { rows.push("    {warning_lead}") }
  for warning in entry.warnings {
    rows.push("    - If {warning.condition.label}: {series(first_six(warning.threads), "or")}")
  }

  rows
}

pub fn refusal_text(refusal: Refusal) -> Text {
  match refusal {
    :no_reading => "This bolt has no reading to keep."
    :full => "The list is full, at {most_bolts} bolts. Remove one to make room."
  }
}

pub fn reading_text(reading: Reading) -> Text {
  match reading {
    :diameter(_, across) => "{across.text()} across"
    :ridges(_, count, span) => "{count.with_noun("ridge", "ridges")} in {span.text()}"
    :leaf(pitch) => "The {pitch_text(pitch)} leaf seats"
    :trial(nut, :wont_start) => "{nut.name} nut won’t start"
    :trial(nut, :binds(turns)) => "{nut.name} nut binds after {turns.with_noun("turn", "turns")}"
    :trial(nut, :snug) => "{nut.name} nut spins on, snug"
    :trial(nut, :loose) => "{nut.name} nut goes on, but loose"
  }
}

pub fn allowance_text(reading: Reading) -> Text {
  match reading {
    :diameter(tool, across) =>
      "By {tool.name}, ± {rounded(tool_error(tool, across.unit), across.unit)}"
    :ridges(tool, _, span) => "By {tool.name}, ± {rounded(span_error(tool, span.unit), span.unit)}"
    :leaf(_) => "By gauge, ± {decimal(F64(leaf_error) / 10.0, 1)}%"
    :trial(nut, :binds(_) | :wont_start) => "So it isn’t {nut.name}"
    :trial(_, _) => "A nut can also go onto a thinner bolt"
  }
}
