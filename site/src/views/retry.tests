import json
import test_tabs { BrowserTab, css, open_tab }
import ../rules/bolt { Bolt }
import ../rules/catalog
import ../rules/evidence { Evidence }
import ../rules/length { Measure }
import ../rules/nut { Outcome }
import ../rules/reading { Reading }
import ../rules/samples { by_ruler }
import ../rules/thread { Thread }
import ../rules/tray { Tray }
import ../steps {
  advice, advice_for, advised_readings, change_bench, keep, list_warnings, listed, measure_thread,
  open_with, options, record_length, running, try_nut, verdict, warnings,
}

with test_tabs

const binds = "Starts, then binds"

fn measure_burred(tab: BrowserTab, diameter: Str) {
  measure_thread(tab, diameter, "15", "12")
  try_nut(tab, "#10-32 UNF", binds, turns: "3")
}

fn open_with_a_burr() -> BrowserTab {
  tab = open_with(["Ruler", "Calipers"], nuts: ["#10-32 UNF"])
  measure_burred(tab, "4.75")
  tab
}

test "a size to buy comes with the advice to retry a nut that a burr may have stopped" {
  tab = open_with_a_burr()
  expect verdict(tab) == ["The size to buy", "M5 × 0.8"] and running(tab) == ["M5 × 0.8"]
  expect advice(tab) == [advice_for("#10-32 UNF")]
  expect advised_readings(tab) == ["#10-32 UNF nut binds after 3 turns"]
  expect tab.texts(css("#readings .retry"))
    == ["If a burr or dirt stopped it, clean the ridges, remove this and try the nut again."]
}

test "on a shared line, only the bolt whose nut fits its other readings has the advice" {
  tab = open_with_a_burr()
  for (name, quantity) in [("Cover", "2"), ("Lid", "1")] {
    if name == "Lid" { measure_burred(tab, "4.95") }
    tab.click("Hex")
    record_length(tab, "25")
    keep(tab, name, quantity)
    tab.click("New bolt")
  }

  (line, retry) = ("3 of M5 × 0.8 × 25 mm, hex head", advice_for("#10-32 UNF"))
  expect listed(tab) == ["To order", line, "Cover (2)", retry, "Lid (1)"]
  tab.click("Copy the list")
  expect tab.copied() == "Shopping list\n\nTo order\n{line}\n  Cover (2)\n    {retry}\n  Lid (1)"
}

test "the advice leaves the warnings alone, and goes with its trial" {
  tab = open_with(["Ruler"], nuts: ["M8 × 1"])
  measure_thread(tab, "8", "8", "8.2")
  try_nut(tab, "M8 × 1", binds, turns: "3")
  expect verdict(tab) == ["The size to buy", "5/16-24 UNF"]
  expect advice(tab) == [advice_for("M8 × 1")]
  expect warnings(tab).has("If it’s rare: 5/16-26 Cycle")
  tab.click("Remove M8 × 1 nut binds after 3 turns")
  expect advice(tab) == [] and advised_readings(tab) == []
}

test "the example has no advice, since its nut doesn't fit its count" {
  tab = open_tab("/")
  tab.click("See an example")
  expect verdict(tab) == ["The size to buy", "5/16-18 UNC"] and not tab.screen().contains("burr")
}

test "a tie has the advice too, until another reading rules that nut's size out" {
  tab = open_with(["Ruler"], nuts: ["#8-32 UNC"])
  measure_thread(tab, "4.5", "15", "12")
  try_nut(tab, "#8-32 UNC", "Won’t start")
  expect verdict(tab) == ["Too close to call with what’s on your bench", "#10-32 UNF or M5 × 0.8"]
  expect advice(tab) == [advice_for("#8-32 UNC")]
  expect advised_readings(tab) == ["#8-32 UNC nut won’t start"]

  change_bench(tab, nuts: ["#10-32 UNF"])
  expect verdict(tab) == [] and advised_readings(tab) == []
  try_nut(tab, "#10-32 UNF", binds, turns: "3")
  expect verdict(tab) == ["The size to buy", "M5 × 0.8"]
  expect advice(tab) == [advice_for("#10-32 UNF")]
  expect advised_readings(tab) == ["#10-32 UNF nut binds after 3 turns"]
}

test "a burr that stops the same nut twice doesn't take the advice away" {
  tab = open_with_a_burr()
  try_nut(tab, "#10-32 UNF", binds, turns: "4")
  expect verdict(tab) == ["The size to buy", "M5 × 0.8"]
  expect advice(tab) == [advice_for("#10-32 UNF")] and advised_readings(tab).size == 2
}

test "two nuts each have the advice, in the order that they stopped, wherever it's given" {
  tab = open_with(["Ruler"], nuts: ["#12-24 UNC", "#12-28 UNF"])
  measure_thread(tab, "5.5", "5", "5")
  try_nut(tab, "#12-28 UNF", "Won’t start")
  try_nut(tab, "#12-24 UNC", "Won’t start")
  tab.click("Hex")
  record_length(tab, "20")
  keep(tab, "Stay", "1")
  both: List<Text> = [advice_for("#12-28 UNF"), advice_for("#12-24 UNC")]
  expect verdict(tab) == ["The size to buy", "M6 × 1"] and advice(tab) == both
  expect listed(tab) == ["To order", "1 of M6 × 1 × 20 mm, hex head", "Stay (1)"] + both
  tab.click("Copy the list")
  expect (tab.copied() else "").lines()
      .filter(line => line.contains("burr"))
      .map(it => Text(it.trim()))
    == both
}

test "a likely size has the advice and warnings with its result, but not under Not ready" {
  tab = open_with(["Ruler", "Calipers"], nuts: ["#10-32 UNF"])
  measure_thread(tab, "4.75", "5", "4")
  try_nut(tab, "#10-32 UNF", binds, turns: "3")
  expect verdict(tab) == ["Likely, but not confirmed", "M5 × 0.8"]
  expect advice(tab) == [advice_for("#10-32 UNF")]
  expect warnings(tab) == ["If it’s rare: M5 × 0.9", "If the count is out by one ridge: #10-24 UNC"]

  tab.click("Hex")
  record_length(tab, "20")
  keep(tab, "Pin", "1")
  expect listed(tab) == ["Not ready", "Pin (1)", "Needs more readings."]
    and list_warnings(tab) == []
  tab.click("Copy the list")
  expect tab.copied() == "Shopping list\n\nNot ready\n  Pin (1)\n    Needs more readings."
}

// It's a kept bolt of this thread, measured truly by ruler, on which its own nut has stopped.
fn open_with_burred(thread: Thread, outcome: Outcome) -> BrowserTab {
  readings: List<Reading> = [
    :diameter(:ruler, Measure { length: thread.diameter, unit: :millimeters }),
    :ridges(:ruler, 15, Measure { length: 15 * thread.pitch.step(), unit: :millimeters }),
    :trial(thread, outcome),
  ]
  var tray = Tray(Bolt { evidence: Evidence { readings }, head: :hex, length: by_ruler("20") })
  tray.keep("Cover", 1)
  tab = open_tab("/")
  tab.store(:local, "workshop", `{"tray":` + json.encode(tray) + "}")
  for button in ["Ruler", "Start measuring"] { tab.click(button) }
  tab
}

test "whichever bolt has the burr, no other size is named or ordered without the advice" {
  thread = each(catalog.all)
  tab = open_with_burred(thread, each(Outcome.wont_start, :binds(3)))
  if options(tab).first() is some(button) { tab.click(button) }
  retry = advice_for(thread.name)
  expect advice(tab) == [retry] and advised_readings(tab).size == 1

  is_ordered = listed(tab).has("To order")
  tab.click("Copy the list")
  expect is_ordered == (verdict(tab)[0] == "The size to buy")
  expect listed(tab).has(retry) == is_ordered
  expect (tab.copied() else "").contains(retry) == is_ordered
}
