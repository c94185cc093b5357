import test_tabs { BrowserTab, css, open_tab }
import ../steps {
  add_nut, advice, advice_for, advised_readings, keep, listed, measure_thread, open_with,
  record_length, running, try_nut, verdict, warnings,
}

with test_tabs

const binds = "Starts, then binds"

fn measure_burred(tab: BrowserTab, diameter: Str) {
  measure_thread(tab, diameter, "15", "12")
  try_nut(tab, "#10-32 UNF", binds, turns: "3")
}

fn open_with_a_burr() -> BrowserTab {
  tab = open_with(["Ruler", "Calipers"], nuts: ["#10-32 UNF"])
  measure_burred(tab, "4.75")
  tab
}

test "a size to buy comes with the advice to retry a nut that a burr may have stopped" {
  tab = open_with_a_burr()
  expect verdict(tab) == ["The size to buy", "M5 × 0.8"] and running(tab) == ["M5 × 0.8"]
  expect advice(tab) == [advice_for("#10-32 UNF")]
  expect advised_readings(tab) == ["#10-32 UNF nut binds after 3 turns"]
  expect tab.texts(css("#readings .retry"))
    == ["If a burr or dirt stopped it, clean the ridges, remove this and try the nut again."]
}

test "on a shared line, only the bolt whose nut fits its other readings has the advice" {
  tab = open_with_a_burr()
  for (name, quantity) in [("Cover", "2"), ("Lid", "1")] {
    if name == "Lid" { measure_burred(tab, "4.95") }
    tab.click("Hex")
    record_length(tab, "25")
    keep(tab, name, quantity)
    tab.click("New bolt")
  }

  (line, retry) = ("3 of M5 × 0.8 × 25 mm, hex head", advice_for("#10-32 UNF"))
  expect listed(tab) == ["To order", line, "Cover (2)", retry, "Lid (1)"]
  tab.click("Copy the list")
  expect tab.copied() == "Shopping list\n\nTo order\n{line}\n  Cover (2)\n    {retry}\n  Lid (1)"
}

test "the advice leaves the warnings alone, and goes with its trial" {
  tab = open_with(["Ruler"], nuts: ["M8 × 1"])
  measure_thread(tab, "8", "8", "8.2")
  try_nut(tab, "M8 × 1", binds, turns: "3")
  expect verdict(tab) == ["The size to buy", "5/16-24 UNF"]
  expect advice(tab) == [advice_for("M8 × 1")]
  expect warnings(tab).has("If it’s rare: 5/16-26 Cycle")
  tab.click("Remove M8 × 1 nut binds after 3 turns")
  expect advice(tab) == [] and advised_readings(tab) == []
}

test "the example has no advice, since its nut doesn't fit its count" {
  tab = open_tab("/")
  tab.click("See an example")
  expect verdict(tab) == ["The size to buy", "5/16-18 UNC"] and not tab.screen().contains("burr")
}

test "a tie has the advice too, until another reading rules that nut's size out" {
  tab = open_with(["Ruler"], nuts: ["#8-32 UNC"])
  measure_thread(tab, "4.5", "15", "12")
  try_nut(tab, "#8-32 UNC", "Won’t start")
  expect verdict(tab) == ["Too close to call with what’s on your bench", "#10-32 UNF or M5 × 0.8"]
  expect advice(tab) == [advice_for("#8-32 UNC")]
  expect advised_readings(tab) == ["#8-32 UNC nut won’t start"]

  tab.click("Change tools")
  add_nut(tab, "#10-32 UNF")
  tab.press("escape")
  tab.click("Start measuring")
  expect verdict(tab) == [] and advised_readings(tab) == []
  try_nut(tab, "#10-32 UNF", binds, turns: "3")
  expect verdict(tab) == ["The size to buy", "M5 × 0.8"]
  expect advice(tab) == [advice_for("#10-32 UNF")]
  expect advised_readings(tab) == ["#10-32 UNF nut binds after 3 turns"]
}

test "a burr that stops the same nut twice doesn't take the advice away" {
  tab = open_with_a_burr()
  try_nut(tab, "#10-32 UNF", binds, turns: "4")
  expect verdict(tab) == ["The size to buy", "M5 × 0.8"]
  expect advice(tab) == [advice_for("#10-32 UNF")] and advised_readings(tab).size == 2
}
