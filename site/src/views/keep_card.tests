import json
import test_tabs { BrowserTab, css, open_tab, wait }
import ../rules/bolt { Bolt }
import ../rules/samples { an_m8 }
import ../rules/tray { Tray }
import ../steps {
  keep, keep_m8, listed, listed_bolts, measure_m8, open_with, record_diameter, sleep_through,
}

with test_tabs

test "a bolt can be kept once it has a reading" {
  tab = open_with(["Ruler"])
  expect not tab.is_visible("Keep this bolt")
  record_diameter(tab, "8")
  keep(tab, " {"é".repeat(40)} ", "99")
  expect listed_bolts(tab) == ["{"é".repeat(40)} (99)"] and tab.is_focused(css("#keep"))
}

test "a bad name or quantity is refused, for a new bolt and for a kept one" {
  bad_quantity = "Enter a whole number, from 1 to 99."
  bad_name = "Enter a name of 1 to 40 characters."
  cases: List<(Text, Text, Text)> = [
    ("Lid", "0", bad_quantity), ("Lid", "100", bad_quantity), ("Lid", "1.5", bad_quantity),
    ("", "1", bad_name), ("   ", "1", bad_name), ("a".repeat(41), "1", bad_name),
  ]
  tab = open_with(["Ruler"])
  record_diameter(tab, "8")
  is_kept = each(false, true)
  if is_kept { keep(tab, "Cover", "2") }
  for (name, quantity, message) in cases {
    tab.type("Name", name)
    tab.type("Quantity", quantity)
    tab.press("enter")
    expect tab.is_visible(message)
    expect tab.is_disabled(if is_kept { "Save name and quantity" } else { "Keep this bolt" })
    expect listed_bolts(tab) == if is_kept { ["Cover (2)"] } else { [] }
  }
}

test "a kept bolt's name and quantity can be changed, even with no reading left" {
  tab = open_with(["Ruler"])
  record_diameter(tab, "8")
  keep(tab, "Cover", "2")
  tab.click("Remove 8 mm across")
  tab.type("Name", "Lid")
  tab.type("Quantity", "5")
  tab.click("Save name and quantity")
  expect tab.is_visible("Your bolt: Lid")
  tab.click("New bolt")
  expect listed(tab) == ["Not ready", "Lid (5)", "Needs more readings, a head and a length."]
}

test "saving a name and quantity moves the focus to the card, by Enter or by the button" {
  tab = open_with(["Ruler"])
  record_diameter(tab, "8")
  keep(tab, "Cover", "2")
  tab.type(each("Name", "Quantity"), "5")
  if each(true, false) { tab.press("enter") } else { tab.click("Save name and quantity") }
  expect tab.is_focused(css("#keep"))
}

fn open_with_49_bolts() -> BrowserTab {
  var tray = Tray(Bolt {})
  for _ in 0..49 {
    tray.start(an_m8(:hex, "30"))
    tray.keep("Cover", 99)
  }

  tray.start(Bolt {})
  tab = open_tab("/")
  tab.store(:local, "workshop", `{"tray":` + json.encode(tray) + "}")
  for button in ["Ruler", "Calipers", "Start measuring"] { tab.click(button) }
  tab
}

test "a 51st bolt is refused with a message, whether it's kept or comes back by Undo" {
  full = "The list is full, at 50 bolts. Remove one to make room."
  tab = open_with_49_bolts()
  keep_m8(tab, "Guard", "1", "Hex", "30")
  before = listed(tab)
  expect listed_bolts(tab).size == 50 and before[1] == "4852 of M8 × 1.25 × 30 mm, hex head"
  record_diameter(tab, "9.8")
  keep(tab, "Hinge", "1")
  expect tab.is_visible(full) and listed(tab) == before

  wait(10s)
  tab.click("Remove Guard")
  tab.click("Keep this bolt")
  expect not tab.is_visible(full)
  tab.click("Undo")
  expect tab.is_visible(full) and listed_bolts(tab)[48..] == ["Cover (99)", "Hinge (1)"]
}

test "two tabs keep each other's bolts, and the example leaves them alone" {
  tab = open_with(["Ruler", "Calipers"])
  other = open_tab("/")
  measure_m8(tab)
  keep(tab, "Cover", "2")
  other.click("New bolt")
  keep_m8(other, "Guard", "1", "Hex", "30")
  both = listed(tab)
  expect listed_bolts(tab) == ["Guard (1)", "Cover (2)"] and listed(other) == both

  for button in ["Change tools", "Ruler", "Calipers", "See an example"] { tab.click(button) }
  expect tab.is_visible("The example can’t be kept.") and not tab.is_visible("Keep this bolt")
  tab.click("Rusty or worn")
  tab.click("Pan")
  expect listed(tab) == both
  tab.click("Identify your own bolt")
  expect listed(tab) == both and listed(other) == both and tab.is_disabled("Start measuring")
}

test "a tab that missed another's work neither loses its bolt nor changes it" {
  tab = open_with(["Ruler", "Calipers"])
  measure_m8(tab)
  elsewhere = sleep_through(tab, other => {
    keep(other, "Cover", "2")
    other.click("New bolt")
    measure_m8(other)
    keep(other, "Guard", "1")
  })

  if each(true, false) { keep(tab, "Lid", "5") } else { tab.click("Hex") }
  expect tab.is_visible("Another tab had moved on from that bolt, so nothing was changed.")
  expect listed_bolts(tab) == ["Cover (2)", "Guard (1)"] and listed(tab) == listed(elsewhere)
}
