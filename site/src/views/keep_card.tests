import json
import test_tabs { BrowserTab, css, open_tab, wait }
import ../rules/bolt { Bolt }
import ../rules/samples { an_m8 }
import ../rules/tray { Tray }
import ../steps {
  keep, keep_m8, listed, measure_m8, open_with, readings, record_diameter, record_length,
  sleep_through,
}

with test_tabs

fn names(tab: BrowserTab) -> List<Text> { tab.texts(css("#list .entry p:first-child")) }

test "a bolt can be kept once it has a reading" {
  tab = open_with(["Ruler"])
  expect not tab.is_visible("Keep this bolt")
  record_diameter(tab, "8")
  keep(tab, " {"é".repeat(40)} ", "99")
  expect names(tab) == ["{"é".repeat(40)} (99)"] and tab.is_focused(css("#keep"))
}

test "a bad name or quantity is refused, for a new bolt and for a kept one" {
  bad_quantity = "Enter a whole number, from 1 to 99."
  bad_name = "Enter a name of 1 to 40 characters."
  cases: List<(Text, Text, Text)> = [
    ("Lid", "0", bad_quantity), ("Lid", "100", bad_quantity), ("Lid", "1.5", bad_quantity),
    ("", "1", bad_name), ("   ", "1", bad_name), ("a".repeat(41), "1", bad_name),
  ]
  tab = open_with(["Ruler"])
  record_diameter(tab, "8")
  is_kept = each(false, true)
  if is_kept { keep(tab, "Cover", "2") }
  for (name, quantity, message) in cases {
    tab.type("Name", name)
    tab.type("Quantity", quantity)
    tab.press("enter")
    expect tab.is_visible(message)
    expect tab.is_disabled(if is_kept { "Save name and quantity" } else { "Keep this bolt" })
    expect names(tab) == if is_kept { ["Cover (2)"] } else { [] }
  }
}

test "a kept bolt's name and quantity can be changed, even with no reading left" {
  tab = open_with(["Ruler"])
  record_diameter(tab, "8")
  keep(tab, "Cover", "2")
  tab.click("Remove 8 mm across")
  tab.type("Name", "Lid")
  tab.type("Quantity", "5")
  tab.click("Save name and quantity")
  expect tab.is_visible("Your bolt: Lid")
  tab.click("New bolt")
  expect listed(tab) == ["Not ready", "Lid (5)", "Needs more readings, a head and a length."]
}

fn open_with_guard_in_hand() -> BrowserTab {
  tab = open_with(["Ruler", "Calipers"])
  measure_m8(tab)
  tab.click("Hex")
  record_length(tab, "25")
  keep(tab, "Guard", "2")
  tab
}

const quantity_rule = "The quantity must be a whole number from 1 to 99."

test "putting a kept bolt down saves what's typed for it, or else leaves it in hand" {
  tab = open_with_guard_in_hand()
  tab.type("Quantity", "8")
  expect names(tab) == ["Guard (2)"]
  tab.click("Start the next bolt")
  order: List<Text> = ["To order", "8 of M8 × 1.25 × 25 mm, hex head"]
  expect listed(tab) == order + ["Guard (8)"] and tab.texts(css("#bolt h2")) == ["Your bolt"]

  tab.click("Reopen Guard")
  tab.type("Name", "Shield")
  tab.click("New bolt")
  expect listed(tab) == order + ["Shield (8)"]

  tab.click("Reopen Shield")
  tab.type("Quantity", "100")
  tab.click("Start the next bolt")
  expect listed(tab) == order + ["Shield (8)"] and tab.is_visible("Your bolt: Shield")
  expect tab.is_visible("“Shield” is still in hand. {quantity_rule}")
  expect tab.value("Quantity") == "100" and tab.is_focused("Quantity")
}

test "every button that puts a kept bolt down saves both, or neither and says why" {
  set_time_limit(120s)
  name_rule = "The name must be from 1 to 40 characters."
  button = each("Start the next bolt", "New bolt", "Reopen Cover", "See an example")
  tab = open_with(["Ruler", "Calipers"])
  keep_m8(tab, "Cover", "1", "Hex", "30")
  record_diameter(tab, "8")
  keep(tab, "Guard", "2")
  for step in ["Remove 8 mm across", "Change tools", "Ruler", "Calipers"] { tab.click(step) }

  cases: List<(Text, Text, Text)> = [
    (" ", "8", name_rule),
    ("Shield", "0", quantity_rule),
    ("", "", "{name_rule} {quantity_rule}"),
  ]
  saved = tab.stored(:local, "workshop")
  for (name, quantity, why) in cases {
    tab.type("Name", name)
    tab.type("Quantity", quantity)
    tab.click(button)
    expect tab.is_visible("“Guard” is still in hand. {why}")
    expect tab.stored(:local, "workshop") == saved
  }

  tab.type("Name", " Shield ")
  tab.type("Quantity", "8")
  tab.click(button)
  expect names(tab) == ["Cover (1)", "Shield (8)"] and not tab.is_visible("Your bolt: Shield")
}

test "a length that isn't recorded is dropped, and so is what's typed for a bolt that isn't kept" {
  tab = open_with_guard_in_hand()
  tab.type("Quantity", "8")
  tab.type("Length under the head", "50")
  tab.click("Start the next bolt")
  guard: List<Text> = ["To order", "8 of M8 × 1.25 × 25 mm, hex head", "Guard (8)"]
  expect listed(tab) == guard

  record_diameter(tab, "9.8")
  tab.type("Name", "Hinge")
  tab.type("Quantity", "7")
  for button in ["New bolt", "Clear the readings"] { tab.click(button) }
  record_diameter(tab, "9.8")
  expect (tab.value("Name"), tab.value("Quantity")) == ("", "1") and listed(tab) == guard
}

test "what's typed in one tab isn't saved when another puts the bolt down" {
  tab = open_with_guard_in_hand()
  other = open_tab("/")
  tab.type("Quantity", "8")
  other.click("Start the next bolt")
  for either in [tab, other] {
    expect either.texts(css("#bolt h2")) == ["Your bolt"] and readings(either) == []
    expect names(either) == ["Guard (2)"]
  }

  tab.click("Reopen Guard")
  expect tab.value("Quantity") == "2"
}

test "putting a bolt down in a tab that's behind doesn't undo another's change or removal" {
  tab = open_with_guard_in_hand()
  is_removed = each(false, true)
  if is_removed { tab.type("Quantity", "8") }
  elsewhere = sleep_through(tab, other => {
    if is_removed { return other.click("Remove Guard") }
    other.type("Quantity", "5")
    other.click("Save name and quantity")
  })

  tab.click("Start the next bolt")
  expect names(tab) == names(elsewhere) and names(tab) != ["Guard (2)"]
}

fn open_with_49_bolts() -> BrowserTab {
  var tray = Tray(Bolt {})
  for _ in 0..49 {
    tray.start(an_m8(:hex, "30"))
    tray.keep("Cover", 99)
  }

  tray.start(Bolt {})
  tab = open_tab("/")
  tab.store(:local, "workshop", `{"tray":` + json.encode(tray) + "}")
  for button in ["Ruler", "Calipers", "Start measuring"] { tab.click(button) }
  tab
}

test "a 51st bolt is refused with a message, whether it's kept or comes back by Undo" {
  full = "The list is full, at 50 bolts. Remove one to make room."
  tab = open_with_49_bolts()
  keep_m8(tab, "Guard", "1", "Hex", "30")
  before = listed(tab)
  expect names(tab).size == 50 and before[1] == "4852 of M8 × 1.25 × 30 mm, hex head"
  record_diameter(tab, "9.8")
  keep(tab, "Hinge", "1")
  expect tab.is_visible(full) and listed(tab) == before

  wait(10s)
  tab.click("Remove Guard")
  tab.click("Keep this bolt")
  expect not tab.is_visible(full)
  tab.click("Undo")
  expect tab.is_visible(full) and names(tab)[48..] == ["Cover (99)", "Hinge (1)"]
}

test "two tabs keep each other's bolts, and the example leaves them alone" {
  tab = open_with(["Ruler", "Calipers"])
  other = open_tab("/")
  measure_m8(tab)
  keep(tab, "Cover", "2")
  other.click("New bolt")
  keep_m8(other, "Guard", "1", "Hex", "30")
  both = listed(tab)
  expect names(tab) == ["Guard (1)", "Cover (2)"] and listed(other) == both

  for button in ["Change tools", "Ruler", "Calipers", "See an example"] { tab.click(button) }
  expect tab.is_visible("The example can’t be kept.") and not tab.is_visible("Keep this bolt")
  tab.click("Rusty or worn")
  tab.click("Pan")
  expect listed(tab) == both
  tab.click("Identify your own bolt")
  expect listed(tab) == both and listed(other) == both and tab.is_disabled("Start measuring")
}

test "a tab that missed another's work neither loses its bolt nor changes it" {
  tab = open_with(["Ruler", "Calipers"])
  measure_m8(tab)
  elsewhere = sleep_through(tab, other => {
    keep(other, "Cover", "2")
    other.click("New bolt")
    measure_m8(other)
    keep(other, "Guard", "1")
  })

  if each(true, false) { keep(tab, "Lid", "5") } else { tab.click("Hex") }
  expect tab.is_visible("Another tab had moved on from that bolt, so nothing was changed.")
  expect names(tab) == ["Cover (2)", "Guard (1)"] and listed(tab) == listed(elsewhere)
}
