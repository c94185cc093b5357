import test_tabs { BrowserTab, css, open_tab }
import ../steps { keep, keep_m8, listed, measure_m8, open_with, record_diameter }

with test_tabs

fn names(tab: BrowserTab) -> List<Text> { tab.texts(css("#list .entry p:first-child")) }

test "a bolt can be kept once it has a reading" {
  tab = open_with(["Ruler"])
  expect not tab.is_visible("Keep this bolt")
  record_diameter(tab, "8")
  keep(tab, " {"é".repeat(40)} ", "99")
  expect names(tab) == ["{"é".repeat(40)} (99)"] and tab.is_focused(css("#keep"))
}

test "a bad name or quantity is refused, for a new bolt and for a kept one" {
  bad_quantity = "Enter a whole number, from 1 to 99."
  bad_name = "Enter a name of 1 to 40 characters."
  cases: List<(Text, Text, Text)> = [
    ("Lid", "0", bad_quantity), ("Lid", "100", bad_quantity), ("Lid", "1.5", bad_quantity),
    ("", "1", bad_name), ("   ", "1", bad_name), ("a".repeat(41), "1", bad_name),
  ]
  tab = open_with(["Ruler"])
  record_diameter(tab, "8")
  is_kept = each(false, true)
  if is_kept { keep(tab, "Cover", "2") }
  for (name, quantity, message) in cases {
    tab.type("Name", name)
    tab.type("Quantity", quantity)
    tab.press("enter")
    expect tab.is_visible(message)
    expect tab.is_disabled(if is_kept { "Save name and quantity" } else { "Keep this bolt" })
    expect names(tab) == if is_kept { ["Cover (2)"] } else { [] }
  }
}

test "a kept bolt's name and quantity can be changed, even with no reading left" {
  tab = open_with(["Ruler"])
  record_diameter(tab, "8")
  keep(tab, "Cover", "2")
  tab.click("Remove 8 mm across")
  tab.type("Name", "Lid")
  tab.type("Quantity", "5")
  tab.click("Save name and quantity")
  expect tab.is_visible("Your bolt: Lid")
  tab.click("New bolt")
  expect listed(tab) == ["Not ready", "Lid (5)", "Needs more readings, a head and a length."]
}

test "two tabs keep each other's bolts, and the example leaves them alone" {
  tab = open_with(["Ruler", "Calipers"])
  other = open_tab("/")
  measure_m8(tab)
  keep(tab, "Cover", "2")
  other.click("New bolt")
  keep_m8(other, "Guard", "1", "Hex", "30")
  both = listed(tab)
  expect names(tab) == ["Guard (1)", "Cover (2)"] and listed(other) == both

  for button in ["Change tools", "Ruler", "Calipers", "See an example"] { tab.click(button) }
  expect tab.is_visible("The example can’t be kept.") and not tab.is_visible("Keep this bolt")
  tab.click("Rusty or worn")
  tab.click("Pan")
  expect listed(tab) == both
  tab.click("Identify your own bolt")
  expect listed(tab) == both and listed(other) == both and tab.is_disabled("Start measuring")
}

test "a tab that missed another's work neither loses its bolt nor changes it" {
  tab = open_with(["Ruler", "Calipers"])
  measure_m8(tab)

  // This browser does what the other tab did, and its save is copied over unheard.
  elsewhere = open_tab("/", browser: "elsewhere")
  elsewhere.store(:local, "job", tab.stored(:local, "job"))
  keep(elsewhere, "Cover", "2")
  elsewhere.click("New bolt")
  measure_m8(elsewhere)
  keep(elsewhere, "Guard", "1")
  tab.store(:local, "job", elsewhere.stored(:local, "job"), is_heard: false)

  if each(true, false) { keep(tab, "Lid", "5") } else { tab.click("Hex") }
  expect tab.is_visible("Another tab had moved on from that bolt, so nothing was changed.")
  expect names(tab) == ["Cover (2)", "Guard (1)"] and listed(tab) == listed(elsewhere)
}
