import test_tabs { BrowserTab, css, open_tab }
import ../steps {
  keep, keep_m8, listed, listed_bolts, measure_m8, open_with, readings, record_diameter,
  record_length, record_ridges, sleep_through,
}

with test_tabs

test "a new bolt asks first, and never inherits the last one's readings" {
  tab = open_with(["Ruler"])
  record_diameter(tab, "8")
  record_ridges(tab, "16", "20")
  tab.click("Remove 8 mm across")
  tab.click("New bolt")
  tab.click("Cancel")
  expect tab.count(css("#readings li")) == 1
  tab.click("New bolt")
  tab.click("Clear the readings")
  tab.click("Undo")
  expect tab.count(css("#readings li")) == 0 and tab.is_visible("How thick is the bolt?")
}

test "reopening asks first only if readings that aren't kept would be lost" {
  tab = open_with(["Ruler", "Calipers"])
  keep_m8(tab, "Cover", "2", "Hex", "30")
  keep_m8(tab, "Guard", "1", "Pan", "30")
  before = listed(tab)
  record_diameter(tab, "9.8")
  tab.click("Reopen Cover")
  tab.click("Cancel")
  expect readings(tab) == ["9.8 mm across"]
  tab.click("Reopen Cover")
  tab.click("Clear the readings")
  expect tab.is_visible("Your bolt: Cover")
  tab.click("Reopen Guard")
  expect tab.is_visible("Your bolt: Guard") and listed(tab) == before
}

test "a bolt that another tab removes while the page asks isn't reopened, and nothing is lost" {
  tab = open_with(["Ruler", "Calipers"])
  keep_m8(tab, "Cover", "2", "Hex", "30")
  record_diameter(tab, "9.8")
  tab.click("Reopen Cover")
  open_tab("/").click("Remove Cover")
  tab.click("Clear the readings")
  expect tab.is_visible("That bolt is no longer on the list.")
  expect readings(tab) == ["9.8 mm across"]
}

fn open_with_guard_in_hand() -> BrowserTab {
  tab = open_with(["Ruler", "Calipers"])
  measure_m8(tab)
  tab.click("Hex")
  record_length(tab, "25")
  keep(tab, "Guard", "2")
  tab
}

const quantity_rule = "The quantity must be a whole number from 1 to 99."

test "putting a kept bolt down saves what's typed for it, or else leaves it in hand" {
  tab = open_with_guard_in_hand()
  tab.type("Quantity", "8")
  expect listed_bolts(tab) == ["Guard (2)"]
  tab.click("Start the next bolt")
  order: List<Text> = ["To order", "8 of M8 × 1.25 × 25 mm, hex head"]
  expect listed(tab) == order + ["Guard (8)"] and tab.texts(css("#bolt h2")) == ["Your bolt"]

  tab.click("Reopen Guard")
  tab.type("Name", "Shield")
  tab.click("New bolt")
  expect listed(tab) == order + ["Shield (8)"]

  tab.click("Reopen Shield")
  tab.type("Quantity", "100")
  tab.click("Start the next bolt")
  expect listed(tab) == order + ["Shield (8)"] and tab.is_visible("Your bolt: Shield")
  expect tab.is_visible("“Shield” is still in hand. {quantity_rule}")
  expect tab.value("Quantity") == "100" and tab.is_focused("Quantity")
}

test "every button that puts a kept bolt down saves both, or neither and says why" {
  set_time_limit(120s)
  name_rule = "The name must be from 1 to 40 characters."
  button = each("Start the next bolt", "New bolt", "Reopen Cover", "See an example")
  tab = open_with(["Ruler", "Calipers"])
  keep_m8(tab, "Cover", "1", "Hex", "30")
  record_diameter(tab, "8")
  keep(tab, "Guard", "2")
  for step in ["Remove 8 mm across", "Change tools", "Ruler", "Calipers"] { tab.click(step) }

  cases: List<(Text, Text, Text)> = [
    (" ", "8", name_rule),
    ("Shield", "0", quantity_rule),
    ("", "", "{name_rule} {quantity_rule}"),
  ]
  saved = tab.stored(:local, "workshop")
  for (name, quantity, why) in cases {
    tab.type("Name", name)
    tab.type("Quantity", quantity)
    tab.click(button)
    expect tab.is_visible("“Guard” is still in hand. {why}")
    expect tab.stored(:local, "workshop") == saved
  }

  tab.type("Name", " Shield ")
  tab.type("Quantity", "8")
  tab.click(button)
  expect listed_bolts(tab) == ["Cover (1)", "Shield (8)"]
    and not tab.is_visible("Your bolt: Shield")
}

test "a length that isn't recorded is dropped, and so is what's typed for a bolt that isn't kept" {
  tab = open_with_guard_in_hand()
  tab.type("Quantity", "8")
  tab.type("Length under the head", "50")
  tab.click("Start the next bolt")
  guard: List<Text> = ["To order", "8 of M8 × 1.25 × 25 mm, hex head", "Guard (8)"]
  expect listed(tab) == guard

  record_diameter(tab, "9.8")
  tab.type("Name", "Hinge")
  tab.type("Quantity", "7")
  for button in ["New bolt", "Clear the readings"] { tab.click(button) }
  record_diameter(tab, "9.8")
  expect (tab.value("Name"), tab.value("Quantity")) == ("", "1") and listed(tab) == guard
}

test "what's typed in one tab isn't saved when another puts the bolt down" {
  tab = open_with_guard_in_hand()
  other = open_tab("/")
  tab.type("Quantity", "8")
  other.click("Start the next bolt")
  for either in [tab, other] {
    expect either.texts(css("#bolt h2")) == ["Your bolt"] and readings(either) == []
    expect listed_bolts(either) == ["Guard (2)"]
  }

  tab.click("Reopen Guard")
  expect tab.value("Quantity") == "2"
}

test "putting a bolt down in a tab that's behind doesn't undo another's change or removal" {
  tab = open_with_guard_in_hand()
  is_removed = each(false, true)
  if is_removed { tab.type("Quantity", "8") }
  elsewhere = sleep_through(tab, other => {
    if is_removed { return other.click("Remove Guard") }
    other.type("Quantity", "5")
    other.click("Save name and quantity")
  })

  tab.click("Start the next bolt")
  expect listed_bolts(tab) == listed_bolts(elsewhere) and listed_bolts(tab) != ["Guard (2)"]
}
