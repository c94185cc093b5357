import test_tabs { BrowserTab, css, open_tab, wait }
import ../steps {
  british_box, double_tap, measure_thread, open_form, open_with, readings, record_diameter,
  record_ridges, record_trial, running, try_nut, verdict,
}

with test_tabs

test "a reading can be removed, and put back" {
  tab = open_with(["Ruler"])
  record_diameter(tab, "8")
  record_ridges(tab, "18", "1 in")
  expect readings(tab) == ["8 mm across", "18 ridges in 1 in"]
  expect tab.texts(css("#readings small")) == ["By ruler, ± 0.5 mm", "By ruler, ± 0.0313 in"]
  tab.click("Remove 8 mm across")
  expect running(tab) == ["5/16-18 UNC", "9/16-18 UNF", "5/8-18 UNF"]
  tab.click("Undo")
  expect running(tab) == ["5/16-18 UNC"]
}

test "Undo doesn't list a reading twice if it was taken again meanwhile" {
  tab = open_with(["Calipers"])
  record_diameter(tab, "7.85")
  tab.click("Remove 7.85 mm across")
  record_diameter(tab, "7.85")
  tab.click("Undo")
  expect readings(tab) == ["7.85 mm across"]
}

test "wear and British threads widen the field, without emptying a half-filled form" {
  tab = open_with(["Calipers"])
  record_diameter(tab, "5.9")
  tab.type("Ridges counted", "20")
  expect running(tab) == ["M6 × 1", "M6 × 0.75"]
  tab.click("Rusty or worn")
  expect running(tab) == ["M6 × 1", "M6 × 0.75", "1/4-20 UNC", "1/4-28 UNF"]
  tab.click("Crisp")
  tab.click(british_box)
  expect running(tab) == ["M6 × 1", "0 BA", "M6 × 0.75"]
  expect tab.value("Ridges counted") == "20"
}

test "readings that conflict each say what they rule out" {
  tab = open_with(["Calipers"])
  record_diameter(tab, "6.9")
  record_ridges(tab, "13", "25.4")
  expect tab.texts(css("#readings .danger")) == [
    "Without this, 1/2-13 UNC would be in the running.",
    "Without this, M7 × 1 would be in the running.",
  ]
}

test "two tabs add to the same readings, and none is listed twice" {
  tab = open_with(["Ruler"])
  other = open_tab("/")
  record_diameter(tab, "8")
  record_ridges(other, "16", "20")
  tab.click("Take another reading")
  record_diameter(tab, "8.0")
  expect tab.is_visible("That’s already recorded.")
  expect readings(tab) == ["8 mm across", "16 ridges in 20 mm"]
}

test "a nut that bound is to be tried again, and its size isn't offered" {
  tab = open_with(["Calipers"], nuts: ["M7 × 1"])
  record_diameter(tab, "6.9")
  tab.click("Nut")
  record_trial(tab, "Starts, then binds", turns: "3")
  expect tab.texts(css("#readings li:last-child .danger"))
    == ["If a burr or dirt stopped it, clean the ridges, remove this and try the nut again."]
}

const bound = "#10-32 UNF nut binds after 3 turns"

fn open_with_a_spare_diameter() -> BrowserTab {
  tab = open_with(["Ruler", "Calipers"], nuts: ["#10-32 UNF"])
  measure_thread(tab, "4.75", "15", "12")
  open_form(tab, "Diameter")
  record_diameter(tab, "4.76")
  try_nut(tab, "#10-32 UNF", "Starts, then binds", turns: "3")
  tab
}

test "a double click or a double tap removes one reading, which one Undo brings back" {
  set_time_limit(120s)
  tab = open_with_a_spare_diameter()
  is_phone = each(false, true)
  tab.resize(if is_phone { 390 } else { 1280 }, 800)
  button = "Remove 4.76 mm across"
  if is_phone { double_tap(tab, button) } else { tab.double_click(button) }
  expect readings(tab) == ["4.75 mm across", "15 ridges in 12 mm", bound]
  expect verdict(tab) == ["The size to buy", "M5 × 0.8"]
  wait(1s)
  tab.click("Undo")
  expect readings(tab) == ["4.75 mm across", "15 ridges in 12 mm", bound, "4.76 mm across"]
}

test "two separate clicks remove two readings" {
  set_time_limit(120s)
  tab = open_with_a_spare_diameter()
  tab.resize(each(1280, 390), 800)
  expect not tab.overflows_horizontally(css("html"))
  tab.click("Remove 4.76 mm across")
  tab.click("Remove {bound}")
  expect readings(tab) == ["4.75 mm across", "15 ridges in 12 mm"]
}

test "every line of a reading shows whole, on a phone and on a desk" {
  set_time_limit(120s)
  tab = open_with(["Ruler", "Calipers"], nuts: ["1/4-20 UNC"])
  measure_thread(tab, "6.25", "20", "25.4")
  try_nut(tab, "1/4-20 UNC", "Starts, then binds", turns: "2")
  expect verdict(tab)[0] == "No match" and tab.count(css("#readings .danger")) == 3
  for width in [320, 390, 1280] {
    tab.resize(width, 800)
    expect not tab.overflows_horizontally(css("html, #readings :is(li, div, strong, small)"))
  }
}
