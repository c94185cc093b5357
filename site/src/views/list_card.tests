import test_tabs { BrowserTab, css, open_tab }
import ../steps {
  british_box, keep, keep_m8, list_warnings, listed, measure_m8, measure_thread, open_with,
  record_diameter, record_length,
}

with test_tabs

fn open_with_four_m8s() -> BrowserTab {
  tab = open_with(["Ruler", "Calipers"])
  keep_m8(tab, "Water pump", "4", "Hex", "30")
  keep_m8(tab, "Cover", "2", "Countersunk", "30")
  keep_m8(tab, "Bracket", "3", "Hex", "28")
  keep_m8(tab, "Guard", "1", "Hex", "29")
  tab
}

const four_m8s: List<Text> = [
  "To order",
  "8 of M8 × 1.25 × 30 mm, hex head",
  "Water pump (4)",
  "Bracket (3)",
  "Cut it to 28 mm.",
  "Guard (1)",
  "2 of M8 × 1.25 × 30 mm, countersunk head",
  "Cover (2)",
]

test "the list starts empty" {
  tab = open_tab("/")
  expect listed(tab) == [] and tab.is_visible("The bolts that you keep will be listed here.")
}

test "like bolts share a line, other heads don't, and a reload changes nothing" {
  tab = open_with_four_m8s()
  expect listed(tab) == four_m8s
  keep_m8(tab, "Lug", "1", "Other", "30")
  keep_m8(tab, "Lug", "2", "Other", "30")
  for _ in 0..2 {
    expect listed(tab)
      == four_m8s + [
        "1 of M8 × 1.25 × 30 mm, other head",
        "Lug (1)",
        "2 of M8 × 1.25 × 30 mm, other head",
        "Lug (2)",
      ]
    expect tab.is_visible("Your shopping list: 6 bolts")
    tab.reload()
  }
}

test "a kept bolt has its own tick boxes and wear, and its own warnings" {
  tab = open_with(["Ruler", "Calipers"])
  tab.click(british_box)
  measure_thread(tab, "5.1", "20", "18")
  tab.click("Pan")
  record_length(tab, "25")
  keep(tab, "Magneto", "1")
  tab.click("New bolt")
  tab.click(british_box)
  tab.click("Rusty or worn")
  expect not tab.is_checked(british_box)
  expect listed(tab) == ["To order", "1 of 1 BA × 1 in, pan head", "Magneto (1)"]
  expect list_warnings(tab) == ["If it’s rusty or worn: #12-28 UNF or 7/32-28 BSF"]
}

test "a bolt that isn't ready says what it lacks, and the list follows the bolt in hand" {
  tab = open_with(["Ruler", "Calipers"])
  record_diameter(tab, "9.8")
  keep(tab, "Hinge", "1")
  tab.click("Start the next bolt")
  measure_m8(tab)
  tab.click("Hex")
  keep(tab, "Stay", "3")
  hinge: List<Text> = ["Not ready", "Hinge (1)", "Needs more readings, a head and a length."]
  expect listed(tab) == hinge + ["Stay (3)", "Needs a length."] and list_warnings(tab) == []
  record_length(tab, "206")
  expect listed(tab)
    == ["To order", "3 of M8 × 1.25 × 206 mm, hex head, special length", "Stay (3)"] + hinge
}
