// What the page opens with, given what an older version saved, or text that's damaged.
import test_tabs { css, open_tab }
import ./steps {
  keep, listed, open_with, rare_box, readings, record_diameter, record_ridges, running,
}

with test_tabs

// The page wrote this for its example, with the British box ticked.
const saved_before_rare_sizes = """
  \{"bench":\{"tools":["ruler","calipers"],"has_gauge":false,"nuts":[\{"name":"M8 × 1.25",
  "family":"metric_coarse","diameter":80000000,"pitch":\{"ridges":1,"span":12500000\}\}]\},
  "is_bench_ready":true,"bolt_number":2,"evidence":\{"readings":[\{"diameter":["calipers",
  \{"length":78200000,"unit":"millimeters"\}]\},\{"trial":[\{"name":"M8 × 1.25",
  "family":"metric_coarse","diameter":80000000,"pitch":\{"ridges":1,"span":12500000\}\},
  \{"binds":2\}]\},\{"ridges":["ruler",17,\{"length":240000000,"unit":"millimeters"\}]\}],
  "wear":"used"\},"with_british":true,"unit":"millimeters","is_example":true\}
  """

test "readings that were saved before there were rare sizes still load, with those off" {
  tab = open_tab("/")
  tab.store(:local, "job", saved_before_rare_sizes)
  tab.reload()
  expect readings(tab)
    == ["7.82 mm across", "M8 × 1.25 nut binds after 2 turns", "17 ridges in 24 mm"]
  expect tab.texts(css("#at-hand")) == ["On your bench: ruler, calipers, 1 nut"]
  expect running(tab) == ["5/16-18 UNC", "5/16-18 BSW"] and not tab.is_checked(rare_box)
}

// This is in the form that the page saved before there were heads and lengths.
const saved_before_heads = """
  \{"bench":\{"tools":["ruler"],"has_gauge":true,"nuts":[]\},"is_bench_ready":true,"bolt_number":7,
  "evidence":\{"readings":[\{"diameter":["ruler",\{"length":50000000,"unit":"millimeters"\}]\}],
  "wear":"rough"\},"with_british":false,"with_rare":true,"unit":"inches","is_example":false\}
  """

test "all that was saved before there were heads and lengths still loads, and can be added to" {
  tab = open_tab("/")
  tab.store(:local, "job", saved_before_heads)
  tab.reload()
  tab.click("Ridges")
  record_ridges(tab, "28", "1")
  tab.reload()
  expect readings(tab) == ["5 mm across", "28 ridges in 1 in"]
  expect tab.texts(css("#at-hand")) == ["On your bench: ruler, pitch gauge"]
  expect tab.attribute("Rusty or worn", "aria-pressed") == "true" and tab.is_checked(rare_box)
}

test "a tab that still runs the page from before the list can't wipe the list" {
  tab = open_with(["Ruler"])
  record_diameter(tab, "8")
  keep(tab, "Cover", "2")
  tab.store(:local, "job", saved_before_heads)
  tab.reload()
  expect listed(tab) == ["Not ready", "Cover (2)", "Needs more readings, a head and a length."]
  expect readings(tab) == ["8 mm across"]
}

// The page wrote this for a kept quarter-inch bolt, before there were choices.
const saved_before_choices = """
  \{"bench":\{"tools":["ruler","calipers"],"has_gauge":false,"nuts":[]\},"is_bench_ready":true,
  "tray":\{"in_hand":{bolt_before_choices},"kept":[\{"name":"Cover","quantity":1,
  "bolt":{bolt_before_choices}\}],"last_number":1\},"unit":"millimeters","is_example":false\}
  """

const bolt_before_choices = """
  \{"number":1,"evidence":\{"readings":[\{"diameter":["calipers",\{"length":62500000,
  "unit":"millimeters"\}]\},\{"ridges":["ruler",20,\{"length":254000000,"unit":"millimeters"\}]\}],
  "wear":"used"\},"with_british":true,"with_rare":false,"head":"hex","length":\{"tool":"ruler",
  "measure":\{"length":254000000,"unit":"inches"\}\}\}
  """

test "a bolt that was saved before there were choices loads with none" {
  tab = open_tab("/")
  tab.store(:local, "workshop", saved_before_choices)
  tab.reload()
  expect tab.texts(css("#verdict h2")) == ["1/4-20 UNC or 1/4-20 BSW"]
  expect listed(tab) == ["Not ready", "Cover (1)", "Needs more readings or a choice."]
}

test "saved text that can't be read gives an empty bench" {
  tab = open_tab("/")
  tab.store(:local, "job", `{"evidence":{"readings":[{"leaf":{"ridges":0,"span":5}}]}}`)
  tab.reload()
  expect tab.is_visible("85 of 85 threads in the running")
}

test "a saved list that can't be read gives an empty bench" {
  tab = open_tab("/")
  tab.store(:local, "workshop", `{"tray":{"kept":[{"name":"","quantity":0}]}}`)
  tab.reload()
  expect tab.is_visible("85 of 85 threads in the running") and listed(tab) == []
}
