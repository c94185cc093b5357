import test_tabs { BrowserTab, css, open_tab, role, wait }
import ./steps {
  change_bench, double_tap, keep, listed, measure_thread, open_form, open_with, rare_box, readings,
  record_diameter, record_length, record_ridges, record_trial, running, try_nut,
}

with test_tabs

test "measuring can't start with an empty bench" {
  tab = open_tab("/")
  expect tab.is_disabled("Start measuring")
  tab.click("Ruler")
  expect not tab.is_disabled("Start measuring")
  tab.click("Ruler")
  expect tab.is_disabled("Start measuring")
}

test "the bench is remembered, and can be changed" {
  tab = open_with(["Calipers", "Ruler"], nuts: ["M8 × 1.25", "5/16-18 UNC"])
  tab.reload()
  expect tab.texts(css("#at-hand")) == ["On your bench: ruler, calipers, 2 nuts"]
  change_bench(tab, tools: ["Calipers", "Pitch gauge"])
  expect tab.texts(css("#at-hand")) == ["On your bench: ruler, pitch gauge, 2 nuts"]
}

test "typing a nut's size and pressing Enter adds that nut" {
  (typed, name) =
    each(("M8x1", "M8 × 1"), ("M20", "M20 × 2.5"), ("M6x1.0", "M6 × 1"), ("1/4 BSW", "1/4-20 BSW"))
  tab = open_tab("/")
  tab.type("Nuts whose size you know", typed)
  tab.press("enter")
  expect tab.is_visible("Remove: {name}")
}

test "a diameter and then a count of ridges narrow the field" {
  tab = open_with(["Ruler"])
  expect tab.is_visible("85 of 85 threads in the running")
  record_diameter(tab, "8")
  expect running(tab) == ["5/16-18 UNC", "5/16-24 UNF", "M8 × 1.25", "M8 × 1", "M8 × 0.75"]
  record_ridges(tab, "14", "20")
  expect tab.is_visible("1 of 85 threads in the running")
  expect tab.texts(css("#running tbody :is(th, td)")).filter(cell => cell != "")
    == ["5/16-18 UNC", "7.94", "0.3125", "1.41", "18.0"]
}

test "a length is echoed with its tool's error, and a bad one can't be recorded" {
  tab = open_with(["Ruler", "Calipers"])
  tab.type("Diameter across the ridges", "about 8")
  tab.press("enter")
  expect tab.is_disabled("Record") and tab.is_visible("Enter a number such as 8 or 12.5.")
  tab.type("Diameter across the ridges", "1/4")
  expect tab.is_disabled("Record") and tab.is_visible("That’s under 1 mm. Is the unit right?")
  tab.click("in")
  expect tab.is_visible("1/4 in ± 0.002 in, or 6.35 mm")
  tab.click("By ruler")
  tab.type("Diameter across the ridges", "8 mm")
  expect tab.is_visible("8 mm ± 0.5 mm, or 0.315 in")
}

test "a count that's half filled in can't be recorded" {
  tab = open_with(["Ruler"])
  tab.click("Ridges")
  tab.type("Distance to the last one", "20")
  expect tab.is_disabled("Record")
  tab.type("Ridges counted", "14.5")
  expect tab.is_disabled("Record") and tab.is_visible("Enter a whole number, from 1 to 200.")
}

test "a gauge's leaf keeps every thread of about that pitch" {
  tab = open_with(["Pitch gauge"])
  expect tab.is_disabled("Record")
  tab.type("The leaf that seats", "13 per inch")
  tab.click("Record")
  expect running(tab)[..3] == ["1/2-13 UNC", "M14 × 2", "M16 × 2"] and running(tab).size == 9
}

test "a nut that binds is out of the running, and the next nut is asked for" {
  tab = open_with(["Micrometer"], nuts: ["M4 × 0.7", "M8 × 1.25", "5/16-18 UNC"])
  record_diameter(tab, "7.8")
  tab.type("Nut to try", "M8 × 1.25")
  record_trial(tab, "Starts, then binds", turns: "2")
  expect running(tab) == ["5/16-18 UNC", "5/16-24 UNF", "M8 × 1", "M8 × 0.75"]
  expect tab.value("Nut to try") == "5/16-18 UNC"
  record_trial(tab, "Spins on, snug")
  expect running(tab) == ["5/16-18 UNC"]
}

test "a trial needs its turns, and one nut's answer isn't carried over to another" {
  tab = open_with([], nuts: ["M6 × 1", "M8 × 1.25"])
  tab.type("Nut to try", "M6 × 1")
  tab.click(role(:radio, "Starts, then binds"))
  expect tab.is_disabled("Record")
  tab.click(role(:radio, "Spins on, snug"))
  expect not tab.is_disabled("Record")
  tab.type("Nut to try", "M8 × 1.25")
  expect tab.is_disabled("Record")
}

test "the chart lights up the threads that are left, and closes in on them" {
  tab = open_with(["Ruler"])
  expect tab.count(css(".dot:not(.out)")) == 85
  record_diameter(tab, "8")
  record_ridges(tab, "16", "20")
  wait(1s)
  expect tab.texts(css(".names text:not(.out)")) == ["M8 × 1.25"]
  expect tab.attribute(css(".dot.metric:not(.out)"), "style")
    == "transform: translate(190px, 120px);"
  expect tab.count(css("polygon.band")) == 2
}

test "the page and its tables fit a phone" {
  tab = open_with(["Ruler", "Calipers", "Micrometer", "Pitch gauge"], nuts: ["M8 × 1.25"])
  tab.resize(360, 740)
  expect not tab.overflows_horizontally(css("html"))
  record_diameter(tab, "11")
  tab.click("Ridges")
  record_ridges(tab, "14", "25.5")
  expect not tab.overflows_horizontally(css("html"))
  for table in [css("#running table"), css("#lookalikes table")] {
    expect tab.bounding_box(table).width < 320.0
  }
}

test "the example can be seen from an empty bench, and leaves nothing behind" {
  tab = open_tab("/")
  tab.click("See an example")
  expect tab.texts(css("#verdict h2")) == ["5/16-18 UNC"]
  tab.click("Identify your own bolt")
  expect tab.is_visible("85 of 85 threads in the running") and tab.is_disabled("Start measuring")
  tab.click("Ruler")
  expect not tab.is_visible("See an example")
}

test "a bench that's set up during the example is kept" {
  tab = open_tab("/")
  tab.click("See an example")
  change_bench(tab, tools: ["Micrometer"], nuts: ["M6 × 1"])
  tab.click("Identify your own bolt")
  expect tab.texts(css("#at-hand")) == ["On your bench: ruler, calipers, micrometer, 2 nuts"]
  expect tab.count(css("#readings li")) == 0 and not tab.is_visible("Identify your own bolt")
}

test "readings that are taken during the example aren't cleared without asking" {
  tab = open_tab("/")
  tab.click("See an example")
  tab.click("Take another reading")
  record_diameter(tab, "5.9")
  tab.click("Identify your own bolt")
  expect tab.count(css("#readings li")) == 4
  tab.click("Clear the readings")
  expect tab.count(css("#readings li")) == 0 and not tab.is_visible("Identify your own bolt")
}

test "saved text that can't be read gives an empty bench" {
  tab = open_tab("/")
  tab.store(:local, "job", `{"evidence":{"readings":[{"leaf":{"ridges":0,"span":5}}]}}`)
  tab.reload()
  expect tab.is_visible("85 of 85 threads in the running")
}

// The page wrote this for its example, with the British box ticked.
const saved_before_rare_sizes = """
  \{"bench":\{"tools":["ruler","calipers"],"has_gauge":false,"nuts":[\{"name":"M8 × 1.25",
  "family":"metric_coarse","diameter":80000000,"pitch":\{"ridges":1,"span":12500000\}\}]\},
  "is_bench_ready":true,"bolt_number":2,"evidence":\{"readings":[\{"diameter":["calipers",
  \{"length":78200000,"unit":"millimeters"\}]\},\{"trial":[\{"name":"M8 × 1.25",
  "family":"metric_coarse","diameter":80000000,"pitch":\{"ridges":1,"span":12500000\}\},
  \{"binds":2\}]\},\{"ridges":["ruler",17,\{"length":240000000,"unit":"millimeters"\}]\}],
  "wear":"used"\},"with_british":true,"unit":"millimeters","is_example":true\}
  """

test "readings that were saved before there were rare sizes still load, with those off" {
  tab = open_tab("/")
  tab.store(:local, "job", saved_before_rare_sizes)
  tab.reload()
  expect readings(tab)
    == ["7.82 mm across", "M8 × 1.25 nut binds after 2 turns", "17 ridges in 24 mm"]
  expect tab.texts(css("#at-hand")) == ["On your bench: ruler, calipers, 1 nut"]
  expect running(tab) == ["5/16-18 UNC", "5/16-18 BSW"] and not tab.is_checked(rare_box)
}

// This is in the form that the page saved before there were heads and lengths.
const saved_before_heads = """
  \{"bench":\{"tools":["ruler"],"has_gauge":true,"nuts":[]\},"is_bench_ready":true,"bolt_number":7,
  "evidence":\{"readings":[\{"diameter":["ruler",\{"length":50000000,"unit":"millimeters"\}]\}],
  "wear":"rough"\},"with_british":false,"with_rare":true,"unit":"inches","is_example":false\}
  """

test "all that was saved before there were heads and lengths still loads, and can be added to" {
  tab = open_tab("/")
  tab.store(:local, "job", saved_before_heads)
  tab.reload()
  tab.click("Ridges")
  record_ridges(tab, "28", "1")
  tab.reload()
  expect readings(tab) == ["5 mm across", "28 ridges in 1 in"]
  expect tab.texts(css("#at-hand")) == ["On your bench: ruler, pitch gauge"]
  expect tab.attribute("Rusty or worn", "aria-pressed") == "true" and tab.is_checked(rare_box)
}

test "a tab that still runs the page from before the list can't wipe the list" {
  tab = open_with(["Ruler"])
  record_diameter(tab, "8")
  keep(tab, "Cover", "2")
  tab.store(:local, "job", saved_before_heads)
  tab.reload()
  expect listed(tab) == ["Not ready", "Cover (2)", "Needs more readings, a head and a length."]
  expect readings(tab) == ["8 mm across"]
}

// The page wrote this for a kept quarter-inch bolt, before there were choices.
const saved_before_choices = """
  \{"bench":\{"tools":["ruler","calipers"],"has_gauge":false,"nuts":[]\},"is_bench_ready":true,
  "tray":\{"in_hand":{bolt_before_choices},"kept":[\{"name":"Cover","quantity":1,
  "bolt":{bolt_before_choices}\}],"last_number":1\},"unit":"millimeters","is_example":false\}
  """

const bolt_before_choices = """
  \{"number":1,"evidence":\{"readings":[\{"diameter":["calipers",\{"length":62500000,
  "unit":"millimeters"\}]\},\{"ridges":["ruler",20,\{"length":254000000,"unit":"millimeters"\}]\}],
  "wear":"used"\},"with_british":true,"with_rare":false,"head":"hex","length":\{"tool":"ruler",
  "measure":\{"length":254000000,"unit":"inches"\}\}\}
  """

test "a bolt that was saved before there were choices loads with none" {
  tab = open_tab("/")
  tab.store(:local, "workshop", saved_before_choices)
  tab.reload()
  expect tab.texts(css("#verdict h2")) == ["1/4-20 UNC or 1/4-20 BSW"]
  expect listed(tab) == ["Not ready", "Cover (1)", "Needs more readings or a choice."]
}

test "a saved list that can't be read gives an empty bench" {
  tab = open_tab("/")
  tab.store(:local, "workshop", `{"tray":{"kept":[{"name":"","quantity":0}]}}`)
  tab.reload()
  expect tab.is_visible("85 of 85 threads in the running") and listed(tab) == []
}

test "random use doesn't break the page" {
  set_time_limit(120s)
  tab = open_tab("/")
  tab.click(each("See an example", "Ruler"))
  tab.run_random_steps(150)
}

test "a count that's too short is asked for again by calipers, with the reason" {
  tab = open_with(["Ruler", "Calipers"])
  record_diameter(tab, "7.85")
  record_ridges(tab, "6", "6")
  expect tab.is_visible(
    "So far, your readings leave 5/16-24 UNF or M8 × 1. A reading by calipers may tell them apart."
  )
  record_ridges(tab, "6", "6")
  expect running(tab) == ["M8 × 1"]
}

fn pixel(tab: BrowserTab, target: Str, name: Str) -> F64? {
  (try (try tab.attribute(target, name)).to_float()).round()
}

// The chart is centered on 8 mm by 1.25 mm. There the ruler allows diameters from 7.5 to 8.8675 mm
// on a used bolt, and pitches from 1.219 to 1.281 mm.
test "the chart's ticks and bands are where the readings put them" {
  tab = open_with(["Ruler"])
  record_diameter(tab, "8")
  record_ridges(tab, "16", "20")
  expect pixel(tab, css(".axes text", text: "8"), "x") == 190.0
  expect pixel(tab, css(".axes text", text: "1.25"), "y") == 120.0
  expect tab.count(css(`.band[points^="143.3,0.0"][points*="264.6,120.0"]`)) == 1
  expect tab.count(css(`.band[points="0.0,110.1 380.0,110.1 380.0,130.1 0.0,130.1"]`)) == 1
}

test "each answer about a nut is recorded as it was given" {
  (feel, turns, recorded) = each(
    ("Won’t start", "", "M6 × 1 nut won’t start"),
    ("Starts, then binds", "3", "M6 × 1 nut binds after 3 turns"),
    ("Spins on, snug", "", "M6 × 1 nut spins on, snug"),
    ("Goes on, but loose", "", "M6 × 1 nut goes on, but loose"),
  )
  tab = open_with([], nuts: ["M6 × 1"])
  record_trial(tab, feel, turns: turns)
  expect readings(tab) == [recorded]
}

// It has three nuts, three kept bolts and three readings, each with its own button to remove it.
fn open_with_rows() -> BrowserTab {
  tab = open_with(["Ruler"], nuts: ["M4 × 0.7", "M5 × 0.8", "M6 × 1"])
  for name in ["Cover", "Guard", "Lid"] {
    record_diameter(tab, "8")
    keep(tab, name, "1")
    tab.click("New bolt")
  }

  for diameter in ["7.9", "8", "8.1"] {
    open_form(tab, "Diameter")
    record_diameter(tab, diameter)
  }

  tab.click("Change tools")
  tab
}

test "a double click or tap on any row's × removes just that row" {
  set_time_limit(120s)
  (width, is_tap) = each((1280, false), (850, false), (390, true), (320, true))
  tab = open_with_rows()
  tab.resize(width, 800)
  (saved, rows) =
    (tab.stored(:local, "workshop"), css(".chip, #readings strong, .kept p:first-child"))
  before = tab.texts(rows)
  expect before.size == 9
  for row in before {
    button = match (row.strip_suffix(" ×"), row.strip_suffix(" (1)")) {
      (some(nut), _) => "Remove: {nut}"
      (_, some(name)) => "Remove {name}"
      else => "Remove {row}"
    }

    if is_tap { double_tap(tab, button) } else { tab.double_click(button) }
    expect tab.texts(rows) == before.filter(other => other != row)
    tab.store(:local, "workshop", saved)
    tab.reload()
  }
}

fn expect_whole_text(tab: BrowserTab) {
  lines = css("html, main :is(h2, h3, h4, p, li, dd, label, button, strong, small):not(.sr-only)")
  for width in [320, 360, 390, 600, 900, 1280] {
    tab.resize(width, 800)
    expect not tab.overflows_horizontally(lines)
  }
}

test "no line of text on the page is cut off on any screen, with a size to buy, no match or neither" {
  set_time_limit(120s)
  tab = open_with(["Ruler", "Calipers"], nuts: ["#10-32 UNF", "5/16-26 Cycle"])
  measure_thread(tab, "4.75", "15", "12")
  expect_whole_text(tab)

  try_nut(tab, "#10-32 UNF", "Starts, then binds", turns: "3")
  tab.click("Hex")
  record_length(tab, "22")
  keep(tab, "Cover", "2")
  expect listed(tab).size == 5
  expect_whole_text(tab)

  try_nut(tab, "5/16-26 Cycle", "Starts, then binds", turns: "20")
  expect tab.has_text(css("#readings"), "Without this")
  expect_whole_text(tab)
}
