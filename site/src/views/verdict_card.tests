import test_tabs { BrowserTab, css }
import ../steps {
  advice, advice_for, british_box, change_bench, open_form, open_with, rare_box, record_diameter,
  record_ridges, record_trial, running, try_nut, verdict, warnings,
}

with test_tabs

test "the size to buy is given in both systems" {
  tab = open_with(["Ruler"])
  record_diameter(tab, "8")
  expect verdict(tab) == []
  record_ridges(tab, "18", "25.5")
  expect verdict(tab) == ["The size to buy", "5/16-18 UNC"] and tab.is_focused(css("#verdict"))
  expect tab.texts(css("#verdict dd"))
    == ["7.938 mm", "0.3125 in", "1.411 mm", "18 per inch", "Inch coarse", "60° ridges"]
  expect warnings(tab) == ["If it’s British: 5/16-18 BSW"]

  tab.click(british_box)
  expect verdict(tab)[1] == "5/16-18 UNC or 5/16-18 BSW" and warnings(tab) == []
  expect tab.has_text(css("#errand"), "Go by where the machine was made.")
  expect not tab.has_text(css("#verdict"), "Don’t guess.")
}

test "a size is withdrawn when its nut binds" {
  tab = open_with(["Ruler"], nuts: ["M8 × 1.25"])
  record_diameter(tab, "8")
  record_ridges(tab, "16", "20")
  expect verdict(tab) == ["The size to buy", "M8 × 1.25"]
  tab.click("Take another reading")
  tab.click("Nut")
  record_trial(tab, "Starts, then binds", turns: "3")
  expect verdict(tab)[0] == "No match"
}

test "a tie is settled by the nut that the page sends for" {
  tab = open_with(["Ruler"])
  record_diameter(tab, "5")
  record_ridges(tab, "20", "16")
  expect verdict(tab)[1] == "#10-32 UNF or M5 × 0.8"
  expect tab.has_text(css("#verdict"), "Don’t guess.")
  expect tab.is_visible("Get a single #10-32 UNF nut, add it to your bench, and try it.")
  change_bench(tab, nuts: ["#10-32 UNF"])
  record_trial(tab, "Won’t start")
  expect verdict(tab) == ["The size to buy", "M5 × 0.8"]
}

test "a tie names each thread that's left" {
  tab = open_with(["Micrometer"])
  record_diameter(tab, "9.95")
  expect verdict(tab)[1] == "M10 × 1.5, M10 × 1.25 or M10 × 1"
}

test "two sizes that nothing tells apart aren't said to differ only in their angle" {
  tab = open_with(["Calipers"], nuts: ["M5 × 0.8", "#10-32 UNF"])
  record_diameter(tab, "4.85")
  record_ridges(tab, "20", "16")
  record_trial(tab, "Spins on, snug")
  expect verdict(tab)[1] == "#10-32 UNF or M5 × 0.8"
  expect tab.has_text(css("#errand"), "use the thickest that turns all the way in.")
}

test "a diameter alone isn't enough to buy on" {
  tab = open_with(["Micrometer"])
  record_diameter(tab, "6.9")
  expect verdict(tab) == ["Likely, but not confirmed", "M7 × 1"]
  expect tab.is_visible("Find a ruler, and count the ridges.")
}

fn count_on_an_m7(tool: Str, count: Str, span: Str) -> BrowserTab {
  tab = open_with(["Ruler", "Calipers"])
  record_diameter(tab, "6.9")
  tab.click("By {tool}")
  record_ridges(tab, count, span)
  tab
}

test "a short count leaves a size likely, and the result says how far to count" {
  (tool, count, span) = each(
    ("ruler", "1", "1"),
    ("ruler", "4", "4"),
    ("ruler", "7", "9/32 in"),
    ("calipers", "2", "1.99"),
  )
  tab = count_on_an_m7(tool, count, span)
  expect verdict(tab) == ["Likely, but not confirmed", "M7 × 1"] and tab.is_focused(css("#verdict"))
  expect tab.texts(css("#errand")) == [
    "Your count is too short to confirm it. Count along at least 5 mm on a metric ruler, 5/16 in on an inch one, or 2 mm by calipers.",
  ]
}

test "a count that goes just far enough confirms a size" {
  (tool, count, span) = each(("ruler", "5", "5"), ("ruler", "8", "5/16 in"), ("calipers", "2", "2"))
  tab = count_on_an_m7(tool, count, span)
  expect verdict(tab) == ["The size to buy", "M7 × 1"] and tab.count(css("#errand")) == 0
}

test "a size goes back to likely when the longer of two counts is removed" {
  tab = count_on_an_m7("ruler", "4", "4")
  open_form(tab, "Ridges")
  record_ridges(tab, "5", "5")
  expect verdict(tab) == ["The size to buy", "M7 × 1"]
  tab.click("Remove 5 ridges in 5 mm")
  expect verdict(tab) == ["Likely, but not confirmed", "M7 × 1"]
}

test "a long count isn't called short when it's the diameter that's missing" {
  tab = open_with(["Ruler"])
  tab.click("Ridges")
  record_ridges(tab, "10", "35")
  expect verdict(tab) == ["Likely, but not confirmed", "M30 × 3.5"]
    and tab.count(css("#errand")) == 0
}

test "after a short count, a likely size's own nut is asked for, and confirms it" {
  tab = open_with(["Ruler"], nuts: ["M7 × 1"])
  record_diameter(tab, "7")
  record_ridges(tab, "4", "4")
  expect tab.is_visible("So far, your readings leave M7 × 1. Your M7 × 1 nut may confirm it.")
  expect tab.has_text(css("#errand"), "at least 5 mm")
  record_trial(tab, "Spins on, snug")
  expect verdict(tab) == ["The size to buy", "M7 × 1"]
}

test "a diameter and a gauge's leaf are enough to buy on" {
  tab = open_with(["Micrometer", "Pitch gauge"])
  record_diameter(tab, "6.9")
  expect verdict(tab) == ["Likely, but not confirmed", "M7 × 1"]
  expect tab.count(css("#verdict.found")) == 0
  tab.type("The leaf that seats", "1 mm")
  tab.click("Record")
  expect verdict(tab) == ["The size to buy", "M7 × 1"]
  expect tab.count(css("#verdict.found")) == 1
  expect tab.texts(css("#readings small")) == ["By micrometer, ± 0.01 mm", "By gauge, ± 2.5%"]
}

test "a count that one ridge would change comes with a warning" {
  tab = open_with(["Ruler"])
  record_diameter(tab, "12.5")
  record_ridges(tab, "11", "19.5")
  expect warnings(tab) == ["If the count is out by one ridge: 1/2-13 UNC"]
}

test "a bolt that's too thin for any size may just be worn" {
  tab = open_with(["Calipers"])
  record_diameter(tab, "6.55")
  expect verdict(tab)[0] == "No match"
  expect warnings(tab) == ["If it’s rusty or worn: M7 × 1"]
}

test "the warning about wear keeps British and rare threads apart until they're asked for" {
  tab = open_with(["Micrometer"])
  record_diameter(tab, "3.66")
  expect warnings(tab) == [
    "If it’s rusty or worn: M4 × 0.7",
    "If it’s both British and rusty or worn: 5/32-32 BSW",
    "If it’s both rare and rusty or worn: M4 × 0.75",
  ]
  tab.click(british_box)
  expect warnings(tab) == [
    "If it’s rusty or worn: 5/32-32 BSW or M4 × 0.7",
    "If it’s both rare and rusty or worn: M4 × 0.75",
  ]
  tab.click(rare_box)
  expect warnings(tab) == ["If it’s rusty or worn: 5/32-32 BSW, M4 × 0.75 or M4 × 0.7"]
}

test "the warnings keep their order, and those about wear become one when both boxes are ticked" {
  tab = open_with(["Micrometer"])
  record_diameter(tab, "10.62")
  expect verdict(tab) == ["Likely, but not confirmed", "7/16-14 UNC"]
  expect warnings(tab) == [
    "If it’s rusty or worn: 7/16-20 UNF",
    "If it’s British: 7/16-14 BSW",
    "If it’s both British and rusty or worn: 7/16-18 BSF",
    "If it’s rare: M11 × 1.5",
    "If it’s both rare and rusty or worn: M11 × 1.25",
  ]
  for box in [british_box, rare_box] { tab.click(box) }
  expect verdict(tab)
    == ["Too close to call with what’s on your bench", "M11 × 1.5, 7/16-14 UNC or 7/16-14 BSW"]
  expect warnings(tab) == ["If it’s rusty or worn: M11 × 1.25, 7/16-18 BSF or 7/16-20 UNF"]
}

// A used M5 is at least 4.736 mm across, and a rusty one at least 4.616 mm.
test "a size to buy comes with a warning if a rusty bolt of another size would measure the same" {
  tab = open_with(["Calipers"])
  record_diameter(tab, "4.65")
  record_ridges(tab, "20", "16")
  expect verdict(tab) == ["The size to buy", "#10-32 UNF"]
  expect warnings(tab).has("If it’s rusty or worn: M5 × 0.8")
}

// A used 7/16-18 is at least 10.708 mm across, and a rusty one at least 10.496 mm.
test "a bolt that's both British and rusty gets a hint while neither is chosen" {
  tab = open_with(["Calipers"])
  tab.click("Ridges")
  record_ridges(tab, "18", "25.4")
  record_diameter(tab, "10.55")
  expect verdict(tab)[0] == "No match"
  expect warnings(tab) == ["If it’s both British and rusty or worn: 7/16-18 BSF"]
}

test "the warning about a miscount drops the size of a nut that bound" {
  tab = open_with(["Ruler"], nuts: ["1/2-13 UNC"])
  record_diameter(tab, "12.5")
  record_ridges(tab, "11", "19.5")
  expect warnings(tab) == ["If the count is out by one ridge: 1/2-13 UNC"]
  try_nut(tab, "1/2-13 UNC", "Starts, then binds", turns: "3")
  expect verdict(tab) == ["The size to buy", "M12 × 1.75"] and warnings(tab) == []
}

test "the warning about wear drops the size of a nut that bound" {
  tab = open_with(["Calipers"], nuts: ["M7 × 1"])
  record_diameter(tab, "6.55")
  expect warnings(tab) == ["If it’s rusty or worn: M7 × 1"]
  try_nut(tab, "M7 × 1", "Starts, then binds", turns: "3")
  expect verdict(tab)[0] == "No match" and warnings(tab) == []
}

test "the warning about British threads drops the size of a nut that bound, under either name" {
  nut = each("5/16-18 BSW", "5/16-18 UNC")
  tab = open_with(["Ruler"], nuts: [nut])
  record_diameter(tab, "8")
  record_ridges(tab, "18", "25.5")
  expect warnings(tab) == ["If it’s British: 5/16-18 BSW"]
  try_nut(tab, nut, "Starts, then binds", turns: "3")
  expect verdict(tab)[0] == "No match" and warnings(tab) == []
}

test "a size whose nut bound stays out until that very reading is removed" {
  tab = open_with(["Ruler"], nuts: ["M7 × 1"])
  record_diameter(tab, "7")
  record_ridges(tab, "20", "20")
  try_nut(tab, "M7 × 1", "Starts, then binds", turns: "3")
  expect tab.texts(css("#readings .danger")).filter(hint => hint.contains("M7")) == []
  expect tab.has_text(css("#readings li:last-child"), "try the nut again.")

  for button in ["Rusty or worn", british_box, "Change tools"] {
    tab.click(button)
    expect verdict(tab)[0] == "No match" and advice(tab) == [advice_for("M7 × 1")]
    expect not tab.has_text(css("#verdict > :not(.retry)"), "M7")
  }

  // Putting the nut away doesn't undo its trial, and nor does a reload.
  tab.press_in("Nuts whose size you know", "backspace")
  tab.press("escape")
  tab.click("Start measuring")
  tab.reload()
  expect tab.texts(css("#at-hand")) == ["On your bench: ruler"] and verdict(tab)[0] == "No match"
  tab.click("Remove M7 × 1 nut binds after 3 turns")
  expect verdict(tab) == ["The size to buy", "M7 × 1"]
}

test "a British nut that spins on keeps its own size, though British threads are off" {
  tab = open_with([], nuts: ["2 BA"])
  record_trial(tab, "Spins on, snug")
  expect verdict(tab) == ["Too close to call with what’s on your bench", "2 BA or #10-32 UNF"]

  // It's in the running, and so in no warning.
  expect warnings(tab) == ["If it’s rusty or worn: M5 × 0.8", "If it’s British: 3/16-32 BSF"]
}

test "a thread that's warned of isn't said to fit, just above the advice not to buy it" {
  tab = open_with(["Ruler"])
  record_diameter(tab, "6")
  record_ridges(tab, "15", "15")
  expect verdict(tab) == ["The size to buy", "M6 × 1"]
  expect not tab.screen().contains("would fit")
  expect tab.texts(css("#verdict .alert > p")) == ["The bolt could instead be one of these."]
  expect warnings(tab)
    == ["If it’s British: 0 BA or 1/4-26 BSF", "If the count is out by one ridge: 1/4-28 UNF"]
}

// A loose nut may have slipped over any thinner bolt.
test "a warning names up to six threads, and counts the rest" {
  (nut, ending) = each(
    ("M3.5 × 0.6", "1/8-40 BSW or 5 BA"),
    ("M4 × 0.7", "1/8-40 BSW, 5 BA or 1 more"),
    ("M5 × 0.8", "1/8-40 BSW, 5 BA or 5 more"),
  )
  tab = open_with([], nuts: [nut])
  record_trial(tab, "Goes on, but loose")
  expect warnings(tab).has("If it’s British: 10 BA, 8 BA, 7 BA, 6 BA, {ending}")
}

test "an old Japanese M5 × 0.9 isn't named as #12-28 without a word of its own size" {
  tab = open_with(["Ruler"])
  record_diameter(tab, "5")
  record_ridges(tab, "20", "18")
  expect verdict(tab) == ["The size to buy", "#12-28 UNF"]
  expect warnings(tab) == ["If it’s British: 1 BA or 7/32-28 BSF", "If it’s rare: M5 × 0.9"]
  tab.click(rare_box)
  expect verdict(tab) == ["Too close to call with what’s on your bench", "M5 × 0.9 or #12-28 UNF"]
}

test "a rare size is the size to buy once its box is ticked, which a reload keeps" {
  tab = open_with(["Ruler", "Calipers"])
  record_diameter(tab, "4.9")
  record_ridges(tab, "20", "18")
  expect verdict(tab)[0] == "No match"
  expect warnings(tab) == ["If it’s both British and rusty or worn: 1 BA", "If it’s rare: M5 × 0.9"]
  tab.click(rare_box)
  expect verdict(tab) == ["The size to buy", "M5 × 0.9"]
  expect tab.texts(css("#verdict dd"))[4..] == ["Rare metric", "60° ridges"]
  tab.reload()
  expect verdict(tab) == ["The size to buy", "M5 × 0.9"] and tab.is_checked(rare_box)
}

fn open_at_a_cycle_nut() -> BrowserTab {
  tab = open_with(["Ruler", "Calipers"], nuts: ["5/16-26 Cycle"])
  record_diameter(tab, "7.85")
  record_ridges(tab, "12", "12")
  expect verdict(tab) == ["The size to buy", "M8 × 1"]
  expect warnings(tab)
    == ["If it’s rare: 5/16-26 Cycle", "If the count is out by one ridge: 5/16-24 UNF"]
  tab
}

test "a rare nut that spins on brings in its own size, though rare sizes are off" {
  tab = open_at_a_cycle_nut()
  open_form(tab, "Nut")
  record_trial(tab, "Spins on, snug")
  expect running(tab) == ["5/16-26 Cycle", "M8 × 1"] and not tab.is_checked(rare_box)

  // The key asks for a count by calipers, and without them it's a tie.
  expect tab.has_text(css("#question"), "A reading by calipers may tell them apart.")
  change_bench(tab, tools: ["Calipers"])
  expect verdict(tab) == ["Too close to call with what’s on your bench", "5/16-26 Cycle or M8 × 1"]
}

test "the size of a rare nut that bound isn't offered, with its box on or off" {
  tab = open_at_a_cycle_nut()
  try_nut(tab, "5/16-26 Cycle", "Starts, then binds", turns: "3")
  for _ in 0..2 {
    expect verdict(tab) == ["The size to buy", "M8 × 1"]
    expect warnings(tab) == ["If the count is out by one ridge: 5/16-24 UNF"]
    tab.click(rare_box)
  }
}

// Each row has a name, and a diameter and a pitch in millimeters. None comes from the catalog.
const uncommon_bolts: List<(Text, F64, F64)> = [
  ("7/32-28 BSF", 5.556, 0.907), ("M3 × 0.6", 3.0, 0.6), ("M4 × 0.75", 4.0, 0.75),
  ("M5 × 0.9", 5.0, 0.9), ("M7 × 0.75", 7.0, 0.75), ("M9 × 1.25", 9.0, 1.25), ("M9 × 1", 9.0, 1.0),
  ("M11 × 1.5", 11.0, 1.5), ("M11 × 1.25", 11.0, 1.25), ("1/4-24 UNS", 6.35, 1.058),
  ("1-14 UNS", 25.4, 1.814), ("1/4-32 UNEF", 6.35, 0.794), ("5/16-26 Cycle", 7.938, 0.977),
  ("3/8-26 Cycle", 9.525, 0.977), ("9/16-20 Cycle", 14.288, 1.27),
]

test "an uncommon bolt's own size is named, new or rusty, whichever boxes are ticked" {
  (name, diameter, step) = each(uncommon_bolts)
  lost = each(0.0, 0.08 + 0.38 * step)
  tab = open_with(["Calipers"])
  tab.click("Ridges")
  record_ridges(tab, "20", (20.0 * step).to_fixed(1))
  open_form(tab, "Diameter")
  record_diameter(tab, (diameter - lost).to_fixed(2))

  // Ticking the two boxes in turn, twice over, goes through every setting of them.
  for box in ["British", "a rare size", "British", "a rare size"] {
    warned = warnings(tab).flat_map(line => {
      line.split_text(": ")
        .list()[1]
        .replace(" or ", ", ")
        .split_text(", ")
        .list()
        .map(it => Text(it))
    })

    expect (running(tab) + warned).count(it => it == name) == 1
    tab.click(css("label", showing: "It could be {box}"))
  }
}
