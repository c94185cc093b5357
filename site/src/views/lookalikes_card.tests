import test_tabs { BrowserTab, css, in_row, wait }
import ../rules/catalog
import ../rules/thread { Wear }
import ../steps { british_box, open_with, record_diameter, record_ridges, running }

with test_tabs

fn identify(diameter: Str, count: Str, span: Str) -> BrowserTab {
  tab = open_with(["Calipers"])
  record_diameter(tab, diameter)
  record_ridges(tab, count, span)
  tab
}

fn cells(tab: BrowserTab) -> List<Text> {
  tab.texts(css("#lookalikes tbody :is(th, td)")).filter(cell => cell != "")
}

test "an M5 bolt's owner is warned that a #10-32 would spin into the nut" {
  expect cells(identify("4.95", "20", "16"))[..3]
    == ["#10-32 UNF", "Jams, or just goes on", "Spins on, 79% grip"]
}

// With 0.141 mm of wear, the usual clearance is 0.406 mm, which makes 2.4 turns.
test "a 5/16-18 bolt's owner is told how soon an M8 nut binds, which wear delays" {
  tab = identify("7.8", "18", "25.4")
  expect cells(tab)[..3] == ["M8 × 1.25", "Binds in 2 turns", "Jams at once"]
  expect cells(tab).size == 4 * 3
  tab.click("Rusty or worn")
  expect cells(tab)[1] == "Binds in 3 turns"
}

test "the cutaway shows the worst pairing, and marks the clash only once the nut has bound" {
  tab = identify("7.8", "18", "25.4")
  expect tab.texts(css("#cutaway text")) == ["5/16-18 UNC bolt", "M8 × 1.25 nut"]
  expect tab.has_text(
    css("#cutaway"),
    "slip 0.161 mm out of step with each turn, and wedge after about 2.4 turns",
  )
  expect tab.has_text(css("#cutaway"), "A slack pair may reach 3.3 turns.")
  expect tab.count(css(".clash")) == 2

  tab.click("Turn the nut")
  expect tab.count(css(".clash")) == 0
  wait(2s)
  expect tab.texts(css("#turns")) == ["2.4 turns"] and tab.count(css(".clash")) == 2
}

test "the slider, or another pairing, interrupts a nut that's turning" {
  tab = identify("4.95", "20", "16")
  expect tab.texts(css("#cutaway text")) == ["#10-32 UNF bolt", "M5 × 0.8 nut"]
  expect tab.has_text(css("#cutaway"), "only 79%") and tab.count(css(".clash")) == 0
  tab.click("Turn the nut")
  tab.type("Turns of the nut", "30")
  wait(1s)
  expect tab.texts(css("#turns")) == ["3.0 turns"]

  tab.click("Turn the nut")
  tab.click("Jams, or just goes on")
  wait(1s)
  expect tab.texts(css("#cutaway text")) == ["M5 × 0.8 bolt", "#10-32 UNF nut"]
  expect tab.texts(css("#turns")) == ["0.5 turns"]
}

test "a thread that's still in the running is never one to avoid" {
  tab = identify("7.8", "18", "25.4")
  tab.click(british_box)
  expect running(tab) == ["5/16-18 UNC", "5/16-18 BSW"]
  expect tab.texts(css("#lookalikes tbody strong"))
    == ["M8 × 1.25", "5/16-22 BSF", "5/16-24 UNF", "M8 × 1", "M8 × 0.75"]
}

test "there are no lookalikes to avoid while two sizes are left" {
  tab = identify("4.85", "20", "16")
  expect running(tab) == ["#10-32 UNF", "M5 × 0.8"] and tab.count(css("#lookalikes")) == 0
}

// The table has no buttons for a second page, so the longest list has to fit on the first.
test "the longest list of lookalikes is shown whole" {
  tab = identify("12.6", "26", "50.8")
  tab.click("Rusty or worn")
  tab.click(british_box)
  expect running(tab) == ["1/2-13 UNC"] and cells(tab).size == 12 * 3
}

test "a bolt that's too thin to reach the nut's ridges is said to hold nothing" {
  tab = identify("23.9", "20", "30")
  expect cells(tab)[12..15] == ["7/8-9 UNC", "Jams at once", "Slips over"]
  tab.click(in_row("7/8-9 UNC", "Slips over"))
  expect tab.has_text(css("#cutaway"), "The ridges don’t reach each other, so it holds nothing.")
}

test "a nut that usually binds comes with a warning if a slack one may go on" {
  tab = identify("5.9", "20", "20")
  tab.click(in_row("1/4-28 UNF", "Binds in 5 turns, or goes on"))
  expect tab.texts(css("#cutaway text")) == ["M6 × 1 bolt", "1/4-28 UNF nut"]
  expect tab.has_text(css("#cutaway"), "A slack pair may go right on, and still be wrong.")
}

test "a wrong nut that spins on with its full grip is still said to fit badly" {
  tab = identify("2.45", "112", "50.8")
  expect running(tab) == ["#3-56 UNF"]
  expect cells(tab)[..2] == ["M2.5 × 0.45", "Spins on, fits badly"]
}

// At its slackest, the play lasts 5.3 turns, and the thinnest M7 nut has 4.55.
test "an M7 bolt's owner is warned that a 1/4-28 may go right into the nut" {
  expect cells(identify("6.9", "20", "20"))
    == ["1/4-28 UNF", "Jams at once", "Binds in 5 turns, or goes on"]
}

test "a pair is said to go on just when some nut could, and every list fits the table's one page" {
  wear = each(Wear.crisp, :used, :rough)
  for own in catalog.all {
    found = lookalikes(own, wear, catalog.all)
    expect found.size <= data_table.Query {}.page_size
    for pairing in found.flat_map(it => [it.its_nut, it.its_bolt]) {
      is_said = ["goes on", "Spins on", "Slips over"].any(words => fate(pairing).contains(words))
      expect is_said == (pairing.most_travel() == :runs_on)
    }
  }
}

test "a lookalike that would fool nobody comes after every one that might" {
  wear = each(Wear.crisp, :used, :rough)
  plain: List<Text> = ["Jams at once", "Slips over"]
  for own in catalog.all {
    rows = lookalikes(own, wear, catalog.all).map(row_for)
    is_plain = rows.map(row => plain.has(row.its_nut) and plain.has(row.its_bolt))
    expect is_plain == is_plain.sorted()
  }
}
