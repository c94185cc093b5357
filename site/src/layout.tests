// The whole page on screens of several widths. Each card's own layout is tested with that card.
import test_tabs { BrowserTab, css }
import ./steps {
  keep, listed, measure_thread, open_with, record_diameter, record_length, record_ridges, try_nut,
}

with test_tabs

test "the page and its tables fit a phone" {
  tab = open_with(["Ruler", "Calipers", "Micrometer", "Pitch gauge"], nuts: ["M8 × 1.25"])
  tab.resize(360, 740)
  expect not tab.overflows_horizontally(css("html"))
  record_diameter(tab, "11")
  tab.click("Ridges")
  record_ridges(tab, "14", "25.5")
  expect not tab.overflows_horizontally(css("html"))
  for table in [css("#running table"), css("#lookalikes table")] {
    expect tab.bounding_box(table).width < 320.0
  }
}

fn expect_whole_text(tab: BrowserTab) {
  lines = css("html, main :is(h2, h3, h4, p, li, dd, label, button, strong, small):not(.sr-only)")
  for width in [320, 360, 390, 600, 900, 1280] {
    tab.resize(width, 800)
    expect not tab.overflows_horizontally(lines)
  }
}

test "no line of text on the page is cut off on any screen, with a size to buy, no match or neither" {
  set_time_limit(120s)
  tab = open_with(["Ruler", "Calipers"], nuts: ["#10-32 UNF", "5/16-26 Cycle"])
  measure_thread(tab, "4.75", "15", "12")
  expect_whole_text(tab)

  try_nut(tab, "#10-32 UNF", "Starts, then binds", turns: "3")
  tab.click("Hex")
  record_length(tab, "22")
  keep(tab, "Cover", "2")
  expect listed(tab).size == 5
  expect_whole_text(tab)

  try_nut(tab, "5/16-26 Cycle", "Starts, then binds", turns: "20")
  expect tab.has_text(css("#readings"), "Without this")
  expect_whole_text(tab)
}
