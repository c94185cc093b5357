import test_tabs { BoundingBox, BrowserTab, css, wait }
import ../rules/catalog
import ../rules/samples { size, usual }
import ../rules/thread { Thread }
import ../steps { british_box, open_with, rare_box, record_diameter, record_ridges }

with test_tabs

test "the chart lights up the threads that are left, and closes in on them" {
  tab = open_with(["Ruler"])
  expect tab.count(css(".dot:not(.out)")) == 85
  record_diameter(tab, "8")
  record_ridges(tab, "16", "20")
  wait(1s)
  expect tab.texts(css(".names text:not(.out)")) == ["M8 × 1.25"]
  expect tab.attribute(css(".dot.metric:not(.out)"), "style")
    == "transform: translate(190px, 120px);"
  expect tab.count(css("polygon.band")) == 2
}

fn pixel(tab: BrowserTab, target: Str, name: Str) -> F64? {
  (try (try tab.attribute(target, name)).to_float()).round()
}

// The chart is centered on 8 mm by 1.25 mm. There the ruler allows diameters from 7.5 to 8.8675 mm
// on a used bolt, and pitches from 1.219 to 1.281 mm.
test "the chart's ticks and bands are where the readings put them" {
  tab = open_with(["Ruler"])
  record_diameter(tab, "8")
  record_ridges(tab, "16", "20")
  expect pixel(tab, css(".axes text", text: "8"), "x") == 190.0
  expect pixel(tab, css(".axes text", text: "1.25"), "y") == 120.0
  expect tab.count(css(`.band[points^="143.3,0.0"][points*="264.6,120.0"]`)) == 1
  expect tab.count(css(`.band[points="0.0,110.1 380.0,110.1 380.0,130.1 0.0,130.1"]`)) == 1
}

fn chart_after(diameter: Str, screen_width: Int) -> BrowserTab {
  tab = open_with(["Calipers"])
  tab.resize(screen_width, 900)
  record_diameter(tab, diameter)
  wait(1s)
  tab
}

// The dots are drawn in the order of the threads.
fn dot_of(thread: Thread, threads: [Thread]) -> Text {
  css(".dot:nth-of-type({1 + (threads.find(thread) else panic("it isn't charted"))})")
}

fn is_within(inner: BoundingBox, outer: BoundingBox) -> Bool {
  outer.x <= inner.x
    and inner.x + inner.width <= outer.x + outer.width
    and outer.y <= inner.y
    and inner.y + inner.height <= outer.y + outer.height
}

// A line of text is under 1.18 times as high as its size, so one of 13 pixels is over 11 in size.
// The browser reports a height of 13 as 12.9999 at times, so heights are rounded.
const least_line_height = 13.0

test "the label of a dot at the chart's edge is whole, and large enough to read" {
  tab = chart_after("9.8", each(1280, 390))
  label = tab.bounding_box(css(".names text", text: "M8 × 0.75"))
  expect is_within(label, tab.bounding_box(css(".axes rect")))
  expect label.height.round() >= least_line_height
}

test "a tap on a dot names it" {
  tab = chart_after("9.8", each(1280, 390))
  expect tab.texts(css("#running [role=status]")) == ["Tap a dot to name it."]
  tab.tap(dot_of(size("1/2-20 UNF"), usual))
  expect tab.texts(css("#running [role=status]")) == ["The ringed dot is 1/2-20 UNF."]
}

fn tick_both_boxes(tab: BrowserTab) {
  tab.click(british_box)
  tab.click(rare_box)
  wait(1s)
}

fn expect_legible(tab: BrowserTab) {
  (frame, plot) = (tab.bounding_box(css("#chart")), tab.bounding_box(css(".axes rect")))

  // The whole catalog can be too crowded for any name.
  if tab.count(css(".names text")) > 0 {
    expect tab.bounding_boxes(css(".names text")).all(label => is_within(label, plot))
  }

  labels = tab.bounding_boxes(css("#running svg text"))
  for position, label in labels {
    expect is_within(label, frame)
    expect label.height.round() >= least_line_height
    expect not labels[..position].any(other => other.overlaps(label))
  }
}

// At 900 pixels the page has two columns, and the narrower is about as wide as a phone's one.
test "every label and tick is whole, readable and clear of the others, on any screen" {
  set_time_limit(120s)
  diameter = each("1.5", "2.9", "4.7", "6.2", "6.9", "9.8", "12.5", "19", "29.8", "80")
  tab = chart_after(diameter, 1280)
  for are_boxes_ticked in [false, true] {
    if are_boxes_ticked { tick_both_boxes(tab) }
    for screen_width in [320, 390, 900, 1280] {
      tab.resize(screen_width, 900)
      wait(1s)
      expect_legible(tab)
    }
  }
}

test "on a phone, a tap names every dot, even one that another covers" {
  set_time_limit(120s)
  tab = open_with(["Calipers"])
  tab.resize(390, 900)
  tick_both_boxes(tab)
  chart = Chart.around(catalog.all, chart_pixels(390))
  part = each(0..8)
  for position in part..catalog.all.size by 8 {
    thread = catalog.all[position]
    dot = chart.place(thread)
    tab.finger_down(css("#chart"), dot.x, dot.y)
    tab.finger_up()
    expect tab.texts(css("#running [role=status] strong")).has(thread.name)
  }
}
