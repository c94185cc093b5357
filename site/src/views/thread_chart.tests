import test_tabs { BoundingBox, BrowserTab, css, wait }
import ../rules/samples { size, usual }
import ../rules/thread { Thread }
import ../steps { open_with, record_diameter }

with test_tabs

fn chart_after(diameter: Str, screen_width: Int) -> BrowserTab {
  tab = open_with(["Calipers"])
  tab.resize(screen_width, 900)
  record_diameter(tab, diameter)
  wait(1s)
  tab
}

// The dots are drawn in the order of the threads.
fn dot_of(thread: Thread, threads: [Thread]) -> Text {
  css(".dot:nth-of-type({1 + (threads.find(thread) else panic("it isn't charted"))})")
}

fn is_within(inner: BoundingBox, outer: BoundingBox) -> Bool {
  outer.x <= inner.x
    and inner.x + inner.width <= outer.x + outer.width
    and outer.y <= inner.y
    and inner.y + inner.height <= outer.y + outer.height
}

// A line of text is under 1.18 times as high as its size, so one of 13 pixels is over 11 in size.
const least_line_height = 13.0

test "the label of a dot at the chart's edge is whole, and large enough to read" {
  tab = chart_after("9.8", each(1280, 390))
  label = tab.bounding_box(css(".names text", text: "M8 × 0.75"))
  expect is_within(label, tab.bounding_box(css(".axes rect")))
  expect label.height >= least_line_height
}

test "a tap on a dot names it" {
  tab = chart_after("9.8", each(1280, 390))
  expect tab.texts(css("#running [role=status]")) == ["Tap a dot to name it."]
  tab.tap(dot_of(size("1/2-20 UNF"), usual))
  expect tab.texts(css("#running [role=status]")) == ["The ringed dot is 1/2-20 UNF."]
}
