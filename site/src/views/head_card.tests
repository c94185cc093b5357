import test_tabs { BrowserTab, css, role }
import ../steps {
  british_box, measure_m8, measure_thread, open_with, rare_box, record_diameter, record_length,
  running, whole_bolt,
}

with test_tabs

fn open_at_a_hex_m8() -> BrowserTab {
  tab = open_with(["Ruler", "Calipers"])
  measure_m8(tab)
  tab.click("Hex")
  tab
}

fn length_status(tab: BrowserTab) -> Text { tab.texts(css("#length-status")).join("") }

test "the result names the whole bolt, and each length replaces the last" {
  cases: List<(Text, Text, List<Text>)> = [
    ("ruler", "30", ["M8 × 1.25 × 30 mm, hex head"]),
    ("ruler", "1 3/16 in", ["M8 × 1.25 × 30 mm, hex head"]),
    ("calipers", "28.85", ["M8 × 1.25 × 30 mm, hex head"]),
    ("calipers", "31.15", ["M8 × 1.25 × 30 mm, hex head"]),
    ("calipers", "28.84", ["M8 × 1.25 × 30 mm, hex head", "Cut it to 28.84 mm."]),
    ("calipers", "31.16", ["M8 × 1.25 × 35 mm, hex head", "Cut it to 31.16 mm."]),
    ("ruler", "19", ["M8 × 1.25 × 18 mm, hex head"]),
    ("ruler", "205", ["M8 × 1.25 × 200 mm, hex head"]),
    ("ruler", "206", ["M8 × 1.25 × 206 mm, hex head, special length"]),
  ]
  tab = open_at_a_hex_m8()
  expect whole_bolt(tab) == []
  for (tool, typed, shown) in cases {
    tab.click("By {tool}, for the length")
    record_length(tab, typed)
    expect whole_bolt(tab) == shown
    expect tab.has_text(css("#verdict"), "Take the old bolt along to match its strength.")
  }
}

test "a length that can't be read is refused, and the last one stays" {
  tab = open_at_a_hex_m8()
  record_length(tab, "30")
  tab.type("Length under the head", each("0", "abc", "-30"))
  tab.press("enter")
  expect tab.is_disabled("Record the length")
    and tab.is_visible("Enter a number such as 30 or 28.5.")
  expect whole_bolt(tab) == ["M8 × 1.25 × 30 mm, hex head"]
}

test "a length is echoed with its tool's error for a diameter, in the unit that's chosen" {
  tab = open_at_a_hex_m8()
  tab.click("By calipers, for the length")
  tab.click("in, for the length")
  tab.type("Length under the head", "1 1/4")
  expect tab.texts(css("#bolt-length-hint")) == ["1 1/4 in ± 0.002 in, or 31.75 mm"]
  tab.press("enter")
  expect length_status(tab) == "1 1/4 in under the head, by calipers. A new length replaces it."
}

test "an inch thread gets an inch length, which only a countersunk head clears" {
  tab = open_with(["Ruler", "Calipers"])
  measure_thread(tab, "7.82", "17", "24")
  tab.click("Socket cap")
  record_length(tab, "32")
  expect whole_bolt(tab) == ["5/16-18 UNC × 1 1/4 in, socket cap head"]
  record_length(tab, "35")
  expect whole_bolt(tab) == ["5/16-18 UNC × 1 1/2 in, socket cap head", "Cut it to 35 mm."]
  tab.click("Pan")
  tab.reload()
  expect whole_bolt(tab) == ["5/16-18 UNC × 1 1/2 in, pan head", "Cut it to 35 mm."]
  expect tab.is_visible(role(:img, "Where to measure: Under the head"))

  tab.type("Length under the head", "36")
  tab.click("Countersunk")
  expect whole_bolt(tab) == [] and tab.value("Length overall") == ""
  expect length_status(tab) == "Measure overall, from the top of the head to the tip."
  expect tab.is_visible(role(:img, "Where to measure: Overall"))
  expect tab.texts(css("#verdict hgroup > *")) == ["The size to buy", "5/16-18 UNC"]
}

test "a BA bolt is stocked in inches, and a rare metric one in millimeters" {
  (box, diameter, named) = each(
    (british_box, "5.1", "1 BA × 1 in, pan head"),
    (rare_box, "4.9", "M5 × 0.9 × 25 mm, pan head"),
  )
  tab = open_with(["Ruler", "Calipers"])
  tab.click(box)
  measure_thread(tab, diameter, "20", "18")
  tab.click("Pan")
  record_length(tab, "25")
  expect whole_bolt(tab) == [named]
}

test "a head and a length rule no thread out, and make no order of a likely size" {
  tab = open_with(["Calipers"])
  tab.click("Hex")
  record_length(tab, "20")
  expect tab.is_visible("85 of 85 threads in the running")
  record_diameter(tab, "6.9")
  expect running(tab) == ["M7 × 1"] and whole_bolt(tab) == []
}

test "an other head still has to be matched in the shop" {
  tab = open_at_a_hex_m8()
  record_length(tab, "30")
  tab.click("Other")
  expect whole_bolt(tab) == ["M8 × 1.25 × 30 mm, other head"]
  expect tab.has_text(css("#verdict"), "match its head and strength.")
}

test "with neither a ruler nor calipers, the page says to find a ruler" {
  tab = open_with(["Micrometer", "Pitch gauge"])
  expect tab.is_visible("Find a ruler, and add it to your bench to give the length.")
  expect not tab.is_visible("Length under the head")
}

test "a new bolt has no head and no length, recorded or typed" {
  tab = open_with(["Ruler"])
  tab.click("Hex")
  record_length(tab, "30")
  tab.type("Length under the head", "31")
  tab.click("New bolt")
  expect not tab.is_checked("Hex") and tab.value("Length under the head") == ""
  expect length_status(tab) == "Measure from under the head to the tip."
}
