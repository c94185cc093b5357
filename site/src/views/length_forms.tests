import test_tabs { BrowserTab, css, open_tab }
import ../steps { change_bench, open_with, record_diameter, record_ridges }

with test_tabs

fn recorded(tab: BrowserTab) -> List<Text> { tab.texts(css("#readings :is(strong, small)")) }

test "a diameter is recorded with the tool and the unit that were chosen" {
  (tool, unit, typed, error) = each(
    ("ruler", "mm", "8", "0.5 mm"),
    ("ruler", "in", "5/16", "0.0313 in"),
    ("calipers", "mm", "7.85", "0.05 mm"),
    ("calipers", "in", "0.309", "0.002 in"),
    ("micrometer", "mm", "7.853", "0.01 mm"),
    ("micrometer", "in", "0.3092", "0.0005 in"),
  )
  tab = open_with(["Ruler", "Calipers", "Micrometer"])
  tab.click("By {tool}")
  tab.click(unit)
  record_diameter(tab, typed)
  expect recorded(tab) == ["{typed} {unit} across", "By {tool}, ± {error}"]
}

test "a count is echoed and recorded with the tool and the unit that were chosen" {
  (tool, unit, typed, error, converted) = each(
    ("ruler", "mm", "20", "0.5 mm", "0.7874 in"),
    ("ruler", "in", "1 1/4", "0.0313 in", "31.75 mm"),
    ("calipers", "mm", "20", "0.2 mm", "0.7874 in"),
    ("calipers", "in", "1 1/4", "0.0079 in", "31.75 mm"),
  )
  tab = open_with(["Ruler", "Calipers"])
  tab.click("Ridges")
  tab.click("By {tool}")
  tab.click(unit)
  tab.type("Distance to the last one", typed)
  expect tab.texts(css("#length-hint")) == ["{typed} {unit} ± {error}, or {converted}"]
  record_ridges(tab, "20", typed)
  expect recorded(tab) == ["20 ridges in {typed} {unit}", "By {tool}, ± {error}"]
}

test "a length is echoed with its tool's error, and a bad one can't be recorded" {
  tab = open_with(["Ruler", "Calipers"])
  tab.type("Diameter across the ridges", "about 8")
  tab.press("enter")
  expect tab.is_disabled("Record") and tab.is_visible("Enter a number such as 8 or 12.5.")
  tab.type("Diameter across the ridges", "1/4")
  expect tab.is_disabled("Record") and tab.is_visible("That’s under 1 mm. Is the unit right?")
  tab.click("in")
  expect tab.is_visible("1/4 in ± 0.002 in, or 6.35 mm")
  tab.click("By ruler")
  tab.type("Diameter across the ridges", "8 mm")
  expect tab.is_visible("8 mm ± 0.5 mm, or 0.315 in")
}

test "a count that's half filled in can't be recorded" {
  tab = open_with(["Ruler"])
  tab.click("Ridges")
  tab.type("Distance to the last one", "20")
  expect tab.is_disabled("Record")
  tab.type("Ridges counted", "14.5")
  expect tab.is_disabled("Record") and tab.is_visible("Enter a whole number, from 1 to 200.")
}

test "a tool that another tab takes off the bench isn't credited with a reading" {
  tab = open_with(["Ruler", "Calipers"])
  tab.click("By calipers")
  change_bench(open_tab("/"), tools: ["Calipers"])
  record_diameter(tab, "8")
  expect recorded(tab) == ["8 mm across", "By ruler, ± 0.5 mm"]
}
