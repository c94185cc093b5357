import test_tabs { css, open_tab }
import ./steps { open_with, record_diameter, record_ridges, running }

with test_tabs

test "measuring can't start with an empty bench" {
  tab = open_tab("/")
  expect tab.is_disabled("Start measuring")
  tab.click("Ruler")
  expect not tab.is_disabled("Start measuring")
  tab.click("Ruler")
  expect tab.is_disabled("Start measuring")
}

test "the bench is remembered, and can be changed" {
  tab = open_with(["Calipers", "Ruler"], nuts: ["M8 × 1.25", "5/16-18 UNC"])
  tab.reload()
  expect tab.texts(css("#at-hand")) == ["On your bench: ruler, calipers, 2 nuts"]
  tab.click("Change tools")
  tab.click("Calipers")
  tab.click("Pitch gauge")
  tab.click("Start measuring")
  expect tab.texts(css("#at-hand")) == ["On your bench: ruler, pitch gauge, 2 nuts"]
}

test "a diameter and then a count of ridges narrow the field" {
  tab = open_with(["Ruler"])
  expect tab.is_visible("85 of 85 threads in the running")
  record_diameter(tab, "8")
  expect running(tab) == ["5/16-18 UNC", "5/16-24 UNF", "M8 × 1.25", "M8 × 1", "M8 × 0.75"]
  record_ridges(tab, "14", "20")
  expect tab.is_visible("1 of 85 threads in the running")
  expect tab.texts(css("#running tbody :is(th, td)")).filter(cell => cell != "")
    == ["5/16-18 UNC", "7.94", "0.3125", "1.411", "18.0"]
}

test "a length is echoed with its tool's error, and a bad one can't be recorded" {
  tab = open_with(["Ruler", "Calipers"])
  tab.type("Diameter across the ridges", "about 8")
  tab.press("enter")
  expect tab.is_disabled("Record") and tab.is_visible("Enter a number such as 8 or 12.5.")
  tab.type("Diameter across the ridges", "1/4")
  expect tab.is_disabled("Record") and tab.is_visible("That’s under 1 mm. Is the unit right?")
  tab.click("in")
  expect tab.is_visible("1/4 in ± 0.002 in, or 6.35 mm")
  tab.click("By ruler")
  tab.type("Diameter across the ridges", "8 mm")
  expect tab.is_visible("8 mm ± 0.5 mm, or 0.315 in")
}

test "a count that's half filled in can't be recorded" {
  tab = open_with(["Ruler"])
  tab.click("Ridges")
  tab.type("Distance to the last one", "20")
  expect tab.is_disabled("Record")
  tab.type("Ridges counted", "14.5")
  expect tab.is_disabled("Record") and tab.is_visible("Enter a whole number, from 1 to 200.")
}
