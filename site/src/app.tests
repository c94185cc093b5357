import test_tabs { css, open_tab }
import ./steps { open_with }

with test_tabs

test "measuring can't start with an empty bench" {
  tab = open_tab("/")
  expect tab.is_disabled("Start measuring")
  tab.click("Ruler")
  expect not tab.is_disabled("Start measuring")
  tab.click("Ruler")
  expect tab.is_disabled("Start measuring")
}

test "the bench is remembered, and can be changed" {
  tab = open_with(["Calipers", "Ruler"], nuts: ["M8 × 1.25", "5/16-18 UNC"])
  tab.reload()
  expect tab.texts(css("#at-hand")) == ["On your bench: ruler, calipers, 2 nuts"]
  tab.click("Change tools")
  tab.click("Calipers")
  tab.click("Pitch gauge")
  tab.click("Start measuring")
  expect tab.texts(css("#at-hand")) == ["On your bench: ruler, pitch gauge, 2 nuts"]
}
