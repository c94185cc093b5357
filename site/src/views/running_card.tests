import test_tabs { css }
import ../steps { open_with, record_diameter, record_ridges, running }

with test_tabs

test "a diameter and then a count of ridges narrow the field" {
  tab = open_with(["Ruler"])
  expect tab.is_visible("85 of 85 threads in the running")
  record_diameter(tab, "8")
  expect running(tab) == ["5/16-18 UNC", "5/16-24 UNF", "M8 × 1.25", "M8 × 1", "M8 × 0.75"]
  record_ridges(tab, "14", "20")
  expect tab.is_visible("1 of 85 threads in the running")
  expect tab.texts(css("#running tbody :is(th, td)")).filter(cell => cell != "")
    == ["5/16-18 UNC", "7.94", "0.3125", "1.41", "18.0"]
}

test "a gauge's leaf keeps every thread of about that pitch" {
  tab = open_with(["Pitch gauge"])
  expect tab.is_disabled("Record")
  tab.type("The leaf that seats", "13 per inch")
  tab.click("Record")
  expect running(tab)[..3] == ["1/2-13 UNC", "M14 × 2", "M16 × 2"] and running(tab).size == 9
}
