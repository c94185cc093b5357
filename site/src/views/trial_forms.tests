import test_tabs { css, role }
import ../steps { open_with, readings, record_trial }

with test_tabs

test "each answer about a nut is recorded as it was given" {
  (feel, turns, recorded) = each(
    ("Won’t start", "", "M6 × 1 nut won’t start"),
    ("Starts, then binds", "3", "M6 × 1 nut binds after 3 turns"),
    ("Spins on, snug", "", "M6 × 1 nut spins on, snug"),
    ("Goes on, but loose", "", "M6 × 1 nut goes on, but loose"),
  )
  tab = open_with([], nuts: ["M6 × 1"])
  record_trial(tab, feel, turns: turns)
  expect readings(tab) == [recorded]
}

test "a trial needs its turns, and one nut's answer isn't carried over to another" {
  tab = open_with([], nuts: ["M6 × 1", "M8 × 1.25"])
  tab.type("Nut to try", "M6 × 1")
  tab.click(role(:radio, "Starts, then binds"))
  expect tab.is_disabled("Record")
  tab.click(role(:radio, "Spins on, snug"))
  expect not tab.is_disabled("Record")
  tab.type("Nut to try", "M8 × 1.25")
  expect tab.is_disabled("Record")
}

test "a nut that binds can't be recorded as anything without 1 to 20 whole turns" {
  tab = open_with([], nuts: ["M6 × 1"])
  tab.click(role(:radio, "Starts, then binds"))
  for turns in ["0", "21", "-1", "2.5", "two"] {
    tab.type("Whole turns before it binds (1 to 20)", turns)
    tab.press("enter")
    expect tab.is_disabled("Record") and tab.count(css("#readings li")) == 0
  }
}

test "only a nut that stops is said to rule out its size" {
  (feel, turns, meaning) = each(
    ("Won’t start", "", "So it isn’t M6 × 1"),
    ("Starts, then binds", "2", "So it isn’t M6 × 1"),
    ("Spins on, snug", "", "A nut can also go onto a thinner bolt"),
    ("Goes on, but loose", "", "A nut can also go onto a thinner bolt"),
  )
  tab = open_with([], nuts: ["M6 × 1"])
  record_trial(tab, feel, turns: turns)
  expect tab.texts(css("#readings small:not(.retry)")) == [meaning]
  expect tab.count(css("#readings .retry")) == if meaning.starts_with("So") { 1 } else { 0 }
}

test "each leaf of the gauge is recorded as the one that was picked" {
  leaf = each("0.35 mm", "1.25 mm", "3.5 mm", "7 per inch", "20 per inch", "80 per inch")
  tab = open_with(["Pitch gauge"])
  tab.type("The leaf that seats", leaf)
  tab.click("Record")
  expect readings(tab) == ["The {leaf} leaf seats"]
}
