import test_tabs { BrowserTab, css, open_tab }
import ../steps { british_box, open_with, record_diameter, record_ridges, record_trial, running }

with test_tabs

test "a nut that binds is out of the running, and the next nut is asked for" {
  tab = open_with(["Micrometer"], nuts: ["M4 × 0.7", "M8 × 1.25", "5/16-18 UNC"])
  record_diameter(tab, "7.8")
  tab.type("Nut to try", "M8 × 1.25")
  record_trial(tab, "Starts, then binds", turns: "2")
  expect running(tab) == ["5/16-18 UNC", "5/16-24 UNF", "M8 × 1", "M8 × 0.75"]
  expect tab.value("Nut to try") == "5/16-18 UNC"
  record_trial(tab, "Spins on, snug")
  expect running(tab) == ["5/16-18 UNC"]
}

test "a count that's too short is asked for again by calipers, with the reason" {
  tab = open_with(["Ruler", "Calipers"])
  record_diameter(tab, "7.85")
  record_ridges(tab, "6", "6")
  expect tab.is_visible(
    "So far, your readings leave 5/16-24 UNF or M8 × 1. A reading by calipers may tell them apart."
  )
  record_ridges(tab, "6", "6")
  expect running(tab) == ["M8 × 1"]
}

const nuts: List<Text> = ["#6-32 UNC", "#8-32 UNC", "#10-32 UNF"]

// The best nut to try is the #6-32 on a used bolt, and the #8-32 on a rusty one.
fn open_at_a_nut() -> BrowserTab {
  tab = open_with(["Ruler", "Pitch gauge"], nuts: nuts.map(nut => nut[..]))
  record_diameter(tab, "4")
  tab.type("The leaf that seats", "32 per inch")
  tab.click("Record")
  tab
}

test "a change of wear doesn't ask for one nut while the form is set to record another" {
  tab = open_at_a_nut()
  expect tab.has_text(css("#question"), "Your #6-32 UNC nut may tell them apart.")
  tab.click("Rusty or worn")
  expect tab.value("Nut to try") == "#6-32 UNC"
  expect not tab.has_text(css("#question"), "Your #8-32 UNC nut")
}

test "the nut that's asked for is the one that tells the most threads apart, not the first to help" {
  tab = open_with(["Ruler"], nuts: ["1/4-20 UNC", "M6 × 1"])
  record_diameter(tab, "5.5")
  record_ridges(tab, "5", "5")
  expect running(tab) == ["#12-24 UNC", "#12-28 UNF", "M6 × 1"]
  expect tab.value("Nut to try") == "M6 × 1"
  expect tab.has_text(css("#question"), "Your M6 × 1 nut may tell them apart.")
}

type Aside = rusty | crisp | british | other_nut | other_tab

fn do_aside(tab: BrowserTab, aside: Aside) {
  match aside {
    :rusty => tab.click("Rusty or worn")
    :crisp => tab.click("Crisp")
    :british => tab.click(british_box)
    :other_nut => tab.type("Nut to try", "#10-32 UNF")
    :other_tab => open_tab("/").click("Rusty or worn")
  }
}

test "the only nut that the card ever asks for is the one that it would record" {
  tab = open_at_a_nut()
  for aside in [each(Aside.all), each(Aside.all)] {
    do_aside(tab, aside)
    if not tab.is_visible("Nut to try") { return }
    named = nuts.filter(nut => tab.has_text(css("#question"), "Your {nut} nut"))
    expect named.all(nut => nut == tab.value("Nut to try"))
  }
}

test "removing a reading doesn't empty a count that's being typed" {
  tab = open_with(["Ruler"])
  record_diameter(tab, "80")
  tab.click("Take another reading")
  tab.click("Ridges")
  tab.type("Ridges counted", "23")
  tab.click("Remove 80 mm across")
  expect tab.value("Ridges counted") == "23"
}

type Interruption = removal | undo | wear | unit | other_tab | new_bolt_in_other_tab

fn interrupt(tab: BrowserTab, interruption: Interruption) {
  match interruption {
    :removal => tab.click("Remove 8 mm across")
    :undo => {
      tab.click("Remove 8 mm across")
      tab.click("Undo")
    }
    :wear => tab.click("Rusty or worn")
    :unit => tab.click("in")
    :other_tab => record_ridges(open_tab("/"), "16", "20")
    :new_bolt_in_other_tab => {
      other = open_tab("/")
      other.click("New bolt")
      other.click("Clear the readings")
      record_diameter(other, "6")
    }
  }
}

test "an answer that's been begun lasts until it's recorded, or its bolt has gone" {
  tab = open_with(["Ruler"])
  record_diameter(tab, "8")
  tab.type("Ridges counted", "23")
  interruption = each(Interruption.all)
  interrupt(tab, interruption)
  expect tab.value("Ridges counted")
    == if interruption == :new_bolt_in_other_tab { "" } else { "23" }

  record_ridges(tab, "14", "20 mm")
  expect tab.is_visible("14 ridges in 20 mm") and not tab.is_visible("Ridges counted")
}
