import test_tabs { BrowserTab, css }
import ../steps {
  british_box, change_bench, mark, measure_quarter_inch, measure_thread, open_form, open_with,
  options, record_diameter, record_length, record_trial, running, sleep_through, take_back_button,
  verdict, warnings, whole_bolt,
}

with test_tabs

const too_close = "Too close to call with what’s on your bench"

fn open_with_quarter_inch() -> BrowserTab {
  tab = open_with(["Ruler", "Calipers"])
  tab.click(british_box)
  measure_quarter_inch(tab)
  tab
}

fn open_with_three() -> BrowserTab {
  tab = open_with(["Ruler"])
  measure_thread(tab, "4.5", "15", "12")
  tab
}

test "either thread of a tie can be chosen, and taking it back brings back the tie" {
  tab = open_with_quarter_inch()
  for (chosen, other) in [("1/4-20 BSW", "1/4-20 UNC"), ("1/4-20 UNC", "1/4-20 BSW")] {
    expect verdict(tab) == [too_close, "1/4-20 UNC or 1/4-20 BSW"] and whole_bolt(tab) == []
    expect options(tab) == ["Choose 1/4-20 UNC", "Choose 1/4-20 BSW"] and mark(tab) == []
    expect tab.has_text(css("#errand"), "Go by where the machine was made.")
    expect not tab.is_visible(take_back_button)

    tab.click("Choose {chosen}")
    expect verdict(tab) == ["The size to buy", chosen] and tab.is_focused(css("#verdict"))
    expect whole_bolt(tab) == ["{chosen} × 1 in, hex head"] and options(tab) == []
    expect mark(tab) == ["Your choice over {other}"]
    expect running(tab) == ["1/4-20 UNC", "1/4-20 BSW"] and tab.count(css(".dot:not(.out)")) == 2
    expect tab.texts(css("#cutaway text"))[0] == "{chosen} bolt"
    tab.click(take_back_button)
    expect tab.is_focused(css("#verdict"))
  }
}

test "the stock length follows the chosen thread, and the warnings stay" {
  tab = open_with(["Ruler", "Calipers"])
  tab.click(british_box)
  measure_thread(tab, "5.9", "20", "20")
  tab.click("Pan")
  record_length(tab, "22")
  warned: List<Text> = ["If it’s rusty or worn: 1/4-26 BSF"]
  expect warnings(tab) == warned
  tab.click("Choose 0 BA")
  expect whole_bolt(tab) == ["0 BA × 7/8 in, pan head"] and warnings(tab) == warned
  tab.click(take_back_button)
  tab.click("Choose M6 × 1")
  expect whole_bolt(tab) == ["M6 × 1 × 25 mm, pan head", "Cut it to 22 mm."]
  expect warnings(tab) == warned
}

test "one of three can be chosen, and then the key asks nothing, even of a better bench" {
  tab = open_with_three()
  expect options(tab) == ["Choose #8-32 UNC", "Choose #10-32 UNF", "Choose M5 × 0.8"]
  expect tab.has_text(css("#verdict"), "Don’t guess.") and tab.count(css("#lookalikes")) == 0
  tab.click("Choose M5 × 0.8")
  expect mark(tab) == ["Your choice over #8-32 UNC and #10-32 UNF"]

  // #10-32 UNF would head these, but a thread that's in the running is never one to avoid.
  expect tab.texts(css("#lookalikes tbody strong")) == ["#12-28 UNF", "#10-24 UNC", "M5 × 0.5"]
  expect tab.texts(css("#cutaway text")).any(label => label.starts_with("M5 × 0.8"))

  change_bench(tab, tools: ["Calipers"])
  expect verdict(tab) == ["The size to buy", "M5 × 0.8"]
  expect tab.texts(css("#question :is(h2, p, button)"))
    == ["There’s nothing more to ask.", "Take another reading"]
  tab.click(take_back_button)
  expect tab.is_visible("How thick is the bolt?") and tab.is_focused(css("#question"))
}

test "nothing is offered among four threads" {
  tab = open_with(["Ruler"])
  tab.click(british_box)
  measure_thread(tab, "5", "15", "12")
  expect verdict(tab) == [too_close, "4 threads"] and options(tab) == []
}

test "nothing is offered without a pitch" {
  tab = open_with(["Micrometer"])
  record_diameter(tab, "19")
  expect verdict(tab) == [too_close, "3/4-10 UNC or 3/4-16 UNF"] and options(tab) == []
}

test "a new bolt starts with no choice" {
  tab = open_with_quarter_inch()
  tab.click("Choose 1/4-20 UNC")
  tab.click("New bolt")
  tab.click("Clear the readings")
  measure_quarter_inch(tab)
  expect verdict(tab)[0] == too_close
    and whole_bolt(tab) == []
    and not tab.is_visible(take_back_button)
}

test "a choice outlasts a reload, its tick box, and a change of wear or head" {
  tab = open_with_quarter_inch()
  tab.click("Choose 1/4-20 BSW")
  for button in [british_box, "Rusty or worn", "Countersunk"] {
    tab.click(button)
    tab.reload()
    expect verdict(tab) == ["The size to buy", "1/4-20 BSW"]
    expect mark(tab) == ["Your choice over 1/4-20 UNC"] and warnings(tab) == []
  }
}

fn set_aside(tab: BrowserTab) -> List<Text> { tab.texts(css("#set-aside p")) }

test "a choice is set aside when its nut binds, and counts again without that reading" {
  tab = open_with_quarter_inch()
  tab.click("Choose 1/4-20 BSW")
  change_bench(tab, nuts: ["1/4-20 BSW"])
  open_form(tab, "Nut")
  record_trial(tab, "Starts, then binds", turns: "3")
  tab.reload()
  expect verdict(tab)[0] == "No match" and whole_bolt(tab) == [] and mark(tab) == []
  expect set_aside(tab)
    == ["Your choice of 1/4-20 BSW is set aside while your readings rule it out."]
  tab.click("Remove 1/4-20 BSW nut binds after 3 turns")
  expect whole_bolt(tab) == ["1/4-20 BSW × 1 in, hex head"] and set_aside(tab) == []
  expect mark(tab) == ["Your choice over 1/4-20 UNC"]
}

test "a choice is set aside without a pitch, and can be taken back while the key asks" {
  tab = open_with_quarter_inch()
  tab.click("Choose 1/4-20 BSW")
  tab.click("Remove 20 ridges in 25.4 mm")
  expect verdict(tab) == [] and tab.is_visible("Count the ridges")
  expect set_aside(tab) == [
    "Your choice of 1/4-20 BSW is set aside until there’s a diameter and a pitch, or a snug nut.",
  ]
  is_taken_back = each(true, false)
  if is_taken_back { tab.click(take_back_button) }
  tab.click("Undo")
  expect verdict(tab)[0] == if is_taken_back { too_close } else { "The size to buy" }
  expect set_aside(tab) == []
}

test "a size that the readings settle isn't marked, whichever was chosen" {
  tab = open_with_three()
  chosen = each("M5 × 0.8", "#8-32 UNC")
  tab.click("Choose {chosen}")
  change_bench(tab, tools: ["Calipers"])
  open_form(tab, "Diameter")
  record_diameter(tab, "4.1")
  expect verdict(tab) == ["The size to buy", "#8-32 UNC"] and mark(tab) == []
  expect set_aside(tab).is_empty() == (chosen == "#8-32 UNC")
  tab.click(take_back_button)
  expect verdict(tab) == ["The size to buy", "#8-32 UNC"] and not tab.is_visible(take_back_button)
}

test "a choice that's ruled out leaves the other two tied, and another can replace it" {
  tab = open_with_three()
  tab.click("Choose #8-32 UNC")
  open_form(tab, "Diameter")
  record_diameter(tab, "5")
  expect verdict(tab) == [too_close, "#10-32 UNF or M5 × 0.8"] and set_aside(tab).size == 1
  tab.click("Choose M5 × 0.8")
  expect mark(tab) == ["Your choice over #10-32 UNF"] and set_aside(tab) == []
  tab.click("Remove 5 mm across")
  expect mark(tab) == ["Your choice over #8-32 UNC and #10-32 UNF"]
}

test "a bolt with nothing left but its choice can still be put down" {
  tab = open_with_three()
  for button in ["Choose M5 × 0.8", "Remove 4.5 mm across", "Remove 15 ridges in 12 mm"] {
    tab.click(button)
  }

  expect set_aside(tab).size == 1
  tab.click("New bolt")
  expect set_aside(tab) == []
}

test "a tab that missed another's work chooses neither for the next bolt nor over a choice" {
  tab = open_with_quarter_inch()
  has_chosen = each(true, false)
  elsewhere = sleep_through(tab, other => {
    if has_chosen { return other.click("Choose 1/4-20 UNC") }
    other.click("New bolt")
    other.click("Clear the readings")
    measure_quarter_inch(other)
  })

  tab.click("Choose 1/4-20 BSW")
  expect verdict(tab) == verdict(elsewhere) and mark(tab) == mark(elsewhere)
}

// At this width, each button's successor appears right under the pointer.
test "a double click neither takes back the choice that it made, nor chooses again" {
  tab = open_with_quarter_inch()
  tab.resize(850, 800)
  expect not tab.overflows_horizontally(css("html"))
  for name in ["1/4-20 UNC", "1/4-20 BSW"] {
    tab.double_click("Choose {name}")
    expect verdict(tab) == ["The size to buy", name]
    tab.double_click(take_back_button)
    expect verdict(tab)[0] == too_close
  }
}

test "the buttons and the mark are whole on a phone" {
  tab = open_with_three()
  width = each(390, 320)
  tab.resize(width, 800)
  for (parts, count) in [("#options button", 3), ("#verdict .mark span, #verdict button", 3)] {
    boxes = tab.bounding_boxes(css(parts))
    expect boxes.size == count and not tab.overflows_horizontally(css("html"))
    expect not tab.overflows_horizontally(css("#verdict"))
    expect boxes.all(box => box.x >= 0.0 and box.x + box.width <= F64(width) and box.height < 50.0)
    if options(tab).size > 0 { tab.click("Choose M5 × 0.8") }
  }
}
