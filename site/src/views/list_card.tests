import test_tabs { BrowserTab, css, open_tab }
import ../copying { Copier }
import ../steps {
  advice_for, british_box, change_bench, keep, keep_m8, list_warnings, listed, measure_m8,
  measure_quarter_inch, measure_thread, open_form, open_with, readings, record_diameter,
  record_length, record_ridges, record_trial, take_back_button, try_nut, whole_bolt,
}

with test_tabs

fn open_with_four_m8s() -> BrowserTab {
  tab = open_with(["Ruler", "Calipers"])
  keep_m8(tab, "Water pump", "4", "Hex", "30")
  keep_m8(tab, "Cover", "2", "Countersunk", "30")
  keep_m8(tab, "Bracket", "3", "Hex", "28")
  keep_m8(tab, "Guard", "1", "Hex", "29")
  tab
}

const four_m8s: List<Text> = [
  "To order",
  "8 of M8 × 1.25 × 30 mm, hex head",
  "Water pump (4)",
  "Bracket (3)",
  "Cut it to 28 mm.",
  "Guard (1)",
  "2 of M8 × 1.25 × 30 mm, countersunk head",
  "Cover (2)",
]

test "the list starts empty" {
  tab = open_tab("/")
  expect listed(tab) == [] and tab.is_visible("The bolts that you keep will be listed here.")
}

test "like bolts share a line, other heads don't, and a reload changes nothing" {
  tab = open_with_four_m8s()
  expect listed(tab) == four_m8s
  keep_m8(tab, "Lug", "1", "Other", "30")
  keep_m8(tab, "Lug", "2", "Other", "30")
  for _ in 0..2 {
    expect listed(tab)
      == four_m8s + [
        "1 of M8 × 1.25 × 30 mm, other head",
        "Lug (1)",
        "2 of M8 × 1.25 × 30 mm, other head",
        "Lug (2)",
      ]
    expect tab.is_visible("Your shopping list: 6 bolts")
    tab.reload()
  }
}

test "a kept bolt has its own tick boxes and wear, and its own warnings" {
  tab = open_with(["Ruler", "Calipers"])
  tab.click(british_box)
  measure_thread(tab, "5.1", "20", "18")
  tab.click("Pan")
  record_length(tab, "25")
  keep(tab, "Magneto", "1")
  tab.click("New bolt")
  tab.click(british_box)
  tab.click("Rusty or worn")
  expect not tab.is_checked(british_box)
  expect listed(tab) == ["To order", "1 of 1 BA × 1 in, pan head", "Magneto (1)"]
  expect list_warnings(tab) == ["If it’s rusty or worn: #12-28 UNF or 7/32-28 BSF"]
  tab.click("Reopen Magneto")
  expect tab.is_checked(british_box) and tab.attribute("Used", "aria-pressed") == "true"
  expect whole_bolt(tab) == ["1 BA × 1 in, pan head"] and tab.is_focused(css("#bolt"))
}

test "a bolt that isn't ready says what it lacks, and the list follows the bolt in hand" {
  tab = open_with(["Ruler", "Calipers"])
  record_diameter(tab, "9.8")
  keep(tab, "Hinge", "1")
  tab.click("Start the next bolt")
  measure_m8(tab)
  tab.click("Hex")
  keep(tab, "Stay", "3")
  hinge: List<Text> = ["Not ready", "Hinge (1)", "Needs more readings, a head and a length."]
  expect listed(tab) == hinge + ["Stay (3)", "Needs a length."] and list_warnings(tab) == []
  record_length(tab, "206")
  expect listed(tab)
    == ["To order", "3 of M8 × 1.25 × 206 mm, hex head, special length", "Stay (3)"] + hinge
}

test "a reopened bolt leaves its line when its nut binds, and comes back without that reading" {
  tab = open_with_four_m8s()
  change_bench(tab, nuts: ["M8 × 1.25"])
  tab.click("Reopen Water pump")
  expect (tab.value("Name"), tab.value("Quantity")) == ("Water pump", "4")
  open_form(tab, "Nut")
  record_trial(tab, "Starts, then binds", turns: "3")
  expect listed(tab) == [
    "To order",
    "2 of M8 × 1.25 × 30 mm, countersunk head",
    "Cover (2)",
    "4 of M8 × 1.25 × 30 mm, hex head",
    "Bracket (3)",
    "Cut it to 28 mm.",
    "Guard (1)",
    "Not ready",
    "Water pump (4)",
    "Needs a match.",
  ]
  tab.click("Remove M8 × 1.25 nut binds after 3 turns")
  expect listed(tab) == four_m8s
}

test "a likely size isn't ordered until it's reopened and confirmed" {
  tab = open_with(["Ruler", "Calipers"])
  measure_thread(tab, "6.9", "4", "4")
  tab.click("Hex")
  record_length(tab, "20")
  keep(tab, "Clamp", "2")
  tab.click("New bolt")
  expect listed(tab) == ["Not ready", "Clamp (2)", "Needs more readings."]
  tab.click("Reopen Clamp")
  open_form(tab, "Ridges")
  record_ridges(tab, "10", "10")
  expect listed(tab) == ["To order", "2 of M7 × 1 × 20 mm, hex head", "Clamp (2)"]
}

test "reopening a bolt leaves the example, whose bench goes with it" {
  tab = open_with(["Ruler", "Calipers"])
  keep_m8(tab, "Cover", "2", "Hex", "30")
  for button in ["Change tools", "Ruler", "Calipers", "See an example", "Reopen Cover"] {
    tab.click(button)
  }

  expect whole_bolt(tab) == ["M8 × 1.25 × 30 mm, hex head"] and tab.is_disabled("Start measuring")
  expect not tab.is_visible("Identify your own bolt")
}

test "undoing a removal puts the bolt back in its place" {
  tab = open_with_four_m8s()
  tab.click("Remove Water pump")
  expect listed(tab)[1..4]
    == ["2 of M8 × 1.25 × 30 mm, countersunk head", "Cover (2)", "4 of M8 × 1.25 × 30 mm, hex head"]
  tab.click("Undo")
  expect listed(tab) == four_m8s
}

test "a bolt that's removed while in hand stays in hand, and is never listed twice" {
  tab = open_with(["Ruler", "Calipers"])
  measure_m8(tab)
  keep(tab, "Cover", "2")
  tab.click("Remove Cover")
  tab.click("New bolt")
  tab.click("Cancel")
  keep(tab, "Lid", "3")
  tab.click("Undo")
  expect listed(tab) == ["Not ready", "Lid (3)", "Needs a head and a length."]
}

test "a removed reading isn't put back on another kept bolt" {
  tab = open_with(["Ruler", "Calipers"])
  keep_m8(tab, "Cover", "2", "Hex", "30")
  record_diameter(tab, "9.8")
  tab.click("Remove 9.8 mm across")
  tab.click("Reopen Cover")
  tab.click("Undo")
  expect readings(tab) == ["7.85 mm across", "16 ridges in 20 mm"]
}

fn open_with_axle_and_hinge(axle: Str = "Axle", hinge: Str = "Hinge") -> BrowserTab {
  tab = open_with(["Ruler", "Calipers"])
  measure_thread(tab, "7.82", "17", "24")
  tab.click("Socket cap")
  record_length(tab, "35")
  keep(tab, axle, "2")
  tab.click("New bolt")
  record_diameter(tab, "9.8")
  keep(tab, hinge, "1")
  tab
}

const axle_and_hinge = """
  Shopping list

  To order
  2 of 5/16-18 UNC × 1 1/2 in, socket cap head
    Axle (2)
      Cut it to 35 mm.
      The bolt could instead be one of these.
      - If it’s British: 5/16-18 BSW

  Not ready
    Hinge (1)
      Needs more readings, a head and a length.
  """

test "the copied list has both parts, with cuts and warnings" {
  tab = open_with_axle_and_hinge()
  tab.click("Copy the list")
  expect tab.copied() == axle_and_hinge and tab.is_visible("The list is copied.")
  tab.click("Remove Axle")
  tab.click("Copy the list")
  expect tab.copied()
    == "Shopping list\n\nNot ready\n  Hinge (1)\n    Needs more readings, a head and a length."
  tab.click("Undo")
  tab.click("Copy the list")
  expect tab.copied() == axle_and_hinge
}

fn open_with_three_quarter_inches() -> BrowserTab {
  tab = open_with(["Ruler", "Calipers"])
  for (name, quantity) in [("Guard", "2"), ("Cover", "3"), ("Sump", "6")] {
    if name == "Cover" { tab.click(british_box) }
    measure_quarter_inch(tab)
    keep(tab, name, quantity)
    tab.click("New bolt")
  }

  tab
}

const guard_and_cover: List<Text> = [
  "To order",
  "5 of 1/4-20 UNC × 1 in, hex head",
  "Guard (2)",
  "Cover (3)",
  "Your choice over 1/4-20 BSW",
]

fn sump(length: Str) -> List<Text> {
  ["6 of 1/4-20 BSW × {length}, hex head", "Sump (6)", "Your choice over 1/4-20 UNC"]
}

test "a choice puts only its own bolt on order, and is marked there and in the copied text" {
  tab = open_with_three_quarter_inches()
  lacks = "Needs more readings or a choice."
  guard: List<Text> = ["To order", "2 of 1/4-20 UNC × 1 in, hex head", "Guard (2)"]
  expect listed(tab) == guard + ["Not ready", "Cover (3)", lacks, "Sump (6)", lacks]
  for button in ["Reopen Cover", "Choose 1/4-20 UNC"] { tab.click(button) }
  expect listed(tab) == guard_and_cover + ["Not ready", "Sump (6)", lacks]
  for button in ["Reopen Sump", "Choose 1/4-20 BSW", "Copy the list"] { tab.click(button) }
  expect listed(tab) == guard_and_cover + sump("1 in")
  expect tab.copied() == """
    Shopping list

    To order
    5 of 1/4-20 UNC × 1 in, hex head
      Guard (2)
        The bolt could instead be one of these.
        - If it’s British: 1/4-20 BSW
      Cover (3)
        Your choice over 1/4-20 BSW
    6 of 1/4-20 BSW × 1 in, hex head
      Sump (6)
        Your choice over 1/4-20 UNC
    """
  tab.click(take_back_button)
  expect listed(tab) == guard_and_cover + ["Not ready", "Sump (6)", lacks]
}

test "a choice outlasts a reload, a second tab, an Undo, a snug nut and a new length" {
  tab = open_with_three_quarter_inches()
  for button in ["Reopen Cover", "Choose 1/4-20 UNC", "Reopen Sump", "Choose 1/4-20 BSW"] {
    tab.click(button)
  }

  if each(true, false) { tab.click("New bolt") }
  both = guard_and_cover + sump("1 in")
  tab.reload()
  expect listed(tab) == both and listed(open_tab("/")) == both
  tab.click("Remove Sump")
  expect listed(tab) == guard_and_cover
  tab.click("Undo")
  expect listed(tab) == both

  change_bench(tab, nuts: ["1/4-20 UNC"])
  tab.click("Reopen Sump")
  open_form(tab, "Nut")
  record_trial(tab, "Spins on, snug")
  record_length(tab, "3/4 in")
  expect listed(tab) == guard_and_cover + sump("3/4 in")
}

test "a chosen bolt shares a line, with its own mark, cut and warnings" {
  tab = open_with(["Ruler", "Calipers"])
  for (name, quantity, length) in [("Lid", "1", "25"), ("Coil", "2", "22")] {
    measure_thread(tab, "5.9", "20", "20")
    tab.click("Pan")
    record_length(tab, length)
    if name == "Coil" { tab.click("Choose M6 × 1") }
    keep(tab, name, quantity)
    tab.click("New bolt")
    tab.click(british_box)
  }

  expect listed(tab) == [
    "To order",
    "3 of M6 × 1 × 25 mm, pan head",
    "Lid (1)",
    "Coil (2)",
    "Your choice over 0 BA",
    "Cut it to 22 mm.",
  ]
  expect tab.texts(css("#list .kept:first-child .alert li"))
    == ["If it’s British: 0 BA", "If it’s both British and rusty or worn: 1/4-26 BSF"]
  expect tab.texts(css("#list .kept:last-child .alert li")) == ["If it’s rusty or worn: 1/4-26 BSF"]
  tab.click("Copy the list")
  expect tab.copied() == """
    Shopping list

    To order
    3 of M6 × 1 × 25 mm, pan head
      Lid (1)
        The bolt could instead be one of these.
        - If it’s British: 0 BA
        - If it’s both British and rusty or worn: 1/4-26 BSF
      Coil (2)
        Your choice over 0 BA
        Cut it to 22 mm.
        The bolt could instead be one of these.
        - If it’s rusty or worn: 1/4-26 BSF
    """
}

test "a mark names every thread that it's over, on a phone and in the copied text" {
  tab = open_with(["Ruler"])
  measure_thread(tab, "4.5", "15", "12")
  for button in ["Choose M5 × 0.8", british_box, "Pan"] { tab.click(button) }
  record_length(tab, "20")
  keep(tab, "Clip", "1")
  tab.click("Copy the list")
  marked = "Your choice over #8-32 UNC, 2 BA, 3/16-32 BSF and #10-32 UNF"
  expect listed(tab) == ["To order", "1 of M5 × 0.8 × 20 mm, pan head", "Clip (1)", marked]
  expect (tab.copied() else "").contains("  Clip (1)\n    {marked}")
  tab.resize(320, 800)
  expect not tab.overflows_horizontally(css("html"))
  expect not tab.overflows_horizontally(css("#list .mark"))
}

test "a bolt has its mark, cut, advice and warning in that order, on the list and when it's copied" {
  tab = open_with(["Ruler"], nuts: ["#8-32 UNC"])
  measure_thread(tab, "4.5", "15", "12")
  try_nut(tab, "#8-32 UNC", "Won’t start")
  for button in ["Choose M5 × 0.8", "Pan"] { tab.click(button) }
  record_length(tab, "22")
  keep(tab, "Clip", "4")
  expect tab.texts(css("#list .kept :is(p, li)")) == [
    "Clip (4)",
    "Your choice over #10-32 UNF",
    "Cut it to 22 mm.",
    advice_for("#8-32 UNC"),
    "The bolt could instead be one of these.",
    "If it’s British: 2 BA or 3/16-32 BSF",
  ]
  tab.click("Copy the list")
  expect tab.copied() == """
    Shopping list

    To order
    4 of M5 × 0.8 × 25 mm, pan head
      Clip (4)
        Your choice over #10-32 UNF
        Cut it to 22 mm.
        {advice_for("#8-32 UNC")}
        The bolt could instead be one of these.
        - If it’s British: 2 BA or 3/16-32 BSF
    """
}

data RefusingCopier {}

RefusingCopier is Copier {
  fn write(self, _text: Str) -> Copier.write { :refused }
}

test "the page says so if the browser won't copy" with Copier = RefusingCopier {} {
  tab = open_with_axle_and_hinge()
  tab.click("Copy the list")
  expect tab.is_visible("This browser wouldn’t copy the list.")
  expect not tab.is_visible("The list is copied.")
}

test "a name of 40 letters is whole on a phone, with no scrolling sideways" {
  tab = open_with_axle_and_hinge(axle: "W".repeat(40), hinge: "M".repeat(40))
  tab.resize(each(390, 320), 800)
  for _ in 0..2 {
    expect not tab.overflows_horizontally(css("html"))
    for part in ["#to-order", "#not-ready"] {
      expect not tab.overflows_horizontally(css("{part} .entry > div"))
      expect not tab.bounding_box(css("{part} .entry > div"))
        .overlaps(tab.bounding_box(css("{part} button.small")))
    }

    tab.click("Reopen {"W".repeat(40)}")
  }

  // The list comes after the forms, however long it grows.
  expect tab.bounding_box(css("#verdict")).y
    < tab.bounding_box(css("#keep")).y
    < tab.bounding_box(css("#list")).y

  tab.click("Remove {"W".repeat(40)}")
  toast = tab.bounding_box(css(".toast"))
  expect toast.x >= 0.0 and not tab.overflows_horizontally(css(".toast"))
}

test "a length such as 1 1/2 in is never split over two lines" {
  tab = open_with_axle_and_hinge()
  tab.click("Reopen Axle")
  for width in [320, 360, 390] {
    tab.resize(width, 800)
    expect tab.bounding_boxes(css(".length")).map(box => box.height < 30.0) == [true, true]
  }
}
