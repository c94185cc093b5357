import test_tabs { BrowserTab, css, open_tab, role }
import ../rules/typed_sizes { cut_short, meant_by, sizes, with_signs }
import ../steps { add_nut, change_bench, open_with }

with test_tabs

test "measuring can't start with an empty bench" {
  tab = open_tab("/")
  expect tab.is_disabled("Start measuring")
  tab.click("Ruler")
  expect not tab.is_disabled("Start measuring")
  tab.click("Ruler")
  expect tab.is_disabled("Start measuring")
}

test "the bench is remembered, and can be changed" {
  tab = open_with(["Calipers", "Ruler"], nuts: ["M8 × 1.25", "5/16-18 UNC"])
  tab.reload()
  expect tab.texts(css("#at-hand")) == ["On your bench: ruler, calipers, 2 nuts"]
  change_bench(tab, tools: ["Calipers", "Pitch gauge"])
  expect tab.texts(css("#at-hand")) == ["On your bench: ruler, pitch gauge, 2 nuts"]
}

const field = "Nuts whose size you know"

fn nuts(tab: BrowserTab) -> List<Text> {
  tab.texts(css(".chip")).map(chip => chip.trim_suffix(" ×"))
}

fn enter(tab: BrowserTab, typed: Str) {
  tab.type(field, typed)
  tab.press("enter")
}

test "typing a nut's size and pressing Enter adds that nut" {
  (typed, name) =
    each(("M8x1", "M8 × 1"), ("M20", "M20 × 2.5"), ("M6x1.0", "M6 × 1"), ("1/4 BSW", "1/4-20 BSW"))
  tab = open_tab("/")
  tab.type("Nuts whose size you know", typed)
  tab.press("enter")
  expect tab.is_visible("Remove: {name}")
}

test "Enter adds the nut that was typed, even with a fraction sign" {
  (typed, name) = each(
    ("⅜-24", "3/8-24 UNF"),
    ("½-20", "1/2-20 UNF"),
    ("½ UNC", "1/2-13 UNC"),
    ("¾ BSW", "3/4-10 BSW"),
    ("1⅛-7", "1 1/8-7 UNC"),
    ("1⅛ BSF", "1 1/8-9 BSF"),
    ("⅞-14", "7/8-14 UNF"),
    ("⅛", "1/8-40 BSW"),
    ("⅝ x 11 bsw", "5/8-11 BSW"),
    ("M10x1", "M10 × 1"),
    ("5/16", "5/16-18 UNC"),
    ("M8", "M8 × 1.25"),
  )
  tab = open_tab("/")
  enter(tab, typed)
  expect nuts(tab) == [name]
}

test "Enter adds nothing for a size that's unlisted or half typed" {
  tab = open_tab("/")
  enter(tab, each("M14x1", "M16x1", "M2x0.45", "M1", "1/4-2", "⅓-20", "M1.5", "1/8 UNC", "M", " "))
  expect nuts(tab) == []
}

test "a nut that's already on the bench has no other added in its place" {
  tab = open_tab("/")
  add_nut(tab, "M8 × 1.25")
  enter(tab, "M8")
  expect nuts(tab) == ["M8 × 1.25"]
  enter(tab, "M8x1")
  expect nuts(tab) == ["M8 × 1.25", "M8 × 1"]
}

test "a half-typed size can be picked by a click" {
  tab = open_tab("/")
  enter(tab, "M14x1")
  tab.click(role(:option, "M14 × 1.25"))
  expect nuts(tab) == ["M14 × 1.25"]
}

test "a suggestion can be picked by the arrow keys, until the list is left or the text changes" {
  (typed, keys, picked) = each<(Text, Text, List<Text>)>(
    ("M14x1", "down", ["M14 × 1.5"]),
    ("M14x1", "down down", ["M14 × 1.25"]),
    ("M14x1", "up", ["M14 × 1.25"]),
    ("M14x1", "escape down", ["M14 × 1.5"]),
    ("M8", "down", ["M8 × 1"]),
    ("M14x1.2", "down backspace", []),
    ("M8", "backspace backspace", []),
  )
  tab = open_tab("/")
  tab.type(field, typed)
  for key in keys.words() { tab.press(key) }
  tab.press("enter")
  expect nuts(tab) == picked
}

test "Enter adds nothing when the list has only been opened, even after an earlier arrow" {
  tab = open_tab("/")
  tab.type(field, "M14x1")
  tab.press("down")
  key = each("enter", "escape", "tab")
  tab.press(key)
  tab.click(field)
  expect tab.count(role(:option)) > 0
  tab.press("enter")
  expect nuts(tab) == if key == "enter" { ["M14 × 1.5"] } else { [] }
}

test "Enter adds a nut just when what's typed begins its name, and then never a second" (
  position: u16,
  left_off: u8,
  has_signs: Bool,
) {
  size = sizes[Int(position) * 101 % sizes.size]
  typed = cut_short(size, left_off % size.size)
  meant = meant_by(typed)
  tab = open_tab("/")
  for _ in 0..2 {
    enter(tab, if has_signs { with_signs(typed) } else { typed })
    expect nuts(tab).size == min(meant.size, 1) and nuts(tab).all(name => meant.has(name))
  }
}
