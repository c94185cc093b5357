import test_tabs { BrowserTab, css, open_tab, role }
import ../steps { add_nut }

with test_tabs

const field = "Nuts whose size you know"

fn nuts(tab: BrowserTab) -> List<Text> {
  tab.texts(css(".chip")).map(chip => chip.trim_suffix(" ×"))
}

fn enter(tab: BrowserTab, typed: Str) {
  tab.type(field, typed)
  tab.press("enter")
}

test "Enter adds the nut that was typed, even with a fraction sign" {
  (typed, name) = each(
    ("⅜-24", "3/8-24 UNF"),
    ("½-20", "1/2-20 UNF"),
    ("½ UNC", "1/2-13 UNC"),
    ("¾ BSW", "3/4-10 BSW"),
    ("1⅛-7", "1 1/8-7 UNC"),
    ("M10x1", "M10 × 1"),
    ("5/16", "5/16-18 UNC"),
    ("M8", "M8 × 1.25"),
  )
  tab = open_tab("/")
  enter(tab, typed)
  expect nuts(tab) == [name]
}

test "Enter adds nothing for a size that's unlisted or half typed" {
  tab = open_tab("/")
  enter(tab, each("M14x1", "M16x1", "M2x0.45", "M1", "1/4-2", "⅓-20", "M1.5", "1/8 UNC", "M", " "))
  expect nuts(tab) == []
}

test "a nut that's already on the bench has no other added in its place" {
  tab = open_tab("/")
  add_nut(tab, "M8 × 1.25")
  enter(tab, "M8")
  expect nuts(tab) == ["M8 × 1.25"]
  enter(tab, "M8x1")
  expect nuts(tab) == ["M8 × 1.25", "M8 × 1"]
}

test "a half-typed size can be picked by a click" {
  tab = open_tab("/")
  enter(tab, "M14x1")
  tab.click(role(:option, "M14 × 1.25"))
  expect nuts(tab) == ["M14 × 1.25"]
}
