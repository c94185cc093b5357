import test_tabs { BrowserTab, css, open_tab, role }
import ../rules/catalog
import ../steps { add_nut }

with test_tabs

const field = "Nuts whose size you know"

fn nuts(tab: BrowserTab) -> List<Text> {
  tab.texts(css(".chip")).map(chip => chip.trim_suffix(" ×"))
}

fn enter(tab: BrowserTab, typed: Str) {
  tab.type(field, typed)
  tab.press("enter")
}

test "Enter adds the nut that was typed, even with a fraction sign" {
  (typed, name) = each(
    ("⅜-24", "3/8-24 UNF"),
    ("½-20", "1/2-20 UNF"),
    ("½ UNC", "1/2-13 UNC"),
    ("¾ BSW", "3/4-10 BSW"),
    ("1⅛-7", "1 1/8-7 UNC"),
    ("M10x1", "M10 × 1"),
    ("5/16", "5/16-18 UNC"),
    ("M8", "M8 × 1.25"),
  )
  tab = open_tab("/")
  enter(tab, typed)
  expect nuts(tab) == [name]
}

test "Enter adds nothing for a size that's unlisted or half typed" {
  tab = open_tab("/")
  enter(tab, each("M14x1", "M16x1", "M2x0.45", "M1", "1/4-2", "⅓-20", "M1.5", "1/8 UNC", "M", " "))
  expect nuts(tab) == []
}

test "a nut that's already on the bench has no other added in its place" {
  tab = open_tab("/")
  add_nut(tab, "M8 × 1.25")
  enter(tab, "M8")
  expect nuts(tab) == ["M8 × 1.25"]
  enter(tab, "M8x1")
  expect nuts(tab) == ["M8 × 1.25", "M8 × 1"]
}

test "a half-typed size can be picked by a click" {
  tab = open_tab("/")
  enter(tab, "M14x1")
  tab.click(role(:option, "M14 × 1.25"))
  expect nuts(tab) == ["M14 × 1.25"]
}

// Each listed diameter with each pitch of its own system, whether or not the two make a listed
// size.
fn pairs(sign: Str) -> List<Text> {
  var diameters = Set<Text>(), pitches = Set<Text>()
  for thread in catalog.all {
    (diameter, some(rest)) = thread.name.cut_text(sign) else continue
    diameters.add(diameter)
    pitches.add(rest.cut(' ').0)
  }

  diameters.keys().flat_map(diameter => pitches.map(pitch => "{diameter}{sign}{pitch}"))
}

const sizes: List<Text> = pairs(" × ") + pairs("-")

// Whether the name begins with this, and its number ends there. Its "M" or "#" may be left off.
fn begins(name: Str, typed: Str) -> Bool {
  rest = name.strip_prefix(typed) else name.trim_start_chars(ascii_set("M#")).strip_prefix(typed)
  typed != "" and rest is some(it) and (it == "" or it[0] is ' ' | '-')
}

fn with_signs(text: Str) -> Text {
  var signed = text.replace("1 1/8", "1⅛")
  for (plain, sign) in [("1/8", "⅛"), ("1/4", "¼"), ("3/8", "⅜"), ("1/2", "½"), ("7/8", "⅞")] {
    signed = signed.replace(plain, sign)
  }

  signed
}

test "Enter adds a nut just when what's typed begins its name, and then never a second" (
  position: u16,
  left_off: u8,
  has_signs: Bool,
) {
  size = sizes[Int(position) * 101 % sizes.size]
  typed = size.first_bytes(size.size - left_off % size.size).trim_end_chars(ascii_set(" -./"))
  meant = catalog.all.map(nut => nut.name).filter(name => begins(name, typed))
  tab = open_tab("/")
  for _ in 0..2 {
    enter(tab, if has_signs { with_signs(typed) } else { typed })
    expect nuts(tab).size == min(meant.size, 1) and nuts(tab).all(name => meant.has(name))
  }
}
