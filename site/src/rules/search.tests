import ./samples { names }
import ./typed_sizes { cut_short, meant_by, sizes, with_signs }

test "a search finds a size however it's typed, and puts names that begin that way first" {
  expect names(search("m8x1")) == ["M8 × 1", "M8 × 1.25"]
  expect names(search("10-32")) == ["#10-32 UNF"]
  expect names(search("1/4\" 20")) == ["1/4-20 UNC", "1/4-20 BSW"]
  expect names(search("8-32")) == ["#8-32 UNC"]
  expect names(search("4"))[..2] == ["#4-40 UNC", "#4-48 UNF"]
  expect names(search("M9")) == ["M9 × 1.25", "M9 × 1"]
  expect search("") == catalog.all
  expect search(each("wing", "M40", "M13", "1/4 BSP")) == []
}

// The ways that packets and people write a thread, each of which means just that one.
fn spellings(thread: Thread) -> List<Text> {
  name = thread.name
  if thread.family == :ba { return [name, name.replace(" ", "")] }
  if name.cut_text(" × ") is (diameter, some(step)) {
    hundredths = (F64(thread.pitch.step()) / 1e7).to_fixed(2)
    steps: List<Text> = [step, hundredths, step.replace(".", ","), step.replace("0.", ".")]
    full = steps.flat_map(it => ["{diameter}x{it}", "{diameter} × {it}", "{diameter}-{it}"])
    return if thread.family == :metric_coarse { full + [Text(diameter)] } else { full }
  }

  (diameter, some(rest)) = name.cut('-') else panic("an inch size has a hyphen")
  (per_inch, some(family)) = rest.cut(' ') else panic("an inch size names its series")
  var written: List<Text> = [name, "{diameter} x {per_inch} {family}", "{diameter} {family}"]
  if not thread.family.is_british { written.push("{diameter}-{per_inch}") }
  if name.starts_with("#") {
    // Without its sign, "1 UNC" would be the one-inch size.
    written + ["{diameter[1..]}-{per_inch}"]
  } else {
    written + ["{diameter}\" {family}", "{diameter.replace(" ", "-")}\"-{per_inch} {family}"]
  }
}

test "however a size is written, a search puts it first, and it's the one that Enter adds" {
  var missed = List<Text>()
  for thread in catalog.all {
    for typed in spellings(thread).flat_map(it => [it, it.lower_ascii()]) {
      if search(typed).first() != thread or named_by(typed) != thread { missed.push(typed) }
    }
  }

  expect missed == []
}

test "a metric size is named without its M too, and a pitch or a series alone names nothing" {
  for thread in catalog.all {
    if thread.name.strip_prefix("M") is some(bare) { expect named_by(bare) == thread }
  }

  expect named_by(each("", "M", "UNC", "1.25", "M1.25", "32 UNF", "1/8-7", ".", "#,")) is none
}

test "any other fraction sign or numeral finds no nut" {
  sign = each("⅓⅔⅕⅖⅗⅘⅙⅚⅐⅑⅒⅟↉\u{2044}\u{2215}⁵₈８Ⅷ".chars.list())
  expect search(each("{sign}", "{sign}-20", "1{sign}8", "M8{sign}")) == []
}

test "a size is on offer after every keystroke of its name" {
  for thread in catalog.all {
    var typed = ""
    for char in thread.name.chars {
      typed.push_char(char)
      expect search(typed).has(thread)
    }
  }
}

test "every size, cut short anywhere, names a nut just when it begins that nut's name" {
  set_time_limit(120s)
  var beginnings = Set<Text>()
  for size in sizes {
    for left_off in 0..size.size { beginnings.add(cut_short(size, left_off)) }
  }

  for typed in beginnings {
    (named, meant) = (named_by(with_signs(typed)), meant_by(typed))
    expect if named is some(nut) { meant.has(nut.name) } else { meant.is_empty() }
  }
}

test "no text makes a search panic" (typed: Text) { _ = named_by(typed) }
