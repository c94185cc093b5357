// Sizes that someone might type, and a plain model of which nuts each one means. The tests of the
// search share them with those of the field that uses it.
import ./catalog

// Each listed diameter with each pitch of its own system, whether or not the two make a listed
// size.
fn pairs(sign: Str) -> List<Text> {
  var diameters = Set<Text>(), pitches = Set<Text>()
  for thread in catalog.all {
    (diameter, some(rest)) = thread.name.cut_text(sign) else continue
    diameters.add(diameter)
    pitches.add(rest.cut(' ').0)
  }

  diameters.keys().flat_map(diameter => pitches.map(pitch => "{diameter}{sign}{pitch}"))
}

pub const sizes: List<Text> = pairs(" × ") + pairs("-")

pub fn cut_short(size: Str, left_off: Int) -> Text {
  size.first_bytes(size.size - left_off).trim_end_chars(ascii_set(" -./"))
}

pub fn meant_by(typed: Str) -> List<Text> {
  catalog.all.map(nut => nut.name).filter(name => begins(name, typed))
}

// Whether the name begins with this, and its number ends there. Its "M" or "#" may be left off.
fn begins(name: Str, typed: Str) -> Bool {
  rest = name.strip_prefix(typed) else name.trim_start_chars(ascii_set("M#")).strip_prefix(typed)
  typed != "" and rest is some(it) and (it == "" or it[0] is ' ' | '-')
}

pub fn with_signs(text: Str) -> Text {
  var signed = text.replace("1 1/8", "1⅛")
  signs = [
    ("1/8", "⅛"), ("1/4", "¼"), ("3/8", "⅜"), ("1/2", "½"), ("5/8", "⅝"), ("3/4", "¾"),
    ("7/8", "⅞"),
  ]
  for (plain, sign) in signs { signed = signed.replace(plain, sign) }

  signed
}
