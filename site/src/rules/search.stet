// Reading a size that someone has typed, and finding it in the catalog.
import unicode
import ./catalog
import ./thread { Thread }

// The thread that was typed, unless its size is unlisted or half typed. A search has it first.
pub fn named_by(typed: Str) -> Thread? {
  // A search takes a lone point for the start of 0.5, which mustn't name #0.
  if not typed.chars.any(char => char.is_digit() or fraction(char) is not none) { return none }
  first = try search(typed).first()
  if has_numbers(first, terms(typed)) { first } else { none }
}

// The threads whose names have what was typed, in that order. The closest comes first.
pub fn search(typed: Str) -> List<Thread> {
  if typed.chars.any(is_unread_number) { return [] }
  wanted = terms(typed)
  if wanted.is_empty() { return catalog.all }

  found = catalog.all.filter(thread => has_in_order(terms(thread.name), wanted))
  found.sorted_by(thread => {
    // People often leave the sign off a numbered screw, but "1 UNC" is the one-inch size.
    lacks_sign = thread.name.starts_with("#") and not typed.has('#')
    name = terms(if lacks_sign { thread.name[1..] } else { thread.name })
    is_half_typed = not has_numbers(thread, wanted)
    (is_half_typed, -agreement(name, wanted), not thread.family.is_common(), lacks_sign)
  })
}

// Whether the wanted numbers are whole in the thread's name, from its diameter on. So "M1" is
// neither M1.6 nor M6 × 1.
fn has_numbers(thread: Thread, wanted: [Text]) -> Bool {
  (own, given) = (numbers(terms(thread.name)), numbers(wanted))
  1 <= given.size <= own.size and own[..given.size] == given
}

fn numbers(parts: [Text]) -> List<Text> { parts.filter(part => is_in_number(Char(part[0]))) }

fn is_in_number(char: Char) -> Bool { char is '0'..='9' | '.' | '/' }

table fraction(sign: Char) -> Str? {
  '⅛'  => "1/8"
  '¼'  => "1/4"
  '⅜'  => "3/8"
  '½'  => "1/2"
  '⅝'  => "5/8"
  '¾'  => "3/4"
  '⅞'  => "7/8"
  else => none
}

// Any other numeral or fraction slash can't be skipped, since what's left could be another size.
fn is_unread_number(char: Char) -> Bool {
  if is_in_number(char) or fraction(char) is not none { return false }
  unicode.category(char) is :decimal_number | :letter_number | :other_number
    or char is '\u{2044}' | '\u{2215}' | '\u{ff0f}'
}

// Splits a size into its words and numbers, so that "M6x1,0" gives "m", "6" and "1". The letter x
// is skipped, since it's how people type ×, and no thread has it in its name.
fn terms(text: Str) -> List<Text> {
  var spaced = "", was_number = false
  for char in text.lower_ascii().replace(",", ".").chars {
    if fraction(char) is some(written) { spaced.add(" {written}") }
    is_number = is_in_number(char)
    if is_number != was_number { spaced.add(" ") }
    spaced.push_char(if is_number or char is '#' | 'a'..='w' | 'y' | 'z' { char } else { ' ' })
    was_number = is_number
  }

  spaced.words().list().map(plain_number)
}

// Writes ".50" as "0.5", and "1.0" as "1".
fn plain_number(term: Str) -> Text {
  (whole, some(decimals)) = term.cut('.') else return term
  "{if whole == "" { "0" } else { whole }}.{decimals.trim_end_chars(ascii_set("0"))}".trim_suffix(
    "."
  )
}

// A term only has to begin as the wanted one does, since that may be half typed.
fn has_in_order(name: [Text], wanted: [Text]) -> Bool {
  var next = 0
  for term in name {
    if next < wanted.size and term.starts_with(wanted[next]) { next += 1 }
  }

  next == wanted.size
}

// Scores two for each term that agrees from the start, and one if the next begins alike.
fn agreement(name: [Text], wanted: [Text]) -> Int {
  var score = 0
  for position in 0..min(name.size, wanted.size) {
    if name[position] != wanted[position] {
      return if name[position].starts_with(wanted[position]) { score + 1 } else { score }
    }

    score += 2
  }

  score
}
