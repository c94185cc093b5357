fn length_of(text: Str, unit: Unit) -> Int? { Measure.read(text, unit)?.length }

fn echo(text: Str, unit: Unit) -> Text { Measure.read(text, unit)?.text() else "refused" }

test "inches convert exactly" {
  expect length_of("25.4", :millimeters) == inch
  expect length_of("5/16", :inches) == 79_375_000
  expect length_of("1/128", :inches) == 1_984_375
  expect length_of(".0001", :inches) == 25_400
}

test "a length is read however people write it" {
  expect echo(" 7,85 ", :millimeters) == "7.85 mm"
  expect echo("20.", :millimeters) == "20 mm"
  expect echo("100", :millimeters) == "100 mm"
  expect echo(".309", :inches) == "0.309 in"
  expect echo("0.25", :inches) == "1/4 in"
  expect echo("1-1/4", :inches) == "1 1/4 in"
  expect echo("1  2/16", :inches) == "1 1/8 in"
  expect echo("2", :inches) == "2 in"
}

test "a unit that's typed wins over the one that's chosen" {
  expect echo("8 MM", :inches) == "8 mm"
  expect echo("5/16\"", :millimeters) == "5/16 in"
  expect echo("1 inch", :millimeters) == "1 in"
}

test "what isn't an exact, positive length is refused" {
  text = each("", ".", "0", "-8", "-1/4", "1/0", "1/3", "1/2/3", "7.8.5", "M8", "1e3", "1001")
  expect echo(text, :millimeters) == "refused"
  expect echo("999999999 999999999/999999999", :inches) == "refused"
  expect echo("0.00000000000000000000001", :inches) == "refused"
}

test "every way of writing inches is understood" {
  suffix = each("in", " in", " inch", " Inches", "\"", "”", "\u{2033}")
  expect length_of("2{suffix}", :millimeters) == 508_000_000
}

type Whole = Int where 0 <= it <= 30
type SixtyFourths = Int where 1 <= it <= 63
type TenThousandths = Int where 1 <= it <= 9999

// A ten-thousandth is 1000 units in millimeters, and 25,400 in inches.
test "a decimal is read exactly" (whole: Whole, part: TenThousandths, has_comma: Bool) {
  text = "{whole}{if has_comma { "," } else { "." }}{part.zero_pad(4)}"
  expect length_of(text, :millimeters) == (whole * 10_000 + part) * 1000
  expect length_of(text, :inches) == (whole * 10_000 + part) * 25_400
}

// A sixty-fourth of an inch is 0.396875 mm.
test "a mixed number is read exactly" (whole: Whole, part: SixtyFourths, has_hyphen: Bool) {
  text = "{whole}{if has_hyphen { "-" } else { " " }}{part}/64"
  expect length_of(text, :inches) == (whole * 64 + part) * 3_968_750
}

test "thousandths read back as they're shown" (thousandths: u16, unit: Unit) {
  length = from_fraction(thousandths, 1000, unit) else return
  measure = Measure { length, unit }
  expect Measure.read(measure.text(), :millimeters) == measure
}

test "no text makes the reader panic" (text: Text, unit: Unit) { _ = Measure.read(text, unit) }
