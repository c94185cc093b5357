import ./catalog
import ./samples { measure }

fn supply_for(tool: Tool, typed: Str, unit: Unit) -> Supply {
  BoltLength { tool, measure: measure(typed) }.supply(unit)
}

test "a length that matches is ordered uncut, right up to the edge of the allowance" {
  (tool, typed, ordered) = each(
    (Tool.ruler, "30", "30"),
    (Tool.ruler, "1 3/16 in", "30"),
    (Tool.calipers, "28.85", "30"),
    (Tool.calipers, "31.15", "30"),
    (Tool.ruler, "205", "200"),
  )
  expect supply_for(tool, typed, :millimeters) == :stock(measure(ordered))
}

test "the nearest match is ordered, or the shorter of two" {
  expect supply_for(:ruler, "19", :millimeters) == :stock(measure("18"))
  expect supply_for(:ruler, "19.1", :millimeters) == :stock(measure("20"))
  expect supply_for(:ruler, "7/32 in", :inches) == :stock(measure("3/16 in"))
}

// By ruler, 180 mm allows 4.6 mm either way, 190 mm allows 4.8, and 200 mm allows 5.
test "the 2% is of the stock length, and not of the reading" {
  expect supply_for(:ruler, "184.65", :millimeters) == :cut(measure("190"), measure("184.65"))
  expect supply_for(:ruler, "195", :millimeters) == :stock(measure("200"))
}

test "with no match, the next longer is cut to the reading" {
  expect supply_for(:calipers, "28.84", :millimeters) == :cut(measure("30"), measure("28.84"))
  expect supply_for(:calipers, "31.16", :millimeters) == :cut(measure("35"), measure("31.16"))
  expect supply_for(:ruler, "35", :inches) == :cut(measure("1 1/2 in"), measure("35"))
  expect supply_for(:calipers, "1", :millimeters) == :cut(measure("3"), measure("1"))
}

test "with no longer one, the reading is a special length, in its own unit" {
  expect supply_for(:ruler, "206", :millimeters) == :special(measure("206"))
  expect supply_for(:ruler, "9 in", :millimeters) == :special(measure("9 in"))
  expect supply_for(:ruler, "1000", :inches) == :special(measure("1000"))
}

test "just the threads whose names begin with M are stocked in millimeters" {
  for thread in catalog.all {
    expect (stock_unit(thread.family) == :millimeters) == thread.name.starts_with("M")
  }
}

// Each run has a step, and the length that it goes up to.
fn series(first: Int, runs: [(Int, Int)]) -> List<Int> {
  var lengths: List<Int> = [first], length = first
  for (step, last) in runs {
    while length < last {
      length += step
      lengths.push(length)
    }
  }

  lengths
}

test "the stock lengths are those in README.md" {
  expect millimeter_stock.map(it => Int(it))
    == series(3, [(1, 6), (2, 20), (5, 80), (10, 200)]).map(it => it * 10_000_000)
  expect inch_stock.map(it => Int(it)) == series(inch / 8, [
    (inch / 16, inch / 2),
    (inch / 8, inch),
    (inch / 4, 4 * inch),
    (inch / 2, 8 * inch),
  ])
}
