import ./samples { measure, size }

fn is_across(name: Str, tool: Tool, text: Str, wear: Wear = :crisp) -> Bool {
  Reading.diameter(tool, measure(text)).fits(size(name), wear)
}

fn has_ridges(name: Str, count: Ridges, text: Str, tool: Tool = :ruler) -> Bool {
  Reading.ridges(tool, count, measure(text)).fits(size(name), :used)
}

test "each tool's error reaches exactly as far as it says" {
  (tool, last, beyond) = each(
    (Tool.ruler, "6.85", "6.8500001"),
    (Tool.ruler, "9/32 in", "0.281251 in"),
    (Tool.calipers, "6.4", "6.4000001"),
    (Tool.calipers, "0.252 in", "0.252001 in"),
    (Tool.micrometer, "6.36", "6.3600001"),
    (Tool.micrometer, "0.2505 in", "0.250501 in"),
  )
  expect is_across("1/4-20 UNC", tool, last) and not is_across("1/4-20 UNC", tool, beyond)
}

test "wear explains a thin bolt, and never a thick one" {
  expect is_across("M6 × 1", :calipers, "5.74") and not is_across("M6 × 1", :calipers, "5.73")
  expect is_across("M6 × 1", :calipers, "5.49", wear: :rough)
  expect not is_across("M6 × 1", :calipers, "5.48", wear: :rough)
  expect not is_across("M6 × 1", :calipers, "6.06", wear: :rough)
}

// 13% of 1/13 in is 0.254 mm exactly, so the thinnest crisp bolt is 12.366 mm across.
test "an inch bolt at the very end of its allowance isn't lost to rounding" {
  expect is_across("1/2-13 UNC", :micrometer, "12.356")
  expect not is_across("1/2-13 UNC", :micrometer, "12.3559999")
}

test "13 ridges to the inch make exactly 25.4 mm" {
  expect has_ridges("1/2-13 UNC", 13, "25.9") and not has_ridges("1/2-13 UNC", 13, "25.9000001")
  expect has_ridges("1/2-13 UNC", 13, "24.9") and not has_ridges("1/2-13 UNC", 13, "24.8999999")
}

// Five ridges take up 5/13 in, which is 9.76923076… mm.
test "a distance that isn't a whole number of units is compared without rounding" {
  expect has_ridges("1/2-13 UNC", 5, "10.2692307") and not has_ridges("1/2-13 UNC", 5, "10.2692308")
  expect has_ridges("1/2-13 UNC", 5, "9.2692308") and not has_ridges("1/2-13 UNC", 5, "9.2692307")
}

test "a metric bolt can be counted on an inch ruler" {
  expect has_ridges("M8 × 1.25", 20, "1 in") and not has_ridges("M8 × 1.25", 18, "1 in")
}

test "calipers are only as good as the eye that lines them up with the ridges" {
  expect has_ridges("M6 × 1", 10, "10.2", tool: :calipers)
  expect not has_ridges("M6 × 1", 10, "10.21", tool: :calipers)
}

test "a gauge can't tell 0.8 mm from 32 to the inch, but can tell 1.75 mm from 14" {
  expect Reading.leaf(size("M5 × 0.8").pitch).fits(size("#10-32 UNF"), :used)
  expect not Reading.leaf(size("M12 × 1.75").pitch).fits(size("7/16-14 UNC"), :used)
  expect not Reading.leaf(size("7/16-14 UNC").pitch).fits(size("M12 × 1.75"), :used)
}
