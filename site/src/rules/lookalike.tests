import ./catalog
import ./samples { size, usual }

fn names_like(name: Str) -> List<Text> {
  lookalikes(size(name), :used, usual).map(it => it.thread.name)
}

test "the well-known traps come first" {
  expect names_like("M5 × 0.8") == ["#10-32 UNF", "#12-28 UNF", "#10-24 UNC", "M5 × 0.5"]
  expect names_like("5/16-18 UNC") == ["M8 × 1.25", "5/16-24 UNF", "M8 × 1", "M8 × 0.75"]
  expect names_like("M10 × 1.5")[0] == "3/8-16 UNC"
  expect names_like("M8 × 1")[0] == "5/16-24 UNF"
}

// An M5 nut has 79%, 72% and 65% of its grip on these, since they're 4.826, 4.763 and 4.7 mm
// across.
test "of the wrong bolts that spin in, the one with the most grip comes first" {
  expect lookalikes(size("M5 × 0.8"), :used, catalog.all)[..3].map(it => it.thread.name)
    == ["#10-32 UNF", "3/16-32 BSF", "2 BA"]
}

test "a bolt that drops through the nut isn't the most convincing" {
  expect names_like("M24 × 1.5")[4..] == ["7/8-9 UNC", "7/8-14 UNF"]
}

test "a plainly thinner bolt of the same pitch is listed if it has enough grip to spin in" {
  expect not names_like("M16 × 2").has("M14 × 2")
  expect names_like("M22 × 2.5").has("M20 × 2.5")
}

test "no wrong nut or bolt that could feel snug goes unlisted" {
  wear = each(Wear.crisp, :used, :rough)
  for own in catalog.all {
    listed = lookalikes(own, wear, catalog.all).map(it => it.thread)
    expect not listed.has(own)
    for other in catalog.all {
      if other == own or listed.has(other) { continue }
      expect not Pairing { nut: other, bolt: own, wear }.allows(:snug)
      expect not Pairing { nut: own, bolt: other, wear: :crisp }.allows(:snug)
    }
  }
}
