import ./catalog
import ./samples { across, names, ridges, size, usual }

test "with no readings, everything is in the running" {
  expect Evidence {}.running(usual) == usual and Evidence {}.verdict(usual) == :several
}

test "a ruler is enough to tell M8 from 5/16" {
  diameter = across(:ruler, "8")
  expect names(Evidence { readings: [diameter] }.running(usual))
    == ["5/16-18 UNC", "5/16-24 UNF", "M8 × 1.25", "M8 × 1", "M8 × 0.75"]
  (count, name) = each((16, "M8 × 1.25"), (14, "5/16-18 UNC"))
  expect Evidence { readings: [diameter, ridges(count, "20")] }.verdict(usual) == :found(size(name))
}

test "a diameter alone only makes a size likely, and a snug nut confirms it" {
  (diameter, m7) = (across(:calipers, "6.9"), size("M7 × 1"))
  expect Evidence { readings: [diameter] }.verdict(usual) == :likely(m7)
  expect Evidence { readings: [diameter, :trial(m7, :loose)] }.verdict(usual) == :likely(m7)
  expect Evidence { readings: [diameter, :trial(m7, :snug)] }.verdict(usual) == :found(m7)
}

test "a leaf confirms a diameter, but a pitch alone only makes a size likely" {
  (m7, m30) = (size("M7 × 1"), size("M30 × 3.5"))
  expect Evidence { readings: [across(:calipers, "6.9"), :leaf(m7.pitch)] }.verdict(usual)
    == :found(m7)
  expect Evidence { readings: [:leaf(m30.pitch), ridges(10, "35")] }.verdict(usual) == :likely(m30)
}

test "a short count still rules threads out" {
  diameter = across(:calipers, "5.9")
  expect Evidence { readings: [diameter] }.verdict(usual) == :several
  expect Evidence { readings: [diameter, ridges(4, "4")] }.verdict(usual) == :likely(size("M6 × 1"))
}

test "a nut that binds overrules measurements that match it, and even a trial that went well" {
  m8 = size("M8 × 1.25")
  bound = Reading.trial(m8, :binds(each(1..=20)))
  evidence = Evidence {
    readings: [across(:calipers, "7.9"), ridges(16, "20"), bound, :trial(m8, :snug)],
  }

  expect evidence.verdict(usual) == :nothing_fits
  expect evidence.running_without(bound, usual) == []
  expect evidence.readings.filter(reading => evidence.is_worth_retrying(reading)) == [bound]
  expect evidence.running_without(:trial(m8, :snug), usual) == []
}

test "a nut that stopped isn't worth trying again if another reading rules its size out too" {
  stopped = Reading.trial(size("M6 × 1"), :wont_start)
  expect not Evidence { readings: [across(:calipers, "7.9"), stopped] }.is_worth_retrying(stopped)
}

test "each nut to retry is given once, and a stop of its own size doesn't count against it" {
  (unc, bsw) = (size("1/4-20 UNC"), size("1/4-20 BSW"))
  readings: List<Reading> = [
    :trial(bsw, :binds(2)),
    across(:calipers, "6.25"),
    :trial(size("M4 × 0.7"), :wont_start),
    :trial(unc, :wont_start),
    :trial(bsw, :binds(3)),
  ]
  expect Evidence { readings }.nuts_to_retry() == [bsw, unc]
}

test "a snug nut doesn't hide a thinner bolt that it would also run onto" {
  evidence = Evidence { readings: [:trial(size("M5 × 0.8"), :snug)] }
  expect names(evidence.running(usual)) == ["#10-32 UNF", "M5 × 0.8"]
}

test "the order of the readings doesn't matter, and none overflows" (evidence: Evidence) {
  backward = Evidence { ..evidence, readings: evidence.readings.reversed() }
  expect evidence.running(catalog.all) == backward.running(catalog.all)
}
