import ./samples { size }

test "sizes are as the standards give them" {
  expect size("M8 × 1.25").diameter == 8000 * micron
  expect size("M8 × 1.25").family == :metric_coarse and size("M8 × 1").family == :metric_fine
  expect size("#10-32 UNF").diameter == 4826 * micron
  expect size("1/4-20 UNC").pitch.step() == 1270 * micron
  expect size("1 1/8-7 UNC").diameter == 28_575 * micron
  expect size("2 BA").pitch.step() == 810 * micron
}

// The tests of the series write out every thread in whole numbers, so they share neither the
// catalog's rows nor the code that reads them.
fn series(family: Family) -> List<Thread> { all.filter(thread => thread.family == family) }

// Each row has a name, and a diameter and a pitch in microns.
fn in_microns(family: Family, rows: [(Str, Int, Int)]) -> List<Thread> {
  rows.map(((name, diameter, step)) => Thread {
    name,
    family,
    diameter: diameter * 10_000,
    pitch: Pitch { ridges: 1, span: step * 10_000 },
  })
}

// Each row has a name, a diameter in hundred-thousandths of an inch, and the ridges in an inch.
fn in_inches(family: Family, rows: [(Str, Int, Int)]) -> List<Thread> {
  rows.map(((name, diameter, ridges)) => Thread {
    name,
    family,
    diameter: diameter * 2540,
    pitch: Pitch { ridges, span: 254_000_000 },
  })
}

test "every coarse metric thread is listed at its size" {
  rows: List<(Str, Int, Int)> = [
    ("M1.6 × 0.35", 1600, 350), ("M2 × 0.4", 2000, 400), ("M2.5 × 0.45", 2500, 450),
    ("M3 × 0.5", 3000, 500), ("M3.5 × 0.6", 3500, 600), ("M4 × 0.7", 4000, 700),
    ("M5 × 0.8", 5000, 800), ("M6 × 1", 6000, 1000), ("M7 × 1", 7000, 1000),
    ("M8 × 1.25", 8000, 1250), ("M10 × 1.5", 10_000, 1500), ("M12 × 1.75", 12_000, 1750),
    ("M14 × 2", 14_000, 2000), ("M16 × 2", 16_000, 2000), ("M18 × 2.5", 18_000, 2500),
    ("M20 × 2.5", 20_000, 2500), ("M22 × 2.5", 22_000, 2500), ("M24 × 3", 24_000, 3000),
    ("M27 × 3", 27_000, 3000), ("M30 × 3.5", 30_000, 3500),
  ]
  expect series(:metric_coarse) == in_microns(:metric_coarse, rows)
}

test "every fine metric thread is listed at its size" {
  rows: List<(Str, Int, Int)> = [
    ("M3 × 0.35", 3000, 350), ("M4 × 0.5", 4000, 500), ("M5 × 0.5", 5000, 500),
    ("M6 × 0.75", 6000, 750), ("M8 × 1", 8000, 1000), ("M8 × 0.75", 8000, 750),
    ("M10 × 1.25", 10_000, 1250), ("M10 × 1", 10_000, 1000), ("M12 × 1.5", 12_000, 1500),
    ("M12 × 1.25", 12_000, 1250), ("M12 × 1", 12_000, 1000), ("M14 × 1.5", 14_000, 1500),
    ("M14 × 1.25", 14_000, 1250), ("M16 × 1.5", 16_000, 1500), ("M18 × 2", 18_000, 2000),
    ("M18 × 1.5", 18_000, 1500), ("M20 × 2", 20_000, 2000), ("M20 × 1.5", 20_000, 1500),
    ("M22 × 2", 22_000, 2000), ("M22 × 1.5", 22_000, 1500), ("M24 × 2", 24_000, 2000),
    ("M24 × 1.5", 24_000, 1500), ("M27 × 2", 27_000, 2000), ("M30 × 2", 30_000, 2000),
  ]
  expect series(:metric_fine) == in_microns(:metric_fine, rows)
}

test "every UNC thread is listed at its size" {
  rows: List<(Str, Int, Int)> = [
    ("#1-64 UNC", 7300, 64), ("#2-56 UNC", 8600, 56), ("#3-48 UNC", 9900, 48),
    ("#4-40 UNC", 11_200, 40), ("#5-40 UNC", 12_500, 40), ("#6-32 UNC", 13_800, 32),
    ("#8-32 UNC", 16_400, 32), ("#10-24 UNC", 19_000, 24), ("#12-24 UNC", 21_600, 24),
    ("1/4-20 UNC", 25_000, 20), ("5/16-18 UNC", 31_250, 18), ("3/8-16 UNC", 37_500, 16),
    ("7/16-14 UNC", 43_750, 14), ("1/2-13 UNC", 50_000, 13), ("9/16-12 UNC", 56_250, 12),
    ("5/8-11 UNC", 62_500, 11), ("3/4-10 UNC", 75_000, 10), ("7/8-9 UNC", 87_500, 9),
    ("1-8 UNC", 100_000, 8), ("1 1/8-7 UNC", 112_500, 7),
  ]
  expect series(:unc) == in_inches(:unc, rows)
}

test "every UNF thread is listed at its size" {
  rows: List<(Str, Int, Int)> = [
    ("#0-80 UNF", 6000, 80), ("#1-72 UNF", 7300, 72), ("#2-64 UNF", 8600, 64),
    ("#3-56 UNF", 9900, 56), ("#4-48 UNF", 11_200, 48), ("#5-44 UNF", 12_500, 44),
    ("#6-40 UNF", 13_800, 40), ("#8-36 UNF", 16_400, 36), ("#10-32 UNF", 19_000, 32),
    ("#12-28 UNF", 21_600, 28), ("1/4-28 UNF", 25_000, 28), ("5/16-24 UNF", 31_250, 24),
    ("3/8-24 UNF", 37_500, 24), ("7/16-20 UNF", 43_750, 20), ("1/2-20 UNF", 50_000, 20),
    ("9/16-18 UNF", 56_250, 18), ("5/8-18 UNF", 62_500, 18), ("3/4-16 UNF", 75_000, 16),
    ("7/8-14 UNF", 87_500, 14), ("1-12 UNF", 100_000, 12), ("1 1/8-12 UNF", 112_500, 12),
  ]
  expect series(:unf) == in_inches(:unf, rows)
}

test "every Whitworth thread is listed at its size" {
  rows: List<(Str, Int, Int)> = [
    ("1/8-40 BSW", 12_500, 40), ("5/32-32 BSW", 15_625, 32), ("3/16-24 BSW", 18_750, 24),
    ("1/4-20 BSW", 25_000, 20), ("5/16-18 BSW", 31_250, 18), ("3/8-16 BSW", 37_500, 16),
    ("7/16-14 BSW", 43_750, 14), ("1/2-12 BSW", 50_000, 12), ("9/16-12 BSW", 56_250, 12),
    ("5/8-11 BSW", 62_500, 11), ("3/4-10 BSW", 75_000, 10), ("7/8-9 BSW", 87_500, 9),
    ("1-8 BSW", 100_000, 8), ("1 1/8-7 BSW", 112_500, 7),
  ]
  expect series(:bsw) == in_inches(:bsw, rows)
}

test "every BSF thread is listed at its size" {
  rows: List<(Str, Int, Int)> = [
    ("3/16-32 BSF", 18_750, 32), ("7/32-28 BSF", 21_875, 28), ("1/4-26 BSF", 25_000, 26),
    ("5/16-22 BSF", 31_250, 22), ("3/8-20 BSF", 37_500, 20), ("7/16-18 BSF", 43_750, 18),
    ("1/2-16 BSF", 50_000, 16), ("9/16-16 BSF", 56_250, 16), ("5/8-14 BSF", 62_500, 14),
    ("3/4-12 BSF", 75_000, 12), ("7/8-11 BSF", 87_500, 11), ("1-10 BSF", 100_000, 10),
    ("1 1/8-9 BSF", 112_500, 9),
  ]
  expect series(:bsf) == in_inches(:bsf, rows)
}

test "every rare thread is listed at its size" {
  rows: List<(Str, Int, Int)> = [
    ("M3 × 0.6", 3000, 600), ("M4 × 0.75", 4000, 750), ("M5 × 0.9", 5000, 900),
    ("M7 × 0.75", 7000, 750), ("M9 × 1.25", 9000, 1250), ("M9 × 1", 9000, 1000),
    ("M11 × 1.5", 11_000, 1500), ("M11 × 1.25", 11_000, 1250),
  ]
  expect series(:metric_rare) == in_microns(:metric_rare, rows)
  expect series(:uns) == in_inches(:uns, [("1/4-24 UNS", 25_000, 24), ("1-14 UNS", 100_000, 14)])
  expect series(:unef) == in_inches(:unef, [("1/4-32 UNEF", 25_000, 32)])
  cycle: List<(Str, Int, Int)> = [
    ("5/16-26 Cycle", 31_250, 26), ("3/8-26 Cycle", 37_500, 26), ("9/16-20 Cycle", 56_250, 20),
  ]
  expect series(:cycle) == in_inches(:cycle, cycle)
}

// The series is defined by a formula: number n has a pitch of 0.9^n mm and a diameter of 6 times
// the pitch to the power of 1.2, each to two figures.
test "every BA thread is listed at the size that its formula gives" {
  threads = [10, 8, 7, 6, 5, 4, 3, 2, 1, 0].map(number => {
    step = 0.9.pow(F64(number))
    hundredths = (step * 100.0).round().to_int() else panic("a pitch is finite")
    tenths = (6.0 * step.pow(1.2) * 10.0).round().to_int() else panic("a diameter is finite")
    in_microns(:ba, [("{number} BA", tenths * 100, hundredths * 10)])[0]
  })

  expect series(:ba) == threads
}

test "each series has its own angle, and only the British and rare ones are optional" {
  expect Family.all.map(family => family.angle)
    == [60.0, 60.0, 60.0, 60.0, 55.0, 55.0, 47.5, 60.0, 60.0, 60.0, 60.0]
  expect Family.all.filter(family => family.is_british) == [Family.bsw, :bsf, :ba]
  expect Family.all.filter(family => family.is_rare) == [Family.metric_rare, :uns, :unef, :cycle]
}

test "the gauge has one leaf for each pitch, and no other" {
  for thread in all { expect leaves.count(leaf => leaf == thread.pitch) == 1 }
  expect leaves.all(leaf => all.any(thread => thread.pitch == leaf))
}

test "every pitch is coarse enough for the proof about trials to cover it" {
  expect all.all(thread => thread.pitch.step() >= 100 * micron)
}

test "every thread has a name of its own" {
  expect Set.of(all.map(thread => thread.name)).size == all.size
}

test "British and rare threads can be left out" {
  expect all.count(thread => thread.family.is_common()) == 44 + 19 + 22
  expect all.size == 85 + 14 + 13 + 10 + 14
}

test "Whitworth has the size of UNC, except at half an inch" {
  expect size("3/8-16 UNC").is_same_size(size("3/8-16 BSW"))
  expect not size("1/2-13 UNC").is_same_size(size("1/2-12 BSW"))
  expect not size("5/16-18 UNC").is_same_size(size("5/8-18 UNF"))
}

test "within a series, a thicker bolt never has a finer pitch" {
  family = each(Family.metric_coarse, :unc, :unf, :bsw, :bsf, :ba)
  steps = all.filter(thread => thread.family == family).map(thread => thread.pitch.step())
  expect steps == steps.sorted()
}

test "wear allows a thinner bolt" {
  expect size("M6 × 1").thinnest(:crisp) == 5790 * micron
  expect size("M6 × 1").thinnest(:used) == 5690 * micron
  expect size("M6 × 1").thinnest(:rough) == 5540 * micron
}
