import ./samples { names, size }

test "sizes are as the standards give them" {
  expect size("M8 × 1.25").diameter == 8000 * micron
  expect size("M8 × 1.25").family == :metric_coarse and size("M8 × 1").family == :metric_fine
  expect size("#10-32 UNF").diameter == 4826 * micron
  expect size("1/4-20 UNC").pitch.step() == 1270 * micron
  expect size("1 1/8-7 UNC").diameter == 28_575 * micron
  expect size("2 BA").pitch.step() == 810 * micron
}

test "every thread has a name of its own" {
  expect Set.of(all.map(thread => thread.name)).size == all.size
}

test "British threads can be left out" {
  expect threads(false).size == 44 + 19 + 22
  expect threads(true).size == 85 + 14 + 12 + 10
}

test "Whitworth has the size of UNC, except at half an inch" {
  expect size("3/8-16 UNC").is_same_size(size("3/8-16 BSW"))
  expect not size("1/2-13 UNC").is_same_size(size("1/2-12 BSW"))
  expect not size("5/16-18 UNC").is_same_size(size("5/8-18 UNF"))
}

test "within a series, a thicker bolt never has a finer pitch" {
  family = each(Family.metric_coarse, :unc, :unf, :bsw, :bsf, :ba)
  steps = all.filter(thread => thread.family == family).map(thread => thread.pitch.step())
  expect steps == steps.sorted()
}

test "wear allows a thinner bolt" {
  expect size("M6 × 1").thinnest(:crisp) == 5790 * micron
  expect size("M6 × 1").thinnest(:used) == 5690 * micron
  expect size("M6 × 1").thinnest(:rough) == 5540 * micron
}

test "a search finds a size however it's typed, and puts names that begin that way first" {
  expect names(search("m8x1")) == ["M8 × 1.25", "M8 × 1"]
  expect names(search("10-32")) == ["#10-32 UNF"]
  expect names(search("1/4\" 20")) == ["1/4-20 UNC", "1/4-20 BSW"]
  expect names(search("8-32")) == ["#8-32 UNC"]
  expect names(search("4"))[..2] == ["#4-40 UNC", "#4-48 UNF"]
  expect search("") == all and search("wing") == []
}
