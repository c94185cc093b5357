import ./samples { across, names, ridges, size, usual }

test "counting the first ridge as 1 turns 1/2-13 into M12, which is noticed" {
  evidence = Evidence { readings: [across(:ruler, "12.5"), ridges(11, "19.5")] }
  expect evidence.verdict(usual) == :found(size("M12 × 1.75"))
  expect names(one_ridge_away(evidence, usual)) == ["1/2-13 UNC"]
}
