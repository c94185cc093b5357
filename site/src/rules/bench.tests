import ./samples { across, names, ridges, size, usual }

fn after(bench: Bench, readings: List<Reading>) -> Question? {
  bench.next_question(Evidence { readings }, usual)
}

test "the diameter comes first, with the finest tool, and then the pitch" {
  bench = Bench { tools: [:ruler, :calipers] }
  expect after(bench, []) == :diameter(:calipers)
  expect after(bench, [across(:calipers, "7.85")]) == :ridges(:ruler)
  expect after(Bench { ..bench, has_gauge: true }, [across(:calipers, "7.85")]) == :leaf
  expect after(bench, [across(:calipers, "7.85"), ridges(16, "20")]) is none
}

test "the nut that's asked for is one that tells the threads apart" {
  (m4, m8, m12) = (size("M4 × 0.7"), size("M8 × 1.25"), size("M12 × 1.75"))
  diameter = across(:micrometer, "7.85")
  expect after(Bench { tools: [:micrometer], nuts: [m4, m8, m12] }, [diameter]) == :trial(m8)
  expect after(Bench { tools: [:micrometer], nuts: [m4, m12] }, [diameter]) is none
}

test "a likely size is confirmed with its own nut" {
  bench = Bench { tools: [:micrometer], nuts: [size("M6 × 1"), size("M7 × 1")] }
  expect after(bench, [across(:micrometer, "6.9")]) == :trial(size("M7 × 1"))
}

test "a likely size with only a short count is confirmed with the gauge, if there is one" {
  readings = [across(:calipers, "6.9"), ridges(4, "4")]
  expect after(Bench { tools: [:ruler, :calipers], has_gauge: true }, readings) == :leaf
  expect after(Bench { tools: [:ruler, :calipers] }, readings) is none
  expect after(Bench { has_gauge: true }, [ridges(10, "35")]) is none
}

test "when a ruler can't tell M5 from #10-32, the thinner one's nut is worth buying" {
  evidence = Evidence { readings: [across(:ruler, "5"), ridges(20, "16")] }
  expect Bench { tools: [:ruler] }.next_question(evidence, usual) is none
  expect question_worth_a_trip(evidence, usual) == :trial(size("#10-32 UNF"))
}

// How many threads are left once this nut is tried, added up over each bolt that it might be.
fn left_after(nut: Thread, evidence: Evidence) -> Int {
  evidence.running(usual).sum(bolt => {
    trial = Reading.trial(nut, Pairing { nut, bolt, wear: evidence.wear }.usual_outcome())
    Int(Evidence { ..evidence, readings: evidence.readings + [trial] }.running(usual).size)
  })
}

test "no nut on the bench would leave fewer threads than the one that's asked for" {
  evidence = Evidence { readings: [across(:ruler, each("3", "4", "5.5", "8", "12.5", "19"))] }
  nuts = each(usual, usual.reversed())
  some(:trial(asked)) = after(Bench { nuts }, evidence.readings) else panic("no nut was asked for")
  expect left_after(asked, evidence) == nuts.map(nut => left_after(nut, evidence)).min()
}

// Answers every question as this bolt usually would, and returns what's left.
fn follow_the_key(bench: Bench, bolt: Thread, wear: Wear) -> List<Thread> {
  var evidence = Evidence { wear }
  while bench.next_question(evidence, usual) is some(question) {
    expect match question {
      :diameter(tool) | :ridges(tool) => bench.tools.has(tool)
      :leaf => bench.has_gauge
      :trial(nut) => bench.nuts.has(nut)
    }

    evidence.readings.push(usual_answer(question, bolt, wear))
  }

  evidence.running(usual)
}

test "the key asks only for what's at hand, ends, and never loses the bolt" {
  bench = each(
    Bench {},
    Bench { tools: [:ruler] },
    Bench { tools: [:micrometer], has_gauge: true },
    Bench { nuts: [size("M6 × 1"), size("M8 × 1.25"), size("3/8-16 UNC")] },
  )
  wear = each(Wear.crisp, :used, :rough)
  for bolt in usual { expect follow_the_key(bench, bolt, wear).has(bolt) }
}

test "calipers and a ruler name every used bolt from 6 mm up" {
  bench = Bench { tools: [:ruler, :calipers] }
  large = usual.filter(bolt => bolt.diameter >= size("M6 × 1").diameter)
  expect names(large.filter(bolt => follow_the_key(bench, bolt, :used) != [bolt])) == []
}
