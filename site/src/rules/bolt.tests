import ./catalog
import ./reading { Reading }
import ./samples { a_quarter_inch, across, an_m8, by_ruler, measure, names, ridges, size }

test "an order takes a size to buy, a head and a length" {
  whole = an_m8(:hex, "30")
  expect whole.order(catalog.all)
    == Order { thread: size("M8 × 1.25"), supply: :stock(measure("30")), head: :hex }
  expect Bolt { ..whole, head: none }.order(catalog.all) is none
  expect Bolt { ..whole, length: none }.order(catalog.all) is none
  expect Bolt { ..whole, evidence: Evidence {} }.order(catalog.all) is none
}

test "only a change to or from countersunk clears the length" {
  (before, after, is_cleared) = each<(Head?, Head, Bool)>(
    (none, :hex, false),
    (none, :countersunk, true),
    (:socket_cap, :pan, false),
    (:other, :countersunk, true),
    (:countersunk, :hex, true),
    (:countersunk, :countersunk, false),
  )
  var bolt = Bolt { head: before, length: by_ruler("30") }
  bolt.set_head(after)
  expect bolt.head == after and (bolt.length is none) == is_cleared
}

test "a bolt that can't be ordered is given all that it lacks" {
  whole = an_m8(:hex, "30")
  likely = Evidence { readings: [across(:calipers, "6.9")] }
  unmatched = Evidence { readings: [across(:calipers, "80")] }
  expect whole.lacks(catalog.all) == []
  expect Bolt {}.lacks(catalog.all) == [:readings, :head, :length]
  expect Bolt { ..whole, evidence: likely }.lacks(catalog.all) == [:readings]
  expect Bolt { ..whole, evidence: unmatched, head: none }.lacks(catalog.all) == [:a_match, :head]
}

fn reading_as(readings: [Reading]) -> Bolt {
  Bolt { evidence: Evidence { readings }, head: :hex, length: by_ruler("20") }
}

// It's #8-32 UNC, #10-32 UNF or M5 × 0.8.
fn one_of_three() -> Bolt { reading_as([across(:ruler, "4.5"), ridges(15, "12")]) }

fn Bolt.choosing(self, name: Str) -> Bolt {
  var bolt = self
  bolt.choose(size(name), catalog.all)
  bolt
}

// The thread that's ordered, and then those that it was chosen over.
fn Bolt.ordered(self) -> List<Text> {
  order = @order(catalog.all) else return []
  names([order.thread] + order.chosen_over)
}

test "two or three threads are offered, and only if the readings would confirm one" {
  expect names(a_quarter_inch().options(catalog.all)) == ["1/4-20 UNC", "1/4-20 BSW"]
  expect names(one_of_three().options(catalog.all)) == ["#8-32 UNC", "#10-32 UNF", "M5 × 0.8"]
  by_nut = reading_as([:trial(size("M5 × 0.8"), :snug)])
  expect names(by_nut.options(catalog.all)) == ["#10-32 UNF", "M5 × 0.8"]
  expect by_nut.lacks(catalog.all) == [:a_choice] and by_nut.ordered() == []

  four = Bolt { ..reading_as([across(:ruler, "5"), ridges(15, "12")]), with_british: true }
  no_pitch = reading_as([across(:micrometer, "19")])
  short_count = reading_as([across(:micrometer, "19"), ridges(1, "2.05")])
  for (bolt, left) in [(four, 4), (no_pitch, 2), (short_count, 2)] {
    expect bolt.running(catalog.all).size == left and bolt.options(catalog.all) == []
    expect bolt.lacks(catalog.all) == [:readings]
    expect bolt.choosing(bolt.running(catalog.all)[0].name) == bolt
  }
}

test "a choice is ordered over the others, and only a thread that's on offer can be chosen" {
  chosen = one_of_three().choosing("#10-32 UNF")
  expect chosen.ordered() == ["#10-32 UNF", "#8-32 UNC", "M5 × 0.8"]
  expect chosen.lacks(catalog.all) == [] and chosen.choosing("M5 × 0.8") == chosen
  expect one_of_three().choosing("M8 × 1.25").choice is none
  expect an_m8(:hex, "30").choosing("M8 × 1.25").choice is none
}

test "a choice outlasts its tick box, and any number of threads coming or going" {
  expect Bolt { ..a_quarter_inch().choosing("1/4-20 BSW"), with_british: false }.ordered()
    == ["1/4-20 BSW", "1/4-20 UNC"]
  expect Bolt { ..a_quarter_inch().choosing("1/4-20 UNC"), with_british: false }.ordered()
    == ["1/4-20 UNC"]
  expect Bolt { ..one_of_three().choosing("M5 × 0.8"), with_british: true }.ordered()
    == ["M5 × 0.8", "#8-32 UNC", "2 BA", "3/16-32 BSF", "#10-32 UNF"]
}

test "a choice is set aside while a reading rules it out, and the other readings decide" {
  var bolt = one_of_three().choosing("M5 × 0.8")
  bolt.evidence.readings.push(across(:calipers, "4.1"))
  expect bolt.ordered() == ["#8-32 UNC"] and bolt.choice == size("M5 × 0.8")
  bolt.evidence.readings.truncate(2)
  expect bolt.ordered()[0] == "M5 × 0.8"
}

test "a choice is never ordered once its nut has bound, or with too few readings" {
  var bolt = a_quarter_inch().choosing("1/4-20 BSW")
  bolt.evidence.readings.push(:trial(size(each("1/4-20 BSW", "1/4-20 UNC")), :binds(3)))
  expect bolt.ordered() == [] and bolt.lacks(catalog.all) == [:a_match]
  bolt.evidence.readings.truncate(each(0, 1))
  expect bolt.ordered() == [] and bolt.lacks(catalog.all) == [:readings]
}
