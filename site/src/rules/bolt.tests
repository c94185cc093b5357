import ./catalog
import ./samples { across, an_m8, by_ruler, measure, size }

test "an order takes a size to buy, a head and a length" {
  whole = an_m8(:hex, "30")
  expect whole.order(catalog.all)
    == Order { thread: size("M8 × 1.25"), supply: :stock(measure("30")), head: :hex }
  expect Bolt { ..whole, head: none }.order(catalog.all) is none
  expect Bolt { ..whole, length: none }.order(catalog.all) is none
  expect Bolt { ..whole, evidence: Evidence {} }.order(catalog.all) is none
}

test "only a change to or from countersunk clears the length" {
  (before, after, is_cleared) = each<(Head?, Head, Bool)>(
    (none, :hex, false),
    (none, :countersunk, true),
    (:socket_cap, :pan, false),
    (:other, :countersunk, true),
    (:countersunk, :hex, true),
    (:countersunk, :countersunk, false),
  )
  var bolt = Bolt { head: before, length: by_ruler("30") }
  bolt.set_head(after)
  expect bolt.head == after and (bolt.length is none) == is_cleared
}

test "a bolt that can't be ordered is given all that it lacks" {
  whole = an_m8(:hex, "30")
  likely = Evidence { readings: [across(:calipers, "6.9")] }
  unmatched = Evidence { readings: [across(:calipers, "80")] }
  expect whole.lacks(catalog.all) == []
  expect Bolt {}.lacks(catalog.all) == [:readings, :head, :length]
  expect Bolt { ..whole, evidence: likely }.lacks(catalog.all) == [:readings]
  expect Bolt { ..whole, evidence: unmatched, head: none }.lacks(catalog.all) == [:a_match, :head]
}
