import ./bolt { Bolt }
import ./catalog
import ./evidence { Evidence }
import ./samples { across, an_m8, ridges }
import ./tray { Name, Quantity }

fn kept(name: Name, quantity: Quantity, bolt: Bolt) -> Kept { Kept { name, quantity, bolt } }

// Each line's quantity and names, and then the names of those that aren't ready.
fn outline(bolts: [Kept]) -> List<Text> {
  list = shopping_list(bolts, catalog.all)
  list.to_order.map(
    line => "{line.quantity()}: {line.items.map(it => Text(it.kept.name)).join(", ")}"
  ) + list.not_ready.map(it => "not {it.name}")
}

test "no bolts make an empty list" { expect outline([]) == [] }

test "bolts share a line whether or not they're cut, and a line stands by its earliest" {
  expect outline([
    kept("Stay", 1, Bolt {}),
    kept("Water pump", 4, an_m8(:hex, "30")),
    kept("Cover", 2, an_m8(:countersunk, "30")),
    kept("Bracket", 3, an_m8(:hex, "28")),
    kept("Long", 1, an_m8(:hex, "35")),
    kept("Clamp", 1, Bolt { ..an_m8(:hex, "30"), length: none }),
    kept("Guard", 1, an_m8(:hex, "29")),
  ]) == ["8: Water pump, Bracket, Guard", "2: Cover", "1: Long", "not Stay", "not Clamp"]
}

test "other heads never share, and nor do different threads" {
  fine = Evidence { readings: [across(:calipers, "7.85"), ridges(20, "20")] }
  expect outline([
    kept("A", 1, an_m8(:other, "30")),
    kept("B", 2, an_m8(:other, "30")),
    kept("C", 3, an_m8(:hex, "30")),
    kept("D", 4, Bolt { ..an_m8(:hex, "30"), evidence: fine }),
  ]) == ["1: A", "2: B", "3: C", "4: D"]
}

test "special lengths share a line only if they're exactly equal, in whichever unit" {
  expect outline([
    kept("A", 99, an_m8(:hex, "254")),
    kept("B", 1, an_m8(:hex, "254.5")),
    kept("C", 99, an_m8(:hex, "10 in")),
  ]) == ["198: A, C", "1: B"]
}
