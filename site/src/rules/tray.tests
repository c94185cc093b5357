import ./bolt { Head }
import ./samples { an_m8 }

fn tray_of(names: [Str]) -> Tray {
  var tray = Tray(Bolt {})
  for name in names {
    tray.start(an_m8(:hex, "30"))
    tray.keep(read_name(name) else panic("not a name"), 1)
  }

  tray
}

fn Tray.names(self) -> List<Text> { @kept.map(it => Text(it.name)) }

fn Tray.remove_at(edit self, position: Int) -> Kept {
  @remove(@kept[position].bolt.number) else panic("it's kept")
}

test "a name has 1 to 40 characters, without the spaces at its ends" {
  expect read_name("  Water pump ") == "Water pump"
  expect read_name("é".repeat(40)) is not none
  expect read_name(each("", "   ", "\u{a0}\u{3000}", "a".repeat(41))) is none
}

test "a quantity is a whole number from 1 to 99" {
  expect read_quantity("1") == 1 and read_quantity(" 99 ") == 99
  expect read_quantity(each("", "0", "100", "1.5", "-1", "two")) is none
}

test "a bolt with no reading can't be kept, but one that loses its last stays" {
  var tray = tray_of(["Cover"])
  tray.update(Bolt { number: tray.in_hand.number })
  tray.keep("Lid", 2)
  tray.start(Bolt { head: :hex })
  expect tray.keep("Guard", 1) fails Refusal.no_reading
  expect tray.names() == ["Lid"]
}

test "a change reaches only the bolt in hand, though another has the same name" {
  var tray = tray_of(["Cover", "Cover"])
  expect tray.reopen(tray.kept[0].bolt.number)
  tray.update(Bolt { ..tray.in_hand, with_rare: true })
  tray.keep("Cover", 5)
  expect tray.kept.map(it => (it.bolt.with_rare, Int(it.quantity))) == [(true, 5), (false, 1)]
}

test "removed bolts go back to their places, in whichever order they're restored" {
  var tray = tray_of(["A", "B", "C"])
  (first, last) = (tray.remove_at(0), tray.remove_at(1))
  tray.start(an_m8(:pan, "20"))
  tray.keep("D", 1)
  for removed in if each(true, false) { [first, last, first] } else { [last, first, last] } {
    tray.restore(removed)
  }

  expect tray.names() == ["A", "B", "C", "D"]
}

test "a bolt that was removed while in hand comes back as it is now" {
  var tray = tray_of(["Cover"])
  removed = tray.remove_at(0)
  tray.update(Bolt { ..tray.in_hand, head: :pan })
  tray.restore(removed)
  expect tray.kept.map(it => it.bolt.head) == [some(Head.pan)]
}

test "a full list takes no more, by keeping or by undoing, but its bolts can still be renamed" {
  var tray = tray_of(List.filled(50, "Cover"))
  removed = tray.remove_at(0)
  tray.start(an_m8(:hex, "30"))
  tray.keep("Fiftieth", 1)
  tray.keep("Last", 1)
  expect tray.restore(removed) fails Refusal.full
  tray.start(an_m8(:hex, "30"))
  expect tray.keep("One more", 1) fails Refusal.full
  expect tray.kept.size == 50 and tray.names().last() == "Last"
}
