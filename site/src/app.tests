// What holds across all the cards. Each card's own tests are beside it, in views/.
import test_tabs { BrowserTab, css, open_tab }
import ./steps {
  double_tap, keep, listed_bolts, open_form, open_with, readings, record_diameter, record_ridges,
  verdict, warnings,
}

with test_tabs

test "README.md's bolt goes from its readings to the shopping list as shown" {
  tab = open_with(["Ruler", "Calipers"])
  record_diameter(tab, "7.82")
  record_ridges(tab, "17", "24")
  expect verdict(tab) == ["The size to buy", "5/16-18 UNC"]
  expect warnings(tab) == ["If it’s British: 5/16-18 BSW"]
  expect tab.texts(css("#lookalikes tbody strong"))[0] == "M8 × 1.25"

  tab.click("Hex")
  tab.type("Length under the head", "35")
  tab.click("Record the length")
  keep(tab, "Axle", "2")
  tab.click("Copy the list")
  expect tab.copied() == """
    Shopping list

    To order
    2 of 5/16-18 UNC × 1 1/2 in, hex head
      Axle (2)
        Cut it to 35 mm.
        The bolt could instead be one of these.
        - If it’s British: 5/16-18 BSW
    """
  tab.click("Start the next bolt")
  expect readings(tab) == [] and listed_bolts(tab) == ["Axle (2)"]
}

test "random use doesn't break the page" {
  set_time_limit(120s)
  tab = open_tab("/")
  tab.click(each("See an example", "Ruler"))
  tab.run_random_steps(150)
}

// It has three nuts, three kept bolts and three readings, each with its own button to remove it.
fn open_with_rows() -> BrowserTab {
  tab = open_with(["Ruler"], nuts: ["M4 × 0.7", "M5 × 0.8", "M6 × 1"])
  for name in ["Cover", "Guard", "Lid"] {
    record_diameter(tab, "8")
    keep(tab, name, "1")
    tab.click("New bolt")
  }

  for diameter in ["7.9", "8", "8.1"] {
    open_form(tab, "Diameter")
    record_diameter(tab, diameter)
  }

  tab.click("Change tools")
  tab
}

test "a double click or tap on any row's × removes just that row" {
  set_time_limit(120s)
  (width, is_tap) = each((1280, false), (850, false), (390, true), (320, true))
  tab = open_with_rows()
  tab.resize(width, 800)
  (saved, rows) =
    (tab.stored(:local, "workshop"), css(".chip, #readings strong, .kept p:first-child"))
  before = tab.texts(rows)
  expect before.size == 9
  for row in before {
    button = match (row.strip_suffix(" ×"), row.strip_suffix(" (1)")) {
      (some(nut), _) => "Remove: {nut}"
      (_, some(name)) => "Remove {name}"
      else => "Remove {row}"
    }

    if is_tap { double_tap(tab, button) } else { tab.double_click(button) }
    expect tab.texts(rows) == before.filter(other => other != row)
    tab.store(:local, "workshop", saved)
    tab.reload()
  }
}
