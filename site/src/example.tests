import test_tabs { BrowserTab, css, open_tab }
import ./steps { change_bench, open_form, record_diameter }

with test_tabs

test "the example can be seen from an empty bench, and leaves nothing behind" {
  tab = open_tab("/")
  tab.click("See an example")
  expect tab.texts(css("#verdict h2")) == ["5/16-18 UNC"]
  tab.click("Identify your own bolt")
  expect tab.is_visible("85 of 85 threads in the running") and tab.is_disabled("Start measuring")
  tab.click("Ruler")
  expect not tab.is_visible("See an example")
}

test "a bench that's set up during the example is kept" {
  tab = open_tab("/")
  tab.click("See an example")
  change_bench(tab, tools: ["Micrometer"], nuts: ["M6 × 1"])
  tab.click("Identify your own bolt")
  expect tab.texts(css("#at-hand")) == ["On your bench: ruler, calipers, micrometer, 2 nuts"]
  expect tab.count(css("#readings li")) == 0 and not tab.is_visible("Identify your own bolt")
}

test "readings that are taken during the example aren't cleared without asking" {
  tab = open_tab("/")
  tab.click("See an example")
  tab.click("Take another reading")
  record_diameter(tab, "5.9")
  tab.click("Identify your own bolt")
  expect tab.count(css("#readings li")) == 4
  tab.click("Clear the readings")
  expect tab.count(css("#readings li")) == 0 and not tab.is_visible("Identify your own bolt")
}

type Meddling = tool | gauge | nut | reading | removal | reload

fn meddle(tab: BrowserTab, meddling: Meddling) {
  match meddling {
    :tool => change_bench(tab, tools: ["Ruler"])
    :gauge => change_bench(tab, tools: ["Pitch gauge"])
    :nut => change_bench(tab, nuts: ["M6 × 1"])
    :reading => {
      open_form(tab, "Diameter")
      record_diameter(tab, "5.9")
    }
    :removal => tab.click("Remove 7.82 mm across")
    :reload => tab.reload()
  }
}

test "leaving the example drops only what came with it, and asks before it clears anything else" {
  (first, second) = (each(Meddling.all), each(Meddling.all))
  done: List<Meddling> = if first == second { [first] } else { [first, second] }
  tab = open_tab("/")
  tab.click("See an example")
  for meddling in done { meddle(tab, meddling) }

  at_hand = tab.texts(css("#at-hand"))
  tab.click("Identify your own bolt")
  expect tab.is_visible("Clear the readings") == done.has(:reading)
  if done.has(:reading) { tab.click("Clear the readings") }

  is_own_bench = done.any(meddling => meddling is :tool | :gauge | :nut)
  expect tab.texts(css("#at-hand")) == if is_own_bench { at_hand } else { [] }
  expect tab.is_focused(css(if is_own_bench { "#question" } else { "#bench-heading" }))
  expect tab.count(css("#readings li")) == 0 and not tab.is_visible("Identify your own bolt")
}
