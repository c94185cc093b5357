// What a person does on the page, for the page tests to share.
import test_tabs { BrowserTab, css, open_tab, role }

pub const british_box = "It could be British (BSW, BSF or BA)"
pub const rare_box = "It could be a rare size (odd metric, UNS, UNEF or Cycle)"
pub const take_back_button = "Take back my choice"

pub fn add_nut(tab: BrowserTab, name: Str) {
  tab.type("Nuts whose size you know", name)
  tab.click(role(:option, name))
}

fn start_measuring(tab: BrowserTab, tools: [Str], nuts: [Str]) {
  for tool in tools { tab.click(tool) }
  for nut in nuts { add_nut(tab, nut) }
  tab.press("escape")
  tab.click("Start measuring")
}

pub fn open_with(tools: [Str], nuts: [Str] = []) -> BrowserTab {
  tab = open_tab("/")
  start_measuring(tab, tools, nuts)
  tab
}

// Adds these to a bench that's ready. A tool that's already there is taken off.
pub fn change_bench(tab: BrowserTab, tools: [Str] = [], nuts: [Str] = []) {
  tab.click("Change tools")
  start_measuring(tab, tools, nuts)
}

pub fn open_form(tab: BrowserTab, method: Str) {
  if tab.is_visible("Take another reading") { tab.click("Take another reading") }
  tab.click(method)
}

pub fn record_diameter(tab: BrowserTab, typed: Str) {
  tab.type("Diameter across the ridges", typed)
  tab.click("Record")
}

pub fn record_ridges(tab: BrowserTab, count: Str, span: Str) {
  tab.type("Ridges counted", count)
  tab.type("Distance to the last one", span)
  tab.click("Record")
}

pub fn readings(tab: BrowserTab) -> List<Text> { tab.texts(css("#readings strong")) }

pub fn verdict(tab: BrowserTab) -> List<Text> { tab.texts(css("#verdict hgroup > *")) }

pub fn running(tab: BrowserTab) -> List<Text> { tab.texts(css("#running tbody strong")) }

pub fn warnings(tab: BrowserTab) -> List<Text> { tab.texts(css("#verdict .alert li")) }

pub fn record_trial(tab: BrowserTab, feel: Str, turns: Str = "") {
  tab.click(role(:radio, feel))
  if turns != "" { tab.type("Whole turns before it binds (1 to 20)", turns) }
  tab.click("Record")
}

// With a ruler and calipers on the bench, the key asks for a diameter by calipers and then a count
// by ruler.
pub fn measure_thread(tab: BrowserTab, diameter: Str, count: Str, span: Str) {
  record_diameter(tab, diameter)
  record_ridges(tab, count, span)
}

pub fn measure_m8(tab: BrowserTab) { measure_thread(tab, "7.85", "16", "20") }

pub fn measure_quarter_inch(tab: BrowserTab) {
  measure_thread(tab, "6.25", "20", "25.4")
  tab.click("Hex")
  record_length(tab, "1 in")
}

pub fn options(tab: BrowserTab) -> List<Text> { tab.texts(css("#options button")) }

pub fn mark(tab: BrowserTab) -> List<Text> { tab.texts(css("#verdict .mark")) }

pub fn record_length(tab: BrowserTab, typed: Str) {
  tab.type(css("#bolt-length"), typed)
  tab.click("Record the length")
}

pub fn whole_bolt(tab: BrowserTab) -> List<Text> { tab.texts(css("#order p")) }

pub fn keep(tab: BrowserTab, name: Str, quantity: Str) {
  tab.type("Name", name)
  tab.type("Quantity", quantity)
  tab.click("Keep this bolt")
}

// Keeps an M8, and starts a new bolt.
pub fn keep_m8(tab: BrowserTab, name: Str, quantity: Str, head: Str, length: Str) {
  measure_m8(tab)
  tab.click(head)
  record_length(tab, length)
  keep(tab, name, quantity)
  tab.click("New bolt")
}

// The list's headings, bolts and notes, from top to bottom, without its warnings.
pub fn listed(tab: BrowserTab) -> List<Text> { tab.texts(css("#list :is(h3, h4, .entry p)")) }

// Just the bolts on the list, each with its quantity.
pub fn listed_bolts(tab: BrowserTab) -> List<Text> { tab.texts(css("#list .entry p:first-child")) }

pub fn list_warnings(tab: BrowserTab) -> List<Text> { tab.texts(css("#list .alert li")) }

pub fn try_nut(tab: BrowserTab, nut: Str, feel: Str, turns: Str = "") {
  open_form(tab, "Nut")
  tab.type("Nut to try", nut)
  record_trial(tab, feel, turns: turns)
}

// The advice for a nut that stopped, as it's given with the result and on the list.
pub fn advice_for(nut: Str) -> Text {
  "If a burr or dirt stopped the {nut} nut, clean the ridges, remove that reading and try the nut again."
}

pub fn advice(tab: BrowserTab) -> List<Text> { tab.texts(css("#verdict .retry")) }

// The readings that have that advice under them.
pub fn advised_readings(tab: BrowserTab) -> List<Text> {
  tab.texts(css("#readings li:has(.retry) strong"))
}

// The second tap lands on the same spot of the screen, whatever has moved there.
pub fn double_tap(tab: BrowserTab, target: Str) {
  tab.hover(target)
  spot = tab.bounding_box(target)
  for _ in 0..2 {
    page = tab.bounding_box(css("html"))
    (x, y) = (spot.x + spot.width / 2.0 - page.x, spot.y + spot.height / 2.0 - page.y)
    tab.finger_down(css("html"), x, y)
    tab.finger_up()
  }
}

// Leaves this tab behind, as if it had slept while another did the work, and returns that other.
// It's in a second browser, whose save is copied over unheard.
pub fn sleep_through(tab: BrowserTab, work: fn(BrowserTab)) -> BrowserTab {
  elsewhere = open_tab("/", browser: "elsewhere")
  elsewhere.store(:local, "workshop", tab.stored(:local, "workshop"))
  work(elsewhere)
  tab.store(:local, "workshop", elsewhere.stored(:local, "workshop"), is_heard: false)
  elsewhere
}
