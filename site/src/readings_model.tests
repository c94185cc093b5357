// The page against a plain list of readings. The proofs stop at the rules, and this checks that the
// page hands them every reading, and shows what they answer.
import test_tabs { BrowserTab, css }
import ./rules/catalog
import ./rules/nut { Outcome }
import ./rules/reading { Reading }
import ./rules/samples { across, measure, names, size }
import ./rules/thread { Thread, Wear }
import ./steps {
  advice, advice_for, advised_readings, british_box, mark, open_form, open_with, options, rare_box,
  readings, record_diameter, record_ridges, running, take_back_button, try_nut, verdict, warnings,
}
import ./wording { reading_text }

with test_tabs

// All of them are about an 8 mm bolt, so that readings often agree, repeat and conflict.
table Nut   | size_name: Str {
  metric    | "M8 × 1.25"
  whitworth | "5/16-18 BSW"
  cycle     | "5/16-26 Cycle"
}

table Feel   | label: Str           | turns: Str | outcome: Outcome {
  wont_start | "Won’t start"        | ""         | :wont_start
  binds      | "Starts, then binds" | "2"        | :binds(2)
  snug       | "Spins on, snug"     | ""         | :snug
}

type Step =
  | diameter(is_thin: Bool)
  | count(is_metric: Bool)
  | trial(Nut, Feel)
  | remove(position: u8)
  | wear(Wear)
  | british
  | rare
  | choose(position: u8)
  | take_back
  | reload
  | new_bolt

type Steps = List<Step> where it.size <= 12

data Model {
  readings: List<Reading> = [],
  wear: Wear = :used,
  with_british: Bool = false,
  with_rare: Bool = false,
  choice: Thread? = none,
}

fn Model.add(edit self, reading: Reading) {
  if not @readings.has(reading) { @readings.push(reading) }
}

fn Model.follow(edit self, tab: BrowserTab, step: Step) {
  match step {
    :diameter(is_thin) => {
      typed = if is_thin { "7.45" } else { "7.85" }
      open_form(tab, "Diameter")
      record_diameter(tab, typed)
      @add(across(:calipers, typed))
    }
    :count(is_metric) => {
      count = if is_metric { 16 } else { 14 }
      open_form(tab, "Ridges")
      record_ridges(tab, "{count}", "19.9")
      @add(:ridges(:calipers, count, measure("19.9")))
    }
    :trial(nut, feel) => {
      try_nut(tab, nut.size_name, feel.label, turns: feel.turns)
      @add(:trial(size(nut.size_name), feel.outcome))
    }
    :remove(position) => if not @readings.is_empty() {
      tab.click("Remove {reading_text(@readings.remove(position % @readings.size))}")
    }
    :wear(wear) => {
      tab.click(wear.label)
      @wear = wear
    }
    :british => {
      tab.click(british_box)
      @with_british = not @with_british
    }
    :rare => {
      tab.click(rare_box)
      @with_rare = not @with_rare
    }
    :choose(position) => if not options(tab).is_empty() {
      left = @left()
      chosen = left[position % left.size]
      tab.click("Choose {chosen.name}")
      @choice = chosen
    }
    :take_back => if @choice.take() is not none { tab.click(take_back_button) }
    :reload => tab.reload()
    :new_bolt => if not @readings.is_empty() or @choice is not none {
      tab.click("New bolt")
      if not @readings.is_empty() { tab.click("Clear the readings") }
      self = Model { with_british: @with_british, with_rare: @with_rare }
    }
  }
}

fn Model.listed(self) -> List<Thread> {
  catalog.all.filter(thread => {
    is_ticked = if thread.family.is_rare {
      @with_rare
    } else {
      @with_british or not thread.family.is_british
    }

    is_ticked or @readings.has(:trial(thread, :snug)) or @choice == thread
  })
}

fn Model.left(self) -> List<Thread> { @listed().filter(thread => @fits(thread, @wear)) }

// Every count here is a long one.
fn Model.would_confirm(self) -> Bool {
  @readings.any(it => it is :trial(_, :snug))
    or (@readings.any(it => it is :diameter(_, _)) and @readings.any(it => it is :ridges(_, _, _)))
}

fn Model.compare(self, tab: BrowserTab) {
  (listed, left) = (@listed(), @left())
  chosen = left.first_where(thread => @choice == thread and @would_confirm())
  expect readings(tab) == @readings.map(reading_text)
  expect tab.attribute(@wear.label, "aria-pressed") == "true"
  expect tab.texts(css("#running h2")) == ["{left.size} of {listed.size} threads in the running"]
  if not @readings.is_empty() and left.size <= 10 { expect running(tab) == names(left) }
  if left is [only] { expect tab.texts(css("#verdict h2")) == [only.name] }
  expect tab.count(css("#verdict .size"))
    == if left.size == 1 or chosen is not none { 1 } else { 0 }
  @compare_choice(tab, left, chosen)
  @compare_advice(tab)

  // But for that advice, nothing in the result, its errand or any warning names the size of a nut
  // that stopped.
  shown = tab.texts(css("#verdict > :not(.retry), #readings .danger")).join(" ")
  for reading in @readings {
    :trial(nut, :binds(_) | :wont_start) = reading else continue
    expect not shown.contains(nut.name.replace(" BSW", ""))
  }

  // To someone with a bolt in hand, "would fit" means that it's safe to buy.
  expect not tab.screen().contains("would fit")
  if tab.count(css("#verdict")) == 1 {
    lines = @warnings(listed)
    expect warnings(tab) == lines and tab.count(css("#verdict .alert")) == min(lines.size, 1)
  }
}

fn Model.compare_choice(self, tab: BrowserTab, left: [Thread], chosen: Thread?) {
  expect tab.is_visible(take_back_button) == (@choice is not none)
  expect tab.is_visible(css("#set-aside")) == (@choice != chosen)
  if chosen is some(thread) {
    expect verdict(tab) == ["The size to buy", thread.name] and options(tab) == []
    over = listing(names(left.filter(it => it != thread)), "and")
    expect mark(tab).first() == over.map(others => "Your choice over {others}")
  } else {
    is_offered = tab.count(css("#verdict")) == 1 and left.size is 2 | 3 and @would_confirm()
    expect options(tab) == if is_offered { left.map(it => "Choose {it.name}") } else { [] }
    expect mark(tab) == []
  }
}

// No two of the nuts here are of one size.
fn Model.compare_advice(self, tab: BrowserTab) {
  var trials = List<Text>(), lines = List<Text>()
  for reading in @readings {
    :trial(nut, :binds(_) | :wont_start) = reading else continue
    others = @readings.filter(it => {
      not (it is :trial(tried, :binds(_) | :wont_start) and tried == nut)
    })

    if tab.count(css("#verdict")) == 1 and others.all(it => it.fits(nut, @wear)) {
      trials.push(reading_text(reading))
      if not lines.has(advice_for(nut.name)) { lines.push(advice_for(nut.name)) }
    }
  }

  expect advised_readings(tab) == trials and advice(tab) == lines
}

fn listing(take items: List<Text>, word: Str) -> Text? {
  last = try items.pop()
  if items.is_empty() { last } else { "{items.join(", ")} {word} {last}" }
}

fn Model.fits(self, thread: Thread, wear: Wear) -> Bool {
  @readings.all(reading => reading.fits(thread, wear))
}

fn Model.fits_if_miscounted(self, thread: Thread) -> Bool {
  @readings.all(reading => {
    :ridges(tool, count, span) = reading else return reading.fits(thread, @wear)
    [-1, 0, 1].any(slip => Reading.ridges(tool, count + slip, span).fits(thread, @wear))
  })
}

fn Model.warnings(self, listed: [Thread]) -> List<Text> {
  out = listed.filter(thread => not @fits(thread, @wear))
  british = catalog.all.filter(thread => thread.family.is_british and not listed.has(thread))
  rare = catalog.all.filter(thread => thread.family.is_rare and not listed.has(thread))
  conditions = [
    ("it’s rusty or worn", out.filter(it => @fits(it, :rough))),
    ("it’s British", british.filter(it => @fits(it, @wear))),
    (
      "it’s both British and rusty or worn",
      british.filter(it => @fits(it, :rough) and not @fits(it, @wear)),
    ),
    ("it’s rare", rare.filter(it => @fits(it, @wear))),
    (
      "it’s both rare and rusty or worn",
      rare.filter(it => @fits(it, :rough) and not @fits(it, @wear)),
    ),
    ("the count is out by one ridge", out.filter(it => @fits_if_miscounted(it))),
  ]

  conditions.filter_map(((condition, threads)) => {
    var items = names(threads)
    if items.size > 6 { items = items[..6] + ["{items.size - 6} more"] }
    "If {condition}: {try listing(items, "or")}"
  })
}

fn play(steps: [Step]) {
  tab = open_with(["Calipers"], nuts: Nut.all.map(nut => nut.size_name))
  var model = Model {}
  for step in steps {
    model.follow(tab, step)
    model.compare(tab)
  }
}

test "the page agrees with a plain list of readings" (steps: Steps) {
  set_time_limit(120s)
  play(steps)
}

test "trials are removed one at a time, and a new bolt starts with the usual wear" {
  play([
    :wear(:rough),
    :diameter(true),
    :count(true),
    :trial(:metric, :binds),
    :trial(:whitworth, :wont_start),
    :trial(:metric, :snug),
    :remove(4),
    :reload,
    :remove(3),
    :new_bolt,
  ])
}

test "a size that its own nut brought in leaves the warnings, and stays out once that nut stops" {
  nut = each(Nut.whitworth, :cycle)
  play([:trial(nut, :snug), :diameter(false), :count(false), :remove(2), :trial(nut, :wont_start)])
}

test "a choice outlasts the nut that brought its size in, and waits out one that stops" {
  play([
    :trial(:whitworth, :snug), :choose(1), :remove(0), :diameter(false), :count(false),
    :wear(:rough), :trial(:whitworth, :binds), :reload, :remove(2), :take_back, :british,
    :choose(0), :new_bolt,
  ])
}

test "the advice for a nut comes with the result, and outlasts a second stop" {
  play([:trial(:metric, :binds), :count(true), :trial(:metric, :wont_start), :diameter(false)])
}
