# Name That Screw Thread

An unmarked bolt comes out of an old machine, and you need another. This page is a key that works
out its thread with whatever tools and known nuts you have. It asks for a diameter, a count of
ridges, a gauge's leaf or a trial with a nut, while a chart closes in on the threads that are left.
You get the size to buy and the lookalikes to avoid, with a cutaway in which each wrong nut can be
turned until it binds. Keep each bolt of a machine under a name, and they add up to a shopping list
that you can copy.

It has no server, and keeps your readings and your list in the browser. Read "Limits" before you
rely on an answer.

## Running it

The page is written in Stet, whose pages are experimental. You need `stet`, and node 22.15 or later.
Run these from the top of the project.

    stet run --watch                   # serves the page at http://127.0.0.1:8080
    stet prove --thorough              # proves the claims
    stet test --thorough --scripts     # runs the tests, some of them in Chromium
    stet release                       # writes the site to site/dist

The tests can take a quarter of an hour. To run one file's, name it, as in
`stet test site/src/views/list_card.tests`.

## From a bolt to the shopping list

Suppose that you have a ruler and calipers, and need two of a bolt that looks like an M8.

1. Tick "Ruler" and "Calipers", and press "Start measuring".
2. The page asks how thick the bolt is, by calipers. Type 7.82, and press "Record".
3. It asks you to count the ridges along the ruler, calling the first one 0. Type 17 for the ridges
   and 24 for the distance, and press "Record".
4. The size to buy is 5/16-18 UNC, with a warning that it could be 5/16-18 BSW if it's British.
   M8 × 1.25 heads the lookalikes to avoid.
5. Under "Head and length", pick "Hex", type 35, and press "Record the length".
6. Type the name Axle and the quantity 2, and press "Keep this bolt".
7. Press "Copy the list", which gives you this text.

       Shopping list

       To order
       2 of 5/16-18 UNC × 1 1/2 in, hex head
         Axle (2)
           Cut it to 35 mm.
           The bolt could instead be one of these.
           - If it’s British: 5/16-18 BSW

"Start the next bolt" then goes on to another, and "Reopen" brings a kept one back into your hand.
If your tools can't settle a bolt, the page says what to borrow, and you can choose between the last
two or three threads yourself. On an empty bench, "See an example" shows a finished case.

## Limits

These can lead to a wrong answer, or to a tie.

- **The sizes and the nut model haven't been checked** against the standards or real nuts. Both are
  from memory (see "What's neither").
- **No other sizes are listed.** That leaves out pipe and left-hand threads, and every Cycle, UNS,
  UNEF or odd metric size but the fourteen rare ones. One of those may be taken for a listed thread
  of about its size.
- **A nut that binds rules out its diameter and pitch at any angle.** So an M6 nut that binds rules
  out 0 BA, though a real one might bind on those 47.5° ridges.
- **Readings can't tell a burr from a wrong nut.** So the advice to clean the ridges and try a nut
  again also shows when the nut really is the wrong one.
- **Nuts under 65% of their diameter in height aren't allowed for.** One can go on where the model
  says it must bind, which loses the true thread. A full #3-48 on 7 BA or 8 BA probably does.
- **"Snug" errs toward keeping a thread.** In a few pairs, such as M3.5 on a used #6-40, it keeps
  one that only a loose nut would go onto, since the mismatch takes up the play.
- **A miscount is warned of only at the chosen settings,** for wear and the two boxes.
- **Shops don't stock every length in every size.** The page has one series of lengths for all
  metric threads, and one for all the others.

These can leave you stuck, or lose some of your work.

- **A tie on a short count has no buttons to choose.** A longer count brings them, but the page
  doesn't say so.
- **Passing through Countersunk with the arrow keys clears the length,** as on the way from Pan to
  Other. There's no Undo for that.
- **Saved work that's damaged opens as an empty page, with no notice.**
- **A length counts only once it's recorded.** One that's only typed is dropped without a word when
  you put the bolt down.
- **"Clear the readings" acts on whichever bolt is in hand when it's pressed,** even if another tab
  has moved on since the page asked.
- **If two tabs save within a few milliseconds, one may lose its change,** since a browser has no
  lock.

## The rules

### Threads

- The page knows 85 common metric and Unified threads, from 1.5 to 30 mm. It also has 37 British
  ones (BSW, BSF and BA) and 14 rare ones, with a box to tick for each kind. Both boxes are off at
  first, the British one because these tools can't tell most Whitworth sizes from UNC.
- A British or rare thread is considered if its box is ticked, its own nut has gone on, or you chose
  it. Otherwise the result still warns when the bolt could be one.
- The rare sizes are M3 × 0.6, M4 × 0.75, M5 × 0.9, M7 × 0.75, M9 × 1.25, M9 × 1, M11 × 1.5,
  M11 × 1.25, 1/4-24 UNS, 1-14 UNS, 1/4-32 UNEF, 5/16-26 Cycle, 3/8-26 Cycle and 9/16-20 Cycle, all
  with 60° ridges.
- **Inch and metric sizes are compared with the exact conversion.** Lengths are whole numbers of
  ten-millionths of a millimeter, and pitches are ratios of whole numbers.

### Nuts on the bench

- **No nut goes on your bench unless you named it or picked it.** Enter straight after typing adds a
  nut only if you began with its diameter, with or without the M or #, and every number that you
  typed is complete in its name. So 1 is not 1.5, and Enter adds nothing for "UNC" or "M1.5", or for
  "1/8 UNC", which isn't 1 1/8. If the nut is already on the bench, it adds no other.
- Half-typed sizes are still suggested, to pick by a click or the arrow keys. A suggestion that
  Enter wouldn't add isn't highlighted, though a screen reader is still told that the first one is
  active.
- ⅛, ¼, ⅜, ½, ⅝, ¾ and ⅞ are read as fractions. Any other fraction sign finds no nut, and nor does a
  fraction slash or a numeral other than 0 to 9.

### Readings

- **A thread stays in the running while it fits every reading, within that tool's error.** Along the
  ridges, calipers are good to ± 0.2 mm, and a gauge to ± 2.5%. The other errors are these.

  | Tool | In millimeters | In inches |
  |-|-|-|
  | Ruler | ± 0.5 | ± 1/32 |
  | Calipers | ± 0.05 | ± 0.002 |
  | Micrometer | ± 0.01 | ± 0.0005 |

- A bolt may be under its size by 0.08 mm and 13% of its pitch when it's crisp, by 10% more of its
  pitch when it's used, and by 25% more when it's rusty or worn. It's never over its size, and wear
  leaves its pitch alone. It's taken to be used until you say otherwise.
- A count of ridges is taken as exact. Every length on the page is from 1 mm to a meter.
- An answer about the thread that isn't recorded yet lasts until you reload, change tools or pick
  another way to measure.
- **A double click or double tap never removes more than one reading,** the one that it began on.

### Trying a nut

- A nut that spins on keeps every thread that it could spin onto, so an M5 nut keeps #10-32 too.
- **A nut that binds is never taken as a match,** after any number of turns, whatever else was
  measured. A nut that won't start counts as one that binds. So a right nut that's stopped by a burr
  rules out the right size, until that reading is removed.
- **You're never told what to buy without the advice to retry a stopped nut whose size fits every
  other reading.** A second stop of that nut, or of another of its size, isn't an "other reading",
  since the same burr would cause it. Whenever there's a result, even a tie or no match, the page
  says to clean the ridges and try that nut again. It says so under the nut's reading and with the
  result, and on the list if the bolt is under "To order".

### The result and its warnings

- A size is "the size to buy" only with a diameter and a pitch, or a snug nut. Before that it's
  "likely".
- A count gives that pitch only if its error is at most a tenth of its distance, which takes 5 mm or
  5/16 in by ruler, and 2 mm by calipers. A shorter one still rules threads out. Where it leaves a
  size likely, the result says how far to count, and the key asks for the gauge or that size's nut
  if you have one.
- The result warns of the threads that would come into the running on each of six conditions: that
  the bolt is rusty or worn, that it's British, that it's British and worn, that it's rare, that
  it's rare and worn, and that a count is out by one ridge.
- The warnings come with the result, so there are none while the key is still narrowing down several
  threads. They're in one box. Each gives a condition and the threads that the bolt could then be,
  naming up to six and counting the rest. The page never says that a thread "would fit", which reads
  as advice to buy it.

### Choosing between tied threads

- **The page never chooses for you, and one bolt's choice never changes another bolt.** When "Too
  close to call" names two or three threads, and your readings would confirm a lone one, each has a
  button. While the key has a question to ask, there's no "Too close to call", and so no buttons.
- The thread that you choose is the size to buy, and the key stops asking. The choice stays with its
  bolt until you take it back, which you always can. It still counts if you untick its box, or if
  more than three threads come into the running.
- **A choice is set aside while your readings rule its thread out,** as when its nut binds, or while
  they wouldn't confirm a lone thread. The page says so, and goes by the readings alone. The choice
  counts again once they allow it. If they leave another tie meanwhile, you can choose from that,
  which replaces it.
- **Wherever your choice is ordered over another thread, it's marked as your choice.** The result,
  the list and its copied text name all the others that are in the running. Those aren't among the
  lookalikes to avoid, since the bolt may still be one of them. A choice that's the only thread left
  isn't marked.

### Head and length

- A length is measured by ruler or calipers, under the head, or overall if that's countersunk. So
  changing to or from countersunk clears it. A length that's given before a head is taken under the
  head. Neither head nor length rules a thread in or out, or counts as a reading.
- **You're never told to fit, uncut, a stock length that doesn't match yours.** A stock length
  matches if it differs from your length by at most the tool's error in the table above, plus
  0.5 mm, plus 2% of that stock length. The page orders the nearest match, or the shorter of two
  equally near. If none matches, it orders the next longer, to be cut to your length. If there's no
  longer one, it orders your own, as a special length.

  | Threads | Stock lengths |
  |-|-|
  | Metric, rare or not | 3, 4, 5 and 6 mm, then every 2 to 20, every 5 to 80, and every 10 to 200 |
  | All others, and BA | Every 1/16 in from 1/8 to 1/2, every 1/8 to 1, every 1/4 to 4, and every 1/2 to 8 |

- A special length or a cut keeps your unit and your exact number, spelled as the page spells any
  reading, so 8.5 in is "8 1/2 in".

### The shopping list

- **Every kept bolt is on the list once, and is ordered only in the size to buy that its own
  readings give now,** or that you chose from those that they leave. Each has its own readings,
  wear, tick boxes, choice, head and length.
- Any bolt with a reading can be kept, but for the example, and the list holds 50. A kept bolt whose
  last reading is removed stays on the list, as not ready.
- A kept bolt has a quantity from 1 to 99, and a name of 1 to 40 characters, which are Unicode's
  code points. A name loses the spaces at its ends. A new name or quantity counts once it's saved,
  so that typing 100 doesn't order 10 on the way.
- "To order" has the bolts with a size to buy, a head and a length. Those with the same thread,
  length to order and head share a line, but "other" heads never do. 254 mm and 10 in are one
  length. Under each bolt's name come the mark of its choice, its cut, its advice and its warnings,
  on the screen and in the copied text.
- "Not ready" has the rest. Each is given all that it lacks, whatever is on the bench, and no advice
  or warnings. A tie that you could choose from lacks "more readings or a choice".
- Both parts go in the order that the bolts were first kept.
- If you remove the bolt that's in hand, it stays in hand, and is no longer kept. Undo puts a bolt
  back in its old place, unless the list has filled up meanwhile.

### Putting a bolt down

- "Start the next bolt", "New bolt", "See an example" and reopening another bolt each put down the
  bolt in hand. If it's kept, they first save the name and quantity that you've typed in that tab.
  If either isn't valid, the bolt stays in hand, nothing changes, and the page says why. Reopening
  the bolt that's already in hand neither saves nor refuses.
- None of them keeps a bolt that isn't kept yet. The page asks first only if readings that aren't
  kept would be lost, so a head or a length alone is cleared without asking.
- A new bolt starts with the last one's tick boxes, and with no choice.
- The example's bench goes when you leave the example, unless you've changed it.

### Saving

- The bench and the list are saved as one value, and each change is made to its newest copy. Every
  tab has the same bolt in hand.
- What a version from before the list saved is taken over once. After that the two keep their data
  apart, so an old tab or a rollback doesn't show the list, and can't wipe it.
- A version that has the list but no choices shares the list, and drops its choices when it saves.
  Those bolts are then tied again.

### The screen

- Every line of a reading shows whole, on screens from 320 to 1280 pixels wide.
- No label on the chart is cut off, or under 11 pixels on a phone. A tap or a click names the
  nearest dot, and any that lie on top of it. The keyboard can't pick a dot.

## What's proved

The proofs are about the calculations in site/src/rules, whenever those give an answer. Reading what
you type and click, passing it to them, and showing and saving the answers are only tested. No proof
says that the listed sizes are right, or that yours is among them.

**The result**
- Every common thread is considered. A British or rare one is considered just when its box is
  ticked, its own nut has gone on, or you chose it.
- Of those, the threads in the running are just the ones that fit every reading. Unless you chose
  it, a size is named exactly when it's the only one. There's no match exactly when none fits.
- A size that's named is "the size to buy" exactly when there's a snug nut, or a diameter and either
  a leaf or a count of at least the distances above. Otherwise it's "likely".
- Adding a short count to any readings never turns a likely size into the size to buy.

**Warnings**
- A listed thread that fits the readings at any wear is in the running or in a warning, whichever
  wear you picked and whichever boxes are ticked.
- A thread in the running is never also in a warning.
- Each warning has just the threads that would be in the running on its condition: that the bolt is
  rusty, that it's British or rare, that it's both, or that a count is out by one. The last looks
  only at the wear and the boxes that you picked.
- When nothing matches, the hint under a reading has just the threads that fit all the others, apart
  from the size of a nut that bound.
- It's only tested that the warnings come in their order, and are worked out from the whole catalog
  and from your bolt's own boxes and choice.

**A choice**
- A choice counts just while its thread is in the running and the readings would confirm a lone one.
  It's then the size to buy, and otherwise the readings alone decide.
- A size that you didn't choose is named only if no other is in the running. Chosen or not, a size
  that's named fits every reading.
- You may choose just when two or three threads are in the running, the readings would confirm one,
  and no choice already counts. That's also when a bolt lacks "more readings or a choice". The page
  holds the buttons back until the key has nothing more to ask.
- Choosing one of those threads makes it the size to buy, and changes nothing else on the bolt.
  Choosing any other does nothing. A first choice leaves the running and the warnings as they were.
- The threads for "Your choice over" are just the others that are in the running. There are none
  unless the size to buy is your choice.
- It's only tested that nothing but the buttons makes or drops a choice, that a new bolt has none,
  and that the key stops asking.

**Measurements,** with the figures under "Readings"
- A diameter fits just when a bolt within the wear allowance could have given it, within the tool's
  error.
- A count of ridges fits just when its distance is within the error of the true one.
- A leaf fits just when the thread's pitch is within 2.5% of the leaf's.
- A fraction of an inch converts at exactly 25.4 mm. It's refused only if it's out of range or
  would need rounding.

**Nuts**
- No thread of the same diameter and pitch as a nut that bound, or wouldn't start, is ever in the
  running, named as the result, given to a warning, or picked as a nut to go and get.
- A nut that goes on, snug or loose, never rules out its own size, and that size is considered even
  if it's British or rare and its box is off.
- The nuts to retry are just those that stopped, and whose size fits every reading but the stops of
  that size. That the advice is shown for them is only tested.

The next two are proved of the page's model of a nut. Its sum for how far a nut goes is only tested,
and a real nut may do otherwise, as when a UNC nut binds on a Whitworth bolt (see "Limits").
- A trial never rules out the true thread, whichever nut is tried, if you count its turns to within
  one and a half. The nut may be as tight or as slack as the tolerances and the wear that you picked
  allow, and from 65% to 100% of its diameter in height.
- A snug nut keeps a thread only if the slackest, thinnest nut would run onto it. So does a loose
  one, unless the bolt could pass through its hole. A nut that stops keeps a thread only if the
  tightest, tallest nut would have stopped by then, to within one and a half turns.

**Lookalikes and questions**
- The lookalikes never include the bolt's own thread. They include every other within 8% of its
  diameter, and every one whose nut or bolt, in the model, could feel snug or go right on with a
  fifth of its grip. But the page first leaves out the threads that are in the running, and the
  British and rare ones that aren't considered. Their order, and what each is said to do, are only
  tested.
- The key never asks for a tool or a nut that isn't on the bench, or for a nut that's been tried.

**The bolt to order**
- The length to order is just the one that the rule under "Head and length" gives. A stock length
  that's ordered uncut always matches, and a cut is always to your reading, from a longer bolt.
  Whether a thread is stocked in millimeters or in inches is only tested.
- There's an order exactly when there's a size to buy, a head and a length, and it's for that size
  and that head. The size fits every reading of that bolt, and is never that of a nut that bound.
- Choosing a head clears the length just when it changes to or from countersunk, and changes
  nothing else.

**The list**
- No bolt is kept twice, and at most 50 are kept. If the bolt in hand is kept, the list has every
  change that's been recorded on it.
- Choosing for a bolt, or changing, keeping, removing or restoring it, leaves every other kept bolt
  as it was. Starting or reopening one leaves them all.
- Saving a name and quantity as a bolt is put down changes just those two, on just that bolt, and
  never keeps one. That the buttons save what was typed, or refuse, is only tested.
- Undo puts a bolt back as it was when you removed it, or as it is now if it's still in hand. It
  does nothing if the list is full, or the bolt has been kept again.
- A bolt that isn't kept yet is refused just when it has no reading or the list is full. A refusal
  changes nothing.
- Every kept bolt is on the list exactly once. It's under "Not ready" just when it has no order.
  Otherwise its line has the thread, length and head of its own order.
- No two lines could have been one, and an "other" head has a line to itself.
- The order of the lines, their added quantities, the notes under each bolt, and what else a bolt
  lacks are only tested.

## What's only tested

Besides what's named above, the tests cover these.

- Every thread in the catalog is checked against a second table, or for BA against its formula.
- How far a nut goes is checked against sums done by hand, and a second model of the same geometry.
  That tries every listed nut on every listed bolt, at 65 clearances, three heights and each kind of
  wear.
- For several benches and every common bolt, the key's questions come to an end, and keep the true
  thread. Of the nuts on a bench, it asks for one that tells the most threads apart.
- The usual spellings of each size name that nut. Enter adds no other, for any listed diameter with
  any pitch, cut short anywhere.
- Each form records the tool, unit and number that it was given. The page agrees with a plain list
  of readings through generated runs of adding, removing, choosing and reloading.
- The shopping list agrees with a plain list of bolts through generated runs of keeping, changing,
  typing, choosing, reopening, removing, undoing, reloading and changing tabs. The copied text is
  read back, and so is the message when a stand-in for the clipboard refuses it.
- What older versions of the page saved still loads.
- What the page shows, draws and saves is read back, with two tabs at once and on a phone's screen
  too. The chart's labels and the lines of text are measured in Chromium, with one font, on screens
  from 320 to 1280 pixels wide. Double clicks and taps are tried there too.

The limits on a length (a meter), a count (200), turns (20), a name (40) and a quantity (99) are
types, which are checked at run time as they're typed or loaded.

## What's neither

The sizes and tolerances were written down without the standards at hand, and so was the tests'
second table, which catches a slip but not a mistake that both share. The model hasn't been checked
against real nuts. It uses straight-line approximations of the ordinary classes of fit, and treats
every ridge as a 60° one, so turns and grip are estimates, and rougher for British threads. It errs
toward keeping a thread: if some nuts bind on it and some go on, a late bind or a snug fit may keep
it though no one nut would feel just so.

## The code

It's all in site/src.

| Where | What it has |
|-|-|
| rules/ | The calculations and their claims, with no state and no views |
| job.stet | The page's state, and every change to it |
| workshop.stet, old_save.stet | What's saved, and the older form that's still read |
| example.stet | The example's bench and bolt |
| wording.stet | The words for the rules' values, and the copied list |
| drawings/ | The layout of the chart and the cutaway |
| app.stet, views/ | The page, its cards and the parts that they share |

A module's tests are beside it, and the steps that page tests share are in steps.tests. The tests of
the whole page are app.tests, layout.tests and saved_data.tests, and two plain models,
readings_model.tests and list_model.tests. The models and the spec functions repeat the code on
purpose, so that one slip can't change both. Don't merge them with it.

The page uses Stet's look, data_table, MultiSelect, tabs, toasts, dialog and icons. Stet has no part
for charts, so that's plain SVG, which frames itself and needs no panning or zooming by hand. It
leaves out tooltips, which need a resting pointer or the focus on the dot itself, and a finger is
wider than a dot. The shopping list leaves out data_table, since it has no columns and mustn't be
sorted: it's lines with bolts and their warnings under them.