# Name That Screw Thread

A workbench key for an unmarked bolt. Tick the tools and the known nuts that you have, and answer
what the page asks: a diameter, a count of ridges, a gauge's leaf or a trial with a nut. A chart
closes in on the threads that are left. You get the size to buy and the lookalikes to avoid, with a
cutaway in which each wrong nut can be turned until it binds. If your tools can't settle it, the
page says what to borrow. "See an example" shows a finished case.

It knows 85 metric and Unified threads from 1.5 to 30 mm, and 36 British ones (BSW, BSF and BA) if
you ask for them. It has no server, and keeps your readings in the browser. It's written in Stet,
whose pages are experimental.

    stet run --watch                   # serves it on this computer
    stet prove --thorough              # proves the claims
    stet test --thorough --scripts     # runs the tests, some of them in Chromium
    stet release                       # writes the site to site/dist

## The rules

1. **A thread stays in the running while it fits every reading, within that tool's error.**

   | Tool | In millimeters | In inches |
   |-|-|-|
   | Ruler | ± 0.5 | ± 1/32 |
   | Calipers | ± 0.05 | ± 0.002 |
   | Micrometer | ± 0.01 | ± 0.0005 |

   Along the ridges, calipers are good to ± 0.2 mm, and a gauge to ± 2.5%. A bolt may be under its
   size by 0.08 mm and 13% of its pitch when it's crisp, by 10% more of its pitch when it's used,
   and by 25% more when it's rusty or worn. It's never over its size, and wear leaves its pitch alone.
2. **Inch and metric sizes are compared with the exact conversion.** Lengths are whole numbers of
   ten-millionths of a millimeter, and pitches are ratios of whole numbers.
3. **A nut that binds is never taken as a match,** after any number of turns, whatever else was
   measured. So a right nut that's stopped by a burr rules out the right size, until that reading
   is removed.

The brief left these open:
- A size is "the size to buy" only with a diameter and a pitch, or a snug nut. Before that it's "likely".
- A nut that spins on keeps every thread that it could spin onto, so an M5 nut keeps #10-32 too.
- A count of ridges is taken as exact, but the result warns if one more or fewer would let in another size.
- British threads are off at first, since these tools can't tell most Whitworth sizes from UNC. The
  result still says when one would fit.

## What's proved

These are proved of the functions in site/src/rules, for every call that returns.
- The threads in the running are just those that fit every reading. A size is named exactly when
  it's the only one, and there's no match exactly when none fits.
- A diameter fits just when a bolt within the wear allowance could have given it, within the tool's
  error. A count of ridges fits just when its distance is within the error of the true one. That
  proof covers true distances that are a whole number of our units, which leaves out one such as
  5/13 in. Both take the errors and allowances from the code, so the figures above are only tested.
- A fraction of an inch converts at exactly 25.4 mm. It's refused only if it's out of range or
  would need rounding. Reading the typed text is only tested.
- No thread of the same diameter and pitch as a nut that bound is ever in the running, or named. A
  nut that goes on, snug or loose, never rules out its own size.
- The threads that are picked as lookalikes never include the bolt's own, and include every one
  whose nut or bolt the model says could feel snug. Sorting and showing them is only tested.

## What's only tested

- The gauge's error, and a sample of the catalog's sizes.
- How soon a nut binds, against sums done by hand and a slow model of the same geometry.
- The choice of question: for several benches, and every metric and Unified bolt, the key asks only
  for what's at hand, ends, and keeps the true thread.
- All that the page shows, draws and saves, including two tabs at once and a phone's screen.

## What's neither

The sizes and tolerances were written down without the standards at hand, and the model hasn't been
checked against real nuts. It uses straight-line approximations of the ordinary classes of fit, and
treats every ridge as a 60° one, so turns and grip are estimates, and rougher for British threads.
Pipe, bicycle, left-hand and extra-fine inch threads aren't listed, and one of those may be taken
for a listed thread of about its size.

## The code

In site/src, rules/ has the rules and their claims, drawings/ lays out the chart and the cutaway,
job.stet holds the state, and views/ has the cards.

The page uses Stet's look, data_table, MultiSelect, tabs, toasts, dialog and icons. Stet has no part
for charts, so that's plain SVG, which frames itself and needs no panning or zooming by hand.
