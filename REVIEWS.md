# Reviews

The second review's three bugs, and questions 4 and 11, have since been fixed.

## 2027-01-09, of 3494237 (choosing between tied threads)

**No bug found.**

### What was tried

All of it was on the built page, in Chromium.

- 427 random lists of 50 bolts, against a separate model in exact fractions. They had every kind of
  reading, some right at a tool's error, and choices, cuts and special lengths. The list, its copied
  text, and the result and warnings of the bolt in hand all agreed. The model's nut geometry follows
  the code's, so that says nothing about real nuts.
- Each of the 136 threads as the size to buy, with its lookalikes and every cutaway.
- Choosing, unticking, taking back and setting aside. Double clicks on Remove, and removing eight
  bolts and undoing them all.
- A frozen tab and one brought back by the Back button, after another tab had moved on. Full
  storage, which the page reports, and saved text that's cut short.
- Odd and extreme numbers, odd names across a reload, 26 spellings of nuts, and a phone's screen.

### For the owner to decide

Each of these was seen, and breaks no rule, but could hurt someone. The worst come first. "A
quarter-inch bolt" is 6.25 mm by calipers, 20 ridges in 25.4 mm, hex and 1 in, with British ticked.

1. **An unlisted size gets a firm answer, with no warning,** even with both boxes ticked. A 7/32-24
   BSW (5.45 mm by calipers, 20 ridges in 21 mm) gives #12-24 UNC as the size to buy. A 1/8 BSP plug
   (9.65 mm, 8 in 7.5 mm) gives M10 × 1. A 9 BA (1.88 mm, 20 in 7.8 mm) offers a choice of #1-64 UNC
   or M2 × 0.4. README.md gives this as a limit, but the page mentions other sizes only when nothing
   matches, and the British box reads as if it covered all of BSW and BA.
2. **Settling a tie with a nut can cancel the choice.** Choose BSW for a quarter-inch bolt, and
   record that a 1/4-20 UNC nut binds after 4 turns. There's no match, the choice is set aside, and
   the bolt goes to "Not ready". An M6 nut does the same to 0 BA. That a nut rules out every angle
   is an accepted limit, but the ticket has a choice outlast "whatever I change", and this is a
   natural way to come to one.
3. **Undo can bring back a choice that was taken back.** Keep a quarter-inch bolt with BSW chosen,
   and remove it from the list. While Undo shows, take the choice back, choose UNC, press "New bolt"
   and "Clear the readings", and then Undo. The list orders BSW, as "Your choice". The bolt returns
   as it was removed, though Undo keeps such changes if it's still in hand.
4. **A new quantity is dropped without a word.** On a kept bolt, change 2 to 8 and press "Start the
   next bolt", which is beside "Save name and quantity". The list still orders 2.
5. **A tie with a short count is a dead end.** With British ticked, 6.25 mm by calipers and 3 ridges
   in 3.8 mm, the page says "Go by where the machine was made" and "There's nothing more to ask",
   but has no buttons. Nothing says that a longer count would bring them, and a 1/4-20 UNC nut on
   the bench isn't asked for.
6. **The threads that a choice was made over aren't shown as lookalikes.** In the ticket's case 3,
   M5 × 0.8 is chosen, and nothing shows what #10-32 UNF, its nearest match, would do. British and
   rare threads are left out too while their box is off, so M6 × 1 lists neither 0 BA nor 1/4-26
   BSF, though its warnings name them.
7. **A length can be lost on the way to another head.** With the arrow keys, going from Pan to Other
   passes Countersunk, which clears the length. There's no Undo for that.
8. **Saved work can go with no notice.** If the saved text is cut short, the page opens empty and
   says nothing, though the text is kept under "workshop.unread". The version before choices
   (beb5d9b) drops every choice at its first save, and those bolts are then tied again.
9. **Taking back a choice doesn't always bring back the tie.** Choose BSW for a quarter-inch bolt,
   untick British, and take the choice back. The list orders UNC, with its usual warning of BSW.
10. **The list can ask for "a choice" that isn't offered.** Keep case 3's bolt unchosen, and add
    calipers to the bench. It lacks "more readings or a choice", but has no buttons while the key
    asks for a diameter.

The other limits in README.md were accepted in an earlier ticket, and aren't raised again.

## 2027-01-09, of 84110bb (a second look, where the first didn't go)

**Three bugs found.** Each was seen on the built page, in Chromium.

### Bugs, worst first

1. **A burr on the right bolt gives the wrong size to buy, and the promised advice is missing.**
   - Input: the bench has a ruler, calipers and a #10-32 UNF nut, and the bolt is a used #10-32 with
     a burr. Record 4.75 mm by calipers, and 15 ridges in 12 mm by ruler. The page asks for the nut.
     Record that it binds after 3 turns.
   - Right answer: #10-32 UNF is ruled out, and the page says to clean the ridges and try the nut
     again. README.md's rule 3 promises that whenever "a right nut that's stopped by a burr rules
     out the right size". Here its size fits every other reading.
   - What it did: M5 × 0.8 is the size to buy, with no warning, and #10-32 UNF heads "Don't buy".
     Nothing on the page mentions a burr, cleaning or trying again. It's the same with an M8 × 1 nut
     that binds after 3 turns, 8 mm by ruler and 8 ridges in 8.2 mm, which gives 5/16-24 UNF. The
     advice did appear where there was no match, and so nothing wrong to buy.
2. **A double click on a reading's × removes the next reading too.**
   - Input: take bug 1's readings, with a second diameter of 4.76 mm just before the nut's trial.
     Give it a hex head and 25 mm, and keep it. Double-click the × beside "4.76 mm across".
   - Right answer: only that reading goes, and the list still orders the bolt. A double click on a
     kept bolt's × removes just the one, and nobody asked to remove the trial.
   - What it did: "#10-32 UNF nut binds after 3 turns" went too. The size of the nut that bound was
     no longer ruled out, and the bolt moved to "Not ready". Each removal has an Undo for ten
     seconds, and then the reading is lost. A double tap at a phone's width does the same.
3. **A nut that's typed with a fraction sign puts another size on the bench.**
   - Input: type "⅜-24" under "Nuts whose size you know", and press Enter.
   - Right answer: 3/8-24 UNF, which is listed, or else no nut. The size isn't half typed or
     ambiguous, and it can be pasted from a packet's listing. Some keyboards have a key for ½.
   - What it did: it added 5/16-24 UNF. With that nut alone, "Spins on, snug" then gives 5/16-24 UNF
     as the size to buy, with no warning. "½-20" and "½ UNC" add 1/4-20 UNC, "¾ BSW" adds 1/8-40
     BSW, and "1⅛-7" adds #1-72 UNF. The wrong name does show, for anyone who reads it back.

### What else was tried

None of this found anything more.

- About 3,200 random clicks and entries, shared between two tabs, at four widths. At every fifth,
  both tabs' result, readings, tick boxes, chart and list were the same as a freshly loaded page's.
- 500 double clicks and double taps, on 25 controls at four widths and five scroll positions, each
  compared with a single one. None made or took back a choice. Holding Enter down on seven buttons.
- Paging and sorting 131 threads in the running, and narrowing them from the last page. A click on
  each of 30 dots of the chart, at six widths from 320 to 2560.
- Restarting the browser, storage that's refused (which the page reports), the real clipboard, the
  link to the list, and dark mode.
- Up to all 136 nuts on a bench, where a change takes about a tenth of a second.

### For the owner to decide

These are numbered on from the first review's, which still stand.

11. **Enter can add a nut that wasn't typed.** "M14x1", which isn't listed, adds M14 × 1.5, as if it
    were half typed, and a snug fit then makes that the size to buy. "M16x1" adds M16 × 1.5, and
    "M2x0.45" adds M2.5 × 0.45. Typing "M8" a second time adds M8 × 1.
12. **"No such size is listed" is said of sizes that are,** if they're typed as "8mm" or "1/4
    whitworth".
13. **A length that's typed but not recorded is dropped without a word.** On a kept bolt of 25 mm,
    type 50, and press "Save name and quantity" and then "Start the next bolt". The list still
    orders the old length.
14. **"Clear the readings" can clear a later bolt's.** Leave "Start on a new bolt?" open in one tab.
    In another, keep that bolt and measure the next. Accepting in the first tab then clears the next
    bolt's readings, with no Undo.
15. **Your own bolt, measured inside the example, can't be kept.** Remove the example's readings and
    record your own. The page names your size, but still calls it "a bolt that measures like an M8",
    and the only way out clears your readings.
