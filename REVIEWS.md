# Reviews

## 2027-01-09, of 3494237 (choosing between tied threads)

**No bug found.**

### What was tried

All of it was on the built page, in Chromium.

- 427 random lists of 50 bolts, against a separate model in exact fractions. They had every kind of
  reading, some right at a tool's error, and choices, cuts and special lengths. The list, its copied
  text, and the result and warnings of the bolt in hand all agreed. The model's nut geometry follows
  the code's, so that says nothing about real nuts.
- Each of the 136 threads as the size to buy, with its lookalikes and every cutaway.
- Choosing, unticking, taking back and setting aside. Double clicks on Remove, and removing eight
  bolts and undoing them all.
- A frozen tab and one brought back by the Back button, after another tab had moved on. Full
  storage, which the page reports, and saved text that's cut short.
- Odd and extreme numbers, odd names across a reload, 26 spellings of nuts, and a phone's screen.

### For the owner to decide

Each of these was seen, and breaks no rule, but could hurt someone. The worst come first. "A
quarter-inch bolt" is 6.25 mm by calipers, 20 ridges in 25.4 mm, hex and 1 in, with British ticked.

1. **An unlisted size gets a firm answer, with no warning,** even with both boxes ticked. A 7/32-24
   BSW (5.45 mm by calipers, 20 ridges in 21 mm) gives #12-24 UNC as the size to buy. A 1/8 BSP plug
   (9.65 mm, 8 in 7.5 mm) gives M10 × 1. A 9 BA (1.88 mm, 20 in 7.8 mm) offers a choice of #1-64 UNC
   or M2 × 0.4. README.md gives this as a limit, but the page mentions other sizes only when nothing
   matches, and the British box reads as if it covered all of BSW and BA.
2. **Settling a tie with a nut can cancel the choice.** Choose BSW for a quarter-inch bolt, and
   record that a 1/4-20 UNC nut binds after 4 turns. There's no match, the choice is set aside, and
   the bolt goes to "Not ready". An M6 nut does the same to 0 BA. That a nut rules out every angle
   is an accepted limit, but the ticket has a choice outlast "whatever I change", and this is a
   natural way to come to one.
3. **Undo can bring back a choice that was taken back.** Keep a quarter-inch bolt with BSW chosen,
   and remove it from the list. While Undo shows, take the choice back, choose UNC, press "New bolt"
   and "Clear the readings", and then Undo. The list orders BSW, as "Your choice". The bolt returns
   as it was removed, though Undo keeps such changes if it's still in hand.
4. **A new quantity is dropped without a word.** On a kept bolt, change 2 to 8 and press "Start the
   next bolt", which is beside "Save name and quantity". The list still orders 2.
5. **A tie with a short count is a dead end.** With British ticked, 6.25 mm by calipers and 3 ridges
   in 3.8 mm, the page says "Go by where the machine was made" and "There's nothing more to ask",
   but has no buttons. Nothing says that a longer count would bring them, and a 1/4-20 UNC nut on
   the bench isn't asked for.
6. **The threads that a choice was made over aren't shown as lookalikes.** In the ticket's case 3,
   M5 × 0.8 is chosen, and nothing shows what #10-32 UNF, its nearest match, would do. British and
   rare threads are left out too while their box is off, so M6 × 1 lists neither 0 BA nor 1/4-26
   BSF, though its warnings name them.
7. **A length can be lost on the way to another head.** With the arrow keys, going from Pan to Other
   passes Countersunk, which clears the length. There's no Undo for that.
8. **Saved work can go with no notice.** If the saved text is cut short, the page opens empty and
   says nothing, though the text is kept under "workshop.unread". The version before choices
   (beb5d9b) drops every choice at its first save, and those bolts are then tied again.
9. **Taking back a choice doesn't always bring back the tie.** Choose BSW for a quarter-inch bolt,
   untick British, and take the choice back. The list orders UNC, with its usual warning of BSW.
10. **The list can ask for "a choice" that isn't offered.** Keep case 3's bolt unchosen, and add
    calipers to the bench. It lacks "more readings or a choice", but has no buttons while the key
    asks for a diameter.

The other limits in README.md were accepted in an earlier ticket, and aren't raised again.
