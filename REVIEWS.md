# Reviews
## 2027-01-09, of 5ee8b0c
One small bug, and nothing against the three rules in SPEC.md. Points are in pixels from the window's top left corner, on a fresh page at 1280 by 800 unless another size is given.

### The bug
**A double click on one pad can grow its neighbor.**
- Input: press N, G three times, and Left twice, so that the large pad is at 250% and runs under the small one beside it. Double-click at (895, 535). That's on the large pad's leaf, about 7 pixels clear of the small one's rim.
- Right answer: the large pad goes back to 100%, and no other changes. TICKET.md says that a double click on a pad grows it, and that it can be grabbed anywhere on its new size. README.md gives a press to the upper pad only where they overlap.
- What it did: the small pad grew to 150%, and the large one stayed at 250%.

### For the owner to decide
1. **With the trees off, trials can't tell how large a pad is enough, and luck is more than the notebook says.** Press S and N, grow the large pad, and run a trial. The school gets 50% at 150%, 48% at 200% and 49% at 250%, so growing past 150% seems useless. In a window 2 pixels taller, 250% gives 71%. That's 22 points, under the line "Luck alone can move a share by 10 points." Over 20 pen heights, 250% gave 49-71% and 200% gave 44-65%. README.md promised over 55% at 250% without saying that this is for free play. There, case 2 held in all of 60 runs (66-88%), and 3 of 60 runs in a phone's pens got 54%.
2. **After a pen's menu is used, G wipes the scores.** With the focus on the third pen's menu, G picks "Groups of 4" and restarts every pen, and no pad grows. A click on the pond takes the focus away.
3. **A double click on "Back to the pond" moves the lens.** In a notebook of one entry, the second click lands on the water, and the lens went from 55% to 76% of the way across. The next trial then has another setup.
4. **A double click on open water leaves the lens short.** With clicks about 100 ms apart at (400, 400), it came to rest at (436, 380).
5. **A tab that couldn't save can go on failing after there's room.** Fill the storage, finish a trial in tab A, free the storage, and finish one in tab B. Each now shows its own Trial 3. A still can't save, so its trial and a later Delete last only until it's left. It does warn, and B's entry is safe.
6. **One damaged entry hides the whole notebook,** with a warning. Counts that were edited to add up are accepted, as README.md says. Both took editing the storage by hand.

### Tried, and found right
All on a software GPU, in Chromium, and the first three with the browser's own mouse, key and touch input on the built page.
- Double and triple clicks, double taps at 360 by 740, two fingers on one pad, capital N and G, and opening About in the middle of a drag.
- A double click, a double tap and a held Enter on Delete, which each delete one entry. A held Enter on Pause and Restart, and shortcuts while the notebook is open.
- Skip with the server gone, which took 13 seconds. Full storage with two tabs. Entries from before pads could grow.
- Losing the GPU, windows down to 60 by 60 in and out of a trial, turning a phone during one, and 240 random steps.

## 2027-01-09, of 7c6355c
A second look at the same code, where the review above didn't go. One small bug, and nothing against the three rules in SPEC.md. Points and the window's size are as above.

### The bug
**Moving a pad one step and back changes a trial's counts, and can change who wins a round.**
- Input: press S, N, G and G, and run a trial. Reload, press S, N, G, G, Up and Down, and run another.
- Right answer: the same counts twice. Down undoes Up, so the pad is back where it was, the two maps look the same, and the notebook says "The same setup always gives the same counts."
- What it did: the school had 1,081,564 shaded, 48% and 4 rounds won, and then 1,110,191, 49% and 5. The groups of 4 went from 1 round to none. The saved places differ by far less than a pixel, 0.7 against 0.70000005, so the proved rule isn't broken, but no visitor can see that.
- With N, Down and Up alone, the school's 1,702,453 became 1,703,884. It doesn't always happen: with the dividers down, the same keys changed nothing.

### For the owner to decide
1. **A trial that finishes while the notebook is open can make Delete take the wrong entry.** With trials 1 to 3 saved, start a fourth, press B, and point at trial 2's Delete. As the trial ends, the list moves down by one entry, so the same button of trial 3 is under the pointer. A click 0.2 seconds later deleted trial 3, which can't be undone.
2. **A trial pulls apart a raft that was built with the dividers up.** About suggests such a trial, and the button's tip says "with the pond as it is". Drag the large pad to (300, 290) and the other flowered one to (310, 405), so that they touch, and press E. They're now nearly 50 pixels apart, which is over half the large pad's width, and pads that were side by side overlap. README.md says only that the fish's places stretch.
3. **The lens can't be dragged off a grown pad.** Grow the large pad to 250%, and drop the lens on its middle. The lens is drawn on top, but dragging it moves the pad and leaves the lens behind. A press on open water still calls it.
4. **Run again replaces the visitor's own arrangement for good,** even if it's stopped at once. Moved and grown pads are lost, unless a trial has recorded them. In a full notebook, running the oldest entry again also pushes that entry out, so the two can't be compared. Both follow from README.md's rules.
5. **If the browser never reports a mouse's release, the pad follows the bare pointer.** I sent a press on the large pad and then moves with no button down, and it crossed the pond. A context menu in the middle of a drag might cause that, but I couldn't open one here.

### Tried, and found right
All on a software GPU, in Chromium, and all but the last with the browser's own mouse and key input on the built page.
- One setup, with props dragged and one in a corner, gave the same counts when skipped, when watched after a reload, and when run again at a phone's size. Clicks that don't move a pad, and four double clicks, changed no count.
- Skip and Stop six times in a row, which left no entry and just one worker. Pause and Fast before a skip. Starting and stopping a trial by Tab and Enter. A trial with no GPU, which Skip finishes with the usual counts.
- Going Back to a page that the browser had kept, after another tab had saved a trial. Storage that's blocked altogether. A notebook of 20.
- A release over the toolbar, both mouse buttons at once, and growing and dragging on a screen of 3840 by 2160 pixels. Twenty windows from 280 to 1920 wide, in and out of a trial, with no control cut off or covered.
- Four minutes at Fast with long trails, in which the script's memory stayed level and the counts added up.
- By `stet eval`: one run each of ponds aged from an hour to a month, which kept their ranking, though at four months the school only matched the groups of 4. With the trees off and no pad grown, the school stayed under 35% in all of 24 runs, in pens of four shapes (9-22%).
