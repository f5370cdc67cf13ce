# Reviews
## 2027-01-09, of 5ee8b0c
One small bug, and nothing against the three rules in SPEC.md. Points are in pixels from the window's top left corner, on a fresh page at 1280 by 800 unless another size is given.

### The bug
**A double click on one pad can grow its neighbor.**
- Input: press N, G three times, and Left twice, so that the large pad is at 250% and runs under the small one beside it. Double-click at (895, 535). That's on the large pad's leaf, about 7 pixels clear of the small one's rim.
- Right answer: the large pad goes back to 100%, and no other changes. TICKET.md says that a double click on a pad grows it, and that it can be grabbed anywhere on its new size. README.md gives a press to the upper pad only where they overlap.
- What it did: the small pad grew to 150%, and the large one stayed at 250%.

### For the owner to decide
1. **With the trees off, trials can't tell how large a pad is enough, and luck is more than the notebook says.** Press S and N, grow the large pad, and run a trial. The school gets 50% at 150%, 48% at 200% and 49% at 250%, so growing past 150% seems useless. In a window 2 pixels taller, 250% gives 71%. That's 22 points, under the line "Luck alone can move a share by 10 points." Over 20 pen heights, 250% gave 49-71% and 200% gave 44-65%. README.md promised over 55% at 250% without saying that this is for free play. There, case 2 held in all of 60 runs (66-88%), and 3 of 60 runs in a phone's pens got 54%.
2. **After a pen's menu is used, G wipes the scores.** With the focus on the third pen's menu, G picks "Groups of 4" and restarts every pen, and no pad grows. A click on the pond takes the focus away.
3. **A double click on "Back to the pond" moves the lens.** In a notebook of one entry, the second click lands on the water, and the lens went from 55% to 76% of the way across. The next trial then has another setup.
4. **A double click on open water leaves the lens short.** With clicks about 100 ms apart at (400, 400), it came to rest at (436, 380).
5. **A tab that couldn't save can go on failing after there's room.** Fill the storage, finish a trial in tab A, free the storage, and finish one in tab B. Each now shows its own Trial 3. A still can't save, so its trial and a later Delete last only until it's left. It does warn, and B's entry is safe.
6. **One damaged entry hides the whole notebook,** with a warning. Counts that were edited to add up are accepted, as README.md says. Both took editing the storage by hand.

### Tried, and found right
All on a software GPU, in Chromium, and the first three with the browser's own mouse, key and touch input on the built page.
- Double and triple clicks, double taps at 360 by 740, two fingers on one pad, capital N and G, and opening About in the middle of a drag.
- A double click, a double tap and a held Enter on Delete, which each delete one entry. A held Enter on Pause and Restart, and shortcuts while the notebook is open.
- Skip with the server gone, which took 13 seconds. Full storage with two tabs. Entries from before pads could grow.
- Losing the GPU, windows down to 60 by 60 in and out of a trial, turning a phone during one, and 240 random steps.
