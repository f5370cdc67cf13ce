# The School Finds the Shade
This is a shallow pond in the browser, drawn by WebGPU. It shows how fish that can't tell which way the shade is still find it together. Each feels only how bright its own spot is, swims faster in the sun, and stays near its companions. When one flank of a school slows down, the rest turn back for it, and the whole school swings toward cover.

You move a lens of sunlight and four lily pads, which are together called the props. Lowering the dividers shows lone fish, small groups and a school in pens of their own, and a trial measures which finds shade best. The About button lists the keys.

## Running it

    stet run      # builds the page, and serves it at http://127.0.0.1:8080
    stet prove    # proves the claims
    stet test     # runs the tests, which takes ten to twenty minutes and needs Chromium

### An example: does a larger pad help the school?
1. Start `stet run`, and open its address in Chromium, with an empty notebook. Make the inside of the window 1280 by 800 pixels, at one screen pixel to each, since another size gives other counts.
2. Press S to take the trees away. Click **Run a trial**, and then **Skip to the result**. After some seconds the notebook opens on trial 1.
3. Click **Back to the pond**. Press N to choose the large pad, and G twice to double its width.
4. Click **Run a trial** and **Skip to the result** again. The notebook now shows these shaded counts and shares.

| | Lone fish | Groups of 4 | School of 500 |
|-|-|-|-|
| Trial 2 | 22,583 (21%) | 47,010 (29%) | 1,081,564 (48%) |
| Trial 1 | 17,742 (16%) | 37,420 (23%) | 401,394 (18%) |

The larger pad gains the school 30 points, and the others only 5 or 6.

## Its rules
Under each subject, the rules in the list are proved for every input. **Those in the paragraphs aren't proved, and are at most tested.**

### The fish and the light
It's proved that:
- Light never sets a heading. A fish's next heading depends only on where its group's fish are, which way they face, their numbers, the pen's size and the step's number.
- A fish swims along its heading, and a wall only holds it back. Each whole percent more of light makes it faster, and no shade stops it.
- At each step, every pen gets the same pattern of light, and each fish feels it at its own spot. That light has the props as they are now, in place and in size, and the picture is drawn from it.
- No fish is lost or leaves its pen, and moving a pen's fish can't crash the page unless a count outgrows 64 bits.

The pattern itself is only tested. A pad casts shade as large as itself, the lens burns through the trees' drifting shade but not through a pad, and the Trees button takes that shade away. Which way a fish turns is only tested too, as is that a heading's length doesn't alter its speed.

Companions tend to stay together, and a school tends to swing toward its shaded flank. Left alone, a quarter of the floor is shaded. Lone fish then spend about 45% of their time in shade, groups of 4 about 60%, and shoals of 25 and the school about 75%. Those are averages of eight runs, and one run can go against them. In two minutes of free play with the trees off and the dividers down, the school gets under 35%, and usually over 55% once the large pad is at 250%. Those two figures and the swing rest on only a run or two, so a harmless change to the steering could tip their tests.

### The pens and the scores
It's proved that:
- The pens all have one size, and resizing them turns no fish and changes no count.
- Every fish adds one count at each step. It counts as shaded if it feels less than 38% of full light, which is about half of the open sun, and otherwise as exposed.
- The scores are all brought up to date together, every 15 steps, each from its own pen's fish. So a pen's two totals add up to its fish times the steps, and a share is rounded to the nearest percent.

There are always three pens, and lifting the dividers shows them in the same water. A pen can hold 24 lone fish, 9 groups of 4, 4 shoals or one school, and a fish swims through any group but its own. Changing one pen's fish restarts every pen. The floor's share of shade is an average since the restart, as the scores are.

A pen has the same area in any window. When its shape changes in free play, the places of the fish and the props stretch with it, which can part pads or push them together.

The fish take 30 steps a second, and none while paused. Fast is four times that, or less below 30 frames a second, since a frame takes four steps at most. The pond starts paused for someone whose device asks for less motion.

### Moving the props
It's proved that:
- A press inside a pad's circle goes to that pad, or the upper one where circles overlap, even under the lens. A press that's inside none goes to a pad that it's near, if there is one.
- No two fingers hold one prop. A press takes its prop if that's free, and takes nothing from another finger.
- Arrow presses that cancel out lead a prop back to exactly where it began, in any order, unless it meets a wall or the pens change shape.

Finding a press's place in its pen, measuring whether that's inside a prop or near it, and where a drag or one arrow moves the prop, are only tested. Each finger can drag a prop of its own. A press on open water calls the lens, unless a finger holds it. A click or a tap doesn't move a prop, but stops one that's still gliding from a drag or a call. Arrows still cancel out with a click or a trial between them, though they needn't after a drag or Run again.

### Growing a pad
It's proved that:
- A pad is 100%, 150%, 200% or 250% of its first width. Growing gives it the next size, or 100% after 250%, and changes no other prop's size and no prop's place. The lens keeps its size.
- A pad keeps its size as it moves, as time passes, and through a restart or a resize.
- Two presses on a pad make a double click just when the first has ended, and began at most 400 milliseconds before the second. A third begins a new pair.

Noticing that a press has ended is only tested. A double click or tap grows its pad as the second press begins, and that press can go on to drag it. The first press doesn't count if it strays more than 10 pixels or the browser cancels it, and a press elsewhere between the two doesn't spoil them. G grows the pad that N has chosen. The pad and its shade change at once, even while paused, and the scores carry on. A reload brings back the first sizes.

### The keys
It's proved that:
- Holding a shortcut key runs its command just once, apart from the four arrows.

E runs a trial, and B opens the notebook. The page's letter keys and ? work from a pen's closed menu, and never change its choice, even with Shift. The arrows work the menu, until N or a press on the pond gives them back to the props.

### Trials
A setup is each pen's fish, the props' places, the pads' sizes, whether the trees are on, and the pens' shape with the dividers down. It's proved that:
- A trial has a result once it has taken five whole rounds of 900 steps with one unchanged setup, and never before.
- The same setup always gives the same counts, however the trial is paused, sped up or skipped.
- The greatest unrounded share wins a round, and a tie for first has no winner.

It's only tested that the page takes the setup that you arranged, that a round's light follows it, and that a pen's wins are counted right. Each round has its own release and its own stretch of the trees' drift, and every trial uses the same five.

Starting a trial lowers the dividers, ends any drag, and brings a gliding prop or fading shade to where it was going. A paused pond stays paused. While the trial runs, its controls take the title's place, and the setup and N are locked. Its pens keep their shape in any window, side by side or stacked, whichever makes them larger. You can skip to the result, or stop it, which records nothing. Free play then restarts with the trial's fish, props and trees, and the dividers stay down. Skip runs in a worker, or between frames if none can be loaded, which has only been tried by hand.

If two pads overlap with the dividers up, and wouldn't with them down, Run a trial only lowers the dividers. That goes by their whole circles, where they'll come to rest. Free play and its scores carry on, and a message says to arrange the pads, until a prop is moved, the dividers are lifted or a trial starts. With the dividers down a trial always starts, and so does Run again.

### The notebook
It's proved that:
- The notebook has at most 20 entries, newest first. A new one gets the next number from 1, whatever has been deleted, and pushes out only the oldest of a full book. Deleting one changes no other.

Entries are kept in the browser, and its tabs share them. An entry's map shows its props and its pens' shape, and Run again starts a new trial with its setup. **Every old entry still opens, and runs again to its own counts in any window.** One that was saved without pad sizes has them all at 100%. An entry is checked for five whole rounds as it's read, so counts that were edited to add up would pass.

If entries can't be read or saved, the notebook says so, a number may be reused, and all else works. Unsaved entries stay until the page is left, and a finished trial is saved in place of unreadable ones.

Delete works at once, without asking, except for one second after a finished trial or another tab has changed the list of an open notebook. A further change starts that second again.

### The picture
Nothing here is proved, since the proofs end at the light that goes to the GPU and the totals that go to the scoreboard. The tests read back pixels and graphs.

A fish is orange in the sun and blue in shade, by the light where it is now, even while paused. A trail shows what its fish felt at the time, and long trails last half a minute. With the dividers down, each pen shows only its own fish and trails. Shaded fish show blue through a leaf, and a flower grows no larger than the large pad's is at first. In a small pen the fish are drawn larger than life, and a sunlit one has a dark outline. The fish don't feel ripples, sparkle, their own shadows or the dimming behind long trails.

### Where all the proofs stop
They cover one step at a time, and a frame that takes no step. It's only tested that a frame takes the steps that are due, and that nothing happens to the fish between them. Outside a pen's step, some indexes and sums are checked as the page runs, and the proved rules are about work that finishes.

## Known limits
- A double click on Run a trial goes straight past the message about parted pads.
- Growing a pad doesn't end that message.
- L in a pen's closed menu picks "Lone fish", and restarts the scores.
- The lens can't be dragged off a pad that it lies wholly on. A press on open water still calls it.
- A double click on open water leaves the lens short, and one on "Back to the pond" can call it.
- Run again replaces your arrangement, even if it's stopped at once. In a full notebook it can push out the entry that it repeats.
- A tab that couldn't save can go on failing once another has saved. One damaged entry hides the whole notebook. Both warn.
- Luck has moved a share by 22 points, though the notebook says 10.
- A release that the browser never reports leaves a prop following the pointer.
- The page has run only in Chromium, on a software GPU.

## The code
It's all in site/src. Start with rules/pen.stet, and then rules/steering.stet. Each claim stands beside the code that it's about.

| Files | What they do |
|-|-|
| rules/ | These have the light, the fish and the pens, which run on the CPU. |
| world, props, ledger, trails | These run the pond under its light. The page can only step the fish through `World.step`. |
| setup, trial, outcome, book | These define a trial, what it found, and the saved list of those. |
| free_play, trials, switches, notes | These hold the page's state. session.stet chooses between the first two. |
| frames, screen, layout, draw/ | These run each frame, fit the pens to the canvas, and draw them. |
| hands, commands | These say what each press, key and button does, with the help of grips, clicks and walks. |
| app, masthead, toolbar, scoreboard, notebook, about | These are the views. |

The page's tests are filed by subject, and share the helpers in visitor.tests. Many run a twin of the page's world, which says where the fish are and what the scores should be.

The page uses Stet's look, icons, dialog, tooltips, shortcuts and extra/data_table. It leaves out extra/zoomable and extra/gestures, since they turn all the fingers into one pan or zoom, and their double tap knows nothing of pads. It leaves out widgets/toasts, since the page couldn't take one back when a prop is moved.
