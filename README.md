# The School Finds the Shade
A shallow pond in the browser, drawn by WebGPU. Its fish can't tell which way the shade is. Each feels only how bright its own spot is, swims faster in the sun, and stays near its companions. That's enough: when one flank of a school slows down, the rest turn back for it, and the whole school swings toward cover. Fish are orange while they're exposed and blue while they're shaded, so you can watch it happen.

- **Drag the lens or the lily pads,** with as many fingers as you like. A press on open water calls the lens. It burns through the trees' drifting shade, but not through a pad.
- **Double-click or double-tap a pad to grow it,** and find out how large a pad the school needs.
- **Lower the dividers** to see lone fish, groups of 4 and a school of 500 in pens of their own, under the same light. Each has a score and a graph, and you can choose what swims in each pen.
- **Turn on long trails** to see the last half minute of their fortunes.
- **Run a trial** to settle who finds shade best. It always has the same five rounds, so two arrangements can be compared in the **notebook**, which can also run one again.
- You can also pause, run fast, restart, or take the trees away. About explains it, and lists the keys.

Left alone, about a quarter of the floor is shaded. Lone fish spend about 45% of their time in shade, groups of 4 about 60%, and shoals of 25 and the school about 75%. Those are averages, and in one run of a few minutes the school can be off by 10 points or more. In two minutes of free play with the trees off and the dividers down, the school spends under 35% of its time in shade, and usually over 55% once the large pad is at 250%. A trial's short rounds can give less.

    stet run      # builds it, and serves it at http://127.0.0.1:8080
    stet prove    # proves the claims
    stet test     # runs the tests, which takes about ten minutes and needs Chromium

## Its rules
### Growing a pad
- **A pad has one of four sizes:** 100%, 150%, 200% or 250% of its first width. Growing gives it the next, and after 250% comes 100% again. It changes no other prop, and the lens keeps its size.
- **A double click or tap grows a pad.** That's two presses on the same pad that begin at most 400 milliseconds apart, where the first has ended without straying more than 10 pixels. A third press begins a new pair. G grows the pad that N has chosen.
- **A press inside a pad's circle takes that pad,** or the upper one where circles overlap, for a drag as for a double click. A near miss takes a pad only where the press is inside none.
- **The fish feel each pad at the size that it's shown.** The pad and its shade change at once, even while paused, and the scores carry on. Until a pad is grown, the fish swim exactly as they did before pads could grow.
- **A pad keeps its size** through Restart, the dividers, and any change of fish or window. A reload brings back the first sizes.

### The keys
- **The page's letter keys and ? work from a pen's closed menu,** and never change its choice, even with Shift. The arrows work the menu, until N or a press on the pond gives them back to the props.
- **Arrow presses that cancel out leave the setup exactly as it was,** in any order, for any prop anywhere, even with a trial between them. That needn't hold if the prop meets a wall or is dragged, the pens change shape, or Run again is used meanwhile.

### Trials
- **A setup** is each pen's fish, the places of the lens and pads, the pads' sizes, whether the trees are on, and the pens' shape with the dividers down. Starting a trial lowers the dividers, ends any drag, and brings a gliding prop or fading shade to where it was going. A paused pond stays paused.
- **If two pads overlap with the dividers up, and wouldn't with them down, Run a trial only lowers the dividers.** Pads overlap when their whole circles do, at the places where they'll come to rest. Free play and its scores carry on, and a message says to arrange the pads. It goes when a prop is moved, the dividers are lifted or a trial starts. With the dividers down a trial always starts, and so does Run again.
- **A trial** is five rounds of 900 steps. Each round has its own release and its own stretch of the trees' drift, and every trial uses the same five. So the same setup always gives the same counts.
- **While it runs,** the setup is locked, and the pens keep their shape in any window. It can be skipped to its result, or stopped, which records nothing. Then free play restarts with its fish, props and trees.
- **The greatest unrounded share wins a round.** A tie for first has no winner.
- **The notebook** keeps the latest 20 finished trials in the browser, newest first. They're numbered from 1, and no number is reused unless entries couldn't be read or saved. Then it says so, and all else works. An entry that was saved before pads could grow has them all at 100%.
- **Delete works at once, without asking,** except for one second after a finished trial or another tab has changed the list of an open notebook. Then every Delete is disabled, and a further change starts the second again.
- **Luck alone can move a share by 10 points,** and the notebook says so. Pens 9 pixels taller took the groups of 4 from 62% to 52%. It can be more: with the trees off and the large pad at 250%, 2 pixels took the school from 49% to 71%. An entry shows its pens' shape only in its map.

### Proved
The fish move in steps, 30 to the second. A prop is the lens or a pad.

- **Light never sets a heading.** A fish's next heading depends only on where its group's fish are, which way they face, their numbers, the pen's size and the step's number. Two ponds that are alike in those face the same ways after a step, whatever their light. Resizing the pens turns no fish.
- **Light sets a fish's speed.** A fish swims along its heading, and a wall only holds it back. Each whole percent more of light makes it faster, and no shade stops it.
- **Every pen gets the same light.** At each step, every fish feels the same pattern, at its own spot. The pens all have one size.
- **The fish feel the lens and the pads as they are now,** in place and in size, and the picture is drawn from that same light. That the Trees button changes the light is only tested.
- **A pad always has one of its four sizes.** Growing gives it the next, moves no prop, and changes no other's size. The lens, and a pad at 100%, have exactly their first size.
- **A pad keeps its size** as it moves, as time passes, and through a restart or a resize of the pens. A trial keeps the sizes that it began with.
- **Two presses on a pad make a double click** just when the first has ended, and began at most 400 milliseconds before the second. A third begins a new pair. The limit of 10 pixels, and noticing that a press has ended, are only tested.
- **Every fish adds one count at each step:** to shade if it feels less than 38% of full light, which is about half of the open sun, and otherwise to exposure. Resizing the pens changes no count.
- **The scores can be fairly compared.** They're all brought up to date together, every 15 steps, each from its own pen's fish. So a pen's two totals add up to its fish times the steps, which are the same for all pens. A share of shade is rounded to the nearest percent.
- **The same setup always gives the same counts,** however a trial is paused, sped up or skipped. The pens' shape is part of a setup, so a new trial in another window can give other counts.
- **An entry has five whole rounds of one unchanged setup,** so each pen's counts add up to its fish times 4,500. A trial has a result once it has taken 4,500 steps, and never before.
- **The greatest unrounded share wins a round,** and no round has two winners. Counting a pen's wins is only tested.
- **The notebook has at most 20 entries, newest first.** A new one gets the next number, whatever has been deleted, and pushes out only the oldest of a full book. Deleting one changes no other. Keeping them through a reload, and between tabs, is only tested.
- **No fish is lost, or leaves its pen.**
- **Moving a pen's fish can't crash the page,** unless a count outgrows 64 bits.
- **A press inside a pad's circle takes that pad,** or the upper one where circles overlap, unless another finger has it. A near miss of a pad still takes a pad, and one that it's near.
- **No two fingers hold one prop.** A press takes its prop if that's free, and takes nothing from another finger.
- **A run of arrow presses that cancel out leads a prop back to exactly where it began,** in any order and from any place, in pens of one shape, unless it meets a wall. That the page keeps to this, and that a click or a trial between the presses doesn't spoil it, is only tested.
- **Holding a shortcut key runs its command just once,** apart from the four arrows.

The claims are in site/src/rules, props.stet, world.stet, ledger.stet, trial.stet, outcome.stet, book.stet, grips.stet, clicks.stet, walks.stet and commands.stet. The page can only step the fish through `World.step`, in free play and in a trial alike.

### Where the proofs stop
- **Input.** Finding a press's place in its pen, telling whether that's inside a prop or near it, and where a pointer or a single key moves the prop, are only tested.
- **The light's pattern and the steering.** It's only tested that a pad casts shade as large as itself, which way a fish turns, and that a heading's length doesn't alter its speed.
- **Time.** The proofs cover one step at a time, and a frame that takes no step. It's only tested that a frame takes the steps that are due, none while paused, and that nothing happens to the fish between them.
- **What's shown.** The proofs end at the light that goes to the GPU and the totals that go to the scoreboard. The graphs and the floor's share of shade are only tested.
- **Saved entries.** One is checked for five whole rounds as it's read, but isn't run again, so counts that were edited to add up would pass.
- **Crashes.** Outside a pen's step, as in the scores, the trails and the drawing, some indexes and sums are checked as the page runs. The rules above are about work that finishes.

### Only tested
- That the page takes the setup that the viewer arranged, that a round's light follows that setup, and that each round has its own release and drift. The last two are compared with a plain model.
- That Run a trial stops at pads that the dividers would part, and when its message goes. The first is compared with a plain model, over 60 drawn rafts.
- The lock on the controls, the fitting of a trial's pens, Skip, Stop and Run again, and saving, reading and showing the notebook. Skip runs in a worker, and took 7 seconds for the usual fish and 20 for three schools. If no worker can be loaded it runs between frames, which has only been tried by hand.
- That Delete waits just when the open list has changed unasked. It's compared with a plain model, over drawn runs of trials, deletes and another tab's saves.
- That the keys work from a pen's menu, and when the arrows go back to the props.
- That a double click or G on the page grows the right pad and nothing else does, that a pad can be grabbed out to its new rim, and that the leaf is drawn as large as the light says.
- That the fish swim as before until a pad is grown. The usual trial is held to the counts that it had then.
- That companions stay together, that a school swings toward its shaded flank, and that the school beats the groups of 4, which beat lone fish. Those are tendencies, and one run can go against them. The first and the last are held over ten seeds. The swing, and the ranking in a whole world, each rest on two runs, so a harmless change to the steering could tip them.
- The shares of shade that are given above. The fish's are held to within 5 points, as averages of eight runs in pens of four shapes, and the floor's to within 3. The school's with the trees off rest on one run each.
- All that the page shows: the floor, the fish, the trails, the pads, the lens, the ripples, the dividers and the scoreboard. That includes that each pen's floor is dark where the fish feel shade, and that each pen shows only its own fish and trails. The tests read pixels from a software GPU, and it hasn't been run on a real one.

A page test runs a twin of the page's world beside it, which agrees with it to the last count. The twin says where the fish and the trails are, and what the scores should be.

### Where the brief was silent
- A fish heeds only its own group, and swims through any other. That lets a pen hold 24 lone fish or 9 small groups, so that its score isn't one fish's luck.
- There are always three pens. Lifting the dividers shows all three in the same water, and their scores carry on.
- A pen has the same area in any window. When its shape changes in free play, the fish's places stretch with it, and the scores carry on. The props' places stretch too, while their sizes don't. No arrangement can fit every shape of pen, so the dividers or another window can part pads, or push them together.
- The school needn't beat the shoals.
- A click or a tap isn't a drag. It leaves a prop exactly as it was, except that it stops one that's still gliding from a drag or a call.
- The first finger on a prop keeps it. While the lens is held, a press on open water doesn't call it.
- A fish's color shows the light where it is now, even while it's paused. A trail's shows what it felt at the time.
- The floor's share of shade is an average since the restart, as the scores are.
- Below 30 frames a second, Fast is less than four times as fast, since a frame takes four steps at most.
- Changing one pen's fish restarts every pen, so that all the scores cover the same steps.
- Ripples, the water's sparkle, the fish's shadows and the dimming behind long trails are only in the picture. The fish don't feel them.
- A trial locks the pads' sizes. Its entry's map shows them, and Run again brings them back, even after a reload.
- A pad grows as the second press begins, and that press can go on to drag it. A press elsewhere between the two doesn't spoil the pair, and a touch that the browser cancels is no click.
- Where a pad is under the lens, a double click grows the pad.
- A shaded fish shows blue through a leaf. A flower grows no larger than the large pad's is at first, so that it doesn't hide them.
- In a small pen the fish are drawn larger than life, and a sunlit one has a dark outline. That's only in the picture too.
- E runs a trial, and B opens the notebook. A trial locks N along with the arrows, and its controls take the title's place.
- A trial's pens are side by side or stacked, whichever makes them larger. The dividers stay down afterward.
- Tabs share one notebook. Entries that can't be saved stay until the page is left, and a trial that finishes is saved in place of any that can't be read.
- The pond starts paused for someone whose device asks for less motion.

## The code
It's all in site/src. Start with rules/pen.stet, and then rules/steering.stet.

| | |
|-|-|
| rules/ | The light, the fish, the pens and the pond. They run on the CPU, 30 steps a second. two_ponds.stet is only a proof. |
| world.stet | Runs the pond under its light, with the props that the viewer moves, the trails and the ledger of scores. |
| setup.stet, trial.stet, outcome.stet, book.stet | A trial: what goes into it, its rounds, what it found, and the saved list of those. |
| draw/ | The shaders. scene.stet has the order of the passes. They call the same `Light.at` that the fish do. |
| app.stet, session.stet | The page and its state. hands.stet and commands.stet take the input, grips.stet says which pointer holds which prop, clicks.stet finds the double clicks, and walks.stet counts the arrows' steps. masthead.stet has a trial's controls, notes.stet saves the book, and notebook.stet shows it. |

The page uses Stet's look, icons, dialog, tooltips, shortcuts and extra/data_table. It leaves out extra/zoomable and extra/gestures, which turn all the fingers into one pan or zoom, since here each finger drags a thing of its own. The double tap in extra/gestures doesn't fit either, since it knows nothing of pads, and its time and distance can't be set. The message about parted pads isn't one of widgets/toasts, since the page can't take a toast back when a prop is moved.
