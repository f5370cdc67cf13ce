# The School Finds the Shade
A shallow pond in the browser, drawn by WebGPU. Its fish can't tell which way the shade is. Each feels only how bright its own spot is, swims faster in the sun, and stays near its companions. That's enough: when one flank of a school slows down, the rest turn back for it, and the whole school swings toward cover. Fish are orange while they're exposed and blue while they're shaded, so you can watch it happen.

- **Drag the lens or the lily pads,** with as many fingers as you like. A press on open water calls the lens. It burns through the trees' drifting shade, but not through a pad.
- **Lower the dividers** to see lone fish, groups of 4 and a school of 500 in pens of their own, under the same light. Each has a score and a graph, and you can choose what swims in each pen.
- **Turn on long trails** to see the last half minute of their fortunes.
- You can also pause, run fast, restart, or take the trees away. About explains it, and lists the keys.

Left alone, about a quarter of the floor is shaded. Lone fish spend about 45% of their time in shade, groups of 4 about 60%, and shoals of 25 and the school about 75%. Those are averages, and in one run of a few minutes the school can be off by 10 points or more.

    stet run      # builds it, and serves it at http://127.0.0.1:8080
    stet prove    # proves the claims
    stet test     # runs the tests, which takes a couple of minutes and needs Chromium

## Its rules
### Proved
These are claims in site/src/rules, about every step that finishes. Other modules can only change the `Pond` through its own methods.

- **Light never sets a heading.** The heading that a step gives a fish is worked out from where the fish in its pen were, which way they faced, the pen's size and the step's number, and from nothing else.
- **Light sets a fish's speed.** A fish moves straight along its heading by the stride for the brightness that it feels, unless a wall stops it. A brighter spot always gives a longer stride, and no stride is zero.
- **Every pen gets the same light.** At each step, every fish in every pen feels one and the same pattern, at its own spot. The pens all have one size.
- **Every fish adds one count at each step:** to shade if it feels less than 38% of full light, which is about half of the open sun, and otherwise to exposure. So a pen's two totals add up to its fish times the steps, which are the same for all pens. Resizing the pens changes no count.
- **No fish is lost, or leaves its pen.**

It's also proved, in ledger.stet, that a share of shade is rounded to the nearest percent.

### Only tested
- The pattern of light itself, and how its level becomes a brightness. The claims use those functions as they are.
- That companions stay together, that a school swings toward its shaded flank, and that the school beats the groups of 4, which beat lone fish. Those are tendencies, tried in a few long runs, and a short run can go the other way.
- All that the page shows: the floor, the fish, the trails, the pads, the lens, the ripples, the dividers and the scoreboard. The tests read pixels from a software GPU, and it hasn't been run on a real one.

### Where the brief was silent
- A fish heeds only its own group, and swims through any other. That lets a pen hold 24 lone fish or 9 small groups, so that its score isn't one fish's luck.
- There are always three pens. Lifting the dividers shows all three in the same water, and their scores carry on.
- A pen has the same area in any window. When its shape changes, the fish's places stretch with it.
- Changing one pen's fish restarts every pen, so that all the scores cover the same steps.
- Ripples, the water's sparkle, the fish's shadows and the dimming behind long trails are only in the picture. The fish don't feel them.
- The pond starts paused for someone whose device asks for less motion.

## The code
It's all in site/src. Start with rules/pen.stet, and then rules/steering.stet.

| | |
|-|-|
| rules/ | The light, the fish, the pens and the pond. They run on the CPU, 30 steps a second. |
| world.stet | Runs the pond under its light, with the props that the viewer moves, the trails and the ledger of scores. |
| draw/ | The shaders. scene.stet has the order of the passes. They call the same `Light.at` that the fish do. |
| app.stet, session.stet | The page and its state. hands.stet and commands.stet take the input. |

The page uses Stet's look, icons, dialog, tooltips and shortcuts. It leaves out extra/zoomable and extra/gestures, which turn all the fingers into one pan or zoom, since here each finger drags a thing of its own.
