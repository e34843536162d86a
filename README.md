# Sushi Belt Loop

This page helps a restaurant's owner to plan a sushi conveyor. You drag the belt round the dining
room, and the page closes the loop with whole chain links, finds how closely plates can ride on the
bends, and fits seats along the counter. It gives each seat's wait from the kitchen, and the laps that
a plate gets before it has to come off. If the layout can't be built, it says why.

## Start it

The page has no server, and is written in Stet. With Stet and Node 22.15 or later, run this command
and open http://127.0.0.1:8080.

    stet run --watch

## An example

These steps mend a layout that doesn't fit its room. Lengths are in millimetres. Press Enter after
each number.

1. Open **Layouts**, and choose **Dotonbori refit**. If the page asks, choose **Open**. It says
   "Rejected. The belt hits pillar 3. The belt hits pillar 4. The belt misses the kitchen."
2. Click the letter A, and set **From north wall** to 900. Do the same for B. The belt now runs
   through the kitchen, but it still hits the two pillars.
3. Click C, and set **From north wall** to 5600. Do the same for D. The layout is accepted.
4. With D still chosen, set **Bend radius** to 250. Plates have to ride further apart to clear it.
5. Set **Belt speed** to 100. Diners wait less, and each plate gets more laps.

| After step | Chain links | Plate spacing | Plates | Seats | Longest wait | Laps per plate |
|-|-|-|-|-|-|-|
| 3 | 280 | 160 mm | 140 | 30 | 3:35 | 9 |
| 4 | 282 | 240 mm | 94 | 30 | 3:35 | 9 |
| 5 | 282 | 240 mm | 94 | 30 | 2:52 | 11 |

Below the plan are each seat's wait, a close-up of the tightest bend, and the pieces of track to order.

## Working the page

**Dragging.** Drag a letter to move a corner, and a diamond to set its bend's radius. Straights,
pillars, doors and the kitchen can be dragged too. Things move in steps of 50 mm, or 10 mm with Shift.
A press on a letter, diamond, pillar or door takes that part, or the one on top where they overlap.
Where the belt is drawn over a door's landing, a press on the belt takes the straight. Elsewhere, a
near miss takes a handle.

**Pinching.** Two fingers zoom the plan, wherever they land. The second cancels any drag that the first
began, and leaves nothing to undo. A pinch that begins on a part leaves that part chosen. If one finger
lifts, the other pans, and no part is dragged until both have lifted.

**Typing.** Click any part to type its measurements. A pillar is measured to its centre, and the kitchen
to its north-west corner. A straight can be given another corner, or be made the take-up. The belt's and
the room's measurements are beside the plan. What you type is entered by Enter, by leaving its field, or
by touching the plan. It goes to the part that it was typed for, and is a step of its own for Undo.
Making the room smaller pulls corners, pillars, doors and the kitchen inside it, and only Undo puts
them back.

**Keys.** Tab chooses a part, and Enter goes to its measurements. Tab doesn't move a zoomed view, so it
may choose a part that's out of sight. The arrow keys nudge, and Escape cancels a drag. Delete or
Backspace removes the chosen part wherever the focus is, except while you're typing in a field.

**Saving.** The plan is saved in the browser, and has Undo. **Layouts** has five to start from, and the
link button copies an address that holds the whole plan. Opening either asks before it replaces your
work. A saved plan that can't be read gives way to the first sample, with no message. Older plans and
links still open. A link length in tenths stays as it was, a plan from before doors has none and an
aisle of 600 mm, and a plan from before plates could be counted opens filled.

## What is proved, and what is only tested

Stet proves the main rules for every plan: whole links, plate spacing, clearances, aisles, waits and
laps. Each subject below ends with just what is proved of it, and these gaps apply to them all.

- **The belt's shape is only tested.** That means its bends, its length, which way round it runs, and
  where stools and plates stand along it. The proofs go by the shape that was worked out, once the
  take-up has slid.
- **Clearances are proved only at the marks.** These are points every 10 mm along the belt's centre
  line, to the nearest millimetre. Tests check the belt and counter between them, to within 2 mm.
- **The page is only tested.** That means what it shows and draws, and dragging, pinching, typing, Undo,
  saving and sharing. Stet's pages are experimental, and this one has been tried only in Chromium. Touch
  has been tried only in Chromium's emulation of it.
- **A proof is about the answer that's given.** It doesn't rule out a crash or a hang.

## The rules

### The chain and the take-up

A link is from 20 to 200 mm long, to a hundredth, and a finer length is refused. Links, chains and
spacings are shown exactly. Lengths run along the centre line, as if each link bent with it.

No straight in a closed loop can change length alone. So the straight that you choose as the take-up
slides sideways with its two bends, by up to 250 mm, until the loop is a whole number of links. Slides
are tried every 5 mm, so one that's enough for only a moment between two of those may be missed. A
take-up of no length slides across the way that the belt came to it.

The shortest slide each way is found, and no others are tried. The shorter is taken, unless the layout
is accepted only at the longer. Every figure, fault and drawing is of the slide that was taken.

If no slide closes the chain, as between a left bend and a right one, the layout is rejected. **Find a
straight that can** then picks another take-up. It looks only at closing the chain, so the layout may
be rejected with the straight that it picks, and accepted with another.

- **It's proved** that the pieces add up to a whole number of links, and that only the take-up's two
  corners move. Every other piece is listed at its length, rounded down to 0.1 mm. The choice between
  the two slides is as above, and the button picks a straight that has a slide.
- **It's checked on every call** that the track is as long as the chain, to 0.001 mm.
- **It's only tested** that the shortest slide each way is found, sideways and within its limit, and so
  that a straight really "can't take up the slack". So is the take-up's own listed length, which may be
  up to 5 mm over.

### Corners and bends

Two bends on too short a side give way in proportion. If one is tightened further by its other side,
its neighbour gets the room that's left, up to the radius that it asked for. So a bend is tighter than
was asked only if no straight is left on one side of it. The radii don't depend on how the loop is
lettered.

A bend is too tight if its radius is under a link's length, or leaves the inner rail less than 40 mm,
and that rejects the layout. So do two neighbouring corners that are drawn in one spot, whichever
straight is the take-up. Those aren't also called tight bends.

- **It's proved** that two such corners are rejected, and never called too tight. "Too tight" and the
  plates' spacing are proved of the radius that's left after tightening.
- **It's only tested,** on generated loops, how far a bend is tightened.

### Pillars, walls and crossings

The belt is as wide as a plate, the least gap and two 10 mm rails. A layout is rejected if the belt hits
a pillar, runs into a wall or crosses itself. Two stretches cross if their edges overlap.

- **It's proved** that an accepted belt is clear of the pillars, the walls and its own other stretches.
  Marks are on different stretches once they're three of the least radius apart along the belt.
- **It's only tested** that "crosses itself" means just that the belt's edges overlap.

### The kitchen and the waits

A pass is an unbroken stretch of the centre line in the kitchen, its edge included. It counts if it's
at least 450 mm long, and short passes aren't added together. Within 20 mm of that length, a pass may be
judged either way. A layout with no pass that counts is rejected.

Plates go on and come off only in a pass that counts. There may be several, so a seat's wait runs from
the end of the last one, and a seat that faces one has no wait. Point at a stool to see its wait.

- **It's proved** that an accepted belt has 46 marks in a row in the kitchen. Plates go on and come off
  at such a mark, or at the next one along if that rounds into the kitchen. A seat's distance is 10 mm
  for each mark back to the last of those, and its wait is that distance at the belt's speed, to the
  nearest second. Seats are numbered in the order that a plate passes them, and the longest wait is the
  longest of theirs.
- **It's only tested** that 46 marks are a pass of the length above, and that a seat's distance is the
  true one, which it may exceed by some 20 mm. A belt that enters or leaves the kitchen only between two
  marks isn't noticed to.

### Plates

Plates ride a whole number of links apart, and keep a least gap that you set. Each is centred over a
pin of the chain. Plates that sat between the pins of rigid links would come closer on a bend than the
page says.

The tightest bend is taken as a full circle, so a very short or slight bend costs as much spacing as a
full one of its radius. A gap that's within 2.5 mm of the least may also cost more room than it strictly
needs. The close-up of that bend shows how closely plates can ride, however few are put out.

The belt is filled at first, as it is in every sample, and its spare links widen one gap. Untick **Fill
the belt** to ask for a number of plates, from 1 to 2,000. The number is 60 at first, and is kept while
the belt is filled. Those plates are spread evenly. Counting the marked plate as 0, plate k rides
k × links ÷ plates links behind it, rounded down. The spacing that's shown is then the shortest distance
along the belt from one plate to the next, and a diner's wait between plates is the longest, at the
belt's speed.

You may ask for more plates than fit, or shorten the loop afterwards. Only as many as a full belt holds
are then put out, spread evenly, and the verdict says so. The layout isn't rejected. Your number is
kept, and the rest are put out once there's room.

A plate stays fresh for a time that you set. It's taken off in the kitchen, so only whole laps count. A
belt that's too slow for one fresh lap is accepted with a warning and 0 laps, and its plates go stale.

- **It's proved** that a filled belt's spacing is the fewest links that pass the clearance formula on
  every bend, and that there always is one. However many plates are asked for, no two are fewer links
  apart. They're counted and placed as above, and no two distances between neighbours then differ by
  more than a link. The spacing and the wait between plates are those of these plates.
- **It's proved** that a plate's laps fit in the time allowed, and that one more wouldn't. If there's a
  fresh lap at all, the marked plate's age stays under the limit.
- **It's only tested** that passing the formula, arc − arc³/24r², keeps real plates their least gap
  apart, and that the number of plates changes no verdict, link, seat, wait from the kitchen or lap. So
  is the warning for a slow belt.

### Stools

Stools stand on the outside of the loop, and a diner takes up a circle 500 mm across. Another
arrangement may seat more, and lettering a loop differently may change its seats by one or two. A seat's
number moves aside from a letter or a diamond that would cover it.

- **It's proved** that stools are at least a seat's width apart, and so are place settings. Diners are
  clear of the walls, pillars, kitchen, belt and counter. No stool and setting could be added at any mark
  without moving another. All of this holds whether or not a stool can be reached.
- **It's only tested** that stools are outside the loop.

### Doors

A room has up to four doors, from 700 to 2,000 mm wide, which may overlap. Each is measured to its
centre from its wall's west or north end, and always lies wholly within that wall. A door keeps its
position when its wall is changed, as far as that wall allows.

A landing is the floor just inside a door, as wide as it and 900 mm deep. No diner is put on one. If the
belt, the counter, a pillar or the kitchen overlaps one, the door is blocked and the layout is rejected.
Touching is allowed. The take-up goes by this fault as by any other. The counter runs all round the
loop, so where it sticks out of the kitchen it can block a door or an aisle.

- **It's proved** that an accepted layout's landings are clear of all these, and that a door is called
  blocked only if it is, to within 3 mm. Pulling a plan indoors leaves each door within its wall.
- **It's only tested** that the page pulls the plan indoors after each change.

### Aisles

**Add a door** to have the aisles checked. With no door they aren't, so a seat counts even if nobody can
walk to it, and the page says so. **This is no check of fire codes.** It says nothing about escape
routes, or how many exits a room needs.

A walker is a circle as wide as the aisle, which is from 450 to 1,200 mm. It starts with its centre
anywhere on a landing, and never overlaps a wall, a pillar, the kitchen, the belt, the counter or a
diner. Every stool has a diner. A stool counts as a seat only if a walker can get within 150 mm of its
diner, and must count if one 50 mm wider could get within 75 mm. The floor that a walker can cover is
shaded. It's darker where the walker's centre can go, which narrows to nothing at a pinch.

Any other stool is cut off. It's drawn hollow, has no number, and is left out of the count, the table
and the waits. It never rejects a layout or changes its slide. The verdict says how many there are.

- **It's proved** that each stool is a seat or else is cut off. A walker 3 mm wider than the aisle can
  get within 150 mm of each seat's diner, and overlaps nothing after each step of up to 30 mm. No stool
  that must count is cut off, and none is if there's no door.
- **It's only tested** that the 3 mm is enough to keep the walker clear between two steps.

### The verdict

- **It's proved** that a layout is accepted exactly when a slide closes its chain, no two neighbouring
  corners are in one spot, no bend is too tight, the belt is clear, it has a pass that counts, and no
  door is blocked. Any other layout has a fault listed. Each that's listed is real, and names the right
  pillar, corner or door.
- **It's only tested** that every fault is listed.

### Speed

A belt of 200 m with 300 seats works, but is jerky to drag, and more so while it's rejected, since both
slides are then judged. A door adds some 35 ms to each of its moves, and 7 ms to a sample's.

## For a programmer

    stet prove      # proves the claims
    stet test       # runs the tests, many of them in Chromium
    stet release    # writes the site to site/dist

The rules are in site/src/rules, which has no page in it. `Survey` puts them together, and its claims
follow the owner's plan through to each figure. site/src/editor.stet holds the plan, site/src/views
draws it, and views/viewport.stet decides what each pointer does.

The rules and their claims share helpers, such as a pillar's shape, so one slip could change both.
rules/harms.stet and its parts therefore prove the rules on pillars, walls, passes, diners, landings,
walks, plates and laps again, from the owner's own measurements. They also prove that the page isn't too
strict about pillars, walls, passes, doors or room for a stool, to within 3 mm.

rules/model.tests is a second, slow version of the geometry, which calls none of the rules. Generated
loops, rooms and edits are compared with it, for their slide, radii, faults, marks, stools, waits and
plates. Either verdict passes within 2 mm of a limit, or 6 mm for missing the kitchen or where a bend is
already too tight. The model walks a 20 mm grid, so it would miss an aisle that's under 30 mm too
narrow. rules/aisles.tests tries gaps that are 1 or 2 mm too narrow, at any angle.

The spec functions, the measurements in harms and the model look like copies of the code that they
check. Keep them separate from it.

Page tests read the figures, tables and drawings back against answers that were worked out by hand. One
reads back every seat in the largest room, and another follows the example above. The tests share
their plans in rules/helpers.tests, their ways of opening and reading the page in pages.tests, and their
mouse and fingers in views/pointers.tests.

The page uses the starter's look, extra/data_table, extra/zoomable, extra/gestures, extra/undo, icons,
and the widgets for menus, dialogs, toasts, tooltips and shortcuts. It leaves out widgets/tabs, since
the three reports are meant to be compared side by side, and extra/panes, since the sidebar has nothing
that gains from more room.
