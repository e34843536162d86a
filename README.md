# Sushi Belt Loop

Drag a sushi conveyor round a dining room. The page closes the loop with whole chain links, finds
how closely plates can ride on the bends, and fits seats along the counter. It gives each seat's
wait from the kitchen, and the laps that a plate gets before it has to come off.

It's a web page with no server, written in Stet. Stet's pages are experimental, and this one has
been tried only in Chromium. Touch has been tried only in Chromium's emulation of it.

    stet run --watch    # serves it at http://127.0.0.1:8080 (needs Node 22.15 or later)
    stet prove          # proves the claims
    stet test           # runs the tests, many of them in Chromium
    stet release        # writes the site to site/dist

## Limits

- **This is no check of fire codes.** It says whether a diner can walk to a seat, and nothing about
  escape routes or how many exits a room needs.
- **With no door, aisles aren't checked,** and a seat counts even if nobody can walk to it. The page
  says so.
- **A plate is centred over a pin of the chain, and lengths run along the centre line,** as if each
  link bent with it. Plates that sat between the pins of rigid links would come closer on a bend than
  the page says.
- **Lettering a loop differently may change its seats** by one or two.
- **A very slight bend costs as much spacing as a full one** of its radius.
- **"Find a straight that can" looks only at closing the chain.** The layout may be rejected with the
  straight that it picks, and accepted with another.
- **Backspace removes the chosen part,** wherever the focus is, except while typing in a field.
- **Tab doesn't move a zoomed view,** so it may choose a part that's out of sight.
- **A saved plan that can't be read gives way to the first sample,** with no message.

## Using it

- Drag a **letter** to move a corner, and a **diamond** to set its bend's radius. Straights, pillars,
  doors and the kitchen can be dragged too. Things move in steps of 50 mm, or 10 mm with Shift.
- A press on a letter, diamond, pillar or door takes that part, or the one on top where they overlap.
  Elsewhere, a near miss takes a handle.
- Two fingers zoom the plan, wherever they land. The second cancels any drag that the first began, and
  leaves nothing to undo. No part is dragged until both have lifted.
- Click anything to type its measurements. A pillar is measured to its centre, and the kitchen to its
  north-west corner. A straight can be given another corner, or be made the one that takes up the slack.
- What's typed is entered by Enter, by leaving its field, or by touching the plan. It goes to the part
  that it was typed for, and is a step of its own for Undo.
- Tab chooses a part, and Enter goes to its measurements. The arrow keys nudge, Delete removes and
  Escape cancels a drag.
- Making the room smaller pulls corners, pillars, doors and the kitchen inside it. Only Undo puts
  them back.
- **Add a door** to have the aisles checked. The floor that a walker can cover is shaded, and is darker
  where its centre can go, which narrows to nothing at a pinch. Stools that are cut off are hollow.
- Enter the plate size, link length and belt speed beside the plan. Point at a stool for its wait.
- Untick **Fill the belt** to say how many plates are on it, and see how long a diner waits between them.
- The plan is saved in the browser, and has Undo. **Layouts** has five to start from, and the link
  button copies an address that holds the whole plan. Opening either asks before it replaces your work.

## What the owner has decided

- **The kitchen.** A pass is an unbroken stretch of the centre line in the kitchen, its edge included.
  It counts if it's at least 450 mm long, and short passes aren't added together. A layout with no
  pass that counts is rejected. Within 20 mm of that length, a pass may be judged either way.
- **Waits** run from the end of the last pass that counts, since there may be several. Plates go on
  and come off only in such a pass, and a seat that faces one has no wait.
- **Which way the take-up slides.** The shortest slide each way is found, and no others are tried. The
  shorter is taken, unless the layout is accepted only at the longer. Every figure, fault and drawing
  is of the slide that was taken.
- **Two neighbouring corners that are drawn in one spot** reject the layout, whichever straight takes
  up the slack, and aren't also called tight bends. If the straight between them is the take-up, it
  slides across the way that the belt came to it.
- **A link** is from 20 to 200 mm, to a hundredth, and a finer length is refused. Links, chains and
  spacings are shown exactly. Plans that were saved or shared with a link in tenths open as they were.
- **Doors.** A room has up to four, from 700 to 2,000 mm wide, which may overlap. Each is measured to
  its centre from its wall's west or north end, and always lies wholly within that wall. Plans from
  before there were doors open with none, and an aisle of 600 mm.
- **A landing** is the floor just inside a door, as wide as it and 900 mm deep. No diner is put on
  one. If the belt, the counter, a pillar or the kitchen overlaps one, the door is blocked and the
  layout is rejected. Touching is allowed. The take-up goes by this fault as by any other.
- **Aisles.** A walker is a circle as wide as the aisle, from 450 to 1,200 mm. It starts with its
  centre anywhere on a landing, and never overlaps a wall, a pillar, the kitchen, the belt, the counter
  or a diner. Every stool has a diner. A seat counts only if a walker can get within 150 mm of its
  diner, and must count if one 50 mm wider could get within 75 mm. Any other is cut off.
- **A seat that's cut off** has no number, and is left out of the count, the table and the waits. It
  never rejects a layout or changes its slide. The verdict says how many there are.
- **A door** keeps its position when its wall is changed, as far as that wall allows. The counter runs
  all round the loop, so where it sticks out of the kitchen it can block a door or an aisle.
- **Plates on the belt.** The belt is filled unless the owner asks for a number of plates, from 1 to
  2,000. Those are spread evenly: counting the marked plate as 0, plate k rides k × links ÷ plates
  links behind it, rounded down. The spacing that's shown is then the shortest distance along the belt
  from one plate to the next, and a diner's wait between plates is the longest, at the belt's speed.
  The links, seats, waits from the kitchen and laps stay as they are. The number is 60 at first, and
  is kept while the belt is filled. Older plans and the samples open filled.
- **More plates than fit.** The owner may ask for more than a full belt holds, or shorten the loop
  afterwards. Plates must still clear the tightest bend, so only as many as a full belt holds are put
  out, spread evenly, and the verdict says so. The layout isn't rejected. The number that was asked
  for is kept, and the rest are put out once there's room.
- **Bends that don't fit.** Two bends on too short a side give way in proportion. If one is tightened
  further by its other side, its neighbour gets the room that's left, up to the radius that it asked
  for. So a bend is tighter than was asked only if no straight is left on one side of it. The radii
  don't depend on how the loop is lettered.

## Where the brief was silent

These are the choices that the owner may want to overrule.

- **Taking up slack.** No straight in a closed loop can change length alone. So the chosen straight
  slides sideways with its two bends, by up to 250 mm, and the loop grows or shrinks to a whole
  number of links. If it can't, as between a left bend and a right one, the layout is rejected and a
  button finds a straight that can. Slides are tried every 5 mm, so one that's enough for only a
  moment between two of those may be missed.
- **Spacing.** Plates ride a whole number of links apart, and keep a least gap that the owner sets.
  On a filled belt, spare links widen one gap. The tightest bend is taken as a full circle, so a very
  short bend may cost more room than it strictly needs. So may a gap that's within 2.5 mm of the least.
  The close-up of that bend shows how closely plates can ride, however few are put out.
- **Laps.** A plate stays fresh for a time that the owner sets, and is taken off in the kitchen, so
  only whole laps count. A belt too slow for one fresh lap gets a warning, and isn't rejected.
- **The belt's width** is a plate, the gap and two 10 mm rails. Two stretches cross if their edges
  overlap. A layout is also rejected if it runs into a wall, or has a bend whose radius is under a
  link's length or leaves the inner rail less than 40 mm.
- **Seats** are on the outside of the loop, and a diner takes up a circle 500 mm across.
- **A pinch** that begins on a part leaves that part chosen. If one finger lifts, the other pans.
- **A seat's number** moves aside from a letter or a diamond that would cover it.

## The rules, and how they're kept

The rules are in site/src/rules, which has no page in it. `Survey` puts them together, and its
claims follow the owner's plan through to each figure.

### What no proof covers

- **The belt's shape is only tested.** That's its bends, its length, which way round it runs, and
  where stools and plates stand along it. The proofs go by the shape that was worked out, once the
  take-up has slid.
- **How far a bend is tightened is only tested,** on generated loops. The spacing and "too tight" are
  proved of the tightened radius.
- **Clearances are proved only at the marks.** These are points every 10 mm along the belt's centre
  line, to the nearest millimetre. Tests check the belt and counter between them, to within 2 mm.
- **The page is only tested:** what it shows and draws, and dragging, pinching, typing, Undo, saving and
  sharing.
- A proof is about the answer that's given. It doesn't rule out a crash or a hang.

### What's proved of each rule

**The loop is a whole number of links, taken up in the chosen straight.**
- Proved: The pieces add up to a whole number of links, and only that straight's two corners move.
  Every other piece is listed at its length, rounded down to 0.1 mm.
- Proved: If either slide that's found is accepted, the layout is. The longer is taken only if it alone
  is accepted. The button picks a straight that has a slide, though the layout may still be rejected.
- Checked on every call: The track is as long as the chain, to 0.001 mm.
- Only tested: Finding the shortest slide each way, sideways and within 250 mm, and so whether a straight
  really "can't take up the slack". The take-up's own listed length, which may be up to 5 mm over.

**Plate spacing clears the tightest bend.**
- Proved: A filled belt's spacing is the fewest links that pass the clearance formula on every bend, and
  there always is one. However many plates are asked for, no two are fewer links apart.
- Only tested: That passing the formula, arc − arc³/24r², keeps real plates their least gap apart.

**The plates that are asked for are spread evenly.**
- Proved: All of them are put out if they fit, and otherwise as many as do. Plate k rides
  k × links ÷ plates links behind the marked one, rounded down, and no two distances between neighbours
  differ by more than a link. The spacing and the wait between plates are those of these plates.
- Only tested: That the number of plates changes no verdict, link, seat, wait from the kitchen or lap.

**A belt that crosses itself, hits a pillar or misses the kitchen is rejected.**
- Proved: A layout is accepted exactly when all of these hold.
  - A slide was found that closes the chain.
  - No two neighbouring corners are in one spot, and no bend is too tight.
  - The belt is clear of the pillars, the walls and its own other stretches. Marks are on different
    stretches once they're three of the least radius apart along the belt.
  - It has a pass that counts, which is 46 marks in a row in the kitchen.
  - No door is blocked.
- Proved: Any other layout has a fault listed. Each that's listed breaks one of those conditions, and
  names the right pillar, corner or door. A corner that shares its spot is never called too tight.
- Only tested: That every fault is listed, and that "crosses itself" means just that the belt's edges
  overlap. That 46 marks are a pass of 450 mm, to within 20.

**Stools fit, whether or not they can be reached.**
- Proved: Stools are at least a seat's width apart, and so are place settings. Diners are clear of the
  walls, pillars, kitchen, landings, belt and counter. No stool and setting could be added at any mark
  without moving another. **Another arrangement may still seat more.**
- Only tested: That stools are outside the loop.

**On an accepted layout, every landing is clear.**
- Proved: No pillar, kitchen, belt, counter or diner overlaps a landing. A door is called blocked only if
  a pillar, the kitchen, the belt or the counter is on its landing, to within 3 mm. Pulling a plan
  indoors leaves each door wholly within its wall.
- Only tested: That the page pulls the plan indoors after each change.

**Once there's a door, every seat that's counted can be walked to.**
- Proved: Each stool is a seat or else is cut off. A walker 3 mm wider than the aisle can get from a
  landing to within 150 mm of each seat's diner, and overlaps nothing after each step of up to 30 mm.
  A stool is never cut off if a walker 50 mm wider could get within 75 mm, or if there's no door.
- Only tested: That the 3 mm is enough to keep the walker clear between two steps.

**A plate comes off while it's fresh, if the belt is fast enough for one lap.**
- Proved: Its laps fit in the time allowed, and one more wouldn't. It goes on and comes off in a pass
  that counts, and the marked plate's age stays under the limit.
- Only tested: The warning for a slower belt, which is accepted with 0 laps, and whose plates go stale.

**Each seat's wait runs from the kitchen.**
- Proved: A seat's distance is 10 mm for each mark back to the last pass that counts. Its wait is that
  distance at the belt's speed, to the nearest second. Seats are numbered in the order that a plate
  passes them, and the longest wait is the longest of theirs.
- Only tested: That this is the true distance, which it may exceed by some 20 mm. A belt that enters or
  leaves the kitchen only between two marks isn't noticed to.

### How the rules are checked again

The rules and their claims share helpers, such as a pillar's shape, so one slip could change both.
harms.stet and harms/ therefore prove the main rules again from the owner's own measurements: those
on pillars, walls, passes, diners, landings, walks, plates and laps. They also prove that the page
isn't too strict about pillars, walls, passes, doors or room for a stool, to within 3 mm.

model.tests is a second, slow version of the geometry, which calls none of the rules. Generated loops,
rooms and edits are compared with it, for their slide, radii, faults, marks, stools, waits and plates.
Either verdict passes within 2 mm of a limit, or 6 mm for missing the kitchen or where a bend is already
too tight. The model walks a 20 mm grid, so it would miss an aisle that's under 30 mm too narrow.
aisles.tests tries gaps that are 1 or 2 mm too narrow, at any angle.

Page tests read the figures, tables and drawings back against answers that were worked out by hand.
One reads back the number and wait of every seat in the largest room. Others check that a touch enters
each field as Enter would, that a press takes the part that's seen on top, and that a pinch changes no
part, wherever it lands.

### Speed

A belt of 200 m with 300 seats works, but is jerky to drag, and more so while it's rejected, since
both slides are then judged. A door adds some 35 ms to each of its moves, and 7 ms to a sample's.

## Stet's parts

The page uses the starter's look, extra/data_table, extra/zoomable, extra/gestures, extra/undo, icons,
and the widgets for menus, dialogs, toasts, tooltips and shortcuts. It leaves out widgets/tabs, since
the three reports are meant to be compared side by side, and extra/panes, since the sidebar has nothing
that gains from more room.
