# Sushi Belt Loop

Drag a sushi conveyor round a dining room. The page closes the loop with whole chain links, finds
how closely plates can ride on the bends, and fits seats along the counter. It gives each seat's
wait from the kitchen, and the laps that a plate gets before it has to come off.

It's a web page with no server, written in Stet. Stet's pages are experimental, and this one has
been tried only in Chromium.

    stet run --watch    # serves it at http://127.0.0.1:8080 (needs Node 22.15 or later)
    stet prove          # proves the claims
    stet test           # runs the tests, many of them in Chromium
    stet release        # writes the site to site/dist

## Using it

- Drag a **letter** to move a corner, and a **diamond** to set its bend's radius. Straights, pillars
  and the kitchen can be dragged too. Things move in steps of 50 mm, or 10 mm with Shift.
- Click anything to type its measurements. A straight can be given another corner, or be made the
  one that takes up the slack. The arrow keys nudge, Delete removes and Escape cancels a drag.
- Enter the plate size, link length and belt speed beside the plan. Point at a stool for its wait.
- The plan is saved in the browser, and has Undo. **Layouts** has four to start from, and the link
  button copies an address that holds the whole plan.

## Where the brief was silent

These are the choices that the owner may want to overrule.

- **Taking up slack.** No straight in a closed loop can change length alone. So the chosen straight
  slides sideways with its two bends, by up to 250 mm, and the loop grows or shrinks to a whole
  number of links. If it can't, as between a left bend and a right one, the layout is rejected and a
  button finds a straight that can.
- **Spacing.** Plates ride a whole number of links apart, and keep a least gap that the owner sets.
  Spare links widen one gap. The tightest bend is taken as a full circle, so a very short bend may
  cost more room than it strictly needs.
- **Laps.** A plate stays fresh for a time that the owner sets, and is taken off in the kitchen, so
  only whole laps count. A belt too slow for one fresh lap gets a warning, and isn't rejected.
- **Waits** run from the last place that the belt was in the kitchen, since it may pass through twice.
- **The kitchen** is reached if the belt's centre line enters it.
- **The belt's width** is a plate, the gap and two 10 mm rails. Two stretches cross if their edges
  overlap. A layout is also rejected if it runs into a wall, or has a bend whose radius is under a
  link's length or leaves the inner rail less than 40 mm. Bends that don't fit are tightened.
- **Seats** are on the outside of the loop, and a diner takes up a circle 500 mm across. Aisles,
  doors and fire codes aren't checked.
- Lengths run along the centre line, as if each link bent with it.

## The rules, and how they're kept

The rules are in site/src/rules, which has no page in it. `Survey` puts them together. The track is
worked out in floating point, and is then marked every 10 mm, to the nearest millimetre. The proofs
are about whole numbers and those marks, and hold for calls that return. **Shaping the track,
reading its radii and placing the marks on it are only tested,** as is some of the code that hands
one rule's answer to the next.

| Rule | Proved | Only tested |
|-|-|-|
| The loop is a whole number of links | The listed pieces add up to exactly a whole number of the owner's links, and the step that makes them do so changes one piece alone. | That the piece is the chosen straight, and that a slide is found when there should be one. That the drawn track is as long as the chain, to 0.001 mm, is checked on every call. |
| Plate spacing clears the tightest bend | On an accepted layout, the spacing passes the clearance formula for every bend's radius. It's the fewest links that do, and no two plates are fewer links apart, either way round. | That the formula, arc − arc³/24r², errs on the safe side of the true chord, and that no two plates touch as they ride generated layouts. |
| A belt that crosses itself, hits a pillar or misses the kitchen is rejected | A layout is accepted exactly when its chain closes, no radius is too small, a mark is in the kitchen, and no mark is too near a pillar, a wall or another stretch of belt. Any other has a fault listed. | That the message names the right fault, and where one stretch ends and another begins. |
| Seats fit | Seats are a seat's width apart, and clear of the walls, pillars, kitchen and belt. No more could be added at any mark without moving one. | Where each stool stands relative to the belt. The count isn't promised to be the most that any arrangement could reach. |
| A plate comes off while it's fresh | Its laps fit in the time allowed, and one more wouldn't. | |
| Each seat's wait | The search finds the nearest mark upstream that's in the kitchen, and a distance becomes a time to the nearest second. | Putting those two together for each seat. A distance may be out by a mark. |

Nothing that the page draws is proved. Page tests drag, type, undo, reload and share, and read the
figures, tables and drawings back against answers that were worked out by hand.

A belt of 200 m with 300 seats works, but is jerky to drag.

## Stet's parts

The page uses the starter's look, extra/data_table, extra/zoomable, extra/undo, icons, and the
widgets for menus, dialogs, toasts, tooltips and shortcuts. It leaves out widgets/tabs, since the
three reports are meant to be compared side by side, and extra/panes, since the sidebar has nothing
that gains from more room.
