# Reviews

## 2027-01-09, at 10e632c

One bug was found. Lengths are in millimetres, and a corner is (x, y) or (x, y, radius).

"The box" has a room of 10,000 by 8,000 with no pillars or doors, and a kitchen at (0, 0) that's
2,000 by 8,000. Its corners are (1000, 2000), (7000, 2000), (7000, 5000) and (1000, 5000), each of
radius 500, and B–C takes up the slack. Plates are 150, the least gap is 8, and links are 80.

### What was tried

All of this was on the served page, in Chromium, unless it says otherwise.

- 600 generated plans, with values at their limits and corners doubled up or on the walls. None broke
  the page. On the 128 that were accepted, the drawn plates kept their gap and matched their note, the
  pieces added up, and the laps and the wait between plates were right.
- 80 accepted rooms with doors and pillars. Their drawings were measured by separate code, for
  clearances, landings, each seat's distance from the kitchen, and which seats can be walked to. All agreed.
- In the rules alone, 1,500 edited samples. Those that were accepted were lettered from each corner
  and both ways round, which changed no verdict. They were also given another corner in each straight.
  That got 16 of them rejected, as when the new corner fell on an old one, which the verdict then says.
- From 1 to 2,000 plates, with 107 and 108 on a belt that holds 107. Odd entries such as `1e2`,
  `76,2` and `1,000`. Leaving a half-typed field by a click, a drag, Escape or another tab's change.
- Undo after removing and replacing things, two tabs, a link opened twice, and Back after a link.
- A belt of 223 m with 390 stools, four doors and 1,860 plates. A nudge takes about 0.3 s.

### Bug: a bend that fits is tightened, which can cost plates or reject a good layout

**Input.** The box's room and belt, with H–A as the take-up and these corners. All but F have a
radius of 500.

    A (1000, 2000)   B (7000, 2000)   C (7000, 5000)        D (5000, 5000)
    E (5000, 4400)   F (4300, 4400, 300)   G (4300, 6000)   H (1000, 6000)

**The right answer.** D and E share a side of 600, so each is rightly tightened to 300. E–F is 700
long, which leaves 400 for F, and F asks for only 300. README.md tightens just the "bends that don't
fit". So F should be 300, and the spacing "160 mm", with "2 links · 123 plates". The page gives just
that once 300 is typed for D and E, which is the radius that they already have.

**What it did.** Corner F says "It turns 90°, and only 262 mm fits", while "Pieces of track" has
137.5 of straight on one side of it and 837.5 on the other. F becomes the tightest bend, and the
spacing is "240 mm", with "3 links · 82 plates". Typing 375 for F then gives "only 300 mm fits".

**It can also reject a layout.** Move F and G to x = 4450, and give F a radius of 150. There's room
for 250, so it should be accepted, as it is once 300 is typed for D and E. The page says "Rejected.
Bend F is tighter than the 129 mm that this belt can take."

**It doesn't need mixed radii.** With F and G at x = 4100 and every radius 500, F is listed for the
fitter as R 450, with 150 and 650 of straight beside it.

### For the owner to decide

These aren't counted as bugs. README.md or a claim names the first four as gaps.

1. **The seat count depends on how the loop is lettered.** In Umeda arcade, move B and C to x = 9550.
   It has 30 seats, and "1 seat can't be reached". The same belt, with its corners lettered the other
   way round, has 31 and none cut off. Other edited samples differed by two. Should the page try more
   than one way of setting out the stools?
2. **A kink that can't be seen may cost a third of the plates.** Add a corner of radius 200 to the box
   at (4000, 2000), and it still has 107 plates. At (4000, 1999) it has 71, 240 apart, since that bend
   is taken as a full circle.
3. **Plates that sit between the pins could touch.** The box with plates of 180, a gap of 5, links of
   200 and radii of 200 is accepted, at one link apart and "11.8 mm clear". By hand, plates on the
   middles of rigid links would overlap there by 7. The page itself doesn't say that it assumes a plate
   over a pin. Is that how the chain carries them?
4. **"Find a straight that can" may pick one that's rejected, though others are accepted.** In the
   box's room, take (1000, 2000), (7000, 2000), (7000, 4000), (4000, 4000), (4000, 6000) and
   (1000, 6000), with C–D as the take-up, and square pillars of 400 at (5000, 1711) and (5000, 2289).
   The button picks A–B, and "The belt hits pillar 1". B–C, E–F and F–A are each accepted.
5. **Backspace removes the chosen corner from outside the plan too,** as when the Layouts menu is open
   or "Fill the belt" has the focus. No message says so, though Undo brings it back.
6. **A saved plan that can't be read is replaced by Namba horseshoe without a word.** This was seen
   only by cutting the saved text short by hand.

## 2027-01-09, second review, at 890dee2

Two bugs were found, both on a touch screen. No new fault was found in the rules. The code hasn't
changed since the review above, so its bug is still open.

### What was tried

All of this was on the site that `stet release` builds, in Chromium. Touch was Chromium's emulation of
it, and no real phone or tablet was tried.

- 700 edited samples, with slanting straights, any take-up and links from 20 to 200. Separate code tried
  slides every 0.25 mm, and agreed on the 52 that can't close. It also agreed with the slides and the
  pieces' lengths on the 515 that were accepted. It tightens bends as the page does.
- Each of those was mirrored east to west, and about a diagonal. No figure or verdict changed.
- The close-up's advice on radii was followed 531 times. It held wherever the bends fitted and the
  layout was still accepted.
- A corner added to each straight of each sample, and removed again. Double clicks, sorted tables across
  a change of layout, and printing Umeda arcade in dark mode.
- Full-width digits from a Japanese keyboard, the wheel over a field, and entries that are pulled indoors.
- Links that are old, from a later version, cancelled or followed by a full stop. Going Back to a page
  whose plan another tab had changed meanwhile. None lost any work.
- A press on the middle of every handle and pillar of the samples, on a desk, a tablet and a phone.

### Bug 1: on a touch screen, a typed measurement is lost or ignored when the plan is touched next

**Input.** Namba horseshoe, on a touch screen of 1180 by 820 or 390 by 844. Tap corner B, and type 250
for "Bend radius". Without pressing Enter, tap corner C.

**The right answer.** B has a radius of 250, which gives 449 links, "240 mm" and "3 links · 149 plates".
That's what the same steps give with a mouse, as inspector.tests requires, and what a tap on the bare
floor gives.

**What it did.** The 250 is thrown away with no message, and there's nothing to undo. B is still 600,
and the page says 447 links, "160 mm" and "2 links · 223 plates". B's field is no longer shown, so the
loss is easy to miss. A pillar's size and the kitchen's width are lost in the same way, so someone who
taps from pillar to pillar, typing in a survey, gets a verdict on the old sizes.

**A field that stays in view disagrees with the figures.** On the tablet, type 200 for "Plate size",
and then drag pillar 4 south by 40 pixels. The pillar moves and the plan is saved, but with plates of
150. The field still reads 200, beside "Accepted" and a spacing of "160 mm", at which those plates would
overlap. With a mouse, the same steps give "240 mm". Enter, or a tap on the floor, puts it right.

### Bug 2: on a phone, dragging a diamond or a pillar can move something else

**Input.** Namba horseshoe, on a touch screen of 390 by 844. Put a finger on the very middle of each of
these, and drag it 20 pixels west, starting from the sample each time. No other handle is drawn there.

**The right answer.** The part under the finger changes. README.md says that a diamond sets its bend's
radius, and that pillars can be dragged. With a mouse on a desk, each of these is the one that's chosen.

**What it did.**

| Dragged | What changed instead |
|-|-|
| H's diamond | Corner H moves from x = 8000 to 7350, and two seats go. |
| I's diamond | Corner I moves from x = 8000 to 7350, and two seats go. |
| B's diamond | C's radius goes from 600 to 920. |
| Pillar 1 | D's radius goes from 500 to 270, and 223 plates become 149. |

A tap chooses the same wrong part. Zooming in doesn't help, and nor does choosing the corner first. B's
diamond also gives C's in Station stall and Umeda arcade. On a tablet of 820 by 1180, H's diamond in
Namba gives I's. Undo puts each back.

### For the owner to decide

These aren't counted as bugs.

1. **A pinch to zoom reshapes the belt, if a finger lands on a part.** On the phone, a third of Namba's
   floor is some part or its unseen rim. Spread two fingers north and south from (6500, 3700), which is
   bare floor, and (5000, 5200), which is on G–H. Nothing zooms, and the plan is saved as "Rejected. The
   belt crosses itself." grip.tests has a second finger leave a drag alone, so it may be meant.
2. **While the plan is zoomed in, Tab chooses parts that are out of view,** and the view doesn't follow.
   In Umeda arcade, zoom in twice and Tab to corner A.
