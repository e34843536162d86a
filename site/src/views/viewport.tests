import test_tabs { BoundingBox, BrowserTab, css }
import ../pages { Screen, chosen, figure, open_on, open_plan, saved_plan, verdict }
import ../rules/helpers { box, box_with_door, route_through }
import ../rules/plan { Corner, Door, Kitchen, Pillar, Plan, Room, corner_name }
import ../samples { Sample }
import ./pointers {
  hold, middle_pixel, point_at, point_at_pixel, slide, slide_to_pixel, swipe, tap, touch,
  touch_pixel,
}

with test_tabs

test "on a phone, a diamond that's close to other handles is the one that's dragged" {
  set_time_limit(120s)
  (name, index, (x, y)) =
    each(("Bend H", 7, (7680, 5520)), ("Bend I", 8, (7650, 5750)), ("Bend B", 1, (8800, 1900)))
  var plan = Sample.namba.plan()
  tab = open_on(:phone, plan)
  swipe(tab, (x, y), (x - 650, y))
  radius = saved_plan(tab).route.corners[index].radius
  expect radius > plan.route.corners[index].radius and chosen(tab) == name
  plan.route.corners[index].radius = radius
  expect saved_plan(tab) == plan
}

test "on a phone, a pillar that's close to a diamond is the one that's dragged" {
  var plan = Sample.namba.plan()
  tab = open_on(:phone, plan)
  swipe(tab, (8350, 2050), (7700, 2050))
  plan.room.pillars[0].x = 7700
  expect saved_plan(tab) == plan
}

test "on a phone, a tap chooses the diamond or the pillar that it's on" {
  tab = open_on(:phone, Sample.namba.plan())
  for (name, at) in [
    ("Bend H", (7680, 5520)), ("Bend I", (7650, 5750)), ("Bend B", (8800, 1900)),
    ("Pillar 1", (8350, 2050)),
  ] {
    tap(tab, at)
    expect chosen(tab) == name and tab.name_of(css(":focus")) == name
  }
}

// Every kind of part, in and near one another, in the middle of a room where handles are large.
fn huddle() -> Plan {
  pillars = [
    Pillar { x: 7600, y: 4300, size: 900 },
    Pillar { x: 8100, y: 4700, size: 800, is_round: true },
    Pillar { x: 10_900, y: 3600, size: 700 },
    Pillar { x: 9050, y: 1550, size: 500 },
  ]
  doors = [
    Door { wall: :north, position: 8000, width: 2000 },
    Door { wall: :north, position: 9300 },
  ]
  kitchen = Kitchen { x: 5000, y: 2000, width: 1800, depth: 1800 }
  corners = [(7400, 1300), (10_000, 1300), (10_000, 3300), (7400, 3300)]
  Plan {
    room: Room { width: 18_000, depth: 5500, kitchen, pillars, doors },
    route: route_through(corners, radius: 600),
  }
}

type Outline = square | circle | diamond

// A part as it's seen, in pixels of the window.
data Seen { name: Text, outline: Outline, box: BoundingBox }

// How far a point is outside it, or a little less.
fn Seen.distance(self, at: Vector) -> F64 {
  (half_width, half_height) = (@box.width / 2.0, @box.height / 2.0)
  (x, y) = ((at.x - @box.x - half_width).abs(), (at.y - @box.y - half_height).abs())
  match @outline {
    :square => max(x - half_width, y - half_height)
    :circle => Vector { x, y }.length() - half_width
    :diamond => (x + y - half_width) / 2.0.sqrt()
  }
}

// The parts that are drawn as shapes of their own, with the topmost last.
fn seen_parts(tab: BrowserTab, plan: Plan) -> List<Seen> {
  var parts = List<(Text, Outline)>()
  for i in 0..plan.room.doors.size { parts.push(("Door {i + 1}", :square)) }
  for i, pillar in plan.room.pillars {
    parts.push(("Pillar {i + 1}", if pillar.is_round { :circle } else { :square }))
  }

  parts.push(("Kitchen size", :square))
  for i in 0..plan.route.corners.size { parts.push(("Bend {corner_name(i)}", :diamond)) }
  for i in 0..plan.route.corners.size { parts.push(("Corner {corner_name(i)}", :circle)) }
  boxes = tab.bounding_boxes(css(".landing, .pillar > rect, .handle > :not(.reach, text)"))
  expect boxes.size == parts.size
  List.filled_by(parts.size, i => Seen { name: parts[i].0, outline: parts[i].1, box: boxes[i] })
}

// Presses each part at these shares of its width and height, and expects to get whichever part is
// on top there.
fn press_every_part(tab: BrowserTab, plan: Plan, spots: [(F64, F64)], by_finger: Bool) {
  (parts, frame) = (seen_parts(tab, plan), tab.bounding_box(css(".viewport")))
  var pressed = 0
  for part in parts {
    for (across, down) in spots {
      at = Vector {
        x: part.box.x + part.box.width * across,
        y: part.box.y + part.box.height * down,
      }

      (x, y) = (at.x - frame.x, at.y - frame.y)
      top = parts.last_where(it => it.distance(at) < 3.0) else panic("nothing is there")

      // A point on an outline could go either way, and zooming in puts some out of view.
      if top.distance(at) > -1.0 or not (0.0 < x < frame.width and 0.0 < y < frame.height) {
        continue
      }

      if by_finger {
        touch_pixel(tab, Vector { x, y })
        tab.finger_up()
      } else {
        point_at_pixel(tab, Vector { x, y })
        expect tab.name_of(css(".pointed-at")) == top.name
        tab.pointer_down()
        tab.pointer_up()
      }

      expect chosen(tab) == top.name
      pressed += 1

      // A chosen corner hides any diamond that's in the way of its own.
      tab.press("escape")
    }
  }

  expect pressed >= parts.size * spots.size / 2 and saved_plan(tab) == plan
}

test "on a phone, the middle of each part of a sample takes whatever is on top there" {
  set_time_limit(120s)
  plan = each(Sample.namba, Sample.stall, Sample.umeda).plan()
  tab = open_on(:phone, plan)
  tab.click("Pause")
  press_every_part(tab, plan, [(0.5, 0.5)], true)
}

const off_centre: List<(F64, F64)> = [(0.25, 0.5), (0.75, 0.5), (0.5, 0.25), (0.5, 0.75)]

test "a finger takes the part that's on top, at any size or zoom" {
  set_time_limit(120s)
  (screen, is_zoomed) = each((Screen.phone, false), (Screen.phone, true), (Screen.tablet, false))
  tab = open_on(screen, huddle())
  if is_zoomed {
    tab.click("Zoom in")
    test_tabs.wait(1s)
  }

  press_every_part(tab, huddle(), off_centre, true)
}

test "a mouse lights up the part that's on top, and takes it" {
  set_time_limit(120s)
  tab = open_plan(huddle())
  tab.resize(390, 800)
  press_every_part(tab, huddle(), off_centre, false)
}

test "a near miss takes a handle, from the floor, a straight or the kitchen" {
  tab = open_on(:phone, box())
  for (name, at) in [
    ("Corner B", (7450, 2000)), ("Corner C", (6560, 5000)), ("Corner A", (550, 2000)),
    ("Bend B", (6120, 2500)),
  ] {
    tap(tab, at)
    expect chosen(tab) == name
  }
}

test "where the belt runs over a landing, the door is taken right up to its edge" {
  var plan = box_with_door(:south, 4000)
  plan.room.depth = 5500
  plan.room.kitchen.depth = 5500
  tab = open_on(:tablet, plan)

  // The belt's edge is at y = 5,089, and its straight can be taken as far as 5,134.
  tap(tab, (4000, 5110))
  expect chosen(tab) == "Door 1"
  tap(tab, (4000, 5060))
  expect chosen(tab) == "Straight C–D"
}

fn floor_width(tab: BrowserTab) -> F64 { tab.bounding_box(css("#floor")).width }

fn expect_namba_untouched(tab: BrowserTab) {
  expect figure(tab, "links")[0] == "447" and verdict(tab).starts_with("Accepted.")
  expect saved_plan(tab) == Sample.namba.plan() and tab.is_disabled("Undo")
}

test "a pinch zooms, though one of its fingers is on a straight" {
  set_time_limit(120s)
  (on_floor, on_straight) = each((1, 2), (2, 1))
  tab = open_on(:phone, Sample.namba.plan())
  width = floor_width(tab)
  for finger in [1, 2] {
    touch(tab, if finger == on_floor { (6500, 3700) } else { (5000, 5200) }, finger: finger)
  }

  slide(tab, (6500, 2700), finger: on_floor)
  slide(tab, (5000, 6200), finger: on_straight)
  tab.finger_up(finger: 1)
  tab.finger_up(finger: 2)
  expect_namba_untouched(tab)
  expect floor_width(tab) > 1.3 * width
}

test "when one finger of a pinch lifts, the other pans, and the part stays chosen" {
  set_time_limit(120s)
  tab = open_on(:phone, Sample.namba.plan())
  width = floor_width(tab)
  touch(tab, (5000, 5200))
  touch(tab, (6500, 3700), finger: 2)
  slide(tab, (6500, 2700), finger: 2)
  slide(tab, (5000, 6200))
  tab.finger_up(finger: 2)
  zoomed = tab.bounding_box(css("#floor"))
  expect zoomed.width > 1.3 * width

  slide(tab, (5500, 6200))
  panned = tab.bounding_box(css("#floor"))
  expect panned.x > zoomed.x + 10.0 and panned.width.is_near(zoomed.width, 0.01)
  tab.finger_up()
  expect chosen(tab) == "Straight G–H"
  expect_namba_untouched(tab)
}

test "a finger neither takes over nor drops what the mouse is dragging" {
  set_time_limit(120s)
  var plan = box()
  tab = open_on(:tablet, plan)
  hold(tab, (7000, 2000), (8000, 1500))
  swipe(tab, each((7000, 5000), (9000, 7000)), (8000, 6000))
  expect saved_plan(tab) == plan
  point_at(tab, (8500, 1500))
  tab.pointer_up()
  (plan.route.corners[1].x, plan.route.corners[1].y) = (8500, 1500)
  expect saved_plan(tab) == plan
}

test "a second finger puts back what the first had dragged, until both have lifted" {
  set_time_limit(120s)
  var plan = Sample.namba.plan()
  tab = open_on(:phone, plan)
  belt = tab.attribute(css("#belt"), "d")
  touch(tab, (5000, 5200))
  slide(tab, (5000, 4700))
  expect tab.attribute(css("#belt"), "d") != belt
  touch(tab, (6500, 3700), finger: 2)
  expect tab.attribute(css("#belt"), "d") == belt
  expect_namba_untouched(tab)
  tab.finger_up(finger: 2)
  slide(tab, (5000, 4200))
  tab.finger_up()
  expect_namba_untouched(tab)

  swipe(tab, (5000, 5200), (5000, 5000))
  (plan.route.corners[6].y, plan.route.corners[7].y) = (5000, 5000)
  expect saved_plan(tab) == plan
}

// Every kind of thing that a finger can land on.
const landing_places: List<Text> = [
  `[aria-label="Corner B"]`,
  `[aria-label="Bend D"]`,
  `[aria-label="Straight C–D"]`,
  ".pillar",
  ".landing",
  ".kitchen > rect",
  ".kitchen-size",
  ".stool",
  "#floor",
  ".viewport",
]

// Its middle, in pixels of the viewport. For that itself, it's a corner that the plan doesn't
// reach.
fn landing_point(tab: BrowserTab, place: Str) -> Vector {
  if place == ".viewport" { Vector { x: 150.0, y: 1.0 } } else { middle_pixel(tab, place) }
}

test "wherever two fingers land, the plan grows as they spread, and no part changes" {
  set_time_limit(120s)
  var plan = box_with_door(:south, 5000)
  plan.room.pillars = [Pillar { x: 3000, y: 3500, size: 500 }]
  (plan.room.depth, plan.room.kitchen.depth) = (6500, 6500)
  tab = open_on(:phone, plan)
  expect tab.bounding_box(css("#plan")).y > tab.bounding_box(css(".viewport")).y + 2.0
  tab.click("Pause")
  (width, belt) = (floor_width(tab), tab.attribute(css("#belt"), "d"))
  first = each(0..landing_places.size)

  // The first finger may have dragged before the second lands, and either may lift first.
  for (apart, dragged, lifts_first) in [(1, 0.0, 1), (2, 20.0, 2), (5, 20.0, 1)] {
    start = landing_point(tab, landing_places[first])
    other = landing_point(tab, landing_places[(first + apart) % landing_places.size])
    touch_pixel(tab, start, finger: 1)

    // One finger that moves on the strip scrolls the page, since it isn't on the plan.
    is_on_strip = landing_places[first] == ".viewport"
    anchor = if is_on_strip { start } else { start + Vector { x: dragged, y: dragged } }
    slide_to_pixel(tab, anchor, finger: 1)
    touch_pixel(tab, other, finger: 2)
    slide_to_pixel(tab, anchor + (other - anchor) * 1.2, finger: 2)
    expect floor_width(tab).is_near(1.2 * width, 0.02 * width)

    // The finger that stays drags nothing, and nor does another that joins it.
    tab.finger_up(finger: lifts_first)
    slide_to_pixel(tab, Vector { x: 150.0, y: 150.0 }, finger: 3 - lifts_first)
    straight = middle_pixel(tab, `[aria-label="Straight A–B"]`)
    touch_pixel(tab, straight, finger: 3)
    slide_to_pixel(tab, straight - Vector { y: 20.0 }, finger: 3)
    expect tab.attribute(css("#belt"), "d") == belt
    tab.finger_up(finger: 3 - lifts_first)
    tab.finger_up(finger: 3)
    expect saved_plan(tab) == plan and tab.is_disabled("Undo")
    tab.click("Zoom out")
    test_tabs.wait(1s)
    expect floor_width(tab).is_near(width, 0.1)
  }
}

test "a pinch that begins on a part keeps the floor under both fingers" {
  tab = open_on(:tablet, box())
  tab.click("Zoom in")
  test_tabs.wait(1s)
  (bend, straight) = (`[aria-label="Bend B"]`, `[aria-label="Straight C–D"]`)
  (first, second) = (middle_pixel(tab, bend), middle_pixel(tab, straight))
  touch_pixel(tab, first, finger: 1)
  touch_pixel(tab, second, finger: 2)
  slide_to_pixel(tab, first + (first - second) * 0.1, finger: 1)
  slide_to_pixel(tab, second + (second - first) * 0.2, finger: 2)
  expect (middle_pixel(tab, bend) - (first + (first - second) * 0.1)).length() < 2.0
  expect (middle_pixel(tab, straight) - (second + (second - first) * 0.2)).length() < 2.0
}

test "the zoom buttons are clear of the walls, in a window of any shape" {
  set_time_limit(120s)
  tab = open_plan(Sample.tenma.plan())
  for (width, height) in [
    (1280, 800), (1440, 1000), (1000, 900), (1920, 1400), (800, 1100), (390, 800),
  ] {
    tab.resize(width, height)
    expect not tab.bounding_box(css(".zoomable-buttons")).overlaps(tab.bounding_box(css(".walls")))
  }
}
