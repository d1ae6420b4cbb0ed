import random
import test_tabs { BrowserTab, becomes_true, css, wait }
import ./dot
import ./helpers/pixels { Color, color_of, draw, is_lit }
import ./helpers/samples { high_pour, plain_pour, sample_pour, saved_card }
import ./helpers/tabs { Counts, counts, full_jar, open_page }
import ./jar { Jar, Setting }
import ./pour { Pour }

with test_tabs

fn open_room() -> BrowserTab { open_page(has_show: true, size: (800, 500), has_gpu: true) }

// These tests work out for themselves where things belong, and don't ask the camera.
fn pixel_of(at: Point) -> Point { point(400.0 + at.x * 3.0634, 435.0 - at.y * 3.0634) }

fn point_at(tab: BrowserTab, at: Point) {
  tab.point_at(css("canvas"), pixel_of(at).x, pixel_of(at).y)
}

fn mouse_drag(tab: BrowserTab, from: Point, to: Point) {
  point_at(tab, from)
  tab.pointer_down()
  point_at(tab, to)
  wait(700ms)
  tab.pointer_up()
}

fn color_at(tab: BrowserTab, at: Point) -> Color { color_of(tab, pixel_of(at)) }

test "the first screen has a jar of colored beads on a stand" {
  set_time_limit(4m)
  tab = open_room()
  draw(tab)
  pose = Jar.new().pose()
  strata = List.filled_by(12, k => color_at(tab, pose.to_room(point(2, F64(k) * 1.5 + 2.0))))
  expect strata.any(color => color.r > color.b + 40) and strata.any(color => color.b > color.r + 40)
  expect is_lit(color_at(tab, pose.to_room(point(jar.half_width, jar.depth))))
  expect is_lit(color_at(tab, point(-71, 25)))
  expect not is_lit(color_at(tab, point(25, 95)))

  // The loose end has a white ring around it.
  ring = color_at(tab, pose.to_room(Chain.new().in_jar.mouth()) + point(0, 1.6))
  expect min(ring.r, min(ring.g, ring.b)) > 170
}

test "a browser without WebGPU is told so" {
  tab = open_page(has_show: true)
  wait(100ms)
  expect tab.is_visible("This page needs WebGPU.")
}

// Whether anything is lit along a level line.
fn is_line_lit(tab: BrowserTab, y: F64, left: Int, right: Int) -> Bool {
  List
    .filled_by((right - left) * 2, k => point(F64(left) + F64(k) / 2.0, y))
    .any(at => is_lit(color_at(tab, at)))
}

test "a tug raises an arch above the rim, and a pile grows on the floor" {
  set_time_limit(4m)
  tab = open_room()
  draw(tab)
  expect not is_line_lit(tab, 118.0, -55, 15) and not is_line_lit(tab, 1.0, 0, 40)
  tab.click("Tug")
  wait(8s)
  draw(tab)
  expect is_line_lit(tab, 118.0, -55, 15) and is_line_lit(tab, 1.0, 0, 40)
}

test "the page counts every bead through a pour and back" {
  set_time_limit(4m)
  tab = open_page(has_show: true)
  expect tab.texts(css(".counts dt")) == ["in the jar", "in flight", "on the floor"]
  expect counts(tab) == full_jar and tab.is_disabled("Lay it in")
  expect tab.is_visible("Pull the glowing end over the rim, and let go.")

  tab.click("Tug")
  always(() => counts(tab).total() == 3000, () => wait(8s))
  expect 2000 < counts(tab).in_jar < 2500 and 130 < counts(tab).in_flight < 260
  expect tab.is_visible("Flick") and not tab.is_visible("Tug")

  tab.click("Lay it in")
  always(() => counts(tab).total() == 3000, () => wait(2s))
  expect tab.is_visible("Let go")
  expect becomes_true(15s, () => counts(tab) == full_jar)
}

test "the page counts the chain back in while the pointer goes to and fro over the jar" {
  set_time_limit(4m)
  tab = open_room()
  tab.click("Tug")
  wait(4s)
  tab.click("Lay it in")
  wait(130ms)
  expect tab.has_text(css("header p"), "Move over the jar to shape the coil")
  for crossing in 0..20 {
    x = if crossing % 2 == 0 { 20.0 } else { -20.0 }
    point_at(tab, Jar.new().pose().to_room(point(x, jar.depth + 16.0)))
    wait(440ms)
  }

  expect counts(tab) == full_jar
}

test "the figures give a stiff chain's pace and climb, and say when a limp one only slides" {
  set_time_limit(4m)
  tab = open_page(has_show: true)
  tab.click("Tug")
  wait(7s)
  words = tab.texts(css(".figures"))[0].split(' ').list()
  expect 70 < (words[0].to_int() else 0) < 120 and 25 < (words[4].to_int() else 0) < 55
  expect words[1..4].join(" ") == "beads a second,"
    and words[5..].join(" ") == "links above the rim"

  tab.click("More")
  tab.type("Stiffness", "0")
  wait(6s)
  expect tab.has_text(css(".figures"), "sliding over the rim")
}

test "slow motion slows the pour" {
  set_time_limit(4m)
  tab = open_page(has_show: true)
  tab.click("Tug")
  wait(4s)
  tab.click("Slow")
  before = counts(tab).in_jar
  wait(2s)
  expect 20 < before - counts(tab).in_jar < 50
}

test "the slider lowers the jar" {
  set_time_limit(4m)
  tab = open_room()
  tab.type("Jar height", "40")
  wait(2s)
  draw(tab)
  expect is_lit(color_at(tab, point(-70.5, 37.5))) and is_line_lit(tab, 46.0, -50, -30)
  expect not is_line_lit(tab, 80.0, -50, -30)
}

test "pegs and pulleys are drawn where they are, and can be dragged, added and cleared" {
  set_time_limit(4m)
  tab = open_room()
  mouse_drag(tab, point(80, 56), point(95, 110))
  tab.click("Add a peg")
  wait(1s)
  draw(tab)
  expect is_lit(color_at(tab, point(95, 110))) and not is_lit(color_at(tab, point(80, 56)))
  expect is_lit(color_at(tab, point(14, 84)))
  expect is_lit(color_at(tab, point(68, 88.6))) and not is_lit(color_at(tab, point(68, 91)))

  tab.click("More")
  tab.click("Clear the pegs")
  draw(tab)
  expect not is_lit(color_at(tab, point(68, 88.6))) and not is_lit(color_at(tab, point(95, 110)))
}

test "a strand that snarls on a new pulley is still drawn, and counted in flight, as it falls" {
  set_time_limit(4m)
  tab = open_room()
  tab.click("Add a pulley")
  wait(1s)
  tab.click("Tug")
  expect becomes_true(20s, () => counts(tab).in_flight > 500)
  wait(1300ms)
  draw(tab)

  // The view has drawn back by now, so this line is below the pulley and left of the arch.
  expect counts(tab).in_flight > 520 and is_line_lit(tab, 34.0, -10, 25)
  expect becomes_true(5s, () => counts(tab).in_flight < 400)
}

fn row_of_colors(tab: BrowserTab, middle: Point, half_width: Int) -> List<Color> {
  List.filled_by(
    half_width * 4,
    k => color_at(tab, middle + point(F64(k - half_width * 2) / 2.0, 0)),
  )
}

const lens_center: Point = point(-101.3, 51.1)

test "the magnifying glass shows the coil up close, with sparks only while it kicks" {
  set_time_limit(4m)
  tab = open_room()
  tab.type("Jar height", "55")
  tab.click("More")
  tab.click("Lagoon")
  wait(1s)
  draw(tab)
  expect is_lit(color_at(tab, lens_center + point(0, 22.7)))
  expect row_of_colors(tab, lens_center - point(0, 14), 8)
      .count(color => is_lit(color) or color.b > 110)
    > 20
  expect not row_of_colors(tab, lens_center + point(0, 12), 8).any(is_lit)

  // Lagoon's beads at this depth are blue and green, so anything orange is a spark.
  tab.click("Tug")
  wait(3s)
  draw(tab)
  expect row_of_colors(tab, lens_center + point(0, 2), 14).any(is_orange)

  tab.click("More")
  tab.type("Stiffness", "0")
  wait(600ms)
  draw(tab)
  expect not row_of_colors(tab, lens_center + point(0, 2), 14).any(is_orange)
}

fn is_orange(color: Color) -> Bool { color.r > 100 and color.r > color.b + 25 }

test "the flying chain leaves a glow on the wall" {
  set_time_limit(4m)
  tab = open_room()
  draw(tab)
  wall = row_of_colors(tab, point(-32, 112), 12).sum(color => color.b)

  // The end is lifted gently, since a yank would throw it over the rim. Once it's dropped, it falls
  // away before the glow has gone.
  head = Jar.new().pose().to_room(Chain.new().in_jar.mouth())
  point_at(tab, head)
  tab.pointer_down()
  for k in 1..=10 {
    point_at(tab, head.mix(point(-32, 118), F64(k) / 10.0))
    wait(100ms)
  }

  wait(500ms)
  tab.set_gpu_drawing(true)
  tab.pointer_up()
  wait(900ms)
  glowing = row_of_colors(tab, point(-32, 112), 12)
  expect not glowing.any(is_lit) and glowing.sum(color => color.b) > wall + 40
}

test "the show starts by itself, unless that's switched off" {
  set_time_limit(4m)
  (alone, switched_off) = (open_page(has_show: true), open_page())
  wait(7s)
  expect counts(alone).in_jar < 2900 and counts(switched_off) == full_jar
}

test "the pointer shows what it can grab" {
  tab = open_room()
  for (at, can_grab) in [(point(68, 82), 1), (point(20, 40), 0), (point(-40, 80), 1)] {
    point_at(tab, at)
    wait(130ms)
    expect tab.count(css("canvas.can-grab")) == can_grab
  }
}

test "on a phone, the controls fit below the floor, and a finger can pull the chain out" {
  set_time_limit(4m)
  tab = open_page(has_show: true, size: (390, 780), has_gpu: true, has_touch: true)
  controls = tab.bounding_box(css(".controls"))
  expect controls.x >= 0.0 and controls.x + controls.width <= 390.0 and controls.y > 610.0

  // The floor's edge is 608 pixels down, and a link is 2.2 pixels long.
  tab.finger_down(css("canvas"), 125.0, 405.0)
  for (x, y) in [(140.0, 345.0), (200.0, 370.0), (220.0, 500.0)] {
    tab.finger_move(css("canvas"), x, y)
    wait(400ms)
  }

  tab.finger_up()
  wait(3s)
  expect counts(tab).on_floor > 50
}

fn finger_down(tab: BrowserTab, finger: Int, at: Point) {
  tab.finger_down(css("canvas"), pixel_of(at).x, pixel_of(at).y, finger: finger)
}

fn finger_move(tab: BrowserTab, finger: Int, at: Point) {
  tab.finger_move(css("canvas"), pixel_of(at).x, pixel_of(at).y, finger: finger)
}

fn jar_height(tab: BrowserTab) -> Int { tab.value("Jar height").to_int() else panic("no height") }

test "a thumb that rests on the screen doesn't move the jar that a finger is holding" {
  set_time_limit(4m)
  tab = open_room()
  finger_down(tab, 1, point(100, 10))
  finger_down(tab, 2, point(-40, 78))
  finger_move(tab, 1, point(101, 10))
  wait(200ms)
  expect jar_height(tab) == 74
}

// Has a finger other than the first touch, slide or lift, low down on the right.
fn fidget(tab: BrowserTab, edit fingers_down: Set<Int>, edit dice: random.Rng) {
  (finger, at) = (2 + dice.below(2), point(20.0 + dice.float() * 100.0, dice.float() * 40.0))
  if not fingers_down.has(finger) {
    finger_down(tab, finger, at)
    fingers_down.add(finger)
  } else if dice.below(2) == 0 {
    finger_move(tab, finger, at)
  } else {
    tab.finger_up(finger: finger)
    _ = fingers_down.swap_remove(finger)
  }
}

test "whatever other fingers do, the jar follows the one that took hold of it until that lifts" {
  set_time_limit(4m)
  tab = open_room()
  var fingers_down = Set<Int>(), dice = random.new(each(0..3))
  for _ in 0..dice.below(3) { fidget(tab, edit fingers_down, edit dice) }
  finger_down(tab, 1, point(-40, 78))
  wait(130ms)
  for lowered in 1..=8 {
    finger_move(tab, 1, point(-40, F64(78 - lowered * 3)))
    fidget(tab, edit fingers_down, edit dice)
    wait(130ms)
    expect jar_height(tab) == 74 - lowered * 3
  }

  tab.finger_up()
  for _ in 0..4 { fidget(tab, edit fingers_down, edit dice) }
  wait(130ms)
  expect jar_height(tab) == 50
}

// The keyboard's pointer starts in the middle of the window, and a key moves it by a fiftieth.
const middle_pixel: Point = point(400, 250)

const arrows: List<(Text, Point)> = [
  ("left", point(-16, 0)), ("right", point(16, 0)), ("up", point(0, -10)), ("down", point(0, 10)),
]

// The arrow that takes it nearer to a place in the room, until it's as near as it can get.
fn arrow_toward(from_pixel: Point, at: Point) -> (Text, Point)? {
  way = pixel_of(at) - from_pixel
  arrows.first_where(((_, step)) => (way - step).length() < way.length())
}

fn arrow_to(tab: BrowserTab, edit pixel: Point, at: Point) {
  while arrow_toward(pixel, at) is some((key, step)) {
    tab.press(key)
    pixel += step
  }
}

test "one peg can be put away with the keyboard alone" {
  tab = open_page(has_show: true)
  tab.press("tab")
  var pixel = middle_pixel
  arrow_to(tab, edit pixel, point(80, 56))
  tab.key_down("space")
  arrow_to(tab, edit pixel, point(80, -8))
  tab.key_up("space")

  // Two are left, so there's room for just six more.
  for _ in 0..6 {
    wait(130ms)
    expect not tab.is_disabled("Add a peg")
    tab.press_in("Add a peg", "enter")
  }

  wait(130ms)
  expect tab.is_disabled("Add a peg")
}

data Sight { counts: Counts, jar_height: Int, can_grab: Bool }

fn sight_of(tab: BrowserTab) -> Sight {
  can_grab = tab.count(css("canvas.can-grab")) == 1
  Sight { counts: counts(tab), jar_height: jar_height(tab), can_grab }
}

// Presses at the first place of a path and lets go at the last, with the mouse or with the keys.
// Returns what the page says at each place, and a little later.
fn follow(path: [Point], uses_keys: Bool) -> List<Sight> {
  tab = open_page(has_show: true, size: (800, 500))
  var pixel = middle_pixel, seen = List<Sight>()
  if uses_keys { tab.press("tab") }
  for leg, at in path {
    while arrow_toward(pixel, at) is some((key, step)) {
      pixel += step
      if uses_keys { tab.press(key) }
    }

    if not uses_keys { tab.point_at(css("canvas"), pixel.x, pixel.y) }
    if leg == 0 {
      if uses_keys { tab.key_down("space") } else { tab.pointer_down() }
    }

    wait(500ms)
    seen.push(sight_of(tab))
  }

  if uses_keys { tab.key_up("space") } else { tab.pointer_up() }
  wait(2s)
  seen.push(sight_of(tab))
  tab.close()
  seen
}

test "the keys do just what the mouse does, to the jar, a pulley or the chain" {
  set_time_limit(4m)
  paths: List<List<Point>> = [
    [point(-40, 78), point(-40, 48)],
    [point(68, 82), point(40, 90)],
    [Jar.new().pose().to_room(Chain.new().in_jar.mouth()), point(-30, 120), point(10, 100)],
  ]

  path = paths[each(0..3)]
  by_mouse = follow(path, uses_keys: false)
  expect by_mouse[..path.size].all(sight => sight.can_grab)
  expect follow(path, uses_keys: true) == by_mouse
}

test "the keyboard's pointer shows only with the focus, and lets go when that leaves" {
  tab = open_page(has_show: true)
  help = "Arrow keys move. Hold Space to grab."
  expect not tab.is_visible(help)
  tab.press("tab")
  expect tab.is_visible(help)

  var pixel = middle_pixel
  arrow_to(tab, edit pixel, Jar.new().pose().to_room(Chain.new().in_jar.mouth()))
  tab.key_down("space")
  wait(130ms)
  expect tab.is_visible("Bring it down outside the jar, and let go.")
  tab.press("tab")
  wait(1s)
  expect not tab.is_visible(help) and counts(tab) == full_jar
}

test "the pour goes on if the GPU is lost, and is drawn again when it's back" {
  set_time_limit(4m)
  tab = open_room()
  tab.click("Tug")
  wait(2s)
  tab.lose_gpu(missing_for: 1s)
  wait(3s)
  tab.set_gpu_drawing(true)
  wait(130ms)
  expect counts(tab).in_jar < 2700 and is_line_lit(tab, 110.0, -55, 15)
}

// Puts a card for this pour on the shelf, as if from another tab, and compares with it.
fn compare_with(tab: BrowserTab, kept: Pour) {
  tab.store(:local, "pours", saved_card(kept))
  tab.click("Pours")
  tab.click("Compare with pour 1")
  tab.press("escape")
}

// The view shows `reach` links above the floor, where it usually shows 142.
fn drawn_back(at: Point, reach: F64) -> Point { at * (142.0 / reach) }

// The share of these places that have the outline's gray on them. None may be as bright as a bead.
fn share_outlined(tab: BrowserTab, places: [Point], reach: F64) -> F64 {
  colors = places.map(at => color_at(tab, drawn_back(at, reach)))
  expect colors.all(color => color.r < 135 and color.r <= color.g <= color.b)
  F64(colors.count(is_lit)) / F64(colors.size)
}

test "a comparison draws that pour's jar and usual arch in faint dashes, which can't be grabbed" {
  set_time_limit(4m)
  kept = plain_pour()
  strand = kept.outline.strand.map(dot.place)
  top = strand.max_by(at => (at.y * 100.0).to_int_clamped()) else panic("there's no strand")
  pose = Jar.new().pose()
  expect kept.outline.jar.height == 74.0 and (top.y - pose.to_room(point(0, 26)).y).round() == 38.0

  // These parts are clear of the real jar, once that's at 100.
  arch = strand.filter(at => at.y > 134.0)
  fall = strand.filter(at => 30.0 < at.y < 90.0 and at.x > -15.0)
  walls =
    List.filled_by(24, k => pose.to_room(point(if k < 12 { -20.5 } else { 20.5 }, F64(k % 12))))

  tab = open_room()
  tab.type("Jar height", "100")
  compare_with(tab, kept)
  wait(6s)
  draw(tab)
  for part in [arch, fall, walls] { expect 0.3 < share_outlined(tab, part, 167.0) < 0.85 }

  for at in [top, fall[0], walls[0]] {
    point_at(tab, drawn_back(at, 167.0))
    tab.pointer_down()
    wait(130ms)
    expect tab.count(css("canvas.can-grab")) == 0 and counts(tab) == full_jar
    tab.pointer_up()
  }

  tab.click("Pours")
  tab.click("Compare with pour 1")
  tab.press("escape")
  draw(tab)
  for part in [arch, fall, walls] { expect share_outlined(tab, part, 167.0) == 0.0 }
}

test "the view draws back for a tall outline, and the pointer still catches what's under it" {
  set_time_limit(4m)
  tall = List.filled_by(60, k => point(10, 200.0 - F64(k)))
  var kept = sample_pour(1)
  kept.outline.strand = tall.map(dot.of)
  tab = open_room()
  compare_with(tab, kept)
  wait(6s)
  draw(tab)
  expect 0.3 < share_outlined(tab, tall, 209.0) < 0.85

  mouse_drag(tab, drawn_back(point(-40, 78), 209.0), drawn_back(point(-40, 54), 209.0))
  expect jar_height(tab) == 50
}

// Whether the gold ring that shows the hand is around this pixel.
fn is_hand_at(tab: BrowserTab, pixel: Point) -> Bool {
  [point(1, 0), point(-1, 0), point(0, -1)].all(way => [5.0, 6.0, 7.0].any(distance => {
    color = color_of(tab, pixel + way * distance)
    color.r > 150 and color.r > color.b
  }))
}

test "while comparing, the end stays under a still pointer, and a move of a pixel doesn't jerk it" {
  set_time_limit(4m)
  kept = high_pour()
  tab = open_room()
  tab.resize(960, 540)
  tab.type("Jar height", "100")
  compare_with(tab, kept)
  wait(6s)
  tab.type("Jar height", "60")
  wait(1300ms)

  // The view shows 9 links more than the outline needs, above a floor that's 470 pixels down.
  scale = 470.0 / ((kept.outline.strand.map(bead => dot.place(bead).y).max() else 0.0) + 9.0)
  end = Jar.new(Setting { height: 60.0 }).pose().to_room(Chain.new().in_jar.mouth())
  var pixel = point(480.0 + end.x * scale, 470.0 - end.y * scale)
  tab.point_at(css("canvas"), pixel.x, pixel.y)
  tab.pointer_down()
  for _ in 0..10 {
    pixel.y -= 9.0
    tab.point_at(css("canvas"), pixel.x, pixel.y)
    wait(130ms)
  }

  // The lift throws up some slack, which has to fall back first.
  wait(3s)
  lifted = counts(tab).in_flight
  expect lifted > 30
  always(
    () => (counts(tab).in_flight - lifted).abs() <= 3,
    () => {
      wait(6s)
      draw(tab)
      expect is_hand_at(tab, pixel)
      tab.point_at(css("canvas"), pixel.x + 1.0, pixel.y)
      wait(1s)
    },
  )
}
