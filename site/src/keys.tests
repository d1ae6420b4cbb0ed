// The keyboard's pointer.
import test_tabs { BrowserTab, css, wait }
import ./chain { Chain }
import ./helpers/room { pixel_of }
import ./helpers/tabs { Counts, counts, full_jar, jar_height, open_page }
import ./jar { Jar }

with test_tabs

// The keyboard's pointer starts in the middle of the window, and a key moves it by a fiftieth.
const middle_pixel: Point = point(400, 250)

const arrows: List<(Text, Point)> = [
  ("left", point(-16, 0)), ("right", point(16, 0)), ("up", point(0, -10)), ("down", point(0, 10)),
]

// The arrow that takes it nearer to a place in the room, until it's as near as it can get.
fn arrow_toward(from_pixel: Point, at: Point) -> (Text, Point)? {
  way = pixel_of(at) - from_pixel
  arrows.first_where(((_, step)) => (way - step).length() < way.length())
}

fn arrow_to(tab: BrowserTab, edit pixel: Point, at: Point) {
  while arrow_toward(pixel, at) is some((key, step)) {
    tab.press(key)
    pixel += step
  }
}

test "one peg can be put away with the keyboard alone" {
  tab = open_page(has_show: true)
  tab.press("tab")
  var pixel = middle_pixel
  arrow_to(tab, edit pixel, point(80, 56))
  tab.key_down("space")
  arrow_to(tab, edit pixel, point(80, -8))
  tab.key_up("space")

  // Two are left, so there's room for just six more.
  for _ in 0..6 {
    wait(130ms)
    expect not tab.is_disabled("Add a peg")
    tab.press_in("Add a peg", "enter")
  }

  wait(130ms)
  expect tab.is_disabled("Add a peg")
}

data Sight { counts: Counts, jar_height: Int, can_grab: Bool }

fn sight_of(tab: BrowserTab) -> Sight {
  can_grab = tab.count(css("canvas.can-grab")) == 1
  Sight { counts: counts(tab), jar_height: jar_height(tab), can_grab }
}

// Presses at the first place of a path and lets go at the last, with the mouse or with the keys.
// Returns what the page says at each place, and a little later.
fn follow(path: [Point], uses_keys: Bool) -> List<Sight> {
  tab = open_page(has_show: true, size: (800, 500))
  var pixel = middle_pixel, seen = List<Sight>()
  if uses_keys { tab.press("tab") }
  for leg, at in path {
    while arrow_toward(pixel, at) is some((key, step)) {
      pixel += step
      if uses_keys { tab.press(key) }
    }

    if not uses_keys { tab.point_at(css("canvas"), pixel.x, pixel.y) }
    if leg == 0 {
      if uses_keys { tab.key_down("space") } else { tab.pointer_down() }
    }

    wait(500ms)
    seen.push(sight_of(tab))
  }

  if uses_keys { tab.key_up("space") } else { tab.pointer_up() }
  wait(2s)
  seen.push(sight_of(tab))
  tab.close()
  seen
}

test "the keys do just what the mouse does, to the jar, a pulley or the chain" {
  set_time_limit(4m)
  paths: List<List<Point>> = [
    [point(-40, 78), point(-40, 48)],
    [point(68, 82), point(40, 90)],
    [Jar.new().pose().to_room(Chain.new().in_jar.mouth()), point(-30, 120), point(10, 100)],
  ]

  path = paths[each(0..3)]
  by_mouse = follow(path, uses_keys: false)
  expect by_mouse[..path.size].all(sight => sight.can_grab)
  expect follow(path, uses_keys: true) == by_mouse
}

test "the keyboard's pointer shows only with the focus, and lets go when that leaves" {
  tab = open_page(has_show: true)
  help = "Arrow keys move. Hold Space to grab."
  expect not tab.is_visible(help)
  tab.press("tab")
  expect tab.is_visible(help)

  var pixel = middle_pixel
  arrow_to(tab, edit pixel, Jar.new().pose().to_room(Chain.new().in_jar.mouth()))
  tab.key_down("space")
  wait(130ms)
  expect tab.is_visible("Bring it down outside the jar, and let go.")
  tab.press("tab")
  wait(1s)
  expect not tab.is_visible(help) and counts(tab) == full_jar
}

fn is_ring_at(tab: BrowserTab, pixel: Point) -> Bool {
  box = tab.bounding_box(css(".key-pointer"))
  (point(box.x + box.width / 2.0, box.y + box.height / 2.0) - pixel).length() < 0.5
}

test "the ring starts in the middle, ignores the browser's shortcuts, and stops at the edge" {
  tab = open_page(size: (800, 500))
  tab.focus(css("canvas"))
  for key in ["tab", "shift+tab"] { tab.press(key) }
  expect is_ring_at(tab, middle_pixel)
  for key in ["ctrl+left", "alt+up", "meta+down"] {
    tab.press(key)
    expect is_ring_at(tab, middle_pixel)
  }

  for _ in 0..30 { tab.press("left") }
  expect is_ring_at(tab, point(0, 250))
  tab.press("right")
  expect is_ring_at(tab, point(16, 250))
}
