// Where the controls and the heading lie on the picture. These tests find the room by looking at
// it.
import random
import test_tabs { BoundingBox, BrowserTab, becomes_true, css, wait }
import ./dot
import ./helpers/pixels { color_of, draw, is_lit }
import ./helpers/samples { plain_pour }
import ./helpers/tabs { counts, open_page }
import ./units { Point, point }

with test_tabs

// The pixel at the middle of the floor's edge, and how many pixels a link takes.
data Framing { origin: Point, scale: F64 }

fn Framing.pixel(self, at: Point) -> Point { @origin + point(at.x, -at.y) * @scale }

// Draws the picture. The floor's edge is the brightest line under the jar, and the stand's pole is
// the first thing to the left of that.
fn find_room(tab: BrowserTab) -> Framing {
  draw(tab)
  canvas = tab.bounding_box(css("canvas"))
  middle = canvas.width / 2.0
  rows =
    List.filled_by((canvas.height / 4.0).to_int_clamped(1, 999), k => canvas.height * 0.63 + F64(k))
  edge = rows.max_by(y => color_of(tab, point(middle - 50.0, y)).b) else panic("no rows")
  var pole = middle - 50.0
  while not is_lit(color_of(tab, point(pole, edge - 22.0))) { pole -= 1.0 }
  Framing { origin: point(middle, edge), scale: (middle - pole) / 70.0 }
}

// Anything that runs through a box crosses its top or its bottom, and is at least 2 pixels wide.
fn is_box_crossed(tab: BrowserTab, box: BoundingBox) -> Bool {
  across = List.filled_by((box.width / 2.0).to_int_clamped(0, 999), k => box.x + F64(k * 2))
  across.any(x => [box.y, box.y + box.height].any(y => is_lit(color_of(tab, point(x, y)))))
}

fn expect_clear(tab: BrowserTab, framing: Framing) {
  expect tab.bounding_boxes(css(".controls > *")).all(box => box.y > framing.origin.y + 1.0)
  expect not is_box_crossed(tab, tab.bounding_box(css(".counts")))
}

// A finger can't be put down on the canvas where something covers it.
fn slide(tab: BrowserTab, framing: Framing, path: [Point]) {
  tab.finger_down(css("canvas"), framing.pixel(path[0]).x, framing.pixel(path[0]).y)
  wait(140ms)
  expect tab.count(css("canvas.can-grab")) == 1
  for at in path[1..] {
    tab.finger_move(css("canvas"), framing.pixel(at).x, framing.pixel(at).y)
    wait(1s)
  }

  tab.finger_up()
}

const phones = [(844, 390), (667, 375), (568, 320), (360, 640), (320, 568), (390, 844)]

test "on a phone, nothing covers the pile, and a finger can carry the glowing end over the jar" {
  set_time_limit(10m)
  tab = open_page(size: phones[each(0..6)], has_gpu: true, has_touch: true)
  tab.tap("Tug")
  wait(70s)
  framing = find_room(tab)
  expect_clear(tab, framing)

  slide(tab, framing, [point(80, 56), point(70, 12)])
  slide(tab, framing, [point(70, 12), point(80, 56)])
  end = dot.place(plain_pour().pile[2999])
  slide(tab, framing, [end, point(30, 70), point(0, 120), point(-32, 116)])
  expect becomes_true(6s, () => counts(tab).in_jar >= 100)

  // No pulley has been added, so there's room for five more.
  for _ in 0..4 { tab.press_in("Add a peg", "enter") }
  wait(140ms)
  expect not tab.is_disabled("Add a peg")
}

fn boxes(tab: BrowserTab) -> List<BoundingBox> { tab.bounding_boxes(css(".controls > *, .counts")) }

test "in any window, the controls are below the floor, and nothing runs through the counts" {
  set_time_limit(10m)
  has_touch = each(true, false)
  tab = open_page(size: (320, 568), has_gpu: true, has_touch: has_touch)
  targets = css(".controls > button, .controls > label > input")
  sizes = tab.bounding_boxes(targets)
  var dice = random.new(Int(has_touch))
  for round in 0..12 {
    (short, long) = (320 + dice.below(320), 568 + dice.below(400))
    (width, height) = if round % 3 == 0 { (short, long) } else { (long, short) }
    tab.resize(width, height)
    expect_clear(tab, find_room(tab))

    // Each control is in sight, and at least as large as in the smallest window.
    for k, box in tab.bounding_boxes(targets) {
      expect box.x >= 0.0 and box.x + box.width <= F64(width) and box.y + box.height <= F64(height)
      expect box.width >= sizes[k].width and box.height >= sizes[k].height
    }

    expect tab.bounding_boxes(css(".controls > button"))
      .all(box => box.height >= (if has_touch { 44.0 } else { 32.0 }))
  }
}

// The view goes by these, so it would jump under whatever is being held.
test "no control or count moves as the words change" {
  set_time_limit(4m)
  tab = open_page(size: phones[each(0..6)], has_gpu: true, has_touch: true)
  at_first = boxes(tab)
  for label in ["Tug", "Lay it in"] {
    tab.tap(label)
    wait(2s)
    expect boxes(tab) == at_first
  }
}

test "on a phone, the controls fit below the floor, and a finger can pull the chain out" {
  set_time_limit(4m)
  tab = open_page(has_show: true, size: (390, 780), has_gpu: true, has_touch: true)
  controls = tab.bounding_box(css(".controls"))
  expect controls.x >= 0.0 and controls.x + controls.width <= 390.0 and controls.y > 610.0

  // The floor's edge is 608 pixels down, and a link is 2.2 pixels long.
  tab.finger_down(css("canvas"), 125.0, 405.0)
  for (x, y) in [(140.0, 345.0), (200.0, 370.0), (220.0, 500.0)] {
    tab.finger_move(css("canvas"), x, y)
    wait(400ms)
  }

  tab.finger_up()
  wait(3s)
  expect counts(tab).on_floor > 50
}

// Whether the magnifying glass has its brass frame at this circle of pixels, to within three.
fn is_glass_at(tab: BrowserTab, center: Point, radius: F64) -> Bool {
  [point(1, 0), point(0, 1), point(-1, 0), point(0, -1)].all(way => {
    colors = List.filled_by(7, k => color_of(tab, center + way * (radius + F64(k - 3))))
    colors.any(color => color.r > color.b + 20)
  })
}

test "on a phone, the magnifying glass hangs left of the stand if it fits, or else on the right" {
  set_time_limit(10m)
  (size, center, radius) = each(
    ((844, 390), point(127, 214), 53.5),    // left of the stand, below the counts
    ((568, 320), point(526, 41.5), 34.0),   // in the top right corner
    ((320, 568), point(265.5, 142), 45.5),  // right of the counts, below the hint
  )

  tab = open_page(size: size, has_gpu: true, has_touch: true)
  tab.tap("Tug")
  wait(64s)
  draw(tab)
  expect is_glass_at(tab, center, radius)
  glass = BoundingBox {
    x: center.x - radius,
    y: center.y - radius,
    width: radius * 2.0,
    height: radius * 2.0,
  }

  expect not tab.bounding_boxes(css(".hint, .counts")).any(words => words.overlaps(glass))
}
