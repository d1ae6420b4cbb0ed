// What the page draws, read back from its pixels.
import test_tabs { BrowserTab, becomes_true, wait }
import ./chain { Chain }
import ./helpers/pixels { Color, draw, is_lit }
import ./helpers/room { color_at, is_line_lit, mouse_drag, open_room, point_at }
import ./helpers/tabs { counts }
import ./jar { Jar }
import ./units { Point, point }

with test_tabs

test "the first screen has a jar of colored beads on a stand" {
  set_time_limit(4m)
  tab = open_room()
  draw(tab)
  pose = Jar.new().pose()
  strata = List.filled_by(12, k => color_at(tab, pose.to_room(point(2, F64(k) * 1.5 + 2.0))))
  expect strata.any(color => color.r > color.b + 40) and strata.any(color => color.b > color.r + 40)
  expect is_lit(color_at(tab, pose.to_room(point(jar.half_width, jar.depth))))
  expect is_lit(color_at(tab, point(-71, 25)))
  expect not is_lit(color_at(tab, point(25, 95)))

  // The loose end has a white ring around it.
  ring = color_at(tab, pose.to_room(Chain.new().in_jar.mouth()) + point(0, 1.6))
  expect min(ring.r, min(ring.g, ring.b)) > 170
}

test "a tug raises an arch above the rim, and a pile grows on the floor" {
  set_time_limit(4m)
  tab = open_room()
  draw(tab)
  expect not is_line_lit(tab, 118.0, -55, 15) and not is_line_lit(tab, 1.0, 0, 40)
  tab.click("Tug")
  wait(8s)
  draw(tab)
  expect is_line_lit(tab, 118.0, -55, 15) and is_line_lit(tab, 1.0, 0, 40)
}

test "the slider lowers the jar" {
  set_time_limit(4m)
  tab = open_room()
  tab.type("Jar height", "40")
  wait(2s)
  draw(tab)
  expect is_lit(color_at(tab, point(-70.5, 37.5))) and is_line_lit(tab, 46.0, -50, -30)
  expect not is_line_lit(tab, 80.0, -50, -30)
}

test "pegs and pulleys are drawn where they are, and can be dragged, added and cleared" {
  set_time_limit(4m)
  tab = open_room()
  mouse_drag(tab, point(80, 56), point(95, 110))
  tab.click("Add a peg")
  wait(1s)
  draw(tab)
  expect is_lit(color_at(tab, point(95, 110))) and not is_lit(color_at(tab, point(80, 56)))
  expect is_lit(color_at(tab, point(14, 84)))
  expect is_lit(color_at(tab, point(68, 88.6))) and not is_lit(color_at(tab, point(68, 91)))

  tab.click("More")
  tab.click("Clear the pegs")
  draw(tab)
  expect not is_lit(color_at(tab, point(68, 88.6))) and not is_lit(color_at(tab, point(95, 110)))
}

test "a strand that snarls on a new pulley is still drawn, and counted in flight, as it falls" {
  set_time_limit(4m)
  tab = open_room()
  tab.click("Add a pulley")
  wait(1s)
  tab.click("Tug")
  expect becomes_true(20s, () => counts(tab).in_flight > 500)
  wait(1300ms)
  draw(tab)

  // The view has drawn back by now, so this line is below the pulley and left of the arch.
  expect counts(tab).in_flight > 520 and is_line_lit(tab, 34.0, -10, 25)
  expect becomes_true(5s, () => counts(tab).in_flight < 400)
}

fn row_of_colors(tab: BrowserTab, middle: Point, half_width: Int) -> List<Color> {
  List.filled_by(
    half_width * 4,
    k => color_at(tab, middle + point(F64(k - half_width * 2) / 2.0, 0)),
  )
}

const lens_center: Point = point(-101.3, 51.1)

test "the magnifying glass shows the coil up close, with sparks only while it kicks" {
  set_time_limit(4m)
  tab = open_room()
  tab.type("Jar height", "55")
  tab.click("More")
  tab.click("Lagoon")
  wait(1s)
  draw(tab)
  expect is_lit(color_at(tab, lens_center + point(0, 22.7)))
  expect row_of_colors(tab, lens_center - point(0, 14), 8)
      .count(color => is_lit(color) or color.b > 110)
    > 20
  expect not row_of_colors(tab, lens_center + point(0, 12), 8).any(is_lit)

  // Lagoon's beads at this depth are blue and green, so anything orange is a spark.
  tab.click("Tug")
  wait(3s)
  draw(tab)
  expect row_of_colors(tab, lens_center + point(0, 2), 14).any(is_orange)

  tab.click("More")
  tab.type("Stiffness", "0")
  wait(600ms)
  draw(tab)
  expect not row_of_colors(tab, lens_center + point(0, 2), 14).any(is_orange)
}

fn is_orange(color: Color) -> Bool { color.r > 100 and color.r > color.b + 25 }

test "the flying chain leaves a glow on the wall" {
  set_time_limit(4m)
  tab = open_room()
  draw(tab)
  wall = row_of_colors(tab, point(-32, 112), 12).sum(color => color.b)

  // The end is lifted gently, since a yank would throw it over the rim. Once it's dropped, it falls
  // away before the glow has gone.
  head = Jar.new().pose().to_room(Chain.new().in_jar.mouth())
  point_at(tab, head)
  tab.pointer_down()
  for k in 1..=10 {
    point_at(tab, head.mix(point(-32, 118), F64(k) / 10.0))
    wait(100ms)
  }

  wait(500ms)
  tab.set_gpu_drawing(true)
  tab.pointer_up()
  wait(900ms)
  glowing = row_of_colors(tab, point(-32, 112), 12)
  expect not glowing.any(is_lit) and glowing.sum(color => color.b) > wall + 40
}

test "the pour goes on if the GPU is lost, and is drawn again when it's back" {
  set_time_limit(4m)
  tab = open_room()
  tab.click("Tug")
  wait(2s)
  tab.lose_gpu(missing_for: 1s)
  wait(3s)
  tab.set_gpu_drawing(true)
  wait(130ms)
  expect counts(tab).in_jar < 2700 and is_line_lit(tab, 110.0, -55, 15)
}
