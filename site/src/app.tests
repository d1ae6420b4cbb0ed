import test_tabs { BrowserTab, css, open_blank_tab, open_tab, wait }
import ./jar { Jar }
import ./units { Point, point }

with test_tabs

// Drawing is slow without a real GPU, so it's off except in `look`.
fn open_room() -> BrowserTab {
  tab = open_blank_tab()
  tab.add_gpu()
  tab.resize(800, 500)
  tab.set_frame_rate(16)
  tab.set_gpu_drawing(false)
  tab.visit("/")
  wait(200ms)
  tab
}

fn look(tab: BrowserTab) {
  tab.set_gpu_drawing(true)
  wait(130ms)
  tab.set_gpu_drawing(false)
}

// These tests work out for themselves where things belong, and don't ask the camera.
fn pixel_of(at: Point) -> Point { point(400.0 + at.x * 3.0634, 435.0 - at.y * 3.0634) }

data Color { r: Int, g: Int, b: Int }

fn color_at(tab: BrowserTab, at: Point) -> Color {
  pixel = pixel_of(at)
  color = tab.color_at(css("canvas"), pixel.x, pixel.y)
  Color { r: color.r, g: color.g, b: color.b }
}

// The wall is a dark blue, so anything with much red or green in it is in front of the wall.
fn is_lit(color: Color) -> Bool { max(color.r, color.g) > 85 }

test "the first screen has a jar of colored beads on a stand" {
  set_time_limit(2m)
  tab = open_room()
  look(tab)
  pose = Jar {}.pose()
  strata = List.filled_by(12, k => color_at(tab, pose.to_room(point(2, F64(k) * 1.5 + 2.0))))
  expect strata.any(color => color.r > color.b + 40) and strata.any(color => color.b > color.r + 40)
  expect is_lit(color_at(tab, pose.to_room(point(jar.half_width, jar.depth))))
  expect is_lit(color_at(tab, point(-71, 25)))
  expect not is_lit(color_at(tab, point(25, 95)))
}

test "a browser without WebGPU is told so" {
  tab = open_tab("/")
  wait(100ms)
  expect tab.is_visible("This page needs WebGPU.")
}

// Whether anything is lit along a level line.
fn is_crossed(tab: BrowserTab, y: F64, left: Int, right: Int) -> Bool {
  List
    .filled_by((right - left) * 2, k => point(F64(left) + F64(k) / 2.0, y))
    .any(at => is_lit(color_at(tab, at)))
}

test "a tug raises an arch above the rim, and a pile grows on the floor" {
  set_time_limit(2m)
  tab = open_room()
  look(tab)
  expect not is_crossed(tab, 118.0, -55, 15) and not is_crossed(tab, 1.0, 0, 40)
  tab.click("Tug")
  wait(8s)
  look(tab)
  expect is_crossed(tab, 118.0, -55, 15) and is_crossed(tab, 1.0, 0, 40)
}
