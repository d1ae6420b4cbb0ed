// The page in a window of 800 by 500, where a test can say which pixel shows a place in the room.
import test_tabs { BrowserTab, css, wait }
import ../units { Point, point }
import ./pixels { Color, color_of, is_lit }
import ./tabs { open_page }

pub fn open_room() -> BrowserTab { open_page(has_show: true, size: (800, 500), has_gpu: true) }

// These tests work out for themselves where things belong, and don't ask the camera.
pub fn pixel_of(at: Point) -> Point { point(400.0 + at.x * 3.0634, 435.0 - at.y * 3.0634) }

pub fn point_at(tab: BrowserTab, at: Point) {
  tab.point_at(css("canvas"), pixel_of(at).x, pixel_of(at).y)
}

pub fn mouse_drag(tab: BrowserTab, from: Point, to: Point) {
  point_at(tab, from)
  tab.pointer_down()
  point_at(tab, to)
  wait(700ms)
  tab.pointer_up()
}

pub fn color_at(tab: BrowserTab, at: Point) -> Color { color_of(tab, pixel_of(at)) }

// Whether anything is lit along a level line.
pub fn is_line_lit(tab: BrowserTab, y: F64, left: Int, right: Int) -> Bool {
  List
    .filled_by((right - left) * 2, k => point(F64(left) + F64(k) / 2.0, y))
    .any(at => is_lit(color_at(tab, at)))
}
