// Draws the picture in a tab that has a GPU, and reads its pixels.
import test_tabs { BrowserTab, css, wait }
import ../units { Point }

// Drawing is slow without a real GPU, so it's on for just two frames.
pub fn draw(tab: BrowserTab) {
  tab.set_gpu_drawing(true)
  wait(130ms)
  tab.set_gpu_drawing(false)
}

pub data Color { r: Int, g: Int, b: Int }

pub fn color_of(tab: BrowserTab, pixel: Point) -> Color {
  color = tab.color_at(css("canvas"), pixel.x, pixel.y)
  Color { r: color.r, g: color.g, b: color.b }
}

// The wall is a dark blue, so anything with much red or green in it is in front of the wall.
pub fn is_lit(color: Color) -> Bool { max(color.r, color.g) > 85 }
