// A place in the room as a card keeps it, to the nearest hundredth of a link. That's far finer than
// can be seen, and takes a quarter of the room that a Point does when it's saved.
import ./units { Point, point }

pub type Dot = (i32, i32)

pub fn of(at: Point) -> Dot { (hundredths(at.x), hundredths(at.y)) }

fn hundredths(links: F64) -> i32 {
  i32((links * 100.0).round().to_int_clamped(i32.min_value(), i32.max_value()))
}

pub fn place(dot: Dot) -> Point { point(F64(dot.0), F64(dot.1)) / 100.0 }

expect of(point(-12.346, 0.48)) == (-1235, 48)
expect place((-1250, 25)) == point(-12.5, 0.25)
