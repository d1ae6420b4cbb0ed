// The page as a whole: how it starts, and how it follows the mouse and fingers.
import random
import test_tabs { BrowserTab, css, wait }
import ./helpers/room { open_room, pixel_of, point_at }
import ./helpers/tabs {
  card_figures, counts, full_jar, jar_height, listed, open_page, plain_figures, toggle_show,
}

with test_tabs

test "a browser without WebGPU is told so" {
  tab = open_page(has_show: true)
  wait(100ms)
  expect tab.is_visible("This page needs WebGPU.")
}

test "README.md's first pour goes as it says, whether or not the show has tugged first" {
  set_time_limit(4m)
  tab = open_page(has_show: true)
  wait(each(1s, 10s))
  toggle_show(tab)
  if counts(tab) == full_jar { tab.click("Tug") }
  wait(40s)
  tab.click("Pours")
  expect counts(tab).on_floor == 3000 and listed(tab) == [1] and card_figures(tab) == plain_figures
}

test "the show starts by itself, unless that's switched off" {
  set_time_limit(4m)
  (alone, switched_off) = (open_page(has_show: true), open_page())
  wait(7s)
  expect counts(alone).in_jar < 2900 and counts(switched_off) == full_jar
}

test "Slow stretches the show's wait for its first tug" {
  set_time_limit(4m)
  tab = open_page(has_show: true)
  wait(190ms)
  tab.click("Slow")
  always(() => counts(tab) == full_jar, () => wait(18s))
  wait(1800ms)
  expect counts(tab).in_jar < 3000
}

test "at 5 frames a second, the world slows down and skips nothing" {
  set_time_limit(4m)
  tab = open_page()
  tab.set_frame_rate(5)
  for label in ["Tug", "Pours"] { tab.click(label) }
  wait(106s)
  expect counts(tab).on_floor < 3000
  wait(4s)
  expect counts(tab).on_floor == 3000 and card_figures(tab) == plain_figures
}

test "the pointer shows what it can grab" {
  tab = open_room()
  for (at, can_grab) in [(point(68, 82), 1), (point(20, 40), 0), (point(-40, 80), 1)] {
    point_at(tab, at)
    wait(130ms)
    expect tab.count(css("canvas.can-grab")) == can_grab
  }
}

fn finger_down(tab: BrowserTab, finger: Int, at: Point) {
  tab.finger_down(css("canvas"), pixel_of(at).x, pixel_of(at).y, finger: finger)
}

fn finger_move(tab: BrowserTab, finger: Int, at: Point) {
  tab.finger_move(css("canvas"), pixel_of(at).x, pixel_of(at).y, finger: finger)
}

test "a thumb that rests on the screen doesn't move the jar that a finger is holding" {
  set_time_limit(4m)
  tab = open_room()
  finger_down(tab, 1, point(100, 10))
  finger_down(tab, 2, point(-40, 78))
  finger_move(tab, 1, point(101, 10))
  wait(200ms)
  expect jar_height(tab) == 74
}

// Has a finger other than the first touch, slide or lift, low down on the right.
fn fidget(tab: BrowserTab, edit fingers_down: Set<Int>, edit dice: random.Rng) {
  (finger, at) = (2 + dice.below(2), point(20.0 + dice.float() * 100.0, dice.float() * 40.0))
  if not fingers_down.has(finger) {
    finger_down(tab, finger, at)
    fingers_down.add(finger)
  } else if dice.below(2) == 0 {
    finger_move(tab, finger, at)
  } else {
    tab.finger_up(finger: finger)
    _ = fingers_down.swap_remove(finger)
  }
}

test "whatever other fingers do, the jar follows the one that took hold of it until that lifts" {
  set_time_limit(4m)
  tab = open_room()
  var fingers_down = Set<Int>(), dice = random.new(each(0..3))
  for _ in 0..dice.below(3) { fidget(tab, edit fingers_down, edit dice) }
  finger_down(tab, 1, point(-40, 78))
  wait(130ms)
  for lowered in 1..=8 {
    finger_move(tab, 1, point(-40, F64(78 - lowered * 3)))
    fidget(tab, edit fingers_down, edit dice)
    wait(130ms)
    expect jar_height(tab) == 74 - lowered * 3
  }

  tab.finger_up()
  for _ in 0..4 { fidget(tab, edit fingers_down, edit dice) }
  wait(130ms)
  expect jar_height(tab) == 50
}
