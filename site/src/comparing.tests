// Comparing with a card, in the page.
import test_tabs { BrowserTab, css, wait }
import ./chain { Chain }
import ./dot
import ./helpers/pixels { color_of, draw, is_lit }
import ./helpers/room { color_at, mouse_drag, open_room, point_at }
import ./helpers/samples { high_pour, plain_pour, sample_pour, saved_card, saved_samples }
import ./helpers/tabs {
  counts, figures, full_jar, jar_height, listed, open_page, open_shelf, saved_in, wait_for_pile,
}
import ./jar { Jar, Setting }
import ./pour { Pour }
import ./units { Point, point }

with test_tabs

test "one card is compared at a time, until that's switched off, it's deleted or the page reloads" {
  tab = open_shelf(saved_samples(3))
  tab.click("Compare with pour 1")
  tab.click("Compare with pour 3")
  expect listed(tab, only: ".compared") == [3]
  expect tab.attribute("Compare with pour 3", "aria-pressed") == "true"
  tab.click("Delete pour 1")
  expect figures(tab) == ["Dashed outline: pour 3 usually had 23"]

  match each("switch off", "delete", "reload") {
    "switch off" => tab.click("Compare with pour 3")
    "delete" => tab.click("Delete pour 3")
    else => tab.reload()
  }

  expect figures(tab).is_empty() and tab.count(css(".compared")) == 0
}

test "a comparison doesn't pass to another card that has its number after the storage is cleared" {
  tab = open_shelf(saved_samples(1))
  tab.click("Compare with pour 1")
  tab.store(:local, "pours", none)
  tab.store(:local, "pours", saved_samples(2))
  expect listed(tab) == [2, 1] and figures(tab).is_empty()
}

// A pour depends a little on when its frames come, so these two run side by side.
test "the heading compares the next pour with a card, and that pour goes just as it would have" {
  set_time_limit(6m)
  saved = saved_card(plain_pour())
  tabs = ["plain", "comparing"].map(browser => open_page(saved: saved, browser: browser))
  for tab in tabs { tab.type("Jar height", "100") }
  tabs[1].click("Pours")
  tabs[1].click("Compare with pour 1")
  tabs[1].press("escape")
  wait(3s)
  for tab in tabs { tab.click("Tug") }
  wait(9s)
  alone = figures(tabs[0])[0]
  expect alone.ends_with(" links above the rim")
  expect figures(tabs[1]) == ["{alone}; pour 1 usually had 38"]

  wait_for_pile(tabs[0])
  expect saved_in(tabs[0]).cards.size == 2 and saved_in(tabs[1]) == saved_in(tabs[0])
}

// Puts a card for this pour on the shelf, as if from another tab, and compares with it.
fn compare_with(tab: BrowserTab, kept: Pour) {
  tab.store(:local, "pours", saved_card(kept))
  tab.click("Pours")
  tab.click("Compare with pour 1")
  tab.press("escape")
}

// The view shows `reach` links above the floor, where it usually shows 142.
fn drawn_back(at: Point, reach: F64) -> Point { at * (142.0 / reach) }

// The share of these places that have the outline's gray on them. None may be as bright as a bead.
fn share_outlined(tab: BrowserTab, places: [Point], reach: F64) -> F64 {
  colors = places.map(at => color_at(tab, drawn_back(at, reach)))
  expect colors.all(color => color.r < 135 and color.r <= color.g <= color.b)
  F64(colors.count(is_lit)) / F64(colors.size)
}

test "a comparison draws that pour's jar and usual arch in faint dashes, which can't be grabbed" {
  set_time_limit(4m)
  kept = plain_pour()
  strand = kept.outline.strand.map(dot.place)
  top = strand.max_by(at => (at.y * 100.0).to_int_clamped()) else panic("there's no strand")
  pose = Jar.new().pose()
  expect kept.outline.jar.height == 74.0 and (top.y - pose.to_room(point(0, 26)).y).round() == 38.0

  // These parts are clear of the real jar, once that's at 100.
  arch = strand.filter(at => at.y > 134.0)
  fall = strand.filter(at => 30.0 < at.y < 90.0 and at.x > -15.0)
  walls =
    List.filled_by(24, k => pose.to_room(point(if k < 12 { -20.5 } else { 20.5 }, F64(k % 12))))

  tab = open_room()
  tab.type("Jar height", "100")
  compare_with(tab, kept)
  wait(6s)
  draw(tab)
  for part in [arch, fall, walls] { expect 0.3 < share_outlined(tab, part, 167.0) < 0.85 }

  for at in [top, fall[0], walls[0]] {
    point_at(tab, drawn_back(at, 167.0))
    tab.pointer_down()
    wait(130ms)
    expect tab.count(css("canvas.can-grab")) == 0 and counts(tab) == full_jar
    tab.pointer_up()
  }

  tab.click("Pours")
  tab.click("Compare with pour 1")
  tab.press("escape")
  draw(tab)
  for part in [arch, fall, walls] { expect share_outlined(tab, part, 167.0) == 0.0 }
}

test "the view draws back for a tall outline, and the pointer still catches what's under it" {
  set_time_limit(4m)
  tall = List.filled_by(60, k => point(10, 200.0 - F64(k)))
  var kept = sample_pour(1)
  kept.outline.strand = tall.map(dot.of)
  tab = open_room()
  compare_with(tab, kept)
  wait(6s)
  draw(tab)
  expect 0.3 < share_outlined(tab, tall, 209.0) < 0.85

  mouse_drag(tab, drawn_back(point(-40, 78), 209.0), drawn_back(point(-40, 54), 209.0))
  expect jar_height(tab) == 50
}

// Whether the gold ring that shows the hand is around this pixel.
fn is_hand_at(tab: BrowserTab, pixel: Point) -> Bool {
  [point(1, 0), point(-1, 0), point(0, -1)].all(way => [5.0, 6.0, 7.0].any(distance => {
    color = color_of(tab, pixel + way * distance)
    color.r > 150 and color.r > color.b
  }))
}

test "while comparing, the end stays under a still pointer, and a move of a pixel doesn't jerk it" {
  set_time_limit(4m)
  kept = high_pour()
  tab = open_room()
  tab.resize(960, 540)
  tab.type("Jar height", "100")
  compare_with(tab, kept)
  wait(6s)
  tab.type("Jar height", "60")
  wait(1300ms)

  // The view shows 9 links more than the outline needs, above a floor that's 470 pixels down.
  scale = 470.0 / ((kept.outline.strand.map(bead => dot.place(bead).y).max() else 0.0) + 9.0)
  end = Jar.new(Setting { height: 60.0 }).pose().to_room(Chain.new().in_jar.mouth())
  var pixel = point(480.0 + end.x * scale, 470.0 - end.y * scale)
  tab.point_at(css("canvas"), pixel.x, pixel.y)
  tab.pointer_down()
  for _ in 0..10 {
    pixel.y -= 9.0
    tab.point_at(css("canvas"), pixel.x, pixel.y)
    wait(130ms)
  }

  // The lift throws up some slack, which has to fall back first.
  wait(3s)
  lifted = counts(tab).in_flight
  expect lifted > 30
  always(
    () => (counts(tab).in_flight - lifted).abs() <= 3,
    () => {
      wait(6s)
      draw(tab)
      expect is_hand_at(tab, pixel)
      tab.point_at(css("canvas"), pixel.x + 1.0, pixel.y)
      wait(1s)
    },
  )
}
