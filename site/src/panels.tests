// The heading's counts, figures and hint, and which buttons are lit or disabled.
import test_tabs { BrowserTab, becomes_true, css, wait }
import ./helpers/room { open_room, point_at }
import ./helpers/tabs {
  card_figures, counts, full_jar, hint, how_to_get_one, listed, open_page, plain_figures,
  wait_for_pile,
}
import ./jar { Jar }
import ./units { point }

with test_tabs

test "the page counts every bead through a pour and back" {
  set_time_limit(4m)
  tab = open_page(has_show: true)
  expect tab.texts(css(".counts dt")) == ["in the jar", "in flight", "on the floor"]
  expect counts(tab) == full_jar and tab.is_disabled("Lay it in")
  expect tab.is_visible("Pull the glowing end over the rim, and let go.")

  tab.click("Tug")
  always(() => counts(tab).total() == 3000, () => wait(8s))
  expect 2000 < counts(tab).in_jar < 2500 and 130 < counts(tab).in_flight < 260
  expect tab.is_visible("Flick") and not tab.is_visible("Tug")

  tab.click("Lay it in")
  always(() => counts(tab).total() == 3000, () => wait(2s))
  expect tab.is_visible("Let go")
  expect becomes_true(15s, () => counts(tab) == full_jar)
}

test "the page counts the chain back in while the pointer goes to and fro over the jar" {
  set_time_limit(4m)
  tab = open_room()
  tab.click("Tug")
  wait(4s)
  tab.click("Lay it in")
  wait(130ms)
  expect tab.has_text(css("header p"), "Move over the jar to shape the coil")
  for crossing in 0..20 {
    x = if crossing % 2 == 0 { 20.0 } else { -20.0 }
    point_at(tab, Jar.new().pose().to_room(point(x, jar.depth + 16.0)))
    wait(440ms)
  }

  expect counts(tab) == full_jar
}

test "the figures give a stiff chain's pace and climb, and say when a limp one only slides" {
  set_time_limit(4m)
  tab = open_page(has_show: true)
  tab.click("Tug")
  wait(7s)
  words = tab.texts(css(".figures"))[0].split(' ').list()
  expect 70 < (words[0].to_int() else 0) < 120 and 25 < (words[4].to_int() else 0) < 55
  expect words[1..4].join(" ") == "beads a second,"
    and words[5..].join(" ") == "links above the rim"

  tab.click("More")
  tab.type("Stiffness", "0")
  wait(6s)
  expect tab.has_text(css(".figures"), "sliding over the rim")
}

test "slow motion slows the pour" {
  set_time_limit(4m)
  tab = open_page(has_show: true)
  tab.click("Tug")
  wait(4s)
  tab.click("Slow")
  before = counts(tab).in_jar
  wait(2s)
  expect 20 < before - counts(tab).in_jar < 50
}

fn lit_buttons(tab: BrowserTab) -> List<Text> { tab.texts(css(".controls .primary")) }

fn tug_until_jar_is_empty(tab: BrowserTab) {
  tab.click("Tug")
  wait(30s)
  expect becomes_true(5s, () => counts(tab).in_jar == 0)
}

test "Lay it in lights up only once the last beads have landed, and the pour has its card" {
  set_time_limit(4m)
  tab = open_page()
  tug_until_jar_is_empty(tab)
  if each(false, true) { tab.click("Slow") }
  while counts(tab).on_floor != 3000 {
    expect lit_buttons(tab).is_empty() and hint(tab) == "The last beads are landing."
    wait(60ms)
  }

  expect lit_buttons(tab) == ["Lay it in"]
  expect hint(tab) == "Carry the glowing end up over the jar to lay it back in."
  for label in ["Lay it in", "Pours"] { tab.click(label) }
  expect listed(tab) == [1]
  expect card_figures(tab) == plain_figures
}

test "Lay it in can be pressed while the last beads are landing, which gives up the card" {
  set_time_limit(4m)
  tab = open_page()
  tug_until_jar_is_empty(tab)
  wait(1s)
  for label in ["Lay it in", "Pours"] { tab.click(label) }
  wait(25s)
  expect counts(tab).in_jar == 3000 and tab.is_visible(how_to_get_one)
}

test "after laying, Tug can be pressed only once the jar is full, and that pour gets its card" {
  set_time_limit(4m)
  tab = open_page()
  tab.click("Tug")
  wait(3s)
  tab.click("Lay it in")
  wait(1s)
  is_slow = each(false, true)
  if is_slow { tab.click("Slow") }
  expect becomes_true(40s, () => not tab.is_visible("Let go"))
  while tab.is_disabled("Tug") {
    expect lit_buttons(tab).is_empty() and hint(tab) == "The last beads are dropping into the jar."
    wait(60ms)
  }

  expect counts(tab).in_jar == 3000 and lit_buttons(tab) == ["Tug"]
  tab.click("Tug")
  if is_slow { tab.click("Slow") }
  wait_for_pile(tab)
  tab.click("Pours")
  expect listed(tab) == [1]
}
