// What a card shows, and using the shelf.
import test_tabs { becomes_true, css, wait }
import ./helpers/samples { plain_pour, saved_card, saved_samples }
import ./helpers/tabs {
  card_figures, counts, how_to_get_one, listed, make_a_pour, open_page, open_shelf, pile_colors,
  plain_figures, saved_in, wait_for_pile,
}

with test_tabs

test "a pour gets its card as the last bead lands, and new colors and laying leave that alone" {
  set_time_limit(4m)
  tab = open_page()
  tab.click("Tug")
  tab.click("Pours")
  wait(30s)
  while counts(tab).on_floor != 3000 {
    expect tab.is_visible(how_to_get_one) and listed(tab).is_empty()
    wait(100ms)
  }

  expect listed(tab) == [1] and not tab.is_visible(how_to_get_one)
  expect tab.texts(css(".pour dt")) == ["usual arch", "best arch", "time"]
  expect card_figures(tab) == plain_figures
  expect tab.texts(css(".setup > *"))
    == ["Height 74, tilt 11°, stiffness 100", "2 pegs and 1 pulley"]
  (words, colors) = (tab.texts(css(".pour")), pile_colors(tab))
  expect colors.any(((r, _, b)) => r > b + 80) and colors.any(((r, _, b)) => b > r + 80)

  tab.press("escape")
  tab.click("More")
  tab.click("Ember")
  tab.click("Lay it in")
  wait(4s)
  tab.click("Pours")
  expect tab.texts(css(".pour")) == words and pile_colors(tab) == colors
}

test "a card has the colors that its pour ended in, and says if the setup changed on the way" {
  set_time_limit(4m)
  tab = open_page()
  tab.click("Tug")
  wait(12s)
  tab.type("Jar height", "100")
  tab.click("More")
  tab.click("Ember")
  wait_for_pile(tab)
  tab.click("Pours")
  expect tab.texts(css(".setup > *"))
    == ["Height 74, tilt 11°, stiffness 100", "2 pegs and 1 pulley", "changed on the way"]
  expect pile_colors(tab).any(((r, _, b)) => r > b + 80)
    and pile_colors(tab).all(((r, _, b)) => b < r + 60)
}

test "a card counts the pegs that were there, and one that's added before the tug is no change" {
  set_time_limit(4m)
  tab = open_page()
  for label in ["More", "Clear the pegs"] { tab.click(label) }
  wait(130ms)
  expect tab.is_disabled("Clear the pegs")
  tab.press("escape")
  tab.click("Add a peg")
  wait(2s)
  make_a_pour(tab)
  expect tab.texts(css(".setup > *"))
    == ["Height 74, tilt 11°, stiffness 100", "1 peg and 0 pulleys"]
}

test "the show waits 20 seconds after any use of the shelf, and then goes on behind it" {
  set_time_limit(4m)
  tab = open_page(has_show: true)
  tab.click("Pours")
  wait(19s)
  tab.press("shift")
  wait(19s)
  tab.click(css(".no-cards"))
  wait(19500ms)
  expect counts(tab).in_jar == 3000
  expect becomes_true(2s, () => counts(tab).in_jar != 3000) and tab.is_visible(how_to_get_one)
}

test "the shelf can be worked by the keys, which stay near a card that's deleted" {
  tab = open_page(saved: saved_samples(3))
  tab.press_in("Pours", "enter")
  for key in ["tab", "space", "tab"] { tab.press(key) }
  expect listed(tab, only: ".starred") == [3] and tab.is_focused("Delete pour 3")
  for key in ["enter", "tab"] { tab.press(key) }
  expect listed(tab) == [2, 1] and tab.is_focused("Star pour 2")
  tab.press("escape")
  expect listed(tab).is_empty() and tab.is_focused("Pours")
}

test "a double click deletes one card, and not the starred one that slides under it too" {
  tab = open_shelf(saved_samples(2))
  tab.click("Star pour 1")
  tab.double_click(css(".pour:first-child button[aria-label^=Delete]"))
  expect listed(tab) == [1]
}

test "on a phone, the controls take two rows, and a finger can reach every card" {
  tab = open_page(has_show: true, saved: saved_samples(10), size: (390, 780), has_touch: true)
  expect tab.bounding_box("More").y == tab.bounding_box("Add a peg").y
  tab.tap("Pours")
  wait(500ms)
  for number in [10, 1] {
    tab.tap("Star pour {number}")
    box = tab.bounding_box("Star pour {number}")
    expect box.x >= 0.0 and box.x + box.width <= 390.0 and box.y > 390.0 and box.height >= 40.0
  }

  expect listed(tab, only: ".starred") == [10, 1]
}

test "Set up like this restores a card's setup but not its colors, and the show waits to tug" {
  set_time_limit(4m)
  tab = open_page(saved: saved_card(plain_pour()))
  tab.type("Jar height", "50")
  tab.click("More")
  tab.type("Stiffness", "0")
  tab.type("Tilt", "20")
  for label in ["Clear the pegs", "Ember", "Play by itself when left alone"] { tab.click(label) }
  tab.press("escape")
  tab.click("Pours")
  wait(10s)
  tab.click("Set up like this: pour 1")
  wait(19500ms)
  expect counts(tab).in_jar == 3000 and becomes_true(2s, () => counts(tab).in_jar != 3000)

  wait_for_pile(tab)
  expect listed(tab) == [2, 1]
  expect tab.texts(css("#pour-2 .setup > *"))
    == ["Height 74, tilt 11°, stiffness 100", "2 pegs and 1 pulley"]
  expect saved_in(tab).cards.map(card => card.threading.label) == ["Ember", "Carnival"]
}
