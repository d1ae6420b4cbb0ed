import test_tabs { BrowserTab, becomes_true, css, wait }
import ./helpers/samples {
  plain_pour, sample_pour, sample_shelf, saved_card, saved_samples, shelf_in, shelf_text,
}
import ./helpers/tabs {
  counts, listed, open_page, open_shelf, pile_colors, reload_shelf, wait_for_pile,
}
import ./shelf { Shelf }

with test_tabs

const how_to_get_one = "No pours yet. Start with a full jar, give the chain a tug, and let all 3,000 beads reach the floor."

test "a pour gets its card as the last bead lands, and new colors and laying leave that alone" {
  set_time_limit(4m)
  tab = open_page()
  tab.click("Tug")
  tab.click("Pours")
  wait(30s)
  while counts(tab).on_floor != 3000 {
    expect tab.is_visible(how_to_get_one) and listed(tab).is_empty()
    wait(100ms)
  }

  expect listed(tab) == [1] and not tab.is_visible(how_to_get_one)
  expect tab.texts(css(".pour dt")) == ["usual arch", "best arch", "time"]
  expect tab.texts(css(".pour dd")) == ["38 links", "50 links", "38 seconds"]
  expect tab.texts(css(".setup > *"))
    == ["Height 74, tilt 11°, stiffness 100", "2 pegs and 1 pulley"]
  (words, colors) = (tab.texts(css(".pour")), pile_colors(tab))
  expect colors.any(((r, _, b)) => r > b + 80) and colors.any(((r, _, b)) => b > r + 80)

  tab.press("escape")
  tab.click("More")
  tab.click("Ember")
  tab.click("Lay it in")
  wait(4s)
  tab.click("Pours")
  expect tab.texts(css(".pour")) == words and pile_colors(tab) == colors
}

test "a card has the colors that its pour ended in, and says if the setup changed on the way" {
  set_time_limit(4m)
  tab = open_page()
  tab.click("Tug")
  wait(12s)
  tab.type("Jar height", "100")
  tab.click("More")
  tab.click("Ember")
  wait_for_pile(tab)
  tab.click("Pours")
  expect tab.texts(css(".setup > *"))
    == ["Height 74, tilt 11°, stiffness 100", "2 pegs and 1 pulley", "changed on the way"]
  expect pile_colors(tab).any(((r, _, b)) => r > b + 80)
    and pile_colors(tab).all(((r, _, b)) => b < r + 60)
}

test "the show waits 20 seconds after any use of the shelf, and then goes on behind it" {
  set_time_limit(4m)
  tab = open_page(has_show: true)
  tab.click("Pours")
  wait(19s)
  tab.press("shift")
  wait(19s)
  tab.click(css(".no-cards"))
  wait(19500ms)
  expect counts(tab).in_jar == 3000
  expect becomes_true(2s, () => counts(tab).in_jar != 3000) and tab.is_visible(how_to_get_one)
}

// Makes a whole pour, and opens the shelf.
fn pour(tab: BrowserTab) {
  tab.press("escape")
  if counts(tab).in_jar != 3000 {
    tab.click("Lay it in")
    wait(22s)
  }

  tab.click("Tug")
  wait(1s)
  wait_for_pile(tab)
  tab.click("Pours")
}

test "ten cards are kept, with up to eight stars, and they and their numbering outlast a reload" {
  set_time_limit(4m)
  tab = open_shelf(saved_samples(10))
  tab.click("Star pour 1")
  tab.click("Star pour 3")
  tab.click("Compare with pour 2")
  pour(tab)
  expect listed(tab) == [11, 10, 9, 8, 7, 6, 5, 3, 2, 1]
  tab.click("Compare with pour 2")
  pour(tab)
  expect listed(tab) == [12, 11, 10, 9, 8, 7, 6, 5, 3, 1]

  for number in 5..=10 { tab.click("Star pour {number}") }
  expect tab.is_disabled("Star pour 11") and not tab.is_disabled("Star pour 10")
  expect tab.is_visible("Eight are starred. To star another, take a star off.")

  tab.click("Delete pour 12")
  (words, colors) = (tab.texts(css(".pour")), pile_colors(tab))
  reload_shelf(tab)
  expect tab.texts(css(".pour")) == words
    and pile_colors(tab) == colors
    and counts(tab).in_jar == 3000
  expect listed(tab, only: ".starred") == [10, 9, 8, 7, 6, 5, 3, 1]
  pour(tab)
  expect listed(tab) == [13, 11, 10, 9, 8, 7, 6, 5, 3, 1]
}

const wont_be_kept =
  "This browser won't save the shelf, so new cards and changes won't be kept after this visit."

test "with nonsense saved, a pour gets a card, which is saved in its place" {
  set_time_limit(4m)
  tab = open_page(saved: `{"cards": [nonsense`)
  pour(tab)
  expect listed(tab) == [1] and not tab.is_visible(wont_be_kept)
  reload_shelf(tab)
  expect listed(tab) == [1]
}

test "if saving is refused, the shelf says so and goes on working, and saves it all when it can" {
  set_time_limit(4m)
  tab = open_page(saved: saved_samples(2))
  tab.set_storage_full(true)
  pour(tab)
  expect listed(tab) == [3, 2, 1] and tab.is_visible(wont_be_kept)
  tab.click("Star pour 3")
  expect listed(tab, only: ".starred") == [3] and tab.is_visible(wont_be_kept)

  tab.set_storage_full(false)
  tab.click("Delete pour 1")
  expect not tab.is_visible(wont_be_kept)
  reload_shelf(tab)
  expect listed(tab) == [3, 2] and listed(tab, only: ".starred") == [3]
}

test "two tabs that pour at once share one shelf, and lose no card or star" {
  set_time_limit(4m)
  (one, other) = (open_page(saved: saved_samples(2)), open_page())
  for tab in [one, other] {
    tab.click("Tug")
    tab.click("Pours")
  }

  one.click("Star pour 1")
  other.click("Star pour 2")
  wait(40s)
  for tab in [one, other] {
    expect listed(tab) == [4, 3, 2, 1] and listed(tab, only: ".starred") == [2, 1]
  }
}

test "the shelf can be worked by the keys, which stay near a card that's deleted" {
  tab = open_page(saved: saved_samples(3))
  tab.press_in("Pours", "enter")
  for key in ["tab", "space", "tab"] { tab.press(key) }
  expect listed(tab, only: ".starred") == [3] and tab.is_focused("Delete pour 3")
  for key in ["enter", "tab"] { tab.press(key) }
  expect listed(tab) == [2, 1] and tab.is_focused("Star pour 2")
  tab.press("escape")
  expect listed(tab).is_empty() and tab.is_focused("Pours")
}

test "a double click deletes one card, and not the starred one that slides under it too" {
  tab = open_shelf(saved_samples(2))
  tab.click("Star pour 1")
  tab.double_click(css(".pour:first-child button[aria-label^=Delete]"))
  expect listed(tab) == [1]
}

test "on a phone, the controls take two rows, and a finger can reach every card" {
  tab = open_page(has_show: true, saved: saved_samples(10), size: (390, 780), has_touch: true)
  expect tab.bounding_box("More").y == tab.bounding_box("Add a peg").y
  tab.tap("Pours")
  wait(500ms)
  for number in [10, 1] {
    tab.tap("Star pour {number}")
    box = tab.bounding_box("Star pour {number}")
    expect box.x >= 0.0 and box.x + box.width <= 390.0 and box.y > 390.0 and box.height >= 40.0
  }

  expect listed(tab, only: ".starred") == [10, 1]
}

fn figures(tab: BrowserTab) -> List<Text> { tab.texts(css(".figures")) }

test "one card is compared at a time, until that's switched off, it's deleted or the page reloads" {
  tab = open_shelf(saved_samples(3))
  tab.click("Compare with pour 1")
  tab.click("Compare with pour 3")
  expect listed(tab, only: ".compared") == [3]
  expect tab.attribute("Compare with pour 3", "aria-pressed") == "true"
  tab.click("Delete pour 1")
  expect figures(tab) == ["Dashed outline: pour 3 usually had 23"]

  match each("switch off", "delete", "reload") {
    "switch off" => tab.click("Compare with pour 3")
    "delete" => tab.click("Delete pour 3")
    else => tab.reload()
  }

  expect figures(tab).is_empty() and tab.count(css(".compared")) == 0
}

test "a comparison doesn't pass to another card that has its number after the storage is cleared" {
  tab = open_shelf(saved_samples(1))
  tab.click("Compare with pour 1")
  tab.store(:local, "pours", none)
  tab.store(:local, "pours", saved_samples(2))
  expect listed(tab) == [2, 1] and figures(tab).is_empty()
}

// Stamps are random, so they're left out.
fn saved_in(tab: BrowserTab) -> Shelf {
  saved = shelf_in(tab.stored(:local, "pours") else panic("nothing was saved"))
  Shelf.restored(saved.cards.map(card => Card { ..card, stamp: none }), saved.made)
}

// A pour depends a little on when its frames come, so these two run side by side.
test "the heading compares the next pour with a card, and that pour goes just as it would have" {
  set_time_limit(6m)
  saved = saved_card(plain_pour())
  tabs = ["plain", "comparing"].map(browser => open_page(saved: saved, browser: browser))
  for tab in tabs { tab.type("Jar height", "100") }
  tabs[1].click("Pours")
  tabs[1].click("Compare with pour 1")
  tabs[1].press("escape")
  wait(3s)
  for tab in tabs { tab.click("Tug") }
  wait(9s)
  alone = figures(tabs[0])[0]
  expect alone.ends_with(" links above the rim")
  expect figures(tabs[1]) == ["{alone}; pour 1 usually had 38"]

  wait_for_pile(tabs[0])
  expect saved_in(tabs[0]).cards.size == 2 and saved_in(tabs[1]) == saved_in(tabs[0])
}

test "Set up like this restores a card's setup but not its colors, and the show waits to tug" {
  set_time_limit(4m)
  tab = open_page(saved: saved_card(plain_pour()))
  tab.type("Jar height", "50")
  tab.click("More")
  tab.type("Stiffness", "0")
  tab.type("Tilt", "20")
  for label in ["Clear the pegs", "Ember", "Play by itself when left alone"] { tab.click(label) }
  tab.press("escape")
  tab.click("Pours")
  wait(10s)
  tab.click("Set up like this: pour 1")
  wait(19500ms)
  expect counts(tab).in_jar == 3000 and becomes_true(2s, () => counts(tab).in_jar != 3000)

  wait_for_pile(tab)
  expect listed(tab) == [2, 1]
  expect tab.texts(css("#pour-2 .setup > *"))
    == ["Height 74, tilt 11°, stiffness 100", "2 pegs and 1 pulley"]
  expect saved_in(tab).cards.map(card => card.threading.label) == ["Ember", "Carnival"]
}

test "a tab that couldn't save doesn't later wipe out a card that another tab has starred" {
  tab = open_shelf(saved_samples(2))
  tab.set_storage_full(true)
  tab.click("Star pour 1")
  tab.set_storage_full(false)

  var elsewhere = sample_shelf(3)
  elsewhere.set_star(3, true)
  tab.store(:local, "pours", shelf_text(elsewhere))
  tab.click("Star pour 2")
  expect saved_in(tab) == elsewhere
  expect listed(tab, only: ".starred") == [2, 1] and tab.is_visible(wont_be_kept)
}

// What the shelf's status says, which is what a screen reader announces.
fn offer(tab: BrowserTab) -> List<Text> { tab.texts(css(".shelf [role=status] > *")) }

fn has_no_offer(tab: BrowserTab) -> Bool { offer(tab).is_empty() and not tab.is_visible("Undo") }

test "Undo brings a card back as it was, for good, and uses up no number" {
  set_time_limit(4m)
  tab = open_shelf(saved_samples(3))
  (words, colors) = (tab.texts(css(".pour")), pile_colors(tab, card: "#pour-2"))
  expect has_no_offer(tab) and tab.count(css(".shelf [role=status]")) == 1
  tab.click("Delete pour 2")
  expect listed(tab) == [3, 1] and offer(tab) == ["Pour 2 deleted"]
  tab.click("Undo")
  expect listed(tab) == [3, 2, 1] and has_no_offer(tab) and tab.is_focused(css("#pour-2"))
  expect tab.texts(css(".pour")) == words and pile_colors(tab, card: "#pour-2") == colors

  reload_shelf(tab)
  expect listed(tab) == [3, 2, 1] and saved_in(tab) == sample_shelf(3)
  pour(tab)
  expect listed(tab) == [4, 3, 2, 1]
}

test "a card comes back with its star" {
  tab = open_shelf(saved_samples(3))
  for label in ["Star pour 1", "Delete pour 1", "Undo"] { tab.click(label) }
  expect listed(tab) == [3, 2, 1] and listed(tab, only: ".starred") == [1]
  reload_shelf(tab)
  expect listed(tab) == [3, 2, 1] and listed(tab, only: ".starred") == [1]
}

test "only the latest delete can be undone" {
  set_time_limit(4m)
  tab = open_shelf(saved_samples(3))
  for number in [3, 1] { tab.click("Delete pour {number}") }
  expect offer(tab) == ["Pour 1 deleted"]
  tab.click("Undo")
  expect listed(tab) == [2, 1] and has_no_offer(tab)
  pour(tab)
  expect listed(tab) == [4, 2, 1]
}

test "the offer outlasts closing the shelf and a whole pour, and the card keeps its own colors" {
  set_time_limit(4m)
  tab = open_shelf(saved_samples(3))
  colors = pile_colors(tab, card: "#pour-3")
  tab.click("Delete pour 3")
  for label in ["Close the shelf", "More", "Ember"] { tab.click(label) }
  pour(tab)
  expect listed(tab) == [4, 2, 1] and offer(tab) == ["Pour 3 deleted"]
  tab.click("Undo")
  expect listed(tab) == [4, 3, 2, 1] and pile_colors(tab, card: "#pour-3") == colors
  expect saved_in(tab).cards[..2].map(card => card.threading.label) == ["Ember", "Carnival"]
}

test "a card that was being compared comes back to an empty shelf without its comparison" {
  tab = open_shelf(saved_samples(1))
  for label in ["Compare with pour 1", "Delete pour 1"] { tab.click(label) }
  expect figures(tab).is_empty()
  expect offer(tab) == ["Pour 1 deleted"] and tab.is_visible(how_to_get_one)
  tab.click("Undo")
  expect listed(tab) == [1] and figures(tab).is_empty() and tab.count(css(".compared")) == 0

  for label in ["Compare with pour 1", "Set up like this: pour 1"] { tab.click(label) }
  wait(3s)
  expect figures(tab) == ["Dashed outline: pour 1 usually had 21"]
  tab.press("escape")
  expect tab.value("Jar height") == "61"
}

test "a reload ends the offer" {
  tab = open_shelf(saved_samples(3))
  tab.click("Delete pour 2")
  reload_shelf(tab)
  expect listed(tab) == [3, 1] and has_no_offer(tab)
}

test "Undo works when saving is refused" {
  tab = open_shelf(saved_samples(3))
  is_refused_at_first = each(true, false)
  tab.set_storage_full(is_refused_at_first)
  tab.click("Delete pour 2")
  expect listed(tab) == [3, 1]
  tab.set_storage_full(true)
  tab.click("Undo")
  expect listed(tab) == [3, 2, 1] and has_no_offer(tab)
}

test "the show waits 20 seconds after Undo" {
  set_time_limit(4m)
  tab = open_page(has_show: true, saved: saved_samples(3))
  for label in ["Pours", "Delete pour 2"] { tab.click(label) }
  wait(15s)
  tab.click("Undo")
  wait(19500ms)
  expect counts(tab).in_jar == 3000 and becomes_true(2s, () => counts(tab).in_jar != 3000)
}

test "deleting and undoing during a pour leave its card just as it would have been" {
  set_time_limit(6m)
  tabs = ["plain", "undoing"].map(browser => open_page(saved: saved_samples(3), browser: browser))
  for tab in tabs { tab.click("Tug") }
  wait(12s)
  for label in ["Pours", "Delete pour 2", "Undo"] { tabs[1].click(label) }
  wait_for_pile(tabs[0])
  expect listed(tabs[1]) == [4, 3, 2, 1] and not saved_in(tabs[1]).cards[0].pour.has_changed
  expect saved_in(tabs[1]) == saved_in(tabs[0])
}

// Changes what's saved, as another tab would.
fn change_elsewhere(tab: BrowserTab, change: fn(edit Shelf), is_heard: Bool = true) {
  var theirs = saved_in(tab)
  change(edit theirs)
  tab.store(:local, "pours", shelf_text(theirs), is_heard: is_heard)
}

test "on a shelf that has filled up, the offer names the card that Undo pushes out" {
  tab = open_shelf(saved_samples(10))
  tab.click("Delete pour 1")
  expect offer(tab) == ["Pour 1 deleted"]
  change_elsewhere(tab, it => it.add(sample_pour(11), :ember, none))
  expect offer(tab) == ["Pour 1 deleted", "The shelf is full, so Undo pushes out pour 2."]
  for label in ["Star pour 2", "Compare with pour 3"] { tab.click(label) }
  expect offer(tab) == ["Pour 1 deleted", "The shelf is full, so Undo pushes out pour 4."]
  tab.click("Undo")
  expect listed(tab) == [11, 10, 9, 8, 7, 6, 5, 3, 2, 1] and has_no_offer(tab)
  expect figures(tab) == ["Dashed outline: pour 3 usually had 23"]
}

test "Undo waits, and says why, while it would make a ninth star" {
  tab = open_shelf(saved_samples(10))
  for label in ["Star pour 1", "Delete pour 1"] { tab.click(label) }
  for number in 2..=9 { tab.click("Star pour {number}") }
  tab.press_in("Undo", "enter")
  expect offer(tab) == ["Pour 1 deleted", "It had a star. To undo, take a star off another."]
  expect tab.attribute("Undo", "aria-disabled") == "true" and not listed(tab).has(1)

  tab.click("Star pour 5")
  expect offer(tab) == ["Pour 1 deleted"]
  tab.click("Undo")
  expect listed(tab, only: ".starred") == [9, 8, 7, 6, 4, 3, 2, 1]
}

test "each tab has its own offer, and Undo keeps what the other has done, but not its comparison" {
  (one, other) = (open_shelf(saved_samples(3)), open_page())
  for label in ["Pours", "Compare with pour 2"] { other.click(label) }
  one.click("Delete pour 2")
  expect listed(other) == [3, 1] and has_no_offer(other)
  for label in ["Star pour 3", "Delete pour 1"] { other.click(label) }
  expect offer(one) == ["Pour 2 deleted"] and offer(other) == ["Pour 1 deleted"]

  for tab in [one, other] { tab.click("Undo") }
  for tab in [one, other] {
    expect listed(tab) == [3, 2, 1] and listed(tab, only: ".starred") == [3]
    expect has_no_offer(tab) and figures(tab).is_empty()
  }
}

test "a tab that missed another's changes still deletes and undoes on the newest shelf" {
  tab = open_shelf(saved_samples(3))
  change_elsewhere(tab, it => it.set_star(2, true), is_heard: false)
  tab.click("Delete pour 2")
  change_elsewhere(tab, it => it.add(sample_pour(4), :ember, none), is_heard: false)
  tab.click("Undo")
  expect listed(tab) == [4, 3, 2, 1] and listed(tab, only: ".starred") == [2]
}

test "the offer ends if the numbers start again, or another card has its number" {
  tab = open_shelf(saved_samples(3))
  tab.click("Delete pour 2")
  var fresh = Shelf.new()
  for _ in 0..each(0, 2) { fresh.add(sample_pour(9), :ember, none) }
  is_heard = each(true, false)
  tab.store(:local, "pours", shelf_text(fresh), is_heard: is_heard)
  if not is_heard { tab.click("Undo") }
  expect has_no_offer(tab) and saved_in(tab) == fresh and listed(tab).size == fresh.cards.size
}

fn is_in_sight(tab: BrowserTab, target: Str, width: Int, height: Int) -> Bool {
  box = tab.bounding_box(target)
  box.x >= 0.0
    and box.x + box.width <= F64(width)
    and box.y >= 0.0
    and box.y + box.height <= F64(height)
}

test "on a phone, a double click on a bin leaves the offer in sight, and the keys can take it up" {
  set_time_limit(4m)
  (width, height) = each((390, 844), (844, 390))
  count = each(1, 3, 10)
  tab = open_page(saved: saved_samples(count), size: (width, height))
  tab.click("Pours")
  wait(500ms)
  tab.double_click("Delete pour 1")
  wait(1s)
  expect listed(tab) == List.filled_by(count - 1, k => count - k)
  expect offer(tab) == ["Pour 1 deleted"]
  for target in ["Undo", css("#offer-words")] { expect is_in_sight(tab, target, width, height) }

  for _ in 0..8 {
    if not tab.is_focused("Undo") { tab.press("tab") }
  }

  tab.press("enter")
  wait(1s)
  expect listed(tab).size == count and tab.is_focused(css("#pour-1"))
  expect is_in_sight(tab, css("#pour-1"), width, height)
}

test "any card that comes back is wholly in sight, wherever the shelf was scrolled to" {
  set_time_limit(4m)
  (width, height) = each((390, 844), (844, 390))
  tab = open_page(saved: saved_samples(10), size: (width, height))
  tab.click("Pours")
  for number in [10, 9, 8, 5, 1] {
    wait(1s)
    tab.click("Delete pour {number}")
    for label in ["Close the shelf", "Pours"] { tab.click(label) }
    wait(1s)
    tab.double_click("Undo")
    wait(1s)
    expect listed(tab).size == 10 and tab.is_focused(css("#pour-{number}"))
    expect is_in_sight(tab, css("#pour-{number}"), width, height)
  }
}

test "the offer stays in sight in a window so short that the shelf scrolls" {
  tab = open_shelf(saved_samples(3))
  tab.resize(568, 260)
  tab.click("Delete pour 2")
  tab.focus("Compare with pour 3")
  wait(1s)
  for target in ["Undo", css("#offer-words")] { expect is_in_sight(tab, target, 568, 260) }
}

fn hint(tab: BrowserTab) -> Text { tab.texts(css("header [role=status]"))[0] }

fn lit_buttons(tab: BrowserTab) -> List<Text> { tab.texts(css(".controls .primary")) }

fn tug_until_jar_is_empty(tab: BrowserTab) {
  tab.click("Tug")
  wait(30s)
  expect becomes_true(5s, () => counts(tab).in_jar == 0)
}

test "Lay it in lights up only once the last beads have landed, and the pour has its card" {
  set_time_limit(4m)
  tab = open_page()
  tug_until_jar_is_empty(tab)
  if each(false, true) { tab.click("Slow") }
  while counts(tab).on_floor != 3000 {
    expect lit_buttons(tab).is_empty() and hint(tab) == "The last beads are landing."
    wait(60ms)
  }

  expect lit_buttons(tab) == ["Lay it in"]
  expect hint(tab) == "Carry the glowing end up over the jar to lay it back in."
  for label in ["Lay it in", "Pours"] { tab.click(label) }
  expect listed(tab) == [1]
  expect tab.texts(css(".pour dd")) == ["38 links", "50 links", "38 seconds"]
}

test "Lay it in can be pressed while the last beads are landing, which gives up the card" {
  set_time_limit(4m)
  tab = open_page()
  tug_until_jar_is_empty(tab)
  wait(1s)
  for label in ["Lay it in", "Pours"] { tab.click(label) }
  wait(25s)
  expect counts(tab).in_jar == 3000 and tab.is_visible(how_to_get_one)
}

test "after laying, Tug can be pressed only once the jar is full, and that pour gets its card" {
  set_time_limit(4m)
  tab = open_page()
  tab.click("Tug")
  wait(3s)
  tab.click("Lay it in")
  wait(1s)
  is_slow = each(false, true)
  if is_slow { tab.click("Slow") }
  expect becomes_true(40s, () => not tab.is_visible("Let go"))
  while tab.is_disabled("Tug") {
    expect lit_buttons(tab).is_empty() and hint(tab) == "The last beads are dropping into the jar."
    wait(60ms)
  }

  expect counts(tab).in_jar == 3000 and lit_buttons(tab) == ["Tug"]
  tab.click("Tug")
  if is_slow { tab.click("Slow") }
  wait_for_pile(tab)
  tab.click("Pours")
  expect listed(tab) == [1]
}
