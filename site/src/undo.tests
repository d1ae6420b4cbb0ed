// Taking back a delete, in the page.
import test_tabs { BrowserTab, becomes_true, css, wait }
import ./helpers/samples { sample_pour, sample_shelf, saved_samples, shelf_text }
import ./helpers/tabs {
  counts, figures, how_to_get_one, listed, make_a_pour, open_page, open_shelf, pile_colors,
  reload_shelf, saved_in, wait_for_pile,
}
import ./shelf { Shelf }

with test_tabs

// What the shelf's status says, which is what a screen reader announces.
fn offer(tab: BrowserTab) -> List<Text> { tab.texts(css(".shelf [role=status] > *")) }

fn has_no_offer(tab: BrowserTab) -> Bool { offer(tab).is_empty() and not tab.is_visible("Undo") }

test "Undo brings a card back as it was, for good, and uses up no number" {
  set_time_limit(4m)
  tab = open_shelf(saved_samples(3))
  (words, colors) = (tab.texts(css(".pour")), pile_colors(tab, card: "#pour-2"))
  expect has_no_offer(tab) and tab.count(css(".shelf [role=status]")) == 1
  tab.click("Delete pour 2")
  expect listed(tab) == [3, 1] and offer(tab) == ["Pour 2 deleted"]
  tab.click("Undo")
  expect listed(tab) == [3, 2, 1] and has_no_offer(tab) and tab.is_focused(css("#pour-2"))
  expect tab.texts(css(".pour")) == words and pile_colors(tab, card: "#pour-2") == colors

  reload_shelf(tab)
  expect listed(tab) == [3, 2, 1] and saved_in(tab) == sample_shelf(3)
  make_a_pour(tab)
  expect listed(tab) == [4, 3, 2, 1]
}

test "a card comes back with its star" {
  tab = open_shelf(saved_samples(3))
  for label in ["Star pour 1", "Delete pour 1", "Undo"] { tab.click(label) }
  expect listed(tab) == [3, 2, 1] and listed(tab, only: ".starred") == [1]
  reload_shelf(tab)
  expect listed(tab) == [3, 2, 1] and listed(tab, only: ".starred") == [1]
}

test "only the latest delete can be undone" {
  set_time_limit(4m)
  tab = open_shelf(saved_samples(3))
  for number in [3, 1] { tab.click("Delete pour {number}") }
  expect offer(tab) == ["Pour 1 deleted"]
  tab.click("Undo")
  expect listed(tab) == [2, 1] and has_no_offer(tab)
  make_a_pour(tab)
  expect listed(tab) == [4, 2, 1]
}

test "the offer outlasts closing the shelf and a whole pour, and the card keeps its own colors" {
  set_time_limit(4m)
  tab = open_shelf(saved_samples(3))
  colors = pile_colors(tab, card: "#pour-3")
  tab.click("Delete pour 3")
  for label in ["Close the shelf", "More", "Ember"] { tab.click(label) }
  make_a_pour(tab)
  expect listed(tab) == [4, 2, 1] and offer(tab) == ["Pour 3 deleted"]
  tab.click("Undo")
  expect listed(tab) == [4, 3, 2, 1] and pile_colors(tab, card: "#pour-3") == colors
  expect saved_in(tab).cards[..2].map(card => card.threading.label) == ["Ember", "Carnival"]
}

test "a card that was being compared comes back to an empty shelf without its comparison" {
  tab = open_shelf(saved_samples(1))
  for label in ["Compare with pour 1", "Delete pour 1"] { tab.click(label) }
  expect figures(tab).is_empty()
  expect offer(tab) == ["Pour 1 deleted"] and tab.is_visible(how_to_get_one)
  tab.click("Undo")
  expect listed(tab) == [1] and figures(tab).is_empty() and tab.count(css(".compared")) == 0

  for label in ["Compare with pour 1", "Set up like this: pour 1"] { tab.click(label) }
  wait(3s)
  expect figures(tab) == ["Dashed outline: pour 1 usually had 21"]
  tab.press("escape")
  expect tab.value("Jar height") == "61"
}

test "a reload ends the offer" {
  tab = open_shelf(saved_samples(3))
  tab.click("Delete pour 2")
  reload_shelf(tab)
  expect listed(tab) == [3, 1] and has_no_offer(tab)
}

test "Undo works when saving is refused" {
  tab = open_shelf(saved_samples(3))
  is_refused_at_first = each(true, false)
  tab.set_storage_full(is_refused_at_first)
  tab.click("Delete pour 2")
  expect listed(tab) == [3, 1]
  tab.set_storage_full(true)
  tab.click("Undo")
  expect listed(tab) == [3, 2, 1] and has_no_offer(tab)
}

test "the show waits 20 seconds after Undo" {
  set_time_limit(4m)
  tab = open_page(has_show: true, saved: saved_samples(3))
  for label in ["Pours", "Delete pour 2"] { tab.click(label) }
  wait(15s)
  tab.click("Undo")
  wait(19500ms)
  expect counts(tab).in_jar == 3000 and becomes_true(2s, () => counts(tab).in_jar != 3000)
}

test "deleting and undoing during a pour leave its card just as it would have been" {
  set_time_limit(6m)
  tabs = ["plain", "undoing"].map(browser => open_page(saved: saved_samples(3), browser: browser))
  for tab in tabs { tab.click("Tug") }
  wait(12s)
  for label in ["Pours", "Delete pour 2", "Undo"] { tabs[1].click(label) }
  wait_for_pile(tabs[0])
  expect listed(tabs[1]) == [4, 3, 2, 1] and not saved_in(tabs[1]).cards[0].pour.has_changed
  expect saved_in(tabs[1]) == saved_in(tabs[0])
}

// Changes what's saved, as another tab would.
fn change_elsewhere(tab: BrowserTab, change: fn(edit Shelf), is_heard: Bool = true) {
  var theirs = saved_in(tab)
  change(edit theirs)
  tab.store(:local, "pours", shelf_text(theirs), is_heard: is_heard)
}

test "on a shelf that has filled up, the offer names the card that Undo pushes out" {
  tab = open_shelf(saved_samples(10))
  tab.click("Delete pour 1")
  expect offer(tab) == ["Pour 1 deleted"]
  change_elsewhere(tab, it => it.add(sample_pour(11), :ember, none))
  expect offer(tab) == ["Pour 1 deleted", "The shelf is full, so Undo pushes out pour 2."]
  for label in ["Star pour 2", "Compare with pour 3"] { tab.click(label) }
  expect offer(tab) == ["Pour 1 deleted", "The shelf is full, so Undo pushes out pour 4."]
  tab.click("Undo")
  expect listed(tab) == [11, 10, 9, 8, 7, 6, 5, 3, 2, 1] and has_no_offer(tab)
  expect figures(tab) == ["Dashed outline: pour 3 usually had 23"]
}

test "Undo waits, and says why, while it would make a ninth star" {
  tab = open_shelf(saved_samples(10))
  for label in ["Star pour 1", "Delete pour 1"] { tab.click(label) }
  for number in 2..=9 { tab.click("Star pour {number}") }
  tab.press_in("Undo", "enter")
  expect offer(tab) == ["Pour 1 deleted", "It had a star. To undo, take a star off another."]
  expect tab.attribute("Undo", "aria-disabled") == "true" and not listed(tab).has(1)

  tab.click("Star pour 5")
  expect offer(tab) == ["Pour 1 deleted"]
  tab.click("Undo")
  expect listed(tab, only: ".starred") == [9, 8, 7, 6, 4, 3, 2, 1]
}

test "each tab has its own offer, and Undo keeps what the other has done, but not its comparison" {
  (one, other) = (open_shelf(saved_samples(3)), open_page())
  for label in ["Pours", "Compare with pour 2"] { other.click(label) }
  one.click("Delete pour 2")
  expect listed(other) == [3, 1] and has_no_offer(other)
  for label in ["Star pour 3", "Delete pour 1"] { other.click(label) }
  expect offer(one) == ["Pour 2 deleted"] and offer(other) == ["Pour 1 deleted"]

  for tab in [one, other] { tab.click("Undo") }
  for tab in [one, other] {
    expect listed(tab) == [3, 2, 1] and listed(tab, only: ".starred") == [3]
    expect has_no_offer(tab) and figures(tab).is_empty()
  }
}

test "a tab that missed another's changes still deletes and undoes on the newest shelf" {
  tab = open_shelf(saved_samples(3))
  change_elsewhere(tab, it => it.set_star(2, true), is_heard: false)
  tab.click("Delete pour 2")
  change_elsewhere(tab, it => it.add(sample_pour(4), :ember, none), is_heard: false)
  tab.click("Undo")
  expect listed(tab) == [4, 3, 2, 1] and listed(tab, only: ".starred") == [2]
}

test "the offer ends if the numbers start again, or another card has its number" {
  tab = open_shelf(saved_samples(3))
  tab.click("Delete pour 2")
  var fresh = Shelf.new()
  for _ in 0..each(0, 2) { fresh.add(sample_pour(9), :ember, none) }
  is_heard = each(true, false)
  tab.store(:local, "pours", shelf_text(fresh), is_heard: is_heard)
  if not is_heard { tab.click("Undo") }
  expect has_no_offer(tab) and saved_in(tab) == fresh and listed(tab).size == fresh.cards.size
}

fn is_in_sight(tab: BrowserTab, target: Str, width: Int, height: Int) -> Bool {
  box = tab.bounding_box(target)
  box.x >= 0.0
    and box.x + box.width <= F64(width)
    and box.y >= 0.0
    and box.y + box.height <= F64(height)
}

test "on a phone, a double click on a bin leaves the offer in sight, and the keys can take it up" {
  set_time_limit(4m)
  (width, height) = each((390, 844), (844, 390))
  count = each(1, 3, 10)
  tab = open_page(saved: saved_samples(count), size: (width, height))
  tab.click("Pours")
  wait(500ms)
  tab.double_click("Delete pour 1")
  wait(1s)
  expect listed(tab) == List.filled_by(count - 1, k => count - k)
  expect offer(tab) == ["Pour 1 deleted"]
  for target in ["Undo", css("#offer-words")] { expect is_in_sight(tab, target, width, height) }

  for _ in 0..8 {
    if not tab.is_focused("Undo") { tab.press("tab") }
  }

  tab.press("enter")
  wait(1s)
  expect listed(tab).size == count and tab.is_focused(css("#pour-1"))
  expect is_in_sight(tab, css("#pour-1"), width, height)
}

test "any card that comes back is wholly in sight, wherever the shelf was scrolled to" {
  set_time_limit(4m)
  (width, height) = each((390, 844), (844, 390))
  tab = open_page(saved: saved_samples(10), size: (width, height))
  tab.click("Pours")
  for number in [10, 9, 8, 5, 1] {
    wait(1s)
    tab.click("Delete pour {number}")
    for label in ["Close the shelf", "Pours"] { tab.click(label) }
    wait(1s)
    tab.double_click("Undo")
    wait(1s)
    expect listed(tab).size == 10 and tab.is_focused(css("#pour-{number}"))
    expect is_in_sight(tab, css("#pour-{number}"), width, height)
  }
}

test "the offer stays in sight in a window so short that the shelf scrolls" {
  tab = open_shelf(saved_samples(3))
  tab.resize(568, 260)
  tab.click("Delete pour 2")
  tab.focus("Compare with pour 3")
  wait(1s)
  for target in ["Undo", css("#offer-words")] { expect is_in_sight(tab, target, 568, 260) }
}
