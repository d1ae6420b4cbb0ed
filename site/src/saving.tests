// What the browser keeps of the shelf, and what happens when it fails to.
import test_tabs { css, wait }
import ./archive
import ./helpers/samples { sample_shelf, saved_samples, shelf_text }
import ./helpers/tabs {
  card_figures, counts, listed, make_a_pour, open_page, open_shelf, pile_colors, plain_figures,
  reload_shelf, saved_in,
}

with test_tabs

test "ten cards are kept, with up to eight stars, and they and their numbering outlast a reload" {
  set_time_limit(4m)
  tab = open_shelf(saved_samples(10))
  tab.click("Star pour 1")
  tab.click("Star pour 3")
  tab.click("Compare with pour 2")
  make_a_pour(tab)
  expect listed(tab) == [11, 10, 9, 8, 7, 6, 5, 3, 2, 1]
  tab.click("Compare with pour 2")
  make_a_pour(tab)
  expect listed(tab) == [12, 11, 10, 9, 8, 7, 6, 5, 3, 1]

  for number in 5..=10 { tab.click("Star pour {number}") }
  expect tab.is_disabled("Star pour 11") and not tab.is_disabled("Star pour 10")
  expect tab.is_visible("Eight are starred. To star another, take a star off.")

  tab.click("Delete pour 12")
  (words, colors) = (tab.texts(css(".pour")), pile_colors(tab))
  reload_shelf(tab)
  expect tab.texts(css(".pour")) == words
    and pile_colors(tab) == colors
    and counts(tab).in_jar == 3000
  expect listed(tab, only: ".starred") == [10, 9, 8, 7, 6, 5, 3, 1]
  make_a_pour(tab)
  expect listed(tab) == [13, 11, 10, 9, 8, 7, 6, 5, 3, 1]
}

const wont_be_kept =
  "This browser won't save the shelf, so new cards and changes won't be kept after this visit."

test "with nonsense saved, a pour gets a card, which is saved in its place" {
  set_time_limit(4m)
  tab = open_page(saved: `{"cards": [nonsense`)
  make_a_pour(tab)
  expect listed(tab) == [1] and not tab.is_visible(wont_be_kept)
  reload_shelf(tab)
  expect listed(tab) == [1]
}

test "if saving is refused, the shelf says so and goes on working, and saves it all when it can" {
  set_time_limit(4m)
  tab = open_page(saved: saved_samples(2))
  tab.set_storage_full(true)
  make_a_pour(tab)
  expect listed(tab) == [3, 2, 1] and tab.is_visible(wont_be_kept)
  tab.click("Star pour 3")
  expect listed(tab, only: ".starred") == [3] and tab.is_visible(wont_be_kept)

  tab.set_storage_full(false)
  tab.click("Delete pour 1")
  expect not tab.is_visible(wont_be_kept)
  reload_shelf(tab)
  expect listed(tab) == [3, 2] and listed(tab, only: ".starred") == [3]
}

test "two tabs that pour at once share one shelf, and lose no card or star" {
  set_time_limit(4m)
  (one, other) = (open_page(saved: saved_samples(2)), open_page())
  for tab in [one, other] {
    tab.click("Tug")
    tab.click("Pours")
  }

  one.click("Star pour 1")
  other.click("Star pour 2")
  wait(40s)
  for tab in [one, other] {
    expect listed(tab) == [4, 3, 2, 1] and listed(tab, only: ".starred") == [2, 1]
  }
}

test "a tab that couldn't save doesn't later wipe out a card that another tab has starred" {
  tab = open_shelf(saved_samples(2))
  tab.set_storage_full(true)
  tab.click("Star pour 1")
  tab.set_storage_full(false)

  var elsewhere = sample_shelf(3)
  elsewhere.set_star(3, true)
  tab.store(:local, "pours", shelf_text(elsewhere))
  tab.click("Star pour 2")
  expect saved_in(tab) == elsewhere
  expect listed(tab, only: ".starred") == [2, 1] and tab.is_visible(wont_be_kept)
}

// This is the very text that an earlier version of the page saved. Never write it afresh.
const starred_pour: Str = embed "golden/starred_pour.txt"

test "a shelf that an earlier version saved still opens, and is written as it was" {
  set_time_limit(4m)
  expect archive.write(archive.read(starred_pour)) == starred_pour
  tab = open_shelf(starred_pour)
  expect listed(tab) == [1] and listed(tab, only: ".starred") == [1]
  expect card_figures(tab) == plain_figures
  make_a_pour(tab)
  expect listed(tab) == [2, 1] and listed(tab, only: ".starred") == [1]
}
