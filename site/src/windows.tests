// Two windows that save at the same moment. A test's tabs hear each other at once, so these are in
// two browsers, and the tests carry what's saved between them.
import test_tabs { BrowserTab, wait }
import ./helpers/samples { sample_pour, sample_shelf, saved_samples, shelf_text }
import ./helpers/tabs { listed, open_shelf, pile_colors, reload_shelf }
import ./shelf { CardCopy, Shelf }

with test_tabs

fn open_both(saved: Str) -> (BrowserTab, BrowserTab) {
  (open_shelf(saved, browser: "one"), open_shelf(saved, browser: "other"))
}

fn pass_on(from: BrowserTab, to: BrowserTab) {
  to.store(:local, "pours", from.stored(:local, "pours"))
}

// Neither window has heard of the other's save, and the browser keeps the later one. Five seconds
// pass.
fn collide(earlier: BrowserTab, later: BrowserTab) {
  pass_on(later, earlier)
  wait(2s)
  pass_on(earlier, later)
  wait(3s)
  expect earlier.stored(:local, "pours") == later.stored(:local, "pours")
}

// Such as "3 2* 1", if card 2 is starred.
fn shown(tab: BrowserTab) -> Text {
  starred = listed(tab, only: ".starred")
  listed(tab).map(number => "{number}" + (if starred.has(number) { "*" } else { "" })).join(" ")
}

fn tug(tab: BrowserTab) {
  for label in ["Close the shelf", "Tug", "Pours"] { tab.click(label) }
}

// Ember has no blue beads, and Carnival has.
fn has_blue(tab: BrowserTab, number: Int) -> Bool {
  pile_colors(tab, card: "#pour-{number}").any(((r, _, b)) => b > r + 80)
}

test "two pours that end together leave two cards in both windows, each in its own colors" {
  set_time_limit(6m)
  (one, other) = open_both(saved_samples(2))
  for label in ["Close the shelf", "More", "Ember", "Pours"] { one.click(label) }
  for tab in [one, other] { tug(tab) }
  wait(39s)
  collide(one, other)
  for _ in 0..2 {
    for tab in [one, other] {
      expect shown(tab) == "4 3 2 1" and has_blue(tab, 3) and not has_blue(tab, 4)
      reload_shelf(tab)
    }
  }
}

test "stars and deletes that are saved together are all kept" {
  (one, other) = open_both(saved_samples(3))
  (earlier, later) = if each(true, false) { (one, other) } else { (other, one) }
  one.click("Star pour 1")
  other.click("Star pour 2")
  collide(earlier, later)
  expect shown(one) == "3 2* 1*" and shown(other) == "3 2* 1*"

  one.click("Delete pour 3")
  other.click("Star pour 1")
  collide(earlier, later)
  for tab in [one, other] {
    expect shown(tab) == "2* 1"
    reload_shelf(tab)
    expect shown(tab) == "2* 1"
  }
}

type Move = star(Int) | unstar(Int) | delete(Int) | undo | pour

const moves: List<Move> = [:star(1), :star(2), :unstar(9), :delete(1), :delete(9), :undo, :pour]

fn play(tab: BrowserTab, move: Move) {
  match move {
    :star(number) | :unstar(number) => tab.click("Star pour {number}")
    :delete(number) => tab.click("Delete pour {number}")
    :undo => tab.click("Undo")
    :pour => {}
  }
}

// What a shelf shows after these moves, made one after the other. Each has its window's offer.
fn in_turn(take shelf: Shelf, turns: [(Move, CardCopy)]) -> Text {
  for (move, offer) in turns {
    match move {
      :star(number) => shelf.set_star(number, true)
      :unstar(number) => shelf.set_star(number, false)
      :delete(number) => _ = shelf.delete(number)
      :undo => _ = shelf.put_back(offer, none)
      :pour => shelf.add(sample_pour(0), :carnival, none)
    }
  }

  shelf.cards.map(card => "{card.number}" + (if card.is_starred { "*" } else { "" })).join(" ")
}

fn stars_in(shown_cards: Str) -> Int { shown_cards.bytes.count(byte => byte == '*') }

test "any two changes that are saved together end as if made in turn, in an order that loses no star" {
  set_time_limit(10m)

  // The shelf is full, and has one star to spare. One window can undo a starred card, and the other
  // a plain one.
  var start = sample_shelf(10)
  for number in 4..=10 { start.set_star(number, true) }
  (one, other) = open_both(shelf_text(start))
  one.click("Delete pour 4")
  other.click("Delete pour 3")
  offers = [4, 3].map(number => start.delete(number) else panic("there's no such card"))
  for mark in 11..=12 { start.add(sample_pour(mark), :carnival, none) }
  start.set_star(11, true)
  for tab in [one, other] { tab.store(:local, "pours", shelf_text(start)) }

  (first, second) = (moves[each(0..7)], moves[each(0..7)])
  if first == :pour { tug(one) }
  if second == :pour { tug(other) }
  wait(if first == :pour or second == :pour { 39s } else { 1s })
  play(one, first)
  play(other, second)
  collide(one, other)

  turns = [(first, offers[0]), (second, offers[1])]
  orders = [in_turn(start, turns), in_turn(start, turns.reversed())]
  expect shown(one) == shown(other) and orders.has(shown(one))
  expect orders.all(order => stars_in(order) <= stars_in(shown(one)))

  // A card that couldn't come back is still on offer.
  if first == :undo and not shown(one).contains("4*") { expect one.is_visible("Pour 4 deleted") }
}
