import random
import ./helpers/samples { numbers, sample_card, sample_pour, sample_shelf }

fn samples(count: Int) -> Shared { Shared { shelf: sample_shelf(count) } }

fn at(ms: Int, id: Str, compared: Name? = none) -> Occasion {
  Occasion { stamp: Stamp { ms, id }, compared }
}

// A window, and the shelf as it last saw or saved it.
data Tab { seen: Shared, journal: Journal = Journal.new() }

fn Tab.make(edit self, change: Change) { @journal.make(edit @seen, change) }

fn Tab.pour(edit self, occasion: Occasion) { @make(Change.add(occasion, sample_pour(0), :ember)) }

fn Tab.star(edit self, occasion: Occasion, name: Name) {
  @make(Change.star(occasion, @seen.shelf.copy_of(name) else panic("there's no such card")))
}

fn Tab.undo(edit self, occasion: Occasion) {
  if copy @journal.offer is some(deleted) { @make(Change.undo(occasion, deleted)) }
}

fn Tab.hear(edit self, saved: Shared, ms: Int = 0) {
  @seen = saved
  @journal.catch_up(edit @seen, ms)
}

test "a new card's star, delete and Undo follow it to its new number" {
  var one = Tab { seen: samples(2) }, other = copy one
  other.pour(at(0, "theirs"))
  one.pour(at(0, "ours"))
  ours = one.seen.shelf.cards[0].name()
  one.star(at(0, "star"), ours)
  one.make(Change.delete(at(0, "delete"), ours))
  is_undone_first = each(true, false)
  if is_undone_first { one.undo(at(0, "undo")) }
  one.hear(other.seen)
  if not is_undone_first {
    expect numbers(one.seen.shelf) == [3, 2, 1] and one.journal.offer?.card.number == 4
    one.undo(at(0, "undo"))
  }

  expect one.seen.shelf.cards[..2].map(card => (card.number, card.stamp?.id, card.is_starred))
    == [(4, "ours", true), (3, "theirs", false)]
}

test "a star keeps a card that another window pushed out, and spares what that one was comparing" {
  var one = Tab { seen: samples(10) }, other = copy one
  one.star(at(0, "star"), sample_card(1))
  other.pour(at(0, "pour", compared: sample_card(2)))
  one.hear(other.seen)
  expect numbers(one.seen.shelf) == [11, 10, 9, 8, 7, 6, 5, 4, 2, 1]
    and one.seen.shelf.cards[9].is_starred
}

test "but it doesn't keep one that another window deleted" {
  var one = Tab { seen: samples(10) }, other = copy one
  one.star(at(0, "star"), sample_card(1))
  other.make(Change.delete(at(0, "delete"), sample_card(1)))
  other.pour(at(0, "pour"))
  one.hear(other.seen)
  expect numbers(one.seen.shelf) == [11, 10, 9, 8, 7, 6, 5, 4, 3, 2]
}

test "nor one that was pushed out, kept by another star, and then deleted" {
  var one = Tab { seen: samples(10) }, other = copy one, third = copy one
  one.star(at(0, "late star"), sample_card(1))
  other.star(at(0, "star"), sample_card(1))
  third.pour(at(0, "pour"))
  other.hear(third.seen)
  other.make(Change.delete(at(0, "delete"), sample_card(1)))
  one.hear(other.seen)
  expect numbers(one.seen.shelf) == [11, 10, 9, 8, 7, 6, 5, 4, 3]
}

test "a window that sleeps for any time doesn't make its card twice, and old receipts go" {
  var one = Tab { seen: samples(1) }, other = copy one
  one.pour(at(0, "pour"))
  other.hear(one.seen)
  ms = each(1, 59_999, 60_000, 119_999, 120_000, 86_400_000)
  other.star(at(ms, "star"), sample_card(1))
  one.hear(other.seen, ms: ms)
  expect one.seen == other.seen and one.seen.receipts.size == (if ms < 120_000 { 2 } else { 1 })
}

test "a lost card is made again for a minute, but not if the storage has been cleared" {
  var one = Tab { seen: samples(1) }, other = copy one
  one.pour(at(0, "ours"))
  other.pour(at(0, "theirs"))
  is_cleared = each(false, true)
  if is_cleared { one.hear(Shared {}) }
  one.hear(other.seen, ms: 59_999)
  expect one.seen.shelf.made == (if is_cleared { 2 } else { 3 })
}

// Each window's saves reach the browser in order, but late, and the last to arrive is kept. A
// window doesn't hear of that while saves of its own are on their way.
data Browser { kept: Shared, tabs: List<Tab>, on_the_way: List<List<Shared>> }

fn Browser.deliver(edit self, k: Int) {
  if not @on_the_way[k].is_empty() {
    @kept = @on_the_way[k].remove(0)
    return
  }

  @tabs[k].hear(@kept)
  if @tabs[k].seen != @kept { @on_the_way[k].push(@tabs[k].seen) }
}

// What was asked for, in a plain model's terms. A card is known by its pour's seconds.
type Wish = pour(Int) | star(Int, Bool) | delete(Int) | undo(Int)

// Has a window do something at random to the shelf that it sees.
fn Tab.use(edit self, id: Int, may_pour: Bool, edit dice: random.Rng) -> Wish? {
  (occasion, choice) = (at(0, "{id}"), dice.below(6))
  if choice == 0 and may_pour {
    @make(Change.add(occasion, Pour { ..sample_pour(0), seconds: 100 + id }, :ember))
    return :pour(100 + id)
  }

  if choice == 1 {
    seconds = try @journal.offer?.card.pour.seconds
    @undo(occasion)
    return :undo(seconds)
  }

  card = copy try @seen.shelf.cards.get(dice.below(3))
  if choice == 2 {
    @make(Change.delete(occasion, card.name()))
    return :delete(card.pour.seconds)
  }

  if card.is_starred {
    @make(Change.unstar(occasion, card.name()))
  } else {
    @star(occasion, card.name())
  }

  :star(card.pour.seconds, not card.is_starred)
}

test "however two or three windows' saves cross, each change is made once, as if all came in turn" {
  set_time_limit(3m)
  (count, seed) = (each(2, 3), each(0..150))
  var dice = random.new(seed), wishes = Map<Text, Wish>(), poured = 0
  var browser = Browser {
    kept: samples(3),
    tabs: List.filled(count, Tab { seen: samples(3) }),
    on_the_way: List.filled(count, List<Shared>()),
  }

  for id in 0..60 {
    k = dice.below(count)
    if dice.below(3) > 0 {
      browser.deliver(k)
    } else if browser.tabs[k].use(id, poured < 5, edit dice) is some(wish) {
      wishes["{id}"] = wish
      if wish is :pour(_) { poured += 1 }
      browser.on_the_way[k].push(browser.tabs[k].seen)
    }
  }

  for turn in 0..count * 30 { browser.deliver(turn % count) }
  expect browser.tabs.all(tab => tab.seen == browser.kept)
  order = browser.kept.receipts.map(receipt => receipt.stamp.id)
  expect order.sorted() == wishes.keys().sorted()

  // The model has each card's number, and whether it's on the shelf.
  var numbered: Map<Int, Int> = Map.of([1, 2, 3], mark => (30 + mark, mark)), gone = Set<Int>()
  var stars = Map<Int, Bool>(), undone = Set<Int>()
  for id in order {
    match (wishes.get(id) else panic("nobody asked for it")) {
      :pour(card) => numbered[card] = numbered.size + 1
      :star(card, is_starred) => if not gone.has(card) { stars[card] = is_starred }
      :delete(card) => gone.add(card)
      :undo(card) => if gone.swap_remove(card) { undone.add(card) }
    }
  }

  cards = browser.kept.shelf.cards
  expect cards.map(card => (card.pour.seconds, card.number)).reversed()
    == numbered.map((card, number) => (card, number)).filter(((card, _)) => not gone.has(card))

  // A card comes back with the star that it had when that window deleted it, which the model
  // doesn't follow.
  for card in cards {
    expect undone.has(card.pour.seconds)
      or card.is_starred == (stars.get(card.pour.seconds) else false)
  }
}
