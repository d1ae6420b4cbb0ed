import random
import ./helpers/samples { numbers, sample_card, sample_pour, sample_shelf }

fn starred(shelf: Shelf) -> List<Int> {
  shelf.cards.filter(card => card.is_starred).map(card => card.number)
}

fn add_next(edit shelf: Shelf, compared: Name? = none) {
  shelf.add(sample_pour(shelf.made + 1), :carnival, compared)
}

test "an eleventh card pushes out the oldest that's neither starred nor being compared" {
  var shelf = sample_shelf(10)
  shelf.set_star(1, true)
  shelf.set_star(3, true)
  add_next(edit shelf, compared: sample_card(2))
  expect numbers(shelf) == [11, 10, 9, 8, 7, 6, 5, 3, 2, 1]
  add_next(edit shelf)
  expect numbers(shelf) == [12, 11, 10, 9, 8, 7, 6, 5, 3, 1]

  _ = shelf.delete(12)
  add_next(edit shelf)
  expect numbers(shelf) == [13, 11, 10, 9, 8, 7, 6, 5, 3, 1] and starred(shelf) == [3, 1]
}

test "a ninth card can't be starred, so there's always one to push out" {
  var shelf = sample_shelf(10)
  for number in 1..=9 { shelf.set_star(number, true) }
  expect starred(shelf) == [8, 7, 6, 5, 4, 3, 2, 1]
  add_next(edit shelf, compared: sample_card(9))
  expect numbers(shelf) == [11, 9, 8, 7, 6, 5, 4, 3, 2, 1]

  shelf.set_star(2, false)
  shelf.set_star(11, true)
  expect starred(shelf) == [11, 8, 7, 6, 5, 4, 3, 1]
}

fn must_delete(edit shelf: Shelf, number: Int) -> CardCopy {
  shelf.delete(number) else panic("there's no such card")
}

test "any card that's deleted and put back leaves the shelf as it was, and comes back only once" {
  var shelf = sample_shelf(10)
  for number in 2..=9 { shelf.set_star(number, true) }
  before = copy shelf
  deleted = must_delete(edit shelf, each(1..=10))
  expect shelf.put_back(deleted, none) and shelf == before
  expect not shelf.put_back(deleted, none) and shelf == before
}

test "on a full shelf, even the oldest card comes back, and spares the starred and the compared" {
  var shelf = sample_shelf(10)
  deleted = must_delete(edit shelf, 1)
  expect shelf.next_to_go(none) is none
  add_next(edit shelf)
  shelf.set_star(2, true)
  expect shelf.next_to_go(sample_card(3)) == 4 and shelf.put_back(deleted, sample_card(3))
  expect numbers(shelf) == [11, 10, 9, 8, 7, 6, 5, 3, 2, 1] and shelf.made == 11
}

test "a starred card waits for a star to be spare, and pushes nothing out meanwhile" {
  var shelf = sample_shelf(10)
  shelf.set_star(1, true)
  deleted = must_delete(edit shelf, 1)
  add_next(edit shelf)
  for number in 2..=9 { shelf.set_star(number, true) }
  before = copy shelf
  expect not shelf.put_back(deleted, none) and shelf == before

  shelf.set_star(5, false)
  expect shelf.put_back(deleted, sample_card(5))
  expect numbers(shelf) == [11, 9, 8, 7, 6, 5, 4, 3, 2, 1]
  expect starred(shelf) == [9, 8, 7, 6, 4, 3, 2, 1]
}

test "a card can't come back to a shelf whose numbers have started again" {
  var lost = sample_shelf(10), shelf = Shelf.new()
  deleted = must_delete(edit lost, 2)
  for _ in 0..each(0..=3) { shelf.add(sample_pour(0), :ember, none) }
  before = copy shelf
  expect not shelf.put_back(deleted, none) and shelf == before
}

test "through random use, the shelf agrees with two plain sets of numbers" {
  var shelf = Shelf.new(), dice = random.new(each(0..8))
  var kept = Set<Int>(), stars = Set<Int>(), made = 0
  var deleted: CardCopy? = none, gone = 0, had_star = false
  for _ in 0..240 {
    number = shelf.cards.get(dice.below(11))?.number else dice.below(made + 2)
    match dice.below(12) {
      0..=3 => {
        add_next(edit shelf, compared: sample_card(number))
        made += 1
        kept.add(made)
        for old_one in 1..made {
          if kept.size > 10 and not stars.has(old_one) and old_one != number {
            _ = kept.swap_remove(old_one)
          }
        }
      }
      4..=7 => {
        shelf.set_star(number, true)
        if kept.has(number) and stars.size < 8 { stars.add(number) }
      }
      8 => {
        shelf.set_star(number, false)
        _ = stars.swap_remove(number)
      }
      9..=10 => {
        may_return = not kept.has(gone) and not (had_star and stars.size == 8)
        expect shelf.put_back(deleted else continue, sample_card(number)) == may_return
        if may_return {
          for other in 1..=made {
            if kept.size == 10 and not stars.has(other) and other != number {
              _ = kept.swap_remove(other)
            }
          }

          kept.add(gone)
          if had_star { stars.add(gone) }
          deleted = none
        }
      }
      else => {
        deleted = shelf.delete(number)
        expect (deleted is not none) == kept.has(number)
        (gone, had_star) = (number, stars.has(number))
        _ = kept.swap_remove(number)
        _ = stars.swap_remove(number)
      }
    }

    newest_first = List.filled_by(made, k => made - k)
    expect numbers(shelf) == newest_first.filter(other => kept.has(other))
    expect starred(shelf) == newest_first.filter(other => stars.has(other))
  }

  expect shelf.cards.all(card => card.pour == sample_pour(card.number))
}

test "a card goes by its stamp whatever its number, or by its number if it has no stamp" {
  var shelf = sample_shelf(10)
  (ours, theirs) = (Stamp { ms: 5, id: "ours" }, Stamp { ms: 5, id: "theirs" })
  for stamp in [theirs, ours] { shelf.add(sample_pour(0), :ember, none, stamp: stamp) }
  expect shelf.find_named(Name { number: 11, stamp: ours })?.number == 12
  expect shelf.find_named(Name { number: 10, stamp: none })?.number == 10
  expect shelf.find_named(Name { number: 11, stamp: none }) is none
}
