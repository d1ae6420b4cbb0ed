import random
import ./helpers { sample_pour }

fn numbers(shelf: Shelf) -> List<Int> { shelf.cards.map(card => card.number) }

fn starred(shelf: Shelf) -> List<Int> {
  shelf.cards.filter(card => card.is_starred).map(card => card.number)
}

fn add_next(edit shelf: Shelf, compared: Int? = none) {
  shelf.add(sample_pour(shelf.made + 1), :carnival, compared)
}

fn ten_cards() -> Shelf {
  var shelf = Shelf.new()
  for _ in 0..10 { add_next(edit shelf) }
  shelf
}

test "an eleventh card pushes out the oldest that's neither starred nor being compared" {
  var shelf = ten_cards()
  shelf.set_star(1, true)
  shelf.set_star(3, true)
  add_next(edit shelf, compared: 2)
  expect numbers(shelf) == [11, 10, 9, 8, 7, 6, 5, 3, 2, 1]
  add_next(edit shelf)
  expect numbers(shelf) == [12, 11, 10, 9, 8, 7, 6, 5, 3, 1]

  shelf.delete(12)
  add_next(edit shelf)
  expect numbers(shelf) == [13, 11, 10, 9, 8, 7, 6, 5, 3, 1] and starred(shelf) == [3, 1]
}

test "a ninth card can't be starred, so there's always one to push out" {
  var shelf = ten_cards()
  for number in 1..=9 { shelf.set_star(number, true) }
  expect starred(shelf) == [8, 7, 6, 5, 4, 3, 2, 1]
  add_next(edit shelf, compared: 9)
  expect numbers(shelf) == [11, 9, 8, 7, 6, 5, 4, 3, 2, 1]

  shelf.set_star(2, false)
  shelf.set_star(11, true)
  expect starred(shelf) == [11, 8, 7, 6, 5, 4, 3, 1]
}

test "through random use, the shelf agrees with two plain sets of numbers" {
  var shelf = Shelf.new(), dice = random.new(each(0..8))
  var kept = Set<Int>(), stars = Set<Int>(), made = 0
  for _ in 0..200 {
    number = shelf.cards.get(dice.below(11))?.number else dice.below(made + 2)
    match dice.below(10) {
      0..=3 => {
        add_next(edit shelf, compared: number)
        made += 1
        kept.add(made)
        for old_one in 1..made {
          if kept.size > 10 and not stars.has(old_one) and old_one != number {
            _ = kept.swap_remove(old_one)
          }
        }
      }
      4..=7 => {
        shelf.set_star(number, true)
        if kept.has(number) and stars.size < 8 { stars.add(number) }
      }
      8 => {
        shelf.set_star(number, false)
        _ = stars.swap_remove(number)
      }
      else => {
        shelf.delete(number)
        _ = kept.swap_remove(number)
        _ = stars.swap_remove(number)
      }
    }

    newest_first = List.filled_by(made, k => made - k)
    expect numbers(shelf) == newest_first.filter(other => kept.has(other))
    expect starred(shelf) == newest_first.filter(other => stars.has(other))
  }

  expect shelf.cards.all(card => card.pour == sample_pour(card.number))
}
