import random
import ./helpers { sample_pour }
import ./threading { Threading }

// Cards 4, 3 and 1, of which 3 is starred. The next is number 6.
fn sample_shelf() -> Shelf {
  var shelf = Shelf.new()
  for mark in 1..=5 { shelf.add(sample_pour(mark), Threading.all[mark % 3], none) }
  shelf.set_star(3, true)
  _ = shelf.delete(2)
  _ = shelf.delete(5)
  shelf
}

fn numbers(shelf: Shelf) -> List<Int> { shelf.cards.map(card => card.number) }

test "a shelf reads back as it was, with its stars and its numbering" {
  expect read(write(sample_shelf())) == sample_shelf()
  expect read(write(Shelf.new())) == Shelf.new()
}

test "nonsense is an empty shelf" (text: Text) { expect read(text) == Shelf.new() }

test "a changed digit loses only its own card, and a cut loses only what's after it" {
  text = write(sample_shelf())
  changed = read(text.replace(`"usual_arch":24`, `"usual_arch":25`))
  expect numbers(changed) == [3, 1] and changed.made == 5
  cut = read(text.first_bytes(text.size - 10))
  expect numbers(cut) == [4, 3] and cut.made == 5
}

test "without its count, the numbering goes on from the newest card" {
  shelf = read(write(sample_shelf()).replace(`"made"`, `"mad"`))
  expect numbers(shelf) == [4, 3, 1] and shelf.made == 4
}

test "wherever it's damaged, the cards that are read are just as they were" {
  (shelf, text) = (sample_shelf(), write(sample_shelf()))
  var dice = random.new(each(0..40)), bytes = text.into_bytes()
  at = dice.below(bytes.size)
  lines_hit = if bytes[at] == '\n' { 2 } else { 1 }
  bytes[at] = "0123456789-,[]\n x"[dice.below(17)]
  kept = read(bytes.utf8_lossy())
  expect kept.cards.size >= 3 - lines_hit and kept.cards.all(card => shelf.cards.has(card))
}

test "sound lines that no shelf could have give one that keeps the rules, and can be added to" (
  entries: List<(Int, Bool)>,
  made: Int,
) {
  var lines: List<Text> = [write_line(:made(made))]
  for (number, is_starred) in entries[..min(entries.size, 12)] {
    lines.push(write_line(:card(Card {
      number,
      pour: sample_pour(0),
      threading: :ember,
      is_starred,
    })))
  }

  var shelf = read(lines.join("\n"))
  shelf.add(sample_pour(1), :ember, none)
  expect shelf.cards[0].number >= 1
    and shelf.cards[1..].all(card => card.number < shelf.cards[0].number)
}

test "too many cards or stars are left out" {
  is_starred = each(false, true)
  lines = List.filled_by(12, k => write_line(:card(Card {
    number: 12 - k,
    pour: sample_pour(0),
    threading: :ember,
    is_starred,
  })))

  expect read(lines.join("\n")).cards.size == (if is_starred { 8 } else { 10 })
}

test "a number that can't be counted on from is damage" {
  card = Card { number: Int.max_value(), pour: sample_pour(0), threading: :ember }
  expect read("{write_line(:made(Int.max_value()))}\n{write_line(:card(card))}") == Shelf.new()
}
