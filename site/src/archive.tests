import random
import ./helpers/samples { numbers, sample_pour, shelf_in, shelf_text }
import ./stamp { Name, Stamp }
import ./threading { Threading }

// Cards 4, 3 and 1, of which 3 is starred. The next is number 6.
fn shelf_with_gaps() -> Shelf {
  var shelf = Shelf.new()
  for mark in 1..=5 { shelf.add(sample_pour(mark), Threading.all[mark % 3], none) }
  shelf.set_star(3, true)
  _ = shelf.delete(2)
  _ = shelf.delete(5)
  shelf
}

test "a shelf reads back as it was, with its stars and its numbering" {
  expect shelf_in(shelf_text(shelf_with_gaps())) == shelf_with_gaps()
  expect shelf_in(shelf_text(Shelf.new())) == Shelf.new()
}

test "nonsense is an empty shelf" (text: Text) { expect shelf_in(text) == Shelf.new() }

test "a changed digit loses only its own card, and a cut loses only what's after it" {
  text = shelf_text(shelf_with_gaps())
  changed = shelf_in(text.replace(`"usual_arch":24`, `"usual_arch":25`))
  expect numbers(changed) == [3, 1] and changed.made == 5
  cut = shelf_in(text.first_bytes(text.size - 10))
  expect numbers(cut) == [4, 3] and cut.made == 5
}

test "without its count, the numbering goes on from the newest card" {
  shelf = shelf_in(shelf_text(shelf_with_gaps()).replace(`"made"`, `"mad"`))
  expect numbers(shelf) == [4, 3, 1] and shelf.made == 4
}

test "wherever it's damaged, the cards that are read are just as they were" {
  (shelf, text) = (shelf_with_gaps(), shelf_text(shelf_with_gaps()))
  var dice = random.new(each(0..40)), bytes = text.into_bytes()
  at = dice.below(bytes.size)
  lines_hit = if bytes[at] == '\n' { 2 } else { 1 }
  bytes[at] = "0123456789-,[]\n x"[dice.below(17)]
  kept = shelf_in(bytes.utf8_lossy())
  expect kept.cards.size >= 3 - lines_hit and kept.cards.all(card => shelf.cards.has(card))
}

test "sound lines that no shelf could have give one that keeps the rules, and can be added to" (
  entries: List<(Int, Bool)>,
  made: Int,
) {
  var lines: List<Text> = [write_line(:made(made))]
  for (number, is_starred) in entries[..min(entries.size, 12)] {
    lines.push(write_line(:card(Card {
      number,
      pour: sample_pour(0),
      threading: :ember,
      is_starred,
    })))
  }

  var shelf = shelf_in(lines.join("\n"))
  shelf.add(sample_pour(1), :ember, none)
  expect shelf.cards[0].number >= 1
    and shelf.cards[1..].all(card => card.number < shelf.cards[0].number)
}

test "too many cards or stars are left out" {
  is_starred = each(false, true)
  lines = List.filled_by(12, k => write_line(:card(Card {
    number: 12 - k,
    pour: sample_pour(0),
    threading: :ember,
    is_starred,
  })))

  expect shelf_in(lines.join("\n")).cards.size == (if is_starred { 8 } else { 10 })
}

test "a number that can't be counted on from is damage" {
  card = Card { number: Int.max_value(), pour: sample_pour(0), threading: :ember }
  expect shelf_in("{write_line(:made(Int.max_value()))}\n{write_line(:card(card))}") == Shelf.new()
}

test "the receipts read back too, and damage to them costs no card" {
  stamp = Stamp { ms: 1_800_000_000_000, id: "a" }
  var shared = Shared { shelf: shelf_with_gaps() }
  shared.shelf.add(sample_pour(6), :ember, none, stamp: stamp)
  shared.receipts.push(Receipt {
    stamp,
    removed: Name { number: 2, stamp: none },
    is_delete: false,
    compared: none,
  })

  expect read(write(shared)) == shared
  expect read(write(shared).replace("is_delete", "is_deleted")) == Shared { shelf: shared.shelf }
}

test "a receipt is saved under the names that it always had" {
  (stamp, name) = (Stamp { ms: 5, id: "a" }, Name { number: 2, stamp: none })
  expect json.encode(Line.receipts([
    Receipt { stamp, removed: name, is_delete: true, compared: name },
  ]))
    == `{"receipts":[{"stamp":{"ms":5,"id":"a"},"removed":{"number":2},"is_delete":true,"spared":{"number":2}}]}`
}
