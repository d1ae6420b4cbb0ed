// The shelf as the browser keeps it. Each card has a line, after one that says how many have been
// made, and the last has the receipts. Each line begins with its own checksum, so that damage is
// noticed, and costs only that line.
import crc
import json { Json }
import ./journal { Receipt, Shared }
import ./shelf { Card, Shelf }

type Line = made(Int) | card(Card) | receipts(List<Receipt>)
Line is Json { is_saved = true }

// Pouring would take millions of years to get to this number. One that's any higher is damaged, and
// counting on from it could overflow.
const beyond_counting = 1 << 50

pub fn write(shared: Shared) -> Text {
  var lines: List<Text> = [write_line(:made(shared.shelf.made))]
  for card in shared.shelf.cards { lines.push(write_line(:card(card))) }
  if not shared.receipts.is_empty() { lines.push(write_line(:receipts(shared.receipts))) }
  lines.join("\n")
}

// Whatever the text is, this gives a shelf of the cards in it that are whole.
pub fn read(text: Str) -> Shared {
  var made = 0, cards = List<Card>(), receipts = List<Receipt>()
  for line in text.lines() {
    match take read_line(line) {
      some(:made(count)) if count < beyond_counting => made = count
      some(:card(card)) if card.number < beyond_counting => cards.push(card)
      some(:receipts(all)) => receipts = all
      else => {}
    }
  }

  Shared { shelf: Shelf.restored(cards, made), receipts }
}

fn checksum(body: Str) -> Text { "{crc.crc32(0, body)}" }

fn write_line(line: Line) -> Text {
  body = json.encode(line)
  "{checksum(body)} {body}"
}

fn read_line(text: Str) -> Line? {
  (stated, some(body)) = text.cut(' ') else return none
  if stated == checksum(body) { json.try_decode<Line>(body) } else { none }
}
