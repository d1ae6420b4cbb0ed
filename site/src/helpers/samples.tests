// Pours and shelves to test with, and the text that a browser keeps for them.
import ../archive
import ../dot
import ../jar { Setting }
import ../journal { Shared }
import ../pegs { Placing }
import ../pour { Outline, Pour }
import ../setup { Setup }
import ../shelf { Shelf }
import ../stamp { Name }
import ../units { point }
import ../world { World }

// A made-up pour, whose figures and pile are told from any other's by `mark`.
pub fn sample_pour(mark: Int) -> Pour {
  setting = Setting { height: 60.0 + F64(mark), tilt: 0.2 }
  Pour {
    pile: List.filled_by(3000, k => dot.of(point(F64(k % 100 + mark), F64(k / 100) + 0.48))),
    usual_arch: 20 + mark,
    best_arch: 40 + mark,
    seconds: 30 + mark,
    setup: Setup { jar: setting, stiffness: 80, pegs: [Placing { kind: :peg, at: point(30, 50) }] },
    has_changed: mark % 2 == 0,
    outline: Outline { jar: setting, strand: [dot.of(point(-30, 100)), dot.of(point(-30, 99))] },
  }
}

// The pour that a tug gives on a fresh page.
pub fn plain_pour() -> Pour {
  var world = World.new()
  world.obey(:tug)
  for _ in 0..45 * 60 { world.advance(1.0 / 60.0) }
  world.take_pour() else panic("the pour isn't over")
}

// The same from the highest jar.
pub fn high_pour() -> Pour {
  var world = World.new()
  world.obey(:set_height(jar.highest))
  world.advance(3.0)
  world.obey(:tug)
  world.advance(45.0)
  world.take_pour() else panic("the pour isn't over")
}

// A shelf of this many made-up pours, each marked with its card's number.
pub fn sample_shelf(count: Int) -> Shelf {
  var samples = Shelf.new()
  for mark in 1..=count { samples.add(sample_pour(mark), :carnival, none) }
  samples
}

// The name of one of those cards. They have no stamps, like those that were saved before stamps.
pub fn sample_card(number: Int) -> Name { Name { number, stamp: none } }

pub fn numbers(shelf: Shelf) -> List<Int> { shelf.cards.map(card => card.number) }

// What the browser keeps for a shelf, and back.
pub fn shelf_text(shelf: Shelf) -> Text { archive.write(Shared { shelf }) }

pub fn shelf_in(text: Str) -> Shelf { archive.read(text).shelf }

// What the browser keeps for a shelf that has just this pour, as card 1.
pub fn saved_card(kept: Pour) -> Text {
  var cards = Shelf.new()
  cards.add(kept, :carnival, none)
  shelf_text(cards)
}

// The same for this many made-up pours.
pub fn saved_samples(count: Int) -> Text { shelf_text(sample_shelf(count)) }
