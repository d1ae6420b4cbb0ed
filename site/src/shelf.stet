// The shelf of cards, each of which keeps one pour. Other modules can only change a Shelf through
// these methods, so its rules hold whatever they do.
import json { Json }
import ./pour { Pour }
import ./stamp { Name, Stamp }
import ./threading { Threading }

pub const most_cards = 10
pub const most_stars = 8

// `threading` has the colors that the beads had when the pour ended.
pub data Card {
  key number: Int,
  pour: Pour,
  threading: Threading,
  is_starred: Bool = false,
  stamp: Stamp? = none,
}

pub fn Card.name(self) -> Name { Name { number: @number, stamp: @stamp } }

spec fn Card.answers_to(self, name: Name?) -> Bool {
  name is some(it) and it.stamp == @stamp and (@stamp is not none or it.number == @number)
}

// A copy of a card, by which it can be put back once it has gone. Only a shelf that has the card
// makes one, and nothing can change it.
pub type CardCopy { pub readonly card: Card }

// `made` is how many cards there have ever been.
pub type Shelf { pub readonly cards: List<Card> = [], pub readonly made: Int = 0 }
  claim @cards.size <= 10 and @cards.count(card => card.is_starred) <= 8

  // The newest comes first, and no two have the same number.
  claim @made >= 0 and every card in @cards { 1 <= card.number <= @made }
  // allow(slow-guard): there are at most ten.
  claim every older in 0..@cards.size {
    every newer in 0..older { @cards[newer].number > @cards[older].number }
  }

  // No number is used twice, and what a card records never changes. An old number comes back only
  // with its own card, as `put_back` claims.
  claim every method { @made >= old @made }
  claim every method except [put_back] {
    every card in @cards { card.number > old @made or (old self).has_record_of(card) }
  }

  // A starred card goes only when it's deleted.
  claim every method except [delete] {
    every card in old @cards { not card.is_starred or @has_record_of(card) }
  }

pub Shelf is Json

// Whether this card is on the shelf, with or without a star.
pub spec fn Shelf.has_record_of(self, card: Card) -> Bool {
  any kept in @cards {
    kept.number == card.number
      and identical(kept.pour, card.pour)
      and kept.threading == card.threading
      and kept.stamp == card.stamp
  }
}

pub spec fn Shelf.has_card_named(self, name: Name) -> Bool {
  any card in @cards { card.answers_to(name) }
}

// Whether this very card is on the shelf, star and all.
spec fn Shelf.holds(self, card: Card) -> Bool {
  any kept in @cards { identical(kept, card) }
}

pub fn Shelf.new() -> Shelf { Shelf {} }

// A shelf of saved cards, which are given newest first. Any that would break its rules are left
// out.
pub fn Shelf.restored(take saved: List<Card>, made: Int) -> Shelf {
  var shelf = Shelf { made: max(made, 0) }
  for card in take saved {
    is_in_order = card.number >= 1 and shelf.cards.all(newer => newer.number > card.number)
    has_room = shelf.cards.size < most_cards and (not card.is_starred or shelf.has_star_to_spare())
    if is_in_order and has_room {
      shelf.made = max(shelf.made, card.number)
      shelf.cards.push(card)
    }
  }

  shelf
}

pub fn Shelf.find(self, number: Int) -> read Card? {
  @cards.first_where(card => card.number == number)
}

pub fn Shelf.find_named(self, name: Name) -> read Card? {
  @cards.first_where(card => name.means(card.name()))
}

pub fn Shelf.number_of(self, name: Name?) -> Int? {
  claim match result {
    some(number) => any card in @cards { card.number == number and card.answers_to(name) }
    none => every card in @cards { not card.answers_to(name) }
  }

  @find_named(try name)?.number
}

// The number of the card that one more would push out, if the shelf is full. `compared` is the card
// that's being compared, here and below.
pub fn Shelf.next_to_go(self, compared: Name?) -> Int? {
  if @cards.size < most_cards { return none }
  compared_number = @number_of(compared)
  oldest = @cards.last_where(card => not card.is_starred and card.number != compared_number)
    else panic("more than nine cards are starred or compared")
  oldest.number
}

fn Shelf.make_room(edit self, compared: Name?) {
  leaving = @next_to_go(compared)
  index = @cards.find_where(card => card.number == leaving) else return
  _ = @cards.remove(index)
}

// Makes a card for a pour.
pub fn Shelf.add(
  edit self,
  take pour: Pour,
  threading: Threading,
  compared: Name?,
  stamp: Stamp? = none,
) {
  claim @made == old @made + 1 and @cards.size == min(old @cards.size + 1, 10)
  claim identical(@cards[0], Card { number: @made, pour: old pour, threading, stamp })

  // A card is pushed out only if it's the oldest that's neither starred nor being compared.
  spec compared_number = (old self).number_of(compared)
  claim every card in old @cards {
    (any kept in @cards { identical(kept, card) })
      or (old @cards.size == 10 and every other in old @cards {
        if other.number <= card.number {
          (other.is_starred or other.number == compared_number) == (other.number != card.number)
        }
      })
  }

  @make_room(compared)
  @made += 1
  @cards.insert(0, Card { number: @made, pour, threading, stamp })
}

pub fn Shelf.has_star_to_spare(self) -> Bool { @cards.count(card => card.is_starred) < most_stars }

// Gives a card a star, unless there's none to spare, or takes its star away.
pub fn Shelf.set_star(edit self, number: Int, is_starred: Bool) {
  claim @cards.size == old @cards.size
  claim every k, card in old @cards {
    is_refused = is_starred and old @cards.count(other => other.is_starred) == 8
    has_star = if card.number == number and not is_refused { is_starred } else { card.is_starred }
    identical(@cards[k], Card { ..card, is_starred: has_star })
  }

  if is_starred and not @has_star_to_spare() { return }
  index = @cards.find_where(card => card.number == number) else return
  @cards[index].is_starred = is_starred
}

pub fn Shelf.delete(edit self, number: Int) -> CardCopy? {
  claim identical(@cards[..], (old @cards).filter(card => card.number != number)[..])
  claim @made == old @made and @cards.size == old @cards.size - Int(result is not none)
  claim (result is none) == (every card in old @cards { card.number != number })
  claim if result is some(gone) { gone.card.number == number and (old self).holds(gone.card) }

  index = try @cards.find_where(card => card.number == number)
  deleted = CardCopy { card: @cards[index] }
  proof count_differs_at(@cards, index, _ => true, card => card.number != number)
  @cards.retain(card => card.number != number)
  deleted
}

pub fn Shelf.copy_of(self, name: Name) -> CardCopy? {
  claim if result is some(it) { @holds(it.card) }

  CardCopy { card: try @find_named(name) }
}

// Whether a card that has gone still has its number. It hasn't if the numbers have started again,
// or if the card is back already.
pub fn Shelf.has_place_for(self, gone: CardCopy) -> Bool {
  1 <= gone.card.number <= @made and @find(gone.card.number) is none
}

pub fn Shelf.lacks_star_for(self, gone: CardCopy) -> Bool {
  gone.card.is_starred and not @has_star_to_spare()
}

// Brings a card back, or returns false if it can't come back as it was. On a full shelf it
// pushes out the card that a new one would.
pub fn Shelf.put_back(edit self, gone: CardCopy, compared: Name?) -> Bool {
  spec is_number_free = 1 <= gone.card.number <= old @made
    and every card in old @cards { card.number != gone.card.number }
  spec is_ninth_star = gone.card.is_starred and old @cards.count(card => card.is_starred) == 8
  claim result == (is_number_free and not is_ninth_star)
  claim if not result { identical(self, old self) }

  // The very card comes back, and no other comes or changes. The next pour's number is unaffected.
  claim if result {
    @holds(gone.card) and @cards.size == min(old @cards.size + 1, 10)
  }

  claim every card in @cards { identical(card, gone.card) or (old self).holds(card) }
  claim @made == old @made

  // A card is pushed out only if it's the oldest that's neither starred nor being compared.
  spec compared_number = (old self).number_of(compared)
  claim every card in old @cards {
    @holds(card)
      or (old @cards.size == 10 and every other in old @cards {
        if other.number <= card.number {
          (other.is_starred or other.number == compared_number) == (other.number != card.number)
        }
      })
  }

  // Undo never costs a card that the viewer couldn't have been warned about.
  claim every card in old @cards {
    @holds(card) or (old self).next_to_go(compared) == card.number
  }

  if not @has_place_for(gone) or @lacks_star_for(gone) { return false }
  @make_room(compared)
  place = @cards.find_where(card => card.number < gone.card.number) else @cards.size
  @cards.insert(place, gone.card)
  true
}

// A delete that's undone at once loses nothing, however full the shelf is.
pub proof fn undo_reverses_delete(before: Shelf, number: Int, compared: Name?) {
  claim loses_nothing(before, number, compared)
}

spec fn loses_nothing(before: Shelf, number: Int, compared: Name?) -> Bool {
  var shelf = before
  deleted = shelf.delete(number) else return true
  shelf.put_back(deleted, compared)
    and shelf.cards.size == before.cards.size
    and every card in before.cards { shelf.holds(card) }
}
