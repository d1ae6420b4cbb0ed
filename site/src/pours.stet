// The viewer's shelf of pours, which the browser keeps, and shares between its tabs.
import page
import storage
import ./archive
import ./pour { Pour }
import ./shelf { Deleted, Shelf }
import ./stamp { Name, Stamp }
import ./threading { Threading }

// A change that can't be saved is still made, and is saved with the next one if it can be.
live saved = storage.slot(
  "pours",
  Shelf.new(),
  from_text: read_shelf,
  to_text: archive.write,
  shows_notice: false,
  on.outside_change: follow_shelf(),
)

fn read_shelf(text: Str) -> Shelf? { archive.read(text) }

pub live shelf = @saved.value
pub live is_unsaved = @saved.has_failed

// The card that's being compared. That ends if the card goes.
var chosen: Name? = none
pub live compared = copy @shelf.find_named(try @chosen)

pub fn toggle_comparison(card: Name) {
  @chosen = if @compared?.name() == card { none } else { card }
}

// The card that Undo would bring back. It's never saved, so it's this tab's own.
pub var offer: Deleted? = none

// The number of the card that would have to make room for it.
pub live next_to_go = @shelf.next_to_go(@compared?.number)
pub live must_undo_wait = @offer is some(deleted) and @shelf.lacks_star_for(deleted)

// A comparison mustn't come back with its card. And if the browser's storage is cleared, the
// numbers start again, so neither a comparison nor an offer may outlast that.
fn follow_shelf() {
  if @compared is none { @chosen = none }
  if @offer is some(deleted) and not @shelf.has_place_for(deleted) { @offer = none }
}

pub fn keep(pour: Pour, threading: Threading) {
  (spared, stamp) = (@compared?.number, Stamp { ms: Clock.now().ms(), id: page.uuid() })
  @saved.change(it => it.add(pour, threading, spared, stamp: stamp))
}

pub fn set_star(number: Int, is_starred: Bool) {
  @saved.change(it => it.set_star(number, is_starred))
}

pub fn delete(number: Int) {
  if @saved.change(it => it.delete(number)) is some(deleted) { @offer = deleted }
  follow_shelf()
}

// Gives the number of the card that came back, if one did.
pub fn undo() -> Int? {
  (deleted, spared) = (copy try @offer, @compared?.number)
  is_back = @saved.change(it => it.put_back(deleted, spared))
  if not is_back { return none }
  @offer = none
  deleted.card.number
}
