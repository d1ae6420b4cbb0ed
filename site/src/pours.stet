// The viewer's shelf of pours, which the browser keeps, and shares between its tabs.
import page
import storage
import ./archive
import ./journal { Change, Journal, Occasion, Shared }
import ./pour { Pour }
import ./stamp { Name, Stamp }
import ./threading { Threading }

// A change that can't be saved is still made, and is saved with the next one if it can be.
live saved = storage.slot(
  "pours",
  Shared {},
  from_text: read_shared,
  to_text: archive.write,
  shows_notice: false,
  on.outside_change: follow_shelf(),
)

fn read_shared(text: Str) -> Shared? { archive.read(text) }

pub live shelf = @saved.value.shelf
pub live is_unsaved = @saved.has_failed

// This is never saved, so it's this tab's own.
var own = Journal.new()

// The card that's being compared. That ends if the card goes.
var compared: Name? = none
pub live compared_card = copy @shelf.find_named(try @compared)

pub fn toggle_comparison(card: Name) {
  @compared = if @compared_card?.name() == card { none } else { card }
}

// The card that Undo would bring back, and the number of the one that would have to make room.
pub live offer = @own.offer
pub live next_to_go = @shelf.next_to_go(@compared)
pub live must_undo_wait = @offer is some(deleted) and @shelf.lacks_star_for(deleted)

// Has a journal work on the newest saved shelf, saves that, and keeps the journal as this tab's
// own. The slot's closure can't use a var, so it's given a copy, `before`. It runs again if another
// window saves meanwhile, so each run starts afresh from that, and only the last run's work is
// kept.
fn save(before: Journal, work: pure fn(edit Journal, edit Shared)) {
  @own = @saved.change(it => {
    var after = copy before
    work(edit after, edit it)
    after
  })
}

fn follow_shelf() {
  (before, now_ms) = (copy @own, Clock.now().ms())

  // It tries on a copy of the shelf, and starts over with a save only if something was lost.
  // Otherwise two windows would answer each other for ever.
  var tried = copy @saved.value
  @own.catch_up(edit tried, now_ms)
  if tried.receipts != @saved.value.receipts {
    save(before, (edit own, edit newest) => own.catch_up(edit newest, now_ms))
  }

  // A comparison mustn't come back with its card, or pass to another that has its number.
  if @compared_card is none { @compared = none }
}

fn now() -> Occasion {
  Occasion { stamp: Stamp { ms: Clock.now().ms(), id: page.uuid() }, compared: @compared }
}

fn make(change: Change) {
  save(copy @own, (edit own, edit newest) => own.make(edit newest, change))
  follow_shelf()
}

pub fn keep(pour: Pour, threading: Threading) { make(Change.add(now(), pour, threading)) }

pub fn set_star(card: Name, is_starred: Bool) {
  if not is_starred { return make(Change.unstar(now(), card)) }
  make(Change.star(now(), @shelf.copy_of(card) else return))
}

pub fn delete(card: Name) { make(Change.delete(now(), card)) }

// Gives the number of the card that came back, if one did.
pub fn undo() -> Int? {
  deleted = copy try @offer
  make(Change.undo(now(), deleted))
  @shelf.find_named(deleted.card.name())?.number
}
