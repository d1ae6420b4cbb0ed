// The viewer's shelf of pours, which the browser keeps, and shares between its tabs.
import storage
import ./archive
import ./pour { Pour }
import ./shelf { Shelf }
import ./threading { Threading }

// A change that can't be saved is still made, and is saved with the next one if it can be.
live saved = storage.slot(
  "pours",
  Shelf.new(),
  from_text: read_shelf,
  to_text: archive.write,
  shows_notice: false,
  on.outside_change: drop_lost_comparison(),
)

fn read_shelf(text: Str) -> Shelf? { archive.read(text) }

pub live shelf = @saved.value
pub live is_unsaved = @saved.has_failed

// The number of the card that's being compared. That ends if the card goes.
var chosen: Int? = none
pub live compared = copy @shelf.find(try @chosen)

pub fn toggle_comparison(number: Int) {
  @chosen = if @chosen == number { none } else { number }
}

// If the browser's storage is cleared, the numbers start again, and mustn't bring a comparison
// back.
fn drop_lost_comparison() {
  if @compared is none { @chosen = none }
}

pub fn keep(pour: Pour, threading: Threading) {
  spared = @chosen
  @saved.change(it => it.add(pour, threading, spared))
}

pub fn set_star(number: Int, is_starred: Bool) {
  @saved.change(it => it.set_star(number, is_starred))
}

pub fn delete(number: Int) { _ = @saved.change(it => it.delete(number)) }
