// The viewer's shelf of pours, which the browser keeps, and shares between its tabs.
import storage
import ./archive
import ./pour { Pour }
import ./shelf { Shelf }
import ./threading { Threading }

// A change that can't be saved is still made, and is saved with the next one if it can be.
live saved = storage.slot(
  "pours",
  Shelf.new(),
  from_text: read_shelf,
  to_text: archive.write,
  shows_notice: false,
)

fn read_shelf(text: Str) -> Shelf? { archive.read(text) }

pub live shelf = @saved.value
pub live is_unsaved = @saved.has_failed

pub fn keep(pour: Pour, threading: Threading) { @saved.change(it => it.add(pour, threading, none)) }

pub fn set_star(number: Int, is_starred: Bool) { @saved.change(it => it.set_star(number, is_starred)) }

pub fn delete(number: Int) { @saved.change(it => it.delete(number)) }
