// The viewer's shelf of pours.
import ./pour { Pour }
import ./shelf { Shelf }
import ./threading { Threading }

pub var shelf = Shelf.new()

pub fn keep(take pour: Pour, threading: Threading) { @shelf.add(pour, threading, none) }

pub fn set_star(number: Int, is_starred: Bool) { @shelf.set_star(number, is_starred) }

pub fn delete(number: Int) { @shelf.delete(number) }
