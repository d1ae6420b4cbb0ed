// Keeps a window's changes to the shelf from being lost. A browser has no lock on what it saves, so
// of two windows that save together, only the later one's shelf is kept. Each change is therefore
// saved with a receipt, and a window that finds one of its receipts missing makes that change
// again.
import json { Json }
import ./pour { Pour }
import ./shelf { Card, CardCopy, Shelf }
import ./stamp { Name, Stamp }
import ./threading { Threading }

// A window looks out for a change this long. A receipt is kept for longer, so that a change is
// never taken to be lost when it's only old.
const watch_ms = 60_000
const receipt_ms = watch_ms * 2

// `removed` is the card that the change deleted or pushed out. `compared` is the one that it
// couldn't push out, since that was being compared.
pub data Receipt { stamp: Stamp, removed: Name?, is_delete: Bool, compared: Name? }
Receipt is Json { compared as "spared" }

// What the windows share. The receipts are in the order in which their changes were made to this
// shelf.
pub data Shared { shelf: Shelf = Shelf.new(), receipts: List<Receipt> = [] }

fn Shared.has_receipt(self, stamp: Stamp) -> Bool {
  @receipts.any(receipt => receipt.stamp == stamp)
}

// A star carries its card, in case another window has pushed that out.
type Deed = add(Pour, Threading) | star(CardCopy) | unstar(Name) | delete(Name) | undo(CardCopy)

// When a change was asked for, and which card its window was comparing.
pub data Occasion { stamp: Stamp, compared: Name? }

pub type Change { occasion: Occasion, deed: Deed }

pub fn Change.add(occasion: Occasion, take pour: Pour, threading: Threading) -> Change {
  Change { occasion, deed: :add(pour, threading) }
}

pub fn Change.star(occasion: Occasion, take card: CardCopy) -> Change {
  Change { occasion, deed: :star(card) }
}

pub fn Change.unstar(occasion: Occasion, name: Name) -> Change {
  Change { occasion, deed: :unstar(name) }
}

pub fn Change.delete(occasion: Occasion, name: Name) -> Change {
  Change { occasion, deed: :delete(name) }
}

pub fn Change.undo(occasion: Occasion, take card: CardCopy) -> Change {
  Change { occasion, deed: :undo(card) }
}

fn is_watched(stamp: Stamp, now_ms: Int) -> Bool { stamp.ms > now_ms - watch_ms }

// Whether a change is missing from the shared shelf, and can be made again. If it's to a new card
// that's missing too, it waits for that card's own window to put that right.
fn Change.is_due(self, shared: Shared, now_ms: Int) -> Bool {
  maker = match @deed {
    :add(_, _) => none
    :star(it) | :undo(it) => it.card.stamp
    :unstar(name) | :delete(name) => name.stamp
  }

  must_wait = maker is some(stamp) and is_watched(stamp, now_ms) and not shared.has_receipt(stamp)
  not must_wait and not shared.has_receipt(@occasion.stamp)
}

// One window's `recent` changes, oldest first, and the card that its Undo would bring back.
pub type Journal { recent: List<Change> = [], pub readonly offer: CardCopy? = none }

pub fn Journal.new() -> Journal { Journal {} }

// Makes a change, after any earlier ones that have been lost.
pub fn Journal.make(edit self, edit shared: Shared, take change: Change) {
  now_ms = change.occasion.stamp.ms
  @catch_up(edit shared, now_ms)
  shared.receipts.retain(receipt => receipt.stamp.ms > now_ms - receipt_ms)
  apply(change, edit shared, edit @offer)
  @recent.push(change)
}

// Takes in a shelf that another window has saved, and makes again each change that it lacks.
pub fn Journal.catch_up(edit self, edit shared: Shared, now_ms: Int) {
  // It leaves a shelf alone if nothing is missing from it, so no change is made twice.
  claim if every change in old @recent { (old shared).has_receipt(change.occasion.stamp) } {
    identical(shared, old shared)
  }

  // Afterward, the shelf has had each of this window's pours of the last minute, and each other
  // change that needn't wait.
  claim every change in old @recent {
    if (change.deed is :add(_, _) or change.is_due(old shared, now_ms))
        and change.occasion.stamp.ms > now_ms - 60_000
        and old shared.receipts.size > 0 {
      shared.has_receipt(change.occasion.stamp)
    }
  }

  // Every save has a receipt. With none, the storage was cleared or damaged, or an older page wrote
  // it.
  @recent.retain(
    change => is_watched(change.occasion.stamp, now_ms) and not shared.receipts.is_empty()
  )
  for change in @recent {
    if change.is_due(shared, now_ms) { apply(change, edit shared, edit @offer) }
  }

  // If the storage is cleared, the numbers start again, and an offer mustn't outlast that.
  if @offer is some(deleted) and not shared.shelf.has_place_for(deleted) { @offer = none }
}

// Makes one change to the shared shelf, and adds its receipt.
fn apply(change: Change, edit shared: Shared, edit offer: CardCopy?) {
  claim shared.receipts.size == old shared.receipts.size + 1
  claim identical(shared.receipts[..old shared.receipts.size], old shared.receipts[..])
  claim shared.receipts[old shared.receipts.size].stamp == change.occasion.stamp

  // A pour gets a card of its own, whatever numbers the other windows have used.
  claim if change.deed is :add(pour, threading) {
    number = old shared.shelf.made + 1
    identical(shared.shelf.cards[0], Card { number, pour, threading, stamp: change.occasion.stamp })
  }

  // A starred card goes only by a delete that names it.
  claim every card in old shared.shelf.cards {
    not card.is_starred
      or shared.shelf.has_record_of(card)
      or (change.deed is :delete(name) and name.means(card.name()))
  }

  // A card comes back only by its own Undo, or by its own star if it was pushed out. So nothing but
  // Undo brings back one that was deleted.
  claim every card in shared.shelf.cards {
    (old shared.shelf).has_record_of(card) or match change.deed {
      :add(_, _) => card.number > old shared.shelf.made
      :undo(it) => it.card.name().means(card.name())
      :star(it) => it.card.name().means(card.name()) and (old shared).was_pushed_out(card.name())
      :unstar(_) | :delete(_) => false
    }
  }

  // That goes by the receipts, so each names the card that went, and says whether it was deleted.
  claim shared.receipts[old shared.receipts.size].names_what_went(old shared.shelf, shared.shelf)
  claim shared.receipts[old shared.receipts.size].is_delete == (change.deed is :delete(_))

  // Whatever they said before, a card that a delete takes is left with no way back but Undo.
  claim every card in old shared.shelf.cards {
    if change.deed is :delete(_) and not shared.shelf.has_card_named(card.name()) {
      not shared.was_pushed_out(card.name())
    }
  }

  before = shared.shelf.cards.map(card => card.name())
  var compared = change.occasion.compared
  match change.deed {
    :add(pour, threading) =>
      shared.shelf.add(pour, threading, compared, stamp: change.occasion.stamp)
    :star(it) => {
      if shared.rescue(it) is some(push_out) { compared = push_out.compared }
      shared.set_star(it.card.name(), true)
    }
    :unstar(name) => shared.set_star(name, false)
    :delete(name) => shared.delete(name, edit offer)
    :undo(it) => shared.undo(latest_copy(it, offer), compared, edit offer)
  }

  shared.add_receipt(change, before, compared)
}

// If another window has pushed out a card that this one starred, the star is taken to have come
// first. So the card comes back, and that push-out takes the next. Gives its receipt, if so.
fn Shared.rescue(edit self, starred: CardCopy) -> Receipt? {
  push_out = try @push_out_of(starred.card.name())
  if not @shelf.has_star_to_spare() { return none }
  _ = @shelf.put_back(starred, push_out.compared)
  push_out
}

// The receipt for the change that pushed this card out, if that's how it went.
fn Shared.push_out_of(self, name: Name) -> Receipt? {
  if @shelf.number_of(name) is not none { return none }
  receipt = try @receipts.last_where(it => it.removed is some(removed) and removed.means(name))
  if receipt.removed == name and not receipt.is_delete { receipt } else { none }
}

fn Shared.set_star(edit self, name: Name, is_starred: Bool) {
  if @shelf.number_of(name) is some(number) { @shelf.set_star(number, is_starred) }
}

// The card is then on offer. If it has gone already, the offer stays as it is.
fn Shared.delete(edit self, name: Name, edit offer: CardCopy?) {
  if @shelf.number_of(name) is some(number) { offer = @shelf.delete(number) }
}

// A card that can't come back stays on offer.
fn Shared.undo(edit self, take deleted: CardCopy, compared: Name?, edit offer: CardCopy?) {
  offer = if @shelf.put_back(deleted, compared) { none } else { deleted }
}

// An Undo carries the card as it was when the viewer deleted it. If that delete has since been made
// again, the offer has the card as it was that time, perhaps under a new number.
fn latest_copy(carried: CardCopy, offer: CardCopy?) -> CardCopy {
  if offer is some(again) and again.card.name().means(carried.card.name()) {
    again
  } else {
    carried
  }
}

// `before` has the cards that were on the shelf before the change.
fn Shared.add_receipt(edit self, change: Change, before: [Name], compared: Name?) {
  removed = before.first_where(name => @shelf.number_of(name) is none)
  is_delete = change.deed is :delete(_)
  @receipts.push(Receipt { stamp: change.occasion.stamp, removed, is_delete, compared })
}

// Whether this receipt names the card that's on the one shelf and not on the other, and no other.
spec fn Receipt.names_what_went(self, before: Shelf, after: Shelf) -> Bool {
  (every card in before.cards { after.has_card_named(card.name()) or @removed == card.name() })
    and if @removed is some(name) {
      before.has_card_named(name) and not after.has_card_named(name)
    }
}

// Whether the last receipt to have removed this card is that of a push-out, and not of a delete.
spec fn Shared.was_pushed_out(self, name: Name) -> Bool {
  any k, receipt in @receipts {
    receipt.removed == name and not receipt.is_delete and every later in k + 1..@receipts.size {
      not (@receipts[later].removed is some(removed) and removed.means(name))
    }
  }
}
