// The Pours button, and the shelf of cards that it opens.
import browser
import icons { Icon }
import widgets/dialog
import ./picture/miniature
import ./pours
import ./session { send }
import ./setup { Setup }
import ./shelf { Card }
import ./stamp { Name }

var is_open = false

fn set_open(should_open: Bool) {
  send(:browse)
  @is_open = should_open
}

pub view PoursButton() {
  <button class="ghost" aria-haspopup="dialog" on.click={set_open(true)}>
    <Icon name={icons.library_big}/>"Pours"
  </button>
}

pub view ShelfSheet() {
  if @is_open {
    <dialog.Sheet
      side={:bottom}
      class="shelf dark"
      aria-label="Shelf of pours"
      on.close={set_open(false)}
    >
      <div
        role="presentation"
        on.click={send(:browse)}
        on.keydown={send(:browse)}
        on.pointerdown={send(:browse)}
        on.wheel={send(:browse)}
      >
        <Contents/>
      </div>
    </dialog.Sheet>
  }
}

view Contents() {
  // The rest of a double click on Undo lands here, and mustn't take the focus from the card.
  <div
    class="shelf-top"
    role="presentation"
    on.mousedown={if event.click_count > 1 { event.prevent_default() }}
  >
    <h2>"Pours"</h2>
    <p>
      if pours.shelf.has_star_to_spare() {
        "The shelf holds ten. Star up to eight to keep them."
      } else {
        "Eight are starred. To star another, take a star off."
      }
    </p>
    <button
      id="close-shelf"
      class="ghost icon"
      aria-label="Close the shelf"
      autofocus
      on.click={set_open(false)}
    >
      <Icon name={icons.x}/>
    </button>
    <Offer/>
  </div>
  if pours.is_unsaved {
    <p class="unsaved" role="alert">
      "This browser won't save the shelf, so new cards and changes won't be kept after this visit."
    </p>
  }
  if pours.shelf.cards.is_empty() {
    <p class="no-cards">
      "No pours yet. Start with a full jar, give the chain a tug, and let all 3,000 beads reach the floor."
    </p>
  } else {
    <ol class="pours">
      for card in pours.shelf.cards { <PourCard card={card}/> }
    </ol>
  }
}

// The status is there even when it's empty, since a screen reader announces only a change to one.
view Offer() {
  <div class="offer" class.made={pours.offer is not none}>
    <div id="offer-words" role="status">
      if pours.offer is some(deleted) {
        <strong>"Pour {deleted.card.number} deleted"</strong>
        if pours.must_undo_wait {
          <small>"It had a star. To undo, take a star off another."</small>
        } else if pours.next_to_go is some(number) {
          <small>"The shelf is full, so Undo pushes out pour {number}."</small>
        }
      }
    </div>
    if pours.offer is not none {
      <button aria-describedby="offer-words" aria-disabled={pours.must_undo_wait} on.click={undo()}>
        <Icon name={icons.undo_2}/>"Undo"
      </button>
    }
  </div>
}

view PourCard(card: Card) {
  live is_compared = pours.compared_card?.number == card.number

  <li
    id="pour-{card.number}"
    tabindex="-1"
    class="pour"
    class.starred={card.is_starred}
    class.compared={@is_compared}
    aria-label="Pour {card.number}"
  >
    <div class="pour-top">
      <h3>"Pour {card.number}"</h3>
      <button
        class="ghost icon star"
        aria-label="Star pour {card.number}"
        aria-pressed={card.is_starred}
        disabled={not card.is_starred and not pours.shelf.has_star_to_spare()}
        on.click={pours.set_star(card.name(), not card.is_starred)}
      >
        <Icon name={icons.star}/>
      </button>
      <button
        class="ghost icon"
        aria-label="Delete pour {card.number}"
        on.click={delete(card.name())}
      >
        <Icon name={icons.trash_2}/>
      </button>
    </div>
    // A number can pass to another window's card, which needs a picture of its own.
    <canvas
      key={card.name()}
      width={miniature.width}
      height={miniature.height}
      role="img"
      aria-label="The pile that pour {card.number} left, in {card.threading.label}'s colors"
      on.mount={miniature.draw(card, element)}
    ></canvas>
    <dl>
      <Figure name="usual arch" amount={card.pour.usual_arch} unit="link"/>
      <Figure name="best arch" amount={card.pour.best_arch} unit="link"/>
      <Figure name="time" amount={card.pour.seconds} unit="second"/>
    </dl>
    <p class="setup">
      <span>{settings(card.pour.setup)}</span>
      <span>{peg_counts(card.pour.setup)}</span>
      if card.pour.has_changed { <em>"changed on the way"</em> }
    </p>
    <div class="uses">
      <button
        aria-label="Compare with pour {card.number}"
        aria-pressed={@is_compared}
        on.click={pours.toggle_comparison(card.name())}
      >
        <Icon name={icons.square_dashed}/>"Compare"
      </button>
      <button
        aria-label="Set up like this: pour {card.number}"
        on.click={send(:set_up(card.pour.setup))}
      >
        <Icon name={icons.rotate_ccw}/>"Set up like this"
      </button>
    </div>
  </li>
}

view Figure(name: Str, amount: Int, unit: Str) {
  <div>
    <dt>{name}</dt>
    <dd>
      "{amount} "
      <small>
        {if amount == 1 { "{unit}" } else { "{unit}s" }}
      </small>
    </dd>
  </div>
}

// The focus goes to a neighbor, so that the keys don't have to start again from the first card.
fn delete(name: Name) {
  pours.delete(name)
  nearest = pours.shelf.cards.map(card => card.number).min_by(other => (other - name.number).abs())
  Window.focus(if nearest is some(other) { "pour-{other}" } else { "close-shelf" })
}

fn undo() {
  number = pours.undo() else return
  Window.focus("pour-{number}")
  Window.scroll_into_view("pour-{number}")
}

fn settings(setup: Setup) -> Text {
  (height, tilt) = (setup.jar.height.to_fixed(0), setup.jar.tilt.to_degrees().to_fixed(0))
  "Height {height}, tilt {tilt}°, stiffness {setup.stiffness}"
}

fn peg_counts(setup: Setup) -> Text {
  plain = setup.pegs.count(peg => peg.kind == :peg)
  pulleys = setup.pegs.size - plain
  "{plain.with_noun("peg", "pegs")} and {pulleys.with_noun("pulley", "pulleys")}"
}
