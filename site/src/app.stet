// The page: a canvas that passes the pointer and the keys to the world, with a heading and controls
// over it.
import browser
import ./cards { ShelfSheet }
import ./chain { Chain }
import ./journal { Change }
import ./keys
import ./ledger { Ledger }
import ./panels { Controls, Heading }
import ./recorder { Recorder }
import ./section
import ./session { send_from }
import ./shelf { Shelf }
import ./units { Point, point }
import ./world { World }

// Nothing goes around the world's claims, to give a kick, to land a bead or to let one slip.
claim never uses section.push_off except [Chain.step]
claim never uses Chain.land except [Chain.step]
claim never uses Chain.step except [World.step]
claim never uses Chain.shed except [World.advance]
claim never uses Ledger.land except [Chain.land]
claim never uses Ledger.lift except [Chain.lift]

// Nothing in the room can learn what has been recorded.
claim never uses Recorder.take_pour except [World.take_pour]

// Only a card's own button asks to delete it, and only Undo asks to bring it back. Nothing goes
// around `journal.apply`, whose claims let no other change bring back a deleted card.
claim never uses Change.delete except [cards.delete]
claim never uses Change.undo except [cards.undo]
claim never uses Shelf.delete except [journal.apply]
claim never uses Shelf.put_back except [journal.apply]

// A drag that leaves the window stays at its edge, so that nothing can be left out of reach.
fn in_window(event: PointerEvent) -> Point {
  point(event.x / max(event.width, 1.0), event.y / max(event.height, 1.0))
    .map(x => x.clamp(0.0, 1.0))
}

view Page() {
  <main class="dark">
    <canvas
      role="application"
      tabindex="0"
      aria-describedby="key-help"
      aria-label="A bead chain in a jar on a stand. Pull its end over the rim, and it climbs into an arch."
      class.can-grab={session.latest.can_grab}
      on.mount={session.show_on(element)}
      on.pointerdown={if event.button == 0 { send_from(event.id, :press(in_window(event))) }}
      on.pointermove={send_from(event.id, :move(in_window(event)))}
      on.pointerup={send_from(event.id, :release)}
      on.pointercancel={send_from(event.id, :release)}
      on.pointerleave={send_from(event.id, :leave)}
      on.keydown={keys.key_down(event)}
      on.keyup={if event.key == " " { keys.let_go() }}
      on.blur={keys.leave()}
    ></canvas>
    <div class="key-pointer" style.left="{keys.at.x * 100.0}%" style.top="{keys.at.y * 100.0}%">
      <small id="key-help">"Arrow keys move. Hold Space to grab."</small>
    </div>
    <Heading/>
    <Controls/>
    <ShelfSheet/>
    if session.has_gpu == false { <p class="no-gpu">"This page needs WebGPU."</p> }
  </main>
}
