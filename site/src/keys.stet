// A pointer for the keyboard. It gives the same orders as a mouse, so it can do all that one can.
import ./session { send_from }
import ./units { Point, point }

// No real pointer has this id.
const id = -1

// This many presses of an arrow key cross the window.
const notches = 50.0

var notch = point(notches / 2.0, notches / 2.0)
var is_pressing = false

// Where it is, from (0, 0) at the window's top left to (1, 1).
pub live at = @notch / notches

table direction(key: Str) -> Point? {
  "ArrowLeft"  => point(-1, 0)
  "ArrowRight" => point(1, 0)
  "ArrowUp"    => point(0, -1)
  "ArrowDown"  => point(0, 1)
  else         => none
}

pub fn key_down(event: KeyEvent) {
  if event.ctrl or event.alt or event.meta { return }
  if direction(event.key) is some(step) {
    event.prevent_default()
    @notch = (@notch + step).map(x => x.clamp(0.0, notches))
    send_from(id, :move(@at))
  } else if event.key == " " and not @is_pressing {
    event.prevent_default()
    @is_pressing = true
    send_from(id, :press(@at))
  }
}

pub fn let_go() {
  if @is_pressing { send_from(id, :release) }
  @is_pressing = false
}

// A key that's let go once the focus has gone is never reported.
pub fn leave() {
  let_go()
  send_from(id, :leave)
}
