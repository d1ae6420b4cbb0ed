// The show, in which the page plays by itself when it's left alone. An attendant runs it, by giving
// the same orders as a viewer.
import ./jar { Setting }
import ./stage { Stage, is_card_at_stake }
import ./units { Point, point }
import ./world { Order, World }

// It leaves the viewer this long to do something else.
const patience = 20.0

// `pegs` has places for the pulley and the two pegs that the room begins with.
data Arrangement { jar: Setting, pegs: [Point; 3] }

const arrangements = [
  Arrangement {
    jar: Setting { height: 74.0, tilt: 0.24 },
    pegs: [point(22, 68), point(80, 56), point(58, 108)],
  },
  Arrangement {
    jar: Setting { height: 98.0, tilt: 0.2 },
    pegs: [point(76, 92), point(82, 60), point(70, 122)],
  },
  Arrangement {
    jar: Setting { height: 80.0, tilt: 0.26 },
    pegs: [point(74, 84), point(20, 78), point(38, 50)],
  },
  Arrangement {
    jar: Setting { height: 66.0, tilt: 0.42 },
    pegs: [point(78, 92), point(82, 62), point(56, 112)],
  },
  Arrangement {
    jar: Setting { height: 84.0, tilt: 0.16 },
    pegs: [point(4, 56), point(72, 56), point(34, 84)],
  },
]

// It has been `waiting` this long to act on the cue of the `stage` that it last saw. It keeps its
// hands off for `holding_back` more seconds. Once the viewer has moved the jar or a peg, it leaves
// them all alone.
pub type Attendant {
  stage: Stage = :coiled,
  waiting: F64 = 0.0,
  holding_back: F64 = 0.0,
  rounds: Size = 0,
  may_arrange: Bool = true,
}

pub fn Attendant.new() -> Attendant { Attendant {} }

// Notes an order that the viewer has just given.
pub fn Attendant.notice(edit self, order: Order, world: World) {
  if order is not :move(_) | :leave or world.is_pointer_at_work() { @holding_back = patience }
  if world.is_dragging()
      or order is :set_height(_) | :set_tilt(_) | :add_peg(_) | :clear_pegs | :set_up(_) {
    @may_arrange = false
  }
}

pub fn Attendant.orders(edit self, world: World, seconds: F64) -> List<Order> {
  // It never acts while the viewer has hold of anything.
  claim if world.is_dragging() or world.hand.job is :hold(_) { result.is_empty() }

  // It never costs a pour its card while the last beads are landing.
  claim if is_card_at_stake(world) { result.is_empty() }

  // Nor does it start one that couldn't get a card.
  claim if result.any(order => order is :tug) { world.chain.ledger.in_jar == 3000 }

  @holding_back -= seconds
  now = Stage.of(world)
  @waiting = if now.starts_wait(@stage) { 0.0 } else { @waiting + seconds }
  @stage = now
  cue = now.cue else return []
  if now.is_settling or @waiting < cue.pause { return [] }
  if @holding_back > 0.0 or world.is_holding() { return [] }

  @waiting = 0.0
  match cue {
    :tug => [:tug]
    :flick => [:flick]
    :lay_after_stop | :lay_after_pour => @next_round()
  }
}

fn Attendant.next_round(edit self) -> List<Order> {
  var orders: List<Order> = [:lay]
  if @may_arrange {
    next = arrangements[@rounds % arrangements.size]
    orders.extend([:set_height(next.jar.height), :set_tilt(next.jar.tilt)])
    for index, at in next.pegs { orders.push(:move_peg(index, at)) }
    @rounds += 1
  }

  orders
}
