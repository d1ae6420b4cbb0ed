// What should happen next. The world is always at one stage, which decides the hint, the Tug and
// Lay it in buttons, and what the show will do if it's left alone.
import ./flight { step_seconds }
import ./jar
import ./ledger { bead_count }
import ./world { World }

// At more than this many beads a second, the chain is running out of the jar, or back into it.
const running_pace = 2.0

// A pour can falter for a moment and go on by itself, so it has stopped only after this long.
const seconds_to_stop = 1.0

// A pour's last beads are waited for until the jar has been empty for this many seconds.
const longest_landing = 20.0

// A button is `replaced` while Flick takes the place of Tug, or Let go that of Lay it in.
pub type Button = lit | enabled | disabled | replaced

// What the show does next, and how many seconds it waits first.
pub table Cue    | pause: F64 {
  tug            | 3.5
  flick          | 8.0
  lay_after_stop | 4.0
  lay_after_pour | 9.0
}

// While the chain `is_settling`, the show's wait runs, but it doesn't act.
pub table Stage | tug: Button | lay: Button | cue: Cue?       | is_settling: Bool {
  // The jar is full.
  coiled        | :lit        | :disabled   | :tug            | false
  // The viewer or a tug has hold of the chain, and there are beads in the jar.
  held          | :disabled   | :enabled    | none            | false
  pouring       | :replaced   | :enabled    | :flick          | false
  // Partway through a pour, the chain has only just come to rest, or has stayed at rest.
  faltering     | :enabled    | :enabled    | :lay_after_stop | false
  stopped       | :enabled    | :enabled    | :lay_after_stop | false
  // The jar is empty, and the pour can still get its card.
  landing       | :disabled   | :enabled    | :lay_after_pour | true
  // The pour is over, with a glowing end to carry, or with beads in flight and so none.
  poured        | :disabled   | :lit        | :lay_after_pour | false
  strewn        | :disabled   | :lit        | :lay_after_pour | false
  laying        | :disabled   | :replaced   | none            | false
  // The last beads are dropping back into the jar.
  filling       | :disabled   | :disabled   | :tug            | true
}

pub table Stage.hint(self) -> Str {
  :coiled    => "Pull the glowing end over the rim, and let go."
  :held      => "Bring it down outside the jar, and let go."
  :pouring   => "Brush the chain to make a wiggle, or put a peg in its way."
  :faltering => "The chain has stopped. Tug it again."
  :stopped   => "The chain has stopped. Tug it again, or lay it back in."
  :landing   => "The last beads are landing."
  :poured    => "Carry the glowing end up over the jar to lay it back in."
  :strewn    => "Press Lay it in to put the chain back in the jar."
  :laying    => "Move over the jar to shape the coil. Its folds make the next arch sway."
  :filling   => "The last beads are dropping into the jar."
}

// The heading keeps room for this one, so that nothing moves as the hint changes.
pub const longest_hint: Str =
  Stage.all.map(stage => stage.hint()).max_by(words => words.size) else panic("there are no stages")

// For how many seconds the jar has been empty, and the chain has been left alone and at rest.
pub type Timers { empty_for: F64 = 0.0, still_for: F64 = 0.0 }

pub fn Timers.new() -> Timers { Timers {} }

// The timers after a step that has left the world like this.
pub fn Timers.after_step(self, world: World) -> Timers {
  is_still = world.hand.job is :open and world.pace.abs() <= running_pace
  Timers {
    empty_for: if world.chain.ledger.in_jar == 0 { @empty_for + step_seconds } else { 0.0 },
    still_for: if is_still { @still_for + step_seconds } else { 0.0 },
  }
}

// Whether laying now would cost a pour its card, when it only has its last beads to land.
pub spec fn is_card_at_stake(world: World) -> Bool {
  world.is_recording() and world.chain.ledger.in_jar == 0 and world.timers.empty_for < 20.0
}

pub fn Stage.of(world: World) -> Stage {
  // Nothing asks for laying while that would cost a card.
  claim if is_card_at_stake(world) { result is :landing | :laying and result.lay != :lit }

  // Only a pour from a full jar gets a card, and an empty jar has nothing to tug.
  claim if result.tug == :lit { world.chain.ledger.in_jar == 3000 }
  claim if result.tug != :disabled { world.chain.ledger.in_jar > 0 }

  // The two hints that name the glowing end are given only when that's there, or is being held.
  claim if result == :coiled {
    world.chain.ledger.in_jar == 3000 and world.hand.job is :open
  }

  claim if result == :poured {
    (world.chain.ledger.on_floor == 3000 and world.hand.job is :open)
      or (world.hand.job is :hold(number) and number >= 2990)
  }

  if world.hand.job is :lay(_) { return :laying }
  if world.chain.ledger.in_jar == 0 {
    if world.is_recording() and world.timers.empty_for < longest_landing { return :landing }
    has_end = world.glowing_end() is not none or world.hand.holds_tail()
    return if has_end { :poured } else { :strewn }
  }

  if world.hand.job is not :open { return :held }
  if world.chain.ledger.in_jar == bead_count { return :coiled }
  if world.pace > running_pace { return :pouring }

  is_all_off_floor = world.chain.ledger.on_floor == 0
  if is_all_off_floor and world.pace < -running_pace { return :filling }
  if world.timers.still_for >= seconds_to_stop { return :stopped }

  // The pace lags, so it can miss a short end that has only just been let go over the jar.
  if is_all_off_floor and is_flight_over_jar(world) { :filling } else { :faltering }
}

fn is_flight_over_jar(world: World) -> Bool {
  pose = world.jar.pose()
  world.chain.flying.all(bead => pose.from_room(bead.at).x.abs() < jar.half_width)
}

// Whether the show's wait starts afresh, as it does for a new cue, or when beads begin to settle.
pub fn Stage.starts_wait(self, before: Stage) -> Bool {
  @cue != before.cue or (@is_settling and not before.is_settling)
}
