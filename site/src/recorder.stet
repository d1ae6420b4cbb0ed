// Watches each pour, and makes a record of one that runs from a full jar to the floor. It can read
// the things in the room, but not change them.
import ./chain { Chain }
import ./dot
import ./flight { step_seconds }
import ./hand { Hand }
import ./jar { Jar }
import ./kick { Stiffness }
import ./ledger { bead_count }
import ./pegs { Peg }
import ./pour { Outline, Pour }
import ./setup { Setup }

// The arch is measured as each of beads 501 to 2,500 first leaves the jar, counting from 1.
const skipped_beads = 500
const measured_beads = 2000

// The things in the room, as they are now.
pub data Sight {
  chain: read Chain,
  jar: read Jar,
  pegs: [Peg],
  hand: read Hand,
  stiffness: Stiffness,
}

// The `setup` is the one at the first measurement. Which climb is the usual one isn't known until
// the last, so there's an outline for each.
type Measurements {
  setup: Setup,
  has_changed: Bool = false,
  climbs: List<Int> = [],
  outlines: Map<Int, Frozen<Outline>> = Map(),
}

type Recording { steps: Size = 0, measurements: Measurements? = none }

// It's `ready` while the jar is full, and `idle` from a pour's end, or from laying, until then.
type State = ready | recording(Recording) | idle

pub type Recorder { state: State = :ready, finished: Pour? = none }

pub fn Recorder.new() -> Recorder { Recorder {} }

// Whether a pour is under way that will get a record if it's left to finish.
pub fn Recorder.is_recording(self) -> Bool { @state is :recording(_) }

// Has a look at the room, `steps` after the last look.
pub fn Recorder.watch(edit self, sight: Sight, steps: Size) {
  // A recording begins only after a full jar, and is dropped at laying or if the jar is full again.
  spec is_full = sight.chain.ledger.in_jar == 3000
  spec is_pouring = old @state is not :idle and not is_full and sight.hand.job is not :lay(_)
  spec is_down = sight.chain.ledger.on_floor == 3000
  claim (@state is :ready) == is_full
  claim (@state is :recording(_)) == (is_pouring and not is_down)

  // It gives a pour just as its last bead lands, with each bead once, on its own spot.
  claim if is_pouring and is_down {
    @finished is some(pour)
      and pour.pile.size == 3000
      and every number, spot in sight.chain.on_floor.spots { pour.pile[number] == dot.of(spot) }
  } else {
    identical(@finished, old @finished)
  }

  if sight.chain.ledger.in_jar == bead_count {
    @state = :ready
  } else if sight.hand.job is :lay(_) {
    @state = :idle
  } else if @state is :ready {
    @state = :recording(Recording {})
  }

  if edit @state is :recording(recording) {
    recording.watch(sight, steps)
    if sight.chain.ledger.on_floor == bead_count {
      @finished = recording.finish(sight.chain)
      @state = :idle
    }
  }
}

// The pour that has just ended, which is given out only once.
pub fn Recorder.take_pour(edit self) -> Pour? {
  claim identical(result, old @finished) and @finished is none

  @finished.take()
}

fn Recording.watch(edit self, sight: Sight, steps: Size) {
  @steps += steps
  due = min(bead_count - sight.chain.ledger.in_jar - skipped_beads, measured_beads)
  if due > 0 and @measurements is none {
    @measurements = Measurements { setup: Setup.of(sight.jar, sight.stiffness, sight.pegs) }
  }

  if edit @measurements is some(so_far) and so_far.climbs.size < measured_beads {
    so_far.note_changes(sight)

    // Several beads can leave in one step, and one that falls back isn't measured again.
    while so_far.climbs.size < due { so_far.measure(sight) }
  }
}

fn Measurements.note_changes(edit self, sight: Sight) {
  now = Setup.of(sight.jar, sight.stiffness, sight.pegs)
  if sight.hand.job is :hold(_) or not now.is_like(@setup) { @has_changed = true }
}

fn Measurements.measure(edit self, sight: Sight) {
  climb = sight.chain.climb(sight.jar.pose()).round().to_int_clamped()
  @climbs.push(climb)
  if not @outlines.has(climb) {
    strand = sight.chain.flying.map(bead => dot.of(bead.at))
    @outlines[climb] = Frozen.of(Outline { jar: sight.jar.setting(), strand })
  }
}

fn Recording.finish(self, chain: Chain) -> Pour {
  measured = @measurements else panic("the beads left the jar unseen")
  (usual_arch, best_arch) = usual_and_best(measured.climbs)
  Pour {
    pile: chain.on_floor.spots.map(dot.of),
    usual_arch,
    best_arch,
    seconds: (F64(@steps) * step_seconds).round().to_int_clamped(),
    setup: measured.setup,
    has_changed: measured.has_changed,
    outline: (measured.outlines.get(usual_arch) else panic("a climb has no outline")).value,
  }
}

fn usual_and_best(climbs: [Int]) -> (Int, Int) {
  require climbs.size == measured_beads

  // The usual is the 1,000th lowest, and the best is the highest.
  claim climbs.count(climb => climb < result.0) < 1000 <= climbs.count(climb => climb <= result.0)
  claim climbs.has(result.1) and every climb in climbs { climb <= result.1 }

  rising = climbs.sorted()
  usual = rising[measured_beads / 2 - 1]

  // Each count is split at that one: none after it is lower, and none before it is higher.
  proof count_join(rising[..999], rising[999..], climb => climb < usual)
  proof count_join(rising[..1000], rising[1000..], climb => climb <= usual)
  (usual, rising[measured_beads - 1])
}
