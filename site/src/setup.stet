// How the room is set up for a pour.
import ./jar { Jar, Setting }
import ./kick { Stiffness }
import ./pegs { Peg, Placing }
import ./units

pub data Setup { jar: Setting, stiffness: Stiffness, pegs: List<Placing> }

// It has things where they really are, and not where they're gliding to.
pub fn Setup.of(stand: Jar, stiffness: Stiffness, standing: [Peg]) -> Setup {
  Setup {
    jar: stand.setting(),
    stiffness,
    pegs: standing.map(peg => Placing { kind: peg.kind, at: peg.at }),
  }
}

// Whether nothing has been changed, added or put away, or has moved by enough to be seen.
pub fn Setup.is_like(self, other: Setup) -> Bool {
  if @stiffness != other.stiffness or @pegs.size != other.pegs.size { return false }
  for k, peg in @pegs {
    if peg.kind != other.pegs[k].kind or not peg.is_at(other.pegs[k].at) { return false }
  }

  (@jar.height - other.jar.height).abs() < units.unseen_distance
    and (@jar.tilt - other.jar.tilt).abs() * jar.depth < units.unseen_distance
}
