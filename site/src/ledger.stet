// The count of the beads. They're numbered from the head of the chain, which is bead 0 and leaves
// the jar first. Other modules can only change a Ledger through these methods, so its rules hold
// whatever they do.

pub const bead_count = 3000

pub type BeadNumber = Int where 0 <= it < bead_count
pub type Count = Int where 0 <= it <= bead_count

// The places, in the order in which they come along the chain.
pub type Place = floor | flight | jar

// The two piles, each of which holds one end of the part that's in flight.
pub type Side = floor | jar

pub type Ledger {
  pub readonly on_floor: Count,
  pub readonly in_flight: Count,
  pub readonly in_jar: Count,
}
  // No bead is ever made or lost.
  claim @on_floor + @in_flight + @in_jar == bead_count

pub fn Ledger.new() -> Ledger {
  claim result.in_jar == bead_count

  Ledger { on_floor: 0, in_flight: 0, in_jar: bead_count }
}

pub fn Ledger.place_of(self, bead: BeadNumber) -> Place {
  if bead < @on_floor { :floor } else if bead < @on_floor + @in_flight { :flight } else { :jar }
}

pub fn Ledger.in_pile(self, side: Side) -> Count {
  match side {
    :floor => @on_floor
    :jar => @in_jar
  }
}

// The bead that's this far from the bottom of a pile. The floor's pile begins with the head of the
// chain, and the jar's with its tail.
pub fn bead_in_pile(side: Side, level: BeadNumber) -> BeadNumber {
  match side {
    :floor => level
    :jar => bead_count - 1 - level
  }
}

spec fn place_for(side: Side) -> Place {
  if side == :jar { :jar } else { :floor }
}

spec fn only_moved(bead: BeadNumber, before: Ledger, after: Ledger) -> Bool {
  every other: BeadNumber {
    other == bead or after.place_of(other) == before.place_of(other)
  }
}

// Takes the top bead of a pile into the air, and returns its number.
pub fn Ledger.lift(edit self, side: Side) -> BeadNumber {
  require @in_pile(side) > 0
  claim (old self).place_of(result) == place_for(side) and @place_of(result) == :flight
  claim only_moved(result, old self, self)

  match side {
    :floor => @on_floor -= 1
    :jar => @in_jar -= 1
  }

  @in_flight += 1
  bead_in_pile(side, @in_pile(side))
}

// Lays the bead at one end of the flight on the pile at that end, and returns its number.
pub fn Ledger.land(edit self, side: Side) -> BeadNumber {
  require @in_flight > 0
  claim (old self).place_of(result) == :flight and @place_of(result) == place_for(side)
  claim only_moved(result, old self, self)

  bead = bead_in_pile(side, @in_pile(side))
  @in_flight -= 1
  match side {
    :floor => @on_floor += 1
    :jar => @in_jar += 1
  }

  bead
}

// No bead gets past one that's ahead of it on the chain.
pub proof fn keeps_order(ledger: Ledger, ahead: BeadNumber, behind: BeadNumber) {
  require ahead < behind
  claim if ledger.place_of(behind) == :floor { ledger.place_of(ahead) == :floor }
  claim if ledger.place_of(ahead) == :jar { ledger.place_of(behind) == :jar }
}

spec fn count_in(ledger: Ledger, place: Place, first: Count) -> Int {
  if first == 0 { return 0 }
  count_in(ledger, place, first - 1) + (if ledger.place_of(first - 1) == place { 1 } else { 0 })
}

proof fn counts_first(ledger: Ledger, first: Count) {
  claim count_in(ledger, :floor, first) == min(first, ledger.on_floor)
  claim count_in(ledger, :jar, first) == max(first - ledger.on_floor - ledger.in_flight, 0)
  claim count_in(ledger, :floor, first)
      + count_in(ledger, :flight, first)
      + count_in(ledger, :jar, first)
    == first

  if first > 0 { counts_first(ledger, first - 1) }
}

// Going through the beads one by one gives the ledger's three counts.
pub proof fn counts_each_bead_once(ledger: Ledger) {
  claim count_in(ledger, :floor, bead_count) == ledger.on_floor
  claim count_in(ledger, :flight, bead_count) == ledger.in_flight
  claim count_in(ledger, :jar, bead_count) == ledger.in_jar

  counts_first(ledger, bead_count)
}
