// What tells one change to the shelf from every other, whichever window made it.

// `ms` is when it was made, by the browser's clock, and `id` is random.
pub data Stamp { ms: Int, id: Text }

// Which card is meant. Two windows can give their new cards one number at first, so a card goes by
// the stamp of the change that made it. One that was saved before there were stamps has none.
pub data Name { number: Int, stamp: Stamp? }

pub fn Name.means(self, other: Name) -> Bool {
  @stamp == other.stamp and (@stamp is not none or @number == other.number)
}
