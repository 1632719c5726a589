// Counts a crate's water in whole nanograms. The physics proposes how much should move, in floats,
// and only this module moves it, so rounding can neither make water nor lose it.

pub type Nanograms = Int where it >= 0

pub const nanograms_per_kg = 1e12

// The only ways in or out of a crate.
pub type Route = leak | opening

// An Int holds 9,000 tonnes, which leaves room for this by each route, on top of what was packed.
const max_nanograms_by_route = 1_000_000_000_000_000_000

// Over 1,000 tonnes of water would have come in by one route, or gone out by it.
pub data Flooded {}

pub type Ledger {
  // The water in each cell.
  pub readonly held: List<Nanograms>,
  pub readonly packed: Int,
  // What has come in by each route, less what has gone out by it.
  pub readonly through_leaks: Int = 0,
  pub readonly through_opening: Int = 0,
}
  claim @held.sum() == @packed + @through_leaks + @through_opening

pub fn Ledger.new(take held: List<Nanograms>) -> Ledger {
  claim result.held == old held
  claim result.through_leaks == 0 and result.through_opening == 0

  Ledger { packed: held.sum(), held }
}

// Says that since an earlier time, water has crossed the crate's skin only by this route, if any.
pub spec fn Ledger.follows(self, earlier: Ledger, route: Route?) -> Bool {
  @packed == earlier.packed
    and (route == :leak or @through_leaks == earlier.through_leaks)
    and (route == :opening or @through_opening == earlier.through_opening)
}

// Moves water between two cells. A cell that has less than is wanted gives all that it has.
pub fn Ledger.move(edit self, from: Size, to: Size, wanted: Nanograms) {
  require from < @held.size, to < @held.size, from != to
  claim @held[from] == max(old @held[from] - wanted, 0)
  claim @held[from] + @held[to] == old (@held[from] + @held[to])
  claim every other, held in @held { other == from or other == to or held == (old @held)[other] }
  claim @follows(old self, none)

  amount = min(wanted, @held[from])
  @held[from] -= amount
  @held[to] += amount
}

// Lets water into a cell from outside, or out of it if `wanted` is negative. A cell that has less
// than is wanted gives all that it has.
pub fn Ledger.admit(edit self, route: Route, cell: Size, wanted: Int) {
  require cell < @held.size
  spec through = if route == :leak { old @through_leaks } else { old @through_opening }
  claim fails == ((through + max(wanted, -(old @held)[cell])).abs() > 1000 * 1_000_000_000_000_000)
  claim @held[cell] == if succeeds { max(old @held[cell] + wanted, 0) } else { old @held[cell] }
  claim every other, held in @held { other == cell or held == (old @held)[other] }
  claim @follows(old self, route)

  amount = max(wanted, -@held[cell])
  edit count = match route {
    :leak => @through_leaks
    :opening => @through_opening
  }

  if (i128(count) + amount).abs() > max_nanograms_by_route { fail Flooded {} }
  count += amount
  @held[cell] += amount
}
