// Decides when a region is worth reshaping, and into what.
//
// Each shape has an account of its lead: the transfers that it would have saved, compared with the
// region's own shape. A shape is adopted once its lead is more than the reshape would cost.
//
// A lead can be negative, and a reshape doesn't forgive that. So a shape that has lately done badly
// has to make up for it first, and a region whose readers keep changing direction settles on a
// compromise, and doesn't flip between the extremes. But a lead never falls more than one reshape
// behind, or a long past would keep a region from following a real change of habit.
import ./footprint { Access, Footprint }
import ./geometry { Area, Bits, Shape, ShapeRange, tile_shape }

// Savings expire after this many requests for each of a region's tiles. A reshape costs at most two
// transfers a tile, so a saving of more than half a transfer a request is always noticed in time.
const requests_per_tile = 16

// `recorded` has what each of the latest requests would have saved. Only the proofs use it.
type Account { lead: Int = 0, recorded: ProofOnly<List<Int>> = proof_only([]) }
  claim @lead <= @recorded.sum()

fn Account.record(edit self, saved: Int, reshape_cost: Size) {
  // A request that did badly is never skipped. It can only be forgotten with all those before it.
  claim @recorded == old @recorded + [saved] or @recorded == []

  if @lead + saved < -reshape_cost {
    self = Account { lead: -reshape_cost }
  } else {
    @lead += saved
    @recorded = proof_only(@recorded + [saved])
  }
}

// Forgets the recorded requests, and measures the lead against a rival that's `rival_lead` ahead.
fn Account.restart(edit self, rival_lead: Int) {
  claim @recorded == []

  self = Account { lead: min(@lead - rival_lead, 0) }
}

// The accounts go from the flattest shape to the tallest.
pub type Ledger { accounts: List<Account>, requests: Size = 0 }

pub fn Ledger.new(side_bits: Bits) -> Ledger {
  Ledger { accounts: List.filled(side_bits + 1, Account {}) }
}

// Records a request. The footprint has to be as the request found it, before a write is marked.
pub simd fn Ledger.record(
  edit self,
  footprint: Footprint,
  current: Shape,
  access: Access,
  area: Area,
) {
  side_bits = current.side_bits()
  if @requests == requests_per_tile << side_bits { @restart(0) }
  @requests += 1

  costs = footprint.costs(access, area)
  paid = Int(costs[current.row_bits])
  for row_bits in 0..=side_bits {
    shape = tile_shape(side_bits, row_bits)
    saved = paid - costs[row_bits]
    @accounts[row_bits].record(saved, footprint.reshape_cost(current, shape))
  }
}

// Returns the shape that would have come out furthest ahead after paying for its reshape, if any
// would have. The squarer shape wins a tie.
pub fn Ledger.choose(self, footprint: Footprint, current: Shape, allowed: ShapeRange) -> Shape? {
  claim if result is some(shape) {
    @accounts[shape.row_bits].recorded.sum() > footprint.blocks(current) + footprint.blocks(shape)
      and allowed.flattest <= shape.row_bits <= allowed.tallest
  }

  var best: Shape? = none, best_profit = 0
  for row_bits in allowed.flattest..=allowed.tallest {
    shape = tile_shape(current.side_bits(), row_bits)
    profit = @accounts[row_bits].lead - footprint.reshape_cost(current, shape)
    wins_tie = profit == best_profit and best is some(rival) and skew(shape) < skew(rival)
    if profit > best_profit or wins_tie {
      best = shape
      best_profit = profit
    }
  }

  best
}

// Spends the recorded requests on a reshape, so that they can't pay for another.
pub fn Ledger.adopt(edit self, shape: Shape) {
  claim every account in @accounts { account.recorded == [] }

  @restart(@accounts[shape.row_bits].lead)
}

fn Ledger.restart(edit self, rival_lead: Int) {
  claim every account in @accounts { account.recorded == [] }

  for edit account in @accounts { account.restart(rival_lead) }
  @requests = 0
}

fn skew(shape: Shape) -> Int { (shape.row_bits - shape.column_bits).abs() }
