// Decides when a region is worth reshaping, and into what.
//
// Each shape has an account of its lead: the transfers that it would have saved, compared with the
// region's own shape. A shape is adopted once its lead is more than the reshape would cost.
//
// A lead can be negative, and a reshape doesn't forgive that. So a shape that has lately done badly
// has to make up for it first, and a region whose readers keep changing direction settles on a
// compromise, and doesn't flip between the extremes. But a lead never falls more than one reshape
// behind, or a long past would keep a region from following a real change of habit.
import ./footprint { Footprint }
import ./geometry { Area, Bits, Shape, ShapeRange, tile_shape }
import ./selection { Cell, cover, grouped }

// Savings expire after this many requests for each of a region's tiles. A reshape costs at most two
// transfers a tile, so a saving of more than half a transfer a request is always noticed in time.
const requests_per_tile = 16

pub type Access = read | write

type Account { lead: Int = 0 }

fn Account.record(edit self, saved: Int, reshape_cost: Size) {
  if @lead + saved < -reshape_cost {
    self = Account { lead: -reshape_cost }
  } else {
    @lead += saved
  }
}

// Forgets the recorded requests, and measures the lead against a rival that's `rival_lead` ahead.
fn Account.restart(edit self, rival_lead: Int) {
  self = Account { lead: min(@lead - rival_lead, 0) }
}

// The accounts go from the flattest shape to the tallest.
pub type Ledger { accounts: List<Account>, requests: Size = 0 }

pub fn Ledger.new(side_bits: Bits) -> Ledger {
  Ledger { accounts: List.filled(side_bits + 1, Account {}) }
}

// Records a request. The footprint has to be as the request found it, before a write is marked.
pub fn Ledger.record(
  edit self,
  footprint: Footprint,
  current: Shape,
  access: Access,
  area: Area,
  fetched: Area?,
) {
  @record_costs(footprint, current, shape => {
    if fetched is some(held) {
      copy_cost(footprint, shape, area, held)
    } else {
      cost(footprint, shape, access, area)
    }
  })
}

pub fn Ledger.record_cells(
  edit self,
  footprint: Footprint,
  current: Shape,
  access: Access,
  cells: [Cell],
) {
  @record_costs(footprint, current, shape => cells_cost(footprint, shape, access, cells))
}

fn Ledger.record_costs(edit self, footprint: Footprint, current: Shape, cost_in: fn(Shape) -> Int) {
  side_bits = current.side_bits()
  if @requests == requests_per_tile << side_bits { @restart(0) }
  @requests += 1

  paid = cost_in(current)
  for row_bits in 0..=side_bits {
    shape = tile_shape(side_bits, row_bits)
    saved = paid - cost_in(shape)
    @accounts[row_bits].record(saved, footprint.reshape_cost(current, shape))
  }
}

// Returns the shape that would have come out furthest ahead after paying for its reshape, if any
// would have. The squarer shape wins a tie.
pub fn Ledger.choose(self, footprint: Footprint, current: Shape, allowed: ShapeRange) -> Shape? {
  var best: Shape? = none, best_profit = 0
  for row_bits in allowed.flattest..=allowed.tallest {
    shape = tile_shape(current.side_bits(), row_bits)
    profit = @accounts[row_bits].lead - footprint.reshape_cost(current, shape)
    wins_tie = profit == best_profit and best is some(rival) and skew(shape) < skew(rival)
    if profit > best_profit or wins_tie {
      best = shape
      best_profit = profit
    }
  }

  best
}

// Spends the recorded requests on a reshape, so that they can't pay for another.
pub fn Ledger.adopt(edit self, shape: Shape) { @restart(@accounts[shape.row_bits].lead) }

fn Ledger.restart(edit self, rival_lead: Int) {
  for edit account in @accounts { account.restart(rival_lead) }
  @requests = 0
}

fn cost(footprint: Footprint, shape: Shape, access: Access, area: Area) -> Size {
  match access {
    :read => footprint.read_cost(shape, area)
    :write => footprint.write_cost(shape, area)
  }
}

// The write of a copy that has `fetched` some of the same region's cells.
fn copy_cost(footprint: Footprint, shape: Shape, area: Area, fetched: Area) -> Int {
  tiles = shape.touching(area)
  var total = 0
  for row in tiles.top..tiles.bottom {
    for column in tiles.left..tiles.right {
      tile = shape.cells_at(row, column)
      keeps_cells = footprint.has(shape, row, column) and tile.overlap(area) != tile
      total += 1 + Int(keeps_cells and not tile.meets(fetched))
    }
  }

  total
}

fn cells_cost(footprint: Footprint, shape: Shape, access: Access, cells: [Cell]) -> Int {
  var total = 0
  for (row, column), own in grouped(cells, shape) {
    has_block = footprint.has(shape, row, column)
    total += match access {
      :read => Int(has_block)
      :write => 1 + Int(has_block and not cover(own, shape))
    }
  }

  total
}

fn skew(shape: Shape) -> Int { (shape.row_bits - shape.column_bits).abs() }
