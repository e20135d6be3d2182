// Decides when a region is worth reshaping, and into what.
//
// Each shape has an account of its lead: the transfers that it would have saved, compared with the
// region's own shape. A shape is adopted once its lead is more than the reshape would cost.
//
// A lead can be negative, and a reshape doesn't forgive that. So a shape that has lately done badly
// has to make up for it first, and a region whose readers keep changing direction settles on a
// compromise, and doesn't flip between the extremes. But a lead never falls more than one reshape
// behind, or a long past would keep a region from following a real change of habit.
import ./footprint { Access, Footprint, PerShape, lanes, most_shapes }
import ./geometry { Area, Bits, Shape, ShapeRange, tile_shape }
import ./terms/prices { blocks_for, joint_cost, shape_at, spared_reads }

part terms/ledger
part proofs/ledger

// Savings expire after this many requests for each of a region's tiles. A reshape costs at most two
// transfers a tile, so a saving of more than half a transfer a request is always noticed in time.
const requests_per_tile = 16

// The accounts go from the flattest shape to the tallest. Those past the tallest mean nothing, and
// are only there to fill a vector.
pub type Ledger {
  leads: [Int; most_shapes] = [0; most_shapes],
  // What each of the latest requests would have saved in each shape. Only the proofs use it.
  recorded: ProofOnly<List<List<Int>>> = proof_only(no_records()),
  // The requests since the last reshape began, or since the savings last expired. That's also only
  // for the proofs.
  pub readonly history: ProofOnly<List<Entry>> = proof_only([]),
  requests: Size = 0,
  // This is false if no shape led by more than its reshape's cost at the last request. Until the
  // next, no lead can rise and no cost can fall, so there's nothing to choose.
  pub readonly may_pay: Bool = false,
}
  claim @recorded.size == most_shapes and @history.size == @requests
  claim every n in 0..most_shapes { @leads[n] <= @recorded[n].sum() }

pub fn Ledger.new() -> Ledger {
  claim result.history == [] and every shape: Shape { result.is_true_for(shape) }

  Ledger {}
}

// Records a request, given what it would have cost in each shape. The footprint has to be as the
// request found it, before a write is marked.
pub inline fn Ledger.record(
  edit self,
  footprint: Footprint,
  current: Shape,
  costs: PerShape,
  entry: ProofOnly<Entry>,
) {
  spec expires = (old @history).size == 16 * current.side()
  proved require footprint.is_valid_for(current), @is_true_for(current)
  proved require entry.written == footprint.written
  proved require every n in 0..=current.side_bits() {
    costs[n] == entry.cost(shape_at(current.side_bits(), n))
  }

  claim @is_true_for(current)

  // The records expire together, just when there are 16 for each tile.
  claim @history == if expires { [entry] } else { old @history + [entry] }

  // No saving is overlooked, and no shape falls more than one reshape behind.
  claim every n in 0..=current.side_bits() {
    kept = if expires { min((old @leads)[n], 0) } else { (old @leads)[n] }
    saving = entry.saving(current, shape_at(current.side_bits(), n))
    @leads[n] == max(kept + saving, -(footprint.counts[current.row_bits] + footprint.counts[n]))
  }

  claim @may_pay
    or every n in 0..=current.side_bits() { @profit(footprint.counts, current, n) <= 0 }

  if @requests == requests_per_tile << current.side_bits() { @restart(0) }
  spec before = self
  @add_savings(costs, footprint.counts, current)
  @requests += 1
  @history = proof_only(@history + [entry])

  // The prices are exact, so each shape's new record is this request's real saving.
  proof savings_stay_true(self, before, current, entry, costs)
}

// `costs` has what a request would have cost in each shape, and `blocks` what the region would
// take.
inline fn Ledger.add_savings(edit self, costs: PerShape, blocks: PerShape, current: Shape) {
  // A request that did badly is never skipped. It can only be forgotten with all those before it.
  claim every n in 0..=current.side_bits() {
    @recorded[n] == (old @recorded)[n] + [costs[current.row_bits] - costs[n]] or @recorded[n] == []
  }

  claim @history == old @history
  claim every n in 0..=current.side_bits() {
    @leads[n] == max(
      (old @leads)[n] + costs[current.row_bits] - costs[n],
      -(blocks[current.row_bits] + blocks[n]),
    )
  }

  claim @may_pay or every n in 0..=current.side_bits() { @profit(blocks, current, n) <= 0 }

  (paid, blocks_now) = (costs[current.row_bits], blocks[current.row_bits])
  groups = current.side_bits() / lanes + 1
  @recorded = proof_only(
    range_list(0, most_shapes).map(n => {
      if n >= groups * lanes {
        @recorded[n]
      } else if @leads[n] + paid - costs[n] < -(blocks_now + blocks[n]) {
        []
      } else {
        @recorded[n] + [paid - costs[n]]
      }
    })
  )

  var most_profit = 0
  for group in 0..groups {
    // The groups so far have their new leads.
    invariant every n in 0..most_shapes {
      @leads[n]
        == if n < group * lanes {
          max((old @leads)[n] + paid - costs[n], -(blocks_now + blocks[n]))
        } else {
          (old @leads)[n]
        }
    }

    // `most_profit` covers each of them.
    invariant every n in 0..group * lanes { @leads[n] - blocks[n] <= most_profit }

    var leads = [0; lanes], profits = [0; lanes]
    for lane in 0..lanes {
      n = group * lanes + lane
      leads[lane] = max(@leads[n] + (paid - costs[n]), -(blocks_now + blocks[n]))
    }

    for lane in 0..lanes { @leads[group * lanes + lane] = leads[lane] }
    for lane in 0..lanes { profits[lane] = leads[lane] - blocks[group * lanes + lane] }
    for lane in 0..lanes { most_profit = max(most_profit, profits[lane]) }
  }

  @may_pay = most_profit > blocks_now
}

// Returns the shape that would have come out furthest ahead after paying for its reshape, if any
// would have. The squarer shape wins a tie.
pub fn Ledger.choose(self, footprint: Footprint, current: Shape, allowed: ShapeRange) -> Shape? {
  claim if result is some(shape) {
    @recorded[shape.row_bits].sum() > footprint.blocks(current) + footprint.blocks(shape)
      and allowed.flattest <= shape.row_bits <= allowed.tallest
  }

  claim if result is some(shape) and footprint.is_valid_for(current) and @is_true_for(current) {
    shape.has_side_of(current) and @justifies(footprint.written, current, shape)
  } by {
    // The chosen shape's records are those of a run of the latest requests.
    if result is some(shape) { records_justify(self, footprint.written, current, shape) }
  }

  // No shape that would have paid is passed over, except for one that would have paid as much.
  claim every n in allowed.flattest..=allowed.tallest {
    @profit(footprint.counts, current, n)
      <= if result is some(shape) { @profit(footprint.counts, current, shape.row_bits) } else { 0 }
  }

  var best: Shape? = none, best_profit = 0
  for row_bits in allowed.flattest..=allowed.tallest {
    invariant if best is some(leader) {
      leader.has_side_of(current)
        and allowed.flattest <= leader.row_bits <= allowed.tallest
        and best_profit == @profit(footprint.counts, current, leader.row_bits)
        and best_profit > 0
    } else {
      best_profit == 0
    }

    // No shape so far would have paid more than the best.
    invariant every n in allowed.flattest..row_bits {
      @profit(footprint.counts, current, n) <= best_profit
    }

    shape = tile_shape(current.side_bits(), row_bits)
    profit = @leads[row_bits] - footprint.reshape_cost(current, shape)
    wins_tie = profit == best_profit and best is some(rival) and skew(shape) < skew(rival)
    if profit > best_profit or wins_tie {
      best = shape
      best_profit = profit
    }
  }

  best
}

// Spends the recorded requests on a reshape, so that they can't pay for another.
pub fn Ledger.adopt(edit self, shape: Shape) {
  claim every savings in @recorded { savings == [] }
  claim @history == [] and @is_true_for(shape)

  @restart(@leads[shape.row_bits])
}

// Forgets the recorded requests, and measures the leads against a rival that's `rival_lead` ahead.
fn Ledger.restart(edit self, rival_lead: Int) {
  claim every savings in @recorded { savings == [] }
  claim @history == [] and every shape: Shape { @is_true_for(shape) }

  var leads = @leads
  for edit lead in leads { lead = min(lead - rival_lead, 0) }
  self = Ledger { leads }
}

fn skew(shape: Shape) -> Int { (shape.row_bits - shape.column_bits).abs() }
