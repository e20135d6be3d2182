// What the claims about the ledger mean. Nothing here runs.
part of ledger

// A request to one region, for all the cells of some areas.
pub spec data Request {
  access: Access,
  areas: List<Area>,
  // For a copy's write, what the same call has just read from this region. Those tiles are still in
  // memory, even any that the call has since made by reshaping, so they aren't read again.
  fetched: Area? = none,
}

// A request that was recorded, and the areas that had been written when it came.
pub spec data Entry { request: Request, written: List<Area> }

pub spec fn Entry.cost(self, shape: Shape) -> Int {
  joint_cost(@written, shape, @request.access, @request.areas)
    - spared_reads(@written, shape, @request.areas, @request.fetched)
}

// The transfers that it would have saved in another shape.
pub spec fn Entry.saving(self, current: Shape, other: Shape) -> Int {
  @cost(current) - @cost(other)
}

spec fn no_records() -> List<List<Int>> { range_list(0, most_shapes).map(_ => List<Int>()) }

// Whether each shape's records are what a run of the latest requests would really have saved.
pub spec fn Ledger.is_true_for(self, current: Shape) -> Bool {
  opaque
  side_bits = min(current.row_bits + current.column_bits, 20)
  every n in 0..=side_bits { @has_savings(current, shape_at(side_bits, n)) }
}

spec fn Ledger.has_savings(self, current: Shape, other: Shape) -> Bool {
  savings = @recorded[other.row_bits]
  savings.size <= @history.size
    and savings == savings_of(@history[@history.size - savings.size..], current, other)
}

pub spec fn savings_of(entries: [Entry], current: Shape, other: Shape) -> [Int] {
  entries.map(entry => entry.saving(current, other))
}

// Whether a run of the latest requests would have saved more than a reshape costs, which is a read
// of each old tile and a write of each new one.
pub spec fn justify(entries: [Entry], written: [Area], current: Shape, target: Shape) -> Bool {
  any first in 0..=entries.size {
    savings_of(entries[first..], current, target).sum()
      > blocks_for(written, current) + blocks_for(written, target)
  }
}

pub spec fn Ledger.justifies(self, written: [Area], current: Shape, target: Shape) -> Bool {
  justify(@history, written, current, target)
}

// How far the nth shape leads after paying for its reshape, given each shape's count of blocks.
spec fn Ledger.profit(self, blocks: PerShape, current: Shape, n: Bits) -> Int {
  @leads[n] - blocks[current.row_bits] - blocks[n]
}
