// Why the ledger's records are the savings of real requests.
part of ledger

proof fn savings_stay_true(
  ledger: Ledger,
  before: Ledger,
  current: Shape,
  entry: Entry,
  costs: PerShape,
) {
  spec side_bits = current.row_bits + current.column_bits

  require side_bits <= 20, before.is_true_for(current), ledger.history == before.history + [entry]
  require every n in 0..=side_bits { costs[n] == entry.cost(shape_at(side_bits, n)) }

  require every n in 0..=side_bits {
    ledger.recorded[n] == before.recorded[n] + [costs[current.row_bits] - costs[n]]
      or ledger.recorded[n] == []
  }

  claim ledger.is_true_for(current)
}

proof fn records_justify(ledger: Ledger, written: [Area], current: Shape, target: Shape) {
  require ledger.is_true_for(current), target.has_side_of(current)
  require ledger.recorded[target.row_bits].sum()
    > blocks_for(written, current) + blocks_for(written, target)
  claim ledger.justifies(written, current, target)
}

pub proof fn earlier_requests_dont_matter(
  earlier: [Entry],
  entry: Entry,
  written: [Area],
  current: Shape,
  target: Shape,
) {
  require justify([entry], written, current, target)
  claim justify(earlier + [entry], written, current, target)

  spec (all, cost) = (earlier + [entry], blocks_for(written, current) + blocks_for(written, target))
  prove all[earlier.size..] == [entry][0..] and all[earlier.size + 1..] == [entry][1..]
}
