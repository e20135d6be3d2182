import ./helpers { RowBits, shape_of, whole_column, whole_region, whole_row }

const any_shape = ShapeRange { flattest: 0, tallest: 3 }
const one_cell = Area { top: 0, left: 0, bottom: 1, right: 1 }

// A full region of 8 tiles, so that any reshape costs 16 transfers.
data Trial { footprint: Footprint, ledger: Ledger, current: Shape }

fn Trial.new(row_bits: RowBits) -> Trial {
  var footprint = Footprint.new(3)
  footprint.mark(whole_region)
  Trial { footprint, ledger: Ledger.new(), current: shape_of(row_bits) }
}

// Records some reads, and returns the height of the tile that's then chosen.
fn Trial.read(edit self, times: Int, area: Area, allowed: ShapeRange = any_shape) -> Int? {
  spec entry = Entry {
    request: Request { access: :read, areas: [area] },
    written: @footprint.written,
  }

  for _ in 0..times {
    @ledger.record(@footprint, @current, @footprint.costs(:read, area), proof_only(entry))
  }

  (try @ledger.choose(@footprint, @current, allowed)).height()
}

test "a saving that only equals the cost isn't enough" {
  // A column takes 2 reads in tiles that are 4 high, and 1 in those that are 8 high.
  var trial = Trial.new(2)
  expect trial.read(16, whole_column(0)) is none
  expect trial.read(1, whole_column(0)) == 8
}

test "requests in the other direction count against a shape" {
  var trial = Trial.new(2)
  expect trial.read(16, whole_column(0)) is none
  expect trial.read(1, whole_row(0)) is none
  expect trial.read(4, whole_column(0)) is none
  expect trial.read(1, whole_column(0)) == 8
}

test "however long the past, it holds a shape back by only one reshape's cost" {
  var trial = Trial.new(0)
  expect trial.read(each(16, 1000), whole_row(0)) is none
  expect trial.read(4, whole_column(0)) is none
  expect trial.read(1, whole_column(0)) == 8
}

test "after a short past, a compromise is ahead of the opposite extreme" {
  // Tiles that are 4 high are at -9 + 5 * 6, and those that are 8 high are at -16 + 5 * 7.
  var trial = Trial.new(0)
  expect trial.read(3, whole_row(0)) is none
  expect trial.read(5, whole_column(0)) == 4
}

test "requests that paid for one reshape don't pay for another" {
  var trial = Trial.new(0)
  expect trial.read(50, whole_column(0), ShapeRange { flattest: 0, tallest: 1 }) == 2
  trial.ledger.adopt(shape_of(1))
  trial.current = shape_of(1)
  expect trial.read(5, whole_column(0)) is none
  expect trial.read(1, whole_column(0)) == 8
}

test "old savings expire" {
  var trial = Trial.new(2)
  expect trial.read(16, whole_column(0)) is none
  expect trial.read(16 * 8, one_cell) is none
  expect trial.read(16, whole_column(0)) is none
  expect trial.read(1, whole_column(0)) == 8
}

test "of shapes that save the same, the squarest is chosen" {
  var trial = Trial.new(0)
  expect trial.read(17, Area { top: 0, left: 0, bottom: 2, right: 1 }) == 2
}

test "a shape that was just left has to make up its losses before it returns" {
  // From a clean slate, 3 rows would be enough.
  var trial = Trial.new(0)
  expect trial.read(50, whole_column(0)) == 8
  trial.ledger.adopt(shape_of(3))
  trial.current = shape_of(3)
  expect trial.read(5, whole_row(0)) is none
  expect trial.read(1, whole_row(0)) == 1
}
