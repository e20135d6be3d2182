import random
import sim
import ./buffer { Pitch }
import ./disk { Disk }
import ./layout { Layout }
import ./mesh { Span, crossing, joined }
import ./store { Store }

// Lengths of every magnitude are equally likely, so that regions stay partly empty for a while.
fn random_span(edit rng: random.Rng, side_bits: Bits) -> (Size, Size) {
  length = 1 + rng.below(1 << rng.below(side_bits + 1))
  start = rng.below((1 << side_bits) - length + 1)
  (start, start + length)
}

// A side of 2^8 gives rows of tiles that are shorter than a word, as long as one, and longer.
test "the predicted costs are those of a real layout in each shape" (seed: u32) {
  side_bits = each(0, 1, 3, 8)
  shape = tile_shape(side_bits, each(0..=side_bits))
  var rng = random.new(seed), footprint = Footprint.new(side_bits)
  var disk = Disk.new(1 << side_bits), layout = Layout.new(shape)
  var store = Store.new(1, 1 << side_bits), room = store.new_room(1)
  for _ in 0..20 {
    (top, bottom) = random_span(edit rng, side_bits)
    (left, right) = random_span(edit rng, side_bits)
    area = Area { top, left, bottom, right }
    pitch = Pitch { cell_size: 1, row_size: area.width() }
    var cells = List.filled(area.height() * area.width(), u8(0))

    before = disk.transfers()
    if rng.below(2) == 0 {
      disk.count(layout.read(store.bytes(room), area, edit cells, pitch))
      expect disk.transfers() - before == footprint.costs(:read, area)[shape.row_bits]
    } else {
      (reads, writes) = layout.write(edit disk, edit store, edit room, area, cells, pitch)
      disk.count(reads, writes)
      expect disk.transfers() - before == footprint.costs(:write, area)[shape.row_bits]
      footprint.mark(area)
    }

    expect footprint.blocks(shape) == disk.blocks_in_use()
  }
}

test "one row touches as many tiles as a tile has rows" {
  var footprint = Footprint.new(9)
  footprint.mark(Area { top: 77, left: 0, bottom: 78, right: 512 })
  expect footprint.counts[..10] == [1, 2, 4, 8, 16, 32, 64, 128, 256, 512]
}

// Whether the lines `start..end` reach into the nth stretch of `size` lines, and whether they fill
// it.
fn reaches(start: Int, end: Int, n: Int, size: Int) -> Bool {
  start < (n + 1) * size and n * size < end
}

fn fills(start: Int, end: Int, n: Int, size: Int) -> Bool {
  start <= n * size and (n + 1) * size <= end
}

// What a request costs, worked out tile by tile.
fn plain_cost(written: [Area], height: Int, width: Int, access: Access, area: Area) -> Int {
  var cost = 0
  for row in area.top / height..area.bottom.ceil_div(height) {
    for column in area.left / width..area.right.ceil_div(width) {
      has_block = written.any(
        cells => reaches(cells.top, cells.bottom, row, height)
          and reaches(cells.left, cells.right, column, width)
      )
      is_replaced = access is :write
        and fills(area.top, area.bottom, row, height)
        and fills(area.left, area.right, column, width)
      cost += Int(has_block and not is_replaced) + Int(access is :write)
    }
  }

  cost
}

// Shapes are priced eight at a time, and only blocks of 64 KiB or more reach the third group.
test "every shape is priced correctly in the largest regions, with gaps or without" {
  side_bits = each(7, 8, 15, 16, 17, 20)
  side = 1 << side_bits
  strip = Area { top: 3, left: 0, bottom: min(side, 700), right: 5 }
  corner = Area { top: side - 9, left: side - 2, bottom: side, right: side }
  written: List<Area> = each([strip], [corner], [strip, corner])
  var footprint = Footprint.new(side_bits)
  for area in written { footprint.mark(area) }

  access = each(Access.all)
  area = each(strip, corner, Area { top: 0, left: 3, bottom: min(side, 1024), right: 9 })
  costs = footprint.costs(access, area)
  for row_bits in 0..=side_bits {
    expect costs[row_bits] == plain_cost(written, 1 << row_bits, side >> row_bits, access, area)
  }
}

fn random_spans(edit rng: random.Rng, side_bits: Bits, count: Size) -> List<Span> {
  spans = List.filled_by(count, _ => {
    (start, end) = random_span(edit rng, side_bits)
    Span { start, end }
  })

  joined(spans.sorted_by(span => span.start))
}

// How many of some areas' cells are in each tile.
fn cells_by_tile(areas: [Area], shape: Shape) -> Map<(Int, Int), Int> {
  var counts = Map<(Int, Int), Int>()
  for area in areas {
    for row in area.top..area.bottom {
      for column in area.left..area.right {
        counts.increment((row / shape.height(), column / shape.width()))
      }
    }
  }

  counts
}

test "a mesh is priced by the tiles that its cells are in, each once" (seed: u32) {
  side_bits = each(0, 3, 5)
  shape = tile_shape(side_bits, each(0..=side_bits))
  var rng = random.new(seed), footprint = Footprint.new(side_bits), stored = Set<(Int, Int)>()
  for _ in 0..8 {
    rows = random_spans(edit rng, side_bits, 1 + rng.below(4))
    columns = random_spans(edit rng, side_bits, 1 + rng.below(4))
    mesh = Mesh { rows, columns }
    areas = rows.flat_map(down => columns.map(across => crossing(down, across)))
    by_tile = cells_by_tile(areas, shape)
    kept = by_tile.count((tile, count) => stored.has(tile) and count < 1 << side_bits)
    expect footprint.mesh_transfers(shape, :write, mesh) == (kept, by_tile.size)
    expect footprint.mesh_costs(:write, mesh)[shape.row_bits] == kept + by_tile.size
    expect footprint.mesh_costs(:read, mesh)[shape.row_bits]
      == by_tile.count((tile, _) => stored.has(tile))

    footprint.mark(areas[0])
    stored.extend(cells_by_tile(areas[..1], shape).keys())
  }
}

fn random_area(edit rng: random.Rng, side_bits: Bits) -> Area {
  ((top, bottom), (left, right)) =
    (random_span(edit rng, side_bits), random_span(edit rng, side_bits))
  Area { top, left, bottom, right }
}

test "a copy's read and write are together priced at one read of each block that they need" (
  seed: u32,
) {
  side_bits = each(0, 3, 5)
  shape = tile_shape(side_bits, each(0..=side_bits))
  var rng = random.new(seed), footprint = Footprint.new(side_bits), stored = Set<(Int, Int)>()
  for _ in 0..8 {
    (fetched, area) = (random_area(edit rng, side_bits), random_area(edit rng, side_bits))
    var needed = Set.of(cells_by_tile([fetched], shape).keys())
    written = cells_by_tile([area], shape)
    for tile, count in written {
      if count < 1 << side_bits { needed.add(tile) }
    }

    (read, write) = (footprint.costs(:read, fetched), footprint.copy_costs(area, fetched))
    expect read[shape.row_bits] + write[shape.row_bits]
      == needed.intersection(stored).size + written.size

    footprint.mark(area)
    stored.extend(written.keys())
  }
}

test "a mesh of one area costs what that area does, in regions of any size" (seed: u32) {
  side_bits = each(0, 7, 8, 16, 20)
  var rng = random.new(seed), footprint = Footprint.new(side_bits)
  for _ in 0..3 {
    (rows, columns) =
      (random_spans(edit rng, min(side_bits, 10), 1), random_spans(edit rng, min(side_bits, 10), 1))
    area = crossing(rows[0], columns[0])
    for access in Access.all {
      expect footprint.mesh_costs(access, Mesh { rows, columns })[..=side_bits]
        == footprint.costs(access, area)[..=side_bits]
    }

    footprint.mark(area)
  }
}

// What's built for one write has to serve the next, or each would cost as much as the whole region.
test "however gaps open and close, marking asks for little more memory than it ends up with" (
  seed: u32,
) {
  side_bits = each(8, 12, 16, 20)
  var rng = random.new(seed), footprint = Footprint.new(side_bits)
  (disorder, width) = (rng.below(4), 1 + rng.below(8))
  areas = List.filled_by(200, n => {
    (line, end) = (n ^ disorder, 1 + rng.below(width))
    across = Area { top: line, left: 0, bottom: line + 1, right: end }
    if seed % 2 == 0 { across } else { Area { top: 0, left: line, bottom: end, right: line + 1 } }
  })

  // A cell that's apart from the rest leaves a gap at the end.
  last = Area { top: 255, left: 255, bottom: 256, right: 256 }
  asked = sim.bytes_allocated(() => {
    for area in areas + [last] { footprint.mark(area) }
  })

  var copies = List<Footprint>()
  expect asked <= 20_000 + 5 * sim.bytes_allocated(() => copies.push(copy footprint))
}
