import random
import ./geometry { tile_shape }

// The byte that a patch has at a cell. It's never 0.
fn byte_at(row: Size, column: Size, byte: Size) -> u8 {
  u8((row * 89 + column * 29 + byte) % 251 + 1)
}

// A patch's nth tile in one of its two shapes, with zeros wherever a cell wasn't written.
fn plain_tile(
  shape: Shape,
  other: Shape,
  n: Size,
  cell_size: Size,
  is_written: fn(Size, Size) -> Bool,
) -> List<u8> {
  tile = if shape.row_bits < other.row_bits { shape.cells_at(n, 0) } else { shape.cells_at(0, n) }
  var bytes = List<u8>()
  for row in tile.top..tile.bottom {
    for column in tile.left..tile.right {
      for byte in 0..cell_size {
        bytes.push(if is_written(row, column) { byte_at(row, column, byte) } else { 0 })
      }
    }
  }

  bytes
}

test "an exchange leaves each slot with its new tile, for every size of piece" {
  set_time_limit(120s)
  cell_size = each(1, 2, 3, 4, 5, 8, 12, 16, 20, 33)
  (a, b) = each((0, 6), (1, 6), (3, 6), (2, 5), (0, 3), (3, 4), (0, 1))
  (flat, tall) = (tile_shape(6, a), tile_shape(6, b))
  (current, target) = each((flat, tall), (tall, flat))
  (count, tile_size) = (1 << (b - a), 64 * cell_size)

  // Leaving out a number breaks up the groups, and leaves the last one short.
  missing = each(1, count)
  numbers = List.filled_by(count, n => n).filter(n => n != missing)
  var places = List.filled_by(numbers.size, n => u32(n)), rng = random.new(1)
  rng.shuffle(edit places)
  pairs = List.filled_by(numbers.size, n => Pair { number: u32(numbers[n]), slot: places[n] })

  var slots = List.filled(pairs.size * tile_size, u8(0)), expected = copy slots
  for pair in pairs {
    slots.chunk(pair.slot, tile_size).copy_from(
      plain_tile(
        current,
        target,
        pair.number,
        cell_size,
        (row, column) => row >> a != missing and column >> (6 - b) != missing,
      )
    )
    expected.chunk(pair.slot, tile_size).copy_from(
      plain_tile(
        target,
        current,
        pair.number,
        cell_size,
        (row, column) => row >> a != missing and column >> (6 - b) != missing,
      )
    )
  }

  exchange(edit slots, pairs, current, target, cell_size)
  expect slots == expected
}
