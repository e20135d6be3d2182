import random
import ./exchange { exchange }
import ./geometry { patch_shape, tile_shape }

test "hops leave a patch's slots just as an exchange does" (seed: u32) {
  var rng = random.new(seed)
  (current, target) = (tile_shape(4, each(0..=4)), tile_shape(4, each(0..=4)))
  (shape, cell_size) = (patch_shape(current, target), 1 + rng.below(3))
  area = shape.cells_at(rng.below(16 / shape.height()), rng.below(16 / shape.width()))
  rows: List<Size> = List.filled_by(3, _ => rng.below(16))
  columns: List<Size> = List.filled_by(3, _ => rng.below(16))

  var order = List.filled_by(area.height() * area.width() / 16, n => n)
  rng.shuffle(edit order)
  pairs = List.filled_by(order.size, n => Pair { number: u32(n), slot: u32(order[n]) })
  var slots = List.filled(pairs.size * 16 * cell_size, u8(0))
  for row in rows.filter(row => area.top <= row < area.bottom) {
    for column in columns.filter(column => area.left <= column < area.right) {
      number = (row - area.top) / current.height() + (column - area.left) / current.width()
      start = (order[number] * 16 + current.cell_number(row, column)) * cell_size
      for byte in 0..cell_size { slots[start + byte] = u8(1 + rng.below(255)) }
    }
  }

  var exchanged = copy slots
  exchange(edit exchanged, pairs, current, target, cell_size)
  make_hops(edit slots, hops_for(area, pairs, current, target, cell_size, rows, columns))
  expect slots == exchanged
}
