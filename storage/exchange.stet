// Reshapes a patch's tiles where they lie.
//
// A patch is n flat tiles, one above another, or n tall ones side by side. Each flat tile shares
// one piece with each tall one. If every tile keeps its pieces in order, one after another, then
// piece j of tile i only has to change places with piece i of tile j. A tall tile is already stored
// that way, and so is a flat tile with one row. Any other flat tile has its rows cut up and
// regrouped.
import ./buffer { copy_runs }
import ./geometry { Shape }
import ./store { Slot }

// The slot that has a patch's nth old tile, and will have its nth new one. It's all zeros while it
// has no tile. A patch needs no pair where it has neither tile, since those pieces are all zeros.
pub data Pair { number: u32, slot: Slot }

pub simd fn exchange(
  edit slots: [u8],
  pairs: [Pair],
  current: Shape,
  target: Shape,
  cell_size: Size,
) {
  tile_size = cell_size << current.side_bits()
  is_to_tall = target.row_bits > current.row_bits
  (flat, tall) = if is_to_tall { (current, target) } else { (target, current) }
  (rows, pieces) = (flat.height(), tall.height() / flat.height())
  run = tall.width() * cell_size
  var scratch = List.filled(if rows > 1 { tile_size } else { 0 }, u8(0))

  for pair in pairs {
    for at in 0..tile_size by 64 { slots.prefetch(pair.slot * tile_size + at) }
    if is_to_tall and rows > 1 {
      edit tile = slots.chunk(pair.slot, tile_size)
      scratch.copy_from(tile)
      for row in 0..rows {
        copy_runs(
          edit tile[row * run..],
          rows * run,
          scratch[row * pieces * run..],
          run,
          pieces,
          run,
        )
      }
    }
  }

  size = rows * run
  match size {
    1 => swap_pieces<1>(edit slots, pairs, tile_size, size)
    2..=3 => swap_pieces<2>(edit slots, pairs, tile_size, size)
    4..=7 => swap_pieces<4>(edit slots, pairs, tile_size, size)
    8..=15 => swap_pieces<8>(edit slots, pairs, tile_size, size)
    16..=31 => swap_pieces<16>(edit slots, pairs, tile_size, size)
    else => swap_pieces<32>(edit slots, pairs, tile_size, size)
  }

  if not is_to_tall and rows > 1 {
    for pair in pairs {
      edit tile = slots.chunk(pair.slot, tile_size)
      scratch.copy_from(tile)
      for row in 0..rows {
        copy_runs(
          edit tile[row * pieces * run..],
          run,
          scratch[row * run..],
          rows * run,
          pieces,
          run,
        )
      }
    }
  }
}

// Taking several tiles at a time uses all of each cache line that it reaches in the others.
const tiles_at_a_time = 8

inline fn swap_pieces<step>(edit slots: [u8], pairs: [Pair], tile_size: Size, size: Size) {
  for first in 0..pairs.size by tiles_at_a_time {
    for later in first + 1..pairs.size {
      b = pairs[later]
      for a in pairs[first..min(first + tiles_at_a_time, later)] {
        swap_bytes<step>(
          edit slots,
          a.slot * tile_size + b.number * size,
          b.slot * tile_size + a.number * size,
          size,
        )
      }
    }
  }
}

// The last step may overlap the one before it, so it's read first and written last.
inline fn swap_bytes<step>(edit bytes: [u8], a: Size, b: Size, size: Size) {
  last = size - step
  (a_end, b_end) = (load<step>(bytes, a + last), load<step>(bytes, b + last))
  for at in 0..last by step {
    (from_a, from_b) = (load<step>(bytes, a + at), load<step>(bytes, b + at))
    bytes[a + at..a + at + step].copy_from(from_b)
    bytes[b + at..b + at + step].copy_from(from_a)
  }

  bytes[a + last..a + last + step].copy_from(b_end)
  bytes[b + last..b + last + step].copy_from(a_end)
}

inline fn load<n>(bytes: [u8], at: Size) -> [u8; n] {
  var loaded = [u8(0); n]
  loaded.copy_from(bytes[at..at + n])
  loaded
}
