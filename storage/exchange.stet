// Reshapes a patch's tiles where they lie.
//
// A patch is n flat tiles, one above another, or n tall ones side by side. Each flat tile shares
// one piece with each tall one. If every tile keeps its pieces in order, one after another, then
// piece j of tile i only has to change places with piece i of tile j. A tall tile is already stored
// that way, and so is a flat tile with one row. Any other flat tile has its rows cut up and
// regrouped.
import ./buffer { copy_lines, place_in_tile, prefetch }
import ./geometry { CellSize, Line, Shape, TileSize }
import ./terms/patch {
  Patch, cell_is_in_two_tiles, flatter, mirror_swaps_numbers, shapes_differ_by_count, taller,
  tiles_in_patch,
}
import ./store { Slot }
import ./transpose {
  Table, are_apart, blank_square, has_column, is_loaded, is_stored, square_byte, load_square,
  row_starts, square_side, store_turned, transpose, with_small_size,
}

part terms/exchange
part proofs/exchange

// The slot that has a patch's nth old tile, and will have its nth new one. It's all zeros while it
// has no tile. A patch needs no pair where it has neither tile, since those pieces are all zeros.
pub data Pair { number: u32 where it < 1 << 20, slot: Slot }

pub fn exchange(
  edit slots: [u8],
  pairs: [Pair],
  current: Shape,
  target: Shape,
  cell_size: CellSize,
) {
  proved require can_exchange(pairs, current, target)
  claim every at in 0..slots.size {
    (old slots).get(source_of(pairs, current, target, cell_size, at)) == slots[at]
  } by {
    unfold source_of(pairs, current, target, cell_size, at)
  }

  proof shapes_differ_by_count(current, target)
  tile_size = cell_size << current.side_bits()
  is_to_tall = target.row_bits > current.row_bits
  (flat, tall) = if is_to_tall { (current, target) } else { (target, current) }
  (rows, pieces, run) = (flat.height(), tall.height() / flat.height(), tall.width() * cell_size)
  prove pieces == tiles_in_patch(current, target)

  // A tile has one piece for each tile of the other shape in its patch.
  prove tile_size == pieces * (rows * run)

  // Either way, the first pass goes through the tiles in order, and leaves them in the cache. It's
  // left out if just a few pieces of each will be touched.
  if rows > 1 and is_to_tall {
    transpose_tiles(edit slots, pairs, rows, pieces, run)
  } else if rows > 1 or 4 * pairs.size >= pieces {
    for pair in pairs { prefetch(slots, pair.slot * tile_size, tile_size) }
  }

  original: ProofOnly<List<u8>> = proof_only(slots)
  swap_pieces(
    edit slots,
    pairs,
    tile_size,
    rows * run,
    proof_only(Pieces { pairs, count: pieces, size: rows * run }),
    original,
  )
  if rows > 1 and not is_to_tall { transpose_tiles(edit slots, pairs, pieces, rows, run) }
}

// Each tile is `height` rows of `width` runs of bytes, and becomes `width` rows of `height`.
simd fn transpose_tiles(edit slots: [u8], pairs: [Pair], height: Line, width: Line, run: TileSize) {
  spec table = Table { height, width, size: run }
  proved require height > 0, width > 0, are_in_order(pairs, 1 << 20)
  claim every at in 0..slots.size { (old slots).get(unturned(pairs, table, at)) == slots[at] }

  tile_size: TileSize = height * width * run
  var scratch = List.filled(tile_size, u8(0))
  for n, pair in pairs {
    spec before = slots
    next = (pairs.get(n + 1) else pair).slot * tile_size
    copy_lines(edit scratch, slots.chunk(pair.slot, tile_size), at => slots.prefetch(next + at))
    transpose(edit slots.chunk(pair.slot, tile_size), scratch, height, width, run)
    proof tile_is_turned(slots, before, old slots, pairs, n, table)
  }
}

simd fn swap_pieces(
  edit slots: [u8],
  pairs: [Pair],
  tile_size: TileSize,
  size: TileSize,
  pieces: ProofOnly<Pieces>,
  original: ProofOnly<List<u8>>,
) {
  proved require pieces.are(pairs, tile_size, size), original == slots
  claim every at in 0..slots.size { (old slots).get(pieces.mirror(at)) == slots[at] }

  is_done = pairs.size >= square_side and with_small_size(size, small => {
    var upper = blank_square(), lower = blank_square()
    each_two_groups(pairs, (first, later, these, those) => {
      invariant pieces.has_swapped(slots, old slots, first, later, 0)

      if not (is_unbroken(these) and is_unbroken(those)) {
        return swap_singly(
          edit slots,
          these,
          those,
          tile_size,
          size,
          groups_at(pieces, original, first, later),
        )
      }

      spec before = slots
      in_these = row_starts(n => these[n].slot * tile_size + those[0].number * small)
      in_those = row_starts(n => those[n].slot * tile_size + these[0].number * small)
      prove in_these == pieces.starts(first, later) and in_those == pieces.starts(later, first)
      proof rows_are_apart(pieces, first, later)
      proof rows_are_apart(pieces, later, first)
      load_square(edit upper, slots, small, in_these)
      load_square(edit lower, slots, small, in_those)
      store_turned(edit slots, lower, small, in_these)
      spec midway = slots
      store_turned(edit slots, upper, small, in_those)
      proof squares_are_swapped(
        pieces,
        slots,
        midway,
        before,
        old slots,
        upper,
        lower,
        first,
        later,
      )
    })
  })

  if not is_done {
    each_two_groups(pairs, (first, later, these, those) => {
      // Every two groups before these have swapped their pieces, and the rest are untouched.
      invariant pieces.has_swapped(slots, old slots, first, later, 0)

      swap_singly(
        edit slots,
        these,
        those,
        tile_size,
        size,
        groups_at(pieces, original, first, later),
      )
    })
  }
}

// Cuts the pairs into groups, and visits each group with itself and with each later one. A visit
// is also told where its groups start, for its invariants.
inline fn each_two_groups(pairs: [Pair], visit: fn(Int, Int, [Pair], [Pair])) {
  for first in 0..pairs.size by square_side {
    for later in first..pairs.size by square_side {
      visit(
        first,
        later,
        pairs[first..].first_items(square_side),
        pairs[later..].first_items(square_side),
      )
    }
  }
}

// Whether a group's pieces fill a row of a square.
inline fn is_unbroken(group: [Pair]) -> Bool {
  group.size == square_side and group[square_side - 1].number == group[0].number + square_side - 1
}

simd fn swap_singly(
  edit slots: [u8],
  these: [Pair],
  those: [Pair],
  tile_size: TileSize,
  size: TileSize,
  groups: ProofOnly<Groups>,
) {
  proved require groups.are(these, those, tile_size, size), groups.has_swapped(slots, 0, 0)
  claim groups.has_swapped(slots, square_side, 0)

  match size {
    1..=3 => swap_each<1>(edit slots, these, those, tile_size, size, groups)
    4..=15 => swap_each<4>(edit slots, these, those, tile_size, size, groups)
    16..=31 => swap_each<16>(edit slots, these, those, tile_size, size, groups)
    else => swap_each<32>(edit slots, these, those, tile_size, size, groups)
  }
}

inline fn swap_each<step>(
  edit slots: [u8],
  these: [Pair],
  those: [Pair],
  tile_size: TileSize,
  size: TileSize,
  groups: ProofOnly<Groups>,
) {
  proved require groups.are(these, those, tile_size, size), groups.has_swapped(slots, 0, 0)
  proved require size >= step
  claim groups.has_swapped(slots, square_side, 0)

  for _j, b in those {
    for _i, a in these {
      invariant groups.has_swapped(slots, _j, _i)

      spec (before, i, j) = (slots, groups.first + _i, groups.later + _j)
      prove a == groups.pieces.pairs[i] and b == groups.pieces.pairs[j]
      if a.number >= b.number { break }
      (in_a, in_b) = (a.slot * tile_size + b.number * size, b.slot * tile_size + a.number * size)
      proof pieces_are_apart(groups.pieces, i, j)
      swap_bytes<step>(edit slots, in_a, in_b, size)
      proof pair_is_swapped(groups.pieces, slots, before, groups.original, groups.first, i, j)
    }
  }
}

// The last step may overlap the one before it, so it's read first and written last.
inline fn swap_bytes<step>(edit bytes: [u8], a: Size, b: Size, size: TileSize) {
  proved require size >= step, a + size <= b or b + size <= a
  claim is_swapped(bytes, old bytes, a, b, size)

  last = size - step
  (a_end, b_end) = (load<step>(bytes, a + last), load<step>(bytes, b + last))
  for at in 0..last by step {
    invariant is_swapped(bytes, old bytes, a, b, at)

    (from_a, from_b) = (load<step>(bytes, a + at), load<step>(bytes, b + at))
    bytes[a + at..a + at + step].copy_from(from_b)
    bytes[b + at..b + at + step].copy_from(from_a)
  }

  bytes[a + last..a + last + step].copy_from(b_end)
  bytes[b + last..b + last + step].copy_from(a_end)
}

inline fn load<n>(bytes: [u8], at: Size) -> [u8; n] {
  var loaded = [u8(0); n]
  loaded.copy_from(bytes[at..at + n])
  loaded
}
