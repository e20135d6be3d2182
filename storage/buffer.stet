// Copies rectangles of cells between buffers that store them row by row.
import ./geometry { Area, CellSize, Line, Shape }

part terms/buffer
part proofs/buffer

// How a buffer stores an area: the size of a cell, and the bytes from one row's start to the next.
pub data Pitch { cell_size: CellSize, row_size: Size }

// The bytes from the start of an area's first cell to the end of its last.
pub fn Pitch.span(self, area: Area) -> Size {
  (area.height() - 1) * @row_size + area.width() * @cell_size
}

// What a buffer holds before it's read into.
pub type Contents = zeros | anything

// Sets as many rows and columns as `part` has to zeros. The buffer starts with its first cell.
pub fn clear_cells(edit to: [u8], pitch: Pitch, part: Area) {
  proved require pitch.fits(part.width())
  claim every at in 0..to.size {
    to[at] == if pitch.holds(part.height(), part.width(), at) { 0 } else { (old to)[at] }
  }

  run = part.width() * pitch.cell_size
  if run == pitch.row_size {
    to[..part.height() * run].fill(0)
  } else {
    for row in 0..part.height() { to[row * pitch.row_size..][..run].fill(0) }
  }
}

// Copies `count` runs of bytes, which start the given steps apart.
//
// Going across the grain of a tile moves a few bytes at a time. A short run is copied as two pieces
// of a constant size, which may overlap, so it takes two loads and two stores in place of a call.
pub inline fn copy_runs(
  edit to: [u8],
  to_step: Size,
  source: [u8],
  source_step: Size,
  count: Line,
  run: Size,
) {
  claim if 0 < run <= to_step {
    has_runs(to, old to, to_step, source, source_step, count, run)
  }

  if run == to_step and run == source_step {
    to[..count * run].copy_from(source[..count * run])
    return
  }

  with_piece_size(run, piece => {
    var to_at = 0, source_at = 0
    for n in 0..count {
      invariant to_at == n * to_step and source_at == n * source_step
      invariant if 0 < run <= to_step { has_runs(to, old to, to_step, source, source_step, n, run) }

      edit target = to[to_at..to_at + run]
      from = source[source_at..source_at + run]
      if piece == 0 {
        target.copy_from(from)
      } else {
        target[..piece].copy_from(from[..piece])
        target[run - piece..].copy_from(from[run - piece..])
      }

      to_at += to_step
      source_at += source_step
    }
  })
}

inline fn with_piece_size(run: Size, work: fn(Size)) {
  match run {
    1..=2 => work(1)
    3..=4 => work(2)
    5..=8 => work(4)
    9..=16 => work(8)
    17..=32 => work(16)
    33..=64 => work(32)
    65..=128 => work(64)
    else => work(0)
  }
}

const cache_line = 64

// Asks for some bytes to be brought into the cache. They may be out of range.
pub inline fn prefetch(bytes: [u8], start: Size, size: Size) {
  for at in start..start + size by cache_line { bytes.prefetch(at) }
}

// Copies a cache line at a time, and calls `meanwhile` with each one's offset, so that it can
// prefetch. A core that only learns of each line as it reaches it takes half as long again.
pub inline fn copy_lines(edit to: [u8], source: [u8], meanwhile: fn(Size)) {
  require to.size == source.size
  claim to == source

  lines = source.size / cache_line
  for line in 0..lines {
    meanwhile(line * cache_line)
    to.chunk(line, cache_line).copy_from(source.chunk(line, cache_line))
  }

  rest = lines * cache_line
  if rest < source.size {
    meanwhile(rest)
    to[rest..].copy_from(source[rest..])
  }
}

// Copies `source` to `start`, and meanwhile prefetches as many bytes at `next`.
pub inline fn copy_and_prefetch(edit to: [u8], start: Size, source: [u8], next: Size) {
  claim source.size == 0 or start + source.size <= to.size
  claim every at in 0..to.size {
    to[at] == if start <= at < start + source.size { source[at - start] } else { (old to)[at] }
  }

  lines = source.size / cache_line
  for line in 0..lines {
    to.prefetch(next + line * cache_line)
    to[start..].chunk(line, cache_line).copy_from(source.chunk(line, cache_line))
  }

  rest = lines * cache_line
  if rest < source.size {
    to.prefetch(next + rest)
    to[start + rest..start + source.size].copy_from(source[rest..])
  }
}
