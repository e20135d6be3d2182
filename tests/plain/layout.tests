// A region's tiles in one shape, and the blocks that hold them. Areas here count from the region's
// corner, and a buffer starts with its area's first cell.
import ./buffer { Pitch, copy_cells, scatter_pieces }
import ./disk { Block, Disk }
import ./geometry { Area, Shape }
import ./selection { Cell, cover, grouped }

pub type Layout { pub readonly shape: Shape, blocks: List<Block?>, block_count: Size = 0 }

pub fn Layout.new(shape: Shape) -> Layout {
  Layout { shape, blocks: List<Block?>.filled(1 << shape.side_bits(), none) }
}

pub fn Layout.is_empty(self) -> Bool { @block_count == 0 }

pub fn Layout.has_tiles_in(self, area: Area) -> Bool {
  tiles = @shape.touching(area)
  for row in tiles.top..tiles.bottom {
    for column in tiles.left..tiles.right {
      if @block_at(row, column) is not none { return true }
    }
  }

  false
}

// The cells and the block of the tile that holds a cell, if that tile has a block.
pub fn Layout.tile_at(self, cell_row: Size, cell_column: Size) -> (Area, Block)? {
  (row, column) = (cell_row >> @shape.row_bits, cell_column >> @shape.column_bits)
  (@shape.cells_at(row, column), try @block_at(row, column))
}

// Copies out the cells whose tiles have blocks, and leaves the rest of `out` as it was.
pub fn Layout.read(self, edit disk: Disk, area: Area, edit out: [u8], pitch: Pitch) {
  require out.size >= pitch.span(area)

  tiles = @shape.touching(area)
  tile_pitch = @tile_pitch(pitch.cell_size)
  for row in tiles.top..tiles.bottom {
    for column in tiles.left..tiles.right {
      block = @block_at(row, column) else continue
      tile = @shape.cells_at(row, column)
      part = tile.overlap(area)
      disk.read(block, bytes => {
        source = bytes[tile_pitch.offset(tile, part)..]
        copy_cells(edit out[pitch.offset(area, part)..], pitch, source, tile_pitch, part)
      })
    }
  }
}

// Writes each tile once. A tile is read first only if it has old cells that have to be kept, and
// none that a copy has `fetched`.
pub fn Layout.write(
  edit self,
  edit disk: Disk,
  area: Area,
  cells: [u8],
  pitch: Pitch,
  fetched: Area?,
) {
  require cells.size >= pitch.span(area)

  tiles = @shape.touching(area)
  tile_pitch = @tile_pitch(pitch.cell_size)
  for row in tiles.top..tiles.bottom {
    for column in tiles.left..tiles.right {
      tile = @shape.cells_at(row, column)
      part = tile.overlap(area)
      existing = @block_at(row, column)
      block = existing else @allocate(edit disk, row, column)
      keeps_cells = existing is not none and part != tile
      edit bytes = if not keeps_cells {
        disk.overwrite(block)
      } else if fetched is some(held) and held.meets(tile) {
        disk.update_held(block)
      } else {
        disk.update(block)
      }

      source = cells[pitch.offset(area, part)..]
      copy_cells(edit bytes[tile_pitch.offset(tile, part)..], tile_pitch, source, pitch, part)
    }
  }
}

// Reads each tile that has a block and any of these cells, once.
pub fn Layout.read_cells(self, edit disk: Disk, cells: [Cell], edit out: [u8], cell_size: Size) {
  for (row, column), own in grouped(cells, @shape) {
    block = @block_at(row, column) else continue
    disk.read(block, bytes => {
      for cell in own {
        source = bytes.chunk(@shape.cell_number(cell.row, cell.column), cell_size)
        out[cell.offset..][..cell_size].copy_from(source)
      }
    })
  }
}

// Writes each tile that has any of these cells once, and the latest in the buffer wins.
pub fn Layout.write_cells(
  edit self,
  edit disk: Disk,
  cells: [Cell],
  source: [u8],
  cell_size: Size,
) {
  for (row, column), own in grouped(cells, @shape) {
    existing = @block_at(row, column)
    block = existing else @allocate(edit disk, row, column)
    keeps_cells = existing is not none and not cover(own, @shape)
    edit bytes = if keeps_cells { disk.update(block) } else { disk.overwrite(block) }
    for cell in own.sorted_by(cell => cell.offset) {
      number = @shape.cell_number(cell.row, cell.column)
      bytes.chunk(number, cell_size).copy_from(source[cell.offset..][..cell_size])
    }
  }
}

// Moves a patch's cells into another layout. That reads each old tile once, and writes once each
// new tile that `is_written` names by its row and column.
pub fn Layout.move_patch(
  edit self,
  edit target: Layout,
  edit disk: Disk,
  patch: Area,
  cell_size: Size,
  is_written: fn(Size, Size) -> Bool,
) {
  staged = @take_tiles(edit disk, patch)
  (old_pitch, new_pitch) = (@tile_pitch(cell_size), target.tile_pitch(cell_size))

  // Each old tile shares one piece with each new tile. A piece's place in the new tile depends only
  // on which old tile it's from, and its place in the old tile only on which new tile it's for.
  piece = Shape {
    row_bits: min(@shape.row_bits, target.shape.row_bits),
    column_bits: min(@shape.column_bits, target.shape.column_bits),
  }

  places: List<Size> =
    staged.tiles.map(tile => target.shape.cell_number(tile.top, tile.left) * cell_size)
  tiles = target.shape.touching(patch)
  for row in tiles.top..tiles.bottom {
    for column in tiles.left..tiles.right {
      if not is_written(row, column) { continue }
      tile = target.shape.cells_at(row, column)
      source = staged.bytes[@shape.cell_number(tile.top, tile.left) * cell_size..]
      block = target.allocate(edit disk, row, column)
      scatter_pieces(
        edit disk.overwrite(block),
        new_pitch,
        places,
        source,
        old_pitch,
        staged.spacing,
        piece,
      )
    }
  }
}

// Tiles that have been read into memory. Each one's bytes start `spacing` after the last one's.
data Staged { tiles: List<Area> = [], bytes: List<u8> = [], spacing: Size }

// Reads an area's tiles and frees their blocks, so that the tiles which replace them can use those.
fn Layout.take_tiles(edit self, edit disk: Disk, area: Area) -> Staged {
  // Without the gap, the same cell of every tile would compete for one set of the processor's
  // cache.
  gap = 64
  var staged = Staged { spacing: disk.block_size + gap }
  tiles = @shape.touching(area)
  for row in tiles.top..tiles.bottom {
    for column in tiles.left..tiles.right {
      block = @blocks[@shape.tile_number(row, column)].take() else continue
      disk.read(block, bytes => staged.bytes.extend(bytes))
      staged.bytes.grow_by(gap, 0)
      staged.tiles.push(@shape.cells_at(row, column))
      disk.release(block)
      @block_count -= 1
    }
  }

  staged
}

// Gives every block back to the disk.
pub fn Layout.release(take self, edit disk: Disk) {
  for slot in @blocks {
    if slot is some(block) { disk.release(block) }
  }
}

// The block of the tile at this row and column of tiles, if it has one.
fn Layout.block_at(self, row: Size, column: Size) -> Block? {
  @blocks[@shape.tile_number(row, column)]
}

fn Layout.allocate(edit self, edit disk: Disk, row: Size, column: Size) -> Block {
  block = disk.allocate()
  @blocks[@shape.tile_number(row, column)] = block
  @block_count += 1
  block
}

fn Layout.tile_pitch(self, cell_size: Size) -> Pitch {
  Pitch { cell_size, row_size: @shape.width() * cell_size }
}
