// The plain version of the package, as it was before it was tuned, without its claims. It's only
// here for gridfs.tests to compare with, so it shares no code with the real one.

import ./disk { Disk }
import ./geometry { Area }
import ./grid { Grid }
import ./selection { Selection, cells_of }

// From 1 byte to 1 MiB.
pub type BlockSize = disk.BlockSize

// Rows and columns count from 0.
pub data Rect { row: Size, column: Size, height: Size, width: Size }

pub data FileInfo { height: Size, width: Size, cell_size: Size }

pub type Reshaping = grid.Reshaping

// A tile's cells, which may reach past the grid's edge, and the block that holds them.
pub data Tile { rect: Rect, block: Int }

// The blocks that have been read and written so far, by requests and by reshaping, and the blocks
// that hold tiles now.
pub data Usage { reads: Int, writes: Int, blocks: Int }

pub type Problem =
  | no_such_file
  | already_exists
  | bad_cell_size
  | out_of_bounds
  | wrong_buffer_size
  | too_large
  | would_shrink

Problem is Shown {
  fn text(self) -> Text {
    match self {
      :no_such_file => "there's no file with that name"
      :already_exists => "there's already a file with that name"
      :bad_cell_size =>
        "a cell has to have from one byte to a block, and the same size in both files of a copy"
      :out_of_bounds => "a place that was asked for isn't inside its grid"
      :wrong_buffer_size => "the buffer's size isn't that of the cells that were asked for"
      :too_large => "the cells that were asked for have more bytes than a list can hold"
      :would_shrink => "a grid can't be made shorter or narrower"
    }
  }
}

// The most items that a Stet list can have.
const max_list_size = 1 << 48

pub type FileSystem { disk: Disk, files: Map<Text, Grid> }

pub fn FileSystem.new(block_size: BlockSize = 4096) -> FileSystem {
  FileSystem { disk: Disk.new(block_size), files: Map() }
}

// Adds a file of zeros, which takes no blocks until it's written to.
pub fn FileSystem.create(edit self, name: Str, height: Size, width: Size, cell_size: Size)
    fails Problem {
  if @files.has(name) { fail :already_exists }
  if not 1 <= cell_size <= @disk.block_size { fail :bad_cell_size }
  @files[name] = Grid.new(height, width, cell_size, @disk.block_size)
}

// Removes a file, and frees its blocks.
pub fn FileSystem.remove(edit self, name: Str) fails Problem {
  file = @files.swap_remove(name) else fail :no_such_file
  file.release(edit @disk)
}

// Gives a file a new height and width. The new cells are zeros, and no tile moves.
pub fn FileSystem.grow(edit self, name: Str, height: Size, width: Size) fails Problem {
  edit file = @files.get(name) else fail :no_such_file
  if height < file.height or width < file.width { fail :would_shrink }
  file.grow(height, width)
}

pub fn FileSystem.write(edit self, name: Str, rect: Rect, cells: [u8]) fails Problem {
  edit file = @files.get(name) else fail :no_such_file
  if buffer_size(file, rect) != cells.size { fail :wrong_buffer_size }
  if rect.area() is some(area) { file.write(edit @disk, area, cells) }
}

// Returns the last values written, with zeros elsewhere. Like a write, it may go on to reshape a
// patch of each region that it reached.
pub fn FileSystem.read(edit self, name: Str, rect: Rect) -> List<u8> fails Problem {
  edit file = @files.get(name) else fail :no_such_file
  var cells = List.filled(buffer_size(file, rect), u8(0))
  if rect.area() is some(area) { file.read(edit @disk, area, edit cells) }
  cells
}

// The same as `read`, for a caller that reuses a buffer.
pub fn FileSystem.read_into(edit self, name: Str, rect: Rect, edit cells: [u8]) fails Problem {
  edit file = @files.get(name) else fail :no_such_file
  if buffer_size(file, rect) != cells.size { fail :wrong_buffer_size }
  cells.fill(0)
  if rect.area() is some(area) { file.read(edit @disk, area, edit cells) }
}

pub fn FileSystem.write_selection(edit self, name: Str, selection: Selection, cells: [u8])
    fails Problem {
  edit file = @files.get(name) else fail :no_such_file
  if selection_size(file, selection) != cells.size { fail :wrong_buffer_size }
  file.write_cells(edit @disk, cells_of(selection, file.cell_size), cells)
}

pub fn FileSystem.read_selection(edit self, name: Str, selection: Selection) -> List<u8>
    fails Problem {
  edit file = @files.get(name) else fail :no_such_file
  var cells = List.filled(selection_size(file, selection), u8(0))
  file.read_cells(edit @disk, cells_of(selection, file.cell_size), edit cells)
  cells
}

pub fn FileSystem.copy(
  edit self,
  source: Str,
  rect: Rect,
  destination: Str,
  row: Size,
  column: Size,
) fails Problem {
  from = @info(source) else fail :no_such_file
  to = @info(destination) else fail :no_such_file
  if from.cell_size != to.cell_size { fail :bad_cell_size }
  if row + rect.height > to.height or column + rect.width > to.width { fail :out_of_bounds }
  _ = buffer_size(@files[source], rect)
  area = Rect { ..rect, row, column }.area() else return

  @disk.begin_copy()
  cells = @read(source, rect)
  fetched = if source == destination { rect.area() } else { none }
  @files[destination].write(edit @disk, area, cells, fetched)
  @disk.end_copy()
}

// Completes a file's unfinished reshapes, for a caller that has time to spare. Otherwise, each one
// advances with the requests that reach its region.
pub fn FileSystem.finish_reshaping(edit self, name: Str) fails Problem {
  edit file = @files.get(name) else fail :no_such_file
  file.finish_reshaping(edit @disk)
}

// The files' names, sorted.
pub fn FileSystem.names(self) -> List<Text> { @files.keys().sorted() }

pub fn FileSystem.info(self, name: Str) -> FileInfo? {
  file = try @files.get(name)
  FileInfo { height: file.height, width: file.width, cell_size: file.cell_size }
}

// Adds up a file's reshapes, which takes a look at each of its regions.
pub fn FileSystem.reshaping(self, name: Str) -> Reshaping? { (try @files.get(name)).reshaping() }

// Shows where a cell is stored, or returns none if its tile has no block. It costs no transfers.
pub fn FileSystem.tile_at(self, name: Str, row: Size, column: Size) -> Tile? fails Problem {
  file = @files.get(name) else fail :no_such_file
  if row >= file.height or column >= file.width { fail :out_of_bounds }
  (area, block) = try file.tile_at(row, column)
  rect = Rect { row: area.top, column: area.left, height: area.height(), width: area.width() }
  Tile { rect, block }
}

pub fn FileSystem.usage(self) -> Usage {
  Usage { reads: @disk.reads, writes: @disk.writes, blocks: @disk.blocks_in_use() }
}

// Checks that a rectangle is inside a file, and returns its size in bytes.
fn buffer_size(file: Grid, rect: Rect) -> Size fails Problem {
  if rect.row + rect.height > file.height or rect.column + rect.width > file.width {
    fail :out_of_bounds
  }

  cells = rect.height.checked_mul(rect.width) else fail :too_large
  size = cells.checked_mul(file.cell_size) else fail :too_large
  if size > max_list_size { fail :too_large }
  size
}

// The same for a selection, which the tests keep small.
fn selection_size(file: Grid, selection: Selection) -> Size fails Problem {
  if selection.rows.any(run => run.first + run.count > file.height) { fail :out_of_bounds }
  if selection.columns.any(run => run.first + run.count > file.width) { fail :out_of_bounds }
  selection.rows.sum(run => run.count) * selection.columns.sum(run => run.count) * file.cell_size
}

// Returns none if the rectangle has no cells.
fn Rect.area(self) -> Area? {
  if @height == 0 or @width == 0 { return none }
  Area { top: @row, left: @column, bottom: @row + @height, right: @column + @width }
}
