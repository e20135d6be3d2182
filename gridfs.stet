// A file system whose files are grids of fixed-size cells, kept on a simulated disk.
//
// Calls read and write rectangles, or selections of rows and columns. Their bytes go row by row,
// with nothing between them. A rectangle can also be copied to another place. Cells are stored in
// tiles, one to a block. Each region of a grid changes the shape of its tiles when its recent
// requests would have saved more transfers than the change costs.

pub module

import ./storage/disk { Disk }
import ./storage/footprint { Access }
import ./storage/grid { Extent, Grid, GridRequest, buffer_has_cell }
import ./storage/selection { count_lines, lines_of }
import ./storage/store { PageSize, huge_page }

part proofs/gridfs

// From 1 byte to 1 MiB.
pub type BlockSize = disk.BlockSize

// Rows and columns count from 0.
pub data Rect { row: Size, column: Size, height: Size, width: Size }

// `Run { first, count }` is `count` rows or columns, from `first` on.
pub type Run = selection.Run

// `Selection { rows, columns }` has two lists of runs, and chooses every listed row at every listed
// column, in the order listed. Runs may come in any order, and may touch, overlap or repeat.
pub type Selection = selection.Selection

pub data FileInfo { height: Size, width: Size, cell_size: Size }

pub type Reshaping = grid.Reshaping

// A tile's cells, which may reach past the grid's edge, and the block that holds them.
pub data Tile { rect: Rect, block: Int }

// The blocks that have been read and written so far, by requests and by reshaping, and the blocks
// that hold tiles now.
pub data Usage { reads: Int, writes: Int, blocks: Int }

pub type Problem =
  | no_such_file
  | already_exists
  | bad_cell_size
  | out_of_bounds
  | wrong_buffer_size
  | too_large
  | would_shrink

Problem is Shown {
  fn text(self) -> Text {
    match self {
      :no_such_file => "there's no file with that name"
      :already_exists => "there's already a file with that name"
      :bad_cell_size =>
        "a cell has to have from one byte to a block, and the same size in both files of a copy"
      :out_of_bounds => "a place that was asked for isn't inside its grid"
      :wrong_buffer_size => "the buffer's size isn't that of the cells that were asked for"
      :too_large => "the cells that were asked for have more bytes than a list can hold"
      :would_shrink => "a grid can't be made shorter or narrower"
    }
  }
}

// The most items that a Stet list can have.
const max_list_size = 1 << 48

pub type FileSystem { disk: Disk, files: Map<Text, Grid>, page_size: PageSize = huge_page }
  claim every _, file in @files { file.is_valid() and file.tile_size() <= @disk.block_size }
  // Every block that's in use is a tile's.
  claim @disk.blocks_in_use() == @files.values().sum(file => file.blocks())
  // No other call changes a cell, or whether it was written, even as it reshapes.
  claim every pub method except [create, remove, write, write_selection, copy] {
    every name: Text { @keeps_cells(old self, name) }
  }
  claim every pub method { @disk.block_size == old @disk.block_size }

// What one byte of a file's cell holds. It's none if the cell was never written, and then it reads
// as zero. The claims below say that only writes give it a value, and that reads return it.
pub spec fn FileSystem.byte(self, name: Str, row: Int, column: Int, byte: Int) -> u8? {
  (try @files.get(name)).byte(row, column, byte)
}

pub fn FileSystem.new(block_size: BlockSize = 4096) -> FileSystem {
  claim every name: Text { result.info(name) is none }
  claim result.disk.block_size == block_size and result.disk.reads == result.disk.writes == 0

  FileSystem { disk: Disk.new(block_size), files: Map() }
}

// Adds a file of zeros, which takes no blocks until it's written to.
pub fn FileSystem.create(edit self, name: Str, height: Size, width: Size, cell_size: Size)
    fails Problem {
  claim succeeds == (not (old @files).has(name) and 1 <= cell_size <= old @disk.block_size)
  claim if (old @files).has(name) {
    fails :already_exists
  } else {
    succeeds or fails :bad_cell_size
  }

  claim if fails { identical(self, old self) }
  claim @keeps_other_files(old self, name)

  claim if succeeds { @info(name) == FileInfo { height, width, cell_size } }
  claim if succeeds {
    every row: Size {
      every column: Size {
        every byte: Size { @byte(name, row, column, byte) is none }
      }
    }
  }

  claim identical(@disk, old @disk)

  if @files.has(name) { fail :already_exists }
  if not 1 <= cell_size <= @disk.block_size { fail :bad_cell_size }
  @files[name] = Grid.new(height, width, cell_size, @disk.block_size, @page_size)
}

// Removes a file, and frees its blocks.
pub fn FileSystem.remove(edit self, name: Str) fails Problem {
  claim if (old @files).has(name) { succeeds } else { fails :no_such_file }
  claim if fails { identical(self, old self) }
  claim @keeps_other_files(old self, name)
  claim not @files.has(name) and @disk.transfers_made() == (old @disk).transfers_made()

  file = @files.swap_remove(name) else fail :no_such_file
  file.release(edit @disk)
}

// Gives a file a new height and width. The new cells are zeros, and no tile moves.
pub fn FileSystem.grow(edit self, name: Str, height: Size, width: Size) fails Problem {
  claim succeeds
    == ((old @files).get(name) is some(file) and height >= file.height and width >= file.width)
  claim if (old @files).has(name) { succeeds or fails :would_shrink } else { fails :no_such_file }
  claim if fails { identical(self, old self) }
  claim @keeps_other_files(old self, name)
  claim if succeeds {
    @files.get(name) is some(file) and file.height == height and file.width == width
  }

  // No block is touched, and every file has the same tiles in the same blocks.
  claim identical(@disk, old @disk)
  claim every other, before in old @files {
    @files.get(other) is some(after) and after.has_tiles_of(before)
  }

  edit file = @files.get(name) else fail :no_such_file
  if height < file.height or width < file.width { fail :would_shrink }
  file.grow(height, width)
}

pub fn FileSystem.write(edit self, name: Str, rect: Rect, cells: [u8]) fails Problem {
  claim succeeds == ((old self).bytes_in(name, rect) is some(size) and size == cells.size)
  claim if fails Problem(problem) { problem == (old self).problem_with(name, rect) }
  claim if fails { identical(self, old self) }
  claim @keeps_other_files(old self, name)

  claim if succeeds {
    @has_written(old self, name, rect, cells) and @has_served(old self, name, rect.request(:write))
  }

  edit file = @files.get(name) else fail :no_such_file
  if buffer_size(file, rect) != cells.size { fail :wrong_buffer_size }
  if rect.extent() is some(extent) { file.write(edit @disk, extent, cells) }
  proof rect_is_written(self, old self, name, rect, cells)
}

// Returns the last values written, with zeros elsewhere. Like a write, it may go on to reshape a
// patch of each region that it reached.
pub fn FileSystem.read(edit self, name: Str, rect: Rect) -> List<u8> fails Problem {
  claim succeeds == ((old self).bytes_in(name, rect) is some(size) and size <= max_list_size)
  claim if fails Problem(problem) { problem == (old self).problem_with(name, rect) }
  claim if fails { identical(self, old self) }
  claim @keeps_other_files(old self, name)

  claim if succeeds {
    (old self).has_cells(name, rect, result) and @has_served(old self, name, rect.request(:read))
  }

  edit file = @files.get(name) else fail :no_such_file
  size = buffer_size(file, rect)
  extent = rect.extent() else return []
  cells = file.read_new(edit @disk, extent, size)
  proof rect_is_read(old self, name, rect, cells)
  cells
}

// The same as `read`, for a caller that reuses a buffer.
pub fn FileSystem.read_into(edit self, name: Str, rect: Rect, edit cells: [u8]) fails Problem {
  claim succeeds == ((old self).bytes_in(name, rect) is some(size) and size == old cells.size)
  claim if fails Problem(problem) { problem == (old self).problem_with(name, rect) }
  claim if fails { identical(self, old self) and cells == old cells }
  claim @keeps_other_files(old self, name)

  claim if succeeds {
    (old self).has_cells(name, rect, cells) and @has_served(old self, name, rect.request(:read))
  }

  edit file = @files.get(name) else fail :no_such_file
  if buffer_size(file, rect) != cells.size { fail :wrong_buffer_size }
  extent = rect.extent() else return
  file.read(edit @disk, extent, edit cells, :anything)
  proof rect_is_read(old self, name, rect, cells)
}

// Like `write`. A cell that's listed more than once gets the value that's latest in the buffer, and
// no block is written twice.
pub fn FileSystem.write_selection(edit self, name: Str, selection: Selection, cells: [u8])
    fails Problem {
  claim succeeds == ((old self).bytes_chosen(name, selection) is some(size) and size == cells.size)
  claim if fails Problem(problem) { problem == (old self).problem_choosing(name, selection) }
  claim if fails { identical(self, old self) }
  claim @keeps_other_files(old self, name)

  claim if succeeds {
    @has_written_chosen(old self, name, selection, cells)
      and @has_served_chosen(old self, name, :write, selection)
  }

  edit file = @files.get(name) else fail :no_such_file
  if selection_size(file, selection) != cells.size { fail :wrong_buffer_size }
  if not selection.is_empty() { file.write_selection(edit @disk, selection, cells) }
}

// Like `read`. A cell is returned each time that it's listed, but no block is read twice.
pub fn FileSystem.read_selection(edit self, name: Str, selection: Selection) -> List<u8>
    fails Problem {
  claim succeeds
    == ((old self).bytes_chosen(name, selection) is some(size) and size <= max_list_size)
  claim if fails Problem(problem) { problem == (old self).problem_choosing(name, selection) }
  claim if fails { identical(self, old self) }
  claim @keeps_other_files(old self, name)

  claim if succeeds {
    (old self).has_chosen(name, selection, result)
      and @has_served_chosen(old self, name, :read, selection)
  }

  edit file = @files.get(name) else fail :no_such_file
  var cells = List.filled(selection_size(file, selection), u8(0))
  if not selection.is_empty() { file.read_selection(edit @disk, selection, edit cells) }
  cells
}

// The same as `read_selection`, for a caller that reuses a buffer.
pub fn FileSystem.read_selection_into(edit self, name: Str, selection: Selection, edit cells: [u8])
    fails Problem {
  claim succeeds
    == ((old self).bytes_chosen(name, selection) is some(size) and size == old cells.size)
  claim if fails Problem(problem) { problem == (old self).problem_choosing(name, selection) }
  claim if fails { identical(self, old self) and cells == old cells }
  claim @keeps_other_files(old self, name)

  claim if succeeds {
    (old self).has_chosen(name, selection, cells)
      and @has_served_chosen(old self, name, :read, selection)
  }

  edit file = @files.get(name) else fail :no_such_file
  if selection_size(file, selection) != cells.size { fail :wrong_buffer_size }
  if not selection.is_empty() { file.read_selection(edit @disk, selection, edit cells) }
}

// Copies a rectangle so that its first cell is at `row` and `column` of the destination. That may
// be the same file, and the two places may overlap. It's a read and then a write, except that no
// block is read twice, so the rectangle has to fit in memory.
pub fn FileSystem.copy(
  edit self,
  source: Str,
  rect: Rect,
  destination: Str,
  row: Size,
  column: Size,
) fails Problem {
  spec copying = Copying { source, rect, destination, place: Rect { ..rect, row, column } }
  claim succeeds == ((old self).problem_copying(copying) is none)
  claim if fails Problem(problem) { (old self).problem_copying(copying) == problem }
  claim if fails { identical(self, old self) }

  // The source's tiles may be reshaped, but only the destination's cells change.
  claim every name: Text {
    name == source or name == destination or identical(@files.get(name), (old @files).get(name))
  }

  claim source == destination or @keeps_cells(old self, source)
  claim if succeeds {
    @has_copied(old self, copying) and @has_served_copy(old self, copying)
  }

  place = Rect { ..rect, row, column }
  @check_destination(source, destination, place)
  cells = @read(source, rect)
  spec midway = self
  fetched = if source == destination { rect.extent() } else { none }
  edit file = @files.get(destination) else panic("it was just checked")
  if place.extent() is some(extent) { file.write(edit @disk, extent, cells, fetched) }
  proof rect_is_written(self, midway, destination, place, cells)
  proof rect_is_copied(self, midway, old self, copying, cells)
  prove @has_served_by_way_of(midway, old self, copying)
}

// Completes a file's unfinished reshapes, for a caller that has time to spare. Otherwise, each one
// advances with the requests that reach its region.
pub fn FileSystem.finish_reshaping(edit self, name: Str) fails Problem {
  claim if (old @files).has(name) { succeeds } else { fails :no_such_file }
  claim if fails { identical(self, old self) }
  claim @keeps_other_files(old self, name)

  claim if @files.get(name) is some(file) and (old @files).get(name) is some(before) {
    file.has_sizes_of(before)
      and file.has_finished(before, file.count_regions())
      and file.is_counted(@disk, before, old @disk, 0)
  }

  edit file = @files.get(name) else fail :no_such_file
  file.finish_reshaping(edit @disk)
}

// The files' names, sorted.
pub fn FileSystem.names(self) -> List<Text> {
  claim is_permutation(result, @files.keys()) and result.is_sorted()

  @files.keys().sorted()
}

pub fn FileSystem.info(self, name: Str) -> FileInfo? {
  file = try @files.get(name)
  FileInfo { height: file.height, width: file.width, cell_size: file.cell_size }
}

// Adds up a file's reshapes, which takes a look at each of its regions.
pub fn FileSystem.reshaping(self, name: Str) -> Reshaping? { (try @files.get(name)).reshaping() }

// Shows where a cell is stored, or returns none if its tile has no block. It costs no transfers.
pub fn FileSystem.tile_at(self, name: Str, row: Size, column: Size) -> Tile? fails Problem {
  claim succeeds == (@files.get(name) is some(file) and row < file.height and column < file.width)
  claim if @files.has(name) { succeeds or fails :out_of_bounds } else { fails :no_such_file }

  // A written cell's tile has a block, and no other tile has.
  claim if succeeds {
    if result is some(tile) {
      tile.rect.has(row, column) and @has_written_in(name, tile.rect)
    } else {
      @byte(name, row, column, 0) is none
    }
  }

  // It shows one whole tile, which fits in a block.
  claim if succeeds and result is some(tile) and @files.get(name) is some(file) {
    tile.rect.height * tile.rect.width * file.cell_size == file.tile_size() <= @disk.block_size
  }

  file = @files.get(name) else fail :no_such_file
  if row >= file.height or column >= file.width { fail :out_of_bounds }
  (extent, block) = try file.tile_at(row, column)
  rect = Rect {
    row: extent.top,
    column: extent.left,
    height: extent.height(),
    width: extent.width(),
  }

  Tile { rect, block }
}

pub fn FileSystem.usage(self) -> Usage {
  claim result.reads + result.writes == @disk.transfers_made()
  claim result.blocks == @files.values().sum(file => file.blocks())

  Usage { reads: @disk.reads, writes: @disk.writes, blocks: @disk.blocks_in_use() }
}

// A read may reshape, so whatever else could refuse a copy has to come before it.
fn FileSystem.check_destination(self, source: Str, destination: Str, place: Rect) fails Problem {
  from = @files.get(source) else fail :no_such_file
  to = @files.get(destination) else fail :no_such_file
  if from.cell_size != to.cell_size { fail :bad_cell_size }
  check_bounds(to, place)
}

fn check_bounds(file: Grid, rect: Rect) fails Problem {
  if rect.row + rect.height > file.height or rect.column + rect.width > file.width {
    fail :out_of_bounds
  }
}

// Checks that a rectangle is inside a file, and returns its size in bytes.
fn buffer_size(file: Grid, rect: Rect) -> Size fails Problem {
  claim if succeeds { result == rect.height * (rect.width * file.cell_size) }

  check_bounds(file, rect)
  size_in_bytes(file, rect.height, rect.width)
}

// The same for a selection. One with no cells may list any number of rows, or of columns.
fn selection_size(file: Grid, selection: Selection) -> Size fails Problem {
  spec size = selection.count_cells() * file.cell_size
  claim if not selection.fits(file.height, file.width) {
    fails :out_of_bounds
  } else if size > max_list_size {
    fails :too_large
  } else {
    succeeds and result == size
  }

  if not selection.is_inside(file.height, file.width) { fail :out_of_bounds }
  if selection.is_empty() { return 0 }
  height = count_lines(selection.rows) else fail :too_large
  width = count_lines(selection.columns) else fail :too_large
  size_in_bytes(file, height, width)
}

fn size_in_bytes(file: Grid, height: Size, width: Size) -> Size fails Problem {
  cells = height.checked_mul(width) else fail :too_large
  size = cells.checked_mul(file.cell_size) else fail :too_large
  if size > max_list_size { fail :too_large }
  size
}

// Returns none if the rectangle has no cells.
fn Rect.extent(self) -> Extent? {
  if @height == 0 or @width == 0 { return none }
  Extent { top: @row, left: @column, bottom: @row + @height, right: @column + @width }
}

// A rectangle's size in bytes, if the file exists and the rectangle is inside it.
spec fn FileSystem.bytes_in(self, name: Str, rect: Rect) -> Int? {
  file = try @files.get(name)
  is_inside = rect.row + rect.height <= file.height and rect.column + rect.width <= file.width
  if is_inside { rect.height * rect.width * file.cell_size } else { none }
}

// Why a read or a write is refused, if it is.
spec fn FileSystem.problem_with(self, name: Str, rect: Rect) -> Problem {
  if not @files.has(name) { return :no_such_file }
  size = @bytes_in(name, rect) else return :out_of_bounds
  if size > max_list_size { :too_large } else { :wrong_buffer_size }
}

// Every file but this one is just as it was: its size, its bytes, its tiles and its ledgers.
spec fn FileSystem.keeps_other_files(self, before: FileSystem, name: Str) -> Bool {
  every other: Text {
    other == name or identical(@files.get(other), before.files.get(other))
  }
}

// Where a rectangle's buffer has one byte of a cell.
spec fn Rect.offset(self, cell_size: Int, row: Int, column: Int, byte: Int) -> Int {
  ((row - @row) * @width + column - @column) * cell_size + byte
}

spec fn Rect.has(self, row: Int, column: Int) -> Bool {
  @row <= row < @row + @height and @column <= column < @column + @width
}

// Whether a buffer has the last values that were written in a rectangle, with zeros elsewhere.
spec fn FileSystem.has_cells(self, name: Str, rect: Rect, cells: [u8]) -> Bool {
  file = @files.get(name) else return false
  cells.size == rect.height * rect.width * file.cell_size and every row: Size {
    every column: Size {
      every byte in 0..file.cell_size {
        if rect.has(row, column) {
          cells.get(rect.offset(file.cell_size, row, column, byte))
            == (@byte(name, row, column, byte) else 0)
        }
      }
    }
  }
}

// Whether a rectangle's cells have the bytes of a buffer, and the file's other cells are as they
// were.
spec fn FileSystem.has_written(
  self,
  before: FileSystem,
  name: Str,
  rect: Rect,
  cells: [u8],
) -> Bool {
  file = @files.get(name) else return false
  every row: Size {
    every column: Size {
      every byte in 0..file.cell_size {
        @byte(name, row, column, byte)
          == if rect.has(row, column) {
            cells.get(rect.offset(file.cell_size, row, column, byte))
          } else {
            before.byte(name, row, column, byte)
          }
      }
    }
  }
}

spec fn FileSystem.has_written_in(self, name: Str, rect: Rect) -> Bool {
  any row in rect.row..rect.row + rect.height {
    any column in rect.column..rect.column + rect.width { @byte(name, row, column, 0) is not none }
  }
}

spec fn FileSystem.keeps_cells(self, before: FileSystem, name: Str) -> Bool {
  was = before.files.get(name) else return not @files.has(name)
  @files.get(name) is some(file) and file.cell_size == was.cell_size and file.has_cells_of(was)
}

// Returns none if the rectangle has no cells.
spec fn Rect.request(self, access: Access) -> GridRequest? {
  GridRequest { access, extent: try @extent() }
}

// Whether each region that a request reached has recorded it, and has begun a reshape only if
// that's justified, and the disk has counted every transfer. With no request, nothing has changed.
spec fn FileSystem.has_served(self, before: FileSystem, name: Str, made: GridRequest?) -> Bool {
  file = @files.get(name) else return false
  was = before.files.get(name) else return false
  request = made else return identical(self, before)
  cost = was.cost(request.access, request.extent) - was.spared(request)
  file.has_served(was, request) and file.is_counted(@disk, was, before.disk, cost)
}

// A selection's size in bytes, with its repeats, if the file exists and every run is inside it.
spec fn FileSystem.bytes_chosen(self, name: Str, selection: Selection) -> Int? {
  file = try @files.get(name)
  if selection.fits(file.height, file.width) {
    selection.count_cells() * file.cell_size
  } else {
    none
  }
}

spec fn FileSystem.problem_choosing(self, name: Str, selection: Selection) -> Problem {
  if not @files.has(name) { return :no_such_file }
  size = @bytes_chosen(name, selection) else return :out_of_bounds
  if size > max_list_size { :too_large } else { :wrong_buffer_size }
}

// Whether a buffer has the last values that were written in each listed row at each listed column,
// with zeros elsewhere.
spec fn FileSystem.has_chosen(self, name: Str, selection: Selection, cells: [u8]) -> Bool {
  file = @files.get(name) else return false
  cells.size == selection.count_cells() * file.cell_size
    and every i, row in lines_of(selection.rows) {
      every j, column in lines_of(selection.columns) {
        every byte in 0..file.cell_size {
          cells.get(selection.offset(file.cell_size, i, j, byte))
            == (@byte(name, row, column, byte) else 0)
        }
      }
    }
}

// Whether each chosen cell has the value that's latest in a buffer, and the file's other cells are
// as they were.
spec fn FileSystem.has_written_chosen(
  self,
  before: FileSystem,
  name: Str,
  selection: Selection,
  cells: [u8],
) -> Bool {
  file = @files.get(name) else return false
  every row: Size {
    every column: Size {
      every byte in 0..file.cell_size {
        @byte(name, row, column, byte)
          == if selection.last_places(row, column) is some((i, j)) {
            cells.get(selection.offset(file.cell_size, i, j, byte))
          } else {
            before.byte(name, row, column, byte)
          }
      }
    }
  }
}

// Like `has_served`. Each region takes all of its chosen cells as one request.
spec fn FileSystem.has_served_chosen(
  self,
  before: FileSystem,
  name: Str,
  access: Access,
  selection: Selection,
) -> Bool {
  file = @files.get(name) else return false
  was = before.files.get(name) else return false
  if selection.count_cells() == 0 { return identical(self, before) }
  file.follows_selection(@disk, was, before.disk, access, selection)
}

// A copy of `rect` in one file to `place` in another, or in the same one.
spec data Copying { source: Text, rect: Rect, destination: Text, place: Rect }

// Within one file, a copy has fetched its source's tiles by the time that it writes.
spec fn Copying.write_request(self) -> GridRequest? {
  fetched = if @source == @destination { @rect.extent() } else { none }
  GridRequest { access: :write, extent: try @place.extent(), fetched }
}

// Why a copy is refused, if it is.
spec fn FileSystem.problem_copying(self, copying: Copying) -> Problem? {
  from = @files.get(copying.source) else return :no_such_file
  to = @files.get(copying.destination) else return :no_such_file
  if from.cell_size != to.cell_size { return :bad_cell_size }
  size = @bytes_in(copying.source, copying.rect) else return :out_of_bounds
  if @bytes_in(copying.destination, copying.place) is none { return :out_of_bounds }
  if size > max_list_size { :too_large } else { none }
}

// Whether each cell of the destination has been written with what its source cell read as, and that
// file's other cells are as they were.
spec fn FileSystem.has_copied(self, before: FileSystem, copying: Copying) -> Bool {
  file = @files.get(copying.destination) else return false
  every row: Size {
    every column: Size {
      every byte in 0..file.cell_size {
        @byte(copying.destination, row, column, byte)
          == before.byte_after(copying, row, column, byte)
      }
    }
  }
}

spec fn FileSystem.byte_after(self, copying: Copying, row: Int, column: Int, byte: Int) -> u8? {
  (rect, place) = (copying.rect, copying.place)
  if not place.has(row, column) { return @byte(copying.destination, row, column, byte) }
  (down, across) = (row - place.row, column - place.column)
  some(@byte(copying.source, rect.row + down, rect.column + across, byte) else 0)
}

// Whether the source has been served as a read, and then the destination as a write. Within one
// file, that write reads no tile of the source, and is recorded at that price.
spec fn FileSystem.has_served_copy(self, before: FileSystem, copying: Copying) -> Bool {
  any midway: FileSystem { @has_served_by_way_of(midway, before, copying) }
}

spec fn FileSystem.has_served_by_way_of(
  self,
  midway: FileSystem,
  before: FileSystem,
  copying: Copying,
) -> Bool {
  opaque
  midway.has_served(before, copying.source, copying.rect.request(:read))
    and midway.keeps_other_files(before, copying.source)
    and @has_served(midway, copying.destination, copying.write_request())
    and @keeps_other_files(midway, copying.destination)
}
