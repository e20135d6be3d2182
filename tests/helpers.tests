// What the tests of the public calls share.
import gridfs { FileSystem, Rect }

pub fn rect(row: Size, column: Size, height: Size, width: Size) -> Rect {
  Rect { row, column, height, width }
}

pub fn cell_at(row: Size, column: Size) -> Rect { rect(row, column, 1, 1) }

// The row and column of each cell, in the order of a buffer.
pub fn cells_of(place: Rect) -> List<(Int, Int)> {
  List.filled_by(
    place.height * place.width,
    n => (place.row + n / place.width, place.column + n % place.width),
  )
}

// Makes a call, and returns its block reads and writes, with any reshaping that it sets off.
pub fn transfers<E>(edit fs: FileSystem, call: fn(edit FileSystem) fails E) -> (Int, Int) {
  before = fs.usage()
  call(edit fs)
  (fs.usage().reads - before.reads, fs.usage().writes - before.writes)
}

pub const whole_square = Rect { row: 0, column: 0, height: 64, width: 64 }

// It's never 0, and differs from the cells around it.
pub fn square_cell(row: Int, column: Int) -> u8 { u8((row * 64 + column) % 251 + 1) }

pub fn square_cells(place: Rect) -> List<u8> {
  cells_of(place).map(((row, column)) => square_cell(row, column))
}

// A disk with a file "f" of 64 by 64 of those bytes, which is one region in tiles of 8 by 8.
pub fn square() -> FileSystem {
  var fs = FileSystem.new(block_size: 64)
  fs.create("f", height: 64, width: 64, cell_size: 1)
  fs.write("f", whole_square, square_cells(whole_square))
  fs
}
