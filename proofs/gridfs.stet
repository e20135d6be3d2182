// What a grid claims of an extent, in terms of a caller's rectangle.
part of gridfs

proof fn rect_is_read(fs: FileSystem, name: Str, rect: Rect, cells: [u8]) {
  require fs.files.get(name) is some(file)
    and rect.is_in(file)
    and rect.extent() is some(extent)
    and file.is_read(extent, cells)
  claim fs.has_cells(name, rect, cells)

  if fs.files.get(name) is some(file) and rect.extent() is some(extent) {
    prove every row: Size {
      every column: Size {
        every byte in 0..file.cell_size {
          if rect.has(row, column) {
            cells.get(rect.offset(file.cell_size, row, column, byte))
              == (fs.byte(name, row, column, byte) else 0)
          }
        }
      }
    } by {
      buffer_has_cell(file, extent, cells, row, column, byte)
    }
  }
}

proof fn rect_is_written(fs: FileSystem, before: FileSystem, name: Str, rect: Rect, cells: [u8]) {
  require fs.files.get(name) is some(file)
    and before.files.get(name) is some(was)
    and rect.is_in(was)
    and if rect.extent() is some(extent) {
      extent.has_size(file.cell_size, cells.size) and file.has_written(was, extent, cells)
    } else {
      identical(file, was)
    }

  claim fs.has_written(before, name, rect, cells)

  if fs.files.get(name) is some(file) and rect.extent() is some(extent) {
    prove every row: Size {
      every column: Size {
        every byte in 0..file.cell_size {
          fs.byte(name, row, column, byte)
            == if rect.has(row, column) {
              cells.get(rect.offset(file.cell_size, row, column, byte))
            } else {
              before.byte(name, row, column, byte)
            }
        }
      }
    } by {
      if rect.has(row, column) { buffer_has_cell(file, extent, cells, row, column, byte) }
    }
  }
}

// The source's buffer has each byte just where the destination's write looks for it.
proof fn rect_is_copied(
  fs: FileSystem,
  midway: FileSystem,
  before: FileSystem,
  copying: Copying,
  cells: [u8],
) {
  spec (rect, place, name) = (copying.rect, copying.place, copying.destination)

  require rect.height == place.height, rect.width == place.width
  require before.has_cells(copying.source, rect, cells),
    midway.keeps_cells(before, name),
    fs.has_written(midway, name, place, cells)
  require before.files.get(copying.source) is some(from)
    and before.files.get(name) is some(was)
    and fs.files.get(name) is some(file)
    and rect.is_in(from)
    and from.cell_size == was.cell_size == file.cell_size

  claim fs.has_copied(before, copying)

  if fs.files.get(name) is some(file) {
    prove every row: Size {
      every column: Size {
        every byte in 0..file.cell_size {
          fs.byte(name, row, column, byte) == before.byte_after(copying, row, column, byte)
        }
      }
    } by {
      spec (down, across) = (rect.row + row - place.row, rect.column + column - place.column)
      if place.has(row, column) {
        prove rect.offset(file.cell_size, down, across, byte)
          == place.offset(file.cell_size, row, column, byte)
      }
    }
  }
}

spec fn Rect.is_in(self, file: Grid) -> Bool {
  @row + @height <= file.height and @column + @width <= file.width
}
