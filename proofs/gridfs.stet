// What a grid claims of an extent, in terms of a caller's rectangle.
part of gridfs

proof fn rect_is_read(fs: FileSystem, name: Str, rect: Rect, cells: [u8]) {
  require fs.files.get(name) is some(file)
    and rect.is_in(file)
    and rect.extent() is some(extent)
    and file.is_read(extent, cells)
  claim fs.has_cells(name, rect, cells)

  if fs.files.get(name) is some(file) and rect.extent() is some(extent) {
    prove every row: Size {
      every column: Size {
        every byte in 0..file.cell_size {
          if rect.has(row, column) {
            cells.get(rect.offset(file.cell_size, row, column, byte))
              == (fs.byte(name, row, column, byte) else 0)
          }
        }
      }
    } by {
      buffer_has_cell(file, extent, cells, row, column, byte)
    }
  }
}

proof fn rect_is_written(fs: FileSystem, before: FileSystem, name: Str, rect: Rect, cells: [u8]) {
  require fs.files.get(name) is some(file)
    and before.files.get(name) is some(was)
    and rect.is_in(was)
    and if rect.extent() is some(extent) {
      extent.has_size(file.cell_size, cells.size) and file.has_written(was, extent, cells)
    } else {
      identical(file, was)
    }

  claim fs.has_written(before, name, rect, cells)

  if fs.files.get(name) is some(file) and rect.extent() is some(extent) {
    prove every row: Size {
      every column: Size {
        every byte in 0..file.cell_size {
          fs.byte(name, row, column, byte)
            == if rect.has(row, column) {
              cells.get(rect.offset(file.cell_size, row, column, byte))
            } else {
              before.byte(name, row, column, byte)
            }
        }
      }
    } by {
      if rect.has(row, column) { buffer_has_cell(file, extent, cells, row, column, byte) }
    }
  }
}

spec fn Rect.is_in(self, file: Grid) -> Bool {
  @row + @height <= file.height and @column + @width <= file.width
}
