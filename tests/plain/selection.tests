// A selection as a plain list of its cells.
import ./geometry { Shape }

pub data Run { first: Size, count: Size }
pub data Selection { rows: List<Run>, columns: List<Run> }

// A chosen cell, and where the buffer has its bytes.
pub data Cell { row: Size, column: Size, offset: Size }

// Lists every chosen cell, with its repeats. They go a pair of runs at a time, which decides
// nothing but the numbers that new blocks get.
pub fn cells_of(selection: Selection, cell_size: Size) -> List<Cell> {
  width = selection.columns.sum(run => run.count)
  var cells = List<Cell>(), top = 0
  for rows in selection.rows {
    var left = 0
    for columns in selection.columns {
      for down in 0..rows.count {
        for across in 0..columns.count {
          offset = ((top + down) * width + left + across) * cell_size
          cells.push(Cell { row: rows.first + down, column: columns.first + across, offset })
        }
      }

      left += columns.count
    }

    top += rows.count
  }

  cells
}

// Sorts cells into the tiles, patches or regions of this shape, by their row and column.
pub fn grouped(cells: [Cell], shape: Shape) -> Map<(Int, Int), List<Cell>> {
  cells.group_by(cell => (cell.row / shape.height(), cell.column / shape.width()))
}

// Whether a tile's share of the cells has every one of its own.
pub fn cover(cells: [Cell], shape: Shape) -> Bool {
  size = shape.height() * shape.width()
  cells.size >= size and Set.of(cells.map(cell => (cell.row, cell.column))).size == size
}
