// How a file serves a selection. Each region that holds a chosen cell is where a strip of the rows
// crosses a strip of the columns, and it takes all its cells as one request.
//
// The bytes are copied a rectangle at a time, where one stretch crosses another. Many of those may
// be in one tile, so the transfers are counted apart from the copying, once for each tile.
part of grid

// As in a large read, all the cells are copied before any region adapts.
pub fn Grid.read_selection(edit self, edit disk: Disk, selection: Selection, edit out: [u8]) {
  rows = Axis.new(selection.rows, @side_bits)
  columns = Axis.new(selection.columns, @side_bits)
  @store.catch_up()
  @copy_selection(rows, columns, edit out)
  for down in rows.strips {
    for across in columns.strips { @record_strips(edit disk, down, across) }
  }
}

fn Grid.copy_selection(self, rows: Axis, columns: Axis, edit out: [u8]) {
  pitch = Pitch { cell_size: @cell_size, row_size: columns.size * @cell_size }
  for down in rows.strips {
    for across in columns.strips { @copy_strips(down, across, edit out, pitch) }
  }
}

simd fn Grid.copy_strips(self, down: Strip, across: Strip, edit out: [u8], pitch: Pitch) {
  found = @regions.get((down.key, across.key))
  for rows in down.stretches {
    for columns in across.stretches {
      area = crossing(rows.lines, columns.lines)
      start = rows.place * pitch.row_size + columns.place * pitch.cell_size
      if found is some(region) {
        _ = region.read(@store, area, edit out[start..], pitch, :anything)
      } else {
        clear_cells(edit out[start..], pitch, area)
      }
    }
  }
}

// Counts and records a region's part of a read, and lets it adapt.
fn Grid.record_strips(edit self, edit disk: Disk, down: Strip, across: Strip) {
  at = @regions.position((down.key, across.key)) else return
  edit region = @regions.value_at(at)
  mesh = mesh_of(down, across)
  region.record_mesh(:read, mesh)
  disk.count(region.count_blocks(mesh))
  if region.may_adapt() { @adapt(edit disk, at) }
}

pub fn Grid.write_selection(edit self, edit disk: Disk, selection: Selection, cells: [u8]) {
  rows = Axis.new(selection.rows, @side_bits)
  columns = Axis.new(selection.columns, @side_bits)
  pitch = Pitch { cell_size: @cell_size, row_size: columns.size * @cell_size }
  for down in rows.strips {
    for across in columns.strips { @write_strips(edit disk, down, across, cells, pitch) }
  }
}

fn Grid.write_strips(
  edit self,
  edit disk: Disk,
  down: Strip,
  across: Strip,
  cells: [u8],
  pitch: Pitch,
) {
  key = (down.key, across.key)
  at = @regions.position(key) else @add_region(key)
  edit region = @regions.value_at(at)
  region.write_strips(edit disk, edit @store, down, across, cells, pitch)
  if region.may_adapt() { @adapt(edit disk, at) }
}
