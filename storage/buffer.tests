test "a copy moves the part's cells, and leaves the rest of the buffer alone" {
  cell_size = each(1, 2, 3, 4, 8, 13, 27)
  part = Area { top: 0, left: 0, bottom: each(1, 3), right: each(1, 2, 5) }
  run = part.width() * cell_size
  to_pitch = Pitch { cell_size, row_size: run + each(0, cell_size) }
  source_pitch = Pitch { cell_size, row_size: run + each(0, 2 * cell_size) }
  source = List.filled_by(3 * source_pitch.row_size, at => u8(at % 251 + 1))
  var to = List.filled(4 * to_pitch.row_size, u8(0))

  copy_runs(edit to, to_pitch.row_size, source, source_pitch.row_size, part.height(), run)

  for at, byte in to {
    (row, along) = (at / to_pitch.row_size, at % to_pitch.row_size)
    is_copied = row < part.bottom and along < run
    expect byte == if is_copied { source[row * source_pitch.row_size + along] } else { 0 }
  }
}
