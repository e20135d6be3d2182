// What the claims about selections mean. Nothing here runs.
part of selection

// The rows or columns that some runs list, in order and with their repeats. A line's index in this
// list is its place.
pub spec fn lines_of(runs: [Run]) -> [Int] {
  last = runs.last() else return []
  lines_of(runs[..runs.size - 1]) + range_list(last.first, last.first + last.count)
}

// The last place that lists a line, if any does.
pub spec fn last_place(lines: [Int], line: Int) -> Int? {
  lines.find_last_where(listed => listed == line)
}

// The last row and column of the buffer that have a cell, if it's chosen.
pub spec fn Selection.last_places(self, row: Int, column: Int) -> (Int, Int)? {
  (try last_place(lines_of(@rows), row), try last_place(lines_of(@columns), column))
}

// Where the buffer has one byte of the cell at its row i and its column j.
pub spec fn Selection.offset(self, cell_size: Int, i: Int, j: Int, byte: Int) -> Int {
  (i * lines_of(@columns).size + j) * cell_size + byte
}

// With their repeats.
pub spec fn Selection.count_cells(self) -> Int { lines_of(@rows).size * lines_of(@columns).size }

// Whether every run is inside a grid of this size, even those with no lines.
pub spec fn Selection.fits(self, height: Int, width: Int) -> Bool {
  (every run in @rows { run.first + run.count <= height })
    and every run in @columns { run.first + run.count <= width }
}

pub spec fn Stretch.end_place(self) -> Int { @place + @lines.end - @lines.start }

pub spec fn Stretch.has_place(self, place: Int) -> Bool { @place <= place < @end_place() }

pub spec fn has_place(stretches: [Stretch], place: Int) -> Bool {
  any stretch in stretches { stretch.has_place(place) }
}

// Whether a stretch has the lines that are listed at its places.
pub spec fn Stretch.shows(self, lines: [Int], side: Int) -> Bool {
  opaque
  @lines.end <= side and @end_place() <= lines.size and every place in @place..@end_place() {
    lines[place] == @key * side + @lines.start + place - @place
  }
}

spec fn are_in_order(stretches: [Stretch]) -> Bool {
  every j in 0..stretches.size {
    every i in 0..j { stretches[i].end_place() <= stretches[j].place }
  }
}

// Whether some stretches have each of the first `count` places once, in order, and no other.
spec fn are_cut_from(stretches: [Stretch], lines: [Int], side: Int, count: Int) -> Bool {
  are_in_order(stretches)
    and (every stretch in stretches { stretch.shows(lines, side) and stretch.end_place() <= count })
    and every place in 0..count { has_place(stretches, place) }
}

// Whether its spans have just the lines that its stretches do.
pub spec fn Strip.is_valid(self, side: Int) -> Bool {
  opaque
  are_apart(@spans)
    and are_within(@spans, side)
    and (every stretch in @stretches { stretch.lines.end <= side })
    and every line: Int {
      has_line(@spans, line) == any stretch in @stretches { stretch.lines.has(line) }
    }
}

// Whether it has just the listed lines that are in its row or column of regions, of which there's
// at least one.
pub spec fn Strip.shows(self, lines: [Int], side: Int) -> Bool {
  opaque
  side > 0
    and @is_valid(side)
    and @stretches.size > 0
    and are_in_order(@stretches)
    and (every stretch in @stretches { stretch.key == @key and stretch.shows(lines, side) })
    and every place in 0..lines.size { lines[place] / side != @key or has_place(@stretches, place) }
}

// Which of an axis's strips has this key.
pub spec fn Axis.number_of(self, key: Int) -> Int? { @strips.find_where(strip => strip.key == key) }

// Whether it has one strip for each row or column of regions that has a listed line.
pub spec fn Axis.shows(self, lines: [Int], side: Int) -> Bool {
  opaque
  side > 0
    and @size == lines.size
    and (every n, strip in @strips { strip.shows(lines, side) and @number_of(strip.key) == n })
    and every line in lines { @number_of(line / side) is not none }
}

// The place of a region's line in the last of these stretches that has it.
pub spec fn latest_place(stretches: [Stretch], line: Int) -> Int? {
  last = stretches.last() else return none
  if last.lines.has(line) {
    last.place + line - last.lines.start
  } else {
    latest_place(stretches[..stretches.size - 1], line)
  }
}
