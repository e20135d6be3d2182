// Chosen rows and columns, and how they're cut up among a grid's regions.
import ./geometry { Bits }
import ./mesh { Span, joined }

// `count` rows or columns, from `first` on.
pub data Run { first: Size, count: Size }

// Every listed row at every listed column.
pub data Selection { rows: List<Run>, columns: List<Run> }

pub fn Selection.is_inside(self, height: Size, width: Size) -> Bool {
  @rows.all(run => run.first + run.count <= height)
    and @columns.all(run => run.first + run.count <= width)
}

pub fn Selection.is_empty(self) -> Bool {
  @rows.all(run => run.count == 0) or @columns.all(run => run.count == 0)
}

// How many lines the runs list, with their repeats, or none if that's more than a Size can be.
pub fn count_lines(runs: [Run]) -> Size? {
  var total: Size = 0
  for run in runs { total = try Size.of(total + run.count) }
  total
}

// The part of a run that's in one row or column of regions. Its lines count from their edge, and
// `place` is how many lines are listed before it.
pub data Stretch { key: Size, lines: Span, place: Size }

// What the runs have in one row or column of regions.
pub type Strip {
  pub readonly key: Size,
  // In the order that they're listed.
  pub readonly stretches: List<Stretch>,
  // The same lines, as a mesh has them.
  pub readonly spans: List<Span>,
}

// A selection's rows, or its columns. It has a strip only where it has a line.
pub type Axis { pub readonly size: Size, pub readonly strips: List<Strip> }

pub fn Axis.new(runs: [Run], side_bits: Bits) -> Axis {
  var stretches = List<Stretch>(), size = 0
  for run in runs {
    add_stretches(edit stretches, run, size, side_bits)
    size += run.count
  }

  groups = stretches.group_by(stretch => stretch.key)
  Axis { size, strips: groups.map((key, own) => Strip.new(key, own)) }
}

// Cuts a run at the regions' edges.
fn add_stretches(edit stretches: List<Stretch>, run: Run, place: Size, side_bits: Bits) {
  side = 1 << side_bits
  var done = 0
  while done < run.count {
    line = run.first + done
    start = line & (side - 1)
    count = min(run.count - done, side - start)
    lines = Span { start, end: start + count }
    stretches.push(Stretch { key: line >> side_bits, lines, place: place + done })
    done += count
  }
}

fn Strip.new(key: Size, stretches: [Stretch]) -> Strip {
  var spans = stretches.map(stretch => stretch.lines)
  spans.sort_by_int(span => span.start)
  Strip { key, stretches, spans: joined(spans) }
}
