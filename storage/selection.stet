// Chosen rows and columns, and how they're cut up among a grid's regions.
import ./geometry { Bits }
import ./mesh { Mesh, Span, are_apart, are_within, has_line, joined }

part terms/selection
part proofs/selection

// `count` rows or columns, from `first` on.
pub data Run { first: Size, count: Size }

// Every listed row at every listed column.
pub data Selection { rows: List<Run>, columns: List<Run> }

pub fn Selection.is_inside(self, height: Size, width: Size) -> Bool {
  claim result == @fits(height, width)

  @rows.all(run => run.first + run.count <= height)
    and @columns.all(run => run.first + run.count <= width)
}

pub fn Selection.is_empty(self) -> Bool {
  claim result == (lines_of(@rows).size == 0 or lines_of(@columns).size == 0)

  @rows.all(run => run.count == 0) or @columns.all(run => run.count == 0)
}

// How many lines the runs list, with their repeats, or none if that's more than a Size can be.
pub fn count_lines(runs: [Run]) -> Size? {
  claim if result is some(count) {
    count == lines_of(runs).size
  } else {
    lines_of(runs).size > 1 << 56
  }

  proof lines_are_counted(runs)
  var total: Size = 0
  for run in runs { total = try Size.of(total + run.count) }
  total
}

// The part of a run that's in one row or column of regions. Its lines count from their edge, and
// `place` is how many lines are listed before it.
pub data Stretch { key: Size, lines: Span, place: Size }

// What the runs have in one row or column of regions.
pub type Strip {
  pub readonly key: Size,
  // In the order that they're listed.
  pub readonly stretches: List<Stretch>,
  // The same lines, as a mesh has them.
  pub readonly spans: List<Span>,
}

// A selection's rows, or its columns. It has a strip only where it has a line.
pub type Axis { pub readonly size: Size, pub readonly strips: List<Strip> }

pub fn Axis.new(runs: [Run], side_bits: Bits) -> Axis {
  spec lines = lines_of(runs)
  spec side = 1 << side_bits
  claim result.shows(lines, side) and result.size == lines.size

  var stretches = List<Stretch>(), size = 0
  for _n, run in runs {
    invariant size == lines_of(runs[.._n]).size and are_cut_from(stretches, lines, side, size)

    proof run_is_listed(runs, _n)
    add_stretches(edit stretches, run, size, side_bits, proof_only(lines))
    size += run.count
  }

  groups = stretches.group_by(stretch => stretch.key)
  axis = Axis { size, strips: groups.map((key, own) => Strip.new(key, own)) }
  prove axis.strips.size == groups.size and every n, strip in axis.strips {
    strip.key == groups.keys()[n]
      and strip.stretches == groups.values()[n]
      and strip.has_its_spans()
  }

  prove every n, strip in axis.strips {
    strip.shows(lines, side) and axis.number_of(strip.key) == n
  } by {
    strip_shows_its_lines(strip, stretches, lines, side)
  }

  prove every place in 0..lines.size { axis.number_of(lines[place] / side) is not none } by {
    if stretches.first_where(stretch => stretch.has_place(place)) is some(stretch) {
      stretch_has_its_line(stretch, lines, side, place)
      prove groups.position(stretch.key) is some(n) and axis.strips[n].key == stretch.key
    }
  }

  axis
}

// Cuts a run at the regions' edges.
fn add_stretches(
  edit stretches: List<Stretch>,
  run: Run,
  place: Size,
  side_bits: Bits,
  _lines: ProofOnly<List<Int>>,
) {
  proved require run.is_at(_lines, place), are_cut_from(stretches, _lines, 1 << side_bits, place)
  claim are_cut_from(stretches, _lines, 1 << side_bits, place + run.count)

  side = 1 << side_bits
  var done = 0
  while done < run.count {
    // Each place so far is in just one stretch, which has the line that's listed there.
    invariant 0 <= done <= run.count and are_cut_from(stretches, _lines, side, place + done)

    line = run.first + done
    start = line & (side - 1)
    count = min(run.count - done, side - start)
    lines = Span { start, end: start + count }
    stretches.push(Stretch { key: line >> side_bits, lines, place: place + done })
    done += count
  }
}

fn Strip.new(key: Size, stretches: [Stretch]) -> Strip {
  claim result.key == key and result.stretches == stretches and result.has_its_spans()

  var spans = stretches.map(stretch => stretch.lines)
  spans.sort_by_int(span => span.start)
  Strip { key, stretches, spans: joined(spans) }
}

// The cells where a strip of rows crosses a strip of columns.
pub fn mesh_of(down: Strip, across: Strip) -> Mesh {
  Mesh { rows: down.spans, columns: across.spans }
}
