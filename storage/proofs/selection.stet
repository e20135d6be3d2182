// Why an axis's strips have just the lines that its runs list.
part of selection

pub proof fn lines_are_counted(runs: [Run]) {
  claim lines_of(runs).size == runs.sum(run => run.count)
  claim (lines_of(runs).size == 0) == every run in runs { run.count == 0 }
}

pub proof fn lines_are_inside(runs: [Run], end: Int) {
  require every run in runs { run.first + run.count <= end }
  claim every line in lines_of(runs) { 0 <= line < end }
}

// Whether a run's lines are listed from this place on.
spec fn Run.is_at(self, lines: [Int], place: Int) -> Bool {
  0 <= place
    and place + @count <= lines.size
    and every at in place..place + @count { lines[at] == @first + at - place }
}

proof fn run_is_listed(runs: [Run], n: Int) {
  spec place = lines_of(runs[..n]).size

  require 0 <= n < runs.size

  claim runs[n].is_at(lines_of(runs), place)
    and lines_of(runs[..n + 1]).size == place + runs[n].count
}

pub proof fn stretch_has_its_line(stretch: Stretch, lines: [Int], side: Int, place: Int) {
  require stretch.shows(lines, side), stretch.has_place(place)
  claim 0 <= place < lines.size and lines[place] >= 0 and lines[place] / side == stretch.key
  claim lines[place] % side == stretch.lines.start + place - stretch.place
}

proof fn strip_shows_its_lines(strip: Strip, stretches: [Stretch], lines: [Int], side: Int) {
  require side > 0, are_cut_from(stretches, lines, side, lines.size), strip.has_its_spans()
  require strip.stretches == stretches.filter(stretch => stretch.key == strip.key),
    strip.stretches.size > 0
  claim strip.shows(lines, side)

  prove every span in strip.spans { span.end <= side } by {
    prove has_line(strip.spans, span.end - 1)
  }

  prove every place in 0..lines.size {
    lines[place] / side != strip.key or has_place(strip.stretches, place)
  }
}

spec fn Strip.has_its_spans(self) -> Bool {
  are_apart(@spans) and every line: Int {
    has_line(@spans, line) == any stretch in @stretches { stretch.lines.has(line) }
  }
}

pub proof fn latest_place_is_in_a_stretch(stretches: [Stretch], line: Int) {
  decreases stretches.size
  claim if stretches.find_last_where(stretch => stretch.lines.has(line)) is some(n) {
    latest_place(stretches, line) == stretches[n].place + line - stretches[n].lines.start
  } else {
    latest_place(stretches, line) is none
  }

  if stretches.size > 0 {
    latest_place_is_in_a_stretch(stretches[..stretches.size - 1], line)
  }
}

// Stretches are in the order listed, so the last one to have a line has its last place.
pub proof fn strip_has_the_last_place(strip: Strip, lines: [Int], side: Int, line: Int) {
  spec own = strip.stretches

  require strip.shows(lines, side), side > 0, line >= 0, line / side == strip.key

  claim latest_place(own, line % side) == last_place(lines, line)

  latest_place_is_in_a_stretch(own, line % side)
  if own.find_last_where(stretch => stretch.lines.has(line % side)) is some(n) {
    stretch_has_its_line(own[n], lines, side, own[n].place + line % side - own[n].lines.start)
  }
}

pub proof fn chosen_line_has_a_place(strip: Strip, side: Int, line: Int) {
  require strip.is_valid(side)
  claim (latest_place(strip.stretches, line) is not none) == has_line(strip.spans, line)
}

pub proof fn strips_make_a_mesh(down: Strip, across: Strip, side: Int) {
  require down.is_valid(side), across.is_valid(side)
  claim mesh_of(down, across).fits(side)
}

pub proof fn strip_is_numbered(axis: Axis, lines: [Int], side: Int, n: Int) {
  require axis.shows(lines, side), 0 <= n < axis.strips.size
  claim axis.strips[n].shows(lines, side) and axis.number_of(axis.strips[n].key) == n
}

pub proof fn strip_has_its_places(strip: Strip, lines: [Int], side: Int) {
  require strip.shows(lines, side)
  claim side > 0 and strip.is_valid(side)
  claim every stretch in strip.stretches {
    stretch.key == strip.key and stretch.shows(lines, side) and stretch.end_place() <= lines.size
  }

  claim every place in 0..lines.size {
    lines[place] / side != strip.key or has_place(strip.stretches, place)
  }
}
