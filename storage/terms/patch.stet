// The words that claims use for a patch, and for its tiles in each of two shapes. Nothing here is
// compiled.
import ../geometry { Area, Shape }

part proofs/patch

pub spec data Patch { area: Area, current: Shape, target: Shape }

pub spec fn flatter(current: Shape, target: Shape) -> Shape {
  if target.row_bits > current.row_bits { current } else { target }
}

pub spec fn taller(current: Shape, target: Shape) -> Shape {
  if target.row_bits > current.row_bits { target } else { current }
}

// How many tiles a patch has, in either shape.
pub spec fn tiles_in_patch(current: Shape, target: Shape) -> Int {
  opaque
  taller(current, target).height() / flatter(current, target).height()
}

pub spec fn Patch.flat(self) -> Shape { flatter(@current, @target) }
pub spec fn Patch.tall(self) -> Shape { taller(@current, @target) }
pub spec fn Patch.count(self) -> Int { tiles_in_patch(@current, @target) }

pub spec fn Patch.is_valid(self) -> Bool {
  opaque
  @current.has_side_of(@target)
    and @current.has_area(@area)
    and @area.height() == @tall().height()
    and @area.top % @tall().height() == 0
    and @area.width() == @flat().width()
    and @area.left % @flat().width() == 0
}

pub spec fn Patch.has_shape(self, shape: Shape) -> Bool {
  @is_valid() and (shape == @current or shape == @target)
}

// The patch's nth tile in one of its shapes.
pub spec fn Patch.tile(self, shape: Shape, n: Int) -> Int {
  opaque
  shape.tile_of(@area.top, @area.left)
    + n * if shape.width() == @area.width() { shape.height() } else { 1 }
}

// Which of the patch's tiles this is.
pub spec fn Patch.number(self, shape: Shape, tile: Int) -> Int {
  opaque
  (shape.top_of(tile) - @area.top) / shape.height()
    + (shape.left_of(tile) - @area.left) / shape.width()
}

pub spec fn Patch.number_at(self, shape: Shape, row: Int, column: Int) -> Int {
  @number(shape, shape.tile_of(row, column))
}

// The cell that's in the same part of the piece whose two tiles' numbers are the other way around.
pub spec fn Patch.mirror(self, row: Int, column: Int) -> (Int, Int) {
  opaque
  shift = @number_at(@tall(), row, column) - @number_at(@flat(), row, column)
  (row + shift * @flat().height(), column - shift * @tall().width())
}

// The patch that a cell of a region is in.
pub spec fn patch_around(current: Shape, target: Shape, row: Int, column: Int) -> Patch {
  opaque
  (height, width) = (taller(current, target).height(), flatter(current, target).width())
  (top, left) = (row / height * height, column / width * width)
  is_area = 0 <= top and top + height <= 1 << 20 and 0 <= left and left + width <= 1 << 20
  area = if is_area {
    Area { top, left, bottom: top + height, right: left + width }
  } else {
    Area { top: 0, left: 0, bottom: 1, right: 1 }
  }

  Patch { area, current, target }
}
