// What a region's blocks and transfers have to come to, given the areas that have been written. The
// claims on the code that predicts them, and on the code that makes them, both use these words.
// Nothing here is compiled.
import ../footprint { Access }
import ../geometry { Area, Bits, Shape }

part proofs/prices

// The nth of a region's shapes, from the flattest.
pub spec fn shape_at(side_bits: Bits, n: Int) -> Shape {
  row_bits = n.clamp(0, side_bits)
  Shape { row_bits, column_bits: side_bits - row_bits }
}

// Whether any of a tile's cells has been written.
pub spec fn is_written(written: [Area], shape: Shape, tile: Int) -> Bool {
  opaque
  any area in written { shape.reaches(area, tile) }
}

pub spec fn blocks_for(written: [Area], shape: Shape) -> Int {
  shape.tiles().count(tile => is_written(written, shape, tile))
}

// A request reads each tile that it reaches and that has a block, unless it replaces all of it.
pub spec fn reads_for(written: [Area], shape: Shape, access: Access, area: Area) -> Int {
  shape.tiles().count(
    tile => is_written(written, shape, tile)
      and shape.reaches(area, tile)
      and not (access is :write and shape.fills(area, tile))
  )
}

pub spec fn writes_for(shape: Shape, access: Access, area: Area) -> Int {
  if access is :write { shape.tiles().count(tile => shape.reaches(area, tile)) } else { 0 }
}

pub spec fn cost_for(written: [Area], shape: Shape, access: Access, area: Area) -> Int {
  opaque
  reads_for(written, shape, access, area) + writes_for(shape, access, area)
}

// Whether some areas together have all of a tile's cells.
pub spec fn is_filled(areas: [Area], shape: Shape, tile: Int) -> Bool {
  opaque
  every row in shape.top_of(tile)..shape.top_of(tile) + shape.height() {
    every column in shape.left_of(tile)..shape.left_of(tile) + shape.width() {
      any area in areas { area.has(row, column) }
    }
  }
}

// Whether they have any of them.
pub spec fn is_reached(areas: [Area], shape: Shape, tile: Int) -> Bool {
  is_written(areas, shape, tile)
}

// The same prices for one request that takes several areas. A tile counts once, however many of
// them reach it.
pub spec fn joint_reads(written: [Area], shape: Shape, access: Access, areas: [Area]) -> Int {
  shape.tiles().count(
    tile => is_written(written, shape, tile)
      and is_reached(areas, shape, tile)
      and not (access is :write and is_filled(areas, shape, tile))
  )
}

pub spec fn joint_writes(shape: Shape, access: Access, areas: [Area]) -> Int {
  if access is :write { shape.tiles().count(tile => is_reached(areas, shape, tile)) } else { 0 }
}

pub spec fn joint_cost(written: [Area], shape: Shape, access: Access, areas: [Area]) -> Int {
  opaque
  joint_reads(written, shape, access, areas) + joint_writes(shape, access, areas)
}

// A copy within a file has the tiles that it has fetched in memory. These are the ones among
// them that a write of some areas would otherwise have read.
pub spec fn spared_reads(written: [Area], shape: Shape, areas: [Area], fetched: Area?) -> Int {
  area = fetched else return 0
  shape.tiles().count(
    tile => is_written(written, shape, tile)
      and is_reached(areas, shape, tile)
      and not is_filled(areas, shape, tile)
      and shape.reaches(area, tile)
  )
}
