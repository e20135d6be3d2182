// Why moving a patch gives each of its written tiles a slot of its own, and counts each transfer.
part of layout

// The code finds a patch's tiles in one row or one column of the coarser grid.
proof fn patch_is_numbered(patch: Patch, shape: Shape) {
  spec (area, tiles) = (patch.area, shape.touching(patch.area))

  require patch.has_shape(shape)

  claim shape.has_area(area)
    and shape.has_tiles(tiles)
    and tiles.height() * tiles.width() == patch.count()
  claim if shape.width() == area.width() {
    tiles.width() == 1 and tiles.height() == patch.count()
  } else {
    tiles.height() == 1 and tiles.width() == patch.count() > 1
  }

  claim tiles.top == area.top / shape.height() and tiles.left == area.left / shape.width()

  spec (height, width) = (shape.height(), shape.width())
  spec (down, across) = if width == area.width() { (patch.count(), 1) } else { (1, patch.count()) }
  patch_is_whole_tiles(patch, shape)
  geometry.shifts_round(shape, area.top, area.left, area.bottom, area.right)
  division_is_unique(area.bottom + height - 1, height, area.top / height + down, height - 1)
  division_is_unique(area.right + width - 1, width, area.left / width + across, width - 1)
}

proof fn tile_is_numbered(patch: Patch, shape: Shape, n: Int) {
  spec (tiles, tile) = (shape.touching(patch.area), patch.tile(shape, n))
  spec (row, column) =
    (tiles.top + n * Int(tiles.width() == 1), tiles.left + n * Int(tiles.width() > 1))

  require patch.has_shape(shape), 0 <= n < patch.count()

  claim 0 <= tile < shape.side() and 0 <= row < shape.width() and 0 <= column < shape.height()
  claim tile == shape.tile_at(row, column)
  claim tile == numbering(shape, tiles).0 + n * numbering(shape, tiles).1

  patch_is_numbered(patch, shape)
  nth_tile_is_in_patch(patch, shape, n)
  unfold patch.tile(shape, n)
}

// How many of the patch's first old tiles have slots.
spec fn Moving.count_old(self, count: Int) -> Int {
  range_list(0, count).count(n => @source.has(@patch().tile(@source.shape, n)))
}

// Until the end, the room holds every pair's slot, and `emptied` lists those with no new tile.
spec fn Moving.has_taken(self, room: Room, pairs: [Pair], emptied: [Slot]) -> Bool {
  room.is_valid()
    and (every slot: Int {
      room.holds(slot) == (@room.holds(slot) or has_slot(pairs, slot))
    })
    and (every pair in pairs { emptied.has(pair.slot) == (not @keeps(pair.number)) })
    and (every slot in emptied { has_slot(pairs, slot) })
    and every j in 0..emptied.size {
      every i in 0..j { emptied[i] != emptied[j] }
    }
}

spec data Midway { source: Layout, target: Layout, room: Room, handover: Handover }

spec fn Moving.is_listed(self, numbers: [Size]) -> Bool {
  @can_start() and lists_all(numbers, @source, @patch(), @written)
}

// Whether the patch's first `count` tiles have changed hands. The old layout's `tile_count` is only
// brought up to date at the end.
spec fn Moving.has_handed_over(
  self,
  source: Layout,
  target: Layout,
  room: Room,
  handover: Handover,
  count: Int,
) -> Bool {
  @has_moved(source, target, handover.pairs, count)
    and @has_taken(room, handover.pairs, handover.emptied)
    and source.shape == @source.shape
    and target.shape == @target.shape
    and source.tile_count == @source.tile_count
    and source.count_tiles() == source.tile_count - @count_old(count)
    and target.count_tiles() == target.tile_count
}

// The tiles that a patch reaches are its numbered ones.
pub proof fn patch_has_its_tiles(patch: Patch, shape: Shape) {
  require patch.has_shape(shape)
  claim every tile in 0..shape.side() {
    if shape.reaches(patch.area, tile) {
      0 <= patch.number(shape, tile) < patch.count()
        and patch.tile(shape, patch.number(shape, tile)) == tile
    }
  } by {
    reached_tile_is_in_patch(patch, shape, tile)
  }
}

// Whether some numbers are in order, and include each one that has a tile in either shape.
spec fn lists_all(numbers: [Size], source: Layout, patch: Patch, written: [Area]) -> Bool {
  (every n in numbers { n < patch.count() })
    and (every j in 0..numbers.size {
      every i in 0..j { numbers[i] < numbers[j] }
    })
    and every n in 0..patch.count() {
      numbers.has(n)
        or not (source.has(patch.tile(patch.current, n))
          or is_written(written, patch.target, patch.tile(patch.target, n)))
    }
}

// The number after the last of the first `done`, and the one that a move goes on to.
spec fn passed(numbers: [Size], done: Int) -> Int {
  if numbers.get(done - 1) is some(last) { last + 1 } else { 0 }
}

spec fn Moving.next(self, numbers: [Size], done: Int) -> Int {
  if numbers.get(done) is some(number) { number } else { @patch().count() }
}

proof fn unlisted_tiles_dont_count(moving: Moving, numbers: [Size], done: Int) {
  spec (from, to) = (passed(numbers, done), moving.next(numbers, done))

  require moving.patch().is_valid(), 0 <= done <= numbers.size
  require lists_all(numbers, moving.source, moving.patch(), moving.written)

  claim 0 <= from <= to <= moving.patch().count() and moving.count_old(from) == moving.count_old(to)
  claim every n in from..to {
    not moving.source.has(moving.patch().tile(moving.source.shape, n)) and not moving.keeps(n)
  }

  patch_is_whole_tiles(moving.patch(), moving.source.shape)
  prove every n in from..to { not numbers.has(n) }
  prove every n in from..=to { moving.count_old(n) == moving.count_old(from) }
}

proof fn unlisted_tiles_dont_move(
  moving: Moving,
  source: Layout,
  target: Layout,
  pairs: [Pair],
  numbers: [Size],
  done: Int,
) {
  spec (from, to) = (passed(numbers, done), moving.next(numbers, done))

  require moving.can_start(), 0 <= done <= numbers.size
  require lists_all(numbers, moving.source, moving.patch(), moving.written)
  require moving.has_moved(source, target, pairs, from)

  claim moving.has_moved(source, target, pairs, to)

  unlisted_tiles_dont_count(moving, numbers, done)
  patch_has_its_tiles(moving.patch(), moving.source.shape)
}

proof fn moving_starts(moving: Moving) {
  require moving.can_start()
  claim moving.has_moved(moving.source, moving.target, [], 0)
}

proof fn tiles_are_as_they_were(
  moving: Moving,
  source: Layout,
  target: Layout,
  pairs: [Pair],
  n: Int,
) {
  spec (from, to) =
    (moving.patch().tile(moving.source.shape, n), moving.patch().tile(moving.target.shape, n))

  require moving.can_start(),
    moving.has_moved(source, target, pairs, n),
    0 <= n < moving.patch().count()

  claim source.slot(from) == moving.source.slot(from) and not target.has(to)
  claim source.has_shape_of(moving.source)
    and target.has_shape_of(moving.target)
    and are_in_order(pairs, n)
  claim if source.slot(from) is some(slot) { moving.room.holds(slot) and not has_slot(pairs, slot) }

  unfold moving.has_moved(source, target, pairs, n)
  nth_tile_is_in_patch(moving.patch(), moving.source.shape, n)
  nth_tile_is_in_patch(moving.patch(), moving.target.shape, n)
  if source.slot(from) is some(slot) {
    prove every pair in pairs { pair.slot != slot } by {
      nth_tile_is_in_patch(moving.patch(), moving.source.shape, pair.number)
    }
  }
}

// What one pass of `hand_over_slots` does.
spec fn Midway.follows(self, was: Midway, moving: Moving, n: Int) -> Bool {
  (from, to) =
    (moving.patch().tile(moving.source.shape, n), moving.patch().tile(moving.target.shape, n))
  held = was.source.slot(from)
  if not (0 <= from < was.source.slots.size and 0 <= to < was.target.slots.size) { return false }
  if @source.shape != was.source.shape
      or @target.shape != was.target.shape
      or @source.slots.items != was.source.slots.items.with_item_at(from, 0) {
    return false
  }

  if held is none and not moving.keeps(n) { return self == Midway { ..was, source: @source } }
  pair = @handover.pairs.last() else return false
  @handover.pairs == was.handover.pairs + [pair]
    and pair.number == n
    and @room.is_valid()
    and (if held is some(slot) { pair.slot == slot } else { not was.room.holds(pair.slot) })
    and (every slot: Int {
      @room.holds(slot) == (was.room.holds(slot) or (held is none and slot == pair.slot))
    })
    and if moving.keeps(n) {
      @target.slots.items == was.target.slots.items.with_item_at(to, u32(pair.slot) + 1)
        and @handover.emptied == was.handover.emptied
    } else {
      @target == was.target and @handover.emptied == was.handover.emptied + [pair.slot]
    }
}

proof fn moving_steps(moving: Moving, now: Midway, was: Midway, n: Int) {
  require moving.can_start(), 0 <= n < moving.patch().count(), now.follows(was, moving, n)
  require moving.has_moved(was.source, was.target, was.handover.pairs, n),
    moving.has_taken(was.room, was.handover.pairs, was.handover.emptied)
  claim moving.has_moved(now.source, now.target, now.handover.pairs, n + 1)
  claim moving.has_taken(now.room, now.handover.pairs, now.handover.emptied)

  spec (patch, current, shape) = (moving.patch(), moving.source.shape, moving.target.shape)
  spec (from, to) = (patch.tile(current, n), patch.tile(shape, n))
  tiles_are_as_they_were(moving, was.source, was.target, was.handover.pairs, n)
  if was.source.has(from) or moving.keeps(n) {
    spec pair = now.handover.pairs[now.handover.pairs.size - 1]
    one_more_pair(was.handover.pairs, now.handover.pairs, n)
    prove not has_slot(was.handover.pairs, pair.slot) and not was.handover.emptied.has(pair.slot)
  } else {
    prove slot_for(now.handover.pairs, n) is none
  }

  prove every k in 0..n {
    slot_for(now.handover.pairs, k) == slot_for(was.handover.pairs, k)
  }

  prove every tile in 0..current.side() {
    now.source.slot(tile) == if tile == from { none } else { was.source.slot(tile) }
  }

  prove every tile in 0..shape.side() {
    now.target.slot(tile)
      == if tile == to and moving.keeps(n) {
        slot_for(now.handover.pairs, n)
      } else {
        was.target.slot(tile)
      }
  }

  nth_tile_is_in_patch(patch, current, n)
  nth_tile_is_in_patch(patch, shape, n)
  patch_has_its_tiles(patch, current)
}

proof fn moving_ends(moving: Moving, room: Room, full: Room, pairs: [Pair], emptied: [Slot]) {
  require moving.has_taken(full, pairs, emptied), room.is_valid(), room.size() == full.size()
  require every slot: Int {
    room.holds(slot) == (full.holds(slot) and not emptied.any(given => given == slot))
  }

  claim moving.has_slots(room, pairs)
}
