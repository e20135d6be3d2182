import random
import ./geometry { tile_shape }

// A tile has 16 cells of 2 bytes, and a page has 8 tiles.
fn small_store() -> Store { Store.new(2, 16, page_size: 256) }

// Takes a slot, which has to be zeros, and fills it with the room's number.
fn Store.fill_slot(edit self, edit room: Room, number: u8) {
  slot = @take_slot(edit room)
  edit bytes = @bytes(room).chunk(slot, 32)
  expect bytes.all(byte => byte == 0)
  bytes.fill(number)
}

test "rooms keep their bytes as they move, whatever was expected of them" (seed: u32) {
  var rng = random.new(seed), store = small_store(), rooms = List<Room>()
  for _ in 0..400 {
    if rooms.is_empty() or rng.below(10) == 0 { rooms.push(store.new_room(1 + rng.below(16))) }
    number = rooms.size - 1 - rng.below(min(rooms.size, 3))
    if rooms[number].blocks.size < 16 { store.fill_slot(edit rooms[number], u8(number + 1)) }
  }

  for number, room in rooms {
    expect store.bytes(room) == List.filled(room.blocks.size * 32, u8(number + 1))
  }
}

test "a move that's waiting is made, even if its room then changes slabs" {
  var store = small_store()
  for _ in 0..each(1, 20) {
    var earlier = store.new_room(16)
    for _ in 0..16 { store.fill_slot(edit earlier, 9) }
  }

  var room = store.new_room(each(2, 16))
  for number in 1..=2 { store.fill_slot(edit room, u8(number)) }

  // Two rows become two halves, so each tile gets half of the other's bytes.
  patch = Area { top: 0, left: 0, bottom: 2, right: 16 }
  pairs: List<Pair> = [Pair { number: 0, slot: 0 }, Pair { number: 1, slot: 1 }]
  store.reshape(edit room, patch, pairs, tile_shape(4, 0), tile_shape(4, 1))
  for _ in 2..16 { store.fill_slot(edit room, 3) }

  store.catch_up_for(room, patch)
  halves = List.filled(16, u8(1)) + List.filled(16, u8(2))
  expect store.bytes(room)[..64] == halves + halves
}

test "a dense file's rooms share slabs, and a sparse file's stay in lists of their own" {
  tiles = each(1, 16)
  var store = small_store(), rooms = List<Room>()
  for _ in 0..200 {
    var room = store.new_room(16)
    for _ in 0..tiles { store.fill_slot(edit room, 1) }
    rooms.push(room)
  }

  // While the first room is being filled, the file is still too small to share slabs.
  expect not rooms[0].is_in_shared_slab
  expect rooms[1..].all(room => room.is_in_shared_slab == (tiles == 16))
}

test "a file that turns sparse sets aside at most a quarter more than it uses" {
  var store = small_store(), set_aside = 0
  for number in 0..200 {
    var room = store.new_room(16)
    for _ in 0..(if number < 40 { 16 } else { 1 }) { store.fill_slot(edit room, 1) }
    set_aside += if room.is_in_shared_slab { 16 } else { room.blocks.size }
  }

  expect set_aside <= (40 * 16 + 160) * 5 / 4
}

// Memory that's never been touched costs nothing, until a copy of the store writes all of it.
test "a store never holds more than a quarter beyond what its rooms have been given" (seed: u32) {
  var rng = random.new(seed), store = Store.new(2, 16, page_size: 16 << rng.below(6))
  var rooms = List<Room>(), given = Map<(Int, Int), Int>()
  usual = [1 + rng.below(16), 1 + rng.below(16)]
  for number in 0..rng.below(300) {
    expected = usual[number % 2]
    rooms.push(store.new_room(expected))
    for _ in 0..(if rng.below(8) == 0 { 1 + rng.below(16) } else { expected }) {
      edit room = rooms[number]
      store.fill_slot(edit room, 1)
      slots = if room.is_in_shared_slab { room.capacity } else { room.blocks.size }
      given[(room.slab, room.start)] = slots * 32
    }

    held = store.slabs.sum(slab => slab.size)
    in_rooms = given.filter_map(((slab, _), size) => if store.slabs[slab].is_empty() {
      none
    } else {
      some(size)
    })

    expect held <= in_rooms.sum() * 5 / 4
  }
}
