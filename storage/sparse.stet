// A list of numbers that start as zeros, which only takes memory around those that have been set.
//
// A region has as many tiles as a tile has cells, and it may use just one of them. So a plain list
// with an item for each would be larger than that tile.

part proofs/sparse

// The items are kept in pages, each of which is made when one of its items is first set. Once those
// would be over half of the list, it's kept whole, which is quicker.
pub type Sparse<T: Addable, page_size> {
  pub readonly size: Size,
  stored: List<T> = [],
  // Where each page is in `stored`, counted in pages from 1, or else 0. It ends at the last page
  // that's there, and it's empty if the list is whole.
  directory: List<u16> = [],
  // The list that this stands for. Only the proofs use it.
  pub readonly items: ProofOnly<List<T>>,
}
  claim @items.size == @size and @has_its_items()

pub fn Sparse.new(size: Size) -> Sparse<T, page_size> {
  claim result.size == size and every item in result.items { item == 0 }

  zero: T = 0
  Sparse { size, items: proof_only(range_list(0, size).map(_ => zero)) }
}

pub spec fn Sparse.is_nonzero(self, at: Int) -> Bool { (@items.get(at) else 0) != 0 }

// Past the end, it returns 0.
pub inline fn Sparse.get(self, at: Size) -> T {
  claim result == (@items.get(at) else 0)

  @stored.get(@place(at)) else 0
}

// The items from `at` on that lie together in memory. If there are none, the rest of that page is
// zeros.
pub inline fn Sparse.stored_from(self, at: Size) -> [T] {
  spec page_end = (at / page_size + 1) * page_size
  claim every n, item in result { item == (@items.get(at + n) else 0) }
  claim result.size > 0 or every place in at..page_end { not @is_nonzero(place) }

  start = @place(at)
  end = if @directory.is_empty() { @stored.size } else { start + page_size - at % page_size }
  @stored.slice(start, end) else []
}

// Returns the item that was there.
pub inline fn Sparse.replace(edit self, at: Size, item: T) -> T {
  require at < @size
  claim @items == (old @items).with_item_at(at, item) and result == (old @items)[at]
  claim @size == old @size

  var place = @place(at)
  if not 0 <= place < @stored.size {
    if item == 0 { return 0 }
    @add_page(at / page_size)
    place = @place(at)
  }

  @items = proof_only(@items.with_item_at(at, item))
  replace(edit @stored[place], item)
}

// How many items `find_nonzero` may have to look at.
pub fn Sparse.stored_size(self) -> Size { @stored.size }

// The places in `start..end` that aren't zero, in order.
pub fn Sparse.find_nonzero(self, start: Size, end: Size) -> List<Size> {
  require start <= end
  claim result == range_list(start, end).filter(at => @is_nonzero(at))
  claim every at: Size { result.has(at) == (start <= at < end and @is_nonzero(at)) }

  var found = List<Size>(), at = start
  while at < end {
    invariant start <= at <= end
      and found == range_list(start, at).filter(place => @is_nonzero(place))

    next = min(@next_stored(at) else end, end)
    proof zeros_add_nothing(self, start, at, next)
    at = min((next / page_size + 1) * page_size, end)
    for place in next..at {
      if @get(place) != 0 { found.push(place) }
    }
  }

  found
}

// A run of missing pages that's this long is passed in one step.
const missing_pages = [u16(0); 128]

// The first place from `at` on that's stored, if any is.
fn Sparse.next_stored(self, at: Size) -> Size? {
  claim if result is some(next) { next >= at }
  claim every place: Size {
    place < at or (result is some(next) and place >= next) or not @is_nonzero(place)
  }

  if @directory.is_empty() {
    return if at < @stored.size { at } else { none }
  }

  var number = at / page_size
  while number < @directory.size {
    if @directory[number] > 0 { return max(at, number * page_size) }
    can_pass = number % missing_pages.size == 0 and @directory[number..].starts_with(missing_pages)
    number += if can_pass { missing_pages.size } else { 1 }
  }

  none
}

// Where an item is in `stored`. That's out of range if it has no page.
inline fn Sparse.place(self, at: Size) -> Int {
  if @directory.is_empty() { return at }
  (Int(@directory.get(at / page_size) else 0) - 1) * page_size + at % page_size
}

// Pages would save too little of a list with this many items.
const short_list = 100

fn Sparse.add_page(edit self, number: Size) {
  proved require number * page_size < @size, not @has_page(number)
  claim @items == old @items and @size == old @size and @has_page(number)

  if @size <= short_list or 2 * (@stored.size + page_size) > @size {
    @stored = List.filled_by(@size, at => @get(at))
    @directory = []
  } else {
    @stored.grow_by(page_size, 0)
    @directory.grow_to(number + 1, 0)
    @directory[number] = u16(@stored.size / page_size)
  }
}
