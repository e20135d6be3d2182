// How a sparse list's pages hold its items.
part of sparse

spec fn Sparse.has_page(self, number: Int) -> Bool {
  if @directory.size == 0 { @stored.size > 0 } else { (@directory.get(number) else 0) > 0 }
}

spec fn Sparse.found(self, at: Int) -> T {
  position = Int(@directory.get(at / page_size) else 0)
  place = if @directory.size == 0 { at } else { (position - 1) * page_size + at % page_size }
  @stored.get(place) else 0
}

// No two numbers share a page, and the pages have just what the list does.
spec fn Sparse.has_its_items(self) -> Bool {
  opaque
  (if @directory.size == 0 {
    @stored.size == 0 or @stored.size == @size
  } else {
    @stored.size % page_size == 0
  })
    and (every position in @directory { position <= @stored.size / page_size })
    and (every j in 0..@directory.size {
      every i in 0..j { @directory[i] == 0 or @directory[i] != @directory[j] }
    })
    and every at: Size { @found(at) == (@items.get(at) else 0) }
}

proof fn zeros_add_nothing<T: Addable, page_size>(
  list: Sparse<T, page_size>,
  start: Int,
  from: Int,
  to: Int,
) {
  require start <= from <= to, every at in from..to { not list.is_nonzero(at) }
  claim range_list(start, to).filter(at => list.is_nonzero(at))
    == range_list(start, from).filter(at => list.is_nonzero(at))

  prove every end in from..=to {
    range_list(start, end).filter(at => list.is_nonzero(at))
      == range_list(start, from).filter(at => list.is_nonzero(at))
  }
}
