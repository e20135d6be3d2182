// The longer lists start with pages, and become whole if enough of them is set.
test "a sparse list reads as a plain one does" (changes: List<(u16, u8)>) {
  size = each(1, 30, 101, 300)
  var sparse = Sparse<u8, 8>.new(size), plain = List<u8>.filled(size, 0)
  for (place, item) in changes {
    at = Int(place) * 37 % size
    expect sparse.replace(at, item) == replace(edit plain[at], item)
    expect List.filled_by(size, n => sparse.get(n)) == plain
  }

  expect sparse.get(size) == 0 and sparse.get(1000) == 0
}

test "only an item that isn't zero takes a page" {
  var sparse = Sparse<u8, 8>.new(1000)
  for at in 0..1000 {
    _ = sparse.replace(at, if at == 501 { 7 } else { 0 })
  }

  expect sparse.stored.size == 8
}

test "the items that aren't zero are found, however far apart they are" (
  places: List<u16>,
  a: u16,
  b: u16,
) {
  var sparse = Sparse<u8, 8>.new(each(50, 200, 1 << 16))
  set = places.map(place => Int(place) % sparse.size)
  for at in set { _ = sparse.replace(at, 1) }
  (start, end) = each((0, sparse.size), (Int(min(a, b)), Int(max(a, b))))
  expect sparse.find_nonzero(start, end)
    == Set.of(set.filter(at => start <= at < end)).keys().sorted()
}
