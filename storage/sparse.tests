// The longer lists start with pages, and become whole if enough of them is set.
test "a sparse list reads as a plain one does" (changes: List<(u16, u8)>) {
  size = each(1, 30, 101, 300)
  var sparse = Sparse<u8, 8>.new(size), plain = List<u8>.filled(size, 0)
  for (place, item) in changes {
    at = Int(place) * 37 % size
    expect sparse.replace(at, item) == replace(edit plain[at], item)
    expect List.filled_by(size, n => sparse.get(n)) == plain
  }

  expect sparse.get(size) == 0 and sparse.get(1000) == 0
}

test "only an item that isn't zero takes a page" {
  var sparse = Sparse<u8, 8>.new(1000)
  for at in 0..1000 {
    _ = sparse.replace(at, if at == 501 { 7 } else { 0 })
  }

  expect sparse.stored.size == 8
}
