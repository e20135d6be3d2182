// What the claims about the bitmaps mean. Nothing here runs.
part of bitmaps

pub spec fn Bitmaps.bit(self, shape: Shape, tile: Int) -> Bool {
  opaque
  tile >= 0
    and tile / 64 < words_in(shape)
    and @words.items.get(first_word_of(shape) + tile / 64) is some(word)
    and has_bit(word, tile % 64)
}

// Whether the other shapes' bits are as they were.
pub spec fn Bitmaps.keeps_other_shapes(self, before: Bitmaps, shape: Shape) -> Bool {
  @words.size == before.words.size and every at in 0..@words.size {
    @words.items[at] == before.words.items[at] or 0 <= at - first_word_of(shape) < words_in(shape)
  }
}

spec fn BitRange.has(self, tile: Int) -> Bool {
  @start <= tile < @end and has_bit(@columns, tile % 64)
}

spec fn words_in(shape: Shape) -> Int { (shape.side() + 63) / 64 }
spec fn first_word_of(shape: Shape) -> Int { shape.row_bits * words_in(shape) }
