months, write: 379400 transfers, 250000 blocks, digest 0000000000000000
months, read periods: 1919856 transfers, 234600 blocks, digest 37a27feb42230400
months, read periods again: 235200 transfers, 234600 blocks, digest 37a27feb42230400
months, read scenarios: 1695297 transfers, 237500 blocks, digest 1359af7e44b23300
months, read rectangles: 1255373 transfers, 237500 blocks, digest fc82b398152eaa10
months, rewrite: 2207968 transfers, 250000 blocks, digest 0000000000000000
months, read new periods: 1818284 transfers, 234600 blocks, digest bdb5dc3abdd03000
years, write: 800804 transfers, 484600 blocks, digest 0000000000000000
years, read periods: 1632897 transfers, 429913 blocks, digest d91aed541890bb00
years, read periods again: 195400 transfers, 429913 blocks, digest d91aed541890bb00
years, read scenarios: 508853 transfers, 429913 blocks, digest 0ee947eb729a9680
years, read rectangles: 1154458 transfers, 451749 blocks, digest 4f92104dbbddfb03
years, rewrite: 3336807 transfers, 484600 blocks, digest 0000000000000000
years, read new periods: 2283782 transfers, 429913 blocks, digest a42a0124d0980fc0
tiny: 0 Usage { reads: 5, writes: 3, blocks: 1 }
many_files: 0 Usage { reads: 100000, writes: 100000, blocks: 100000 }
sparse: 12753418 Usage { reads: 109836, writes: 109523, blocks: 109210 }
growing: 368 Usage { reads: 675072, writes: 278125, blocks: 78125 }
by_column: 30000 Usage { reads: 578467, writes: 168300, blocks: 75000 }
odd_cells: 119400 Usage { reads: 529311, writes: 165975, blocks: 70800 }
bytes: 1013856 Usage { reads: 436072, writes: 88439, blocks: 40000 }
small_blocks: 62000 Usage { reads: 1875000, writes: 750000, blocks: 375000 }
large_blocks: 89400 Usage { reads: 55251, writes: 32334, blocks: 1200 }
whole: 0 Usage { reads: 121250, writes: 118750, blocks: 23750 }
