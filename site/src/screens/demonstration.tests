import ../rules/drill

// Rehearsals keep clear of the banquets' size of table, so that keeps them clear of these too.
test "a day of the demonstration shows only tables of a banquet's size, and none of a rehearsal's" {
  set_time_limit(2m)
  sizes = Kind.all.map(kind => room.aisle_round(drill.series(kind, 1)[0].puzzle.layout.table))
  expect not sizes.has(F64(room.banquet_aisle))
  for turn in 0..10_000 {
    expect room.aisle_round(example(turn).layout.table) == F64(room.banquet_aisle)
  }
}
