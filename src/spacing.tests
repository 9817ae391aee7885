type Lead = Int where 8 <= it <= 7_215  // The shortest green, and up to the longest clearance time.

// The claims say nothing of a search that never ends.
test "the shortest cycle is found, and is the same from every stage" (leads: [[Lead; 5]; 5]) {
  cycles = List.filled_by(5, first => {
    shortest_cycle(
      List.filled_by(5, i => List.filled_by(5, j => Int(leads[(first + i) % 5][(first + j) % 5])))
    )
  })

  expect cycles.min() == cycles.max()
}
