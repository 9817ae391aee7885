// Finds when each stage of a cycle can start, given how far apart their starts have to be.

// `leads[i][j]` is the fewest seconds from a start of stage i to the next start of stage j.
pub type Leads = List<List<Int>>

// Returns each stage's earliest start, or none if the stages can't fit in the cycle.
pub fn earliest_starts(leads: Leads, cycle: Int) -> List<Int>? {
  proved require is_square(leads)
  claim if result is some(starts) { fits(leads, starts, cycle) }
  claim every other: List<Int> {
    if fits(leads, other, cycle) { result is some(starts) and is_no_later(starts, other) }
  }

  // A stage that waits for the cycle before can hold up those after it, and they in turn the next
  // cycle. So this goes on until nothing moves, or even the first stage has had to.
  var starts = List.filled(leads.size, 0)
  while starts[0] == 0 {
    // No stage has been put off further than it has to be, so giving up is never premature.
    invariant every other: List<Int> {
      if fits(leads, other, cycle) { is_no_later(starts, other) }
    }

    delayed = List.filled_by(leads.size, stage => delay(leads, starts, cycle, stage))
    if delayed == starts { return starts }
    starts = delayed
  }

  none
}

// Returns a stage's start, put off as far as the other starts make necessary.
fn delay(leads: Leads, starts: [Int], cycle: Int, stage: Size) -> Int {
  proved require is_square(leads), stage < starts.size == leads.size
  claim result >= starts[stage]
  claim every i in 0..starts.size { result >= first_allowed(leads, starts, cycle, i, stage) }
  claim result == starts[stage]
    or any i in 0..starts.size { result == first_allowed(leads, starts, cycle, i, stage) }

  var start = starts[stage]
  for other in 0..starts.size {
    last_start = if other < stage { starts[other] } else { starts[other] - cycle }
    start = max(start, last_start + leads[other][stage])
  }

  start
}

// Returns the shortest cycle after which the stages can start again, at these same seconds.
pub fn cycle_for(leads: Leads, starts: [Int]) -> Int {
  proved require is_square(leads), starts.size == leads.size
  claim result >= 0 and every i in 0..starts.size {
    every j in 0..starts.size { starts[j] + result >= starts[i] + leads[i][j] }
  }

  claim result == 0 or any i in 0..starts.size {
    any j in 0..starts.size { starts[j] + result == starts[i] + leads[i][j] }
  }

  var cycle = 0
  for i in 0..starts.size {
    for j in 0..starts.size { cycle = max(cycle, starts[i] + leads[i][j] - starts[j]) }
  }

  cycle
}

pub fn shortest_cycle(leads: Leads) -> Int {
  proved require is_square(leads)
  claim any starts: List<Int> { fits(leads, starts, result) }
  claim result == 0 or every starts: List<Int> { not fits(leads, starts, result - 1) }

  var enough = 1
  while earliest_starts(leads, enough) is none { enough *= 2 }
  enough.partition_point(cycle => earliest_starts(leads, cycle) is none)
}

// ## The terms of the claims

pub spec fn is_square(leads: Leads) -> Bool {
  leads.size > 0 and every row in leads { row.size == leads.size }
}

// The first stage starts at second 0, and every lead is kept, even across the end of the cycle.
pub spec fn fits(leads: Leads, starts: [Int], cycle: Int) -> Bool {
  is_square(leads) and starts.size == leads.size and starts[0] == 0 and every j in 0..leads.size {
    starts[j] >= 0
      and every i in 0..leads.size { starts[j] >= first_allowed(leads, starts, cycle, i, j) }
  }
}

// The first second at which stage i lets stage j start.
spec fn first_allowed(leads: Leads, starts: [Int], cycle: Int, i: Int, j: Int) -> Int {
  starts[i] + leads[i][j] - if j <= i { cycle } else { 0 }
}

pub spec fn is_no_later(starts: [Int], other: [Int]) -> Bool {
  starts.size == other.size and every i in 0..starts.size { starts[i] <= other[i] }
}
