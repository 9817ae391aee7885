// Divides a cycle's green time among its stages, by their traffic demand.
import ./lights { min_green }

pub type Demand = Int where 0 <= it <= 100_000  // In vehicles an hour.

// Returns each stage's seconds of green. Every stage starts with the minimum, and the spare seconds
// are dealt out one at a time, as seats are by the Sainte-Laguë method.
pub fn divide(demands: [Demand], spare: Size) -> List<Int> {
  require not demands.is_empty()
  claim result.size == demands.size and result.sum() == demands.size * min_green + spare
  claim is_by_demand(demands, result)

  var greens = List.filled(demands.size, min_green)
  for dealt in 0..spare {
    invariant greens.size == demands.size and greens.sum() == demands.size * min_green + dealt

    greens[neediest(demands, greens)] += 1
  }

  greens
}

// Returns the stage with the most demand for each second of its green, counting half a second more
// so that shares round to the nearest. A tie goes to the shorter green, and then the earlier stage.
fn neediest(demands: [Demand], greens: [Int]) -> Size {
  require 0 < demands.size == greens.size
  proved require every green in greens { green >= 0 }
  claim result < demands.size
  claim every i in 0..demands.size {
    i == result or comes_first(demands, result, greens[result], i, greens[i])
  }

  var best: Size = 0
  for stage in 1..demands.size {
    lead = demands[stage] * (2 * greens[best] + 1) - demands[best] * (2 * greens[stage] + 1)
    if lead > 0 or (lead == 0 and greens[stage] < greens[best]) { best = stage }
  }

  best
}

// ## The terms of the claims

// Every stage has its minimum, and no other has a better right to any second that it has beyond it.
pub spec fn is_by_demand(demands: [Demand], greens: [Int]) -> Bool {
  greens.size == demands.size and every i in 0..demands.size {
    greens[i] >= min_green and every j in 0..demands.size {
      greens[i] == min_green or comes_first(demands, i, greens[i] - 1, j, greens[j])
    }
  }
}

// Whether stage i gets a second before stage j does, while they have these greens.
spec fn comes_first(demands: [Demand], i: Int, green: Int, j: Int, other: Int) -> Bool {
  lead = demands[i] * (2 * other + 1) - demands[j] * (2 * green + 1)
  lead > 0 or (lead == 0 and (green < other or (green == other and i < j)))
}

// Of two ways to divide by demand, one gives every stage at least as much as the other does.
pub proof fn shares_grow_together(demands: [Demand], a: [Int], b: [Int]) {
  require is_by_demand(demands, a), is_by_demand(demands, b)
  claim every i in 0..demands.size {
    every j in 0..demands.size { not (a[i] < b[i] and a[j] > b[j]) }
  }
}
