// The lemmas that the charts' claims are proved by.
part of chart

spec fn shows(rows: [Row], periods: [Period], start: Int) -> Bool {
  every row in rows {
    every i in 0..row.lights.size {
      if lets_go(row.lights[i]) { has_green(periods, row.movement, start + i) }
    }
  }
}

proof fn safe_when_drawn(
  clearances: Clearances,
  periods: [Period],
  rows: [Row],
  start: Int,
  delay: Int,
) {
  require is_safe(clearances, periods)
  require shows(rows, periods, start), shows(rows, periods, start + delay)
  claim keeps_clearances(clearances, rows, delay)
}

proof fn drawn_a_cycle_later(periods: [Period], stages: Int, cycle: Int, rows: [Row]) {
  require cycle > 0
  require periods.size == 4 * stages, is_periodic(periods, stages, cycle)
  require every period in periods { period.start >= 0 }
  require shows(rows, periods, cycle), every row in rows { row.lights.size == cycle }
  claim shows(rows, periods, 2 * cycle)
}

proof fn cycle_when_drawn(
  clearances: Clearances,
  periods: [Period],
  index: Int,
  rows: [Row],
  start: Int,
  from: Int,
  to: Int,
  times: Timing,
  next: Timing,
) {
  require is_safe(clearances, periods), runs_at(periods, index, times.periods, start + from)
  require runs_at(periods, index + times.periods.size, next.periods, start + to)
  require times.periods.first()?.start == 0, next.periods.first()?.start == 0
  require 0 <= from, every row in rows { to <= row.lights.size }
  require every row in rows {
    every i, light in row.lights {
      lets_go(light) == has_green(periods, row.movement, start + i)
    }
  }

  claim shows_cycle(rows, from, to, times, next)

  prove every row in rows {
    every i in from..to {
      has_green(periods, row.movement, start + i)
        == is_planned_green(times, next, row.movement, i - from)
    }
  } by {
    green_in_cycle(
      clearances,
      periods,
      index,
      start + from,
      start + to,
      times,
      next,
      row.movement,
      start + i,
    )
  }
}

proof fn green_in_cycle(
  clearances: Clearances,
  periods: [Period],
  index: Int,
  from: Int,
  to: Int,
  times: Timing,
  next: Timing,
  movement: Name,
  second: Int,
) {
  require is_safe(clearances, periods), runs_at(periods, index, times.periods, from)
  require runs_at(periods, index + times.periods.size, next.periods, to)
  require times.periods.first()?.start == 0, next.periods.first()?.start == 0
  require from <= second < to
  claim has_green(periods, movement, second)
    == is_planned_green(times, next, movement, second - from)

  spec n = times.periods.size
  prove periods[index].start == from and periods[index + n].start == to
  prove every i in 0..periods.size {
    if timeline.has_green_from(periods, i, movement, second) { index <= i < index + n }
  }

  prove every i in 0..n - 1 {
    timeline.has_green_from(periods, index + i, movement, second)
      == timeline.has_green_from(times.periods, i, movement, second - from)
  }

  prove every i in index..index + n - 1 {
    timeline.has_green_from(periods, i, movement, second)
      == timeline.has_green_from(times.periods, i - index, movement, second - from)
  }

  prove timeline.has_green_from(periods, index + n - 1, movement, second)
    == (timeline.has_green_from(times.periods, n - 1, movement, second - from)
      or (second - from >= times.periods[n - 1].end
        and times.periods[n - 1].movements.has(movement)
        and next.periods[0].movements.has(movement)))
}

// Only the two cycles that meet at the switch decide when it comes.
proof fn switch_is_soonest(
  clearances: Clearances,
  from: Timing,
  to: Timing,
  ending: [Period],
  starting: [Period],
  delay: Int,
) {
  require runs_twice(ending, from), runs_twice(starting, to)
  require timeline.can_follow(clearances, ending, starting, delay)
  require timeline.has_no_slack(clearances, ending, starting, delay)
  claim timeline.can_follow(clearances, from.periods, to.periods, delay - from.cycle)
  claim timeline.has_no_slack(clearances, from.periods, to.periods, delay - from.cycle)

  prove every i in 0..from.periods.size {
    every j in 0..to.periods.size {
      timeline.are_apart(clearances, from.periods[i], to.periods[j], delay - from.cycle)
    }
  } by {
    prove timeline.are_apart(clearances, ending[from.periods.size + i], starting[j], delay)
  }
}

spec fn runs_twice(periods: [Period], times: Timing) -> Bool {
  periods.size == 2 * times.periods.size
    and runs_at(periods, 0, times.periods, 0)
    and runs_at(periods, times.periods.size, times.periods, times.cycle)
}
