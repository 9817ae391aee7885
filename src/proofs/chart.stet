// The lemmas that the charts' claims are proved by.
part of chart

// ## From a timeline to its chart

spec fn shows_its_periods(drawn: Chart) -> Bool {
  every row in drawn.rows {
    row.lights.size == drawn.seconds and every i in 0..row.lights.size {
      lets_go(row.lights[i]) == has_green(drawn.periods, row.movement, drawn.start + i)
    }
  }
}

proof fn safe_when_drawn(clearances: Clearances, drawn: Chart) {
  require is_safe(clearances, drawn.periods), shows_its_periods(drawn)
  claim keeps_clearances(clearances, drawn.rows, drawn.rows, 0)
}

// Where a timeline runs through a cycle of `times` and then one of `next`, its chart shows the
// first.
proof fn cycle_when_drawn(
  clearances: Clearances,
  drawn: Chart,
  index: Int,
  from: Int,
  to: Int,
  times: Timing,
  next: Timing,
) {
  require is_safe(clearances, drawn.periods), shows_its_periods(drawn)
  require runs_at(drawn.periods, index, times.periods, drawn.start + from)
  require runs_at(drawn.periods, index + times.periods.size, next.periods, drawn.start + to)
  require times.periods.first()?.start == 0, next.periods.first()?.start == 0
  require 0 <= from, to <= drawn.seconds
  claim shows_cycle(drawn.rows, from, to, times, next)
}

// Only the two cycles that meet at the switch decide when it comes.
proof fn switch_is_soonest(
  clearances: Clearances,
  from: Timing,
  to: Timing,
  ending: [Period],
  starting: [Period],
  delay: Int,
) {
  require runs_twice(ending, from), runs_twice(starting, to)
  require timeline.can_follow(clearances, ending, starting, delay)
  require timeline.has_no_slack(clearances, ending, starting, delay)
  claim is_soonest(clearances, from, to, delay - from.cycle)
}

spec fn runs_twice(periods: [Period], times: Timing) -> Bool {
  periods.size == 2 * times.periods.size
    and runs_at(periods, 0, times.periods, 0)
    and runs_at(periods, times.periods.size, times.periods, times.cycle)
}

// ## From one chart to the next

// If one chart ends with a plan's cycle and the next begins with it, they join up as two of those
// cycles do. Every movement is green in that cycle, so the rest of each chart doesn't matter.
proof fn charts_join(
  layout: Geometry,
  entered: Plan,
  times: Timing,
  earlier: Chart,
  later: Chart,
  switch: Int,
  next: Timing,
) {
  require timing.build(entered, layout, clearance.derive(layout)) returns built and built == times
  require has_every_signal(earlier, layout), has_every_signal(later, layout)
  require shows_cycle(earlier.rows, earlier.seconds - times.cycle, earlier.seconds, times, times)
  require shows_cycle(later.rows, 0, switch, times, next)
  require every period in times.periods { period.start <= switch }
  claim leads_into(layout, earlier, later)

  prove every row in earlier.rows {
    any period in times.periods { period.movements.has(row.movement) }
  }

  clearances = clearance.derive(layout)
  prove every a in earlier.rows {
    every b in later.rows {
      every i in 0..a.lights.size {
        every j in 0..b.lights.size { is_kept(clearances, a, i, b, j, earlier.seconds) }
      }
    }
  } by {
    cycles_are_apart(
      clearances,
      times,
      a.movement,
      i + times.cycle - earlier.seconds,
      b.movement,
      j,
    )
  }
}

// A movement in the first stage may stay green until the cycle ends.
spec fn has_green_left(times: Timing, movement: Name, second: Int) -> Bool {
  any i, period in times.periods {
    period.movements.has(movement) and (i == 0 or second < period.end)
  }
}

spec fn has_had_green(times: Timing, movement: Name, second: Int) -> Bool {
  any period in times.periods { period.movements.has(movement) and period.start <= second }
}

// `second` is in one cycle, and `later` is counted from the start of the next.
proof fn cycles_are_apart(
  clearances: Clearances,
  times: Timing,
  clearing: Name,
  second: Int,
  entering: Name,
  later: Int,
) {
  require timing.can_repeat(clearances, times.periods, times.cycle)
  require times.periods.first()?.start == 0, second < times.cycle
  claim if has_green_left(times, clearing, second)
      and has_had_green(times, entering, later)
      and clearances.get((clearing, entering)) is some(needed) {
    times.cycle + later > second + needed
  }
}

proof fn fits_in_cycle(clearances: Clearances, times: Timing, pair: (Name, Name), needed: Int) {
  require timing.can_repeat(clearances, times.periods, times.cycle)
  require clearances.get(pair) is some(seconds) and seconds == needed
  require any period in times.periods { period.movements.has(pair.0) }
  require any period in times.periods { period.movements.has(pair.1) }
  claim needed < times.cycle
}
