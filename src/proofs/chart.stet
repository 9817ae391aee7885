// The lemmas that the charts' claims are proved by.
part of chart

// ## From a timeline to its chart

proof fn safe_when_drawn(clearances: Clearances, drawn: Chart) {
  require shows_its_periods(clearances, drawn)
  require clearance.is_mutual(clearances)
  claim keeps_clearances(clearances, drawn.rows, drawn.rows, 0)

  prove every a in drawn.rows {
    every b in drawn.rows {
      every i in 0..a.lights.size {
        every j in 0..b.lights.size { is_kept(clearances, a, i, b, j, 0) }
      }
    }
  } by {
    greens.greens_are_apart(
      clearances,
      drawn.periods,
      a.movement,
      b.movement,
      drawn.start + i,
      drawn.start + j,
    )
  }
}

// Where a timeline runs through a cycle of `times` and then one of `next`, its chart shows the
// first.
proof fn cycle_when_drawn(
  clearances: Clearances,
  drawn: Chart,
  index: Int,
  from: Int,
  to: Int,
  times: Timing,
  next: Timing,
) {
  require shows_its_periods(clearances, drawn)
  require runs_at(drawn.periods, index, times.periods, drawn.start + from)
  require runs_at(drawn.periods, index + times.periods.size, next.periods, drawn.start + to)
  require times.periods.first()?.start == 0, next.periods.first()?.start == 0
  require 0 <= from, to <= drawn.seconds
  claim shows_cycle(drawn.rows, from, to, times, next)
}

// Only the two cycles that meet at the switch decide when it comes.
proof fn switch_is_soonest(
  clearances: Clearances,
  from: Timing,
  to: Timing,
  ending: [Period],
  starting: [Period],
  delay: Int,
) {
  require runs_twice(ending, from), runs_twice(starting, to)
  require timeline.can_follow(clearances, ending, starting, delay)
  require timeline.has_no_slack(clearances, ending, starting, delay)
  claim is_soonest(clearances, from, to, delay - from.cycle)
}

spec fn runs_twice(periods: [Period], times: Timing) -> Bool {
  periods.size == 2 * times.periods.size
    and runs_at(periods, 0, times.periods, 0)
    and runs_at(periods, times.periods.size, times.periods, times.cycle)
}

// ## From one chart to the next

// If one chart ends with a plan's cycle and the next begins with it, they join up as two of those
// cycles do. Every movement is green in that cycle, so the rest of each chart doesn't matter.
proof fn charts_join(layout: Geometry, entered: Plan, times: Timing, earlier: Chart, later: Chart) {
  require timing.build(entered, layout, clearance.derive(layout)) returns built and built == times
  require shows_its_periods(clearance.derive(layout), earlier), ends_with(earlier, times)
  require shows_its_periods(clearance.derive(layout), later), begins_with(later, times)
  claim leads_into(layout, earlier, later)

  clearances = clearance.derive(layout)
  prove every a in earlier.rows {
    every b in later.rows {
      every i in 0..a.lights.size {
        every j in 0..b.lights.size { is_kept(clearances, a, i, b, j, earlier.seconds) }
      }
    }
  } by {
    seconds_join(
      clearances,
      times,
      earlier,
      later,
      a.movement,
      earlier.start + i,
      b.movement,
      later.start + j,
    )
  }
}

spec fn is_whole_cycle(clearances: Clearances, times: Timing) -> Bool {
  times.periods.first()?.start == 0 and every pair, _ in clearances {
    timeline.has_stage(times.periods, pair.0) and timeline.has_stage(times.periods, pair.1)
  }
}

// How far the later chart's timeline is behind the earlier one's.
spec fn lag(earlier: Chart, times: Timing) -> Int { earlier.start + earlier.seconds - times.cycle }

// `second` and `then` are each counted in their own chart's timeline.
proof fn seconds_join(
  clearances: Clearances,
  times: Timing,
  earlier: Chart,
  later: Chart,
  clearing: Name,
  second: Int,
  entering: Name,
  then: Int,
) {
  require is_safe(clearances, earlier.periods), ends_with(earlier, times)
  require is_safe(clearances, later.periods), begins_with(later, times)
  require is_whole_cycle(clearances, times)
  require second < earlier.start + earlier.seconds, then >= later.start
  claim if is_given_green(clearances, earlier.periods, clearing, second)
      and is_given_green(clearances, later.periods, entering, then)
      and clearances.get((clearing, entering)) is some(needed) {
    then + lag(earlier, times) > second + needed
  }

  if clearances.get((clearing, entering)) is some(needed)
      and is_given_green(clearances, earlier.periods, clearing, second) {
    prove has_green_left(clearances, times, later, clearing, second - lag(earlier, times)) by {
      green_carries_over(clearances, times, earlier, later, clearing, second)
    }

    prove every j in 0..later.periods.size {
      if lasts_until(clearances, later.periods, j, entering, then) { j >= times.periods.size }
    }

    prove every i in 0..times.periods.size + 1 {
      every j in times.periods.size..later.periods.size {
        if later.periods[i].movements.has(clearing)
            and later.periods[j].movements.has(entering)
            and lasts_until(clearances, later.periods, i, clearing, second - lag(earlier, times))
            and has_started(clearances, later.periods, j, entering, then) {
          then + lag(earlier, times) > second + needed
        }
      }
    } by {
      greens.periods_are_apart(
        clearances,
        later.periods,
        i,
        clearing,
        second - lag(earlier, times),
        j,
        entering,
        then,
      )
    }
  }
}

// The green is from the cycle before the chart, or from the chart's first stage.
spec fn has_green_left(
  clearances: Clearances,
  times: Timing,
  drawn: Chart,
  movement: Name,
  second: Int,
) -> Bool {
  any i in 0..drawn.periods.size {
    i <= times.periods.size
      and drawn.periods[i].movements.has(movement)
      and lasts_until(clearances, drawn.periods, i, movement, second)
  }
}

// The later chart allows for every green of the earlier one.
proof fn green_carries_over(
  clearances: Clearances,
  times: Timing,
  earlier: Chart,
  later: Chart,
  movement: Name,
  second: Int,
) {
  require is_safe(clearances, earlier.periods), ends_with(earlier, times)
  require is_safe(clearances, later.periods), begins_with(later, times)
  require is_whole_cycle(clearances, times), timeline.has_stage(times.periods, movement)
  require second < earlier.start + earlier.seconds
  require is_given_green(clearances, earlier.periods, movement, second)
  claim has_green_left(clearances, times, later, movement, second - lag(earlier, times))

  stages = times.periods.size
  skipped = earlier.periods.size - 2 * stages
  moved = second - lag(earlier, times)

  prove every i in 0..earlier.periods.size {
    if earlier.periods[i].movements.has(movement)
        and has_started(clearances, earlier.periods, i, movement, second)
        and lasts_until(clearances, earlier.periods, i, movement, second) {
      has_green_left(clearances, times, later, movement, moved)
    }
  } by {
    if i < skipped {
      prove moved < 0
    } else if i < skipped + stages {
      end_carries_over(
        clearances,
        earlier.periods,
        later.periods,
        skipped,
        stages,
        lag(earlier, times),
        i - skipped,
        movement,
        second,
      )
    }
  }
}

// Only the cycle after a green decides how late it ends, since every movement starts in that one.
proof fn end_carries_over(
  clearances: Clearances,
  earlier: [Period],
  later: [Period],
  skipped: Int,
  stages: Int,
  delay: Int,
  index: Int,
  movement: Name,
  second: Int,
) {
  require is_safe(clearances, later)
  require 0 <= index < stages,
    skipped >= 0,
    earlier.size == skipped + 2 * stages,
    later.size >= 2 * stages
  require every i in 0..2 * stages {
    timeline.is_moved(earlier[skipped + i], later[i], delay, delay)
  }

  require every pair, _ in clearances {
    any k in stages..2 * stages { later[k].movements.has(pair.1) }
  }

  require lasts_until(clearances, earlier, skipped + index, movement, second)
  claim lasts_until(clearances, later, index, movement, second - delay)
}

proof fn fits_in_cycle(clearances: Clearances, times: Timing, pair: (Name, Name), needed: Int) {
  require timing.can_repeat(clearances, times.periods, times.cycle)
  require clearances.get(pair) is some(seconds) and seconds == needed
  require any period in times.periods { period.movements.has(pair.0) }
  require any period in times.periods { period.movements.has(pair.1) }
  claim needed < times.cycle
}
