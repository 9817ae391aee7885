// Works out what every signal shows in each second.
import ./clearance { Clearances }
import ./geometry { Geometry }
import ./greens { has_started, is_given_green, lasts_until }
import ./lights { lets_go, Light }
import ./names { Name }
import ./plan { Plan }
import ./timeline { has_green, is_safe, Period }
import ./timing { runs_at, Timing }

part proofs/chart

pub data Row { movement: Name, lights: List<Light> }

// The part of a timeline that begins at its second `start`.
pub data Chart { periods: List<Period>, start: Int, seconds: Size, rows: List<Row> }

pub fn of_cycle(layout: Geometry, entered: Plan) -> Chart {
  claim if succeeds {
    is_safe_inside(layout, result) and leads_into(layout, result, result)
  }

  // It has every signal for one whole cycle, with the greens of the plan's timing. It has more only
  // where a signal is stretched, and then exactly as much as the cycles around it allow.
  claim succeeds == (timing.build(entered, layout, clearance.derive(layout)) succeeds)
  claim if succeeds {
    result.seconds == entered.cycle and has_every_signal(result, layout)
  }

  claim if succeeds {
    timing.build(entered, layout, clearance.derive(layout)) returns times
      and shows_cycle(result.rows, 0, result.seconds, times, times)
      and shows_its_periods(clearance.derive(layout), result)
      and begins_with(result, times)
      and ends_with(result, times)
      and result.periods.size == 3 * times.periods.size
  }

  clearances = clearance.derive(layout)
  cycle = entered.cycle

  // The chart is the second of three cycles, since its lights depend on those before and after it.
  times = timing.build(entered, layout, clearances)
  periods = times.repeated(3, proof_only(clearances))
  drawn = draw(layout, clearances, periods, cycle, cycle)
  proof safe_when_drawn(clearances, drawn)
  proof cycle_when_drawn(clearances, drawn, times.periods.size, 0, cycle, times, times)
  proof charts_join(layout, entered, times, drawn, drawn)
  drawn
}

// `switch` is the second of the chart at which the new plan's first cycle begins.
pub data Transition { chart: Chart, switch: Int }

// Charts one plan's last cycle and another's first. After the old plan's last stage, the new one
// starts as soon as every clearance time allows.
pub fn of_transition(layout: Geometry, from: Plan, to: Plan) -> Transition {
  claim if succeeds { is_safe_inside(layout, result.chart) }

  // It has every signal, with the greens of one cycle of each plan's timing, stretched against the
  // cycles that come before and after. The new plan starts as soon as it could without stretching.
  claim succeeds
    == (timing.build(from, layout, clearance.derive(layout)) succeeds
      and timing.build(to, layout, clearance.derive(layout)) succeeds)
  claim if succeeds {
    result.switch > 0
      and result.chart.seconds == result.switch + to.cycle
      and has_every_signal(result.chart, layout)
  }

  claim if succeeds {
    timing.build(from, layout, clearance.derive(layout)) returns old_times
      and timing.build(to, layout, clearance.derive(layout)) returns new_times
      and is_soonest(clearance.derive(layout), old_times, new_times, result.switch)
      and shows_cycle(result.chart.rows, 0, result.switch, old_times, new_times)
      and shows_cycle(result.chart.rows, result.switch, result.chart.seconds, new_times, new_times)
      and shows_its_periods(clearance.derive(layout), result.chart)
      and begins_with(result.chart, old_times)
      and ends_with(result.chart, new_times)
      and result.chart.periods.size == 2 * (old_times.periods.size + new_times.periods.size)
  }

  // Each plan runs for a cycle beyond the chart, which decides the lights at its edges.
  clearances = clearance.derive(layout)
  old_times = timing.build(from, layout, clearances)
  new_times = timing.build(to, layout, clearances)
  ending = old_times.repeated(2, proof_only(clearances))
  starting = new_times.repeated(2, proof_only(clearances))
  delay = timeline.least_delay(clearances, ending, starting)
  periods = timeline.join(ending, starting, delay)

  switch = delay - from.cycle

  // The new plan starts after the first stage of the old one's second cycle.
  prove switch > 0 by {
    // That stage ends after the first cycle does, and the new plan has to wait for it.
    prove starting[0].start == 0 and ending[old_times.periods.size].end > from.cycle
    prove timeline.are_apart(clearances, ending[old_times.periods.size], starting[0], delay)
  }

  proof timeline.safe_when_joined(clearances, ending, starting, delay)
  drawn = draw(layout, clearances, periods, from.cycle, switch + to.cycle)
  proof safe_when_drawn(clearances, drawn)
  proof switch_is_soonest(clearances, old_times, new_times, ending, starting, delay)
  proof cycle_when_drawn(clearances, drawn, old_times.periods.size, 0, switch, old_times, new_times)
  proof cycle_when_drawn(
    clearances, drawn, ending.size, switch, drawn.seconds, new_times, new_times,
  )
  Transition { chart: drawn, switch }
}

// Clearance times hold from the old plan's own cycle into a change of plans, and from there into
// the new plan's own cycle, or straight into another change.
pub proof fn transition_joins_up(layout: Geometry, from: Plan, to: Plan, third: Plan) {
  claim if of_cycle(layout, from) returns cycle and of_transition(layout, from, to) returns change {
    leads_into(layout, cycle, change.chart)
  }

  claim if of_transition(layout, from, to) returns change and of_cycle(layout, to) returns cycle {
    leads_into(layout, change.chart, cycle)
  }

  claim if of_transition(layout, from, to) returns change
      and of_transition(layout, to, third) returns next {
    leads_into(layout, change.chart, next.chart)
  }

  clearances = clearance.derive(layout)
  if of_transition(layout, from, to) returns change
      and timing.build(from, layout, clearances) returns old_times
      and timing.build(to, layout, clearances) returns new_times {
    if of_cycle(layout, from) returns cycle {
      charts_join(layout, from, old_times, cycle, change.chart)
    }

    if of_cycle(layout, to) returns cycle {
      charts_join(layout, to, new_times, change.chart, cycle)
    }

    if of_transition(layout, to, third) returns next {
      charts_join(layout, to, new_times, change.chart, next.chart)
    }
  }
}

// Wherever the claims above keep the clearance times, they keep the road authority's too.
pub proof fn no_agreed_time_is_cut_short(layout: Geometry, earlier: Chart, later: Chart) {
  require geometry.agreed_pairs_cross(layout), clearance.derive(layout) returns _
  claim if is_safe_inside(layout, earlier) { keeps_agreed(layout, earlier.rows, earlier.rows, 0) }
  claim if leads_into(layout, earlier, later) {
    keeps_agreed(layout, earlier.rows, later.rows, earlier.seconds)
  }
}

// Every chart is at least a cycle long, so no clearance time reaches past the next chart.
pub proof fn no_clearance_outlasts_a_cycle(layout: Geometry, entered: Plan) {
  claim if timing.build(entered, layout, clearance.derive(layout)) succeeds {
    every _, needed in clearance.derive(layout) { needed < entered.cycle }
  }

  clearances = clearance.derive(layout)
  if timing.build(entered, layout, clearances) returns times {
    prove every pair, needed in clearances { needed < times.cycle } by {
      fits_in_cycle(clearances, times, pair, needed)
    }
  }
}

fn draw(
  layout: Geometry,
  clearances: Clearances,
  periods: [Period],
  start: Int,
  seconds: Size,
) -> Chart {
  proved require is_safe(clearances, periods), timeline.has_only(periods, layout.movements.keys())
  claim result.periods == periods and result.start == start and result.seconds == seconds
  claim has_every_signal(result, layout) and shows_its_periods(clearances, result)

  rows = greens.of_timeline(layout.movements.keys(), clearances, periods).map(track => {
    movement = layout.movements[track.movement]
    shown = List.filled_by(seconds, i => lights.light_at(track, movement, start + i))
    Row { movement: track.movement, lights: shown }
  })

  Chart { periods, start, seconds, rows }
}

// ## What a chart has to show

// There's one row for each movement, in their order, and it has a light for each second.
spec fn has_every_signal(drawn: Chart, layout: Geometry) -> Bool {
  drawn.rows.map(row => row.movement) == layout.movements.keys()
    and every row in drawn.rows { row.lights.size == drawn.seconds }
}

// The rows have exactly the greens that the chart's timeline gives, once they're stretched.
pub spec fn shows_its_periods(clearances: Clearances, drawn: Chart) -> Bool {
  is_safe(clearances, drawn.periods) and every row in drawn.rows {
    row.lights.size == drawn.seconds and every i in 0..row.lights.size {
      lets_go(row.lights[i])
        == is_given_green(clearances, drawn.periods, row.movement, drawn.start + i)
    }
  }
}

// The timeline begins with two cycles of `times`, and the chart with the second of them.
spec fn begins_with(drawn: Chart, times: Timing) -> Bool {
  drawn.start == times.cycle
    and runs_at(drawn.periods, 0, times.periods, 0)
    and runs_at(drawn.periods, times.periods.size, times.periods, times.cycle)
}

// The timeline ends with two cycles of `times`, and the chart with the first of them.
spec fn ends_with(drawn: Chart, times: Timing) -> Bool {
  end = drawn.start + drawn.seconds
  last = drawn.periods.size - times.periods.size
  runs_at(drawn.periods, last - times.periods.size, times.periods, end - times.cycle)
    and runs_at(drawn.periods, last, times.periods, end)
}

// From second `from`, the rows have the greens of one cycle of `times`, and a signal that isn't
// stretched has no others. A cycle of `next` begins at second `to`.
spec fn shows_cycle(rows: [Row], from: Int, to: Int, times: Timing, next: Timing) -> Bool {
  every row in rows {
    0 <= from and to <= row.lights.size and every i in from..to {
      if is_planned_green(times, next, row.movement, i - from) {
        lets_go(row.lights[i])
      } else {
        not lets_go(row.lights[i])
          or stretches(times, row.movement)
          or stretches(next, row.movement)
      }
    }
  }
}

spec fn stretches(times: Timing, movement: Name) -> Bool {
  any period in times.periods { period.stretched.has(movement) }
}

// A movement that's in a cycle's last stage, and in the next cycle's first, stays green between
// them.
spec fn is_planned_green(times: Timing, next: Timing, movement: Name, second: Int) -> Bool {
  last = times.periods.last() else return false
  first = next.periods.first() else return false
  has_green(times.periods, movement, second)
    or (second >= last.end and last.movements.has(movement) and first.movements.has(movement))
}

spec fn is_soonest(clearances: Clearances, from: Timing, to: Timing, switch: Int) -> Bool {
  timeline.can_follow(clearances, from.periods, to.periods, switch)
    and timeline.has_no_slack(clearances, from.periods, to.periods, switch)
}

// ## What makes a chart safe

spec fn is_safe_inside(layout: Geometry, drawn: Chart) -> Bool {
  keeps_clearances(clearance.derive(layout), drawn.rows, drawn.rows, 0)
}

// It's safe to begin `later` as soon as `earlier` ends.
spec fn leads_into(layout: Geometry, earlier: Chart, later: Chart) -> Bool {
  keeps_clearances(clearance.derive(layout), earlier.rows, later.rows, earlier.seconds)
}

// When a signal is green, none that crosses it is green then, or until the clearance time has
// passed. The second signal is read from `later`, which begins `delay` seconds after `earlier`
// does.
spec fn keeps_clearances(clearances: Clearances, earlier: [Row], later: [Row], delay: Int) -> Bool {
  every a in earlier {
    every b in later {
      every i in 0..a.lights.size {
        every j in 0..b.lights.size { is_kept(clearances, a, i, b, j, delay) }
      }
    }
  }
}

spec fn is_kept(clearances: Clearances, a: Row, i: Int, b: Row, j: Int, delay: Int) -> Bool {
  needed = clearances.get((a.movement, b.movement)) else return true
  not (lets_go(a.lights[i]) and lets_go(b.lights[j]) and i <= j + delay <= i + needed)
}

// A green that follows another leaves at least the agreed number of whole seconds between them.
spec fn keeps_agreed(layout: Geometry, earlier: [Row], later: [Row], delay: Int) -> Bool {
  every a in earlier {
    every b in later {
      if layout.agreed.get((a.movement, b.movement)) is some(agreed) {
        every i in 0..a.lights.size {
          every j in 0..b.lights.size {
            if lets_go(a.lights[i]) and lets_go(b.lights[j]) and j + delay >= i {
              j + delay - (i + 1) >= agreed
            }
          }
        }
      }
    }
  }
}
