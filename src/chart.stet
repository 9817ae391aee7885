// Works out what every signal shows in each second.
import ./clearance { Clearances }
import ./geometry { Geometry }
import ./lights { lets_go, Light }
import ./names { Name }
import ./plan { Plan }
import ./timeline { has_green, is_safe, Period }
import ./timing { is_periodic, runs_at, Timing }

part proofs/chart

pub data Row { movement: Name, lights: List<Light> }

// The part of a timeline that begins at its second `start`.
pub data Chart { periods: List<Period>, start: Int, seconds: Size, rows: List<Row> }

pub fn of_cycle(layout: Geometry, entered: Plan) -> Chart {
  claim if succeeds { keeps_clearances(clearance.derive(layout), result.rows, 0) }
  claim if succeeds {
    keeps_clearances(clearance.derive(layout), result.rows, result.seconds)
  }

  // It has every signal for one whole cycle, with exactly the greens of the plan's timing.
  claim succeeds == (timing.build(entered, layout, clearance.derive(layout)) succeeds)
  claim if succeeds {
    result.seconds == entered.cycle and has_every_signal(result, layout)
  }

  claim if succeeds {
    timing.build(entered, layout, clearance.derive(layout)) returns times
      and shows_cycle(result.rows, 0, result.seconds, times, times)
  }

  clearances = clearance.derive(layout)
  cycle = entered.cycle

  // The chart is the second cycle, since its lights depend on those before and after it. The fourth
  // lets the proof see all of the third.
  times = timing.build(entered, layout, clearances)
  periods = times.repeated(4, proof_only(clearances))
  drawn = draw(layout, periods, cycle, cycle)
  proof cycle_when_drawn(
    clearances,
    periods,
    times.periods.size,
    drawn.rows,
    cycle,
    0,
    cycle,
    times,
    times,
  )
  proof safe_when_drawn(clearances, periods, drawn.rows, cycle, 0)

  // The same rows show the third cycle too, so they're safe beside a copy that's a cycle later.
  proof drawn_a_cycle_later(periods, entered.stages.size, cycle, drawn.rows)
  drawn
}

// `switch` is the second of the chart at which the new plan's first cycle begins.
pub data Transition { chart: Chart, switch: Int }

// Charts one plan's last cycle and another's first. After the old plan's last stage, the new one
// starts as soon as every clearance time allows.
pub fn of_transition(layout: Geometry, from: Plan, to: Plan) -> Transition {
  claim if succeeds {
    keeps_clearances(clearance.derive(layout), result.chart.rows, 0)
  }

  // It has every signal, with exactly the greens of one cycle of each plan's timing. The new plan
  // starts as soon as it can.
  claim succeeds
    == (timing.build(from, layout, clearance.derive(layout)) succeeds
      and timing.build(to, layout, clearance.derive(layout)) succeeds)
  claim if succeeds {
    result.chart.seconds == result.switch + to.cycle and has_every_signal(result.chart, layout)
  }

  claim if succeeds {
    timing.build(from, layout, clearance.derive(layout)) returns old_times
      and timing.build(to, layout, clearance.derive(layout)) returns new_times
      and timeline.can_follow(
        clearance.derive(layout),
        old_times.periods,
        new_times.periods,
        result.switch,
      )
      and timeline.has_no_slack(
        clearance.derive(layout),
        old_times.periods,
        new_times.periods,
        result.switch,
      )
      and shows_cycle(result.chart.rows, 0, result.switch, old_times, new_times)
      and shows_cycle(result.chart.rows, result.switch, result.chart.seconds, new_times, new_times)
  }

  // Each plan runs for a cycle beyond the chart, which decides the lights at its edges.
  clearances = clearance.derive(layout)
  old_times = timing.build(from, layout, clearances)
  new_times = timing.build(to, layout, clearances)
  ending = old_times.repeated(2, proof_only(clearances))
  starting = new_times.repeated(2, proof_only(clearances))
  delay = timeline.least_delay(clearances, ending, starting)
  periods = timeline.join(ending, starting, delay)

  switch = delay - from.cycle
  drawn = draw(layout, periods, from.cycle, switch + to.cycle)
  proof safe_when_drawn(clearances, periods, drawn.rows, from.cycle, 0)
  proof switch_is_soonest(clearances, old_times, new_times, ending, starting, delay)
  proof cycle_when_drawn(
    clearances,
    periods,
    old_times.periods.size,
    drawn.rows,
    from.cycle,
    0,
    switch,
    old_times,
    new_times,
  )
  proof cycle_when_drawn(
    clearances, periods, ending.size, drawn.rows, from.cycle, switch, drawn.seconds, new_times,
    new_times,
  )
  Transition { chart: drawn, switch }
}

fn draw(layout: Geometry, periods: [Period], start: Int, seconds: Size) -> Chart {
  claim result.seconds == seconds and has_every_signal(result, layout)
  claim shows(result.rows, periods, start)

  claim every row in result.rows {
    every i, light in row.lights {
      lets_go(light) == has_green(periods, row.movement, start + i)
    }
  }

  var rows = List<Row>()
  for name, movement in layout.movements {
    shown = List.filled_by(seconds, i => lights.light_at(periods, name, movement, start + i))
    rows.push(Row { movement: name, lights: shown })
  }

  Chart { periods, start, seconds, rows }
}

// ## What a chart has to show

// There's one row for each movement, in their order, and it has a light for each second.
spec fn has_every_signal(drawn: Chart, layout: Geometry) -> Bool {
  drawn.rows.map(row => row.movement) == layout.movements.keys()
    and every row in drawn.rows { row.lights.size == drawn.seconds }
}

// From second `from`, the rows have the greens of one cycle of `times`, and no others. A cycle of
// `next` begins at second `to`.
spec fn shows_cycle(rows: [Row], from: Int, to: Int, times: Timing, next: Timing) -> Bool {
  every row in rows {
    0 <= from and to <= row.lights.size and every i in from..to {
      lets_go(row.lights[i]) == is_planned_green(times, next, row.movement, i - from)
    }
  }
}

// A movement that's in a cycle's last stage, and in the next cycle's first, stays green between
// them.
spec fn is_planned_green(times: Timing, next: Timing, movement: Name, second: Int) -> Bool {
  last = times.periods.last() else return false
  first = next.periods.first() else return false
  has_green(times.periods, movement, second)
    or (second >= last.end and last.movements.has(movement) and first.movements.has(movement))
}

// ## What makes a chart safe

// When a signal is green, none that crosses it is green then, or until the clearance time has
// passed. The second signal is read from a copy of the chart that begins `delay` seconds later, so
// 0 compares a chart with itself, and a cycle's length compares it with the next cycle.
spec fn keeps_clearances(clearances: Clearances, rows: [Row], delay: Int) -> Bool {
  every a in rows {
    every b in rows {
      every i in 0..a.lights.size {
        every j in 0..b.lights.size { is_kept(clearances, a, i, b, j, delay) }
      }
    }
  }
}

spec fn is_kept(clearances: Clearances, a: Row, i: Int, b: Row, j: Int, delay: Int) -> Bool {
  needed = clearances.get((a.movement, b.movement)) else return true
  not (lets_go(a.lights[i]) and lets_go(b.lights[j]) and i <= j + delay <= i + needed)
}
