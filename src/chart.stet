// Works out what every signal shows in each second.
import ./clearance { Clearances }
import ./geometry { Geometry }
import ./lights { lets_go, Light }
import ./names { Name }
import ./plan { Plan }
import ./timeline { has_green, is_safe, Period }
import ./timing { is_periodic }

pub data Row { movement: Name, lights: List<Light> }

// The part of a timeline that begins at its second `start`.
pub data Chart { periods: List<Period>, start: Int, seconds: Size, rows: List<Row> }

pub fn of_cycle(layout: Geometry, entered: Plan) -> Chart {
  claim if succeeds { keeps_clearances(clearance.derive(layout), result.rows, 0) }
  claim if succeeds {
    keeps_clearances(clearance.derive(layout), result.rows, result.seconds)
  }

  clearances = clearance.derive(layout)
  cycle = entered.cycle

  // The chart is the second cycle, since its lights depend on those before and after it. The fourth
  // lets the proof see all of the third.
  periods = timing.build(entered, layout, clearances).repeated(4, proof_only(clearances))
  drawn = draw(layout, periods, cycle, cycle)
  proof safe_when_drawn(clearances, periods, drawn.rows, cycle, 0)

  // The same rows show the third cycle too, so they're safe beside a copy that's a cycle later.
  proof drawn_a_cycle_later(periods, entered.stages.size, cycle, drawn.rows)
  drawn
}

// `switch` is the second of the chart at which the new plan's first cycle begins.
pub data Transition { chart: Chart, switch: Int }

// Charts one plan's last cycle and another's first. After the old plan's last stage, the new one
// starts as soon as every clearance time allows.
pub fn of_transition(layout: Geometry, from: Plan, to: Plan) -> Transition {
  claim if succeeds {
    keeps_clearances(clearance.derive(layout), result.chart.rows, 0)
  }

  // Each plan runs for a cycle beyond the chart, which decides the lights at its edges.
  clearances = clearance.derive(layout)
  ending = timing.build(from, layout, clearances).repeated(2, proof_only(clearances))
  starting = timing.build(to, layout, clearances).repeated(2, proof_only(clearances))
  delay = timeline.least_delay(clearances, ending, starting)
  periods = timeline.join(ending, starting, delay)

  switch = delay - from.cycle
  drawn = draw(layout, periods, from.cycle, switch + to.cycle)
  proof safe_when_drawn(clearances, periods, drawn.rows, from.cycle, 0)
  Transition { chart: drawn, switch }
}

fn draw(layout: Geometry, periods: [Period], start: Int, seconds: Size) -> Chart {
  claim result.seconds == seconds and every row in result.rows { row.lights.size == seconds }
  claim shows(result.rows, periods, start)

  // A chart could otherwise be safe by leaving out a signal, or some of its green.
  claim every name, _ in layout.movements { result.rows.any(row => row.movement == name) }
  claim every row in result.rows {
    every i, light in row.lights {
      lets_go(light) == has_green(periods, row.movement, start + i)
    }
  }

  var rows = List<Row>()
  for name, movement in layout.movements {
    shown = List.filled_by(seconds, i => lights.light_at(periods, name, movement, start + i))
    rows.push(Row { movement: name, lights: shown })
  }

  Chart { periods, start, seconds, rows }
}

// ## What makes a chart safe

// When a signal is green, none that crosses it is green then, or until the clearance time has
// passed. The second signal is read from a copy of the chart that begins `delay` seconds later, so
// 0 compares a chart with itself, and a cycle's length compares it with the next cycle.
spec fn keeps_clearances(clearances: Clearances, rows: [Row], delay: Int) -> Bool {
  every a in rows {
    every b in rows {
      every i in 0..a.lights.size {
        every j in 0..b.lights.size { is_kept(clearances, a, i, b, j, delay) }
      }
    }
  }
}

spec fn is_kept(clearances: Clearances, a: Row, i: Int, b: Row, j: Int, delay: Int) -> Bool {
  needed = clearances.get((a.movement, b.movement)) else return true
  not (lets_go(a.lights[i]) and lets_go(b.lights[j]) and i <= j + delay <= i + needed)
}

spec fn shows(rows: [Row], periods: [Period], start: Int) -> Bool {
  every row in rows {
    every i in 0..row.lights.size {
      if lets_go(row.lights[i]) { has_green(periods, row.movement, start + i) }
    }
  }
}

proof fn safe_when_drawn(
  clearances: Clearances,
  periods: [Period],
  rows: [Row],
  start: Int,
  delay: Int,
) {
  require is_safe(clearances, periods)
  require shows(rows, periods, start), shows(rows, periods, start + delay)
  claim keeps_clearances(clearances, rows, delay)
}

proof fn drawn_a_cycle_later(periods: [Period], stages: Int, cycle: Int, rows: [Row]) {
  require cycle > 0
  require periods.size == 4 * stages, is_periodic(periods, stages, cycle)
  require every period in periods { period.start >= 0 }
  require shows(rows, periods, cycle), every row in rows { row.lights.size == cycle }
  claim shows(rows, periods, 2 * cycle)
}
