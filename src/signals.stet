// Sums up each signal of a plan: when it's green, and how much of that its traffic needs.
import ./chart { Row }
import ./clearance { Clearances }
import ./geometry { Geometry }
import ./greens
import ./lights { lets_go }
import ./names { Name }
import ./plan { longest_cycle, Cycle, Plan }
import ./refusal { Refusal }
import ./spacing
import ./timeline
import ./timing { Timing }

const vehicles_per_green_hour = 1_800

pub type Percent = Int where 1 <= it <= 100

// One green, from second `start` up to but not including second `end`. If it runs across the end of
// the cycle, `end` is in the next one.
pub data Span { start: Int, end: Int }

// `load` is a percentage, which only vehicles have.
pub data Signal { movement: Name, demand: Int, green: Size, load: Int?, spans: List<Span> }

pub fn Signal.is_loaded_above(self, percent: Int) -> Bool { @load is some(load) and load > percent }

// Fails if the plan has no timing.
pub fn of_plan(layout: Geometry, entered: Plan) -> List<Signal> {
  claim succeeds == (timing.build(entered, layout, clearance.derive(layout)) succeeds)

  // Each signal has exactly the greens of its row in the chart, and the load that they give.
  claim if succeeds and chart.of_cycle(layout, entered) returns drawn {
    result.size == drawn.rows.size and every i, signal in result { sums_up(signal, drawn.rows[i]) }
  }

  claim if succeeds {
    every signal in result { has_its_load(signal, layout, entered) }
  }

  clearances = clearance.derive(layout)
  of_timing(layout, clearances, entered, timing.build(entered, layout, clearances))
}

// Each cycle is tried, since a longer one can raise a load, as where a stage stays at its minimum.
pub fn suggest_cycle(layout: Geometry, entered: Plan, percent: Percent) -> Cycle {
  claim if succeeds {
    of_plan(layout, entered.with_cycle(result)) returns all and are_within(all, percent)
  }

  // If any cycle will do, the answer is no longer than that one.
  claim every cycle: Cycle {
    if of_plan(layout, entered.with_cycle(cycle)) returns all and are_within(all, percent) {
      succeeds and result <= cycle
    }
  }

  clearances = clearance.derive(layout)
  leads = timing.checked_leads(entered, layout, clearances)
  shortest = spacing.shortest_cycle(leads)
  prove every cycle: Cycle {
    if of_plan(layout, entered.with_cycle(cycle)) succeeds { cycle >= shortest }
  } by {
    timing.needs_shortest_cycle(entered.with_cycle(cycle), layout, clearances, leads)
  }

  for cycle in shortest..longest_cycle + 1 {
    // Each cycle that was passed over has no timing, or too high a load.
    invariant every shorter: Cycle {
      if shorter < cycle and of_plan(layout, entered.with_cycle(shorter)) returns all {
        not are_within(all, percent)
      }
    }

    tried = entered.with_cycle(cycle)
    prove timing.checked_leads(tried, layout, clearances) returns same and same == leads
    prove any starts: List<Int> { spacing.fits(leads, starts, cycle) }

    times = timing.fill_cycle(tried, leads, proof_only(clearances))
    prove timing.build(tried, layout, clearances) returns same and same == times
    all = of_timing(layout, clearances, tried, times)
    prove of_plan(layout, tried) returns same and same == all
    if not all.any(signal => signal.is_loaded_above(percent)) { return cycle }
  }

  fail Refusal.overloaded(longest_cycle, percent)
}

// Like a chart, this takes the second of three cycles.
fn of_timing(
  layout: Geometry,
  clearances: Clearances,
  entered: Plan,
  times: Timing,
) -> List<Signal> {
  proved require timing.can_repeat(clearances, times.periods, times.cycle)
  proved require timeline.has_only(times.periods, layout.movements.keys())
  proved require times.cycle == entered.cycle
  claim result.size == layout.movements.size and every i, signal in result {
    signal.movement == layout.movements.keys()[i] and has_its_load(signal, layout, entered)
  }

  claim every signal in result {
    has_greens(
      signal,
      range_list(0, times.cycle).map(
        i => greens.is_given_green(
          clearances,
          times.repeated(3, proof_only(clearances)),
          signal.movement,
          times.cycle + i,
        )
      ),
    )
  }

  periods = times.repeated(3, proof_only(clearances))
  greens.of_timeline(layout.movements.keys(), clearances, periods).map(track => {
    is_green = List.filled_by(times.cycle, i => track.is_green(times.cycle + i))
    green = is_green.count(it => it)
    demand = entered.demand_of(track.movement)
    is_vehicle = layout.movements[track.movement].kind is :vehicle
    load = if is_vehicle { load_percent(demand, times.cycle, green) } else { none }
    Signal { movement: track.movement, demand, green, load, spans: spans_of(is_green) }
  })
}

fn load_percent(demand: Int, cycle: Cycle, green: Size) -> Int {
  (100 * demand * cycle).ceil_div(vehicles_per_green_hour * green)
}

// Returns a cycle's greens in order of their starts, given whether each of its seconds is green.
fn spans_of(is_green: [Bool]) -> List<Span> {
  claim are_spans_of(result, is_green)

  var spans = List<Span>()
  for second, has_green in is_green {
    if not has_green { continue }
    if edit spans.last() is some(last) and last.end == second {
      last.end += 1
    } else {
      spans.push(Span { start: second, end: second + 1 })
    }
  }

  if spans.size > 1 and spans[0].start == 0 and spans[spans.size - 1].end == is_green.size {
    first = spans.remove(0)
    spans[spans.size - 1].end = first.end
  }

  spans
}

// ## The terms of the claims

spec fn sums_up(signal: Signal, row: Row) -> Bool {
  signal.movement == row.movement and has_greens(signal, row.lights.map(light => lets_go(light)))
}

spec fn has_greens(signal: Signal, is_green: [Bool]) -> Bool {
  signal.green == is_green.count(it => it) and are_spans_of(signal.spans, is_green)
}

// The spans are in order, don't touch, and cover just the seconds that are green.
spec fn are_spans_of(spans: [Span], is_green: [Bool]) -> Bool {
  are_in_order = every i, span in spans {
    0 <= span.start < is_green.size
      and 0 < span.end <= is_green.size
      and every j in 0..i { spans[j].start < spans[j].end < span.start }
  }

  are_in_order and every second in 0..is_green.size {
    is_green[second] == any i in 0..spans.size { covers(spans[i], second) }
  }
}

spec fn covers(span: Span, second: Int) -> Bool {
  if span.start < span.end {
    span.start <= second < span.end
  } else {
    second >= span.start or second < span.end
  }
}

// A vehicle's load is the least whole percentage of 1,800 an hour of green that carries its demand.
spec fn has_its_load(signal: Signal, layout: Geometry, entered: Plan) -> Bool {
  is_vehicle = layout.movements.get(signal.movement)?.kind == :vehicle
  if signal.demand != entered.demand_of(signal.movement) { return false }
  load = signal.load else return not is_vehicle
  is_vehicle
    and (load - 1) * 18 * signal.green < signal.demand * entered.cycle <= load * 18 * signal.green
}

spec fn are_within(all: [Signal], percent: Int) -> Bool {
  every signal in all {
    if signal.load is some(load) { load <= percent }
  }
}
