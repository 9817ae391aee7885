// Sums up each signal of a plan: when it's green, and how much of that its traffic needs.
import ./clearance { Clearances }
import ./geometry { Geometry }
import ./greens { Track }
import ./names { Name }
import ./plan { Cycle, Plan }
import ./refusal { Refusal }
import ./spacing
import ./timing { Timing }

const vehicles_per_green_hour = 1_800
const longest_cycle: Cycle = 600

pub type Percent = Int where 1 <= it <= 100

// One green, from second `start` up to but not including second `end`. If it runs across the end of
// the cycle, `end` is in the next one.
pub data Span { start: Int, end: Int }

// `load` is a percentage, which only vehicles have.
pub data Signal { movement: Name, demand: Int, green: Size, load: Int?, spans: List<Span> }

pub fn Signal.is_loaded_above(self, percent: Int) -> Bool { @load is some(load) and load > percent }

// Fails if the plan has no timing.
pub fn of_plan(layout: Geometry, entered: Plan) -> List<Signal> {
  clearances = clearance.derive(layout)
  of_timing(layout, clearances, entered, timing.build(entered, layout, clearances))
}

// Each cycle is tried, since a longer one can raise a load, as where a stage stays at its minimum.
pub fn shortest_cycle(layout: Geometry, entered: Plan, percent: Percent) -> Cycle {
  clearances = clearance.derive(layout)
  leads = timing.checked_leads(entered, layout, clearances)
  for cycle in spacing.shortest_cycle(leads)..=longest_cycle {
    tried = entered.with_cycle(cycle)
    times = timing.fill_cycle(tried, leads, proof_only(clearances))
    all = of_timing(layout, clearances, tried, times)
    if not all.any(signal => signal.is_loaded_above(percent)) { return cycle }
  }

  fail Refusal.overloaded(percent)
}

// Like a chart, this takes the second of three cycles.
fn of_timing(
  layout: Geometry,
  clearances: Clearances,
  entered: Plan,
  times: Timing,
) -> List<Signal> {
  periods = times.repeated(3, proof_only(clearances))
  greens.of_timeline(layout.movements.keys(), clearances, periods).map(track => {
    is_green = List.filled_by(times.cycle, i => track.is_green(times.cycle + i))
    green = is_green.count(it => it)
    demand = entered.demand_of(track.movement)
    is_vehicle = layout.movements[track.movement].kind is :vehicle
    load = if is_vehicle { load_percent(demand, times.cycle, green) } else { none }
    Signal { movement: track.movement, demand, green, load, spans: spans_of(is_green) }
  })
}

fn load_percent(demand: Int, cycle: Cycle, green: Size) -> Int {
  (100 * demand * cycle).ceil_div(vehicles_per_green_hour * green)
}

// Returns a cycle's greens in order of their starts, given whether each of its seconds is green.
fn spans_of(is_green: [Bool]) -> List<Span> {
  var spans = List<Span>()
  for second, has_green in is_green {
    if not has_green { continue }
    if edit spans.last() is some(last) and last.end == second {
      last.end += 1
    } else {
      spans.push(Span { start: second, end: second + 1 })
    }
  }

  if spans.size > 1 and spans[0].start == 0 and spans[spans.size - 1].end == is_green.size {
    first = spans.remove(0)
    spans[spans.size - 1].end = first.end
  }

  spans
}
