// The commands that only read. Each returns the lines to print.
import unicode
import ./chart
import ./chart_text
import ./clearance
import ./command_text
import ./geometry { Geometry }
import ./junction { Junction }
import ./names { Name }
import ./protocol { Query, Verb }
import ./refusal { Refusal }
import ./signals
import ./state { State }
import ./timing

pub fn run(state: State, query: Query) -> List<Text> {
  match query {
    :help => columns(Verb.all.map(verb => ["{verb.role.modes}:", verb.usage]))
    :junctions => state.junctions.all().keys().map(name => "{name}")
    :geometry(junction) => command_text.of_geometry(state.junction(junction).geometry)
    :clearances(junction) => clearance_table(state.junction(junction).geometry)
    :plans(junction) => plan_headings(state.junction(junction))
    :plan(id) => command_text.of_plan(state.junction(id.junction).plan(id.plan))
    :timing(id) => timing_table(state.junction(id.junction), id.plan)
    :chart(id) => cycle_chart(state.junction(id.junction), id.plan)
    :signals(id) => signal_table(state.junction(id.junction), id.plan)
    :suggest(id, percent) => {
      site = state.junction(id.junction)
      ["cycle {signals.suggest_cycle(site.geometry, site.plan(id.plan), percent)}"]
    }
    :transition(junction, from, to) => transition_chart(state.junction(junction), from, to)
  }
}

fn clearance_table(layout: Geometry) -> List<Text> {
  clearances = clearance.derive(layout)
  movements = layout.movements.keys()
  var rows: List<List<Text>> = [["ends \\ starts"] + movements.map(name => "{name}")]
  for ending in movements {
    cells = movements.map(starting => {
      pair = (ending, starting)
      seconds = clearances.get(pair) else return "-"
      if uses_agreed_time(layout, pair, seconds) { "{seconds}*" } else { "{seconds}" }
    })

    rows.push(["{ending}"] + cells)
  }

  unused = layout.agreed.filter_map((pair, agreed) => {
    needed = clearances[pair]
    if uses_agreed_time(layout, pair, needed) { return none }
    "not used: {command_text.of_agreed_time(pair, agreed)}, the geometry needs {needed} s"
  })

  columns(rows) + unused
}

// A clearance time is the agreed one, unless there's none or the geometry needs longer.
fn uses_agreed_time(layout: Geometry, pair: (Name, Name), clearance_time: Int) -> Bool {
  layout.agreed.get(pair) == clearance_time
}

fn timing_table(site: Junction, name: Name) -> List<Text> {
  entered = site.plan(name)
  times = timing.build(entered, site.geometry, clearance.derive(site.geometry))
  var rows: List<List<Text>> = [["stage", "demand", "start", "green", "changeover"]]
  for index, period in times.periods {
    demand = entered.stages[index].demand()
    numbers = [demand, period.start, period.green(), times.changeover_after(index)]
    rows.push(["{period.stage}"] + numbers.map(n => "{n}"))
  }

  [heading(site, name)] + columns(rows)
}

fn cycle_chart(site: Junction, name: Name) -> List<Text> {
  [heading(site, name)] + chart_text.lines(chart.of_cycle(site.geometry, site.plan(name)))
}

fn signal_table(site: Junction, name: Name) -> List<Text> {
  all = signals.of_plan(site.geometry, site.plan(name))
  var rows: List<List<Text>> = [["signal", "demand", "green", "load", "seconds"]]
  for signal in all {
    load = signal.load.map(percent => "{percent}%") else "-"
    seconds = signal.spans.map(span => "{span.start}-{span.end}").join(",")
    rows.push(["{signal.movement}", "{signal.demand}", "{signal.green}", load, seconds])
  }

  var lines = [heading(site, name)] + columns(rows)
  overloaded = all.filter(signal => signal.is_loaded_above(100)).map(signal => signal.movement)
  if not overloaded.is_empty() { lines.push("overloaded: {overloaded.join(" ")}") }
  lines
}

fn transition_chart(site: Junction, from: Name, to: Name) -> List<Text> {
  // Each plan is tried by itself first, so that a refusal can say which is at fault.
  clearances = clearance.derive(site.geometry)
  for name in [from, to] {
    entered = site.plan(name)
    _ = timing.build(entered, site.geometry, clearances) catch reason {
      fail Refusal.in_plan(name, reason)
    }
  }

  transition = chart.of_transition(site.geometry, site.plan(from), site.plan(to))
  switch = "{from} runs its last cycle from second 0, and {to} starts at second {transition.switch}"
  headings = [from, to].map(name => heading(site, name))
  headings + [switch] + chart_text.lines(transition.chart)
}

fn plan_headings(site: Junction) -> List<Text> {
  site.plans.keys().map(name => heading(site, name))
}

fn heading(site: Junction, name: Name) -> Text {
  revision = site.revision(name)
  status = if site.is_approved(name) { "approved" } else { "not approved" }
  "plan {name}: cycle {revision.plan.cycle} s, revision {revision.number}, {status}"
}

fn columns(rows: [List<Text>]) -> List<Text> {
  unicode.format_table(rows, []).lines().map(line => copy line)
}
