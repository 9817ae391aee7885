// The commands that only read. Each returns the lines to print.
import unicode
import ./clearance
import ./geometry { Geometry, Hundredths }
import ./protocol { Query, Verb }
import ./state { State }

pub fn run(state: State, query: Query) -> List<Text> {
  match query {
    :help => columns(Verb.all.map(verb => ["{verb.modes}:", verb.usage]))
    :junctions => state.junctions.all().keys().map(name => "{name}")
    :geometry(junction) => geometry_commands(state.junction(junction).geometry)
    :clearances(junction) => clearance_table(state.junction(junction).geometry)
  }
}

// Prints a geometry as the commands that would enter it again.
fn geometry_commands(layout: Geometry) -> List<Text> {
  paths = layout.movements.map((name, movement) => {
    speeds = "{number(movement.clearing_speed)} {number(movement.entering_speed)}"
    "path {name} {movement.kind.name} {speeds} {number(movement.length)}"
  })

  crossings = layout.crossings.map(crossing => {
    points = [crossing.first, crossing.second].map(at => "{at.movement} {number(at.distance)}")
    "cross {points.join(" ")}"
  })

  paths + crossings
}

fn number(value: Hundredths) -> Text { value.text().without_trailing_zeros() }

fn clearance_table(layout: Geometry) -> List<Text> {
  clearances = clearance.derive(layout)
  movements = layout.movements.keys()
  var rows: List<List<Text>> = [["ends \\ starts"] + movements.map(name => "{name}")]
  for ending in movements {
    cells = movements.map(starting => clearances.get((ending, starting)).map(n => "{n}") else "-")
    rows.push(["{ending}"] + cells)
  }

  columns(rows)
}

fn columns(rows: [List<Text>]) -> List<Text> {
  unicode.format_table(rows, []).lines().map(line => copy line)
}
