// Enters generated junctions as an engineer would, and judges the printed charts by following the
// traffic. On purpose, this shares no code with the program's own calculations.
import ./bench { Bench }

const movement_count = 5

type Id = Int where 0 <= it < movement_count
type Traffic = vehicle | tram | pedestrian
type Pace = Int where 5 <= it <= 40
type Distance = Int where 0 <= it <= 30
type Slack = Int where 0 <= it <= 20

data Stream { traffic: Traffic, slow: Pace, faster_by: Distance, length: Distance }
data Meeting { a: Id, along_a: Distance, b: Id, along_b: Distance }
data Site { streams: [Stream; movement_count], meetings: List<Meeting> }
data Wish { stages: [[Id; 3]; 4], slack: Slack }

// Turns generated points into ones that can exist: on two different paths, and between the kerbs.
fn Site.new(streams: [Stream; movement_count], generated: [Meeting]) -> Site {
  meetings = generated.filter(it => it.a != it.b).map(it => Meeting {
    ..it,
    along_a: streams[it.a].on_path(it.along_a),
    along_b: streams[it.b].on_path(it.along_b),
  })

  Site { streams, meetings }
}

fn Stream.on_path(self, distance: Distance) -> Distance {
  if @traffic is :pedestrian { min(distance, @length) } else { distance }
}

fn Site.console(self) -> Bench {
  var console = Bench("create J\ngeometry J")
  for id, it in @streams {
    console.enter("path m{id} {it.traffic.name} {it.slow} {it.slow + it.faster_by} {it.length}")
  }

  for it in @meetings {
    console.enter("cross m{it.a} {it.along_a} m{it.b} {it.along_b}")
  }

  console
}

// Enters as much of each wished-for stage as can be green together, and a stage for each movement
// that's left out. The cycle is close to the shortest, where a mistake is likeliest to show.
fn Site.enter_plan(self, edit console: Bench, name: Str, wish: Wish) {
  var stages = List<List<Id>>()
  for wanted in wish.stages {
    var stage = List<Id>()
    for id in wanted {
      crosses =
        @meetings.any(it => (it.a == id and stage.has(it.b)) or (it.b == id and stage.has(it.a)))
      if not crosses { stage.push_unique(id) }
    }

    stages.push(stage)
  }

  for id in 0..movement_count {
    if not stages.any(stage => stage.has(id)) { stages.push([id]) }
  }

  console.enter("plan J {name}\ncycle 1")
  for i, stage in stages {
    console.enter("stage s{i} {stage.map(id => "m{id}={id * 100}").join(" ")}")
  }

  shortest = console.send("timing").words().filter_map(word => word.to_int())[0]
  console.enter("cycle {shortest + wish.slack}")
}

// Returns each movement's lights, with the lines of a long chart joined up.
fn read_chart(printed: Str) -> List<Text> {
  List.filled_by(movement_count, id => {
    printed.lines().filter_map(line => line.strip_prefix("m{id} ")?.trim()).join("")
  })
}

fn shows_green(light: u8) -> Bool { light is '#' | '*' }

// The last to leave is past the point before the first of the others can get there.
fn Site.expect_no_collision(self, rows: [Text], at: Meeting) {
  leaving = @streams[at.a]
  coming = @streams[at.b]
  way_out = leaving.length + if leaving.traffic is :pedestrian { 0 } else { at.along_a }
  way_in = if coming.traffic is :pedestrian {
    min(at.along_b, coming.length - at.along_b)
  } else {
    at.along_b
  }

  var occupied_until = 0.0
  for second, light in rows[at.a].bytes {
    may_leave = shows_green(light) or light == '/'
    if may_leave {
      occupied_until = F64(second + 1) + 3.6 * F64(way_out) / F64(leaving.slow)
    }

    if shows_green(rows[at.b][second]) {
      arrival = F64(second) + 3.6 * F64(way_in) / F64(coming.slow + coming.faster_by)
      expect not may_leave
      expect arrival + 1e-9 >= occupied_until  // The margin is for the floats' own rounding.
    }
  }
}

table allowed_steps(traffic: Traffic) -> Str {
  :vehicle    => ".+ +# #* */ /."
  :tram       => ".# #/ /."
  :pedestrian => ".# #* *."
}

fn Site.expect_safe(self, rows: [Text]) {
  for it in @meetings {
    @expect_no_collision(rows, it)
    @expect_no_collision(rows, Meeting {
      a: it.b,
      along_a: it.along_b,
      b: it.a,
      along_b: it.along_a,
    })
  }

  for id, row in rows {
    expect row.contains("####")
    for second in 1..row.size {
      if row[second - 1] == row[second] { continue }
      expect allowed_steps(@streams[id].traffic).contains(row[second - 1..second + 1])
    }
  }
}

test "nobody collides and no light is skipped, through a day, an evening and the next day" (
  streams: [Stream; movement_count],
  meetings: [Meeting; 7],
  day: Wish,
  evening: Wish,
) {
  site = Site(streams, meetings)
  var console = site.console()
  site.enter_plan(edit console, "day", day)
  by_day = read_chart(console.send("chart"))
  site.enter_plan(edit console, "evening", evening)
  by_night = read_chart(console.send("chart"))
  dusk = read_chart(console.send("transition day evening"))
  dawn = read_chart(console.send("transition evening day"))

  charts = [by_day, by_day, dusk, by_night, by_night, dawn, by_day, dusk, dawn]
  site.expect_safe(List.filled_by(movement_count, id => charts.map(rows => rows[id]).join("")))
}
