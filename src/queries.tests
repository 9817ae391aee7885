// Enters generated junctions as an engineer would, and judges the printed tables and charts by
// following the traffic. On purpose, this shares no code with the program's own calculations.
import ./bench { Bench }

const movement_count = 5

type Id = Int where 0 <= it < movement_count
type Traffic = vehicle | tram | pedestrian
type Whole = Int where 0 <= it <= 35
type Fraction = Int where 0 <= it <= 99
type Demand = Int where 0 <= it <= 100_000
type Slack = Int where 0 <= it <= 20
type Agreed = Int where 1 <= it <= 70  // With more, a generated plan might not fit in 600 s.

// A number with two decimals. Its parts are generated separately, so that it's often a whole one.
data Measure { whole: Whole, fraction: Fraction }

data Stream { traffic: Traffic, pace: Measure, faster_by: Measure, length: Measure }
data Meeting { a: Id, along_a: Measure, b: Id, along_b: Measure }
data Deal { ending: Id, starting: Id, seconds: Agreed }  // With the road authority.
type Deals = List<Deal> where it.size <= 12
data Site { streams: [Stream; movement_count], meetings: List<Meeting>, deals: List<Deal> }
type Choice = [Bool; movement_count]  // Which of the signals a plan stretches.
data Wish { stages: [[Id; 3]; 4], demands: [Demand; movement_count], slack: Slack }

fn Measure.hundredths(self) -> Int { 100 * @whole + @fraction }
fn Measure.text(self) -> Text { typed(@hundredths()) }
fn typed(hundredths: Int) -> Text { "{hundredths / 100}.{(hundredths % 100).zero_pad(2)}" }

// Speeds are in hundredths of a km/h, and ways are in centimetres.
fn Stream.slow(self) -> Int { 500 + @pace.hundredths() }
fn Stream.fast(self) -> Int { @slow() + @faster_by.hundredths() }

fn Stream.way_out(self, point: Measure) -> Int {
  @length.hundredths() + if @traffic is :pedestrian { 0 } else { point.hundredths() }
}

fn Stream.way_in(self, point: Measure) -> Int {
  way = point.hundredths()
  if @traffic is :pedestrian { min(way, @length.hundredths() - way) } else { way }
}

table amber(traffic: Traffic, fast: Int) -> Int {
  :vehicle    | 0..=5_000     => 3
  :vehicle    | 5_001..=6_000 => 4
  :vehicle    | _             => 5
  :tram       | 0..=3_000     => 3
  :tram       | 3_001..=5_000 => 5
  :tram       | _             => 7
  :pedestrian | _             => 0
}

// Returns each point twice, since either of its movements may go first.
fn Site.both_ways(self) -> List<Meeting> {
  @meetings
    + @meetings.map(it => Meeting { a: it.b, along_a: it.along_b, b: it.a, along_b: it.along_a })
}

// Turns generated points into ones that can exist: on two different paths, and between the kerbs.
// Only the deals about paths that cross are kept.
fn Site.new(streams: [Stream; movement_count], generated: [Meeting], offered: [Deal]) -> Site {
  meetings = generated.filter(it => it.a != it.b).map(it => Meeting {
    ..it,
    along_a: streams[it.a].on_path(it.along_a),
    along_b: streams[it.b].on_path(it.along_b),
  })

  deals = offered.filter(deal => meetings.any(it => {
    (it.a, it.b) == (deal.ending, deal.starting) or (it.b, it.a) == (deal.ending, deal.starting)
  }))

  Site { streams, meetings, deals }
}

// A later deal replaces an earlier one.
fn Site.agreed(self, ending: Int, starting: Int) -> Int? {
  @deals
    .last_where(it => it.ending == ending and it.starting == starting)
    .map(it => Int(it.seconds))
}

fn Stream.on_path(self, distance: Measure) -> Measure {
  if @traffic is :pedestrian and distance.hundredths() > @length.hundredths() {
    @length
  } else {
    distance
  }
}

fn Site.on_bench(self) -> Bench {
  var bench = Bench("create J\ngeometry J")
  for id, it in @streams {
    bench.enter(
      "path m{id} {it.traffic.name} {typed(it.slow())} {typed(it.fast())} {it.length.text()}"
    )
  }

  for it in @meetings {
    bench.enter("cross m{it.a} {it.along_a.text()} m{it.b} {it.along_b.text()}")
  }

  for it in @deals {
    bench.enter("agree m{it.ending} m{it.starting} {it.seconds}")
  }

  bench
}

// Returns as much of each wished-for stage as can be green together, and a stage for each movement
// that's left out.
fn Site.stages(self, wish: Wish) -> List<List<Id>> {
  var stages = List<List<Id>>()
  for wanted in wish.stages {
    var stage = List<Id>()
    for id in wanted {
      crosses =
        @meetings.any(it => (it.a == id and stage.has(it.b)) or (it.b == id and stage.has(it.a)))
      if not crosses { stage.push_unique(id) }
    }

    stages.push(stage)
  }

  for id in 0..movement_count {
    if not stages.any(stage => stage.has(id)) { stages.push([id]) }
  }

  stages
}

// The cycle is close to the shortest, where a mistake is likeliest to show. Returns its length.
fn Site.enter_plan(self, edit bench: Bench, name: Str, wish: Wish) -> Int {
  bench.enter("plan J {name}\ncycle 1")
  for i, stage in @stages(wish) {
    bench.enter("stage s{i} {stage.map(id => "m{id}={wish.demands[id]}").join(" ")}")
  }

  shortest = bench.send("timing").words().filter_map(word => word.to_int())[0]
  bench.enter("cycle {shortest + wish.slack}")
  shortest + wish.slack
}

const no_stretching: Choice = [false; movement_count]

fn enter_choice(edit bench: Bench, choice: Choice) {
  named = List.filled_by(movement_count, id => if choice[id] { " m{id}" } else { "" }).join("")
  bench.enter(if named.is_empty() { "unstretch" } else { "stretch{named}" })
}

// ## Charts

// Returns each movement's lights, with the lines of a long chart joined up.
fn read_chart(printed: Str) -> List<Text> {
  List.filled_by(movement_count, id => {
    printed.lines().filter_map(line => line.strip_prefix("m{id} ")?.trim()).join("")
  })
}

fn shows_green(light: u8) -> Bool { light is '#' | '*' }

// The last to leave is past the point before the first of the others can get there.
fn Site.expect_no_collision(self, rows: [Text], at: Meeting) {
  leaving = @streams[at.a]
  coming = @streams[at.b]
  way_out = leaving.way_out(at.along_a)
  way_in = coming.way_in(at.along_b)

  var occupied_until = 0.0
  for second, light in rows[at.a].bytes {
    may_leave = shows_green(light) or light == '/'
    if may_leave {
      occupied_until = F64(second + 1) + 3.6 * F64(way_out) / F64(leaving.slow())
    }

    if shows_green(rows[at.b][second]) {
      arrival = F64(second) + 3.6 * F64(way_in) / F64(coming.fast())
      expect not may_leave
      expect arrival + 1e-9 >= occupied_until  // The margin is for the floats' own rounding.
    }
  }
}

fn Site.expect_agreed_time(self, rows: [Text], at: Meeting) {
  agreed = @agreed(at.a, at.b) else return
  var free_from = 0
  for second, light in rows[at.a].bytes {
    if shows_green(light) { free_from = second + 1 + agreed }
    if shows_green(rows[at.b][second]) { expect second >= free_from }
  }
}

table allowed_steps(traffic: Traffic) -> Str {
  :vehicle    => ".+ +# #* */ /."
  :tram       => ".# #/ /."
  :pedestrian => ".# #* *."
}

fn Site.expect_safe(self, rows: [Text]) {
  for it in @both_ways() {
    @expect_no_collision(rows, it)
    @expect_agreed_time(rows, it)
  }

  for id, row in rows {
    expect row.contains("####")
    for second in 1..row.size {
      if row[second - 1] == row[second] { continue }
      expect allowed_steps(@streams[id].traffic).contains(row[second - 1..second + 1])
    }
  }
}

test "nobody collides and no light is skipped, through a day, an evening and the next day" (
  streams: [Stream; movement_count],
  meetings: [Meeting; 7],
  deals: Deals,
  day: Wish,
  evening: Wish,
  choices: (Choice, Choice),
) {
  site = Site(streams, meetings, deals)
  var bench = site.on_bench()
  for (day_choice, evening_choice) in [(no_stretching, no_stretching), choices] {
    _ = site.enter_plan(edit bench, "day", day)
    enter_choice(edit bench, day_choice)
    by_day = read_chart(bench.send("chart"))
    _ = site.enter_plan(edit bench, "evening", evening)
    enter_choice(edit bench, evening_choice)
    by_night = read_chart(bench.send("chart"))
    dusk = read_chart(bench.send("transition day evening"))
    dawn = read_chart(bench.send("transition evening day"))

    charts = [by_day, by_day, dusk, by_night, by_night, dawn, by_day, dusk, dawn]
    site.expect_safe(List.filled_by(movement_count, id => charts.map(rows => rows[id]).join("")))
  }
}

// ## The table of clearance times

// Returns the words of each line.
fn read_table(printed: Str) -> List<List<Text>> {
  printed.lines().map(line => line.words().map(word => copy word))
}

// Counts up from the amber time, until the last to leave is out before the first of the others is
// in. Times are multiplied by ten and by both speeds, which keeps them exact. A longer
// time that was agreed comes first.
fn Site.seconds_needed(self, at: Meeting) -> Int {
  leaving = @streams[at.a]
  coming = @streams[at.b]
  gone = 36 * leaving.way_out(at.along_a) * coming.fast()
  var arrival = 36 * coming.way_in(at.along_b) * leaving.slow()
  var seconds = amber(leaving.traffic, leaving.fast())
  while arrival < gone {
    arrival += 10 * leaving.slow() * coming.fast()
    seconds += 1
  }

  max(seconds, @agreed(at.a, at.b) else 0)
}

fn Site.clearance_time(self, ending: Int, starting: Int) -> Int? {
  @both_ways()
    .filter(it => it.a == ending and it.b == starting)
    .map(it => @seconds_needed(it))
    .max()
}

test "clearances has each pair's worst point or a longer agreed time, and names shorter ones" (
  streams: [Stream; movement_count],
  meetings: [Meeting; 12],
  deals: Deals,
) {
  site = Site(streams, meetings, deals)
  var bench = site.on_bench()
  rows = read_table(bench.send("clearances"))
  expect rows[0][3..] == List.filled_by(movement_count, id => "m{id}")
  for ending, row in rows[1..1 + movement_count] {
    cells = List.filled_by(movement_count, starting => {
      seconds = site.clearance_time(ending, starting) else return "-"
      if site.agreed(ending, starting) == seconds { "{seconds}*" } else { "{seconds}" }
    })

    expect row == ["m{ending}"] + cells
  }

  // Each agreed time that `show` prints either has its star, or is named below the table.
  unused = read_table(bench.send("show")).filter_map(words => {
    ["agree", ending, starting, seconds] = words else return none
    row = rows.first_where(it => it[0] == ending) else panic("each movement has a row")
    column = rows[0][2..].find(starting) else panic("each movement has a column")
    if row[column] == "{seconds}*" { return none }
    "not used: {words.join(" ")}, the geometry needs {row[column]} s"
  })

  expect bench.send("clearances").lines()[1 + movement_count..].join("\n") == unused.join("\n")
}

type AnySpeed = Int where 100 <= it <= 20_000
type Seconds = Int where 1 <= it <= 15

// Generated points seldom fall within a centimetre of a whole second, so this one is put there.
test "at any speed, the centimetre that passes a whole second adds one" (
  speed: AnySpeed,
  seconds: Seconds,
  way_in: Measure,
) {
  furthest = way_in.hundredths() + seconds * speed * 10 / 36
  for beyond in [0, 1] {
    var bench = Bench("create J\ngeometry J")
    for name in ["a", "b"] {
      bench.enter("path {name} tram {typed(speed)} {typed(speed)} 0.25")
    }

    bench.enter("cross a {typed(furthest - 25 + beyond)} b {way_in.text()}")
    expect read_table(bench.send("clearances"))[1][2] == "{amber(:tram, speed) + seconds + beyond}"
  }
}

// ## The table of timings

// A line of the table, with its stage's movements and the signals that its plan stretches.
data Phase {
  stage: Text,
  ids: List<Id>,
  choice: Choice,
  demand: Int,
  start: Int,
  green: Int,
  changeover: Int,
}

fn Site.read_timing(self, printed: Str, wish: Wish, choice: Choice = no_stretching) -> List<Phase> {
  rows = read_table(printed)
  stages = @stages(wish)
  expect rows[1] == ["stage", "demand", "start", "green", "changeover"]
  expect rows.size == 2 + stages.size
  List.filled_by(stages.size, i => {
    row = rows[2 + i]
    [demand, start, green, changeover] =
      row[1..].filter_map(word => word.to_int()) else panic("a stage has four numbers")
    Phase { stage: row[0], ids: stages[i], choice, demand, start, green, changeover }
  })
}

// Whether a controller that's given these greens and changeovers keeps every clearance time, all
// the way round the cycle.
fn Site.allows(self, phases: [Phase]) -> Bool {
  for at in @both_ways() {
    needed = @seconds_needed(at)
    var now = 0, clear_at = 0
    for phase in phases + phases {
      if phase.ids.has(at.b) and now < clear_at { return false }
      if phase.ids.has(at.a) { clear_at = now + phase.green + needed }
      now += phase.green + phase.changeover
    }
  }

  phases.all(phase => phase.changeover >= 0)
}

test "the timing table fills the cycle, keeps each clearance time and shares green by demand" (
  streams: [Stream; movement_count],
  meetings: [Meeting; 7],
  deals: Deals,
  wish: Wish,
  is_long: Bool,
) {
  site = Site(streams, meetings, deals)
  var bench = site.on_bench()
  short_cycle = site.enter_plan(edit bench, "day", wish)
  cycle = if is_long { 600 - wish.slack } else { short_cycle }
  bench.enter("cycle {cycle}")
  phases = site.read_timing(bench.send("timing"), wish)
  expect site.allows(phases)
  expect phases.sum(it => it.green + it.changeover) == cycle

  for i, phase in phases {
    expect phase.stage == "s{i}"
    expect phase.demand == phase.ids.map(id => wish.demands[id]).max()
    expect phase.start == phases[..i].sum(it => it.green + it.changeover)
    expect phase.green >= 8

    // Between the shortest greens, no changeover has a second to spare.
    var hurried = phases.map(it => Phase { ..it, green: 8 })
    hurried[i].changeover -= 1
    expect not site.allows(hurried)

    // No other stage has a better right to this one's last second, unless that's in its minimum.
    if phase.green == 8 { continue }
    for other in phases {
      expect phase.demand * (2 * other.green + 1) >= other.demand * (2 * phase.green - 1)
      if other.demand == phase.demand { expect phase.green <= other.green + 1 }
    }
  }
}

fn Site.longest_time(self, ending: Phase, starting: Phase) -> Int {
  ending.ids.flat_map(a => starting.ids.filter_map(b => @clearance_time(a, b))).max() else 0
}

// Returns the stages with greens of 8 s, and these changeovers.
fn hurry(phases: [Phase], changeovers: [Int]) -> List<Phase> {
  List.filled_by(phases.size, i => Phase { ..phases[i], green: 8, changeover: changeovers[i] })
}

fn Site.plain_changeovers(self, phases: [Phase]) -> List<Int> {
  List.filled_by(phases.size, i => @longest_time(phases[i], phases[(i + 1) % phases.size]))
}

// Between greens of 8 s, each stage is put off a second at a time until no other is in its way.
fn Site.padded_changeovers(self, phases: [Phase], cycle: Int) -> List<Int> {
  gaps = phases.map(ending => phases.map(starting => @longest_time(ending, starting)))
  var starts = List.filled(phases.size, 0), has_moved = true
  while replace(edit has_moved, false) {
    for i, row in gaps {
      for j, gap in row {
        while starts[j] + (if j > i { 0 } else { cycle }) < starts[i] + 8 + gap {
          starts[j] += 1
          has_moved = true
        }
      }
    }
  }

  var changeovers = List.filled_by(phases.size - 1, i => starts[i + 1] - starts[i] - 8) + [0]
  while not @allows(hurry(phases, changeovers)) { changeovers[phases.size - 1] += 1 }
  changeovers
}

// Fills the cycle with the best of all the seconds of green that the stages could ask for.
fn fill(phases: [Phase], changeovers: [Int], cycle: Int) -> List<Phase>? {
  var filled = hurry(phases, changeovers)
  spare = try Size.of(cycle - filled.sum(it => it.green + it.changeover))
  var bids = List<(F64, Int, Int)>()
  for i, phase in phases {
    for green in 8..8 + spare {
      bids.push((-F64(phase.demand) / F64(2 * green + 1), green, i))
    }
  }

  for (_, _, i) in bids.sorted_by(bid => bid).first_items(spare) { filled[i].green += 1 }
  for i in 1..filled.size {
    filled[i].start = filled[i - 1].start + filled[i - 1].green + filled[i - 1].changeover
  }

  filled
}

test "changeovers are plain wherever that's safe, and padded ones give no stage more green" (
  streams: [Stream; movement_count],
  meetings: [Meeting; 7],
  deals: Deals,
  wish: Wish,
  more: u8,
) {
  site = Site(streams, meetings, deals)
  var bench = site.on_bench()
  short_cycle = site.enter_plan(edit bench, "day", wish)
  for cycle in [short_cycle - wish.slack, short_cycle, min(short_cycle + more, 600)] {
    bench.enter("cycle {cycle}")
    phases = site.read_timing(bench.send("timing"), wish)
    padded = fill(phases, site.padded_changeovers(phases, cycle), cycle) else panic("it fits")
    if fill(phases, site.plain_changeovers(phases), cycle) is some(plain) and site.allows(plain) {
      expect phases == plain
    } else {
      expect phases == padded
    }

    for i, phase in phases { expect phase.green >= padded[i].green }
  }
}

// A signal's unbroken green, and how far its plans would let it grow if nothing crossed it.
data Go { id: Id, start: Int, end: Int, earliest: Int, latest: Int }

// Returns the greens of a controller that runs these stages in turn.
fn run_greens(phases: [Phase]) -> List<Go> {
  var found = List<Go>(), now = 0
  for i, phase in phases {
    end = now + phase.green
    for id in phase.ids {
      latest = if phase.choice[id] { end + phase.changeover } else { end }
      if i > 0 and phases[i - 1].ids.has(id) {
        edit held = found.last_where(it => it.id == id) else panic("it has just had green")
        held.end = end
        held.latest = latest
      } else {
        earliest = if i > 0 and phase.choice[id] { now - phases[i - 1].changeover } else { now }
        found.push(Go { id, start: now, end, earliest, latest })
      }
    }

    now = end + phase.changeover
  }

  found
}

// Grows each green a second at a time until it's in another's way: first the ends, then the starts.
fn Site.stretch(self, planned: [Go]) -> List<Go> {
  var ended = copy planned
  for edit go in ended {
    while go.end < go.latest and @has_room(Go { ..go, end: go.end + 1 }, planned) { go.end += 1 }
  }

  var started = copy ended
  for edit go in started {
    while go.start > go.earliest and @has_room(Go { ..go, start: go.start - 1 }, ended) {
      go.start -= 1
    }
  }

  started
}

fn Site.has_room(self, go: Go, others: [Go]) -> Bool {
  List.filled_by(movement_count, id => id).all(id => {
    after = @clearance_time(go.id, id) else return true
    before = @clearance_time(id, go.id) else panic("paths cross each other")
    others.all(it => it.id != id or go.end + after <= it.start or it.end + before <= go.start)
  })
}

// Returns a movement's lights as a controller would show them.
fn Site.run_lights(self, greens: [Go], length: Int, id: Id) -> Text {
  var lights = ""
  for go in greens.filter(it => it.id == id) {
    lights = lights.pad_end(go.start, '.').pad_end(go.end, '#')
  }

  lights = lights.pad_end(length, '.')
  Stream { traffic, .. } = @streams[id]
  seconds = amber(traffic, @streams[id].fast())
  if traffic is not :tram { lights = lights.replace("####.", "****.") }
  for green in ["#", "*"] {
    lights = lights.replace(green + ".".repeat(seconds), green + "/".repeat(seconds))
  }

  if traffic is :vehicle { lights.replace("..#", "++#") } else { lights }
}

// The chart has the stages in `shown`, as they look between the cycles before and after them.
fn Site.expect_chart(self, printed: Str, before: [Phase], shown: [Phase], after: [Phase]) {
  from = before.sum(it => it.green + it.changeover)
  to = from + shown.sum(it => it.green + it.changeover)
  phases = before + shown + after
  greens = @stretch(run_greens(phases))
  for id, row in read_chart(printed) {
    expect row == @run_lights(greens, phases.sum(it => it.green + it.changeover), id)[from..to]
  }

  marks = shown.map(it => "[{it.stage}".pad_end(it.green - 1, '-') + "]".pad_end(1 + it.changeover))
  lines = printed.lines().filter(line => line.starts_with("stage"))
  expect lines.map(line => copy line.pad_end(68)[8..]).join("").trim_end()
    == marks.join("").trim_end()
}

test "the charts show what a controller would, if it were given the timing tables and the lists" (
  streams: [Stream; movement_count],
  meetings: [Meeting; 7],
  deals: Deals,
  day: Wish,
  evening: Wish,
  choices: (Choice, Choice),
) {
  site = Site(streams, meetings, deals)
  var bench = site.on_bench()
  var unstretched = List<Text>()
  for (day_choice, evening_choice) in [(no_stretching, no_stretching), choices] {
    _ = site.enter_plan(edit bench, "day", day)
    enter_choice(edit bench, day_choice)
    by_day = site.read_timing(bench.send("timing"), day, day_choice)
    site.expect_chart(bench.send("chart"), by_day, by_day, by_day)

    _ = site.enter_plan(edit bench, "evening", evening)
    enter_choice(edit bench, evening_choice)
    by_night = site.read_timing(bench.send("timing"), evening, evening_choice)
    printed = bench.send("transition day evening")
    switch =
      read_table(printed)[2].last()?.to_int() else panic("a transition says when it switches")
    var dusk = copy by_day
    edit last = dusk[by_day.size - 1]
    last.changeover = switch - last.start - last.green
    site.expect_chart(printed, by_day, dusk + by_night, by_night)

    // The lists move no stage, nor the switch.
    stages = printed.lines().filter(line => line.starts_with("stage")).map(line => copy line)
    if unstretched.is_empty() { unstretched = stages } else { expect stages == unstretched }
  }
}

// ## The table of signals

// Demands that a junction can nearly carry, so that the loads fall on both sides of 100%.
fn Wish.with_light_traffic(self) -> Wish {
  var wish = copy self
  for edit demand in wish.demands { demand = demand % 400 }
  wish
}

// Returns each of a row's greens as START-END, by walking round the cycle from its start.
fn read_greens(row: Str) -> Text {
  cycle = row.size
  if row.bytes.all(light => shows_green(light)) { return "0-{cycle}" }
  var found = List<Text>()
  for start in 0..cycle {
    if not shows_green(row[start]) or shows_green(row[(start + cycle - 1) % cycle]) { continue }
    var last = start
    while shows_green(row[(last + 1) % cycle]) { last = (last + 1) % cycle }
    found.push("{start}-{last + 1}")
  }

  found.join(",")
}

test "the signals table has the chart's greens, and the least load that carries each demand" (
  streams: [Stream; movement_count],
  meetings: [Meeting; 7],
  deals: Deals,
  any_wish: Wish,
  choice: Choice,
) {
  site = Site(streams, meetings, deals)
  wish = any_wish.with_light_traffic()
  var bench = site.on_bench()
  cycle = site.enter_plan(edit bench, "day", wish)
  enter_choice(edit bench, choice)

  var expected = List<List<Text>>(), overloaded = List<Text>()
  for id, row in read_chart(bench.send("chart")) {
    demand = wish.demands[id] * site.stages(wish).count(stage => stage.has(id))
    green = row.bytes.count(light => shows_green(light))
    var percent = 0
    while percent * 18 * green < demand * cycle { percent += 1 }
    is_vehicle = streams[id].traffic is :vehicle
    if is_vehicle and percent > 100 { overloaded.push("m{id}") }
    load = if is_vehicle { "{percent}%" } else { "-" }
    expected.push(["m{id}", "{demand}", "{green}", load, read_greens(row)])
  }

  if not overloaded.is_empty() { expected.push(["overloaded:"] + overloaded) }
  expect read_table(bench.send("signals"))[2..] == expected
}

type Limit = Int where 1 <= it <= 100

// Whether `signals` has a table at this cycle, with no load above the limit.
fn carries(edit bench: Bench, cycle: Int, limit: Limit) -> Bool {
  bench.enter("cycle {cycle}")
  printed = bench.send("signals")
  loads = printed.words().filter_map(word => word.strip_suffix("%")?.to_int())
  not printed.starts_with("cycle-too-short") and loads.all(load => load <= limit)
}

test "suggest finds what an engineer would, by trying each cycle in turn" (
  streams: [Stream; movement_count],
  meetings: [Meeting; 7],
  deals: Deals,
  wish: Wish,
  choice: Choice,
  limit: Limit,
) {
  set_time_limit(120s)
  site = Site(streams, meetings, deals)
  var bench = site.on_bench()
  _ = site.enter_plan(edit bench, "day", wish.with_light_traffic())
  enter_choice(edit bench, choice)
  suggested = bench.send("suggest {limit}")
  for cycle in 1..=600 {
    if carries(edit bench, cycle, limit) {
      expect suggested == "cycle {cycle}"
      return
    }
  }

  expect suggested.starts_with("overloaded: ")
}
