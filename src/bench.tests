// Helpers for tests: sample junctions, and a way to run commands with no server or disk.
import ./changes
import ./output { squeeze, without_removals }
import ./protocol { Mode, Verb }
import ./queries
import ./state { State }

// ## Sample junctions

pub const ring_geometry = """
  create Ring
  geometry Ring
  path main vehicle 36 50 6
  path side vehicle 36 40 6
  path tram tram 25 30 35
  path walk pedestrian 4.32 5.4 12
  cross main 18 side 12
  cross tram 20 side 16
  cross main 4 walk 3
  cross tram 4 walk 7.5
  """

pub const day_plan = """
  plan Ring day
  cycle 60
  stage A main=900 tram=12
  stage B side=300 walk
  """

pub const evening_plan = """
  plan Ring evening
  cycle 50
  stage T tram=6
  stage M main=250
  stage W side=100 walk
  """

// The edits of README.md's example, which leave day at revision 11 and evening at revision 15.
pub const readme_example = "{ring_geometry}\n{day_plan}\n{evening_plan}"

// Another plan for the Ring, which begins with the movements that end the day plan.
pub const walk_first_plan = """
  plan Ring walk-first
  cycle 50
  stage W walk side=100
  stage T tram=6
  stage M main=250
  """

// Its changeovers are sized by c and w, which leaves a and b seconds to spare.
pub const roomy_junction = """
  create Roomy
  geometry Roomy
  path a vehicle 36 50 6
  path b vehicle 36 50 6
  path c vehicle 36 50 6
  path w pedestrian 4.32 5.4 18
  path v pedestrian 4.32 5.4 6
  cross a 18 b 12
  cross c 4 w 3
  plan Roomy day
  cycle 60
  stage A a=400 c=600
  stage B b=300 w v
  """

// Another plan for Roomy, in which most movements have two stages or more.
pub const twice_plan = """
  plan Roomy twice
  cycle 90
  stage A a=400 c=600 v
  stage B b=300 w v
  stage C a=200 v
  stage D b=100 c v
  stretch a c w
  """

// Three movements that all cross, with a time from a to c that can outlast b's stage.
pub const y_geometry = """
  create Y
  geometry Y
  path a vehicle 36 50 6
  path b vehicle 36 50 6
  path c vehicle 36 50 6
  cross a 18 b 12
  cross a 18 c 12
  cross b 18 c 12
  agree a c 30
  """

// Its changeovers are plain at a cycle of 54 s, and padded at 53 s.
pub fn y_plan(name: Str, cycle: Int) -> Text {
  "plan Y {name}\ncycle {cycle}\nstage A a=300\nstage B b=600\nstage C c=300"
}

// ## Running commands

// Parses each command, and runs it on a State in memory. It isn't the console, since it has none of
// a connection's rules from talk.stet:
// - It never halts.
// - It keeps its mode after `create`, and after a `geometry` or `plan` that's refused.
// - It enters a junction's mode even if there's no such junction.
// - Its replies have no indent, OK or ERR.
// So test those rules in scenes/, on the real server.
pub type Bench { pub state: State = State(), mode: Mode = :top }

pub fn Bench.new(script: Str) -> Bench {
  var bench = Bench {}
  bench.enter(script)
  bench
}

// Returns a Bench that has README.md's example, and is in plan mode on its day plan.
pub fn ring() -> Bench { Bench("{readme_example}\nplan Ring day") }

// Runs each line of a script, and expects it to be accepted.
pub fn Bench.enter(edit self, script: Str) {
  for line in script.lines() {
    expect (line, without_removals(line, @send(line))[..]) == (line, "")
  }
}

// Returns what the command prints, or the reason that it's refused.
pub fn Bench.send(edit self, line: Str) -> Text {
  @run(line) catch reason { reason.message() }
}

// Returns the lines that a query prints, with single spaces.
pub fn Bench.rows(edit self, query: Str) -> List<Text> {
  @send(query).lines().map(line => squeeze(line))
}

// The same, for a plan's table, without its two lines of headings.
pub fn Bench.table_rows(edit self, query: Str) -> List<Text> { @rows(query)[2..] }

fn Bench.run(edit self, line: Str) -> Text {
  words = protocol.command_words(line)
  verb = Verb.from_name(words[0]) else panic("not a command")
  match protocol.parse(@mode, verb, words[1..]) {
    :quit | :resume => {}
    :enter(mode) => @mode = mode
    :query(query) => return queries.run(@state, query).join("\n")
    :change(change) => return changes.apply(edit @state, change).join("\n")
  }

  ""
}
