import ./bench { Bench, ring_geometry }
import ./clearance

test "show prints the commands that would enter the geometry again" {
  var ring = Bench(ring_geometry)
  expect ring.send("show") == ring_geometry.lines()[2..].join("\n")
}

test "a path that's entered again keeps its crossings, and one that's removed loses them" {
  var ring = Bench(ring_geometry)
  ring.enter("path tram tram 20 30 42.5\nunpath main")
  expect ring.send("show") == """
    path side vehicle 36 40 6
    path tram tram 20 30 42.5
    path walk pedestrian 4.32 5.4 12
    cross tram 20 side 16
    cross tram 4 walk 7.5
    """
}

test "two paths can cross twice, a point is only kept once, and uncross removes them all" {
  var ring = Bench(ring_geometry)
  ring.enter("cross main 18 side 12\ncross side 12 main 18\ncross side 20 main 25")
  expect ring.send("show").count("cross") == 5
  ring.enter("uncross side main")
  expect ring.send("show").count("cross") == 3
}

test "an edit that makes no sense is refused, and changes nothing" {
  bad_speed = "invalid: expected a speed from 1 to 200 km/h, with at most two decimals"
  bad_length = "invalid: expected a length from 0 to 1000 m, with at most two decimals"
  off_path = "off-path: a crossing point would lie beyond the far kerb of walk"
  var ring = Bench(ring_geometry)
  shown = ring.send("show")

  for speed in ["0", "-5", "200.01", "36.005", "4,32", "nan", "1e999", "3e1"] {
    expect ring.send("path bus vehicle {speed} 50 12") == bad_speed
  }

  for length in ["-0.01", "1000.01", "18.001", "1.000", "1e2"] {
    expect ring.send("cross main {length} side 1") == bad_length
  }

  expect ring.send("path bus boat 36 50 12") == "invalid: expected vehicle, tram or pedestrian"
  expect ring.send("path bus vehicle 50 36 12")
    == "invalid: expected a clearing speed no higher than the entering speed"
  expect ring.send("cross main 1 main 2") == "invalid: expected two different movements"
  expect ring.send("cross main 1 bus 2") == "missing: there is no movement bus"
  expect ring.send("unpath bus") == "missing: there is no movement bus"
  expect ring.send("cross side 1 walk 12.01") == off_path
  expect ring.send("path walk pedestrian 4 5 7") == off_path
  expect ring.send("uncross main tram") == "missing: main and tram don't cross"
  expect ring.send("uncross main main") == "missing: main and main don't cross"
  expect ring.send("show") == shown
}

test "a full junction takes no more paths or crossings, but can still be corrected" {
  var full = Bench("create J\ngeometry J")
  for i in 0..64 { full.enter("path m{i} vehicle 36 50 6") }
  for i in 0..2_048 { full.enter("cross m0 {i / 100} m1 {i % 100}") }

  expect full.send("path extra tram 20 30 35") == "too-many: the limit is 64 movements"
  expect full.send("cross m2 1 m3 1") == "too-many: the limit is 2048 crossings"
  full.enter("path m0 tram 20 30 35\nuncross m0 m1")
}

// ## Agreed times

fn agreed_lines(edit bench: Bench) -> List<Text> {
  bench.send("show").lines().filter(line => line.starts_with("agree")).map(line => copy line)
}

const three_agreed = "agree tram side 12\nagree side tram 13\nagree main side 7"

test "show ends with the agreed times as they were entered, and a replaced one keeps its place" {
  var ring = Bench("{ring_geometry}\n{three_agreed}")
  ring.enter("agree tram side 11\npath tram tram 26 30 35\ncross tram 10 side 20")
  expect ring.send("show").lines().last_items(4)
    == ["cross tram 10 side 20", "agree tram side 11", "agree side tram 13", "agree main side 7"]
}

test "uncross removes a pair's agreed times, and unpath all of a movement's" {
  var ring = Bench("{ring_geometry}\n{three_agreed}\nagree walk main 20\nagree main walk 5")
  ring.enter(each("uncross side tram", "uncross tram side") + "\ncross tram 20 side 16")
  expect agreed_lines(edit ring) == ["agree main side 7", "agree walk main 20", "agree main walk 5"]
  ring.enter("agree side main 9\nunpath side")
  expect agreed_lines(edit ring) == ["agree walk main 20", "agree main walk 5"]
}

test "a time can only be agreed in whole seconds from 1 to 99, and for paths that cross" {
  var ring = Bench("{ring_geometry}\nagree tram side 1\nagree side tram 99")
  shown = ring.send("show")
  for seconds in ["0", "100", "12.5", "12.0", "-1", "+12", "12*", "99999999999999999999"] {
    expect ring.send("agree tram side {seconds}")
      == "invalid: expected a whole number of seconds from 1 to 99"
  }

  expect ring.send("agree main tram 12") == "missing: main and tram don't cross"
  expect ring.send("agree main main 12") == "missing: main and main don't cross"
  expect ring.send("agree bus side 12") == "missing: there is no movement bus"
  expect ring.send("agree side bus 12") == "missing: there is no movement bus"
  expect ring.send("agree tram side") == "usage: agree ENDING STARTING SECONDS"
  expect ring.send("show") == shown

  ring.enter("plan Ring day")
  expect ring.send("agree tram side 12") == "mode: enter geometry mode first"
}

test "unagree takes back one direction's time, and the others keep their order" {
  var ring = Bench("{ring_geometry}\n{three_agreed}\nunagree tram side")
  expect agreed_lines(edit ring) == ["agree side tram 13", "agree main side 7"]
  for (ending, starting) in [
    ("tram", "side"),
    ("side", "main"),
    ("main", "tram"),
    ("bus", "side"),
  ] {
    expect ring.send("unagree {ending} {starting}")
      == "missing: there is no agreed time from {ending} to {starting}"
  }

  expect ring.send("unagree side tram 13") == "usage: unagree ENDING STARTING"
  ring.enter("agree tram side 12")
  expect agreed_lines(edit ring)
    == ["agree side tram 13", "agree main side 7", "agree tram side 12"]
}

type Id = Int where 0 <= it <= 2
type Way = Int where 0 <= it <= 200

type Step =
  | path(Id, length: Way)
  | unpath(Id)
  | cross(Id, Id, along: Way)
  | uncross(Id, Id)
  | agree(Id, Id, seconds: AgreedTime)
  | unagree(Id, Id)

fn Step.line(self) -> Text {
  match self {
    :path(a, length) => "path m{a} vehicle 20 50 {length}"
    :unpath(a) => "unpath m{a}"
    :cross(a, b, along) => "cross m{a} {along} m{b} 10"
    :uncross(a, b) => "uncross m{a} m{b}"
    :agree(a, b, seconds) => "agree m{a} m{b} {seconds}"
    :unagree(a, b) => "unagree m{a} m{b}"
  }
}

// Three movements that all cross, with an agreed time in every direction.
fn triangle() -> Bench {
  var bench = Bench("create J\ngeometry J")
  for a in 0..3 { bench.enter("path m{a} vehicle 20 50 6") }
  for a in 0..3 {
    b = (a + 1) % 3
    bench.enter("cross m{a} 10 m{b} 10\nagree m{a} m{b} 12\nagree m{b} m{a} 30")
  }

  bench
}

test "after any edits, what show prints gives a new junction the same clearances" (
  steps: [Step; 12],
) {
  var bench = triangle()
  for step in steps {
    _ = bench.send(step.line())  // It may be refused.
    shown = bench.send("show")
    var pasted = Bench("create Copy\ngeometry Copy")
    pasted.enter(shown)
    expect pasted.send("clearances") == bench.send("clearances")
    expect pasted.send("show") == shown
  }
}

// ## What an edit removes

// The line of `show` that an edit replaces or takes back by name begins like this.
fn Step.own_line(self) -> Text? {
  match self {
    :path(a, _) => "path m{a} "
    :agree(a, b, _) | :unagree(a, b) => "agree m{a} m{b} "
    :unpath(_) | :cross(_, _, _) | :uncross(_, _) => none
  }
}

test "no edit loses a line of show without printing it, and pasting those back restores it all" (
  steps: [Step; 12],
) {
  var bench = triangle()
  for step in steps {
    before = bench.state.junction("J").geometry
    shown = bench.send("show")
    reply = bench.send(step.line())
    if reply.contains(":") {  // It was refused.
      expect bench.send("show") == shown
      continue
    }

    left = bench.send("show")
    lost = shown.lines().filter(line => {
      not left.lines().has(line) and not (step.own_line() is some(own) and line.starts_with(own))
    })

    expect reply == lost.map(line => "{line} # removed").join("\n")
    if lost.is_empty() { continue }

    var mended = copy bench
    mended.enter(reply)
    expect mended.send("show").lines().sorted() == shown.lines().sorted()
    expect clearance.derive(mended.state.junction("J").geometry) == clearance.derive(before)
  }
}
