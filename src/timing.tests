import ./bench { Bench, y_geometry, y_plan }

test "changeovers take their longest clearance time, and demand divides the rest" {
  var ring = bench.ring()
  expect ring.send("timing") == """
    plan day: cycle 60 s, revision 11, not approved
    stage  demand  start  green  changeover
    A      900     0      30     10
    B      300     40     10     10
    """
}

test "a clearance time that outlasts a stage is kept, even across the end of the cycle" {
  // The tram needs 3 + 110/5 = 25 s before the car, and the car 3 s before the tram.
  var slow = Bench("""
    create J
    geometry J
    path tram tram 18 18 40
    path car vehicle 36 36 6
    path walk pedestrian 4 5 10
    cross tram 70 car 0
    plan J p
    cycle 44
    stage W walk
    stage C car
    stage T tram
    """)
  expect slow.send("timing").lines()[2..].join("\n") == """
    W      0       0      8      0
    C      0       8      8      3
    T      0       19     8      17
    """
}

test "a cycle that's one second too short is refused" {
  var ring = bench.ring()
  ring.enter("cycle 35")
  expect ring.send("timing") == "cycle-too-short: these stages need a cycle of at least 36 s"
  ring.enter("cycle 36")
  expect ring.send("timing").ends_with("B      300     18     8      10")
}

// walk needs 20 s before the tram, and the tram 19 s before the car. Both outlast a stage, and both
// run through the changeover from walk to car.
const overlapping_clearances = """
  create J
  geometry J
  path walk pedestrian 4.32 5.4 24
  path car vehicle 36 50 6
  path tram tram 18 30 35
  cross walk 12 tram 4
  cross tram 45 car 10
  plan J p
  """

test "the shortest cycle is the same, whichever stage it begins with" {
  (stages, changeovers) =
    each(("walk car tram", "8 4 3"), ("car tram walk", "3 3 9"), ("tram walk car", "3 8 4"))
  var bench = Bench("{overlapping_clearances}\ncycle 38")
  for name in stages.words() { bench.enter("stage {name} {name}") }
  expect bench.send("timing") == "cycle-too-short: these stages need a cycle of at least 39 s"

  bench.enter("cycle 39")
  printed = bench.send("timing")
  expect printed.lines()[2..].filter_map(line => line.words().last()).join(" ") == changeovers
}

// Other changeovers here would change the lights of such plans, and so withdraw their approval.
test "in a cycle that has room, padded changeovers hold no stage back" {
  var bench = Bench("{overlapping_clearances}\ncycle 90")
  bench.enter("stage W walk\nstage C car=600\nstage T tram=12")
  expect bench.send("timing").lines()[2..].join("\n") == """
    W      0       0      8      0
    C      600     8      51     12
    T      12      71     8      11
    """
}

test "an agreed time that the greens already keep takes nothing from them" {
  var bench = Bench("{y_geometry}\n{y_plan("p", 60)}")
  expect bench.table_rows("signals")
    == ["a 300 12 84% 0-12", "b 600 23 87% 17-40", "c 300 11 91% 45-56"]
  expect bench.send("suggest 100") == "cycle 54"
}

test "changeovers are longer only where plain ones would cut a clearance time short" {
  (cycle, greens) = each((54, "0-10 15-35 40-50"), (53, "0-8 13-24 41-49"))
  var bench = Bench("{y_geometry}\n{y_plan("p", cycle)}")
  expect bench.table_rows("signals")[..3].filter_map(row => row.words().last()).join(" ") == greens

  bench.enter("cycle 49")
  expect bench.send("timing") == "cycle-too-short: these stages need a cycle of at least 50 s"
}

test "the end of a cycle doesn't wait for a clearance time that the next green outlasts" {
  var bench = Bench("""
    create Z
    geometry Z
    path car vehicle 36 50 6
    path tram tram 25 30 35
    path walk pedestrian 4.32 5.4 20
    cross tram 4 walk 7.5
    plan Z p
    cycle 70
    stage A car=900
    stage B tram=12
    stage C walk
    """)
  expect bench.table_rows("timing") == ["A 900 0 50 0", "B 12 50 8 4", "C 0 62 8 0"]
  expect bench.send("transition p p").lines()[2].ends_with("p starts at second 70")
  expect bench.send("suggest 100") == "cycle 40"
}

test "a plan that no longer fits the geometry has no timing" {
  (change, reason) = each(
    ("cross main 9 tram 9", "conflict: main and tram cross, but are both in stage A"),
    ("path bus vehicle 30 50 12", "incomplete: bus is in no stage"),
    ("unpath tram", "missing: there is no movement tram"),
    (
      "path walk pedestrian 3.6 5 40",
      "cycle-too-short: these stages need a cycle of at least 66 s",
    ),
  )
  var ring = bench.ring()
  ring.enter("geometry Ring\n{change}\nplan Ring day")
  expect ring.send("timing") == reason
}

test "a plan that stretches a movement that's gone has no timing until it's mended" {
  var ring = bench.ring()
  ring.enter("stretch main walk\ngeometry Ring\nunpath walk\nplan Ring day\nstage B side=300")
  expect ring.send("show").ends_with("stretch main walk")
  for query in ["timing", "chart", "transition day day", "approve 18"] {
    expect ring.send(query).starts_with("missing: there is no movement walk")
  }

  ring.enter(each("stretch main", "unstretch") + "\napprove 19")
}

test "a plan with no stages has no timing" {
  var empty = Bench("create J\nplan J p\ncycle 60")
  expect empty.send("timing") == "incomplete: the plan has no stages"
}
