import ./bench { Bench }

test "a load of exactly 100% isn't an overload, and only vehicles have a load" {
  var ring = bench.ring()
  ring.enter("approve 11")
  expect ring.send("signals") == """
    plan day: cycle 60 s, revision 11, approved
    signal  demand  green  load  seconds
    main    900     30     100%  0-30
    side    300     10     100%  40-50
    tram    12      30     -     0-30
    walk    0       10     -     40-50
    """

  ring.enter("stage A main=901 tram=900\nstage B side=300 walk=300")
  expect ring.table_rows("signals")[0] == "main 901 30 101% 0-30"
  expect ring.table_rows("signals").last() == "overloaded: main"
}

test "stretched greens lower the loads" {
  var ring = bench.ring()
  ring.enter("stretch main side walk")
  expect ring.table_rows("signals")
    == ["main 900 35 86% 0-35", "side 300 16 63% 40-56", "tram 12 30 - 0-30", "walk 0 12 - 38-50"]

  var evening = Bench("{bench.readme_example}\nstretch side")
  expect evening.table_rows("signals")[1] == "side 100 15 19% 32-47"
}

test "overloaded signals are named, and their plan can still be approved" {
  var ring = bench.ring()
  ring.enter("cycle 50")
  expect ring.table_rows("signals")[..2] == ["main 900 22 114% 0-22", "side 300 8 105% 32-40"]
  expect ring.table_rows("signals")[4..] == ["overloaded: main side"]
  ring.enter("approve 16")
}

test "a green may start in the cycle before, but another's later end comes first" {
  var roomy = Bench("{bench.roomy_junction}\nstretch a")
  expect roomy.table_rows("signals")[..2] == ["a 400 38 36% 49-27", "b 300 13 77% 32-45"]
  roomy.enter("stretch a b")
  expect roomy.table_rows("signals")[..2] == ["a 400 27 50% 0-27", "b 300 24 42% 32-56"]
}

test "a signal's demands are added up, and each of its greens is listed" {
  var roomy = Bench("{bench.roomy_junction}\n{bench.twice_plan}")
  expect roomy.table_rows("signals") == [
    "a 600 47 64% 0-35,61-73",
    "b 400 25 80% 40-57,78-86",
    "c 600 51 59% 76-37",
    "w 0 21 - 40-61",
    "v 0 90 - 0-90",
  ]
}

test "a green may end with the cycle, and one across its end is listed by its start" {
  var lone = Bench("create J\ngeometry J\npath a vehicle 36 50 6\npath b vehicle 36 50 6")
  lone.enter("plan J p\ncycle 40\nstage A a\nstage B b\nstage C a\nstage D b")
  expect lone.table_rows("signals") == ["a 0 20 0% 0-10,20-30", "b 0 20 0% 10-20,30-40"]
  lone.enter("cycle 50\nstage E a")
  expect lone.table_rows("signals")[0] == "a 0 30 0% 20-30,40-10"
}

test "signals and suggest are refused as timing is" {
  var ring = bench.ring()
  ring.enter(
    each(
      "unstage B",
      "discard",
      "geometry Ring",
      "geometry Ring\ncross main 9 tram 9\nplan Ring day",
      "stretch walk\nstage B side\ngeometry Ring\nunpath walk\nplan Ring day",
    )
  )
  expect not ring.send("timing").starts_with("plan day")
  expect ring.send(each("signals", "suggest 90")) == ring.send("timing")
}

// ## Suggesting a cycle

test "the suggested cycle is the shortest that keeps the loads down, with any stretching" {
  var ring = bench.ring()
  expect ring.send("suggest 100") == "cycle 60"
  expect ring.send("suggest 90") == "cycle 79"
  expect ring.send("suggest 60")
    == "overloaded: no cycle of up to 600 s has a timing with every load at 60% or less"
  ring.enter("stretch main side walk")
  expect ring.send("suggest 90") == "cycle 52"
}

test "a cycle that's too short stops signals, but not suggest" {
  var ring = bench.ring()
  ring.enter("cycle 10")
  expect ring.send("signals") == "cycle-too-short: these stages need a cycle of at least 36 s"
  expect ring.send("suggest 100") == "cycle 60"
}

test "a percentage is whole, and from 1 to 100" {
  var ring = bench.ring()
  expect ring.send("suggest " + each("0", "101", "-5", "90.5", "90%", "99999999999999999999"))
    == "invalid: expected a whole percentage from 1 to 100"
  expect ring.send(each("suggest", "suggest 90 80")) == "usage: suggest PERCENT"
}

test "a cycle of 600 s can be suggested, but no longer one" {
  // The walk takes 1 s a metre, and the rest of the cycle is 8 + 3 + 8 s.
  (metres, reply) = each((581, "cycle 600"), (582, "overloaded: "))
  var wide = Bench("create J\ngeometry J\npath a vehicle 36 50 0")
  wide.enter("path w pedestrian 3.6 3.6 {metres}\ncross a 0 w 0")
  wide.enter("plan J p\ncycle 60\nstage A a\nstage W w")
  expect wide.send("suggest 1").starts_with(reply)
}
