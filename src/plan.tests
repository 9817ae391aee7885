import ./bench { Bench, day_plan, ring_geometry }

test "show prints the commands that would enter the plan again" {
  var ring = bench.ring()
  expect ring.send("show") == day_plan.lines()[1..].join("\n")
}

test "a stage that's entered again keeps its place, and a new one goes last" {
  var ring = bench.ring()
  ring.enter("stage C tram\nstage A main=700\nstage D walk\nunstage B")
  expect ring.send("show") == "cycle 60\nstage A main=700\nstage C tram\nstage D walk"
}

test "a stretch list replaces the one before, outlives other edits, and is shown last as entered" {
  var ring = bench.ring()
  ring.enter("stretch tram side\nstretch walk main\ncycle 70\nstage C tram\nunstage A")
  rest = "cycle 70\nstage B side=300 walk\nstage C tram"
  expect ring.send("show") == "{rest}\nstretch walk main"
  ring.enter("unstretch\nunstretch")
  expect ring.send("show") == rest
}

test "an edit that makes no sense is refused, and changes nothing" {
  var ring = bench.ring()
  ring.enter("stretch side")
  shown = ring.send("show")
  expect ring.send("stage A tram walk") == "conflict: tram and walk cross, but are both in stage A"
  expect ring.send("stage A bus") == "missing: there is no movement bus"
  expect ring.send("stage A main=1 main=2") == "invalid: expected each movement only once"
  expect ring.send("stage A") == "usage: stage STAGE MOVEMENT[=DEMAND] ..."
  expect ring.send("unstage C") == "missing: there is no stage C"
  expect ring.send("stretch main bus") == "missing: there is no movement bus"
  expect ring.send("stretch main main") == "invalid: expected each movement only once"
  expect ring.send("stretch main=900").starts_with("invalid: expected a name")
  expect ring.send("stretch") == "usage: stretch MOVEMENT ..."
  expect ring.send("unstretch side") == "usage: unstretch"
  for demand in ["", "-1", "1.5", "100001", "99999999999999999999"] {
    expect ring.send("stage A main={demand}")
      == "invalid: expected a demand from 0 to 100000 an hour"
  }

  for cycle in ["0", "601", "90s"] {
    expect ring.send("cycle {cycle}") == "invalid: expected a cycle from 1 to 600 s"
  }

  expect ring.send("show") == shown
}

test "each mode refuses the other's edits" {
  var ring = bench.ring()
  expect ring.send("unpath main") == "mode: enter geometry mode first"
  ring.enter("geometry Ring")
  expect ring.send(each("cycle 90", "unstage A", "stretch main", "unstretch", "discard"))
    == "mode: enter plan mode first"
}

test "a plan exists from when its cycle is set until it's discarded" {
  var ring = Bench("{ring_geometry}\nplan Ring night")
  expect ring.send(each("stage A main", "stretch main", "unstretch"))
    == "missing: there is no plan night; set its cycle to create it"
  ring.enter("cycle 45")
  expect ring.send("plans").contains("night")
  ring.enter("discard")
  expect ring.send("plans") == ""
  expect ring.send(each("show", "discard")) == "missing: there is no plan night"
}

test "a junction has room for 32 plans, and a plan for 16 stages" {
  var ring = Bench(ring_geometry)
  for i in 0..32 { ring.enter("plan Ring p{i}\ncycle 90") }
  for i in 0..16 { ring.enter("stage s{i} main") }
  expect ring.send("stage extra main") == "too-many: the limit is 16 stages"
  ring.enter("stage s0 side\ncycle 80\nplan Ring extra")
  expect ring.send("cycle 90") == "too-many: the limit is 32 plans"
}
