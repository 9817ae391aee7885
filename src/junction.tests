import ./bench { Bench }

const both_approved = """
  plan day: cycle 60 s, revision 11, approved
  plan evening: cycle 50 s, revision 15, approved
  """

fn approved_ring() -> Bench {
  var ring = bench.ring()
  ring.enter("plan Ring evening\napprove 15\nplan Ring day\napprove 11")
  expect ring.send("plans") == both_approved
  ring
}

test "every kind of edit to the geometry withdraws approval from every plan" {
  var ring = approved_ring()
  ring.enter("geometry Ring")
  ring.enter(
    each(
      "path bus vehicle 30 50 12",
      "path main vehicle 36 50 6.01",
      "unpath tram",
      "cross main 1 side 1",
      "uncross main side",
      "agree tram side 12",
      "agree tram side 10",  // The geometry already gives this time.
    )
  )
  expect ring.send("plans") == """
    plan day: cycle 60 s, revision 16, not approved
    plan evening: cycle 50 s, revision 16, not approved
    """
}

test "undoing an edit doesn't bring an approval back" {
  var ring = approved_ring()
  ring.enter("geometry Ring\npath bus vehicle 30 50 12\nunpath bus\nplan Ring day")
  expect ring.send("chart").starts_with("plan day: cycle 60 s, revision 17, not approved")
  expect ring.send("approve 11") == "stale: plan day isn't at revision 11; look at it again"
  ring.enter("approve 17")
}

test "agreeing the same time again keeps approvals, and changing it or taking it back doesn't" {
  var ring = approved_ring()
  ring.enter("geometry Ring\nagree tram side 12\nplan Ring day\napprove 16")
  ring.enter("geometry Ring\nagree tram side 12")
  expect ring.send("plans").starts_with("plan day: cycle 60 s, revision 16, approved")
  ring.enter(each("agree tram side 13", "unagree tram side"))
  expect ring.send("plans").count("revision 17, not approved") == 2
}

test "editing a plan withdraws only its own approval" {
  var ring = approved_ring()
  ring.enter(
    each("cycle 61", "stage A main=901 tram=12", "unstage B", "stretch main", "discard\ncycle 60")
  )
  expect ring.send("plans").contains("revision 16, not approved")
  expect ring.send("plans").contains("plan evening: cycle 50 s, revision 15, approved")
}

test "approvals outlive an edit that's refused, changes nothing or is to another junction" {
  var ring = approved_ring()
  expect ring.send("stage A main side").starts_with("conflict")
  ring.enter("{bench.day_plan}\nunstretch")
  ring.enter("create Other\ngeometry Other\npath main tram 20 30 35\ngeometry Ring")
  ring.enter(ring.send("show"))
  expect ring.send("unpath bus").starts_with("missing")
  expect ring.send("plans") == both_approved
}

test "a plan that has no timing can't be approved" {
  var ring = approved_ring()
  ring.enter("geometry Ring\ncross main 9 tram 9\nplan Ring day")
  expect ring.send("approve 16") == "conflict: main and tram cross, but are both in stage A"
  expect ring.send("plans").count("not approved") == 2
}

// A test can't change the fixed times, so this changes the geometry behind the approval's back.
test "an approval counts exactly while its lights and its clearance times are both the same" {
  (step, has_same_lights, has_same_clearances) = each(
    ("path main vehicle 36 50 6.01", true, true),
    ("cross main 30 side 12", true, false),  // The tram's longer time hides this one.
    ("path side tram 30 30 6", false, false),
    ("path tram vehicle 25 30 35", false, true),  // Its greens are the same, but now they flash.
  )
  var before = approved_ring(), after = approved_ring()
  after.enter("geometry Ring\n{step}\nplan Ring day")
  expect (after.send("chart").lines()[1..] == before.send("chart").lines()[1..]) == has_same_lights
  expect (after.send("clearances") == before.send("clearances")) == has_same_clearances

  site = Junction {
    ..before.state.junction("Ring"),
    geometry: after.state.junction("Ring").geometry,
  }

  expect site.is_approved("day") == (has_same_lights and has_same_clearances)
}
