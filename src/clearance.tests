import ./bench { Bench, ring_geometry }

test "the Ring's clearance times match a calculation by hand" {
  // main to side is 3 + 24/10 - 12/11.11 = 4.32 s, and tram to side is 3 + 55/6.94 - 16/11.11 =
  // 9.48 s. walk to main is 12/1.2 - 4/13.89 = 9.71 s. tram to walk is 3 + 39/6.94 - 4.5/1.5 =
  // 5.62 s, since the far kerb is the nearer one. side to tram is 3 + 22/10 - 20/8.33 = 2.8 s.
  var ring = Bench(ring_geometry)
  expect ring.send("clearances") == """
    ends \\ starts  main  side  tram  walk
    main           -     5     -     3
    side           4     -     3     -
    tram           -     10    -     6
    walk           10    -     10    -
    """
}

const car = Movement { kind: :vehicle, clearing_speed: 36, entering_speed: 36, length: 6 }

test "a whole number of seconds stays, and one centimetre more adds a second" {
  expect time_at_point(car, 24, car, 10) == 5
  expect time_at_point(car, 24.01, car, 10) == 6
  expect time_at_point(car, 24, car, 9.99) == 6
}

test "a long way in never brings a green forward into the other's amber" {
  (kind, speed, seconds): (geometry.Kind, geometry.Speed, Int) = each(
    (:vehicle, 50, 3),
    (:vehicle, 50.01, 4),
    (:vehicle, 60, 4),
    (:vehicle, 60.01, 5),
    (:tram, 30, 3),
    (:tram, 30.01, 5),
    (:tram, 50, 5),
    (:tram, 50.01, 7),
    (:pedestrian, 5, 0),
  )
  clearing = Movement { kind, clearing_speed: 5, entering_speed: speed, length: 6 }
  expect time_at_point(clearing, 0, car, 1_000) == seconds
}

test "the slowest and longest movement doesn't overflow" {
  train = Movement { kind: :tram, clearing_speed: 1, entering_speed: 200, length: 1_000 }
  expect time_at_point(train, 1_000, train, 0) == 7_207
}

test "where two paths cross twice, each direction takes its own worst point" {
  var twice = Bench("create J\ngeometry J\npath a vehicle 36 36 6\npath b vehicle 36 36 6")
  twice.enter(each("cross a 44 b 10\ncross a 10 b 24", "cross b 24 a 10\ncross a 44 b 10"))
  expect twice.rows("clearances")[1..] == ["a - 7", "b 5 -"]
}

// ## Agreed times

// Returns the Ring's times from the tram to the side road, and back.
fn tram_and_side(edit ring: Bench) -> Text {
  rows = ring.send("clearances").lines().map(line => line.words().map(word => copy word))
  "{rows[3][2]} {rows[2][3]}"
}

test "an agreed time has a star, and is for its own direction alone" {
  var ring = Bench("{ring_geometry}\nagree tram side 12")
  expect ring.send("clearances") == """
    ends \\ starts  main  side  tram  walk
    main           -     5     -     3
    side           4     -     3     -
    tram           -     12*   -     6
    walk           10    -     10    -
    """
}

test "an agreed time never shortens what the geometry needs" {
  (seconds, times) = each((1, "10 3"), (9, "10 3"), (10, "10* 3"), (11, "11* 3"), (99, "99* 3"))
  var ring = Bench("{ring_geometry}\nagree tram side 50\nagree tram side {seconds}")
  expect tram_and_side(edit ring) == times
  expect ring.send("show").ends_with("\nagree tram side {seconds}")
}

test "a new survey can overtake an agreed time, which counts again once it's enough" {
  var ring = Bench("{ring_geometry}\nagree tram side 12")
  ring.enter(each("path tram tram 25 30 60", "cross tram 45 side 16"))
  expect tram_and_side(edit ring) == "14 3"
  ring.enter("path tram tram 30 30 35")
  expect tram_and_side(edit ring) == "12* 3"
}
