const clearances: Clearances = Map.of_pairs([(("tram", "car"), 25), (("car", "tram"), 4)])

fn period(take movements: List<Name>, start: Int, end: Int) -> Period {
  Period { stage: "stage", movements, stretched: [], start, end }
}

test "a stage waits for a clearance time that outlasts the stage in between" {
  previous = [period(["tram"], 0, 10), period(["walk"], 10, 18)]
  expect least_delay(clearances, previous, [period(["car"], 0, 8)]) == 35
  expect least_delay(clearances, previous, [period(["walk"], 0, 8)]) == 18
}

test "a timeline waits for what its second stage needs, too" {
  next = [period(["walk"], 0, 8), period(["car"], 8, 16)]
  expect least_delay(clearances, [period(["tram"], 0, 10)], next) == 27
  expect least_delay(clearances, [], next) == 0
}

test "lengthening a period keeps the gaps around it" {
  periods = join([period(["car"], 0, 8)], [period(["tram"], 0, 8), period(["car"], 33, 41)], 12)
  expect lengthen(periods, 1, 5).map(it => (it.start, it.end)) == [(0, 8), (12, 25), (50, 58)]
}
