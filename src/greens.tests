import ./bench { Bench }
import ./output { greens_in }

test "only a movement that's in both stages stays green between them" {
  periods = [
    Period { stage: "A", movements: ["car", "walk"], stretched: [], start: 0, end: 2 },
    Period { stage: "B", movements: ["tram", "walk"], stretched: [], start: 6, end: 8 },
  ]
  (movement, expected): (Name, Str) = each(
    ("car", ".##......."),
    ("tram", ".......##."),
    ("walk", ".########."),
    ("bus", ".........."),
  )
  track = of_timeline([movement], Map(), periods)[0]
  expect List.filled_by(10, i => if track.is_green(i - 1) { "#" } else { "." }).join("") == expected
}

test "stretched greens take their other lights with them, and the stages keep their times" {
  var ring = bench.ring()
  stages = ring.send("timing").lines()[1..].join("\n")
  ring.enter("stretch main side walk")
  expect ring.send("timing").lines()[1..].join("\n") == stages
  expect ring.send("chart").lines()[..7].join("\n") == """
    plan day: cycle 60 s, revision 16, not approved
    second  |0        |10       |20       |30       |40       |50
    stage   [A---------------------------]          [B-------]
    main    ###############################****///....................++
    side    ......................................++############****///.
    tram    ##############################///...........................
    walk    ......................................########****..........
    """
}

test "in a change of plans, greens stretch against what really comes before and after them" {
  var ring = bench.ring()
  ring.enter("stretch main side walk")
  dusk = ring.rows("transition day evening")
  expect dusk[2].ends_with("evening starts at second 60")
  expect greens_in(dusk, "side") == "40-57 92-100"

  ring.enter("plan Ring evening\nstretch side")
  expect greens_in(ring.rows("chart"), "side") == "32-47"
  dawn = ring.rows("transition evening day")
  expect dawn[2].ends_with("day starts at second 50")
  expect greens_in(dawn, "side") == "32-46 90-106"
  expect greens_in(dawn, "walk") == "32-40 88-100"
}

test "a green's start goes by the plan that opens it, and its end by the plan that closes it" {
  var roomy = Bench("{bench.roomy_junction}\n{bench.twice_plan}")
  change = roomy.rows("transition day twice")
  expect change[2].ends_with("twice starts at second 60")
  expect greens_in(change, "a") == "0-27 49-95 121-133"
}

test "a green that runs from one plan into the next has one end from each" {
  // Its stages run from 40 to 60. main's green ends at 30 and starts at 71, which leaves 33 to 61.
  (name, expected) = each(("day", "33-60"), ("walk-first", "40-61"))
  var ring = bench.ring()
  ring.enter(bench.walk_first_plan)
  ring.enter("geometry Ring\nuncross tram walk\nplan Ring {name}\nstretch walk")
  expect greens_in(ring.rows("transition day walk-first"), "walk").split(' ').first() == expected
}
