import ./bench { Bench }

test "each kind of signal goes through its own lights" {
  var ring = bench.ring()
  expect ring.send("chart").lines()[1..].join("\n") == """
    second  |0        |10       |20       |30       |40       |50
    stage   [A---------------------------]          [B-------]
    main    ##########################****///.........................++
    side    ......................................++######****///.......
    tram    ##############################///...........................
    walk    ........................................######****..........

    . red   + red and amber   # green   * flashing green   / amber
    """
}

test "a movement in the last and first stages stays green, and a long cycle goes on below" {
  var ring = bench.ring()
  ring.enter("cycle 68\nstage Straßenbahn tram")
  expect ring.send("chart").lines()[1..14].join("\n") == """
    second  |0        |10       |20       |30       |40       |50
    stage   [A---------------------------]          [B-------]
    main    ##########################****///...........................
    side    ......................................++######****///.......
    tram    ##############################///...........................
    walk    ........................................######****..........

    second  |60
    stage   [Straße]
    main    ......++
    side    ........
    tram    ########
    walk    ........
    """
}

test "a plan with one stage is always green" {
  var lone = Bench("create J\ngeometry J\npath a vehicle 36 50 6\nplan J p\ncycle 10\nstage A a")
  expect lone.send("chart").lines()[3] == "a       ##########"
}

// ## Transitions

test "the change to the evening plan waits for the pedestrians to clear the tram's path" {
  var ring = bench.ring()
  expect ring.send("transition day evening").lines()[2..16].join("\n") == """
    day runs its last cycle from second 0, and evening starts at second 60
    second  |0        |10       |20       |30       |40       |50
    stage   [A---------------------------]          [B-------]
    main    ##########################****///...........................
    side    ......................................++######****///.......
    tram    ##############################///...........................
    walk    ........................................######****..........

    second  |60       |70       |80       |90       |100
    stage   [T-----][M----------------]     [W-----]
    main    ......++###############****///....................
    side    ..............................++####****///.......
    tram    ########///.......................................
    walk    ................................####****..........
    """
}

test "movements that end one plan and begin the next stay green" {
  var ring = bench.ring()
  ring.enter(bench.walk_first_plan)
  lines = ring.send("transition day walk-first").lines().map(line => copy line)
  expect lines[2].ends_with("walk-first starts at second 50")
  expect lines[4] == "stage   [A---------------------------]          [B-------][W-----]"
  expect lines[8] == "walk    ........................................##############****.."
}

test "a change of plans can take longer than the old plan's own changeover" {
  // The tram's green ends with its cycle, since main follows it. But side has to wait 10 s for it.
  var ring = bench.ring()
  ring.enter("cycle 68\nstage C tram\n{bench.walk_first_plan}")
  expect ring.send("transition day walk-first").lines()[2].ends_with("starts at second 78")
}

test "a transition says which of its plans is at fault" {
  var ring = bench.ring()
  ring.enter("unstage B")
  expect ring.send(each("transition day evening", "transition evening day"))
    == "incomplete: side is in no stage (plan day)"
  expect ring.send("transition evening night") == "missing: there is no plan night"
}
