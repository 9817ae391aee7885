import ./bench { Bench }

test "each kind of signal goes through its own lights" {
  var ring = bench.ring()
  expect ring.send("chart").lines()[1..].join("\n") == """
    second  |0        |10       |20       |30       |40       |50
    stage   [A---------------------------]          [B-------]
    main    ##########################****///.........................++
    side    ......................................++######****///.......
    tram    ##############################///...........................
    walk    ........................................######****..........

    . red   + red and amber   # green   * flashing green   / amber
    """
}

test "a movement in the last and first stages stays green, and a long cycle goes on below" {
  var ring = bench.ring()
  ring.enter("cycle 68\nstage Straßenbahn tram")
  expect ring.send("chart").lines()[1..14].join("\n") == """
    second  |0        |10       |20       |30       |40       |50
    stage   [A---------------------------]          [B-------]
    main    ##########################****///...........................
    side    ......................................++######****///.......
    tram    ##############################///...........................
    walk    ........................................######****..........

    second  |60
    stage   [Straße]
    main    ......++
    side    ........
    tram    ########
    walk    ........
    """
}

test "a plan with one stage is always green" {
  var lone = Bench("create J\ngeometry J\npath a vehicle 36 50 6\nplan J p\ncycle 10\nstage A a")
  expect lone.send("chart").lines()[3] == "a       ##########"
}
