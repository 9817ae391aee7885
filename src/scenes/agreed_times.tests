// The road authority's clearance times, from entering them to the charts.
import tasks
import server/scenarios { close, power_loss, start }
import ../bench { ring_geometry }
import ../main { approve_readme_example, enter, printed_rows, send, with_server }
import ../output { greens_in }

with scenarios

test "an engineer enters an agreed time, and it and its approval outlive a restart" {
  with_server(() => {
    approve_readme_example()
    for usage in ["agree ENDING STARTING SECONDS", "unagree ENDING STARTING"] {
      expect printed_rows("ann", "help").has("geometry: {usage}")
    }

    enter("ann", "geometry Ring\nagree tram side 12")
    expect send("ann", "plans").count("revision 16, not approved") == 2

    enter("ann", "plan Ring day")
    expect printed_rows("ann", "timing")[2..] == ["A 900 0 28 12", "B 300 40 10 10"]
    expect printed_rows("ann", "suggest 100") == ["cycle 66"]
    enter("ann", "approve 16\ngeometry Ring\nagree tram side 12")

    for _ in 0..2 {
      expect printed_rows("ann", "plans")[0] == "plan day: cycle 60 s, revision 16, approved"
      expect printed_rows("ann", "show").last() == "agree tram side 12"
      expect printed_rows("ann", "clearances")[1..]
        == ["main - 5 - 3", "side 4 - 3 -", "tram - 12* - 6", "walk 10 - 10 -"]

      power_loss()
      close("ann")
      start([])
      enter("ann", "geometry Ring")
    }
  })
}

// Leaves the day plan open, stretched.
fn enter_three_agreed_times() {
  approve_readme_example()
  enter("ann", "geometry Ring\nagree tram side 12\nagree side tram 13\nagree main side 7")
  enter("ann", "plan Ring day\nstretch main side walk")
}

test "stretching and a change of plans go by the agreed times" {
  with_server(() => {
    enter_three_agreed_times()
    expect printed_rows("ann", "signals")[2..] == [
      "main 900 31 97% 0-31",
      "side 300 9 112% 38-47",
      "tram 12 26 - 0-26",
      "walk 0 16 - 34-50",
      "overloaded: side",
    ]

    chart = printed_rows("ann", "transition evening day")
    expect chart[2].ends_with("day starts at second 50")
    expect greens_in(chart, "main") == "8-22 47-81"
    expect greens_in(chart, "side") == "29-37 88-97"
    expect greens_in(chart, "tram") == "0-8 50-76"
  })
}

test "agreed times outlive a new survey, and go with their crossing points or their movement" {
  with_server(() => {
    enter_three_agreed_times()
    enter("ann", "geometry Ring\nagree tram side 11\npath tram tram 26 30 35")
    enter("ann", "cross tram 10 side 20")
    shown = printed_rows("ann", "show")
    expect shown.last_items(3) == ["agree tram side 11", "agree side tram 13", "agree main side 7"]
    times = printed_rows("ann", "clearances")
    expect times[1..4] == ["main - 7* - 3", "side 4 - 13* -", "tram - 11* - 6"]
    enter("ann", "create Copy\ngeometry Copy\n{shown.join("\n")}")
    expect printed_rows("ann", "clearances") == times

    // Their order is saved too.
    power_loss()
    close("ann")
    start([])
    enter("ann", "geometry Ring")
    expect printed_rows("ann", "show") == shown

    enter("ann", "agree side tram 40\nplan Ring day")
    expect send("ann", "timing")
      == "ERR cycle-too-short: these stages need a cycle of at least 67 s"
    enter("ann", "geometry Ring\nunagree side tram")
    expect printed_rows("ann", "clearances")[2..4] == ["side 4 - 5 -", "tram - 11* - 6"]

    enter("ann", "uncross side tram\ncross tram 20 side 16")
    expect printed_rows("ann", "clearances")[2..4] == ["side 4 - 3 -", "tram - 10 - 6"]
    expect printed_rows("ann", "show").filter(line => line.starts_with("agree"))
      == ["agree main side 7"]
    enter("ann", "unpath side")
    expect not send("ann", "show").contains("agree")
  })
}

test "when one engineer agrees a time while another uncrosses its pair, none is left behind" {
  with_server(() => {
    enter("ann", ring_geometry)
    enter("bo", "geometry Ring")
    (reply, _) = simulate(only: [], () => {
      tasks.all(() => send("ann", "agree tram side 12"), () => enter("bo", "uncross side tram"))
    })

    expect reply is "OK" | "ERR missing: tram and side don't cross"
    expect not send("bo", "show").contains("agree")
  })
}

test "clearances names each agreed time that's below the geometry's, for as long as it is" {
  with_server(() => {
    enter("ann", "{bench.readme_example}\ngeometry Ring\nagree tram side 12\nagree side tram 2")
    enter("ann", "agree walk main 6\nagree main side 5")
    unused: List<Text> = [
      "not used: agree side tram 2, the geometry needs 3 s",
      "not used: agree walk main 6, the geometry needs 10 s",
    ]
    expect printed_rows("ann", "clearances")[1..]
      == ["main - 5* - 3", "side 4 - 3 -", "tram - 12* - 6", "walk 10 - 10 -"] + unused

    enter("ann", "path tram tram 15 30 35")
    expect printed_rows("ann", "clearances")[5..]
      == ["not used: agree tram side 12, the geometry needs 15 s"] + unused
    enter("ann", "path tram tram 25 30 35\nplan Ring day")
    expect printed_rows("ann", "clearances")[5..] == unused
  })
}
