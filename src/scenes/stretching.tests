// A plan's stretch list, from entering it to a restart.
import server/scenarios { power_loss, start, stored_rows }
import ../bench
import ../main {
  approve_readme_example, enter, expect_codes, paste, printed_rows, send, with_server,
}
import ../output { code }

with scenarios

test "an engineer stretches a plan, and its list and approval outlive a restart" {
  with_server(() => {
    approve_readme_example()
    for usage in ["stretch MOVEMENT ...", "unstretch", "signals", "suggest PERCENT"] {
      expect printed_rows("ann", "help").has("plan: {usage}")
    }

    saved = stored_rows("junctions")
    expect send("ann", "suggest 90") == "  cycle 79\nOK"
    expect_codes("ann", [
      ("suggest 60", "ERR overloaded"),
      ("suggest 0", "ERR invalid"),
      ("suggest 101", "ERR invalid"),
      ("stretch bus", "ERR missing"),
      ("resume", "OK"),
      ("stretch main main", "ERR invalid"),
      ("resume", "OK"),
      ("stretch", "ERR usage"),
      ("resume", "OK"),
      ("unstretch", "OK"),
    ])
    expect stored_rows("junctions") == saved

    enter("ann", "stretch main side walk")
    expect paste("ann", "plans")[..2] == [
      "  plan day: cycle 60 s, revision 16, not approved",
      "  plan evening: cycle 50 s, revision 15, approved",
    ]

    enter("ann", "approve 16\nstretch main side walk")
    printed = send("ann", "signals")
    expect printed.starts_with("  plan day: cycle 60 s, revision 16, approved\n")

    power_loss()
    start([])
    enter("bo", "plan Ring day")
    expect send("bo", "show").ends_with("\n  stretch main side walk\nOK")
    expect send("bo", "signals") == printed

    enter("bo", "plan Ring evening\nstretch side\nplan Ring day\nunstretch\ncycle 50\napprove 19")
    expect not send("bo", "show").contains("stretch")
    expect send("bo", "signals").ends_with("\n  overloaded: main side\nOK")
  })
}

test "a list that names a removed movement stops every query until it's mended" {
  with_server(() => {
    enter("ann", "{bench.roomy_junction}\n{bench.twice_plan}")
    enter("ann", "geometry Roomy\nunpath w\nplan Roomy twice\nstage B b=300 v")
    for expected in ["ERR missing", "OK"] {
      for query in ["timing", "chart", "signals", "suggest 90"] {
        expect paste("ann", query).last().map(line => code(line)) == expected
      }

      enter("ann", "stretch a c")
    }
  })
}
