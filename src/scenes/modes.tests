// Which junction or plan a connection has open.
import server/scenarios { stored_rows }
import ../bench { ring_geometry }
import ../main { approve_readme_example, enter, expect_codes, printed_rows, send, with_server }
import ../output { code }

with scenarios

test "each connection has its own mode, and a change of mode that's refused leaves it in none" {
  with_server(() => {
    enter("ann", ring_geometry)
    expect send("bo", "unpath main") == "ERR mode: enter geometry mode first"
    enter("bo", "resume")
    expect send("bo", "clearances") == "ERR mode: enter geometry or plan mode first"
    expect send("ann", each("geometry Rnig", "geometry", "geometry a/b")).starts_with("ERR")
    expect send("ann", "unpath main") == "ERR mode: enter geometry mode first"
  })
}

test "create leaves no mode, whether it's accepted, refused or skipped" {
  with_server(() => {
    approve_readme_example()
    expect_codes("ann", [
      ("geometry Ring", "OK"),
      ("create Markt", "OK"),
      ("path main vehicle 50 50 4", "ERR mode"),
      ("resume", "OK"),
      ("plan Ring day", "OK"),
      ("create Platz", "OK"),
      ("discard", "ERR mode"),
      ("resume", "OK"),
      ("geometry Ring", "OK"),
      ("create Markt", "ERR exists"),
      ("resume", "OK"),
      ("show", "ERR mode"),
      ("geometry Ring", "OK"),
      ("unpath bus", "ERR missing"),
      ("create Hof", "ERR halted"),
      ("resume", "OK"),
      ("show", "ERR mode"),
      ("geometry Ring", "OK"),
    ])
    expect printed_rows("ann", "plans") == [
      "plan day: cycle 60 s, revision 11, approved",
      "plan evening: cycle 50 s, revision 15, approved",
    ]
  })
}

type Opener = create | geometry | plan
type Place = ring | markt | platz

data Visit { opener: Opener, place: Place, is_mistyped: Bool, is_skipped: Bool }

fn Visit.line(self) -> Text {
  plan_name = if @opener is :plan { " day" } else { "" }
  "{@opener.name} {@place.name}{plan_name}" + if @is_mistyped { " 1,5" } else { "" }
}

test "an edit only ever reaches the junction that its connection named last" (visits: [Visit; 6]) {
  with_server(() => {
    enter("ann", "create ring\ngeometry ring")
    for i, visit in visits {
      if visit.is_skipped { expect code(send("ann", "unpath")) == "ERR usage" }
      others = stored_rows("junctions").filter(row => row.key != visit.place.name)
      for line in [visit.line(), "path m{i} tram 25 30 35", "cycle {60 + i}"] {
        expect not send("ann", line).is_empty()
        enter("ann", "resume")
      }

      expect stored_rows("junctions").filter(row => row.key != visit.place.name) == others
    }
  })
}
