// The lines that `unpath` and `uncross` print of what they remove.
import tasks
import server/scenarios { set_disk_fault, DiskFault }
import ../bench { ring_geometry }
import ../main { enter, paste, printed_rows, send, with_server }
import ../output { code }

with scenarios

test "uncross and unpath print what they remove, and it can be pasted back" {
  with_server(() => {
    enter("ann", "{bench.readme_example}\ngeometry Ring\nagree tram side 12\nagree side tram 2")
    enter("ann", "agree walk main 6\nagree main side 5\ncross side 2 tram 3")
    of_pair: List<Text> = [
      "  cross tram 20 side 16 # removed",
      "  cross side 2 tram 3 # removed",
      "  agree tram side 12 # removed",
      "  agree side tram 2 # removed",
    ]
    expect paste("ann", "uncross side tram") == of_pair + ["OK"]
    enter("ann", of_pair.join("\n"))

    of_tram = ["  path tram tram 25 30 35 # removed", "  cross tram 4 walk 7.5 # removed"] + of_pair
    expect paste("ann", "unpath tram") == of_tram + ["OK"]
    enter("ann", of_tram.join("\n"))
    expect printed_rows("ann", "clearances")[..5] == [
      "ends \\ starts main side walk tram",
      "main - 5* 3 -",
      "side 4 - - 4",
      "walk 10 - - 10",
      "tram - 12* 6 -",
    ]

    enter("ann", "unagree main side")
  })
}

test "while others edit too, each line is either still there or printed by the one who removed it" {
  with_server(() => {
    enter("ann", ring_geometry)
    for who in ["bo", "cy", "di"] { enter(who, "geometry Ring") }
    var entered = printed_rows("ann", "show")
    edits = [
      ("ann", "cross tram 9 side 9"),
      ("bo", "agree tram side 12"),
      ("cy", "uncross side tram"),
      ("di", "unpath tram"),
    ]
    replies = simulate(only: [], () => tasks.map(edits, ((who, line)) => send(who, line)))

    enter("ann", "resume")  // Her point is refused if the tram has already gone.
    var found = printed_rows("ann", "show")
    for i, reply in replies {
      if i < 2 and reply == "OK" { entered.push(edits[i].1) }
      expect reply.ends_with("OK") or (reply.starts_with("ERR missing") and not reply.has('\n'))
      for line in reply.lines() {
        if line.strip_suffix(" # removed") is some(removed) { found.push(removed.trim()) }
      }
    }

    expect found.sorted() == entered.sorted()
  })
}

test "a removal that the disk couldn't take prints only its ERR" {
  (fault, error) = each((DiskFault.full, "ERR not-saved"), (DiskFault.error, "ERR unconfirmed"))
  line = each("unpath tram", "uncross tram side")
  with_server(() => {
    enter("ann", ring_geometry)
    set_disk_fault(fault)
    expect paste("ann", line).map(reply => code(reply)) == [error]
  })
}
