// Data that other builds saved. Each journal in test/data is the state.1 of a real server, without
// the padding at its end.
import server/scenarios { power_loss, start }
import ../bench { day_plan, evening_plan, ring_geometry }
import ../main { enter, paste, printed_rows, send, with_server_on }
import ../output { code, greens_in }

with scenarios

// README.md's example with both plans approved, from when an approval was only a flag.
const approvals_without_times: [u8] = embed "../../test/data/approvals_without_times.journal"

test "approvals that were saved without their times are withdrawn, and the rest opens as it was" {
  with_server_on(approvals_without_times, () => {
    for script in [ring_geometry.trim_prefix("create Ring\n"), day_plan, evening_plan] {
      lines = script.lines()
      enter("ann", lines[0])
      expect send("ann", "show") == "  {lines[1..].join("\n  ")}\nOK"
    }

    expect paste("ann", "plans") == [
      "  plan day: cycle 60 s, revision 11, not approved",
      "  plan evening: cycle 50 s, revision 15, not approved",
      "OK",
    ]

    enter("ann", "approve 15")
    power_loss()
    start([])
    enter("bo", "plan Ring day\ncycle 61")
    expect paste("bo", "plans") == [
      "  plan day: cycle 61 s, revision 16, not approved",
      "  plan evening: cycle 50 s, revision 15, approved",
      "OK",
    ]
  })
}

// From a build whose slow tram had 2 s of amber. It approved the day plans of X and the Ring, and
// the Ring's plan "tight", which only just fitted its cycle.
const shorter_tram_amber: [u8] = embed "../../test/data/shorter_tram_amber.journal"

test "a plan whose times this build has changed isn't approved until it's approved again" {
  with_server_on(shorter_tram_amber, () => {
    enter("ann", "plan Ring day")
    for status in ["not approved", "approved"] {
      for query in ["plans", "timing", "chart", "transition day day"] {
        expect paste("ann", query)[0] == "  plan day: cycle 60 s, revision 11, {status}"
      }

      enter("ann", "approve 11")
    }
  })
}

test "a plan that has no timing in this build isn't approved, and can't be" {
  with_server_on(shorter_tram_amber, () => {
    enter("ann", "plan Ring tight")
    expect paste("ann", "plans")[1] == "  plan tight: cycle 35 s, revision 15, not approved"
    expect code(send("ann", "approve 15")) == "ERR cycle-too-short"
  })
}

test "a plan that has the same times in this build stays approved" {
  with_server_on(shorter_tram_amber, () => {
    enter("ann", "geometry X")
    expect send("ann", "plans") == "  plan day: cycle 60 s, revision 6, approved\nOK"
  })
}

// README.md's example with both plans approved, from before a plan had a stretch list.
const before_stretch_lists: [u8] = embed "../../test/data/before_stretch_lists.journal"

test "plans that were saved before there was stretching stay approved, and have no list" {
  with_server_on(before_stretch_lists, () => {
    for name in ["day", "evening"] {
      enter("ann", "plan Ring {name}")
      expect paste("ann", "show").last() == "OK"
      expect not send("ann", "show").contains("stretch")
    }

    expect paste("ann", "plans") == [
      "  plan day: cycle 60 s, revision 11, approved",
      "  plan evening: cycle 50 s, revision 15, approved",
      "OK",
    ]
  })
}

// README.md's example with day stretched and both plans approved, from before times were agreed.
const before_agreed_times: [u8] = embed "../../test/data/before_agreed_times.journal"

test "a junction that was saved before there were agreed times has none, and stays approved" {
  with_server_on(before_agreed_times, () => {
    enter("ann", "geometry Ring")
    expect paste("ann", "plans") == [
      "  plan day: cycle 60 s, revision 16, approved",
      "  plan evening: cycle 50 s, revision 15, approved",
      "OK",
    ]

    expect send("ann", "show") == "  {ring_geometry.lines()[2..].join("\n  ")}\nOK"
    expect paste("ann", "clearances")[1..] == [
      "  main           -     5     -     3",
      "  side           4     -     3     -",
      "  tram           -     10    -     6",
      "  walk           10    -     10    -",
      "OK",
    ]
  })
}

// README.md's example and junction Z with every plan approved, from before plain changeovers.
const before_plain_changeovers: [u8] = embed "../../test/data/before_plain_changeovers.journal"

test "of the plans saved before plain changeovers, only one whose lights change loses approval" {
  with_server_on(before_plain_changeovers, () => {
    enter("ann", "geometry Ring")
    expect printed_rows("ann", "plans") == [
      "plan day: cycle 60 s, revision 11, approved",
      "plan evening: cycle 50 s, revision 15, approved",
    ]

    chart = printed_rows("ann", "transition day evening")
    expect ["main", "side", "tram", "walk"].map(signal => greens_in(chart, signal))
      == ["0-30 68-87", "40-50 92-100", "0-30 60-68", "40-50 92-100"]

    enter("ann", "plan Z p")
    for status in ["not approved", "approved"] {
      expect printed_rows("ann", "plans") == ["plan p: cycle 70 s, revision 8, {status}"]
      enter("ann", "approve 8")
    }
  })
}
