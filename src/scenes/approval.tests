// Approvals, through failures and while other engineers edit.
import tasks
import server/scenarios { close, power_loss, set_disk_fault, start, wait, write_bytes }
import ../bench { day_plan, ring_geometry }
import ../main { enter, send, with_server }
import ../output { code }

with scenarios

const longer_tram = "path tram tram 25 30 45"

test "an approved plan has the same chart after a power failure" {
  with_server(() => {
    enter("before", "{ring_geometry}\n{day_plan}\napprove 11")
    printed = send("before", "chart")
    expect printed.starts_with("  plan day: cycle 60 s, revision 11, approved\n")

    power_loss()
    start([])
    enter("after", "plan Ring day")
    expect send("after", "chart") == printed
  })
}

test "when one engineer approves while another edits the geometry, the plan isn't left approved" {
  with_server(() => {
    enter("ann", "{ring_geometry}\n{day_plan}")
    enter("bo", "geometry Ring")
    (approval, _) = simulate(only: [], () => {
      tasks.all(() => send("ann", "approve 11"), () => enter("bo", longer_tram))
    })

    expect approval is "OK" | "ERR stale: plan day isn't at revision 11; look at it again"
    expect send("ann", "plans") == "  plan day: cycle 60 s, revision 12, not approved\nOK"
  })
}

test "whatever fails, an edit and its withdrawal of approval are saved together or not at all" {
  with_server(() => {
    enter("ann", "{ring_geometry}\n{day_plan}\napprove 11\ngeometry Ring")
    reply = simulate(() => send("ann", longer_tram))

    // An edit that got no reply may still be on its way, and could land between bo's two commands.
    if reply.is_empty() { wait(1m) }

    enter("bo", "geometry Ring")
    was_saved = send("bo", "show").contains(longer_tram)
    expect send("bo", "plans").contains("not approved") == was_saved
    if reply == "OK" { expect was_saved }
    if reply.starts_with("ERR not-saved") { expect not was_saved }
  })
}

test "an edit whose engineer has hung up shows once it's on disk, with its withdrawal of approval" {
  with_server(() => {
    enter("ann", "{ring_geometry}\n{day_plan}\napprove 11\ngeometry Ring")
    enter("bo", "geometry Ring")
    set_disk_fault(:slow(2s))
    expect write_bytes("ann", "{longer_tram}\n", 100ms).bytes().is_empty()
    close("ann")

    for is_saved in [false, true] {
      expect send("bo", "show").contains(longer_tram) == is_saved
      expect send("bo", "plans").contains("not approved") == is_saved
      wait(10s)
    }
  })
}

test "when one engineer approves while another stretches, the plan isn't left approved" {
  with_server(() => {
    enter("ann", "{ring_geometry}\n{day_plan}")
    enter("bo", "plan Ring day")
    (approval, _) = simulate(only: [], () => {
      tasks.all(() => send("ann", "approve 11"), () => enter("bo", "stretch side"))
    })

    expect code(approval) is "OK" | "ERR stale"
    expect send("ann", "plans") == "  plan day: cycle 60 s, revision 12, not approved\nOK"
  })
}
