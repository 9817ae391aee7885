// These tests run the real main on a simulated network, disk and clock.
import tasks
import server/scenarios { checkpoint, power_loss, send_sigterm, set_disk_fault, start, write_bytes }
import ./bench { day_plan, ring_geometry }

with scenarios

fn with_server(scenario: fn()) { scenarios.run(main, settings: ["--port", "8090"], scenario) }

// Sends a line on the named connection, which stays open. Returns the reply, which is empty if
// there wasn't one.
fn send(connection: Str, line: Str) -> Text {
  write_bytes(connection, "{line}\n", 10s).bytes().utf8_lossy().trim_end()
}

// Sends each line of a script, and expects it to be accepted.
fn enter(connection: Str, script: Str) {
  for line in script.lines() { expect send(connection, line) == "OK" }
}

// ## The connection

test "comments and blank lines get no reply, and CR LF ends a line too" {
  with_server(() => {
    expect send("ann", "# Vienna\n\n  create Ring  # the inner one\r\njunctions\r")
      == "OK\n  Ring\nOK"
  })
}

test "a command with wrong arguments is explained, and the connection stays open" {
  with_server(() => {
    expect send("ann", "create") == "ERR usage: create JUNCTION"
    expect send("ann", "create a/b")
      == "ERR invalid: expected a name of up to 32 letters, digits, - or _"
    expect send("ann", "help").contains("create JUNCTION")
  })
}

test "nothing is run after quit, a line that isn't a command, or one that's too long" {
  (line, goodbye) = each(
    ("quit", "OK\n"),
    ("HELO", "ERR unknown: not a command; reconnect and try help\n"),
    ("x".repeat(8_193), "ERR too-long: the limit is 8192 bytes a line\n"),
  )
  with_server(() => {
    reply = write_bytes("ann", "{line}\ncreate Ring\n", 1s)
    expect reply.bytes().utf8_lossy() == goodbye
    expect reply.is_closed()
    expect send("bo", "junctions") == "OK"
  })
}

test "a shutdown doesn't wait for an idle engineer" {
  with_server(() => {
    enter("ann", "create Ring")
    since = checkpoint()
    send_sigterm()
    expect since.exit_codes() == [0]
    expect checkpoint().at - since.at < 1000
  })
}

// ## Junctions

test "a confirmed junction survives a power failure" {
  with_server(() => {
    enter("before", "create Ring\ncreate Gürtel")
    power_loss()
    start([])
    expect send("after", "junctions") == "  Gürtel\n  Ring\nOK"
  })
}

test "a change that can't be stored is reported, and isn't visible" {
  with_server(() => {
    set_disk_fault(:full)
    expect send("ann", "create Ring") == "ERR not-saved: the change couldn't be stored"
    expect send("ann", "junctions") == "OK"
  })
}

test "when two engineers create the same junction at once, only one succeeds" {
  with_server(() => {
    replies = simulate(only: [], () => tasks.map(["ann", "bo"], who => send(who, "create Ring")))
    expect replies.sorted() == ["ERR exists: there is already a junction Ring", "OK"]
  })
}

// ## Modes

test "each connection has its own mode, and a change of mode that's refused leaves the old one" {
  with_server(() => {
    enter("ann", ring_geometry)
    expect send("bo", "unpath main") == "ERR mode: enter geometry mode first"
    expect send("ann", each("geometry Rnig", "geometry", "geometry a/b")).starts_with("ERR")
    expect send("ann", "unpath main") == "ERR mode: enter geometry mode first"
  })
}

test "when engineers edit one geometry at once, every edit is kept" {
  with_server(() => {
    enter("ann", "create Ring\ngeometry Ring")
    enter("bo", "geometry Ring")
    simulate(only: [], () => {
      _ = tasks.map(["ann", "bo"], who => enter(who, "path {who} tram 25 30 35"))
    })

    expect send("ann", "show").lines().sorted()
      == ["  path ann tram 25 30 35", "  path bo tram 25 30 35", "OK"]
  })
}

// ## Approval

const longer_tram = "path tram tram 25 30 45"

test "an approved plan has the same chart after a power failure" {
  with_server(() => {
    enter("before", "{ring_geometry}\n{day_plan}\napprove 11")
    printed = send("before", "chart")
    expect printed.starts_with("  plan day: cycle 60 s, revision 11, approved\n")

    power_loss()
    start([])
    enter("after", "plan Ring day")
    expect send("after", "chart") == printed
  })
}

test "when one engineer approves while another edits the geometry, the plan isn't left approved" {
  with_server(() => {
    enter("ann", "{ring_geometry}\n{day_plan}")
    enter("bo", "geometry Ring")
    (approval, _) = simulate(only: [], () => {
      tasks.all(() => send("ann", "approve 11"), () => enter("bo", longer_tram))
    })

    expect approval is "OK" | "ERR stale: plan day isn't at revision 11; look at it again"
    expect send("ann", "plans") == "  plan day: cycle 60 s, revision 12, not approved\nOK"
  })
}

test "whatever fails, an edit and its withdrawal of approval are saved together or not at all" {
  with_server(() => {
    enter("ann", "{ring_geometry}\n{day_plan}\napprove 11\ngeometry Ring")
    reply = simulate(() => send("ann", longer_tram))

    enter("bo", "geometry Ring")
    was_saved = send("bo", "show").contains(longer_tram)
    expect send("bo", "plans").contains("not approved") == was_saved
    if reply == "OK" { expect was_saved }
    if reply.starts_with("ERR not-saved") { expect not was_saved }
  })
}
