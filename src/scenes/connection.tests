// How lines are read and answered, and when a connection is closed.
import server/scenarios { checkpoint, close, send_sigterm, set_disk_fault, wait, write_bytes }
import ../bench { day_plan, ring_geometry }
import ../main { enter, printed_rows, send, with_server }
import ../output { code }

with scenarios

test "comments and blank lines get no reply, and CR LF ends a line too" {
  with_server(() => {
    expect send("ann", "# Vienna\n\n  create Ring  # the inner one\r\njunctions\r")
      == "OK\n  Ring\nOK"
  })
}

test "a # inside a word doesn't cut it short" {
  (mode, line) = each(
    ("geometry Ring", "unpath main#2"),
    ("geometry Ring", "cross main 9 side 12#north"),
    ("geometry Ring", "plan Ring day#2"),
    ("plan Ring day", "cycle 6#0"),
  )
  with_server(() => {
    enter("ann", "{ring_geometry}\n{day_plan}\n{mode}")
    expect code(send("ann", line)) == "ERR invalid"
  })
}

test "a command with wrong arguments is explained, and the connection stays open" {
  with_server(() => {
    expect send("ann", "create") == "ERR usage: create JUNCTION"
    enter("ann", "resume")
    expect send("ann", "create a/b")
      == "ERR invalid: expected a name of up to 32 letters, digits, - or _"
    enter("ann", "resume")
    expect send("ann", "approve latest") == "ERR invalid: expected the number of a revision"
    expect send("ann", "help").contains("create JUNCTION")
  })
}

test "nothing is run after quit, a line that isn't a command, or one that's too long" {
  (line, goodbye) = each(
    ("quit", "OK\n"),
    ("HELO", "ERR unknown: not a command; reconnect and try help\n"),
    ("x".repeat(8_193), "ERR too-long: the limit is 8192 bytes a line\n"),
  )
  is_halted = each(false, true)
  with_server(() => {
    if is_halted { expect code(send("ann", "create")) == "ERR usage" }
    reply = write_bytes("ann", "{line}\nresume\ncreate Ring\n", 1s)
    expect reply.bytes().utf8_lossy() == goodbye
    expect reply.is_closed()
    expect send("bo", "junctions") == "OK"
  })
}

test "a line that's cut off isn't run, since its last number may have lost a digit" {
  with_server(() => {
    enter("ann", "create Ring\ngeometry Ring")
    expect write_bytes("ann", "path tram tram 25 30 3", 1s).bytes().is_empty()
    close("ann")
    enter("bo", "geometry Ring")
    expect send("bo", "show") == "OK"
  })
}

test "each line of a pasted script is answered before the next one is saved" {
  with_server(() => {
    enter("ann", ring_geometry)
    set_disk_fault(:slow(1s))
    expect send("ann", "cross main 9 trma 9\nresume\nunpath side\nunpath walk")
      == "ERR missing: there is no movement trma\nOK"
    for removed in [
      ["path side vehicle 36 40 6", "cross main 18 side 12", "cross tram 20 side 16"],
      ["path walk pedestrian 4.32 5.4 12", "cross main 4 walk 3", "cross tram 4 walk 7.5"],
    ] {
      expect write_bytes("ann", "", 10s).bytes().utf8_lossy()
        == removed.map(line => "  {line} # removed\n").join("") + "OK\n"
    }
  })
}

test "a shutdown doesn't wait for an idle engineer" {
  with_server(() => {
    enter("ann", "create Ring")
    since = checkpoint()
    send_sigterm()
    expect since.exit_codes() == [0]
    expect checkpoint().at - since.at < 1000
  })
}

test "a connection may be silent for most of an hour, and is closed without a word after one" {
  with_server(() => {
    enter("ann", ring_geometry)
    wait(59m)
    expect printed_rows("ann", "show").join("\n") == ring_geometry.lines()[2..].join("\n")

    wait(61m)
    heard = write_bytes("ann", "", 1s)
    expect heard.is_closed() and heard.bytes().is_empty()
  })
}
