// What halts a connection, and what it can do until `resume`. The edits are listed again here on
// purpose, so that a slip in the program's own table shows.
import server/scenarios { close, send_sigterm, set_disk_fault, start, stored_rows, DiskFault }
import ../bench
import ../main {
  approve_readme_example, enter, expect_codes, paste, printed_rows, send, with_server,
}
import ../output { code, squeeze }
import ../protocol

with scenarios

const two_paths = "create X\ngeometry X\npath a vehicle 36 50 6\npath b vehicle 36 50 6"

test "a script with a mistyped crossing point doesn't go on to approve conflicting greens" {
  with_server(() => {
    rest = "plan X day\ncycle 60\nstage A a=600 b=300\napprove 4\nchart"
    replies = paste("ann", "{two_paths}\ncross a 18,5 b 12\n{rest}")
    enter("bo", "geometry X")
    expect send("bo", "plans") == "OK"

    expect replies.size == 10
    expect replies[..5].map(reply => code(reply)) == ["OK", "OK", "OK", "OK", "ERR invalid"]
    halted = "ERR halted: cross a 18,5 b 12 failed with invalid: expected a length from 0 to 1000 m"
      + ", with at most two decimals; type resume to go on"
    for reply in replies[5..] { expect reply == halted }
    expect send("ann", "help").contains("resume\n")
    expect send("ann", "junctions") == halted
  })
}

test "a script whose junction already exists doesn't go on to overwrite it" {
  with_server(() => {
    enter("bo", two_paths)
    shown = send("bo", "show")
    replies = paste("ann", "create X\ngeometry X\npath a vehicle 30 30 6")
    expect send("bo", "show") == shown
    expect replies.map(reply => code(reply)) == ["ERR exists", "ERR halted", "ERR halted"]
  })
}

test "an engineer mends a halted script, and no later slip touches the plan that was approved" {
  with_server(() => {
    enter("ann", two_paths)
    expect_codes("ann", [
      ("cross a 18,5 b 12", "ERR invalid"),
      ("plan X day", "ERR halted"),
      ("resume", "OK"),
      ("resume", "OK"),
      ("show", "ERR mode"),
      ("geometry X", "OK"),
      ("cross a 18 b 12#north", "ERR invalid"),
      ("show", "ERR halted"),
      ("resume", "OK"),
      ("cross a 18 b 12 #north", "OK"),
    ])
    expect squeeze(send("ann", "clearances")).ends_with("a b a - 5 b 4 - OK")

    enter("ann", "plan X day\ncycle 60")
    expect_codes("ann", [
      ("cycle 6#0", "ERR invalid"),
      ("resume", "OK"),
      ("stage A a=600 b=300", "ERR conflict"),
      ("resume", "OK"),
    ])
    enter("ann", "stage A a=600\nstage B b=300\napprove 6")
    approved = "  plan day: cycle 60 s, revision 6, approved"
    timing = send("ann", "timing")
    expect timing.starts_with(approved)
    expect squeeze(timing).ends_with("A 600 0 34 5 B 300 39 17 4 OK")

    expect_codes("ann", [
      ("create X", "ERR exists"),
      ("geometry X", "ERR halted"),
      ("path a vehicle 30 30 6", "ERR halted"),
      ("resume", "OK"),
      ("plan X day#2", "ERR invalid"),
      ("geometry X", "OK"),
      ("unpath a#2", "ERR invalid"),
      ("resume", "OK"),
    ])
    expect send("ann", "plans") == "{approved}\nOK"
    expect send("ann", "show")
      == "  path a vehicle 36 50 6\n  path b vehicle 36 50 6\n  cross a 18 b 12\nOK"

    send_sigterm()
    start([])
    enter("bo", "geometry X")
    expect send("bo", "plans") == "{approved}\nOK"
  })
}

test "resume keeps the mode, and runs none of the lines that were skipped" {
  with_server(() => {
    enter("ann", "{two_paths}\n" + each("geometry X", "plan X day\ncycle 60"))
    shown = send("ann", "show")
    replies = paste("ann", "unpath c\nunpath a\ncycle 70\nresume\nresume")
    expect replies[1..].map(reply => code(reply)) == ["ERR halted", "ERR halted", "OK", "OK"]
    expect send("ann", "show") == shown
  })
}

test "a change of mode that's refused as halted leaves no mode" {
  line = each("geometry X", "plan X day")
  with_server(() => {
    enter("ann", two_paths)
    expect paste("ann", "unpath c\n{line}\nresume\nshow").map(reply => code(reply))
      == ["ERR missing", "ERR halted", "OK", "ERR mode"]
  })
}

test "a script with a mistyped stage doesn't go on to a timing that looks whole" {
  with_server(() => {
    enter("ann", bench.readme_example)
    stages = "stage A main=600 tram\nstage B side=300 walk\nstage C main=3OO"
    replies = paste("ann", "plan Ring night\ncycle 70\n{stages}\ntiming\napprove 1")
    error = "invalid: expected a demand from 0 to 100000 an hour"
    halted = "ERR halted: stage C main=3OO failed with {error}; type resume to go on"
    expect replies == ["OK", "OK", "OK", "OK", "ERR {error}", halted, halted]

    enter("ann", "resume\nstage C main=300")
    for (line, expected) in [
      ("cycle 6O", "ERR invalid"),
      ("stage D main side", "ERR conflict"),
      ("unstage Z", "ERR missing"),
      ("stretch bus", "ERR missing"),
      ("unstretch now", "ERR usage"),
      ("discard now", "ERR usage"),
    ] {
      expect_codes("ann", [(line, expected), ("timing", "ERR halted"), ("resume", "OK")])
    }

    expect_codes("ann", [
      ("approve 1", "ERR stale"),
      ("suggest 0", "ERR invalid"),
      ("cycle 70", "OK"),
    ])
  })
}

test "a halt ends with its connection, and doesn't echo control characters" {
  with_server(() => {
    replies = paste("ann", "create \u{1b}[2J\njunctions")
    expect code(replies[1]) == "ERR halted" and not replies[1].contains("\u{1b}")
    close("ann")
    enter("ann", "create X")
  })
}

// Which of these are refused depends on the mode, and on the lines before them.
const script_lines: List<Text> = ["create Other", "geometry X", "geometry Other", "plan X day"]
  + ["path c tram 25 30 35", "unpath c", "cross a 18 c 12", "uncross a c"]
  + ["cross a 18 b 12", "agree a b 12", "unagree a b"]
  + ["cycle 60", "stage A a b", "unstage A", "approve 4", "discard"]
  + ["help", "junctions", "timing", "chart", "show", "clearances", "plans", "transition day day"]
  + ["stretch a", "stretch c", "unstretch", "signals", "suggest 90"]
  + List.filled(10, "resume")  // Or most scripts would stay halted to their end.

type LineNumber = Int where 0 <= it < script_lines.size
data ScriptLine { number: LineNumber, is_mistyped: Bool }

// Sends a line. `cause` is the line and the error that should have halted the connection, if any.
fn check_halting(line: Str, edit cause: (Text, Text)?) {
  verb = line.cut(' ').0
  saved = stored_rows("junctions")
  reply = send("ann", line)
  if cause is some((refused, error)) and verb is not "help" | "resume" {
    expect stored_rows("junctions") == saved
    expect reply == "ERR halted: {refused} failed with {error}; type resume to go on"
    return
  }

  expect not reply.is_empty() and code(reply) != "ERR halted"
  if line == "resume" {
    expect reply == "OK"
    cause = none
  } else if verb is "create" | "path" | "unpath" | "cross" | "uncross" | "agree" | "unagree"
      or verb is "cycle" | "stage" | "unstage" | "stretch" | "unstretch" | "discard" {
    if reply.strip_prefix("ERR ") is some(error) { cause = (line, error) }
  }
}

test "any script is halted exactly from a refused create or edit until resume" (
  script: [ScriptLine; 40],
) {
  with_server(() => {
    enter("ann", "{two_paths}\nplan X day\ncycle 50\nstage A a b\ngeometry X")
    var cause: (Text, Text)? = none
    for it in script {
      mistake = if it.is_mistyped { " 1,5" } else { "" }
      check_halting(script_lines[it.number] + mistake, edit cause)
    }
  })
}

test "an edit that the disk couldn't take halts too, even once the disk is well again" {
  (fault, error) = each((DiskFault.full, "ERR not-saved"), (DiskFault.error, "ERR unconfirmed"))
  line = each(
    "create Other",
    "path c tram 25 30 35",
    "unpath a",
    "cross a 9 b 9",
    "uncross a b",
    "agree b a 9",
    "unagree a b",
    "cycle 61",
    "stage B b",
    "unstage A",
    "stretch b",
    "unstretch",
    "discard",
  )
  with_server(() => {
    enter("ann", "{two_paths}\ncross a 18 b 12\nagree a b 12")
    enter("ann", "plan X day\ncycle 60\nstage A a\nstretch a")
    if protocol.Verb.from_name(line.cut(' ').0)?.role.modes != "plan" { enter("ann", "geometry X") }
    set_disk_fault(fault)
    expect code(send("ann", line)) == error
    set_disk_fault(:ok)
    expect code(send("ann", "create Z")) == "ERR halted"
  })
}

test "a refused agree or unagree halts the connection, and changes nothing" {
  with_server(() => {
    approve_readme_example()
    enter("ann", "geometry Ring\nagree tram side 12\nplan Ring day\napprove 16\ngeometry Ring")
    saved = stored_rows("junctions")
    for (line, error) in [
      ("agree main tram 12", "ERR missing"),
      ("agree bus side 12", "ERR missing"),
      ("unagree side tram", "ERR missing"),
      ("agree tram side 0", "ERR invalid"),
      ("agree tram side 100", "ERR invalid"),
      ("agree tram side 12.5", "ERR invalid"),
      ("agree tram side", "ERR usage"),
    ] {
      expect_codes("ann", [(line, error), ("unagree tram side", "ERR halted"), ("resume", "OK")])
    }

    expect stored_rows("junctions") == saved
    expect printed_rows("ann", "plans")[0] == "plan day: cycle 60 s, revision 16, approved"
  })
}
