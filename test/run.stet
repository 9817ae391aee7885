// Checks the built server, for what a simulation can't show: real sockets, a real disk and real
// sizes. It runs in an empty folder, with the program's path in PROGRAM and a free port in PORT.
import exec
import net
import settings

// Reads one reply, up to and including its OK or ERR line.
fn receive(client: net.Conn) -> Text {
  var reply = List<u8>()
  loop {
    reply.extend(client.next() else panic("the server closed the connection"))
    whole_lines = reply.strip_suffix("\n") else continue
    last_line = whole_lines.cut_last('\n').1 else whole_lines
    if last_line.starts_with("OK") or last_line.starts_with("ERR") {
      return whole_lines.utf8_lossy()
    }
  }
}

// Sends a command that has to succeed, and returns the lines that it prints.
fn ask(client: net.Conn, command: Str) -> List<Text> {
  client.add("{command}\n".bytes)
  reply = receive(client)
  printed = reply.strip_suffix("OK") else panic("{command}: {reply}")
  printed.lines().map(line => copy line.trim())
}

fn longest_name(id: Int) -> Text { "ß".repeat(28) + id.zero_pad(4) }

// Fills a junction to every limit. Each of the first 32 movements crosses each of the others twice.
fn enter_largest_junction(client: net.Conn) {
  for command in ["create Big", "geometry Big"] { _ = ask(client, command) }
  for id in 0..64 { _ = ask(client, "path {longest_name(id)} tram 36 70 40") }
  for i in 0..2_048 {
    _ = ask(client, "cross {longest_name(i % 32)} {i / 64} {longest_name(32 + i / 32 % 32)} 20")
  }

  for plan in 0..32 {
    for command in ["plan Big p{plan}", "cycle 600"] { _ = ask(client, command) }
    for stage in 0..16 {
      flows = List.filled_by(32, i => "{longest_name(stage % 2 * 32 + i)}=100000")
      _ = ask(client, "stage {longest_name(stage)} {flows.join(" ")}")
    }

    _ = ask(client, "approve {64 + 2_048 + (plan + 1) * 17}")
  }
}

fn check_largest_junction(client: net.Conn) {
  enter_largest_junction(client)
  approved = ask(client, "plans").count(line => line.ends_with(", approved"))
  if approved != 32 { panic("{approved} plans are approved, and not 32") }

  // A minute of a chart has a ruler, the stages, each movement and a blank line.
  line_counts = [
    ("show", 17),
    ("plans", 32),
    ("clearances", 65),
    ("timing", 18),
    ("chart", 10 * 67 + 2),
    ("signals", 66),
    ("transition p0 p31", 20 * 67 + 4),
    ("geometry Big", 0),
    ("show", 64 + 2_048),
  ]
  for (command, expected) in line_counts {
    printed = ask(client, command).size
    if printed != expected {
      panic("{command} printed {printed} lines, and not {expected}")
    }
  }

  // The last movement keeps its place in the table when it's pasted back.
  times = ask(client, "clearances")
  removed = ask(client, "unpath {longest_name(63)}")
  if removed.size != 1 + 64 { panic("unpath printed {removed.size} lines") }
  for line in removed { _ = ask(client, line) }
  if ask(client, "clearances") != times { panic("pasting back didn't restore the times") }
}

// No cycle carries this traffic, so `suggest` has to try them all, with every signal stretched.
// Its stages are either two halves that cross each other, or have every movement.
fn check_longest_search(client: net.Conn, has_halves: Bool) {
  name = "Busy-{has_halves}"
  for command in ["create {name}", "geometry {name}"] { _ = ask(client, command) }
  for id in 0..64 { _ = ask(client, "path {longest_name(id)} vehicle 36 50 0") }
  if has_halves {
    for i in 0..1_024 {
      _ = ask(client, "cross {longest_name(i % 32)} 0 {longest_name(32 + i / 32)} 0")
    }
  }

  all = List.filled_by(64, id => longest_name(id))
  for command in ["plan {name} p", "cycle 600", "stretch {all.join(" ")}"] {
    _ = ask(client, command)
  }

  for stage in 0..16 {
    movements = if has_halves { all[stage % 2 * 32..][..32] } else { all[..] }
    _ = ask(client, "stage s{stage} {movements.join("=100000 ")}")
  }

  for command in ["signals", "chart", "transition p p"] { _ = ask(client, command) }
  asked_at = Clock.monotonic()
  client.add("suggest 100\n".bytes)
  reply = receive(client)
  took = Clock.monotonic() - asked_at
  if not reply.starts_with("ERR overloaded") or took > 10s { panic("after {took}: {reply}") }
}

fn check_many_engineers(port: net.Port) {
  var clients = List<net.Conn>()
  for _ in 0..100 { clients.push(net.connect("127.0.0.1", port)) }
  for client in clients { client.add("create Ring\n".bytes) }
  if clients.count(client => receive(client) == "OK") != 1 { panic("Ring wasn't created once") }
}

fn main() {
  program = Env.get("PROGRAM") else panic("PROGRAM isn't set")
  port = settings.port("PORT") else panic("PORT isn't set")
  command = exec.any_program(program, ["--port", "{port}"])
  :started(server) = exec.start(command, exec.Start { output: :pipe, error: :inherit })
    else panic("the server didn't start")
  if Exec.stream(server, :output)?.next() is none { panic("the server didn't start") }

  check_many_engineers(port)
  check_largest_junction(net.connect("127.0.0.1", port))
  for has_halves in [true, false] {
    check_longest_search(net.connect("127.0.0.1", port), has_halves)
  }

  if exec.stop(server, :term, 10s) is not :exited(0) { panic("the server didn't stop cleanly") }
}
