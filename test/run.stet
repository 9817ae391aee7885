// Checks the built server, for what a simulation can't show: real sockets, a real disk and real
// sizes. It runs in an empty folder, with the program's path in PROGRAM and a free port in PORT.
import exec
import net
import settings

// Reads one reply, up to and including its OK or ERR line.
fn receive(client: net.Conn) -> Text {
  var reply = List<u8>()
  loop {
    reply.extend(client.next() else panic("the server closed the connection"))
    whole_lines = reply.strip_suffix("\n") else continue
    last_line = whole_lines.cut_last('\n').1 else whole_lines
    if last_line.starts_with("OK") or last_line.starts_with("ERR") {
      return whole_lines.utf8_lossy()
    }
  }
}

fn check_many_engineers(port: net.Port) {
  var clients = List<net.Conn>()
  for _ in 0..100 { clients.push(net.connect("127.0.0.1", port)) }
  for client in clients { client.add("create Ring\n".bytes) }
  if clients.count(client => receive(client) == "OK") != 1 { panic("Ring wasn't created once") }
}

fn main() {
  program = Env.get("PROGRAM") else panic("PROGRAM isn't set")
  port = settings.port("PORT") else panic("PORT isn't set")
  command = exec.any_program(program, ["--port", "{port}"])
  :started(server) = exec.start(command, exec.Start { output: :pipe, error: :inherit })
    else panic("the server didn't start")
  if Exec.stream(server, :output)?.next() is none { panic("the server didn't start") }

  check_many_engineers(port)

  if exec.stop(server, :term, 10s) is not :exited(0) { panic("the server didn't stop cleanly") }
}
