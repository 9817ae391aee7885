// Handles one connection. A change is confirmed only once it's on disk, and a query sees only
// what's on disk.
import cores
import error
import net
import server/listener
import server/rules
import ./changes
import ./protocol { Change, Mode, Query, Verb }
import ./queries
import ./refusal { Refusal }
import ./state { database }

const max_line_size = 8_192

pub const options: listener.Options = listener.Options {
  idle_timeout: 1h,  // An engineer may leave the console open while working at the bench.
  request_read_timeout: 5m,
  shutdown_timeout: 4s,
}

pub fn handle_connection(edit connection: listener.Connection) {
  var mode = Mode.top
  loop {
    connection.mark_idle()  // A shutdown doesn't wait for a connection that is between commands.
    line = connection.read_line(max_line_size).utf8_lossy()
    (command, _comment) = line.cut('#')
    words = command.words().list()
    first_word = words.first() else continue

    // The client may be speaking another protocol, so its later lines mustn't run as commands.
    verb = Verb.from_name(first_word)
      else return connection.send("ERR unknown: not a command; reconnect and try help\n")

    // If a change of mode is refused, the rest of a pasted script mustn't edit what was open
    // before.
    if verb.changes_mode() { mode = :top }

    reply = {
      match protocol.parse(mode, verb, words[1..]) {
        :quit => return connection.send("OK\n")
        :enter(next) => {
          _ = database.state().junction(next.junction())
          mode = next
          "OK\n"
        }
        :query(query) => answer(query)
        :change(change) => save(change)
      }
    } catch Refusal(reason) {
      "ERR {reason.message()}\n"
    }

    connection.send(reply)
    connection.flush()  // Or the reply would wait until the rest of a pasted script is saved.
  }
}

// The lines are indented, so that none can be taken for the OK or ERR that ends a reply.
fn answer(query: Query) -> Text {
  state = database.state()
  lines = cores.compute(() => queries.run(state, query)) else fail listener.EndReason.aborted
  lines.map(line => "  {line}".trim_end() + "\n").join("") + "OK\n"
}

fn save(change: Change) -> Text {
  database.change(
    rules.no_caller(),
    (state, _) => changes.apply(edit state, change),
  ) catch error.Error(failure) {
    Log.line("can't save a change: {failure}")
    if failure.had_no_effect() { return "ERR not-saved: the change couldn't be stored\n" }
    return "ERR unconfirmed: the change may or may not have been stored\n"
  }

  "OK\n"
}

pub fn send_goodbye(socket: net.Conn, reason: listener.EndReason) {
  match reason {
    :full => _ = Net.write(socket, "ERR busy: the server is full\n")
    :too_long => _ = Net.write(socket, "ERR too-long: the limit is {max_line_size} bytes a line\n")
    :draining | :idle | :stopped(_) | :closed | :aborted => {}
  }
}
