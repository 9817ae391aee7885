// Handles one connection. A change is confirmed only once it's on disk, and a query sees only
// what's on disk.
import cores
import error
import net
import printf
import server/listener
import server/rules
import server/saved_state
import ./changes
import ./protocol { Change, Mode, Query, Request, Verb }
import ./queries
import ./refusal { Halt, Refusal }
import ./state { database }

const max_line_size = 8_192

pub const options: listener.Options = listener.Options {
  idle_timeout: 1h,  // An engineer may leave the console open while working at the bench.
  request_read_timeout: 5m,
  shutdown_timeout: 4s,
}

type Session { mode: Mode = :top, halt: Halt? = none, has_quit: Bool = false }

pub fn handle_connection(edit connection: listener.Connection) {
  // After a refused create or edit, nothing is saved until a resume has been accepted.
  claim before save(_) { is_resumed_since_each_refusal() }
  claim never uses saved_state.Database.change except [save]

  var session = Session {}
  while not session.has_quit {
    invariant session.halt is not none or is_resumed_since_each_refusal()

    connection.mark_idle()  // A shutdown doesn't wait for a connection that is between commands.
    line = connection.read_line(max_line_size).utf8_lossy()
    words = protocol.command_words(line)
    first_word = words.first() else continue

    // The client may be speaking another protocol, so its later lines mustn't run as commands.
    verb = Verb.from_name(first_word)
      else return connection.send("ERR unknown: not a command; reconnect and try help\n")

    reply = accepted(session.run(verb, words[1..])) catch Refusal(reason) {
      "ERR {reason.message()}\n"
    }

    connection.send(reply)
    connection.flush()  // Or the reply would wait until the rest of a pasted script is saved.
  }
}

spec fn is_resumed_since_each_refusal() -> Bool {
  after Session.run(_, verb, _) failed _ { not is_edit(verb) or Session.run(_, :resume) returned _ }
}

// This doesn't ask a verb's role, so that a slip in that table breaks the claims.
spec fn is_edit(verb: Verb) -> Bool {
  verb is :create | :path | :unpath | :cross | :uncross | :agree | :unagree
    or verb is :cycle | :stage | :unstage | :stretch | :unstretch | :discard
}

// The lines are indented, so that none can be taken for the OK or ERR that ends a reply.
fn accepted(lines: [Text]) -> Text {
  lines.map(line => "  {line}".trim_end() + "\n").join("") + "OK\n"
}

// Returns the lines that a command prints, if it's accepted.
fn Session.run(edit self, verb: Verb, arguments: [Str]) -> List<Text> {
  claim if fails Refusal(_) and is_edit(verb) { @halt is not none }
  claim if old @halt is not none and (fails or verb is not :resume) { @halt is not none }

  // Once a command has named a junction, no other is left open.
  claim if verb is :create | :geometry | :plan {
    match @mode {
      :top => true
      :geometry(junction) => verb is :geometry and arguments.first() == junction
      :plan(id) => verb is :plan and arguments.first() == id.junction
    }
  }

  // Whatever becomes of this command, the lines after it aren't meant for what was open before.
  if verb.role.names_junction { @mode = :top }
  if @halt is some(halt) and not verb.role.runs_halted { fail Refusal.halted(halt) }

  @obey(protocol.parse(@mode, verb, arguments)) catch Refusal(reason) {
    if verb.role.halts_if_refused {
      command = printf.replace_control_chars("{verb.name} {arguments.join(" ")}".trim_end())
      @halt = Halt { command, reason }
    }

    fail reason
  }
}

fn Session.obey(edit self, request: Request) -> List<Text> {
  match request {
    :quit => @has_quit = true
    :resume => @halt = none
    :enter(next) => {
      _ = database.state().junction(next.junction())
      @mode = next
    }
    :query(query) => return answer(query)
    :change(change) => return save(change)
  }

  []
}

fn answer(query: Query) -> List<Text> {
  state = database.state()
  cores.compute(() => queries.run(state, query)) else fail listener.EndReason.aborted
}

fn save(change: Change) -> List<Text> {
  database.change(
    rules.no_caller(),
    (state, _) => changes.apply(edit state, change),
  ) catch error.Error(failure) {
    Log.line("can't save a change: {failure}")
    fail if failure.had_no_effect() { Refusal.not_saved } else { Refusal.unconfirmed }
  }
}

pub fn send_goodbye(socket: net.Conn, reason: listener.EndReason) {
  match reason {
    :full => _ = Net.write(socket, "ERR busy: the server is full\n")
    :too_long => _ = Net.write(socket, "ERR too-long: the limit is {max_line_size} bytes a line\n")
    :draining | :idle | :stopped(_) | :closed | :aborted => {}
  }
}
