// Helpers for the tests in scenes/, which run the real main on a simulated network, disk and clock.
import server/scenarios { write_bytes }
import ./bench
import ./output { code, squeeze, without_removals }

// ## Starting the server

pub fn with_server(scenario: fn()) { scenarios.run(main, settings: ["--port", "8090"], scenario) }

// Starts the server on data that was saved earlier.
pub fn with_server_on(journal: [u8], scenario: fn()) {
  scenarios.run(main, settings: ["--port", "8090"], files: [("data/state.1", journal)], scenario)
}

// ## Talking to it

// Sends a line on the named connection, which stays open. Returns the reply, which is empty if
// there wasn't one.
pub fn send(connection: Str, line: Str) -> Text {
  write_bytes(connection, "{line}\n", 10s).bytes().utf8_lossy().trim_end()
}

// Sends a whole script at once, and returns the lines of its replies.
pub fn paste(connection: Str, script: Str) -> List<Text> {
  send(connection, script).lines().map(line => copy line)
}

// Returns the lines that a query prints, with single spaces.
pub fn printed_rows(connection: Str, query: Str) -> List<Text> {
  lines = paste(connection, query)
  expect lines.last() == "OK"
  lines[..lines.size - 1].map(line => squeeze(line))
}

// Sends each line of a script, and expects it to be accepted.
pub fn enter(connection: Str, script: Str) {
  for line in script.lines() {
    expect without_removals(line, send(connection, line)) == "OK"
  }
}

// Sends each line, and expects the OK or the ERR that's beside it.
pub fn expect_codes(connection: Str, exchanges: [(Str, Str)]) {
  for (line, expected) in exchanges {
    expect (line, code(send(connection, line))[..]) == (line, expected)
  }
}

pub fn approve_readme_example() {
  enter("ann", "{bench.readme_example}\napprove 15\nplan Ring day\napprove 11")
}
