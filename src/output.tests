// Helpers for tests, which read what the console prints.

// Returns the words of a text, with single spaces between them.
pub fn squeeze(text: Str) -> Text { text.words().list().join(" ") }

// Returns OK, or ERR and its code.
pub fn code(reply: Str) -> Text { reply.cut(':').0 }

// Returns a command's reply, less the lines that unpath and uncross print of what they removed.
pub fn without_removals(command: Str, reply: Str) -> Text {
  if command.cut(' ').0 is not "unpath" | "uncross" { return reply }
  reply.lines().filter(line => not line.ends_with(" # removed")).join("\n")
}

// Returns each of a signal's greens as START-END, given a chart's lines with single spaces.
pub fn greens_in(chart: [Text], signal: Str) -> Text {
  lights = chart.filter_map(line => line.strip_prefix("{signal} ")).join("")
  var found = List<Text>(), start = 0
  for run in lights.bytes.chunks_by(light => light is '#' | '*') {
    if run[0] is '#' | '*' { found.push("{start}-{start + run.size}") }
    start += run.size
  }

  found.join(" ")
}
