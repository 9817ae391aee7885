// Prints a chart, with a line for each signal and a character for each second.
import unicode
import ./chart { Chart }
import ./lights { Light }

const seconds_per_line = 60
const seconds_per_tick = 10

pub fn lines(drawn: Chart) -> List<Text> {
  stages = stage_marks(drawn)
  var rows = List<List<Text>>()
  for from in 0..drawn.seconds by seconds_per_line {
    to = min(from + seconds_per_line, drawn.seconds)
    rows.push(["second", ruler(from, to)])
    rows.push(["stage", stages[from..to].map(mark => "{mark}").join("").trim_end()])
    for row in drawn.rows {
      rows.push(["{row.movement}", row.lights[from..to].map(light => light.symbol).join("")])
    }

    rows.push([])
  }

  legend = Light.all.map(light => "{light.symbol} {light.meaning}").join("   ")
  unicode.format_table(rows, []).lines().map(line => copy line) + [legend]
}

fn ruler(from: Int, to: Int) -> Text {
  var text = ""
  for second in from..to by seconds_per_tick { text.add("|{second}".pad_end(seconds_per_tick)) }
  text.trim_end()
}

// Marks each stage's green as [name---], with as much of its name as fits.
fn stage_marks(drawn: Chart) -> List<Char> {
  List.filled_by(drawn.seconds, i => {
    second = drawn.start + i
    period = drawn.periods.first_where(it => it.start <= second < it.end) else return ' '
    if second == period.start { return '[' }
    if second == period.end - 1 { return ']' }
    period.stage.char_list().get(second - period.start - 1) else '-'
  })
}
