// The commands that only read. Each returns the lines to print.
import unicode
import ./protocol { Query, Verb }
import ./state { State }

pub fn run(state: State, query: Query) -> List<Text> {
  match query {
    :help => columns(Verb.all.map(verb => [verb.usage, verb.summary]))
    :junctions => state.junctions.all().keys().map(name => "{name}")
  }
}

fn columns(rows: [List<Text>]) -> List<Text> {
  unicode.format_table(rows, []).lines().map(line => copy line)
}
