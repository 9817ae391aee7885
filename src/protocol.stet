// Parses a command's words into a request.
import ./names { Name }
import ./refusal { Refusal }

// A command's first word. `help` prints this table.
pub table Verb | usage: Str        | summary: Str {
  help         | "help"            | "list the commands"
  quit         | "quit"            | "close the connection"
  junctions    | "junctions"       | "list the junctions"
  create       | "create JUNCTION" | "add an empty junction"
}

pub type Request = quit | query(Query) | change(Change)
pub type Query = help | junctions
pub type Change = create(junction: Name)

pub fn parse(verb: Verb, arguments: [Str]) -> Request {
  match (verb, arguments) {
    (:help, []) => :query(:help)
    (:quit, []) => :quit
    (:junctions, []) => :query(:junctions)
    (:create, [junction]) => :change(:create(parse_name(junction)))
    else => fail Refusal.usage(verb.usage)
  }
}

fn parse_name(word: Str) -> Name {
  Name.of(word)
    else fail Refusal.invalid("a name of up to {names.max_size} letters, digits, - or _")
}
